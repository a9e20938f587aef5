// Lets the other sections correct the lead's count, when it comes in at the start or after a break.
part of parade

const together_bars = 4  // A section that's due within this many bars comes in with the lead.
const spare_bars = 3     // how long a section is waited for, beyond what its search takes
const poll_gap = 500     // milliseconds between looks at who has come in

// The lead has come in, and its count is still to be decided.
data Entry {
  due_in: Int,    // the bar after its break, or 1
  since: Int,     // the bar that it's known to have played from
  found_in: Int,  // and the one in which its beat was picked up
  poll: Poll,
  polled_at: Int,
}

// The bar whose pattern the lead was found in. Its last strike may have been a change's first.
fn Entry.lead_bar(self) -> Int { middle_bar(@since, @found_in) }

fn middle_bar(first: Int, last: Int) -> Int { (first + last) / 2 }

// Call it when the lead has been found by a search around `due`, or a strike of its has been
// followed.
fn Parade.notice_entry(edit self, due: Grid, time: Int, was_searched: Bool) {
  lead = @lead_section()
  beat = lead.beat_at(time) else return
  found_in = beat.bar_at(time)
  (due_in, _) = lead.breaks.stretch_at(found_in)
  if due_in <= @counted_from { return }
  if not was_searched and (@entry is not none or lead.last_good_bar >= due_in) { return }

  bars_read = if was_searched { search.bars_needed(lead.pattern_at(found_in)) } else { 0 }
  since = max(due_in, found_in - bars_read)
  pattern = lead.pattern_at(middle_bar(since, found_in))
  first = beat.position_at(time) - F64(bars_read)
  poll = Poll.new(pattern, beat.time_at(first) - due.time_at(first) > search.tie)
  var entry = Entry { due_in, since, found_in, poll, polled_at: time }

  // One that was found in the break is about to be found afresh, and would then seem to have come
  // in with the lead. So it votes now.
  for name in @sections.keys() {
    section = @sections.at(name)
    if section.is_provisional and section.kept() is not none and entry.has_played_on(section) {
      _ = @take_vote(edit entry, name)
    }
  }

  @entry = entry
}

// The bar whose pattern a section votes and is moved by.
fn Parade.voting_bar(self, entry: Entry, name: Name) -> Int {
  if @lead == name { entry.lead_bar() } else { @sections.at(name).placed_in() else entry.found_in }
}

fn Parade.voting_pattern(self, entry: Entry, name: Name) -> read Pattern {
  @sections.at(name).pattern_at(@voting_bar(entry, name))
}

// Whether some count of the lead's would sound different to this section.
fn Parade.could_tell(self, entry: Entry, name: Name) -> Bool {
  (lead, section) = (@lead_section().pattern_at(entry.lead_bar()), @sections.at(name))
  has_changes = if section.placed_in() is none {
    not section.score.is_unchanged(entry.since, entry.since + 2 * together_bars)
  } else {
    @lead != name and section.counts_since(entry.since) is not none
  }

  has_changes or @voting_pattern(entry, name).whole_repeats_in(lead, lead.repeat()) is none
}

// Whether a section's reading of this bar has to wait, since it may be miscounted, or the lead may.
fn Parade.awaits_count(self, name: Name, bar: Int) -> Bool {
  entry = @entry else return false
  bar >= entry.due_in and (not entry.poll.has_heard(name) or @could_tell(entry, name))
}

// Takes the votes of those that have come in. The count is decided when there's nobody left to wait
// for, or the lead has reached another break.
fn Parade.poll_sections(edit self, time: Int) {
  (some(run), some(last)) = (@run, @entry) else return
  if time < last.polled_at + poll_gap { return }
  bar = run.pulse.bar_at(time)
  is_over = bar > @lead_section().breaks.stretch_at(last.since).1
  var entry = Entry { ..last, polled_at: if is_over { last.polled_at } else { time } }
  @drop_fumbled_beats(entry)

  var is_waiting = not @is_in(entry, @lead else panic("only a lead has an entry"))
  if not is_waiting {
    for name in @sections.keys() {
      if not @take_vote(edit entry, name) and @is_awaited(entry, name, bar) { is_waiting = true }
    }
  }

  @entry = entry
  if is_over or not is_waiting {
    @counted_from = entry.due_in
    @decide_count()
  }
}

// The bar in which a section is due to come in, or none if it was playing before the lead was due.
fn Entry.due_bar(self, section: Section) -> Int? {
  (due_in, _) = section.breaks.stretch_at(@since)
  if due_in >= @due_in { due_in } else { none }
}

fn Entry.has_played_on(self, section: Section) -> Bool {
  @due_bar(section) is none and not section.was_found_since(@since)
}

// A beat that's carried over a short break may half fit a parade that comes back somewhere else.
fn Parade.drop_fumbled_beats(edit self, entry: Entry) {
  for name in @sections.keys() {
    due_in = entry.due_bar(@sections.at(name)) else continue
    if @sections.at(name).comeback(due_in) is :fumbled {
      @sections.at_to_edit(name).drop_beat(due_in)
    }
  }
}

// Whether a section has a beat that can be relied on.
fn Parade.is_in(self, entry: Entry, name: Name) -> Bool {
  section = @sections.at(name)
  section.beat_at(entry.polled_at) is not none
    and (if entry.due_bar(section) is some(due_in) {
      section.comeback(due_in) is :sure
    } else {
      true
    })
}

// Whether a section isn't due until too late to come in with the lead.
fn Entry.is_before(self, section: Section) -> Bool {
  @due_bar(section) is some(due_in) and due_in > @since + together_bars
}

// Whether it's worth waiting past this bar for a section that isn't in yet.
fn Parade.is_awaited(self, entry: Entry, name: Name, bar: Int) -> Bool {
  section = @sections.at(name)
  last = max(entry.since + together_bars, entry.found_in)
    + search.bars_needed(@voting_pattern(entry, name))
    + spare_bars
  bar <= last
    and not entry.is_before(section)
    and (@could_tell(entry, name) or section.beat_at(entry.polled_at) is not none)
}

// Call it once the lead is in. Returns whether the section has now been heard.
fn Parade.take_vote(self, edit entry: Entry, name: Name) -> Bool {
  if entry.poll.has_heard(name) { return true }
  section = @sections.at(name)
  if not @is_in(entry, name) { return false }
  if not @could_tell(entry, name) or entry.is_before(section) {
    entry.poll.abstain(name)
    return true
  }

  misses = entry.poll.places.map(place => {
    (@move_of(entry, name, place.steps) else panic("it and the lead are in")).miss
  })

  entry.poll.vote(name, misses, came_in: not entry.has_played_on(section))
  true
}

// A section is counted `places` of its own further on, and is then `miss` from being in time.
data Move { places: Int, miss: Int }

// What becomes of a section if the lead is counted `steps` further on, provided that both have a
// beat. It moves along if that sounds the same, and otherwise goes where a search would put it.
// One that was found across a change can only go where that fitted too.
fn Parade.move_of(self, entry: Entry, name: Name, steps: Int) -> Move? {
  (lead, section) = (@lead_section(), @sections.at(name))
  (lead_pattern, pattern) = (lead.pattern_at(entry.lead_bar()), @voting_pattern(entry, name))
  counted = (try lead.beat_at(entry.polled_at)).recounted(lead_pattern.length_of(steps))
  beat = try section.beat_at(entry.polled_at)
  delay = try @sound_delay(name)
  max_feel = section.max_feel(lead, counted, entry.found_in)

  // A step that's taken for feel now would get the section blamed when the lead's pattern changes.
  doubt = if lead.score.has_changes() { max_feel / 2 } else { max_feel }

  position = truest_position(beat, entry.polled_at)
  late = (counted.position_at(grid.nearest(beat.time_at(position))) - position) * counted.bar_length
  repeat = pattern.length_of(pattern.repeat()) * counted.bar_length
  by_eye = if section.kept() is none { ByEye { offset: 0, max_feel } } else { none }
  expected = Expected { grid: counted, kind: :live, offsets: section.places(delay), by_eye }
  places = if @lead != name and section.counts_since(entry.since) is some(counts) {
    counts.min_by(
      each => expected.distance_of(late - section.score.position_of(each) * counted.bar_length)
    ) else panic("it fits where it is")
  } else {
    repeats = pattern.whole_repeats_in(lead_pattern, steps) else expected.repeats_in(late, repeat)
    repeats * pattern.repeat() * section.score.step_in(@voting_bar(entry, name))
  }

  moved = grid.nearest(late - section.score.position_of(places) * counted.bar_length)
  unswung = moved - section.stretched(moved, delay, max_feel, counted)
  Move { places, miss: section.judge.miss(unswung, delay, doubt) }
}

// Moves the lead to the place that's winning, and the others and the parade's count along with it.
fn Parade.decide_count(edit self) {
  entry = @entry.take() else return
  @decided = entry
  steps = entry.poll.places[entry.poll.winner()].steps
  if steps == 0 { return }
  moves = @sections.keys().filter_map(name => (name, try @move_of(entry, name, steps)))
  if moves.is_empty() { return }  // The lead has lost its beat.
  for (name, move) in moves {
    due_in = @voting_bar(entry, name)
    @sections.at_to_edit(name).recount(move.places, due_in, entry.since)
  }

  bars = @lead_section().pattern_at(entry.lead_bar()).length_of(steps)
  if edit @run is some(run) { run.move_pulse(run.pulse.recounted(bars), entry.polled_at) }
}

// ## A change that shows the count to be wrong

// The latest entry, if it's so recent that a change in `bar` may be the first of its kind since.
fn Parade.untested_entry(self, bar: Int) -> read Entry? {
  entry = try @decided
  wait = (try @form) + search.max_span_bars

  // A GOTO may put the change off.
  var since = entry.due_in
  for goto in @route.gotos {
    if since < goto.from <= since + wait { since = goto.from }
  }

  if bar <= since + wait { entry } else { none }
}

// Call it when a section has been found. If it came in with the lead, and has been put out of time
// by a change, the sections vote again among the places that they couldn't tell apart before.
fn Parade.reopen_count(edit self, name: Name, time: Int) {
  section = @sections.at(name)
  bar = section.placed_in() else panic("it has just been found")
  earlier = @untested_entry(bar) else return
  if @entry is not none
      or not earlier.poll.has_heard(name)
      or section.score.is_unchanged(section.last_good_bar - 1, bar)
      or section.judge.trend?.verdict is some(:rushing | :dragging) {
    return
  }

  since = bar - search.bars_needed(section.pattern_at(bar))
  entry = Entry {
    due_in: since,
    since,
    found_in: bar,
    poll: earlier.poll.runoff(),
    polled_at: time,
  }

  lead = @lead_section()
  if lead.pattern_at(entry.lead_bar()) != lead.pattern_at(earlier.lead_bar()) { return }
  misses = entry.poll.places.filter_map(place => @move_of(entry, name, place.steps)?.miss)
  if misses is [first, ..] and first > drift.tolerance and misses.any(it => it <= drift.tolerance) {
    @entry = entry
  }
}

// Call it when the lead has been found. If a change in its own score has shown that it was counted
// wrong, so were those that couldn't tell, and they have to be found again.
fn Parade.drop_miscounted_beats(edit self, run: Run, time: Int) {
  lead = @lead_section()
  beat = lead.beat_at(time) else return
  bar = beat.bar_at(time)
  earlier = @untested_entry(bar) else return
  before = lead.pattern_at(earlier.lead_bar())
  moved = (beat.position_at(time) - run.pulse.position_at(time)).abs()
  if lead.pattern_at(bar) == before or moved <= before.max_swing() { return }
  for name in @sections.keys() {
    if @lead != name { @sections.at_to_edit(name).drop_beat(bar - together_bars) }
  }
}

// ## Keeping the count through a GOTO

// A GOTO that's a bar out sounds just like a count that is. So the count is held from a GOTO until
// the lead next breaks or comes in. This is the GOTO that holds it in a bar.
fn Parade.holding_goto(self, bar: Int) -> Goto? {
  goto = try @route.gotos.last()
  lead = @lead_section()
  is_coming_in = @entry is not none or lead.last_good_bar < lead.breaks.stretch_at(bar).0
  if is_coming_in or @counted_from >= goto.from { none } else { goto }
}

// Nobody is then placed whole bars out. If the count has slipped since the bar that the GOTO names,
// the lead may still be found at the count that it had.
fn Parade.hold_count(self, run: Run, name: Name, bar: Int, edit expected: Expected) {
  goto = @holding_goto(bar) else return
  expected.is_count_held = true
  slipped = run.slips.filter(slip => slip.bar >= goto.bar).sum(slip => slip.bars)
  if @lead == name and slipped != 0 {
    expected.offsets.push(grid.nearest(F64(slipped) * run.pulse.bar_length))
  }
}

// A section that was found while it was out of the form may have been put whole bars out, which an
// even part wouldn't show.
fn Parade.drop_misplaced_beat(edit self, run: Run, name: Name, goto: Goto, now: Int) {
  if @sections.at(name).was_found_since(goto.bar)
      and grid.is_whole_bars(@bars_ahead(name, @expected_beat(run, name), now)) {
    @sections.at_to_edit(name).drop_beat(goto.bar)
  }
}

// How far a section's beat is ahead of another. It's 0 if it has none.
fn Parade.bars_ahead(self, name: Name, other: Grid, time: Int) -> F64 {
  (@sections.at(name).beat_at(time) else other).position_at(time) - other.position_at(time)
}
