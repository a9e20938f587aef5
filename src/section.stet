// One section of the parade: its plan, and whether it has the beat.
part feel, placing

import ./bars { BarRange }
import ./breaks { Breaks }
import ./carriers { Carrier }
import ./drift { Judge, Spot, Trend, is_between, is_within }
import ./fate { Fate }
import ./grid { Grid }
import ./pattern { Pattern }
import ./plateau { Plateau }
import ./position { Locator }
import ./route { Route }
import ./score { Score }
import ./search { Expected }
import ./sensor { is_rising }
import ./sound { SoundHistory }
import ./stretch { Stretch }
import ./track { Comeback, Downbeat, Track }
import ./turns { Turns }

const remembered_downbeats = 16
const max_downbeat_gap = 4  // as in a pattern that strikes in one bar of four
const grace_bars = 8  // how long a section may go without the beat, beyond what a search takes

pub type Footing = playing | on_break | finding | lost

pub type Section {
  pub readonly score: Frozen<Score>,
  pub readonly breaks: Breaks = Breaks.new(),
  pub readonly downbeats: List<Downbeat> = [],  // of the latest good bars, in order
  pub locator: Locator = Locator.new(),
  pub readonly judge: Judge = Judge.new(),
  pub turns: Turns = Turns.new(),
  track: Track? = none,
  swing: List<F64?> = [],  // In a form, this outlasts the Track that learned it.
  sound: SoundHistory = SoundHistory.new(),
  stretch: Stretch? = none,
  plateau: Plateau = Plateau.new(),
  pub readonly is_provisional: Bool = false,  // The beat was found with no lead to place it by.
  pub readonly last_good_bar: Int,  // or the bar before it was first due to play
  out_of_form_until: Int = 0,  // the latest bar that a GOTO has since said was another
  matched_until: Int = 0,  // the time of the latest strike that has been given a place
}
  // Only UNBREAK takes a bar out of a planned break, and only a new score or a new route through
  // the song takes one out of a rest.
  claim every method except [cancel_breaks] {
    every bar: Int {
      if (old @breaks.planned).any(each => each.first <= bar <= each.last) {
        @breaks.planned.any(each => each.first <= bar <= each.last)
      }
    }
  }
  claim every method except [change_score, go_to, start_again] {
    every bar: Int { @breaks.is_rest(bar) == (old @breaks).is_rest(bar) }
  }
  // Nothing but a START ends the excuse for a break or a rest that has gone by and been canceled.
  claim every method except [start_again] {
    every bar: Int {
      if breaks.spans(old @breaks.taken, bar) { breaks.spans(@breaks.taken, bar) }
    }
  }
  // **The mark** never goes back, until a START forgets every strike.
  claim every method except [start_again] { @matched_until >= old @matched_until }

// A section that's due to play from `first_bar` on.
pub fn Section.new(take score: Frozen<Score>, take breaks: Breaks, first_bar: Int) -> Section {
  Section { score, breaks, last_good_bar: first_bar - 1 }
}

pub fn Section.start_again(edit self) {
  @breaks.start_again()
  self = Section {
    ..Section.new(Frozen.of(@score.along(Route.new())), @breaks, 1),
    locator: @locator,
  }
}

// At `time` the section is in `bar`, which may be behind the parade's `first_bar`.
pub fn Section.change_score(edit self, take score: Score, first_bar: Int, bar: Int, time: Int) {
  // **Rests.** It's not lost for twelve bars after a rest that it has had, whatever replaces that.
  claim every rest: Int {
    every later: Int {
      if (old @breaks).is_rest(rest) and rest <= bar <= later <= rest + 12 {
        @footing(later, false) is not :lost
      }
    }
  }

  @breaks.set_rests(score.rests(), score.route, bar, time)
  self = Section {
    ..Section.new(Frozen.of(score), @breaks, first_bar),
    locator: @locator,
    matched_until: @matched_until,
  }
}

// Follows the latest GOTO of the parade's `route`. At `time` the section is in `bar`.
pub fn Section.go_to(edit self, route: Route, bar: Int, time: Int) {
  // **GOTO.** It moves no BREAK, and leaves the section its feel and its verdict.
  claim @breaks.planned == old @breaks.planned and identical(@judge, old @judge)

  // **Rests.** One that it has had is still a rest, or it or a later one is kept as a canceled
  // break. Either way, `footing` doesn't call it lost for twelve bars.
  claim every rest: Int {
    if (old @breaks).is_rest(rest) and rest <= bar {
      @breaks.is_rest(rest) or @breaks.taken.any(each => each.first <= bar and rest <= each.last)
    }
  }

  goto = route.gotos.last() else panic("it has just been sent")
  since = min(goto.bar, @astray_since(bar) else goto.bar)
  misread = @score.misread_bars(goto, max(since, goto.from - 2 * search.max_span_bars))
  @score = Frozen.of(@score.along(route))
  if edit @track is some(track) { track.go_to(@score, goto.from, time) }
  if misread is some(bars) { @pass_over(bars, time) }
  @breaks.go_to(goto, bar, time)
}

// Takes nothing from these bars, which were played out of the form.
fn Section.pass_over(edit self, bars: BarRange, time: Int) {
  @out_of_form_until = bars.last
  beat = @beat_before(bars.first) else return
  if edit @track is some(track) and track.is_trusted_at(time) { track.pass_over(bars, beat) }
}

// If it has strayed from its score by this bar, where that began. It may have left the form there,
// whatever bar a GOTO names. One that has yet to come in can't have strayed.
fn Section.astray_since(self, bar: Int) -> Int? {
  if @last_good_bar < @searched_from(bar) { return none }
  if @track is some(track) { track.rough_since() } else { @last_good_bar + 1 }
}

// The beat that it was being followed at just before a bar. A downbeat is timed when the next bar
// has been played too.
fn Section.beat_before(self, bar: Int) -> Grid? {
  if @was_found_since(bar - 3) { return none }
  (earlier, later) = (try @downbeat_of(bar - 4), try @downbeat_of(bar - 2))
  Grid.through(F64(bar - 2), F64(later), F64(later - earlier) / 2.0)
}

pub fn Section.pattern_at(self, bar: Int) -> read Pattern { @score.pattern_at(bar) }

pub fn Section.add_break(edit self, added: BarRange) -> Bool { @breaks.add(added) }

pub fn Section.cancel_breaks(edit self, bar: Int, time: Int) { @breaks.cancel(bar, time) }

// The section's own beat, if it has one at this time.
pub fn Section.beat_at(self, time: Int) -> Grid? {
  if @track is some(track) and track.is_trusted_at(time) { track.grid } else { none }
}

// Whether a search that began when the section was last due to come in could still be going on.
pub fn Section.is_coming_in(self, bar: Int) -> Bool {
  // A search goes on across short rests, and they make it longer.
  first = max(@searched_from(bar), @last_good_bar + 1)
  rests = [1, 2, 3, 4].count(later => @score.is_rest(first + later))
  is_out = @breaks.covers(bar) and (not @score.is_rest(bar) or @searched_from(bar) > bar)
  not is_out and bar - first < search.bars_needed(@pattern_at(bar)) + 3 + rests
}

// The bar after the latest break, or rest of over two bars, that has begun by this one. What was
// played out of the form would only mislead a search, so it's after that too.
fn Section.searched_from(self, bar: Int) -> Int {
  rested = @score.back_from_long_rest(bar, 2 * search.max_span_bars) else 0
  max(@breaks.between_breaks(bar).0, max(rested, @out_of_form_until + 1))
}

// How long it has been due to play without a good bar.
pub fn Section.bars_missed(self, bar: Int) -> Int {
  @breaks.bars_without_break(@last_good_bar, bar)
}

pub fn Section.footing(self, bar: Int, has_beat: Bool) -> Footing {
  // **Breaks.** A section is never lost in a planned break, or in the twelve bars after one, even
  // if it has since been canceled.
  claim every each in @breaks.planned + @breaks.taken {
    if each.first <= bar <= each.last + 12 { result is not :lost }
  }

  // **Rests.** The same goes for a rest, in any pass.
  claim every rest: Int {
    if @breaks.is_rest(rest) and rest <= bar <= rest + 12 { result is not :lost }
  }

  claim (result is :on_break)
    == (@breaks.is_rest(bar) or @breaks.planned.any(each => each.first <= bar <= each.last))

  // A break doesn't hide a later loss.
  claim if not has_beat
      and bar > @last_good_bar + 16
      and (every each in bar - 16..=bar { not @breaks.is_rest(each) })
      and (@breaks.planned + @breaks.taken).all(each => each.first > bar or each.last < bar - 16) {
    result is :lost
  }

  if @breaks.covers(bar) { return :on_break }
  if has_beat { return :playing }
  if @bars_missed(bar) > search.bars_needed(@pattern_at(bar)) + grace_bars {
    :lost
  } else {
    :finding
  }
}

// Takes a strike if the section has the beat. If it returns none, call `search` instead.
pub fn Section.follow(edit self, time: Int) -> Fate? {
  // A strike is offered to the Track once, and if it's given a place, the mark moves past it.
  claim Track.add.calls.size <= 1
  claim if Track.add returned :matched(_) { result == :matched and time <= @matched_until }

  // **Changes.** Whatever bar it has reached, its feel and its verdict carry on.
  claim identical(@judge, old @judge)

  // The Track is told of all of the section's breaks.
  claim before Track.add(_, struck, breaks) { struck == time and breaks == old @breaks }

  edit track = @track else return none
  for downbeat in track.close_bars(time) {
    @last_good_bar = max(@last_good_bar, downbeat.bar)
    @downbeats.retain(earlier => downbeat.bar - remembered_downbeats < earlier.bar < downbeat.bar)
    @downbeats.push(downbeat)
    if @score.has_form and not track.is_adrift { @swing = track.known_swing() }
  }

  if not track.is_trusted_at(time) {
    @track = none
    return none
  }

  match track.add(time, @breaks) {
    :matched(_) => {
      @matched_until = max(@matched_until, time)
      :matched
    }
    :stray => :stray
    :in_break => :in_break
    :late => :late
  }
}

// Looks for the beat in a sensor's `times`, which include the strike at `time`. Returns whether
// it was found.
pub fn Section.search(
  edit self,
  time: Int,
  times: [Int],
  expected: Expected,
  is_provisional: Bool = false,
) -> Bool {
  proved require is_rising(times)

  // **One place.** A search gives a strike one place at most, and moves the mark past all of them.
  claim if result {
    @track is some(track)
      and search.places_once(track.hits, times)
      and every hit in track.hits { old @matched_until < hit.total_time <= @matched_until }
  } else {
    identical(self, old self)
  }

  // Nor does finding it again, in whatever pattern, touch its feel or its verdict.
  claim identical(@judge, old @judge)

  // **No second place.** A search never reads a strike that's already been given a place.
  claim before search.find_beat(_, given, _, _) {
    every each in given { each > old @matched_until }
  }

  // **Breaks.** Nor does it read one from a break, canceled or not, up to half a step from its end.
  claim before search.find_beat(_, given, _, _) {
    every each in given {
      every pause in old @breaks.planned + old @breaks.taken {
        expected.grid.bar_at(each) < pause.first
          or (old self).early_bar(expected.grid, each) > pause.last
      }
    }
  }

  // What's played in a break isn't the pattern. The first stroke after it may come a little early.
  // The search itself skips what's played in a short rest.
  bar = expected.grid.bar_at(time)
  (first, last) = (@searched_from(bar), @breaks.between_breaks(bar).1)
  usable = times.filter(
    each => each > @matched_until
      and @early_bar(expected.grid, each) >= first
      and expected.grid.bar_at(each) <= last
  )
  found = search.find_beat(@score, usable, expected, @swing) else return false
  @track = found
  @sound.forget_places()
  @is_provisional = is_provisional
  @matched_until = usable[usable.size - 1]
  true
}

// Whether a strike is in a break, going by `beat`, and too soon to be the first stroke after it.
pub fn Section.is_in_break(self, beat: Grid, time: Int) -> Bool {
  @breaks.covers_strike(beat.bar_at(time), time)
    and @breaks.covers_strike(@early_bar(beat, time), time)
}

// The bar that a strike is for, if it came as early as swing may put the next downbeat.
fn Section.early_bar(self, beat: Grid, time: Int) -> Int {
  swing = @pattern_at(beat.bar_at(time) + 1).max_swing()
  Grid { ..beat, origin: beat.time_at(-swing) }.bar_at(time)
}

// An even pattern that was placed without the lead may be out by whole steps, which would look like
// drift. So may one that was followed through a leap in the lead's tempo or its count. It's found
// again once the lead is.
pub fn Section.drop_doubtful_beat(edit self, has_lead_leapt: Bool) {
  if @is_provisional or has_lead_leapt { @track = none }
}

// When a recent bar began. A few bars without a downbeat are filled in from those on either side.
pub fn Section.downbeat_of(self, bar: Int) -> Int? {
  before = try @downbeats.last_where(each => each.bar <= bar)
  if before.bar == bar { return before.time }
  after = try @downbeats.first_where(each => each.bar > bar)
  gap = after.bar - before.bar
  if gap > max_downbeat_gap { return none }
  before.time + (after.time - before.time) * (bar - before.bar) / gap
}

// ## Coming in on new points

// Whether its beat in this bar comes from strokes that can't be set beside any that it played
// before.
pub fn Section.is_adrift_in(self, bar: Int) -> Bool {
  @track is some(track) and track.is_adrift and bar >= track.found_in
}

// How far this `lateness` is from where it was last read, if that could be swing of up to `most`.
pub fn Section.unexplained(self, lateness: Int, delay: Int, most: Int) -> Int {
  trend = @judge.trend else return 0
  change = @places(delay).map(place => lateness - place + trend.ahead).min_by(each => each.abs())
    else panic("it has a place")
  if change.abs() <= most { change } else { 0 }
}

// Takes the beat that it has had since it was found adrift to be `late` milliseconds later.
pub fn Section.anchor(edit self, late: Int) {
  edit track = @track else return
  track.anchor(late, @swing)
  for edit downbeat in @downbeats {
    if downbeat.bar >= track.found_in { downbeat.time += late }
  }
}

// ## Correcting its count

pub fn Section.comeback(self, bar: Int) -> Comeback { @track?.comeback(bar) else :unsure }

// Gives up the beat, and the bars that it gave from `since` on.
pub fn Section.drop_beat(edit self, since: Int) {
  claim identical(@judge, old @judge) and identical(@breaks, old @breaks)

  @track = none
  @forget_bars(since)
}

pub fn Section.forget_bars(edit self, since: Int) { @downbeats.retain(each => each.bar < since) }

pub fn Section.was_found_since(self, bar: Int) -> Bool {
  @track is some(track) and track.found_in >= bar
}

// The latest bar that its beat is known to fit, whose pattern says where else it would.
pub fn Section.placed_in(self) -> Int? { @track?.last_good_bar }

// If it has been found since this bar, and across a change, the counts that fitted.
pub fn Section.counts_since(self, bar: Int) -> List<Int>? {
  if not @was_found_since(bar) { return none }
  List.filled(1, 0) + try (try @track).other_counts
}

// Counts what it has played from bar `since` on as `places` further on, and forgets the bars
// before. `due_in` is a bar of the pattern that it was miscounted in.
pub fn Section.recount(edit self, places: Int, due_in: Int, since: Int) {
  edit track = @track else return
  bars = track.recount(places, due_in)
  later = grid.nearest((F64(bars) - @score.position_of(places)) * track.grid.bar_length)
  @downbeats = @downbeats
    .filter(each => each.bar >= since)
    .map(each => Downbeat { bar: each.bar + bars, time: each.time + later })
  @last_good_bar += bars
  @judge.recount(bars)
}
