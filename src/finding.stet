// Looks for the beat of a section that has none, and brings the rest of the parade into line when
// it's found. search.stet does the looking.
part of parade

// Where a section's beat is looked for, which is about `lateness` milliseconds after the pulse.
data Lookout { expected: Expected, lateness: Int = 0, is_lead_out: Bool = false }

fn Parade.search(edit self, run: Run, strike: Strike) -> Fate {
  Strike { section: name, time, .. } = strike
  lookout = @lookout(run, name, time)
  if @sections.at(name).is_in_break(lookout.expected.grid, time) { return :in_break }
  if not @take_turn(strike, lookout) { return :searched }
  found_near = @look_for_beat(run, strike, lookout) else return :searched

  // While the count is undecided, the bars that it had since the lead came in may be miscounted.
  if @entry is some(entry) { @sections.at_to_edit(name).forget_bars(entry.due_in) }
  if @lead == name { @realign_with_lead(run, time, found_near) } else { @reopen_count(name, time) }
  :searched
}

// The lead is looked for at the pulse, and the others as much later as their sound could put them.
// Working that out may show that the sound has jumped.
fn Parade.lookout(edit self, run: Run, name: Name, time: Int) -> Lookout {
  is_live = @lead_section().beat_at(time) is not none
  var lookout = Lookout {
    expected: Expected { grid: run.pulse, kind: if is_live { :live } else { :coasting } },
    is_lead_out: @lead != name and not is_live,
  }

  if @lead == name { return lookout }
  delay = @sound_delay(name) else return lookout
  max_feel = @sections.at(name).max_feel(@lead_section(), run.pulse, run.pulse.bar_at(time))
  edit section = @sections.at_to_edit(name)
  section.notice_delay(delay)
  lateness = section.judge.expected_lateness(delay)
  lookout.lateness = lateness
  lookout.expected.grid = run.pulse.later_by(lateness)
  lookout.expected.offsets = section.places(delay).map(place => place - lateness)
  if is_live and section.kept() is none {
    lookout.expected.by_eye = ByEye { offset: -lateness, max_feel }
  }

  lookout
}

// Returns whether this strike may have a search. The others find their place from the lead's, so
// they wait for it when all come in together.
fn Parade.take_turn(edit self, strike: Strike, lookout: Lookout) -> Bool {
  bar = lookout.expected.grid.bar_at(strike.time)
  if lookout.is_lead_out and @lead_section().is_coming_in(bar) { return false }
  @sections.at_to_edit(strike.section).turns.grant(strike.sensor, strike.time)
}

// If the beat is found, this returns where it was expected.
fn Parade.look_for_beat(edit self, run: Run, strike: Strike, take lookout: Lookout) -> Expected? {
  Strike { section: name, time, .. } = strike
  var expected = take lookout.expected
  bar = expected.grid.bar_at(time)
  @allow_for_count(run, name, bar, time, edit expected)

  times = @sensors.at((name, strike.sensor)).times
  if @sections.at_to_edit(name).search(time, times, expected, lookout.is_lead_out) {
    return expected
  }

  // With no lead to say otherwise, the parade may have leapt to the director's tempo.
  if expected.kind is :live or not run.is_off_tempo() { return none }
  expected.grid = @called_beat(run, name, bar).later_by(lookout.lateness)
  if @sections.at_to_edit(name).search(time, times, expected, lookout.is_lead_out) {
    return expected
  }

  none
}

// Tells a search how far the pulse can be trusted. It may be whole bars out after the lead's break,
// the others may have carried it to several places, and a GOTO holds it where it is. This waits for
// the strike's turn, since asking the others is costly.
fn Parade.allow_for_count(
  self,
  run: Run,
  name: Name,
  bar: Int,
  time: Int,
  edit expected: Expected,
) {
  (lead_due_in, _) = @lead_section().breaks.stretch_at(bar)
  expected.is_count_unsure = @sections.at(name).last_good_bar < lead_due_in
  if @lead == name { @expect_carried_beats(run, time, edit expected) }
  @hold_count(run, name, bar, edit expected)
}

// Call it when the lead has been found near where it was `expected`, and before the pulse has moved
// to it. If it has come in, a vote on the count begins, before those that played on lose their
// beat.
fn Parade.realign_with_lead(edit self, run: Run, time: Int, expected: Expected) {
  lead = @lead else panic("a parade with sections has a lead")
  @drop_miscounted_beats(run, time)
  @notice_entry(expected.grid, time, was_searched: true)

  // The others may have slipped if it's at a new tempo, or back at the count that it had before a
  // GOTO.
  has_leapt =
    @lead_section().beat_at(time) is some(beat) and not search.is_close(beat.bar_length, run.pulse)
  is_put_back = expected.is_count_held and grid.is_whole_bars(@bars_ahead(lead, run.pulse, time))
  for name in @sections.keys() {
    if name != lead {
      @sections.at_to_edit(name).drop_doubtful_beat(has_leapt or is_put_back)
    }
  }
}
