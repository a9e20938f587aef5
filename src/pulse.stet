// Keeps the parade's pulse, which is its count of bars. That's the lead's beat, and while the lead
// is out, the others carry it. counting.stet corrects it when the lead comes in.
part of parade

const carry_gap = 250  // milliseconds between looks at those that play on without the lead

// In `bar`, the count was moved on by so many whole `bars`.
pub data Slip { bar: Int, bars: Int }

fn Run.move_pulse(edit self, pulse: Grid, time: Int) {
  bars = grid.nearest(pulse.position_at(time) - @pulse.position_at(time))
  if bars != 0 { @slips.push(Slip { bar: @pulse.bar_at(time), bars }) }
  @pulse = pulse
}

// Call it after each strike that's outside a break.
fn Parade.keep_pulse(edit self, run: Run, name: Name, time: Int) {
  if @lead_section().beat_at(time) is some(beat) {
    if @lead == name and edit @run is some(kept) {
      kept.move_pulse(beat, time)
      kept.lead_beat = beat
    }
  } else if time >= run.carried_at + carry_gap {
    beats = @carried_beats(run, time)
    if edit @run is some(kept) {
      kept.move_pulse(beats.first() else run.pulse, time)
      kept.carried_at = time
    }
  }
}

// ## While the lead is out

// Where the lead's beat may be, with the likeliest first, going by the sections that are playing
// and weren't drifting. They don't carry it through a leap in tempo, where their Tracks may slip.
fn Parade.carried_beats(self, run: Run, time: Int) -> List<Grid> {
  if @may_have_leapt(run, run.pulse.bar_at(time)) { return [] }
  playing = @sections.keys().filter_map(name => {
    section = @sections.at(name)
    beat = try section.beat_at(time)
    if section.breaks.covers(beat.bar_at(time))
        or section.judge.trend?.verdict is some(:rushing | :dragging)
        or @may_be_misplaced(run, name, time) {
      return none
    }

    section.carrier(beat, @sound_delay(name) else 0, time)
  })

  carriers.likely_beats(playing, run.lead_beat, truest_position(run.pulse, time))
}

// While a GOTO holds the count, it isn't carried by a section that has been found since the lead
// was lost, and is over half a step from it.
fn Parade.may_be_misplaced(self, run: Run, name: Name, time: Int) -> Bool {
  (section, bar) = (@sections.at(name), run.pulse.bar_at(time))
  section.was_found_since(@lead_section().last_good_bar)
    and @holding_goto(bar) is not none
    and @bars_ahead(name, @expected_beat(run, name), time).abs()
      > section.pattern_at(bar).max_swing()
}

// If those that played on leave a doubt, the lead's own strikes settle it. It's looked for at each
// of their beats, as of the first bar that a search reads.
fn Parade.expect_carried_beats(self, run: Run, time: Int, edit expected: Expected) {
  bars = search.bars_needed(@lead_section().pattern_at(run.pulse.bar_at(time)))
  first = run.pulse.position_at(time) - F64(bars)
  for beat in @carried_beats(run, time) {
    expected.offsets.push(grid.nearest(beat.time_at(first) - run.pulse.time_at(first)))
  }

  expected.margin = F64(drift.slight)
}

// ## A leap to the director's tempo

// Whether the director's tempo is so far from the pulse that a search around that could miss it.
fn Run.is_off_tempo(self) -> Bool { not search.is_close(grid.bar_length_at(@tempo), @pulse) }

// Whether the lead may have no beat because it has leapt to the director's tempo.
fn Parade.may_have_leapt(self, run: Run, bar: Int) -> Bool {
  run.is_off_tempo() and @lead_section().footing(bar, false) is :finding
}

// Where the beat is if the parade took up the director's tempo when this section was last heard or
// came back from a break. If the others have been carrying the pulse, it's no sooner than they
// were.
fn Parade.called_beat(self, run: Run, name: Name, bar: Int) -> Grid {
  var last_bar = bar - @sections.at(name).bars_missed(bar)
  if not @may_have_leapt(run, bar) {
    @sections.each((_, section) => { last_bar = max(last_bar, section.last_good_bar) })
  }

  from = F64(last_bar + 1)
  Grid.through(from, run.pulse.time_at(from), grid.bar_length_at(run.tempo))
}
