// A pattern may sound the same some steps away, so a section's Track can be in the wrong place and
// still fit its strikes. This says where the section should be, and notices when it isn't.
part of section

// How long after the lead a search may find it: on the sound, which comes first, or where it was.
pub fn Section.places(self, delay: Int) -> List<Int> {
  sound = @on_sound(delay)
  kept = @kept() else delay
  jump = @sound.jump else return [sound, kept]

  // It may have reached the old sound since it was last read, or have taken a drift along.
  old_sound = @on_sound(@sound.old_delay else delay)
  [sound, kept, old_sound, sound - jump.ahead, kept - jump.ahead]
}

// What it says of the lead's beat, if its own is `beat` at this time.
pub fn Section.carrier(self, beat: Grid, delay: Int, time: Int) -> Carrier {
  (kept, on_sound) = (@kept() else delay, @on_sound(delay))
  unseen = @whole_repeats_near(on_sound - kept, beat.bar_at(time))
  Carrier { beat, kept, on_sound, after_leap: on_sound - unseen }
}

// Gives up the beat if the section has leapt onto a new sound without it, so that it's found again.
pub fn Section.check_place(edit self, time: Int, lead: Grid) {
  if @sound.jump is none { return }
  track = @track else return
  if not track.is_trusted_at(time) or @breaks.covers_strike(track.grid.bar_at(time), time) {
    return
  }

  if @sound.try_strike(time, track, lead) { @track = none }
}

// A leap that's made while the lead is out isn't watched. If the first reading since has moved, and
// is whole repeats from a new sound, this gives up the beat and returns true.
fn Section.drop_unwatched_leap(edit self, bar: Int, lateness: Int, delay: Int) -> Bool {
  if @sound.jump is none or bar <= @judge.read_through + max_downbeat_gap { return false }
  before = (@kept() else return false) - (@judge.trend?.ahead else 0)
  off = lateness - @on_sound(delay)
  unseen = @whole_repeats_near(off, bar)
  has_leapt = (lateness - before).abs() > drift.slight
    and unseen != 0
    and (off - unseen).abs() <= drift.slight
  if has_leapt { @drop_beat(bar) }
  has_leapt
}

// An even pattern that comes back from a gap a little off its old beat is tracked whole steps out.
// If the first reading since fits better at another step, this gives up the beat and returns true.
fn Section.drop_slipped_beat(edit self, bar: Int, lateness: Int, delay: Int) -> Bool {
  track = @track else return false
  resumed_in = track.resumed_in else return false
  if not (@judge.read_through < resumed_in <= bar) { return false }

  // Until it has a verdict, nothing says where it was but the changes that it was found across.
  if @judge.trend is none and track.other_counts is not none { return false }

  // It may have come back in time, or with the drift that it had.
  in_time = @places(delay)
  if in_time.any(each => each <= lateness) and in_time.any(each => each >= lateness) {
    return false
  }

  ahead = @judge.trend?.ahead else 0
  step = track.grid.bar_length * @pattern_at(bar).length_of(1)
  var as_tracked = F64.infinity(), at_any_step = F64.infinity()
  for place in in_time + in_time.map(each => each - ahead) {
    off = F64(lateness - place)
    as_tracked = min(as_tracked, off.abs())
    at_any_step = min(at_any_step, (off - step * (off / step).round()).abs())
  }

  if as_tracked <= at_any_step + search.tie { return false }
  @drop_beat(resumed_in)
  true
}

// Call it after the reading of `bar`, with the trend from `before` that. If the section has leveled
// off whole repeats from where it should be, this counts it that many over, and returns how many
// milliseconds later that makes it.
fn Section.recount_on_plateau(edit self, bar: Int, before: Trend?) -> Int? {
  trend = try @judge.trend
  if trend.bar != bar { return none }
  repeat = try @repeat_within(bar)
  if before is some(last) and @pattern_at(last.bar) != @pattern_at(bar) {
    @plateau.change_pattern(last.ahead, @repeat_within(last.bar), repeat)
  }

  repeats = try @plateau.read(trend.ahead, repeat)
  @recount(-repeats * @pattern_at(bar).repeat() * @score.step_in(bar), bar, since: bar)
  @sound.forget_places()
  grid.nearest(F64(repeats) * repeat)
}

// How many milliseconds a repeat of a bar's pattern lasts, if that's less than the bar.
fn Section.repeat_within(self, bar: Int) -> F64? {
  due = @pattern_at(bar)
  steps = due.repeat()
  if steps >= due.steps_per_bar {
    none
  } else {
    due.length_of(steps) * (try @track).grid.bar_length
  }
}

// The nearest to `distance` that a whole number of such repeats lasts. It's 0 if there are none.
fn Section.whole_repeats_near(self, distance: Int, bar: Int) -> Int {
  repeat = @repeat_within(bar) else return 0
  grid.round_to_repeats(distance, repeat)
}
