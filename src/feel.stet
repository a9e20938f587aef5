// How late a section plays when it's in time, and every step that learns or changes that.
part of section

// ## Where it's in time

// The most that its swing and the lead's can put between their beats, in milliseconds.
pub fn Section.max_feel(self, lead: Section, beat: Grid, bar: Int) -> Int {
  grid.nearest((lead.pattern_at(bar).max_swing() + @pattern_at(bar).max_swing()) * beat.bar_length)
}

// How long after the lead it plays when it's in time.
pub fn Section.kept(self) -> Int? { @judge.stance?.kept else @sound.former_place }

// How long after the lead it plays if it follows a sound with this delay.
fn Section.on_sound(self, delay: Int) -> Int {
  @judge.stance?.on_sound(delay) else (@sound.former_feel + delay)
}

// The delay of the sound that it has been playing to, or where it plays if it doesn't go by ear.
pub fn Section.followed_delay(self) -> Int? {
  stance = @judge.stance else return (@sound.old_delay else @sound.delay else @sound.former_place)
  if stance.is_by_eye { stance.kept } else { stance.kept - stance.feel }
}

// ## Readings

// What a bar is set beside: the `delay` of the lead's sound, the most that swing can explain, the
// parade's `pulse`, and the `beat` that the lead played. A TEMPO moves the pulse before it's
// played.
pub data Reference { delay: Int, max_feel: Int, pulse: Grid, beat: Grid }

// Takes a reading against the lead. `shift` is what a new tempo has added to its swing, and has
// already been taken out of `lateness`.
pub fn Section.take_reading(edit self, lateness: Int, shift: Int, spot: Spot, lead: Reference) {
  Reference { delay, max_feel, pulse, beat } = lead

  // Nothing may be learned from a Track that's in the wrong place, so these checks come first. The
  // second has to know of any new jump, and so do the steps after it.
  if @drop_slipped_beat(spot.bar, lateness, delay) { return }
  @notice_delay(delay)
  if @drop_unwatched_leap(spot.bar, lateness, delay) { return }

  // The verdict has to go by the right feel. Weighing may leave two to choose from.
  @weigh_feel(delay, max_feel, pulse, spot.bar)
  @judge.choose_feel(lateness, delay)
  before = @judge.trend
  @compare(lateness, delay, max_feel, spot)

  // Only the verdict can show a plateau. The bar is then read again where it's now counted.
  if @recount_on_plateau(spot.bar, before) is some(later) {
    @compare(lateness + later, delay, max_feel, Spot { ..spot, bar: @judge.read_through })
  }

  // This needs the final verdict. It may also add `shift` to the feel, which would count it twice
  // in any step that came after.
  @settle_stretch(shift, delay, max_feel, beat)
}

// Takes a reading of the lead, which is what it has lately gained on the director's tempo.
pub fn Section.take_gain(edit self, gain: Int, spot: Spot) { @judge.compare_tempo(gain, spot) }

// Gives the verdict on a reading, unless the section may not be where it's being tracked.
fn Section.compare(edit self, lateness: Int, delay: Int, max_feel: Int, spot: Spot) {
  require delay >= 0

  // **Steady swing.** A section that follows the sound with up to 20 ms of wobble is never blamed.
  // - While its feel is being learned, it has to be no nearer to a sound from before a jump.
  claim every feel: Int {
    if (old @judge).has_followed(feel, 20)
        and is_within(lateness - delay, 20, feel)
        and (old @judge.stance is not none or @is_on_sound(lateness, delay, max_feel)) {
      @judge.has_followed(feel, 20)
    }
  }

  // **Keeping its place.** Nor is one that ignores the sound, with up to 5 ms of wobble.
  // - While its feel is being learned, it has to be at a place that sound and swing can explain.
  claim every place: Int {
    if (old @judge).has_stayed(place)
        and is_within(lateness, 5, place)
        and (old @judge.stance is not none or @can_explain(lateness, delay, max_feel)) {
      @judge.has_stayed(place)
    }
  }

  // **Sound isn't blamed.** Anywhere from the place that it keeps to the sound is in time.
  claim if old @judge.stance is some(stance)
      and is_between(lateness, stance.kept, stance.on_sound(delay)) {
    @judge.skipped > 0 or @judge.trend?.verdict == :in_time
  }

  // **Sound hides nothing.** Over 40 ms outside those is drift, unless it's on the old sound.
  claim if old @judge.stance is some(stance)
      and @judge.skipped == 0
      and not @was_on_old_sound(lateness) {
    @judge.trend is some(trend)
      and trend.ahead == stance.nearest_in_time(lateness, delay) - lateness
      and (trend.ahead <= 40 or trend.verdict is :rushing)
      and (trend.ahead >= -40 or trend.verdict is :dragging)
  }

  // **What it keeps** moves only toward the sound, or onto the old one. This call leaves its feel
  // alone, though the other steps of `take_reading` may change it.
  claim if old @judge.stance is some(before) {
    @judge.stance is some(after)
      and (after.feel, after.soonest) == (before.feel, before.soonest)
      and (is_between(after.kept, before.kept, before.on_sound(delay))
        or @was_on_old_sound(lateness))
  }

  // **Never long unread.** A reading gives a verdict on its bar, or else leaves the last one alone
  // and brings the next nearer. That's at most 12 readings away, or 15 until its feel is learned.
  claim if old @judge.stance is not none and @judge.skipped == 0 {
    @judge.trend?.bar == spot.bar
  } else {
    identical(@judge.trend, old @judge.trend) and @judge.wait() < (old @judge).wait()
  }

  claim 0 <= @judge.wait() <= if @judge.stance is none { 15 } else { 12 }
  claim if @sound.jump is none { @judge.skipped <= old @judge.skipped }

  @notice_delay(delay)
  old_delay = @sound.old_delay else delay
  is_learning = @judge.stance is none
  new_sound = @on_sound(delay)
  if @sound.jump is some(jump) and jump.stayed is none { @judge.settle_early(lateness, old_delay) }
  if @sound.try_reading(lateness, new_sound, is_learning) and @judge.skip(spot.bar) { return }

  // A feel is learned from the sound that the section is playing to.
  heard = lateness - @sound.former_feel
  is_on_old = is_learning and (heard - old_delay).abs() < (heard - delay).abs()
  @judge.compare(lateness, if is_on_old { old_delay } else { delay }, max_feel, spot)
}

// Whether it's nearer to the sound from before a jump, allowing for the feel that it used to have.
spec fn Section.is_nearer_old_sound(self, lateness: Int, delay: Int) -> Bool {
  @sound.old_delay is some(old_delay)
    and (lateness - @sound.former_feel - old_delay).abs()
      < (lateness - @sound.former_feel - delay).abs()
}

spec fn Section.is_on_sound(self, lateness: Int, delay: Int, max_feel: Int) -> Bool {
  is_within(lateness, max_feel, delay) and not @is_nearer_old_sound(lateness, delay)
}

// It's on the nearer sound, or between the lead and both of them.
spec fn Section.can_explain(self, lateness: Int, delay: Int, max_feel: Int) -> Bool {
  old_delay = @sound.old_delay else delay
  nearer = if @is_nearer_old_sound(lateness, delay) { old_delay } else { delay }
  -max_feel <= lateness <= min(delay, old_delay) or is_within(lateness, max_feel, nearer)
}

// Whether a jump that's being watched found it at `lateness`, and that was on the sound before it.
spec fn Section.was_on_old_sound(self, lateness: Int) -> Bool {
  @sound.jump?.stayed == lateness
    and @judge.stance is some(stance)
    and @sound.old_delay is some(delay)
    and is_within(lateness, 20, stance.on_sound(delay))
}

// ## A jump in the delay of its sound

pub fn Section.notice_delay(edit self, delay: Int) {
  @sound.notice(delay, @judge.trend?.ahead else 0)
}

// A jump may only be the server hearing late of a sound that the section has always played to, and
// its feel is then wrong. If that never fitted the old sound, it's tried on the new one at once.
pub fn Section.weigh_feel(edit self, delay: Int, max_feel: Int, beat: Grid, bar: Int) {
  if @sound.weigh(delay, has_feel: @judge.stance is not none) is some(earlier) {
    @relearn_feel(earlier, max_feel, beat, bar)
  }

  if @judge.stance?.fitted_sound == false and @sound.end_doubt() {
    @relearn_feel(delay, max_feel, beat, bar)
  }
}

fn Section.relearn_feel(edit self, delay: Int, max_feel: Int, beat: Grid, bar: Int) {
  stance = @judge.stance else panic("only a feel that has been learned is tried")
  if stance.fitted_sound and not @is_still_at(stance.kept, beat) { return }
  due = @pattern_at(bar)
  repeat = due.length_of(due.repeat()) * beat.bar_length
  unseen = @judge.relearn_feel(delay, max_feel, repeat) else return
  @sound.adopt(delay)

  // One that was put whole repeats out, and so out of time, has to be found afresh.
  if stance.excess != 0 and unseen != 0 { @drop_beat(bar) }
}

// Whether it's playing at the place that it `kept`, with any drift that it had. Readings run too
// far behind to show that it has just leapt.
fn Section.is_still_at(self, kept: Int, lead: Grid) -> Bool {
  track = @track else return false
  position = F64(track.last_good_bar + 1)
  lateness = grid.nearest(track.grid.time_at(position) - lead.time_at(position))
  track.rough_since() is none
    and (lateness - kept + (@judge.trend?.ahead else 0)).abs() <= drift.slight
}

// ## A change of tempo

// How much of a `lateness` may be its swing, stretched since its feel was learned.
pub fn Section.stretched(self, lateness: Int, delay: Int, max_feel: Int, beat: Grid) -> Int {
  (some(stretch), some(stance)) = (@stretch, @judge.stance) else return 0
  stretch.shift(stance, lateness, delay, beat.bar_length, max_feel)
}

// Call it after a reading that had this `shift` taken out.
fn Section.settle_stretch(edit self, shift: Int, delay: Int, max_feel: Int, beat: Grid) {
  (some(stance), some(trend)) = (@judge.stance, @judge.trend) else {
    @stretch = Stretch.new(beat.bar_length)
    return
  }

  // One that's off its sound may be on its way there.
  is_sitting = max(trend.ahead.abs(), (stance.kept - stance.on_sound(delay)).abs()) <= drift.slight
  edit stretch = @stretch else panic("it has been read before")
  settled = stretch.read(if is_sitting { shift } else { none }, beat.bar_length) else return
  @judge.shift_feel(settled, max_feel)
}

// ## A new lead

// What was learned of it was measured against the lead, as that played then. So were the new lead's
// `lead_place` and `lead_delay`.
pub fn Section.judge_afresh(edit self, lead_place: Int, lead_delay: Int, max_feel: Int) {
  @sound = @sound_under(lead_place, lead_delay, max_feel)
  @judge = Judge.new()
  @plateau = Plateau.new()
  @downbeats.clear()
}

// Its place and the sound that it has followed, measured from a new lead.
fn Section.sound_under(self, lead_place: Int, lead_delay: Int, max_feel: Int) -> SoundHistory {
  followed = @followed_delay() else return SoundHistory.new()
  (place, delay) = ((@kept() else followed) - lead_place, followed - lead_delay)
  if @judge.stance?.is_by_eye == true or place < delay - max_feel {
    // One that doesn't go by that sound only needs an excuse if the change has put it ahead.
    SoundHistory.by_eye(place, needs_excuse: place < -drift.slight and lead_place > drift.slight)
  } else {
    SoundHistory.by_ear(place, delay)
  }
}
