// The history of the delay with which one section hears the lead. Amounts are milliseconds.
//
// A jump in that delay raises two questions. One is where the section has gone, which a Jump
// watches from the first search or reading that sees it. The other is whether its feel was learned
// against the wrong sound. That's only weighed at a reading that's kept, or at a DELAY, so each
// question has its own latest delay to tell a jump from.
import ./drift { slight }
import ./grid { Grid }
import ./jump { Jump }
import ./track { Track }

pub type SoundHistory {
  pub readonly delay: Int? = none,  // when it was last noticed
  pub readonly old_delay: Int? = none,  // before its latest jump
  pub readonly jump: Jump? = none,  // for as long as that's being watched
  weighed_delay: Int? = none,  // the latest that the section's feel was set beside
  is_feel_in_doubt: Bool = false,  // That has jumped, and the feel is still to be tried on it.
  pub readonly former_place: Int? = none,  // the lateness that it kept before it was judged afresh
  pub readonly former_feel: Int = 0,  // and its feel then
}
  claim @jump is none or @old_delay is not none

pub fn SoundHistory.new() -> SoundHistory { SoundHistory {} }

// For a section that's judged afresh. It was at this `place`, and followed a sound with this
// `delay`, which becomes the one before a jump.
pub fn SoundHistory.by_ear(place: Int, delay: Int) -> SoundHistory {
  SoundHistory { former_place: place, former_feel: place - delay, delay }
}

// The same, for one that followed no sound. If it needs an excuse for being there, it's taken to
// have heard one at its `place`.
pub fn SoundHistory.by_eye(place: Int, needs_excuse: Bool) -> SoundHistory {
  SoundHistory { former_place: place, delay: if needs_excuse { place } else { none } }
}

fn is_jump(before: Int, after: Int) -> Bool { (after - before).abs() > slight }

// ## Where the section has gone

// Begins to watch a jump, if this is one. `ahead` is how far the section has drifted.
pub fn SoundHistory.notice(edit self, delay: Int, ahead: Int) {
  before = replace(edit @delay, delay) else return
  if not is_jump(before, delay) or @jump?.is_recent() == true { return }
  @old_delay = before
  @jump = Jump.new(if ahead.abs() > slight { ahead } else { 0 })
}

// Tries a strike at both places of a jump. Returns whether that shows the Track to be misplaced.
pub fn SoundHistory.try_strike(edit self, time: Int, track: Track, lead: Grid) -> Bool {
  edit jump = @jump else return false
  jump.try_strike(time, track, lead)
  is_misplaced = jump.placing is :misplaced
  if jump.is_over() { @jump = none }
  is_misplaced
}

// Tells a jump of a reading. Returns whether that had better be skipped, because the Track may be
// misplaced, or because a feel would be learned from a section that's on the move.
pub fn SoundHistory.try_reading(
  edit self,
  lateness: Int,
  new_sound: Int,
  is_learning: Bool,
) -> Bool {
  edit jump = @jump else return false
  is_moving = not jump.is_still(lateness)
  jump.set_places(lateness, new_sound)
  jump.doubts(lateness) or (is_learning and is_moving)
}

// For when the section has been placed afresh.
pub fn SoundHistory.forget_places(edit self) {
  if edit @jump is some(jump) { jump.forget_places() }
}

// ## Whether its feel is right

// A jump puts a section's feel in doubt, and so does learning it during one. The section is given
// time to follow, until the jump is over or another comes. This then ends the doubt, and returns
// the delay to try the feel on.
pub fn SoundHistory.weigh(edit self, delay: Int, has_feel: Bool) -> Int? {
  before = replace(edit @weighed_delay, delay) else delay
  has_jumped = is_jump(before, delay)
  is_due = has_feel and (has_jumped or @jump is none) and @end_doubt()
  if has_jumped or (not has_feel and @jump is not none) { @is_feel_in_doubt = true }
  if is_due { before } else { none }
}

// Returns whether the feel was in doubt.
pub fn SoundHistory.end_doubt(edit self) -> Bool { replace(edit @is_feel_in_doubt, false) }

// For when the feel has been learned again. The next jump is from this sound, even if no reading
// has seen it.
pub fn SoundHistory.adopt(edit self, delay: Int) { @delay = delay }
