// Swing is a share of a step, so it stretches as the tempo slows, and shrinks as it quickens. Some
// offsets keep their length instead. Strikes at one tempo can't show which kind a section has, so
// at another it's in time anywhere between the two, until it has shown where it sits.
import ./drift { Stance }
import ./grid { nearest }

const settling_bars = 10
const min_change = 0.03  // of a bar's length, for it to be a new tempo
const max_wobble = 0.01  // and for it to be steady
const exactly = 2        // A section that's this near the sound, in milliseconds, goes by ear.

// The section's feel is for bars of the length `learned_at`. Its latest `shifts` were read at about
// the length that's being `held`.
pub type Stretch { learned_at: F64, held: F64, shifts: List<Int> = [] }

pub fn Stretch.new(bar_length: F64) -> Stretch {
  Stretch { learned_at: bar_length, held: bar_length }
}

// How much of a `lateness` the change of tempo can account for.
pub fn Stretch.shift(
  self,
  stance: Stance,
  lateness: Int,
  delay: Int,
  bar_length: F64,
  max_feel: Int,
) -> Int {
  scale = bar_length / @learned_at

  // Its swing is its distance from the sound, or from the lead if it may be watching the conductor.
  by_ear = if stance.is_by_eye { 0 } else { stance.feel }
  may_watch = stance.feel.abs() > exactly and nearest(F64(stance.kept) * scale).abs() <= max_feel
  by_eye = if may_watch { stance.kept } else { 0 }
  (one, other) = (nearest(F64(by_ear) * (scale - 1.0)), nearest(F64(by_eye) * (scale - 1.0)))

  (off_place, off_sound) = (lateness - stance.kept, lateness - stance.on_sound(delay))
  off = if off_place.abs() < off_sound.abs() { off_place } else { off_sound }
  off.clamp(min(min(one, other), 0), max(max(one, other), 0))
}

// Takes one bar's shift, or none if the section isn't sitting in time. Returns the shift that it
// has settled on, once it has sat for ten bars at one new tempo.
pub fn Stretch.read(edit self, shift: Int?, bar_length: F64) -> Int? {
  if shift is none or (bar_length / @held - 1.0).abs() > max_wobble {
    self = Stretch { learned_at: @learned_at, held: bar_length }
  }

  if (@held / @learned_at - 1.0).abs() < min_change { return none }
  @shifts.push(try shift)
  if @shifts.size < settling_bars { return none }
  replace(edit self, Stretch.new(bar_length)).shifts.sorted()[settling_bars / 2]
}
