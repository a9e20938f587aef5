// A pattern that repeats within the bar sounds the same a repeat later. So a section that snaps
// back from a drift may be tracked whole repeats from where it is, and its strikes can't show that.
// This notices when its drift has leveled off at such a place.
import ./drift { slight }
import ./grid { nearest, round_to_repeats }

const plateau_bars = 8

// The latest `readings` have all been within 20 ms of being this many `repeats` ahead. `carried` is
// a drift that an earlier pattern showed to be real.
pub type Plateau { repeats: Int = 0, readings: Int = 0, carried: Int? = none }

pub fn Plateau.new() -> Plateau { Plateau {} }

// Takes one bar's `ahead`, and the length of a repeat, in milliseconds. Returns how many repeats
// ahead the section is, once it has stayed there for eight bars.
pub fn Plateau.read(edit self, ahead: Int, repeat: F64) -> Int? {
  if @carried is some(real) and (ahead - real).abs() <= slight / 2 { return none }
  if not @is_near(ahead, repeat) {
    self = Plateau { repeats: nearest(F64(ahead) / repeat), carried: @carried }
  }

  if @repeats == 0 or not @is_near(ahead, repeat) { return none }
  @readings += 1
  if @readings > plateau_bars { replace(edit self, Plateau {}).repeats } else { none }
}

// For when a section that was last read `ahead` goes on to a pattern whose repeat is `after` long.
// `before` is the old one's, if that repeats within the bar.
pub fn Plateau.change_pattern(edit self, ahead: Int, before: F64?, after: F64) {
  could_be_in_time =
    before is some(repeat) and (ahead - round_to_repeats(ahead, repeat)).abs() <= slight
  if not could_be_in_time { self = Plateau { carried: ahead } }
  @repeats = nearest(F64(ahead) / after)
}

fn Plateau.is_near(self, ahead: Int, repeat: F64) -> Bool {
  (ahead - nearest(F64(@repeats) * repeat)).abs() <= slight
}
