// A pattern that repeats within the bar sounds the same a repeat later. So a section that snaps
// back from a drift may be tracked whole repeats from where it is, and its strikes can't show that.
// This notices when one has come to rest at such a place.
import ./drift { slight }
import ./grid { nearest }

const resting_bars = 8

// The latest `readings` have all been within 20 ms of being this many `repeats` ahead.
pub type Rest { repeats: Int = 0, readings: Int = 0 }

pub fn Rest.new() -> Rest { Rest {} }

// Takes one bar's `ahead`, and the length of a repeat, in milliseconds. Returns how many repeats
// ahead the section is, once it has stayed there for eight bars.
pub fn Rest.read(edit self, ahead: Int, repeat: F64) -> Int? {
  if not @is_near(ahead, repeat) { self = Rest { repeats: nearest(F64(ahead) / repeat) } }
  if @repeats == 0 or not @is_near(ahead, repeat) { return none }
  @readings += 1
  if @readings > resting_bars { replace(edit self, Rest {}).repeats } else { none }
}

fn Rest.is_near(self, ahead: Int, repeat: F64) -> Bool {
  (ahead - nearest(F64(@repeats) * repeat)).abs() <= slight
}
