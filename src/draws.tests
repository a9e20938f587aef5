// The ranges and rhythms that the generated parades of several subjects are drawn from.
import ./band
import ./parade { Name }

// The sections beside the lead, in a parade of four.
pub const followers: List<Name> = ["agogo", "caixa", "tamborim"]

pub type Bars = Int where 0 <= it <= 14
pub type Beats = Int where 60 <= it <= 200   // a tempo
pub type Near = Int where 0 <= it <= 60      // meters from the lead
pub type Setting = Int where 0 <= it <= 400  // a truck's delay
pub type Share = Int where 0 <= it <= 1000

// Each with how often it repeats, in milliseconds at 120 beats a minute. Some are nearly the same a
// step or two later.
pub const repeating: List<(Text, Int)> = [
  (band.caixa, 125),
  ("x.x.x.x.", 250),
  ("xxxxxxxxxx", 100),
  ("x..xx..x", 500),
  ("xxxxxxx.", 1000),
  (band.tamborim, 2000),
]

pub type Rhythm = Int where 0 <= it < 6  // one of `repeating`

pub const voices: List<Text> = [
  band.surdo,
  band.caixa,
  "x..x..x.|x.x.x...",
  "x.xx.x..",
  "x.x.x.x.",
  "x...x...",
  "..x...x.",
  "xxxxxx",
  "x.xx.x.xx.x.",
]

pub type Voice = Int where 0 <= it < 9  // one of `voices`
pub type Span = Int where 1 <= it <= 6  // the length of a part

// Writes a section's parts one after another from bar 1, and returns the bar after the last.
pub fn write_parts(edit plan: Text, name: Str, parts: [(Voice, Span)]) -> Int {
  var bar = 1
  for (voice, bars) in parts {
    plan.add("\nPART {name} {bar} {bar + bars - 1} {voices[voice]}")
    bar += bars
  }

  bar
}
