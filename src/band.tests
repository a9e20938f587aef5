// Simulated drummers, for the tests of every module.
import random
import ./grid { nearest }
import ./pattern { Pattern }
import ./score { Score }

pub const start = 1_800_000_000_000  // the time of bar 1
pub const bar_ms = 120_000.0 / 140.0

pub const surdo = "x...x..x"
pub const caixa = "xxxxxxxx"
pub const tamborim = "x.x..x.x|.x.x.xx."

pub const rhythms: List<Text> = [
  surdo,
  caixa,
  tamborim,
  "....x...",
  "..x...x.",
  "xxx",
  "x.xx.x.xx.x.",
  "xx.xx.x.|........|x.......|........",
]

// Samba's sixteenths, where the third and fourth of each beat come early.
pub const samba_swing: List<F64> = [0.0, 0.08, -0.28, -0.22]

pub data Drummer {
  rhythm: Text,
  swing: List<F64> = [0.0],  // how late each step is played, in steps, repeated along the pattern
  jitter: F64 = 0.0,         // the standard deviation of each strike, in milliseconds
  loss: F64 = 0.0,           // the share of strikes that never arrive
  seed: Int = 1,
}

pub data Played { place: Int, time: Int }

pub fn Drummer.pattern(self) -> Pattern { pattern.parse(@rhythm) else panic("a bad rhythm") }

pub fn Drummer.score(self) -> Frozen<Score> { Frozen.of(Score.plain(@pattern())) }

// Plays from bar `first` through bar `last`. `time_at` gives the time of each position.
pub fn Drummer.play(self, first: Int, last: Int, time_at: fn(F64) -> F64) -> List<Played> {
  steps = @rhythm.cut('|').0.size
  marks = @rhythm.replace("|", "")
  var rng = random.new(@seed * 1000 + first), played = List<Played>()
  for place in first * steps..(last + 1) * steps {
    slot = (place - steps) % marks.size
    if marks[slot] != 'x' or rng.chance(@loss) { continue }
    position = (F64(place) + @swing[slot % @swing.size]) / F64(steps)
    time = (time_at(position) + @jitter * rng.normal()).round().to_int() else panic("no such time")
    played.push(Played { place, time })
  }

  played
}

// 140 beats a minute.
pub fn steady(position: F64) -> F64 { F64(start) + (position - 1.0) * bar_ms }

// 0 before `from`, 1 after `to`, and rising evenly between them.
pub fn ramp(position: F64, from: F64, to: F64) -> F64 {
  ((position - from) / (to - from)).clamp(0.0, 1.0)
}

// A drift that grows by `step` a bar from bar `first`, up to `most`.
pub fn creep(position: F64, first: Int, step: Int, most: Int) -> F64 {
  F64(min(step * max(nearest(position.floor()) - first + 1, 0), most))
}

// How late a stroke is, if steps 3 and 7 of eight come 30 ms early, and steps 4 and 8 come 35.
pub fn swung(position: F64) -> F64 {
  eighths = 8.0 * position
  if eighths != eighths.floor() { 0.0 } else { [0.0, 0.0, -30.0, -35.0][nearest(eighths) % 4] }
}
