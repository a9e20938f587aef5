// A steady beat. Times are Unix milliseconds, and a position counts bars, so that 3.5 is the middle
// of bar 3. A bar is two beats, as samba is written.

pub type Tempo = F64 where 40.0 <= it <= 240.0  // in beats a minute

pub data Grid { origin: F64, bar_length: F64 }  // `origin` is the time of position 0.

pub fn bar_length_at(tempo: Tempo) -> F64 { 120_000.0 / tempo }

pub fn Grid.through(position: F64, time: F64, bar_length: F64) -> Grid {
  Grid { origin: time - position * bar_length, bar_length }
}

pub fn Grid.tempo(self) -> F64 { 120_000.0 / @bar_length }

pub fn Grid.time_at(self, position: F64) -> F64 { @origin + position * @bar_length }

pub fn Grid.position_at(self, time: Int) -> F64 { (F64(time) - @origin) / @bar_length }

pub fn Grid.bar_at(self, time: Int) -> Int {
  // **The bar.** To a millisecond, the time is in that bar, at any playable tempo until 2286.
  tested claim if 400.0 <= @bar_length <= 4000.0
      and 0.0 <= @origin <= 1e13
      and 0.0 <= F64(time) <= 1e13 {
    -1.0 <= F64(time) - (@origin + F64(result) * @bar_length) <= @bar_length + 1.0
  }

  nearest(@position_at(time).floor())
}

pub fn Grid.later_by(self, ms: Int) -> Grid { Grid { ..self, origin: @origin + F64(ms) } }

// The same beat, with each position counted as that many `bars` further on.
pub fn Grid.recounted(self, bars: F64) -> Grid { Grid { ..self, origin: @time_at(-bars) } }

// Whether drummers could be playing this. It allows for straying well outside a planned Tempo.
pub fn Grid.is_playable(self) -> Bool { 30.0 <= @tempo() <= 300.0 }

// Whether a distance is within a quarter of a bar of one or more whole ones.
pub fn is_whole_bars(bars: F64) -> Bool { bars.abs() > 0.5 and (bars - bars.round()).abs() <= 0.25 }

// The nearest to `distance` that a whole number of repeats lasts, all in milliseconds.
pub fn round_to_repeats(distance: Int, repeat: F64) -> Int {
  nearest((F64(distance) / repeat).round() * repeat)
}

pub fn nearest(number: F64) -> Int {
  number.round().to_int() else panic("times and tempos are checked as they come in")
}
