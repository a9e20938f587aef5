// A section's repeating rhythm, written as bars of equal steps, such as "x..x..x.|x.x.x...".
// A "slot" is a step of the pattern, which comes round again in each cycle.

pub const max_bars = 4
const max_steps_per_bar = 16
pub const widest_swing = 0.5 / 3.0  // the most that any pattern's `max_swing` is

pub type Pattern {
  pub readonly bars: Int,
  pub readonly steps_per_bar: Int,
  strokes: List<Bool>,  // for each slot, whether it's struck
}
  where 1 <= bars <= max_bars
    and 1 <= steps_per_bar <= max_steps_per_bar
    and strokes.size == bars * steps_per_bar
    and strokes.has(true)

pub fn parse(text: Str) -> Pattern? {
  bars = text.split('|').list()
  steps_per_bar = (try bars.first()).size
  if bars.size > max_bars or steps_per_bar > max_steps_per_bar { return none }

  var strokes = List<Bool>()
  for bar in bars {
    if bar.size != steps_per_bar { return none }
    for step in bar.bytes {
      if step is not 'x' | '.' { return none }
      strokes.push(step == 'x')
    }
  }

  if not strokes.has(true) { return none }
  Pattern { bars: bars.size, steps_per_bar, strokes }
}

pub fn Pattern.notation(self) -> Text {
  var text = ""
  for slot, is_struck in @strokes {
    if slot > 0 and slot % @steps_per_bar == 0 { text.push('|') }
    text.push(if is_struck { 'x' } else { '.' })
  }

  text
}

pub fn Pattern.slots(self) -> Size { @strokes.size }

pub fn Pattern.is_struck(self, slot: Int) -> Bool { @strokes[slot] }

// How many bars these steps last.
pub fn Pattern.length_of(self, steps: Int) -> F64 { F64(steps) / F64(@steps_per_bar) }

pub fn Pattern.strokes_per_cycle(self) -> Int { @strokes.count(is_struck => is_struck) }

// The fewest steps after which it sounds the same.
pub fn Pattern.repeat(self) -> Int {
  for steps in 1..@slots() {
    if @slots() % steps == 0 and @strokes[steps..] == @strokes[..@slots() - steps] { return steps }
  }

  @slots()
}

// How many of its repeats last as long as these `steps` of another pattern, if that's a whole
// number.
pub fn Pattern.whole_repeats_in(self, other: Pattern, steps: Int) -> Int? {
  (length, repeat) = (steps * @steps_per_bar, @repeat() * other.steps_per_bar)
  if length % repeat == 0 { length / repeat } else { none }
}

// Whether the slots that were `sounded` aren't its own, but are the same rhythm some steps away.
pub fn Pattern.is_displaced(self, sounded: [Bool]) -> Bool {
  if sounded == @strokes { return false }
  for steps in 1..@slots() {
    if sounded == rotated(@strokes, steps) { return true }
  }

  false
}

// Moves what's kept for each slot to the one that's `steps` further round.
fn rotated<T: Copy>(slots: [T], steps: Int) -> List<T> {
  List.filled_by(slots.size, slot => slots[(slot - steps).floor_mod(slots.size)])
}

// Its first bar is 0.
pub fn Pattern.is_silent_in(self, bar: Int) -> Bool {
  not @strokes[bar * @steps_per_bar..(bar + 1) * @steps_per_bar].has(true)
}

pub fn Pattern.silent_bars(self) -> Int {
  var silent = 0
  for bar in 0..@bars {
    if @is_silent_in(bar) { silent += 1 }
  }

  silent
}

// How far swing may move a stroke, in bars. Any further than half a step, and it's another step.
// A step counts as a third of a bar at most, or a sparse pattern would fit almost anything.
pub fn Pattern.max_swing(self) -> F64 { 0.5 / F64(max(@steps_per_bar, 3)) }

// How far a strike may be from where its stroke is usually played, in bars.
pub fn Pattern.reach(self) -> F64 {
  last = @strokes.find_last_where(is_struck => is_struck) else panic("a pattern has a stroke")
  var shortest_gap: Int = @slots(), previous = last - @slots()
  for slot, is_struck in @strokes {
    if not is_struck { continue }
    shortest_gap = min(shortest_gap, slot - previous)
    previous = slot
  }

  min(@length_of(shortest_gap) / 3.0, 0.1)
}
