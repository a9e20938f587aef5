// Finds a section's beat from nothing but one sensor's latest strikes.
//
// Two strikes that are a whole number of cycles apart are the same stroke, so the time between them
// gives the tempo whatever the swing. The search tries each earlier strike as the newest one's
// twin, and each stroke as the one that they both played, and keeps the reading that fits best.
import ./grid { Grid, nearest }
import ./pattern { Pattern }
import ./sensor { is_rising }
import ./track { Hit, Track }

const tempo_range = 0.1  // how far the tempo may be from what's expected
pub const tie = 1.5      // Fits are equal within this many milliseconds, since times are rounded.

// Where the beat should be. A `:live` Grid is being played now, so it's truest at the latest
// strike. A `:coasting` one is truest at the earliest, before a difference in tempo has added up.
// The section may be at any of `offsets`, in milliseconds after the Grid. The first wins a tie.
pub data Expected {
  grid: Grid,
  kind: ExpectedKind,
  offsets: List<Int> = [0],
  by_eye: ByEye? = none,
}

pub type ExpectedKind = live | coasting

// A section that hasn't shown where it plays may be with the lead, which is at `offset`. It's only
// put there if it's within `max_feel` of that, and further than that from the other offsets.
pub data ByEye { offset: Int, max_feel: Int }

// One way to read the strikes. `misses` counts the stray strikes and the empty places.
data Reading { grid: Grid, swing: List<F64?>, hits: List<Hit>, misses: Int, scatter: F64 }

// How many bars a search needs: whole cycles, at least two of them and at least four bars.
pub fn bars_needed(pattern: Pattern) -> Int { max(2 * pattern.bars, 4) }

// Whether a bar's length is well within the range that a search around `beat` tries.
pub fn is_close(bar_length: F64, beat: Grid) -> Bool {
  (bar_length / beat.bar_length - 1.0).abs() <= tempo_range / 2.0
}

// From one twin to the other, counting both.
fn strokes_due(pattern: Pattern) -> Int {
  pattern.strokes_per_cycle() * bars_needed(pattern) / pattern.bars + 1
}

// Each hit is one of the strikes at `times`, and no two are the same one.
pub spec fn places_once(hits: [Hit], times: [Int]) -> Bool {
  (every hit in hits { hit.strikes == 1 and times.has(hit.total_time) })
    and every later in 0..hits.size {
      every earlier in 0..later { hits[earlier].total_time < hits[later].total_time }
    }
}

// `times` are in order. A pattern sounds the same a cycle later, and sometimes a step later, so of
// the readings that fit equally well this takes the one that's nearest to `expected`.
pub fn find_beat(pattern: Pattern, times: [Int], expected: Expected) -> Track? {
  claim if result is some(track) and is_rising(times) { places_once(track.hits, times) }

  newest = try times.last()
  bars = bars_needed(pattern)
  readings = read_from(times, pattern, times, expected, strokes_due(pattern) / 4)
  best = try readings.min_by(reading => (reading.misses, reading.distance_from(pattern, expected)))

  // Wait if the best isn't good enough. The next best may be the same pattern in the wrong place.
  if not best.is_convincing(pattern) { return none }

  // A flawed reading has to wait until the slowest tempo has had its chance too.
  has_tried_all =
    F64(newest - times[0]) >= F64(bars) * expected.grid.bar_length * (1.0 + tempo_range)
  if best.misses > 0 and not has_tried_all { return none }
  if best.has_rival(pattern, times, expected) { return none }
  Track.new(pattern, best.grid, best.swing, best.hits, best.grid.bar_at(newest))
}

// Tries each of `twins` as the time when the newest strike's stroke was played before.
fn read_from(
  twins: [Int],
  pattern: Pattern,
  times: [Int],
  expected: Expected,
  allowed_misses: Int,
) -> List<Reading> {
  claim if is_rising(times) {
    every reading in result { places_once(reading.hits, times) }
  }

  newest = times[times.size - 1]
  var readings = List<Reading>(), max_misses = allowed_misses
  for twin in twins {
    bar_length = F64(newest - twin) / F64(bars_needed(pattern))
    if (bar_length / expected.grid.bar_length - 1.0).abs() > tempo_range { continue }

    since = times[times.partition_point(time => time < twin)..]
    for first_place in strokes_near(pattern, twin, expected) {
      // The twins have a swing of their own, which may be early or late.
      for lean in [0.0, -0.6, 0.6] {
        position = pattern.position_of(first_place) + lean * pattern.max_swing()
        guess = Grid.through(position, F64(twin), bar_length)
        reading = read_strikes(pattern, since, guess, max_misses) else continue
        max_misses = reading.misses  // There's no use in fitting a worse one.
        readings.push(reading)
      }
    }
  }

  readings
}

// If the true twin was lost on the way, the true tempo hasn't been tried, and eleven even strokes
// can pass for a cycle of ten with a stray. So this tries the tempos that are whole strokes away.
fn Reading.has_rival(self, pattern: Pattern, times: [Int], expected: Expected) -> Bool {
  strokes = pattern.strokes_per_cycle()
  span = F64(bars_needed(pattern)) * @grid.bar_length
  for played in 1..=2 * strokes {
    if played == strokes { continue }
    twin = times[times.size - 1] - nearest(span * F64(strokes) / F64(played))

    // Lost strikes may leave the true tempo too thin to be taken, but it needs less swing to fit.
    rivals = read_from([twin], pattern, times, expected, strokes_due(pattern) / 2)
    if rivals.any(rival => rival.roughness() < @roughness()) { return true }
  }

  false
}

// The struck places within half a cycle of each place where a strike is expected.
fn strokes_near(pattern: Pattern, time: Int, expected: Expected) -> Set<Int> {
  var places = Set<Int>()
  for offset in expected.all_offsets() {
    step = nearest(expected.grid.position_at(time - offset) * F64(pattern.steps_per_bar))
    for place in step - pattern.slots() / 2..=step + pattern.slots() / 2 {
      if pattern.is_struck(place) { _ = places.add(place) }
    }
  }

  places
}

// How far apart the earliest stroke's swing and the latest's are, in bars.
fn Reading.sweep(self) -> F64 {
  swings = @swing.filter_map(each => each).sorted_by(each => each)
  swings[swings.size - 1] - swings[0]
}

// About how widely its hits are spread around the straight steps, in milliseconds.
fn Reading.roughness(self) -> F64 { @sweep() * @grid.bar_length + 2.0 * @scatter }

fn Reading.is_convincing(self, pattern: Pattern) -> Bool {
  // Even strokes at another tempo, such as seven to the bar, would pass for a swing that sweeps
  // through nearly a whole step.
  @sweep() <= 1.5 * pattern.max_swing() and @scatter <= pattern.reach() * @grid.bar_length / 2.0
}

fn Reading.distance_from(self, pattern: Pattern, expected: Expected) -> F64 {
  hit = if expected.kind is :live { @hits[@hits.size - 1] } else { @hits[0] }
  position = pattern.position_of(hit.place)
  expected.distance_of(@grid.time_at(position) - expected.grid.time_at(position))
}

// A beat that's `late` milliseconds after the Grid is as good any number of repeats earlier. This
// is the number that a search would take.
pub fn Expected.repeats_in(self, late: F64, repeat: F64) -> Int {
  @all_offsets()
      .map(offset => nearest((late - F64(offset)) / repeat))
      .min_by(repeats => @distance_of(late - F64(repeats) * repeat))
    else panic("it has an offset")
}

fn Expected.all_offsets(self) -> List<Int> {
  if @by_eye is some(by_eye) { @offsets + [by_eye.offset] } else { @offsets }
}

fn Expected.distance_of(self, late: F64) -> F64 {
  var least = F64.infinity()
  for at, offset in @offsets {
    least = min(least, (late - F64(offset)).abs() + if at == 0 { 0.0 } else { tie })
  }

  if @by_eye is some(by_eye) and (late - F64(by_eye.offset)).abs() <= F64(by_eye.max_feel) {
    return min(least, F64(by_eye.max_feel) + tie)
  }

  least
}

// Gives each strike to the nearest step of `guess`, and returns none if too many of them miss.
fn read_strikes(pattern: Pattern, times: [Int], guess: Grid, max_misses: Int) -> Reading? {
  claim if result is some(reading) and is_rising(times) { places_once(reading.hits, times) }

  due = strokes_due(pattern)
  if (times.size - due).abs() > max_misses { return none }

  var hits = List<Hit>(), strays = 0
  for at, time in times {
    invariant if is_rising(times) { places_once(hits, times[..at]) }

    position = guess.position_at(time)
    place = nearest(position * F64(pattern.steps_per_bar))
    is_near = (position - pattern.position_of(place)).abs() <= pattern.max_swing()
    if is_near and pattern.is_struck(place) and hits.last()?.place != place {
      hits.push(Hit { place, strikes: 1, total_time: time })
    } else {
      strays += 1
    }

    // Even if all the remaining strikes match, each stray leaves one more place empty.
    if 2 * strays + due - times.size > max_misses { return none }
  }

  fit(pattern, hits, misses: strays + due - hits.size)
}

// The sums of one stroke's hits.
data Stroke { hits: F64 = 0.0, positions: F64 = 0.0, times: F64 = 0.0 }

// Fits parallel lines, one for each stroke. Their slope is the tempo, the middle of them is the
// beat, and a line's distance from the middle is that stroke's swing. `scatter` is the standard
// deviation of the hits from their lines, in milliseconds.
fn fit(pattern: Pattern, hits: [Hit], misses: Int) -> Reading? {
  claim if result is some(reading) { reading.hits == hits }

  var strokes = List.filled(pattern.slots(), Stroke {})
  for hit in hits {
    edit stroke = strokes[pattern.slot_of(hit.place)]
    stroke.hits += 1.0
    stroke.positions += pattern.position_of(hit.place)
    stroke.times += hit.time()
  }

  heard = strokes.filter(stroke => stroke.hits > 0.0)
  spare_hits = hits.size - heard.size - 1
  if spare_hits < 1 { return none }

  points = hits.map(hit => {
    stroke = strokes[pattern.slot_of(hit.place)]
    (
      pattern.position_of(hit.place) - stroke.positions / stroke.hits,
      hit.time() - stroke.times / stroke.hits,
    )
  })

  bar_length = points.sum(((x, y)) => x * y) / points.sum(((x, _)) => x * x)
  scatter = (points.sum(((x, y)) => (y - x * bar_length).powi(2)) / F64(spare_hits)).sqrt()

  origin = heard.sum(stroke => stroke.origin(bar_length)) / F64(heard.size)
  grid = Grid { origin, bar_length }
  if not grid.is_playable() { return none }
  Reading { grid, swing: strokes.map(stroke => stroke.swing(grid)), hits, misses, scatter }
}

fn Stroke.origin(self, bar_length: F64) -> F64 { (@times - @positions * bar_length) / @hits }

fn Stroke.swing(self, grid: Grid) -> F64? {
  if @hits == 0.0 { return none }
  (@origin(grid.bar_length) - grid.origin) / grid.bar_length
}
