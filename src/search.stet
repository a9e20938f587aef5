// Finds a section's beat from nothing but one sensor's latest strikes.
//
// Two strikes that are a whole number of cycles apart are the same stroke, so the time between them
// gives the tempo whatever the swing. The search tries each earlier strike as the newest one's
// twin, and each stroke as the one that they both played, and keeps the reading that fits best.
// In a form, the stroke four bars before may be another one, so both ends are tried for swing.
import ./grid { Grid, nearest }
import ./pattern { Pattern }
import ./score { Score }
import ./sensor { is_rising }
import ./track { Hit, Track }

pub const max_span_bars = 32  // enough for eight single bars with two bars' rest after each
const max_bars_out = 2  // how far from where it's expected a section is looked for, in a form
const miss_cost = 25.0  // how many milliseconds of roughness are as bad as a miss
const tempo_range = 0.1  // how far the tempo may be from what's expected
pub const tie = 1.5  // Fits are equal within this many milliseconds, since times are rounded.

// Where the beat should be. A `:live` Grid is being played now, so it's truest at the latest
// strike. A `:coasting` one is truest at the earliest, before a difference in tempo has added up.
// The section may be at any of `offsets`, in milliseconds after the Grid. The first wins a tie.
pub data Expected {
  grid: Grid,
  kind: ExpectedKind,
  offsets: List<Int> = [0],
  by_eye: ByEye? = none,
  is_count_unsure: Bool = false,  // The Grid may be whole bars out, which only a form can show.
}

pub type ExpectedKind = live | coasting

// A section that hasn't shown where it plays may be with the lead, which is at `offset`. It's only
// put there if it's within `max_feel` of that, and further than that from the other offsets.
pub data ByEye { offset: Int, max_feel: Int }

// The places of two twins, and how many strokes are `due` from one to the other, counting both.
data Span { first: Int, last: Int, due: Int, has_rest: Bool = false }

fn Span.bars(self, score: Score) -> F64 { score.position_of(@last - @first) }

// If there are so many `strikes` in it. Those in a rest don't count.
fn Span.least_misses(self, strikes: Int) -> Int {
  if @has_rest { @due - strikes } else { (@due - strikes).abs() }
}

// One way to read the strikes. `misses` counts the stray strikes and the empty places.
data Reading {
  span: Span,
  grid: Grid,
  swing: List<F64?>,
  hits: List<Hit>,
  misses: Int,
  scatter: F64,
}

// How many bars a search needs: whole cycles, at least two of them and at least four bars.
pub fn bars_needed(pattern: Pattern) -> Int { max(2 * pattern.bars, 4) }

// Whether a bar's length is well within the range that a search around `beat` tries.
pub fn is_close(bar_length: F64, beat: Grid) -> Bool {
  (bar_length / beat.bar_length - 1.0).abs() <= tempo_range / 2.0
}

// Each hit is one of the strikes at `times`, and no two are the same one.
pub spec fn places_once(hits: [Hit], times: [Int]) -> Bool {
  (every hit in hits { hit.strikes == 1 and times.has(hit.total_time) })
    and every later in 0..hits.size {
      every earlier in 0..later { hits[earlier].total_time < hits[later].total_time }
    }
}

// `times` are in order. A pattern sounds the same a cycle later, and sometimes a step later, so of
// the readings that fit equally well this takes the one that's nearest to `expected`. It keeps to
// any swing that's `known`.
pub fn find_beat(
  score: Frozen<Score>,
  times: [Int],
  expected: Expected,
  known: [F64?] = [],
) -> Track? {
  claim if result is some(track) and is_rising(times) { places_once(track.hits, times) }

  newest = try times.last()
  spans = if score.has_form { spans_to(score, newest, expected) } else { [] }
  var readings = read_from(times, spans, score, times, expected, strokes_per_miss: 4)
  if score.has_changes() { keep_smoothest(edit readings) }
  for edit reading in readings { reading.align(known) }

  best = try readings.min_by(
    reading => (reading.misses, expected.distance_of(reading.lateness(score, expected)))
  )

  // Wait if the best isn't good enough. The next best may be the same pattern in the wrong place.
  if not best.is_convincing(score) { return none }

  // A flawed reading has to wait until the slowest tempo has had its chance too. So does one across
  // a change, unless it's the nearest, since few strokes may come twice to show that it's flawed.
  is_unchanged = score.is_unchanged(score.bar_of(best.span.first), score.bar_of(best.span.last))
  distance = best.span.distance_from(score, newest, expected)
  nearer = spans.filter(span => span.distance_from(score, newest, expected) < distance)
  longest = (nearer + [best.span]).max_by(span => span.last - span.first) else panic("it has one")
  has_tried_all =
    F64(newest - times[0]) >= longest.bars(score) * expected.grid.bar_length * (1.0 + tempo_range)
  if not has_tried_all and (best.misses > 0 or not (is_unchanged or nearer.is_empty())) {
    return none
  }

  if best.has_rival(spans, score, times, expected) { return none }

  // A form may fit best whole repeats away, only because that puts a lost strike in a gap, or a
  // missed change out of sight. Two spans give a change that comes often the chance to show twice.
  var other_counts: List<Int>? = none
  if score.has_form {
    earliest = nearest(best.grid.time_at(score.position_of(2 * best.span.first - best.span.last)))
    heard = times[times.partition_point(time => time < earliest)..]
    others = best.other_counts(score, heard)
    doubts = others + best.unchanged_counts(score, heard, expected)
    if doubts.any(places => best.is_nearer_by(places, score, expected)) { return none }
    if not is_unchanged { other_counts = others }
  }

  var found = Track.new(score, best.grid, best.swing, best.hits, best.grid.bar_at(newest))
  found.other_counts = other_counts
  if best.gaps_from(known).is_empty() {
    found.is_adrift = known.any(swing => swing is not none)
  } else {
    found.anchor(0, known)
  }

  found
}

fn Span.distance_from(self, score: Score, newest: Int, expected: Expected) -> F64 {
  expected.distance_of(F64(newest) - expected.grid.time_at(score.position_of(@last)))
}

// Across changes, few strokes may come twice, so a reading in the wrong place can avoid a miss by
// taking more swing. This keeps those that need about the least of both.
fn keep_smoothest(edit readings: List<Reading>) {
  least = readings.min_by(reading => reading.cost())?.cost() else return
  readings.retain(reading => reading.cost() < least + miss_cost)
}

fn Reading.cost(self) -> F64 { @roughness() + miss_cost * F64(@misses) }

// For each stroke that has been heard before, how much later it's swung than it was then.
fn Reading.gaps_from(self, known: [F64?]) -> List<F64> {
  var gaps = List<F64>()
  for slot, each in known {
    if (@swing[slot], each) is (some(now), some(before)) { gaps.push(now - before) }
  }

  gaps
}

// The middle of its strokes is somewhere else in each pattern. So this puts the beat where the
// strokes that have been heard before have the swing that they had then.
fn Reading.align(edit self, known: [F64?]) {
  gaps = @gaps_from(known)
  if gaps.is_empty() { return }
  gap = gaps.sum() / F64(gaps.size)
  @grid = @grid.recounted(-gap)
  @swing = @swing.map(each => each.map(swing => swing - gap))
}

// Tries each of `twins` as the first of a span that ends with the newest strike. With a form,
// that's one of `spans`.
fn read_from(
  twins: [Int],
  spans: [Span],
  score: Score,
  times: [Int],
  expected: Expected,
  strokes_per_miss: Int,
) -> List<Reading> {
  claim if is_rising(times) {
    every reading in result { places_once(reading.hits, times) }
  }

  newest = times[times.size - 1]
  var readings = List<Reading>(), least_misses = Int.max_value()
  for twin in twins {
    tried = if score.has_form {
      spans.filter(span => expected.allows(newest - twin, span.bars(score)))
    } else {
      spans_from(score, twin, newest, expected)
    }

    if tried.is_empty() { continue }
    since = times[times.partition_point(time => time < twin)..]
    for span in tried {
      if span.least_misses(since.size) > min(least_misses, span.due / strokes_per_miss) { continue }
      for guess in span.guesses(score, twin, newest) {
        // There's no use in fitting a much worse one than the best so far.
        max_misses = min(least_misses, span.due / strokes_per_miss)
        reading = read_strikes(score, since, span, guess, max_misses) else continue
        least_misses = min(least_misses, reading.misses + if score.has_changes() { 2 } else { 0 })
        readings.push(reading)
      }
    }
  }

  readings
}

// Whether so many `bars` could take this many milliseconds.
fn Expected.allows(self, length: Int, bars: F64) -> Bool {
  (F64(length) / bars / @grid.bar_length - 1.0).abs() <= tempo_range
}

// The twins have a swing of their own, which may be early or late. If they're different strokes,
// one may be each.
fn Span.guesses(self, score: Score, twin: Int, newest: Int) -> List<Grid> {
  most = min(swing_limit(score, @first), swing_limit(score, @last))
  is_same_stroke = score.slot_of(@first) == score.slot_of(@last)
  leans = [(0.0, 0.0), (-0.6, -0.6), (0.6, 0.6), (-0.6, 0.6), (0.6, -0.6)]
  leans[..if is_same_stroke { 3 } else { 5 }].map(((first, last)) => {
    bar_length = F64(newest - twin) / (@bars(score) + (last - first) * most)
    Grid.through(score.position_of(@first) + first * most, F64(twin), bar_length)
  })
}

fn swing_limit(score: Score, place: Int) -> F64 {
  score.pattern_at(score.bar_of(place)).max_swing()
}

// If the true twin was lost on the way, the true tempo hasn't been tried, and eleven even strokes
// can pass for a cycle of ten with a stray. So this tries the tempos that are whole strokes away.
fn Reading.has_rival(self, spans: [Span], score: Score, times: [Int], expected: Expected) -> Bool {
  strokes = score.pattern_at(score.bar_of(@span.last)).strokes_per_cycle()
  length = @span.bars(score) * @grid.bar_length
  as_long = spans.filter(span => span.last - span.first == @span.last - @span.first)
  for played in 1..=2 * strokes {
    if played == strokes { continue }
    twin = times[times.size - 1] - nearest(length * F64(strokes) / F64(played))

    // Lost strikes may leave the true tempo too thin to be taken, but it needs less swing to fit.
    rivals = read_from([twin], as_long, score, times, expected, strokes_per_miss: 2)
    if rivals.any(rival => rival.roughness() < @roughness()) { return true }
  }

  false
}

// The other counts at which the strikes fit nearly as well, as places further on. They're whole
// bars, or whole repeats of the patterns that it has read.
fn Reading.other_counts(self, score: Score, heard: [Int]) -> List<Int> {
  furthest = max_bars_out * score.places_per_bar
  var shifts = Set<Int>()
  repeats = @bars_played(score).map(bar => score.pattern_at(bar).repeat() * score.step_in(bar))
  for repeat in repeats + [score.places_per_bar] {
    for shift in repeat..=furthest by repeat { shifts.extend([shift, -shift]) }
  }

  doubtful = misses_on(score, @grid, heard, score.least_swing()) + 1
  shifts.keys().filter(shift => {
    misses_on(score, @grid.recounted(score.position_of(shift)), heard, score.least_swing())
      <= doubtful
  })
}

// The same, for a section that has missed the changes and kept to one of those patterns.
fn Reading.unchanged_counts(self, score: Score, heard: [Int], expected: Expected) -> List<Int> {
  doubtful = misses_on(score, @grid, heard, score.least_swing()) + 1
  @bars_played(score).filter_map(bar => {
    pattern = score.pattern_at(bar)
    beat = @grid.recounted(F64(1 - score.cycle_start(bar)))
    if misses_on(Score.plain(pattern), beat, heard, score.least_swing()) > doubtful { return none }
    repeat = pattern.length_of(pattern.repeat()) * @grid.bar_length
    expected.repeats_in(@lateness(score, expected), repeat) * pattern.repeat() * score.step_in(bar)
  })
}

// Whether counting it so many `places` further on would put it nearer to where it's expected.
fn Reading.is_nearer_by(self, places: Int, score: Score, expected: Expected) -> Bool {
  late = @lateness(score, expected)
  moved = late - score.position_of(places) * @grid.bar_length
  expected.distance_of(moved) < expected.distance_of(late) - tie
}

// The stray strikes and the empty places, if the section's beat were `beat`. A strike has to be
// within `margin` bars of its stroke.
fn misses_on(score: Score, beat: Grid, times: [Int], margin: F64) -> Int {
  var hit = Set<Int>(), strays = 0
  for time in times {
    position = beat.position_at(time)
    is_hit = score.stroke_at(position) is some(place)
      and (position - score.position_of(place)).abs() <= margin
      and hit.add(place)
    if not is_hit and not score.is_rest(beat.bar_at(time)) { strays += 1 }
  }

  first = score.nearest_step(beat.position_at(times[0]))
  last = score.nearest_step(beat.position_at(times[times.size - 1]))
  strays + score.strokes(first, last).count(place => not hit.has(place))
}

// With no form, a span is whole cycles, and may begin within half a cycle of where it's expected.
fn spans_from(score: Score, twin: Int, newest: Int, expected: Expected) -> List<Span> {
  bars = bars_needed(score.pattern)
  if not expected.allows(newest - twin, F64(bars)) { return [] }
  due = score.pattern.strokes_per_cycle() * bars / score.pattern.bars + 1
  strokes_near(score, twin, expected, _ => score.pattern.slots() / 2)
    .map(first => Span { first, last: first + bars * score.places_per_bar, due })
}

// In a form, each stroke that the newest strike may be has a span of its own.
fn spans_to(score: Score, newest: Int, expected: Expected) -> List<Span> {
  lasts = strokes_near(score, newest, expected, pattern => {
    if expected.is_count_unsure {
      max_bars_out * pattern.steps_per_bar
    } else {
      pattern.slots() / 2 + 1
    }
  })

  spans = lasts.filter_map(last => span_to(score, last))
  if not score.has_changes() { return spans }

  // If its twin was lost on the way, a likely one could be outdone by a flawed reading elsewhere.
  spans + spans.filter_map(span => {
    if span.distance_from(score, newest, expected) > expected.grid.bar_length / 4.0 { return none }
    first = try score.strokes(span.first - score.places_per_bar, span.first - 1).last()
    Span { ..span, first, due: span.due + 1 }
  })
}

// It goes back four bars with a stroke in them, or two cycles if each step has its own swing. It
// goes further if too few strokes come twice to show the tempo, and may cross a short rest.
fn span_to(score: Score, last: Int) -> Span? {
  (last_bar, bar_size) = (score.bar_of(last), score.places_per_bar)
  var played = 0, sounded = 0, has_rest = false
  for back in 1..=max_span_bars {
    bar = last_bar - back
    if score.is_rest(bar) {
      if score.back_from_long_rest(last_bar, back) is not none { return none }
      has_rest = true
      continue
    }

    strokes = score.strokes(bar * bar_size, (bar + 1) * bar_size - 1)
    played += 1
    if not strokes.is_empty() { sounded += 1 }
    is_enough = if score.has_changes() {
      sounded >= 4 or played >= 8
    } else {
      played >= bars_needed(score.pattern_at(bar))
    }

    if not is_enough { continue }
    first = strokes.last_where(place => place <= last - back * bar_size)
      else strokes.first()
      else continue
    slots = score.strokes(first, last).map(place => score.slot_of(place))
    if slots.size - Set.of(slots).size >= 2 {
      return Span { first, last, due: slots.size, has_rest }
    }
  }

  none
}

// The struck places within so many `steps` of each place where a strike is expected.
fn strokes_near(
  score: Score,
  time: Int,
  expected: Expected,
  steps: fn(Pattern) -> Int,
) -> Set<Int> {
  var places = Set<Int>()
  for offset in expected.all_offsets() {
    pattern = score.pattern_at(expected.grid.bar_at(time - offset))
    places.extend(score.strokes_around(expected.grid.position_at(time - offset), steps(pattern)))
  }

  places
}

// How far apart the earliest stroke's swing and the latest's are, in bars.
fn sweep_of(swing: [F64?]) -> F64 {
  swings = swing.filter_map(each => each).sorted_by(each => each)
  swings[swings.size - 1] - swings[0]
}

// About how widely its hits are spread around the straight steps, in milliseconds.
fn Reading.roughness(self) -> F64 { sweep_of(@swing) * @grid.bar_length + 2.0 * @scatter }

// Each pattern's own strokes have to keep within its swing, and all of them within the widest.
fn Reading.is_convincing(self, score: Score) -> Bool {
  // Even strokes at another tempo, such as seven to the bar, would pass for a swing that sweeps
  // through nearly a whole step.
  bars = @bars_played(score)
  bars.all(
    bar => sweep_of(score.struck_slots(bar).map(slot => @swing[slot]))
      <= 1.5 * score.pattern_at(bar).max_swing()
  )
    and bars.any(bar => sweep_of(@swing) <= 1.5 * score.pattern_at(bar).max_swing())
    and bars.any(bar => @scatter <= score.pattern_at(bar).reach() * @grid.bar_length / 2.0)
}

fn Reading.bars_played(self, score: Score) -> List<Int> {
  var bars = @hits.map(hit => score.bar_of(hit.place))
  bars.dedup()
  bars
}

// How long after the expected Grid it is, in milliseconds.
fn Reading.lateness(self, score: Score, expected: Expected) -> F64 {
  hit = if expected.kind is :live { @hits[@hits.size - 1] } else { @hits[0] }
  position = score.position_of(hit.place)
  @grid.time_at(position) - expected.grid.time_at(position)
}

// A beat that's `late` milliseconds after the Grid is as good any number of repeats earlier. This
// is the number that a search would take.
pub fn Expected.repeats_in(self, late: F64, repeat: F64) -> Int {
  @all_offsets()
      .map(offset => nearest((late - F64(offset)) / repeat))
      .min_by(repeats => @distance_of(late - F64(repeats) * repeat))
    else panic("it has an offset")
}

fn Expected.all_offsets(self) -> List<Int> {
  if @by_eye is some(by_eye) { @offsets + [by_eye.offset] } else { @offsets }
}

pub fn Expected.distance_of(self, late: F64) -> F64 {
  var least = F64.infinity()
  for at, offset in @offsets {
    least = min(least, (late - F64(offset)).abs() + if at == 0 { 0.0 } else { tie })
  }

  if @by_eye is some(by_eye) and (late - F64(by_eye.offset)).abs() <= F64(by_eye.max_feel) {
    return min(least, F64(by_eye.max_feel) + tie)
  }

  least
}

// Gives each strike to the nearest step of `guess`, and returns none if too many of them miss.
fn read_strikes(score: Score, times: [Int], span: Span, guess: Grid, max_misses: Int) -> Reading? {
  claim if result is some(reading) and is_rising(times) { places_once(reading.hits, times) }

  due = span.due
  var hits = List<Hit>(), strays = 0
  for at, time in times {
    invariant if is_rising(times) { places_once(hits, times[..at]) }

    position = guess.position_at(time)
    if score.stroke_at(position) is some(place)
        and span.first <= place <= span.last
        and hits.last()?.place != place {
      hits.push(Hit { place, strikes: 1, total_time: time })
    } else if not (span.has_rest and score.is_rest(guess.bar_at(time))) {
      strays += 1
    }

    // Even if all the remaining strikes match, some places may be left empty.
    if strays + due - hits.size - (times.size - 1 - at) > max_misses { return none }
  }

  fit(score, span, hits, misses: strays + due - hits.size)
}

// The sums of one stroke's hits.
data Stroke { hits: F64 = 0.0, positions: F64 = 0.0, times: F64 = 0.0 }

// Fits parallel lines, one for each stroke. Their slope is the tempo, the middle of them is the
// beat, and a line's distance from the middle is that stroke's swing. `scatter` is the standard
// deviation of the hits from their lines, in milliseconds.
fn fit(score: Score, span: Span, hits: [Hit], misses: Int) -> Reading? {
  claim if result is some(reading) { reading.hits == hits }

  var strokes = List.filled(score.slots(), Stroke {})
  for hit in hits {
    edit stroke = strokes[score.slot_of(hit.place) else panic("a stroke has a slot")]
    stroke.hits += 1.0
    stroke.positions += score.position_of(hit.place)
    stroke.times += hit.time()
  }

  heard = strokes.filter(stroke => stroke.hits > 0.0)
  spare_hits = hits.size - heard.size - 1
  if spare_hits < 1 { return none }

  points = hits.map(hit => {
    stroke = strokes[score.slot_of(hit.place) else panic("a stroke has a slot")]
    (
      score.position_of(hit.place) - stroke.positions / stroke.hits,
      hit.time() - stroke.times / stroke.hits,
    )
  })

  bar_length = points.sum(((x, y)) => x * y) / points.sum(((x, _)) => x * x)
  scatter = (points.sum(((x, y)) => (y - x * bar_length).powi(2)) / F64(spare_hits)).sqrt()

  origin = heard.sum(stroke => stroke.origin(bar_length)) / F64(heard.size)
  grid = Grid { origin, bar_length }
  if not grid.is_playable() { return none }
  Reading { span, grid, swing: strokes.map(stroke => stroke.swing(grid)), hits, misses, scatter }
}

fn Stroke.origin(self, bar_length: F64) -> F64 { (@times - @positions * bar_length) / @hits }

fn Stroke.swing(self, grid: Grid) -> F64? {
  if @hits == 0.0 { return none }
  (@origin(grid.bar_length) - grid.origin) / grid.bar_length
}
