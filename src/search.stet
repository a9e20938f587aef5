// Finds a section's beat from nothing but one sensor's latest strikes.
//
// Two strikes that are a whole number of cycles apart are the same stroke, so the time between them
// gives the tempo whatever the swing. The search tries each earlier strike as the newest one's
// twin, and each stroke as the one that they both played, and keeps the candidate that fits best.
// In a form, the stroke four bars before may be another one, so both ends are tried for swing.
part changes

import ./grid { Grid, nearest }
import ./pattern { Pattern }
import ./score { Score }
import ./sensor { is_rising }
import ./track { Hit, Track }

pub const max_span_bars = 32  // enough for eight single bars with two bars' rest after each
const tempo_range = 0.1  // how far the tempo may be from what's expected
pub const tie = 1.5  // Fits are equal within this many milliseconds, since times are rounded.

// Where the beat should be. A `:live` Grid is being played now, so it's truest at the latest
// strike. A `:coasting` one is truest at the earliest, before a difference in tempo has added up.
// The section may be at any of `offsets`, in milliseconds after the Grid. The first wins a tie.
pub data Expected {
  grid: Grid,
  kind: ExpectedKind,
  offsets: List<Int> = [0],
  margin: F64 = tie,  // how much better another offset has to fit than the first
  by_eye: ByEye? = none,
  is_count_unsure: Bool = false,  // The Grid may be whole bars out, which only a form can show.
  is_count_held: Bool = false,    // A beat that's whole bars out is only out of the form.
}

pub type ExpectedKind = live | coasting

// A section that hasn't shown where it plays may be with the lead, which is at `offset`. It's only
// put there if it's within `max_feel` of that, and further than that from the other offsets.
pub data ByEye { offset: Int, max_feel: Int }

// The places of two twins, and how many strokes are `due` from one to the other, counting both.
data Span { first: Int, last: Int, due: Int, has_rest: Bool = false }

fn Span.bars(self, score: Score) -> F64 { score.position_of(@last - @first) }

// If there are so many `strikes` in it. Those in a rest don't count.
fn Span.least_misses(self, strikes: Int) -> Int {
  if @has_rest { @due - strikes } else { (@due - strikes).abs() }
}

// One beat that the strikes may have been played to. `misses` counts the stray strikes and the
// empty places.
data Candidate {
  span: Span,
  grid: Grid,
  swing: List<F64?>,
  hits: List<Hit>,
  misses: Int,
  scatter: F64,
}

// How many bars a search needs: whole cycles, at least two of them and at least four bars.
pub fn bars_needed(pattern: Pattern) -> Int { max(2 * pattern.bars, 4) }

// Whether a bar's length is well within the range that a search around `beat` tries.
pub fn is_close(bar_length: F64, beat: Grid) -> Bool {
  (bar_length / beat.bar_length - 1.0).abs() <= tempo_range / 2.0
}

// Each hit is one of the strikes at `times`, and no two are the same one.
pub spec fn places_once(hits: [Hit], times: [Int]) -> Bool {
  (every hit in hits { hit.strikes == 1 and times.has(hit.total_time) })
    and every later in 0..hits.size {
      every earlier in 0..later { hits[earlier].total_time < hits[later].total_time }
    }
}

// `times` are in order. A pattern sounds the same a cycle later, and sometimes a step later, so of
// the candidates that fit equally well this takes the one that's nearest to `expected`. It keeps to
// any swing that's `known`.
pub fn find_beat(
  score: Frozen<Score>,
  times: [Int],
  expected: Expected,
  known: [F64?] = [],
) -> Track? {
  claim if result is some(track) and is_rising(times) { places_once(track.hits, times) }

  newest = try times.last()
  spans = if score.has_form { spans_to(score, newest, expected) } else { [] }
  var candidates = candidates_from(times, spans, score, times, expected, strokes_per_miss: 4)
  if score.has_changes() { keep_smoothest(edit candidates) }
  for edit candidate in candidates { candidate.align(known) }

  best = try candidates.min_by(
    candidate => (candidate.misses, expected.distance_of(candidate.lateness(score, expected)))
  )

  // Wait if the best isn't good enough. The next best may be the same pattern in the wrong place.
  if not best.is_convincing(score) { return none }
  if expected.is_count_held and best.is_whole_bars_out(score, expected) { return none }

  if not best.has_waited(spans, score, times, expected) { return none }
  if best.has_rival(spans, score, times, expected) { return none }

  others = if score.has_form { try best.other_counts(score, times, expected) } else { [] }
  var found = Track.new(score, best.grid, best.swing, best.hits, best.grid.bar_at(newest))
  if not score.is_unchanged(
    best.grid.bar_at(times[best.evidence_from(score, times)]),
    found.found_in,
  ) {
    found.other_counts = others
  }

  if best.gaps_from(known).is_empty() {
    found.is_adrift = known.any(swing => swing is not none)
  } else {
    found.anchor(0, known)
  }

  found
}

// A flawed candidate has to wait until the slowest tempo has had its chance too. So does one across
// a change, unless it's the nearest, since few strokes may come twice to show that it's flawed.
fn Candidate.has_waited(
  self,
  spans: [Span],
  score: Score,
  times: [Int],
  expected: Expected,
) -> Bool {
  newest = times[times.size - 1]
  distance = @span.distance_from(score, newest, expected)
  nearer = spans.filter(span => span.distance_from(score, newest, expected) < distance)
  if @misses == 0 and (@is_unchanged(score) or nearer.is_empty()) { return true }
  longest = (nearer + [@span]).max_by(span => span.last - span.first) else panic("it has one")
  F64(newest - times[0]) >= longest.bars(score) * expected.grid.bar_length * (1.0 + tempo_range)
}

fn Candidate.is_unchanged(self, score: Score) -> Bool {
  score.is_unchanged(score.bar_of(@span.first), score.bar_of(@span.last))
}

fn Span.distance_from(self, score: Score, newest: Int, expected: Expected) -> F64 {
  expected.distance_of(F64(newest) - expected.grid.time_at(score.position_of(@last)))
}

// Tries each of `twins` as the first of a span that ends with the newest strike. With a form,
// that's one of `spans`.
fn candidates_from(
  twins: [Int],
  spans: [Span],
  score: Score,
  times: [Int],
  expected: Expected,
  strokes_per_miss: Int,
) -> List<Candidate> {
  claim if is_rising(times) {
    every candidate in result { places_once(candidate.hits, times) }
  }

  newest = times[times.size - 1]
  var candidates = List<Candidate>(), least_misses = Int.max_value()
  for twin in twins {
    tried = if score.has_form {
      spans.filter(span => expected.allows(newest - twin, span.bars(score)))
    } else {
      spans_from(score, twin, newest, expected)
    }

    if tried.is_empty() { continue }
    since = times[times.partition_point(time => time < twin)..]
    for span in tried {
      if span.least_misses(since.size) > min(least_misses, span.due / strokes_per_miss) { continue }
      for guess in span.guesses(score, twin, newest) {
        // There's no use in fitting a much worse one than the best so far.
        max_misses = min(least_misses, span.due / strokes_per_miss)
        candidate = match_strikes(score, since, span, guess, max_misses) else continue
        least_misses = min(least_misses, candidate.misses + if score.has_changes() { 2 } else { 0 })
        candidates.push(candidate)
      }
    }
  }

  candidates
}

// Whether so many `bars` could take this many milliseconds.
fn Expected.allows(self, length: Int, bars: F64) -> Bool {
  (F64(length) / bars / @grid.bar_length - 1.0).abs() <= tempo_range
}

// The twins have a swing of their own, which may be early or late. If they're different strokes,
// one may be each.
fn Span.guesses(self, score: Score, twin: Int, newest: Int) -> List<Grid> {
  most = min(swing_limit(score, @first), swing_limit(score, @last))
  is_same_stroke = score.slot_of(@first) == score.slot_of(@last)
  leans = [(0.0, 0.0), (-0.6, -0.6), (0.6, 0.6), (-0.6, 0.6), (0.6, -0.6)]
  leans[..if is_same_stroke { 3 } else { 5 }].map(((first, last)) => {
    bar_length = F64(newest - twin) / (@bars(score) + (last - first) * most)
    Grid.through(score.position_of(@first) + first * most, F64(twin), bar_length)
  })
}

fn swing_limit(score: Score, place: Int) -> F64 {
  score.pattern_at(score.bar_of(place)).max_swing()
}

// If the true twin was lost on the way, the true tempo hasn't been tried, and eleven even strokes
// can pass for a cycle of ten with a stray. So this tries the tempos that are whole strokes away.
fn Candidate.has_rival(
  self,
  spans: [Span],
  score: Score,
  times: [Int],
  expected: Expected,
) -> Bool {
  strokes = score.pattern_at(score.bar_of(@span.last)).strokes_per_cycle()
  length = @span.bars(score) * @grid.bar_length
  as_long = spans.filter(span => span.last - span.first == @span.last - @span.first)
  for played in 1..=2 * strokes {
    if played == strokes { continue }
    twin = times[times.size - 1] - nearest(length * F64(strokes) / F64(played))

    // Lost strikes may leave the true tempo too thin to be taken, but it needs less swing to fit.
    rivals = candidates_from([twin], as_long, score, times, expected, strokes_per_miss: 2)
    if rivals.any(rival => rival.roughness() < @roughness()) { return true }
  }

  false
}

// With no form, a span is whole cycles, and may begin within half a cycle of where it's expected.
fn spans_from(score: Score, twin: Int, newest: Int, expected: Expected) -> List<Span> {
  bars = bars_needed(score.pattern)
  if not expected.allows(newest - twin, F64(bars)) { return [] }
  due = score.pattern.strokes_per_cycle() * bars / score.pattern.bars + 1
  strokes_near(score, twin, expected, _ => score.pattern.slots() / 2)
    .map(first => Span { first, last: first + bars * score.places_per_bar, due })
}

// The struck places within so many `steps` of each place where a strike is expected.
fn strokes_near(
  score: Score,
  time: Int,
  expected: Expected,
  steps: fn(Pattern) -> Int,
) -> Set<Int> {
  var places = Set<Int>()
  for offset in expected.all_offsets() {
    pattern = score.pattern_at(expected.grid.bar_at(time - offset))
    places.extend(score.strokes_around(expected.grid.position_at(time - offset), steps(pattern)))
  }

  places
}

// How far apart the earliest stroke's swing and the latest's are, in bars.
fn sweep_of(swing: [F64?]) -> F64 {
  swings = swing.filter_map(each => each).sorted_by(each => each)
  swings[swings.size - 1] - swings[0]
}

// About how widely its hits are spread around the straight steps, in milliseconds.
fn Candidate.roughness(self) -> F64 { sweep_of(@swing) * @grid.bar_length + 2.0 * @scatter }

// Each pattern's own strokes have to keep within its swing, and all of them within the widest.
fn Candidate.is_convincing(self, score: Score) -> Bool {
  // Even strokes at another tempo, such as seven to the bar, would pass for a swing that sweeps
  // through nearly a whole step.
  bars = @bars_played(score)
  bars.all(
    bar => sweep_of(score.struck_slots(bar).map(slot => @swing[slot]))
      <= 1.5 * score.pattern_at(bar).max_swing()
  )
    and bars.any(bar => sweep_of(@swing) <= 1.5 * score.pattern_at(bar).max_swing())
    and bars.any(bar => @scatter <= score.pattern_at(bar).reach() * @grid.bar_length / 2.0)
}

fn Candidate.bars_played(self, score: Score) -> List<Int> {
  var bars = @hits.map(hit => score.bar_of(hit.place))
  bars.dedup()
  bars
}

// How long after the expected Grid it is, in milliseconds.
fn Candidate.lateness(self, score: Score, expected: Expected) -> F64 {
  hit = if expected.kind is :live { @hits[@hits.size - 1] } else { @hits[0] }
  position = score.position_of(hit.place)
  @grid.time_at(position) - expected.grid.time_at(position)
}

// A beat that's `late` milliseconds after the Grid is as good any number of repeats earlier. This
// is the number that a search would take.
pub fn Expected.repeats_in(self, late: F64, repeat: F64) -> Int {
  @all_offsets()
      .map(offset => nearest((late - F64(offset)) / repeat))
      .min_by(repeats => @distance_of(late - F64(repeats) * repeat))
    else panic("it has an offset")
}

fn Expected.all_offsets(self) -> List<Int> {
  if @by_eye is some(by_eye) { @offsets + [by_eye.offset] } else { @offsets }
}

pub fn Expected.distance_of(self, late: F64) -> F64 {
  var least = F64.infinity()
  for at, offset in @offsets {
    least = min(least, (late - F64(offset)).abs() + if at == 0 { 0.0 } else { @margin })
  }

  if @by_eye is some(by_eye) and (late - F64(by_eye.offset)).abs() <= F64(by_eye.max_feel) {
    return min(least, F64(by_eye.max_feel) + tie)
  }

  least
}

// Gives each strike to the nearest step of `guess`, and returns none if too many of them miss.
fn match_strikes(
  score: Score,
  times: [Int],
  span: Span,
  guess: Grid,
  max_misses: Int,
) -> Candidate? {
  claim if result is some(candidate) and is_rising(times) { places_once(candidate.hits, times) }

  due = span.due
  var hits = List<Hit>(), strays = 0
  for at, time in times {
    invariant if is_rising(times) { places_once(hits, times[..at]) }

    position = guess.position_at(time)
    if score.stroke_at(position) is some(place)
        and span.first <= place <= span.last
        and hits.last()?.place != place {
      hits.push(Hit { place, strikes: 1, total_time: time })
    } else if not (span.has_rest and score.is_rest(guess.bar_at(time))) {
      strays += 1
    }

    // Even if all the remaining strikes match, some places may be left empty.
    if strays + due - hits.size - (times.size - 1 - at) > max_misses { return none }
  }

  fit(score, span, hits, misses: strays + due - hits.size)
}

// The sums of one stroke's hits.
data Stroke { hits: F64 = 0.0, positions: F64 = 0.0, times: F64 = 0.0 }

// Fits parallel lines, one for each stroke. Their slope is the tempo, the middle of them is the
// beat, and a line's distance from the middle is that stroke's swing. `scatter` is the standard
// deviation of the hits from their lines, in milliseconds.
fn fit(score: Score, span: Span, hits: [Hit], misses: Int) -> Candidate? {
  claim if result is some(candidate) { candidate.hits == hits }

  var strokes = List.filled(score.slots(), Stroke {})
  for hit in hits {
    edit stroke = strokes[score.slot_of(hit.place) else panic("a stroke has a slot")]
    stroke.hits += 1.0
    stroke.positions += score.position_of(hit.place)
    stroke.times += hit.time()
  }

  heard = strokes.filter(stroke => stroke.hits > 0.0)
  spare_hits = hits.size - heard.size - 1
  if spare_hits < 1 { return none }

  points = hits.map(hit => {
    stroke = strokes[score.slot_of(hit.place) else panic("a stroke has a slot")]
    (
      score.position_of(hit.place) - stroke.positions / stroke.hits,
      hit.time() - stroke.times / stroke.hits,
    )
  })

  bar_length = points.sum(((x, y)) => x * y) / points.sum(((x, _)) => x * x)
  scatter = (points.sum(((x, y)) => (y - x * bar_length).powi(2)) / F64(spare_hits)).sqrt()

  origin = heard.sum(stroke => stroke.origin(bar_length)) / F64(heard.size)
  grid = Grid { origin, bar_length }
  if not grid.is_playable() { return none }
  Candidate { span, grid, swing: strokes.map(stroke => stroke.swing(grid)), hits, misses, scatter }
}

fn Stroke.origin(self, bar_length: F64) -> F64 { (@times - @positions * bar_length) / @hits }

fn Stroke.swing(self, grid: Grid) -> F64? {
  if @hits == 0.0 { return none }
  (@origin(grid.bar_length) - grid.origin) / grid.bar_length
}
