// What a search also needs where a score changes pattern or rests.
part of search

const max_bars_out = 2  // how far from where it's expected a section is looked for, in a form
const miss_cost = 25.0  // how many milliseconds of roughness are as bad as a miss

// ## Spans

// In a form, each stroke that the newest strike may be has a span of its own.
fn spans_to(score: Score, newest: Int, expected: Expected) -> List<Span> {
  lasts = strokes_near(score, newest, expected, pattern => {
    if expected.is_count_unsure {
      max_bars_out * pattern.steps_per_bar
    } else {
      pattern.slots() / 2 + 1
    }
  })

  spans = lasts.filter_map(last => span_to(score, last))
  if not score.has_changes() { return spans }

  // If its twin was lost on the way, a likely one could be outdone by a flawed candidate elsewhere.
  spans + spans.filter_map(span => {
    if span.distance_from(score, newest, expected) > expected.grid.bar_length / 4.0 { return none }
    first = try score.strokes(span.first - score.places_per_bar, span.first - 1).last()
    Span { ..span, first, due: span.due + 1 }
  })
}

// It goes back four bars with a stroke in them, or two cycles if each step has its own swing. It
// goes further if too few strokes come twice to show the tempo, and may cross a short rest.
fn span_to(score: Score, last: Int) -> Span? {
  (last_bar, bar_size) = (score.bar_of(last), score.places_per_bar)
  var played = 0, sounded = 0, has_rest = false
  for back in 1..=max_span_bars {
    bar = last_bar - back
    if score.is_rest(bar) {
      if score.back_from_long_rest(last_bar, back) is not none { return none }
      has_rest = true
      continue
    }

    strokes = score.strokes(bar * bar_size, (bar + 1) * bar_size - 1)
    played += 1
    if not strokes.is_empty() { sounded += 1 }
    is_enough = if score.has_changes() {
      sounded >= 4 or played >= 8
    } else {
      played >= bars_needed(score.pattern_at(bar))
    }

    if not is_enough { continue }
    first = strokes.last_where(place => place <= last - back * bar_size)
      else strokes.first()
      else continue
    slots = score.strokes(first, last).map(place => score.slot_of(place))
    if slots.size - Set.of(slots).size >= 2 {
      return Span { first, last, due: slots.size, has_rest }
    }
  }

  none
}

// ## Swing

// Across changes, few strokes may come twice, so a candidate in the wrong place can avoid a miss by
// taking more swing. This keeps those that need about the least of both.
fn keep_smoothest(edit candidates: List<Candidate>) {
  least = candidates.min_by(candidate => candidate.cost())?.cost() else return
  candidates.retain(candidate => candidate.cost() < least + miss_cost)
}

fn Candidate.cost(self) -> F64 { @roughness() + miss_cost * F64(@misses) }

// For each stroke that has been heard before, how much later it's swung than it was then.
fn Candidate.gaps_from(self, known: [F64?]) -> List<F64> {
  var gaps = List<F64>()
  for slot, each in known {
    if (@swing[slot], each) is (some(now), some(before)) { gaps.push(now - before) }
  }

  gaps
}

// The middle of its strokes is somewhere else in each pattern. So this puts the beat where the
// strokes that have been heard before have the swing that they had then.
fn Candidate.align(edit self, known: [F64?]) {
  gaps = @gaps_from(known)
  if gaps.is_empty() { return }
  gap = gaps.sum() / F64(gaps.size)
  @grid = @grid.recounted(-gap)
  @swing = @swing.map(each => each.map(swing => swing - gap))
}

// ## Counts

// The other counts that fit, or none if one of them is nearer to where it's expected. A form may
// fit best whole repeats away, only because that puts a lost strike in a gap, or a missed change
// out of sight.
fn Candidate.other_counts(self, score: Score, times: [Int], expected: Expected) -> List<Int>? {
  heard = times[@evidence_from(score, times)..]
  others = @fitting_counts(score, heard)
  doubts = others + @unchanged_counts(score, heard, expected)
  if doubts.any(places => @is_nearer_by(places, score, expected)) { none } else { others }
}

// The first strike in the last two spans, which give a frequent change the chance to show twice.
fn Candidate.evidence_from(self, score: Score, times: [Int]) -> Size {
  earliest = nearest(@grid.time_at(score.position_of(2 * @span.first - @span.last)))
  times.partition_point(time => time < earliest)
}

// The counts at which the strikes fit nearly as well, as places further on. They're whole
// bars, or whole repeats of the patterns that it has read.
fn Candidate.fitting_counts(self, score: Score, heard: [Int]) -> List<Int> {
  furthest = max_bars_out * score.places_per_bar
  var shifts = Set<Int>()
  repeats = @bars_played(score).map(bar => score.pattern_at(bar).repeat() * score.step_in(bar))
  for repeat in repeats + [score.places_per_bar] {
    for shift in repeat..=furthest by repeat { shifts.extend([shift, -shift]) }
  }

  doubtful = misses_on(score, @grid, heard, score.least_swing()) + 1
  shifts.keys().filter(shift => {
    misses_on(score, @grid.recounted(score.position_of(shift)), heard, score.least_swing())
      <= doubtful
  })
}

// The same, for a section that has missed the changes and kept to one of those patterns.
fn Candidate.unchanged_counts(self, score: Score, heard: [Int], expected: Expected) -> List<Int> {
  doubtful = misses_on(score, @grid, heard, score.least_swing()) + 1
  @bars_played(score).filter_map(bar => {
    pattern = score.pattern_at(bar)
    beat = @grid.recounted(F64(1 - score.cycle_start(bar)))
    if misses_on(Score.plain(pattern), beat, heard, score.least_swing()) > doubtful { return none }
    repeat = pattern.length_of(pattern.repeat()) * @grid.bar_length
    expected.repeats_in(@lateness(score, expected), repeat) * pattern.repeat() * score.step_in(bar)
  })
}

// Whether counting it so many `places` further on would put it nearer to where it's expected.
fn Candidate.is_nearer_by(self, places: Int, score: Score, expected: Expected) -> Bool {
  late = @lateness(score, expected)
  moved = late - score.position_of(places) * @grid.bar_length
  expected.distance_of(moved) < expected.distance_of(late) - tie
}

fn Candidate.is_whole_bars_out(self, score: Score, expected: Expected) -> Bool {
  grid.is_whole_bars(expected.distance_of(@lateness(score, expected)) / @grid.bar_length)
}

// The stray strikes and the empty places, if the section's beat were `beat`. A strike has to be
// within `margin` bars of its stroke.
fn misses_on(score: Score, beat: Grid, times: [Int], margin: F64) -> Int {
  var hit = Set<Int>(), strays = 0
  for time in times {
    position = beat.position_at(time)
    is_hit = score.stroke_at(position) is some(place)
      and (position - score.position_of(place)).abs() <= margin
      and hit.add(place)
    if not is_hit and not score.is_rest(beat.bar_at(time)) { strays += 1 }
  }

  first = score.nearest_step(beat.position_at(times[0]))
  last = score.nearest_step(beat.position_at(times[times.size - 1]))
  strays + score.strokes(first, last).count(place => not hit.has(place))
}
