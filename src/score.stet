// What one section is written to play: its SECTION pattern, and its parts in the song's form.
//
// A "place" is a point of the whole parade at which a step may fall. Bars count from 1, so bar b
// begins at place b * places_per_bar. Places that share a "slot" are swung alike.
import ./bars { BarRange }
import ./grid { nearest }
import ./pattern { Pattern }
import ./route { Goto, Route }

const max_parts = 64
const max_short_rest = 2  // A beat is carried, and can be found, across this many bars.

pub type Form = Int where 1 <= it <= 1000  // the song's length in bars

// What's played in some bars of each pass. With no pattern, it's a rest.
pub data Part { bars: BarRange, pattern: Pattern? }

pub type Misfit = no_form | bad_bars | overlap | full

// Returns the parts with one more, which replaces any that has the same bars.
pub fn with_part(parts: [Part], added: Part) -> List<Part> fails Misfit {
  // **Parts.** One is refused just if it shares some of another's bars, or there would be over 64.
  claim fails
    == (parts.any(
      each => each.bars != added.bars
        and each.bars.first <= added.bars.last
        and added.bars.first <= each.bars.last
    ) or parts.count(each => each.bars != added.bars) >= 64)
  claim if succeeds {
    result.size <= 64 and every each: Part {
      result.has(each) == (each == added or (parts.has(each) and each.bars != added.bars))
    }
  }

  others = parts.filter(each => each.bars != added.bars)
  if others.any(each => each.bars.overlaps(added.bars)) { fail :overlap }
  if others.size >= max_parts { fail :full }
  (others + [added]).sorted_by(each => each.bars.first)
}

// Which bar of which pattern is due. A rest has the pattern that comes after it.
data Measure { pattern: Int, bar: Int, is_rest: Bool = false }

pub type Score {
  pub readonly pattern: Pattern,
  pub readonly parts: List<Part>,  // in order of bar
  pub readonly has_form: Bool,     // It's false if the form makes no difference to this section.
  pub readonly places_per_bar: Int,
  pub readonly route: Route = Route.new(),  // It's empty if no GOTO makes a difference either.
  is_plain: Bool,  // It's one pattern that comes round with the form, if there is one.
  patterns: List<Pattern>,  // those that are ever due
  measures: List<Measure>,  // for each bar of a pass, or else of the pattern
  points: List<Int>,  // the places in a bar that any of them has a step at
} where not measures.is_empty() and measures.all(each => 0 <= each.pattern < patterns.size)

pub fn Score.new(take pattern: Pattern, form: Form?, take parts: List<Part>) -> Score fails Misfit {
  length = form else {
    if not parts.is_empty() { fail :no_form }
    return Score.plain(pattern)
  }

  if parts.any(each => each.bars.last > length) { fail :bad_bars }
  if parts.is_empty() and length * pattern.steps_per_bar % pattern.repeat() == 0 {
    return Score.plain(pattern)
  }

  own = Part { bars: BarRange { first: 1, last: length }, pattern }
  var patterns = List<Pattern>(), played = List<Measure?>()
  for bar in 1..=length {
    due = parts.first_where(each => each.bars.first <= bar <= each.bars.last) else own
    played.push(due.pattern.map(rhythm => {
      patterns.push_unique(rhythm)
      at = patterns.find(rhythm) else panic("it was just added")
      Measure { pattern: at, bar: (bar - due.bars.first) % rhythm.bars }
    }))
  }

  if patterns.is_empty() { patterns.push(pattern) }
  var measures = List<Measure>(), next = 0  // The first pattern to be due follows a closing rest.
  for measure in played.reversed() {
    next = measure?.pattern else next
    measures.push(measure else Measure { pattern: next, bar: 0, is_rest: true })
  }

  Score.of(pattern, parts, has_form: true, patterns, measures.reversed())
}

// One pattern, over and over.
pub fn Score.plain(pattern: Pattern) -> Score {
  measures = List.filled_by(pattern.bars, bar => Measure { pattern: 0, bar })
  Score.of(pattern, [], has_form: false, [pattern], measures)
}

fn Score.of(
  take pattern: Pattern,
  take parts: List<Part>,
  has_form: Bool,
  take patterns: List<Pattern>,
  take measures: List<Measure>,
) -> Score {
  var places_per_bar = 1, points = List<Int>()
  for each in patterns {
    places_per_bar *= each.steps_per_bar / each.steps_per_bar.gcd(places_per_bar)
  }

  for each in patterns {
    for point in 0..places_per_bar by places_per_bar / each.steps_per_bar {
      points.push_unique(point)
    }
  }

  Score {
    pattern,
    parts,
    has_form,
    places_per_bar,
    is_plain: not has_form,
    patterns,
    measures,
    points,
  }
}

// The same score, taken by another route through the song. Its places and slots are the same.
pub fn Score.along(self, route: Route) -> Score {
  has_form = not @is_plain or route.gotos.any(each => @is_moved_by(each.skipped()))
  Score { ..copy self, has_form, route: if has_form { route } else { Route.new() } }
}

// Whether another score is the same from `bar` on, whatever route each has come by.
pub fn Score.is_same_from(self, other: Score, bar: Int) -> Bool {
  turns = (@route.gotos + other.route.gotos).map(each => max(each.from, bar))
  other.along(@route) == self
    and not turns.any(at => @is_moved_by(@route.skipped_at(at) - other.route.skipped_at(at)))
}

// Of the bars from `since` until a GOTO takes effect, the first and last in which something else
// would have been due by it.
pub fn Score.misread_bars(self, goto: Goto, since: Int) -> BarRange? {
  var misread: BarRange? = none
  for bar in since..goto.from {
    told = @measures[(bar + goto.skipped() - 1).floor_mod(@measures.size)]
    if @is_moved_by(goto.skipped() - @route.skipped_at(bar)) and told != @measure(bar) {
      misread = BarRange { first: misread?.first else bar, last: bar }
    }
  }

  misread
}

// Whether skipping so many bars of the song can change what's due.
fn Score.is_moved_by(self, skipped: Int) -> Bool {
  if not @is_plain { return skipped % @measures.size != 0 }
  skipped * @pattern.steps_per_bar % @pattern.repeat() != 0
}

// ## Bars

fn Score.measure(self, bar: Int) -> Measure {
  @measures[@route.bar_in_pass(@measures.size, bar) - 1]
}

// The pattern that's due in a bar, or after a rest.
pub fn Score.pattern_at(self, bar: Int) -> read Pattern {
  @patterns[if @has_changes() { @measure(bar).pattern } else { 0 }]
}

pub fn Score.has_changes(self) -> Bool { @patterns.size > 1 }

// The most that the pattern with the shortest steps may be swung, in bars.
pub fn Score.least_swing(self) -> F64 {
  (@patterns.max_by(each => each.steps_per_bar) else panic("it has a pattern")).max_swing()
}

pub fn Score.is_rest(self, bar: Int) -> Bool { @has_form and @measure(bar).is_rest }

// For each bar of a pass, whether it's a rest. It's empty if none is.
pub fn Score.rests(self) -> List<Bool> {
  rests = @measures.map(measure => measure.is_rest)
  if rests.has(true) { rests } else { [] }
}

// The bar after the latest rest of over two bars, if that's among so many `bars` up to `last`.
pub fn Score.back_from_long_rest(self, last: Int, bars: Int) -> Int? {
  if not @has_form { return none }
  var resting = 0
  for bar in reverse last - bars..last + 1 {
    resting = if @is_rest(bar) { resting + 1 } else { 0 }
    if resting > max_short_rest { return bar + resting }
  }

  none
}

// The bar in which the cycle of the pattern that `bar` is in began.
pub fn Score.cycle_start(self, bar: Int) -> Int { bar - @measure(bar).bar }

// Whether one pattern runs on through these bars, with no rest and without starting over early.
pub fn Score.is_unchanged(self, first: Int, last: Int) -> Bool {
  if not @has_form { return true }
  Measure { pattern, bar: offset, .. } = @measure(first)
  for bar in first..=last {
    due = Measure { pattern, bar: (offset + bar - first) % @patterns[pattern].bars }
    if @measure(bar) != due { return false }
  }

  true
}

// How many of the bars up to this one are written with no stroke, though they aren't rests. With a
// form, that's the latest four and any silence that they're the end of.
pub fn Score.silent_bars(self, bar: Int) -> Int {
  if not @has_form { return @pattern.silent_bars() }
  var silent = 0
  for back in 0..@measures.size {
    Measure { pattern, bar: at, is_rest } = @measure(bar - back)
    if is_rest { continue }
    if @patterns[pattern].is_silent_in(at) { silent += 1 } else if back >= 3 { break }
  }

  silent
}

// ## Places

pub fn Score.bar_of(self, place: Int) -> Int { place.floor_div(@places_per_bar) }

// Where a place is on a Grid.
pub fn Score.position_of(self, place: Int) -> F64 { F64(place) / F64(@places_per_bar) }

// How many places there are to a step of the pattern that's due in a bar.
pub fn Score.step_in(self, bar: Int) -> Int { @places_per_bar / @pattern_at(bar).steps_per_bar }

pub fn Score.nearest_step(self, position: F64) -> Int {
  steps = @pattern_at(nearest(position.floor())).steps_per_bar
  nearest(position * F64(steps)) * (@places_per_bar / steps)
}

// Which step of its pattern's cycle a place is, if it's one at all.
pub fn Score.step_of(self, place: Int) -> Int? {
  if not @has_form { return (place - @places_per_bar).floor_mod(@pattern.slots()) }
  bar = @bar_of(place)
  Measure { pattern, bar: at, is_rest } = @measure(bar)
  steps = @patterns[pattern].steps_per_bar
  share = (place - bar * @places_per_bar) * steps
  if is_rest or share % @places_per_bar != 0 { return none }
  at * steps + share / @places_per_bar
}

pub fn Score.is_struck(self, place: Int) -> Bool {
  @step_of(place) is some(step) and @pattern_at(@bar_of(place)).is_struck(step)
}

// The stroke that's played at a position, if swing can have put one there. A search spends most of
// its time here.
pub inline fn Score.stroke_at(self, position: F64) -> Int? {
  if @has_form { return @written_stroke_at(position) }
  place = nearest(position * F64(@places_per_bar))
  is_near = (position - @position_of(place)).abs() <= @pattern.max_swing()
  slot = (place - @places_per_bar).floor_mod(@pattern.slots())
  if is_near and @pattern.is_struck(slot) { place } else { none }
}

fn Score.written_stroke_at(self, position: F64) -> Int? {
  bar = nearest(position.floor())
  into = position - F64(bar)
  if @stroke_in(bar, into) is some(place) { return place }

  // The next bar's steps may be longer, and so its downbeat may come earlier.
  if 1.0 - into > pattern.widest_swing { none } else { @stroke_in(bar + 1, into - 1.0) }
}

// The stroke of a bar that swing can have put this far `into` it.
inline fn Score.stroke_in(self, bar: Int, into: F64) -> Int? {
  Measure { pattern: at, bar: offset, is_rest } = @measure(bar)
  (due, steps) = (@patterns[at], @patterns[at].steps_per_bar)
  step = nearest(max(into, 0.0) * F64(steps))
  if is_rest or step == steps or not due.is_struck(offset * steps + step) { return none }
  if (into - due.length_of(step)).abs() > due.max_swing() { return none }
  bar * @places_per_bar + step * @places_per_bar / steps
}

// The struck places from `first` through `last`, in order.
pub fn Score.strokes(self, first: Int, last: Int) -> List<Int> {
  var places = List<Int>()
  for bar in @bar_of(first)..=@bar_of(last) {
    Measure { pattern, bar: at, is_rest } = @measure(bar)
    if is_rest { continue }
    steps = @patterns[pattern].steps_per_bar
    length = @places_per_bar / steps
    for step in 0..steps {
      place = bar * @places_per_bar + step * length
      if first <= place <= last and @patterns[pattern].is_struck(at * steps + step) {
        places.push(place)
      }
    }
  }

  places
}

// The struck places within so many `steps` of the one that's nearest to a position.
pub fn Score.strokes_around(self, position: F64, steps: Int) -> List<Int> {
  (middle, span) = (@nearest_step(position), steps * @step_in(nearest(position.floor())))
  @strokes(middle - span, middle + span)
}

// With one pattern, each of its steps has a slot. With more, each point of the bar has.
pub fn Score.slots(self) -> Size {
  if @patterns is [only] { only.slots() } else { @points.size }
}

pub fn Score.slot_of(self, place: Int) -> Int? {
  if @patterns.size == 1 { @step_of(place) } else { @points.find(place.floor_mod(@places_per_bar)) }
}

// The slot of each step of the pattern that's due in a bar.
pub fn Score.slots_in(self, bar: Int) -> List<Int> {
  length = @step_in(bar)
  List.filled_by(@pattern_at(bar).slots(), step => {
    if @patterns.size == 1 { return step }
    @points.find(step * length % @places_per_bar) else panic("every step is at a point")
  })
}

// Those of them that are struck.
pub fn Score.struck_slots(self, bar: Int) -> List<Int> {
  var struck = List<Int>()
  for step, slot in @slots_in(bar) {
    if @pattern_at(bar).is_struck(step) { struck.push_unique(slot) }
  }

  struck
}
