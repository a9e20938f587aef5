// Follows one section's beat once it has been found. Each strike is matched to a place, and a Grid
// is fitted to the latest places with their swing taken out, so swing doesn't move the beat.
import ./bars { BarRange }
import ./breaks { Breaks }
import ./grid { Grid, nearest }
import ./pattern
import ./score { Score }

// The fit is short enough to follow a change of tempo, and long enough to smooth out human timing.
const fitted_bars = 3
const min_fitted_places = 4

const coasting_bars = 3   // how long a Grid is trusted after its last good bar
const swing_memory = 8.0  // in cycles of the pattern
const trial_bars = 4      // how many bars a new stroke's swing is first averaged over, in a form

// A Grid is truest in the middle of the strikes that it was fitted to, so that's where to compare
// it with another. This is that position, for a beat that's being followed at `time`.
pub fn truest_position(beat: Grid, time: Int) -> F64 {
  beat.position_at(time) - F64(fitted_bars) / 2.0
}

// The strikes that matched one place, which several drummers may play.
pub data Hit { place: Int, strikes: Int, total_time: Int }

pub fn Hit.time(self) -> F64 { F64(@total_time) / F64(@strikes) }

// A bar that the section played as written, and the time of its downbeat.
pub data Downbeat { bar: Int, time: Int }

pub type Match = matched(Int) | stray | in_break | late

pub type Comeback = sure | unsure | fumbled

data Tally { matched: Int = 0, strays: Int = 0 }

fn Tally.is_good(self) -> Bool { @matched >= 3 * @strays }

// As it is if even one stroke of the fullest bar goes astray.
fn Tally.is_rough(self) -> Bool { @matched < 16 * @strays }

pub type Track {
  score: Frozen<Score>,
  pub readonly grid: Grid,
  swing: List<F64?>,  // for each slot, how late it's played in bars, or none until it's been heard
  on_trial: Map<Int, Int> = Map(),  // the slots that are new, with how many good bars each has had
  pub readonly hits: List<Hit>,
  open_bars: Map<Int, Tally> = Map(),  // the bars whose strikes may still be on their way
  sounded: List<Int> = [],             // the recent steps that a strike was nearest to
  has_slipped: Bool = false,
  // If it was found across a change, how many places further on that fitted too.
  pub other_counts: List<Int>? = none,
  pub is_adrift: Bool = false,  // None of its strokes is one whose swing was known before.
  closed_through: Int,
  pub readonly last_good_bar: Int,
  last_rough_bar: Int? = none,
  spared_until: Int = 0,  // A GOTO has it trusted through this bar.
  passed_over: BarRange? = none,
  pub readonly found_in: Int,
  pub readonly resumed_in: Int? = none,  // its first good bar after the latest gap
}

// Begins to follow a beat that was found in `bar`.
pub fn Track.new(score: Frozen<Score>, grid: Grid, swing: [F64?], hits: [Hit], bar: Int) -> Track {
  Track { score, grid, swing, hits, closed_through: bar - 1, last_good_bar: bar, found_in: bar }
}

// Goes on by its score as a GOTO at `time` has left it, which has the same places and slots. The
// section may have been out of the form, so a beat that it still has lasts into bar `from`. That's
// only done once between good bars.
pub fn Track.go_to(edit self, take score: Frozen<Score>, from: Int, time: Int) {
  if score.has_form and @is_trusted_at(time) and @spared_until <= @last_good_bar + coasting_bars {
    @spared_until = from
  }

  @score = score
}

// The first of its latest bars in which strikes went astray.
pub fn Track.rough_since(self) -> Int? {
  if @last_rough_bar == @closed_through { return @last_rough_bar }
  @open_bars.filter_map((bar, tally) => if tally.is_rough() { bar } else { none }).min()
}

// Takes nothing from these bars, in which it has been matching the wrong pattern, and goes back to
// the `beat` that it had before them. That's only worth it if it can coast over them, and hasn't
// already left them behind.
pub fn Track.pass_over(edit self, bars: BarRange, beat: Grid) {
  if bars.last - bars.first >= coasting_bars { return }
  if @hits.first() is some(oldest) and @score.bar_of(oldest.place) > bars.last { return }
  @passed_over = bars
  @grid = beat
  @hits.retain(hit => @score.bar_of(hit.place) < bars.first)
  @open_bars.retain((bar, _) => bar < bars.first)
}

pub fn Track.is_trusted_at(self, time: Int) -> Bool {
  if @has_slipped { return false }
  latest = @grid.bar_at(time)
  earliest = latest - coasting_bars - @score.silent_bars(latest)
  max(@last_good_bar, @spared_until - coasting_bars) >= earliest
    or @open_bars.any((bar, tally) => bar >= earliest and tally.is_good())
}

// How it has done since a break that ended before `bar`. If it coasted over the break, it has to
// fit for a whole cycle.
pub fn Track.comeback(self, bar: Int) -> Comeback {
  if @found_in >= bar { return :sure }
  if @last_rough_bar is some(rough) and rough >= bar { return :fumbled }
  if @last_good_bar >= bar + @score.pattern_at(bar).bars - 1 { :sure } else { :unsure }
}

pub fn Track.add(edit self, time: Int, breaks: Breaks) -> Match {
  // **One place.** A strike is counted once, at the place that it matched, or else not at all.
  claim count_strike.calls.size <= 1
  claim if result is :matched(place) {
    count_strike(place: place, time: time) called
  } else {
    @hits == old @hits
  }

  // **Breaks.** A strike in a break changes nothing, unless it's for a stroke in a bar outside it.
  claim (result is :in_break) == breaks.covers_strike((old self).bar_struck(time), time)
  claim if result is :in_break { identical(self, old self) }
  claim if result is :matched(place) { not breaks.covers(@score.bar_of(place)) }

  place = @place_of(time)
  bar = if place is some(found) { @score.bar_of(found) } else { @grid.bar_at(time) }
  if breaks.covers_strike(bar, time) { return :in_break }
  if bar <= @closed_through { return :late }
  if @passed_over is some(bars) and bars.first <= bar <= bars.last { return :stray }

  @sounded.push_unique(place else @score.nearest_step(@grid.position_at(time)))

  is_evidence = place is some(found) and not @is_untried(found)
  edit tally = @open_bars.get_or_insert(bar, Tally {})
  matched = place else {
    tally.strays += 1
    return :stray
  }

  if is_evidence { tally.matched += 1 }

  count_strike(edit @hits, matched, time)
  @learn_new_stroke(matched, time)
  @refit()
  :matched(matched)
}

// The bar of the stroke that a strike is within reach of, or else the bar that it falls in.
pub spec fn Track.bar_struck(self, time: Int) -> Int {
  @place_of(time).map(place => place.floor_div(@score.places_per_bar)) else @grid.bar_at(time)
}

// How late a place is played, in bars, if that's known.
fn Track.swing_at(self, place: Int) -> F64? { @swing[try @score.slot_of(place)] }

// The nearest place that's struck, if it's within reach.
fn Track.place_of(self, time: Int) -> Int? {
  position = @grid.position_at(time)
  var best: Int? = none, least_error = F64.infinity()
  for place in @score.strokes_around(position, 2) {
    (pattern, swing) = (@score.pattern_at(@score.bar_of(place)), @swing_at(place))
    error = (position - @score.position_of(place) - (swing else 0.0)).abs()
    reach = if swing is none { pattern.max_swing() } else { pattern.reach() }
    if error <= reach and error < least_error {
      best = place
      least_error = error
    }
  }

  best
}

// How late a strike is for its nearest stroke, in milliseconds, if the section's beat were `beat`.
// Where no stroke is due for half a cycle either way, it's taken to be that far out.
pub fn Track.error_at(self, beat: Grid, time: Int) -> F64 {
  position = beat.position_at(time)
  pattern = @score.pattern_at(beat.bar_at(time))
  span = pattern.slots() / 2 + 1
  errors = @score.strokes_around(position, span)
    .map(place => position - @score.position_of(place) - (@swing_at(place) else 0.0))
  (errors.min_by(error => error.abs()) else pattern.length_of(span)) * beat.bar_length
}

// Whether it's on the same step as `beat`.
pub fn Track.is_placed_at(self, beat: Grid, time: Int) -> Bool {
  steps = @score.pattern_at(@grid.bar_at(time)).steps_per_bar
  (@grid.position_at(time) - beat.position_at(time)).abs() * F64(steps) < 0.5
}

pub spec fn strikes_at(hits: [Hit], place: Int) -> Int {
  hits.sum(hit => if hit.place == place { hit.strikes } else { 0 })
}

// This is the only way that a strike comes to count for a place.
pub fn count_strike(edit hits: List<Hit>, place: Int, time: Int) {
  // **One place.** The strike counts once at that place, and at no other.
  claim every each: Int {
    strikes_at(hits, each) == strikes_at(old hits, each) + if each == place { 1 } else { 0 }
  }

  if hits.find_where(hit => hit.place == place) is some(at) {
    hits[at] = Hit { place, strikes: hits[at].strikes + 1, total_time: hits[at].total_time + time }
  } else {
    hits.push(Hit { place, strikes: 1, total_time: time })
  }
}

// Counts all that has been played as `places` further on, and moves the swing of the
// pattern in bar `due_in` to suit. Returns how many bars that is, to the nearest.
pub fn Track.recount(edit self, places: Int, due_in: Int) -> Int {
  // **One place.** The strikes at each place move together, and none is left behind or added.
  claim every place: Int {
    strikes_at(@hits, place + places) == strikes_at(old @hits, place)
  }

  bars = nearest(@score.position_of(places))
  @grid = @grid.recounted(@score.position_of(places))
  @swing = @moved_swing(places, due_in)
  @hits = @hits.map(hit => Hit { ..hit, place: hit.place + places })
  @open_bars = Map.of_pairs(@open_bars.map((bar, tally) => (bar + bars, tally)))
  @sounded = @sounded.map(place => place + places)
  @other_counts = none
  @closed_through += bars
  @last_good_bar += bars
  @last_rough_bar = @last_rough_bar.map(bar => bar + bars)
  @found_in += bars
  @resumed_in = @resumed_in.map(bar => bar + bars)
  bars
}

// The swing, with that of each stroke of one bar's pattern moved to the stroke `places` further on.
fn Track.moved_swing(self, places: Int, bar: Int) -> List<F64?> {
  if places % (@score.pattern_at(bar).repeat() * @score.step_in(bar)) != 0 { return @swing }
  (slots, steps) = (@score.slots_in(bar), places / @score.step_in(bar))
  var swing = @swing
  for step, slot in slots {
    if not @score.pattern_at(bar).is_struck(step) { continue }
    swing[slots[(step + steps).floor_mod(slots.size)]] = @swing[slot]
  }

  swing
}

// A stroke that wasn't heard while the beat was being found gets its swing from its first strike.
fn Track.learn_new_stroke(edit self, place: Int, time: Int) {
  slot = @score.slot_of(place) else panic("a stroke has a slot")
  if @swing[slot] is not none { return }
  @swing[slot] = @grid.position_at(time) - @score.position_of(place)
  if @score.has_form { @on_trial[slot] = 0 }
}

// A new stroke fits wherever it's played, so only the others can show a slip at a change.
fn Track.is_untried(self, place: Int) -> Bool {
  @score.has_form
    and @score.slot_of(place) is some(slot)
    and (@swing[slot] is none or @on_trial.get(slot) == 0)
}

// Takes the beat of an adrift Track to be `late` milliseconds later, and its strokes to be swung
// that much earlier. It can then be set beside the swing that was `known`.
pub fn Track.anchor(edit self, late: Int, known: [F64?]) {
  bars = F64(late) / @grid.bar_length
  @grid = @grid.later_by(late)
  for slot, each in known {
    @swing[slot] = @swing[slot].map(swing => swing - bars) else each
  }

  @is_adrift = false
}

// What it has learned of each slot's swing from good bars.
pub fn Track.known_swing(self) -> List<F64?> {
  var known = @swing
  for slot, bars in @on_trial {
    if bars == 0 { known[slot] = none }
  }

  known
}

// It's none for a hit that a corrected count has moved over a change, to where nothing is played.
fn Track.swung_position(self, place: Int) -> F64? {
  @score.position_of(place) + try @swing_at(place)
}

// A bar or two between rests is too little to show the tempo, so the fit goes back over the first.
fn Track.rests_to_bridge(self, bar: Int) -> Int {
  if not @score.is_rest(bar + 1) and not @score.is_rest(bar + 2) { return 0 }
  [1, 2, 3].count(back => @score.is_rest(bar - back))
}

// Forgets the older hits, and draws the least-squares line through the rest.
fn Track.refit(edit self) {
  if @passed_over is not none and @hits.size < min_fitted_places { return }
  @hits.sort_by(hit => hit.place)
  newest = @hits[@hits.size - 1].place
  bar = @score.bar_of(newest)
  window = (fitted_bars + @score.silent_bars(bar) + @rests_to_bridge(bar)) * @score.places_per_bar
  kept = max(@hits.count(hit => hit.place > newest - window), min_fitted_places)
  if @hits.size > kept { @hits.remove_range(0, @hits.size - kept) }

  points = @hits.filter_map(hit => (try @swung_position(hit.place), hit.time()))
  position = points.sum(point => point.0) / F64(points.size)
  time = points.sum(point => point.1) / F64(points.size)
  bar_length = points.sum(((x, y)) => (x - position) * (y - time))
    / points.sum(((x, _)) => (x - position) * (x - position))
  fitted = Grid.through(position, time, bar_length)
  if fitted.is_playable() { @grid = fitted }
}

// Closes the bars that ended at least a bar before `time`, and returns the good ones in order.
pub fn Track.close_bars(edit self, time: Int) -> List<Downbeat> {
  @closed_through = max(@closed_through, @grid.bar_at(time) - 2)
  var downbeats = List<Downbeat>()
  for bar in @open_bars.keys().sorted() {
    if bar > @closed_through { break }
    tally = @open_bars.swap_remove(bar) else panic("its key was just listed")
    if tally.is_rough() { @last_rough_bar = bar }
    if not tally.is_good() {
      @swing = @known_swing()
      @on_trial.retain((_, bars) => bars > 0)
      continue
    }

    // A nearly even pattern still has good bars when it's whole steps out.
    if @is_displaced_in(bar) {
      @has_slipped = true
      break
    }

    if bar > @last_good_bar + 1 + @score.silent_bars(bar) { @resumed_in = bar }
    @last_good_bar = max(@last_good_bar, bar)
    @learn_swing(bar)
    downbeats.push(Downbeat { bar, time: nearest(@grid.time_at(F64(bar))) })
  }

  @sounded.retain(place => @score.bar_of(place) > @closed_through - pattern.max_bars)
  downbeats
}

// Whether the steps that have sounded, since a cycle before the end of this bar, spell its pattern
// some steps away.
fn Track.is_displaced_in(self, bar: Int) -> Bool {
  due = @score.pattern_at(bar)
  first = bar - due.bars + 1
  if not @score.is_unchanged(first, bar) { return false }
  var sounded = List.filled(due.slots(), false)
  for place in @sounded {
    sounded_in = @score.bar_of(place)
    if sounded_in < first or not @score.is_unchanged(first, sounded_in) { continue }
    sounded[@score.step_of(place) else continue] = true
  }

  due.is_displaced(sounded)
}

// If a hit is in this bar, its slot and how late it was for its swing, in bars.
fn Track.error_of(self, hit: Hit, bar: Int) -> (Int, F64)? {
  if @score.bar_of(hit.place) != bar or not @score.is_struck(hit.place) { return none }
  error = (hit.time() - @grid.time_at(try @swung_position(hit.place))) / @grid.bar_length
  (try @score.slot_of(hit.place), error)
}

// Moves each stroke's swing toward how it was played in this bar. The total swing of the bars
// around it is kept the same, or a section that rushed could have that learned as swing.
fn Track.learn_swing(edit self, bar: Int) {
  var heard = List<Int>()
  around = if @score.has_changes() { 1 } else { 0 }
  for each in bar - around..=bar + around {
    for slot in @score.struck_slots(each) {
      if @swing[slot] is not none and not @on_trial.has(slot) { heard.push_unique(slot) }
    }
  }

  if not @on_trial.is_empty() {
    @try_new_strokes(@hits.filter_map(hit => @error_of(hit, bar)))
  }

  for hit in @hits {
    (struck, error) = @error_of(hit, bar) else continue
    if not heard.has(struck) { continue }
    change = error / swing_memory
    for slot in heard {
      own = if slot == struck { change } else { 0.0 }
      @swing[slot] = @swing[slot].map(swing => swing + own - change / F64(heard.size))
    }
  }
}

// A new stroke is measured against the settled ones of its bar, so that their slip isn't its swing.
fn Track.try_new_strokes(edit self, errors: [(Int, F64)]) {
  settled = errors.filter(((slot, _)) => not @on_trial.has(slot))
  basis = if settled.is_empty() { errors } else { settled[..] }
  for (slot, error) in errors {
    bars = 1 + (@on_trial.get(slot) else continue)
    change = (error - basis.sum(each => each.1) / F64(basis.size)) / F64(bars)
    @swing[slot] = @swing[slot].map(swing => swing + change)
    if bars < trial_bars { @on_trial[slot] = bars } else { @on_trial.swap_remove(slot) }
  }
}
