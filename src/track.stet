// Follows one section's beat once it has been found. Each strike is matched to a place, and a Grid
// is fitted to the latest places with their swing taken out, so swing doesn't move the beat.
import ./breaks { Breaks }
import ./grid { Grid, nearest }
import ./pattern { Pattern, rotated }

// The fit is short enough to follow a change of tempo, and long enough to smooth out human timing.
const fitted_bars = 3
const min_fitted_places = 4

const coasting_bars = 3   // how long a Grid is trusted after its last good bar
const swing_memory = 8.0  // in cycles of the pattern

// The strikes that matched one place, which several drummers may play.
pub data Hit { place: Int, strikes: Int, total_time: Int }

pub fn Hit.time(self) -> F64 { F64(@total_time) / F64(@strikes) }

// A bar that the section played as written, and the time of its downbeat.
pub data Downbeat { bar: Int, time: Int }

pub type Match = matched(Int) | stray | in_break | late

pub type Comeback = sure | unsure | fumbled

data Tally { matched: Int = 0, strays: Int = 0 }

fn Tally.is_good(self) -> Bool { @matched >= 3 * @strays }

// As it is if even one stroke of the fullest bar goes astray.
fn Tally.is_rough(self) -> Bool { @matched < 16 * @strays }

pub type Track {
  pattern: Pattern,
  pub readonly grid: Grid,
  swing: List<F64?>,  // for each slot, how late it's played in bars, or none until it's been heard
  pub readonly hits: List<Hit>,
  open_bars: Map<Int, Tally> = Map(),  // the bars whose strikes may still be on their way
  sounded_in: List<Int?>,  // for each slot, the latest bar in which a strike was nearest to it
  has_slipped: Bool = false,
  closed_through: Int,
  last_good_bar: Int,
  last_rough_bar: Int? = none,
  pub readonly found_in: Int,
  pub readonly resumed_in: Int? = none,  // its first good bar after the latest gap
}

// Begins to follow a beat that was found in `bar`.
pub fn Track.new(pattern: Pattern, grid: Grid, swing: [F64?], hits: [Hit], bar: Int) -> Track {
  sounded_in = List<Int?>.filled(pattern.slots(), none)
  Track {
    pattern,
    grid,
    swing,
    hits,
    sounded_in,
    closed_through: bar - 1,
    last_good_bar: bar,
    found_in: bar,
  }
}

pub fn Track.is_trusted_at(self, time: Int) -> Bool {
  if @has_slipped { return false }
  earliest = @grid.bar_at(time) - coasting_bars - @pattern.silent_bars()
  @last_good_bar >= earliest or @open_bars.any((bar, tally) => bar >= earliest and tally.is_good())
}

// How it has done since a break that ended before `bar`. If it coasted over the break, it has to
// fit for a whole cycle.
pub fn Track.comeback(self, bar: Int) -> Comeback {
  if @found_in >= bar { return :sure }
  if @last_rough_bar is some(rough) and rough >= bar { return :fumbled }
  if @last_good_bar >= bar + @pattern.bars - 1 { :sure } else { :unsure }
}

pub fn Track.add(edit self, time: Int, breaks: Breaks) -> Match {
  // **One place.** A strike is counted once, at the place that it matched, or else not at all.
  claim count_strike.calls.size <= 1
  claim if result is :matched(place) {
    count_strike(place: place, time: time) called
  } else {
    @hits == old @hits
  }

  // **Breaks.** A strike in a break changes nothing, unless it's for a stroke in a bar outside it.
  claim (result is :in_break) == breaks.covers_strike((old self).bar_struck(time), time)
  claim if result is :in_break { identical(self, old self) }
  claim if result is :matched(place) { not breaks.covers(@pattern.bar_of(place)) }

  place = @place_of(time)
  bar = if place is some(found) { @pattern.bar_of(found) } else { @grid.bar_at(time) }
  if breaks.covers_strike(bar, time) { return :in_break }
  if bar <= @closed_through { return :late }

  step = place else @nearest_step(time)
  @sounded_in[@pattern.slot_of(step)] = @pattern.bar_of(step)

  edit tally = @open_bars.get_or_insert(bar, Tally {})
  matched = place else {
    tally.strays += 1
    return :stray
  }

  tally.matched += 1
  count_strike(edit @hits, matched, time)
  @learn_new_stroke(matched, time)
  @refit()
  :matched(matched)
}

// The bar of the stroke that a strike is within reach of, or else the bar that it falls in.
pub spec fn Track.bar_struck(self, time: Int) -> Int {
  @place_of(time).map(place => place.floor_div(@pattern.steps_per_bar)) else @grid.bar_at(time)
}

fn Track.nearest_step(self, time: Int) -> Int {
  nearest(@grid.position_at(time) * F64(@pattern.steps_per_bar))
}

// The nearest place that's struck, if it's within reach.
fn Track.place_of(self, time: Int) -> Int? {
  position = @grid.position_at(time)
  step = @nearest_step(time)
  var best: Int? = none, least_error = F64.infinity()
  for place in step - 2..=step + 2 {
    if not @pattern.is_struck(place) { continue }
    swing = @swing[@pattern.slot_of(place)]
    error = (position - @pattern.position_of(place) - (swing else 0.0)).abs()
    reach = if swing is none { @pattern.max_swing() } else { @pattern.reach() }
    if error <= reach and error < least_error {
      best = place
      least_error = error
    }
  }

  best
}

// How late a strike is for its nearest stroke, in milliseconds, if the section's beat were `beat`.
pub fn Track.error_at(self, beat: Grid, time: Int) -> F64 {
  position = beat.position_at(time)
  step = nearest(position * F64(@pattern.steps_per_bar))
  span = @pattern.slots() / 2 + 1
  var least = F64.infinity()
  for place in step - span..=step + span {
    if not @pattern.is_struck(place) { continue }
    error = position - @pattern.position_of(place) - (@swing[@pattern.slot_of(place)] else 0.0)
    if error.abs() < least.abs() { least = error }
  }

  least * beat.bar_length
}

// Whether it's on the same step as `beat`.
pub fn Track.is_placed_at(self, beat: Grid, time: Int) -> Bool {
  (@grid.position_at(time) - beat.position_at(time)).abs() * F64(@pattern.steps_per_bar) < 0.5
}

pub spec fn strikes_at(hits: [Hit], place: Int) -> Int {
  hits.sum(hit => if hit.place == place { hit.strikes } else { 0 })
}

// This is the only way that a strike comes to count for a place.
pub fn count_strike(edit hits: List<Hit>, place: Int, time: Int) {
  // **One place.** The strike counts once at that place, and at no other.
  claim every each: Int {
    strikes_at(hits, each) == strikes_at(old hits, each) + if each == place { 1 } else { 0 }
  }

  if hits.find_where(hit => hit.place == place) is some(at) {
    hits[at] = Hit { place, strikes: hits[at].strikes + 1, total_time: hits[at].total_time + time }
  } else {
    hits.push(Hit { place, strikes: 1, total_time: time })
  }
}

// Counts all that has been played as `steps` further on, which is a whole number of the pattern's
// repeats. Returns how many bars that is, to the nearest.
pub fn Track.recount(edit self, steps: Int) -> Int {
  // **One place.** The strikes at each place move together, and none is left behind or added.
  claim every place: Int {
    strikes_at(@hits, place + steps) == strikes_at(old @hits, place)
  }

  bars = nearest(@pattern.position_of(steps))
  @grid = @grid.recounted(@pattern.position_of(steps))
  @swing = rotated(@swing, steps)
  @hits = @hits.map(hit => Hit { ..hit, place: hit.place + steps })
  @open_bars = Map.of_pairs(@open_bars.map((bar, tally) => (bar + bars, tally)))
  @sounded_in = rotated(@sounded_in, steps).map(latest => latest.map(bar => bar + bars))
  @closed_through += bars
  @last_good_bar += bars
  @last_rough_bar = @last_rough_bar.map(bar => bar + bars)
  @found_in += bars
  @resumed_in = @resumed_in.map(bar => bar + bars)
  bars
}

// A stroke that wasn't heard while the beat was being found gets its swing from its first strike.
fn Track.learn_new_stroke(edit self, place: Int, time: Int) {
  slot = @pattern.slot_of(place)
  if @swing[slot] is none {
    @swing[slot] = @grid.position_at(time) - @pattern.position_of(place)
  }
}

fn Track.swung_position(self, place: Int) -> F64 {
  swing = @swing[@pattern.slot_of(place)] else panic("a place that was hit has its swing")
  @pattern.position_of(place) + swing
}

// Forgets the older hits, and draws the least-squares line through the rest.
fn Track.refit(edit self) {
  @hits.sort_by(hit => hit.place)
  newest = @hits[@hits.size - 1].place
  window = (fitted_bars + @pattern.silent_bars()) * @pattern.steps_per_bar
  kept = max(@hits.count(hit => hit.place > newest - window), min_fitted_places)
  if @hits.size > kept { @hits.remove_range(0, @hits.size - kept) }

  points = @hits.map(hit => (@swung_position(hit.place), hit.time()))
  position = points.sum(point => point.0) / F64(points.size)
  time = points.sum(point => point.1) / F64(points.size)
  bar_length = points.sum(((x, y)) => (x - position) * (y - time))
    / points.sum(((x, _)) => (x - position) * (x - position))
  fitted = Grid.through(position, time, bar_length)
  if fitted.is_playable() { @grid = fitted }
}

// Closes the bars that ended at least a bar before `time`, and returns the good ones in order.
pub fn Track.close_bars(edit self, time: Int) -> List<Downbeat> {
  @closed_through = max(@closed_through, @grid.bar_at(time) - 2)
  var downbeats = List<Downbeat>()
  for bar in @open_bars.keys().sorted() {
    if bar > @closed_through { break }
    tally = @open_bars.swap_remove(bar) else panic("its key was just listed")
    if tally.is_rough() { @last_rough_bar = bar }
    if not tally.is_good() { continue }

    // A nearly even pattern still has good bars when it's whole steps out.
    if @pattern.is_displaced(@sounded_since(bar - @pattern.bars + 1)) {
      @has_slipped = true
      break
    }

    if bar > @last_good_bar + 1 + @pattern.silent_bars() { @resumed_in = bar }
    @last_good_bar = max(@last_good_bar, bar)
    @learn_swing(bar)
    downbeats.push(Downbeat { bar, time: nearest(@grid.time_at(F64(bar))) })
  }

  downbeats
}

// For each slot, whether it has had a strike in this bar or a later one.
fn Track.sounded_since(self, first: Int) -> List<Bool> {
  @sounded_in.map(latest => latest is some(bar) and bar >= first)
}

// Moves each stroke's swing toward how it was played in this bar. The total swing is kept the same,
// or a section that rushed could have that learned as swing.
fn Track.learn_swing(edit self, bar: Int) {
  heard = F64(@swing.count(swing => swing is not none))
  for hit in @hits {
    if @pattern.bar_of(hit.place) != bar { continue }
    error = (hit.time() - @grid.time_at(@swung_position(hit.place))) / @grid.bar_length
    change = error / swing_memory
    for slot in 0..@swing.size {
      own = if slot == @pattern.slot_of(hit.place) { change } else { 0.0 }
      @swing[slot] = @swing[slot].map(swing => swing + own - change / heard)
    }
  }
}
