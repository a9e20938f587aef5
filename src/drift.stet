// Decides whether a section is rushing or dragging, from one reading for each bar.
// Amounts are milliseconds. "Lateness" is how long after the lead a section plays its downbeat, and
// "delay" is how long the lead's sound takes to reach it.
import ./grid { round_to_repeats }
import ./position { Position }

pub const tolerance = 40  // about where two strikes begin to sound like two
pub const slight = 20     // A drift begins when it passes this, and ends when it's back within it.

// A section has settled on a new sound within 12 bars, of which two may be lost to smoothing.
const settling_bars = 10
const max_unread_bars = 8  // A reading also stands for the bars that a search took to find it.
const max_skipped = 12     // readings between one verdict and the next

pub type Verdict = in_time | rushing | dragging

// When and where a reading was taken.
pub data Spot { bar: Int, time: Int, position: Position }

// How a section has been going. `onset` is where it last left the beat, if it's still off it.
pub data Trend { verdict: Verdict, ahead: Int, onset: Spot?, bar: Int }

pub spec fn is_blameless(trend: Trend?) -> Bool { trend is none or trend?.verdict == :in_time }

fn next_trend(before: Trend?, ahead: Int, spot: Spot) -> Trend {
  claim result.ahead == ahead
  claim if ahead > 40 { result.verdict is :rushing }
  claim if ahead < -40 { result.verdict is :dragging }
  claim if -20 <= ahead <= 20 { result.verdict is :in_time }
  claim if -40 <= ahead <= 40 and is_blameless(before) { result.verdict is :in_time }

  if ahead.abs() <= slight {
    return Trend { verdict: :in_time, ahead, onset: none, bar: spot.bar }
  }

  var trend = Trend { verdict: :in_time, ahead, onset: spot, bar: spot.bar }
  if before is some(earlier) and earlier.onset is not none and (earlier.ahead > 0) == (ahead > 0) {
    trend.verdict = earlier.verdict
    trend.onset = earlier.onset
  }

  if ahead > tolerance { trend.verdict = :rushing }
  if ahead < -tolerance { trend.verdict = :dragging }
  trend
}

// Where a section sits when it's in time. `feel` is how long after hearing the lead it plays, which
// takes in its swing. `kept` is the lateness that it has been keeping. They part when the delay
// changes, since a section may follow the sound or watch the conductor, and either is in time.
pub data Stance {
  feel: Int,
  kept: Int,
  is_by_eye: Bool,          // It came in further ahead of the sound than swing explains.
  soonest: Int,             // No sound, however near, brings it sooner than this.
  has_moved: Bool = false,  // since it last settled, and by more than wobble
  bars_on_sound: Int = 0,
  fitted_sound: Bool,       // It came in where the sound and its swing could put it.
  excess: Int = 0,          // how much later it came in than any feel explains
  other_feel: Int? = none,  // what its feel may be instead, until it next follows a sound
}

// Where it plays if it follows a sound with this delay.
pub fn Stance.on_sound(self, delay: Int) -> Int { max(@feel + delay, @soonest) }

// Of the places from the one that it keeps to the sound, the nearest to `lateness`.
pub spec fn Stance.nearest_in_time(self, lateness: Int, delay: Int) -> Int {
  sound = @on_sound(delay)
  if is_between(lateness, @kept, sound) { return lateness }
  if (lateness - @kept).abs() < (lateness - sound).abs() { @kept } else { sound }
}

data Reading { lateness: Int, delay: Int }

fn Stance.learn(first: Reading, second: Reading, third: Reading, max_feel: Int) -> Stance {
  total = [first, second, third].sum(each => each.lateness - each.delay)

  // A section that comes in before both the lead and its sound, or long after, isn't just swinging.
  soonest = min(third.delay, 0) - max_feel
  feel = (total / 3).clamp(soonest - third.delay, max_feel)
  longest_delay = max(max(first.delay, second.delay), max(third.delay, 0))

  // If the delay changed under a section that stood still, its mean feel isn't where it played.
  earliest = min(first.lateness, min(second.lateness, third.lateness))
  latest = max(first.lateness, max(second.lateness, third.lateness))
  kept = (feel + third.delay).clamp(earliest, latest).clamp(soonest, longest_delay + max_feel)
  is_by_eye = third.lateness < third.delay - max_feel

  // One that plays with the lead has shown its swing, so none of the rest is allowed for.
  is_with_lead = is_by_eye and kept <= max_feel
  Stance {
    feel,
    kept,
    is_by_eye,
    soonest: if is_with_lead { min(kept, 0) } else { soonest },
    fitted_sound: not is_by_eye and (total / 3).abs() <= max_feel,
    excess: if feel == total / 3 { 0 } else { third.lateness - kept },
  }
}

fn clamp_between(amount: Int, one: Int, other: Int) -> Int {
  amount.clamp(min(one, other), max(one, other))
}

// As much of a `lateness` as is in time, which is anywhere from the place that it keeps to the
// sound.
fn Stance.excused(self, lateness: Int, delay: Int) -> Int {
  clamp_between(lateness, @kept, @on_sound(delay))
}

// How far a `lateness` is from being in time.
fn Stance.miss(self, lateness: Int, delay: Int) -> Int {
  (lateness - @excused(lateness, delay)).abs()
}

fn Stance.is_on_sound(self, lateness: Int, delay: Int) -> Bool {
  (lateness - @on_sound(delay)).abs() <= slight
}

// Returns how far ahead the section is, after allowing for as much as sound can explain.
fn Stance.read(edit self, lateness: Int, delay: Int, bars: Int) -> Int {
  by_ear = @on_sound(delay)
  excused = @excused(lateness, delay)

  // Once it has followed the sound, going back is drift. Human wobble doesn't count as following.
  if (excused - @kept).abs() > slight { @has_moved = true }
  @kept = @kept.clamp(excused - slight, excused + slight)

  // A section that has only wobbled has to be plainly nearer to the sound than to its own place.
  reach = if @has_moved { slight } else { (by_ear - @kept).abs() / 3 }
  @bars_on_sound = if (excused - by_ear).abs() <= reach { @bars_on_sound + bars } else { 0 }
  if @bars_on_sound >= settling_bars or @kept == by_ear { @settle(delay) }
  excused - lateness
}

fn Stance.settle(edit self, delay: Int) {
  if @has_moved or (@kept - @on_sound(delay)).abs() > slight { @other_feel = none }
  self = Stance { ..self, kept: @on_sound(delay), has_moved: false, bars_on_sound: 0 }
}

pub type Judge {
  first_readings: List<Reading> = [],
  pub readonly stance: Stance? = none,
  pub readonly trend: Trend? = none,
  pub readonly read_through: Int = 0,  // the bar of the latest reading
  pub readonly skipped: Int = 0,  // how many readings it has let go by since the latest verdict
}
  claim @stance is not none or @first_readings.size < 3
  claim 0 <= @skipped <= 12
  claim if is_blameless(@trend) { is_within(@trend?.ahead else 0, 40, 0) }

pub fn Judge.new() -> Judge {
  // This is where the proofs of the rules on swing begin.
  claim every middle: Int {
    result.has_followed(middle, 0) and result.has_followed(middle, 20) and result.has_stayed(middle)
  }

  Judge {}
}

// True of a judge whose section has always played within `wobble` of `feel` after what it hears.
pub spec fn Judge.has_followed(self, feel: Int, wobble: Int) -> Bool {
  is_blameless(@trend) and is_within(@trend?.ahead else 0, 2 * wobble, 0) and match @stance {
    some(stance) => is_within(stance.feel, wobble, feel) and stance.soonest <= feel + wobble
    none => every each in @first_readings { is_within(each.lateness - each.delay, wobble, feel) }
  }
}

// True of a judge whose section has always played within 5 ms of `lateness` after the lead.
pub spec fn Judge.has_stayed(self, lateness: Int) -> Bool {
  is_blameless(@trend) and match @stance {
    some(stance) => is_within(stance.kept, 15, lateness) and not stance.has_moved
    none => every each in @first_readings { is_within(each.lateness, 5, lateness) }
  }
}

// True of a judge that has no place in time before `soonest`, even if sound takes no time at all.
spec fn Judge.excuses_nothing_before(self, soonest: Int) -> Bool {
  if @stance is some(stance) {
    stance.nearest_in_time(soonest - 1, 0) >= soonest and stance.soonest >= soonest
  } else {
    true
  }
}

pub spec fn is_within(amount: Int, margin: Int, other: Int) -> Bool {
  other - margin <= amount <= other + margin
}

pub spec fn is_between(amount: Int, one: Int, other: Int) -> Bool {
  one <= amount <= other or other <= amount <= one
}

// The most readings that can go by before the one that gives the next verdict.
pub spec fn Judge.wait(self) -> Int {
  12 - @skipped + if @stance is none { 3 - @first_readings.size } else { 0 }
}

// Takes a reading of a section against the lead. `max_feel` is the most that swing can account for.
// `delay` is negative for the sound of a former lead, if that arrives before this one plays.
pub fn Judge.compare(edit self, lateness: Int, delay: Int, max_feel: Int, spot: Spot) {
  require max_feel >= 0 and (delay >= 0 or @stance is none)

  // **Never before the lead.** Whatever the delay becomes, it doesn't excuse playing further ahead
  // of the lead than swing could when the feel was learned.
  claim if old @stance is none and delay >= 0 { @excuses_nothing_before(-max_feel) }
  claim every soonest: Int {
    if old @stance is not none and (old self).excuses_nothing_before(soonest) and delay >= 0 {
      @excuses_nothing_before(soonest) and (lateness >= soonest - 40 or @trend?.verdict == :rushing)
    }
  }

  // **Following the sound.** Its place moves toward it, to within 20 ms of as far as it has
  // followed.
  claim if old @stance is some(before) {
    @stance is some(after)
      and (after.feel, after.soonest) == (before.feel, before.soonest)
      and is_between(after.kept, before.kept, before.on_sound(delay))
      and is_within(after.kept, 20, before.nearest_in_time(lateness, delay))
  }

  // Each new bar on the sound counts, and by the tenth that's all that it keeps.
  claim if old @stance is some(before)
      and lateness == before.on_sound(delay)
      and spot.bar > old @read_through {
    @stance is some(after)
      and (after.kept == lateness or before.bars_on_sound < after.bars_on_sound < 10)
  }

  // The rest are steps of the proof of the rules on swing and sound, which Section.compare states.
  // They also cover what those leave out, so none can be dropped.
  // With no wobble, `ahead` is exactly 0.
  claim if (old self).has_followed(lateness - delay, 0) and (lateness - delay).abs() <= max_feel {
    @has_followed(lateness - delay, 0)
  }

  // These three hold for a section that a jump has just found on the old sound too.
  claim if old @stance is some(stance)
      and (lateness == stance.kept or lateness == stance.on_sound(delay)) {
    @trend?.verdict == :in_time
  }

  claim if old @stance is some(stance)
      and lateness < min(stance.kept, stance.on_sound(delay)) - 40 {
    @trend?.verdict == :rushing
  }

  claim if old @stance is some(stance)
      and lateness > max(stance.kept, stance.on_sound(delay)) + 40 {
    @trend?.verdict == :dragging
  }

  bars = min(spot.bar - @read_through, max_unread_bars)
  @read_through = spot.bar
  if edit @stance is some(stance) {
    @trend = next_trend(@trend, stance.read(lateness, delay, bars), spot)
    @skipped = 0
    return
  }

  @first_readings.push(Reading { lateness, delay })
  if @first_readings is [first, second, third] {
    @stance = Stance.learn(first, second, third, max_feel)
  }
}

// Takes a reading of the lead, which is how much it has lately gained on the director's tempo.
pub fn Judge.compare_tempo(edit self, gain: Int, spot: Spot) {
  // **The lead.** It drifts once it has gained or lost over 40 ms, and until it's back within 20.
  claim @trend is some(trend) and trend.bar == spot.bar and trend.ahead == gain
  claim if gain > 40 { @trend?.verdict == :rushing }
  claim if gain < -40 { @trend?.verdict == :dragging }
  claim if is_within(gain, if is_blameless(old @trend) { 40 } else { 20 }, 0) {
    @trend?.verdict == :in_time
  }

  @read_through = spot.bar
  @trend = next_trend(@trend, gain, spot)
}

// Lets a bar go by without a reading. Returns false if too many have, as when jump follows jump.
pub fn Judge.skip(edit self, bar: Int) -> Bool {
  if @skipped >= max_skipped { return false }
  @skipped += 1
  @read_through = bar
  true
}

// How far from being in time a section would be if it went on playing at this `lateness`.
pub fn Judge.miss(self, lateness: Int, delay: Int, max_feel: Int) -> Int {
  if @stance is some(stance) { return stance.miss(lateness, delay) }

  // With no feel yet, it's in time wherever sound and swing could put it.
  (lateness - clamp_between(lateness, -max_feel, delay + max_feel)).abs()
}

// For when the section's bars are counted as that many further on.
pub fn Judge.recount(edit self, bars: Int) {
  @read_through += bars
  if edit @trend is some(trend) { trend.bar += bars }
}

// A section that has just moved onto a sound has no time to sit there if that `delay` jumps again.
// So it's settled at once.
pub fn Judge.settle_early(edit self, lateness: Int, delay: Int) {
  // These are steps of the proofs on swing and on playing before the lead.
  claim every feel: Int {
    if (old self).has_followed(feel, 0) { @has_followed(feel, 0) }
  }

  claim every soonest: Int {
    if (old self).excuses_nothing_before(soonest) and delay >= 0 {
      @excuses_nothing_before(soonest)
    }
  }

  edit stance = @stance else return
  has_moved = stance.has_moved or (lateness - stance.kept).abs() > slight
  if has_moved and stance.is_on_sound(lateness, delay) { stance.settle(delay) }
}

// Learns the feel again, if the section's place fits this `delay` better than the one that it was
// learned against, give or take whole `repeat`s. Returns how many milliseconds those come to.
pub fn Judge.relearn_feel(edit self, delay: Int, max_feel: Int, repeat: F64) -> Int? {
  // **Keeping its place.** It moves no place, and excuses no more playing before the lead.
  claim every place: Int {
    if (old self).has_stayed(place) { @has_stayed(place) }
  }

  claim every soonest: Int {
    if (old self).excuses_nothing_before(soonest) { @excuses_nothing_before(soonest) }
  }

  // **Steady swing.** A feel that fitted its sound isn't lost, unless it has another to go back to.
  claim if old @stance is some(before) and before.fitted_sound and before.other_feel is none {
    @stance is some(after) and (after.feel == before.feel or after.other_feel == before.feel)
  }

  edit stance = try @stance
  is_as_it_came = ((@trend?.ahead else -stance.excess) + stance.excess).abs() <= slight
  place = stance.kept + if is_as_it_came { stance.excess } else { 0 }
  unseen = round_to_repeats(place - delay, repeat)
  feel = place - delay - unseen
  if feel.abs() > max_feel { return none }

  // The first feel may have been right, and the section just keeping its place.
  if stance.fitted_sound {
    is_better = feel.abs() < stance.feel.abs() and (feel - stance.feel).abs() > slight
    if stance.has_moved or not is_better { return none }
    stance.other_feel = stance.other_feel else stance.feel
  }

  stance = Stance { ..stance, feel, is_by_eye: false, fitted_sound: true, excess: 0 }
  unseen
}

// Call it before a reading. A section with two feels goes by the one that explains its moving.
pub fn Judge.choose_feel(edit self, lateness: Int, delay: Int) {
  claim if old @stance?.other_feel is none { identical(self, old self) }
  claim every place: Int {
    if (old self).has_stayed(place) { @has_stayed(place) }
  }

  claim every soonest: Int {
    if (old self).excuses_nothing_before(soonest) { @excuses_nothing_before(soonest) }
  }

  // **Two feels.** A section that's within 20 ms of the sound by either is as near to being in
  // time.
  claim if old @stance is some(before)
      and before.other_feel is some(other)
      and [before.feel, other].any(
        feel => is_within(lateness, 20, max(feel + delay, before.soonest))
      ) {
    @stance is some(after) and is_within(lateness, 20, after.nearest_in_time(lateness, delay))
  }

  edit stance = @stance else return
  other = Stance { ..stance, feel: stance.other_feel else return, other_feel: stance.feel }
  if not stance.has_moved and (lateness - stance.kept).abs() <= slight { return }
  if stance.is_on_sound(lateness, delay) { return }
  is_nearer = other.miss(lateness, delay) < stance.miss(lateness, delay)
  if is_nearer or other.is_on_sound(lateness, delay) { stance = other }
}

// For when a new tempo has made the section's swing so much later.
pub fn Judge.shift_feel(edit self, shift: Int, max_feel: Int) {
  // **Never before the lead,** by more than swing explains at that tempo or did at an earlier one.
  claim every soonest: Int {
    if (old self).excuses_nothing_before(soonest) {
      @excuses_nothing_before(min(soonest, -max_feel))
    }
  }

  edit stance = @stance else return
  stance.feel += shift
  stance.other_feel = stance.other_feel.map(feel => feel + shift)
  swing = if stance.is_by_eye { stance.kept + shift } else { stance.feel }
  stance.soonest = min(stance.soonest, max(swing, -max_feel))
  stance.kept = max(stance.kept + shift, stance.soonest)
}

// The lateness to count a section's bars by while it has no beat. Halfway between the two that are
// in time is near enough to either.
pub fn Judge.expected_lateness(self, delay: Int) -> Int {
  claim if @stance is some(stance) {
    is_between(result, stance.kept, stance.on_sound(delay))
  } else {
    result == delay
  }

  stance = @stance else return delay
  (stance.kept + stance.on_sound(delay)) / 2
}
