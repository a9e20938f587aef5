// Rations one section's searches, which cost far more than following a strike does. Its sensors
// take turns, so that a noisy one can't keep a good one from being searched.

const min_gap = 125    // milliseconds between searches
const round_gap = 200  // and between one round of turns and the next
const patience = 2000  // how long a round is kept open for a waiting sensor

pub type Turns {
  latest: Int = 0,
  had_turn: Set<Text> = Set(),
  waiting: Set<Text> = Set(),  // Those that have asked in this round, and not had a turn.
  held_since: Int? = none,     // when the next round was first held up for them
}

pub fn Turns.new() -> Turns { Turns {} }

// Whether `sensor` may have a search for its strike at `time`.
pub fn Turns.grant(edit self, sensor: Str, time: Int) -> Bool {
  if @had_turn.has(sensor) {
    if not @may_end_round(time) { return false }
    self = Turns {}
  } else if time < @latest + min_gap {
    @waiting.add(sensor)
    return false
  }

  @waiting.swap_remove(sensor)
  @had_turn.add(sensor)
  @latest = time
  @held_since = none
  true
}

fn Turns.may_end_round(edit self, time: Int) -> Bool {
  if time < @latest + round_gap { return false }
  since = @held_since else time
  @held_since = since
  @waiting.is_empty() or time >= since + patience
}
