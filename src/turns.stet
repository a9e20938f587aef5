// Rations one section's searches, which cost far more than following a strike does. Its sensors
// take turns, so that a noisy one can't keep a good one from being searched.

const min_gap = 125    // milliseconds between searches
const round_gap = 200  // A sensor gets another turn once no new one has asked for this long.

pub type Turns { latest: Int = 0, had_turn: Set<Text> = Set() }

pub fn Turns.new() -> Turns { Turns {} }

// Whether `sensor` may have a search for its strike at `time`.
pub fn Turns.grant(edit self, sensor: Str, time: Int) -> Bool {
  is_again = @had_turn.has(sensor)
  if time < @latest + if is_again { round_gap } else { min_gap } { return false }
  if is_again { @had_turn.clear() }
  @had_turn.add(sensor)
  @latest = time
  true
}
