// Places along the avenue, in meters on a flat map.

const max_fresh_age = 10_000  // in milliseconds

pub type Coordinate = F64 where -10_000.0 <= it <= 10_000.0

pub data Position { x: F64, y: F64 }

pub fn parse(x: Str, y: Str) -> Position? {
  Position { x: try Coordinate.of(try x.to_float()), y: try Coordinate.of(try y.to_float()) }
}

pub fn Position.distance_to(self, other: Position) -> F64 { (@x - other.x).hypot(@y - other.y) }

pub fn Position.notation(self) -> Text { "{@x.to_fixed(1)},{@y.to_fixed(1)}" }

data Total { x: F64 = 0.0, y: F64 = 0.0, reports: Int = 0 }

// The time of a report, and the bits of its x and y.
data Sighting { time: Int, x: u64, y: u64 }

// Where a moving group is: the average of what it reported in its latest second and the one before.
// That's the middle of a section with many sensors, and it smooths out a wandering fix.
pub type Locator {
  reported_at: Int = 0,  // the latest time that a report has given
  second: Int = 0,
  latest: Total = Total {},
  before: Total = Total {},
  sightings: Set<Sighting> = Set(),
}

pub fn Locator.new() -> Locator { Locator {} }

// For a report that names no sensor, and so can only be told from a repeat by what it says.
pub fn Locator.report_once(edit self, time: Int, position: Position) {
  if time.floor_div(1000) < @second - 1 { return }
  if @sightings.add(Sighting { time, x: position.x.bits(), y: position.y.bits() }) {
    @report(time, position)
  }
}

// For a report that's known not to be a repeat.
pub fn Locator.report(edit self, time: Int, position: Position) {
  // **Stale.** A report keeps the position fresh for just 10 seconds, in whatever order it comes.
  claim every now: Size {
    @is_stale(now) == ((old self).is_stale(now) and now - time > 10_000)
  }

  @reported_at = max(@reported_at, time)
  second = time.floor_div(1000)
  if second < @second - 1 { return }
  if second > @second {
    @before = if second == @second + 1 { @latest } else { Total {} }
    @latest = Total {}
    @second = second
    @sightings.retain(each => each.time.floor_div(1000) >= second - 1)
  }

  edit total = if second == @second { @latest } else { @before }
  total = Total { x: total.x + position.x, y: total.y + position.y, reports: total.reports + 1 }
}

pub fn Locator.is_stale(self, now: Int) -> Bool { @reported_at < now - max_fresh_age }

pub fn Locator.position(self) -> Position? {
  reports = F64(@latest.reports + @before.reports)
  if reports == 0.0 { return none }
  Position { x: (@latest.x + @before.x) / reports, y: (@latest.y + @before.y) / reports }
}
