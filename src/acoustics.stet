// How the lead's sound reaches the rest of the parade, through the air and from the trucks.
// Delays are whole milliseconds, in which sound goes about a third of a meter.
import ./grid { nearest }
import ./position { Position }

pub type Celsius = F64 where -40.0 <= it <= 60.0
pub type Delay = Int where 0 <= it <= 100_000  // enough for sound to cross the map

// Something that gives out the lead's sound, `delay` after it's played.
pub data Source { name: Text, position: Position, delay: Delay }

pub data Soundscape { air: Celsius, lead: Source, trucks: List<Source> }

pub fn Soundscape.travel(self, from: Position, to: Position) -> Int {
  meters_per_ms = 0.3313 * (1.0 + @air / 273.15).sqrt()
  nearest(from.distance_to(to) / meters_per_ms)
}

// How long after it's played the lead's sound gets to a listener by way of `source`.
pub fn Soundscape.arrival(self, source: Source, listener: Position) -> Int {
  source.delay + @travel(source.position, listener)
}

spec fn Source.is_nearer(self, other: Source, listener: Position) -> Bool {
  @position.distance_to(listener) < other.position.distance_to(listener)
}

// The source that a listener plays along with, which is the nearest, and so the loudest.
pub fn Soundscape.cue(self, listener: Position) -> Source {
  // **The cue** is the lead, unless a truck is nearer. No truck is nearer than it.
  claim identical(result, @lead)
    or (result.is_nearer(@lead, listener) and any each in @trucks { identical(each, result) })
  claim every each in @trucks { not each.is_nearer(result, listener) }

  truck =
    @trucks.min_by(each => (each.position.distance_to(listener), each.name[..])) else return @lead
  if truck.position.distance_to(listener) < @lead.position.distance_to(listener) {
    truck
  } else {
    @lead
  }
}

// Which of `listeners` play along with the truck that has this name, by their indexes.
pub fn Soundscape.followers(self, name: Str, listeners: [Position]) -> List<Int> {
  // **Followers** are those whose cue it is, and all of them.
  claim every at in result { 0 <= at < listeners.size }
  claim every at in 0..listeners.size { result.has(at) == (@cue(listeners[at]).name == name) }

  var found = List<Int>()
  for at, listener in listeners {
    invariant every each in found { 0 <= each < at }

    if @cue(listener).name == name { found.push(at) }
  }

  found
}

// An echo is the longest that any listener hears between a truck's sound and the lead's own.
pub type Advice { pub readonly delay: Int, pub readonly echo_now: Int, pub readonly echo_then: Int }
  // **Never negative.** A loudspeaker can't play a sound before it's made.
  claim @delay >= 0

// The delay that's best for these listeners, or none if there aren't any.
pub fn Soundscape.advise(self, truck: Source, listeners: [Position]) -> Advice? {
  claim (result is none) == listeners.is_empty()

  // **The echo.** With that delay, no listener hears the truck and the lead further apart than it
  // says.
  claim if result is some(advice) {
    every each in listeners {
      (advice.delay + @travel(truck.position, each) - @travel(@lead.position, each)).abs()
        <= advice.echo_then
    }
  }

  head_starts = listeners.map(each => @travel(@lead.position, each) - @travel(truck.position, each))
  least_echo(head_starts, truck.delay)
}

// A head start is how much sooner than the lead's own sound an undelayed truck's would arrive.
fn least_echo(head_starts: [Int], current: Delay) -> Advice? {
  claim (result is none) == head_starts.is_empty()
  claim if result is some(advice) {
    advice.echo_then <= advice.echo_now
      and head_starts.all(each => (each - advice.delay).abs() <= advice.echo_then)
  }

  // No other delay leaves a shorter echo.
  claim every other: Delay {
    if result is some(advice) {
      head_starts.any(each => (each - other).abs() >= advice.echo_then)
    }
  }

  shortest = try head_starts.min()
  longest = try head_starts.max()
  delay = max((shortest + longest).floor_div(2), 0)
  Advice {
    delay,
    echo_now: max(longest - current, current - shortest),
    echo_then: max(longest - delay, delay - shortest),
  }
}
