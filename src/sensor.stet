// One sensor's latest strikes. They show which datagrams are repeats, and a search reads them.

const max_remembered = 200  // more than a search of the densest pattern looks at

pub type Sensor { pub readonly times: List<Int> = [], forgotten_through: Int = 0 }
  claim is_rising(@times)

pub spec fn is_rising(times: [Int]) -> Bool {
  every later in 0..times.size {
    every earlier in 0..later { times[earlier] < times[later] }
  }
}

pub fn Sensor.new() -> Sensor { Sensor {} }

// A strike from before what's remembered can't be told from a repeat, so it counts as one.
pub spec fn Sensor.has_seen(self, time: Int) -> Bool {
  time <= @forgotten_through or @times.has(time)
}

// Returns false for a repeat.
pub fn Sensor.admit(edit self, time: Int) -> Bool {
  // **Once only.** A new strike is admitted, and from then on it's always refused.
  claim result == not (old self).has_seen(time)
  claim @has_seen(time)
  claim every other: Int {
    if (old self).has_seen(other) { @has_seen(other) }
  }

  if time <= @forgotten_through or @times.has(time) { return false }
  @times.insert(@times.count(earlier => earlier < time), time)
  if @times.size > max_remembered {
    @forgotten_through = max(@forgotten_through, @times.remove(0))
  }

  true
}
