// When the lead comes in, its pattern fits just as well any whole number of repeats earlier or
// later. The other sections vote on those places, each for the ones that leave it in time.
import ./drift { slight, tolerance }
import ./pattern { Pattern }

// Every pattern comes round again in 12 bars, so a place further off than this has a nearer twin.
const max_bars_out = 6

// The lead may be `steps` further on than it was counted. That leaves so many voters `in_time`, and
// so many of those `steady`, which is near enough that wobble won't get them blamed.
pub data Place { steps: Int, in_time: Int = 0, steady: Int = 0 }

pub type Poll { pub readonly places: List<Place>, voters: Set<Text> = Set() }
  claim not @places.is_empty()

// The places are listed from the nearest. `is_late` says that the lead, as it was counted, came in
// later than it was due, so that a place further on is nearer than one as far back.
pub fn Poll.new(lead: Pattern, is_late: Bool) -> Poll {
  repeat = lead.repeat()
  var places: List<Place> = [Place { steps: 0 }]
  for repeats in 1..=max_bars_out * lead.steps_per_bar / repeat {
    steps = repeats * if is_late { repeat } else { -repeat }
    places += [Place { steps }, Place { steps: -steps }]
  }

  Poll { places }
}

pub fn Poll.has_heard(self, name: Str) -> Bool { @voters.has(name) }

pub fn Poll.abstain(edit self, name: Str) { @voters.add(name) }

// `misses` says how far from being in time each place would leave the section, in milliseconds. One
// that didn't come in with the lead has had its say as a carrier, and likes no place better than
// the first.
pub fn Poll.vote(edit self, name: Str, misses: [Int], came_in: Bool) {
  require misses.size == @places.size

  if not @voters.add(name) { return }
  least = if came_in { 0 } else { misses[0] }
  for at, miss in misses.map(each => max(each, least)) {
    if miss <= tolerance { @places[at].in_time += 1 }
    if miss <= slight { @places[at].steady += 1 }
  }
}

// Which of the places wins.
pub fn Poll.winner(self) -> Int {
  // **The count.** No place leaves more voters in time, and every nearer one does worse.
  claim 0 <= result < @places.size
  claim every place in @places { place.in_time <= @places[result].in_time }
  claim every place in @places[..result] {
    place.in_time < @places[result].in_time or place.steady < @places[result].steady
  }

  var best = 0
  for at, place in @places {
    if (place.in_time, place.steady) > (@places[best].in_time, @places[best].steady) { best = at }
  }

  best
}

// A new poll among the places that the voters couldn't tell from the winner, counted from there.
pub fn Poll.runoff(self) -> Poll {
  won = @places[@winner()]
  others = @places
    .filter(place => place.in_time == won.in_time and place.steps != won.steps)
    .map(place => Place { steps: place.steps - won.steps })
  Poll { places: [Place { steps: 0 }] + others.sorted_by(place => place.steps.abs()) }
}
