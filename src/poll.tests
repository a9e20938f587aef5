// A poll for a lead that repeats every four steps.
fn opened(is_late: Bool) -> Poll {
  Poll.new(pattern.parse("x...x...") else panic("it's a pattern"), is_late)
}

// Has a section vote that's `miss` from being in time at these places, and far out at the rest.
fn Poll.back(edit self, name: Str, steps: [Int], miss: Int = 0) {
  @vote(name, @places.map(place => if steps.has(place.steps) { miss } else { 500 }), came_in: true)
}

fn Poll.chosen(self) -> Int { @places[@winner()].steps }

test "of two places that are as good, the one nearer to where the lead was due wins" {
  (is_late, steps) = each((true, 8), (false, -8))
  var poll = opened(is_late)
  expect poll.chosen() == 0
  poll.back("tamborim", [-24, -8, 8, 24])
  expect poll.chosen() == steps
}

test "a section votes once" {
  var poll = opened(true)
  poll.back("agogo", [0])
  for _ in 0..2 { poll.back("tamborim", [4]) }

  expect poll.chosen() == 0
}

test "a place where a section is barely in time counts, but loses a tie" {
  var poll = opened(true)
  poll.back("agogo", [4], miss: 40)
  expect poll.chosen() == 4
  poll.back("tamborim", [12], miss: 20)
  expect poll.chosen() == 12
}

test "a section that played on never moves the count, even if it would be steadier elsewhere" {
  var poll = opened(true)
  miss = each(0, 30, 100)
  poll.vote("agogo", poll.places.map(place => if place.steps == 0 { miss } else { 0 }), false)
  expect poll.chosen() == 0
}
