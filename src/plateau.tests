// What each of these readings gives, with a repeat of 125 ms.
fn answers(readings: [Int]) -> List<Int?> {
  var plateau = Plateau.new()
  readings.map(ahead => plateau.read(ahead, 125.0))
}

test "eight bars within 20 ms of one number of repeats count, and nothing less does" {
  (repeats, off) = (each(-3..=3), each(-21, -20, 0, 20, 21))
  given = answers(List.filled(9, 125 * repeats + off))
  expect given[..8].all(answer => answer is none)
  expect given[8] == if repeats != 0 and off.abs() <= 20 { some(repeats) } else { none }
}

test "one bar elsewhere begins the eight again, even at another number of repeats" {
  given = answers(List.filled(8, 125) + [each(0, 100, 250)] + List.filled(9, 125))
  expect given.find_where(answer => answer is not none) == 17
}
