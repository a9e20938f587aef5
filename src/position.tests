test "a group is at the middle of its recent reports, and an old one doesn't move it back" {
  var locator = Locator.new()
  expect locator.position() is none
  locator.report(10_000, Position { x: 90.0, y: 0.0 })
  locator.report(12_000, Position { x: 10.0, y: 2.0 })
  locator.report(11_900, Position { x: 20.0, y: 4.0 })
  locator.report(10_500, Position { x: 90.0, y: 0.0 })
  expect locator.position() == Position { x: 15.0, y: 3.0 }
}

test "a position is a pair of numbers on the map" {
  expect parse("-12.5", "3") == Position { x: -12.5, y: 3.0 }
  expect parse(each("NaN", "inf", "10001", "north"), "0") is none
}
