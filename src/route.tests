test "the song goes on from the latest GOTO that has taken effect" {
  var route = Route.new()
  route.add(Goto { bar: 5, form_bar: 3, from: 5 })
  route.add(Goto { bar: 6, form_bar: 2, from: 9 })
  expect List.filled_by(12, at => route.bar_in_pass(4, at + 1))
    == [1, 2, 3, 4, 3, 4, 1, 2, 1, 2, 3, 4]
}

test "a GOTO replaces those that don't take effect before it" {
  var route = Route.new()
  route.add(Goto { bar: 5, form_bar: 3, from: each(5, 6) })
  route.add(Goto { bar: 5, form_bar: 2, from: 5 })
  expect route.gotos == [Goto { bar: 5, form_bar: 2, from: 5 }]
}

test "a pass is counted to the nearest, with a half going up, and is never below 1" {
  (bar, form_bar, pass) =
    each((1, 1, 1), (64, 32, 2), (65, 25, 2), (63, 7, 3), (17, 1, 2), (16, 1, 1), (2, 32, 1))
  expect pass_of(32, bar, form_bar) == pass
}
