// A sensor that reports strikes that nobody played.
import ../avenue { by_truck }

test "a sensor that fires twice for each stroke doesn't keep a good one from being searched" {
  var avenue = by_truck(30, each("x...x...", "....x..."))
  for late in [55.0, 70.0] { avenue.play("caixa", 1, 30, _ => late) }

  for edit strike in avenue.coming {
    if strike.section == "caixa" { strike.sensor = "faulty" }
  }

  avenue.play("caixa", 1, 30, _ => 60.0)
  expect avenue.state_in("caixa", 30) == "in_time" and not avenue.was_blamed("caixa")
}
