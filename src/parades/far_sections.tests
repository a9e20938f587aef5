// Sections that stand far from the lead, or play far behind it.
import ../avenue { Manner, by_truck, samba, travel }
import ../band { ramp }
import ../draws { Rhythm, repeating }

// ## Watching the conductor

test "a far section that plays with the conductor isn't taken to be a bar late" {
  (rhythm, x) = each(("x...x...", 100.0), (band.surdo, 200.0))
  var avenue = by_truck(30, rhythm)
  avenue.say("REMOVE back")
  avenue.stand("caixa", x)
  avenue.play("caixa", 1, 30, _ => 0.0)
  avenue.expect_verdict("caixa", 30, "in_time", 0)
}

type Distance = Int where 0 <= it <= 800

test "at any distance, a section is in time with the conductor or the sound, and its rush shows" (
  rhythm: Rhythm,
  meters: Distance,
  is_by_eye: Bool,
  is_swung: Bool,
) {
  set_time_limit(120s)
  manner = if is_swung { samba } else { Manner {} }
  late = if is_by_eye { 0.0 } else { travel(0.0, F64(meters)) }
  var avenue = by_truck(45, repeating[rhythm].0)
  avenue.say("REMOVE back")
  avenue.stand("caixa", F64(meters))
  avenue.play("caixa", 1, 45, at => late - 80.0 * ramp(at, 25.0, 35.0), manner)
  avenue.expect_verdict("caixa", 24, "in_time", 0)
  expect not avenue.was_blamed("caixa")
  avenue.expect_verdict("caixa", 44, "rushing", 80)
}

// ## Far behind

test "a section that keeps to a slower tempo is still dragging when it's six bars behind" {
  var avenue = by_truck(180, band.tamborim)
  avenue.play("caixa", 1, 180, at => 58.0 + 40.0 * max(at - 20.0, 0.0))
  expect avenue.state_in("caixa", 180) == "dragging"
}

type Lag = Int where 0 <= it <= 12_000

test "however late a section hears the lead, its rush is reported for as long as it plays" (
  lag: Lag,
  rhythm: Rhythm,
) {
  set_time_limit(120s)
  var avenue = by_truck(70, repeating[rhythm].0)
  avenue.say("DELAY back {lag}")
  avenue.play("caixa", 1, 55, at => F64(58 + lag) - 70.0 * ramp(at, 20.0, 30.0))
  avenue.advance_to(45.0)
  avenue.seen.clear()
  avenue.advance_to(55.0)
  expect avenue.seen["caixa"] == ["rushing"]
    and avenue.line("STATUS", "began ").starts_with("began caixa ")
}
