// A section that snaps back from a drift, and may then seem to be whole repeats out.
import ../avenue { Avenue, Manner, by_truck, samba }
import ../band { creep, ramp }
import ../draws { Rhythm, repeating }

// The lead and the caixas stand together, and the caixas play `late` milliseconds after it.
fn side_by_side(
  rhythm: Str,
  last: Int,
  late: fn(F64) -> F64,
  manner: Manner = Manner {},
) -> Avenue {
  var avenue = by_truck(last, rhythm)
  avenue.stand("caixa", 0.0)
  avenue.play("caixa", 1, last, late, manner)
  avenue
}

fn Avenue.expect_with_lead(edit self, bar: Int) {
  @expect_verdict("caixa", bar, "in_time", 0)
  expect not @ask("STATUS").any(line => line.starts_with("began "))
  expect @lands("caixa", "surdo").abs() <= 3
}

test "caixas that rushed and then snapped back are in time" {
  var avenue = side_by_side(band.caixa, 200, at => {
    if at < 41.0 { -creep(at, 21, 10, 100) } else { 0.0 }
  })

  avenue.expect_verdict("caixa", 40, "rushing", 100)
  for bar in [57, 200] { avenue.expect_with_lead(bar) }
}

test "once a section has snapped back, a later drift is measured from there" {
  var avenue = side_by_side(band.caixa, 80, at => {
    if at < 41.0 { -creep(at, 21, 10, 100) } else { -creep(at, 61, 8, 80) }
  })

  avenue.expect_verdict("caixa", 80, "rushing", 80)
  expect avenue.figure("STATUS", "section caixa ", "since_bar") > 61
}

test "a pattern that repeats every two steps may snap back from dragging" {
  var avenue = side_by_side("x.x.x.x.", 57, at => {
    if at < 41.0 { creep(at, 21, 20, 200) } else { 0.0 }
  })

  avenue.expect_with_lead(57)
}

test "a rush that passes through whole steps keeps its verdict" {
  var avenue = side_by_side(band.caixa, 60, at => -creep(at, 21, 8, 1000))
  for bar in 32..=60 { expect avenue.state_in("caixa", bar) == "rushing" }
}

test "a rush that stops is still a rush, unless it stops at a whole step" {
  (most, state, ahead) = each((80, "rushing", 80), (125, "in_time", 0))
  var avenue = side_by_side(band.caixa, 100, at => -creep(at, 21, 8, most))
  avenue.expect_verdict("caixa", 100, state, ahead)
}

test "a pattern that's only nearly even isn't left a step out when it snaps back" {
  var avenue = side_by_side("xxxxxxx.", 57, at => {
    if at < 41.0 { -creep(at, 21, 10, 100) } else { 0.0 }
  })

  avenue.expect_verdict("caixa", 40, "rushing", 100)
  avenue.expect_with_lead(57)
}

type Stray = Int where -260 <= it <= 260

test "a section that snaps back from any drift is in time within 16 bars, and is then read there" (
  rhythm: Rhythm,
  drift: Stray,
  is_human: Bool,
  seed: u8,
  then_rushes: Bool,
) {
  set_time_limit(120s)
  notation = repeating[rhythm].0
  manner = if is_human { Manner { ..samba, jitter: 4.0, seed: Int(seed) } } else { Manner {} }
  later = if then_rushes { -65.0 } else { 65.0 }
  var avenue = side_by_side(notation, 80, at => {
    if at < 41.0 { F64(drift) * ramp(at, 21.0, 37.0) } else { later * ramp(at, 61.0, 71.0) }
  }, manner)

  expect avenue.state_in("caixa", 57) == "in_time"
  lands = avenue.lands("caixa", "surdo") + manner.mean_swing(notation)
  expect lands.abs() <= if is_human { 20 } else { 3 }
  expect avenue.state_in("caixa", 80) == if then_rushes { "rushing" } else { "dragging" }
}

type Creep = Int where 6 <= it <= 15

test "a drift that never stops for eight bars is always reported, in any pattern" (
  rhythm: Rhythm,
  step: Creep,
  is_rush: Bool,
) {
  set_time_limit(120s)
  late = if is_rush { -F64(step) } else { F64(step) }
  var avenue = side_by_side(repeating[rhythm].0, 90, at => late * max(at - 21.0, 0.0))
  avenue.advance_to(32.0)
  avenue.seen.clear()
  avenue.advance_to(90.0)
  expect avenue.seen["caixa"] == [if is_rush { "rushing" } else { "dragging" }]
}

test "a pattern that doesn't repeat within the bar is still dragging when it stays a whole bar late" {
  var avenue = side_by_side(each("x", band.surdo), 120, at => 1000.0 * ramp(at, 20.0, 90.0))
  avenue.expect_verdict("caixa", 120, "dragging", -1000)
}
