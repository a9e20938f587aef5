// A jump in the delay of a section's sound, which it may follow or sit through.
import ../avenue { Avenue, Manner, Pace, by_truck, samba }
import ../band { ramp }
import ../draws { Bars, Rhythm, Setting, repeating }
import ../grid { nearest }

// The caixas play on the truck's sound for 20 bars, and it's then given the suggested delay.
fn delayed(last: Int, rhythm: Str = band.caixa) -> Avenue {
  var avenue = by_truck(last, rhythm)
  avenue.play("caixa", 1, 20, _ => 58.0)
  avenue.advance_to(21.0)
  expect avenue.figure("DELAYS", "truck back ", "suggest") == 188
  avenue.say("DELAY back 188")
  avenue
}

test "a section that has followed a new delay is measured from the new sound" {
  var avenue = delayed(60, "x..xx..x")
  avenue.play("caixa", 21, 60, at => 246.0 - 55.0 * ramp(at, 41.0, 52.0))
  avenue.expect_verdict("caixa", 60, "rushing", 55)
}

// Expects how long after their own beat the caixas hear the truck's, in the middle of a bar.
fn Avenue.expect_lands(edit self, bar: Int, lands: Int) {
  @advance_to_middle(bar)
  expect (@lands("caixa", "back") - lands).abs() <= 3
}

test "an even pattern that moves onto the new sound is found there" {
  var avenue = delayed(200)
  avenue.play("caixa", 21, 200, _ => 246.0)
  for bar in [33, 40, 200] {
    avenue.expect_verdict("caixa", bar, "in_time", 0)
    avenue.expect_lands(bar, 0)
  }

  expect not avenue.was_blamed("caixa")
}

test "a move of nearly two steps isn't taken for a small one" {
  var avenue = by_truck(200, truck_x: 80.0)
  avenue.stand("caixa", 100.0)
  avenue.play("caixa", 1, 200, at => if at < 21.0 { 58.0 } else { 289.0 })
  avenue.advance_to(21.0)
  expect avenue.figure("DELAYS", "truck back ", "suggest") == 231
  avenue.say("DELAY back 231")
  for bar in [33, 40, 200] {
    avenue.expect_verdict("caixa", bar, "in_time", 0)
    avenue.expect_lands(bar, 0)
  }

  expect not avenue.was_blamed("caixa")
}

test "a move onto the new sound doesn't hide dragging" {
  var avenue = delayed(60)
  avenue.play("caixa", 21, 60, at => 246.0 + 80.0 * ramp(at, 41.0, 51.0))
  avenue.expect_verdict("caixa", 60, "dragging", -80)
}

test "a section may keep its place, and is then measured from there" {
  var avenue = delayed(60)
  avenue.play("caixa", 21, 60, at => 58.0 - 80.0 * ramp(at, 41.0, 51.0))
  avenue.seen.clear()
  avenue.expect_lands(40, 188)
  expect avenue.seen["caixa"] == ["in_time"]
  avenue.expect_verdict("caixa", 60, "rushing", 80)
}

test "after a break in which the delay changed, a section may come back at either place" {
  (late, lands) = each((246.0, 0), (58.0, 188))
  var avenue = delayed(44)
  avenue.say("BREAK caixa 21 28")
  avenue.play("caixa", 29, 44, _ => late)
  avenue.expect_lands(44, lands)
  expect not avenue.was_blamed("caixa")
}

test "a section that eases over is followed all the way" {
  var avenue = delayed(44)
  avenue.play("caixa", 21, 44, at => 58.0 + 188.0 * ramp(at, 21.0, 29.0))
  avenue.seen.clear()
  avenue.expect_lands(44, 0)
  expect avenue.seen["caixa"] == ["in_time"]
}

test "a section that eases over in two bars at 140 beats a minute is found on the new sound" {
  var avenue = by_truck(70, pace: Pace { from: 140.0, to: 140.0 })
  is_bar_by_bar = each(false, true)
  avenue.play("caixa", 1, 70, at => {
    share = if is_bar_by_bar { ramp(at.floor(), 21.0, 24.0) } else { ramp(at, 21.0, 23.0) }
    58.0 + 375.0 * share
  })

  avenue.advance_to(21.0)
  avenue.say("DELAY back 375")
  for bar in [36, 60] { avenue.expect_lands(bar, 0) }

  expect avenue.state("caixa") == "in_time" and not avenue.was_blamed("caixa")
}

type Bar = Int where 10 <= it <= 14
type Pause = Int where 0 <= it <= 3
type Hurry = Int where 1 <= it <= 3

type Response =
  | stays
  | leaps(after: Pause)
  | hurries(after: Pause, bars: Hurry)
  | eases(after: Pause)
  | returns(after: Bars, has_followed: Bool)

// The truck's delay goes from `before` to `after` as `bar` begins. Once that has had time to
// settle, the caixas drift by 80 ms, away from the place that they didn't take.
fn check_jump(
  rhythm: Rhythm,
  is_swung: Bool,
  before: Int,
  after: Int,
  bar: Int,
  response: Response,
) {
  (notation, period) = repeating[rhythm]
  jump = after - before
  has_followed = response is not :stays | :returns(_, false)
  easing = max(8, jump.abs() / 20)
  (leaves, arrives, settled) = match response {
    :stays => (bar, bar, bar + 12)
    :leaps(pause) => (bar + pause, bar + pause, bar + 12)
    :hurries(pause, bars) => (bar + pause, bar + pause + bars, bar + pause + bars + 12)
    :eases(pause) => (bar + pause, bar + pause + easing, bar + pause + easing + 4)
    :returns(length, _) => (bar, bar, bar + length + 13)
  }

  // This is README's limit: a section that doesn't move at once may be taken to have.
  slip = min(jump.floor_mod(period), (-jump).floor_mod(period))
  if jump.abs() > period / 2 and slip <= 5 and (leaves > bar or not has_followed) { return }

  // A search may catch the end of a hurry, which blurs the two places as human timing does.
  if jump.abs() > period / 2 and slip <= 20 and response is :hurries(_, _) { return }

  drift = if (jump > 0) == has_followed { 80 } else { -80 }
  drifts = F64(settled + 12)
  late = if has_followed { F64(jump) } else { 0.0 }
  manner = if is_swung { samba } else { Manner {} }
  var avenue = by_truck(settled + 28, notation)
  avenue.say("DELAY back {before}")
  if response is :returns(length, _) { avenue.say("BREAK caixa {bar} {bar + length}") }
  avenue.play("caixa", 1, settled + 28, at => {
    share = ramp(at, F64(leaves) - 0.001, F64(arrives))
    F64(58 + before) + late * share + F64(drift) * ramp(at, drifts, drifts + 10.0)
  }, manner)

  avenue.advance_to(F64(bar))
  avenue.say("DELAY back {after}")
  avenue.expect_lands(settled, (if has_followed { 0 } else { jump }) - manner.mean_swing(notation))
  avenue.expect_verdict("caixa", settled + 11, "in_time", 0)
  expect not avenue.was_blamed("caixa")
  avenue.expect_verdict(
    "caixa",
    settled + 27,
    if drift > 0 { "dragging" } else { "rushing" },
    -drift,
  )
}

test "however a section answers a jump, it's read where it is, and so is its later drift" (
  rhythm: Rhythm,
  is_swung: Bool,
  settings: (Setting, Setting),
  bar: Bar,
  response: Response,
) {
  set_time_limit(120s)
  check_jump(rhythm, is_swung, settings.0, settings.1, bar, response)
}

test "a section that hurries over is read where it is, however far it goes" {
  set_time_limit(120s)
  far = 50 * each(2..=8) - 15
  (before, after) = each((0, far), (far, 0))
  check_jump(each(0, 1, 4), each(false, true), before, after, 12, :hurries(0, 2))
}

test "a section that hurries over by nearly whole steps isn't blamed, wherever it's placed" {
  (rhythm, manner, jump) = each((band.caixa, samba, 362), ("xxxxxxxxxx", Manner {}, 396))
  var avenue = by_truck(50, rhythm)
  avenue.play("caixa", 1, 50, at => 58.0 + F64(jump) * ramp(at, 10.0, 13.0), manner)
  avenue.advance_to(10.0)
  avenue.say("DELAY back {jump}")
  expect avenue.state_in("caixa", 50) == "in_time" and not avenue.was_blamed("caixa")
}

test "a drift toward the new sound is reported once it's 40 ms past it" {
  var avenue = delayed(100)
  avenue.play("caixa", 21, 100, at => 58.0 + 240.0 * ramp(at, 35.0, 95.0))
  avenue.expect_verdict("caixa", 80, "in_time", 0)
  avenue.expect_verdict("caixa", 100, "dragging", -52)
}

test "a section that was dragging is in time once it's between its old place and a new sound" {
  var avenue = by_truck(50, each(band.caixa, band.tamborim))
  avenue.play("caixa", 1, 50, at => 58.0 + 80.0 * ramp(at, 12.0, 22.0))
  avenue.expect_verdict("caixa", 29, "dragging", -80)
  avenue.say("DELAY back 300")
  avenue.expect_verdict("caixa", 50, "in_time", 0)
}

test "a quick drift just after a jump is taken for a move, if the pattern fits better there" {
  (rhythm, state, ahead) =
    each((band.caixa, "in_time", 0), ("x.x.x.x.", "in_time", 0), (band.tamborim, "rushing", 62))
  var avenue = delayed(50, rhythm)
  avenue.play("caixa", 21, 50, at => 58.0 - 62.0 * ramp(at, 21.0, 23.0))
  avenue.expect_verdict("caixa", 50, state, ahead)
}

test "a truck that draws near doesn't hide the rush of a section that watches the conductor" {
  var avenue = by_truck(90, band.tamborim, truck_x: -500.0)
  avenue.play("caixa", 1, 90, at => -180.0 * ramp(at, 50.0, 80.0))
  avenue.advance_to(21.0)
  avenue.report_at("back", 65.0)
  avenue.expect_verdict("caixa", 90, "rushing", 180)
}

test "a jump is the same whatever causes it" {
  cause = each("REMOVE back", "LEAD agogo", "AIR -40", "the truck moves", "the caixas move")
  (x, moved_x, before, after) = match cause {
    "REMOVE back" => (100.0, 100.0, 101.0, 289.0)
    "LEAD agogo" => (-100.0, -100.0, 289.0, 58.0)
    "AIR -40" => (-600.0, -600.0, 1733.0, 1960.0)
    "the truck moves" => (85.0, 85.0, 58.0, 202.0)
    else => (85.0, 165.0, 58.0, 289.0)
  }

  has_followed = each(true, false)
  var avenue = by_truck(40)
  avenue.say("SECTION agogo {band.surdo}")
  avenue.stand("agogo", -80.0)
  avenue.play("agogo", 1, 40, _ => 0.0)
  avenue.stand("caixa", x)
  avenue.play("caixa", 1, 20, _ => before)
  avenue.stand("caixa", moved_x)
  avenue.play("caixa", 21, 40, _ => if has_followed { after } else { before })
  avenue.advance_to(21.0)
  match cause {
    "the truck moves" => avenue.report_at("back", 15.0)
    "the caixas move" => {}
    else => avenue.say(cause)
  }

  avenue.expect_verdict("caixa", 35, "in_time", 0)
  cue = avenue.line("HEARS caixa", "cue ").trim_prefix("cue ")
  lands = avenue.lands("caixa", cue)
  expect (lands - if has_followed { 0 } else { nearest(after - before) }).abs() <= 3
  expect not avenue.was_blamed("caixa")
}

test "a jump before the section's feel is learned doesn't get into its feel" {
  check_jump(0, false, 0, each(188, 231), each(2..10), each(:stays, :leaps(0)))
}

test "a section that never moves isn't blamed for a jump while its feel is being learned" {
  // One watches the conductor, and one sits behind the sound and so is nearer to the new one.
  (late, before, after) = each((0.0, 250, 50), (118.0, 0, 100))
  var avenue = by_truck(40, band.tamborim)
  avenue.say("DELAY back {before}")
  avenue.play("caixa", 1, 40, _ => late)
  avenue.advance_to(F64(each(5..13)))
  avenue.say("DELAY back {after}")
  avenue.expect_verdict("caixa", 40, "in_time", 0)
  expect not avenue.was_blamed("caixa")
}

test "a section that's still nearer the old sound after 12 bars learns its feel from there" {
  var avenue = by_truck(50, band.tamborim)
  avenue.say("DELAY back 400")
  avenue.play("caixa", 1, 50, at => 458.0 - 150.0 * ramp(at, 3.0, 23.0))
  avenue.advance_to(7.0)
  avenue.say("DELAY back 0")
  expect avenue.state_in("caixa", 50) == "in_time" and not avenue.was_blamed("caixa")
}

test "a delay that keeps jumping doesn't keep a rushing section from being read" {
  var avenue = by_truck(45, band.tamborim)
  avenue.play("caixa", 1, 45, at => 58.0 - 8.0 * at)
  for bar in 6..42 by 4 {
    avenue.advance_to(F64(bar))
    avenue.say("DELAY back {if bar % 8 == 6 { 30 } else { 0 }}")
  }

  expect avenue.state("caixa") == "rushing"
}

test "a section may ease over as soon as its beat has been found" {
  check_jump(0, false, 0, each(146, 188), each(6..10), :eases(0))
}

test "a section that has only just followed one jump may stay there through the next" {
  var avenue = delayed(50)
  avenue.play("caixa", 21, 50, _ => 246.0)
  avenue.advance_to(each(24.0, 26.0, 29.0))
  avenue.say("DELAY back 0")
  avenue.expect_verdict("caixa", 45, "in_time", 0)
  avenue.expect_lands(45, -188)
  expect not avenue.was_blamed("caixa")
}

test "when the jump is a whole number of steps, the section is taken to be on the new sound" {
  var avenue = by_truck(33)
  avenue.play("caixa", 1, 33, _ => 58.0)
  if each(false, true) { avenue.say("BREAK caixa 19 21") }
  avenue.advance_to(21.0)
  avenue.say("DELAY back {each(125, 250, 1000)}")
  avenue.expect_lands(33, 0)
  expect not avenue.was_blamed("caixa")
}

test "a rush that begins at the jump isn't taken for a move, though it ends two steps from the sound" {
  first = each(21.0, 23.0, 26.0)
  var avenue = delayed(50)
  avenue.play("caixa", 21, 50, at => 58.0 - 62.0 * ramp(at, first, first + 8.0))
  avenue.expect_verdict("caixa", 50, "rushing", 62)
}

test "a section that's dragging when it moves with the sound is still dragging" {
  var avenue = by_truck(40)
  avenue.play(
    "caixa",
    1,
    40,
    at => 80.0 * ramp(at, 10.0, 18.0) + if at < 21.0 { 58.0 } else { 246.0 },
  )
  avenue.advance_to(21.0)
  avenue.say("DELAY back 188")
  avenue.expect_verdict("caixa", 40, "dragging", -80)
}

test "human drummers are placed right after a jump, and aren't blamed" {
  set_time_limit(120s)
  swing = each([0.0], band.samba_swing)
  manner = Manner { swing, jitter: 6.0, loss: 0.03, seed: each(0..5) }
  jump = each(30, 188, 220)
  moved = each(0, jump)
  var avenue = by_truck(0)
  avenue.play("surdo", 1, 60, _ => 0.0, Manner { ..manner, swing: [0.0] })
  avenue.play("caixa", 1, 60, at => if at < 21.0 { 58.0 } else { F64(58 + moved) }, manner)
  avenue.advance_to(21.0)
  avenue.say("DELAY back {jump}")
  for bar in [33, 60] {
    avenue.advance_to_middle(bar)
    lands = jump - moved - manner.mean_swing(band.caixa)
    expect (avenue.lands("caixa", "back") - lands).abs() <= 20
  }

  expect avenue.state("caixa") == "in_time" and not avenue.was_blamed("caixa")
}
