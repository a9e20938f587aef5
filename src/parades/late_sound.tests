// A sound that the server hears of late, so that a section's feel is learned again.
import ../avenue { humanly, staged, travel }
import ../band { ramp }
import ../draws { Setting }
import ../grid { nearest }

const with_truck = "SECTION surdo x...x..x\nSECTION caixa x.xx.x..\nTRUCK back"

test "a section may follow the suggested delay of a truck that first reported late" {
  rush = each(0, 80)
  var avenue = staged(with_truck)
  avenue.play_through("surdo", _ => 0.0)
  avenue.stand("caixa", 85.0)
  avenue.play_through("caixa", at => {
    (if at < 41.0 { 58.0 } else { 246.0 }) - F64(rush) * ramp(at, 70.0, 78.0)
  })

  avenue.advance_to_middle(12)
  avenue.report_at("back", 65.0)
  avenue.advance_to_middle(40)
  expect avenue.figure("DELAYS", "truck back ", "suggest") == 188
  avenue.say("DELAY back 188")
  avenue.expect_from(if rush > 0 { 88 } else { 75 }, [("caixa", rush)])
}

test "a section may follow the suggested delay of a truck whose earlier one was recorded late" {
  var avenue = staged(with_truck)
  avenue.report_at("back", 65.0)
  avenue.play_through("surdo", _ => 0.0)
  avenue.stand("caixa", 85.0)
  avenue.play_through("caixa", at => if at < 51.0 { 358.0 } else { 246.0 })
  avenue.say_in(20, "DELAY back 300")
  avenue.say_in(50, "DELAY back 188")
  avenue.expect_from(75, [("caixa", 0)])
}

type Soonest = Int where 2 <= it <= 25  // a bar
type Wait = Int where 0 <= it <= 25     // bars
type Reach = Int where 30 <= it <= 150  // meters from the lead to a truck

// A truck is `set` to some delay from the start, and the caixas stand 20 meters behind it.
data Hearsay {
  rhythm: Text,
  reach: Reach,
  set: Int,
  reports_in: Soonest?,  // none if it's known from the start
  recorded_in: Soonest?,
  wait: Wait,  // from then until it's given the suggested delay
  seed: u8?,
}

// The caixas play on the sound all along, and then drift `ahead`.
fn Hearsay.check(self, ahead: Int) {
  var avenue = staged("SECTION surdo x...x..x\nSECTION caixa {@rhythm}\nTRUCK back")
  x = F64(@reach)
  suggested = nearest(travel(0.0, x))
  sent_in = max(max(@reports_in else 1, @recorded_in else 1) + @wait, 14)  // It has a feel by then.
  avenue.play_through("surdo", _ => 0.0, humanly(@seed, 0))
  avenue.stand("caixa", x + 20.0)
  avenue.play_through("caixa", at => {
    delay = if at < F64(sent_in) + 0.95 { @set } else { suggested }
    F64(58 + delay) - F64(ahead) * ramp(at, 76.0, 84.0)
  }, humanly(@seed, 1))

  for bar in 1..=sent_in {
    avenue.advance_to_middle(bar)
    if bar >= (@reports_in else 1) { avenue.report_at("back", x) }
    if bar == (@recorded_in else 1) { avenue.say("DELAY back {@set}") }
  }

  avenue.say("DELAY back {suggested}")
  expect avenue.state_in("caixa", 75) == "in_time"

  // Within 20 ms counts as on the sound, so that much may stay unseen.
  avenue.expect_from(90, [("caixa", ahead)], slack: 20 + humanly(@seed, 1).slack())
}

// Those that don't repeat within the bar.
const shaped: List<Text> = [band.surdo, "x..x..x.|x.x.x...", "x.xx.x..", "x.xx.x.xx.x."]

type Shape = Int where 0 <= it < 4

test "however late the server hears of a sound, a section is measured from it once it follows" (
  shape: Shape,
  truck: (Reach, Setting),
  heard_in: (Soonest?, Soonest?),
  wait: Wait,
  seed: u8?,
  is_rush: Bool,
) {
  set_time_limit(120s)
  (reach, set) = truck
  (reports_in, recorded_in) = heard_in
  hearsay = Hearsay { rhythm: shaped[shape], reach, set, reports_in, recorded_in, wait, seed }
  hearsay.check(if is_rush { 80 } else { -80 })
}

test "a section that the wrong sound put whole repeats out is measured from the one that it follows" {
  (rhythm, set) = each((band.caixa, 300), ("x.x.x.x.", 300), ("x...x...", 330), ("x.xx.x..", 700))
  hearsay = Hearsay {
    rhythm,
    reach: 65,
    set,
    reports_in: none,
    recorded_in: 20,
    wait: each(0, 20),
    seed: none,
  }

  hearsay.check(each(80, -80))
}

test "a section with a steady offset may sit through one jump, and follow the next or come late" {
  // After the first, it's right where a section with no offset would be.
  (second, moved) = each((160, 100.0), (60, 60.0))
  var avenue = staged(with_truck)
  avenue.report_at("back", 65.0)
  avenue.play_through("surdo", _ => 0.0)
  late = each(moved, F64(second))
  avenue.stand("caixa", 85.0)
  avenue.play_through(
    "caixa",
    at => 118.0 + late * ramp(at, 51.0, 57.0) - 80.0 * ramp(at, 76.0, 84.0),
  )
  avenue.say_in(20, "DELAY back 60")
  avenue.say_in(50, "DELAY back {second}")
  avenue.advance_to_middle(75)
  expect not avenue.was_blamed("caixa")
  avenue.expect_from(90, [("caixa", 80)])
}

test "a section with a steady offset may follow one jump at once, and sit through the next" {
  var avenue = staged(with_truck)
  avenue.report_at("back", 65.0)
  avenue.say("DELAY back 71")
  avenue.play_through("surdo", _ => 0.0)
  avenue.stand("caixa", 85.0)
  avenue.play_through("caixa", at => if at < 17.9 { 83.0 } else { 32.0 })
  avenue.say_in(17, "DELAY back 20")
  avenue.say_in(each(19..=24), "DELAY back 111")
  avenue.expect_from(50, [("caixa", 0)])
}

test "a wrong DELAY that's put right hides no rush" {
  var avenue = staged(with_truck)
  avenue.report_at("back", 65.0)
  avenue.play_through("surdo", _ => 0.0)
  avenue.stand("caixa", 85.0)
  avenue.play_through("caixa", at => 58.0 - 80.0 * ramp(at, 50.0, 58.0))
  avenue.say_in(20, "DELAY back 80")
  avenue.say_in(each(20, 24, 48), "DELAY back 0")
  avenue.expect_from(75, [("caixa", 80)])
}
