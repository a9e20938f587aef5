// A change of lead, or of the lead's pattern.
import ../avenue { Manner, by_truck, travel }
import ../band { ramp }
import ../grid { nearest }

test "the old lead isn't blamed for staying where it was, or for moving onto the new lead's sound" {
  moved = each(0.0, 492.0)
  var avenue = by_truck(30, band.tamborim)
  avenue.say("REMOVE back")
  avenue.play("surdo", 31, 60, _ => moved)
  avenue.play("caixa", 1, 60, _ => 246.0)
  avenue.advance_to(31.0)
  avenue.say("LEAD caixa")
  for bar in 31..=60 {
    avenue.advance_to_middle(bar)
    expect avenue.state("surdo") is "finding" | "playing" | "in_time"
  }

  expect avenue.state("surdo") == "in_time"
}

test "the lead may be handed to a section that's on a break, and then on again at once" {
  var avenue = by_truck(70, band.tamborim)
  avenue.say("REMOVE back\nSECTION agogo {band.surdo}\nBREAK agogo 21 40")
  avenue.play("caixa", 1, 70, _ => 0.0)
  avenue.stand("agogo", -120.0)
  for (first, last) in [(1, 20), (41, 70)] { avenue.play("agogo", first, last, _ => 347.0) }

  avenue.advance_to(25.0)
  avenue.say(each("LEAD agogo", "LEAD caixa\nLEAD agogo"))
  expect avenue.state_in("caixa", 70) == "in_time" and not avenue.was_blamed("caixa")
  expect avenue.state("surdo") == "in_time"
}

test "a new pattern for the lead doesn't excuse a section that's far ahead of it" {
  var avenue = by_truck(50, band.tamborim)
  avenue.play("caixa", 1, 50, _ => -200.0)
  avenue.expect_verdict("caixa", 20, "rushing", 75)
  avenue.say("SECTION surdo {band.surdo}")
  avenue.expect_verdict("caixa", 50, "rushing", 75)
}

type Meters = Int where -120 <= it <= 120
type Role = was_lead | listens(Meters) | watches(Meters)

test "wherever the new lead stands, a section may stay or move onto its sound, and drift shows" (
  role: Role,
  new_lead: Meters,
  is_swung: (Bool, Bool),
  has_followed: Bool,
  is_lead_resent: Bool,
) {
  set_time_limit(120s)
  (x, before) = match role {
    :was_lead => (0.0, 0.0)
    :listens(meters) => (F64(meters), travel(0.0, F64(meters)))
    :watches(meters) => (F64(meters), 0.0)
  }

  lead_late = travel(0.0, F64(new_lead))
  sound = lead_late + travel(F64(new_lead), x)
  after = if has_followed and role is not :watches(_) { sound } else { before }
  drift = if after == sound { 100.0 } else { -100.0 }
  manners = [is_swung.0, is_swung.1].map(it => Manner { swing: [if it { 0.25 } else { 0.0 }] })
  var avenue = by_truck(85, band.tamborim)
  avenue.say("REMOVE back\nSECTION agogo {band.surdo}")
  if role is :was_lead { avenue.say("LEAD caixa") }
  avenue.stand("agogo", F64(new_lead))
  avenue.play("agogo", 1, 85, _ => lead_late, manners[0])
  avenue.stand("caixa", x)
  avenue.play("caixa", 1, 85, at => {
    (if at < 21.0 { before } else { after }) + drift * ramp(at, 66.0, 76.0)
  }, manners[1])

  avenue.advance_to(21.0)
  avenue.say("LEAD agogo")
  avenue.advance_to(48.0)
  if is_lead_resent { avenue.say("SECTION agogo {band.surdo}") }
  expect avenue.state_in("caixa", 65) == "in_time" and not avenue.was_blamed("caixa")

  // A move while the feel is being learned may leave a little of itself in the feel, and so may a
  // change in the sound that's too small to be a jump.
  change = nearest(sound - travel(0.0, x))
  slack = if after != before { 20 } else if change <= 22 { change } else { 0 }
  expect avenue.ahead("caixa").abs() <= 3 + slack
  expect avenue.state_in("caixa", 84) == if drift > 0.0 { "dragging" } else { "rushing" }
}
