// Sending a section's SECTION again, which has its feel learned afresh.
import ../avenue { staged }
import ../band { ramp }
import ../grid { nearest }

test "a rush is taken for feel when the SECTION is sent again, as far as swing could explain it" {
  (gained, ahead) = each((100.0, 0), (200.0, 75))
  var avenue = staged("SECTION surdo x...x..x\nSECTION caixa x.xx.x..")
  avenue.play_through("surdo", _ => 0.0)
  avenue.play_through("caixa", at => -gained * ramp(at, 20.0, 30.0))
  avenue.expect_verdict("caixa", 40, "rushing", nearest(gained))
  avenue.say("SECTION caixa x.xx.x..")
  avenue.expect_from(60, [("caixa", ahead)])
}
