// A GOTO that comes late or is wrong, and the count of bars through one.
import ../avenue { staged }
import ../band { creep, ramp }
import ../song { no_part, refrain }

test "a section that has been out of the form is found in what's now due" {
  var avenue = staged(refrain)
  avenue.song.calls[41] = 17
  avenue.play_all(150, _ => 0.0)
  avenue.say_in(62, "GOTO 41 17")
  expect avenue.heading_in(62) == "parade bar=62 planned=120 pass=2 form_bar=30"
  expect avenue.heading_in(63) == "parade bar=63 planned=120 pass=3 form_bar=7"
  avenue.advance_unblamed_to(80.0)
  for bar in 80..=150 { avenue.expect_verdict("tamborim", bar, "in_time", 0) }
}

test "a section that still has the beat at a late GOTO keeps it, and its verdict" {
  set_time_limit(120s)
  (who, rush) = each(("lead", 0), ("tamborim", 0), ("tamborim", 60))
  (own, other) =
    each(("x..x..x.|x.x.x...", "xxxxxxxx"), ("..x...x.", "xxxxxx"), ("xxxxxx", "x.xx.x.xx.x."))
  var avenue = staged("{no_part}\nSECTION {who} {own}\nPART {who} 17 32 {other}")
  avenue.song.calls[41] = 18
  avenue.play("lead", 1, 70, _ => 0.0)
  avenue.play("tamborim", 1, 70, at => -creep(at, 14, 10, rush))
  sent_in = each(41..=43)
  for bar in 30..=70 {
    if bar == sent_in {
      avenue.say_in(bar, each("GOTO 41 18", "GOTO next {sent_in - 22}"))
    }

    expect avenue.state_in("tamborim", bar) == if rush > 0 { "rushing" } else { "in_time" }
    expect avenue.state("lead") == "in_time"
  }

  avenue.expect_verdict("tamborim", 70, if rush > 0 { "rushing" } else { "in_time" }, rush)
}

test "what a section played out of the form doesn't get it placed a bar out" {
  var avenue = staged("{no_part}\nSECTION lead x.xx.x..|x.x..x..")
  avenue.song.calls[41] = 18
  avenue.play_all(70, _ => 0.0)
  sent_in = each(44, 45)  // before it could have been found again
  avenue.say_in(sent_in, each("GOTO 41 18", "GOTO next {sent_in - 22}"))
  for bar in sent_in..60 {
    expect avenue.state_in("tamborim", bar) is not "rushing" | "dragging"
  }

  avenue.expect_verdict("tamborim", 60, "in_time", 0)
  expect avenue.heading_in(60) == "parade bar=60 planned=120 pass=3 form_bar=5"
}

test "GOTO after GOTO doesn't keep a section from being found, or a silent one from being lost" {
  var avenue = staged(refrain)
  for bar in 21..=70 by 3 { avenue.song.calls[bar] = 2 }

  avenue.play("lead", 1, 70, _ => 0.0)
  avenue.play("tamborim", 1, 24, _ => 0.0)
  avenue.play("tamborim", 45, 70, _ => 0.0)
  for bar in 20..=70 {
    if avenue.song.calls.has(bar + 1) { avenue.say_in(bar, "GOTO next 2") }
    state = avenue.state_in("tamborim", bar)
    if bar is 30..=34 { expect state == "finding" }
    if bar is 35..=44 { expect state == "lost" }
    if bar >= 55 { expect state == "in_time" }
  }
}

// ## Keeping the count

test "a GOTO that's a bar out doesn't move the count or a BREAK, and the next puts it right" {
  plan = each(
    "{refrain}\nSECTION lead x.xx.x..|x.x..x..",
    "{no_part}\nSECTION lead x.xx.x..|x.x..x..",
    "{no_part}\nSECTION tamborim xxxxxxxx\nPART tamborim 20 32 x..x..x.|x.x.x...",
  )
  var avenue = staged("{plan}\nSECTION agogo x...x..x\nBREAK agogo 45 46")
  avenue.song.calls[13] = 19
  avenue.play_all(80, _ => 0.0)
  avenue.say_in(12, "GOTO next {each(18, 20)}")
  for bar in 13..=80 {
    if bar == 50 { avenue.say_in(bar, "GOTO 13 19") }
    avenue.advance_to_middle(bar)
    expect avenue.bar() == bar
    expect (avenue.state("agogo") == "on_break") == (bar is 45 | 46)
    expect avenue.state("agogo") is not "rushing" | "dragging" | "lost"
  }

  expect avenue.states().all(state => state == "in_time")
}

test "if a cut has made the count slip, the lead is found at the count that it had" {
  var avenue =
    staged("{refrain}\nSECTION lead x.xx.x..|x.x..x..\nSECTION agogo x...x..x\nSECTION caixa xxxx")
  avenue.song.calls[41] = 18
  avenue.play_all(110, _ => 0.0)
  avenue.advance_to_middle(62)
  expect avenue.bar() != 62

  avenue.say("GOTO 41 18")
  for bar in 80..=110 {
    expect avenue.heading_in(bar).ends_with(" form_bar={avenue.song.form_bar(bar)}")
    expect avenue.bar() == bar
    expect avenue.states().all(state => state == "in_time")
  }
}

test "a section that a cut has left a bar out is found again, though it's now in an even part" {
  var avenue = staged(refrain)
  avenue.song.calls[33] = 2
  avenue.play_all(80, _ => 0.0)
  expect avenue.state_in("tamborim", 44) is "rushing" | "dragging"
  avenue.say("GOTO 33 2")
  for bar in 53..=80 { avenue.expect_verdict("tamborim", bar, "in_time", 0) }
}

test "a section that has dragged until it's a bar late keeps that verdict through a GOTO" {
  var avenue = staged(refrain)
  avenue.song.calls[121] = 4
  avenue.play("lead", 1, 150, _ => 0.0)
  avenue.play("tamborim", 1, 150, at => 1000.0 * ramp(at, 12.0, 112.0))
  avenue.say_in(120, "GOTO next 4")
  for bar in 121..=150 { avenue.expect_verdict("tamborim", bar, "dragging", -1000) }
}

test "after a GOTO, the sections still vote on the count when the lead comes in" {
  var avenue = staged("{refrain}\nPART tamborim 17 32 x..x..x.|x.x.x...\nPART * 9 12 rest")
  avenue.song.calls[31] = 5
  late = each(700.0, -700.0)
  avenue.play_all(60, at => if at < 39.0 { 0.0 } else { late })
  avenue.say_in(30, "GOTO next 5")
  avenue.advance_unblamed_to(60.5 + late / 1000.0)
  expect avenue.states() == ["in_time", "in_time"]
  expect avenue.heading() == "parade bar=60 planned=120 pass=3 form_bar=2"
}

test "a change that GOTOs have put off may still show that the count was wrong" {
  var avenue =
    staged("SECTION lead x...x...\nSECTION caixa xxxxxxxx\nFORM 32\nPART caixa 17 32 x.xx.x..")
  for bar in 17..=81 by 16 { avenue.song.calls[bar] = 1 }

  avenue.play_all(112, _ => 300.0)
  for bar in 16..=80 by 16 { avenue.say_in(bar, "GOTO next 1") }

  avenue.advance_unblamed_to(112.8)
  expect avenue.states() == ["in_time", "in_time"]
}
