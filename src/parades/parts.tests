// Parts in the song's form, at which a section changes its pattern.
import random
import ../avenue { staged }
import ../band { creep, ramp, swung }
import ../draws { Span, Voice, voices, write_parts }
import ../grid { nearest }
import ../song { refrain }

test "a section that plays what's written is in time through every change" {
  set_time_limit(120s)
  (is_far, has_more, is_swung) = each(
    (false, false, false),
    (true, false, false),
    (false, true, false),
    (false, false, true),
    (true, true, true),
  )
  more = if has_more { "\nPART lead 21 28 x.x.x.x.\nPART tamborim 13 16 xxxxxx" } else { "" }
  (x, late) = if is_far { (100.0, 289.0) } else { (0.0, 0.0) }
  var avenue = staged(refrain + more)
  avenue.play("lead", 1, 200, at => if is_swung { swung(at) } else { 0.0 })
  avenue.stand("tamborim", x)
  avenue.play("tamborim", 1, 200, at => late + if is_swung { swung(at) } else { 0.0 })
  for bar in 16..=200 {
    avenue.expect_verdict("tamborim", bar, "in_time", 0)
    expect avenue.state("lead") == "in_time"
    heading = avenue.heading()
    if bar == 37 {
      expect heading == "parade bar=37 planned=120 pass=2 form_bar=5"
    }

    if bar == 64 { expect heading.ends_with(" pass=2 form_bar=32") }
  }
}

test "a rush carries on through the changes, until the section is back with the lead" {
  var avenue = staged(refrain + each("", "\nPART lead 21 28 x.x.x.x."))
  is_gradual = each(false, true)
  avenue.play("lead", 1, 200, _ => 0.0)
  avenue.play("tamborim", 1, 96, at => {
    if is_gradual { -60.0 * ramp(at, 38.0, 44.0) } else { -creep(at, 38, 10, 60) }
  })

  avenue.play("tamborim", 97, 200, _ => 0.0)
  var origins = Set<(Int, Text)>()
  for bar in 50..=96 {
    avenue.expect_verdict("tamborim", bar, "rushing", 60)
    since_bar = avenue.figure("STATUS", "section tamborim ", "since_bar")
    _ = origins.add((since_bar, avenue.line("STATUS", "began tamborim ")))
  }

  expect origins.size == 1
  for bar in 113..=200 { avenue.expect_verdict("tamborim", bar, "in_time", 0) }
}

test "a beat is found and kept where no pattern lasts four bars" {
  var avenue = staged("""
    SECTION lead x...x..x
    SECTION agogo x.xx.x..|x.x..x..
    FORM 9
    PART agogo 4 6 x..x..x.|x.x.x...
    PART agogo 7 7 xxxxxx
    PART agogo 8 8 rest
    """)
  avenue.play_all(100, _ => 0.0)
  for bar in 1..28 { expect avenue.state_in("agogo", bar) != "lost" }

  for bar in 28..=100 {
    if bar % 9 == 8 {
      expect avenue.state_in("agogo", bar) == "on_break"
    } else {
      avenue.expect_verdict("agogo", bar, "in_time", 0)
    }
  }
}

// ## Missing a change

test "a section that misses a change has to be found again, and isn't blamed" {
  (rhythm, first, last) = each(
    ("xxxxxxxx", 33, 48),
    ("xxxxxxxx", 33, 36),
    ("x..x..x.|x.x.x...", 17, 32),
    ("xxxxxxxx", 1, 16),
  )
  var avenue = staged(refrain)
  avenue.play("lead", 1, 100, _ => 0.0)
  avenue.play("tamborim", 1, first - 1, _ => 0.0)
  avenue.misplay("tamborim", rhythm, first, last, _ => 0.0)
  avenue.play("tamborim", last + 1, 100, _ => 0.0)
  for bar in 1..64 {
    state = avenue.state_in("tamborim", bar)
    expect state is not "rushing" | "dragging"
    if bar == 40 and last == 48 { expect state == "finding" }
  }

  for bar in 64..=100 { avenue.expect_verdict("tamborim", bar, "in_time", 0) }
}

test "a lost strike doesn't make a change seem to come early" {
  var avenue =
    staged("SECTION lead x...x..x\nSECTION caixa xxxxxxxx\nFORM 32\nPART caixa 11 32 x.x.x.x.")
  avenue.play("lead", 1, 30, _ => 0.0)
  first = each(7..=10)
  avenue.say("BREAK caixa 1 {first - 1}")
  avenue.play("caixa", first, 30, _ => 0.0)
  lost = avenue.time_at(10.875)
  avenue.coming.retain(it => it.section == "lead" or it.time != lost)
  avenue.expect_verdict("caixa", 30, "in_time", 0)
  expect not avenue.was_blamed("caixa")
}

test "a section that's further out than its pattern can show is placed by its changes" {
  var avenue = staged(
    "SECTION lead x...x..x\nSECTION caixa xxxxxxxx\nFORM 3\nPART caixa 3 3 {each("rest", "x...x...")}"
  )
  avenue.play("lead", 1, 40, _ => 0.0)
  avenue.play("caixa", 1, 40, _ => -330.0)
  avenue.advance_to(40.2)
  expect avenue.state("caixa") == "rushing"
  expect (avenue.lands("caixa", "lead") - 330).abs() <= 3
}

// ## Swing at a change

const long_refrain =
  "SECTION lead x...x..x\nSECTION tamborim x..x..x.|x.x.x...\nFORM 64\nPART tamborim 33 64 xxxxxxxx"

test "a rush goes on into a part that hasn't been played before" {
  var avenue = staged(long_refrain)
  avenue.play("lead", 1, 200, _ => 0.0)
  avenue.play("tamborim", 1, 200, at => -creep(at, 18, 10, 50))
  for bar in 30..=200 { avenue.expect_verdict("tamborim", bar, "rushing", 50) }
}

test "a slip into a part that hasn't been played before isn't taken for its swing" {
  (own, most) = (each("x..x..x.|x.x.x...", "x...x...", "x......."), each(50, 25, 35))
  var avenue = staged("{long_refrain}\nSECTION tamborim {own}")
  avenue.play("lead", 1, 200, _ => 0.0)
  avenue.play("tamborim", 1, 200, at => if at < 33.0 { -creep(at, 18, 10, most) } else { 0.0 })
  for bar in 49..=200 { avenue.expect_verdict("tamborim", bar, "in_time", 0) }
}

test "a point that hasn't been struck before takes its swing from how it's first played" {
  var avenue = staged(
    "{refrain}\nSECTION tamborim x...x...\nPART tamborim 17 32 {each("..x...x.", "x.x.x.x.")}"
  )
  late = each(-55.0, 55.0)
  avenue.play("lead", 1, 100, _ => 0.0)
  avenue.play("tamborim", 1, 100, at => if (2.0 * at).floor() == 2.0 * at { 0.0 } else { late })
  for bar in 16..=100 { avenue.expect_verdict("tamborim", bar, "in_time", 0) }
}

test "a beat that's found afresh in another pattern is measured as it was before" {
  who = each("lead", "tamborim")
  var avenue = staged("""
    SECTION lead x...x...
    SECTION tamborim x...x...
    FORM 48
    PART {who} 17 24 rest
    PART {who} 25 48 x.xx..xx
    """)
  avenue.play_all(150, at => swung(at))
  for bar in 16..=150 {
    if avenue.state_in("tamborim", bar) == "in_time" or bar % 48 is 0 | 16 {
      avenue.expect_verdict("tamborim", bar, "in_time", 0)
    }
  }
}

test "a beat that's found afresh on points that are all new is measured as it was before" {
  who = each("lead", "tamborim")
  (swing, rush) = (each(-50.0, 45.0), each(0, 60))
  var avenue = staged("""
    SECTION lead x...x...
    SECTION tamborim x...x...
    FORM 64
    PART {who} 33 40 rest
    PART {who} 41 64 ..x...x.
    """)
  avenue.play("lead", 1, 150, at => if (2.0 * at).floor() == 2.0 * at { 0.0 } else { swing })
  avenue.play("tamborim", 1, 150, at => {
    (if (2.0 * at).floor() == 2.0 * at { 0.0 } else { swing }) - creep(at, 14, 10, rush)
  })

  for bar in 30..=150 {
    if avenue.state_in("tamborim", bar) is "in_time" | "rushing" | "dragging"
        or bar % 64 is 0 | 16 {
      avenue.expect_verdict("tamborim", bar, if rush > 0 { "rushing" } else { "in_time" }, rush)
    }
  }
}

// ## Whole repeats

test "a rush of a whole step isn't cleared by a part in which it sounds like playing in time" {
  most = each(125, 110)
  var avenue = staged(long_refrain)
  avenue.play("lead", 1, 140, _ => 0.0)
  avenue.play("tamborim", 1, 140, at => -F64(most) * ramp(at, 12.0, 24.0))
  for bar in 30..=140 { avenue.expect_verdict("tamborim", bar, "rushing", most) }
}

test "a section that snaps back in an even part is counted over there" {
  var avenue = staged(long_refrain)
  (first, back) = each((12.0, 40.0), (34.0, 46.0), (12.0, 33.0))
  avenue.play("lead", 1, 140, _ => 0.0)
  avenue.play("tamborim", 1, 140, at => if at < back {
    -100.0 * ramp(at, first, first + 9.0)
  } else {
    0.0
  })

  for bar in nearest(back) + 16..=140 { avenue.expect_verdict("tamborim", bar, "in_time", 0) }
}

test "a section that snaps back is in time again, though its even parts last only four bars" {
  other = each("xxxxxxxxxxxxxxxx", "x..x..x.", "rest")
  var avenue =
    staged("SECTION lead x...x..x\nSECTION caixa xxxxxxxx\nFORM 6\nPART caixa 5 6 {other}")
  avenue.play("lead", 1, 90, _ => 0.0)
  avenue.play("caixa", 1, 90, at => if at < 44.0 { -100.0 * ramp(at, 24.0, 38.0) } else { 0.0 })
  for bar in 64..=90 {
    if avenue.state_in("caixa", bar) != "on_break" {
      avenue.expect_verdict("caixa", bar, "in_time", 0)
    }
  }
}

// ## Any arrangement

type Gap = Int where 0 <= it <= 2

test "no written change gets a section blamed, or clears a rush that goes on" (
  own: (Voice, Voice),
  lead_parts: [(Voice, Span); 3],
  parts: [(Voice, Span); 4],
  rest: Gap,
  is_swung: Bool,
  is_rushing: Bool,
) {
  set_time_limit(120s)
  var written = ""
  end = write_parts(edit written, "tamborim", parts)
  if rest > 0 { written.add("\nPART tamborim {end} {end + rest - 1} rest") }
  form = max(end + rest, write_parts(edit written, "lead", lead_parts))
  var avenue =
    staged("SECTION lead {voices[own.0]}\nSECTION tamborim {voices[own.1]}\nFORM {form}{written}")
  rush = if is_rushing { 56 } else { 0 }
  avenue.play("lead", 1, 90, at => if is_swung { swung(at) } else { 0.0 })
  avenue.stand("tamborim", 100.0)
  avenue.play("tamborim", 1, 90, at => {
    289.0 + (if is_swung { swung(at) } else { 0.0 }) - F64(rush) * ramp(at, 30.0, 44.0)
  })

  avenue.advance_unblamed_to(30.0)
  var onsets = Set<Int>()
  for bar in 50..=88 {
    state = avenue.state_in("tamborim", bar)
    expect avenue.state("lead") == "in_time"
    expect (state == "on_break") == (avenue.song.marks("tamborim", bar) == "rest")
    if state == "on_break" { continue }
    expect state == if is_rushing { "rushing" } else { "in_time" }
    expect (avenue.ahead("tamborim") - rush).abs() <= if is_rushing { 10 } else { 3 }
    if is_rushing {
      _ = onsets.add(avenue.figure("STATUS", "section tamborim ", "since_bar"))
    }
  }

  expect onsets.size <= 1
}

test "a parade is found though everyone rests every few bars, and plays as humans do" {
  set_time_limit(120s)
  (form, rests) = each((2, 1), (3, 2), (4, 1), (5, 2))
  var avenue = staged("""
    SECTION lead x...x..x
    SECTION caixa xxxxxxxx
    SECTION tamborim x..x..x.|x.x.x...
    FORM {form}
    PART * {form - rests + 1} {form} rest
    """)
  var rng = random.new(each(0..4))
  avenue.play_all(92, at => swung(at) + 3.0 * rng.normal())
  avenue.advance_unblamed_to(60.0)
  for bar in 60..=90 {
    expect avenue.state_in("lead", bar)
      == if (bar - 1) % form < form - rests { "in_time" } else { "on_break" }
    expect avenue.states().all(state => state == avenue.state("lead"))
  }
}

test "each strike is taken once, however the parts meet" (parts: [(Voice, Span); 4]) {
  var written = ""
  form = write_parts(edit written, "caixa", parts)
  var avenue = staged("SECTION lead x...x..x\nSECTION caixa x\nFORM {form}{written}")
  avenue.play_all(30, at => swung(at))
  strikes = copy avenue.coming
  avenue.advance_to(31.0)
  expect avenue.parade.tallies.keys().sorted_by(fate => fate.name) == [:matched, :searched]
  for strike in strikes { expect avenue.parade.hear(strike, avenue.now) == :repeated }
}

// ## Beside the director's other commands

test "a command that changes a section's score finds it afresh, and leaves the others alone" {
  (command, afresh) = each(
    ("PART tamborim 1 2 x...x...", "tamborim"),
    ("FORM 64", "tamborim"),
    ("UNPART *", "tamborim"),
    ("PART lead 1 2 rest", "lead"),
    ("FORM 32\nPART tamborim 17 32 xxxxxxxx\nUNPART lead", "nobody"),
  )
  var avenue = staged("{refrain}\nSECTION agogo x.xx.x..")
  avenue.play_all(45, _ => 0.0)
  avenue.say_in(44, command)
  for name in ["agogo", "lead", "tamborim"] {
    unchanged = if afresh == "lead" { "playing" } else { "in_time" }
    expect avenue.state(name) == if afresh == name { "finding" } else { unchanged }
  }
}

test "a section may stay or move onto a new sound, wherever the jump comes in the form" {
  set_time_limit(120s)
  (jump, moved) = each((188, 0), (188, 188), (90, 90))
  bar = 34 + 2 * each(0..16)
  var avenue = staged("{refrain}\nTRUCK back")
  avenue.report_at("back", 65.0)
  avenue.play("lead", 1, bar + 40, _ => 0.0)
  avenue.stand("tamborim", 85.0)
  avenue.play("tamborim", 1, bar + 40, at => F64(if at < F64(bar) { 58 } else { 58 + moved }))
  avenue.advance_unblamed_to(F64(bar))
  avenue.say("DELAY back {jump}")
  avenue.advance_unblamed_to(F64(bar + 16))
  for later in bar + 16..bar + 40 {
    avenue.expect_verdict("tamborim", later, "in_time", 0)
    expect (avenue.lands("tamborim", "back") - jump + moved).abs() <= 3
  }
}
