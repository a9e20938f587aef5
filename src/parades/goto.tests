// A GOTO that comes on time, or is sent again.
import ../avenue { Avenue, Pace, planned, staged }
import ../band { creep, ramp, swung }
import ../draws { Bars, Share, Span, Voice, voices, write_parts }
import ../grid { nearest }
import ../song { no_part, refrain }

// The drummers play the song's last eight bars again, from bar 65.
fn with_encore(late: fn(F64) -> F64, x: F64 = 0.0) -> Avenue {
  var avenue = staged(refrain)
  avenue.song.calls[65] = 25
  avenue.play("lead", 1, 150, _ => 0.0)
  avenue.stand("tamborim", x)
  avenue.play("tamborim", 1, 150, late)
  avenue
}

test "a section keeps its beat and its verdict when the mestre repeats the refrain" {
  (x, late) = each((0.0, 0.0), (100.0, 289.0))
  var avenue = with_encore(_ => late, x)
  for bar in 16..=150 {
    if bar == 64 { avenue.say_in(bar, "GOTO next 25") }
    avenue.expect_verdict("tamborim", bar, "in_time", 0)
    heading = avenue.heading_in(bar)
    if bar == 64 { expect heading.ends_with(" pass=2 form_bar=32") }
    if bar == 65 {
      expect heading == "parade bar=65 planned=120 pass=2 form_bar=25"
    }

    if bar == 73 { expect heading.ends_with(" pass=3 form_bar=1") }
  }
}

test "a rush carries on through a GOTO" {
  var avenue = with_encore(at => -creep(at, 38, 10, 60))
  var origins = Set<(Int, Text)>()
  for bar in 50..=150 {
    if bar == 64 { avenue.say_in(bar, "GOTO next 25") }
    avenue.expect_verdict("tamborim", bar, "rushing", 60)
    since_bar = avenue.figure("STATUS", "section tamborim ", "since_bar")
    _ = origins.add((since_bar, avenue.line("STATUS", "began tamborim ")))
  }

  expect origins.size == 1
}

test "a GOTO takes in a SECTION pattern of two bars" {
  var avenue = staged(no_part)
  avenue.song.calls[41] = 8
  expect [40, 41, 42].map(bar => avenue.song.marks("tamborim", bar))
    == ["x.x.x...", "x.x.x...", "x..x..x."]
  avenue.play_all(100, _ => 0.0)
  for bar in 16..=100 {
    if bar == 40 { avenue.say_in(bar, "GOTO next 8") }
    avenue.expect_verdict("tamborim", bar, "in_time", 0)
  }

  expect avenue.line("COUNTS", "stray") == "stray 0"
}

test "a GOTO moves the rests, and not a BREAK" {
  var avenue =
    staged("{refrain}\nSECTION chocalho xxxxxxxx\nPART chocalho 25 32 rest\nBREAK tamborim 29 30")
  avenue.song.calls[17] = 25
  avenue.play_all(56, _ => 0.0)
  for bar in 1..=56 {
    if bar == 16 { avenue.say_in(bar, "GOTO next 25") }
    expect (avenue.state_in("chocalho", bar) == "on_break") == (bar is 17..=24 | 49..=56)
    expect (avenue.state("tamborim") == "on_break") == (bar is 29 | 30)
    if bar == 48 { expect avenue.state("chocalho") == "in_time" }
  }
}

test "a section that's bars behind, or ahead, reaches a GOTO by its own beat" {
  (x, late, sent_at) = each((900.0, 2600.0, 40.5), (100.0, 289.0, 40.1), (0.0, -50.0, 40.99))
  var avenue = staged("{refrain}\nPART tamborim 11 12 rest")
  avenue.song.calls[41] = each(8, 11, 20)
  avenue.play("lead", 1, 70, _ => 0.0)
  avenue.stand("tamborim", x)
  avenue.play("tamborim", 1, 70, _ => late)
  avenue.advance_to(sent_at)
  avenue.say("GOTO next {avenue.song.calls[41]}")
  for bar in 41..=66 {
    is_resting = avenue.song.marks("tamborim", bar - nearest(late / 1000.0)) == "rest"
    expect (bar, avenue.state_in("tamborim", bar))
      == (bar, if is_resting { "on_break" } else { "in_time" })
  }
}

test "a GOTO outlasts a change of score, and a new section follows it" {
  var avenue = staged("{refrain}\nSECTION agogo x.xx.x..|x.x..x..\nPART agogo 9 10 rest")
  avenue.song.calls[21] = 4
  avenue.play_all(70, _ => 0.0)
  avenue.say_in(20, "GOTO next 4")
  avenue.say_in(30, "REMOVE agogo\nSECTION agogo x.xx.x..|x.x..x..\nPART agogo 9 10 rest")
  avenue.say_in(
    31,
    each("SECTION tamborim x..x..x.|x.x.x...", "UNPART *\n{refrain}\nPART agogo 9 10 rest"),
  )
  for bar in 48..=70 {
    expect avenue.state_in("agogo", bar) == if bar is 58 | 59 { "on_break" } else { "in_time" }
    avenue.expect_verdict("tamborim", bar, "in_time", 0)
  }
}

test "a FORM that ends a GOTO finds afresh just the sections that it changes" {
  (gotos, state) = each(([7][..], "in_time"), ([8][..], "finding"), ([8, 1][..], "in_time"))
  var avenue = staged(no_part)
  for at, form_bar in gotos { avenue.song.calls[21 + 10 * at] = form_bar }

  avenue.play_all(45, _ => 0.0)
  for at, form_bar in gotos { avenue.say_in(20 + 10 * at, "GOTO next {form_bar}") }

  avenue.say_in(44, each("FORM 40", "FORM none"))
  expect avenue.states() == ["in_time", state]
}

test "a rest that a section has begun ahead of the parade stays excused if a GOTO takes it away" {
  var avenue = staged("{no_part}\nPART tamborim 21 28 rest")
  avenue.play("lead", 1, 40, _ => 0.0)
  avenue.play("tamborim", 1, 20, _ => -50.0)
  avenue.advance_to(20.98)
  expect avenue.state("tamborim") == "on_break"
  avenue.say("GOTO next 1")
  expect [25, 33, 34].map(bar => avenue.state_in("tamborim", bar)) == ["finding", "finding", "lost"]
}

// ## Any route through the song

test "no GOTO gets a section blamed, clears a rush that goes on or moves the count" (
  own: (Voice, Voice),
  lead_parts: [(Voice, Span); 2],
  parts: [(Voice, Span); 3],
  calls: [(Bars, Share); 4],
  is_swung: Bool,
  is_rushing: Bool,
) {
  set_time_limit(120s)
  var written = ""
  form =
    max(write_parts(edit written, "tamborim", parts), write_parts(edit written, "lead", lead_parts))
  var avenue =
    staged("SECTION lead {voices[own.0]}\nSECTION tamborim {voices[own.1]}\nFORM {form}{written}")
  var called_in = 47
  for (wait, share) in calls {
    called_in += 1 + wait
    avenue.song.calls[called_in] = 1 + share % form
  }

  rush = if is_rushing { 56 } else { 0 }
  last = called_in + 12
  avenue.play("lead", 1, last + 1, at => if is_swung { swung(at) } else { 0.0 })
  avenue.stand("tamborim", 100.0)
  avenue.play("tamborim", 1, last + 1, at => {
    289.0 + (if is_swung { swung(at) } else { 0.0 }) - F64(rush) * ramp(at, 28.0, 42.0)
  })

  var onsets = Set<Int>()
  for bar in 47..=last {
    if avenue.song.calls.get(bar + 1) is some(form_bar) {
      avenue.say_in(bar, "GOTO next {form_bar}")
    }

    form_bar = avenue.song.form_bar(bar)
    pass = max(1 + nearest((F64(bar - form_bar) / F64(form) + 0.5).floor()), 1)
    expect avenue.heading_in(bar) == "parade bar={bar} planned=120 pass={pass} form_bar={form_bar}"
    expect avenue.states() == ["in_time", if is_rushing { "rushing" } else { "in_time" }]
    expect (avenue.ahead("tamborim") - rush).abs() <= if is_rushing { 10 } else { 3 }
    if is_rushing {
      _ = onsets.add(avenue.figure("STATUS", "section tamborim ", "since_bar"))
    }
  }

  expect onsets.size <= 1
}

test "whatever GOTOs are sent, a silent section is lost just when it has been due for 12 bars" (
  calls: [(Bars, Bars?, Bars); 10],
) {
  var avenue =
    staged("SECTION lead x\nSECTION caixa xxxx\nFORM 30\nPART caixa 3 5 rest\nBREAK caixa 40 41")
  var bar = 1, last_excused = 0
  for (wait, back, half) in calls {
    named = max(bar + 1 - (back else 0), 1)
    avenue.say_in(bar, "GOTO {named} {1 + 2 * half}")
    avenue.song.calls[bar + 1] = (2 * half + bar + 1 - named) % 30 + 1
    for step in 0..=2 * wait {
      if step > 0 { bar += 1 }
      is_excused = avenue.song.marks("caixa", bar) == "rest" or bar is 40 | 41
      if is_excused { last_excused = bar }
      due = if bar - last_excused > 12 { "lost" } else { "finding" }
      expect avenue.state_in("caixa", bar) == if is_excused { "on_break" } else { due }
    }
  }
}

// ## What ends a GOTO

test "after a START, the sections play and rest as if there had been no GOTO" {
  var avenue = staged("{no_part}\nSECTION chocalho xxxxxxxx\nPART chocalho 25 32 rest")
  avenue.say("GOTO 1 8\nSTART {band.start} 120")
  avenue.play_all(32, _ => 0.0)
  for bar in 16..=32 {
    avenue.expect_verdict("tamborim", bar, "in_time", 0)
    expect avenue.state("chocalho") == if bar < 25 { "in_time" } else { "on_break" }
  }
}

// ## Sending a GOTO again

// The drummers cut to the song's bar 17 in bar 41, and then speed up.
fn check_quickened_cut(bar: Int, again: Str) {
  pace = Pace { to: 128.0, first: 42.0, last: 46.0 }
  var avenue = staged("{no_part}\nPART lead 1 16 x.x.x.x.", pace)
  avenue.song.calls[41] = 17
  avenue.play_all(99, _ => 0.0)
  avenue.say_in(41, "GOTO 41 17")
  avenue.say_in(42, "TEMPO 128")
  avenue.say_in(bar, again)
  avenue.expect_from(max(bar, 50), [("tamborim", 0)])
  expect avenue.heading() == "parade bar=98 planned=128 pass=4 form_bar=10"
}

test "a GOTO that's sent again doesn't move the count" { check_quickened_cut(50, "GOTO 41 17") }

test "a GOTO that's sent again doesn't hide a rush" {
  var avenue = staged(refrain)
  avenue.song.calls[41] = 18
  avenue.play("lead", 1, 99, _ => 0.0)
  avenue.play("tamborim", 1, 99, at => -100.0 * ramp(at, 42.0, 47.0))
  for bar in [41, 47] { avenue.say_in(bar, "GOTO 41 18") }

  for bar in 54..=98 {
    avenue.expect_verdict("tamborim", bar, "rushing", 100)
    expect avenue.figure("STATUS", "section tamborim ", "since_bar") == 44
  }
}

test "a GOTO that says the same again doesn't move the count, whenever it comes and of whichever bar" {
  (bar, named) = (each(42..=60), each(39..=43))
  check_quickened_cut(bar, "GOTO {named} {named - 24}")
}

test "a GOTO is the same if it's sent as `next`, and is accepted though the count has been put back" {
  var avenue = staged("SECTION lead ......xx\nFORM 32")
  avenue.play("lead", 1, 10, _ => 400.0)
  avenue.advance_to(6.05)
  avenue.say("GOTO next 1")
  avenue.advance_to(6.3)
  expect avenue.bar() == 5
  avenue.say("GOTO 7 1")
  expect avenue.parade.route.gotos.map(goto => (goto.bar, goto.from)) == [(7, 7)]
}
