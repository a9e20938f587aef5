// Rests in the song's form.
import ../avenue { staged }
import ../draws { Bars }
import ../score { Misfit }
import ../song { refrain }

const with_chocalho =
  "{refrain}\nSECTION chocalho xxxxxxxx\nPART chocalho 1 16 rest\nBREAK tamborim 49 56"

test "a rest is a planned break in every pass, which UNBREAK leaves alone" {
  var avenue = staged(with_chocalho)
  avenue.play_all(70, _ => 0.0)
  for bar in List.filled_by(70, at => 1 + at) + List.filled_by(16, at => 4801 + at) {
    state = avenue.state_in("chocalho", bar)
    if bar == 40 { avenue.say("UNBREAK chocalho") }
    expect state != "lost" and (state == "on_break") == ((bar - 1) % 32 < 16)
    if bar is 32 | 64 { expect state == "in_time" }
  }
}

test "a rest that's taken out of the plan stays excused as far as it had gone" {
  var avenue = staged(with_chocalho)
  avenue.play("lead", 1, 62, _ => 0.0)
  avenue.play("tamborim", 1, 62, _ => 0.0)
  avenue.play("chocalho", 1, 32, _ => 0.0)
  expect avenue.state_in("chocalho", 45) == "on_break"
  avenue.say(each("UNPART chocalho", "FORM none", "PART chocalho 1 16 x.", "FORM 100"))
  for bar in 46..=57 { expect avenue.state_in("chocalho", bar) == "finding" }

  for bar in 58..=62 { expect avenue.state_in("chocalho", bar) == "lost" }
}

type Revision =
  | waits(Bars)
  | form(Bars)
  | rests(first: Bars, more: Bars)
  | unpart
  | unbreak
  | resend

test "whatever is sent, a silent section is never lost within 12 bars of a rest" (
  revisions: [Revision; 12],
) {
  var avenue = staged("SECTION lead x\nSECTION caixa xxxx\nFORM 40"), bar = 1, last_rest = -99
  for revision in revisions {
    command = match revision {
      :waits(_) | :unbreak => "UNBREAK *"
      :form(more) => "FORM {29 + more}"
      :rests(first, more) => "PART caixa {1 + first} {1 + first + more} rest"
      :unpart => "UNPART *"
      :resend => "SECTION caixa xxxx"
    }

    avenue.say(command) catch Misfit(:overlap) { continue }
    for step in 0..=(if revision is :waits(bars) { 2 * bars } else { 0 }) {
      if step > 0 { bar += 1 }
      state = avenue.state_in("caixa", bar)
      expect (state == "on_break") == (avenue.song.marks("caixa", bar) == "rest")
      if state == "on_break" { last_rest = bar }
      if bar <= last_rest + 12 { expect state != "lost" }
    }
  }
}

test "a BREAK overrides a part" {
  var avenue = staged(with_chocalho)
  avenue.play_all(88, _ => 0.0)
  for bar in 49..=56 { expect avenue.state_in("tamborim", bar) == "on_break" }

  for bar in 81..=88 { expect avenue.state_in("tamborim", bar) == "in_time" }
}

test "after a long rest, a section has a verdict in its eighth bar, or its tenth at first" {
  var avenue = staged(with_chocalho)
  avenue.play_all(64, _ => 0.0)
  for bar in 17..=64 {
    is_judged = avenue.state_in("chocalho", bar) == "in_time"
    expect (bar, is_judged) == (bar, 26 <= bar <= 32 or bar >= 56)
  }
}

test "whatever is played in a rest does the section no harm" {
  length = each(1, 2, 3, 8)
  var avenue = staged("{refrain}\nPART tamborim 3 {2 + length} rest")
  avenue.play_all(96, _ => 0.0)
  solo = each("xxxxxxxx", "xxxxx", "x..x..x.|x.x.x...")
  for pass in 0..3 {
    avenue.misplay("tamborim", solo, 32 * pass + 3, 32 * pass + 2 + length, _ => 0.0)
  }

  avenue.advance_unblamed_to(96.0)
  avenue.expect_verdict("tamborim", 96, "in_time", 0)
}
