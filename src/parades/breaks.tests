// Planned breaks: what's played in them, canceling them, and coming back from them.
import ../avenue { by_truck, planned }
import ../band { ramp }
import ../draws { Bars, Rhythm, Share, repeating }

// ## Playing in a break

test "a strike that arrives late doesn't get a search to read what was played in a break" {
  var avenue = by_truck(20)
  avenue.say("BREAK caixa 4 6")
  avenue.play("caixa", 1, 2, _ => 58.0)
  avenue.play("caixa", 4, 6, _ => 58.0)
  avenue.advance_to(7.0)
  avenue.play("caixa", 3, 3, _ => 58.0)
  expect avenue.state_in("caixa", 7) == "finding"
}

test "a section that hears the lead three bars late takes its break three bars late" {
  var avenue = by_truck(70, band.tamborim)
  avenue.say("DELAY back 2942\nBREAK caixa 21 40")
  avenue.play("caixa", 1, 20, _ => 3000.0)
  for (bar, state) in [
    (23, "in_time"),
    (24, "on_break"),
    (43, "on_break"),
    (44, "finding"),
    (55, "finding"),
    (56, "lost"),
  ] {
    expect avenue.state_in("caixa", bar) == state
  }
}

type Length = Int where 1 <= it <= 20

test "whatever is played in a break is counted as that, and does the section no harm" (
  length: Length,
  strikes: [Share; 40],
  is_even: Bool,
) {
  var avenue = by_truck(40 + length, if is_even { band.caixa } else { band.tamborim })
  avenue.say("BREAK caixa 21 {20 + length}")
  avenue.play("caixa", 1, 20, _ => 58.0)
  avenue.play("caixa", 21 + length, 40 + length, _ => 58.0)

  // These stop half a step short of the next downbeat, which may be played that early.
  offsets = Set.of(strikes.map(share => (1000 * length - 63) * share / 1000))
  for offset in offsets { avenue.misplay("caixa", "x", 21, 21, _ => F64(58 + offset)) }

  avenue.expect_verdict("caixa", 40 + length, "in_time", 0)
  expect avenue.line("COUNTS", "in_break") == "in_break {offsets.size}"
  expect not avenue.was_blamed("caixa")
}

// ## Canceled breaks

test "a section that's called back has as long to be found as after a break that ended then" {
  (named, called) = each(("caixa", ["caixa"][..]), ("*", ["caixa", "surdo"][..]))
  var avenue = by_truck(if named == "*" { 20 } else { 60 })
  avenue.play("caixa", 1, 20, _ => 58.0)
  avenue.say("BREAK {named} 21 60")
  expect avenue.state_in("caixa", 45) == "on_break"

  avenue.say("UNBREAK {named}")
  for (position, state) in [(45.5, "finding"), (57.5, "finding"), (58.5, "lost")] {
    avenue.advance_to(position)
    for name in called { expect avenue.state(name) == state }
  }
}

test "canceling a later break doesn't undo one that has ended, and excuses nothing" {
  var avenue = by_truck(100)
  avenue.play("caixa", 1, 20, _ => 58.0)
  avenue.play("caixa", 37, 79, _ => 58.0)
  avenue.say("BREAK caixa 21 36\nBREAK caixa 80 84")
  avenue.say_in(39, "UNBREAK caixa")
  expect avenue.state("caixa") == "finding"
  expect not avenue.ask("PLAN").any(line => line.starts_with("BREAK"))
  expect avenue.state_in("caixa", 79) == "in_time"
  expect avenue.state_in("caixa", 84) == "finding"
  expect avenue.state_in("caixa", 96) == "lost"
}

test "what was played before a section was called back stays ignored, however late it arrives" {
  var avenue = by_truck(60)
  avenue.play("caixa", 1, 43, _ => 58.0)
  avenue.say("BREAK caixa 21 60")
  avenue.say_in(45, "UNBREAK caixa")
  avenue.play("caixa", 44, 60, _ => 58.0)
  expect avenue.state_in("caixa", 48) == "finding"
  expect avenue.line("COUNTS", "in_break") == "in_break {8 * 24 + 4}"
  expect avenue.state_in("caixa", 53) == "in_time"
}

type Order =
  | wait(Bars)
  | plan(to_all: Bool, after: Bars, length: Bars)
  | unbreak(to_all: Bool)
  | lead(is_caixa: Bool)
  | restart

test "whatever is sent, a silent section is lost just when it has been due for 12 bars" (
  orders: [Order; 12],
) {
  var avenue = by_truck(0), bar = 1, planned = Set<Int>(), last_excused = 0
  avenue.advance_to_middle(1)
  for order in orders {
    var waited = 0
    match order {
      :wait(bars) => waited = bars
      :plan(to_all, after, length) => {
        avenue.say(
          "BREAK {if to_all { "*" } else { "caixa" }} {bar + after} {bar + after + length}"
        )
        for each in bar + after..=bar + after + length { _ = planned.add(each) }
      }
      :unbreak(to_all) => {
        avenue.say(if to_all { "UNBREAK *" } else { "UNBREAK caixa" })
        planned.clear()
      }
      :lead(is_caixa) => avenue.say(if is_caixa { "LEAD caixa" } else { "LEAD surdo" })
      :restart => {
        avenue.say("START {avenue.now - 500} 120")
        bar = 1
        last_excused = 0
      }
    }

    for step in 0..=waited {
      if step > 0 {
        avenue.now += 1000
        bar += 1
      }

      if planned.has(bar) { last_excused = bar }
      due = if bar - last_excused > 12 { "lost" } else { "finding" }
      expect avenue.state("caixa") == if planned.has(bar) { "on_break" } else { due }
    }
  }
}

// ## Coming back from a short break

test "an even pattern isn't blamed when the whole parade comes back from a short break a little late" {
  var avenue = by_truck(0)
  avenue.say("BREAK * 21 22")
  avenue.play_both(1, 20, _ => 0.0)
  avenue.play_both(23, 50, _ => 100.0)
  avenue.expect_verdict("caixa", 50, "in_time", 0)
  expect not avenue.was_blamed("caixa")
}

test "a section that's pulled back in time during a short break stops rushing" {
  var avenue = by_truck(60)
  avenue.say("BREAK caixa 31 32")
  avenue.play("caixa", 1, 30, at => 58.0 - 100.0 * ramp(at, 12.0, 24.0))
  avenue.play("caixa", 33, 60, _ => 58.0)
  avenue.expect_verdict("caixa", 30, "rushing", 100)
  avenue.expect_verdict("caixa", 60, "in_time", 0)
}

type Shift = Int where -400 <= it <= 400
type Drift = Int where -100 <= it <= 100

test "after a short break, a section is read where it comes back, however the parade does" (
  rhythm: Rhythm,
  is_two_bars: Bool,
  shift: Shift,
  ahead: Drift,
  is_corrected: Bool,
) {
  set_time_limit(120s)

  // A section that had drifted by a whole step plays the same strikes whether it's corrected or
  // not.
  if (ahead.abs() - repeating[rhythm].1).abs() <= 3 { return }
  back = if is_two_bars { 33 } else { 32 }
  var avenue = by_truck(30, repeating[rhythm].0)
  avenue.say("BREAK * 31 {back - 1}")
  avenue.play("caixa", 1, 30, at => 58.0 - F64(ahead) * ramp(at, 12.0, 24.0))
  avenue.play("surdo", back, 55, _ => F64(shift))

  // A drift is only carried on at the old beat. Anywhere else, it could be any number of steps.
  then_ahead = if is_corrected or shift != 0 { 0 } else { ahead }
  avenue.play("caixa", back, 55, _ => F64(58 + shift - then_ahead))
  avenue.advance_to_middle(54)

  // One that has stayed within 20 ms of a repeat is measured from there.
  past_repeat = then_ahead - then_ahead.sign() * repeating[rhythm].1
  shown = if past_repeat.abs() <= 20 { past_repeat } else { then_ahead }
  expect (avenue.ahead("caixa") - shown).abs() <= 3
  if ahead.abs() <= 20 { expect not avenue.was_blamed("caixa") }
}
