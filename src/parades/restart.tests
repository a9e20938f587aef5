// Setting a parade up again on a fresh server, from its PLAN.
import ../avenue { Avenue, by_truck, planned, staged }
import ../band
import ../draws { Bars, Beats, Share }
import ../grid { nearest }
import ../song { refrain }

// A server that has just been restarted, and sent this one's PLAN.
fn Avenue.restarted(self) -> Avenue { planned(@ask("PLAN").join("\n"), @now) }

test "the plan keeps the count of bars after a TEMPO, so a break is still a break" {
  var avenue = by_truck(0)
  avenue.say("BREAK caixa 600 620")
  avenue.say_in(601, "TEMPO 140")
  expect avenue.restarted().state("caixa") == "on_break"
}

type Push = Int where -30 <= it <= 30

test "whatever was played and called, a server that's sent the plan is at the same bar" (
  push: Push,
  calls: [(Bars, Beats?); 5],
) {
  var avenue = by_truck(0)
  avenue.play_both(1, 40, at => -F64(push) * (at - 1.0))
  var position = 1.0
  for (bars, tempo) in calls {
    position += F64(bars) + 0.3
    avenue.advance_to(position)
    if tempo is some(beats) { avenue.say("TEMPO {beats}") }
    again = avenue.restarted()
    expect again.ask("PLAN") == avenue.ask("PLAN")
    (some(run), some(rerun)) = (avenue.parade.run, again.parade.run) else panic("they've started")
    expect (rerun.pulse.position_at(avenue.now) - run.pulse.position_at(avenue.now)).abs() < 0.001
  }
}

test "a server that's sent the plan has the same form" {
  var avenue = staged("{refrain}\nPART * 3 4 rest\nBREAK tamborim 5 6")
  avenue.advance_to_middle(35)
  again = avenue.restarted()
  expect again.ask("PLAN") == avenue.ask("PLAN") and again.states() == ["on_break", "on_break"]
}

// ## With a GOTO

fn Avenue.gotos(self) -> List<Text> { @ask("PLAN").filter(line => line.starts_with("GOTO ")) }

test "the plan has the GOTO, until a START or a form of another length" {
  var avenue = staged(refrain)
  avenue.song.calls[65] = 25
  avenue.play_all(150, _ => 0.0)
  avenue.say_in(64, "GOTO next 25")
  avenue.advance_to_middle(80)
  expect avenue.ask("PLAN").last_items(2) == ["START {band.start} 120", "GOTO 65 25"]

  var again = avenue.restarted()
  if each(false, true) { avenue.say("FORM 32") }
  again.advance_to_middle(82)
  expect avenue.heading_in(82) == "parade bar=82 planned=120 pass=3 form_bar=10"
  expect again.heading() == avenue.heading_in(82) and avenue.gotos() == ["GOTO 65 25"]

  (command, heading) = each(
    ("FORM 40", "bar=82 planned=120 pass=3 form_bar=2"),
    ("START now 120", "bar=1 planned=120 pass=1 form_bar=1"),
    ("FORM none\nFORM 32", "bar=82 planned=120 pass=3 form_bar=18"),
  )
  avenue.say(command)
  expect avenue.heading() == "parade {heading}" and avenue.gotos() == []
}

test "the plan is still accepted when the count has been put back since a GOTO" {
  var avenue = staged("SECTION lead ......xx\nFORM 32")
  avenue.play("lead", 1, 10, _ => 400.0)
  avenue.advance_to(6.05)
  avenue.say("GOTO next 1")
  expect avenue.gotos() == ["GOTO 7 1"]

  avenue.advance_to(6.3)
  expect avenue.bar() == 5
  expect avenue.gotos() == ["GOTO 6 32"]
  var again = avenue.restarted()
  again.advance_to_middle(8)
  expect again.heading() == avenue.heading_in(8)
}

type Call = goto(back: Bars?, form_bar: Bars) | tempo(Beats) | length(Bars) | silence

test "whatever was called, a server that's sent the plan comes to the same bar of the song" (
  push: Push,
  calls: [(Share, Call); 6],
) {
  var avenue = by_truck(0), position = 1.0
  avenue.say("FORM 15")
  avenue.play_both(1, 40, at => -F64(push) * (at - 1.0))
  for (wait, call) in calls {
    position += F64(wait) / 125.0
    avenue.advance_to(position)
    next = avenue.bar() + 1
    match call {
      :goto(back, form_bar) => avenue.say("GOTO {max(next - (back else 0), 1)} {1 + form_bar}")
      :tempo(beats) => avenue.say("TEMPO {beats}")
      :length(more) => avenue.say("FORM {15 + more % 2}")
      :silence => avenue.coming.clear()
    }

    // Both are asked in the middle of a later bar, with nothing more played.
    var again = avenue.restarted(), left = copy avenue
    expect again.ask("PLAN") == avenue.ask("PLAN")
    (some(run), some(rerun)) = (left.parade.run, again.parade.run) else panic("they've started")
    left.now = nearest(run.pulse.time_at(F64(next) + 1.5))
    again.now = nearest(rerun.pulse.time_at(F64(next) + 1.5))
    expect again.heading() == left.heading()
  }
}
