// A change of tempo.
import ../avenue { Manner, Pace, by_truck, staged, travel }
import ../band { Drummer, ramp }
import ../draws { Bars, Beats, Near, Rhythm, repeating }
import ../grid { nearest }
import ../parade { Name }
import ../song { refrain }

// ## A leap to a new tempo

// From 120, at the downbeat of a bar.
fn leap(bar: Int, tempo: Int) -> Pace { Pace { to: F64(tempo), first: F64(bar), last: F64(bar) } }

test "a parade that leaps to the director's new tempo is found there" {
  var avenue = by_truck(0, band.tamborim, pace: leap(21, 136))
  avenue.play_both(1, 60, _ => 0.0)
  avenue.say_in(20, "TEMPO 136")
  expect avenue.state_in("caixa", 54) == "in_time" and not avenue.was_blamed("caixa")
}

test "a parade that had rushed is found when it comes back from a break at the director's tempo" {
  var avenue = by_truck(0, band.tamborim)
  avenue.say("BREAK * 61 64")
  for (first, last) in [(1, 60), (65, 100)] {
    avenue.play_both(first, last, at => -(min(at, 61.0) - 1.0).powi(2))
  }

  expect avenue.state_in("caixa", 90) == "in_time" and not avenue.was_blamed("caixa")
}

test "what's played in a break doesn't undo a TEMPO" {
  var avenue = by_truck(22)
  avenue.say("BREAK * 21 60")
  avenue.say_in(21, "TEMPO 60")
  expect avenue.state_in("caixa", 80) == "on_break"
}

test "a parade that takes up any new tempo, soon after it's called, is found at its true bar" (
  tempo: Beats,
  notice: Bars,
  pause: Bars,
  rhythm: Rhythm,
) {
  set_time_limit(120s)

  // This is README's limit: so many strikes at about half the tempo land on the old beat that it
  // isn't given up, unless a break ends it.
  if tempo < 75 and pause < 4 { return }
  back = 31 + pause
  var avenue = by_truck(0, repeating[rhythm].0, pace: leap(back, tempo))
  if pause > 0 { avenue.say("BREAK * 31 {back - 1}") }
  for (first, last) in [(1, 30), (back, back + 30)] { avenue.play_both(first, last, _ => 0.0) }

  avenue.call_tempo_in(30 - notice)
  avenue.advance_to_middle(back + 29)
  expect avenue.bar() == back + 29
  expect avenue.state("surdo") == "in_time" and avenue.state("caixa") == "in_time"
  expect not avenue.seen["caixa"].has("lost")
}

test "a parade that leaps to a new tempo is found there, whatever part it has reached" {
  bar = each(40, 46, 50, 62)
  var avenue = staged("{refrain}\nPART lead 21 28 x.x.x.x.", leap(bar, 140))
  avenue.play_all(100, _ => 0.0)
  avenue.call_tempo_in(bar - 1)
  avenue.advance_to_middle(99)
  expect avenue.states() == ["in_time", "in_time"]
  expect avenue.bar() == 99
}

// ## Swing through a change of tempo

const shuffle = Manner { swing: [1.0 / 3.0] }

test "a steady offset is in time through a change of tempo, and a rush after it isn't" {
  (from, to, manner, late, rush) = each(
    (140.0, 80.0, shuffle, 0.0, 0.0),
    (90.0, 150.0, shuffle, 0.0, 0.0),
    (140.0, 80.0, Manner {}, 71.0, 0.0),
    (140.0, 80.0, shuffle, 0.0, 150.0),
  )
  var avenue = staged("SECTION surdo x...x..x\nSECTION agogo .x.x", Pace { from, to })
  avenue.play_through("surdo", _ => 0.0)
  avenue.play_through("agogo", at => late - rush * ramp(at, 70.0, 80.0), manner)
  for bar in 16..=(if rush > 0.0 { 70 } else { 98 }) {
    if bar == 60 { avenue.call_tempo_in(bar) }
    expect (bar, avenue.state_in("agogo", bar)) == (bar, "in_time")
  }

  if rush > 0.0 { avenue.expect_from(88, [("agogo", nearest(rush))]) }
}

type Lean = Int where -35 <= it <= 35    // percent of a step
type Called = Int where 80 <= it <= 150  // A wider change in 30 bars is too quick to be followed.

// One of the two leans by a share of its step, or by as many milliseconds as that is at first.
data Leaning { rhythm: Text, lean: Lean, is_lead: Bool, is_share: Bool }

fn Leaning.check(self, pace: Pace, meters: Int, is_by_eye: Bool, ahead: Int) {
  (lead, own) = if @is_lead { (@rhythm[..], band.surdo) } else { (band.surdo, @rhythm[..]) }
  var avenue = staged("SECTION surdo {lead}\nSECTION agogo {own}", pace)
  steps = F64(@lean) / 100.0
  ms = Drummer { rhythm: @rhythm }.pattern().length_of(1) * steps * 120_000.0 / pace.from

  // This is README's limit: swing that puts a section right on its sound is taken to be that sound.
  swing = if @is_lead { -ms } else { ms }
  if is_by_eye and (swing - travel(0.0, F64(meters))).abs() <= 4.0 { return }
  for name, is_leaning in Map<Name, Bool>.of_pairs([("surdo", @is_lead), ("agogo", not @is_lead)]) {
    manner = Manner { swing: [if is_leaning and @is_share { steps } else { 0.0 }] }
    late = if is_leaning and not @is_share { ms } else { 0.0 }
    if name == "surdo" {
      avenue.play_through(name, _ => late, manner)
    } else {
      sound = if is_by_eye { 0.0 } else { travel(0.0, F64(meters)) }
      avenue.stand(name, F64(meters))
      avenue.play_through(name, at => late + sound - F64(ahead) * ramp(at, 78.0, 86.0), manner)
    }
  }

  for bar in 16..=78 {
    if bar == 60 { avenue.call_tempo_in(bar) }
    expect (bar, avenue.state_in("agogo", bar)) == (bar, "in_time")
  }

  // A tempo that's too near to be a new one can add 5 ms to the usual 3.
  avenue.expect_from(92, [("agogo", ahead)], slack: 8)
}

const leaners: List<Text> = [".x.x", "x.x", "x...x...", "x.xx.x.."]

type Leaner = Int where 0 <= it < 4

test "whatever the tempo does, a steady offset isn't drift, and a later drift is read in full" (
  leaning: (Leaner, Lean, Bool, Bool),
  tempos: (Called, Called),
  meters: Near,
  is_by_eye: Bool,
  is_rush: Bool,
) {
  set_time_limit(120s)
  (leaner, lean, is_lead, is_share) = leaning
  Leaning { rhythm: leaners[leaner], lean, is_lead, is_share }.check(
    Pace { from: F64(tempos.0), to: F64(tempos.1) },
    meters,
    is_by_eye,
    if is_rush { 60 } else { -60 },
  )
}

test "a steady offset isn't drift after a break that ends at a new tempo, even behind an even lead" {
  (from, to) = each((140.0, 80.0), (90.0, 150.0))
  var avenue = staged(
    "SECTION surdo {each(band.surdo, band.caixa)}\nSECTION agogo .x.x\nBREAK * 31 38",
    Pace { from, to, first: 31.0, last: 31.001 },
  )
  avenue.play_through("surdo", _ => 0.0)
  avenue.play_through("agogo", _ => 0.0, shuffle)
  avenue.advance_to(31.0)
  avenue.say("TEMPO {to}")
  avenue.expect_from(52, [("agogo", 0)])
  expect avenue.lands("agogo", "surdo") == nearest(-10_000.0 / to)
}
