// The lead's coming in, at the start or after a break, when the others may correct the count.
import ../avenue { Avenue, Manner, by_truck, planned, samba, staged, travel }
import ../band { creep, ramp }
import ../draws { Rhythm, followers, repeating }
import ../grid { nearest }

// Four sections that stand together. They're silent until they're told to play.
fn bateria(lead: Str) -> Avenue {
  var avenue = by_truck(0)
  avenue.say("SECTION surdo {lead}\nSECTION agogo x.xx.x..\nSECTION tamborim x..x..x.|x.x.x...")
  avenue.stand("caixa", 0.0)
  avenue
}

// They've played 20 bars, and have a break until bar 29.
fn in_break(lead: Str) -> Avenue {
  var avenue = bateria(lead)
  avenue.say("BREAK * 21 28")
  avenue.play_all(20, _ => 0.0)
  avenue
}

// As `expect_together`, and each section also has to hear the lead right on its own beat.
fn Avenue.expect_on_the_beat(edit self, bar: Int, late: Int) {
  @expect_together(bar, late)
  for name in followers { expect @lands(name, "surdo").abs() <= 3 }
}

test "nobody is blamed when the whole parade comes back late or early" {
  (lead, late) = each(("x...x...", 300), ("x...x...", -300), (band.caixa, 70), (band.surdo, 600))
  var avenue = in_break(lead)
  avenue.play_each(followers + ["surdo"], 29, 60, _ => F64(late))
  for bar in [48, 60] { avenue.expect_on_the_beat(bar, late) }
}

test "a drift after the count has been corrected is measured from there" {
  var avenue = in_break("x...x...")
  avenue.play_each(["caixa", "surdo", "tamborim"], 29, 80, _ => 300.0)
  avenue.play("agogo", 29, 80, at => 300.0 - creep(at, 60, 8, 80))
  avenue.advance_to(80.8)
  expect avenue.states() == ["rushing", "in_time", "in_time", "in_time"]
  expect (avenue.ahead("agogo") - 80).abs() <= 3
}

test "nobody is blamed for a START that's a little off" {
  var avenue = bateria("x...x...")
  avenue.play_each(followers + ["surdo"], 1, 40, _ => 300.0)
  for bar in [20, 40] { avenue.expect_on_the_beat(bar, 300) }
}

test "when the sections disagree about the count, the nearest place stands" {
  var avenue = in_break("x...x...")
  avenue.play_each(["agogo", "caixa", "surdo"], 29, 60, _ => 0.0)
  avenue.play("tamborim", 29, 60, _ => 500.0)
  avenue.advance_to_middle(60)
  expect avenue.states() == ["in_time", "in_time", "in_time", "dragging"]
  expect (avenue.ahead("tamborim") + 500).abs() <= 3
}

type Lateness = Int where -900 <= it <= 900
type Rests = Int where 0 <= it <= 6  // bars of break, or 0 for the start

// The lead, and the agogos 30 meters away, may play any rhythm. Only the tamborins' is fixed.
fn check_entry(lead: Str, agogo: Str, pause: Int, late: Int, manner: Manner) {
  var avenue = bateria(lead)
  avenue.say("REMOVE back\nSECTION agogo {agogo}")
  first = if pause == 0 { 1 } else { 17 + pause }
  if pause > 0 { avenue.say("BREAK * 17 {first - 1}") }
  for at, name in avenue.song.sheets.keys() {
    own = Manner { ..manner, seed: 4 * manner.seed + at }
    x = if name == "agogo" { 30.0 } else { 0.0 }
    avenue.stand(name, x)
    if pause > 0 { avenue.play(name, 1, 16, _ => travel(0.0, x), own) }
    avenue.play(name, first, first + 30, _ => travel(0.0, x) + F64(late), own)
  }

  for bar in [first + 20, first + 30] { avenue.expect_together(bar, late) }
}

test "sections that come in together aren't blamed, and their bars are counted as they count them" (
  rhythms: (Rhythm, Rhythm),
  pause: Rests,
  late: Lateness,
  is_human: Bool,
  seed: u8,
) {
  set_time_limit(120s)
  manner = if is_human { Manner { ..samba, jitter: 3.0, seed: Int(seed) } } else { Manner {} }
  check_entry(repeating[rhythms.0].0, repeating[rhythms.1].0, pause, late, manner)
}

test "after a short break, nobody is blamed for a beat that only half fits" {
  (lead, agogo, pause, late) = each(
    ("x.x.x.x.", "x...x...", 1, 56),
    (band.caixa, "xxxxxxx.", 2, 125),
    ("xxxxxxx.", band.surdo, 2, 125),
    (band.tamborim, "x...x...", 1, 615),
  )
  check_entry(lead, agogo, pause, late, Manner {})
}

test "a far section that's halfway between two of its places votes from the one that it was put at" {
  var avenue = bateria("x...x...")
  avenue.say("REMOVE back")
  for (name, x) in [("surdo", 0.0), ("caixa", 28.0), ("agogo", 224.0), ("tamborim", 170.0)] {
    avenue.stand(name, x)
    avenue.play(name, 1, 30, _ => travel(0.0, x) - 503.0)
  }

  avenue.advance_unblamed_to(30.0)
  expect avenue.states().all(state => state == "in_time")
}

test "if most of those that could tell come in wrong by the same amount, they're believed" {
  var avenue = in_break("x...x...")
  avenue.say("SECTION cuica x..x.x..\nBREAK cuica 21 28")
  avenue.play("cuica", 1, 20, _ => 0.0)
  avenue.play_each(["caixa", "cuica", "surdo"], 29, 50, _ => 0.0)
  avenue.play_each(["agogo", "tamborim"], 29, 50, _ => 500.0)
  avenue.advance_to_middle(50)
  expect avenue.states().count(state => state != "in_time") == 1
  expect avenue.ahead("cuica").abs() == 500
}

test "a section that comes in after the lead doesn't move the count" {
  var avenue = in_break("x...x...")
  back = each(35, 60)
  avenue.say("REMOVE agogo\nBREAK tamborim 21 {back - 1}")
  avenue.play_each(["caixa", "surdo"], 29, 80, _ => 0.0)
  avenue.play("tamborim", back, 80, _ => 500.0)
  avenue.advance_to(80.25)
  expect avenue.states() == ["in_time", "in_time", "dragging"]
  expect avenue.bar() == 80
}

test "a section that played on through the lead's break isn't outvoted by one that comes in wrong" {
  var avenue = bateria("x...x...")
  avenue.say("BREAK surdo 21 28\nBREAK tamborim 21 28")
  avenue.play_each(["agogo", "caixa", "surdo"], 1, 50, _ => 0.0)
  avenue.play("tamborim", 1, 50, at => if at < 29.0 { 0.0 } else { 500.0 })
  avenue.advance_to_middle(50)
  expect avenue.states() == ["in_time", "in_time", "in_time", "dragging"]
}

test "a section that was dragging through the lead's break isn't believed when the lead is back" {
  var avenue = bateria("x...x...")
  avenue.say("REMOVE agogo\nBREAK surdo 61 68")
  avenue.play_each(["caixa", "surdo"], 1, 90, _ => 0.0)
  avenue.play("tamborim", 1, 90, at => 500.0 * ramp(at, 15.0, 55.0))
  avenue.advance_to_middle(90)
  expect avenue.states() == ["in_time", "in_time", "dragging"]
}

test "a section that never comes back doesn't hold up the count for long" {
  var avenue = in_break("x...x...")
  avenue.say("SECTION agogo {each("x.xx.x..", "x...|.x..|..x.|...x")}")
  avenue.play_each(["caixa", "surdo", "tamborim"], 29, 50, _ => 300.0)
  avenue.advance_to_middle(48)
  expect not avenue.seen["tamborim"].any(state => state is "rushing" | "dragging")
  expect avenue.states() == ["lost", "in_time", "in_time", "in_time"]
}

test "each break has its own count, even if the next comes before the last is decided" {
  var avenue = in_break("x...x...")
  avenue.say("SECTION cuica x..x.x..\nBREAK cuica 1 28\nBREAK * 36 43")
  avenue.play_each(followers + ["surdo"], 29, 35, _ => 400.0)
  avenue.play_each(followers + ["surdo", "cuica"], 44, 70, _ => 1200.0)
  avenue.expect_on_the_beat(64, 1200)
}

test "the director may name a new lead, or change its pattern, while the count is undecided" {
  var avenue = in_break("x...x...")
  avenue.say("SECTION cuica x..x.x..\nBREAK cuica 1 28")
  avenue.play_each(followers + ["surdo"], 29, 70, _ => 300.0)
  avenue.advance_unblamed_to(F64(each(30, 33, 36)))
  avenue.say("REMOVE cuica\n{each("LEAD agogo", "LEAD caixa", "SECTION surdo x...x...")}")
  avenue.advance_unblamed_to(70.8)
  expect avenue.states().all(state => state == "in_time")
  expect avenue.bar() == 70
}

test "when the count is corrected, each strike is still taken once" {
  var avenue = in_break("x...x...")
  avenue.play_each(followers + ["surdo"], 29, 50, _ => 300.0)
  strikes = copy avenue.coming
  avenue.expect_on_the_beat(50, 300)
  avenue.advance_to(52.0)
  expect avenue.parade.tallies.keys().sorted_by(fate => fate.name) == [:matched, :searched]
  for strike in strikes { expect avenue.parade.hear(strike, avenue.now) == :repeated }
}

// ## In a form

// Everyone plays until bar `last`, and is `late` milliseconds later in each pass than in the one
// before. Expects nobody to be blamed, and the song to be where they have it in bar `check`.
fn Avenue.check_passes(edit self, last: Int, check: Int, first_late: Int, late: Int) {
  form = @song.form else panic("it has no form")
  @play_all(last, at => F64(first_late + late * ((nearest(at.floor()) - 1) / form)))
  for bar in 1..=last {
    (passes, form_bar) = ((bar - 1) / form, (bar - 1) % form + 1)
    @advance_unblamed_to(F64(bar) + 0.5 + F64(first_late + late * passes) / 1000.0)
    if bar != check { continue }
    @expect_together(bar, first_late + late * passes)
    expect @heading() == "parade bar={bar} planned=120 pass={passes + 1} form_bar={form_bar}"
  }
}

test "the sections vote on the count after every rest, and the form follows it" {
  var avenue = staged("""
    SECTION lead x...x...
    SECTION tamborim x..x..x.|x.x.x...
    SECTION agogo x.xx.x..
    FORM 32
    PART tamborim 17 28 xxxxxxxx
    PART * 29 32 rest
    """)
  avenue.check_passes(200, 88, 0, 300)
}

test "a section whose changes show where it is has a vote, though its pattern has none" {
  var avenue = staged("""
    SECTION lead x...x...
    SECTION caixa xxxxxxxx
    FORM 32
    PART caixa 2 3 x..x..x.
    PART * 29 32 rest
    """)
  avenue.check_passes(100, 88, 0, each(300, 600, -300))
}

test "a section has a vote if its only change came just before the bars that it was found in" {
  var avenue = staged("""
    SECTION lead x...x...
    SECTION agogo x.xx.x..|x.x..x..
    SECTION cuica x...x..x
    FORM 13
    PART agogo 2 13 x..xx..x
    """)
  avenue.check_passes(30, 30, -551, 0)
}

test "a lead that's found just as it reaches a change is counted by the pattern before" {
  var avenue = staged("""
    SECTION lead x..x..x.|x.x.x...
    SECTION agogo x.xx.x..
    FORM 5
    PART lead 2 5 x.x.x.x.
    """)
  avenue.check_passes(30, 30, 25 * each(-24..=24), 0)
}

test "a count that nobody could correct at first gets nobody blamed when a change shows it" {
  who = each("lead", "caixa", "*")
  (own, later, late) = each(
    ("x...x...", "x.xx.x..", 300),
    ("x...x...", "x..x..x.|x.x.x...", -300),
    ("x...x..x", "x..x..x.|x.x.x...", 700),
  )
  var avenue = staged("""
    SECTION lead {own}
    SECTION caixa xxxxxxxx
    SECTION ganza x.x.x.x.
    FORM 48
    PART {who} {each(9, 17)} 44 {later}
    PART * 45 48 rest
    """)
  avenue.check_passes(140, 136, late, late)
}

test "a count that's a step out at the start gets nobody blamed when an even lead changes pattern" {
  var avenue = staged("""
    SECTION lead xxxxxxxx
    SECTION agogo x.xx.x..
    FORM 32
    PART lead 17 32 x...x..x
    """)
  avenue.check_passes(70, 64, each(70, -70, 200), 0)
}

test "a section that slips at a change is blamed if the count has been settled" {
  var avenue = staged("""
    SECTION lead x...x...
    SECTION caixa xxxxxxxx
    SECTION agogo x.xx.x..
    FORM 64
    PART caixa 21 64 x..x..x.|x.x.x...
    PART agogo 17 64 xxxxxxxx
    """)
  avenue.play("lead", 1, 50, _ => 0.0)
  avenue.play("agogo", 1, 50, _ => 0.0)
  avenue.play("caixa", 1, 50, at => if at < 21.0 { 0.0 } else { 500.0 })
  avenue.expect_verdict("caixa", 50, "dragging", -500)
}
