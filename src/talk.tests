// Parades as the director and the crew see them, at 120 beats a minute, so that a bar is a second.
// The lead is at 0,0. The caixas are at 85,0, and hear the truck at 65,0 after 58 ms.
import ./band { Drummer, ramp }
import ./grid { nearest }
import ./parade { Name, Strike }
import ./position { Position }
import ./breaks

// Does what a line of the director's says, with no connection. It fails if that's refused.
pub fn carry_out(edit parade: Parade, line: Str, now: Int) {
  match protocol.parse(line) {
    :change(change) => apply(edit parade, change, now)
    :set_delay(truck, delay) => parade.set_delay(truck, delay)
    :query(_) => panic("a query has an answer")
  }
}

pub fn answer(parade: Parade, line: Str, now: Int) -> List<Text> {
  :query(query) = protocol.parse(line) else panic("it isn't a query")
  report.answer(parade, query, now)
}

// `coming` has the strikes that are yet to be played, and `seen` each state that the caixas had.
data Avenue {
  parade: Parade,
  now: Int = band.start,
  coming: List<Strike> = [],
  seen: List<Text> = [],
  lags: Map<Name, Int> = Map(),  // how long some sections' strikes take to arrive
}

fn time_at(position: F64) -> F64 { F64(band.start) + 1000.0 * (position - 1.0) }

// The lead plays until bar `last`, and the caixas are silent until they're told to play.
fn avenue(last: Int, rhythm: Str = band.caixa, truck_x: F64 = 65.0) -> Avenue {
  fresh = parade.new()
  var avenue = Avenue { parade: shared_state.current(fresh) }
  avenue.say("SECTION surdo {band.surdo}\nSECTION caixa {rhythm}\nTRUCK back")
  avenue.say("START {band.start} 120")
  avenue.put("back", truck_x)
  avenue.play("surdo", Drummer { rhythm: band.surdo }, 1, last, 0.0, _ => 0.0)
  avenue
}

fn Avenue.say(edit self, lines: Str) {
  for line in lines.lines() {
    match protocol.parse(line) {
      :change(change) => apply(edit @parade, change, @now)
      :set_delay(truck, delay) => @parade.set_delay(truck, delay)
      :query(_) => panic("a query has an answer")
    }
  }
}

fn Avenue.ask(self, line: Str) -> List<Text> {
  :query(query) = protocol.parse(line) else panic("it isn't a query")
  report.answer(@parade, query, @now)
}

fn Avenue.put(edit self, name: Name, x: F64) {
  expect @parade.locate(name, @now, Position { x, y: 0.0 }, @now) == :located
}

// Has a section play these bars, `late` milliseconds after the lead.
fn Avenue.play(
  edit self,
  section: Name,
  drummer: Drummer,
  first: Int,
  last: Int,
  x: F64,
  late: fn(F64) -> F64,
) {
  for played in drummer.play(first, last, at => time_at(at) + late(at)) {
    @coming.push(Strike {
      section,
      sensor: "a",
      time: played.time,
      position: Position { x, y: 0.0 },
    })
  }

  @coming.sort_by(strike => strike.time)
}

fn Avenue.play_caixa(edit self, first: Int, last: Int, late: fn(F64) -> F64) {
  rhythm = @parade.sections.at("caixa").score.pattern.notation()
  @play("caixa", Drummer { rhythm }, first, last, 85.0, late)
}

fn arrival(strike: Strike, lags: Map<Name, Int>) -> Int {
  strike.time + (lags.get(strike.section) else 0)
}

fn Avenue.go_to(edit self, position: F64) {
  until = nearest(time_at(position))
  while @now < until {
    @now = min(@now + 500, until)
    due = @coming.partition_point(strike => arrival(strike, @lags) < @now)
    for strike in @coming[..due] { @parade.count(@parade.hear(strike, @now)) }

    @coming.remove_range(0, due)
    if @parade.sections.has("caixa") { _ = @seen.push_unique(@state("caixa")) }
  }
}

fn Avenue.line(self, query: Str, start: Str) -> Text {
  @ask(query).first_where(line => line.starts_with(start)) else panic("there's no such line")
}

fn Avenue.state(self, name: Str) -> Text {
  @line("STATUS", "section {name} ").words().get(2) else panic("it has no state")
}

// The caixas' state in the middle of a bar.
fn Avenue.state_in(edit self, bar: Int) -> Text {
  @go_to(F64(bar) + 0.5)
  @state("caixa")
}

// ## Canceled breaks

type Bars = Int where 0 <= it <= 14

// ## A new delay

fn Avenue.figure(self, query: Str, start: Str, field: Str) -> Int {
  word = @line(query, start).words().first_where(each => each.starts_with("{field}="))
  word?.cut('=').1?.to_int() else panic("there's no such figure")
}

// Expects the caixas' state and `ahead` in the middle of a bar. Figures may be 3 ms out.
fn Avenue.expect_verdict(edit self, bar: Int, state: Str, ahead: Int) {
  expect @state_in(bar) == state
  expect (@figure("STATUS", "section caixa ", "ahead") - ahead).abs() <= 3
}

fn Avenue.was_blamed(self) -> Bool { @seen.any(state => state is "rushing" | "dragging" | "lost") }

// Each with how often it repeats, in milliseconds. Some are nearly the same a step or two later.
const repeating: List<(Text, Int)> = [
  (band.caixa, 125),
  ("x.x.x.x.", 250),
  ("xxxxxxxxxx", 100),
  ("x..xx..x", 500),
  ("xxxxxxx.", 1000),
  (band.tamborim, 2000),
]

type Rhythm = Int where 0 <= it < 6
type Setting = Int where 0 <= it <= 400

// ## A new lead

// How long sound takes to go from one place on the avenue to another.
fn travel(from: F64, to: F64) -> F64 { (to - from).abs() / 0.3461 }

// ## A new tempo

// Has the lead and the caixas play these bars together, `late` milliseconds after the plan.
fn Avenue.play_both(edit self, first: Int, last: Int, late: fn(F64) -> F64) {
  @play("surdo", Drummer { rhythm: band.surdo }, first, last, 0.0, at => late(at))
  @play_caixa(first, last, at => 58.0 + late(at))
}

// How late a position is, if the tempo went from 120 to `tempo` at `from`.
fn retimed(position: F64, from: F64, tempo: Int) -> F64 {
  max(position - from, 0.0) * (120_000.0 / F64(tempo) - 1000.0)
}

test "a parade that leaps to the director's new tempo is found there" {
  var avenue = avenue(0, band.tamborim)
  avenue.play_both(1, 60, at => retimed(at, 21.0, 136))
  avenue.go_to(20.5)
  avenue.say("TEMPO 136")
  expect avenue.state_in(50) == "in_time" and not avenue.was_blamed()
}

test "a parade that had rushed is found when it comes back from a break at the director's tempo" {
  var avenue = avenue(0, band.tamborim)
  avenue.say("BREAK * 61 64")
  for (first, last) in [(1, 60), (65, 100)] {
    avenue.play_both(first, last, at => -(min(at, 61.0) - 1.0).powi(2))
  }

  expect avenue.state_in(90) == "in_time" and not avenue.was_blamed()
}

test "what's played in a break doesn't undo a TEMPO" {
  var avenue = avenue(22)
  avenue.say("BREAK * 21 60")
  avenue.go_to(21.5)
  avenue.say("TEMPO 60")
  expect avenue.state_in(80) == "on_break"
}

type Beats = Int where 60 <= it <= 200

test "a parade that takes up any new tempo, soon after it's called, is found at its true bar" (
  tempo: Beats,
  notice: Bars,
  pause: Bars,
  rhythm: Rhythm,
) {
  set_time_limit(120s)

  // This is README's limit: so many strikes at about half the tempo land on the old beat that it
  // isn't given up, unless a break ends it.
  if tempo < 75 and pause < 4 { return }
  var avenue = avenue(0, repeating[rhythm].0)
  back = 31 + pause
  if pause > 0 { avenue.say("BREAK * 31 {back - 1}") }
  for (first, last) in [(1, 30), (back, back + 30)] {
    avenue.play_both(first, last, at => retimed(at, F64(back), tempo))
  }

  avenue.go_to(F64(30 - notice) + 0.5)
  avenue.say("TEMPO {tempo}")
  position = F64(back) + 29.5
  avenue.go_to(position + retimed(position, F64(back), tempo) / 1000.0)
  expect avenue.figure("STATUS", "parade ", "bar") == back + 29
  expect avenue.state("surdo") == "in_time" and avenue.state("caixa") == "in_time"
  expect not avenue.seen.has("lost")
}

// ## The lead's count

const followers: List<Name> = ["agogo", "caixa", "tamborim"]

// Each section's state, in order of name.
fn Avenue.states(self) -> List<Text> { @parade.sections.keys().sorted().map(name => @state(name)) }

fn Avenue.go_unblamed_to(edit self, position: F64) {
  while @now < nearest(time_at(position)) {
    @go_to(min(position, F64(@now - band.start) / 1000.0 + 1.5))
    expect @ask("STATUS")
        .filter(line => line.words().any(it => it is "rushing" | "dragging" | "lost"))
      == []
  }
}

// Expects everyone to be in time with the lead in the middle of a bar that's played `late`, and
// nobody to be blamed on the way there.
fn Avenue.expect_together(edit self, bar: Int, late: Int) {
  @go_unblamed_to(F64(bar) + 0.5 + F64(late) / 1000.0)
  expect @states().all(state => state == "in_time")
  expect @figure("STATUS", "parade ", "bar") == bar
  for name in followers {
    expect @figure("HEARS {name}", "section surdo ", "lands").abs() <= 3
  }
}

// ## The song's form

// What the drummers have learned, which is read from the director's lines without the server's
// help.
data Song {
  form: Int = 1,
  patterns: Map<Name, Text> = Map(),
  parts: List<Passage> = [],
  calls: Map<Int, Int> = Map(),  // the bar of the song that the mestre calls for in some bars
}

data Passage { name: Text, first: Int, last: Int, rhythm: Text }

fn learn(plan: Str) -> Song {
  var song = Song {}
  for line in plan.lines() {
    match line.words().list() {
      ["FORM", bars] => song.form = number(bars)
      ["SECTION", name, rhythm] => song.patterns[Name.of(name) else panic("a bad name")] = rhythm
      ["PART", name, first, last, rhythm] =>
        song.parts.insert(0, Passage { name, first: number(first), last: number(last), rhythm })
      else => {}
    }
  }

  song
}

fn number(word: Str) -> Int { word.to_int() else panic("it isn't a number") }

fn Song.form_bar(self, bar: Int) -> Int {
  called = @calls.keys().filter(each => each <= bar).max() else return (bar - 1) % @form + 1
  (@calls[called] - 1 + bar - called) % @form + 1
}

// One bar of what a section is written to play.
fn Song.marks(self, name: Name, bar: Int) -> Text {
  at = @form_bar(bar)
  own = Passage { name, first: 1, last: @form, rhythm: @patterns[name] }
  due = @parts.first_where(it => (it.name == name or it.name == "*") and it.first <= at <= it.last)
    else own
  bars = due.rhythm.split('|').list()
  bars[(at - due.first) % bars.size]
}

// A parade that has been sent the plan and started, and whose first section is the lead.
data Show { avenue: Avenue, song: Song }

fn staged(plan: Str) -> Show {
  fresh = parade.new()
  var avenue = Avenue { parade: shared_state.current(fresh) }
  avenue.say("{plan}\nSTART {band.start} 120")
  Show { avenue, song: learn(plan) }
}

// Has a section play these bars as they're written. `late` is given each stroke's position.
fn Show.play(edit self, name: Name, first: Int, last: Int, late: fn(F64) -> F64, x: F64 = 0.0) {
  for bar in first..=last {
    marks = @song.marks(name, bar)
    for step in 0..marks.size {
      if marks[step] != 'x' { continue }
      position = F64(bar) + F64(step) / F64(marks.size)
      time = nearest(time_at(position) + late(position))
      @avenue.coming.push(Strike {
        section: name,
        sensor: "a",
        time,
        position: Position { x, y: 0.0 },
      })
    }
  }

  @avenue.coming.sort_by(strike => strike.time)
}

fn Show.play_all(edit self, last: Int, late: fn(F64) -> F64) {
  for name in @song.patterns.keys() { @play(name, 1, last, at => late(at)) }
}

// A section's state in the middle of a bar.
fn Show.state_in(edit self, name: Name, bar: Int) -> Text {
  @avenue.go_to(F64(bar) + 0.5)
  @avenue.state(name)
}

const refrain =
  "SECTION lead x...x..x\nSECTION tamborim x..x..x.|x.x.x...\nFORM 32\nPART tamborim 17 32 xxxxxxxx"

// Expects a section's state and `ahead` in the middle of a bar. Figures may be 3 ms out.
fn Show.expect_verdict(edit self, name: Name, bar: Int, state: Str, ahead: Int) {
  expect (bar, @state_in(name, bar)) == (bar, state)
  expect (@avenue.figure("STATUS", "section {name} ", "ahead") - ahead).abs() <= 3
}

// ## The lead's count, in a form

// Everyone plays until bar `last`, and is `late` milliseconds later in each pass than in the one
// before. Expects nobody to be blamed, and the bars to be counted as they count them in bar
// `check`.
fn Show.expect_together(edit self, last: Int, check: Int, first_late: Int, late: Int) {
  form = @song.form
  @play_all(last, at => F64(first_late + late * ((nearest(at.floor()) - 1) / form)))
  for bar in 1..=last {
    @avenue.go_unblamed_to(F64(bar) + 0.5 + F64(first_late + late * ((bar - 1) / form)) / 1000.0)
    if bar != check { continue }
    expect @avenue.states().all(state => state == "in_time")
    expect @avenue.ask("STATUS")[0]
      == "parade bar={bar} planned=120 pass={(bar - 1) / form + 1} form_bar={(bar - 1) % form + 1}"
  }
}

// ## The form beside the director's other commands

test "a parade that leaps to a new tempo is found there, whatever part it has reached" {
  from = F64(each(40, 46, 50, 62))
  var show = staged("{refrain}\nPART lead 21 28 x.x.x.x.")
  show.play_all(100, at => retimed(at, from, 140))
  show.avenue.go_to(from - 0.5)
  show.avenue.say("TEMPO 140")
  show.avenue.go_to(99.5 + retimed(99.5, from, 140) / 1000.0)
  expect show.avenue.states() == ["in_time", "in_time"]
  expect show.avenue.figure("STATUS", "parade ", "bar") == 99
}

// ## GOTO

// The director sends a command in the middle of a bar.
fn Show.say_in(edit self, bar: Int, command: Str) {
  @avenue.go_to(F64(bar) + 0.5)
  @avenue.say(command)
}

// ## While the lead is out

// A tempo that goes evenly `from` one `to` another, between the downbeats of two bars.
data Pace { from: F64 = 120.0, to: F64 = 120.0, first: F64 = 30.0, last: F64 = 60.0 }

// How much later a position comes than it would at 120.
fn Pace.late(self, position: F64) -> F64 {
  reached = @from + (@to - @from) * ramp(position, @first, @last)
  changing = if @to == @from {
    (position.clamp(@first, @last) - @first) / @from
  } else {
    (reached / @from).ln() * (@last - @first) / (@to - @from)
  }

  steady = (min(position, @first) - 1.0) / @from + max(position - @last, 0.0) / @to
  120_000.0 * (steady + changing) - 1000.0 * (position - 1.0)
}

// A parade of 99 bars, whose first section is the lead. `ahead` may leave so much `unseen`.
data Outing { avenue: Avenue, pace: Pace, manner: Drummer, unseen: Int = 0 }

const exactly = Drummer { rhythm: "x" }

fn humanly(seed: Int) -> Drummer {
  Drummer { ..exactly, swing: band.samba_swing, jitter: 4.0, seed }
}

fn outing(plan: Str, pace: Pace = Pace {}, manner: Drummer = exactly) -> Outing {
  var avenue = staged(plan).avenue
  avenue.say("START {band.start} {pace.from}")
  Outing { avenue, pace, manner }
}

// Has a section play every bar that's outside its breaks.
fn Outing.play(edit self, name: Name, x: F64, late: fn(F64) -> F64) {
  @manner.seed += 1000
  section = copy @avenue.parade.sections.at(name)
  drummer = Drummer { ..@manner, rhythm: section.score.pattern.notation() }
  var first = 1
  for pause in section.breaks.planned + [breaks.Break { first: 100, last: 100 }] {
    @avenue.play(name, drummer, first, pause.first - 1, x, at => @pace.late(at) + late(at))
    first = pause.last + 1
  }
}

fn Outing.time_at(self, position: F64) -> Int { nearest(time_at(position) + @pace.late(position)) }

// Goes to the middle of a bar.
fn Outing.go_to(edit self, bar: Int) {
  @avenue.go_to(F64(bar) + 0.5 + @pace.late(F64(bar) + 0.5) / 1000.0)
}

// Expects the right count in every bar from `first` to 98, and these sections to be so far `ahead`.
// `began` has to name one that's rushing.
fn Outing.expect_from(edit self, first: Int, aheads: [(Str, Int)]) {
  slack = @unseen + if @manner.jitter > 0.0 { 20 } else { 3 }
  for bar in first..=98 {
    @go_to(bar)
    expect @avenue.figure("STATUS", "parade ", "bar") == bar
    for (name, ahead) in aheads {
      state = if ahead > 40 { "rushing" } else if ahead < -40 { "dragging" } else { "in_time" }
      expect "{bar} {name} {@avenue.state(name)}" == "{bar} {name} {state}"
      expect (@avenue.figure("STATUS", "section {name} ", "ahead") - ahead).abs() <= slack
    }

    began = @avenue.ask("STATUS").first_where(line => line.starts_with("began "))
    expect began?.words().get(1) == aheads.first_where(each => each.1 > 40)?.0
  }
}

type Near = Int where 0 <= it <= 60  // meters from the lead

// The lead would be blamed for the tempo that the parade has come to.
fn Outing.call_tempo_in(edit self, bar: Int) {
  @go_to(bar)
  @avenue.say("TEMPO {@pace.to}")
}

// ## A change of sound while the lead is out

fn Outing.say_in(edit self, bar: Int, command: Str) {
  @go_to(bar)
  @avenue.say(command)
}

// ## A sound that the server hears of late

const with_truck = "SECTION surdo x...x..x\nSECTION caixa x.xx.x..\nTRUCK back"

test "a section may follow the suggested delay of a truck that first reported late" {
  rush = each(0, 80)
  var out = outing(with_truck)
  out.play("surdo", 0.0, _ => 0.0)
  out.play(
    "caixa",
    85.0,
    at => (if at < 41.0 { 58.0 } else { 246.0 }) - F64(rush) * ramp(at, 70.0, 78.0),
  )
  out.go_to(12)
  out.avenue.put("back", 65.0)
  out.go_to(40)
  expect out.avenue.figure("DELAYS", "truck back ", "suggest") == 188
  out.avenue.say("DELAY back 188")
  out.expect_from(if rush > 0 { 88 } else { 75 }, [("caixa", rush)])
}

test "so it may if the truck's earlier delay was recorded late" {
  var out = outing(with_truck)
  out.avenue.put("back", 65.0)
  out.play("surdo", 0.0, _ => 0.0)
  out.play("caixa", 85.0, at => if at < 51.0 { 358.0 } else { 246.0 })
  out.say_in(20, "DELAY back 300")
  out.say_in(50, "DELAY back 188")
  out.expect_from(75, [("caixa", 0)])
}

type Soonest = Int where 2 <= it <= 25  // a bar
type Wait = Int where 0 <= it <= 25     // bars
type Reach = Int where 30 <= it <= 150  // meters from the lead to a truck

// A truck is `set` to some delay from the start, and the caixas stand 20 meters behind it.
data Hearsay {
  rhythm: Text,
  reach: Reach,
  set: Int,
  reports_in: Soonest?,  // none if it's known from the start
  recorded_in: Soonest?,
  wait: Wait,  // from then until it's given the suggested delay
  seed: u8?,
}

// The caixas play on the sound all along, and then drift `ahead`.
fn Hearsay.check(self, ahead: Int) {
  var out = outing(
    "SECTION surdo x...x..x\nSECTION caixa {@rhythm}\nTRUCK back",
    manner: @seed.map(seed => humanly(Int(seed))) else exactly,
  )
  out.unseen = 20  // Within that counts as on the sound.
  x = F64(@reach)
  suggested = nearest(travel(0.0, x))
  sent_in = max(max(@reports_in else 1, @recorded_in else 1) + @wait, 14)  // It has a feel by then.
  out.play("surdo", 0.0, _ => 0.0)
  out.play("caixa", x + 20.0, at => {
    delay = if at < F64(sent_in) + 0.95 { @set } else { suggested }
    F64(58 + delay) - F64(ahead) * ramp(at, 76.0, 84.0)
  })

  for bar in 1..=sent_in {
    out.go_to(bar)
    if bar >= (@reports_in else 1) { out.avenue.put("back", x) }
    if bar == (@recorded_in else 1) { out.avenue.say("DELAY back {@set}") }
  }

  out.avenue.say("DELAY back {suggested}")
  out.go_to(75)
  expect out.avenue.state("caixa") == "in_time"
  out.expect_from(90, [("caixa", ahead)])
}

// Those that don't repeat within the bar.
const shaped: List<Text> = [band.surdo, "x..x..x.|x.x.x...", "x.xx.x..", "x.xx.x.xx.x."]

type Shape = Int where 0 <= it < 4

test "however late the server hears of a sound, a section is measured from it once it follows" (
  shape: Shape,
  truck: (Reach, Setting),
  heard_in: (Soonest?, Soonest?),
  wait: Wait,
  seed: u8?,
  is_rush: Bool,
) {
  set_time_limit(120s)
  (reach, set) = truck
  (reports_in, recorded_in) = heard_in
  hearsay = Hearsay { rhythm: shaped[shape], reach, set, reports_in, recorded_in, wait, seed }
  hearsay.check(if is_rush { 80 } else { -80 })
}

test "so is one that was put whole repeats out by the sound that the server knew of" {
  (rhythm, set) = each((band.caixa, 300), ("x.x.x.x.", 300), ("x...x...", 330), ("x.xx.x..", 700))
  hearsay = Hearsay {
    rhythm,
    reach: 65,
    set,
    reports_in: none,
    recorded_in: 20,
    wait: each(0, 20),
    seed: none,
  }

  hearsay.check(each(80, -80))
}

test "a section with a steady offset may sit through one jump, and follow the next or come late" {
  // After the first, it's right where a section with no offset would be.
  (second, moved) = each((160, 100.0), (60, 60.0))
  var out = outing(with_truck)
  out.avenue.put("back", 65.0)
  out.play("surdo", 0.0, _ => 0.0)
  late = each(moved, F64(second))
  out.play("caixa", 85.0, at => 118.0 + late * ramp(at, 51.0, 57.0) - 80.0 * ramp(at, 76.0, 84.0))
  out.say_in(20, "DELAY back 60")
  out.say_in(50, "DELAY back {second}")
  out.go_to(75)
  expect not out.avenue.was_blamed()
  out.expect_from(90, [("caixa", 80)])
}

test "so it may follow one jump at once, and stay there through another that comes soon after" {
  var out = outing(with_truck)
  out.avenue.put("back", 65.0)
  out.avenue.say("DELAY back 71")
  out.play("surdo", 0.0, _ => 0.0)
  out.play("caixa", 85.0, at => if at < 17.9 { 83.0 } else { 32.0 })
  out.say_in(17, "DELAY back 20")
  out.say_in(each(19..=24), "DELAY back 111")
  out.expect_from(50, [("caixa", 0)])
}

test "a wrong DELAY that's put right hides no rush" {
  var out = outing(with_truck)
  out.avenue.put("back", 65.0)
  out.play("surdo", 0.0, _ => 0.0)
  out.play("caixa", 85.0, at => 58.0 - 80.0 * ramp(at, 50.0, 58.0))
  out.say_in(20, "DELAY back 80")
  out.say_in(each(20, 24, 48), "DELAY back 0")
  out.expect_from(75, [("caixa", 80)])
}

// ## Swing through a change of tempo

const shuffle = Drummer { rhythm: "x", swing: [1.0 / 3.0] }

test "a steady offset is in time through a change of tempo, and a rush after it isn't" {
  (from, to, manner, late, rush) = each(
    (140.0, 80.0, shuffle, 0.0, 0.0),
    (90.0, 150.0, shuffle, 0.0, 0.0),
    (140.0, 80.0, exactly, 71.0, 0.0),
    (140.0, 80.0, shuffle, 0.0, 150.0),
  )
  var out = outing("SECTION surdo x...x..x\nSECTION agogo .x.x", Pace { from, to })
  out.play("surdo", 0.0, _ => 0.0)
  out.manner = manner
  out.play("agogo", 0.0, at => late - rush * ramp(at, 70.0, 80.0))
  for bar in 16..=(if rush > 0.0 { 70 } else { 98 }) {
    out.go_to(bar)
    if bar == 60 { out.call_tempo_in(bar) }
    expect (bar, out.avenue.state("agogo")) == (bar, "in_time")
  }

  if rush > 0.0 { out.expect_from(88, [("agogo", nearest(rush))]) }
}

type Lean = Int where -35 <= it <= 35    // percent of a step
type Called = Int where 80 <= it <= 150  // A wider change in 30 bars is too quick to be followed.

// One of the two leans by a share of its step, or by as many milliseconds as that is at first.
data Leaning { rhythm: Text, lean: Lean, is_lead: Bool, is_share: Bool }

fn Leaning.check(self, pace: Pace, meters: Int, is_by_eye: Bool, ahead: Int) {
  (lead, own) = if @is_lead { (@rhythm[..], band.surdo) } else { (band.surdo, @rhythm[..]) }
  var out = outing("SECTION surdo {lead}\nSECTION agogo {own}", pace)
  steps = F64(@lean) / 100.0
  ms = Drummer { rhythm: @rhythm }.pattern().length_of(1) * steps * 120_000.0 / pace.from

  // This is README's limit: swing that puts a section right on its sound is taken to be that sound.
  swing = if @is_lead { -ms } else { ms }
  if is_by_eye and (swing - travel(0.0, F64(meters))).abs() <= 4.0 { return }
  for name, is_leaning in Map<Name, Bool>.of_pairs([("surdo", @is_lead), ("agogo", not @is_lead)]) {
    out.manner.swing = [if is_leaning and @is_share { steps } else { 0.0 }]
    late = if is_leaning and not @is_share { ms } else { 0.0 }
    if name == "surdo" {
      out.play(name, 0.0, _ => late)
    } else {
      sound = if is_by_eye { 0.0 } else { travel(0.0, F64(meters)) }
      out.play(name, F64(meters), at => late + sound - F64(ahead) * ramp(at, 78.0, 86.0))
    }
  }

  for bar in 16..=78 {
    out.go_to(bar)
    if bar == 60 { out.call_tempo_in(bar) }
    expect (bar, out.avenue.state("agogo")) == (bar, "in_time")
  }

  out.unseen = 5  // as much as a tempo that's too near to be a new one can add
  out.expect_from(92, [("agogo", ahead)])
}

const leaners: List<Text> = [".x.x", "x.x", "x...x...", "x.xx.x.."]

test "whatever the tempo does, a steady offset isn't drift, and a later drift is read in full" (
  leaning: (Shape, Lean, Bool, Bool),
  tempos: (Called, Called),
  meters: Near,
  is_by_eye: Bool,
  is_rush: Bool,
) {
  set_time_limit(120s)
  (shape, lean, is_lead, is_share) = leaning
  Leaning { rhythm: leaners[shape], lean, is_lead, is_share }.check(
    Pace { from: F64(tempos.0), to: F64(tempos.1) },
    meters,
    is_by_eye,
    if is_rush { 60 } else { -60 },
  )
}

test "so it is when the parade comes back from a break at a new tempo, even behind an even lead" {
  (from, to) = each((140.0, 80.0), (90.0, 150.0))
  var out = outing(
    "SECTION surdo {each(band.surdo, band.caixa)}\nSECTION agogo .x.x\nBREAK * 31 38",
    Pace { from, to, first: 31.0, last: 31.001 },
  )
  out.play("surdo", 0.0, _ => 0.0)
  out.manner = shuffle
  out.play("agogo", 0.0, _ => 0.0)
  out.go_to(30)
  out.avenue.go_to(F64(out.time_at(31.0) - band.start) / 1000.0 + 1.0)
  out.avenue.say("TEMPO {to}")
  out.expect_from(52, [("agogo", 0)])
  expect out.avenue.figure("HEARS agogo", "section surdo ", "lands") == nearest(-10_000.0 / to)
}
