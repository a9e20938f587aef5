// Parades as the director and the crew see them, at 120 beats a minute, so that a bar is a second.
// The lead is at 0,0. The caixas are at 85,0, and hear the truck at 65,0 after 58 ms.
import ./band { Drummer, ramp }
import ./grid { nearest }
import ./parade { Name, Strike }
import ./position { Position }

// `coming` has the strikes that are yet to be played, and `seen` each state that the caixas had.
data Avenue {
  parade: Parade,
  now: Int = band.start,
  coming: List<Strike> = [],
  seen: List<Text> = [],
}

fn time_at(position: F64) -> F64 { F64(band.start) + 1000.0 * (position - 1.0) }

// The lead plays until bar `last`, and the caixas are silent until they're told to play.
fn avenue(last: Int, rhythm: Str = band.caixa, truck_x: F64 = 65.0) -> Avenue {
  fresh = parade.new()
  var avenue = Avenue { parade: shared_state.current(fresh) }
  avenue.say("SECTION surdo {band.surdo}\nSECTION caixa {rhythm}\nTRUCK back")
  avenue.say("START {band.start} 120")
  avenue.put("back", truck_x)
  avenue.play("surdo", Drummer { rhythm: band.surdo }, 1, last, 0.0, _ => 0.0)
  avenue
}

fn Avenue.say(edit self, lines: Str) {
  for line in lines.lines() {
    match protocol.parse(line) {
      :change(change) => apply(edit @parade, change, @now)
      :set_delay(truck, delay) => @parade.set_delay(truck, delay)
      :query(_) => panic("a query has an answer")
    }
  }
}

fn Avenue.ask(self, line: Str) -> List<Text> {
  :query(query) = protocol.parse(line) else panic("it isn't a query")
  report.answer(@parade, query, @now)
}

fn Avenue.put(edit self, name: Name, x: F64) {
  expect @parade.locate(name, @now, Position { x, y: 0.0 }, @now) == :located
}

// Has a section play these bars, `late` milliseconds after the lead.
fn Avenue.play(
  edit self,
  section: Name,
  drummer: Drummer,
  first: Int,
  last: Int,
  x: F64,
  late: fn(F64) -> F64,
) {
  for played in drummer.play(first, last, at => time_at(at) + late(at)) {
    @coming.push(Strike {
      section,
      sensor: "a",
      time: played.time,
      position: Position { x, y: 0.0 },
    })
  }

  @coming.sort_by(strike => strike.time)
}

fn Avenue.play_caixa(edit self, first: Int, last: Int, late: fn(F64) -> F64) {
  rhythm = @parade.sections.at("caixa").pattern.notation()
  @play("caixa", Drummer { rhythm }, first, last, 85.0, late)
}

fn Avenue.go_to(edit self, position: F64) {
  until = nearest(time_at(position))
  while @now < until {
    @now = min(@now + 500, until)
    due = @coming.partition_point(strike => strike.time < @now)
    for strike in @coming[..due] { @parade.count(@parade.hear(strike, @now)) }

    @coming.remove_range(0, due)
    _ = @seen.push_unique(@state("caixa"))
  }
}

fn Avenue.line(self, query: Str, start: Str) -> Text {
  @ask(query).first_where(line => line.starts_with(start)) else panic("there's no such line")
}

fn Avenue.state(self, name: Str) -> Text {
  @line("STATUS", "section {name} ").words().get(2) else panic("it has no state")
}

// The caixas' state in the middle of a bar.
fn Avenue.state_in(edit self, bar: Int) -> Text {
  @go_to(F64(bar) + 0.5)
  @state("caixa")
}

// ## Canceled breaks

test "a section that's called back has as long to be found as after a break that ended then" {
  (named, called) = each(("caixa", ["caixa"][..]), ("*", ["caixa", "surdo"][..]))
  var avenue = avenue(if named == "*" { 20 } else { 60 })
  avenue.play_caixa(1, 20, _ => 58.0)
  avenue.say("BREAK {named} 21 60")
  expect avenue.state_in(45) == "on_break"

  avenue.say("UNBREAK {named}")
  for (position, state) in [(45.5, "finding"), (57.5, "finding"), (58.5, "lost")] {
    avenue.go_to(position)
    for name in called { expect avenue.state(name) == state }
  }
}

test "canceling a later break doesn't undo one that has ended, and excuses nothing" {
  var avenue = avenue(100)
  avenue.play_caixa(1, 20, _ => 58.0)
  avenue.play_caixa(37, 79, _ => 58.0)
  avenue.say("BREAK caixa 21 36\nBREAK caixa 80 84")
  avenue.go_to(39.5)
  avenue.say("UNBREAK caixa")
  expect avenue.state("caixa") == "finding"
  expect not avenue.ask("PLAN").any(line => line.starts_with("BREAK"))
  expect avenue.state_in(79) == "in_time"
  expect avenue.state_in(84) == "finding"
  expect avenue.state_in(96) == "lost"
}

test "what was played before a section was called back stays ignored, however late it arrives" {
  var avenue = avenue(60)
  avenue.play_caixa(1, 43, _ => 58.0)
  avenue.say("BREAK caixa 21 60")
  avenue.go_to(45.5)
  avenue.say("UNBREAK caixa")
  avenue.play_caixa(44, 60, _ => 58.0)
  expect avenue.state_in(48) == "finding"
  expect avenue.line("COUNTS", "in_break") == "in_break {8 * 24 + 4}"
  expect avenue.state_in(53) == "in_time"
}

type Bars = Int where 0 <= it <= 14

type Order =
  | wait(Bars)
  | plan(to_all: Bool, after: Bars, length: Bars)
  | unbreak(to_all: Bool)
  | lead(is_caixa: Bool)
  | restart

test "whatever is sent, a silent section is lost just when it has been due for 12 bars" (
  orders: [Order; 12],
) {
  var avenue = avenue(0), bar = 1, planned = Set<Int>(), last_excused = 0
  avenue.go_to(1.5)
  for order in orders {
    var waited = 0
    match order {
      :wait(bars) => waited = bars
      :plan(to_all, after, length) => {
        avenue.say(
          "BREAK {if to_all { "*" } else { "caixa" }} {bar + after} {bar + after + length}"
        )
        for each in bar + after..=bar + after + length { _ = planned.add(each) }
      }
      :unbreak(to_all) => {
        avenue.say(if to_all { "UNBREAK *" } else { "UNBREAK caixa" })
        planned.clear()
      }
      :lead(is_caixa) => avenue.say(if is_caixa { "LEAD caixa" } else { "LEAD surdo" })
      :restart => {
        avenue.say("START {avenue.now - 500} 120")
        bar = 1
        last_excused = 0
      }
    }

    for step in 0..=waited {
      if step > 0 {
        avenue.now += 1000
        bar += 1
      }

      if planned.has(bar) { last_excused = bar }
      due = if bar - last_excused > 12 { "lost" } else { "finding" }
      expect avenue.state("caixa") == if planned.has(bar) { "on_break" } else { due }
    }
  }
}

// ## A new delay

fn Avenue.figure(self, query: Str, start: Str, field: Str) -> Int {
  word = @line(query, start).words().first_where(each => each.starts_with("{field}="))
  word?.cut('=').1?.to_int() else panic("there's no such figure")
}

// Expects the caixas' state and `ahead` in the middle of a bar. Figures may be 3 ms out.
fn Avenue.expect_verdict(edit self, bar: Int, state: Str, ahead: Int) {
  expect @state_in(bar) == state
  expect (@figure("STATUS", "section caixa ", "ahead") - ahead).abs() <= 3
}

// The caixas play on the truck's sound for 20 bars, and it's then given the suggested delay.
fn delayed(last: Int, rhythm: Str = band.caixa) -> Avenue {
  var avenue = avenue(last, rhythm)
  avenue.play_caixa(1, 20, _ => 58.0)
  avenue.go_to(21.0)
  expect avenue.figure("DELAYS", "truck back ", "suggest") == 188
  avenue.say("DELAY back 188")
  avenue
}

test "a section that has followed a new delay is measured from the new sound" {
  var avenue = delayed(60, "x..xx..x")
  avenue.play_caixa(21, 60, at => 246.0 - 55.0 * ramp(at, 41.0, 52.0))
  avenue.expect_verdict(60, "rushing", 55)
}

// Expects how long after their own beat the caixas hear the truck's, in the middle of a bar.
fn Avenue.expect_lands(edit self, bar: Int, lands: Int) {
  @go_to(F64(bar) + 0.5)
  expect (@figure("HEARS caixa", "truck back ", "lands") - lands).abs() <= 3
}

fn Avenue.was_blamed(self) -> Bool { @seen.any(state => state is "rushing" | "dragging" | "lost") }

test "an even pattern that moves onto the new sound is found there" {
  var avenue = delayed(200)
  avenue.play_caixa(21, 200, _ => 246.0)
  for bar in [33, 40, 200] {
    avenue.expect_verdict(bar, "in_time", 0)
    avenue.expect_lands(bar, 0)
  }

  expect not avenue.was_blamed()
}

test "a move of nearly two steps isn't taken for a small one" {
  caixa = Drummer { rhythm: band.caixa }
  var avenue = avenue(200, truck_x: 80.0)
  avenue.play("caixa", caixa, 1, 200, 100.0, at => if at < 21.0 { 58.0 } else { 289.0 })
  avenue.go_to(21.0)
  expect avenue.figure("DELAYS", "truck back ", "suggest") == 231
  avenue.say("DELAY back 231")
  for bar in [33, 40, 200] {
    avenue.expect_verdict(bar, "in_time", 0)
    avenue.expect_lands(bar, 0)
  }

  expect not avenue.was_blamed()
}

test "a move onto the new sound doesn't hide dragging" {
  var avenue = delayed(60)
  avenue.play_caixa(21, 60, at => 246.0 + 80.0 * ramp(at, 41.0, 51.0))
  avenue.expect_verdict(60, "dragging", -80)
}

test "a section may keep its place, and is then measured from there" {
  var avenue = delayed(60)
  avenue.play_caixa(21, 60, at => 58.0 - 80.0 * ramp(at, 41.0, 51.0))
  avenue.seen.clear()
  avenue.expect_lands(40, 188)
  expect avenue.seen == ["in_time"]
  avenue.expect_verdict(60, "rushing", 80)
}

test "after a break in which the delay changed, a section may come back at either place" {
  (late, lands) = each((246.0, 0), (58.0, 188))
  var avenue = delayed(44)
  avenue.say("BREAK caixa 21 28")
  avenue.play_caixa(29, 44, _ => late)
  avenue.expect_lands(44, lands)
  expect not avenue.was_blamed()
}

test "a section that eases over is followed all the way" {
  var avenue = delayed(44)
  avenue.play_caixa(21, 44, at => 58.0 + 188.0 * ramp(at, 21.0, 29.0))
  avenue.seen.clear()
  avenue.expect_lands(44, 0)
  expect avenue.seen == ["in_time"]
}
