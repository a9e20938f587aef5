// The delays that DELAYS suggests for the trucks.
import ../avenue { Avenue, by_truck, planned }
import ../band
import ../parade { Name, Strike }
import ../position { Position }

type Place = Int where -6 <= it <= 6  // Few enough for ties, and 100 ms of sound apart.

test "each truck gets the best delay for the sections that are nearest to it" (
  lead: Place,
  sections: [Place; 3],
  trucks: [Place; 3],
) {
  var avenue = by_truck(0)
  avenue.say("REMOVE back")
  avenue.report_at("surdo", 34.625 * F64(lead))
  for at in reverse 0..3 {
    avenue.say("SECTION s{at} x\nTRUCK t{at}")
    avenue.report_at("s{at}", 34.625 * F64(sections[at]))
    avenue.report_at("t{at}", 34.625 * F64(trucks[at]))
  }

  // A tie goes to the lead, and then to the first truck by name.
  sources = [lead, trucks[0], trucks[1], trucks[2]]
  for at, truck in trucks {
    head_starts = sections
      .filter(place => sources.find_min_by(source => (source - place).abs()) == at + 1)
      .map(place => 100 * ((lead - place).abs() - (truck - place).abs()))
    echoes = List.filled_by(1201, delay => head_starts.map(it => (it - delay).abs()).max() else 0)
    best = echoes.find_min_by(echo => echo) else panic("there are delays to try")
    advice = "echo={echoes[0]} suggest={best} echo_then={echoes[best]}"
    expect avenue.ask("DELAYS")[at]
      == "truck t{at} delay=0 {if head_starts.is_empty() { "no_listeners" } else { advice }}"
  }
}

// ## Stale positions

// Everyone walks along at half a meter a second, with the lead 100 meters before the caixas. The
// truck reports on each downbeat until bar `last_report`, and the caixas are silent in a break.
fn walking(last_report: Int, has_break: Bool, until: Int) -> Avenue {
  var avenue = by_truck(0, truck_x: 20.0)
  if has_break { avenue.say("BREAK caixa 21 60") }
  for bar in 1..=until {
    walked = 0.5 * F64(bar - 1)
    avenue.advance_to(F64(bar))
    if bar <= last_report { avenue.report_at("back", 20.0 + walked) }
    avenue.stand("surdo", 100.0 + walked)
    avenue.stand("caixa", walked)
    avenue.play("surdo", bar, bar, _ => 0.0)
    if not has_break or bar <= 20 { avenue.play("caixa", bar, bar, _ => 58.0) }
  }

  avenue.advance_to_middle(until)
  avenue
}

// Expects the truck to be advised this delay, and its line to end with these words.
fn Avenue.expect_advice(self, suggest: Int, ending: Str) {
  given = @figure("DELAYS", "truck back ", "suggest")
  expect (given - suggest).abs() <= 3
  expect @ask("DELAYS") == ["truck back delay=0 echo={given} suggest={given} echo_then=0{ending}"]
}

test "advice for a truck whose reports have stopped says so, until it reports again" {
  walking(200, has_break: false, until: 200).expect_advice(231, "")
  walking(20, has_break: false, until: 27).expect_advice(241, "")
  var avenue = walking(20, has_break: false, until: 200)
  avenue.expect_advice(88, " stale=back")
  avenue.report_at("back", 119.75)
  avenue.expect_advice(231, "")
}

test "advice that rests on a section that sends nothing in its break says so" {
  (last_report, ending) = each((40, " stale=caixa"), (20, " stale=back,caixa"))
  expect walking(last_report, has_break: true, until: 40).ask("DELAYS")[0].ends_with(ending)
}

type Age = Int where -2 <= it <= 2  // A report is 10 seconds old, give or take this much.

test "a truck's line names just the stale positions that it rests on, and is otherwise the same" (
  places: [Place; 5],
  ages: [(Age, Age); 5],
  is_struck: Bool,
) {
  names: List<Name> = ["agogo", "back", "caixa", "front", "surdo"]
  var avenue = planned(
    "SECTION surdo x\nTRUCK spare\nTRUCK front\nSECTION caixa x\nTRUCK back\nSECTION agogo x"
  )

  // Each reports twice, in either order.
  for at, name in names {
    position = Position { x: 10.0 * F64(places[at]), y: 0.0 }
    for age in [ages[at].0, ages[at].1] {
      time = band.start - age
      _ = if is_struck and avenue.parade.sections.has(name) {
        avenue.parade.hear(Strike { section: name, sensor: "a", time, position }, avenue.now)
      } else {
        avenue.parade.locate(name, time, position, avenue.now)
      }
    }
  }

  before = avenue.ask("DELAYS")
  avenue.now += 10_000
  for line, truck in ["back", "front"] {
    var stale = List<Text>()
    for at, name in names {
      follows = name is "agogo" | "caixa" and avenue.ask("HEARS {name}")[0] == "cue {truck}"
      is_used = name == truck or name == "surdo" or follows
      if is_used and min(ages[at].0, ages[at].1) > 0 { stale.push(name) }
    }

    mark = if stale.is_empty() { "" } else { " stale={stale.join(",")}" }
    expect not before[line].contains("stale") and avenue.ask("DELAYS")[line] == before[line] + mark
  }

  expect avenue.ask("DELAYS")[2] == "truck spare delay=0 no_position"
}
