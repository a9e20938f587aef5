// The rig for the tests of whole parades, which are in parades/, with a file for each subject.
//
// A test stages a plan, says what each section is going to play, and then advances the clock and
// reads the server's answers. Time is given as a position in the drummers' own bars, so 3.5 is the
// middle of bar 3, at any tempo. Places are meters along one line.
import random
import shared_state
import ./band { Drummer, ramp }
import ./grid { nearest }
import ./parade { Name, Parade, Strike }
import ./position { Position }
import ./song { Song }
import ./talk

pub data Avenue {
  parade: Parade,
  pace: Pace = Pace {},
  now: Int = band.start,
  song: Song = Song {},
  stands: Map<Name, F64> = Map(),
  coming: List<Strike> = [],            // the strikes that are yet to reach the server
  lags: Map<Name, Int> = Map(),         // how long some sections' strikes take to do that
  seen: Map<Name, List<Text>> = Map(),  // each state that a section has had, in order
}

// The drummers' tempo, which goes evenly `from` one `to` another between the downbeats of two bars.
// If those are the same bar, it leaps.
pub data Pace { from: F64 = 120.0, to: F64 = 120.0, first: F64 = 30.0, last: F64 = 60.0 }

pub fn Pace.time_at(self, position: F64) -> F64 {
  changing = if @to == @from or @first == @last {
    (position.clamp(@first, @last) - @first) / @from
  } else {
    reached = @from + (@to - @from) * ramp(position, @first, @last)
    (reached / @from).ln() * (@last - @first) / (@to - @from)
  }

  steady = (min(position, @first) - 1.0) / @from + max(position - @last, 0.0) / @to
  F64(band.start) + 120_000.0 * (steady + changing)
}

fn Pace.bar_length_at(self, bar: Int) -> F64 { @time_at(F64(bar + 1)) - @time_at(F64(bar)) }

// How a section plays, with fields like a Drummer's. By default it's straight and exact.
pub data Manner { swing: List<F64> = [0.0], jitter: F64 = 0.0, loss: F64 = 0.0, seed: Int = 1 }

// A section's beat is the middle of its strokes, so this is how late its swing makes it, at 120.
pub fn Manner.mean_swing(self, rhythm: Str) -> Int {
  straight = Drummer { rhythm }.play(1, 4, at => Pace {}.time_at(at))
  swung = Drummer { rhythm, swing: @swing }.play(1, 4, at => Pace {}.time_at(at))
  (swung.sum(it => it.time) - straight.sum(it => it.time)) / straight.size
}

pub const samba = Manner { swing: band.samba_swing }

// With a seed, it's samba as humans play it, and each `player` errs in their own way.
pub fn humanly(seed: u8?, player: Int) -> Manner {
  Manner { ..samba, jitter: 4.0, seed: Int(seed else return Manner {}) + 1000 * (player + 1) }
}

// How far out a figure may be, for such playing.
pub fn Manner.slack(self) -> Int {
  if @jitter > 0.0 { 20 } else { 3 }
}

// How many milliseconds sound takes to go from one place to another.
pub fn travel(from: F64, to: F64) -> F64 { (to - from).abs() / 0.3461 }

// ## Setting up

// A fresh server that has been sent these lines. The first section is the lead.
pub fn planned(plan: Str, now: Int = band.start) -> Avenue {
  fresh = parade.new()
  var avenue = Avenue { parade: shared_state.current(fresh), now }
  avenue.say(plan)
  avenue
}

// The same, with an exact START.
pub fn staged(plan: Str, pace: Pace = Pace {}) -> Avenue {
  Avenue { ..planned("{plan}\nSTART {band.start} {pace.from}"), pace }
}

// The lead, surdo, stands at 0 and plays until bar `last`. The caixas stand at 85, where they hear
// the truck at 65 after 58 ms. They're silent until they're told to play.
pub fn by_truck(
  last: Int,
  rhythm: Str = band.caixa,
  truck_x: F64 = 65.0,
  pace: Pace = Pace {},
) -> Avenue {
  var avenue = staged("SECTION surdo {band.surdo}\nSECTION caixa {rhythm}\nTRUCK back", pace)
  avenue.report_at("back", truck_x)
  avenue.stand("caixa", 85.0)
  avenue.play("surdo", 1, last, _ => 0.0)
  avenue
}

// ## Playing

// Where a section stands for the playing that it's given from here on. At first it's at 0.
pub fn Avenue.stand(edit self, name: Name, x: F64) { @stands[name] = x }

// Has a section play these bars as they're written, even if it has a BREAK in them. `late` is given
// each stroke's position, and returns how many milliseconds after the Pace it comes.
pub fn Avenue.play(
  edit self,
  name: Name,
  first: Int,
  last: Int,
  late: fn(F64) -> F64,
  manner: Manner = Manner {},
) {
  bars = List.filled_by(last + 1 - first, at => @song.marks(name, first + at))
  @strike(name, first, bars, late, manner)
}

pub fn Avenue.play_each(edit self, names: [Name], first: Int, last: Int, late: fn(F64) -> F64) {
  for name in names { @play(name, first, last, late) }
}

pub fn Avenue.play_all(edit self, last: Int, late: fn(F64) -> F64) {
  @play_each(@song.sheets.keys(), 1, last, late)
}

// Has a section play a parade of 99 bars, and sit out its BREAKs.
pub fn Avenue.play_through(
  edit self,
  name: Name,
  late: fn(F64) -> F64,
  manner: Manner = Manner {},
) {
  var first = 1
  for (leaves_in, out_until) in @song.sheets[name].breaks + [(100, 100)] {
    @play(name, first, leaves_in - 1, late, manner)
    first = out_until + 1
  }
}

// Has the lead and the caixas of `by_truck` play these bars in time with each other.
pub fn Avenue.play_both(edit self, first: Int, last: Int, late: fn(F64) -> F64) {
  @play("surdo", first, last, late)
  @play("caixa", first, last, at => 58.0 + late(at))
}

// Has a section play these bars in some other rhythm than what's written.
pub fn Avenue.misplay(
  edit self,
  name: Name,
  rhythm: Str,
  first: Int,
  last: Int,
  late: fn(F64) -> F64,
) {
  bars = List.filled_by(last + 1 - first, at => song.bar_of(rhythm, first + at))
  @strike(name, first, bars, late, Manner {})
}

fn Avenue.strike(
  edit self,
  section: Name,
  first: Int,
  bars: [Text],
  late: fn(F64) -> F64,
  manner: Manner,
) {
  position = Position { x: @stands.get(section) else 0.0, y: 0.0 }
  var rng = random.new(manner.seed * 1000 + first)
  for index, marks in bars {
    for step in 0..marks.size {
      if marks[step] != 'x' or rng.chance(manner.loss) { continue }
      steps = F64((first + index) * marks.size + step) + manner.swing[step % manner.swing.size]
      at = steps / F64(marks.size)
      time = nearest(@pace.time_at(at) + late(at) + manner.jitter * rng.normal())
      @coming.push(Strike { section, sensor: "a", time, position })
    }
  }

  @coming.sort_by(strike => arrival(strike, @lags))
}

// The section's strikes take this many milliseconds to reach the server.
pub fn Avenue.hold_back(edit self, name: Name, lag: Int) {
  @lags[name] = lag
  @coming.sort_by(strike => arrival(strike, @lags))
}

fn arrival(strike: Strike, lags: Map<Name, Int>) -> Int {
  strike.time + (lags.get(strike.section) else 0)
}

// Sends an AT for a truck or a section.
pub fn Avenue.report_at(edit self, name: Name, x: F64) {
  expect @parade.locate(name, @now, Position { x, y: 0.0 }, @now) == :located
}

// ## The clock

pub fn Avenue.time_at(self, position: F64) -> Int { nearest(@pace.time_at(position)) }

// Lets the server hear what's played until then, and notes everyone's state every half second.
pub fn Avenue.advance_to(edit self, position: F64) {
  until = @time_at(position)
  while @now < until { @step_toward(until) }
}

pub fn Avenue.advance_to_middle(edit self, bar: Int) { @advance_to(F64(bar) + 0.5) }

fn Avenue.step_toward(edit self, until: Int) {
  @now = min(@now + 500, until)
  due = @coming.partition_point(strike => arrival(strike, @lags) < @now)
  for strike in @coming[..due] { @parade.tally(@parade.hear(strike, @now)) }

  @coming.remove_range(0, due)
  states = @states()
  for at, name in @parade.sections.keys().sorted() {
    _ = @seen.get_or_insert(name, []).push_unique(states[at])
  }
}

// ## Commands and queries

pub fn Avenue.say(edit self, lines: Str) {
  for line in lines.lines() {
    talk.carry_out(edit @parade, line, @now)
    @song.learn(line)
  }
}

pub fn Avenue.say_in(edit self, bar: Int, lines: Str) {
  @advance_to_middle(bar)
  @say(lines)
}

// Calls the tempo that the parade has come to, or else the lead would be blamed for it.
pub fn Avenue.call_tempo_in(edit self, bar: Int) { @say_in(bar, "TEMPO {@pace.to}") }

pub fn Avenue.ask(self, query: Str) -> List<Text> { talk.answer(@parade, query, @now) }

// The first line of the answer that begins this way.
pub fn Avenue.line(self, query: Str, start: Str) -> Text {
  @ask(query).first_where(line => line.starts_with(start)) else panic("there's no such line")
}

// The number in one of that line's fields, such as `ahead=12`.
pub fn Avenue.figure(self, query: Str, start: Str, field: Str) -> Int {
  word = @line(query, start).words().first_where(each => each.starts_with("{field}="))
  word?.cut('=').1?.to_int() else panic("there's no such figure")
}

// The first line of STATUS.
pub fn Avenue.heading(self) -> Text { @ask("STATUS")[0] }

pub fn Avenue.heading_in(edit self, bar: Int) -> Text {
  @advance_to_middle(bar)
  @heading()
}

// The parade's count of bars.
pub fn Avenue.bar(self) -> Int { @figure("STATUS", "parade ", "bar") }

pub fn Avenue.ahead(self, name: Str) -> Int { @figure("STATUS", "section {name} ", "ahead") }

// How long after its own beat a section hears that of another, or of a truck.
pub fn Avenue.lands(self, name: Str, source: Name) -> Int {
  kind = if @song.sheets.has(source) { "section" } else { "truck" }
  @figure("HEARS {name}", "{kind} {source} ", "lands")
}

pub fn Avenue.state(self, name: Str) -> Text { state_of(@line("STATUS", "section {name} ")) }

// Each section's state, in order of name.
pub fn Avenue.states(self) -> List<Text> {
  @ask("STATUS").filter(line => line.starts_with("section ")).map(line => state_of(line))
}

fn state_of(line: Str) -> Text { line.words().get(2) else panic("it has no state") }

// A section's state in the middle of a bar.
pub fn Avenue.state_in(edit self, name: Str, bar: Int) -> Text {
  @advance_to_middle(bar)
  @state(name)
}

// ## Verdicts

fn is_blame(state: Str) -> Bool { state is "rushing" | "dragging" | "lost" }

pub fn Avenue.was_blamed(self, name: Name) -> Bool { @seen[name].any(state => is_blame(state)) }

// Advances the clock, and expects nobody to be blamed on the way.
pub fn Avenue.advance_unblamed_to(edit self, position: F64) {
  until = @time_at(position)
  while @now < until {
    @step_toward(until)
    expect @ask("STATUS").filter(line => line.words().any(word => is_blame(word))) == []
  }
}

// Expects everyone to be in time, and the count to be right, in the middle of a bar that's played
// `late`. Nobody may be blamed on the way there.
pub fn Avenue.expect_together(edit self, bar: Int, late: Int) {
  @advance_unblamed_to(F64(bar) + 0.5 + F64(late) / @pace.bar_length_at(bar))
  expect @states().all(state => state == "in_time")
  expect @bar() == bar
}

// Expects a section's state and `ahead` in the middle of a bar. The figure may be `slack` out.
pub fn Avenue.expect_verdict(
  edit self,
  name: Str,
  bar: Int,
  state: Str,
  ahead: Int,
  slack: Int = 3,
) {
  expect "{bar} {name} {@state_in(name, bar)}" == "{bar} {name} {state}"
  expect (@ahead(name) - ahead).abs() <= slack
}

// Expects the right count in every bar from `first` to 98, and these sections to be so far `ahead`.
// `began` has to name one that's rushing.
pub fn Avenue.expect_from(edit self, first: Int, aheads: [(Str, Int)], slack: Int = 3) {
  for bar in first..=98 {
    @advance_to_middle(bar)
    expect @bar() == bar
    for (name, ahead) in aheads {
      state = if ahead > 40 { "rushing" } else if ahead < -40 { "dragging" } else { "in_time" }
      @expect_verdict(name, bar, state, ahead, slack)
    }

    began = @ask("STATUS").first_where(line => line.starts_with("began "))
    expect began?.words().get(1) == aheads.first_where(each => each.1 > 40)?.0
  }
}
