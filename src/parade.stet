// The state that every connection shares. A change runs on a draft, so one that's refused or panics
// leaves the parade as it was. Times are Unix milliseconds.
part counting, finding, judging, pulse

import shared_state { SharedState, Table, Visitor }
import ./acoustics { Celsius, Delay, Soundscape, Source }
import ./bars { BarRange }
import ./breaks { Breaks }
import ./carriers
import ./drift { Spot, Trend }
import ./fate { Fate }
import ./grid { Grid, Tempo }
import ./pattern { Pattern }
import ./poll { Poll }
import ./position { Locator, Position }
import ./route { Goto, Route }
import ./score { Form, Misfit, Part, Score }
import ./search { ByEye, Expected }
import ./section { Footing, Reference, Section }
import ./sensor { Sensor }
import ./track { truest_position }

const max_sections = 64
const max_trucks = 64
const max_sensors = 4096
const max_clock_lead = 500                 // how far a sensor's clock may be ahead of the server's
const max_start_distance = 24 * 3_600_000  // how far a start may be from now

pub shared port Shared = SharedState<Parade>

pub type Name = Text where is_name(it)

fn is_name(text: Str) -> Bool {
  1 <= text.size <= 32 and text.bytes.all(byte => byte is 'a'..='z' | '0'..='9' | '_' | '-')
}

pub type Refusal = full | unknown_name | name_taken | is_lead | not_started | no_position | bad_time

pub data Strike { section: Name, sensor: Name, time: Int, position: Position }

pub data Truck { delay: Delay = 0, locator: Locator = Locator.new() }

// A parade that has been started.
pub data Run {
  start: Int,    // the downbeat of bar 1
  tempo: Tempo,  // what the director wants
  tempo_since: Int,
  pulse: Grid,          // the parade's count of bars, as the lead plays it
  lead_beat: Grid,      // the pulse, as the lead or a TEMPO last set it
  carried_at: Int = 0,  // when the others were last asked for it
  slips: List<Slip> = [],
}

pub fn Run.new(start: Int, tempo: Tempo) -> Run {
  pulse = Grid.through(1.0, F64(start), grid.bar_length_at(tempo))
  Run { start, tempo, tempo_since: start, pulse, lead_beat: pulse }
}

// When bar 1 would have begun, for the director's tempo to reach the bar that the parade is in.
pub fn Run.start_as_of(self, now: Int) -> Int {
  planned = Grid.through(@pulse.position_at(now), F64(now), grid.bar_length_at(@tempo))
  grid.nearest(planned.time_at(1.0))
}

// Before the downbeat, it's bar 1.
pub fn Run.next_bar(self, now: Int) -> Int { max(@pulse.bar_at(now) + 1, 1) }

pub type Parade {
  pub readonly sections: Table<Name, Section> = Table(),
  pub readonly trucks: Table<Name, Truck> = Table(),
  pub readonly air: Celsius = 25.0,
  pub readonly lead: Name? = none,  // none only while there are no sections
  pub readonly form: Form? = none,
  pub readonly route: Route = Route.new(),
  pub readonly run: Run? = none,
  pub readonly origin: Origin? = none,
  pub readonly tallies: Map<Fate, Int> = Map(),    // of the sensors' reports
  sensors: Table<(Name, Name), Sensor> = Table(),  // by section and sensor
  entry: Entry? = none,
  decided: Entry? = none,  // the latest, until there's a new lead or a new score for it
  counted_from: Int = 0,   // the latest `due_in` of an Entry that has been decided
}

fn Parade.visit_tables(edit self, edit visitor: Visitor) {
  @sections.visit(edit visitor)
  @trucks.visit(edit visitor)
  @sensors.visit(edit visitor)
}

pub fn new() -> SharedState<Parade> { shared_state.new(Parade {}, Parade.visit_tables) }

// ## The director's plan

// A section that's already there keeps its breaks and its parts.
pub fn Parade.set_section(edit self, name: Name, pattern: Pattern, now: Int) {
  if @sections.has(name) {
    return @change_score(name, @score_of(pattern, @sections.at(name).score.parts), now)
  }

  if @trucks.has(name) { fail Refusal.name_taken }
  if @sections.size() >= max_sections { fail Refusal.full }
  @sections.put(name, Section.new(Frozen.of(@score_of(pattern, [])), Breaks.new(), @first_bar(now)))
  if @lead is none { @lead = name }
}

fn Parade.score_of(self, take pattern: Pattern, take parts: List<Part>) -> Score {
  Score.new(pattern, @form, parts).along(@route)
}

// The section's beat is found afresh.
fn Parade.change_score(edit self, name: Name, take written: Score, now: Int) {
  (first_bar, bar) = (@first_bar(now), @bar_reached(name, now))
  if @lead == name { @judge_afresh(name, now) }
  @sections.at_to_edit(name).change_score(written, first_bar, bar, now)
}

// The bar from which a section that's changed now is due to play.
fn Parade.first_bar(self, now: Int) -> Int { max(@run?.pulse.bar_at(now) else 1, 1) }

pub fn Parade.set_form(edit self, form: Form?, now: Int) {
  if form != @form { @route = Route.new() }
  @form = form
  for name in @sections.keys() {
    @set_parts(name, if form is none { [] } else { @sections.at(name).score.parts }, now)
  }
}

// With no name, it's a part for every section.
pub fn Parade.add_part(edit self, name: Name?, added: Part, now: Int) {
  names = @sections_named(name)
  if added.bars.last > (@form else fail Misfit.no_form) { fail Misfit.bad_bars }
  for each in names {
    @set_parts(each, score.with_part(@sections.at(each).score.parts, added), now)
  }
}

pub fn Parade.clear_parts(edit self, name: Name?, now: Int) {
  for each in @sections_named(name) { @set_parts(each, [], now) }
}

// Leaves the section alone if that doesn't change what it's written to play.
fn Parade.set_parts(edit self, name: Name, take parts: List<Part>, now: Int) {
  before = @sections.at(name).score
  after = @score_of(before.pattern, parts)
  if not before.is_same_from(after, @bar_reached(name, now)) { @change_score(name, after, now) }
}

// With no `bar`, it's the next.
pub fn Parade.go_to(edit self, bar: Int?, form_bar: Int, now: Int) {
  // **Sending it again.** The one that's in force is accepted, and changes nothing at all.
  claim if (old self).is_in_force(bar, form_bar, now) { succeeds and identical(self, old self) }

  // **The count.** A GOTO leaves it alone, and takes effect in the next bar.
  claim identical(@run, old @run) and @form == old @form
  claim if succeeds and not (old self).is_in_force(bar, form_bar, now) {
    @run is some(run)
      and @route.gotos.last()
        == Goto { bar: bar else run.next_bar(now), form_bar, from: run.next_bar(now) }
  }

  claim if succeeds and not (old self).is_in_force(bar, form_bar, now) and @run is some(run) {
    every each: Int {
      @route.skipped_at(each)
        == if each < run.next_bar(now) {
          (old @route).skipped_at(each)
        } else {
          form_bar - (bar else run.next_bar(now))
        }
    }
  }

  // Nobody is judged afresh, and no BREAK is added or canceled.
  claim Section.judge_afresh never called and Section.change_score never called
  claim Section.add_break never called and Section.cancel_breaks never called

  // A new one is refused just if there's no START or no form, or a bar is out of range.
  claim if not (old self).is_in_force(bar, form_bar, now) {
    succeeds
      == ((old @run, old @form) is (some(run), some(form))
        and 1 <= form_bar <= form
        and 1 <= (bar else 1) <= run.next_bar(now))
  }

  claim if fails { identical(self, old self) }

  run = @run else fail Refusal.not_started
  form = @form else fail Misfit.no_form
  next = run.next_bar(now)
  goto = Goto { bar: bar else next, form_bar, from: next }
  if @route.gotos.last() is some(latest) and (latest.bar, latest.form_bar) == (goto.bar, form_bar) {
    return
  }

  if not (1 <= goto.bar <= next and 1 <= form_bar <= form) { fail Misfit.bad_bars }

  @route.add(goto)
  for name in @sections.keys() {
    reached = @bar_of(run, name, now)
    @sections.at_to_edit(name).go_to(@route, reached, now)
    @drop_misplaced_beat(run, name, goto, now)
  }
}

spec fn Parade.is_in_force(self, bar: Int?, form_bar: Int, now: Int) -> Bool {
  (@run, @form, @route.gotos.last()) is (some(run), some(_), some(latest))
    and latest.bar == (bar else run.next_bar(now))
    and latest.form_bar == form_bar
}

pub fn Parade.add_truck(edit self, name: Name) {
  if @trucks.has(name) { return }
  if @sections.has(name) { fail Refusal.name_taken }
  if @trucks.size() >= max_trucks { fail Refusal.full }
  @trucks.put(name, Truck {})
}

pub fn Parade.set_delay(edit self, name: Name, delay: Delay) {
  if not @trucks.has(name) { fail Refusal.unknown_name }
  heard = @sections.keys().filter_map(each => (each, try @sound_delay(each)))
  @trucks.at_to_edit(name).delay = delay
  for (each, before) in heard { @weigh_new_delay(each, before) }
}

pub fn Parade.set_air(edit self, air: Celsius) { @air = air }

pub fn Parade.remove(edit self, name: Name) {
  if @trucks.has(name) { return @trucks.remove(name) }
  if @lead == name { fail Refusal.is_lead }
  if not @sections.has(name) { fail Refusal.unknown_name }
  @sections.remove(name)
  @sensors.retain((key, _) => key.0 != name)
}

pub fn Parade.set_lead(edit self, name: Name, now: Int) {
  if not @sections.has(name) { fail Refusal.unknown_name }
  if @lead != name { @judge_afresh(name, now) }
  @lead = name
}

// With no name, it's a break for every section.
pub fn Parade.add_break(edit self, name: Name?, added: BarRange) {
  for each in @sections_named(name) {
    if not @sections.at_to_edit(each).add_break(added) { fail Refusal.full }
  }
}

pub fn Parade.clear_breaks(edit self, name: Name?, now: Int) {
  for each in @sections_named(name) {
    bar = @bar_reached(each, now)
    @sections.at_to_edit(each).cancel_breaks(bar, now)
  }
}

fn Parade.bar_reached(self, name: Name, now: Int) -> Int {
  if @run is some(run) { @bar_of(run, name, now) } else { 0 }
}

fn Parade.sections_named(self, name: Name?) -> List<Name> {
  wanted = name else return @sections.keys()
  if not @sections.has(wanted) { fail Refusal.unknown_name }
  [wanted]
}

// Keeps the plan, and forgets all that has been played.
pub fn Parade.start(edit self, start: Int, tempo: Tempo, now: Int) {
  if not (now - max_start_distance <= start <= now + max_start_distance) { fail Refusal.bad_time }
  @run = Run.new(start, tempo)
  @route = Route.new()
  @origin = none
  @entry = none
  @decided = none
  @counted_from = 0
  @tallies.clear()
  @sensors.retain((_, _) => false)
  for name in @sections.keys() {
    edit section = @sections.at_to_edit(name)
    section.start_again()
  }
}

// The pulse changes too, so that a new tempo can be found after a break.
pub fn Parade.set_tempo(edit self, tempo: Tempo, now: Int) {
  edit run = @run else fail Refusal.not_started
  from = max(now, run.start)
  run.tempo = tempo
  run.tempo_since = from
  run.pulse = Grid.through(run.pulse.position_at(from), F64(from), grid.bar_length_at(tempo))
  run.lead_beat = run.pulse
}

// ## Playing

pub fn Parade.tally(edit self, fate: Fate) { @tallies.increment(fate) }

// Records where a section or a truck was at `time`.
pub fn Parade.locate(edit self, name: Name, time: Int, position: Position, now: Int) -> Fate {
  if time > now + max_clock_lead { return :in_future }
  if edit @trucks.get_to_edit(name) is some(truck) {
    truck.locator.report_once(time, position)
  } else {
    edit section = @sections.get_to_edit(name) else return :unknown_name
    section.locator.report_once(time, position)
  }

  :located
}

pub fn Parade.hear(edit self, strike: Strike, now: Int) -> Fate {
  // A section hears a strike only if its sensor has never reported it before.
  claim before Section.follow(_, time) { Sensor.admit(time: time) returned true }
  claim before Locator.report(_, time, _) { Sensor.admit(time: time) returned true }
  claim Section.follow.calls.size <= 1

  Strike { section: name, time, .. } = strike
  if not @sections.has(name) { return :unknown_name }
  if time > now + max_clock_lead { return :in_future }

  key = (name, strike.sensor)
  if @sensors.size() >= max_sensors and not @sensors.has(key) { return :full }

  // A repeat goes no further, but before the start it's tallied like any other strike.
  if not @sensors.get_or_insert(key, Sensor.new()).admit(time) {
    return if @run_at(time) is none { :not_started } else { :repeated }
  }

  // A new one gives a position even before the start, so that the crew can set the trucks.
  @sections.at_to_edit(name).locator.report(time, strike.position)

  // The vote may move the pulse, so the run is only read after it.
  @poll_sections(time)
  run = @run_at(time) else return :not_started

  if @lead_section().beat_at(time) is some(lead) {
    @sections.at_to_edit(name).check_place(time, lead)
  }

  fate = @sections.at_to_edit(name).follow(time) else @search(run, strike)
  if fate is :matched | :stray and @lead == name {
    @notice_entry(run.pulse, time, was_searched: false)
  }

  if fate is not :in_break { @keep_pulse(run, name, time) }
  @judge(run, name, time)
  fate
}

// The run that a strike is part of. The first stroke may come before the director's downbeat.
fn Parade.run_at(self, time: Int) -> Run? {
  run = try @run
  if F64(time) < F64(run.start) - grid.bar_length_at(run.tempo) { none } else { run }
}

fn Parade.lead_section(self) -> read Section {
  @sections.at(@lead else panic("a parade with sections has a lead"))
}

// It's none until the lead has reported a position, and it leaves out the trucks that haven't.
pub fn Parade.soundscape(self) -> Soundscape? {
  name = try @lead
  lead = Source { name, position: try @sections.at(name).locator.position(), delay: 0 }
  trucks = @trucks.keys().filter_map(each => {
    truck = @trucks.at(each)
    Source { name: each, position: try truck.locator.position(), delay: truck.delay }
  })

  Soundscape { air: @air, lead, trucks }
}

// How late a section hears the lead.
pub fn Parade.sound_delay(self, name: Name) -> Int? {
  sound = try @soundscape()
  listener = try @sections.at(name).locator.position()
  sound.arrival(sound.cue(listener), listener)
}

// Where a section's beat should be, going by the rest of the parade.
fn Parade.expected_beat(self, run: Run, name: Name) -> Grid {
  delay = @sound_delay(name) else return run.pulse
  run.pulse.later_by(@sections.at(name).judge.expected_lateness(delay))
}

// The bar that a section is in, which may be behind the lead's.
fn Parade.bar_of(self, run: Run, name: Name, time: Int) -> Int {
  (@sections.at(name).beat_at(time) else @expected_beat(run, name)).bar_at(time)
}

pub fn Parade.footing(self, run: Run, name: Name, time: Int) -> Footing {
  // **Whose bar.** Its breaks go by its own beat, or else by the parade's as late as it should
  // play.
  claim if @sections.get(name) is some(section) {
    lateness = if @sound_delay(name) is some(delay) {
      section.judge.expected_lateness(delay)
    } else {
      none
    }

    due = if lateness is some(ms) { run.pulse.later_by(ms) } else { run.pulse }
    bar = (section.beat_at(time) else due).bar_at(time)
    (result is :on_break) == section.breaks.covers(bar)
      and every each in section.breaks.planned + section.breaks.taken {
        if each.first <= bar <= each.last + 12 { result is not :lost }
      }
      and every rest: Int {
        if section.breaks.is_rest(rest) and rest <= bar <= rest + 12 { result is not :lost }
      }
  }

  section = @sections.at(name)
  section.footing(@bar_of(run, name, time), section.beat_at(time) is not none)
}

// The beat that a section is sounding, which is none in a break.
pub fn Parade.playing_beat(self, name: Name, time: Int) -> Grid? {
  if @footing(try @run, name, time) is :playing { @sections.at(name).beat_at(time) } else { none }
}
