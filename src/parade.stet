// The state that every connection shares. A change runs on a draft, so one that's refused or panics
// leaves the parade as it was. Times are Unix milliseconds.
import shared_state { SharedState, Table, Visitor }
import ./breaks { Break, Breaks }
import ./grid { Grid, Tempo }
import ./pattern { Pattern }
import ./section { Footing, Section }

const max_sections = 64
const max_start_distance = 24 * 3_600_000  // how far a start may be from now

pub shared port Shared = SharedState<Parade>

pub type Name = Text where is_name(it)

fn is_name(text: Str) -> Bool {
  1 <= text.size <= 32 and text.bytes.all(byte => byte is 'a'..='z' | '0'..='9' | '_' | '-')
}

pub type Refusal = full | unknown_name | is_lead | not_started | bad_time

// A parade that has been started.
pub data Run {
  start: Int,    // the downbeat of bar 1
  tempo: Tempo,  // what the director wants
  pulse: Grid,   // the parade's count of bars, as the lead plays it
}

pub type Parade {
  pub readonly sections: Table<Name, Section> = Table(),
  pub readonly lead: Name? = none,  // none only while there are no sections
  pub readonly run: Run? = none,
}

fn Parade.visit_tables(edit self, edit visitor: Visitor) { @sections.visit(edit visitor) }

pub fn new() -> SharedState<Parade> { shared_state.new(Parade {}, Parade.visit_tables) }

// ## The director's plan

// A section that's already there keeps its breaks, and its beat is found afresh.
pub fn Parade.set_section(edit self, name: Name, pattern: Pattern, now: Int) {
  first_bar = max(@run?.pulse.bar_at(now) else 1, 1)
  if edit @sections.get_to_edit(name) is some(section) {
    return section.change_pattern(pattern, first_bar)
  }

  if @sections.size() >= max_sections { fail Refusal.full }
  @sections.put(name, Section.new(pattern, Breaks.new(), first_bar))
  if @lead is none { @lead = name }
}

pub fn Parade.remove(edit self, name: Name) {
  if @lead == name { fail Refusal.is_lead }
  if not @sections.has(name) { fail Refusal.unknown_name }
  @sections.remove(name)
}

pub fn Parade.set_lead(edit self, name: Name) {
  if not @sections.has(name) { fail Refusal.unknown_name }
  @lead = name
}

// With no name, it's a break for every section.
pub fn Parade.add_break(edit self, name: Name?, added: Break) {
  for each in @sections_named(name) {
    if not @sections.at_to_edit(each).add_break(added) { fail Refusal.full }
  }
}

pub fn Parade.clear_breaks(edit self, name: Name?) {
  for each in @sections_named(name) { @sections.at_to_edit(each).clear_breaks() }
}

fn Parade.sections_named(self, name: Name?) -> List<Name> {
  wanted = name else return @sections.keys()
  if not @sections.has(wanted) { fail Refusal.unknown_name }
  [wanted]
}

// Keeps the plan, and forgets all that has been played.
pub fn Parade.start(edit self, start: Int, tempo: Tempo, now: Int) {
  if not (now - max_start_distance <= start <= now + max_start_distance) { fail Refusal.bad_time }
  @run = Run { start, tempo, pulse: Grid.through(1.0, F64(start), grid.bar_length_at(tempo)) }
  for name in @sections.keys() {
    edit section = @sections.at_to_edit(name)
    section = Section.new(section.pattern, section.breaks, 1)
  }
}

// The pulse changes too, so that a new tempo can be found after a break.
pub fn Parade.set_tempo(edit self, tempo: Tempo, now: Int) {
  edit run = @run else fail Refusal.not_started
  from = max(now, run.start)
  run.tempo = tempo
  run.pulse = Grid.through(run.pulse.position_at(from), F64(from), grid.bar_length_at(tempo))
}

// ## Playing

// Where a section's beat should be, going by the rest of the parade.
fn Parade.expected_beat(self, run: Run, _name: Name) -> Grid { run.pulse }

pub fn Parade.footing(self, run: Run, name: Name, time: Int) -> Footing {
  section = @sections.at(name)
  own = section.beat_at(time)
  section.footing((own else @expected_beat(run, name)).bar_at(time), own is not none)
}
