// The state that every connection shares. A change runs on a draft, so one that's refused or panics
// leaves the parade as it was.
import shared_state { SharedState, Table, Visitor }
import ./pattern { Pattern }

const max_sections = 64

pub shared port Shared = SharedState<Parade>

pub type Name = Text where is_name(it)

fn is_name(text: Str) -> Bool {
  1 <= text.size <= 32 and text.bytes.all(byte => byte is 'a'..='z' | '0'..='9' | '_' | '-')
}

pub type Refusal = full

pub type Parade { pub readonly sections: Table<Name, Pattern> = Table() }

fn Parade.visit_tables(edit self, edit visitor: Visitor) { @sections.visit(edit visitor) }

pub fn new() -> SharedState<Parade> { shared_state.new(Parade {}, Parade.visit_tables) }

pub fn Parade.set_section(edit self, name: Name, pattern: Pattern) {
  if @sections.size() >= max_sections and not @sections.has(name) { fail Refusal.full }
  @sections.put(name, pattern)
}
