// Parses the lines that the director and the sound crew send. README.md describes them.
import ./parade { Name }
import ./pattern { Pattern }

pub type Request = change(Change) | query(Query)
pub type Change = section(Name, Pattern)
pub type Query = plan

// After `:unknown_command` the connection closes, since the client may speak another protocol.
pub type Mistake = unknown_command | bad_name | bad_pattern

pub fn parse(line: Str) -> Request fails Mistake {
  match line.words().list() {
    ["SECTION", name, rhythm] =>
      :change(:section(parse_name(name), pattern.parse(rhythm) else fail :bad_pattern))
    ["PLAN"] => :query(:plan)
    else => fail :unknown_command
  }
}

fn parse_name(word: Str) -> Name fails Mistake { Name.of(word) else fail :bad_name }
