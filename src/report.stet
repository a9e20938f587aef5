// Words the answers to queries, as lists of lines.
import ./parade { Parade }
import ./protocol { Query }

pub fn answer(parade: Parade, query: Query) -> List<Text> {
  match query {
    :plan => plan(parade)
  }
}

// The commands that would set this parade up again.
fn plan(parade: Parade) -> List<Text> {
  parade.sections.keys()
    .sorted()
    .map(name => "SECTION {name} {parade.sections.at(name).notation()}")
}
