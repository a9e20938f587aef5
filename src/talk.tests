// Lets the rig in avenue.tests talk to a parade with no connection. main.tests tests the real ones.

// Does what a line of the director's says, with no connection. It fails if that's refused.
pub fn carry_out(edit parade: Parade, line: Str, now: Int) {
  match protocol.parse(line) {
    :change(change) => apply(edit parade, change, now)
    :set_delay(truck, delay) => parade.set_delay(truck, delay)
    :query(_) => panic("a query has an answer")
  }
}

pub fn answer(parade: Parade, line: Str, now: Int) -> List<Text> {
  :query(query) = protocol.parse(line) else panic("it isn't a query")
  report.answer(parade, query, now)
}
