// Words the answers to queries, as lists of lines.
import ./fate { Fate }
import ./parade { Name, Parade, Refusal, Run }
import ./protocol { Query }

pub fn answer(parade: Parade, query: Query, now: Int) -> List<Text> {
  match query {
    :plan => plan(parade)
    :status => status(parade, now)
    :counts => Fate.all.map(fate => "{fate.name} {parade.counts.get(fate) else 0}")
  }
}

// The commands that would set this parade up again.
fn plan(parade: Parade) -> List<Text> {
  var lines = List<Text>()
  for name in parade.sections.keys().sorted() {
    section = parade.sections.at(name)
    lines.push("SECTION {name} {section.pattern.notation()}")
    for each in section.breaks.planned { lines.push("BREAK {name} {each.first} {each.last}") }
  }

  if parade.lead is some(lead) { lines.push("LEAD {lead}") }
  if parade.run is some(run) { lines.push("START {run.start} {run.tempo}") }
  lines
}

fn status(parade: Parade, now: Int) -> List<Text> {
  run = parade.run else fail Refusal.not_started
  if now < run.start { fail Refusal.not_started }
  var lines: List<Text> = ["parade bar={run.pulse.bar_at(now)} planned={run.tempo}"]
  for name in parade.sections.keys().sorted() { lines.push(section_line(parade, run, name, now)) }

  lines
}

fn section_line(parade: Parade, run: Run, name: Name, now: Int) -> Text {
  section = parade.sections.at(name)
  footing = parade.footing(run, name, now)
  var line = "section {name} {footing.name}"
  if section.locator.position() is some(position) { line.add(" at={position.notation()}") }
  if footing is :playing and section.beat_at(now) is some(beat) {
    line.add(" tempo={beat.tempo().to_fixed(1)}")
  }

  line
}
