// Words the answers to queries, as lists of lines.
import ./drift { Trend }
import ./fate { Fate }
import ./grid { Grid, nearest }
import ./parade { Name, Parade, Refusal, Run }
import ./position { Position }
import ./protocol { Query }
import ./route

pub fn answer(parade: Parade, query: Query, now: Int) -> List<Text> {
  match query {
    :plan => plan(parade, now)
    :status => status(parade, now)
    :hears(name) => hears(parade, name, now)
    :delays => delays(parade, now)
    :counts => Fate.all.map(fate => "{fate.name} {parade.tallies.get(fate) else 0}")
  }
}

// The commands that would set this parade up again.
fn plan(parade: Parade, now: Int) -> List<Text> {
  var lines = List<Text>()
  if parade.form is some(form) { lines.push("FORM {form}") }
  for name in parade.sections.keys().sorted() {
    section = parade.sections.at(name)
    lines.push("SECTION {name} {section.score.pattern.notation()}")
    for each in section.score.parts {
      rhythm = each.pattern?.notation() else "rest"
      lines.push("PART {name} {each.bars.first} {each.bars.last} {rhythm}")
    }

    for each in section.breaks.planned { lines.push("BREAK {name} {each.first} {each.last}") }
  }

  for name in parade.trucks.keys().sorted() {
    lines.push("TRUCK {name}")
    lines.push("DELAY {name} {parade.trucks.at(name).delay}")
  }

  lines.push("AIR {parade.air}")
  if parade.lead is some(lead) { lines.push("LEAD {lead}") }
  run = parade.run else return lines
  rerun = Run.new(run.start_as_of(now), run.tempo)
  lines.push("START {rerun.start} {rerun.tempo}")

  // If the count has been put back since a GOTO, its bar may be beyond the next.
  if (parade.route.gotos.last(), parade.form) is (some(latest), some(form)) {
    goto = latest.said_by(rerun.next_bar(now), form)
    lines.push("GOTO {goto.bar} {goto.form_bar}")
  }

  lines
}

fn status(parade: Parade, now: Int) -> List<Text> {
  run = parade.run else fail Refusal.not_started
  if now < run.start { fail Refusal.not_started }
  bar = run.pulse.bar_at(now)
  var lines: List<Text> = ["parade bar={bar} planned={run.tempo}"], is_anyone_rushing = false
  if parade.form is some(form) {
    form_bar = parade.route.bar_in_pass(form, bar)
    lines[0].add(" pass={route.pass_of(form, bar, form_bar)} form_bar={form_bar}")
  }

  for name in parade.sections.keys().sorted() {
    footing = parade.footing(run, name, now)
    trend = if footing is :playing { parade.trend(name, bar) } else { none }
    state = trend?.verdict.name else footing.name
    lines.push("section {name} {state}{section_fields(parade, name, trend, now)}")
    if trend?.verdict == :rushing { is_anyone_rushing = true }
  }

  if is_anyone_rushing and parade.origin is some(origin) {
    lines.push("began {origin.section} bar={origin.spot.bar} at={origin.spot.position.notation()}")
  }

  lines
}

fn section_fields(parade: Parade, name: Name, trend: Trend?, now: Int) -> Text {
  var fields = ""
  if parade.sections.at(name).locator.position() is some(position) {
    fields.add(" at={position.notation()}")
  }

  if parade.playing_beat(name, now) is some(beat) {
    fields.add(" tempo={beat.tempo().to_fixed(1)}")
  }

  if parade.lead != name and parade.sound_delay(name) is some(delay) {
    fields.add(" sound={delay}")
  }

  latest = trend else return fields
  fields.add(if parade.lead == name { " gain={latest.ahead}" } else { " ahead={latest.ahead}" })
  if latest.verdict is not :in_time and latest.onset is some(onset) {
    fields.add(" since_bar={onset.bar} since_at={onset.position.notation()}")
  }

  fields
}

// What reaches a section: its cue, and then each other section and each truck that has a position.
fn hears(parade: Parade, name: Name, now: Int) -> List<Text> {
  section = parade.sections.get(name) else fail Refusal.unknown_name
  listener = section.locator.position() else fail Refusal.no_position
  sound = parade.soundscape() else fail Refusal.no_position
  own = parade.playing_beat(name, now)

  var lines: List<Text> = ["cue {sound.cue(listener).name}"]
  for other in parade.sections.keys().sorted() {
    if other == name { continue }
    position = parade.sections.at(other).locator.position() else continue
    arrival = sound.travel(position, listener)
    landing = landing_field(parade.playing_beat(other, now), arrival, own, now)
    lines.push("section {other} {path_fields(position, listener, arrival)}{landing}")
  }

  relayed = parade.playing_beat(parade.lead else panic("a soundscape has a lead"), now)
  for truck in sound.trucks.sorted_by(each => each.name[..]) {
    arrival = sound.arrival(truck, listener)
    landing = landing_field(relayed, arrival, own, now)
    lines.push("truck {truck.name} {path_fields(truck.position, listener, arrival)}{landing}")
  }

  lines
}

fn path_fields(from: Position, to: Position, arrival: Int) -> Text {
  "meters={from.distance_to(to).to_fixed(1)} sound={arrival}"
}

// How long after a section's own beat it hears that same beat from elsewhere, if both are playing.
fn landing_field(played: Grid?, arrival: Int, own: Grid?, now: Int) -> Text {
  (some(theirs), some(ours)) = (played, own) else return ""
  " lands={nearest(theirs.time_at(ours.position_at(now))) + arrival - now}"
}

fn delays(parade: Parade, now: Int) -> List<Text> {
  parade.trucks.keys().sorted().map(name => {
    "truck {name} delay={parade.trucks.at(name).delay} {advice_fields(parade, name, now) else "no_position"}"
  })
}

// A truck is tuned for the sections that follow it.
fn advice_fields(parade: Parade, name: Name, now: Int) -> Text? {
  sound = try parade.soundscape()
  truck = try sound.trucks.first_where(each => each.name == name)
  located = parade.sections.keys()
    .filter_map(each => (each, try parade.sections.at(each).locator.position()))
  followers = sound.followers(name, located.map(each => each.1)).map(at => located[at])
  stale = stale_field(parade, name, followers.map(each => each.0), now)
  advice = sound.advise(truck, followers.map(each => each.1)) else return "no_listeners{stale}"
  "echo={advice.echo_now} suggest={advice.delay} echo_then={advice.echo_then}{stale}"
}

// Names the stale positions among a truck's, the lead's and its followers'.
fn stale_field(parade: Parade, truck: Name, followers: [Name], now: Int) -> Text {
  var stale = parade.sections.keys().filter(
    each => (parade.lead == each or followers.has(each))
      and parade.sections.at(each).locator.is_stale(now)
  )
  if parade.trucks.at(truck).locator.is_stale(now) { stale.push(truck) }
  if stale.is_empty() { "" } else { " stale={stale.sorted().join(",")}" }
}
