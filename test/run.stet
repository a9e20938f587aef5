// Plays the largest parade through the built server, over real sockets: 64 sections of 64 sensors,
// and 64 trucks. One section rushes, and eight stumble all the time, which
// keeps them searching. It begins with a backlog, and the server has to catch up with the clock.
// It's then played again with a form, in which each section has 64 parts of one bar, and a
// third time with a GOTO in each bar.
import codec
import exec
import net
import random
import settings
import sha256
import server/listener

const token: Literal = "director-0123456789abcdef"
const sensor_key: Literal = "sensor-key-0123456789abcdef0123456789"

const sections = 64
const sensors = 64
const backlog_bars = 24  // at 120 beats a minute, so each is a second
const max_bars = 120
const rusher = 5
const first_confused = 56
const longest_pattern = "x.xxx.xxx.xxx.xx|xx.xx.xxx.xxx.xx|x.xxx.xxx.xxxx.x|xxx.xx.xx.xx.xxx"
const parts = 64

fn main() {
  port = settings.port("PORT") else panic("PORT isn't set")
  for (has_form, has_gotos) in [(false, false), (true, false), (true, true)] {
    play_parade(port, has_form, has_gotos)
  }
}

fn play_parade(port: net.Port, has_form: Bool, has_gotos: Bool) {
  server = start_server(port)
  socket = net.connect("127.0.0.1", port)
  var director = listener.wrap_outgoing(socket.id(), 30s)
  :ok(udp) = Udp.connect("127.0.0.1", port) else panic("there's no UDP socket")

  command(edit director, "AUTH {token}")
  start = Clock.now().ms() - 1000 * backlog_bars
  plan(edit director, udp, start, has_form)

  began = Clock.monotonic()
  var sent = sections, bar = 1
  while start + 1000 * bar <= Clock.now().ms() {
    if bar > max_bars { panic("the server never caught up with the parade") }
    for section in 0..sections {
      steps = if section >= first_confused { 12 } else if has_form { steps_in(bar) } else { 8 }
      sent += play_bar(edit director, udp, start, section, bar, steps, sent)
    }

    // The parts come round every four bars, so the drummers needn't know of this.
    if has_gotos {
      command(edit director, "GOTO {bar} {(5 * bar - 1) % parts + 1}")
    }

    bar += 1
  }

  Log.line("{sent} reports in {Clock.monotonic() - began}")
  check_answers(edit director)
  check_largest_plan(edit director, has_form, has_gotos)
  if exec.stop(server, :term, 10s) is not :exited(0) { panic("the server didn't stop cleanly") }
}

fn start_server(port: net.Port) -> exec.Child {
  program = Env.get("PROGRAM") else panic("PROGRAM isn't set")
  variables: List<exec.EnvVar> = [
    exec.EnvVar { name: "TOKENS", value: "director:{token}" },
    exec.EnvVar { name: "SENSOR_KEY", value: "{sensor_key}" },
  ]
  :started(server) = exec.start(
    exec.any_program(program, ["--listen", "127.0.0.1:{port}"]),
    exec.Start { output: :pipe, error: :inherit, settings: variables },
  ) else panic("the server didn't start")
  if Exec.stream(server, :output)?.next() is none { panic("the server didn't start") }
  server
}

// Each section has a truck beside it.
fn plan(edit director: listener.Connection, udp: net.Socket, start: Int, has_form: Bool) {
  var positions = ""
  for section in 0..sections {
    rhythm = if section >= first_confused { longest_pattern } else { "xxxxxxxx" }
    command(edit director, "SECTION s{section} {rhythm}")
    command(edit director, "TRUCK t{section}")
    positions.add("AT t{section} {start} {10 * section} 1\n")
  }

  if has_form { write_parts(edit director) }
  command(edit director, "START {start} 120")
  send(udp, positions)
}

fn write_parts(edit director: listener.Connection) {
  command(edit director, "FORM {parts}")
  longest = longest_pattern.split('|').list()
  for bar in 1..=parts {
    command(edit director, "PART * {bar} {bar} {"x".repeat(steps_in(bar))}")
    rhythm = List.filled_by(4, at => longest[(bar + at) % 4]).join("|")
    for section in first_confused..sections {
      command(edit director, "PART s{section} {bar} {bar} {rhythm}")
    }
  }
}

// Of a part, which has a stroke on every step.
fn steps_in(bar: Int) -> Int { [8, 10, 6, 8][bar % 4] }

// Returns how many strikes it sent. It waits for the server to count them, so none are dropped.
fn play_bar(
  edit director: listener.Connection,
  udp: net.Socket,
  start: Int,
  section: Int,
  bar: Int,
  steps: Int,
  sent_before: Int,
) -> Int {
  gained = if section == rusher { 15 * max(bar - 12, 0) } else { 0 }
  var rng = random.stream(section, bar)
  for step in 0..steps {
    stumble = if section >= first_confused { rng.below(70) } else { 0 }
    time = start + 1000 * (bar - 1) + 1000 * step / steps + stumble - gained
    lines =
      List.filled_by(sensors, it => "STRIKE s{section} d{it} {time + it % 7} {10 * section} 0")
    send(udp, lines.join("\n"))
  }

  deadline = Clock.monotonic() + 10s
  while counted(edit director) < sent_before + steps * sensors {
    if Clock.monotonic() > deadline { panic("some strikes were never counted") }
  }

  steps * sensors
}

fn check_answers(edit director: listener.Connection) {
  status = ask(edit director, "STATUS")
  if status.count(line => line.contains(" in_time ")) != first_confused - 1
      or status.count(line => line.contains(" lost ")) != sections - first_confused
      or not status.any(line => line.starts_with("section s{rusher} rushing "))
      or not status.any(line => line.starts_with("began s{rusher} ")) {
    panic("the status is wrong: {status}")
  }

  if ask(edit director, "HEARS s1").size != 2 * sections { panic("a source is missing") }
  if ask(edit director, "DELAYS").count(line => line.contains("suggest=")) != sections - 1 {
    panic("a truck has no suggestion")
  }
}

// Every section but the lead gets the longest name, and all get the most breaks and parts.
fn check_largest_plan(edit director: listener.Connection, has_form: Bool, has_gotos: Bool) {
  for section in 1..sections {
    command(edit director, "REMOVE s{section}")
    command(edit director, "SECTION {section.zero_pad(32)} {longest_pattern}")
  }

  for bar in 999_001..=1_000_000 { command(edit director, "BREAK * {bar} {bar}") }

  if has_form {
    command(edit director, "FORM 1000")
    for bar in 1..=parts {
      command(edit director, "PART * {bar} {bar} {longest_pattern}")
    }
  }

  var lines = 1003 * sections + 3 + if has_form { parts * sections + 1 } else { 0 }
  if has_gotos {
    command(edit director, "GOTO 1 1000")
    lines += 1
  }

  if ask(edit director, "PLAN").size != lines { panic("the plan is incomplete") }
}

fn send(udp: net.Socket, body: Str) {
  signature = codec.hex(sha256.hmac_bytes("{sensor_key}", body))
  if Udp.write(udp, "{signature}\n{body}") is not :sent { panic("a datagram wasn't sent") }
}

fn counted(edit director: listener.Connection) -> Int {
  ask(edit director, "COUNTS").sum(line => line.cut(' ').1?.to_int() else panic("not a count"))
}

fn command(edit director: listener.Connection, line: Str) {
  director.send("{line}\n")
  if not director.read_line(512).starts_with("OK") { panic("a command was refused") }
}

fn ask(edit director: listener.Connection, query: Str) -> List<Text> {
  director.send("{query}\n")
  count = director.read_line(512).strip_prefix("OK ")?.to_int() else panic("a query was refused")
  List.filled_by(count, _ => director.read_line(512).utf8_lossy())
}
