// These tests run the real main on a simulated network and clock.
import codec
import sha256
import tasks
import server/scenarios { checkpoint, send_sigterm, udp_connect_to, wait, write_bytes }
import ./band { Drummer }

with scenarios

const director_token = "director-0123456789abcdef"
const crew_token = "crew-0123456789abcdef"
const sensor_key = "sensor-key-0123456789abcdef0123456789"

// Starts the server, and signs in the connections "director" and "crew".
fn with_server(scenario: fn()) {
  tokens = "TOKENS=director:{director_token},crew:{crew_token}"
  scenarios.run(
    main,
    settings: ["--listen", "127.0.0.1:8090", tokens, "SENSOR_KEY={sensor_key}"],
    () => {
      udp_connect_to("sensors", 8090)
      expect send("director", "AUTH {director_token}\n") == "OK director\n"
      expect send("crew", "AUTH {crew_token}\n") == "OK crew\n"
      scenario()
    },
  )
}

// Sends text on the named connection, which stays open, and returns what arrives within a second.
fn send(connection: Str, text: Str) -> Text {
  write_bytes(connection, text, 1s).bytes().utf8_lossy()
}

// Sends the director's commands, each of which has to succeed.
fn direct(commands: [Str]) {
  expect send("director", commands.join("\n") + "\n") == "OK\n".repeat(commands.size)
}

// The lines of the answer to one of the crew's queries.
fn ask(query: Str) -> List<Text> {
  reply = send("crew", "{query}\n")
  lines = reply.lines()
  expect lines[0] == "OK {lines.size - 1}"
  lines[1..].map(line => "{line}")
}

fn signed(body: Str, key: Str = sensor_key) -> Text {
  "{codec.hex(sha256.hmac_bytes(key, body))}\n{body}"
}

fn send_datagram(name: Str, datagram: [u8]) {
  expect write_bytes(name, datagram, 10ms).bytes().is_empty()
}

// Starts a parade at 120 beats a minute, so that a bar is a second, and returns its start.
fn start_bars_ago(bars: Int) -> Int {
  start = Clock.now().ms() - 1000 * bars
  direct(["START {start} 120"])
  start
}

// The lines that a sensor would send as a section plays these bars in time, `x` meters along.
fn strikes(section: Str, rhythm: Str, start: Int, first: Int, last: Int, x: Int = 0) -> Text {
  played = Drummer { rhythm }.play(first, last, at => F64(start) + 1000.0 * (at - 1.0))
  played.map(each => "STRIKE {section} a {each.time} {x} 0\n").join("")
}

fn counts() -> List<Text> { ask("COUNTS").filter(line => not line.ends_with(" 0")) }

test "the director's patterns are listed, and a new one replaces the old" {
  with_server(() => {
    expect send("director", "SECTION surdo x.\nSECTION caixa xxxx\nSECTION surdo .x\n")
      == "OK\nOK\nOK\n"
    expect send("crew", "PLAN\n")
      == "OK 4\nSECTION caixa xxxx\nSECTION surdo .x\nAIR 25\nLEAD surdo\n"
  })
}

test "the plan lists the breaks, the lead and the start" {
  with_server(() => {
    start = Clock.now().ms() + 60_000
    direct(["SECTION surdo x.", "SECTION caixa xx", "SECTION cuica .x", "BREAK * 9 12"])
    direct(["UNBREAK surdo", "BREAK caixa 3 3", "SECTION caixa xxxx", "LEAD caixa", "REMOVE cuica"])
    direct(["START {start} 140", "TEMPO 142.5", "TRUCK front", "DELAY front 80", "AIR 31.5"])
    expect ask("PLAN") == [
      "SECTION caixa xxxx",
      "BREAK caixa 9 12",
      "BREAK caixa 3 3",
      "SECTION surdo x.",
      "TRUCK front",
      "DELAY front 80",
      "AIR 31.5",
      "LEAD caixa",
      "START {start} 142.5",
    ]
  })
}

test "a command that can't be carried out says why, and changes nothing" {
  with_server(() => {
    direct(["SECTION surdo x."])
    refused = [
      ("REMOVE surdo", "is_lead"),
      ("REMOVE caixa", "unknown_name"),
      ("LEAD caixa", "unknown_name"),
      ("BREAK caixa 1 2", "unknown_name"),
      ("BREAK surdo 2 1", "bad_bars"),
      ("BREAK surdo 0 1", "bad_bars"),
      ("START 5 140", "bad_time"),
      ("START 9223372036854775807 140", "bad_time"),
      ("START now 0", "bad_tempo"),
      ("START now NaN", "bad_tempo"),
      ("TRUCK surdo", "name_taken"),
      ("DELAY surdo 5", "unknown_name"),
      ("DELAY front -1", "bad_delay"),
      ("AIR -300", "bad_air"),
      ("HEARS surdo", "no_position"),
      ("TEMPO 140", "not_started"),
      ("STATUS", "not_started"),
    ]
    for (command, reason) in refused { expect send("director", "{command}\n") == "ERR {reason}\n" }

    expect ask("PLAN") == ["SECTION surdo x.", "AIR 25", "LEAD surdo"]
  })
}

test "the plan lists the form and the parts, and one that doesn't fit is refused" {
  with_server(() => {
    direct(["SECTION lead x...x..x", "SECTION tamborim x..x..x.|x.x.x..."])
    for (command, reply) in [
      ("PART tamborim 1 4 rest", "ERR no_form"),
      ("FORM 0", "ERR bad_bars"),
      ("FORM 1001", "ERR bad_bars"),
      ("FORM 32", "OK"),
      ("PART tamborim 17 32 xxxxxxxx", "OK"),
      ("PART lead 30 33 rest", "ERR bad_bars"),
      ("PART lead 2 1 rest", "ERR bad_bars"),
      ("FORM 24", "ERR bad_bars"),
      ("PART tamborim 16 17 rest", "ERR overlap"),
      ("PART * 29 32 rest", "ERR overlap"),
      ("PART nobody 1 2 rest", "ERR unknown_name"),
      ("UNPART nobody", "ERR unknown_name"),
      ("PART lead 1 2 xyz", "ERR bad_pattern"),
    ] {
      expect send("director", "{command}\n") == "{reply}\n"
    }

    expect send("crew", "FORM 8\nPART lead 1 2 rest\nUNPART *\n") == "ERR forbidden\n".repeat(3)

    direct(["PART tamborim 17 32 x.x.x.x.", "PART tamborim 1 2 rest", "BREAK tamborim 5 6"])
    planned = ask("PLAN")
    expect planned == [
      "FORM 32",
      "SECTION lead x...x..x",
      "SECTION tamborim x..x..x.|x.x.x...",
      "PART tamborim 1 2 rest",
      "PART tamborim 17 32 x.x.x.x.",
      "BREAK tamborim 5 6",
      "AIR 25",
      "LEAD lead",
    ]

    direct(["FORM none"])
    expect ask("PLAN")
      == planned.filter(line => not line.starts_with("FORM") and not line.starts_with("PART"))
  })
}

test "SECTION and START keep the parts, and STATUS says where the song has got to" {
  with_server(() => {
    direct(["SECTION surdo x.", "SECTION caixa xx", "FORM 8", "PART * 3 4 xxx", "UNPART surdo"])
    direct(["SECTION caixa xxxx", "START now 120"])
    expect ask("PLAN").filter(line => line.starts_with("PART")) == ["PART caixa 3 4 xxx"]
    wait(15s)
    expect ask("STATUS")[0] == "parade bar=16 planned=120 pass=2 form_bar=8"
    wait(1s)
    expect ask("STATUS")[0] == "parade bar=17 planned=120 pass=3 form_bar=1"
  })
}

test "a GOTO that doesn't fit is refused, and changes nothing" {
  with_server(() => {
    direct(["SECTION lead x...x..x", "SECTION tamborim x..x..x.|x.x.x...", "FORM 32"])
    expect send("director", "GOTO next 1\n") == "ERR not_started\n"
    direct(["START {Clock.now().ms() - 39_000} 120", "FORM none"])
    expect send("director", "GOTO next 1\n") == "ERR no_form\n"

    direct(["FORM 32", "PART tamborim 17 32 xxxxxxxx"])
    refused = ["next 0", "next 33", "0 1", "42 1", "soon 1", "1 next", "{Int.max_value()} 1"]
    expect send("director", refused.map(bars => "GOTO {bars}\n").join(""))
      == "ERR bad_bars\n".repeat(refused.size)
    expect send("crew", "GOTO next 1\n") == "ERR forbidden\n"
    wait(1s)
    expect ask("STATUS")[0] == "parade bar=41 planned=120 pass=2 form_bar=9"
  })
}

test "a GOTO before the downbeat says where the song begins" {
  with_server(() => {
    direct(["SECTION surdo x.", "FORM 8", "START {Clock.now().ms() + 9500} 120"])
    expect send("director", "GOTO 2 5\nGOTO {each("next", "1")} 5\n") == "ERR bad_bars\nOK\n"
    wait(10s)
    expect ask("STATUS")[0] == "parade bar=1 planned=120 pass=1 form_bar=5"
  })
}

test "when several clients send a GOTO at once, STATUS and PLAN agree on the one that stands" {
  with_server(() => {
    direct(["SECTION surdo x.|xx", "FORM 8"])
    for i in 0..3 { _ = send("d{i}", "AUTH {director_token}\n") }

    _ = start_bars_ago(3)
    replies = simulate(only: [], () => tasks.map_index(3, i => send("d{i}", "GOTO 1 {2 + i}\n")))
    expect replies == ["OK\n", "OK\n", "OK\n"]

    wait(1s)
    [goto] =
      ask("PLAN").filter(line => line.starts_with("GOTO 1 ")) else panic("it should have one")
    form_bar = goto.words().last()?.to_int() else panic("it isn't a number")
    expect ask("STATUS")[0] == "parade bar=5 planned=120 pass=1 form_bar={form_bar + 4}"
  })
}

test "when several clients ask for a section's last part at once, one gets it" {
  with_server(() => {
    direct(["SECTION surdo x.", "FORM 1000"])
    _ = send("director", List.filled_by(63, i => "PART surdo {i + 1} {i + 1} x\n").join(""))
    for i in 0..3 { _ = send("d{i}", "AUTH {director_token}\n") }

    replies = simulate(only: [], () => {
      tasks.map_index(3, i => send("d{i}", "PART surdo {998 + i} {998 + i} rest\n"))
    })

    expect replies.sorted() == ["ERR full\n", "ERR full\n", "OK\n"]
    direct(["PART surdo 1 1 rest"])
  })
}

test "a silent section is lost, unless it's on a break" {
  with_server(() => {
    direct(["SECTION surdo x.", "SECTION caixa xxxx", "BREAK caixa 1 20", "START now 120"])
    wait(15s)
    expect ask("STATUS")
      == ["parade bar=16 planned=120", "section caixa on_break", "section surdo lost"]
    wait(10s)
    expect ask("STATUS")[1] == "section caixa finding"
    wait(10s)
    expect ask("STATUS")[1] == "section caixa lost"
  })
}

test "strikes give a section its beat, and datagrams that come again at once change nothing" {
  with_server(() => {
    direct(["SECTION surdo x...x..x"])
    datagram = signed(strikes("surdo", band.surdo, start_bars_ago(10), 1, 10, x: 25))
    for i in 0..3 { udp_connect_to("relay{i}", 8090) }

    _ = simulate(only: [], () => tasks.map_index(3, i => send_datagram("relay{i}", datagram)))
    expect ask("STATUS")[1] == "section surdo playing at=25.0,0.0 tempo=120.0"
    expect counts() == ["matched 16", "searched 14", "repeated 60"]
  })
}

test "a datagram that comes again doesn't pull its section toward that sensor" {
  with_server(() => {
    direct(["SECTION surdo x...x..x"])
    start = start_bars_ago(1)
    send_datagram("sensors", signed("STRIKE surdo front {start} 80 0"))
    for _ in 0..4 {
      send_datagram("sensors", signed("STRIKE surdo back {start} 120 0"))
    }

    expect ask("STATUS")[1] == "section surdo finding at=100.0,0.0"
  })
}

test "a datagram without the right signature is only counted" {
  with_server(() => {
    direct(["SECTION surdo x...x..x"])
    body = strikes("surdo", band.surdo, start_bars_ago(10), 1, 10)
    for datagram in [body, "x", "\n{body}", signed(body, "another key"), signed(body) + "\n"] {
      send_datagram("sensors", datagram)
    }

    expect ask("STATUS")[1] == "section surdo finding"
    expect counts() == ["unsigned 5"]
  })
}

test "a signature has to be whole, and fits no datagram with a byte changed" {
  with_server(() => {
    direct(["TRUCK back"])
    body = "AT back {Clock.now().ms()} 10 0"
    good = signed(body)
    for at in 0..good.size {
      var forged = copy good.bytes
      forged[at] = if good[at] == '0' { '1' } else { '0' }
      send_datagram("sensors", forged)
    }

    for size in 0..64 { send_datagram("sensors", "{good.first_bytes(size)}\n{body}") }

    send_datagram("sensors", good)
    expect counts() == ["located 1", "unsigned {good.size + 64}"]
  })
}

test "a line that can't be used is counted, and doesn't spoil the rest" {
  with_server(() => {
    direct(["SECTION surdo x...x..x"])
    start = start_bars_ago(10)
    odd = [
      "STRIKE surdo a 9223372036854775807 0 0",
      "STRIKE surdo a {start + 20_000} 0 0",
      "STRIKE surdo a -9223372036854775808 0 0",
      "STRIKE cuica a {start} 0 0",
      "STRIKE surdo a {start} NaN 0",
      "HELLO",
    ]
    send_datagram(
      "sensors",
      signed(odd.join("\n") + "\n" + strikes("surdo", band.surdo, start, 1, 10)),
    )
    expect counts() == [
      "matched 16", "searched 14", "in_future 2", "not_started 1", "unknown_name 1", "malformed 2",
    ]
  })
}

test "the crew sees what a section hears, and the delay that would take away its echo" {
  with_server(() => {
    direct(["SECTION surdo x...x..x", "SECTION caixa xxxxxxxx", "AIR 20"])
    direct(["TRUCK back", "TRUCK front", "TRUCK spare"])
    start = start_bars_ago(10)
    send_datagram("sensors", signed("AT back {start} 100 0\nAT front {start} -60 0"))
    send_datagram("sensors", signed(strikes("surdo", band.surdo, start, 1, 10)))
    send_datagram("sensors", signed(strikes("caixa", band.caixa, start + 58, 1, 10, x: 120)))
    expect ask("HEARS caixa") == [
      "cue back",
      "section surdo meters=120.0 sound=350 lands=292",
      "truck back meters=20.0 sound=58 lands=0",
      "truck front meters=180.0 sound=524 lands=466",
    ]
    expect ask("DELAYS") == [
      "truck back delay=0 echo=292 suggest=292 echo_then=0 stale=back",
      "truck front delay=0 no_listeners stale=front",
      "truck spare delay=0 no_position",
    ]

    send_datagram("sensors", signed("AT back {Clock.now().ms()} 100 0"))
    expect send("crew", "DELAY back 292\n") == "OK\n"
    expect ask("DELAYS")[0] == "truck back delay=292 echo=0 suggest=292 echo_then=0"
  })
}

test "before a START, the crew can read what a section hears and set the trucks by it" {
  with_server(() => {
    direct(["SECTION surdo x...x..x", "SECTION caixa x.xx.x..", "TRUCK back"])
    now = Clock.now().ms()
    send_datagram(
      "sensors",
      signed("AT surdo {now} 0 0\nAT caixa {now} 60 80\nAT back {now} 60 50"),
    )
    direct(["AIR 35", "DELAY back 40"])
    expect ask("HEARS caixa")
      == ["cue back", "section surdo meters=100.0 sound=284", "truck back meters=30.0 sound=125"]
    expect ask("DELAYS") == ["truck back delay=40 echo=159 suggest=199 echo_then=0"]
    expect send("crew", "STATUS\n") == "ERR not_started\n"
  })
}

test "a truck that's added again keeps its delay and its position, unless it was removed" {
  with_server(() => {
    direct(["SECTION surdo x...x..x", "TRUCK back", "DELAY back 120", "TRUCK back"])
    expect ask("PLAN").has("DELAY back 120")

    now = Clock.now().ms()
    send_datagram("sensors", signed("AT surdo {now} 0 0\nAT back {now} 60 0"))
    direct(["TRUCK back"])
    expect ask("DELAYS") == ["truck back delay=120 no_listeners"]

    direct(["REMOVE back", "TRUCK back"])
    expect ask("DELAYS") == ["truck back delay=0 no_position"]
    expect send("director", "SECTION back x\n") == "ERR name_taken\n"
  })
}

test "the crew reads who is pulling ahead, and where it began" {
  with_server(() => {
    direct(["SECTION surdo x...x..x", "SECTION caixa xxxxxxxx", "SECTION agogo x.x..x..", "AIR 20"])
    start = start_bars_ago(24)
    for bar in 1..=24 {
      gained = 15 * max(bar - 14, 0)
      lines = strikes("surdo", band.surdo, start, bar, bar)
        + strikes("agogo", "x.x..x..", start + 292, bar, bar, x: -100)
        + strikes("caixa", band.caixa, start + 292 - gained, bar, bar, x: 100)
      send_datagram("sensors", signed(lines))
    }

    expect ask("STATUS") == [
      "parade bar=25 planned=120",
      "section agogo in_time at=-100.0,0.0 tempo=120.0 sound=291 ahead=0",
      "section caixa rushing at=100.0,0.0 tempo=121.8 sound=291 ahead=114 since_bar=16 since_at=100.0,0.0",
      "section surdo in_time at=0.0,0.0 tempo=120.0 gain=0",
      "began caixa bar=16 at=100.0,0.0",
    ]
  })
}

test "a bad value is refused, and a line that isn't a command closes the connection" {
  with_server(() => {
    expect send("director", "SECTION Surdo x.\nSECTION surdo ..\n")
      == "ERR bad_name\nERR bad_pattern\n"

    reply = write_bytes("director", "DANCE\nPLAN\n", 1s)
    expect reply.bytes() == "ERR unknown_command\n"
    expect reply.is_closed()
  })
}

test "when several clients ask for the last place at once, one gets it" {
  with_server(() => {
    _ = send("director", List.filled_by(63, i => "SECTION s{i} x\n").join(""))
    for i in 0..3 { _ = send("d{i}", "AUTH {director_token}\n") }

    replies = simulate(only: [], () => tasks.map_index(3, i => send("d{i}", "SECTION t{i} x\n")))
    expect replies.sorted() == ["ERR full\n", "ERR full\n", "OK\n"]
  })
}

test "with no room for another truck or break, a repeat is accepted and a new one changes nothing" {
  with_server(() => {
    direct(each(["SECTION surdo x", "SECTION caixa x"], ["SECTION caixa x", "SECTION surdo x"]))
    _ = send("director", List.filled_by(64, i => "TRUCK t{i}\n").join(""))
    _ = send("director", List.filled_by(1000, i => "BREAK surdo {i + 1} {i + 1}\n").join(""))
    expect send("director", "TRUCK t64\nTRUCK t0\nBREAK surdo 7 7\nBREAK * 2000 2001\n")
      == "ERR full\nOK\nOK\nERR full\n"

    planned = ask("PLAN")
    expect ["TRUCK ", "BREAK surdo ", "BREAK caixa "].map(
      start => planned.count(line => line.starts_with(start))
    ) == [64, 1000, 0]
  })
}

test "with no room for another sensor, its strikes are refused until a section is removed" {
  with_server(() => {
    direct(["SECTION surdo x", "SECTION caixa x", "START now 120"])
    now = Clock.now().ms()
    for lines in List.filled_by(4096, i => "STRIKE caixa s{i} {now} 0 0").chunks(128) {
      send_datagram("sensors", signed(lines.join("\n")))
    }

    send_datagram("sensors", signed("STRIKE surdo a {now} 0 0"))
    expect counts() == ["searched 4096", "full 1"]

    direct(["REMOVE caixa"])
    send_datagram("sensors", signed("STRIKE surdo a {now + 1000} 0 0"))
    expect counts() == ["searched 4097", "full 1"]
  })
}

test "a stranger is turned away, and the crew can't change the plan" {
  with_server(() => {
    for greeting in ["PLAN", "AUTH guess", "AUTH", ""] {
      reply = write_bytes("stranger {greeting}", "{greeting}\nSECTION surdo x\n", 1s)
      expect reply.bytes() == "ERR bad_token\n" and reply.is_closed()
    }

    for change in [
      "TRUCK t", "REMOVE t", "LEAD t", "BREAK * 1 2", "UNBREAK *", "AIR 9", "TEMPO 99",
      "START now 99",
    ] {
      expect send("crew", "{change}\n") == "ERR forbidden\n"
    }

    expect send("crew", "SECTION surdo x\nPLAN\n") == "ERR forbidden\nOK 1\nAIR 25\n"
  })
}

test "a shutdown doesn't wait for an idle client" {
  with_server(() => {
    expect send("crew", "PLAN\n") == "OK 1\nAIR 25\n"
    since = checkpoint()
    send_sigterm()
    expect since.exit_codes() == [0] and checkpoint().at - since.at < 1000
  })
}
