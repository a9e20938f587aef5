// Handles one connection from the director or the sound crew.
import net
import shared_state
import tasks
import server/config
import server/listener
import ./access { Role }
import ./parade { Parade, Refusal, Shared }
import ./protocol { Change, Request }
import ./report
import ./score { Misfit }

const max_line_size = 512
const signed_in_idle_timeout = 6h  // The director may have nothing to say for a whole parade.

pub const options: listener.Options = listener.Options {
  shutdown_timeout: 4s,
  limits: tasks.Limits { cpu: :per_slice(10s), memory: 16 << 20 },
}

pub fn handle_connection(edit connection: listener.Connection, tokens: config.Tokens) {
  claim before reply_to(role, _) { last access.sign_in returned signed_in and signed_in == role }

  connection.mark_idle()
  greeting = connection.read_line(max_line_size).utf8_lossy()
  role = access.sign_in(connection.socket, greeting, tokens) catch e {
    return connection.send("ERR {e.name}\n")
  }

  connection.send("OK {role.name}\n")
  connection.idle_timeout = signed_in_idle_timeout
  loop {
    connection.mark_idle()  // A shutdown doesn't wait for a connection that is between requests.
    line = connection.read_line(max_line_size).utf8_lossy()
    request = protocol.parse(line) catch mistake {
      connection.send("ERR {mistake.name}\n")
      if mistake is :unknown_command { return }
      continue
    }

    connection.send(reply_to(role, request) catch refusal {
      match refusal {
        Refusal(reason) => "ERR {reason.name}\n"
        Misfit(reason) => "ERR {reason.name}\n"
      }
    })
  }
}

fn reply_to(role: Role, request: Request) -> Text {
  claim if role is not :director { apply never called }

  if not role.may(request) { return "ERR forbidden\n" }
  now = Clock.now().ms()
  match request {
    :change(change) => {
      shared_state.change(Shared, (parade, _) => apply(edit parade, change, now))
      "OK\n"
    }
    :set_delay(truck, delay) => {
      shared_state.change(Shared, (parade, _) => parade.set_delay(truck, delay))
      "OK\n"
    }
    :query(query) => {
      lines = shared_state.read(Shared, parade => report.answer(parade, query, now))
      "OK {lines.size}\n" + lines.map(line => "{line}\n").join("")
    }
  }
}

fn apply(edit parade: Parade, change: Change, now: Int) {
  match change {
    :section(name, pattern) => parade.set_section(name, pattern, now)
    :truck(name) => parade.add_truck(name)
    :air(celsius) => parade.set_air(celsius)
    :remove(name) => parade.remove(name)
    :lead(name) => parade.set_lead(name, now)
    :add_break(name, added) => parade.add_break(name, added)
    :clear_breaks(name) => parade.clear_breaks(name, now)
    :form(form) => parade.set_form(form, now)
    :add_part(name, added) => parade.add_part(name, added, now)
    :clear_parts(name) => parade.clear_parts(name, now)
    :go_to(bar, form_bar) => parade.go_to(bar, form_bar, now)
    :start(time, tempo) => parade.start(time else now, tempo, now)
    :tempo(tempo) => parade.set_tempo(tempo, now)
  }
}

// The listener calls this whenever a connection ends, unless handle_connection returned normally.
pub fn send_goodbye(socket: net.Conn, reason: listener.EndReason) {
  match reason {
    :full => _ = Net.write(socket, "ERR busy\n")
    :too_long => _ = Net.write(socket, "ERR too_long\n")
    :draining | :idle | :stopped(_) | :closed | :aborted => {}
  }
}
