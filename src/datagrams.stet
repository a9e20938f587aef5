// Receives the sensors' datagrams. Nothing is ever sent back, so a forged sender can't be flooded.
import codec
import keys
import net
import shared_state
import tasks
import ./fate { Fate }
import ./parade { Name, Parade, Shared, Strike }
import ./position

const max_datagram_size = 8192

// Returns when it's canceled, or if the socket fails.
pub fn serve(socket: net.Socket, key: keys.Key) {
  // One at a time keeps them in order, and a panic costs only that datagram.
  tasks.workers<List<u8>>(
    max_tasks: 1,
    limits: tasks.request_limits,
    () => next_datagram(socket),
    datagram => handle_datagram(datagram, key),
  )
}

fn next_datagram(socket: net.Socket) -> tasks.Next<List<u8>> {
  var bytes = List<u8>()
  match Udp.receive(socket, edit bytes, max_datagram_size) {
    :ok(_, _) => :ok(bytes)
    :refused | :timed_out => :not_yet
    :closed | :canceled | :malformed => :done
  }
}

// The first line is the signature of the rest.
fn handle_datagram(datagram: [u8], key: keys.Key) {
  claim before record(body) { is_signed(body: body) returned true }

  // **Signed.** What's recorded is all that follows the first line, which is its HMAC under our
  // key.
  claim before record(body) {
    datagram.cut('\n').1 == body and any keys.verify(used, message, code) returned verified {
      verified is not none
        and identical(used, key)
        and message == body
        and codec.from_hex(datagram.cut('\n').0) == code
    }
  }

  // A good signature is enough.
  claim if datagram.has('\n') and codec.from_hex(datagram.cut('\n').0) is not none {
    keys.verify called
  }

  claim after keys.verify(_, _, _) returned some(_) { record called }

  (signature, rest) = datagram.cut('\n')
  if rest is some(body) and is_signed(body, signature, key) { return record(body) }
  shared_state.change(Shared, (parade, _) => parade.tally(:unsigned))
}

fn is_signed(body: [u8], signature: [u8], key: keys.Key) -> Bool {
  code = codec.from_hex(signature) else return false
  verified = keys.verify(key, body, code) catch e {
    Log.line("couldn't check a datagram: {e}")
    return false
  }

  verified is not none
}

fn record(body: [u8]) {
  now = Clock.now().ms()
  text = body.utf8_lossy()
  shared_state.change(Shared, (parade, _) => {
    for line in text.lines() {
      fate = apply(edit parade, line, now) else :malformed
      parade.tally(fate)
    }
  })
}

fn apply(edit parade: Parade, line: Str, now: Int) -> Fate? {
  match line.words().list() {
    ["STRIKE", section, sensor, time, x, y] => {
      strike = Strike {
        section: try Name.of(section),
        sensor: try Name.of(sensor),
        time: try time.to_int(),
        position: try position.parse(x, y),
      }

      parade.hear(strike, now)
    }
    ["AT", name, time, x, y] =>
      parade.locate(try Name.of(name), try time.to_int(), try position.parse(x, y), now)
    else => none
  }
}
