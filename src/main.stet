// TOKENS=director:TOKEN,crew:TOKEN SENSOR_KEY=KEY parade --listen HOST:PORT
//
// Tracks the beat of each section of a samba parade. README.md describes the protocol.

import cli
import keys
import net
import tasks
import server/config
import server/listener
import ./access
import ./datagrams
import ./drift { Judge }
import ./parade { Parade, Shared }
import ./section { Section }
import ./talk
import ./track { Track, count_strike }

// Every reading of a section goes through the function that has the claims on swing and sound.
claim never uses Judge.compare except [Section.compare]
claim never uses Judge.skip except [Section.compare]
claim never uses Judge.settle_early except [Section.compare]

// A feel is first learned there too. Until the section is judged afresh, only these steps of a
// reading or a DELAY change it.
claim never uses Judge.relearn_feel except [Section.weigh_feel]
claim never uses Judge.choose_feel except [Section.take_reading]
claim never uses Judge.shift_feel except [Section.settle_stretch]
claim never uses Section.weigh_feel except [Section.take_reading, Parade.weigh_new_delay]
claim never uses Section.settle_stretch except [Section.take_reading]
claim never uses Section.take_reading except [Parade.judge_lateness]

// Only the director's commands have a section judged afresh, so no change in the song does.
claim never uses Section.judge_afresh except [talk.apply]
claim never uses Section.change_score except [talk.apply]

// Only a GOTO takes a section by another route.
claim never uses Section.go_to except [Parade.go_to]

// A strike is only given a place by the two functions that keep up the mark.
claim never uses count_strike except [Track.add]
claim never uses Track.add except [Section.follow]
claim never uses Track.new except [Section.search]
claim never uses Section.follow except [Parade.hear]
claim never uses Section.start_again except [Parade.start]

// There's no way around the checks of signatures and roles.
claim never uses Parade.hear except [datagrams.record]
claim never uses Parade.locate except [datagrams.record]
claim never uses datagrams.record except [datagrams.handle_datagram]
claim never uses talk.apply except [talk.reply_to]
claim never uses talk.reply_to except [talk.handle_connection]
claim never uses Parade.set_section except [talk.apply]
claim never uses Parade.add_truck except [talk.apply]
claim never uses Parade.set_air except [talk.apply]
claim never uses Parade.remove except [talk.apply]
claim never uses Parade.set_lead except [talk.apply]
claim never uses Parade.add_break except [talk.apply]
claim never uses Parade.clear_breaks except [talk.apply]
claim never uses Parade.set_form except [talk.apply]
claim never uses Parade.add_part except [talk.apply]
claim never uses Parade.clear_parts except [talk.apply]
claim never uses Parade.go_to except [talk.apply]
claim never uses Parade.start except [talk.apply]
claim never uses Parade.set_tempo except [talk.apply]

data Options is cli.Cli {
  listen: net.Address,  // for the sensors' UDP, and for the director's and the crew's TCP
}

fn receive_strikes(socket: net.Socket, key: keys.Key) {
  datagrams.serve(socket, key)
  if not tasks.is_canceled() {
    Log.line("the sensors' socket failed")
    tasks.quit(1)
  }
}

// The exit code is 2 for a bad option, and 1 for any other failure.
fn main() {
  Options { listen: address } = cli.read<Options>("parade")
  tokens = access.read_tokens()
  key = config.key("SENSOR_KEY")
  if not keys.has_min_size(key, 16) {
    fail config.invalid("SENSOR_KEY", "it needs 16 bytes or more")
  }

  socket = net.listen_udp(address.host, address.port)
  with Shared = parade.new() {
    has_listened = listener.serve(
      address.host,
      address.port,
      talk.options,
      port => Console.line("listening on {address.line_with_port(port)}"),
      connection => talk.handle_connection(edit connection, tokens),
      talk.send_goodbye,
      background: () => receive_strikes(socket, key),
    )
    if not has_listened { tasks.quit(1) }
  }
}
