// TOKENS=director:TOKEN,crew:TOKEN parade --listen HOST:PORT
//
// Tracks the beat of each section of a samba parade. README.md describes the protocol.

import cli
import net
import tasks
import server/listener
import ./access
import ./parade { Shared }
import ./talk

data Options is cli.Cli {
  listen: net.Address,  // where the director and the sound crew connect, over TCP
}

// The exit code is 2 for a bad option, and 1 for any other failure.
fn main() {
  Options { listen: address } = cli.read<Options>("parade")
  tokens = access.read_tokens()
  with Shared = parade.new() {
    has_listened = listener.serve(
      address.host,
      address.port,
      talk.options,
      port => Console.line("listening on {address.line_with_port(port)}"),
      connection => talk.handle_connection(edit connection, tokens),
      talk.send_goodbye,
    )
    if not has_listened { tasks.quit(1) }
  }
}
