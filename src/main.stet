// relay --listen HOST:PORT
//
// Agrees on the streams that two callers can both handle, and carries their frames. README.md has
// the protocol.

import cli
import net
import tasks
import server/listener
import ./exchange { Calls }
import ./talk

data Options is cli.Cli {
  listen: net.Address,  // where callers connect
}

// The exit code is 2 for a bad option, and 1 for any other failure.
fn main() {
  Options { listen: address } = cli.read<Options>("relay")
  serve(address, talk.options)
}

fn serve(address: net.Address, options: listener.Options) {
  with Calls = exchange.new() {
    has_listened = listener.serve(
      address.host,
      address.port,
      options,
      port => Console.line("listening on {address.line_with_port(port)}"),
      connection => talk.handle_connection(edit connection),
      talk.send_goodbye,
    )
    if not has_listened { tasks.quit(1) }
  }
}
