// Handles one caller's connection.
import codec
import net
import shared_state
import server/listener
import ./exchange { Calls }

const max_line_size = 16 << 10

pub const options: listener.Options = listener.Options {
  shutdown_timeout: 4s,
  files_per_connection: 0,
}

// However a connection ends, even in a panic, its Caller is dropped, and that hangs up.
unique type Caller { code: Text } cleanup hang_up(code)

fn hang_up(code: Str) { shared_state.change(Calls, (calls, _) => calls.leave(code)) }

pub fn handle_connection(edit connection: listener.Connection) {
  connection.mark_idle()
  if connection.read_line(max_line_size) != "open" { return connection.send("ended bad_command\n") }

  code = codec.hex(Random.bytes(16))
  shared_state.change(Calls, (calls, _) => calls.open(code))
  caller = Caller { code }
  connection.send("waiting {caller.code}\n")

  connection.mark_idle()
  _ = connection.read_line(max_line_size)
  connection.send("ended bad_command\n")
}

// The listener calls this whenever a connection ends, unless handle_connection returned normally.
pub fn send_goodbye(socket: net.Conn, reason: listener.EndReason) {
  word = match reason {
    :full => "full"
    :idle => "idle"
    :too_long => "too_long"
    :draining => "shutdown"
    :stopped(_) | :closed | :aborted => return
  }

  _ = Net.write(socket, "ended {word}\n")
}
