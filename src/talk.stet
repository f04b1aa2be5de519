// Handles one caller's connection.
import codec
import net
import shared_state
import server/listener
import ./exchange { Calls }
import ./offer

const max_line_size = 16 << 10

pub const options: listener.Options = listener.Options {
  shutdown_timeout: 4s,
  files_per_connection: 0,
}

// However a connection ends, even in a panic, its Caller is dropped, and that hangs up.
unique type Caller { code: Text } cleanup hang_up(code)

fn hang_up(code: Str) { shared_state.change(Calls, (calls, _) => calls.leave(code)) }

pub fn handle_connection(edit connection: listener.Connection) {
  caller = dial_in(edit connection) else return connection.send("ended bad_command\n")
  connection.send("waiting {caller.code}\n")

  connection.mark_idle()
  _ = connection.read_line(max_line_size)
  connection.send("ended bad_command\n")
}

// Reads commands until one puts the caller in a call. Returns none after a line that isn't one.
fn dial_in(edit connection: listener.Connection) -> Caller? {
  loop {
    connection.mark_idle()
    line = connection.read_line(max_line_size).utf8_lossy()
    offered = offer.parse(try line.strip_prefix("open ")) catch mistake {
      connection.send("refused open {mistake.name}\n")
      continue
    }

    code = codec.hex(Random.bytes(16))
    shared_state.change(Calls, (calls, _) => calls.open(code, offered))
    return Caller { code }
  }
}

// The listener calls this whenever a connection ends, unless handle_connection returned normally.
pub fn send_goodbye(socket: net.Conn, reason: listener.EndReason) {
  word = match reason {
    :full => "full"
    :idle => "idle"
    :too_long => "too_long"
    :draining => "shutdown"
    :stopped(_) | :closed | :aborted => return
  }

  _ = Net.write(socket, "ended {word}\n")
}
