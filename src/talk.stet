// Handles one caller's connection: first the dialing, and then the call.
import codec
import net
import shared_state
import tasks
import server/listener
import ./agreement { Unworkable }
import ./exchange { Calls, NoSuchCall, Seat }
import ./offer { Mistake }
import ./wire { Dial, Ending }

// How much of a caller's input is read ahead while the relay is waiting to write to them.
const max_read_ahead = 128 << 10

// A caller has to send something at least this often.
const max_silence = 60s

pub const options: listener.Options = listener.Options {
  idle_timeout: max_silence,
  // A slow caller goes on sending until they read `ended`. If their socket were closed by then, it
  // would be reset, and they'd lose what was still on its way.
  close_wait: max_silence,
  shutdown_timeout: 4s,
  files_per_connection: 0,
  memory_per_connection: 3 << 19,  // a full outbox, the buffers and a call's agreements
}

// However a connection ends, even in a panic, its Caller is dropped, and that hangs up.
unique type Caller { seat: Seat } cleanup leave(seat)

fn leave(seat: Seat) {
  shared_state.change(Calls, (calls, tx) => calls.leave(edit tx, seat))
}

pub fn handle_connection(edit connection: listener.Connection) {
  loop {
    connection.mark_idle()
    line = connection.read_line(wire.max_line_size).utf8_lossy()
    dial = wire.parse_dial(line) else return connection.send(wire.ended(:bad_command))
    caller = dial_in(dial) catch e {
      reason = match e {
        Mistake(mistake) => mistake.name
        Unworkable(why) => why.name
        NoSuchCall(_) => "no_such_call"
      }

      connection.send(wire.refused(if dial is :open(_) { "open" } else { "join" }, reason))
      continue
    }

    return converse(edit connection, caller)
  }
}

fn dial_in(dial: Dial) -> Caller {
  // A code is all that keeps strangers out, so it mustn't be guessable.
  claim before exchange.Exchange.open(_, _, code, _) {
    any Random.bytes(size) returned secret { size >= 16 and code == codec.hex(secret) }
  }

  seat = match dial {
    :open(text) => {
      offered = offer.parse(text)
      code = codec.hex(Random.bytes(16))
      shared_state.change(Calls, (calls, tx) => calls.open(edit tx, code, offered))
    }
    :join(code, text) => {
      offered = offer.parse(text)
      shared_state.change(Calls, (calls, tx) => calls.join(edit tx, code, offered))
    }
  }

  Caller { seat }
}

fn converse(edit connection: listener.Connection, caller: Caller) fails listener.EndReason {
  seat = caller.seat
  var last_heard = Clock.monotonic()
  loop {
    if listener.is_draining() { fail :draining }
    output = shared_state.change(Calls, (calls, tx) => {
      calls.expire_proposal(edit tx, seat)
      calls.take_output(seat)
    })

    connection.send_while_reading(output.bytes, max_read_ahead)
    connection.mark_idle()
    match output.next_step {
      :close => return
      :keep_writing => continue
      :read_input => {}
    }

    // This comes before any wait, since input may have arrived during the write.
    idle_at = last_heard + max_silence
    if run_commands(edit connection, seat) {
      last_heard = Clock.monotonic()
    } else if Clock.monotonic() >= idle_at {
      hang_up(seat, :idle)
    } else {
      wait_for_work(edit connection, seat, idle_at)
    }
  }
}

// Waits for input, for something to send, or for a deadline.
fn wait_for_work(edit connection: listener.Connection, seat: Seat, idle_at: MonotonicTime) {
  expires = shared_state.read(Calls, calls => calls.proposal_deadline(seat))
  _ = connection.wait_for_more_input_or(
    seat.bell(),
    min(idle_at, expires else idle_at) - Clock.monotonic(),
    () => shared_state.read(Calls, calls => calls.has_output(seat)),
  )
}

// Runs the commands that have arrived whole, until their replies fill the outbox. Returns whether
// there was one.
fn run_commands(edit connection: listener.Connection, seat: Seat) -> Bool {
  var has_run = false
  loop {
    next = wire.next_command(connection.buffered()) catch why {
      hang_up(seat, why)
      return has_run
    }

    (command, size) = next else return has_run
    shared_state.change(Calls, (calls, tx) => calls.handle(edit tx, seat, command))
    connection.skip(size)
    has_run = true

    // A burst of proposals can be a lot of work, and other calls' frames mustn't wait for it all.
    if not tasks.yield_now() { return true }
    if shared_state.read(Calls, calls => calls.is_backed_up(seat)) { return true }
  }
}

fn hang_up(seat: Seat, why: Ending) {
  shared_state.change(Calls, (calls, tx) => calls.hang_up(edit tx, seat, why))
}

// The listener calls this whenever a connection ends, unless handle_connection returned normally.
pub fn send_goodbye(socket: net.Conn, reason: listener.EndReason) {
  why: Ending = match reason {
    :full => :full
    :idle => :idle
    :too_long => :too_long
    :draining => :shutdown
    :stopped(_) | :closed | :aborted => return
  }

  _ = Net.write(socket, wire.ended(why))
}
