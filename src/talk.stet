// Handles one caller's connection: first the dialing, and then the call.
import codec
import net
import shared_state
import tasks
import server/listener
import ./exchange { Calls, Seat }
import ./offer
import ./wire { Dial, DialRefusal, Ending }

// A caller has to send a whole message at least this often. Part of one doesn't count.
const max_silence = 60s

pub const options: listener.Options = listener.Options {
  idle_timeout: max_silence,
  // A network may hold two minutes of data, and take no more until its caller has read all of that.
  write_timeout: 120s,
  // A slow caller goes on sending until they read `ended`. If their socket were closed by then, it
  // would be reset, and they'd lose what was still on its way.
  close_wait: max_silence,
  // A blocked write gets 5 s from `as_cleanup`, in `write`, and the rest is for `ended shutdown`.
  shutdown_timeout: 6s,
  files_per_connection: 0,
  memory_per_connection: 3 << 19,  // a full outbox, the buffers and a call's agreements
}

// However a connection ends, even in a panic, its Caller is dropped, and that hangs up and frees
// the outbox. Ordinarily the writer has called `leave` by then, and a second call does nothing.
unique type Caller { seat: Seat } cleanup leave(seat)

fn leave(seat: Seat) {
  shared_state.change(Calls, (calls, tx) => calls.leave(edit tx, seat))
}

// Each `mark_idle` in this file tells the listener that no reply is half sent. Otherwise a shutdown
// would wait for the connection and then reset it, and the caller wouldn't get `ended shutdown`.
pub fn handle_connection(edit connection: listener.Connection) {
  loop {
    connection.mark_idle()
    line = connection.read_line(wire.max_line_size).utf8_lossy()
    dial = wire.parse_dial(line) else return connection.send(wire.ended(:bad_command))
    caller = dial_in(dial) catch why {
      connection.send(wire.refused(dial.name, () => fail why))
      continue
    }

    return converse(edit connection, caller)
  }
}

fn dial_in(dial: Dial) -> Caller {
  // A code is all that keeps strangers out, so one that the relay draws mustn't be guessable.
  claim before exchange.Exchange.open(_, _, code, _) {
    any Random.bytes(size) returned secret { size >= 16 and code == codec.hex(secret) }
  }

  seat = match dial {
    :open(text) => {
      offered = offer.parse(text)
      code = codec.hex(Random.bytes(16))
      shared_state.change(Calls, (calls, tx) => calls.open(edit tx, code, offered))
    }
    :host(code, text) => {
      if not wire.is_code(code) { fail DialRefusal.bad_code }
      offered = offer.parse(text)
      shared_state.change(Calls, (calls, tx) => calls.host(edit tx, code, offered))
    }
    :join(code, text) => {
      offered = offer.parse(text)
      shared_state.change(Calls, (calls, tx) => calls.join(edit tx, code, offered))
    }
  }

  Caller { seat }
}

// A call takes three tasks. Reading and writing are apart so that a caller who's slow to receive is
// still heard, and the timer is apart because frames wait longest when both of those are blocked.
//
// The connection stops in one of three ways:
// - The call ends, which stops the timer. The writer sends the backlog and `ended`, and then
//   leaves, which stops the reader.
// - A write fails or stalls. The writer fails with `:aborted`, and the connection is reset.
// - The relay shuts down. The writer fails with `:draining`, and `send_goodbye` sends the `ended`.
//
// Only the writer can fail, and that cancels the other two. A canceled task's waits return at once,
// so each loop has to notice and return.
fn converse(edit connection: listener.Connection, caller: Caller) fails listener.EndReason {
  connection.flush()  // A refused dial's reply may have been held back.
  (socket, seat) = (connection.socket, caller.seat)
  _ = tasks.all(
    () => run_reader(edit connection, seat),
    () => run_writer(socket, seat),
    () => run_timer(seat),
  )
}

fn run_reader(edit connection: listener.Connection, seat: Seat) {
  read_commands(edit connection, seat)
  ignore_input(edit connection, seat)
}

// Returns once the call has ended. Whatever stops the reading hangs up, since a failure would
// cancel the writer, and lose what the caller is owed.
fn read_commands(edit connection: listener.Connection, seat: Seat) {
  // Only `idle_at` measures silence, from the last whole message.
  connection.idle_timeout = forever
  var idle_at = Clock.monotonic() + max_silence
  while not has_ended(seat) {
    // The writer asks the same question, so it never sends what this leaves in the outboxes.
    if listener.is_stopping() { return hang_up(seat, :shutdown) }
    was_heard = run_commands(edit connection, seat) catch why { return hang_up(seat, why) }
    if was_heard { idle_at = Clock.monotonic() + max_silence }
    if Clock.monotonic() >= idle_at { return hang_up(seat, :idle) }
    _ = connection.wait_for_more_input_or(
      seat.reader_bell(),
      idle_at - Clock.monotonic(),
      () => has_ended(seat),
    ) catch why {
      // A connection that's closed or broken has no ending of its own, and counts as `bye`.
      return hang_up(seat, ending_for(why) else :bye)
    }
  }
}

// Runs the commands that have arrived whole, and returns whether there was one.
fn run_commands(edit connection: listener.Connection, seat: Seat) -> Bool fails Ending {
  var has_run = false
  while wire.next_command(connection.buffered()) is some((command, size)) {
    shared_state.change(Calls, (calls, tx) => calls.handle(edit tx, seat, command))
    connection.skip(size)
    has_run = true

    // A burst of proposals can be a lot of work, and other calls' frames mustn't wait for it all.
    if not tasks.yield_now() or not wait_for_room(seat) { break }
  }

  // The writers get a turn, or a burst would fill the outbox of a peer who could have kept up.
  if has_run { _ = tasks.sleep(0s) }
  connection.mark_idle()
  has_run
}

// While their call lasts, a caller whose outbox is full can't add replies to it. Returns false if
// the task is canceled.
fn wait_for_room(seat: Seat) -> Bool {
  seat.reader_bell().wait_until(
    forever,
    () => shared_state.read(Calls, calls => not calls.is_full(seat) or calls.has_ended(seat)),
  )
}

// Takes whatever arrives until an ended call's backlog has been written, or a caller who's blocked
// in sending would never get to read it. After that the listener does, for `close_wait`.
fn ignore_input(edit connection: listener.Connection, seat: Seat) {
  loop {
    connection.skip(connection.buffered_size())
    connection.mark_idle()

    // In a flood there's always input, so the wait alone wouldn't give other calls a turn.
    if not tasks.yield_now() or has_left(seat) { return }
    _ = connection.wait_for_input_or(seat.reader_bell(), forever, () => has_left(seat)) catch _ {
      return  // No more can be read. If the connection is broken, the writer finds that out too.
    }
  }
}

// `is_stopping` says whether a shutdown has begun, but wakes nobody, and the listener may not
// cancel a busy connection until a shutdown's time is nearly up. So the signal itself cancels the
// writer.
fn run_writer(socket: net.ConnId, seat: Seat) fails listener.EndReason {
  tasks.cancel_when(() => write_output(socket, seat), () => { _ = Signal.wait_for_term() })
}

fn write_output(socket: net.ConnId, seat: Seat) fails listener.EndReason {
  loop {
    wait_for_output(seat)

    // A shutdown cancels this task too, so it's told apart first, to get its `ended`.
    if listener.is_stopping() { fail :draining }
    if tasks.is_canceled() { fail :aborted }
    output = shared_state.change(Calls, (calls, tx) => {
      calls.expire_proposal(edit tx, seat)
      calls.take_output(edit tx, seat)
    })

    if write(socket, output.bytes) is not :sent { fail :aborted }

    // The reader waits for this, so it can't be left to the Caller's cleanup.
    if output.is_last { return leave(seat) }
    for news in output.news {
      shared_state.change(Calls, (calls, tx) => calls.note_told(edit tx, seat, news))
    }
  }
}

// Waits for something to send, or for a proposal's deadline to come or to change.
fn wait_for_output(seat: Seat) {
  expires = shared_state.read(Calls, calls => calls.proposal_deadline(seat))
  _ = seat.writer_bell().wait_until(
    expires.map(at => at - Clock.monotonic()) else forever,
    () => shared_state.read(
      Calls,
      calls => calls.has_output(seat) or calls.proposal_deadline(seat) != expires,
    ),
  )
}

// A write that a shutdown cut short couldn't be followed by `ended`. `as_cleanup` lets it go on for
// 5 s after the cancel.
fn write(socket: net.ConnId, bytes: [u8]) -> Net.write {
  as_cleanup(() => tasks.idle_write_timeout(options.write_timeout, () => Net.write(socket, bytes)))
}

// Drops this caller's waiting frames as they become late. None wait once the call has ended.
fn run_timer(seat: Seat) {
  while not tasks.is_canceled() and not has_ended(seat) {
    due = shared_state.change(Calls, (calls, tx) => {
      calls.drop_late(edit tx, seat)
      calls.frame_deadline(seat)
    })

    _ = seat.timer_bell().wait_until(
      due.map(at => at - Clock.monotonic()) else forever,
      () => shared_state.read(
        Calls,
        calls => calls.frame_deadline(seat) != due or calls.has_ended(seat),
      ),
    )
  }
}

fn has_ended(seat: Seat) -> Bool { shared_state.read(Calls, calls => calls.has_ended(seat)) }

fn has_left(seat: Seat) -> Bool { shared_state.read(Calls, calls => calls.has_left(seat)) }

fn hang_up(seat: Seat, why: Ending) {
  shared_state.change(Calls, (calls, tx) => calls.hang_up(edit tx, seat, why))
}

// The listener calls this whenever a connection ends, unless handle_connection returned normally.
pub fn send_goodbye(socket: net.Conn, reason: listener.EndReason) {
  if ending_for(reason) is some(why) { _ = Net.write(socket, wire.ended(why)) }
}

fn ending_for(reason: listener.EndReason) -> Ending? {
  match reason {
    :full => :full
    :idle => :idle
    :too_long => :too_long
    :draining => :shutdown
    :stopped(_) | :closed | :aborted => none
  }
}
