// Starts the built relay and calls it over real sockets, for the scripts in test/ and slow/. Its
// path is in PROGRAM, and a free port is in PORT.
import exec
import net
import settings
import server/listener { Connection }

pub const max_line_size = 16 << 10
pub const max_frame_size = 64 << 10

pub const sound_and_picture = "999 | sound both, 1 opus 32 | picture both, 2 av1 300"

pub fn with_relay<E>(scenario: fn(net.Port) fails E) {
  program = Env.get("PROGRAM") else panic("PROGRAM isn't set")
  port = settings.port("PORT") else panic("PORT isn't set")
  command = exec.any_program(program, ["--listen", "127.0.0.1:{port}"])
  :started(relay) = exec.start(command, exec.Start { output: :pipe, error: :inherit })
    else panic("the relay didn't start")
  if Exec.stream(relay, :output)?.next() is none { panic("the relay didn't start") }

  scenario(port)
  if exec.stop(relay, :term, 10s) is not :exited(0) { panic("the relay didn't stop cleanly") }
}

// Connects two callers with the same offer, and reads their first agreement.
pub fn with_call(
  port: net.Port,
  offer: Str,
  scenario: fn(edit Caller, edit Caller) fails listener.EndReason,
) {
  var host = Caller(port), guest = Caller(port)
  host.say("open {offer}")
  guest.say("join {host.hear("waiting ")} {offer}")
  _ = host.hear("agreed 1 ")
  _ = guest.hear("agreed 1 ")
  scenario(edit host, edit guest)
}

// One connection to the relay, which is closed when this is dropped.
pub type Caller { socket: net.Conn, pub connection: Connection }

pub fn Caller.new(port: net.Port) -> Caller {
  socket = net.connect("127.0.0.1", port)
  connection = listener.wrap_outgoing(socket.id(), 30s)
  Caller { socket, connection }
}

pub fn Caller.close(self) { Net.close(@socket) }

pub fn Caller.write(edit self, text: Str) {
  @connection.send(text)
  @connection.flush()
}

pub fn Caller.say(edit self, line: Str) { @write("{line}\n") }

// Reads a line that has to begin with `start`, and returns the rest of it.
pub fn Caller.hear(edit self, start: Str) -> Text {
  line = @connection.read_line(max_frame_size + 1).utf8_lossy()
  line.strip_prefix(start) else panic("expected '{start}', but got '{line.first_bytes(99)}'")
}

pub fn frame(id: Int, number: Int, payload: Str) -> Text {
  "frame {id} {number} {payload.size}\n{payload}"
}

pub fn Caller.hear_frame(edit self, id: Int, number: Int, payload: Str) {
  for line in frame(id, number, payload).lines() {
    if @hear(line) != "" { panic("a frame was changed") }
  }
}

// In a call of `sound_and_picture`, sends the largest pictures, and returns how many the relay
// took.
pub fn Caller.send_backlog(edit self, count: Int) -> Int {
  for sent in 0..count {
    @say(frame(1, 2, "x".repeat(max_frame_size)) + "\nping")
    if @hear("") == "dropped 1 2 congested" {
      _ = @hear("pong")
      return sent
    }
  }

  count
}

pub fn Caller.hear_late_pictures(edit self, count: Int) {
  for _ in 0..count { _ = @hear("dropped 1 2 late") }
}

// Every format is compatible with every other, which is the most work for the relay.
pub fn largest_offer() -> Text {
  var offer = "1000000000"
  for stream in 0..8 {
    offer.add("|s{stream} both")
    for rank in 0..16 {
      offer.add(",{stream * 16 + rank} x 1-1000000000")
      for parameter in 0..8 { offer.add(" p{parameter}=1-1000000") }
    }
  }

  offer
}

// An offer for each agreement in turn, in which the numbers of sound and picture swap. In the
// first, they're 1 and 2.
pub fn offer_for(id: Int) -> Text {
  "999 | sound both, {2 - id % 2} opus 32 | picture both, {1 + id % 2} av1 300"
}
