// Tries the built relay over real sockets, with the largest messages and with many calls at once.
// Its path is in PROGRAM, and a free port is in PORT.
import exec
import net
import settings
import tasks
import server/listener { Connection }

const max_line_size = 16 << 10
pub const max_frame_size = 64 << 10

fn main() {
  with_relay(port => {
    renegotiate_largest_offer(port)
    flood_with_largest_frames(port)
    carry_burst(port)
    fill_outbox_with_replies(port)
    fill_window_with_empty_frames(port)
    _ = tasks.map_index(20, backlog => flood_after_end(port, backlog))
    _ = tasks.map_index(100, _ => hang_up_after_burst(port))
    _ = tasks.map_index(100, _ => keep_changing(port))
    _ = tasks.map_index(100, _ => pace_largest_frames(port))
    _ = tasks.map_index(100, i => keep_redialing(port, i.zero_pad(32)))
  })
}

pub fn with_relay<E>(scenario: fn(net.Port) fails E) {
  program = Env.get("PROGRAM") else panic("PROGRAM isn't set")
  port = settings.port("PORT") else panic("PORT isn't set")
  command = exec.any_program(program, ["--listen", "127.0.0.1:{port}"])
  :started(relay) = exec.start(command, exec.Start { output: :pipe, error: :inherit })
    else panic("the relay didn't start")
  if Exec.stream(relay, :output)?.next() is none { panic("the relay didn't start") }

  scenario(port)
  if exec.stop(relay, :term, 10s) is not :exited(0) { panic("the relay didn't stop cleanly") }
}

// Connects two callers with the same offer, and reads their first agreement.
pub fn with_call(
  port: net.Port,
  offer: Str,
  scenario: fn(edit Connection, edit Connection) fails listener.EndReason,
) {
  host_socket = net.connect("127.0.0.1", port)
  guest_socket = net.connect("127.0.0.1", port)
  var host = listener.wrap_outgoing(host_socket.id(), 30s)
  var guest = listener.wrap_outgoing(guest_socket.id(), 30s)
  say(edit host, "open {offer}")
  say(edit guest, "join {hear(edit host, "waiting ")} {offer}")
  _ = hear(edit host, "agreed 1 ")
  _ = hear(edit guest, "agreed 1 ")
  scenario(edit host, edit guest)
}

pub fn say(edit caller: Connection, text: Str) {
  caller.send("{text}\n")
  caller.flush()
}

// Reads a line that has to begin with `start`, and returns the rest of it.
pub fn hear(edit caller: Connection, start: Str) -> Text {
  line = caller.read_line(max_frame_size + 1).utf8_lossy()
  line.strip_prefix(start) else panic("expected '{start}', but got '{line.first_bytes(99)}'")
}

fn frame(id: Int, number: Int, payload: Str) -> Text {
  "frame {id} {number} {payload.size}\n{payload}"
}

pub fn hear_frame(edit caller: Connection, id: Int, number: Int, payload: Str) {
  for line in frame(id, number, payload).lines() {
    if hear(edit caller, line) != "" { panic("a frame was changed") }
  }
}

// Every format is compatible with every other, which is the most work for the relay.
fn largest_offer() -> Text {
  var offer = "1000000000"
  for stream in 0..8 {
    offer.add("|s{stream} both")
    for rank in 0..16 {
      offer.add(",{stream * 16 + rank} x 1-1000000000")
      for parameter in 0..8 { offer.add(" p{parameter}=1-1000000") }
    }
  }

  offer
}

fn renegotiate_largest_offer(port: net.Port) {
  offer = largest_offer()
  with_call(port, offer, (host, guest) => {
    for id in 2..50 {
      say(edit guest, "propose {offer}".pad_end(max_line_size) + "\nreject {id}")
      if hear(edit host, "proposed {id} peer").count("|") != 8 { panic("a stream was dropped") }
      _ = hear(edit host, "rejected {id} peer")
      _ = hear(edit guest, "proposed {id} you")
      _ = hear(edit guest, "rejected {id} you")
    }

    for line in ["propose {offer}", "accept 50 you"] {
      say(edit guest, line.pad_end(max_line_size))
    }

    _ = hear(edit guest, "proposed 50 you")
    _ = hear(edit guest, "accepted 50")
    _ = hear(edit host, "proposed 50 peer")
    for word in ["you", "peer"] { say(edit host, "accept 50 {word}".pad_end(max_line_size)) }
    _ = hear(edit host, "refused accept no_such_proposal")
    _ = hear(edit host, "agreed 50 ")
  })
}

// The guest doesn't read until the host has sent 64 MB. Each frame has to arrive whole and in
// order, or else be reported as dropped.
fn flood_with_largest_frames(port: net.Port) {
  with_call(port, "99 | picture both, 7 av1 9", (host, guest) => {
    var carried = List<Int>()
    for i in 0..1000 {
      say(edit host, frame(1, 7, "{i}".pad_end(max_frame_size)) + "\nping")
      match hear(edit host, "") {
        "pong" => carried.push(i)
        "dropped 1 7 congested" => _ = hear(edit host, "pong")
        else => panic("an unexpected reply to a frame")
      }
    }

    if not (8 <= carried.size < 1000) { panic("{carried.size} frames were held") }
    for i in carried { hear_frame(edit guest, 1, 7, "{i}".pad_end(max_frame_size)) }
    say(edit host, "bye")
    _ = hear(edit guest, "ended peer_left")
  })
}

// Sends the largest frames, and returns how many of them the relay took.
pub fn send_backlog(edit host: Connection, count: Int) -> Int {
  for sent in 0..count {
    say(edit host, frame(1, 2, "x".repeat(max_frame_size)) + "\nping")
    if hear(edit host, "") == "dropped 1 2 congested" {
      _ = hear(edit host, "pong")
      return sent
    }
  }

  count
}

// Once the call is over, the guest sends more than any socket holds before they read anything.
fn flood_after_end(port: net.Port, backlog: Int) {
  payload = "x".repeat(max_frame_size)
  for (line, why) in [("bye", "bye"), ("hello", "bad_command"), ("frame 1 2 65537", "too_long")] {
    with_call(port, sound_and_picture, (host, guest) => {
      carried = send_backlog(edit host, backlog)
      say(edit guest, line)
      for _ in 0..1000 { say(edit guest, frame(1, 2, payload)) }
      for _ in 0..carried { hear_frame(edit guest, 1, 2, payload) }
      _ = hear(edit guest, "ended {why}")
      _ = hear(edit host, "ended peer_left")
    })
  }
}

// The host has a frame unread as they say `bye`, and closes once they've read up to `ended`.
fn hang_up_after_burst(port: net.Port) {
  with_call(port, sound_and_picture, (host, guest) => {
    say(edit guest, "{frame(1, 1, "hi")}\nping")
    _ = hear(edit guest, "pong")
    say(edit host, "{frame(1, 1, "last")}\n".repeat(1000) + "bye")
    say(edit guest, frame(1, 1, "hi"))
    while hear(edit host, "") != "ended bye" {}
    Net.close(host.socket)

    for _ in 0..1000 { hear_frame(edit guest, 1, 1, "last") }
    _ = hear(edit guest, "ended peer_left")
  })
}

// These are one more than an outbox holds, so the relay has to begin writing while it reads them.
fn carry_burst(port: net.Port) {
  with_call(port, "99 | picture both, 7 av1 9", (host, guest) => {
    payload = "x".repeat(60_000)
    for _ in 0..20 {
      say(edit host, "{frame(1, 7, payload)}\n".repeat(10) + "ping")
      _ = hear(edit host, "pong")
      for _ in 0..10 { hear_frame(edit guest, 1, 7, payload) }
    }
  })
}

// The relay has to pause partway through these commands, and then take up the rest.
fn fill_outbox_with_replies(port: net.Port) {
  with_call(port, "99 | picture both, 7 av1 9", (host, _) => {
    host.send_while_reading("ping\n".repeat(200_000), 2 << 20)
    for _ in 0..200_000 { _ = hear(edit host, "pong") }
  })
}

// The guest's numbers swap in each agreement, and the host keeps 1 for sound and 2 for picture.
fn offer_for(id: Int) -> Text {
  "999 | sound both, {2 - id % 2} opus 32 | picture both, {1 + id % 2} av1 300"
}

// The host's sound under the old agreement reaches the relay after each change.
fn keep_changing(port: net.Port) {
  with_call(port, offer_for(1), (host, guest) => {
    for id in 2..50 {
      say(edit guest, "propose {offer_for(id)}\naccept {id} you")
      _ = hear(edit guest, "proposed {id} you")
      _ = hear(edit guest, "accepted {id}")
      _ = hear(edit host, "proposed {id} peer")
      say(edit host, "accept {id}\n{frame(id - 1, 1, "late sound")}")
      _ = hear(edit host, "agreed {id} ")
      say(edit host, frame(id, 2, "picture"))

      _ = hear(edit guest, "agreed {id} ")
      hear_frame(edit guest, id - 1, 2 - (id - 1) % 2, "late sound")
      hear_frame(edit guest, id, 1 + id % 2, "picture")
    }
  })
}

pub const sound_and_picture = "999 | sound both, 1 opus 32 | picture both, 2 av1 300"

// Empty frames are the most that can be on their way, wait, be covered by one `got` or be late.
fn fill_window_with_empty_frames(port: net.Port) {
  with_call(port, sound_and_picture, (host, guest) => {
    limits = List.filled_by(8, i => " {"{i}".pad_end(32, 'x')}=60000").join("")
    say(edit guest, "pace 1000000{limits}".pad_end(max_line_size))
    _ = hear(edit guest, "paced")
    empty = "frame 1 2 0\n\n"
    for _ in 0..25 {
      say(edit host, empty.repeat(625) + "ping")
      _ = hear(edit host, "pong")
      for _ in 0..625 { _ = hear(edit guest, "frame 1 2 0") + hear(edit guest, "") }
    }

    // That filled the window, and each of these counts for 77 bytes while it waits.
    waiting = (512 << 10).ceil_div(77)
    say(edit host, empty.repeat(waiting + 1) + "ping")
    for line in ["dropped 1 2 congested", "pong"] { _ = hear(edit host, line) }
    say(edit guest, "pace 1 picture=1")
    skip_late_frames(edit host, waiting)
    say(edit guest, "got {"15625".pad_start(max_line_size - 4, '0')}\ngot 15626\nping")
    for line in ["paced", "refused got too_many", "pong"] { _ = hear(edit guest, line) }
  })
}

fn skip_late_frames(edit host: Connection, count: Int) {
  for _ in 0..count { _ = hear(edit host, "dropped 1 2 late") }
}

// Sound pushes out one picture and passes the rest, which go late once nobody is sending anything.
fn pace_largest_frames(port: net.Port) {
  with_call(port, sound_and_picture, (host, guest) => {
    say(edit guest, "pace 1")
    _ = hear(edit guest, "paced")
    payload = "x".repeat(max_frame_size)
    say(edit host, frame(1, 2, payload))
    hear_frame(edit guest, 1, 2, payload)

    say(edit host, "{frame(1, 2, payload)}\n".repeat(8) + frame(1, 1, payload))
    _ = hear(edit host, "dropped 1 2 congested")
    say(edit guest, "got 1\npace 1 picture=200")
    hear_frame(edit guest, 1, 1, payload)
    _ = hear(edit guest, "paced")
    skip_late_frames(edit host, 7)

    say(edit host, "{frame(1, 1, payload)}\nbye")
    hear_frame(edit guest, 1, 1, payload)
    _ = hear(edit guest, "ended peer_left")
  })
}

// Each call is hosted by the longest line. The last one's guest, who hasn't read its end yet,
// closes their connection while this one waits for a guest.
fn keep_redialing(port: net.Port, code: Str) {
  offer = largest_offer()
  payload = "x".repeat(max_frame_size)
  var last_guest: net.Conn? = none
  for _ in 0..5 {
    host_socket = net.connect("127.0.0.1", port)
    var host = listener.wrap_outgoing(host_socket.id(), 30s)
    say(edit host, "host {code} {offer}".pad_end(max_line_size))
    _ = hear(edit host, "waiting {code}")
    _ = last_guest.take()

    guest_socket = net.connect("127.0.0.1", port)
    var guest = listener.wrap_outgoing(guest_socket.id(), 30s)
    say(edit guest, "host {code} {offer}\njoin {code} {offer}")
    for line in ["refused host code_in_use", "agreed 1 "] { _ = hear(edit guest, line) }
    _ = hear(edit host, "agreed 1 ")

    say(edit host, "{frame(1, 0, payload)}\n".repeat(4) + "bye")
    hear_frame(edit guest, 1, 0, payload)
    _ = hear(edit host, "ended bye")
    last_guest = guest_socket
  }
}
