// Tries the built relay over real sockets, with the largest messages and with many calls at once.
import net
import tasks
import ./support/relay {
  Caller, frame, largest_offer, max_frame_size, max_line_size, offer_for, sound_and_picture,
  with_call, with_relay,
}

fn main() {
  with_relay(port => {
    renegotiate_largest_offer(port)
    flood_with_largest_frames(port)
    carry_burst(port)
    fill_outbox_with_replies(port)
    fill_window_with_empty_frames(port)
    _ = tasks.map_index(20, backlog => flood_after_end(port, backlog))
    _ = tasks.map_index(100, _ => hang_up_after_burst(port))
    _ = tasks.map_index(100, _ => keep_changing(port))
    _ = tasks.map_index(100, _ => pace_largest_frames(port))
    _ = tasks.map_index(100, i => keep_redialing(port, i.zero_pad(32)))
  })
}

fn renegotiate_largest_offer(port: net.Port) {
  offer = largest_offer()
  with_call(port, offer, (host, guest) => {
    for id in 2..50 {
      guest.say("propose {offer}".pad_end(max_line_size) + "\nreject {id}")
      if host.hear("proposed {id} peer").count("|") != 8 { panic("a stream was dropped") }
      _ = host.hear("rejected {id} peer")
      _ = guest.hear("proposed {id} you")
      _ = guest.hear("rejected {id} you")
    }

    for line in ["propose {offer}", "accept 50 you"] { guest.say(line.pad_end(max_line_size)) }

    _ = guest.hear("proposed 50 you")
    _ = guest.hear("accepted 50")
    _ = host.hear("proposed 50 peer")
    for word in ["you", "peer"] { host.say("accept 50 {word}".pad_end(max_line_size)) }
    _ = host.hear("refused accept no_such_proposal")
    _ = host.hear("agreed 50 ")
  })
}

// The guest doesn't read until the host has sent 64 MB. Each frame has to arrive whole and in
// order, or else be reported as dropped.
fn flood_with_largest_frames(port: net.Port) {
  with_call(port, "99 | picture both, 7 av1 9", (host, guest) => {
    var carried = List<Int>()
    for i in 0..1000 {
      host.say(frame(1, 7, "{i}".pad_end(max_frame_size)) + "\nping")
      match host.hear("") {
        "pong" => carried.push(i)
        "dropped 1 7 congested" => _ = host.hear("pong")
        else => panic("an unexpected reply to a frame")
      }
    }

    if not (8 <= carried.size < 1000) { panic("{carried.size} frames were held") }
    for i in carried { guest.hear_frame(1, 7, "{i}".pad_end(max_frame_size)) }
    host.say("bye")
    _ = guest.hear("ended peer_left")
  })
}

// Once the call is over, the guest sends more than any socket holds before they read anything.
fn flood_after_end(port: net.Port, backlog: Int) {
  payload = "x".repeat(max_frame_size)
  for (line, why) in [("bye", "bye"), ("hello", "bad_command"), ("frame 1 2 65537", "too_long")] {
    with_call(port, sound_and_picture, (host, guest) => {
      carried = host.send_backlog(backlog)
      guest.say(line)
      for _ in 0..1000 { guest.say(frame(1, 2, payload)) }
      for _ in 0..carried { guest.hear_frame(1, 2, payload) }
      _ = guest.hear("ended {why}")
      _ = host.hear("ended peer_left")
    })
  }
}

// The host has a frame unread as they say `bye`, and closes once they've read up to `ended`.
fn hang_up_after_burst(port: net.Port) {
  with_call(port, sound_and_picture, (host, guest) => {
    guest.say("{frame(1, 1, "hi")}\nping")
    _ = guest.hear("pong")
    host.say("{frame(1, 1, "last")}\n".repeat(1000) + "bye")
    guest.say(frame(1, 1, "hi"))
    while host.hear("") != "ended bye" {}
    host.close()

    for _ in 0..1000 { guest.hear_frame(1, 1, "last") }
    _ = guest.hear("ended peer_left")
  })
}

// These are one more than an outbox holds, so the relay has to begin writing while it reads them.
fn carry_burst(port: net.Port) {
  with_call(port, "99 | picture both, 7 av1 9", (host, guest) => {
    payload = "x".repeat(60_000)
    for _ in 0..20 {
      host.say("{frame(1, 7, payload)}\n".repeat(10) + "ping")
      _ = host.hear("pong")
      for _ in 0..10 { guest.hear_frame(1, 7, payload) }
    }
  })
}

// The relay has to pause partway through these commands, and then take up the rest.
fn fill_outbox_with_replies(port: net.Port) {
  with_call(port, "99 | picture both, 7 av1 9", (host, _) => {
    host.connection.send_while_reading("ping\n".repeat(200_000), 2 << 20)
    for _ in 0..200_000 { _ = host.hear("pong") }
  })
}

// The guest's numbers swap at each change, and the host's stay as they were. The host's sound under
// the old agreement reaches the relay after the change.
fn keep_changing(port: net.Port) {
  with_call(port, offer_for(1), (host, guest) => {
    for id in 2..50 {
      guest.say("propose {offer_for(id)}\naccept {id} you")
      _ = guest.hear("proposed {id} you")
      _ = guest.hear("accepted {id}")
      _ = host.hear("proposed {id} peer")
      host.say("accept {id}\n{frame(id - 1, 1, "late sound")}")
      _ = host.hear("agreed {id} ")
      host.say(frame(id, 2, "picture"))

      _ = guest.hear("agreed {id} ")
      guest.hear_frame(id - 1, 2 - (id - 1) % 2, "late sound")
      guest.hear_frame(id, 1 + id % 2, "picture")
    }
  })
}

// Empty frames are the most that can be on their way, wait, be covered by one `got` or be late.
fn fill_window_with_empty_frames(port: net.Port) {
  with_call(port, sound_and_picture, (host, guest) => {
    limits = List.filled_by(8, i => " {"{i}".pad_end(32, 'x')}=60000").join("")
    guest.say("pace 1000000{limits}".pad_end(max_line_size))
    _ = guest.hear("paced")
    empty = "frame 1 2 0\n\n"
    for _ in 0..25 {
      host.say(empty.repeat(625) + "ping")
      _ = host.hear("pong")
      for _ in 0..625 { _ = guest.hear("frame 1 2 0") + guest.hear("") }
    }

    // That filled the window, and each of these counts for 77 bytes while it waits.
    waiting = (512 << 10).ceil_div(77)
    host.say(empty.repeat(waiting + 1) + "ping")
    for line in ["dropped 1 2 congested", "pong"] { _ = host.hear(line) }
    guest.say("pace 1 picture=1")
    host.hear_late_pictures(waiting)
    guest.say("got {"15625".pad_start(max_line_size - 4, '0')}\ngot 15626\nping")
    for line in ["paced", "refused got too_many", "pong"] { _ = guest.hear(line) }
  })
}

// Sound pushes out one picture and passes the rest, which go late once nobody is sending anything.
fn pace_largest_frames(port: net.Port) {
  with_call(port, sound_and_picture, (host, guest) => {
    guest.say("pace 1")
    _ = guest.hear("paced")
    payload = "x".repeat(max_frame_size)
    host.say(frame(1, 2, payload))
    guest.hear_frame(1, 2, payload)

    host.say("{frame(1, 2, payload)}\n".repeat(8) + frame(1, 1, payload))
    _ = host.hear("dropped 1 2 congested")
    guest.say("got 1\npace 1 picture=200")
    guest.hear_frame(1, 1, payload)
    _ = guest.hear("paced")
    host.hear_late_pictures(7)

    host.say("{frame(1, 1, payload)}\nbye")
    guest.hear_frame(1, 1, payload)
    _ = guest.hear("ended peer_left")
  })
}

// Each call is hosted by the longest line. The last one's guest, who hasn't read its end yet,
// closes their connection while this one waits for a guest.
fn keep_redialing(port: net.Port, code: Str) {
  offer = largest_offer()
  payload = "x".repeat(max_frame_size)
  var last_guest: Caller? = none
  for _ in 0..5 {
    var host = Caller(port)
    host.say("host {code} {offer}".pad_end(max_line_size))
    _ = host.hear("waiting {code}")
    _ = last_guest.take()

    var guest = Caller(port)
    guest.say("host {code} {offer}\njoin {code} {offer}")
    for line in ["refused host code_in_use", "agreed 1 "] { _ = guest.hear(line) }
    _ = host.hear("agreed 1 ")

    host.say("{frame(1, 0, payload)}\n".repeat(4) + "bye")
    guest.hear_frame(1, 0, payload)
    _ = host.hear("ended bye")
    last_guest = guest
  }
}
