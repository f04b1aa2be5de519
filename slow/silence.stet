// Tries a minute's silence on real sockets, where timers race and the listener can see that a
// caller is still receiving. Like test/run.stet, it needs PROGRAM and PORT.
import net
import tasks
import /test/support/relay { max_frame_size, sound_and_picture, with_call, with_relay }

fn main() {
  unfinished = ["", "pi", "frame 1 2 5\nhe"]
  with_relay(port => {
    _ = tasks.map_index(48, i => fall_silent(port, unfinished[i % 3], i % 2 == 0))
  })
}

// The guest stops sending with eight frames to come, and reads three of them in the next minute.
fn fall_silent(port: net.Port, unfinished: Str, is_paced: Bool) {
  with_call(port, sound_and_picture, (host, guest) => {
    if is_paced {
      guest.say("pace 200000")
      _ = guest.hear("paced")
    }

    if host.send_backlog(8) != 8 { panic("a frame was dropped") }
    start = Clock.monotonic()
    guest.write("frame 1 1 2\nhi\n{unfinished}")
    host.hear_frame(1, 1, "hi")

    payload = "x".repeat(max_frame_size)
    for _ in 0..3 {
      _ = tasks.sleep(18s)
      guest.hear_frame(1, 2, payload)
      host.say("ping")
      _ = host.hear("pong")
    }

    _ = host.hear("ended peer_left")
    silence = Clock.monotonic() - start
    if not (60s <= silence < 62s) { panic("the call ended after {silence}") }

    _ = tasks.sleep(10s)
    for _ in 3..8 { guest.hear_frame(1, 2, payload) }
    _ = guest.hear("ended idle")
  })
}
