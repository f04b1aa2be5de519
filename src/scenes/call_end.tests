// The ways in which a call can end, short of a shutdown, and what a caller may send after that.
import server/scenarios { wait }
import ./phone { Phone }
import ./setup { bobs_sound, own_code, picture_only }

// How one caller leaves, and the reason in their own `ended` if they're still there to read it.
pub table Parting | reason: Str {
  bye             | "bye"
  half_close      | "bye"
  close           | "bye"
  reset           | "bye"
  nonsense        | "bad_command"
  second_dial     | "bad_command"
  long_line       | "too_long"
  long_frame      | "too_long"
  silence         | "idle"
}

// Reads nothing. For silence, the test has to let the minute pass.
pub fn Parting.play(self, caller: Phone) {
  match self {
    :bye => caller.say("bye\n")
    :half_close => caller.stop_sending()
    :close => caller.close()
    :reset => caller.reset()
    :nonsense => caller.say("hello\n")
    :second_dial => caller.say("host {own_code} {bobs_sound}\n")
    :long_line => caller.say("x".repeat(17 << 10))
    :long_frame => caller.say("frame 1 8 65537\n")
    :silence => {}
  }
}

// Who leaves the call, and how.
pub type CallEnd = ann(Parting) | bob(Parting) | ann_while_bob_is_full

pub fn CallEnd.play(self, ann: Phone, bob: Phone) {
  match self {
    :ann(parting) => parting.play(ann)
    :bob(parting) => parting.play(bob)
    :ann_while_bob_is_full => {
      bob.say("ping\n".repeat(12_000))  // Behind a backlog, the replies fill his outbox.
      wait(10ms)
      Parting.bye.play(ann)
    }
  }
}

// The last line that Ann should get.
pub fn CallEnd.for_ann(self) -> Text {
  match self {
    :ann(parting) => "ended {parting.reason}\n"
    :bob(_) => "ended peer_left\n"
    :ann_while_bob_is_full => "ended bye\n"
  }
}

pub fn CallEnd.for_bob(self) -> Text {
  if self is :bob(parting) { "ended {parting.reason}\n" } else { "ended peer_left\n" }
}

pub fn bobs_frame(size: Int) -> Text { "frame 1 8 {size}\n{"b".repeat(size)}\n" }

// What a caller may go on sending once their call is over.
pub type Noise = frames | pings | commands | bad_lines | endless_line | oversized_frames | dials

// At least 10,000 bytes, so that a few of these fill a socket that the relay doesn't read.
pub fn Noise.text(self) -> Text {
  text: Text = match self {
    :frames => bobs_frame(10_000)
    :pings => "ping\n"
    :commands => "pace 1\ngot 9\npropose {picture_only.bob.offer}\naccept 2\nreject 2\nbye\n"
    :bad_lines => "GET / HTTP/1.1\r\n\0\n"
    :endless_line => "x"
    :oversized_frames => bobs_frame(65_537)
    :dials => "host {own_code} {picture_only.bob.offer}\n"
  }

  text.repeat(10_000.ceil_div(text.size))
}
