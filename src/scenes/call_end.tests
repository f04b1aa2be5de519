// The ways in which a call can end, short of a shutdown.
import server/scenarios { wait }
import ./phone { Phone }
import ./setup { own_code, sound_only }

// How one caller leaves, and the reason in their own `ended` if they're still there to read it.
pub table Parting | reason: Str {
  bye             | "bye"
  half_close      | "bye"
  close           | "bye"
  reset           | "bye"
  nonsense        | "bad_command"
  second_dial     | "bad_command"
  long_line       | "too_long"
  long_frame      | "too_long"
  silence         | "idle"
}

// Reads nothing. For silence, the test has to let the minute pass.
pub fn Parting.play(self, caller: Phone) {
  match self {
    :bye => caller.say("bye\n")
    :half_close => caller.stop_sending()
    :close => caller.close()
    :reset => caller.reset()
    :nonsense => caller.say("hello\n")
    :second_dial => caller.say("host {own_code} {sound_only.bob.offer}\n")
    :long_line => caller.say("x".repeat(17 << 10))
    :long_frame => caller.say("frame 1 8 65537\n")
    :silence => {}
  }
}

// Who leaves the call, and how.
pub type CallEnd = ann(Parting) | bob(Parting) | ann_while_bob_is_full

pub fn CallEnd.play(self, ann: Phone, bob: Phone) {
  match self {
    :ann(parting) => parting.play(ann)
    :bob(parting) => parting.play(bob)
    :ann_while_bob_is_full => {
      bob.say("ping\n".repeat(12_000))  // Behind a backlog, the replies fill his outbox.
      wait(10ms)
      Parting.bye.play(ann)
    }
  }
}

// The last line that Ann should get.
pub fn CallEnd.for_ann(self) -> Text {
  match self {
    :ann(parting) => "ended {parting.reason}\n"
    :bob(_) => "ended peer_left\n"
    :ann_while_bob_is_full => "ended bye\n"
  }
}

pub fn CallEnd.for_bob(self) -> Text {
  if self is :bob(parting) { "ended {parting.reason}\n" } else { "ended peer_left\n" }
}
