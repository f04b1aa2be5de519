// How a scene starts the relay and sets up a call. A scene runs the real main on a simulated
// network and clock. In each call, Ann hosts and Bob joins.
import server/scenarios { wait }
import ../main
import ./phone { Phone }

pub fn with_relay(scenario: fn()) {
  scenarios.run(main.main, settings: ["--listen", "127.0.0.1:8090"], scenario)
}

// Runs the scenario in a call, once Bob has sent any settings for pacing.
pub fn with_call(setup: Setup, bobs_pace: Str? = none, scenario: fn(Phone, Phone)) {
  with_relay(() => {
    (ann, bob) = setup.connect()
    if bobs_pace is some(settings) {
      expect bob.ask("pace {settings}\n") == "paced\n" and ann.hear() == ""
    }

    scenario(ann, bob)
  })
}

pub data Party {
  offer: Text,
  streams: Text,  // as they're told in `agreed 1`
  sends: Int,     // their number for the frames that the helpers have them send
  receives: Int,  // and for those that their peer sends
}

pub fn Party.agreed(self) -> Text { "agreed 1 | {@streams}\n" }

// Ann dials with `host` if there's a code, and otherwise with `open`.
pub data Setup { code: Text? = none, ann: Party, bob: Party }

// Has Ann begin the call, and returns its code.
pub fn Setup.begin(self, ann: Phone) -> Text {
  if @code is some(code) {
    expect ann.ask("host {code} {@ann.offer}\n") == "waiting {code}\n"
    return code
  }

  reply = ann.ask("open {@ann.offer}\n")
  reply.trim().strip_prefix("waiting ") else panic("the call wasn't opened: {reply}")
}

pub fn Setup.join(self, ann: Phone, bob: Phone, code: Str) {
  expect bob.ask("join {code} {@bob.offer}\n") == @bob.agreed()
  expect ann.hear() == @ann.agreed()
}

// Sets up the call on two new connections, and returns Ann's and Bob's.
pub fn Setup.connect(self) -> (Phone, Phone) {
  (ann, bob) = (Phone(), Phone())
  @join(ann, bob, @begin(ann))
  (ann, bob)
}

// Expects a frame to get through in each direction, under the first agreement.
pub fn Setup.expect_frames_cross(self, ann: Phone, bob: Phone) {
  expect bob.ask("frame 1 {@bob.sends} 2\nho\n") == ""
  expect ann.ask("frame 1 {@ann.sends} 2\nhi\n") == "frame 1 {@ann.receives} 2\nho\n"
  expect bob.hear() == "frame 1 {@bob.receives} 2\nhi\n"
}

// The relay always has room for 8 large frames, and never for 14.
pub type FrameCount = Int where 0 <= it <= 14

// Has Ann send large frames to Bob, who isn't reading. Returns those that she wasn't told were
// dropped, as he should get them.
pub fn Setup.send_backlog(self, ann: Phone, count: FrameCount) -> Text {
  var carried = "", dropped = 0
  for i in 0..count {
    payload = "{i}".pad_end(60_000)
    reply = ann.ask("frame 1 {@ann.sends} 60000\n{payload}\n")
    if reply.is_empty() {
      carried.add("frame 1 {@bob.receives} 60000\n{payload}\n")
    } else {
      expect reply == "dropped 1 {@ann.sends} congested\n" and i >= 8
      dropped += 1
    }
  }

  if count == 14 { expect dropped > 0 and carried.size > 512 << 10 }
  carried
}

// Bob sends sound and reads nothing until `end`, and Ann has to hear him all the while.
pub fn talk_without_reading(ann: Phone, bob: Phone, end: MonotonicTime) {
  while Clock.monotonic() < end {
    wait(min(end - Clock.monotonic(), 40s))
    bob.say("frame 1 8 2\nhi\n")
    expect ann.hear() == "frame 1 111 2\nhi\n"
    expect ann.ask("ping\n") == "pong\n"
  }
}

// Has both accept the open proposal.
pub fn both_accept(ann: Phone, bob: Phone, id: Int) {
  expect ann.ask("accept {id}\n") == "accepted {id}\n"
  expect bob.ask("accept {id}\n").starts_with("agreed {id} ")
  expect ann.hear().starts_with("agreed {id} ")
}

pub const own_code = "9f3c7a1e5b2d48c6a0e17d94b83f6c25"

// Two releases of an app. The number 96 means a different format in each.
pub const new_app = "2000 | sound both, 111 opus 16-64, 0 pcmu 64"
  + " | picture both, 96 av1 200-900, 97 h264 300-1500 height=360-1080"

pub const old_app = "1000 | sound both, 8 opus 16-32 | picture both, 96 h264 100-800 height=240-720"

// Ann sends pictures, and Bob sends sound.
pub const two_releases = Setup {
  ann: Party {
    offer: new_app,
    streams: "sound both, 111 opus 32 | picture both, 97 h264 468 height=360-720",
    sends: 97,
    receives: 111,
  },
  bob: Party {
    offer: old_app,
    streams: "sound both, 8 opus 32 | picture both, 96 h264 468 height=360-720",
    sends: 8,
    receives: 96,
  },
}

// Only sound is agreed, but Ann could add a picture.
pub const room_for_picture = Setup {
  ann: Party {
    offer: "1000 | sound both, 1 opus 32",
    streams: "sound both, 1 opus 32",
    sends: 1,
    receives: 1,
  },
  bob: Party {
    offer: "1000 | sound both, 8 opus 32 | picture both, 9 h264 100-800",
    streams: "sound both, 8 opus 32",
    sends: 8,
    receives: 8,
  },
}

// What Bob and Ann might each propose in that call.
pub const propose_lower = "propose 100 | sound both, 7 opus 32\n"
pub const propose_picture = "propose 1000 | sound both, 1 opus 32 | picture both, 2 h264 100-800\n"

pub const three_streams = Setup {
  ann: Party {
    offer: "6000 | sound both, 1 opus 64 | picture both, 2 h264 100-2500 | text both, 3 t140 1",
    streams: "sound both, 1 opus 64 | picture both, 2 h264 2500 | text both, 3 t140 1",
    sends: 1,
    receives: 1,
  },
  bob: Party {
    offer: "6000 | sound both, 7 opus 64 | picture both, 8 h264 100-2500 | text both, 9 t140 1",
    streams: "sound both, 7 opus 64 | picture both, 8 h264 2500 | text both, 9 t140 1",
    sends: 7,
    receives: 7,
  },
}

// Writes out frames such as "s1 p1 t1", of sound, picture and text, which are numbered in that
// order from `sound_number`.
fn frames(names: Str, sound_number: Int) -> Text {
  names.words()
    .map(name => {
      number = sound_number + ("spt".find(name[0]) else panic("no such stream"))
      "frame 1 {number} 2\n{name}\n"
    })
    .join("")
}

// Frames of `three_streams`, as Ann sends them and as Bob gets them.
pub fn from_ann(names: Str) -> Text { frames(names, 1) }

pub fn for_bob(names: Str) -> Text { frames(names, 7) }

pub const anns_sound = "2000 | sound both, 111 opus 16-64"
pub const bobs_sound = "1000 | sound both, 8 opus 16-32"

pub const sound_only = Setup {
  code: own_code,
  ann: Party { offer: anns_sound, streams: "sound both, 111 opus 32", sends: 111, receives: 111 },
  bob: Party { offer: bobs_sound, streams: "sound both, 8 opus 32", sends: 8, receives: 8 },
}

// Each caller has one format at one rate.
pub const fixed_rate = Setup {
  code: own_code,
  ann: Party {
    offer: "100 | sound both, 1 opus 32",
    streams: "sound both, 1 opus 32",
    sends: 1,
    receives: 1,
  },
  bob: Party {
    offer: "100 | sound both, 8 opus 32",
    streams: "sound both, 8 opus 32",
    sends: 8,
    receives: 8,
  },
}

pub const picture_only = Setup {
  code: own_code,
  ann: Party {
    offer: "6000 | picture both, 2 h264 100-2500",
    streams: "picture both, 2 h264 2500",
    sends: 2,
    receives: 2,
  },
  bob: Party {
    offer: "6000 | picture both, 8 h264 100-2500",
    streams: "picture both, 8 h264 2500",
    sends: 8,
    receives: 8,
  },
}
