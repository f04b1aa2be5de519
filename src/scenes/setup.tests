// How a scene starts the relay and sets up a call. A scene runs the real main on a simulated
// network and clock. In each call, Ann hosts and Bob joins.
import server/scenarios
import ../main
import ./phone { Phone }

pub fn with_relay(scenario: fn()) {
  scenarios.run(main.main, settings: ["--listen", "127.0.0.1:8090"], scenario)
}

// Runs the scenario in a call, once Bob has sent any settings for pacing.
pub fn with_call(setup: Setup, bobs_pace: Str? = none, scenario: fn(Phone, Phone)) {
  with_relay(() => {
    (ann, bob) = setup.connect()
    if bobs_pace is some(settings) {
      expect bob.ask("pace {settings}\n") == "paced\n" and ann.hear() == ""
    }

    scenario(ann, bob)
  })
}

// What a caller offers, and the streams that they're then told are agreed.
pub data Party { offer: Text, streams: Text }

pub fn Party.agreed(self) -> Text { "agreed 1 | {@streams}\n" }

// Ann dials with `host` if there's a code, and otherwise with `open`.
pub data Setup { code: Text? = none, ann: Party, bob: Party }

// Has Ann begin the call, and returns its code.
pub fn Setup.begin(self, ann: Phone) -> Text {
  if @code is some(code) {
    expect ann.ask("host {code} {@ann.offer}\n") == "waiting {code}\n"
    return code
  }

  reply = ann.ask("open {@ann.offer}\n")
  reply.trim().strip_prefix("waiting ") else panic("the call wasn't opened: {reply}")
}

pub fn Setup.join(self, ann: Phone, bob: Phone, code: Str) {
  expect bob.ask("join {code} {@bob.offer}\n") == @bob.agreed()
  expect ann.hear() == @ann.agreed()
}

// Sets up the call on two new connections, and returns Ann's and Bob's.
pub fn Setup.connect(self) -> (Phone, Phone) {
  (ann, bob) = (Phone(), Phone())
  @join(ann, bob, @begin(ann))
  (ann, bob)
}

pub const own_code = "9f3c7a1e5b2d48c6a0e17d94b83f6c25"

// Only sound is agreed, but Ann could add a picture.
pub const room_for_picture = Setup {
  ann: Party { offer: "1000 | sound both, 1 opus 32", streams: "sound both, 1 opus 32" },
  bob: Party {
    offer: "1000 | sound both, 8 opus 32 | picture both, 9 h264 100-800",
    streams: "sound both, 8 opus 32",
  },
}

pub const three_streams = Setup {
  ann: Party {
    offer: "6000 | sound both, 1 opus 64 | picture both, 2 h264 100-2500 | text both, 3 t140 1",
    streams: "sound both, 1 opus 64 | picture both, 2 h264 2500 | text both, 3 t140 1",
  },
  bob: Party {
    offer: "6000 | sound both, 7 opus 64 | picture both, 8 h264 100-2500 | text both, 9 t140 1",
    streams: "sound both, 7 opus 64 | picture both, 8 h264 2500 | text both, 9 t140 1",
  },
}

pub const picture_only = Setup {
  code: own_code,
  ann: Party {
    offer: "6000 | picture both, 2 h264 100-2500",
    streams: "picture both, 2 h264 2500",
  },
  bob: Party {
    offer: "6000 | picture both, 8 h264 100-2500",
    streams: "picture both, 8 h264 2500",
  },
}
