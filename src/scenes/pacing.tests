// What a caller who paces is sent, and when.
import tasks
import server/scenarios { wait }
import ./phone { Network, Phone, keep_pinging }
import ./setup { Party, Setup, for_bob, from_ann, own_code, three_streams, with_call, with_relay }

with scenarios

test "frames wait for a caller's window, and the most important go first" {
  with_call(three_streams, bobs_pace: "132", (ann, bob) => {
    ann.say(from_ann("p1 p2 p3 t1 s1 s2"))
    expect bob.hear() == "frame 1 8 2\np1\nframe 1 8 2\np2\n"
    expect bob.ask("ping\n") == "pong\n"
    expect bob.ask("got 1\n") == "frame 1 7 2\ns1\n"
    expect bob.ask("got 3\n") == for_bob("s2 p3")
    expect bob.ask("got 2\n") == ""
    expect bob.ask("got 6\n") == "refused got too_many\n"
    expect bob.ask("got {"9".repeat(30)}\n") == "refused got too_many\n"
    expect bob.ask("got 5\n") == for_bob("t1")
    expect ann.hear() == ""
  })
}

test "a frame goes as soon as less than the window is on its way" {
  with_call(three_streams, bobs_pace: "133", (ann, bob) => {
    ann.say(from_ann("p1 p2 p3 t1 s1 s2"))
    expect bob.hear() == for_bob("p1 p2 p3")
  })
}

test "a host may pace before anyone joins, a bad pace changes nothing, and the end sends all" {
  with_relay(() => {
    (ann, bob) = (Phone(), Phone())
    code = three_streams.begin(ann)
    expect ann.ask("got 0\n") == "refused got not_paced\n"
    expect ann.ask("pace 1000000 screen=60000\n") == "paced\n"
    three_streams.join(ann, bob, code)

    expect bob.ask("pace 1\n") == "paced\n"
    for bad in [
      "", " 0", " 1000001", " 9 sound", " 9 sound=0", " 9 sound=60001", " 9 sound=5 sound=5",
    ] {
      expect bob.ask("pace{bad}\n") == "refused pace bad_pace\n"
    }

    ann.say(from_ann("p1 p2 s1") + "bye\n")
    expect bob.hear() == for_bob("p1 s1 p2") + "ended peer_left\n"
    expect ann.hear() == "ended bye\n"
  })
}

// Bob proposes a call with no picture, and both accept. Returns what Ann hears after `agreed`.
fn lower(ann: Phone, bob: Phone, id: Int) -> Text {
  anns = " | sound both, 1 opus 64 | text both, 3 t140 1\n"
  bobs = " | sound both, 4 opus 64 | text both, 5 t140 1\n"
  expect bob.ask("propose 200{bobs}accept {id}\n") == "proposed {id} you{bobs}accepted {id}\n"
  heard = ann.ask("accept {id}\n")
  expect bob.hear() == "agreed {id}{bobs}"
  heard.strip_prefix("proposed {id} peer{anns}agreed {id}{anns}") else panic("ann heard {heard}")
}

// Leaves p1, s2 and t1 waiting under agreement 1, and s3 under agreement 2.
fn wait_through_change(ann: Phone, bob: Phone) {
  ann.say(from_ann("s1 p1 s2 t1"))
  expect bob.hear() == for_bob("s1")
  expect lower(ann, bob, 2) == ""
  expect ann.ask("frame 2 1 2\ns3\n") == ""
}

test "a change passes waiting frames, which keep their labels however long they wait" {
  with_call(three_streams, bobs_pace: "1", (ann, bob) => {
    wait_through_change(ann, bob)
    expect keep_pinging([ann, bob], each(0s, 3m)) == ""
    expect bob.ask("got 1\n") == "frame 1 7 2\ns2\n"
    expect bob.ask("got 2\n") == "frame 2 4 2\ns3\n"
    expect bob.ask("got 3\n") == "frame 1 9 2\nt1\n"
    expect bob.ask("got 4\n") == "frame 1 8 2\np1\n"
  })
}

test "a second change drops the waiting frames of the agreement before last" {
  with_call(three_streams, bobs_pace: "1", (ann, bob) => {
    wait_through_change(ann, bob)
    expect lower(ann, bob, 3)
      == [2, 1, 3].map(number => "dropped 1 {number} no_such_agreement\n").join("")
    expect bob.ask("got 1\n") == "frame 2 4 2\ns3\n"
    expect bob.ask("got 2\n") == ""
  })
}

test "when the relay is out of room, less important frames give way" {
  with_call(three_streams, bobs_pace: "1", (ann, bob) => {
    ann.say(from_ann("p1"))
    expect bob.hear() == for_bob("p1")
    payloads = List.filled_by(9, i => "{i}".pad_end(65_536))
    for i, payload in payloads {
      reply = ann.ask("frame 1 2 65536\n{payload}\n")
      expect reply == if i < 8 { "" } else { "dropped 1 2 congested\n" }
    }

    expect ann.ask("frame 1 3 2\nt1\n") == "dropped 1 3 congested\n"
    expect ann.ask("frame 1 1 2\ns1\n") == "dropped 1 2 congested\n"
    expect bob.ask("got 1\n") == for_bob("s1")
    bob.say("got 2\n")
    expect bob.hear_backlog() == "frame 1 8 65536\n{payloads[1]}\n"
  })
}

// On the simulated network, it takes a millisecond for the relay to see what a Phone sends, and
// another for the Phone to see the reply.
const round_trip = 2ms

test "a frame is dropped as soon as it's late, though nothing else is happening" {
  with_call(three_streams, bobs_pace: "1 sound=200 picture=500", (ann, bob) => {
    start = Clock.monotonic()
    ann.say(from_ann("s1 p1 s2 t1"))
    expect bob.hear() == for_bob("s1")
    for (time, number) in [(200ms, 1), (500ms, 2)] {
      expect ann.hear(start + time + round_trip - 1ms - Clock.monotonic()) == ""
      expect ann.hear(1ms) == "dropped 1 {number} late\n"
    }

    wait(start + 5s - Clock.monotonic())
    expect bob.ask("got 1\n") == for_bob("t1")
    expect ann.hear() == ""
  })
}

test "a frame can go until the moment that it's late" {
  with_call(three_streams, bobs_pace: "1 sound=200 picture=500", (ann, bob) => {
    (time, next) = each((199ms, "s2"), (200ms, "p1"))
    ann.say(from_ann("s1 p1 s2 t1"))
    expect bob.hear(time) == for_bob("s1")
    expect bob.ask("got 1\n") == for_bob(next)
  })
}

test "a later pace applies to the frames that are waiting" {
  with_call(three_streams, bobs_pace: "1", (ann, bob) => {
    ann.say(from_ann("p1 p2 t1"))
    expect bob.hear(1s) == for_bob("p1")
    expect bob.ask("pace 1000 picture=500\n") == "paced\n" + for_bob("t1")
    expect ann.hear() == "dropped 1 2 late\n"
    expect bob.ask("got 2\n") == ""
  })
}

test "a later pace can bring a frame's limit forward, or take it away" {
  with_call(three_streams, bobs_pace: "1 sound=200 picture=5000", (ann, bob) => {
    start = Clock.monotonic()
    ann.say(from_ann("t1 s1 p1"))
    expect bob.hear() == for_bob("t1")
    expect bob.ask("pace 1 picture=100\n") == "paced\n"
    expect ann.hear(start + 99ms + round_trip - Clock.monotonic()) == ""
    expect ann.hear(1ms) == "dropped 1 2 late\n"
    expect ann.hear(10s) == ""
    expect bob.ask("got 1\n") == for_bob("s1")
  })
}

test "a caller whose full outbox stops their commands is heard again once its frames are late" {
  with_call(three_streams, bobs_pace: "1 picture=5000", (ann, bob) => {
    ann.say("frame 1 2 65536\n{"x".repeat(65_536)}\n".repeat(9))
    expect ann.hear() == ""
    bob.say("ping\n".repeat(5000) + "frame 1 7 2\nhi\n")
    expect ann.hear(4s) == ""
    expect ann.hear(1s) == "dropped 1 2 late\n".repeat(8) + "frame 1 1 2\nhi\n"
  })
}

// A frame whose payload begins with a stamp, such as the time when it was sent.
fn stamped(id: Int, number: Int, stamp: Int, size: Int) -> Text {
  "frame {id} {number} {size}\n{"#{number} {stamp}".pad_end(size)}\n"
}

// Returns the sender's number and the stamp, if the line is such a payload.
fn stamp_in(line: Str) -> (Int, Int)? {
  [number, stamp] = (try line.strip_prefix("#")).words().list() else return none
  (try number.to_int(), try stamp.to_int())
}

test "a caller who reads 1,000 kbit/s of 2,564 gets all sound and news within half a second" {
  with_call(three_streams, bobs_pace: "16000 sound=300 picture=300", (ann, bob) => {
    is_proposing = each(false, true)
    var network = Network(320_000), sounds = 0, pictures = 0, late = 0, proposed_at: Int? = none
    for ms in 0..41_000 by 20 {
      if ms < 40_000 { ann.say(stamped(1, 2, ms, 6250) + stamped(1, 1, ms, 160)) }
      if is_proposing and ms == 10_000 {
        bob.say("propose 200 | sound both, 4 opus 64 | text both, 5 t140 1\n")
      }

      for line in ann.hear(20ms).lines() {
        if line == "dropped 1 2 late" { late += 1 } else { expect line.starts_with("proposed 2 ") }
      }

      for line in network.deliver(bob, 2500).lines() {
        if line.starts_with("proposed 2 ") { proposed_at = ms + 20 }
        (number, sent_at) = stamp_in(line) else continue
        if number == 1 {
          expect sent_at == 20 * sounds and ms + 20 - sent_at <= 500
          sounds += 1
        } else {
          pictures += 1
        }

        bob.say("got {sounds + pictures}\n")
      }
    }

    expect sounds == 2000 and pictures >= 650 and pictures + late == 2000
    if is_proposing { expect proposed_at is some(ms) and ms <= 10_500 }
  })
}

test "on a line that's too slow for the pictures, text only gets through if it's ranked above them" {
  (picture, text) = ("picture both, 2 h264 100-2500", "text both, 3 t140 1")
  (streams, expected) = each(("{text} | {picture}", 15), ("{picture} | {text}", 0))
  party = Party {
    offer: "6000 | {streams}",
    streams: streams.replace("100-2500", "2500"),
    sends: 2,
    receives: 2,
  }

  ranked = Setup { code: own_code, ann: party, bob: party }
  with_call(ranked, bobs_pace: "16000 sound=300 picture=300", (ann, bob) => {
    var network = Network(0), count = 0, texts = 0
    for ms in 0..15_000 by 20 {
      ann.say(stamped(1, 2, ms, 6250))
      if ms % 1000 == 500 { ann.say(stamped(1, 3, ms, 20)) }
      _ = ann.hear(20ms)
      for line in network.deliver(bob, 2500).lines() {
        (number, _) = stamp_in(line) else continue
        if number == 3 { texts += 1 }
        count += 1
        bob.say("got {count}\n")
      }
    }

    expect texts == expected and count > 250
  })
}

type StreamPlace = Int where 0 <= it <= 2
type Millis = Int where 1 <= it <= 30
type Move = send(StreamPlace, is_large: Bool) | read | pause(Millis) | limit(Millis) | change
type Moves = List<[Move; 4]> where it.size <= 10

// A caller who paces, and who keeps count of what becomes of their frames and their peer's.
type App {
  phone: Phone,
  offered: Text,
  sound_number: Int,
  window: Int,
  network: Network = Network(0),
  id: Int = 1,
  sent: [Int; 3] = [0; 3],
  dropped: [Int; 3] = [0; 3],
  received: [List<Int>; 3] = [[], [], []],  // the stamps in each stream
}

fn App.make(edit self, move: Move) {
  match move {
    :send(place, is_large) => for _ in 0..3 {
      @sent[place] += 1
      @phone.say(
        stamped(@id, @sound_number + place, @sent[place], if is_large { 65_536 } else { 9 })
      )
    }
    :read => _ = @read()
    :pause(ms) => wait(1ms * ms)
    :limit(ms) => @phone.say("pace {@window} sound={ms} picture={2 * ms}\n")
    :change => @phone.say("propose {@offered}\n")
  }
}

// Reads what has arrived, answers it, and returns whether there was anything.
fn App.read(edit self) -> Bool {
  wait(5ms)
  var on_its_way = 0
  text = @network.deliver(@phone, 1 << 20)
  for line in text.lines() {
    if stamp_in(line) is some((number, stamp)) {
      expect on_its_way < @window
      on_its_way += line.size + 64
      @received[(number - 1) % 3].push(stamp)
    }

    match line.words().list() {
      ["dropped", _, number, _] =>
        @dropped[(number.to_int() else panic("{line}")) - @sound_number] += 1
      ["proposed", id, ..] => @phone.say("accept {id}\n")
      ["agreed", id, ..] => @id = id.to_int() else panic("{line}")
      else => {}
    }
  }

  @phone.say("got {@received.sum(stamps => stamps.size)}\n")
  not text.is_empty()
}

test "when paced callers act at once, each frame arrives once and in order, or is reported once" (
  moves: [Moves; 2],
  is_wide: Bool,
) {
  window = if is_wide { 200_000 } else { 100 }
  with_relay(() => {
    (ann, bob) = three_streams.connect()
    var apps = [
      App { phone: ann, offered: three_streams.ann.offer, sound_number: 1, window },
      App { phone: bob, offered: three_streams.bob.offer, sound_number: 7, window },
    ]

    for app in apps { expect app.phone.ask("pace {window}\n") == "paced\n" }
    tasks.each(edit apps, (i, app) => {
      for some_moves in moves[i] {
        for move in some_moves { app.make(move) }
      }
    })

    var quiet_rounds = 0
    while quiet_rounds < 3 {
      quiet_rounds += 1
      for edit app in apps {
        if app.read() { quiet_rounds = 0 }
      }
    }

    for i, sender in apps {
      for place, stamps in apps[1 - i].received {
        expect stamps.size + sender.dropped[place] == sender.sent[place]
        expect stamps.is_sorted() and Set.of(stamps).size == stamps.size
      }
    }
  })
}
