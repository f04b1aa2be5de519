// These tests run the real main on a simulated network and clock.
import sim
import tasks
import server/scenarios { checkpoint, send_sigterm, wait }
import ./scenes/call_end { CallEnd, Noise, Parting, bobs_frame }
import ./scenes/phone { BytesPerSecond, Network, Phone, keep_pinging }
import ./scenes/setup {
  FrameCount, Party, Setup, anns_sound, bobs_sound, both_accept, new_app, own_code, picture_only,
  sound_only, talk_without_reading, three_streams, two_releases, with_call, with_relay,
}

with scenarios

test "a slow caller gets their whole backlog before the call's end" {
  with_call(two_releases, (ann, bob) => {
    carried = two_releases.send_backlog(ann, 14)
    ann.close()
    expect bob.hear_backlog() == "{carried}ended peer_left\n"
  })
}

test "a slow caller who goes on talking still gets the end of the call" {
  with_call(two_releases, (ann, bob) => {
    payload = "x".repeat(60_000)
    expect ann.last_words("frame 1 97 60000\n{payload}\nbye\n") == "ended bye\n"
    expect bob.talk_to_end("ping\n", 16_000, 3s) == "frame 1 96 60000\n{payload}\nended peer_left\n"
  })
}

type PingSeconds = Int where 1 <= it <= 50
type SuddenEnd = CallEnd where it is :ann(:bye | :close) | :bob(:bye | :nonsense)

test "however a call ends, a caller at any pace gets all that was carried, and a clean close" (
  backlog: FrameCount,
  pace: BytesPerSecond,
  ping_seconds: PingSeconds,
  end: SuddenEnd,
) {
  with_call(two_releases, (ann, bob) => {
    carried = two_releases.send_backlog(ann, backlog)
    end.play(ann, bob)
    start = Clock.monotonic()
    expect bob.talk_to_end("ping\n", pace, 1s, ping_seconds) == carried + end.for_bob()
    expect Clock.monotonic() - start < 200s
  })
}

test "a caller who closes only their sending side has hung up, and still gets their backlog" {
  with_call(two_releases, (ann, bob) => {
    carried = two_releases.send_backlog(ann, 14)
    bob.say("ping\n")
    bob.stop_sending()
    expect ann.last_words() == "ended peer_left\n"
    expect bob.read_to_end(64_000) == "{carried}pong\nended bye\n"
  })
}

test "frames that were sent before hanging up still arrive" {
  with_call(two_releases, (ann, bob) => {
    expect ann.last_words("frame 1 111 1\na\nbye\nframe 1 111 1\nb\n") == "ended bye\n"
    expect bob.last_words() == "frame 1 8 1\na\nended peer_left\n"
  })
}

test "hanging up ends the call for both" {
  with_call(two_releases, (ann, bob) => {
    expect bob.last_words("ping\nbye\nping\n") == "pong\nended bye\n"
    expect ann.last_words() == "ended peer_left\n"
  })
}

test "so does a dropped connection" {
  with_call(two_releases, (ann, bob) => {
    ann.close()
    expect bob.last_words() == "ended peer_left\n"
  })
}

test "a caller who's silent for a minute is cut off" {
  with_call(two_releases, (ann, bob) => {
    wait(55s)
    expect ann.ask("ping\n") == "pong\n"
    wait(5s)
    expect bob.last_words() == "ended idle\n"
    expect ann.last_words() == "ended peer_left\n"
  })
}

// The real relay has as many slots as fit in the machine.
fn main_with_two_slots() -> u8 {
  options = cli.read<Options>("relay") catch e { panic("{e}") }
  serve(options.listen, listener.Options { ..talk.options, max_connections: 2 })
  0
}

test "a full relay turns newcomers away, and keeps its call, however quiet" {
  scenarios.run(main_with_two_slots, settings: ["--listen", "127.0.0.1:8090"], () => {
    (ann, bob) = two_releases.connect()
    wait(each(0s, 50s))
    cat = Phone()
    expect cat.last_words("open {new_app}\n") == "ended full\n"
    two_releases.expect_frames_cross(ann, bob)

    ann.close()
    expect bob.last_words() == "ended peer_left\n"
    _ = two_releases.connect()
  })
}

test "a shutdown tells every caller, and doesn't wait for them" {
  with_call(two_releases, (ann, bob) => {
    cat = Phone()
    _ = two_releases.begin(cat)
    since = checkpoint()
    send_sigterm()
    expect since.exit_codes() == [0]
    for heard in [ann.last_words(), bob.last_words(), cat.last_words()] {
      expect heard == "ended shutdown\n"
    }
  })
}

test "a shutdown doesn't cut a slow caller's frame in two" {
  with_call(two_releases, (ann, bob) => {
    carried = two_releases.send_backlog(ann, 14)
    (heard, _) = tasks.all(() => bob.read_to_end(64_000), send_sigterm)
    frames = heard.strip_suffix("ended shutdown\n") else panic("bob wasn't told")
    expect carried.starts_with("{frames}frame ")
  })
}

// Writes out frames such as "s1 p1 t1", of sound, picture and text, which are numbered in that
// order from `sound_number`.
fn frames(names: Str, sound_number: Int) -> Text {
  names.words()
    .map(name => {
      number = sound_number + ("spt".find(name[0]) else panic("no such stream"))
      "frame 1 {number} 2\n{name}\n"
    })
    .join("")
}

fn from_ann(names: Str) -> Text { frames(names, 1) }

fn for_bob(names: Str) -> Text { frames(names, 7) }

test "frames wait for a caller's window, and the most important go first" {
  with_call(three_streams, bobs_pace: "132", (ann, bob) => {
    ann.say(from_ann("p1 p2 p3 t1 s1 s2"))
    expect bob.hear() == "frame 1 8 2\np1\nframe 1 8 2\np2\n"
    expect bob.ask("ping\n") == "pong\n"
    expect bob.ask("got 1\n") == "frame 1 7 2\ns1\n"
    expect bob.ask("got 3\n") == for_bob("s2 p3")
    expect bob.ask("got 2\n") == ""
    expect bob.ask("got 6\n") == "refused got too_many\n"
    expect bob.ask("got {"9".repeat(30)}\n") == "refused got too_many\n"
    expect bob.ask("got 5\n") == for_bob("t1")
    expect ann.hear() == ""
  })
}

test "a frame goes as soon as less than the window is on its way" {
  with_call(three_streams, bobs_pace: "133", (ann, bob) => {
    ann.say(from_ann("p1 p2 p3 t1 s1 s2"))
    expect bob.hear() == for_bob("p1 p2 p3")
  })
}

test "a host may pace before anyone joins, a bad pace changes nothing, and the end sends all" {
  with_relay(() => {
    (ann, bob) = (Phone(), Phone())
    code = three_streams.begin(ann)
    expect ann.ask("got 0\n") == "refused got not_paced\n"
    expect ann.ask("pace 1000000 screen=60000\n") == "paced\n"
    three_streams.join(ann, bob, code)

    expect bob.ask("pace 1\n") == "paced\n"
    for bad in [
      "", " 0", " 1000001", " 9 sound", " 9 sound=0", " 9 sound=60001", " 9 sound=5 sound=5",
    ] {
      expect bob.ask("pace{bad}\n") == "refused pace bad_pace\n"
    }

    ann.say(from_ann("p1 p2 s1") + "bye\n")
    expect bob.hear() == for_bob("p1 s1 p2") + "ended peer_left\n"
    expect ann.hear() == "ended bye\n"
  })
}

test "a caller who ends the call themselves still gets their waiting frames" {
  with_call(three_streams, bobs_pace: "1", (ann, bob) => {
    ann.say(from_ann("p1 t1 s1"))
    expect bob.hear() == for_bob("p1")
    (line, why) = each(("bye", "bye"), ("got one", "bad_command"))
    expect bob.ask("{line}\n") == for_bob("s1 t1") + "ended {why}\n"
  })
}

test "a shutdown discards waiting frames" {
  with_call(three_streams, bobs_pace: "1", (ann, bob) => {
    ann.say(from_ann("p1 p2"))
    expect bob.hear() == for_bob("p1")
    send_sigterm()
    expect bob.hear() == "ended shutdown\n" and ann.hear() == "ended shutdown\n"
  })
}

// Bob proposes a call with no picture, and both accept. Returns what ann hears after `agreed`.
fn lower(ann: Phone, bob: Phone, id: Int) -> Text {
  anns = " | sound both, 1 opus 64 | text both, 3 t140 1\n"
  bobs = " | sound both, 4 opus 64 | text both, 5 t140 1\n"
  expect bob.ask("propose 200{bobs}accept {id}\n") == "proposed {id} you{bobs}accepted {id}\n"
  heard = ann.ask("accept {id}\n")
  expect bob.hear() == "agreed {id}{bobs}"
  heard.strip_prefix("proposed {id} peer{anns}agreed {id}{anns}") else panic("ann heard {heard}")
}

// Leaves p1, s2 and t1 waiting under agreement 1, and s3 under agreement 2.
fn wait_through_change(ann: Phone, bob: Phone) {
  ann.say(from_ann("s1 p1 s2 t1"))
  expect bob.hear() == for_bob("s1")
  expect lower(ann, bob, 2) == ""
  expect ann.ask("frame 2 1 2\ns3\n") == ""
}

test "a change passes waiting frames, which keep their labels however long they wait" {
  with_call(three_streams, bobs_pace: "1", (ann, bob) => {
    wait_through_change(ann, bob)
    expect keep_pinging([ann, bob], each(0s, 3m)) == ""
    expect bob.ask("got 1\n") == "frame 1 7 2\ns2\n"
    expect bob.ask("got 2\n") == "frame 2 4 2\ns3\n"
    expect bob.ask("got 3\n") == "frame 1 9 2\nt1\n"
    expect bob.ask("got 4\n") == "frame 1 8 2\np1\n"
  })
}

test "a second change drops the waiting frames of the agreement before last" {
  with_call(three_streams, bobs_pace: "1", (ann, bob) => {
    wait_through_change(ann, bob)
    expect lower(ann, bob, 3)
      == [2, 1, 3].map(number => "dropped 1 {number} no_such_agreement\n").join("")
    expect bob.ask("got 1\n") == "frame 2 4 2\ns3\n"
    expect bob.ask("got 2\n") == ""
  })
}

test "when the relay is out of room, less important frames give way" {
  with_call(three_streams, bobs_pace: "1", (ann, bob) => {
    ann.say(from_ann("p1"))
    expect bob.hear() == for_bob("p1")
    payloads = List.filled_by(9, i => "{i}".pad_end(65_536))
    for i, payload in payloads {
      reply = ann.ask("frame 1 2 65536\n{payload}\n")
      expect reply == if i < 8 { "" } else { "dropped 1 2 congested\n" }
    }

    expect ann.ask("frame 1 3 2\nt1\n") == "dropped 1 3 congested\n"
    expect ann.ask("frame 1 1 2\ns1\n") == "dropped 1 2 congested\n"
    expect bob.ask("got 1\n") == for_bob("s1")
    bob.say("got 2\n")
    expect bob.hear_backlog() == "frame 1 8 65536\n{payloads[1]}\n"
  })
}

// On the simulated network, it takes a millisecond for the relay to see what a Phone sends, and
// another for the Phone to see the reply.
const round_trip = 2ms

test "a frame is dropped as soon as it's late, though nothing else is happening" {
  with_call(three_streams, bobs_pace: "1 sound=200 picture=500", (ann, bob) => {
    start = Clock.monotonic()
    ann.say(from_ann("s1 p1 s2 t1"))
    expect bob.hear() == for_bob("s1")
    for (time, number) in [(200ms, 1), (500ms, 2)] {
      expect ann.hear(start + time + round_trip - 1ms - Clock.monotonic()) == ""
      expect ann.hear(1ms) == "dropped 1 {number} late\n"
    }

    wait(start + 5s - Clock.monotonic())
    expect bob.ask("got 1\n") == for_bob("t1")
    expect ann.hear() == ""
  })
}

test "a frame can go until the moment that it's late" {
  with_call(three_streams, bobs_pace: "1 sound=200 picture=500", (ann, bob) => {
    (time, next) = each((199ms, "s2"), (200ms, "p1"))
    ann.say(from_ann("s1 p1 s2 t1"))
    expect bob.hear(time) == for_bob("s1")
    expect bob.ask("got 1\n") == for_bob(next)
  })
}

test "a later pace applies to the frames that are waiting" {
  with_call(three_streams, bobs_pace: "1", (ann, bob) => {
    ann.say(from_ann("p1 p2 t1"))
    expect bob.hear(1s) == for_bob("p1")
    expect bob.ask("pace 1000 picture=500\n") == "paced\n" + for_bob("t1")
    expect ann.hear() == "dropped 1 2 late\n"
    expect bob.ask("got 2\n") == ""
  })
}

test "a later pace can bring a frame's limit forward, or take it away" {
  with_call(three_streams, bobs_pace: "1 sound=200 picture=5000", (ann, bob) => {
    start = Clock.monotonic()
    ann.say(from_ann("t1 s1 p1"))
    expect bob.hear() == for_bob("t1")
    expect bob.ask("pace 1 picture=100\n") == "paced\n"
    expect ann.hear(start + 99ms + round_trip - Clock.monotonic()) == ""
    expect ann.hear(1ms) == "dropped 1 2 late\n"
    expect ann.hear(10s) == ""
    expect bob.ask("got 1\n") == for_bob("s1")
  })
}

test "a caller whose full outbox stops their commands is heard again once its frames are late" {
  with_call(three_streams, bobs_pace: "1 picture=5000", (ann, bob) => {
    ann.say("frame 1 2 65536\n{"x".repeat(65_536)}\n".repeat(9))
    expect ann.hear() == ""
    bob.say("ping\n".repeat(5000) + "frame 1 7 2\nhi\n")
    expect ann.hear(4s) == ""
    expect ann.hear(1s) == "dropped 1 2 late\n".repeat(8) + "frame 1 1 2\nhi\n"
  })
}

// A frame whose payload begins with a stamp, such as the time when it was sent.
fn stamped(id: Int, number: Int, stamp: Int, size: Int) -> Text {
  "frame {id} {number} {size}\n{"#{number} {stamp}".pad_end(size)}\n"
}

// Returns the sender's number and the stamp, if the line is such a payload.
fn stamp_in(line: Str) -> (Int, Int)? {
  [number, stamp] = (try line.strip_prefix("#")).words().list() else return none
  (try number.to_int(), try stamp.to_int())
}

test "a caller who reads 1,000 kbit/s of 2,564 gets all sound and news within half a second" {
  with_call(three_streams, bobs_pace: "16000 sound=300 picture=300", (ann, bob) => {
    is_proposing = each(false, true)
    var network = Network(320_000), sounds = 0, pictures = 0, late = 0, proposed_at: Int? = none
    for ms in 0..41_000 by 20 {
      if ms < 40_000 { ann.say(stamped(1, 2, ms, 6250) + stamped(1, 1, ms, 160)) }
      if is_proposing and ms == 10_000 {
        bob.say("propose 200 | sound both, 4 opus 64 | text both, 5 t140 1\n")
      }

      for line in ann.hear(20ms).lines() {
        if line == "dropped 1 2 late" { late += 1 } else { expect line.starts_with("proposed 2 ") }
      }

      for line in network.deliver(bob, 2500).lines() {
        if line.starts_with("proposed 2 ") { proposed_at = ms + 20 }
        (number, sent_at) = stamp_in(line) else continue
        if number == 1 {
          expect sent_at == 20 * sounds and ms + 20 - sent_at <= 500
          sounds += 1
        } else {
          pictures += 1
        }

        bob.say("got {sounds + pictures}\n")
      }
    }

    expect sounds == 2000 and pictures >= 650 and pictures + late == 2000
    if is_proposing { expect proposed_at is some(ms) and ms <= 10_500 }
  })
}

type StreamPlace = Int where 0 <= it <= 2
type Millis = Int where 1 <= it <= 30
type Move = send(StreamPlace, is_large: Bool) | read | pause(Millis) | limit(Millis) | change
type Moves = List<[Move; 4]> where it.size <= 10

// A caller who paces, and who keeps count of what becomes of their frames and their peer's.
type App {
  phone: Phone,
  offered: Text,
  sound_number: Int,
  window: Int,
  network: Network = Network(0),
  id: Int = 1,
  sent: [Int; 3] = [0; 3],
  dropped: [Int; 3] = [0; 3],
  received: [List<Int>; 3] = [[], [], []],  // the stamps in each stream
}

fn App.make(edit self, move: Move) {
  match move {
    :send(place, is_large) => for _ in 0..3 {
      @sent[place] += 1
      @phone.say(
        stamped(@id, @sound_number + place, @sent[place], if is_large { 65_536 } else { 9 })
      )
    }
    :read => _ = @read()
    :pause(ms) => wait(1ms * ms)
    :limit(ms) => @phone.say("pace {@window} sound={ms} picture={2 * ms}\n")
    :change => @phone.say("propose {@offered}\n")
  }
}

// Reads what has arrived, answers it, and returns whether there was anything.
fn App.read(edit self) -> Bool {
  wait(5ms)
  var on_its_way = 0
  text = @network.deliver(@phone, 1 << 20)
  for line in text.lines() {
    if stamp_in(line) is some((number, stamp)) {
      expect on_its_way < @window
      on_its_way += line.size + 64
      @received[(number - 1) % 3].push(stamp)
    }

    match line.words().list() {
      ["dropped", _, number, _] =>
        @dropped[(number.to_int() else panic("{line}")) - @sound_number] += 1
      ["proposed", id, ..] => @phone.say("accept {id}\n")
      ["agreed", id, ..] => @id = id.to_int() else panic("{line}")
      else => {}
    }
  }

  @phone.say("got {@received.sum(stamps => stamps.size)}\n")
  not text.is_empty()
}

test "when paced callers act at once, each frame arrives once and in order, or is reported once" (
  moves: [Moves; 2],
  is_wide: Bool,
) {
  window = if is_wide { 200_000 } else { 100 }
  with_relay(() => {
    (ann, bob) = three_streams.connect()
    var apps = [
      App { phone: ann, offered: three_streams.ann.offer, sound_number: 1, window },
      App { phone: bob, offered: three_streams.bob.offer, sound_number: 7, window },
    ]

    for app in apps { expect app.phone.ask("pace {window}\n") == "paced\n" }
    tasks.each(edit apps, (i, app) => {
      for some_moves in moves[i] {
        for move in some_moves { app.make(move) }
      }
    })

    var quiet_rounds = 0
    while quiet_rounds < 3 {
      quiet_rounds += 1
      for edit app in apps {
        if app.read() { quiet_rounds = 0 }
      }
    }

    for i, sender in apps {
      for place, stamps in apps[1 - i].received {
        expect stamps.size + sender.dropped[place] == sender.sent[place]
        expect stamps.is_sorted() and Set.of(stamps).size == stamps.size
      }
    }
  })
}

test "a redial is a new call, with no earlier agreement and nobody pacing" {
  with_relay(() => {
    (ann, bob) = (Phone(), Phone())
    code = Setup { ..sound_only, code: none }.begin(ann)
    sound_only.join(ann, bob, code)
    expect bob.ask("pace 1\npropose {bobs_sound}\n").starts_with("paced\nproposed 2 you ")
    expect ann.hear().starts_with("proposed 2 peer ")
    both_accept(ann, bob, 2)
    expect ann.last_words("bye\n") == "ended bye\n"
    expect bob.last_words() == "ended peer_left\n"
    ann.close()
    bob.close()

    // This time he's the host.
    (new_bob, new_ann) = Setup { code, ann: sound_only.bob, bob: sound_only.ann }.connect()
    expect new_ann.ask("frame 1 111 2\nhi\n".repeat(2)) == ""
    expect new_bob.hear() == "frame 1 8 2\nhi\n".repeat(2)
    expect new_ann.ask("frame 2 111 2\nhi\n") == "dropped 2 111 no_such_agreement\n"
  })
}

test "however a call ends, its code is free at once, and its connections leave the next one alone" {
  with_call(sound_only, (ann, bob) => {
    wait(30s)
    _ = sound_only.send_backlog(ann, each(0, 4))
    expect ann.ask("ping\n") == "pong\n"

    parting = each(Parting.all)
    parting.play(bob)
    if parting is :silence { wait(30s) }
    expect ann.last_words() == "ended peer_left\n"
    (new_ann, new_bob) = sound_only.connect()
    sound_only.expect_frames_cross(new_ann, new_bob)

    bob.close()
    ann.close()
    sound_only.expect_frames_cross(new_ann, new_bob)
  })
}

test "a host who gives up waiting frees their code too" {
  with_relay(() => {
    ann = Phone()
    _ = sound_only.begin(ann)
    wait(30s)
    parting = each(Parting.all)
    parting.play(ann)
    if parting is :silence { wait(30s) }
    wait(10ms)

    (new_ann, bob) = (Phone(), Phone())
    code = sound_only.begin(new_ann)
    ann.close()
    sound_only.join(new_ann, bob, code)
  })
}

test "so does a caller who's cut off for never reading" {
  with_call(sound_only, (ann, bob) => {
    _ = sound_only.send_backlog(ann, 4)
    talk_without_reading(ann, bob, Clock.monotonic() + 100s)
    wait(20s)
    expect ann.last_words() == "ended peer_left\n"
    _ = sound_only.begin(Phone())
  })
}

// The old Bob is told of his call's proposal 2 while the new call has one of its own.
test "a caller who's still reading an ended call gets all of it, and has no say in the next" {
  with_call(sound_only, (ann, bob) => {
    carried = sound_only.send_backlog(ann, 4)
    _ = ann.last_words("propose {anns_sound}\nbye\n")

    (new_ann, new_bob) = sound_only.connect()
    terms = " | sound both, 111 opus 32\n"
    expect new_ann.ask("propose {anns_sound}\naccept 2\n") == "proposed 2 you{terms}accepted 2\n"
    expect new_bob.hear().starts_with("proposed 2 peer ")

    line = each("frame 1 8 2\nno", "accept 2", "reject 2", "pace 1", "ping", "bye", "hello")
    bob.say("{line}\n")
    sound_only.expect_frames_cross(new_ann, new_bob)
    expect bob.read_to_end(64_000)
      == "{carried}proposed 2 peer | sound both, 8 opus 32\nended peer_left\n"

    sound_only.expect_frames_cross(new_ann, new_bob)
    expect new_bob.ask("accept 2\n").starts_with("agreed 2 ")
  })
}

// Hosts under the code, or joins if somebody else has. Returns the replies.
fn redial(caller: Phone) -> Text {
  caller.say("host {own_code} {bobs_sound}\n")
  reply = caller.hear(phone.time_to_settle)
  if reply != "refused host code_in_use\n" { return reply }
  caller.say("join {own_code} {bobs_sound}\n")
  reply + caller.hear(phone.time_to_settle)
}

test "of the callers who redial at once, one hosts and one gets in" {
  with_call(sound_only, (ann, bob) => {
    expect ann.last_words("bye\n") == "ended bye\n"
    callers = [Phone(), Phone(), Phone()]
    heard = simulate(only: [], () => tasks.map_index(4, i => {
      if i < 3 { return redial(callers[i]) }
      ann.close()
      bob.close()
      ""
    }))

    (in_use, agreed) = ("refused host code_in_use\n", sound_only.bob.agreed())
    expect List.filled_by(3, i => heard[i] + callers[i].hear()).sorted()
      == ["{in_use}{agreed}", "{in_use}refused join no_such_call\n", "waiting {own_code}\n{agreed}"]
  })
}

test "an app that sends and reads in one blocking loop gets its backlog after either's bye" {
  bobs_pace: Str? = if each(false, true) { "16000" } else { none }
  with_call(picture_only, bobs_pace, (ann, bob) => {
    pictures = picture_only.send_backlog(ann, 8)
    end = each(CallEnd.ann(:bye), CallEnd.bob(:bye))
    end.play(ann, bob)

    start = Clock.monotonic()
    expect bob.talk_to_end(bobs_frame(25_000), 2500, 100ms) == pictures + end.for_bob()
    expect Clock.monotonic() - start < 20s
    expect ann.hear() == end.for_ann()
  })
}

test "it gets its backlog after a stall, whether or not the call was already over" {
  with_call(picture_only, (ann, bob) => {
    pictures = picture_only.send_backlog(ann, 8)
    end = each(CallEnd.bob(:silence), CallEnd.ann(:bye))
    end.play(ann, bob)
    expect keep_pinging([ann], 65s) == end.for_ann()
    expect bob.talk_to_end(bobs_frame(10_000), 1000, 40ms) == pictures + end.for_bob()
  })
}

test "it gets its backlog after a mistake of its own" {
  with_call(picture_only, (ann, bob) => {
    pictures = picture_only.send_backlog(ann, 8)
    why = each("bad_command", "too_long")
    bob.say(if why == "too_long" { bobs_frame(65_537) } else { "hello\n" })
    expect bob.talk_to_end(bobs_frame(10_000), 1000, 40ms) == "{pictures}ended {why}\n"
    expect ann.hear() == "ended peer_left\n"
  })
}

test "a caller who sends after the end and never reads is cut off, and stays out of the next call" {
  with_call(picture_only, (ann, bob) => {
    start = Clock.monotonic()
    _ = picture_only.send_backlog(ann, 8)
    expect ann.ask("bye\n") == "ended bye\n"
    (new_ann, cy) = sound_only.connect()

    tasks.cancel_when(
      () => bob.talk_until_cut_off(bobs_frame(10_000), 40ms),
      () => {
        while tasks.sleep(25s) is :woke {
          expect new_ann.ask("ping\n") == "pong\n" and cy.ask("ping\n") == "pong\n"
        }
      },
    )
    expect 120s <= Clock.monotonic() - start < 121s
    sound_only.expect_frames_cross(new_ann, cy)
  })
}

type PictureCount = Int where 0 <= it <= 8
type StallSeconds = Int where 0 <= it <= 55

// These leave Ann able to read, and Bob able to send.
type EndBeforeNoise = CallEnd
  where it is :ann(:bye | :half_close)
    | :ann_while_bob_is_full
    | :bob(:bye | :nonsense | :long_line | :silence)

test "however a call ends, and whatever a caller sends after that, they get all that they're owed" (
  backlog: PictureCount,
  is_paced: Bool,
  end: EndBeforeNoise,
  stall: StallSeconds,
  noise: Noise,
  pace: BytesPerSecond,
) {
  bobs_pace: Str? = if is_paced { "100000" } else { none }
  with_call(picture_only, bobs_pace, (ann, bob) => {
    // His network may take no more until he has read all that it holds, and has two minutes to.
    must_read_at = Clock.monotonic() + 2m - 1s * (phone.socket_size.ceil_div(pace) + 1)
    pictures = picture_only.send_backlog(ann, backlog)
    end.play(ann, bob)
    if end is :bob(:silence) { expect keep_pinging([ann], 59s) == "" }
    expect ann.hear(1s) == end.for_ann()
    wait(min(1s * stall, must_read_at - Clock.monotonic()))

    var heard = bob.talk_to_end(noise.text(), pace, 1s)
    expect heard.ends_with(end.for_bob())
    if end is :ann_while_bob_is_full { heard = heard.replace("pong\n", "") }
    expect heard == pictures + end.for_bob()
    expect ann.hear() == ""
    _ = sound_only.begin(Phone())
  })
}

// With no backlog, `ended` is written at once. With one, the network soon stops taking it.
test "nothing that a caller sends after the end keeps their connection beyond the limits" {
  with_call(picture_only, (ann, bob) => {
    (backlog, limit) = each((0, 4m), (8, 2m))
    start = Clock.monotonic()
    _ = picture_only.send_backlog(ann, backlog)
    bob.say("hello\n")
    bob.talk_until_cut_off(each(Noise.all).text(), 1s)
    expect limit <= Clock.monotonic() - start < limit + 3s
  })
}

test "nor does it hold up a shutdown" {
  with_call(picture_only, (ann, bob) => {
    _ = picture_only.send_backlog(ann, each(0, 2, 8))
    end = each(CallEnd.ann(:bye), CallEnd.bob(:nonsense))
    end.play(ann, bob)
    expect ann.hear(1s) == end.for_ann()
    noise = each(Noise.frames, Noise.endless_line).text()
    since = checkpoint()
    (_, time) = tasks.all(
      () => bob.talk_until_cut_off(noise, 100ms),
      () => {
        wait(1s)
        start = Clock.monotonic()
        send_sigterm()
        Clock.monotonic() - start
      },
    )
    expect time <= 6s and since.exit_codes() == [0]
  })
}

// Bob's last write. As on a real machine, the relay's tasks may be resumed a little late.
fn trail_off(bob: Phone, text: Str) {
  simulate(only: [], () => {
    sim.set_max_delay(5ms)
    bob.say(text)
    wait(100ms)
  })
}

test "a paced caller who goes silent partway through a message gets their waiting frames" {
  with_call(three_streams, bobs_pace: "1", (ann, bob) => {
    ann.say("frame 1 3 2\nhi\n".repeat(5))
    expect bob.hear() == "frame 1 9 2\nhi\n"
    trail_off(bob, each("ping\nframe 1 9 5\nhe", "ping\npi"))
    expect keep_pinging([ann], 59s) == ""
    expect bob.hear() == "pong\n"
    expect bob.hear(1s) == "frame 1 9 2\nhi\n".repeat(4) + "ended idle\n"
    expect ann.hear() == "ended peer_left\n"
  })
}

test "one who's behind gets their backlog, and their code is free after a minute" {
  with_call(picture_only, (ann, bob) => {
    pictures = picture_only.send_backlog(ann, 8)
    trail_off(bob, "ping\nframe 1 8 5\nhe")
    expect keep_pinging([ann], 59s) == ""
    expect ann.hear(1s) == "ended peer_left\n"
    wait(2s)
    new_ann = Phone()
    _ = sound_only.begin(new_ann)
    wait(8s)
    expect bob.hear_backlog() == "{pictures}pong\nended idle\n"
  })
}

type BytesSent = Int where 1 <= it <= 66_000

// These need no more bytes from Bob.
type EndPartway = CallEnd where it is :ann(:bye) | :bob(:half_close | :silence)

// The last byte that he sends may come after a pause, and mustn't count as a sign of life.
test "wherever in a message a caller stops, their call ends on time and they get all they're owed" (
  backlog: PictureCount,
  is_paced: Bool,
  is_frame: Bool,
  sent: BytesSent,
  pause: StallSeconds?,
  end: EndPartway,
) {
  message = if is_frame { bobs_frame(65_536) } else { "ping".pad_end(16 << 10) + "\n" }
  begun = message.first_bytes(min(sent, message.size - 1))
  bobs_pace: Str? = if is_paced { "100000" } else { none }
  with_call(picture_only, bobs_pace, (ann, bob) => {
    pictures = picture_only.send_backlog(ann, backlog)
    idle_at = Clock.monotonic() + 60s
    trail_off(bob, bobs_frame(1) + if pause is none { begun } else { begun[..begun.size - 1] })
    expect ann.hear() == "frame 1 2 1\nb\n"
    if pause is some(seconds) {
      expect keep_pinging([ann], 1s * seconds) == ""
      bob.say(begun.last_bytes(1))
    }

    end.play(ann, bob)
    if end is :bob(:silence) {
      expect keep_pinging([ann], idle_at - Clock.monotonic()) == ""
    }

    expect ann.hear(100ms) == end.for_ann()
    new_ann = Phone()
    _ = sound_only.begin(new_ann)
    wait(idle_at + 50s - Clock.monotonic())
    expect bob.read_to_end(64_000) == pictures + end.for_bob()
  })
}

test "a shutdown ends within its limit, wherever a stalled caller stopped" {
  with_call(picture_only, (ann, bob) => {
    _ = picture_only.send_backlog(ann, 8)
    ann.say(each("", "pi"))
    bob.say(each("", "frame 1 8 5\nhe", "ping\n".repeat(12_000)))
    wait(1s)
    start = Clock.monotonic()
    send_sigterm()
    expect Clock.monotonic() - start <= 6s
    expect ann.hear() == "ended shutdown\n"
  })
}

test "a host who loses her network while she waits gets her code back after a minute" {
  with_relay(() => {
    (lost, ann) = (Phone(), Phone())
    code = picture_only.begin(lost)
    for second in 7..=63 by 7 {
      wait(7s)
      expect ann.ask("host {code} {picture_only.ann.offer}\n")
        == if second <= 56 { "refused host code_in_use\n" } else { "waiting {code}\n" }
    }

    picture_only.join(ann, Phone(), code)
  })
}

test "a guest who joins a dead host is told within that minute, and can join again" {
  with_relay(() => {
    lost = Phone()
    code = sound_only.begin(lost)
    wait(30s)
    bob = Phone()
    expect bob.ask("join {code} {bobs_sound}\n") == sound_only.bob.agreed()
    wait(30s)
    expect bob.last_words() == "ended peer_left\n"
    _ = sound_only.connect()
  })
}

test "on a line that's too slow for the pictures, text only gets through if it's ranked above them" {
  (picture, text) = ("picture both, 2 h264 100-2500", "text both, 3 t140 1")
  (streams, expected) = each(("{text} | {picture}", 15), ("{picture} | {text}", 0))
  party = Party {
    offer: "6000 | {streams}",
    streams: streams.replace("100-2500", "2500"),
    sends: 2,
    receives: 2,
  }

  ranked = Setup { code: own_code, ann: party, bob: party }
  with_call(ranked, bobs_pace: "16000 sound=300 picture=300", (ann, bob) => {
    var network = Network(0), count = 0, texts = 0
    for ms in 0..15_000 by 20 {
      ann.say(stamped(1, 2, ms, 6250))
      if ms % 1000 == 500 { ann.say(stamped(1, 3, ms, 20)) }
      _ = ann.hear(20ms)
      for line in network.deliver(bob, 2500).lines() {
        (number, _) = stamp_in(line) else continue
        if number == 3 { texts += 1 }
        count += 1
        bob.say("got {count}\n")
      }
    }

    expect texts == expected and count > 250
  })
}
