// These tests run the real main on a simulated network and clock.
import sim
import tasks
import server/scenarios { checkpoint, send_sigterm, wait }
import ./scenes/call_end { CallEnd, Noise, Parting, bobs_frame }
import ./scenes/phone { BytesPerSecond, Phone, keep_pinging }
import ./scenes/setup {
  FrameCount, Setup, anns_sound, bobs_sound, both_accept, for_bob, from_ann, new_app, own_code,
  picture_only, sound_only, talk_without_reading, three_streams, two_releases, with_call,
  with_relay,
}

with scenarios

test "a slow caller gets their whole backlog before the call's end" {
  with_call(two_releases, (ann, bob) => {
    carried = two_releases.send_backlog(ann, 14)
    ann.close()
    expect bob.hear_backlog() == "{carried}ended peer_left\n"
  })
}

test "a slow caller who goes on talking still gets the end of the call" {
  with_call(two_releases, (ann, bob) => {
    payload = "x".repeat(60_000)
    expect ann.last_words("frame 1 97 60000\n{payload}\nbye\n") == "ended bye\n"
    expect bob.talk_to_end("ping\n", 16_000, 3s) == "frame 1 96 60000\n{payload}\nended peer_left\n"
  })
}

type PingSeconds = Int where 1 <= it <= 50
type SuddenEnd = CallEnd where it is :ann(:bye | :close) | :bob(:bye | :nonsense)

test "however a call ends, a caller at any pace gets all that was carried, and a clean close" (
  backlog: FrameCount,
  pace: BytesPerSecond,
  ping_seconds: PingSeconds,
  end: SuddenEnd,
) {
  with_call(two_releases, (ann, bob) => {
    carried = two_releases.send_backlog(ann, backlog)
    end.play(ann, bob)
    start = Clock.monotonic()
    expect bob.talk_to_end("ping\n", pace, 1s, ping_seconds) == carried + end.for_bob()
    expect Clock.monotonic() - start < 200s
  })
}

test "a caller who closes only their sending side has hung up, and still gets their backlog" {
  with_call(two_releases, (ann, bob) => {
    carried = two_releases.send_backlog(ann, 14)
    bob.say("ping\n")
    bob.stop_sending()
    expect ann.last_words() == "ended peer_left\n"
    expect bob.read_to_end(64_000) == "{carried}pong\nended bye\n"
  })
}

test "frames that were sent before hanging up still arrive" {
  with_call(two_releases, (ann, bob) => {
    expect ann.last_words("frame 1 111 1\na\nbye\nframe 1 111 1\nb\n") == "ended bye\n"
    expect bob.last_words() == "frame 1 8 1\na\nended peer_left\n"
  })
}

test "hanging up ends the call for both" {
  with_call(two_releases, (ann, bob) => {
    expect bob.last_words("ping\nbye\nping\n") == "pong\nended bye\n"
    expect ann.last_words() == "ended peer_left\n"
  })
}

test "so does a dropped connection" {
  with_call(two_releases, (ann, bob) => {
    ann.close()
    expect bob.last_words() == "ended peer_left\n"
  })
}

test "a caller who's silent for a minute is cut off" {
  with_call(two_releases, (ann, bob) => {
    wait(55s)
    expect ann.ask("ping\n") == "pong\n"
    wait(5s)
    expect bob.last_words() == "ended idle\n"
    expect ann.last_words() == "ended peer_left\n"
  })
}

// The real relay has as many slots as fit in the machine.
fn main_with_two_slots() -> u8 {
  options = cli.read<Options>("relay") catch e { panic("{e}") }
  serve(options.listen, listener.Options { ..talk.options, max_connections: 2 })
  0
}

test "a full relay turns newcomers away, and keeps its call, however quiet" {
  scenarios.run(main_with_two_slots, settings: ["--listen", "127.0.0.1:8090"], () => {
    (ann, bob) = two_releases.connect()
    wait(each(0s, 50s))
    cat = Phone()
    expect cat.last_words("open {new_app}\n") == "ended full\n"
    two_releases.expect_frames_cross(ann, bob)

    ann.close()
    expect bob.last_words() == "ended peer_left\n"
    _ = two_releases.connect()
  })
}

test "a shutdown tells every caller, and doesn't wait for them" {
  with_call(two_releases, (ann, bob) => {
    cat = Phone()
    _ = two_releases.begin(cat)
    since = checkpoint()
    send_sigterm()
    expect since.exit_codes() == [0]
    for heard in [ann.last_words(), bob.last_words(), cat.last_words()] {
      expect heard == "ended shutdown\n"
    }
  })
}

test "a shutdown doesn't cut a slow caller's frame in two" {
  with_call(two_releases, (ann, bob) => {
    carried = two_releases.send_backlog(ann, 14)
    (heard, _) = tasks.all(() => bob.read_to_end(64_000), send_sigterm)
    frames = heard.strip_suffix("ended shutdown\n") else panic("bob wasn't told")
    expect carried.starts_with("{frames}frame ")
  })
}

test "a caller who ends the call themselves still gets their waiting frames" {
  with_call(three_streams, bobs_pace: "1", (ann, bob) => {
    ann.say(from_ann("p1 t1 s1"))
    expect bob.hear() == for_bob("p1")
    (line, why) = each(("bye", "bye"), ("got one", "bad_command"))
    expect bob.ask("{line}\n") == for_bob("s1 t1") + "ended {why}\n"
  })
}

test "a shutdown discards waiting frames" {
  with_call(three_streams, bobs_pace: "1", (ann, bob) => {
    ann.say(from_ann("p1 p2"))
    expect bob.hear() == for_bob("p1")
    send_sigterm()
    expect bob.hear() == "ended shutdown\n" and ann.hear() == "ended shutdown\n"
  })
}

test "a redial is a new call, with no earlier agreement and nobody pacing" {
  with_relay(() => {
    (ann, bob) = (Phone(), Phone())
    code = Setup { ..sound_only, code: none }.begin(ann)
    sound_only.join(ann, bob, code)
    expect bob.ask("pace 1\npropose {bobs_sound}\n").starts_with("paced\nproposed 2 you ")
    expect ann.hear().starts_with("proposed 2 peer ")
    both_accept(ann, bob, 2)
    expect ann.last_words("bye\n") == "ended bye\n"
    expect bob.last_words() == "ended peer_left\n"
    ann.close()
    bob.close()

    // This time he's the host.
    (new_bob, new_ann) = Setup { code, ann: sound_only.bob, bob: sound_only.ann }.connect()
    expect new_ann.ask("frame 1 111 2\nhi\n".repeat(2)) == ""
    expect new_bob.hear() == "frame 1 8 2\nhi\n".repeat(2)
    expect new_ann.ask("frame 2 111 2\nhi\n") == "dropped 2 111 no_such_agreement\n"
  })
}

test "however a call ends, its code is free at once, and its connections leave the next one alone" {
  with_call(sound_only, (ann, bob) => {
    wait(30s)
    _ = sound_only.send_backlog(ann, each(0, 4))
    expect ann.ask("ping\n") == "pong\n"

    parting = each(Parting.all)
    parting.play(bob)
    if parting is :silence { wait(30s) }
    expect ann.last_words() == "ended peer_left\n"
    (new_ann, new_bob) = sound_only.connect()
    sound_only.expect_frames_cross(new_ann, new_bob)

    bob.close()
    ann.close()
    sound_only.expect_frames_cross(new_ann, new_bob)
  })
}

test "a host who gives up waiting frees their code too" {
  with_relay(() => {
    ann = Phone()
    _ = sound_only.begin(ann)
    wait(30s)
    parting = each(Parting.all)
    parting.play(ann)
    if parting is :silence { wait(30s) }
    wait(10ms)

    (new_ann, bob) = (Phone(), Phone())
    code = sound_only.begin(new_ann)
    ann.close()
    sound_only.join(new_ann, bob, code)
  })
}

test "so does a caller who's cut off for never reading" {
  with_call(sound_only, (ann, bob) => {
    _ = sound_only.send_backlog(ann, 4)
    talk_without_reading(ann, bob, Clock.monotonic() + 100s)
    wait(20s)
    expect ann.last_words() == "ended peer_left\n"
    _ = sound_only.begin(Phone())
  })
}

// The old Bob is told of his call's proposal 2 while the new call has one of its own.
test "a caller who's still reading an ended call gets all of it, and has no say in the next" {
  with_call(sound_only, (ann, bob) => {
    carried = sound_only.send_backlog(ann, 4)
    _ = ann.last_words("propose {anns_sound}\nbye\n")

    (new_ann, new_bob) = sound_only.connect()
    terms = " | sound both, 111 opus 32\n"
    expect new_ann.ask("propose {anns_sound}\naccept 2\n") == "proposed 2 you{terms}accepted 2\n"
    expect new_bob.hear().starts_with("proposed 2 peer ")

    line = each("frame 1 8 2\nno", "accept 2", "reject 2", "pace 1", "ping", "bye", "hello")
    bob.say("{line}\n")
    sound_only.expect_frames_cross(new_ann, new_bob)
    expect bob.read_to_end(64_000)
      == "{carried}proposed 2 peer | sound both, 8 opus 32\nended peer_left\n"

    sound_only.expect_frames_cross(new_ann, new_bob)
    expect new_bob.ask("accept 2\n").starts_with("agreed 2 ")
  })
}

// Hosts under the code, or joins if somebody else has. Returns the replies.
fn redial(caller: Phone) -> Text {
  caller.say("host {own_code} {bobs_sound}\n")
  reply = caller.hear(phone.time_to_settle)
  if reply != "refused host code_in_use\n" { return reply }
  caller.say("join {own_code} {bobs_sound}\n")
  reply + caller.hear(phone.time_to_settle)
}

test "of the callers who redial at once, one hosts and one gets in" {
  with_call(sound_only, (ann, bob) => {
    expect ann.last_words("bye\n") == "ended bye\n"
    callers = [Phone(), Phone(), Phone()]
    heard = simulate(only: [], () => tasks.map_index(4, i => {
      if i < 3 { return redial(callers[i]) }
      ann.close()
      bob.close()
      ""
    }))

    (in_use, agreed) = ("refused host code_in_use\n", sound_only.bob.agreed())
    expect List.filled_by(3, i => heard[i] + callers[i].hear()).sorted()
      == ["{in_use}{agreed}", "{in_use}refused join no_such_call\n", "waiting {own_code}\n{agreed}"]
  })
}

test "an app that sends and reads in one blocking loop gets its backlog after either's bye" {
  bobs_pace: Str? = if each(false, true) { "16000" } else { none }
  with_call(picture_only, bobs_pace, (ann, bob) => {
    pictures = picture_only.send_backlog(ann, 8)
    end = each(CallEnd.ann(:bye), CallEnd.bob(:bye))
    end.play(ann, bob)

    start = Clock.monotonic()
    expect bob.talk_to_end(bobs_frame(25_000), 2500, 100ms) == pictures + end.for_bob()
    expect Clock.monotonic() - start < 20s
    expect ann.hear() == end.for_ann()
  })
}

test "it gets its backlog after a stall, whether or not the call was already over" {
  with_call(picture_only, (ann, bob) => {
    pictures = picture_only.send_backlog(ann, 8)
    end = each(CallEnd.bob(:silence), CallEnd.ann(:bye))
    end.play(ann, bob)
    expect keep_pinging([ann], 65s) == end.for_ann()
    expect bob.talk_to_end(bobs_frame(10_000), 1000, 40ms) == pictures + end.for_bob()
  })
}

test "it gets its backlog after a mistake of its own" {
  with_call(picture_only, (ann, bob) => {
    pictures = picture_only.send_backlog(ann, 8)
    why = each("bad_command", "too_long")
    bob.say(if why == "too_long" { bobs_frame(65_537) } else { "hello\n" })
    expect bob.talk_to_end(bobs_frame(10_000), 1000, 40ms) == "{pictures}ended {why}\n"
    expect ann.hear() == "ended peer_left\n"
  })
}

test "a caller who sends after the end and never reads is cut off, and stays out of the next call" {
  with_call(picture_only, (ann, bob) => {
    start = Clock.monotonic()
    _ = picture_only.send_backlog(ann, 8)
    expect ann.ask("bye\n") == "ended bye\n"
    (new_ann, cy) = sound_only.connect()

    tasks.cancel_when(
      () => bob.talk_until_cut_off(bobs_frame(10_000), 40ms),
      () => {
        while tasks.sleep(25s) is :woke {
          expect new_ann.ask("ping\n") == "pong\n" and cy.ask("ping\n") == "pong\n"
        }
      },
    )
    expect 120s <= Clock.monotonic() - start < 121s
    sound_only.expect_frames_cross(new_ann, cy)
  })
}

type PictureCount = Int where 0 <= it <= 8
type StallSeconds = Int where 0 <= it <= 55

// These leave Ann able to read, and Bob able to send.
type EndBeforeNoise = CallEnd
  where it is :ann(:bye | :half_close)
    | :ann_while_bob_is_full
    | :bob(:bye | :nonsense | :long_line | :silence)

test "however a call ends, and whatever a caller sends after that, they get all that they're owed" (
  backlog: PictureCount,
  is_paced: Bool,
  end: EndBeforeNoise,
  stall: StallSeconds,
  noise: Noise,
  pace: BytesPerSecond,
) {
  bobs_pace: Str? = if is_paced { "100000" } else { none }
  with_call(picture_only, bobs_pace, (ann, bob) => {
    // His network may take no more until he has read all that it holds, and has two minutes to.
    must_read_at = Clock.monotonic() + 2m - 1s * (phone.socket_size.ceil_div(pace) + 1)
    pictures = picture_only.send_backlog(ann, backlog)
    end.play(ann, bob)
    if end is :bob(:silence) { expect keep_pinging([ann], 59s) == "" }
    expect ann.hear(1s) == end.for_ann()
    wait(min(1s * stall, must_read_at - Clock.monotonic()))

    var heard = bob.talk_to_end(noise.text(), pace, 1s)
    expect heard.ends_with(end.for_bob())
    if end is :ann_while_bob_is_full { heard = heard.replace("pong\n", "") }
    expect heard == pictures + end.for_bob()
    expect ann.hear() == ""
    _ = sound_only.begin(Phone())
  })
}

// With no backlog, `ended` is written at once. With one, the network soon stops taking it.
test "nothing that a caller sends after the end keeps their connection beyond the limits" {
  with_call(picture_only, (ann, bob) => {
    (backlog, limit) = each((0, 4m), (8, 2m))
    start = Clock.monotonic()
    _ = picture_only.send_backlog(ann, backlog)
    bob.say("hello\n")
    bob.talk_until_cut_off(each(Noise.all).text(), 1s)
    expect limit <= Clock.monotonic() - start < limit + 3s
  })
}

test "nor does it hold up a shutdown" {
  with_call(picture_only, (ann, bob) => {
    _ = picture_only.send_backlog(ann, each(0, 2, 8))
    end = each(CallEnd.ann(:bye), CallEnd.bob(:nonsense))
    end.play(ann, bob)
    expect ann.hear(1s) == end.for_ann()
    noise = each(Noise.frames, Noise.endless_line).text()
    since = checkpoint()
    (_, time) = tasks.all(
      () => bob.talk_until_cut_off(noise, 100ms),
      () => {
        wait(1s)
        start = Clock.monotonic()
        send_sigterm()
        Clock.monotonic() - start
      },
    )
    expect time <= 6s and since.exit_codes() == [0]
  })
}

// Bob's last write. As on a real machine, the relay's tasks may be resumed a little late.
fn trail_off(bob: Phone, text: Str) {
  simulate(only: [], () => {
    sim.set_max_delay(5ms)
    bob.say(text)
    wait(100ms)
  })
}

test "a paced caller who goes silent partway through a message gets their waiting frames" {
  with_call(three_streams, bobs_pace: "1", (ann, bob) => {
    ann.say("frame 1 3 2\nhi\n".repeat(5))
    expect bob.hear() == "frame 1 9 2\nhi\n"
    trail_off(bob, each("ping\nframe 1 9 5\nhe", "ping\npi"))
    expect keep_pinging([ann], 59s) == ""
    expect bob.hear() == "pong\n"
    expect bob.hear(1s) == "frame 1 9 2\nhi\n".repeat(4) + "ended idle\n"
    expect ann.hear() == "ended peer_left\n"
  })
}

test "one who's behind gets their backlog, and their code is free after a minute" {
  with_call(picture_only, (ann, bob) => {
    pictures = picture_only.send_backlog(ann, 8)
    trail_off(bob, "ping\nframe 1 8 5\nhe")
    expect keep_pinging([ann], 59s) == ""
    expect ann.hear(1s) == "ended peer_left\n"
    wait(2s)
    new_ann = Phone()
    _ = sound_only.begin(new_ann)
    wait(8s)
    expect bob.hear_backlog() == "{pictures}pong\nended idle\n"
  })
}

type BytesSent = Int where 1 <= it <= 66_000

// These need no more bytes from Bob.
type EndPartway = CallEnd where it is :ann(:bye) | :bob(:half_close | :silence)

// The last byte that he sends may come after a pause, and mustn't count as a sign of life.
test "wherever in a message a caller stops, their call ends on time and they get all they're owed" (
  backlog: PictureCount,
  is_paced: Bool,
  is_frame: Bool,
  sent: BytesSent,
  pause: StallSeconds?,
  end: EndPartway,
) {
  message = if is_frame { bobs_frame(65_536) } else { "ping".pad_end(16 << 10) + "\n" }
  begun = message.first_bytes(min(sent, message.size - 1))
  bobs_pace: Str? = if is_paced { "100000" } else { none }
  with_call(picture_only, bobs_pace, (ann, bob) => {
    pictures = picture_only.send_backlog(ann, backlog)
    idle_at = Clock.monotonic() + 60s
    trail_off(bob, bobs_frame(1) + if pause is none { begun } else { begun[..begun.size - 1] })
    expect ann.hear() == "frame 1 2 1\nb\n"
    if pause is some(seconds) {
      expect keep_pinging([ann], 1s * seconds) == ""
      bob.say(begun.last_bytes(1))
    }

    end.play(ann, bob)
    if end is :bob(:silence) {
      expect keep_pinging([ann], idle_at - Clock.monotonic()) == ""
    }

    expect ann.hear(100ms) == end.for_ann()
    new_ann = Phone()
    _ = sound_only.begin(new_ann)
    wait(idle_at + 50s - Clock.monotonic())
    expect bob.read_to_end(64_000) == pictures + end.for_bob()
  })
}

test "a shutdown ends within its limit, wherever a stalled caller stopped" {
  with_call(picture_only, (ann, bob) => {
    _ = picture_only.send_backlog(ann, 8)
    ann.say(each("", "pi"))
    bob.say(each("", "frame 1 8 5\nhe", "ping\n".repeat(12_000)))
    wait(1s)
    start = Clock.monotonic()
    send_sigterm()
    expect Clock.monotonic() - start <= 6s
    expect ann.hear() == "ended shutdown\n"
  })
}

test "a host who loses her network while she waits gets her code back after a minute" {
  with_relay(() => {
    (lost, ann) = (Phone(), Phone())
    code = picture_only.begin(lost)
    for second in 7..=63 by 7 {
      wait(7s)
      expect ann.ask("host {code} {picture_only.ann.offer}\n")
        == if second <= 56 { "refused host code_in_use\n" } else { "waiting {code}\n" }
    }

    picture_only.join(ann, Phone(), code)
  })
}

test "a guest who joins a dead host is told within that minute, and can join again" {
  with_relay(() => {
    lost = Phone()
    code = sound_only.begin(lost)
    wait(30s)
    bob = Phone()
    expect bob.ask("join {code} {bobs_sound}\n") == sound_only.bob.agreed()
    wait(30s)
    expect bob.last_words() == "ended peer_left\n"
    _ = sound_only.connect()
  })
}
