// How a call ends, and that each caller then gets all that they're owed.
import sim
import tasks
import server/scenarios { wait }
import ./call_end { CallEnd, Noise, bobs_frame }
import ./phone { BytesPerSecond, Phone, keep_pinging }
import ./setup {
  FrameCount, for_bob, from_ann, picture_only, sound_only, three_streams, two_releases, with_call,
}

with scenarios

test "hanging up ends the call for both" {
  with_call(two_releases, (ann, bob) => {
    expect bob.last_words("ping\nbye\nping\n") == "pong\nended bye\n"
    expect ann.last_words() == "ended peer_left\n"
  })
}

test "a dropped connection ends the call" {
  with_call(two_releases, (ann, bob) => {
    ann.close()
    expect bob.last_words() == "ended peer_left\n"
  })
}

test "frames that were sent before hanging up still arrive" {
  with_call(two_releases, (ann, bob) => {
    expect ann.last_words("frame 1 111 1\na\nbye\nframe 1 111 1\nb\n") == "ended bye\n"
    expect bob.last_words() == "frame 1 8 1\na\nended peer_left\n"
  })
}

test "a caller who's silent for a minute is cut off" {
  with_call(two_releases, (ann, bob) => {
    wait(55s)
    expect ann.ask("ping\n") == "pong\n"
    wait(5s)
    expect bob.last_words() == "ended idle\n"
    expect ann.last_words() == "ended peer_left\n"
  })
}

test "a slow caller gets their whole backlog before the call's end" {
  with_call(two_releases, (ann, bob) => {
    carried = two_releases.send_backlog(ann, 14)
    ann.close()
    expect bob.hear_backlog() == "{carried}ended peer_left\n"
  })
}

test "a caller who closes only their sending side has hung up, and still gets their backlog" {
  with_call(two_releases, (ann, bob) => {
    carried = two_releases.send_backlog(ann, 14)
    bob.say("ping\n")
    bob.stop_sending()
    expect ann.last_words() == "ended peer_left\n"
    expect bob.read_to_end(64_000) == "{carried}pong\nended bye\n"
  })
}

test "a slow caller who goes on talking still gets the end of the call" {
  with_call(two_releases, (ann, bob) => {
    payload = "x".repeat(60_000)
    expect ann.last_words("frame 1 97 60000\n{payload}\nbye\n") == "ended bye\n"
    expect bob.talk_to_end("ping\n", 16_000, 3s) == "frame 1 96 60000\n{payload}\nended peer_left\n"
  })
}

test "a caller who ends the call themselves still gets their waiting frames" {
  with_call(three_streams, bobs_pace: "1", (ann, bob) => {
    ann.say(from_ann("p1 t1 s1"))
    expect bob.hear() == for_bob("p1")
    (line, why) = each(("bye", "bye"), ("got one", "bad_command"))
    expect bob.ask("{line}\n") == for_bob("s1 t1") + "ended {why}\n"
  })
}

type PingSeconds = Int where 1 <= it <= 50
type SuddenEnd = CallEnd where it is :ann(:bye | :close) | :bob(:bye | :nonsense)

test "however a call ends, a caller at any pace gets all that was carried, and a clean close" (
  backlog: FrameCount,
  pace: BytesPerSecond,
  ping_seconds: PingSeconds,
  end: SuddenEnd,
) {
  with_call(two_releases, (ann, bob) => {
    carried = two_releases.send_backlog(ann, backlog)
    end.play(ann, bob)
    start = Clock.monotonic()
    expect bob.talk_to_end("ping\n", pace, 1s, ping_seconds) == carried + end.for_bob()
    expect Clock.monotonic() - start < 200s
  })
}

test "an app that sends and reads in one blocking loop gets its backlog after either's bye" {
  bobs_pace: Str? = if each(false, true) { "16000" } else { none }
  with_call(picture_only, bobs_pace, (ann, bob) => {
    pictures = picture_only.send_backlog(ann, 8)
    end = each(CallEnd.ann(:bye), CallEnd.bob(:bye))
    end.play(ann, bob)

    start = Clock.monotonic()
    expect bob.talk_to_end(bobs_frame(25_000), 2500, 100ms) == pictures + end.for_bob()
    expect Clock.monotonic() - start < 20s
    expect ann.hear() == end.for_ann()
  })
}

test "an app with one blocking loop gets its backlog after a stall, even if the call was over" {
  with_call(picture_only, (ann, bob) => {
    pictures = picture_only.send_backlog(ann, 8)
    end = each(CallEnd.bob(:silence), CallEnd.ann(:bye))
    end.play(ann, bob)
    expect keep_pinging([ann], 65s) == end.for_ann()
    expect bob.talk_to_end(bobs_frame(10_000), 1000, 40ms) == pictures + end.for_bob()
  })
}

test "an app with one blocking loop gets its backlog after a mistake of its own" {
  with_call(picture_only, (ann, bob) => {
    pictures = picture_only.send_backlog(ann, 8)
    why = each("bad_command", "too_long")
    bob.say(if why == "too_long" { bobs_frame(65_537) } else { "hello\n" })
    expect bob.talk_to_end(bobs_frame(10_000), 1000, 40ms) == "{pictures}ended {why}\n"
    expect ann.hear() == "ended peer_left\n"
  })
}

type PictureCount = Int where 0 <= it <= 8
type StallSeconds = Int where 0 <= it <= 55

// These leave Ann able to read, and Bob able to send.
type EndBeforeNoise = CallEnd
  where it is :ann(:bye | :half_close)
    | :ann_while_bob_is_full
    | :bob(:bye | :nonsense | :long_line | :silence)

test "however a call ends, and whatever a caller sends after that, they get all that they're owed" (
  backlog: PictureCount,
  is_paced: Bool,
  end: EndBeforeNoise,
  stall: StallSeconds,
  noise: Noise,
  pace: BytesPerSecond,
) {
  bobs_pace: Str? = if is_paced { "100000" } else { none }
  with_call(picture_only, bobs_pace, (ann, bob) => {
    // His network may take no more until he has read all that it holds, and has two minutes to.
    must_read_at = Clock.monotonic() + 2m - 1s * (phone.socket_size.ceil_div(pace) + 1)
    pictures = picture_only.send_backlog(ann, backlog)
    end.play(ann, bob)
    if end is :bob(:silence) { expect keep_pinging([ann], 59s) == "" }
    expect ann.hear(1s) == end.for_ann()
    wait(min(1s * stall, must_read_at - Clock.monotonic()))

    var heard = bob.talk_to_end(noise.text(), pace, 1s)
    expect heard.ends_with(end.for_bob())
    if end is :ann_while_bob_is_full { heard = heard.replace("pong\n", "") }
    expect heard == pictures + end.for_bob()
    expect ann.hear() == ""
    _ = sound_only.begin(Phone())
  })
}

// With no backlog, `ended` is written at once. With one, the network soon stops taking it.
test "nothing that a caller sends after their call's end keeps their connection beyond the limits" {
  with_call(picture_only, (ann, bob) => {
    (backlog, limit) = each((0, 4m), (8, 2m))
    start = Clock.monotonic()
    _ = picture_only.send_backlog(ann, backlog)
    bob.say("hello\n")
    bob.talk_until_cut_off(each(Noise.all).text(), 1s)
    expect limit <= Clock.monotonic() - start < limit + 3s
  })
}

test "a caller who sends after the end and never reads is cut off, and stays out of the next call" {
  with_call(picture_only, (ann, bob) => {
    start = Clock.monotonic()
    _ = picture_only.send_backlog(ann, 8)
    expect ann.ask("bye\n") == "ended bye\n"
    (new_ann, cy) = sound_only.connect()

    tasks.cancel_when(
      () => bob.talk_until_cut_off(bobs_frame(10_000), 40ms),
      () => {
        while tasks.sleep(25s) is :woke {
          expect new_ann.ask("ping\n") == "pong\n" and cy.ask("ping\n") == "pong\n"
        }
      },
    )
    expect 120s <= Clock.monotonic() - start < 121s
    sound_only.expect_frames_cross(new_ann, cy)
  })
}

// Bob's last write. As on a real machine, the relay's tasks may be resumed a little late.
fn trail_off(bob: Phone, text: Str) {
  simulate(only: [], () => {
    sim.set_max_delay(5ms)
    bob.say(text)
    wait(100ms)
  })
}

test "a paced caller who goes silent partway through a message gets their waiting frames" {
  with_call(three_streams, bobs_pace: "1", (ann, bob) => {
    ann.say("frame 1 3 2\nhi\n".repeat(5))
    expect bob.hear() == "frame 1 9 2\nhi\n"
    trail_off(bob, each("ping\nframe 1 9 5\nhe", "ping\npi"))
    expect keep_pinging([ann], 59s) == ""
    expect bob.hear() == "pong\n"
    expect bob.hear(1s) == "frame 1 9 2\nhi\n".repeat(4) + "ended idle\n"
    expect ann.hear() == "ended peer_left\n"
  })
}

test "a slow caller who goes silent partway through a frame gets their backlog, and frees the code" {
  with_call(picture_only, (ann, bob) => {
    pictures = picture_only.send_backlog(ann, 8)
    trail_off(bob, "ping\nframe 1 8 5\nhe")
    expect keep_pinging([ann], 59s) == ""
    expect ann.hear(1s) == "ended peer_left\n"
    wait(2s)
    new_ann = Phone()
    _ = sound_only.begin(new_ann)
    wait(8s)
    expect bob.hear_backlog() == "{pictures}pong\nended idle\n"
  })
}

type BytesSent = Int where 1 <= it <= 66_000

// These need no more bytes from Bob.
type EndPartway = CallEnd where it is :ann(:bye) | :bob(:half_close | :silence)

// The last byte that he sends may come after a pause, and mustn't count as a sign of life.
test "wherever in a message a caller stops, their call ends on time and they get all they're owed" (
  backlog: PictureCount,
  is_paced: Bool,
  is_frame: Bool,
  sent: BytesSent,
  pause: StallSeconds?,
  end: EndPartway,
) {
  message = if is_frame { bobs_frame(65_536) } else { "ping".pad_end(16 << 10) + "\n" }
  begun = message.first_bytes(min(sent, message.size - 1))
  bobs_pace: Str? = if is_paced { "100000" } else { none }
  with_call(picture_only, bobs_pace, (ann, bob) => {
    pictures = picture_only.send_backlog(ann, backlog)
    idle_at = Clock.monotonic() + 60s
    trail_off(bob, bobs_frame(1) + if pause is none { begun } else { begun[..begun.size - 1] })
    expect ann.hear() == "frame 1 2 1\nb\n"
    if pause is some(seconds) {
      expect keep_pinging([ann], 1s * seconds) == ""
      bob.say(begun.last_bytes(1))
    }

    end.play(ann, bob)
    if end is :bob(:silence) {
      expect keep_pinging([ann], idle_at - Clock.monotonic()) == ""
    }

    expect ann.hear(100ms) == end.for_ann()
    new_ann = Phone()
    _ = sound_only.begin(new_ann)
    wait(idle_at + 50s - Clock.monotonic())
    expect bob.read_to_end(64_000) == pictures + end.for_bob()
  })
}
