// These tests run the real main on a simulated network and clock.
import tasks
import server/scenarios { checkpoint, send_sigterm, wait }
import ./scenes/call_end { CallEnd, Noise }
import ./scenes/phone { Phone }
import ./scenes/setup {
  for_bob, from_ann, new_app, picture_only, three_streams, two_releases, with_call,
}

with scenarios

// The real relay has as many slots as fit in the machine.
fn main_with_two_slots() -> u8 {
  options = cli.read<Options>("relay") catch e { panic("{e}") }
  serve(options.listen, listener.Options { ..talk.options, max_connections: 2 })
  0
}

test "a full relay turns newcomers away, and keeps its call, however quiet" {
  scenarios.run(main_with_two_slots, settings: ["--listen", "127.0.0.1:8090"], () => {
    (ann, bob) = two_releases.connect()
    wait(each(0s, 50s))
    cat = Phone()
    expect cat.last_words("open {new_app}\n") == "ended full\n"
    two_releases.expect_frames_cross(ann, bob)

    ann.close()
    expect bob.last_words() == "ended peer_left\n"
    _ = two_releases.connect()
  })
}

test "a shutdown tells every caller, and doesn't wait for them" {
  with_call(two_releases, (ann, bob) => {
    cat = Phone()
    _ = two_releases.begin(cat)
    since = checkpoint()
    send_sigterm()
    expect since.exit_codes() == [0]
    for heard in [ann.last_words(), bob.last_words(), cat.last_words()] {
      expect heard == "ended shutdown\n"
    }
  })
}

test "a shutdown doesn't cut a slow caller's frame in two" {
  with_call(two_releases, (ann, bob) => {
    carried = two_releases.send_backlog(ann, 14)
    (heard, _) = tasks.all(() => bob.read_to_end(64_000), send_sigterm)
    frames = heard.strip_suffix("ended shutdown\n") else panic("bob wasn't told")
    expect carried.starts_with("{frames}frame ")
  })
}

test "a shutdown discards waiting frames" {
  with_call(three_streams, bobs_pace: "1", (ann, bob) => {
    ann.say(from_ann("p1 p2"))
    expect bob.hear() == for_bob("p1")
    send_sigterm()
    expect bob.hear() == "ended shutdown\n" and ann.hear() == "ended shutdown\n"
  })
}

test "nor does it hold up a shutdown" {
  with_call(picture_only, (ann, bob) => {
    _ = picture_only.send_backlog(ann, each(0, 2, 8))
    end = each(CallEnd.ann(:bye), CallEnd.bob(:nonsense))
    end.play(ann, bob)
    expect ann.hear(1s) == end.for_ann()
    noise = each(Noise.frames, Noise.endless_line).text()
    since = checkpoint()
    (_, time) = tasks.all(
      () => bob.talk_until_cut_off(noise, 100ms),
      () => {
        wait(1s)
        start = Clock.monotonic()
        send_sigterm()
        Clock.monotonic() - start
      },
    )
    expect time <= 6s and since.exit_codes() == [0]
  })
}

test "a shutdown ends within its limit, wherever a stalled caller stopped" {
  with_call(picture_only, (ann, bob) => {
    _ = picture_only.send_backlog(ann, 8)
    ann.say(each("", "pi"))
    bob.say(each("", "frame 1 8 5\nhe", "ping\n".repeat(12_000)))
    wait(1s)
    start = Clock.monotonic()
    send_sigterm()
    expect Clock.monotonic() - start <= 6s
    expect ann.hear() == "ended shutdown\n"
  })
}
