// What callers are told when the relay is stopped, and how long that takes.
import tasks
import server/scenarios { checkpoint, send_sigterm, wait }
import ./call_end { CallEnd, Noise }
import ./phone { Phone }
import ./setup { for_bob, from_ann, picture_only, three_streams, two_releases, with_call }

with scenarios

test "a shutdown tells every caller, and doesn't wait for them" {
  with_call(two_releases, (ann, bob) => {
    cat = Phone()
    _ = two_releases.begin(cat)
    since = checkpoint()
    send_sigterm()
    expect since.exit_codes() == [0]
    for heard in [ann.last_words(), bob.last_words(), cat.last_words()] {
      expect heard == "ended shutdown\n"
    }
  })
}

test "a shutdown doesn't cut a slow caller's frame in two" {
  with_call(two_releases, (ann, bob) => {
    carried = two_releases.send_backlog(ann, 14)
    (heard, _) = tasks.all(() => bob.read_to_end(64_000), send_sigterm)
    frames = heard.strip_suffix("ended shutdown\n") else panic("bob wasn't told")
    expect carried.starts_with("{frames}frame ")
  })
}

test "a shutdown discards waiting frames" {
  with_call(three_streams, bobs_pace: "1", (ann, bob) => {
    ann.say(from_ann("p1 p2"))
    expect bob.hear() == for_bob("p1")
    send_sigterm()
    expect bob.hear() == "ended shutdown\n" and ann.hear() == "ended shutdown\n"
  })
}

test "a shutdown ends within its limit, wherever a stalled caller stopped" {
  with_call(picture_only, (ann, bob) => {
    _ = picture_only.send_backlog(ann, 8)
    ann.say(each("", "pi"))
    bob.say(each("", "frame 1 8 5\nhe", "ping\n".repeat(12_000)))
    wait(1s)
    start = Clock.monotonic()
    send_sigterm()
    expect Clock.monotonic() - start <= 6s
    expect ann.hear() == "ended shutdown\n"
  })
}

test "nothing that a caller sends after their call's end holds up a shutdown" {
  with_call(picture_only, (ann, bob) => {
    _ = picture_only.send_backlog(ann, each(0, 2, 8))
    end = each(CallEnd.ann(:bye), CallEnd.bob(:nonsense))
    end.play(ann, bob)
    expect ann.hear(1s) == end.for_ann()
    noise = each(Noise.frames, Noise.endless_line).text()
    since = checkpoint()
    (_, time) = tasks.all(
      () => bob.talk_until_cut_off(noise, 100ms),
      () => {
        wait(1s)
        start = Clock.monotonic()
        send_sigterm()
        Clock.monotonic() - start
      },
    )
    expect time <= 6s and since.exit_codes() == [0]
  })
}
