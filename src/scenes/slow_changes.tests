// How the agreement is changed when a caller is behind in reading.
import server/scenarios { wait }
import ./phone { BytesPerSecond, Network, UnderTwoMinutes }
import ./setup {
  FrameCount, Setup, propose_lower, propose_picture, room_for_picture, two_releases, with_call,
}

with scenarios

test "a caller who's behind in reading is still heard, and can still answer in time" {
  with_call(two_releases, (ann, bob) => {
    _ = ann.ask("propose 64 | sound both, 1 opus 32\naccept 2\n")
    expect bob.read().starts_with("proposed 2 peer ")
    _ = two_releases.send_backlog(ann, 14)

    bob.say("frame 1 8 2\nhi\naccept 2\n")
    expect ann.hear() == "frame 1 111 2\nhi\nagreed 2 | sound both, 1 opus 32\n"
  })
}

test "a caller who's far behind can propose and accept without reading anything" {
  with_call(room_for_picture, (ann, bob) => {
    payload = "x".repeat(50_000)
    ann.say("frame 1 1 50000\n{payload}\n".repeat(8))
    expect ann.hear() == ""
    bob.say("{propose_lower}accept 2 you\n")
    expect ann.hear() == "proposed 2 peer | sound both, 1 opus 32\n"
    ann.say("accept 2 peer\n")
    expect ann.hear() == "agreed 2 | sound both, 1 opus 32\n"

    frames = "frame 1 8 50000\n{payload}\n".repeat(8)
    for_bob = " | sound both, 7 opus 32\n"
    expect bob.hear_backlog() == "{frames}proposed 2 you{for_bob}accepted 2\nagreed 2{for_bob}"
  })
}

test "a proposal's time runs from when the slower caller is sent it, even if they stall again" {
  with_call(two_releases, (ann, bob) => {
    _ = two_releases.send_backlog(ann, 2)
    expect ann.ask("propose 64 | sound both, 1 opus 32\n").starts_with("proposed 2 you ")
    wait(40s)
    bob.say("ping\n")
    expect ann.ask("ping\n") == "pong\n"

    _ = bob.read(64_000)
    sent_at = Clock.monotonic()
    for _ in 0..2 {
      wait(45s)
      bob.say("ping\n")
      expect ann.ask("ping\n") == "pong\n"
    }

    bob.say("ping\n".repeat(4000))  // The replies block the write to him.
    wait(sent_at + 119s - Clock.monotonic())
    expect ann.hear() == ""
    wait(1s)
    expect ann.hear() == "expired 2\n"
  })
}

// A call in which Ann sends more than Bob can read, and the change that either might propose.
data Change {
  setup: Setup,
  anns_pace: Int,  // the bytes that she sends in a second
  anns_proposal: Text,
  bobs_proposal: Text,
  bobs_new_number: Int,  // for sound, under his own proposal
  drops_anns_stream: Bool,
  time_limit: Duration,
}

const keeping_sound = Change {
  setup: room_for_picture,
  anns_pace: 62_500,
  anns_proposal: propose_picture,
  bobs_proposal: propose_lower,
  bobs_new_number: 7,
  drops_anns_stream: false,
  time_limit: 20m,
}

const dropping_picture = Change {
  setup: two_releases,
  anns_pace: 60_000,
  anns_proposal: "propose 64 | sound both, 111 opus 32\n",
  bobs_proposal: "propose 64 | sound both, 8 opus 32\n",
  bobs_new_number: 8,
  drops_anns_stream: true,
  time_limit: 400s,
}

data SlowLine {
  pace: Int,  // the bytes that Bob reads in a second
  network_size: Int = 0,
  backlog: FrameCount = 0,  // how far behind he begins
  propose_at: Duration = 0s,
  is_bobs_proposal: Bool = true,
  tick: Duration = 1s,  // how often each caller sends a frame and reads
}

// Each caller accepts the proposal and switches to it as soon as they read that they can. Both have
// to get the change, and Ann has to get all of Bob's sound at once.
fn Change.play(self, line: SlowLine) {
  with_call(@setup, (ann, bob) => {
    _ = @setup.send_backlog(ann, line.backlog)
    var network = Network(line.network_size), anns_id = 1, bobs_id = 1
    payload = "x".repeat(@anns_pace * line.tick.ms() / 1000)
    for count in 0..@time_limit.ms() / line.tick.ms() {
      if line.tick * count == line.propose_at {
        if line.is_bobs_proposal { bob.say(@bobs_proposal) } else { ann.say(@anns_proposal) }
      }

      if anns_id == 2 and @drops_anns_stream {
        ann.say("ping\n")
      } else {
        ann.say("frame {anns_id} {@setup.ann.sends} {payload.size}\n{payload}\n")
      }

      sound = count.zero_pad(5)
      bobs_number = if bobs_id == 2 and line.is_bobs_proposal { @bobs_new_number } else { 8 }
      bob.say("frame {bobs_id} {bobs_number} 5\n{sound}\n")

      for_ann = ann.hear(20ms)
      expect not for_ann.contains("expired")
      expect for_ann.contains("frame {bobs_id} {@setup.ann.receives} 5\n{sound}\n")
      if anns_id == 2 and bobs_id == 2 { return }

      if line.tick > 20ms { wait(line.tick - 20ms) }
      for_bob = network.deliver(bob, line.pace * line.tick.ms() / 1000)
      if for_ann.contains("proposed 2 ") { ann.say("accept 2\n") }
      if for_bob.contains("proposed 2 ") { bob.say("accept 2\n") }
      if for_ann.contains("agreed 2 ") { anns_id = 2 }
      if for_bob.contains("agreed 2 ") { bobs_id = 2 }
    }

    panic("the change never took effect")
  })
}

test "a caller whose network slows to 100 kbit/s can lower their limit, and is heard throughout" {
  dropping_picture.play(SlowLine { pace: 12_500, backlog: 14 })
}

test "callers who answer as soon as they can always get their change, and lose no sound" (
  backlog: FrameCount,
  pace: BytesPerSecond,
  is_bobs_proposal: Bool,
) {
  dropping_picture.play(SlowLine { pace, backlog, is_bobs_proposal })
}

test "a caller who reads 60 kbit/s, with 320 KB on its way to them, gets their change" {
  keeping_sound.play(SlowLine { pace: 7500, network_size: 320_000, propose_at: 5s, tick: 20ms })
}

test "a caller who reads 100 kbit/s, with 320 KB on its way to them, loses no sound at the switch" {
  keeping_sound.play(SlowLine { pace: 12_500, network_size: 320_000, propose_at: 10s, tick: 20ms })
}

test "a caller who reads 16 kbit/s of large frames isn't cut off partway through a change" {
  keeping_sound.play(SlowLine { pace: 2000, network_size: 64 << 10, propose_at: 1s })
}

type SlowPace = Int where 2000 <= it <= 25_000

test "whatever a network holds under two minutes, prompt callers get their change and all sound" (
  pace: SlowPace,
  seconds_held: UnderTwoMinutes,
  seconds_before: UnderTwoMinutes,
  is_bobs_proposal: Bool,
) {
  keeping_sound.play(SlowLine {
    pace,
    network_size: pace * seconds_held,
    propose_at: 1s * seconds_before,
    is_bobs_proposal,
  })
}
