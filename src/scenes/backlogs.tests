// What becomes of a caller who's behind in reading and doesn't pace, and of their peer.
import server/scenarios { wait }
import ./phone { UnderTwoMinutes }
import ./setup { FrameCount, old_app, talk_without_reading, two_releases, with_call }

with scenarios

test "a slow caller misses whole frames, and never a change of agreement" {
  with_call(two_releases, (ann, bob) => {
    carried = two_releases.send_backlog(ann, 14)
    expect ann.ask("propose 64 | sound both, 1 opus 32\n").starts_with("proposed 2 you")
    expect bob.hear_backlog() == "{carried}proposed 2 peer | sound both, 8 opus 32\n"
    two_releases.expect_frames_cross(ann, bob)
  })
}

test "endless proposals can't push a slow caller out of the call" {
  with_call(two_releases, (ann, bob) => {
    _ = two_releases.send_backlog(ann, 14)
    var id = 2, replies = ""
    while not replies.contains("refused propose congested\n") {
      expect id < 3000
      rounds = List.filled_by(100, i => "propose 64 | sound both, 1 opus 32\nreject {id + i}\n")
      replies = ann.ask(rounds.join(""))
      id += 100
    }

    expect bob.hear_backlog().ends_with(" peer\n")
    two_releases.expect_frames_cross(ann, bob)
  })
}

test "a slow caller's burst of commands is answered in full" {
  with_call(two_releases, (ann, bob) => {
    _ = two_releases.send_backlog(ann, 14)
    replies = bob.ask("ping\n".repeat(12_000)) + bob.hear_backlog()
    expect replies.count("pong\n") == 12_000
  })
}

test "a caller whose own replies fill their outbox isn't heard until they read" {
  with_call(two_releases, (ann, bob) => {
    _ = two_releases.send_backlog(ann, 14)
    bob.say("ping\n".repeat(5000) + "frame 1 8 2\nhi\n")
    expect ann.hear() == ""
    for _ in 0..4 {
      _ = bob.read(64_000)
      wait(1s)
    }

    expect ann.hear() == "frame 1 111 2\nhi\n"
  })
}

type ProposalId = Int where 2 <= it <= 3
type Remark = frame(ProposalId?) | propose | accept(ProposalId) | reject(ProposalId) | ping
type Remarks = List<(Bool, Remark)> where it.size <= 20  // true if it's the host's

fn Remark.text(self) -> Text {
  match self {
    :frame(id) => "frame {id else 1} 8 2\nhi\n"
    :propose => "propose {old_app}\n"
    :accept(id) => "accept {id}\n"
    :reject(id) => "reject {id}\n"
    :ping => "ping\n"
  }
}

// Ann's call with Bob, who doesn't read, is compared with Cat's call with Dan, who does.
test "a caller's backlog makes no difference to what their peer hears, or when" (
  backlog: FrameCount,
  remarks: Remarks,
) {
  with_call(two_releases, (ann, bob) => {
    (cat, dan) = two_releases.connect()
    _ = two_releases.send_backlog(ann, backlog)
    for (is_hosts, remark) in remarks {
      if is_hosts and remark is not :frame(_) {
        expect ann.ask(remark.text()) == cat.ask(remark.text())
      } else {
        bob.say(remark.text())
        _ = dan.ask(remark.text())
        expect ann.hear() == cat.hear()
      }
    }

    bob.say("bye\n")
    expect ann.last_words() == "ended peer_left\n"
  })
}

test "a network that takes nothing for under two minutes costs its caller nothing" (
  backlog: FrameCount,
  seconds: UnderTwoMinutes,
) {
  with_call(two_releases, (ann, bob) => {
    end = Clock.monotonic() + 1s * seconds
    carried = two_releases.send_backlog(ann, backlog)
    _ = ann.ask("propose 64 | sound both, 1 opus 32\naccept 2\n")
    talk_without_reading(ann, bob, end)

    expect bob.hear_backlog() == "{carried}proposed 2 peer | sound both, 8 opus 32\n"
    bob.say("accept 2\n")
    expect bob.hear() == "agreed 2 | sound both, 8 opus 32\n"
  })
}

test "a caller who stops reading for good is cut off" {
  with_call(two_releases, (ann, bob) => {
    _ = two_releases.send_backlog(ann, 14)
    wait(30s)
    expect ann.ask("ping\n") == "pong\n"
    wait(50s)
    expect ann.last_words() == "ended peer_left\n"
  })
}

test "a caller who goes on talking but never reads is cut off" {
  with_call(two_releases, (ann, bob) => {
    _ = two_releases.send_backlog(ann, 14)
    talk_without_reading(ann, bob, Clock.monotonic() + 100s)
    wait(25s)
    expect ann.last_words() == "ended peer_left\n"
  })
}
