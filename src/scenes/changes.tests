// How the agreement is changed between callers who keep up, and a change's two deadlines.
import server/scenarios { wait }
import ./phone { Phone, ask_at_once, keep_pinging }
import ./setup {
  both_accept, fixed_rate, with_relay, new_app, old_app, propose_lower, propose_picture,
  room_for_picture, two_releases, with_call,
}

with scenarios

// Bob's new offer swaps his two numbers, so a frame that's read by the wrong agreement would turn
// from sound into picture.
const swapped = "800 | sound both, 96 opus 16-32 | picture both, 8 h264 100-800 height=360"

// Has Bob propose `swapped`, which becomes proposal 2 if it's the first.
fn propose_swap(ann: Phone, bob: Phone) {
  expect bob.ask("propose {swapped}\n").starts_with("proposed ")
  expect ann.hear().starts_with("proposed ")
}

test "the old agreement stays in force until both accept the new one" {
  with_call(two_releases, (ann, bob) => {
    for_ann = " | sound both, 111 opus 32 | picture both, 97 h264 368 height=360\n"
    for_bob = " | sound both, 96 opus 32 | picture both, 8 h264 368 height=360\n"
    expect bob.ask("propose {swapped}\n") == "proposed 2 you{for_bob}"
    expect ann.hear() == "proposed 2 peer{for_ann}"

    expect ann.ask("accept 2\naccept 2\n") == "accepted 2\naccepted 2\n"
    expect bob.ask("frame 2 8 1\nx\n") == "dropped 2 8 no_such_agreement\n"
    two_releases.expect_frames_cross(ann, bob)

    expect bob.ask("accept 2\nframe 2 8 1\nx\n") == "agreed 2{for_bob}"
    expect ann.hear() == "agreed 2{for_ann}frame 2 97 1\nx\n"
  })
}

test "a frame that crosses a change keeps the label and the numbers that it was sent under" {
  with_call(two_releases, (ann, bob) => {
    propose_swap(ann, bob)
    both_accept(ann, bob, 2)
    _ = ann.ask("frame 1 111 3\nold\nframe 2 111 3\nnew\n")
    expect bob.hear() == "frame 1 8 3\nold\nframe 2 96 3\nnew\n"

    propose_swap(ann, bob)
    both_accept(ann, bob, 3)
    expect ann.ask("frame 1 111 1\nx\n") == "dropped 1 111 no_such_agreement\n"
  })
}

test "a rejected proposal leaves no trace, and a late answer can't touch the next one" {
  with_call(two_releases, (ann, bob) => {
    propose_swap(ann, bob)
    expect bob.ask("accept 2\n") == "accepted 2\n"
    expect ann.ask("reject 2\n") == "rejected 2 you\n"
    expect bob.hear() == "rejected 2 peer\n"
    two_releases.expect_frames_cross(ann, bob)

    _ = ann.ask("propose 64 | sound both, 1 opus 32\n")
    expect bob.hear() == "proposed 3 peer | sound both, 8 opus 32\n"
    expect bob.ask("accept 2\nreject 2\n")
      == "refused accept no_such_proposal\nrefused reject no_such_proposal\n"
    expect ann.ask("accept 3\n") == "accepted 3\n"
  })
}

test "only its author hears of a proposal that can't work" {
  with_call(two_releases, (ann, bob) => {
    expect bob.ask("propose\n") == "refused propose bad_limit\n"
    expect bob.ask("propose 99 | sound both, 1 gsm 13\n") == "refused propose nothing_in_common\n"
    expect bob.ask("propose 31 | sound both, 1 opus 16\n")
      == "refused propose too_little_bandwidth\n"
    two_releases.expect_frames_cross(ann, bob)

    cat = Phone()
    _ = two_releases.begin(cat)
    expect cat.ask("propose {old_app}\naccept 1\nreject 1\n")
      == "refused propose no_peer\nrefused accept no_peer\nrefused reject no_peer\n"
    expect cat.ask("accept 2 you\n") == "refused accept no_peer\n"
  })
}

test "a proposal is refused for no peer, then for a mistake, and then for a collision" {
  with_relay(() => {
    (ann, bob) = (Phone(), Phone())
    code = fixed_rate.begin(ann)
    expect ann.ask("propose 100\n") == "refused propose no_peer\n"
    fixed_rate.join(ann, bob, code)

    expect ann.ask("propose {fixed_rate.ann.offer}\n") == "proposed 2 you | sound both, 1 opus 32\n"
    expect bob.hear() == "proposed 2 peer | sound both, 8 opus 32\n"
    expect bob.ask("propose 100\n") == "refused propose no_streams\n"
    expect bob.ask("propose 100 | sound both, 8 gsm 13\n") == "refused propose collision\n"
    expect ann.hear() == ""
  })
}

test "only an accept can say whose proposal it means, and only with you or peer" {
  with_call(two_releases, (ann, bob) => {
    propose_swap(ann, bob)
    line = each("accept 2 mine", "accept 2 You", "accept 2 you you", "reject 2 you")
    expect bob.last_words("{line}\n") == "ended bad_command\n"
  })
}

test "an accept that names the wrong proposal leaves an earlier acceptance standing" {
  with_call(room_for_picture, (ann, bob) => {
    bob.say("{propose_lower}accept 2\n")
    expect bob.hear() == "proposed 2 you | sound both, 7 opus 32\naccepted 2\n"
    bob.say("accept 2 peer\naccept 3 you\n")
    expect bob.hear() == "refused accept no_such_proposal\n".repeat(2)
    expect ann.hear() == "proposed 2 peer | sound both, 1 opus 32\n"

    ann.say("accept 2\n")
    expect ann.hear() == "agreed 2 | sound both, 1 opus 32\n"
    expect bob.hear() == "agreed 2 | sound both, 7 opus 32\n"
  })
}

test "when proposals collide, both callers see the same one stand" {
  with_call(two_releases, (ann, bob) => {
    heard = ask_at_once([ann, bob], ["propose {new_app}\n", "propose {swapped}\n"])
    [winner, loser] = heard.sorted_by(text => text.count("\n")) else panic("two callers")
    expect winner.starts_with("proposed 2 you |") and winner.count("\n") == 1
    expect loser.starts_with("proposed 2 peer |")
    expect loser.lines()[1..] == ["refused propose collision"]

    two_releases.expect_frames_cross(ann, bob)
    both_accept(ann, bob, 2)
  })
}

test "callers who propose and accept their own at the same time never agree by accident" {
  with_call(two_releases, (ann, bob) => {
    heard = ask_at_once(
      [ann, bob],
      ["propose {new_app}\naccept 2 you\n", "propose {swapped}\naccept 2 you\n"],
    )
    [winner, loser] = heard.sorted_by(text => text.count("\n")) else panic("two callers")
    expect winner.starts_with("proposed 2 you |") and winner.lines()[1..] == ["accepted 2"]
    expect loser.starts_with("proposed 2 peer |")
    expect loser.lines()[1..] == ["refused propose collision", "refused accept no_such_proposal"]
    two_releases.expect_frames_cross(ann, bob)
  })
}

test "accepting my own proposal by name doesn't accept the one that it collided with" {
  with_call(room_for_picture, (ann, bob) => {
    for_ann = " | sound both, 1 opus 32 | picture both, 2 h264 468\n"
    for_bob = " | sound both, 8 opus 32 | picture both, 9 h264 468\n"
    ann.say("{propose_picture}accept 2 you\n")
    expect ann.hear() == "proposed 2 you{for_ann}accepted 2\n"
    bob.say("{propose_lower}accept 2 you\n")
    expect bob.hear()
      == "proposed 2 peer{for_bob}refused propose collision\nrefused accept no_such_proposal\n"
    expect ann.hear() == ""

    bob.say("accept 2 peer\n")
    expect ann.hear() == "agreed 2{for_ann}"
    expect bob.hear() == "agreed 2{for_bob}"
  })
}

test "when a last accept crosses a reject, both callers see the same outcome" {
  with_call(two_releases, (ann, bob) => {
    propose_swap(ann, bob)
    _ = bob.ask("accept 2\n")
    heard = ask_at_once([ann, bob], ["accept 2\n", "reject 2\n"])
    outcome = if heard[0].starts_with("agreed") { "agreed 2 " } else { "rejected 2 " }
    expect heard.all(text => text.starts_with(outcome))
    expect heard.count(text => text.ends_with(" no_such_proposal\n")) == 1
  })
}

// Has Bob propose a lower limit, which Ann accepts. Returns when they were both sent it.
fn propose_lower_to_ann(ann: Phone, bob: Phone) -> MonotonicTime {
  sent_at = Clock.monotonic()
  bob.say(propose_lower)
  expect bob.hear() == "proposed 2 you | sound both, 7 opus 32\n"
  ann.say("accept 2\n")
  expect ann.hear() == "proposed 2 peer | sound both, 1 opus 32\naccepted 2\n"
  sent_at
}

test "a proposal that isn't answered expires, and makes way for another" {
  with_call(two_releases, (ann, bob) => {
    propose_swap(ann, bob)
    _ = bob.ask("accept 2\n")
    expect keep_pinging([ann, bob], 119s) == ""
    wait(1s)
    expect bob.hear() == "expired 2\n"
    expect ann.ask("accept 2\n") == "expired 2\nrefused accept no_such_proposal\n"
    two_releases.expect_frames_cross(ann, bob)

    propose_swap(ann, bob)
    both_accept(ann, bob, 3)
  })
}

test "a proposal can be accepted for two minutes" {
  with_call(room_for_picture, (ann, bob) => {
    sent_at = propose_lower_to_ann(ann, bob)
    expect keep_pinging([ann, bob], sent_at + each(119s, 119999ms) - Clock.monotonic()) == ""
    bob.say("accept 2\n")
    expect bob.hear() == "agreed 2 | sound both, 7 opus 32\n"
  })
}

test "a proposal expires at two minutes exactly" {
  with_call(room_for_picture, (ann, bob) => {
    sent_at = propose_lower_to_ann(ann, bob)
    expect keep_pinging([ann, bob], sent_at + 119999ms - Clock.monotonic()) == ""
    wait(2ms)
    expect ann.read() == "expired 2\n" and bob.read() == "expired 2\n"
    bob.say("frame 1 8 2\nhi\n")
    expect ann.hear() == "frame 1 1 2\nhi\n"
  })
}

test "a replaced agreement carries frames for two more minutes" {
  with_call(two_releases, (ann, bob) => {
    propose_swap(ann, bob)
    both_accept(ann, bob, 2)
    expect keep_pinging([ann, bob], 119s) == ""
    expect ann.ask("frame 1 111 1\nx\n") == ""
    wait(1s)
    expect ann.ask("frame 1 111 1\ny\n") == "dropped 1 111 no_such_agreement\n"
    expect bob.hear() == "frame 1 8 1\nx\n"
  })
}

test "a replaced agreement stops at two minutes exactly" {
  with_call(room_for_picture, (ann, bob) => {
    _ = propose_lower_to_ann(ann, bob)
    sent_at = Clock.monotonic()
    bob.say("accept 2\n")
    expect ann.hear() == "agreed 2 | sound both, 1 opus 32\n"
    expect bob.hear() == "agreed 2 | sound both, 7 opus 32\n"

    // The simulated network takes 0 or 1 ms to reach the relay, depending on the waits so far.
    // After pings at this interval it takes 0, so the second frame arrives in the last millisecond.
    for time in [119s, 119999ms] {
      expect keep_pinging([ann, bob], sent_at + time - Clock.monotonic(), 50s) == ""
      bob.say("frame 1 8 2\nhi\n")
      expect ann.hear(1ms) == "frame 1 1 2\nhi\n"
    }

    bob.say("frame 1 8 2\nno\nframe 2 7 2\nhi\n")
    expect bob.hear() == "dropped 1 8 no_such_agreement\n"
    expect ann.hear() == "frame 2 1 2\nhi\n"
  })
}
