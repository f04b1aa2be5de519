// How a code is freed, and used again for a new call.
import tasks
import server/scenarios { wait }
import ./call_end { Parting }
import ./phone { Phone }
import ./setup {
  Setup, anns_sound, bobs_sound, both_accept, own_code, picture_only, sound_only,
  talk_without_reading, with_call, with_relay,
}

with scenarios

test "a redial is a new call, with no earlier agreement and nobody pacing" {
  with_relay(() => {
    (ann, bob) = (Phone(), Phone())
    code = Setup { ..sound_only, code: none }.begin(ann)
    sound_only.join(ann, bob, code)
    expect bob.ask("pace 1\npropose {bobs_sound}\n").starts_with("paced\nproposed 2 you ")
    expect ann.hear().starts_with("proposed 2 peer ")
    both_accept(ann, bob, 2)
    expect ann.last_words("bye\n") == "ended bye\n"
    expect bob.last_words() == "ended peer_left\n"
    ann.close()
    bob.close()

    // This time he's the host.
    (new_bob, new_ann) = Setup { code, ann: sound_only.bob, bob: sound_only.ann }.connect()
    expect new_ann.ask("frame 1 111 2\nhi\n".repeat(2)) == ""
    expect new_bob.hear() == "frame 1 8 2\nhi\n".repeat(2)
    expect new_ann.ask("frame 2 111 2\nhi\n") == "dropped 2 111 no_such_agreement\n"
  })
}

// Ann sends these in one write, and Bob's network holds only one.
fn large_frames(number: Int, count: Int) -> Text {
  "frame 1 {number} 60000\n{"x".repeat(60_000)}\n".repeat(count)
}

test "however a call ends, its code is free at once, and its connections leave the next one alone" {
  with_call(sound_only, (ann, bob) => {
    wait(30s)
    expect ann.ask(large_frames(111, each(0, 4)) + "ping\n") == "pong\n"

    parting = each(Parting.all)
    parting.play(bob)
    if parting is :silence { wait(30s) }
    expect ann.last_words() == "ended peer_left\n"
    (new_ann, new_bob) = sound_only.connect()
    sound_only.expect_frames_cross(new_ann, new_bob)

    bob.close()
    ann.close()
    sound_only.expect_frames_cross(new_ann, new_bob)
  })
}

test "a host who gives up waiting frees their code" {
  with_relay(() => {
    ann = Phone()
    _ = sound_only.begin(ann)
    wait(30s)
    parting = each(Parting.all)
    parting.play(ann)
    if parting is :silence { wait(30s) }
    wait(10ms)

    (new_ann, bob) = (Phone(), Phone())
    code = sound_only.begin(new_ann)
    ann.close()
    sound_only.join(new_ann, bob, code)
  })
}

test "a code is free once its caller is cut off for never reading" {
  with_call(sound_only, (ann, bob) => {
    expect ann.ask(large_frames(111, 4)) == ""
    talk_without_reading(ann, bob, Clock.monotonic() + 100s)
    wait(20s)
    expect ann.last_words() == "ended peer_left\n"
    _ = sound_only.begin(Phone())
  })
}

// The old Bob is told of his call's proposal 2 while the new call has one of its own.
test "a caller who's still reading an ended call gets all of it, and has no say in the next" {
  with_call(sound_only, (ann, bob) => {
    _ = ann.last_words(large_frames(111, 4) + "propose {anns_sound}\nbye\n")

    (new_ann, new_bob) = sound_only.connect()
    terms = " | sound both, 111 opus 32\n"
    expect new_ann.ask("propose {anns_sound}\naccept 2\n") == "proposed 2 you{terms}accepted 2\n"
    expect new_bob.hear().starts_with("proposed 2 peer ")

    line = each("frame 1 8 2\nno", "accept 2", "reject 2", "pace 1", "ping", "bye", "hello")
    bob.say("{line}\n")
    sound_only.expect_frames_cross(new_ann, new_bob)
    expect bob.read_to_end(64_000)
      == large_frames(8, 4) + "proposed 2 peer | sound both, 8 opus 32\nended peer_left\n"

    sound_only.expect_frames_cross(new_ann, new_bob)
    expect new_bob.ask("accept 2\n").starts_with("agreed 2 ")
  })
}

// Hosts under the code, or joins if somebody else has. Returns the replies.
fn redial(caller: Phone) -> Text {
  caller.say("host {own_code} {bobs_sound}\n")
  reply = caller.hear(phone.time_to_settle)
  if reply != "refused host code_in_use\n" { return reply }
  caller.say("join {own_code} {bobs_sound}\n")
  reply + caller.hear(phone.time_to_settle)
}

test "of the callers who redial at once, one hosts and one gets in" {
  with_call(sound_only, (ann, bob) => {
    expect ann.last_words("bye\n") == "ended bye\n"
    callers = [Phone(), Phone(), Phone()]
    heard = simulate(only: [], () => tasks.map_index(4, i => {
      if i < 3 { return redial(callers[i]) }
      ann.close()
      bob.close()
      ""
    }))

    (in_use, agreed) = ("refused host code_in_use\n", sound_only.bob.agreed())
    expect List.filled_by(3, i => heard[i] + callers[i].hear()).sorted()
      == ["{in_use}{agreed}", "{in_use}refused join no_such_call\n", "waiting {own_code}\n{agreed}"]
  })
}

test "a host who loses her network while she waits gets her code back after a minute" {
  with_relay(() => {
    (lost, ann) = (Phone(), Phone())
    code = picture_only.begin(lost)
    for second in 7..=63 by 7 {
      wait(7s)
      expect ann.ask("host {code} {picture_only.ann.offer}\n")
        == if second <= 56 { "refused host code_in_use\n" } else { "waiting {code}\n" }
    }

    picture_only.join(ann, Phone(), code)
  })
}

test "a guest who joins a dead host is told within that minute, and can join again" {
  with_relay(() => {
    lost = Phone()
    code = sound_only.begin(lost)
    wait(30s)
    bob = Phone()
    expect bob.ask("join {code} {bobs_sound}\n") == sound_only.bob.agreed()
    wait(30s)
    expect bob.last_words() == "ended peer_left\n"
    _ = sound_only.connect()
  })
}
