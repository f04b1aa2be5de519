// How callers get into a call with `open`, `host` and `join`, and how strangers are kept out.
import server/scenarios { checkpoint, wait }
import ./phone { Phone, ask_at_once }
import ./setup {
  Setup, anns_sound, bobs_sound, fixed_rate, new_app, old_app, own_code, sound_only, two_releases,
  with_relay,
}

with scenarios

test "each call gets a long code of its own" {
  with_relay(() => {
    (ann, bob) = (Phone(), Phone())
    code = two_releases.begin(ann)
    expect code.size == 32
    expect two_releases.begin(bob) != code
  })
}

test "a caller is told what's wrong with an offer, and may try again" {
  with_relay(() => {
    ann = Phone()
    expect ann.ask("open 100 | sound both\n") == "refused open no_formats\n"
    _ = two_releases.begin(ann)
  })
}

test "replies to dials that are sent together stay in order" {
  with_relay(() => {
    ann = Phone()
    expect ann.ask("open ?\nopen {new_app}\nping\n").lines().map(line => line.first_bytes(7))
      == ["refused", "waiting", "pong"]
  })
}

test "both callers hear the agreement, each with their own numbers" {
  with_relay(() => {
    (ann, bob) = (Phone(), Phone())
    expect bob.ask("join {two_releases.begin(ann)} {old_app}\n")
      == "agreed 1 | sound both, 8 opus 32 | picture both, 96 h264 468 height=360-720\n"
    expect ann.hear()
      == "agreed 1 | sound both, 111 opus 32 | picture both, 97 h264 468 height=360-720\n"
  })
}

test "each caller sees a one-way stream from their own side" {
  with_relay(() => {
    (ann, bob) = (Phone(), Phone())
    expect bob.ask("join {two_releases.begin(ann)} 99 | sound receive, 3 pcmu 64\n")
      == "agreed 1 | sound receive, 3 pcmu 64\n"
    expect ann.hear() == "agreed 1 | sound send, 0 pcmu 64\n"
  })
}

test "a join that's refused leaves the host waiting" {
  with_relay(() => {
    (ann, bob) = (Phone(), Phone())
    code = two_releases.begin(ann)
    expect bob.ask("join {code} 99 | sound both, 3 gsm 13\n") == "refused join nothing_in_common\n"
    expect bob.ask("join {code} 99 | sound both, 3 pcmu 64\n")
      == "refused join too_little_bandwidth\n"
    expect bob.ask("join {code[1..]} {old_app}\n") == "refused join no_such_call\n"
    expect ann.hear() == ""
    expect bob.ask("join {code} {old_app}\n").starts_with("agreed 1 ")
  })
}

test "a join's offer is checked before its code, which may have any form" {
  with_relay(() => {
    (ann, bob) = (Phone(), Phone())
    expect bob.ask("join {own_code} 100\n") == "refused join no_streams\n"
    expect bob.ask("join team {fixed_rate.bob.offer}\n") == "refused join no_such_call\n"
    _ = fixed_rate.begin(ann)
    expect bob.ask("join {own_code} 100\n") == "refused join no_streams\n"
    expect ann.hear() == ""
  })
}

test "of the callers who join at once, only one gets in" {
  with_relay(() => {
    (ann, bob, cat, dan) = (Phone(), Phone(), Phone(), Phone())
    join = "join {two_releases.begin(ann)} {old_app}\n"
    replies = ask_at_once([bob, cat, dan], [join, join, join])
    expect replies.count(reply => reply.starts_with("agreed 1 ")) == 1
    expect replies.count(reply => reply == "refused join no_such_call\n") == 2
    expect ann.hear().count("\n") == 1
  })
}

test "a code is no use once its host has gone" {
  with_relay(() => {
    (ann, bob) = (Phone(), Phone())
    code = two_releases.begin(ann)
    expect ann.last_words("bye\n") == "ended bye\n"
    expect bob.ask("join {code} {old_app}\n") == "refused join no_such_call\n"
  })
}

test "a host may bring their own code" {
  with_relay(() => {
    (ann, bob) = (Phone(), Phone())
    expect ann.ask("host {own_code} {anns_sound}\n") == "waiting {own_code}\n"
    sound_only.join(ann, bob, own_code)
    sound_only.expect_frames_cross(ann, bob)
  })
}

test "a guest who's early may try again on the same connection" {
  with_relay(() => {
    (ann, bob) = (Phone(), Phone())
    expect bob.ask("join {own_code} {bobs_sound}\n") == "refused join no_such_call\n"
    sound_only.join(ann, bob, sound_only.begin(ann))
  })
}

test "a host's code is checked before their offer, and they may try again" {
  with_relay(() => {
    ann = Phone()
    for code in [own_code[..31], "{own_code}0", own_code.upper_ascii(), "team-meeting"] {
      expect ann.ask("host {code} {anns_sound}\n") == "refused host bad_code\n"
    }

    expect ann.ask("host x 2000\n") == "refused host bad_code\n"
    expect ann.ask("host {own_code} 2000\n") == "refused host no_streams\n"
    _ = sound_only.begin(ann)
    expect ann.last_words("host {own_code} {anns_sound}\n") == "ended bad_command\n"
    expect Phone().last_words("host\n") == "ended bad_command\n"
    expect Phone().last_words("host {own_code}\n") == "ended bad_command\n"
  })
}

test "a code is in use while its call is waiting or under way" {
  with_relay(() => {
    (ann, bob, cy, dan) = (Phone(), Phone(), Phone(), Phone())
    code = sound_only.begin(ann)
    expect cy.ask("host {code} {bobs_sound}\n") == "refused host code_in_use\n"
    expect cy.ask("host {code} 1000\n") == "refused host no_streams\n"
    sound_only.join(ann, bob, code)
    expect cy.ask("host {code} {bobs_sound}\n") == "refused host code_in_use\n"
    sound_only.expect_frames_cross(ann, bob)

    expect cy.ask("host {two_releases.begin(dan)} {bobs_sound}\n") == "refused host code_in_use\n"
    _ = Setup { ..sound_only, code: "0".repeat(32) }.begin(cy)
  })
}

test "the order of whoever hosts settles a tie" {
  with_relay(() => {
    (ann, bob) = (Phone(), Phone())
    anns = "{own_code} 100 | sound both, 1 opus 32, 2 g722 32\n"
    bobs = "{own_code} 100 | sound both, 3 g722 32, 4 opus 32\n"
    if each(true, false) {
      _ = ann.ask("host {anns}") + bob.ask("join {bobs}")
      expect ann.hear() == "agreed 1 | sound both, 1 opus 32\n"
    } else {
      _ = bob.ask("host {bobs}")
      expect ann.ask("join {anns}") == "agreed 1 | sound both, 2 g722 32\n"
    }
  })
}

test "a stranger can't tell what calls there are, and a call's secrets aren't logged" {
  with_relay(() => {
    since = checkpoint()
    (ann, bob, cat, dan, eve) = (Phone(), Phone(), Phone(), Phone(), Phone())
    (waiting, taken, ended) =
      (two_releases.begin(cat), two_releases.begin(ann), two_releases.begin(dan))
    _ = bob.ask("join {taken} {old_app}\n") + ann.hear() + dan.last_words("bye\n")
    expect ann.ask("frame 1 111 7\nwhisper\n") == ""

    // Eve's offers would work, have nothing in common, and need too much bandwidth.
    for code in ["", "0".repeat(32), waiting[..31], "{waiting}0", taken, ended] {
      for offered in [old_app, "99 | sound both, 3 gsm 13", "1 | sound both, 3 pcmu 64"] {
        expect eve.ask("join {code} {offered}\n") == "refused join no_such_call\n"
      }
    }

    expect bob.hear() == "frame 1 8 7\nwhisper\n"
    expect ann.hear() == "" and cat.hear() == "" and eve.hear() == ""
    wait(5s)  // Some of what a server reports goes out in the background.
    for secret in [waiting, taken, ended, "whisper"] {
      expect since.places_reached(secret).is_empty()
    }
  })
}
