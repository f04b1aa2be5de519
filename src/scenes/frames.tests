// How frames are carried and labeled.
import server/scenarios
import ./phone { Phone, ask_at_once }
import ./setup { two_releases, with_call }

with scenarios

test "frames cross in order, with the receiver's numbers" {
  with_call(two_releases, (ann, bob) => {
    expect ann.ask("frame 1 111 2\nhi\nframe 1 97 5\n\nbye\n\n") == ""
    expect bob.hear() == "frame 1 8 2\nhi\nframe 1 96 5\n\nbye\n\n"
    expect bob.ask("frame 1 96 0\n\n") == ""
    expect ann.hear() == "frame 1 97 0\n\n"
  })
}

test "a frame that wasn't agreed is dropped, and its sender is told" {
  with_call(two_releases, (ann, bob) => {
    expect ann.ask("frame 1 96 1\nx\n") == "dropped 1 96 not_agreed\n"
    expect ann.ask("frame 2 97 1\nx\n") == "dropped 2 97 no_such_agreement\n"
    expect bob.hear() == ""

    (cat, dan) = (Phone(), Phone())
    code = two_releases.begin(cat)
    expect cat.ask("frame 1 0 1\nx\n") == "dropped 1 0 no_such_agreement\n"
    _ = dan.ask("join {code} 99 | sound receive, 3 pcmu 64\n")
    expect dan.ask("frame 1 3 1\nx\n") == "dropped 1 3 not_agreed\n"
  })
}

test "a caller who's partway through sending a frame still receives" {
  with_call(two_releases, (ann, bob) => {
    _ = ann.ask("frame 1 111 4\nab")
    expect bob.ask("frame 1 8 1\nx\n") == ""
    expect ann.ask("cd\n") == "frame 1 111 1\nx\n"
    expect bob.hear() == "frame 1 8 4\nabcd\n"
  })
}

test "frames that are sent at once each stay in their own call" {
  with_call(two_releases, (ann, bob) => {
    (cat, dan) = two_releases.connect()
    sent = [(111, "ann"), (8, "bob"), (111, "cat"), (8, "dan")].map(
      ((number, name)) => "frame 1 {number} 3\n{name}\n"
    )
    heard = ask_at_once([ann, bob, cat, dan], sent)
    expect heard == [
      "frame 1 111 3\nbob\n",
      "frame 1 8 3\nann\n",
      "frame 1 111 3\ndan\n",
      "frame 1 8 3\ncat\n",
    ]
  })
}
