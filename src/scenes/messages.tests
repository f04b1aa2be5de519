// How a caller's lines are read, and which of them end the connection.
import server/scenarios { wait }
import ./phone { Phone }
import ./setup { fixed_rate, new_app, own_code, two_releases, with_call, with_relay }

with scenarios

test "a line that isn't a command ends the connection" {
  with_call(two_releases, (ann, _) => {
    expect Phone().last_words("hello\nopen {new_app}\n") == "ended bad_command\n"
    expect ann.last_words("hello\nping\n") == "ended bad_command\n"
  })
}

test "pace and got aren't commands until a caller has dialed" {
  with_relay(() => {
    ann = Phone()
    expect ann.last_words(each("pace 1\n", "got 0\n")) == "ended bad_command\n"
  })
}

test "a caller who hasn't dialed is cut off for a line that's too long, or a minute's silence" {
  with_relay(() => {
    (ann, bob) = (Phone(), Phone())
    expect ann.last_words("open ".pad_end(17 << 10)) == "ended too_long\n"
    expect bob.ask("open ?\n") == "refused open bad_limit\n"
    wait(60s)
    expect bob.last_words() == "ended idle\n"
  })
}

test "a frame's numbers may have leading zeros, which aren't repeated" {
  with_call(fixed_rate, (ann, bob) => {
    expect ann.ask("frame 01 001 02\nhi\n") == ""
    expect bob.hear() == "frame 1 8 2\nhi\n"
    expect ann.ask("frame 01 007 02\nhi\n") == "dropped 1 7 not_agreed\n"
  })
}

test "any line may end with CR LF, but a payload may not, and only a command may begin with a space" {
  with_relay(() => {
    (ann, bob, cy) = (Phone(), Phone(), Phone())
    expect cy.last_words(" host {own_code} {fixed_rate.ann.offer}\n") == "ended bad_command\n"
    expect ann.ask("host {own_code} {fixed_rate.ann.offer}\r\n") == "waiting {own_code}\n"
    expect bob.ask("join {own_code} {fixed_rate.bob.offer}\r\n") == fixed_rate.bob.agreed()
    expect ann.hear() == fixed_rate.ann.agreed()

    expect ann.ask(" ping \r\n") == "pong\n"
    expect ann.ask("frame 1 1 2\r\nhi\n") == ""
    expect bob.hear() == "frame 1 8 2\nhi\n"
    expect ann.last_words("frame 1 1 2\r\nhi\r\n") == "ended bad_command\n"
    expect bob.last_words() == "ended peer_left\n"
  })
}

test "a byte that isn't UTF-8 is refused in a dial, carried in a payload and fatal in a command" {
  with_call(fixed_rate, (ann, bob) => {
    offered = concat(["100 | ", [255], " both, 1 opus 32\n"])
    expect Phone().ask(concat(["open ", offered])) == "refused open bad_stream\n"

    expect ann.ask(concat(["frame 1 1 2\n", [255, 0], "\n"])) == ""
    expect bob.read_bytes() == concat(["frame 1 8 2\n", [255, 0], "\n"])

    expect ann.last_words(concat(["propose ", offered])) == "ended bad_command\n"
    expect bob.last_words() == "ended peer_left\n"
  })
}
