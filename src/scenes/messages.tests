// How a caller's lines are read, and which of them end the connection.
import server/scenarios { wait }
import ./phone { Phone }
import ./setup { new_app, two_releases, with_call, with_relay }

with scenarios

test "a line that isn't a command ends the connection" {
  with_call(two_releases, (ann, bob) => {
    eve = Phone()
    expect eve.last_words("hello\nopen {new_app}\n") == "ended bad_command\n"
    expect ann.last_words("hello\nping\n") == "ended bad_command\n"
  })
}

test "pace and got aren't commands until a caller has dialed" {
  with_relay(() => {
    ann = Phone()
    expect ann.last_words(each("pace 1\n", "got 0\n")) == "ended bad_command\n"
  })
}

test "a caller who hasn't dialed is cut off for a line that's too long, or a minute's silence" {
  with_relay(() => {
    (ann, bob) = (Phone(), Phone())
    expect ann.last_words("open ".pad_end(17 << 10)) == "ended too_long\n"
    expect bob.ask("open ?\n") == "refused open bad_limit\n"
    wait(60s)
    expect bob.last_words() == "ended idle\n"
  })
}
