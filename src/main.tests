// These tests run the real main on a simulated network and clock.
import server/scenarios { checkpoint, send_sigterm, write_bytes }

with scenarios

const new_app =
  "2000 | sound both, 111 opus 16-64, 0 pcmu 64 | picture both, 96 av1 200-900, 97 h264 300-1500"

fn with_relay(scenario: fn()) {
  scenarios.run(main, settings: ["--listen", "127.0.0.1:8090"], scenario)
}

// Sends text on the named connection, which stays open, and returns what arrives soon after.
fn send(caller: Str, text: Str) -> Text { write_bytes(caller, text, 200ms).bytes().utf8_lossy() }

fn receive(caller: Str) -> Text { send(caller, "") }

// Opens a call, and returns its code.
fn open(caller: Str) -> Text {
  reply = send(caller, "open {new_app}\n")
  reply.trim().strip_prefix("waiting ") else panic("the call wasn't opened: {reply}")
}

test "each call gets a long code of its own" {
  with_relay(() => {
    code = open("ann")
    expect code.size == 32
    expect open("bob") != code
  })
}

test "a caller is told what's wrong with an offer, and may try again" {
  with_relay(() => {
    expect send("ann", "open 100 | sound both\n") == "refused open no_formats\n"
    _ = open("ann")
  })
}

test "a line that isn't a command ends the connection" {
  with_relay(() => {
    reply = write_bytes("ann", "hello\nopen\n", 1s)
    expect reply.bytes() == "ended bad_command\n"
    expect reply.is_closed()
  })
}

test "a shutdown tells a waiting caller, and doesn't wait for them" {
  with_relay(() => {
    _ = open("ann")
    since = checkpoint()
    send_sigterm()
    expect since.exit_codes() == [0]
    expect receive("ann") == "ended shutdown\n"
  })
}
