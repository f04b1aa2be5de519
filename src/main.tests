// How the relay starts, and what it does when it's full. The other scenes are in scenes/.
import server/scenarios { run_command, wait }
import ./scenes/phone { Phone }
import ./scenes/setup { fixed_rate, new_app, two_releases, with_call }

with scenarios

test "without an address to listen on, the relay exits with 2 and names the option" {
  scenarios.run(main, autostart: false, () => {
    result = run_command(each("", "--listen nonsense"))
    expect result.exit_code == 2 and result.stderr.contains("--listen") and result.stdout == ""
  })
}

test "a second relay at the same address exits with 1, and the first one's call goes on" {
  with_call(fixed_rate, (ann, bob) => {
    result = run_command("--listen 127.0.0.1:8090")
    expect result.exit_code == 1 and result.stdout == ""
    fixed_rate.expect_frames_cross(ann, bob)
  })
}

// The real relay has as many slots as fit in the machine.
fn main_with_two_slots() -> u8 {
  options = cli.read<Options>("relay") catch e { panic("{e}") }
  serve(options.listen, listener.Options { ..talk.options, max_connections: 2 })
  0
}

test "a full relay turns newcomers away, and keeps its call, however quiet" {
  scenarios.run(main_with_two_slots, settings: ["--listen", "127.0.0.1:8090"], () => {
    (ann, bob) = two_releases.connect()
    wait(each(0s, 50s))
    cat = Phone()
    expect cat.last_words("open {new_app}\n") == "ended full\n"
    two_releases.expect_frames_cross(ann, bob)

    ann.close()
    expect bob.last_words() == "ended peer_left\n"
    _ = two_releases.connect()
  })
}
