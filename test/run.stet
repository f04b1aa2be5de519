// Tries the built relay over real sockets. Its path is in PROGRAM, and a free port is in PORT.
import exec
import net
import settings

fn main() {
  program = Env.get("PROGRAM") else panic("PROGRAM isn't set")
  port = settings.port("PORT") else panic("PORT isn't set")
  command = exec.any_program(program, ["--listen", "127.0.0.1:{port}"])
  :started(relay) = exec.start(command, exec.Start { output: :pipe, error: :inherit })
    else panic("the relay didn't start")
  if Exec.stream(relay, :output)?.next() is none { panic("the relay didn't start") }

  caller = net.connect("127.0.0.1", port)
  caller.add("open 100 | sound both, 0 pcmu 64\n".bytes)
  if not (caller.next() else []).starts_with("waiting ") { panic("the call wasn't opened") }

  if exec.stop(relay, :term, 10s) is not :exited(0) { panic("the relay didn't stop cleanly") }
}
