// A caller on a socket of their own, who reads only when a test says so. Finding that the
// connection was reset fails the test, unless a method says otherwise.
import net
import tasks
import server/scenarios { wait }

pub type Phone { socket: net.Conn }

pub fn Phone.new() -> Phone {
  Phone { socket: net.connect("127.0.0.1", 8090) catch e { panic("{e}") } }
}

pub fn Phone.say(self, bytes: [u8]) { _ = Net.write(@socket, bytes) }

pub fn Phone.stop_sending(self) { Net.shutdown(@socket) }

pub fn Phone.close(self) { Net.close(@socket) }

pub fn Phone.reset(self) {
  Net.reset_on_close(@socket)
  @close()
}

type State = connected | closed | reset

// Adds up to `max_bytes` of what has arrived to `bytes`, without waiting.
fn Phone.read_into(self, edit bytes: List<u8>, max_bytes: Int) -> State {
  end = bytes.size + max_bytes
  while bytes.size < end {
    match Net.read_some(@socket, edit bytes, end - bytes.size) {
      :ok(0) => break
      :ok(_) => {}
      :closed => return :closed
      :broken => return :reset
    }
  }

  :connected
}

const everything = 1 << 20

// Returns up to `max_bytes` of what has arrived, without waiting.
pub fn Phone.read_bytes(self, max_bytes: Int = everything) -> List<u8> {
  var bytes = List<u8>()
  expect @read_into(edit bytes, max_bytes) != :reset
  bytes
}

pub fn Phone.read(self, max_bytes: Int = everything) -> Text { @read_bytes(max_bytes).utf8_lossy() }

// Long enough for any reply, since the relay's work takes no simulated time.
const moment = 10ms

// The same in a simulation, which resumes tasks a little late.
pub const time_to_settle = 300ms

// Returns all that has arrived once this much time has passed.
pub fn Phone.hear(self, time: Duration = moment) -> Text {
  wait(time)
  @read()
}

// Returns all that arrives until the relay has gone quiet.
pub fn Phone.hear_backlog(self) -> Text {
  more = @hear()
  if more.is_empty() { more } else { more + @hear_backlog() }
}

// Sends the bytes, and returns what arrives soon after.
pub fn Phone.ask(self, bytes: [u8]) -> Text {
  @say(bytes)
  @hear()
}

// Like `ask`, but expects the relay to close the connection.
pub fn Phone.last_words(self, bytes: [u8] = []) -> Text {
  if not bytes.is_empty() { @say(bytes) }
  wait(moment)
  var heard = List<u8>()
  expect @read_into(edit heard, everything) == :closed
  heard.utf8_lossy()
}

// Lets time pass, in which each caller pings at each interval and is answered until their call
// ends. Returns all else that they hear.
pub fn keep_pinging(callers: [read Phone], time: Duration, interval: Duration = 20s) -> Text {
  end = Clock.monotonic() + time
  var heard = ""
  while Clock.monotonic() < end {
    for caller in callers { caller.say("ping\n") }
    wait(min(end - Clock.monotonic(), interval))
    for caller in callers {
      news = caller.read()
      heard.add(news.replace("pong\n", ""))
      expect news.count("pong\n") == 1 or heard.contains("ended ")
    }
  }

  heard
}

// Has the callers send their texts at the same time, in many orders. Returns what each hears.
pub fn ask_at_once(callers: [read Phone], texts: [Text]) -> List<Text> {
  simulate(only: [], () => {
    tasks.each_index(callers.size, i => callers[i].say(texts[i]))
    wait(time_to_settle)
    callers.map(caller => caller.read())
  })
}

// Plays an app with one blocking loop, which sends `message` and then reads up to `read_size` bytes
// at each tick. Returns what it has read once the relay has closed the connection cleanly.
pub fn Phone.talk_to_end(
  self,
  message: Str,
  read_size: Int,
  tick: Duration,
  ticks_per_message: Int = 1,
) -> Text {
  var bytes = List<u8>(), state = State.connected, ticks = 0
  while state is :connected {
    wait(tick)
    ticks += 1
    if message != "" and ticks % ticks_per_message == 0 { expect @send_patiently(message) }
    state = @read_into(edit bytes, read_size)
  }

  expect state == :closed
  bytes.utf8_lossy()
}

// Reads at this many bytes a second, and sends nothing, until the connection is closed cleanly.
pub fn Phone.read_to_end(self, pace: Int) -> Text { @talk_to_end("", pace, 1s) }

// Sends `message` at each tick and reads nothing, until the connection is reset.
pub fn Phone.talk_until_cut_off(self, message: Str, tick: Duration) {
  while tasks.sleep(tick) is :woke and @send_patiently(message) {}
}

// Returns whether the message was sent. This outlasts each of the relay's limits.
fn Phone.send_patiently(self, message: Str) -> Bool {
  tasks.idle_write_timeout(1h, () => Net.write(@socket, message)) is :sent
}

// How fast a slow caller reads, and how long they may stall.
pub type BytesPerSecond = Int where 4000 <= it <= 64_000
pub type UnderTwoMinutes = Int where 0 <= it < 120

// What the simulated network holds for a caller before the relay's writes wait.
pub const socket_size = 64 << 10

// A network that holds `size` bytes on their way to a Phone, or `socket_size` if that's more.
pub type Network { size: Int, taken: Text = "", delivered: Size = 0, line_start: Size = 0 }

pub fn Network.new(size: Int) -> Network { Network { size } }

// Passes on up to `max_bytes` more, and returns the lines that they complete.
pub fn Network.deliver(edit self, phone: Phone, max_bytes: Int) -> Text {
  room = max(@size - socket_size, 0) - (@taken.size - @delivered)
  @taken.add(phone.read(room + max_bytes))

  from = replace(edit @delivered, min(@delivered + max_bytes, @taken.size))
  newline = @taken[from..@delivered].find_last('\n') else return ""
  start = replace(edit @line_start, from + newline + 1)
  @taken[start..@line_start]
}
