// A caller on a socket of their own, who reads only when a test says so. A scene's named
// connections read all that has arrived whenever they send, so they can't play a slow caller.
import net
import tasks

pub type Phone { socket: net.Conn, pub readonly state: State = :connected }

pub type State = connected | closed | reset

pub fn Phone.new() -> Phone {
  Phone { socket: net.connect("127.0.0.1", 8090) catch e { panic("{e}") } }
}

pub fn Phone.say(self, text: Str) { _ = Net.write(@socket, text) }

pub fn Phone.stop_sending(self) { Net.shutdown(@socket) }

pub fn Phone.reset_on_close(self) { Net.reset_on_close(@socket) }

// Returns up to `max_bytes` of what has arrived, without waiting.
pub fn Phone.read(edit self, max_bytes: Int) -> Text {
  var bytes = List<u8>()
  while @state is :connected and bytes.size < max_bytes {
    match Net.read_some(@socket, edit bytes, max_bytes - bytes.size) {
      :ok(0) => break
      :ok(_) => {}
      :closed => @state = :closed
      :broken => @state = :reset
    }
  }

  bytes.utf8_lossy()
}

// Reads at this many bytes a second until the connection ends.
pub fn Phone.read_to_end(edit self, pace: Int) -> Text {
  var text = ""
  while @state is :connected and tasks.sleep(1s) is :woke { text.add(@read(pace)) }

  text
}

// Plays an app with one blocking loop, which sends `message` and then reads up to `read_size` bytes
// at each tick. Returns what it has read once the connection ends.
pub fn Phone.talk_to_end(edit self, message: Str, read_size: Int, tick: Duration) -> Text {
  var text = ""
  while @state is :connected and tasks.sleep(tick) is :woke {
    sent = tasks.idle_write_timeout(1h, () => Net.write(@socket, message))
    if sent is :sent { text.add(@read(read_size)) } else { @state = :reset }
  }

  text
}

// What the simulated network holds for a caller before the relay's writes wait.
pub const socket_size = 64 << 10

// A network that holds `size` bytes on their way to a Phone, or `socket_size` if that's more.
pub type Network { size: Int, taken: Text = "", delivered: Size = 0, line_start: Size = 0 }

pub fn Network.new(size: Int) -> Network { Network { size } }

// Passes on up to `max_bytes` more, and returns the lines that they complete.
pub fn Network.deliver(edit self, edit phone: Phone, max_bytes: Int) -> Text {
  room = max(@size - socket_size, 0) - (@taken.size - @delivered)
  @taken.add(phone.read(room + max_bytes))

  from = replace(edit @delivered, min(@delivered + max_bytes, @taken.size))
  newline = @taken[from..@delivered].find_last('\n') else return ""
  start = replace(edit @line_start, from + newline + 1)
  @taken[start..@line_start]
}
