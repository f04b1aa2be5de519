expect parse_dial("join abc 9 | a both") == :join("abc", "9 | a both")
expect parse_dial("join abc") is none
expect parse_dial("opened 9") is none
expect parse_dial("host abc 9 | a both") == :host("abc", "9 | a both")
expect parse_dial(each("host", "host ", "host abc", "hosts abc 9")) is none
expect parse_dial("host  9") == :host("", "9")
expect parse_dial("host abc ") == :host("abc", "")

expect is_code("0123456789abcdef".repeat(2))
expect not is_code("0".repeat(each(0, 31, 33)))
expect not is_code(each("/", ":", "`", "g", "A", "F", "é").pad_end(32, '0'))
expect not is_code("0".repeat(30) + each("0g", "é"))

expect next_command("pin") is none
expect next_command("ping\r\nbye\n") == (:ping, 6)
expect next_command("accept two\n") fails :bad_command
expect next_command("accept two you\n") fails :bad_command
expect next_command("accept 2\n") == (:accept(2, none), 9)
expect next_command("accept 2 you\r\n") == (:accept(2, :you), 14)
expect next_command("accept 2 peer\n") == (:accept(2, :peer), 14)
expect next_command("reject -1\n") fails :bad_command
expect next_command("got 12\r\n") == (:got(12), 8)

expect next_command(
  each("got\n", "got -1\n", "got +1\n", "got 1.0\n", "got 1 2\n")
) fails :bad_command

expect next_command("ping twice\n") fails :bad_command
expect next_command([255, '\n']) fails :bad_command
expect next_command("ping".pad_end(max_line_size) + "\n") == (:ping, max_line_size + 1)
expect next_command("ping".pad_end(max_line_size + 1)) fails :too_long

expect next_command("frame 1 256 0\n\n") fails :bad_command
expect next_command("frame 1 2 -1\n\n") fails :bad_command
expect next_command("frame 1 2 1\nab\n") fails :bad_command
expect next_command("frame 1 2 65536\n") is none
expect next_command("frame 1 2 65537\n") fails :too_long

test "a frame reads back as it was written, and only once it's whole" (
  id: u32,
  number: u8,
  payload: List<u8>,
  rest: List<u8>,
) {
  label = Label { agreement: id, number }
  bytes = frame(label, payload)
  expect next_command(bytes + rest) == (:frame(label, payload), bytes.size)
  for size in 0..bytes.size { expect next_command(bytes[..size]) is none }
}
