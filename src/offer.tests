test "an offer keeps its caller's order, numbers and ranges" {
  offer = parse(
    "900|sound both, 111 opus 16-64 rate=8000-48000 stereo=1,0 pcmu 64 | screen send, 7 av1 9"
  )
  expect offer.limit_kbps == 900
  expect offer.streams.keys() == ["sound", "screen"]
  expect offer.streams.values() == [:both, :send]
  expect offer.formats.keys() == [111, 0, 7]
  expect offer.formats.get(7)?.stream == "screen"
  expect offer.formats.get(111) == Format {
    stream: "sound",
    name: "opus",
    kbps: Range { low: 16, high: 64 },
    parameters: Map.of_pairs([
      ("rate", Range { low: 8000, high: 48000 }),
      ("stereo", Range { low: 1, high: 1 }),
    ]),
  }
}

expect parse("") fails :bad_limit
expect parse("-1 | a both, 1 x 5") fails :bad_limit
expect parse("1000000001 | a both, 1 x 5") fails :bad_limit
expect parse("99999999999999999999999 | a both, 1 x 5") fails :bad_limit
expect parse("9") fails :no_streams
expect parse("9 |") fails :bad_stream
expect parse("9 | a sideways, 1 x 5") fails :bad_stream
expect parse("9 | A both, 1 x 5") fails :bad_stream
expect parse("9 | a both") fails :no_formats
expect parse("9 | a both, 1 x") fails :bad_format
expect parse("9 | a both, 256 x 5") fails :bad_format
expect parse("9 | a both, 1 x 6-5") fails :bad_format
expect parse("9 | a both, 1 x 0-5") fails :bad_format
expect parse("9 | a both, 1 x\x1b 5") fails :bad_format
expect parse("9 | a both, 1 x 5 p") fails :bad_parameter
expect parse("9 | a both, 1 x 5 =1") fails :bad_parameter
expect parse("9 | a both, 1 x 5 p=1-") fails :bad_parameter
expect parse("9 | a both, 1 x 5 p=1 p=2") fails :repeated_parameter
expect parse("9 | a both, 1 x 5 | a send, 2 y 5") fails :repeated_stream
expect parse("9 | a both, 1 x 5 | b both, 1 y 5") fails :repeated_number

fn offer_of_size(streams: Size, formats: Size, parameters: Size) -> Text {
  var text = "9"
  for stream in 0..streams {
    text.add(" | s{stream} both")
    for format in 0..formats {
      text.add(", {stream * formats + format} x 5")
      for parameter in 0..parameters { text.add(" p{parameter}=1") }
    }
  }

  text
}

expect parse(offer_of_size(8, 16, 8)).formats.size == 128
expect parse(offer_of_size(9, 1, 0)) fails :too_many_streams
expect parse(offer_of_size(1, 17, 0)) fails :too_many_formats
expect parse(offer_of_size(1, 1, 9)) fails :too_many_parameters
expect parse("9 | {"a".repeat(32)} both, 1 x 5").streams.size == 1
expect parse("9 | {"a".repeat(33)} both, 1 x 5") fails :bad_stream

test "a damaged offer is refused, or else each of its formats has a stream" (at: u8, junk: Text) {
  text = "900 | sound both, 111 opus 16-64 rate=8000-48000, 0 pcmu 64 | screen send, 7 av1 9"
  cut = Int(at) % text.size
  offer = parse(text[..cut] + junk + text[cut + 1..]) catch _ { return }
  expect offer.formats.all((_, format) => offer.streams.has(format.stream))
}
