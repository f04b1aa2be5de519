import ./samples { Refused, Sample }
import ./wire

fn agree(host: Str, guest: Str) -> Agreement {
  negotiate(1, Both { host: offer.parse(host), guest: offer.parse(guest) })
}

// Shows each stream's name, the host's and the guest's numbers, and the rate.
fn picked(host: Str, guest: Str) -> Text {
  agree(host, guest).streams
    .map(stream => "{stream.name} {stream.numbers.host}/{stream.numbers.guest} {stream.kbps}")
    .join(", ")
}

test "formats are matched by name and not by number" {
  expect picked("999 | a both, 1 new 10-50, 2 old 20-80", "999 | a both, 1 old 30-70") == "a 2/1 70"
}

test "both callers' rankings count, and the host's settles a tie" {
  host = "99 | a both, 1 x 5, 2 y 5, 3 z 5"
  expect picked(host, "99 | a both, 2 y 5, 3 z 5, 1 x 5") == "a 2/2 5"
  expect picked(host, "99 | a both, 2 y 5, 1 x 5") == "a 1/1 5"

  streams = "20 | a both, 1 x 10 | b both, 2 x 10 | c both, 3 x 10"
  expect picked(streams, "99 | b both, 2 x 10 | c both, 3 x 10 | a both, 1 x 10") == "b 2/2 10"
  expect picked(streams, "99 | b both, 2 x 10 | a both, 1 x 10") == "a 1/1 10"
}

test "parameters are narrowed to what both allow" {
  [stream] = agree("99 | a both, 1 x 5 p=1-9 q=4", "99 | a both, 1 x 5 r=2-3 p=9-20").streams
    else panic("not one stream")
  expect stream.parameters.map((name, range) => "{name}={range}") == ["p=9", "q=4", "r=2-3"]
}

test "a format whose ranges don't meet is passed over" {
  host = "99 | a both, 1 x 5 height=720-1080, 2 x 1-4, 3 x 5 height=360"
  expect picked(host, "99 | a both, 7 x 5-9 height=240-480") == "a 3/7 5"
}

test "a stream flows only from a caller who sends to one who receives" {
  sends = agree("99 | a both, 1 x 5", "99 | a send, 1 x 5").streams[0].sends
  expect sends == Both { host: false, guest: true }
  expect agree("99 | a send, 1 x 5", "99 | a send, 1 x 5") fails :nothing_in_common
}

test "the lower limit counts, and a two-way stream uses its rate twice" {
  expect picked("999 | a both, 1 x 1-500", "101 | a both, 1 x 1-500") == "a 1/1 50"
  expect picked("101 | a send, 1 x 1-500", "999 | a both, 1 x 1-500") == "a 1/1 101"
}

expect agree("99 | a both, 1 x 5", "99 | b both, 1 x 5") fails :nothing_in_common
expect agree("99 | a both, 1 x 5", "9 | a both, 1 x 5") fails :too_little_bandwidth

test "each caller is told the best of all the sets that would work" (host: Sample, guest: Sample) {
  picks = samples.agree_slowly(host, guest) catch Refused { reason } {
    expect (picked(host.written(), guest.written()) catch Unworkable(why) { why.name }) == reason
    return
  }

  terms = agree(host.written(), guest.written())
  for reader in Side.all {
    streams = samples.told(picks, reader)
    expect wire.agreed(terms, reader) == "agreed 1{streams}\n"
    expect wire.proposed(terms, reader, reader) == "proposed 1 you{streams}\n"
    expect wire.proposed(terms, reader.other(), reader) == "proposed 1 peer{streams}\n"
  }
}
