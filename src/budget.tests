fn need_of(ways: Ways, rates: [(Amount, Amount)]) -> Need {
  Need { ways, rates: rates.map(((low, high)) => Range { low, high }) }
}

// Shares the limit among two-way sound, a screen with a cheaper second format, and a picture.
// Returns each one's choice of format and its rate.
fn shared(limit: Amount) -> Text {
  needs = [need_of(2, [(16, 64)]), need_of(1, [(500, 900), (100, 200)]), need_of(1, [(50, 300)])]
  share(needs, limit)
    .map(grant => if grant is some(given) { "{given.choice}:{given.kbps}" } else { "dropped" })
    .join(" ")
}

test "as the limit falls, the least important stream is turned down first" {
  expect shared(1328) == "0:64 0:900 0:300"
  expect shared(1327) == "0:64 0:900 0:299"
  expect shared(1078) == "0:64 0:900 0:50"
  expect shared(1077) == "0:64 0:899 0:50"
  expect shared(678) == "0:64 0:500 0:50"
  expect shared(277) == "0:63 1:101 0:50"
  expect shared(182) == "0:16 1:100 0:50"
}

test "what a cheaper format leaves over goes to the next stream" {
  expect shared(677) == "0:64 1:200 0:300"
}

test "the least important stream is dropped first" {
  expect shared(181) == "0:40 1:101 dropped"
  expect shared(32) == "0:16 dropped dropped"
  expect shared(31) == "dropped dropped dropped"
  expect shared(0) == "dropped dropped dropped"
}

test "a stream that can't fit doesn't shut out a cheaper one below it" {
  expect shared(131) == "0:40 dropped 0:51"
}

expect share([], 100).is_empty()
