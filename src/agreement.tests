fn agree(host: Str, guest: Str) -> Agreement {
  negotiate(1, Both { host: offer.parse(host), guest: offer.parse(guest) })
}

// Shows each stream's name, the host's and the guest's numbers, and the rate.
fn picked(host: Str, guest: Str) -> Text {
  agree(host, guest).streams
    .map(stream => "{stream.name} {stream.numbers.host}/{stream.numbers.guest} {stream.kbps}")
    .join(", ")
}

test "formats are matched by name and not by number" {
  expect picked("999 | a both, 1 new 10-50, 2 old 20-80", "999 | a both, 1 old 30-70") == "a 2/1 70"
}

test "both callers' rankings count, and the host's settles a tie" {
  host = "99 | a both, 1 x 5, 2 y 5, 3 z 5"
  expect picked(host, "99 | a both, 2 y 5, 3 z 5, 1 x 5") == "a 2/2 5"
  expect picked(host, "99 | a both, 2 y 5, 1 x 5") == "a 1/1 5"

  streams = "20 | a both, 1 x 10 | b both, 2 x 10 | c both, 3 x 10"
  expect picked(streams, "99 | b both, 2 x 10 | c both, 3 x 10 | a both, 1 x 10") == "b 2/2 10"
  expect picked(streams, "99 | b both, 2 x 10 | a both, 1 x 10") == "a 1/1 10"
}

test "parameters are narrowed to what both allow" {
  [stream] = agree("99 | a both, 1 x 5 p=1-9 q=4", "99 | a both, 1 x 5 r=2-3 p=9-20").streams
    else panic("not one stream")
  expect stream.parameters.map((name, range) => "{name}={range}") == ["p=9", "q=4", "r=2-3"]
}

test "a format whose ranges don't meet is passed over" {
  host = "99 | a both, 1 x 5 height=720-1080, 2 x 1-4, 3 x 5 height=360"
  expect picked(host, "99 | a both, 7 x 5-9 height=240-480") == "a 3/7 5"
}

test "a stream flows only from a caller who sends to one who receives" {
  sends = agree("99 | a both, 1 x 5", "99 | a send, 1 x 5").streams[0].sends
  expect sends == Both { host: false, guest: true }
  expect agree("99 | a send, 1 x 5", "99 | a send, 1 x 5") fails :nothing_in_common
}

test "the lower limit counts, and a two-way stream uses its rate twice" {
  expect picked("999 | a both, 1 x 1-500", "101 | a both, 1 x 1-500") == "a 1/1 50"
  expect picked("101 | a send, 1 x 1-500", "999 | a both, 1 x 1-500") == "a 1/1 101"
}

expect agree("99 | a both, 1 x 5", "99 | b both, 1 x 5") fails :nothing_in_common
expect agree("99 | a both, 1 x 5", "9 | a both, 1 x 5") fails :too_little_bandwidth

// What follows is a slow model. It lists every set of streams that both callers could handle and
// takes the best one that fits. Its values are few, so that two callers' often overlap.
type Small = Int where 1 <= it <= 4
type SmallLimit = Int where 0 <= it <= 20
type Codec = x | y
type Kind = sound | picture | screen
data Span { a: Small, b: Small }
data SampleFormat { codec: Codec, kbps: Span, size: Span? }
data SampleStream { direction: Direction, formats: [SampleFormat; 2] }
data Sample { limit: SmallLimit, kinds: [Kind; 4], streams: [SampleStream; 4] }

fn Span.has(self, n: Int) -> Bool { min(@a, @b) <= n <= max(@a, @b) }

fn Span.written(self) -> Text { "{min(@a, @b)}-{max(@a, @b)}" }

fn Sample.ranking(self) -> List<Kind> { Set.of(@kinds).keys() }

fn Sample.written(self) -> Text {
  var text = "{@limit}"
  for place, kind in @ranking() {
    text.add(" | {kind.name} {@streams[place].direction.name}")
    for rank, format in @streams[place].formats {
      text.add(", {place * 10 + rank} {format.codec.name} {format.kbps.written()}")
      if format.size is some(size) { text.add(" size={size.written()}") }
    }
  }

  text
}

// A set of streams. The one that keeps the more important streams is better, and after that the one
// whose more important streams have the better format and then the higher rate.
data Plan {
  is_dropped: List<Bool> = [],
  faults: List<(Int, Int, Int, Int)> = [],
  cost: Int = 0,
  shown: List<Text> = [],
}

fn with_stream(plan: Plan, host: Sample, h: Int, guest: Sample, g: Int) -> List<Plan> {
  var plans: List<Plan> = [Plan { ..plan, is_dropped: plan.is_dropped + [true] }]
  ways = match (host.streams[h].direction, guest.streams[g].direction) {
    (:send, :send) | (:receive, :receive) => return plans
    (:both, :both) => 2
    else => 1
  }

  for i, ours in host.streams[h].formats {
    for j, theirs in guest.streams[g].formats {
      has_size =
        [1, 2, 3, 4].any(n => (ours.size?.has(n) else true) and (theirs.size?.has(n) else true))
      for kbps in 1..=4 {
        if ours.codec == theirs.codec
            and has_size
            and ours.kbps.has(kbps)
            and theirs.kbps.has(kbps) {
          plans.push(Plan {
            is_dropped: plan.is_dropped + [false],
            faults: plan.faults + [(i + j, i, j, -kbps)],
            cost: plan.cost + kbps * ways,
            shown: plan.shown + ["{host.ranking()[h].name} {h * 10 + i}/{g * 10 + j} {kbps}"],
          })
        }
      }
    }
  }

  plans
}

fn picked_slowly(host: Sample, guest: Sample) -> Text {
  var order = List<(Int, Int, Int)>(), plans: List<Plan> = [Plan {}]
  for h, kind in host.ranking() {
    if guest.ranking().find(kind) is some(g) { order.push((h + g, h, g)) }
  }

  for (_, h, g) in order.sorted() {
    plans = plans.flat_map(plan => with_stream(plan, host, h, guest, g))
  }

  if plans.size == 1 { return "nothing_in_common" }
  plans.retain(plan => plan.cost <= host.limit and plan.cost <= guest.limit)
  best = plans.min_by(plan => (plan.is_dropped, plan.faults)) else panic("the empty plan fits")
  if best.shown.is_empty() { "too_little_bandwidth" } else { best.shown.join(", ") }
}

test "the agreement is the best of all the sets that would work" (host: Sample, guest: Sample) {
  outcome = picked(host.written(), guest.written()) catch Unworkable(why) { why.name }
  expect outcome == picked_slowly(host, guest)
}
