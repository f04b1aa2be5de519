// Small offers, and a slow model of what two of them come to. It lists every set of streams that
// both callers could handle, takes the best one that fits, and writes it out for each caller.
import ./agreement { Both, Side }
import ./offer { Direction }

// The values are few, so that two callers' often overlap.
pub type Small = Int where 1 <= it <= 4
pub type SmallLimit = Int where 0 <= it <= 20
pub type Codec = x | y
pub type Kind = sound | picture | screen
pub data Span { a: Small, b: Small }

// It has a range or none for each of `parameter_names`, and may write them backwards.
pub data SampleFormat {
  codec: Codec,
  kbps: Span,
  parameters: [Span?; 3] = [none; 3],
  is_backwards: Bool = false,
}

pub data SampleStream { direction: Direction, format_count: Small, formats: [SampleFormat; 4] }

pub data Sample {
  limit: SmallLimit,
  kinds: [Kind; 4],
  streams: [SampleStream; 4],
  first_number: u8,
}

const parameter_names: List<Text> = ["size", "fps", "depth"]

fn Span.has(self, n: Int) -> Bool { min(@a, @b) <= n <= max(@a, @b) }

fn Span.written(self) -> Text { "{min(@a, @b)}-{max(@a, @b)}" }

// The positions of the parameters that it names, in the order that it writes them.
fn SampleFormat.named(self) -> List<Int> {
  order = if @is_backwards { [2, 1, 0] } else { [0, 1, 2] }
  order.filter(at => @parameters[at] is not none)
}

fn SampleStream.listed(self) -> [SampleFormat] { @formats[..@format_count] }

fn Sample.ranking(self) -> List<Kind> { Set.of(@kinds).keys() }

// The numbers jump about, so that their order says nothing of the caller's ranking.
pub fn Sample.number(self, place: Int, rank: Int) -> u8 {
  u8.wrap(@first_number + (place * 4 + rank) * 101)
}

pub fn Sample.written(self) -> Text {
  var text = "{@limit}"
  for place, kind in @ranking() {
    text.add(" | {kind.name} {@streams[place].direction.name}")
    for rank, format in @streams[place].listed() {
      text.add(", {@number(place, rank)} {format.codec.name} {format.kbps.written()}")
      for at in format.named() {
        if format.parameters[at] is some(span) {
          text.add(" {parameter_names[at]}={span.written()}")
        }
      }
    }
  }

  text
}

// Writes out the values that both allow, or returns none if a parameter has no such value.
fn parameters_for(host: SampleFormat, guest: SampleFormat) -> Text? {
  var text = ""
  for at in Set.of(host.named() + guest.named()) {
    values = [1, 2, 3, 4].filter(
      n => (host.parameters[at]?.has(n) else true) and (guest.parameters[at]?.has(n) else true)
    )
    text.add(" {parameter_names[at]}={try values.first()}")
    if values.size > 1 { text.add("-{try values.last()}") }
  }

  text
}

// One way to carry a stream. Of two, the one with the lower `faults` is better.
pub data Pick {
  faults: (Int, Int, Int, Int),
  cost: Int,
  directions: Both<Direction>,
  numbers: Both<u8>,
  kind: Kind,
  details: Text,  // the format, the rate and the parameters
}

// What a caller is told of a stream, given what they and their peer offered.
table direction_told(own: Direction, peer: Direction) -> Direction? {
  :both             | :both             => :both
  :send or :both    | :receive or :both => :send
  :receive or :both | :send or :both    => :receive
  _                 | _                 => none
}

// Lists every way to carry the stream that the host has in place `h` and the guest in place `g`.
fn picks_for(host: Sample, h: Int, guest: Sample, g: Int) -> List<Pick> {
  directions = Both {
    host: direction_told(host.streams[h].direction, guest.streams[g].direction) else return [],
    guest: direction_told(guest.streams[g].direction, host.streams[h].direction) else return [],
  }

  var picks = List<Pick>()
  for i, ours in host.streams[h].listed() {
    for j, theirs in guest.streams[g].listed() {
      if ours.codec != theirs.codec { continue }
      parameters = parameters_for(ours, theirs) else continue
      for kbps in [1, 2, 3, 4].filter(n => ours.kbps.has(n) and theirs.kbps.has(n)) {
        picks.push(Pick {
          faults: (i + j, i, j, -kbps),
          cost: if directions.host is :both { 2 * kbps } else { kbps },
          directions,
          numbers: Both { host: host.number(h, i), guest: guest.number(g, j) },
          kind: host.ranking()[h],
          details: "{ours.codec.name} {kbps}{parameters}",
        })
      }
    }
  }

  picks
}

// A set of streams, with the position of each one's pick, or none if it's dropped. The set that
// keeps the more important streams is better, and after that the one with their better picks.
data Plan { choices: List<Int?> = [], cost: Int = 0 }

pub data Refused { reason: Text }

pub fn agree_slowly(host: Sample, guest: Sample) -> List<Pick> fails Refused {
  var order = List<(Int, Int, Int)>(), plans: List<Plan> = [Plan {}]
  for h, kind in host.ranking() {
    if guest.ranking().find(kind) is some(g) { order.push((h + g, h, g)) }
  }

  streams =
    order.sorted().map(((_, h, g)) => picks_for(host, h, guest, g).sorted_by(pick => pick.faults))
  for picks in streams { plans = plans.flat_map(plan => plan.with_stream(picks)) }

  if plans.size == 1 { fail Refused { reason: "nothing_in_common" } }
  plans.retain(plan => plan.cost <= host.limit and plan.cost <= guest.limit)
  if plans.size == 1 { fail Refused { reason: "too_little_bandwidth" } }
  best = plans.min_by(
    plan => (plan.choices.map(at => at is none), plan.choices.map(at => at else 0))
  ) else panic("the empty plan fits")

  var agreed = List<Pick>()
  for i, choice in best.choices {
    if choice is some(at) { agreed.push(streams[i][at]) }
  }

  agreed
}

fn Plan.with_stream(self, picks: [Pick]) -> List<Plan> {
  var plans: List<Plan> = [Plan { choices: @choices + [none], cost: @cost }]
  for at, pick in picks {
    plans.push(Plan { choices: @choices + [some(at)], cost: @cost + pick.cost })
  }

  plans
}

// The streams in an `agreed` or a `proposed` line.
pub fn told(picks: [Pick], reader: Side) -> Text {
  picks
    .map(
      pick => " | {pick.kind.name} {pick.directions.of(reader).name}, "
        + "{pick.numbers.of(reader)} {pick.details}"
    )
    .join("")
}

// Two-way sound and a picture, in one format each. Any two of these can agree. Swapping the streams
// swaps their numbers too, and a narrow limit has room for only one of them.
pub data Simple { picture: Direction = :both, is_swapped: Bool = false, is_narrow: Bool = false }

pub fn Simple.sample(self) -> Sample {
  size = Span { a: 2, b: if @is_swapped { 4 } else { 1 } }
  format = SampleFormat { codec: :x, kbps: Span { a: 1, b: 4 }, parameters: [size, none, none] }
  sound = SampleStream { direction: :both, format_count: 1, formats: [format; 4] }
  kinds: [Kind; 4] = if @is_swapped {
    [:picture, :sound, :sound, :sound]
  } else {
    [:sound, :picture, :sound, :sound]
  }

  var streams = [sound; 4]
  streams[if @is_swapped { 0 } else { 1 }].direction = @picture
  Sample { limit: if @is_narrow { 2 } else { 11 }, kinds, streams, first_number: 0 }
}

// Two-way streams in the order of `kinds`, with room for `room` of them.
pub data Ranked { kinds: [Kind; 4] = [:sound, :picture, :screen, :screen], room: Small = 3 }

pub fn Ranked.sample(self) -> Sample {
  sound = Simple {}.sample().streams[0]
  Sample { limit: 2 * @room, kinds: @kinds, streams: [sound; 4], first_number: 0 }
}
