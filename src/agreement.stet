// The streams that two callers can both handle, and how they're picked.
import ./budget { Grant, Need, Ways }
import ./offer { Amount, Direction, Format, Offer, Range }

part proofs/agreement

// The host opened the call, and the guest joined it.
pub type Side = host | guest

pub fn Side.other(self) -> Side {
  claim result != self

  if self is :host { :guest } else { :host }
}

// One value for each caller.
pub data Both<T> { host: T, guest: T }

pub fn Both.of(self, side: Side) -> edit T {
  if side is :host { @host } else { @guest }
}

pub data Stream {
  name: Text,
  format: Text,
  numbers: Both<u8>,  // what each caller calls the format
  sends: Both<Bool>,
  rates: Range,  // all that both callers allow
  kbps: Amount,  // the agreed rate, for one direction
  parameters: Map<Text, Range>,
} where rates.low <= kbps <= rates.high

pub type Agreement {
  pub readonly id: Int,
  pub readonly offers: Both<Offer>,
  pub readonly streams: List<Stream>,  // most important first
}
  claim @streams.size > 0
  claim every stream in @streams { both_handle(@offers, stream) }
  claim every stream in @streams { is_widest(@offers, stream) }
  claim is_ranked(@offers, @streams)
  claim @streams.sum(stream => bandwidth(stream)) <= @offers.host.limit_kbps
  claim @streams.sum(stream => bandwidth(stream)) <= @offers.guest.limit_kbps
  // No other set of streams that would work is better for a more important stream.
  claim every rival: List<Stream> {
    if would_work(@offers, rival) {
      not keeps_more(@offers, rival, @streams) and not serves_better(@offers, rival, @streams)
    }
  }

spec fn bandwidth(stream: Stream) -> Int {
  (if stream.sends.host { stream.kbps } else { 0 })
    + (if stream.sends.guest { stream.kbps } else { 0 })
}

spec fn total(streams: [Stream]) -> Int { streams.sum(stream => bandwidth(stream)) }

pub spec fn both_handle(offers: Both<Offer>, stream: Stream) -> Bool {
  (stream.sends.host or stream.sends.guest)
    and handles(offers.host, :host, stream)
    and handles(offers.guest, :guest, stream)
}

// Whether all of the stream lies within what the caller on this side declared.
spec fn handles(offer: Offer, side: Side, stream: Stream) -> Bool {
  direction = offer.streams.get(stream.name) else return false
  format = offer.formats.get(stream.numbers.of(side)) else return false
  format.stream == stream.name
    and format.name == stream.format
    and not (stream.sends.of(side) and direction is :receive)
    and not (stream.sends.of(side.other()) and direction is :send)
    and is_inside(stream.rates, format.kbps)
    and narrows(stream.parameters, format.parameters)
}

spec fn is_inside(inner: Range, outer: Range) -> Bool {
  outer.low <= inner.low and inner.high <= outer.high
}

spec fn narrows(agreed: Map<Text, Range>, declared: Map<Text, Range>) -> Bool {
  every name, range in declared { agreed.get(name) is some(inner) and is_inside(inner, range) }
}

// Whether the stream has every direction, rate and parameter value that both callers allow.
spec fn is_widest(offers: Both<Offer>, stream: Stream) -> Bool {
  host = offers.host.formats.get(stream.numbers.host) else return false
  guest = offers.guest.formats.get(stream.numbers.guest) else return false
  flows_fully(offers, stream)
    and is_common(stream.rates, host.kbps, guest.kbps)
    and has_common_parameters(stream.parameters, host.parameters, guest.parameters)
}

spec fn flows_fully(offers: Both<Offer>, stream: Stream) -> Bool {
  (stream.sends.host and stream.sends.guest)
    == (offers.host.streams.get(stream.name) is some(:both)
      and offers.guest.streams.get(stream.name) is some(:both))
}

spec fn has_common_parameters(
  agreed: Map<Text, Range>,
  host: Map<Text, Range>,
  guest: Map<Text, Range>,
) -> Bool {
  every name: Text { is_common(agreed.get(name), host.get(name), guest.get(name)) }
}

spec fn is_common(agreed: Range?, host: Range?, guest: Range?) -> Bool {
  a = host else return agreed == guest
  b = guest else return agreed == host
  agreed is some(range) and range.low == max(a.low, b.low) and range.high == min(a.high, b.high)
}

// Where the host and the guest listed a stream.
spec fn stream_places(offers: Both<Offer>, name: Text) -> (Int, Int) {
  (offers.host.stream_place(name), offers.guest.stream_place(name))
}

spec fn format_places(offers: Both<Offer>, stream: Stream) -> (Int, Int) {
  (
    offers.host.format_place(stream.name, stream.numbers.host),
    offers.guest.format_place(stream.name, stream.numbers.guest),
  )
}

// The lower sum of places ranks higher, and the host's place settles a tie.
spec fn ranks_higher(a: (Int, Int), b: (Int, Int)) -> Bool { (a.0 + a.1, a.0) < (b.0 + b.1, b.0) }

spec fn matters_more(offers: Both<Offer>, a: Text, b: Text) -> Bool {
  ranks_higher(stream_places(offers, a), stream_places(offers, b))
}

spec fn has_better_format(offers: Both<Offer>, a: Stream, b: Stream) -> Bool {
  ranks_higher(format_places(offers, a), format_places(offers, b))
}

spec fn is_ranked(offers: Both<Offer>, streams: [Stream]) -> Bool {
  every j in 0..streams.size {
    every i in 0..j { matters_more(offers, streams[i].name, streams[j].name) }
  }
}

// A stream that the callers could have, bandwidth allowing.
spec fn is_possible(offers: Both<Offer>, stream: Stream) -> Bool {
  both_handle(offers, stream) and flows_fully(offers, stream)
}

spec fn fits(offers: Both<Offer>, kbps: Int) -> Bool {
  kbps <= offers.host.limit_kbps and kbps <= offers.guest.limit_kbps
}

pub spec fn can_agree(offers: Both<Offer>) -> Bool {
  any stream: Stream {
    is_possible(offers, stream) and fits(offers, bandwidth(stream))
  }
}

spec fn would_work(offers: Both<Offer>, streams: [Stream]) -> Bool {
  is_ranked(offers, streams)
    and fits(offers, total(streams))
    and every stream in streams { is_possible(offers, stream) }
}

// Whether the most important stream that only one of two ranked sets has is in `rival`.
spec fn keeps_more(offers: Both<Offer>, rival: [Stream], agreed: [Stream]) -> Bool {
  any at in 0..min(rival.size, agreed.size + 1) {
    (at == agreed.size or matters_more(offers, rival[at].name, agreed[at].name))
      and every i in 0..at { rival[i].name == agreed[i].name }
  }
}

// Whether two ranked sets have the same streams, and where they first differ, `rival` has a better
// format or else a higher rate.
spec fn serves_better(offers: Both<Offer>, rival: [Stream], agreed: [Stream]) -> Bool {
  rival.size == agreed.size
    and (every i in 0..agreed.size { rival[i].name == agreed[i].name })
    and any at in 0..agreed.size {
      is_better(offers, rival[at], agreed[at]) and every i in 0..at {
        rival[i].numbers == agreed[i].numbers and rival[i].kbps == agreed[i].kbps
      }
    }
}

spec fn is_better(offers: Both<Offer>, a: Stream, b: Stream) -> Bool {
  if a.numbers == b.numbers { a.kbps > b.kbps } else { has_better_format(offers, a, b) }
}

// Returns the stream in which `sender` may send the format that they call `number`.
pub fn Agreement.stream_sent_as(self, sender: Side, number: u8) -> read Stream? {
  claim (result is not none) == any stream in @streams { is_sent_as(stream, sender, number) }
  claim if result is some(found) {
    any stream in @streams {
      is_sent_as(stream, sender, number) and identical(stream, found)
    }
  }

  // A frame is never taken for another format, going only by what the callers declared.
  claim if result is some(found) {
    means_the_same(@offers, sender, number, found.numbers.of(sender.other()))
  }

  @streams.first_where(each => each.sends.of(sender) and each.numbers.of(sender) == number)
}

spec fn is_sent_as(stream: Stream, sender: Side, number: u8) -> Bool {
  stream.sends.of(sender) and stream.numbers.of(sender) == number
}

// Whether the two callers' numbers stand for the same format, in a stream that the receiver takes.
pub spec fn means_the_same(offers: Both<Offer>, sender: Side, sent: u8, received: u8) -> Bool {
  ours = offers.of(sender).formats.get(sent) else return false
  theirs = offers.of(sender.other()).formats.get(received) else return false
  ours.name == theirs.name
    and ours.stream == theirs.stream
    and offers.of(sender.other()).streams.get(theirs.stream) is some(:receive | :both)
}

pub type Unworkable = nothing_in_common | too_little_bandwidth

pub fn negotiate(id: Int, take offers: Both<Offer>) -> Agreement fails Unworkable {
  claim if succeeds { result.id == id and identical(result.offers, old offers) }
  claim succeeds == can_agree(old offers)
  claim (fails :nothing_in_common) == every stream: Stream { not is_possible(old offers, stream) }

  menus = shared_streams(offers)
  if menus.is_empty() { fail :nothing_in_common }
  prove is_possible(offers, menus[0].choices[0])

  limit = min(offers.host.limit_kbps, offers.guest.limit_kbps)
  grants = budget.share(menus.map(menu => menu.need()), limit)
  var streams = List<Stream>()
  for i, menu in menus {
    invariant every stream in streams { both_handle(offers, stream) and is_widest(offers, stream) }
    invariant is_ranked(offers, streams)
    invariant is_built(streams, menus, grants, i)
    invariant if streams.is_empty() {
      every j in 0..i { grants[j] is none }
    }

    invariant every stream in streams {
      every later in i..menus.size { matters_more(offers, stream.name, menus[later].name()) }
    }

    invariant streams.sum(stream => bandwidth(stream))
      == grants[..i].sum(grant => budget.spent(grant))

    if grants[i] is some(grant) {
      streams.push(Stream { ..menu.choices[grant.choice], kbps: grant.kbps })
    }
  }

  prove every stream: Stream {
    if is_possible(offers, stream) and streams.is_empty() { bandwidth(stream) > limit }
  } by {
    if menus.find_where(menu => menu.name() == stream.name) is some(i) {
      floor_is_least(offers, menus[i], stream)
      prove grants[i] is none
    }
  }

  if streams.is_empty() { fail :too_little_bandwidth }
  prove is_possible(offers, streams[0]) and fits(offers, bandwidth(streams[0]))
  spec reserved = budget.reserve(menus.map(menu => menu.need()), limit)
  proof is_unbeaten(Outcome { offers, menus, reserved, grants, streams })
  Agreement { id, offers, streams }
}

// The ways to carry one stream, best first.
data Menu { sends: Both<Bool>, choices: List<Stream> } where choices.size > 0

spec fn Menu.name(self) -> Text { @choices[0].name }

fn Menu.need(self) -> Need {
  ways: Ways = if @sends.host and @sends.guest { 2 } else { 1 }
  Need { ways, rates: @choices.map(choice => choice.rates) }
}

spec fn is_sound(menu: Menu, offers: Both<Offer>) -> Bool {
  (every choice in menu.choices { is_choice(offers, choice, menu.name(), menu.sends) })
    and every j in 0..menu.choices.size {
      every i in 0..j { has_better_format(offers, menu.choices[i], menu.choices[j]) }
    }
    and every stream: Stream {
      if is_possible(offers, stream) and stream.name == menu.name() {
        any choice in menu.choices { choice.numbers == stream.numbers }
      }
    }
}

spec fn is_choice(offers: Both<Offer>, stream: Stream, name: Text, sends: Both<Bool>) -> Bool {
  stream.name == name
    and stream.sends == sends
    and both_handle(offers, stream)
    and is_widest(offers, stream)
}

// Streams and formats are both ranked by the sum of their places in the two callers' lists. They're
// gathered in the host's order and the sort is stable, so the host's order settles a tie.
data Ranked<T> { places: Int, item: T }

// Returns a menu for each stream that the callers could have, most important first.
fn shared_streams(offers: Both<Offer>) -> List<Menu> {
  claim every menu in result { is_sound(menu, offers) }
  claim every j in 0..result.size {
    every i in 0..j { matters_more(offers, result[i].name(), result[j].name()) }
  }

  claim every stream: Stream {
    if is_possible(offers, stream) {
      any menu in result { menu.name() == stream.name }
    }
  }

  var ranked = List<Ranked<Menu>>()
  for host_place, name in offers.host.streams.keys() {
    invariant every each in ranked { is_sound(each.item, offers) }
    invariant are_menus_gathered(offers, ranked, host_place)
    invariant has_all_menus(offers, ranked, host_place)

    guest_place = offers.guest.streams.keys().find(name) else continue
    menu = menu_for(offers, name) else continue
    ranked.push(Ranked { places: host_place + guest_place, item: menu })
  }

  ranked.sorted_by(each => each.places).map(each => each.item)
}

fn menu_for(offers: Both<Offer>, name: Text) -> Menu? {
  claim if result is some(menu) { menu.name() == name and is_sound(menu, offers) }
  claim every stream: Stream {
    if is_possible(offers, stream) and stream.name == name { result is not none }
  }

  host = try offers.host.streams.get(name)
  guest = try offers.guest.streams.get(name)
  sends = Both { host: can_flow(host, guest), guest: can_flow(guest, host) }
  if not sends.host and not sends.guest { return none }

  guest_numbers = offers.guest.numbers_for(name)
  var ranked = List<Ranked<Stream>>()
  for host_place, host_number in offers.host.numbers_for(name) {
    invariant every each in ranked { is_choice(offers, each.item, name, sends) }
    invariant are_choices_gathered(offers, ranked, host_place, 0)
    invariant has_all_choices(offers, ranked, name, host_place, 0)

    for guest_place, guest_number in guest_numbers {
      invariant every each in ranked { is_choice(offers, each.item, name, sends) }
      invariant are_choices_gathered(offers, ranked, host_place, guest_place)
      invariant has_all_choices(offers, ranked, name, host_place, guest_place)

      numbers = Both { host: host_number, guest: guest_number }
      stream = pair_formats(offers, numbers, sends) else continue
      ranked.push(Ranked { places: host_place + guest_place, item: stream })
    }
  }

  if ranked.is_empty() { return none }
  Menu { sends, choices: ranked.sorted_by(each => each.places).map(each => each.item) }
}

fn can_flow(from: Direction, to: Direction) -> Bool { from is not :receive and to is not :send }

// Returns the stream that the callers' two formats make at its highest rate, if they're compatible.
fn pair_formats(offers: Both<Offer>, numbers: Both<u8>, sends: Both<Bool>) -> Stream? {
  claim every stream: Stream {
    if both_handle(offers, stream) and stream.numbers == numbers { result is not none }
  }

  host = try offers.host.formats.get(numbers.host)
  guest = try offers.guest.formats.get(numbers.guest)
  if host.name != guest.name { return none }
  rates = try overlap(host.kbps, guest.kbps)
  parameters = try shared_parameters(host.parameters, guest.parameters)
  Stream {
    name: host.stream,
    format: host.name,
    numbers,
    sends,
    rates,
    kbps: rates.high,
    parameters,
  }
}

// A caller who doesn't name a parameter puts no limit on it.
fn shared_parameters(host: Map<Text, Range>, guest: Map<Text, Range>) -> Map<Text, Range>? {
  claim if result is some(shared) { narrows(shared, host) and narrows(shared, guest) }
  claim if result is some(shared) { has_common_parameters(shared, host, guest) }
  claim every other: Map<Text, Range> {
    if narrows(other, host) and narrows(other, guest) { result is not none }
  }

  var shared = copy host
  for name, range in guest {
    shared[name] = try overlap(shared.get(name) else range, range)
  }

  shared
}

fn overlap(a: Range, b: Range) -> Range? {
  low = max(a.low, b.low)
  high = min(a.high, b.high)
  if low <= high { Range { low, high } } else { none }
}
