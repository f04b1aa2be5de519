// A plain model of the relay, written from README.md and NOTES.md. It works out all that each
// caller should be sent. A caller is known by a number, and a call by the order in which it was
// opened.
import ./agreement { Both, Side }
import ./samples { Kind, Pick, Refused, Sample }

// `read_at` is when each caller read the line that proposed the terms, or that put them in force.
data Terms {
  id: Int,
  offers: Both<Sample>,
  picks: List<Pick>,
  read_at: Map<Side, Duration> = Map(),
}

data Pending { terms: Terms, proposer: Int, accepted_by: Set<Side> = Set() }

data ModelCall {
  code: Text,
  callers: Both<Int>,  // both are the host until a guest joins
  first_offer: Sample,
  agreed: List<Terms> = [],  // each agreement so far
  pending: Pending? = none,
  last_id: Int = 1,
  has_ended: Bool = false,
}

// `id` and `number` are the sender's.
data Held { serial: Int, id: Int, number: u8, stream: Kind, line: Text, size: Int, since: Duration }

fn Held.weight(self) -> Int { "{@line}\n".size + 64 }

data Line {
  call: Int,
  side: Side,
  unread: List<Text> = [],
  window: Int? = none,
  max_waits: Map<Kind, Duration> = Map(),
  waiting: List<Held> = [],    // oldest first
  sizes_sent: List<Int> = [],  // of every frame since the first `paced`
  got: Int = 0,
}

pub type Model {
  calls: List<ModelCall> = [],
  lines: Map<Int, Line> = Map(),
  now: Duration = 0s,
  frame_count: Int = 0,
}

pub fn Model.new() -> Model { Model {} }

// The code of the call that's this far behind the latest. For -1, that's one that nobody has used.
pub fn Model.code(self, behind: Int) -> Text {
  call = @calls.size - 1 - behind
  @calls.get(call)?.code else "code{call}"
}

pub fn Model.last_id(self, caller: Int) -> Int { @call_of(caller).last_id }

pub fn Model.has_ended(self, caller: Int) -> Bool { @call_of(caller).has_ended }

pub fn Model.backlog(self, caller: Int) -> Int {
  @lines[caller].unread.sum(message => message.size + 64)
    + @lines[caller].waiting.sum(held => held.weight())
}

fn Model.call_of(self, caller: Int) -> edit ModelCall { @calls[@lines[caller].call] }

fn Model.peer_of(self, caller: Int) -> Int? {
  peer = @call_of(caller).callers.of(@lines[caller].side.other())
  if peer == caller { none } else { peer }
}

pub fn Model.tell(edit self, caller: Int, line: Str) { @lines[caller].unread.push("{line}\n") }

pub fn Model.read(edit self, caller: Int) -> Text {
  (side, now) = (@lines[caller].side, @now)
  edit ongoing = @call_of(caller)
  for edit terms in ongoing.agreed { _ = terms.read_at.get_or_insert(side, now) }
  if edit ongoing.pending is some(pending) { _ = pending.terms.read_at.get_or_insert(side, now) }
  replace(edit @lines[caller].unread, []).join("")
}

pub fn Model.wait(edit self, time: Duration) { @now += time }

fn Model.call_under(self, code: Str) -> Int? {
  @calls.find_where(call => call.code == code and not call.has_ended)
}

// Returns false if the code is in use.
pub fn Model.host(edit self, caller: Int, code: Str, offered: Sample) -> Bool {
  if @call_under(code) is not none { return false }
  @lines[caller] = Line { call: @calls.size, side: :host }
  @tell(caller, "waiting {code}")
  @calls.push(ModelCall {
    code,
    callers: Both { host: caller, guest: caller },
    first_offer: offered,
  })

  true
}

// Returns the reason, if it's refused.
pub fn Model.join(edit self, caller: Int, code: Str, offered: Sample) -> Text? {
  call = @call_under(code) else return "no_such_call"
  edit joined = @calls[call]
  if not joined.agreed.is_empty() { return "no_such_call" }
  offers = Both { host: joined.first_offer, guest: offered }
  picks = samples.agree_slowly(offers.host, offers.guest) catch Refused { reason } { return reason }

  joined.callers.guest = caller
  @lines[caller] = Line { call, side: :guest }
  @put_in_force(caller, Terms { id: 1, offers, picks })
  none
}

fn Model.put_in_force(edit self, caller: Int, terms: Terms) {
  @call_of(caller).agreed.push(Terms { ..terms, read_at: Map() })
  for side in Side.all {
    @tell(@call_of(caller).callers.of(side), "agreed {terms.id}{samples.told(terms.picks, side)}")
  }

  kept = @call_of(caller).agreed.last_items(2).map(each => each.id)
  for side in Side.all {
    receiver = @call_of(caller).callers.of(side)
    @drop_waiting(receiver, "no_such_agreement", held => not kept.has(held.id))
  }
}

fn Model.drop_waiting(edit self, receiver: Int, why: Str, is_dropped: fn(Held) -> Bool) {
  for held in replace(edit @lines[receiver].waiting, []) {
    if is_dropped(held) {
      sender = @peer_of(receiver) else panic("a frame with no sender")
      @tell(sender, "dropped {held.id} {held.number} {why}")
    } else {
      @lines[receiver].waiting.push(held)
    }
  }
}

pub fn Model.notice_deadline(edit self, caller: Int) {
  pending = @call_of(caller).pending else return
  if pending.terms.read_at.count((_, since) => @now - since >= 120s) < 2 { return }
  @call_of(caller).pending = none
  for side in Side.all {
    @tell(@call_of(caller).callers.of(side), "expired {pending.terms.id}")
  }
}

pub fn Model.propose(edit self, caller: Int, offered: Sample) {
  peer = @peer_of(caller) else return @tell(caller, "refused propose no_peer")
  if @backlog(peer) >= 768 << 10 { return @tell(caller, "refused propose congested") }
  if @call_of(caller).pending is not none { return @tell(caller, "refused propose collision") }

  side = @lines[caller].side
  current = @call_of(caller).agreed.last() else panic("a peer joined with no agreement")
  var offers = current.offers
  offers.of(side) = offered
  picks = samples.agree_slowly(offers.host, offers.guest) catch Refused { reason } {
    return @tell(caller, "refused propose {reason}")
  }

  id = @last_id(caller) + 1
  @call_of(caller).last_id = id
  @call_of(caller).pending = Pending { terms: Terms { id, offers, picks }, proposer: caller }
  @tell(caller, "proposed {id} you{samples.told(picks, side)}")
  @tell(peer, "proposed {id} peer{samples.told(picks, side.other())}")
}

// `word` is what follows the id, and may be empty.
pub fn Model.accept(edit self, caller: Int, id: Int, word: Str) {
  if @peer_of(caller) is none { return @tell(caller, "refused accept no_peer") }
  var pending =
    @call_of(caller).pending else return @tell(caller, "refused accept no_such_proposal")
  shown = if pending.proposer == caller { "you" } else { "peer" }
  if pending.terms.id != id or (word != "" and word != shown) {
    return @tell(caller, "refused accept no_such_proposal")
  }

  pending.accepted_by.add(@lines[caller].side)
  if pending.accepted_by.size == 2 {
    @call_of(caller).pending = none
    @put_in_force(caller, pending.terms)
  } else {
    @call_of(caller).pending = pending
    @tell(caller, "accepted {id}")
  }
}

pub fn Model.reject(edit self, caller: Int, id: Int) {
  peer = @peer_of(caller) else return @tell(caller, "refused reject no_peer")
  if @call_of(caller).pending?.terms.id != id {
    return @tell(caller, "refused reject no_such_proposal")
  }

  @call_of(caller).pending = none
  @tell(caller, "rejected {id} you")
  @tell(peer, "rejected {id} peer")
}

// The agreements that this side's frames may be sent under.
fn ModelCall.honored(self, side: Side, now: Duration) -> List<Terms> {
  latest = @agreed.last() else return []
  has_had_time = latest.read_at.get(side) is some(since) and now - since >= 120s
  @agreed.last_items(if has_had_time { 1 } else { 2 })
}

pub fn Model.send_frame(edit self, caller: Int, id: Int, number: u8, payload: Str) {
  side = @lines[caller].side
  honored = @call_of(caller).honored(side, @now)
  terms = honored.first_where(each => each.id == id)
    else return @tell(caller, "dropped {id} {number} no_such_agreement")
  pick = terms.picks.first_where(
    each => each.numbers.of(side) == number and each.directions.of(side) is not :receive
  ) else return @tell(caller, "dropped {id} {number} not_agreed")

  peer = @peer_of(caller) else panic("an agreement with no peer")
  @notice_late(peer)
  @make_room(peer, pick.kind)
  if @backlog(peer) >= 512 << 10 { return @tell(caller, "dropped {id} {number} congested") }
  line = "frame {id} {pick.numbers.of(side.other())} {payload.size}\n{payload}"
  if @lines[peer].window is none { return @tell(peer, line) }
  @frame_count += 1
  @lines[peer].waiting.push(Held {
    serial: @frame_count,
    id,
    number,
    stream: pick.kind,
    line,
    size: payload.size,
    since: @now,
  })

  @send_waiting(peer)
}

// A stream with a lower place is more important.
fn ModelCall.place_of(self, stream: Kind) -> Int {
  picks = @agreed.last_items(2).reversed().flat_map(terms => terms.picks)
  picks.find_where(pick => pick.kind == stream) else panic("neither agreement has the stream")
}

fn Model.make_room(edit self, receiver: Int, stream: Kind) {
  ongoing = @call_of(receiver)
  lesser = @lines[receiver].waiting
    .filter(held => ongoing.place_of(held.stream) > ongoing.place_of(stream))
    .sorted_by(held => -ongoing.place_of(held.stream))
  if @backlog(receiver) - lesser.sum(held => held.weight()) >= 512 << 10 { return }
  for victim in lesser {
    if @backlog(receiver) < 512 << 10 { return }
    @drop_waiting(receiver, "congested", held => held.serial == victim.serial)
  }
}

fn Line.is_window_full(self) -> Bool {
  @window is some(window) and @sizes_sent[@got..].sum(size => size + 64) >= window
}

fn Model.send_waiting(edit self, caller: Int) {
  while @has_ended(caller) or not @lines[caller].is_window_full() {
    places = @lines[caller].waiting.map(held => @call_of(caller).place_of(held.stream))
    next = places.find(places.min() else return) else panic("the least is one of them")
    held = @lines[caller].waiting.remove(next)
    @lines[caller].sizes_sent.push(held.size)
    @tell(caller, held.line)
  }
}

pub fn Model.pace(edit self, caller: Int, window: Int, max_waits: Map<Kind, Duration>) {
  @lines[caller].window = window
  @lines[caller].max_waits = max_waits
  @tell(caller, "paced")
  @notice_late(caller)
  @send_waiting(caller)
}

// How long it is until the next frame that's waiting for this caller is late.
pub fn Model.time_to_late(self, caller: Int) -> Duration? {
  line = @lines[caller]
  line.waiting.filter_map(held => held.since + try line.max_waits.get(held.stream) - @now).min()
}

pub fn Model.notice_late(edit self, receiver: Int) {
  (max_waits, now) = (@lines[receiver].max_waits, @now)
  @drop_waiting(
    receiver,
    "late",
    held => max_waits.get(held.stream) is some(limit) and now - held.since >= limit,
  )
}

pub fn Model.notice_late_both_ways(edit self, caller: Int) {
  @notice_late(caller)
  if @peer_of(caller) is some(peer) { @notice_late(peer) }
}

pub fn Model.frames_sent(self, caller: Int) -> Int { @lines[caller].sizes_sent.size }

pub fn Model.got(edit self, caller: Int, count: Int) {
  if @lines[caller].window is none { return @tell(caller, "refused got not_paced") }
  if count > @frames_sent(caller) { return @tell(caller, "refused got too_many") }
  @lines[caller].got = max(@lines[caller].got, count)
  @send_waiting(caller)
}

pub fn Model.hang_up(edit self, caller: Int) {
  @notice_late_both_ways(caller)
  @call_of(caller).has_ended = true
  @call_of(caller).pending = none
  @send_waiting(caller)
  @tell(caller, "ended bye")
  peer = @peer_of(caller) else return
  @send_waiting(peer)
  @tell(peer, "ended peer_left")
}

pub fn Model.disconnect(edit self, caller: Int) {
  if not @has_ended(caller) { @hang_up(caller) }
  @lines.swap_remove(caller)
}
