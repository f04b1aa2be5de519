// One call between two callers: the agreement that's in force, how it's changed, and how frames are
// labeled meanwhile.
import ./agreement { Agreement, Both, Side, Unworkable }
import ./offer { Offer }

// How long a proposal may stay open once both callers have been told of it, since it blocks others.
// This and `time_to_switch` include the time that a line takes to cross a slow network.
const time_to_answer = 120s

// How long a caller may go on using an agreement once they've been told that it's replaced.
const time_to_switch = 120s

// A line that gives its reader a deadline.
pub type News = proposed(id: Int) | agreed(id: Int)

// When each caller was sent some news. It's none while that waits behind their backlog, which can
// take longer than either deadline.
type Told = Both<MonotonicTime?>

const untold: Told = Both { host: none, guest: none }

// How a caller refers to one of the two sides.
pub type Who = you | peer

pub fn who(side: Side, caller: Side) -> Who {
  if side == caller { :you } else { :peer }
}

pub data Proposal { terms: Frozen<Agreement>, proposer: Side, has_accepted: Both<Bool>, told: Told }

pub fn Proposal.deadline(self) -> MonotonicTime? {
  max(try @told.host, try @told.guest) + time_to_answer
}

fn Proposal.has_expired(self, now: MonotonicTime) -> Bool {
  @deadline() is some(deadline) and now >= deadline
}

// Whether this is the proposal that `caller` means by an id and, if they gave one, a proposer.
pub spec fn Proposal.is_meant_by(self, caller: Side, id: Int, by: Who?) -> Bool {
  @terms.id == id and match by {
    none => true
    some(:you) => @proposer == caller
    some(:peer) => @proposer == caller.other()
  }
}

data Replaced { terms: Frozen<Agreement>, told: Told }

spec fn has_known_for(told: MonotonicTime?, time: Duration, now: MonotonicTime) -> Bool {
  told is some(since) and now >= since + time
}

spec fn is_overdue(open: Proposal, now: MonotonicTime) -> Bool {
  has_known_for(open.told.host, 120s, now) and has_known_for(open.told.guest, 120s, now)
}

// The agreements are Frozen because each change to a call copies it.
pub type Call {
  pub readonly current: Frozen<Agreement>,
  // Kept for frames that were on their way when it was replaced. No older one is kept, since a
  // caller should switch to this one before accepting `current`, and their frames arrive in order.
  previous: Replaced? = none,
  pub readonly proposal: Proposal? = none,
  last_id: Int,
}
  // An id never stands for two agreements, so a late frame or answer can't be taken for a new one.
  claim @current.id <= @last_id
  claim if @previous is some(previous) { previous.terms.id < @current.id }
  claim if @proposal is some(open) { @current.id < open.terms.id and open.terms.id == @last_id }
  claim every method { @last_id >= old @last_id }

pub fn Call.new(take offers: Both<Offer>) -> Call fails Unworkable {
  claim succeeds == agreement.can_agree(old offers)
  claim if succeeds {
    result.current.id == 1
      and identical(result.current.offers, old offers)
      and result.previous is none
      and result.proposal is none
  }

  Call { current: Frozen.of(agreement.negotiate(1, offers)), last_id: 1 }
}

pub spec fn carries_the_same(before: Call, after: Call) -> Bool {
  identical(after.current, before.current) and identical(after.previous, before.previous)
}

// The open proposal's terms, if this side has accepted them.
pub spec fn Call.accepted_by(self, side: Side) -> Frozen<Agreement>? {
  if @proposal is some(open) and open.has_accepted.of(side) { open.terms } else { none }
}

spec fn with_offer(offers: Both<Offer>, side: Side, offered: Offer) -> Both<Offer> {
  if side is :host { Both { ..offers, host: offered } } else { Both { ..offers, guest: offered } }
}

pub type Refusal = no_peer | congested | collision | no_such_proposal

// Works out what the call would be with a new offer from one side, and returns that.
pub fn Call.propose(edit self, side: Side, take offered: Offer) -> Frozen<Agreement> {
  claim carries_the_same(old self, self)
  claim if fails { identical(self, old self) }
  claim if old @proposal is not none {
    fails Refusal.collision
  } else {
    succeeds == agreement.can_agree(with_offer(@current.offers, side, old offered))
  }

  claim if succeeds {
    @proposal is some(open)
      and identical(open.terms, result)
      and open.proposer == side
      and not open.has_accepted.host
      and not open.has_accepted.guest
      and open.told.host is none
      and open.told.guest is none
      and result.id > old @last_id
      and identical(result.offers.of(side), old offered)
      and identical(result.offers.of(side.other()), @current.offers.of(side.other()))
  }

  if @proposal is not none { fail Refusal.collision }
  var offers = @current.offers
  offers.of(side) = offered
  terms = Frozen.of(agreement.negotiate(@last_id + 1, offers))

  @last_id = terms.id
  @proposal = Proposal {
    terms,
    proposer: side,
    has_accepted: Both { host: false, guest: false },
    told: untold,
  }

  terms
}

// Returns true if that put the proposal in force.
pub fn Call.accept(edit self, side: Side, id: Int, by: Who?, now: MonotonicTime) -> Bool
    fails Refusal {
  claim succeeds
    == (old @proposal is some(open)
      and open.is_meant_by(side, id, by)
      and not is_overdue(open, now))
  claim if fails { identical(self, old self) }
  claim if succeeds and old @proposal is some(open) {
    if open.has_accepted.of(side.other()) {
      result
        and identical(@current, open.terms)
        and @previous is some(previous)
        and identical(previous.terms, old @current)
        and previous.told.host is none
        and previous.told.guest is none
        and @proposal is none
    } else {
      not result
        and carries_the_same(old self, self)
        and @proposal is some(still_open)
        and identical(still_open.terms, open.terms)
        and still_open.proposer == open.proposer
        and still_open.told == open.told
        and still_open.has_accepted.of(side)
        and not still_open.has_accepted.of(side.other())
    }
  }

  // A frame that was on its way during the change is still carried, with the same label.
  claim every sender: Side {
    every number: u8 {
      every arrival: MonotonicTime {
        sent = Label { agreement: old @current.id, number }
        if (old self).relabel(sender, sent, now) returns route {
          @relabel(sender, sent, arrival) == route
        }
      }
    }
  }

  edit open = @proposal else fail :no_such_proposal
  if open.terms.id != id or open.has_expired(now) { fail :no_such_proposal }
  if by is some(named) and named != who(open.proposer, side) { fail :no_such_proposal }
  open.has_accepted.of(side) = true
  if not open.has_accepted.of(side.other()) { return false }

  @previous = Replaced { terms: replace(edit @current, open.terms), told: untold }
  @proposal = none
  true
}

// Either side may reject a proposal until it's in force, even after making or accepting it.
pub fn Call.reject(edit self, id: Int) fails Refusal {
  claim carries_the_same(old self, self)
  claim succeeds == (old @proposal is some(open) and open.terms.id == id)
  claim if fails { identical(self, old self) } else { @proposal is none }

  if @proposal?.terms.id != id { fail :no_such_proposal }
  @proposal = none
}

// Drops a proposal whose time is up, and returns its id.
pub fn Call.expire_proposal(edit self, now: MonotonicTime) -> Int? {
  claim carries_the_same(old self, self)
  claim if old @proposal is some(open) and is_overdue(open, now) {
    result == open.terms.id and @proposal is none
  } else {
    result is none and identical(self, old self)
  }

  open = try @proposal
  if not open.has_expired(now) { return none }
  id = open.terms.id
  @proposal = none
  id
}

// Whether `side` was told at `now` if `is_due`, and nothing else is different.
spec fn records(before: Told, after: Told, side: Side, is_due: Bool, now: MonotonicTime) -> Bool {
  after.of(side.other()) == before.of(side.other())
    and after.of(side)
      == if is_due and before.of(side) is none { some(now) } else { before.of(side) }
}

// Starts a caller's time to act on news that they've been sent, unless it's out of date.
pub fn Call.note_told(edit self, side: Side, news: News, now: MonotonicTime) {
  claim identical(@current, old @current)
  claim if old @proposal is some(before) {
    @proposal is some(after)
      and identical(after.terms, before.terms)
      and after.proposer == before.proposer
      and after.has_accepted == before.has_accepted
      and records(before.told, after.told, side, news == :proposed(before.terms.id), now)
  } else {
    @proposal is none
  }

  claim if old @previous is some(before) {
    @previous is some(after)
      and identical(after.terms, before.terms)
      and records(before.told, after.told, side, news == :agreed(@current.id), now)
  } else {
    @previous is none
  }

  if edit @proposal is some(open) and news == :proposed(open.terms.id) {
    open.told.of(side) = open.told.of(side) else now
  }

  if news == :agreed(@current.id) and edit @previous is some(previous) {
    previous.told.of(side) = previous.told.of(side) else now
  }
}

// What a frame says that it is: a format number, and the agreement that gives it its meaning.
pub data Label { agreement: Int, number: u8 }

// Why a frame is dropped.
pub type Undeliverable = no_such_agreement | not_agreed | congested | late

// How a frame reaches the other caller: the label that they get on it, and the stream that it's in.
pub data Route { label: Label, stream: Str }

// The route that these terms give a frame, if they allow it.
spec fn route_under(terms: Agreement, sender: Side, number: u8) -> Route? {
  stream = try terms.stream_sent_as(sender, number)
  Route {
    label: Label { agreement: terms.id, number: stream.numbers.of(sender.other()) },
    stream: stream.name,
  }
}

// Returns the route of a frame that `sender` labeled `sent`.
pub fn Call.relabel(self, sender: Side, sent: Label, now: MonotonicTime) -> Route
    fails Undeliverable {
  claim if succeeds { result.label.agreement == sent.agreement }
  claim if fails { fails :no_such_agreement | :not_agreed }

  // A frame is carried just if the agreement that it names is still honored, and allows it.
  claim if sent.agreement == @current.id {
    route_under(@current, sender, sent.number) == if succeeds { some(result) } else { none }
  } else if @previous is some(previous)
      and sent.agreement == previous.terms.id
      and not has_known_for(previous.told.of(sender), 120s, now) {
    route_under(previous.terms, sender, sent.number) == if succeeds { some(result) } else { none }
  } else {
    fails
  }

  terms = @agreement_for(sender, sent.agreement, now) else fail :no_such_agreement
  stream = terms.stream_sent_as(sender, sent.number) else fail :not_agreed
  label = Label { agreement: terms.id, number: stream.numbers.of(sender.other()) }
  Route { label, stream: stream.name }
}

fn Call.agreement_for(self, sender: Side, id: Int, now: MonotonicTime) -> read Agreement? {
  if @current.id == id { return @current }
  previous = try @previous
  if previous.told.of(sender) is some(since) and now >= since + time_to_switch { return none }
  if previous.terms.id == id { previous.terms } else { none }
}

// The names of the streams that a frame can be in, most important first.
pub fn Call.ranking(self) -> List<Text> {
  claim result.size >= @current.streams.size
  claim every place, stream in @current.streams { result[place] == stream.name }
  claim if @previous is some(previous) {
    every stream in previous.terms.streams { result.has(stream.name) }
  }

  var names = @current.streams.map(stream => stream.name)
  if @previous is some(previous) {
    for stream in previous.terms.streams { names.push_unique(stream.name) }
  }

  names
}
