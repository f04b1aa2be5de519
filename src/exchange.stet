// All the calls on this relay, which the connections share. A change runs on a draft, so one that
// fails leaves everything as it was.
import shared_state { SharedState, Table, Tx, Visitor }
import tasks
import ./agreement { Both, Side }
import ./call { Call, Label, News, Refusal, Undeliverable, Who }
import ./offer { Offer }
import ./outbox { Outbox, Output }
import ./pacer { Frame, PaceRefusal, Pacer }
import ./wire { Command, DialRefusal, Ending }

part pacing

// Each of a connection's three tasks waits on a bell of its own, which its Seat derives from these.
const writer_bells = tasks.Notify.new()
const reader_bells = tasks.Notify.new()
const timer_bells = tasks.Notify.new()

pub shared port Calls = SharedState<Exchange>

// The connections of an ended call can still be open when its code is used again. The serial keeps
// them out of the new call.
pub data CallId { code: Text, serial: Size }

// One caller's place in a call.
pub data Seat { call: CallId, side: Side }

fn Seat.opposite(self) -> Seat { Seat { call: @call, side: @side.other() } }

fn Seat.key(self) -> Text { "{@call.serial} {@side.name}" }

// Rings when there's something to send, or a new deadline.
pub fn Seat.writer_bell(self) -> tasks.Notify { writer_bells.derive_from_text(@key()) }

// Rings when a full outbox may have room again, the call has ended or the caller has left.
pub fn Seat.reader_bell(self) -> tasks.Notify { reader_bells.derive_from_text(@key()) }

// Rings when a frame that's waiting for this seat may be late sooner, or the call has ended.
pub fn Seat.timer_bell(self) -> tasks.Notify { timer_bells.derive_from_text(@key()) }

type Room = waiting(Offer) | talking(Call)

// A room goes as soon as either caller hangs up, and that frees its code. An outbox lasts until its
// own caller leaves, so that what was sent before that still arrives.
pub type Exchange {
  rooms: Table<CallId, Room> = Table(),
  serials: Table<Text, Size> = Table(),  // by the code of each call that has a room
  outboxes: Table<Seat, Outbox> = Table(),
  next_serial: Size = 0,
}
  // A code leads to its call for just as long as that lasts, so two calls never have it at once.
  claim every id: CallId { @rooms.has(id) == (@serials.get(id.code) == id.serial) }
  claim every id: CallId {
    if @rooms.has(id) { id.serial < @next_serial }
  }
  claim every seat: Seat {
    if @outboxes.has(seat) { seat.call.serial < @next_serial }
  }

fn Exchange.visit_tables(edit self, edit visitor: Visitor) {
  @rooms.visit(edit visitor)
  @serials.visit(edit visitor)
  @outboxes.visit_with_rows(edit visitor, Outbox.visit_tables)
}

pub fn new() -> SharedState<Exchange> { shared_state.new(Exchange {}, Exchange.visit_tables) }

// Whether every other call is as it was, along with all that its callers have yet to be sent.
spec fn changes_only(id: CallId, before: Exchange, after: Exchange) -> Bool {
  (every other: CallId {
    other == id or identical(after.rooms.get(other), before.rooms.get(other))
  })
    and every seat: Seat {
      seat.call == id or identical(after.outboxes.get(seat), before.outboxes.get(seat))
    }
}

spec fn Exchange.is_in_use(self, code: Str) -> Bool {
  any id: CallId { id.code == code and @rooms.has(id) }
}

// Whether `seat` is waiting with this offer in a new call, which no earlier connection is part of.
spec fn begins_call(before: Exchange, after: Exchange, seat: Seat, offered: Offer) -> Bool {
  seat.side is :host
    and after.rooms.get(seat.call) is some(:waiting(held))
    and identical(held, offered)
    and not after.is_paced(seat)
    and not before.rooms.has(seat.call)
    and (every other: Seat {
      if before.outboxes.has(other) { other.call != seat.call }
    })
    and changes_only(seat.call, before, after)
}

pub fn Exchange.open(edit self, edit tx: Tx, code: Str, take offered: Offer) -> Seat {
  claim not (old self).is_in_use(code) and result.call.code == code
  claim begins_call(old self, self, result, old offered)

  @host(edit tx, code, offered) catch _ { panic("a random code came up twice") }
}

pub fn Exchange.host(edit self, edit tx: Tx, code: Str, take offered: Offer) -> Seat {
  claim fails == (old self).is_in_use(code)
  claim if fails {
    (fails DialRefusal.code_in_use) and identical(self, old self)
  }

  claim if succeeds {
    result.call.code == code and begins_call(old self, self, result, old offered)
  }

  prove if @serials.get(code) is some(serial) { @rooms.has(CallId { code, serial }) }
  if @serials.has(code) { fail DialRefusal.code_in_use }
  seat = Seat { call: CallId { code, serial: @next_serial }, side: :host }
  @next_serial += 1
  @serials.put(code, seat.call.serial)
  @rooms.put(seat.call, :waiting(offered))
  @outboxes.put(seat, Outbox())
  @tell(edit tx, seat, wire.waiting(code))
  seat
}

spec fn Exchange.is_waiting_under(self, code: Str) -> Bool {
  any id: CallId { id.code == code and @rooms.get(id) is some(:waiting(_)) }
}

pub fn Exchange.join(edit self, edit tx: Tx, code: Str, take offered: Offer) -> Seat {
  // The only way in is by the code of a host who's alone, and that works once.
  claim (fails DialRefusal.no_such_call) == not (old self).is_waiting_under(code)
  claim if fails { identical(self, old self) }
  claim if succeeds {
    result.call.code == code
      and result.side is :guest
      and (old @rooms).get(result.call) is some(:waiting(_))
      and @rooms.get(result.call) is some(:talking(_))
      and changes_only(result.call, old self, self)
  }

  id = CallId { code, serial: @serials.get(code) else fail DialRefusal.no_such_call }
  :waiting(host) = @rooms.at(id) else fail DialRefusal.no_such_call
  started = Call(Both { host, guest: offered })

  seat = Seat { call: id, side: :guest }
  @outboxes.put(seat, Outbox())
  @tell_both(edit tx, id, reader => wire.agreed(started.current, reader))
  @rooms.put(id, :talking(started))
  seat
}

spec fn accepts_proposal(ongoing: Call, side: Side, command: Command, id: Int) -> Bool {
  command is :accept(named, by)
    and named == id
    and ongoing.proposal is some(open)
    and open.is_meant_by(side, id, by)
}

// A caller accepts only by saying so, and never for their peer. The agreement changes only when
// they accept what their peer already has.
spec fn respects_consent(before: Call, after: Call, side: Side, command: Command) -> Bool {
  if not call.carries_the_same(before, after) {
    return accepts_proposal(before, side, command, after.current.id)
      and identical(before.accepted_by(side.other()), some(after.current))
      and after.proposal is none
  }

  every accepter: Side {
    if after.accepted_by(accepter) is some(terms) {
      identical(before.accepted_by(accepter), some(terms))
        or (accepter == side and accepts_proposal(before, side, command, terms.id))
    }
  }
}

// A proposal belongs to the caller who sent it, for as long as it's open.
spec fn credits_proposer(before: Call, after: Call, side: Side, command: Command) -> Bool {
  open = after.proposal else return true
  if before.proposal is some(earlier) and earlier.terms.id == open.terms.id {
    open.proposer == earlier.proposer
  } else {
    command is :propose(_) and open.proposer == side
  }
}

// A call that was under way still is, and the command has kept both of those rules.
spec fn does_as_asked(before: Exchange, after: Exchange, seat: Seat, command: Command) -> Bool {
  some(:talking(earlier)) = before.rooms.get(seat.call) else return true
  after.rooms.get(seat.call) is some(:talking(later))
    and respects_consent(earlier, later, seat.side, command)
    and credits_proposer(earlier, later, seat.side, command)
}

pub fn Exchange.handle(edit self, edit tx: Tx, seat: Seat, command: Command) {
  claim changes_only(seat.call, old self, self)
  claim if command is not :bye { does_as_asked(old self, self, seat, command) }
  claim if command is :bye and (old @rooms).has(seat.call) { not @is_in_use(seat.call.code) }

  // Only the end of a call takes a waiting frame without asking the window.
  claim never uses Pacer.take_next except [Pacer.release, Exchange.hang_up]

  if not @rooms.has(seat.call) { return }  // The call has ended, as the caller is about to hear.

  // A proposal is still there after its deadline if the writes to both callers were blocked then.
  // So is a late frame if its timer hasn't had a turn yet.
  if command is not :frame(_, _) {
    @expire_proposal(edit tx, seat)
    @drop_late_both_ways(edit tx, seat)
  }

  match command {
    :frame(label, payload) => @carry(edit tx, seat, label, payload)
    :propose(text) => @propose(edit tx, seat, text)
    :accept(id, by) => @accept(edit tx, seat, id, by)
    :reject(id) => @reject(edit tx, seat, id)
    :pace(text) => @set_pace(edit tx, seat, text)
    :got(count) => @note_read(edit tx, seat, count)
    :ping => @tell(edit tx, seat, wire.pong())
    :bye => @hang_up(edit tx, seat, :bye)
  } catch why {
    @tell(edit tx, seat, wire.refused(command.name, () => fail why))
  }
}

fn Exchange.carry(edit self, edit tx: Tx, sender: Seat, sent: Label, payload: [u8]) {
  claim changes_only(sender.call, old self, self)
  claim never uses Outbox.add except [Exchange.send]

  // A frame leads to one message, unless it's held for a peer who paces.
  spec is_for_paced_peer = (old self).is_paced(sender.opposite())
  claim if not is_for_paced_peer { Exchange.send.calls.size == 1 }
  claim Exchange.hold.calls.size <= 1

  // Besides its sender, only their peer is sent anything. Unless they pace, that's the same
  // payload, relabeled.
  claim before Exchange.send(_, _, to, message, _) {
    to == sender
      or (is_for_paced_peer and to == sender.opposite())
      or (to.call == sender.call
        and (old @rooms).get(sender.call) is some(:talking(ongoing))
        and any Clock.monotonic() returned now {
          ongoing.relabel(sender.side, sent, now) returns route
            and message == wire.frame(route.label, payload)
        })
  }

  // If they do, it's what's held for them.
  claim before Exchange.hold(_, _, to, _, frame) {
    to == sender.opposite()
      and frame.payload_size == payload.size
      and (old @rooms).get(sender.call) is some(:talking(ongoing))
      and any Clock.monotonic() returned now {
        ongoing.relabel(sender.side, sent, now) returns route
          and frame.message == wire.frame(route.label, payload)
      }
  }

  :talking(ongoing) = @rooms.at(sender.call)
    else return @tell(edit tx, sender, wire.dropped(sent, :no_such_agreement))
  now = Clock.monotonic()
  route = ongoing.relabel(sender.side, sent, now) catch why {
    return @tell(edit tx, sender, wire.dropped(sent, why))
  }

  // Only pacing needs the stream, so only then is its name copied out of the call.
  (receiver, label) = (sender.opposite(), route.label)
  destination = @outboxes.at(receiver)
  paced_stream: Text? = if destination.is_paced() { route.stream } else { none }
  has_room = match paced_stream {
    some(stream) => @make_room(edit tx, receiver, stream)
    none => destination.has_room_for_frame()
  }

  if not has_room {
    return @tell(edit tx, sender, wire.dropped(sent, :congested))
  }

  message = wire.frame(label, payload)
  match paced_stream {
    some(stream) => {
      frame = Frame { sent, message, payload_size: payload.size, arrived: now }
      @hold(edit tx, receiver, stream, frame)
    }
    none => @send(edit tx, receiver, message)
  }
}

fn Exchange.propose(edit self, edit tx: Tx, seat: Seat, text: Str) {
  claim changes_only(seat.call, old self, self)
  claim does_as_asked(old self, self, seat, :propose(text))

  if @is_full(seat.opposite()) { fail Refusal.congested }
  edit ongoing = @call_to_edit(seat) else fail Refusal.no_peer
  terms = ongoing.propose(seat.side, offer.parse(text))
  @tell_both(
    edit tx,
    seat.call,
    reader => wire.proposed(terms, seat.side, reader),
    :proposed(terms.id),
  )
}

// `agreed` goes in the same outboxes as frames do, so nobody gets a frame before its agreement.
fn Exchange.accept(edit self, edit tx: Tx, seat: Seat, id: Int, by: Who?) fails Refusal {
  claim changes_only(seat.call, old self, self)
  claim does_as_asked(old self, self, seat, :accept(id, by))

  edit ongoing = @call_to_edit(seat) else fail :no_peer
  replaced_id = ongoing.current.id
  if not ongoing.accept(seat.side, id, by, Clock.monotonic()) {
    return @tell(edit tx, seat, wire.accepted(id))
  }

  terms = ongoing.current
  @tell_both(edit tx, seat.call, reader => wire.agreed(terms, reader), :agreed(terms.id))
  @drop_outdated(edit tx, seat, replaced_id)
  @drop_outdated(edit tx, seat.opposite(), replaced_id)
}

fn Exchange.reject(edit self, edit tx: Tx, seat: Seat, id: Int) fails Refusal {
  claim changes_only(seat.call, old self, self)
  claim does_as_asked(old self, self, seat, :reject(id))

  edit ongoing = @call_to_edit(seat) else fail :no_peer
  ongoing.reject(id)
  @tell_both(edit tx, seat.call, reader => wire.rejected(id, seat.side, reader))
}

// When the open proposal in this seat's call runs out of time.
pub fn Exchange.proposal_deadline(self, seat: Seat) -> MonotonicTime? {
  :talking(ongoing) = try @rooms.get(seat.call) else return none
  ongoing.proposal?.deadline()
}

pub fn Exchange.expire_proposal(edit self, edit tx: Tx, seat: Seat) {
  claim changes_only(seat.call, old self, self)
  claim if (old @rooms).get(seat.call) is some(:talking(before)) {
    @rooms.get(seat.call) is some(:talking(after))
      and call.carries_the_same(before, after)
      and (after.proposal is none or identical(after, before))
  }

  if @proposal_deadline(seat) is none { return }  // Editing a room copies it, so look first.
  edit ongoing = @call_to_edit(seat) else panic("only a call has a proposal")
  id = ongoing.expire_proposal(Clock.monotonic()) else return
  @tell_both(edit tx, seat.call, _ => wire.expired(id))
}

fn Exchange.call_to_edit(edit self, seat: Seat) -> edit Call? {
  if edit @rooms.get_to_edit(seat.call) is some(:talking(ongoing)) { ongoing } else { none }
}

// Ends the call for both callers, unless it has ended already.
pub fn Exchange.hang_up(edit self, edit tx: Tx, seat: Seat, why: Ending) {
  claim changes_only(seat.call, old self, self) and not @rooms.has(seat.call)
  claim if (old @rooms).has(seat.call) { not @is_in_use(seat.call.code) }

  room = @rooms.get(seat.call) else return
  if room is :talking(_) {
    @drop_late_both_ways(edit tx, seat)
    @dismiss(edit tx, seat.opposite(), :peer_left)
  }

  @dismiss(edit tx, seat, why)
  @rooms.remove(seat.call)
  @serials.remove(seat.call.code)
}

// Forgets a caller who has been sent `ended`, or whose connection is gone. It may be called twice.
pub fn Exchange.leave(edit self, edit tx: Tx, seat: Seat) {
  claim changes_only(seat.call, old self, self) and not @rooms.has(seat.call)
  claim if (old @rooms).has(seat.call) { not @is_in_use(seat.call.code) }

  @hang_up(edit tx, seat, :bye)
  @outboxes.remove(seat)
  tx.wake_all(seat.reader_bell())
}

pub fn Exchange.has_ended(self, seat: Seat) -> Bool { not @rooms.has(seat.call) }

pub fn Exchange.has_left(self, seat: Seat) -> Bool { not @outboxes.has(seat) }

pub fn Exchange.has_output(self, seat: Seat) -> Bool { @outboxes.at(seat).has_output() }

pub fn Exchange.is_full(self, seat: Seat) -> Bool {
  @outboxes.get(seat) is some(waiting) and waiting.is_full()
}

pub fn Exchange.take_output(edit self, edit tx: Tx, seat: Seat) -> Output {
  claim changes_only(seat.call, old self, self)

  was_full = @is_full(seat)
  output = @outboxes.at_to_edit(seat).take_output()
  if was_full { tx.wake_all(seat.reader_bell()) }
  output
}

// Call this once a line with news in it has been written to the seat's caller.
pub fn Exchange.note_told(edit self, edit tx: Tx, seat: Seat, news: News) {
  claim changes_only(seat.call, old self, self)
  claim if (old @rooms).get(seat.call) is some(:talking(before)) {
    @rooms.get(seat.call) is some(:talking(after))
      and identical(after.current, before.current)
      and after.proposal?.proposer == before.proposal?.proposer
      and every side: Side { identical(after.accepted_by(side), before.accepted_by(side)) }
  }

  edit ongoing = @call_to_edit(seat) else return
  ongoing.note_told(seat.side, news, Clock.monotonic())
  tx.wake_all(seat.opposite().writer_bell())
}

fn Exchange.dismiss(edit self, edit tx: Tx, seat: Seat, why: Ending) {
  @release_all(edit tx, seat)
  @tell(edit tx, seat, wire.ended(why))
  @outboxes.at_to_edit(seat).close()
  tx.wake_all(seat.reader_bell())
  tx.wake_all(seat.timer_bell())
}

fn Exchange.tell_both(
  edit self,
  edit tx: Tx,
  id: CallId,
  line_for: fn(Side) -> Text,
  news: News? = none,
) {
  for side in Side.all {
    @tell(edit tx, Seat { call: id, side }, line_for(side), news)
  }
}

fn Exchange.tell(edit self, edit tx: Tx, seat: Seat, take line: Text, news: News? = none) {
  claim Exchange.send.calls.size == 1

  @send(edit tx, seat, line.into_bytes(), news)
}

fn Exchange.send(edit self, edit tx: Tx, seat: Seat, take message: List<u8>, news: News? = none) {
  @outboxes.at_to_edit(seat).add(message, news)
  tx.wake_all(seat.writer_bell())
}
