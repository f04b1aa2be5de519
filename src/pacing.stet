// What the exchange does for a caller who paces. Each `seat` here is that caller's.
part of exchange

spec fn changes_only_outboxes(id: CallId, before: Exchange, after: Exchange) -> Bool {
  changes_only(id, before, after)
    and identical(after, Exchange { ..before, outboxes: after.outboxes })
}

fn Exchange.set_pace(edit self, edit tx: Tx, seat: Seat, text: Str) fails PaceRefusal {
  claim changes_only_outboxes(seat.call, old self, self)

  pace = pacer.parse(text) else fail :bad_pace
  @outboxes.at_to_edit(seat).set_pace(pace)
  @tell(edit tx, seat, wire.paced())
  @drop_late(edit tx, seat)
  tx.wake_all(seat.timer_bell())
  @release(edit tx, seat)
}

fn Exchange.note_read(edit self, edit tx: Tx, seat: Seat, count: Size) fails PaceRefusal {
  claim changes_only_outboxes(seat.call, old self, self)

  @outboxes.at_to_edit(seat).note_read(count)
  @release(edit tx, seat)
}

// Drops what should give way to a new frame of `stream`: the late frames, and then, if the outbox
// still has no room, less important ones. Returns whether it has room now.
fn Exchange.make_room(edit self, edit tx: Tx, seat: Seat, stream: Str) -> Bool {
  claim changes_only_outboxes(seat.call, old self, self)
  claim before Exchange.send(_, _, to, _, _) { to == seat.opposite() }

  @drop_late(edit tx, seat)
  ranking = @ranking(seat)
  place = ranking.find(stream) else panic("a frame's stream isn't in either agreement")
  evicted = @outboxes.at_to_edit(seat).make_room(ranking[place + 1..])
  @report_dropped(edit tx, seat, evicted, :congested)
  @outboxes.at(seat).has_room_for_frame()
}

// Puts a frame with those that are waiting, which it leaves at once if the window has room.
fn Exchange.hold(edit self, edit tx: Tx, seat: Seat, stream: Str, take frame: Frame) {
  claim changes_only_outboxes(seat.call, old self, self)
  claim before Exchange.send(_, _, to, _, _) { to == seat }

  @outboxes.at_to_edit(seat).hold(stream, frame)
  tx.wake_all(seat.timer_bell())
  @release(edit tx, seat)
}

fn Exchange.release(edit self, edit tx: Tx, seat: Seat) {
  claim changes_only_outboxes(seat.call, old self, self)
  claim before Exchange.send(_, _, to, message, _) {
    to == seat and last Pacer.release returned some(frame) and message == frame.message
  }

  ranking = @ranking(seat)
  while @outboxes.at_to_edit(seat).release(ranking) is some(frame) {
    @send(edit tx, seat, frame.message)
  }
}

// At the end of a call, the window holds nothing back.
fn Exchange.release_all(edit self, edit tx: Tx, seat: Seat) {
  claim changes_only_outboxes(seat.call, old self, self)

  if not @is_paced(seat) { return }
  ranking = @ranking(seat)
  while @outboxes.at_to_edit(seat).release_past_window(ranking) is some(frame) {
    @send(edit tx, seat, frame.message)
  }
}

// When the next frame that's waiting for this seat will be late.
pub fn Exchange.frame_deadline(self, seat: Seat) -> MonotonicTime? {
  @outboxes.get(seat)?.frame_deadline()
}

pub fn Exchange.drop_late(edit self, edit tx: Tx, seat: Seat) {
  claim changes_only_outboxes(seat.call, old self, self)

  deadline = @frame_deadline(seat) else return
  now = Clock.monotonic()
  if now < deadline { return }  // Editing an outbox copies it, so look first.
  @report_dropped(edit tx, seat, @outboxes.at_to_edit(seat).remove_late(now), :late)
}

fn Exchange.drop_late_both_ways(edit self, edit tx: Tx, seat: Seat) {
  claim changes_only_outboxes(seat.call, old self, self)

  @drop_late(edit tx, seat)
  @drop_late(edit tx, seat.opposite())
}

// An app keeps two agreements, so it couldn't read a frame from before the one that was replaced.
fn Exchange.drop_outdated(edit self, edit tx: Tx, seat: Seat, replaced_id: Int) {
  claim changes_only_outboxes(seat.call, old self, self)

  if not @is_paced(seat) { return }
  outdated = @outboxes.at_to_edit(seat).remove_outdated(replaced_id)
  @report_dropped(edit tx, seat, outdated, :no_such_agreement)
}

// Tells the sender of frames that were waiting for `seat`.
fn Exchange.report_dropped(
  edit self,
  edit tx: Tx,
  seat: Seat,
  labels: [Label],
  why: Undeliverable,
) {
  claim changes_only_outboxes(seat.call, old self, self)

  for sent in labels { @tell(edit tx, seat.opposite(), wire.dropped(sent, why)) }
  if not labels.is_empty() { tx.wake_all(seat.reader_bell()) }
}

fn Exchange.ranking(self, seat: Seat) -> List<Text> {
  if @rooms.at(seat.call) is :talking(ongoing) { ongoing.ranking() } else { [] }
}

fn Exchange.is_paced(self, seat: Seat) -> Bool {
  @outboxes.get(seat) is some(waiting) and waiting.is_paced()
}
