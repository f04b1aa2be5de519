// What a caller has yet to be sent. Only their own task writes to their socket, so messages stay in
// order and a slow caller holds up nobody else.
import shared_state { Queue, Visitor }

pub type Outbox { messages: Queue<List<u8>> = Queue(), is_closed: Bool = false }

// If `is_last` is set, the connection ends after these bytes.
pub data Output { bytes: List<u8>, is_last: Bool }

pub fn Outbox.new() -> Outbox { Outbox {} }

pub fn Outbox.visit_tables(edit self, edit visitor: Visitor) { @messages.visit(edit visitor) }

pub fn Outbox.has_output(self) -> Bool { not @messages.is_empty() }

pub fn Outbox.add(edit self, take message: List<u8>) { @messages.push_back(message) }

pub fn Outbox.close(edit self) { @is_closed = true }

pub fn Outbox.take_output(edit self) -> Output {
  var bytes = List<u8>()
  while @messages.pop_front() is some(message) { bytes.extend(message) }

  Output { bytes, is_last: @is_closed }
}
