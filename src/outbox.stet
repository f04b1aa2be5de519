// What a caller has yet to be sent. Only one task writes to their socket, so messages stay in order
// and a slow caller holds up nobody else.
import shared_state { Queue, Visitor }
import ./call { Label, News }
import ./pacer { Pace, Pacer }

// Frames are turned away at the first limit, which leaves room to propose a cheaper agreement.
const max_backlog_for_frames = 512 << 10
const max_backlog = 768 << 10

// Roughly what a message takes in memory besides its bytes.
const message_overhead = 64

// A backlog goes out in writes of about this size, so that it makes room for frames as it goes.
const write_size = 64 << 10

data Message { bytes: List<u8>, news: News? }

pub type Outbox {
  messages: Queue<Message> = Queue(),
  backlog: Size = 0,
  is_closed: Bool = false,
  pub pacer: Pacer? = none,  // Once a caller paces, their frames wait here before they're added.
}

pub data Output { bytes: List<u8>, news: List<News>, is_last: Bool }

pub fn Outbox.new() -> Outbox { Outbox {} }

pub fn Outbox.visit_tables(edit self, edit visitor: Visitor) {
  @messages.visit(edit visitor)
  if edit @pacer is some(paced) { paced.visit_tables(edit visitor) }
}

pub fn Outbox.has_output(self) -> Bool { not @messages.is_empty() }

// What a message counts for against the limits.
pub fn weight(bytes: [u8]) -> Size { bytes.size + message_overhead }

fn Outbox.held(self) -> Int { @backlog + (@pacer?.held() else 0) }

pub fn Outbox.has_room_for_frame(self) -> Bool { @held() < max_backlog_for_frames }

// Makes room for a frame if removing waiting frames of `lesser_streams` can, and returns their
// senders' labels.
pub fn Outbox.make_room(edit self, lesser_streams: [Text]) -> List<Label> {
  excess = @held() - (max_backlog_for_frames - 1)
  if edit @pacer is some(paced) { paced.evict(lesser_streams, excess) } else { [] }
}

pub fn Outbox.is_full(self) -> Bool { @held() >= max_backlog }

// This never refuses, because a caller mustn't miss a change of agreement. What bounds the backlog
// is that a full outbox stops new frames, new proposals and its own caller's commands. Each
// frame of theirs that's waiting for a paced peer can still add one `dropped`.
pub fn Outbox.add(edit self, take bytes: List<u8>, news: News? = none) {
  @backlog += weight(bytes)
  @messages.push_back(Message { bytes, news })
}

pub fn Outbox.set_pace(edit self, take pace: Pace) {
  if edit @pacer is some(paced) { paced.set_pace(pace) } else { @pacer = Pacer(pace) }
}

pub fn Outbox.close(edit self) { @is_closed = true }

pub fn Outbox.take_output(edit self) -> Output {
  var bytes = List<u8>(), news = List<News>()
  while bytes.size < write_size and @messages.pop_front() is some(message) {
    @backlog -= weight(message.bytes)
    bytes.extend(message.bytes)
    if message.news is some(item) { news.push(item) }
  }

  Output { bytes, news, is_last: @is_closed and not @has_output() }
}
