// What a caller has yet to be sent. Only one task writes to their socket, so messages stay in order
// and a slow caller holds up nobody else.
import shared_state { Queue, Visitor }
import ./call { Label, News }
import ./pacer { Frame, Pace, PaceRefusal, Pacer }

// Frames are turned away at the first limit, which leaves room to propose a cheaper agreement.
const max_backlog_for_frames = 512 << 10
const max_backlog = 768 << 10

// Roughly what a message takes in memory besides its bytes.
const message_overhead = 64

// A backlog goes out in writes of about this size, so that it makes room for frames as it goes.
const write_size = 64 << 10

data Message { bytes: List<u8>, news: News? }

pub type Outbox {
  messages: Queue<Message> = Queue(),
  backlog: Size = 0,
  is_closed: Bool = false,
  pacer: Pacer? = none,  // Once a caller paces, their frames wait here before they're added.
}

pub data Output { bytes: List<u8>, news: List<News>, is_last: Bool }

pub fn Outbox.new() -> Outbox { Outbox {} }

pub fn Outbox.visit_tables(edit self, edit visitor: Visitor) {
  @messages.visit(edit visitor)
  if edit @pacer is some(paced) { paced.visit_tables(edit visitor) }
}

pub fn Outbox.has_output(self) -> Bool { not @messages.is_empty() }

// What a message counts for against the limits.
fn weight(bytes: [u8]) -> Size { bytes.size + message_overhead }

fn Outbox.held(self) -> Int { @backlog + (@pacer?.held() else 0) }

pub fn Outbox.has_room_for_frame(self) -> Bool { @held() < max_backlog_for_frames }

pub fn Outbox.is_full(self) -> Bool { @held() >= max_backlog }

// This never refuses, because a caller mustn't miss a change of agreement. What bounds the backlog
// is that a full outbox stops new frames, new proposals and its own caller's commands. Each
// frame of theirs that's waiting for a paced peer can still add one `dropped`.
pub fn Outbox.add(edit self, take bytes: List<u8>, news: News? = none) {
  @backlog += weight(bytes)
  @messages.push_back(Message { bytes, news })
}

pub fn Outbox.close(edit self) { @is_closed = true }

pub fn Outbox.take_output(edit self) -> Output {
  var bytes = List<u8>(), news = List<News>()
  while bytes.size < write_size and @messages.pop_front() is some(message) {
    @backlog -= weight(message.bytes)
    bytes.extend(message.bytes)
    if message.news is some(item) { news.push(item) }
  }

  Output { bytes, news, is_last: @is_closed and not @has_output() }
}

// The rest is for a caller who paces. Only their outbox touches their Pacer, which has the rules.

pub fn Outbox.is_paced(self) -> Bool { @pacer is not none }

pub fn Outbox.set_pace(edit self, take pace: Pace) {
  claim @is_paced()  // The claims on carrying a frame go by that.

  if edit @pacer is some(paced) { paced.set_pace(pace) } else { @pacer = Pacer(pace) }
}

pub fn Outbox.note_read(edit self, count: Size) fails PaceRefusal {
  edit paced = @pacer else fail :not_paced
  paced.note_read(count)
}

pub fn Outbox.frame_deadline(self) -> MonotonicTime? { @pacer?.next_deadline() }

// The methods below may only be called once `is_paced`.
fn Outbox.paced(self) -> edit Pacer {
  edit paced = @pacer else panic("the caller doesn't pace")
  paced
}

pub fn Outbox.hold(edit self, stream: Str, take frame: Frame) {
  frame_weight = weight(frame.message)
  @paced().add(stream, frame, frame_weight)
}

// Takes the next waiting frame, if the window has room.
pub fn Outbox.release(edit self, ranking: [Text]) -> Frame? { @paced().release(ranking) }

pub fn Outbox.release_past_window(edit self, ranking: [Text]) -> Frame? {
  @paced().take_next(ranking)
}

// Makes room for a frame if removing waiting frames of `lesser_streams` can. Like the next two, it
// returns the senders' labels of those that it removed.
pub fn Outbox.make_room(edit self, lesser_streams: [Text]) -> List<Label> {
  excess = @held() - (max_backlog_for_frames - 1)
  @paced().evict(lesser_streams, excess)
}

pub fn Outbox.remove_late(edit self, now: MonotonicTime) -> List<Label> {
  @paced().remove_late(now)
}

pub fn Outbox.remove_outdated(edit self, oldest_kept: Int) -> List<Label> {
  @paced().remove_outdated(oldest_kept)
}
