// The frames that wait for a caller who paces, and those that are on their way to them.
import shared_state { Queue, Visitor }
import ./call { Label }
import ./offer

const max_named_streams = 8

// What a frame counts for in the window, besides its payload.
const frame_overhead = 64

type Window = Int where 1 <= it <= 1_000_000
type MaxWaitMs = Int where 1 <= it <= 60_000

// A caller's settings. The frames of a stream that isn't in `max_waits` may wait for ever.
pub data Pace { window: Window, max_waits: Map<Text, Duration> }

// Reads "16000 sound=300 picture=500".
pub fn parse(text: Str) -> Pace? {
  words = text.words().list()
  window = try Window.of(try words.first()?.parse_digits(10))
  var max_waits = Map<Text, Duration>()
  for word in words[1..] {
    (stream, some(ms)) = word.cut('=') else return none
    if not offer.is_name(stream) or max_waits.has(stream) { return none }
    if max_waits.size == max_named_streams { return none }
    max_waits[stream] = Duration.from_ms(try MaxWaitMs.of(try ms.parse_digits(10)))
  }

  Pace { window, max_waits }
}

pub data Frame {
  sent: Label,        // as its sender gave it
  message: List<u8>,  // as its receiver gets it
  payload_size: Size,
  arrived: MonotonicTime,
}

data Waiting {
  frame: Frame,
  weight: Size,  // what it counts for against its outbox's limits
  serial: Size,  // counts up, to give the order in which the frames of different streams came
}

// One stream's waiting frames, oldest first, and their total weight.
type Lane { frames: Queue<Waiting> = Queue(), held: Size = 0 }

// A `ranking` below lists the streams by name, most important first. It's passed in each time,
// because a change of agreement reorders them.
pub type Pacer {
  pace: Frozen<Pace>,
  lanes: Map<Text, Lane> = Map(),  // An empty lane is removed.
  next_serial: Size = 0,
  unread: Queue<Size> = Queue(),  // what each frame that's on its way counts for
  on_its_way: Size = 0,           // their total
  read_count: Size = 0,
}

pub fn Pacer.new(take pace: Pace) -> Pacer { Pacer { pace: Frozen.of(pace) } }

pub fn Pacer.visit_tables(edit self, edit visitor: Visitor) {
  for _, edit lane in @lanes { lane.frames.visit(edit visitor) }
  @unread.visit(edit visitor)
}

pub fn Pacer.set_pace(edit self, take pace: Pace) { @pace = Frozen.of(pace) }

pub fn Pacer.held(self) -> Int { @lanes.map((_, lane) => lane.held).sum() }

pub type PaceRefusal = bad_pace | not_paced | too_many

// Takes the caller's word for how many frames they've read in all.
pub fn Pacer.note_read(edit self, count: Size) fails PaceRefusal {
  if count > @read_count + @unread.size() { fail :too_many }
  while @read_count < count {
    @on_its_way -= @unread.pop_front() else panic("more frames were read than sent")
    @read_count += 1
  }
}

pub fn Pacer.add(edit self, stream: Str, take frame: Frame, weight: Size) {
  edit lane = @lanes.get_or_insert_by(stream, () => Lane {})
  lane.held += weight
  lane.frames.push_back(Waiting { frame, weight, serial: @next_serial })
  @next_serial += 1
}

// Whether `frame` is first in its lane, and no more important stream has one.
spec fn Pacer.is_next(self, ranking: [Text], frame: Frame) -> Bool {
  any place in 0..ranking.size {
    @lanes.get(ranking[place]) is some(lane)
      and lane.frames.first() is some(waiting)
      and waiting.frame == frame
      and every above in 0..place { not @lanes.has(ranking[above]) }
  }
}

// Takes the next frame if the window has room, and counts it as on its way.
pub fn Pacer.release(edit self, ranking: [Text]) -> Frame? {
  claim (result is not none)
    == (old @on_its_way < @pace.window and any stream in ranking { (old @lanes).has(stream) })
  claim identical(@pace, old @pace)
  claim if result is some(frame) {
    (old self).is_next(ranking, frame) and @on_its_way == old @on_its_way + frame.payload_size + 64
  } else {
    identical(self, old self)
  }

  if @on_its_way >= @pace.window { return none }
  frame = try @take_next(ranking)
  @unread.push_back(frame.payload_size + frame_overhead)
  @on_its_way += frame.payload_size + frame_overhead
  frame
}

// Takes the oldest frame of the most important stream, whatever the window.
pub fn Pacer.take_next(edit self, ranking: [Text]) -> Frame? {
  claim (result is not none) == any stream in ranking { (old @lanes).has(stream) }
  claim if result is some(frame) { (old self).is_next(ranking, frame) }

  @take_oldest(try ranking.first_where(stream => @lanes.has(stream))).frame
}

fn Pacer.take_oldest(edit self, stream: Str) -> Waiting {
  edit lane = @lanes[stream]
  waiting = lane.frames.pop_front() else panic("an empty lane was kept")
  lane.held -= waiting.weight
  if lane.frames.is_empty() { @lanes.swap_remove(stream) }
  waiting
}

// When the next frame will be late. In each lane that's the oldest.
pub fn Pacer.next_deadline(self) -> MonotonicTime? {
  @lanes.filter_map((stream, _) => @deadline_of(stream)).min()
}

fn Pacer.deadline_of(self, stream: Str) -> MonotonicTime? {
  max_wait = try @pace.max_waits.get(stream)
  oldest = try @lanes.get(stream)?.frames.first()
  oldest.frame.arrived + max_wait
}

// Removes the frames that are late, and returns their senders' labels, oldest first.
pub fn Pacer.remove_late(edit self, now: MonotonicTime) -> List<Label> {
  var removed = List<Removed>()
  for stream in @lanes.keys() {
    while @deadline_of(stream) is some(deadline) and now >= deadline {
      removed.push(@take_oldest(stream).removed())
    }
  }

  oldest_first(removed)
}

// Removes frames that weigh `excess` or more, beginning with the oldest of the last of `streams`,
// and returns their senders' labels. If all their frames weigh less, it removes none.
pub fn Pacer.evict(edit self, streams: [Text], excess: Int) -> List<Label> {
  if streams.sum(stream => @lanes.get(stream)?.held else 0) < excess { return [] }
  var removed = List<Label>(), freed = 0
  for stream in reverse streams {
    while freed < excess and @lanes.has(stream) {
      waiting = @take_oldest(stream)
      freed += waiting.weight
      removed.push(waiting.frame.sent)
    }
  }

  removed
}

// Removes the frames of agreements before `oldest_kept`, and returns their senders' labels, oldest
// first. They can be anywhere in a lane, since a sender may use two agreements at once.
pub fn Pacer.remove_outdated(edit self, oldest_kept: Int) -> List<Label> {
  var removed = List<Removed>()
  for _, edit lane in @lanes {
    lane.frames.retain(waiting => {
      is_kept = waiting.frame.sent.agreement >= oldest_kept
      if not is_kept {
        lane.held -= waiting.weight
        removed.push(waiting.removed())
      }

      is_kept
    })
  }

  @lanes.retain((_, lane) => not lane.frames.is_empty())
  oldest_first(removed)
}

// What's needed to report a frame as dropped.
data Removed { sent: Label, serial: Size }

fn Waiting.removed(self) -> Removed { Removed { sent: @frame.sent, serial: @serial } }

fn oldest_first(removed: [Removed]) -> List<Label> {
  removed.sorted_by(each => each.serial).map(each => each.sent)
}
