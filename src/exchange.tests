// Plays random steps by five callers on the exchange and on a model, and compares all that each
// caller is sent. They dial, talk, fall behind in reading and hang up, while time passes.
import ./agreement { Unworkable }
import ./model { Model }
import ./samples { Kind, Ranked, Sample, Simple }

const caller_count = 5

type Caller = Int where 0 <= it < caller_count

// A step names a call or an id by how far it is behind the latest, so -1 doesn't exist yet.
type Behind = Int where -1 <= it <= 2

// Each limit, and just short of it.
table Pause       | time: Duration {
  blink           | 1ms
  half_deadline   | 60s  // This lets one deadline fall while another is running.
  nearly_deadline | 119999ms
  deadline        | 120s
}

table Backlog      | size: Int {
  nearly_no_frames | (512 << 10) - 1
  no_frames        | 512 << 10
  nearly_full      | (768 << 10) - 1
  full             | 768 << 10
}

// What an `accept` says of whose proposal it means.
table Naming | word: Str {
  nobody     | ""
  mine       | "you"
  peers      | "peer"
}

type Dialing =
  | open(Simple)
  | host(Behind, Simple)
  | join(Behind, Simple)
  | join_with_anything(Behind, Sample)

type Talking =
  | change(Simple)  // Random steps seldom finish a change, so here both callers accept at once.
  | propose(Simple)
  | propose_anything(Sample)
  | propose_and_accept(Simple)
  | accept_latest(Naming)
  | accept(Behind, Naming)
  | reject(Behind)
  | ping
  | wait(Pause)
  | read_and_wait(Pause)  // Both callers read first, which starts their deadlines.
  | fall_behind(Backlog)
  | catch_up
  | hang_up(says_bye: Bool)

// The caller dials if they aren't in a call, and talks if they are.
data Step { caller: Caller, dialing: Dialing, talking: Talking }

// A small frame counts for 68 bytes.
table Window        | size: Int {
  smallest          | 1
  two_frames        | 136
  beyond_two_frames | 137
  largest           | 1_000_000
}

table Payload | size: Int {
  small       | 4
  largest     | 64 << 10
}

// A stream's place in its sender's offer.
type Place = Int where 0 <= it <= 2

data Burst { places: [Place; 4], is_late_to_switch: Bool = false, payload: Payload = :small }

// These are as long as one blink or two, and as half a deadline.
table MaxWait | time: Duration {
  shortest    | 1ms
  short       | 2ms
  longest     | 60s
}

data Settings { window: Window, max_waits: Map<Kind, MaxWait> = Map() }

type Pacing =
  | pace(Settings)
  | blink
  | run_timer
  | got(Behind)  // A count is behind the number of frames that were sent.
  | burst(Burst)
  | reorder(Ranked)
  | talk(Talking)

type Trial { model: Model = Model(), seats: Map<Int, Seat> = Map(), frame_count: Int = 0 }

fn Trial.open(edit self, caller: Int, sample: Sample) {
  (code, offered) = (@model.code(-1), offer.parse(sample.written()))
  @seats[caller] = shared_state.change(Calls, (calls, tx) => calls.open(edit tx, code, offered))
  expect @model.host(caller, code, sample)
}

fn Trial.host(edit self, caller: Int, behind: Behind, sample: Sample) {
  (code, offered) = (@model.code(behind), offer.parse(sample.written()))
  is_free = @model.host(caller, code, sample)
  seat = shared_state.change(Calls, (calls, tx) => calls.host(edit tx, code, offered)) catch _ {
    expect not is_free
    return
  }

  expect is_free
  @seats[caller] = seat
}

fn Trial.join(edit self, caller: Int, behind: Behind, sample: Sample) {
  (code, offered) = (@model.code(behind), offer.parse(sample.written()))
  refusal = @model.join(caller, code, sample)
  seat = shared_state.change(Calls, (calls, tx) => calls.join(edit tx, code, offered)) catch e {
    expect refusal == match e {
      Unworkable(why) => why.name
      DialRefusal(why) => why.name
    }

    return
  }

  expect refusal is none
  @seats[caller] = seat
}

// Sends a command to the exchange, and has `in_model` do the same unless the call has ended.
fn Trial.say(edit self, caller: Int, line: Str, in_model: fn(edit Model)) {
  (command, _) = wire.next_command("{line}\n") else panic("only part of a command")
  seat = @seats[caller]
  shared_state.change(Calls, (calls, tx) => calls.handle(edit tx, seat, command))
  if @model.has_ended(caller) { return }
  if not line.starts_with("frame") {
    @model.notice_deadline(caller)
    @model.notice_late_both_ways(caller)
  }

  in_model(edit @model)
}

fn Trial.propose(edit self, caller: Int, sample: Sample) {
  @say(caller, "propose {sample.written()}", expected => expected.propose(caller, sample))
}

fn Trial.id(self, caller: Int, behind: Int) -> Int { max(@model.last_id(caller) - behind, 0) }

fn Trial.accept(edit self, caller: Int, behind: Behind, naming: Naming = :nobody) {
  id = @id(caller, behind)
  @say(
    caller,
    "accept {id} {naming.word}".trim_end(),
    expected => expected.accept(caller, id, naming.word),
  )
}

// Sends a frame with each of a Simple offer's numbers, under each recent id.
fn Trial.send_frames(edit self, caller: Int) {
  for behind in 0..4 {
    for place in 0..2 {
      @send_frame(caller, @id(caller, behind), place, "from {caller}\nbye")
    }
  }
}

fn Trial.send_frame(edit self, caller: Int, id: Int, place: Place, payload: Str) {
  number = Simple {}.sample().number(place, 0)
  @say(
    caller,
    "frame {id} {number} {payload.size}\n{payload}",
    expected => expected.send_frame(caller, id, number, payload),
  )
}

// One long message stands for all that the caller hasn't read.
fn Trial.fall_behind(edit self, caller: Int, backlog: Backlog) {
  filler = "-".repeat(max(backlog.size - @model.backlog(caller) - 64 - 1, 0))
  seat = @seats[caller]
  shared_state.change(Calls, (calls, tx) => calls.tell(edit tx, seat, "{filler}\n"))
  @model.tell(caller, filler)
}

// Takes all of a caller's output, as their connection would.
fn Trial.catch_up(edit self, caller: Int) {
  seat = @seats[caller]
  var heard = List<u8>(), is_closed = false
  shared_state.change(Calls, (calls, tx) => calls.expire_proposal(edit tx, seat))
  while not is_closed and shared_state.read(Calls, calls => calls.has_output(seat)) {
    output = shared_state.change(Calls, (calls, tx) => calls.take_output(edit tx, seat))
    heard.extend(output.bytes)
    is_closed = output.is_last
    for news in output.news {
      shared_state.change(Calls, (calls, tx) => calls.note_told(edit tx, seat, news))
    }
  }

  @model.notice_deadline(caller)
  expect heard.utf8_lossy() == @model.read(caller)
  expect is_closed == @model.has_ended(caller)
  if is_closed { @disconnect(caller) }
}

fn Trial.disconnect(edit self, caller: Int) {
  seat = @seats.swap_remove(caller) else panic("not in a call")
  shared_state.change(Calls, (calls, tx) => calls.leave(edit tx, seat))
  @model.disconnect(caller)
}

// The caller, and their peer if there is one.
fn Trial.party_of(self, caller: Int) -> List<Int> {
  @seats.keys().filter(other => @seats[other].call == @seats.get(caller)?.call)
}

fn Trial.dial(edit self, caller: Int, dialing: Dialing) {
  match dialing {
    :open(simple) => @open(caller, simple.sample())
    :host(behind, simple) => @host(caller, behind, simple.sample())
    :join(behind, simple) => @join(caller, behind, simple.sample())
    :join_with_anything(behind, sample) => @join(caller, behind, sample)
  }
}

fn Trial.change(edit self, caller: Int, sample: Sample) {
  @propose(caller, sample)
  for member in @party_of(caller) { @accept(member, 0) }
}

fn Trial.talk(edit self, caller: Int, talking: Talking) {
  match talking {
    :change(simple) => @change(caller, simple.sample())
    :propose(simple) => @propose(caller, simple.sample())
    :propose_anything(sample) => @propose(caller, sample)
    :propose_and_accept(simple) => {
      @propose(caller, simple.sample())
      @accept(caller, 0, :mine)
    }
    :accept_latest(naming) => @accept(caller, 0, naming)
    :accept(behind, naming) => @accept(caller, behind, naming)
    :reject(behind) => {
      id = @id(caller, behind)
      @say(caller, "reject {id}", expected => expected.reject(caller, id))
    }
    :ping => @say(caller, "ping", expected => expected.tell(caller, "pong"))
    :wait(pause) => {
      _ = tasks.sleep(pause.time)
      @model.wait(pause.time)
    }
    :read_and_wait(pause) => {
      for member in @party_of(caller) { @catch_up(member) }
      @talk(caller, :wait(pause))
    }
    :fall_behind(backlog) => @fall_behind(caller, backlog)
    :catch_up => @catch_up(caller)
    :hang_up(true) => @say(caller, "bye", expected => expected.hang_up(caller))
    :hang_up(false) => @disconnect(caller)
  }
}

// The steps come in fours to make long runs, in which a call lives through several changes.
test "the calls follow their model, and leave nothing behind" (rounds: List<[Step; 4]>)
    with Calls = new() {
  var trial = Trial {}
  for host in [0, 2] {
    trial.dial(host, :open(Simple {}))
    trial.dial(host + 1, :join(0, Simple { is_swapped: true }))
  }

  for steps in rounds {
    for Step { caller, dialing, talking } in steps {
      if trial.seats.has(caller) {
        trial.talk(caller, talking)
      } else {
        trial.dial(caller, dialing)
      }

      for member in trial.party_of(caller) { trial.send_frames(member) }
    }
  }

  trial.finish()
}

data Redial { steps: [(Caller, Simple, Talking); 4], leaver: Caller, says_bye: Bool }

// A caller with no seat redials. One who has been hung up on keeps theirs until they next read.
test "calls under one code follow the model" (rounds: List<Redial>) with Calls = new() {
  var trial = Trial {}
  trial.dial(0, :host(-1, Simple {}))
  trial.dial(1, :join(0, Simple {}))
  for Redial { steps, leaver, says_bye } in rounds {
    for (caller, simple, talking) in steps {
      if not trial.seats.has(caller) { trial.dial(caller, :host(0, simple)) }
      if not trial.seats.has(caller) { trial.dial(caller, :join(0, simple)) }
      if trial.seats.has(caller) { trial.talk(caller, talking) }
      for member in trial.seats.keys() { trial.send_frames(member) }
    }

    if trial.seats.has(leaver) { trial.talk(leaver, :hang_up(says_bye)) }
  }

  trial.finish()
}

fn Trial.finish(edit self) {
  for caller in @seats.keys() {
    @catch_up(caller)
    if @seats.has(caller) { @disconnect(caller) }
  }

  expect shared_state.read(Calls, calls => calls.rooms.is_empty() and calls.outboxes.is_empty())
  expect shared_state.read(Calls, calls => calls.serials.is_empty())
}

test "frames and proposals stop exactly at their limits on a backlog" with Calls = new() {
  var trial = Trial {}
  trial.dial(0, :open(Simple {}))
  trial.dial(1, :join(0, Simple {}))
  slow = each(0, 1)
  trial.fall_behind(slow, each(Backlog.all))
  trial.send_frames(1 - slow)
  trial.talk(1 - slow, :change(Simple { is_swapped: true }))
  for caller in 0..2 { trial.catch_up(caller) }
}

// Nothing expires a proposal while the writes to both callers are blocked, but their commands are
// still run.
test "a proposal whose time is up can't be answered, or block another" {
  var calls = Exchange {}, tx = Tx.for_test()
  offered = "99 | sound both, 1 opus 5"
  host = calls.open(edit tx, "c", offer.parse(offered))
  guest = calls.join(edit tx, "c", offer.parse(offered))
  calls.handle(edit tx, guest, :propose(offered))
  calls.handle(edit tx, guest, :accept(2, none))
  _ = calls.take_output(edit tx, host)
  for seat in [host, guest] { calls.note_told(edit tx, seat, :proposed(2)) }
  _ = tasks.sleep(120s)

  (command, reply) = each(
    (Command.accept(2, none), "refused accept no_such_proposal"),
    (Command.reject(2), "refused reject no_such_proposal"),
    (Command.propose(offered), "proposed 3 you | sound both, 1 opus 5"),
  )
  calls.handle(edit tx, host, command)
  expect calls.take_output(edit tx, host).bytes.utf8_lossy() == "expired 2\n{reply}\n"
}

test "the seats of an ended call can't touch the next one under its code" {
  var calls = Exchange {}, tx = Tx.for_test()
  offered = offer.parse("99 | sound both, 1 opus 5")
  old_seats = [calls.open(edit tx, "c", offered), calls.join(edit tx, "c", offered)]
  calls.handle(edit tx, old_seats[0], :bye)

  host = calls.open(edit tx, "c", offered)
  for seat in old_seats {
    calls.handle(edit tx, seat, :ping)
    expect calls.take_output(edit tx, seat).is_last
    calls.leave(edit tx, seat)
  }

  _ = calls.join(edit tx, "c", offered)
  expect calls.take_output(edit tx, host).bytes.utf8_lossy()
    == "waiting c\nagreed 1 | sound both, 1 opus 5\n"
}

fn Trial.pace(edit self, caller: Int, pacing: Pacing) {
  match pacing {
    :pace(settings) => {
      max_waits = Map.of_pairs(settings.max_waits.map((kind, limit) => (kind, limit.time)))
      named = max_waits.map((kind, time) => " {kind.name}={time.ms()}").join("")
      window = settings.window.size
      @say(caller, "pace {window}{named}", expected => expected.pace(caller, window, max_waits))
    }
    :blink => @talk(caller, :wait(:blink))
    :run_timer => {
      seat = @seats[caller]
      due = shared_state.read(Calls, calls => calls.frame_deadline(seat))
      expect due.map(at => at - Clock.monotonic()) == @model.time_to_late(caller)
      shared_state.change(Calls, (calls, tx) => calls.drop_late(edit tx, seat))
      @model.notice_late(caller)
    }
    :got(behind) => {
      count = max(@model.frames_sent(caller) - behind, 0)
      @say(caller, "got {count}", expected => expected.got(caller, count))
    }
    :burst(Burst { places, is_late_to_switch, payload }) => for place in places {
      @frame_count += 1
      id = @id(caller, if is_late_to_switch { 1 } else { 0 })
      @send_frame(caller, id, place, "{@frame_count}".pad_end(payload.size))
    }
    :reorder(ranked) => @change(caller, ranked.sample())
    :talk(talking) => @talk(caller, talking)
  }
}

// A call of three streams between callers 0 and 1.
fn three_streams() -> Trial {
  var trial = Trial {}
  trial.open(0, Ranked {}.sample())
  trial.join(1, 0, Ranked {}.sample())
  trial
}

// A step's Bool is true if it's the host's.
data Round { burst: Burst, steps: [(Bool, Pacing); 3] }

// The guest paces from the start, and the host may. Another call goes on beside theirs.
test "a paced call follows the model" (first: Settings, rounds: List<Round>) with Calls = new() {
  var trial = three_streams()
  trial.dial(2, :open(Simple {}))
  trial.dial(3, :join(0, Simple {}))
  trial.pace(1, :pace(first))
  for Round { burst, steps } in rounds {
    if trial.seats.has(0) { trial.pace(0, :burst(burst)) }
    for (is_hosts, pacing) in steps {
      caller = if is_hosts { 0 } else { 1 }

      if trial.seats.has(caller) { trial.pace(caller, pacing) }
    }

    trial.send_frames(2)
  }

  trial.finish()
}

test "waiting frames count exactly toward the limits on a backlog" with Calls = new() {
  var trial = three_streams()
  trial.pace(1, :pace(Settings { window: :smallest }))
  trial.pace(0, :burst(Burst { places: [0, 2, 1, 2] }))
  trial.fall_behind(1, each(Backlog.all))
  trial.pace(0, :burst(Burst { places: [each(0..3), 0, 0, 0] }))
  trial.propose(0, Ranked {}.sample())
  trial.finish()
}

// The first sound frame finds room, so the second needs as much to be freed as the first weighs.
// The picture's number has two more digits than the sound's, so "ssss" weighs just what "pp" does.
test "frames are only dropped to make room if that makes enough" with Calls = new() {
  var trial = three_streams()
  trial.pace(1, :pace(Settings { window: :smallest }))
  for _ in 0..2 { trial.send_frame(0, 1, 1, "pp") }
  trial.fall_behind(1, :nearly_no_frames)
  for payload in [each("sss", "ssss", "sssss"), "next"] { trial.send_frame(0, 1, 0, payload) }
  trial.finish()
}

test "waiting frames take their order from the new agreement, and then from the old" (
  kinds: [Kind; 4],
  room: samples.Small,
) with Calls = new() {
  var trial = three_streams()
  trial.pace(1, :pace(Settings { window: :smallest }))
  trial.pace(0, :burst(Burst { places: [0, 2, 1, 0] }))
  trial.change(1, Ranked { kinds, room }.sample())
  for _ in 0..3 { trial.pace(1, :got(0)) }
  trial.finish()
}
