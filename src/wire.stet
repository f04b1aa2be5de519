// The bytes that callers and the relay send each other. README.md describes them. The word for a
// command or a reason is the name of its case, so renaming a case changes the protocol.
import ./agreement { Agreement, Side, Stream, Unworkable }
import ./call { Label, Refusal, Undeliverable, Who }
import ./offer { Direction, Mistake }
import ./pacer { PaceRefusal }

pub const max_line_size = 16 << 10
const max_frame_size = 64 << 10

// What a caller may send before they're in a call.
pub type Dial = open(offer: Str) | host(code: Str, offer: Str) | join(code: Str, offer: Str)

pub fn parse_dial(line: Str) -> Dial? {
  match line.cut(' ') {
    ("open", some(offered)) => :open(offered)
    ("host", some(rest)) => {
      (code, offered) = rest.cut(' ')
      :host(code, try offered)
    }
    ("join", some(rest)) => {
      (code, offered) = rest.cut(' ')
      :join(code, try offered)
    }
    else => none
  }
}

pub type DialRefusal =
  | bad_code
  | code_in_use   // A call under that code is waiting for a guest, or under way.
  | no_such_call  // Nobody is waiting under that code, or someone else has joined them.

// Whether a word has the form of the codes that the relay gives out.
pub fn is_code(word: Str) -> Bool {
  word.size == 32 and word.bytes.all(byte => byte is '0'..='9' | 'a'..='f')
}

// What a caller may send once they're in a call.
pub type Command =
  | frame(label: Label, payload: List<u8>)
  | propose(offer: Text)
  | accept(id: Int, by: Who?)  // `by` is whose proposal it has to be.
  | reject(id: Int)
  | pace(settings: Text)
  | got(count: Size)
  | ping
  | bye

// Why a connection is being closed.
pub type Ending = bye | peer_left | bad_command | too_long | idle | full | shutdown

// Returns the first command in `input` and its size, or none if it hasn't all arrived.
pub fn next_command(input: [u8]) -> (Command, Size)? fails Ending {
  line_size = input.find_or_end('\n')
  if line_size > max_line_size { fail :too_long }
  if line_size == input.size { return none }

  line = input[..line_size].utf8() else fail :bad_command
  command: Command = match line.words().list() {
    ["frame", id, number, size] => {
      label = parse_label(id, number) else fail :bad_command
      payload = try payload_in(input[line_size + 1..], size)
      return (:frame(label, payload), line_size + 1 + payload.size + 1)
    }
    ["propose", ..] => :propose(line.trim_start().trim_prefix("propose"))
    ["accept", id] => :accept(parse_count(id) else fail :bad_command, none)
    ["accept", id, word] => {
      by = Who.from_name(word) else fail :bad_command
      :accept(parse_count(id) else fail :bad_command, by)
    }
    ["reject", id] => :reject(parse_count(id) else fail :bad_command)
    ["pace", ..] => :pace(line.trim_start().trim_prefix("pace"))
    // A count that's too large for a Size is still a count, and more than were sent.
    ["got", count] => :got(count.bytes.parse_size_clamped() else fail :bad_command)
    ["ping"] => :ping
    ["bye"] => :bye
    else => fail :bad_command
  }

  (command, line_size + 1)
}

fn parse_label(id: Str, number: Str) -> Label? {
  Label { agreement: try parse_count(id), number: try offer.parse_number(number) }
}

fn parse_count(word: Str) -> Size? { Size.of(try word.parse_digits(10)) }

// The newline after a payload catches a wrong size, before media can be taken for commands.
fn payload_in(rest: [u8], size_word: Str) -> [u8]? fails Ending {
  size = parse_count(size_word) else fail :bad_command
  if size > max_frame_size { fail :too_long }
  if (try rest.get(size)) != '\n' { fail :bad_command }
  rest[..size]
}

pub fn frame(label: Label, payload: [u8]) -> List<u8> {
  concat(["frame {label.agreement} {label.number} {payload.size}\n", payload, "\n"])
}

pub fn dropped(label: Label, why: Undeliverable) -> Text {
  "dropped {label.agreement} {label.number} {why.name}\n"
}

pub fn waiting(code: Str) -> Text { "waiting {code}\n" }

// Pass a caught failure as `() => fail why`, since a parameter can't be one of several types.
pub fn refused(
  command: Str,
  why: fn() -> never fails DialRefusal | Mistake | Unworkable | Refusal | PaceRefusal,
) -> Text {
  reason: Str = why() catch failure {
    match failure {
      DialRefusal(refusal) => refusal.name
      Mistake(mistake) => mistake.name
      Unworkable(problem) => problem.name
      Refusal(refusal) => refusal.name
      PaceRefusal(refusal) => refusal.name
    }
  }

  "refused {command} {reason}\n"
}

pub fn ended(why: Ending) -> Text { "ended {why.name}\n" }

pub fn agreed(terms: Agreement, reader: Side) -> Text {
  "agreed {terms.id}{streams_for(terms, reader)}\n"
}

pub fn proposed(terms: Agreement, by: Side, reader: Side) -> Text {
  "proposed {terms.id} {call.who(by, reader).name}{streams_for(terms, reader)}\n"
}

pub fn accepted(id: Int) -> Text { "accepted {id}\n" }

pub fn rejected(id: Int, by: Side, reader: Side) -> Text {
  "rejected {id} {call.who(by, reader).name}\n"
}

pub fn expired(id: Int) -> Text { "expired {id}\n" }

pub fn paced() -> Text { "paced\n" }

pub fn pong() -> Text { "pong\n" }

// Each caller sees the streams with their own directions and numbers.
fn streams_for(terms: Agreement, reader: Side) -> Text {
  var text = ""
  for stream in terms.streams {
    text.add(" | {stream.name} {direction_for(stream, reader).name},")
    text.add(" {stream.numbers.of(reader)} {stream.format} {stream.kbps}")
    for name, range in stream.parameters { text.add(" {name}={range}") }
  }

  text
}

fn direction_for(stream: Stream, reader: Side) -> Direction {
  if not stream.sends.of(reader) { return :receive }
  if stream.sends.of(reader.other()) { :both } else { :send }
}
