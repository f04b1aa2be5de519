// What one caller can handle, and how they write that down:
//
//     2000 | sound both, 111 opus 16-64 rate=8000-48000, 0 pcmu 64 | screen receive, 98 av1 200-900

const max_streams = 8
const max_formats_per_stream = 16
const max_parameters_per_format = 8
const max_name_size = 32

pub type Amount = Int where 0 <= it <= 1_000_000_000

// Both ends are included.
pub data Range { low: Amount, high: Amount } where low <= high

pub type Direction = send | receive | both

pub data Format {
  stream: Text,
  name: Text,
  kbps: Range,  // for one direction
  parameters: Map<Text, Range>,
}

// Both maps are in the caller's order, so the most important stream and the best format come first.
pub data Offer {
  limit_kbps: Amount,
  streams: Map<Text, Direction>,
  formats: Map<u8, Format>,  // by the caller's own number for each
}

// How far down its caller listed a stream, counting from 0.
pub spec fn Offer.stream_place(self, stream: Text) -> Int { @streams.keys().find(stream) else 0 }

// The same for a format, among those of its stream.
pub spec fn Offer.format_place(self, stream: Text, number: u8) -> Int {
  @formats.keys().filter(each => @formats.get(each)?.stream == stream).find(number) else 0
}

// Returns the numbers of one stream's formats, best first.
pub fn Offer.numbers_for(self, stream: Text) -> List<u8> {
  claim every number in result {
    @formats.get(number) is some(format) and format.stream == stream
  }

  claim every number, format in @formats {
    if format.stream == stream { result.has(number) }
  }

  claim every place, number in result { @format_place(stream, number) == place }

  @formats.keys().filter(number => @formats.get(number)?.stream == stream)
}

pub type Mistake =
  | bad_limit
  | bad_stream
  | bad_format
  | bad_parameter
  | repeated_stream
  | repeated_number
  | repeated_parameter
  | no_streams
  | no_formats
  | too_many_streams
  | too_many_formats
  | too_many_parameters

pub fn parse(text: Str) -> Offer fails Mistake {
  (limit, streams) = text.cut('|')
  limit_kbps = parse_amount(limit.trim()) else fail :bad_limit
  var offer = Offer { limit_kbps, streams: Map(), formats: Map() }
  for stream in (streams else fail :no_streams).split('|') { offer.add_stream(stream) }

  offer
}

fn Offer.add_stream(edit self, text: Str) fails Mistake {
  (heading, formats) = text.cut(',')
  [name, direction] = heading.words().list() else fail :bad_stream
  if not is_name(name) { fail :bad_stream }
  if @streams.has(name) { fail :repeated_stream }
  if @streams.size == max_streams { fail :too_many_streams }
  @streams[name] = Direction.from_name(direction) else fail :bad_stream

  ranked = (formats else fail :no_formats).split(',').list()
  if ranked.size > max_formats_per_stream { fail :too_many_formats }
  for format in ranked { @add_format(name, format) }
}

fn Offer.add_format(edit self, stream: Str, text: Str) fails Mistake {
  words = text.words().list()
  [number_word, name, kbps_word, ..] = words else fail :bad_format
  number = parse_number(number_word) else fail :bad_format
  kbps = parse_range(kbps_word) else fail :bad_format
  if not is_name(name) or kbps.low == 0 { fail :bad_format }
  if @formats.has(number) { fail :repeated_number }
  @formats[number] = Format { stream, name, kbps, parameters: parse_parameters(words[3..]) }
}

fn parse_parameters(words: [Str]) -> Map<Text, Range> fails Mistake {
  if words.size > max_parameters_per_format { fail :too_many_parameters }
  var parameters = Map<Text, Range>()
  for word in words {
    (name, some(range)) = word.cut('=') else fail :bad_parameter
    if not is_name(name) { fail :bad_parameter }
    if parameters.has(name) { fail :repeated_parameter }
    parameters[name] = parse_range(range) else fail :bad_parameter
  }

  parameters
}

// Names are repeated to the other caller, so none may hold a separator or a control character.
pub fn is_name(word: Str) -> Bool {
  1 <= word.size <= max_name_size
    and word.bytes.all(byte => byte is 'a'..='z' | '0'..='9' | '_' | '-' | '.')
}

// Reads a caller's number for a format.
pub fn parse_number(word: Str) -> u8? { u8.of(try word.parse_digits(10)) }

fn parse_amount(word: Str) -> Amount? { Amount.of(try word.parse_digits(10)) }

// Reads "16-64", or "64" for a range with one value.
fn parse_range(word: Str) -> Range? {
  (first, last) = word.cut('-')
  low = try parse_amount(first)
  high = try parse_amount(last else first)
  if low <= high { Range { low, high } } else { none }
}

Range is Shown {
  fn text(self) -> Text {
    if @low == @high { "{@low}" } else { "{@low}-{@high}" }
  }
}
