// Reads the text of a routing table, which has a row on each line. A # starts a comment.
//
//   # signal  source       bit  type      target     bit  type  scale  offset  options
//   coolant   drive:0x101  16   u12   ->  body:0x20  8    i8    1/10   -40     na=-128

part proofs/rows

must not panic

import ./format { Format, Value, Width }
import ./frame { Bus, Field, FrameId }
import ./grammar {
  row_on, row_positions, spells_routes, spells_table, lines_of, split_lines, unmarked,
  spells_format, spells_frame, spells_offset, spells_place, spells_ratio, spells_route, is_readable,
  spells_readable_routes, unreadable_lines, has_line_break, may_have_row, spells_line,
  spells_options, spells_range, spells_number, spells_hex,
}
import ./options { Options, ValidRange }
import ./route { Place, Route }
import ./scale { Denominator, Scale }

// What couldn't be read, which is a whole row, one of its words or a character in its comment.
pub table Expected | description: Str {
  row              | "a row of the form SIGNAL FRAME BIT TYPE -> FRAME BIT TYPE SCALE OFFSET"
  frame            | "a frame from body:0 to body:0xffff, or from drive:0 to drive:0xffff"
  bit              | "a bit's position, counting from 0"
  format           | "a type from u1 to u64, or from i1 to i64"
  scale            | "a scale such as 3 or -5/9, of signed 64-bit integers and with no 0 after the /"
  offset           | "an offset such as -40 or -160/9, of 64-bit integers and with 1 to 2^63 - 1 after the /"
  comment          | "plain text in a comment, where a line break could hide a row"
  option           | "na=CODE, valid=LOW..HIGH, timeout=MS or limit=LOW..HIGH, each at most once, with 64-bit integers and MS below 2^63"
  signal           | "a signal's name, which begins with a letter, a digit or _ (only # starts a comment)"
}

pub data Malformed { line: Size, expected: Expected, found: Text }

Malformed is Shown {
  fn text(self) -> Text {
    // Nothing from the file can be invisible, break the line or be a command to a terminal.
    claim is_plain_ascii(result)

    "line {@line} has \"{escaped(@found)}\" in place of {@expected.description}"
  }
}

pub spec fn is_plain_ascii(text: [u8]) -> Bool {
  every byte in text { byte == '\t' or ' ' <= byte <= '~' }
}

// Writes each character that isn't plain ASCII as its code, such as \u{a0} for a no-break space.
// `error.printable` would leave that one as it is, and it's just the kind that spoils a row.
fn escaped(text: Str) -> Text {
  claim is_plain_ascii(result)

  var shown = ""
  for char in text.chars {
    if char is '\t' | ' '..='~' {
      shown.push_char(char)
    } else {
      shown.add("\\u\{{Int(char).hex(1)}}")
    }
  }

  shown
}

// Returns the rows that could be read, and the first mistake in each of the others.
pub fn parse(text: Str) -> (List<Route>, List<Malformed>) {
  claim if result.1.is_empty() { spells_table(text, result.0) }
  claim every wanted: List<Route> {
    if spells_table(text, wanted) { result.1.is_empty() and result.0 == wanted }
  }

  claim spells_readable_routes(lines_of(text), result.0)
  claim result.1.map(mistake => Int(mistake.line)) == unreadable_lines(lines_of(text))

  plain = normalize(text)
  spec lines = lines_of(text)
  var routes = List<Route>(), mistakes = List<Malformed>()
  for index, line in plain.lines() {
    spec done = range_list(0, index).filter(at => may_have_row(lines[at]))
    spec read = done.filter(at => is_readable(lines[at]))

    // There's a route for each readable row so far, in order.
    invariant routes.size == read.size and every k, at in read {
      routes[k].line == at + 1 and spells_line(lines[at], routes[k])
    }

    // There's a mistake for each of the other rows.
    invariant mistakes.map(mistake => Int(mistake.line))
      == done.filter(at => not is_readable(lines[at])).map(at => at + 1)

    // So with no mistakes, every row so far has its route.
    invariant if mistakes.is_empty() { read == done }

    // If the whole text spells some routes, they're the ones that are being read.
    invariant every wanted: List<Route> {
      if spells_routes(lines, wanted) { mistakes.is_empty() and routes.is_prefix_of(wanted) }
    }

    // If this line has a row, it spells the next of those routes.
    prove line == lines[index]
    proof next_row(lines, index)
    prove every wanted: List<Route> {
      if spells_routes(lines, wanted) and may_have_row(lines[index]) {
        routes.size < wanted.size
          and wanted[routes.size].line == index + 1
          and spells_line(lines[index], wanted[routes.size])
      }
    }

    parsed = parse_line(line, index + 1) catch mistake {
      mistakes.push(mistake)
      continue
    }

    if parsed is some(route) { routes.push(route) }
  }

  (routes, mistakes)
}

// A lone CR ends a line too, or a comment in such a file would hide every row after it.
fn normalize(text: Str) -> Text {
  claim result.lines() == lines_of(text)

  plain = text.trim_prefix("\u{feff}").replace("\r\n", "\n").replace("\r", "\n")
  prove plain == with_lf_endings(unmarked(text))
  proof lines_drops_mark(plain)
  proof same_mark(unmarked(text))
  proof same_lines(unmarked(unmarked(text)))
  plain
}

// Returns none if the line has nothing but spaces and a harmless comment.
fn parse_line(text: Str, line: Size) -> Route? fails Malformed {
  claim (succeeds and result is none) == not may_have_row(text)
  claim if succeeds and result is some(route) { route.line == line and spells_line(text, route) }
  claim every route: Route {
    if spells_line(text, route) { succeeds and result == Route { ..route, line } }
  }

  claim if fails mistake { mistake.line == line }

  (before, after) = text.cut('#')
  row = before.trim()
  route: Route? = if row.is_empty() { none } else { parse_row(row, line) }
  if after is some(comment) and first_line_break(comment) is some(found) {
    fail Malformed { line, expected: :comment, found }
  }

  route
}

// Some editors start a new line at these, so a row after one wouldn't look like part of a comment.
const line_breaks = ["\u{b}", "\u{c}", "\u{85}", "\u{2028}", "\u{2029}"]

fn first_line_break(comment: Str) -> Str? {
  claim (result is not none) == has_line_break(comment)

  if not line_breaks.any(line_break => comment.contains(line_break)) { return none }
  line_breaks.min_by(line_break => comment.cut_text(line_break).0.size)
}

fn parse_row(row: Str, line: Size) -> Route fails Malformed {
  claim if succeeds {
    result.line == line and spells_route(row.word_list(), result)
  }

  claim every route: Route {
    if spells_route(row.word_list(), route) { succeeds and result == Route { ..route, line } }
  }

  claim if fails mistake { mistake.line == line }

  words = row.words().list()
  if words.first() is some(name) and not begins_as_name(name) {
    fail Malformed { line, expected: :signal, found: name }
  }

  if words.size < 10 or words[4] != "->" { fail Malformed { line, expected: :row, found: row } }
  source = parse_place(words[1], words[2], words[3], line)
  target = parse_place(words[5], words[6], words[7], line)
  (numerator, denominator) = parse_ratio(words[8])
    else fail Malformed { line, expected: :scale, found: words[8] }
  (offset, offset_denominator) = parse_offset(words[9])
    else fail Malformed { line, expected: :offset, found: words[9] }
  scale = Scale { numerator, denominator, offset, offset_denominator }
  Route { line, signal: words[0], source, target, scale, options: parse_options(words[10..], line) }
}

// If a name could begin with // or ;, a row that was commented out that way would still be routed.
fn begins_as_name(word: Str) -> Bool {
  first = word.get(0) else return false
  first.is_letter() or first.is_digit() or first == '_' or first >= 0x80
}

fn parse_place(frame_word: Str, bit_word: Str, format_word: Str, line: Size) -> Place
    fails Malformed {
  claim if succeeds { spells_place(frame_word, bit_word, format_word, result) }
  claim every place: Place {
    if spells_place(frame_word, bit_word, format_word, place) { succeeds and result == place }
  }

  claim if fails mistake { mistake.line == line }

  id = parse_frame(frame_word) else fail Malformed { line, expected: :frame, found: frame_word }
  start = parse_bit(bit_word) else fail Malformed { line, expected: :bit, found: bit_word }
  kind = parse_format(format_word)
    else fail Malformed { line, expected: :format, found: format_word }
  Place { frame: id, field: Field { start, format: kind } }
}

fn parse_frame(word: Str) -> FrameId? {
  claim every id: FrameId { (result == id) == spells_frame(word, id) }

  (name, rest) = word.cut(':')
  digits = try rest
  number = if digits.strip_prefix("0x") is some(hex) {
    hex.parse_digits(16)
  } else {
    digits.parse_digits(10)
  }

  FrameId { bus: try Bus.from_name(name), number: try u16.of(try number) }
}

fn parse_bit(word: Str) -> Size? { Size.of(try word.parse_digits(10)) }

fn parse_format(word: Str) -> Format? {
  claim every format: Format { (result == format) == spells_format(word, format) }

  digits = try (word.strip_prefix("u") else word.strip_prefix("i"))
  Format { width: try Width.of(try digits.parse_digits(10)), is_signed: word.starts_with("i") }
}

// A minus sign on the denominator is moved to the numerator.
fn parse_ratio(word: Str) -> (Int, Denominator)? {
  claim every numerator: Int {
    every denominator: Denominator {
      (result == (numerator, denominator)) == spells_ratio(word, numerator, denominator)
    }
  }

  (top, bottom) = word.cut('/')
  numerator = i128(try top.to_int())
  denominator = i128(try (bottom else "1").to_int())
  (
    try Int.of(if denominator < 0 { -numerator } else { numerator }),
    try Denominator.of(denominator.abs()),
  )
}

fn parse_offset(word: Str) -> (Value, Denominator)? {
  claim every numerator: Value {
    every denominator: Denominator {
      (result == (numerator, denominator)) == spells_offset(word, numerator, denominator)
    }
  }

  (top, bottom) = word.cut('/')
  (try parse_value(top), try Denominator.of(try (bottom else "1").to_int()))
}

fn parse_value(word: Str) -> Value? {
  claim every value: Value { (result == value) == (parsed_int(word) == value) }

  // `i128.parse` would read these too, but its claims don't say what it refuses.
  if word.to_int() is some(value) { return value }
  try word.trim_prefix("+").to_u64()
}

// Whether the options suit their row is left to the table's checks, which routes built in code get
// too.
fn parse_options(words: [Str], line: Size) -> Options fails Malformed {
  claim if succeeds { spells_options(words, result) }
  claim every wanted: Options {
    if spells_options(words, wanted) { succeeds and result == wanted }
  }

  claim if fails mistake { mistake.line == line }

  var given = Options {}
  for at, word in words {
    invariant spells_options(words[..at], given)
    invariant every wanted: Options {
      if spells_options(words, wanted) { is_part_of(given, wanted) }
    }

    given = with_option(given, word) else fail Malformed { line, expected: :option, found: word }
  }

  given
}

// Returns none if the word isn't an option, or is one that has been given already.
fn with_option(given: Options, word: Str) -> Options? {
  (name, after) = word.cut('=')
  text = try after
  match name {
    "na" if given.na is none => Options { ..given, na: try parse_number(text) }
    "valid" if given.valid is none => Options { ..given, valid: try parse_range(text) }
    "timeout" if given.timeout is none => Options {
      ..given,
      timeout: try Int.of(try parse_number(text)),
    }
    "limit" if given.limit is none => Options { ..given, limit: try parse_range(text) }
    else => none
  }
}

fn parse_range(text: Str) -> ValidRange? {
  claim every range: ValidRange { (result == range) == spells_range(text, range) }

  (low, rest) = text.cut('.')
  high = try (try rest).strip_prefix(".")
  ValidRange { low: try parse_number(low), high: try parse_number(high) }
}

fn parse_number(text: Str) -> Value? {
  claim every value: Value { (result == value) == spells_number(text, value) }

  if text.strip_prefix("0x") is some(digits) { parse_hex(digits) } else { parse_value(text) }
}

// `parse_digits` stops at the highest Int, which is too low for a u64's code.
fn parse_hex(digits: [u8]) -> Value? {
  claim every value: Value { (result == value) == spells_hex(digits, value) }

  last = try (try digits.last()).to_digit(16)
  leading = if digits.size == 1 { 0 } else { try digits[..digits.size - 1].parse_digits(16) }
  Value.of(i128(leading) * 16 + last)
}
