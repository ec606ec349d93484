// The routing table's format, as README.md gives it, for use in claims.
//
// Each rule says whether some text spells a given value. None of them calls the code in rows.stet,
// which is proved to read just what they describe.

import ./format { Format, Value }
import ./frame { FrameId }
import ./options { Options, ValidRange }
import ./route { Place, Route }
import ./scale { Scale }

pub spec fn spells_table(text: [u8], routes: [Route]) -> Bool {
  spells_routes(lines_of(text), routes)
}

// The routes are the rows on these lines: one for each, in order, with none left out or made up.
pub spec fn spells_routes(lines: [List<u8>], routes: [Route]) -> Bool {
  positions = row_positions(lines)
  routes.size == positions.size and every k, at in positions {
    routes[k].line == at + 1 and spells_line(lines[at], routes[k])
  }
}

// Whether some route is spelled on this line.
pub spec fn is_readable(line: [u8]) -> Bool {
  any route: Route { spells_line(line, route) }
}

// Like `spells_routes`, but it passes over the rows that can't be read.
pub spec fn spells_readable_routes(lines: [List<u8>], routes: [Route]) -> Bool {
  positions = row_positions(lines).filter(at => is_readable(lines[at]))
  routes.size == positions.size and every k, at in positions {
    routes[k].line == at + 1 and spells_line(lines[at], routes[k])
  }
}

// The numbers of the lines that can't be read, in order.
pub spec fn unreadable_lines(lines: [List<u8>]) -> List<Int> {
  row_positions(lines).filter(at => not is_readable(lines[at])).map(at => at + 1)
}

pub spec fn row_positions(lines: [List<u8>]) -> List<Int> {
  range_list(0, lines.size).filter(at => may_have_row(lines[at]))
}

// Whether the line has more on it than spaces and a comment, or a comment that could hide a row.
pub spec fn may_have_row(line: [u8]) -> Bool { row_on(line).size > 0 or has_break_in_comment(line) }

pub spec fn spells_line(line: [u8], route: Route) -> Bool {
  spells_route(row_on(line).word_list(), route) and not has_break_in_comment(line)
}

pub spec fn row_on(line: [u8]) -> [u8] { line.cut('#').0.trim() }

pub spec fn has_break_in_comment(line: [u8]) -> Bool {
  line.cut('#').1 is some(comment) and has_line_break(comment)
}

// Whether the comment has a character at which some editors start a new line.
pub spec fn has_line_break(comment: [u8]) -> Bool {
  comment.contains("\u{b}")
    or comment.contains("\u{c}")
    or comment.contains("\u{85}")
    or comment.contains("\u{2028}")
    or comment.contains("\u{2029}")
}

// Whether the line's first word, before any #, begins with an ASCII punctuation mark other than _.
pub spec fn looks_commented_out(line: [u8]) -> Bool {
  word = row_on(line).word_list().first() else return false
  word.size > 0 and word[0] != '_' and word[0] is '!'..='/' | ':'..='@' | '['..='`' | '{'..='~'
}

// The words are SIGNAL FRAME BIT TYPE -> FRAME BIT TYPE SCALE OFFSET, and then any options.
pub spec fn spells_route(words: [List<u8>], route: Route) -> Bool {
  words.size >= 10
    and words[0] == route.signal
    and is_name(words[0])
    and spells_place(words[1], words[2], words[3], route.source)
    and words[4] == "->"
    and spells_place(words[5], words[6], words[7], route.target)
    and spells_ratio(words[8], route.scale.numerator, route.scale.denominator)
    and spells_offset(words[9], route.scale.offset, route.scale.offset_denominator)
    and spells_options(words[10..], route.options)
}

// It begins with a letter, a digit, _ or a character that isn't ASCII.
pub spec fn is_name(word: [u8]) -> Bool {
  word.size > 0 and word[0] is 'a'..='z' | 'A'..='Z' | '0'..='9' | '_' | 0x80..=0xff
}

pub spec fn spells_place(
  frame_word: [u8],
  bit_word: [u8],
  format_word: [u8],
  place: Place,
) -> Bool {
  spells_frame(frame_word, place.frame)
    and bit_word.parse_digits(10) == place.field.start
    and spells_format(format_word, place.field.format)
}

// As in body:32 or drive:0x101.
pub spec fn spells_frame(word: [u8], id: FrameId) -> Bool {
  prefix = match id.bus {
    :body => "body:"
    :drive => "drive:"
  }

  number = word.strip_prefix(prefix) else return false
  number.parse_digits(10) == id.number
    or (number.starts_with("0x") and number[2..].parse_digits(16) == id.number)
}

// As in u12 or i8.
pub spec fn spells_format(word: [u8], format: Format) -> Bool {
  word.size > 0
    and word[0] == (if format.is_signed { 'i' } else { 'u' })
    and word[1..].parse_digits(10) == format.width
}

// As in 3, -5/9 or 5/-9, where each number fits in an Int.
pub spec fn spells_ratio(word: [u8], numerator: Int, denominator: Int) -> Bool {
  (before, after) = word.cut('/')
  top = parsed_int(before) else return false
  bottom = (if after is some(digits) { parsed_int(digits) } else { 1 }) else return false
  top <= Int.max_value()
    and ((top == numerator and bottom == denominator)
      or (top == -numerator and bottom == -denominator))
}

// As in -40 or -160/9.
pub spec fn spells_offset(word: [u8], numerator: Int, denominator: Int) -> Bool {
  (before, after) = word.cut('/')
  parsed_int(before) == numerator
    and if after is some(digits) { parsed_int(digits) == denominator } else { denominator == 1 }
}

// There's one word for each option that's given, in any order, and no other word.
pub spec fn spells_options(words: [List<u8>], options: Options) -> Bool {
  (every word in words { spells_option(word, options) })
    and times_given(words, "na") == Int(options.na is not none)
    and times_given(words, "valid") == Int(options.valid is not none)
    and times_given(words, "timeout") == Int(options.timeout is not none)
    and times_given(words, "limit") == Int(options.limit is not none)
}

pub spec fn times_given(words: [List<u8>], name: [u8]) -> Int {
  words.count(word => word.cut('=').0 == name)
}

// As in na=255 or valid=0..0xfaff.
pub spec fn spells_option(word: [u8], options: Options) -> Bool {
  (name, after) = word.cut('=')
  text = after else return false
  (name == "na" and options.na is some(code) and spells_number(text, code))
    or (name == "valid" and options.valid is some(range) and spells_range(text, range))
    or (name == "timeout" and options.timeout is some(ms) and spells_number(text, ms))
    or (name == "limit" and options.limit is some(range) and spells_range(text, range))
}

pub spec fn spells_range(text: [u8], range: ValidRange) -> Bool {
  (before, after) = text.cut('.')
  rest = after else return false
  rest.starts_with(".")
    and spells_number(before, range.low)
    and spells_number(rest[1..], range.high)
}

// As in -128, +127 or 0xfaff.
pub spec fn spells_number(text: [u8], number: Int) -> Bool {
  parsed_int(text) == number or (text.starts_with("0x") and spells_hex(text[2..], number))
}

pub spec fn spells_hex(digits: [u8], number: Int) -> Bool {
  digits.size > 0
    and (every digit in digits { digit_of(digit) < 16 })
    and value_of_digits(digits, 16) == number
}

// The lines of a file, which may begin with a byte-order mark. It may also begin with two, since an
// editor that doesn't know the first may add its own.
pub spec fn lines_of(text: [u8]) -> List<List<u8>> { split_lines(unmarked(unmarked(text))) }

pub spec fn unmarked(text: [u8]) -> [u8] { text.strip_prefix("\u{feff}") else text }

// A line ends in CR LF, LF or CR, and the last one needs no ending.
pub spec fn split_lines(text: [u8]) -> List<List<u8>> {
  decreases text.size

  if text.size == 0 { return [] }
  end = text.find_where(byte => byte == '\n' or byte == '\r') else return [text]
  next = if text[end..].starts_with("\r\n") { end + 2 } else { end + 1 }
  [text[..end]] + split_lines(text[next..])
}
