// Lemmas for rows.stet. Most show that turning every line ending into LF, and then splitting at
// those, finds the right lines.

part of rows

spec fn with_lf_endings(text: [u8]) -> [u8] { text.replace("\r\n", "\n").replace("\r", "\n") }

// What becomes of the first byte, or the first two if they're CR LF.
proof fn first_byte(text: [u8]) {
  require text.size > 0
  claim with_lf_endings(text)
    == [if text[0] == '\r' { '\n' } else { text[0] }]
      + with_lf_endings(text[if text.starts_with("\r\n") { 2 } else { 1 }..])
}

// Nothing changes before the first CR.
proof fn start_is_kept(text: [u8], size: Int) {
  require 0 <= size <= text.size, every at in 0..size { text[at] != '\r' }
  decreases size
  claim with_lf_endings(text) == text[..size] + with_lf_endings(text[size..])

  if size > 0 {
    start_is_kept(text, size - 1)
    first_byte(text[size - 1..])
  }
}

proof fn same_lines(text: [u8]) {
  decreases text.size
  claim with_lf_endings(text).line_list() == split_lines(text)

  if text.find_where(byte => byte == '\n' or byte == '\r') is some(end) {
    next = if text[end..].starts_with("\r\n") { end + 2 } else { end + 1 }
    start_is_kept(text, end)
    first_byte(text[end..])

    // The first line is as it was, and its ending has become one LF.
    prove with_lf_endings(text) == text[..end] + ['\n'] + with_lf_endings(text[next..])
    same_lines(text[next..])
  } else {
    start_is_kept(text, text.size)
  }
}

// `Str.lines` drops a byte-order mark, so changing the endings mustn't make or break one.
proof fn same_mark(text: [u8]) {
  claim unmarked(with_lf_endings(text)) == with_lf_endings(unmarked(text))

  if text.starts_with("\u{feff}") { start_is_kept(text, 3) }
}

proof fn lines_drops_mark(text: Str) { claim text.lines() == unmarked(text).line_list() }

// The rows before this line come first, and if it has one too, that's the next.
proof fn next_row(lines: [List<u8>], index: Int) {
  require 0 <= index < lines.size

  spec done = range_list(0, index).filter(at => may_have_row(lines[at]))
  claim if may_have_row(lines[index]) {
    done.size < row_positions(lines).size and row_positions(lines)[done.size] == index
  }

  range_list_join(0, index, lines.size)
  range_list_join(index, index + 1, lines.size)
  prove row_positions(lines)
    == done + range_list(index, lines.size).filter(at => may_have_row(lines[at]))
}

// Each option that has been given so far has the value that's wanted.
spec fn is_part_of(given: Options, wanted: Options) -> Bool {
  (given.na is none or given.na == wanted.na)
    and (given.valid is none or given.valid == wanted.valid)
    and (given.timeout is none or given.timeout == wanted.timeout)
    and (given.limit is none or given.limit == wanted.limit)
}
