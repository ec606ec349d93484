// Lemmas for rows.stet. Most show that turning every line ending into LF, and then splitting at
// those, finds the right lines.

part of rows

spec fn with_lf_endings(text: [u8]) -> [u8] { text.replace("\r\n", "\n").replace("\r", "\n") }

// `replace` copies a first byte that doesn't start a match.
proof fn replace_skips_byte(text: [u8], part: [u8], new: [u8]) {
  require text.size > 0, part.size > 0, not text.starts_with(part)
  claim text.replace(part, new) == [text[0]] + text[1..].replace(part, new)

  if text.find_bytes(part) is some(at) {
    prove at > 0
    prove text[1..].find_bytes(part) == at - 1
    prove text[1..][at - 1 + part.size..] == text[at + part.size..]
  } else {
    prove text[1..].find_bytes(part) is none
  }
}

proof fn replace_takes_match(text: [u8], part: [u8], new: [u8]) {
  require part.size > 0, text.starts_with(part)
  claim text.replace(part, new) == new + text[part.size..].replace(part, new)

  prove text.find_bytes(part) == 0
}

// What becomes of the first byte, or the first two if they're CR LF.
proof fn first_byte(text: [u8]) {
  require text.size > 0
  claim with_lf_endings(text)
    == [if text[0] == '\r' { '\n' } else { text[0] }]
      + with_lf_endings(text[if text.starts_with("\r\n") { 2 } else { 1 }..])

  half = text.replace("\r\n", "\n")
  if text.starts_with("\r\n") {
    replace_takes_match(text, "\r\n", "\n")
    prove half[1..] == text[2..].replace("\r\n", "\n")
    replace_skips_byte(half, "\r", "\n")
  } else {
    replace_skips_byte(text, "\r\n", "\n")
    prove half[1..] == text[1..].replace("\r\n", "\n")
    if text[0] == '\r' {
      replace_takes_match(half, "\r", "\n")
    } else {
      replace_skips_byte(half, "\r", "\n")
    }
  }
}

proof fn start_is_kept(text: [u8], size: Int) {
  require 0 <= size <= text.size, every at in 0..size { text[at] != '\r' }
  decreases size
  claim with_lf_endings(text) == text[..size] + with_lf_endings(text[size..])

  if size > 0 {
    start_is_kept(text, size - 1)
    first_byte(text[size - 1..])
    prove text[size - 1..][1..] == text[size..]
  }
}

proof fn same_lines(text: [u8]) {
  decreases text.size
  claim with_lf_endings(text).line_list() == split_lines(text)

  plain = with_lf_endings(text)
  if text.find_where(byte => byte == '\n' or byte == '\r') is some(end) {
    next = if text[end..].starts_with("\r\n") { end + 2 } else { end + 1 }
    start_is_kept(text, end)
    first_byte(text[end..])
    prove text[end..][next - end..] == text[next..]
    prove plain == text[..end] + ['\n'] + with_lf_endings(text[next..])
    prove plain.find_or_end('\n') == end
    prove plain[end + 1..] == with_lf_endings(text[next..])
    prove plain[..end] == text[..end]
    same_lines(text[next..])
  } else {
    start_is_kept(text, text.size)
    prove plain == text
    prove plain.find_or_end('\n') == text.size
  }
}

// `Str.lines` drops a byte-order mark, so changing the endings mustn't make or break one.
proof fn same_mark(text: [u8]) {
  claim unmarked(with_lf_endings(text)) == with_lf_endings(unmarked(text))

  if text.starts_with("\u{feff}") {
    start_is_kept(text, 3)
  } else if text.find('\r') is some(at) {
    start_is_kept(text, at)
    first_byte(text[at..])
    prove not with_lf_endings(text).starts_with("\u{feff}")
  } else {
    start_is_kept(text, text.size)
  }
}

proof fn lines_drops_mark(text: Str) {
  claim text.lines() == unmarked(text).line_list()

  if text.starts_with("\u{feff}") {
    prove text.bytes.find_or_end('\n') == 3 + text.bytes[3..].find_or_end('\n')
  }
}

// The rows before this line come first, and if it has one too, that's the next.
proof fn next_row(lines: [List<u8>], index: Int) {
  require 0 <= index < lines.size

  spec done = range_list(0, index).filter(at => row_on(lines[at]).size > 0)
  claim if row_on(lines[index]).size > 0 {
    done.size < row_positions(lines).size and row_positions(lines)[done.size] == index
  }

  range_list_join(0, index, lines.size)
  range_list_join(index, index + 1, lines.size)
  prove row_positions(lines)
    == done + range_list(index, lines.size).filter(at => row_on(lines[at]).size > 0)
}
