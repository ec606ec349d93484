// Where a table's lines end, and the other line breaks, which mustn't hide a row in a comment.

import gateway { Malformed, Refused }
import grants { fake_folder }
import system { FakeDisk }
import /src/rows { coolant, only_route, parse, row_with }
import ./helpers { problems_of, report_on, two_signals }

with Fs, Disk, FileInfo, FileControl = FakeDisk.new()

const speed = "speed drive:2 0 u8 -> body:9 8 u8 1 0"

test "comments and blank lines are skipped but counted, however lines end" {
  (mark, end) = (each("", "\u{feff}"), each("\n", "\r\n", "\r"))
  expect only_route("{mark}# heading{end} \t{end}\t{coolant} # in °C{end}#{coolant}").line == 3
}

test "one file may mix its line endings, and may have been given a second byte-order mark" {
  expect only_route("# 1\r# 2\r\r\n# 4\n\r# 6\r\n{coolant}\r").line == 7
  expect only_route("\u{feff}\u{feff}# heading\n{coolant}").line == 2
}

test "a row can't vanish into a comment through another kind of line break" {
  (line_break, code) = each(
    ("\u{b}", `\u{b}`),
    ("\u{c}", `\u{c}`),
    ("\u{85}", `\u{85}`),
    ("\u{2028}", `\u{2028}`),
    ("\u{2029}", `\u{2029}`),
  )

  text = "# engine{line_break}{coolant}"
  expect problems_of(text) is [:malformed(Malformed { line: 1, .. })]
  expect report_on(text).contains(code)
}

test "a comment that ends in such a line break refuses its line alone" {
  expect problems_of("{coolant}\n{speed} # note\u{2029}") is [:malformed(Malformed { line: 2, .. })]
}

test "a comment refuses its line just when it holds a line break, wherever that is" (
  before: Text,
  after: Text,
) {
  odd = each("", "\u{b}", "\u{c}", "\u{85}", "\u{2028}", "\u{2029}", "\u{145}\u{2027}\u{202a}")
  comment = "{before}{odd}{after}".replace("\n", "").replace("\r", "")
  problems = problems_of("{coolant}\n{each("", speed)}#{comment}\n")
  if comment.char_list().any(char => Int(char) is 0xb | 0xc | 0x85 | 0x2028 | 0x2029) {
    expect problems is [:malformed(Malformed { line: 2, .. })]
  } else {
    expect problems.is_empty()
  }
}

test "a line is reported once, by its row's mistake or else its comment's first line break" {
  comment = " # \u{2028}\u{b}"
  expect parse(row_with(9, "?") + comment).1
    == [Malformed { line: 1, expected: :offset, found: "?" }]

  (routes, mistakes) = parse(each("", coolant) + comment)
  expect routes.is_empty()
  expect mistakes.map(mistake => "{mistake}") == [
    `line 1 has "\u{2028}" in place of plain text in a comment, where a line break could hide a row`,
  ]
}

test "the other line breaks aren't counted as lines" {
  line_break = each("\u{b}", "\u{c}", "\u{85}", "\u{2028}", "\u{2029}")
  expect parse("#{line_break}#{line_break}\njunk").1.map(mistake => mistake.line) == [1, 2]
}

test "outside a comment, a form feed is a space, and the other line breaks are part of a word" {
  expect only_route(coolant.replace(" ", "\u{c}") + "\u{c}# note") == only_route(coolant)
  name = "a\u{b}\u{85}\u{2028}\u{2029}b"
  expect only_route(row_with(0, name)).signal == name
}

test "neither a form feed on its own line nor the byte 0x85 in a comment refuses a table" {
  folder = fake_folder()
  first_line = each(concat(["\u{c}"]), concat(["# engine", [0x85]]))
  folder.save("routes.txt", concat([first_line, "\n{two_signals}"]))
  expect gateway.load(folder.readable, "routes.txt").routes.map(route => route.line) == [2, 3]
}

test "a line break in a comment is found after bytes that aren't UTF-8" {
  folder = fake_folder()
  stray = each(concat([[0xc2]]), concat([[0xe2, 0x80]]), concat([[0xf0, 0x90]]))
  line_break = each("\u{b}", "\u{c}", "\u{85}", "\u{2028}", "\u{2029}")
  folder.save("routes.txt", concat(["# engine", stray, line_break, two_signals]))
  expect gateway.load(folder.readable, "routes.txt") fails Refused {
    problems: [:malformed(Malformed { line: 1, .. })],
  }
}
