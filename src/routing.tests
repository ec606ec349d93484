import ./format { Format }
import ./frame { Field }
import ./options { Options, ValidRange }
import ./route { Place }
import ./scale { Scale }
import /tests/helpers { problems_of, report_on }

fn byte_of(frame: FrameId, start: Size) -> Place {
  Place { frame, field: Field { start, format: Format.unsigned(8) } }
}

fn doubling(source: Place, target: Place) -> Route {
  Route { line: 1, signal: "s", source, target, scale: Scale { numerator: 2 } }
}

const engine = FrameId.drive(1)
const dash = FrameId.body(1)

test "only the routes that join the two frames are applied" {
  routing = Table.new([
    doubling(byte_of(engine, 0), byte_of(dash, 4)),
    doubling(byte_of(engine, 8), byte_of(FrameId.body(2), 16)),
    doubling(byte_of(FrameId.drive(2), 0), byte_of(dash, 32)),
    doubling(byte_of(engine, 248), byte_of(dash, 56)),
  ])

  var target = Frame.new(dash, [0xff; 8])
  routing.translate(Frame.new(engine, [0x09; 32]), edit target)
  expect target.payload() == [0x2f, 0xf1, 0xff, 0xff, 0xff, 0xff, 0xff, 0x12]
}

test "one bad row refuses the whole table" {
  good = doubling(byte_of(engine, 0), byte_of(dash, 0))
  expect Table.new([good]).routes == [good]
  expect Table.new([good, doubling(byte_of(engine, 8), byte_of(dash, 7))]) fails Refused {
    problems: [:overlap(_, _)],
  }

  expect Table.new([good, doubling(byte_of(engine, 8), byte_of(dash, 57))]) fails Refused {
    problems: [:outside(_)],
  }
}

test "a route from a u8 to an i8 can't have the code 0" {
  target = Place { frame: dash, field: Field { start: 0, format: Format.signed(8) } }
  route = Route { ..doubling(byte_of(engine, 0), target), options: Options { na: 0 } }
  expect Table.new([route]) fails Refused {
    problems: [:option(problems.BadOption { line: 1, option: :na })],
  }
}

test "nor can it have the limits 0 to 200" {
  target = Place { frame: dash, field: Field { start: 0, format: Format.signed(8) } }
  options = Options { limit: ValidRange { low: 0, high: 200 } }
  expect Table.new([Route { ..doubling(byte_of(engine, 0), target), options }]) fails Refused {
    problems: [:option(problems.BadOption { line: 1, option: :limit })],
  }
}

test "a line that can't be read refuses the rows that can" {
  expect Table.parse("a drive:1 0 u8 -> body:1 0 u8 1 0").routes.size == 1
  expect Table.parse("a drive:1 0 u8 -> body:1 0 u8 1 0\nb") fails Refused {
    problems: [:malformed(_)],
  }
}

test "a refusal lists every kind of problem at once" {
  text = """
    a drive:1 0 u8 -> body:1 0 u8 1 0
    b drive:1 8 u8 -> body:1 4 u8 1 0
    c drive:1 16 u8 -> body:1 60 u8 1 0
    d drive:1 24 u8 -> body:1 16 u65 1 0
    """

  _ = Table.parse(text) catch refused {
    expect "{refused}".lines() == [
      "the routing table is refused:",
      `  line 4 has "u65" in place of a type from u1 to u64, or from i1 to i64`,
      "  line 3's target (body:0x1, bits 60 to 67) is outside its frame of 64 bits",
      "  line 2's target (body:0x1, bits 4 to 11) overlaps line 1's target (body:0x1, bits 0 to 7)",
    ]

    return
  }

  panic("the table was accepted")
}

test "a long refusal leaves nothing out" {
  // Each of these rows has a target that's outside its frame and overlaps its source.
  var text = ""
  for number in 0..300 {
    text.add("s body:{number} 56 u8 -> body:{number} 60 u8 1 0\n")
  }

  junk_count = each(0, 300)
  listed = problems_of(text + "junk\n".repeat(junk_count)).map(problem => match problem {
    :malformed(mistake) => "malformed {mistake.line}"
    :outside(field) => "outside {field.line}"
    :overlap(field, _) => "overlap {field.line}"
    :option(bad) => "option {bad.line}"
    :empty_file => "empty file"
  })

  expect listed
    == List.filled_by(junk_count, i => "malformed {301 + i}")
      + List.filled_by(300, i => "outside {1 + i}")
      + List.filled_by(300, i => "overlap {1 + i}")
}

test "a table with no rows routes nothing" {
  expect Table.parse(each("", "# nothing yet\n")).targets_of(engine).is_empty()
}

const an_offset =
  "an offset such as -40 or -160/9, of 64-bit integers and with 1 to 2^63 - 1 after the /"

test "a table can't send a terminal the command to hide the rest of its refusal" {
  report =
    report_on("a drive:1 0 u8 -> body:1 0 u8 1 \u{1b}[8m\nb drive:1 0 u8 -> drive:1 7 u8 1 0")
  expect report.lines()[1] == `  line 1 has "\u{1b}[8m" in place of ` + an_offset
}

test "a refusal shows a mistake that can't be seen in the file" {
  (word, shown) = each(
    ("-40\u{a0}", `-40\u{a0}`),
    ("-40\u{200b}", `-40\u{200b}`),
    ("\u{2212}40", `\u{2212}40`),
    ("-40\u{0}", `-40\u{0}`),
  )

  expect report_on("a drive:1 0 u8 -> body:1 0 u8 1 {word}").lines()[1]
    == "  line 1 has \"{shown}\" in place of {an_offset}"
}

test "a refusal shows the byte-order mark between two files that were joined" {
  expect report_on("# first\n\u{feff}# second").contains(`line 2 has "\u{feff}" in place of a row`)
}

test "a refusal quotes a row's tabs and plain characters as they are" {
  expect report_on("a\t!1\\10 ~").contains("line 1 has \"a\t!1\\10 ~\" in place of a row")
}

test "whatever is in a file, its refusal is plain ASCII with a line for each problem" (
  before: Text,
  odd: Char,
  after: Text,
) {
  word = "{before}{odd}{after}"
  text = "{word}\na drive:1 0 u8 -> body:1 0 u8 1 {word}\nb drive:1 0 u8 -> drive:1 7 u8 1 0"
  report = report_on(text)
  expect report.count("\n") == problems_of(text).size
  expect report.bytes.all(byte => byte is '\t' | '\n' | ' '..='~')
}

const coolant = "coolant  drive:1  0  u8  ->  body:9  0  u8  1  0"
const speed = "speed    drive:2  0  u8  ->  body:9  8  u8  1  0"

test "a refusal names the line of a bad offset, and quotes all of it" {
  offset = each("1/0", "1/-2", "1/", "1/2/3", "0.5", "1/9223372036854775808")
  expect report_on("{coolant}\nb drive:2 0 u8 -> body:9 8 u8 1 {offset}").lines()[1..]
    == ["  line 2 has \"{offset}\" in place of {an_offset}"]
}

const signed_row = "s drive:2 0 u8 -> body:9 8 i8 1 0"

test "a bad option refuses its line alone, and the refusal names it" {
  (words, named) = each(
    ("na=0", "'s option na "),
    ("na=128", "'s option na "),
    ("na=0x80", "'s option na "),
    ("na=", ` has "na=" `),
    ("NA=127", ` has "NA=127" `),
    ("na=127 na=127", ` has "na=127" `),
    ("timeout=5", "'s option timeout "),
    ("na=127 timeout=0", "'s option timeout "),
    ("na=127 timeout=9223372036854775808", ` has "timeout=9223372036854775808" `),
    ("valid=0..9", "'s option valid "),
    ("na=127 valid=9..0", "'s option valid "),
    ("na=127 valid=0..256", "'s option valid "),
  )

  [_, only] = report_on("{coolant}\n{signed_row} {words}").lines() else panic("one problem")
  expect only.starts_with("  line 2{named}")
}

test "bad limits refuse their line alone, and the refusal names them" {
  (words, named) = each(
    ("limit=9..0", "'s option limit "),
    ("limit=0..128", "'s option limit "),
    ("limit=-129..0", "'s option limit "),
    ("limit=0..0x80", "'s option limit "),
    ("limit=127..127 na=127", "'s option limit "),
    ("limit=5", ` has "limit=5" `),
    ("limit=", ` has "limit=" `),
    ("limit=0..9 limit=0..9", ` has "limit=0..9" `),
  )

  [_, only] = report_on("{coolant}\n{signed_row} {words}").lines() else panic("one problem")
  expect only.starts_with("  line 2{named}") and only.contains("LOW..HIGH")
}

test "limits may be the whole of the target's type" {
  expect problems_of("{signed_row} limit=-128..127").is_empty()
}

test "a range may have one value, and a code a plus sign" {
  expect problems_of("{signed_row} valid=7..7 na=+127 # note").is_empty()
}

test "a row whose option breaks its rule is still checked for overlaps" {
  expect problems_of("{speed}\nb drive:3 0 u8 -> body:9 8 i8 1 0 na=0\njunk")
    is [:malformed(_), :overlap(_, _), :option(_)]
}
