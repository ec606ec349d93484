pub const coolant = "coolant drive:0x101 16 u12 -> body:32 8 i8 1/10 -40"

pub fn only_route(text: Str) -> Route {
  (routes, mistakes) = parse(text)
  expect mistakes.is_empty() and routes.size == 1
  routes[0]
}

// Returns the coolant row with one of its words replaced.
pub fn row_with(at: Size, word: Str) -> Text {
  var words = coolant.words().list()
  words[at] = word
  words.join(" ")
}

test "a row, worked by hand" {
  expect only_route(coolant) == Route {
    line: 1,
    signal: "coolant",
    source: Place {
      frame: FrameId.drive(257),
      field: Field { start: 16, format: Format.unsigned(12) },
    },
    target: Place { frame: FrameId.body(32), field: Field { start: 8, format: Format.signed(8) } },
    scale: Scale { numerator: 1, denominator: 10, offset: -40 },
  }
}

test "the ways to write a scale" {
  expect only_route(row_with(8, "3")).scale == Scale { numerator: 3, offset: -40 }
  expect only_route(row_with(8, each("-5/9", "5/-9"))).scale
    == Scale { numerator: -5, denominator: 9, offset: -40 }
  expect only_route(row_with(8, "-5/-9")).scale
    == Scale { numerator: 5, denominator: 9, offset: -40 }
}

test "the ends of each number's range" {
  expect only_route(row_with(1, each("drive:65535", "drive:0xffff", "drive:0xFFFF"))).source.frame
    == FrameId.drive(0xffff)
  expect only_route(row_with(8, "-9223372036854775808/9223372036854775807")).scale
    == Scale { numerator: Int.min_value(), denominator: Int.max_value(), offset: -40 }
  expect only_route(row_with(9, "-9223372036854775808")).scale.offset == Int.min_value()
  expect only_route(row_with(9, each("18446744073709551615", "+18446744073709551615"))).scale.offset
    == u64.max_value()
}

fn expect_refused(at: Size, word: Str, expected: Expected) {
  (routes, mistakes) = parse(row_with(at, word))
  expect routes.is_empty() and mistakes == [Malformed { line: 1, expected, found: word }]
}

test "a bad frame" {
  expect_refused(
    each(1, 5),
    each("body", "body:", "can:1", "body:0x", "body:-1", "body:0x10000", "body:1f"),
    :frame,
  )
}

test "a bad bit" {
  expect_refused(each(2, 6), each("-1", "1.5", "99999999999999999999"), :bit)
}

test "a bad type" {
  expect_refused(each(3, 7), each("u0", "i65", "8", "u", "f32", "u+8"), :format)
}

test "a bad scale" {
  expect_refused(
    8,
    each("1/0", "0.1", "1/", "/2", "1/2/3", "9223372036854775808", "-9223372036854775808/-1"),
    :scale,
  )
}

test "under a negative denominator, neither number can be the lowest Int" {
  expect_refused(8, each("1/-9223372036854775808", "-9223372036854775808/-3"), :scale)
  expect only_route(row_with(8, "-9223372036854775807/-9223372036854775807")).scale
    == Scale { numerator: Int.max_value(), denominator: Int.max_value(), offset: -40 }
}

test "a bad offset" {
  expect_refused(9, each("0.5", "18446744073709551616", "-9223372036854775809"), :offset)
}

test "the ways to write a fractional offset" {
  expect only_route(row_with(9, each("2/12", "+2/12", "2/+12"))).scale
    == Scale { denominator: 10, offset: 2, offset_denominator: 12 }
  expect only_route(row_with(9, "-40/1")) == only_route(coolant)
  offset = each(i128(Int.min_value()), i128(u64.max_value()))
  expect only_route(row_with(9, "{offset}/9223372036854775807")).scale
    == Scale { denominator: 10, offset, offset_denominator: Int.max_value() }
}

test "a bad fractional offset" {
  expect_refused(
    9,
    each("/2", "/", "-1/-2", "1/-0", "1/++2", "18446744073709551616/2", "-9223372036854775809/2"),
    :offset,
  )
}

test "an offset has one sign at most, and some digits" {
  expect_refused(9, each("+", "-", "++1", "+-1", "-+1"), :offset)
}

test "a row with a word too few, or without its arrow" {
  row = each(row_with(0, ""), row_with(9, ""), row_with(4, "<-"))
  expect parse(row).1 == [Malformed { line: 1, expected: :row, found: row.trim() }]
}

fn options_in(words: Str) -> Options { only_route("{coolant} {words}").options }

test "options come in any order" {
  expect options_in(
    each("na=-128 valid=0..0xfaff timeout=16", "timeout=0x10 valid=0..64255\tna=-128# note")
  ) == Options { na: -128, valid: ValidRange { low: 0, high: 0xfaff }, timeout: 16 }
}

test "limits go anywhere among the other options" {
  var words = ["na=-128", "valid=0..9", "timeout=16"].map(word => "{word}")
  others = options_in(words.join(" "))
  words.insert(each(0..4), "limit=-20..0x14")
  expect options_in(words.join(" "))
    == Options { ..others, limit: ValidRange { low: -20, high: 20 } }
}

test "the ways to write an option's number" {
  (word, number) = each(
    ("+127", i128(127)),
    ("-0", i128(0)),
    ("010", i128(10)),
    ("0x8", i128(8)),
    ("0x80", i128(128)),
    ("0x00000000000000000000aB", i128(0xab)),
    ("-9223372036854775808", i128(Int.min_value())),
    ("0x8000000000000000", i128(Int.max_value()) + 1),
    ("0xffffffffffffffff", i128(u64.max_value())),
    ("18446744073709551615", i128(u64.max_value())),
  )

  expect options_in("na={word} valid={word}..{word}")
    == Options { na: number, valid: ValidRange { low: number, high: number } }
}

fn expect_bad_option(before: Str, word: Str) {
  (routes, mistakes) = parse("{coolant} {before} {word} later")
  expect routes.is_empty() and mistakes == [Malformed { line: 1, expected: :option, found: word }]
}

test "a word after the offset that isn't an option" {
  expect_bad_option("", each("0", "na", "NA=127", "=127", "nan=127", "na=1=1", "valid"))
  expect_bad_option("", each("valid=5", "valid=1.5", "valid=1...5", "valid=1..=5", "valid=1..2..3"))
}

test "a bad number in an option" {
  number = each(
    "",
    "0x",
    "0X7f",
    "-0x80",
    "+0x7f",
    "0x-1",
    "0x+1",
    "0x7g",
    "0xé",
    "7f",
    "1_0",
    "+-1",
    "0x10000000000000000",
    "18446744073709551616",
    "-9223372036854775809",
  )

  expect_bad_option(
    "",
    each("na={number}", "valid={number}..1", "valid=1..{number}", "timeout={number}"),
  )

  expect_bad_option("", each("limit={number}..1", "limit=1..{number}"))
}

test "an option can't be given twice, even with the same value" {
  expect_bad_option(
    "na=127 valid=0..9 timeout=5",
    each("na=127", "na=-128", "valid=0..9", "timeout=5"),
  )
}

test "a row with several mistakes is reported by its first" {
  first = each(1, 2, 3, 5, 6, 7, 8)
  var words = coolant.words().list().map(word => "{word}")
  for at in first..words.size {
    if words[at] != "->" { words[at] = "bad{at}" }
  }

  expect parse(words.join(" ")).1.map(mistake => mistake.found) == ["bad{first}"]
}

test "a mistake's message says what belongs in its place" {
  (at, wanted) =
    each((1, "a frame"), (2, "a bit's"), (3, "a type"), (8, "a scale"), (9, "an offset"))
  expect "{parse(row_with(at, "?")).1[0]}".starts_with("line 1 has \"?\" in place of {wanted} ")
}

fn written(place: Place) -> Text { "{place.frame} {place.field.start} {place.field.format}" }

fn written_row(source: Place, target: Place, scale: Scale) -> Text {
  over = if scale.offset_denominator == 1 { "" } else { "/{scale.offset_denominator}" }
  ratios = "{scale.numerator}/{scale.denominator} {scale.offset}{over}"
  "s {written(source)} -> {written(target)} {ratios}"
}

test "any row that's written is read back" (source: Place, target: Place, scale: Scale) {
  expect only_route(written_row(source, target, scale))
    == Route { line: 1, signal: "s", source, target, scale }
}

test "any options that are written are read back" (given: Options, is_reversed: Bool) {
  var words = List<Text>()
  if given.na is some(code) { words.push("na={code}") }
  if given.valid is some(range) { words.push("valid={range.low}..{range.high}") }
  if given.timeout is some(ms) { words.push("timeout={ms}") }
  if given.limit is some(range) { words.push("limit={range.low}..{range.high}") }
  if is_reversed { words.reverse() }
  expect options_in(words.join(" ")) == given
}

type Content = blank | junk | row(Place, Place, Scale)

table Ending | bytes: Str {
  lf         | "\n"
  cr_lf      | "\r\n"
  cr         | "\r"
}

data Line { content: Content, has_comment: Bool, ending: Ending }

test "each line of a file gives its route, or its mistake, or nothing" (lines: [Line]) {
  var text = "", routes = List<Route>(), bad_lines = List<Int>()
  for index, line in lines {
    // The tab keeps a CR from joining the LF of a blank line after it.
    text.add("\t")
    match line.content {
      :blank => {}
      :junk => {
        text.add("junk")
        bad_lines.push(index + 1)
      }
      :row(source, target, scale) => {
        text.add(written_row(source, target, scale))
        routes.push(Route { line: index + 1, signal: "s", source, target, scale })
      }
    }

    if line.has_comment { text.add("#{coolant}") }
    text.add(line.ending.bytes)
  }

  (read, mistakes) = parse(text)
  expect read == routes
  expect mistakes.map(mistake => Int(mistake.line)) == bad_lines
}
