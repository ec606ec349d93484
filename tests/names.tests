// What a signal's name may begin with, so that a row that's commented out is never routed.

import gateway { Malformed, Refused, Route, Table }
import grants { fake_folder }
import system { FakeDisk }
import /src/rows
import ./helpers { cruise_signals, problems_of, report_on }

with Fs, Disk, FileInfo, FileControl = FakeDisk.new()

// Returns a table whose second row begins with this name.
fn with_second_name(name: Str) -> Text { cruise_signals.replace("other", name) }

test "a name may begin with a digit, `_` or what isn't ASCII, and may go on with anything" {
  name = each("_other", "2nd", "Öl", "door.left", "km/h;raw")
  expect Table.parse(with_second_name(name)).routes.map(route => route.signal) == ["cruise", name]
  expect Table.parse(with_second_name("#other")).routes.size == 1
}

test "a name may begin with a byte that isn't UTF-8, which is read as U+FFFD" {
  folder = fake_folder()
  folder.save("routes.txt", concat([[0xd6], "l drive:1 0 u8 -> body:9 0 u8 1 0"]))
  expect gateway.load(folder.readable, "routes.txt").routes.map(route => route.signal)
    == ["\u{fffd}l"]
}

const name_starts = "abcdefghijklmnopqrstuvwxyzABCDEFGHIJKLMNOPQRSTUVWXYZ0123456789_"

test "of the ASCII characters, only a letter, a digit or `_` can begin a name" {
  first = u8(each(0..128))
  text = with_second_name("{Char(first)}other")
  if first == '#' {
    expect Table.parse(text).routes.size == 1
  } else if name_starts.has(first) or " \t\n\r\u{c}".has(first) {
    expect Table.parse(text).routes.size == 2
  } else {
    expect problems_of(text) is [:malformed(Malformed { line: 2, .. })]
  }
}

test "a row that's commented out in another style refuses its line alone, in a text or a file" {
  name = each("//other", ";other", "--other", "/*other", "'other", "//", "// other")
  text = with_second_name(each("", "  ", "\t") + name)
  [_, only] = report_on(text).lines() else panic("one problem")
  expect only.starts_with("  line 2 has ") and only.contains("only # starts a comment")

  folder = fake_folder()
  folder.save("routes.txt", text)
  expect gateway.load(folder.readable, "routes.txt") fails Refused {
    problems: [:malformed(Malformed { line: 2, .. })],
  }
}

test "a refusal names every row that's commented out in another style" {
  expect problems_of(";" + with_second_name(";other"))
    is [:malformed(Malformed { line: 1, .. }), :malformed(Malformed { line: 2, .. })]
}

test "a bad name is a line's first mistake, even if the rest isn't a row" {
  name = each("//coolant", ";", "\u{b}coolant")
  (routes, mistakes) = rows.parse("{name} drive:0x101 16 u12 -> body:32 8 i8 1/10 -40")
  expect routes.is_empty() and mistakes == [Malformed { line: 1, expected: :signal, found: name }]
  expect rows.parse("// a note").1 == [Malformed { line: 1, expected: :signal, found: "//" }]
}

test "a route that's built in code may have any name" {
  route = Route { ..Table.parse(cruise_signals).routes[0], signal: each("//other", "") }
  expect Table.new([route]).routes == [route]
}
