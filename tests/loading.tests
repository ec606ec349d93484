// Reading a table's file through a handle.

import gateway { Gateway, Malformed, Refused, RowField, Table, load }
import grants { fake_folder }
import io
import system { FakeDisk }
import ./helpers { body, drive }

with Fs, Disk, FileInfo, FileControl = FakeDisk.new()

// Loads a file with these bytes, through a handle for its folder or for the file itself.
fn load_either_way(bytes: [u8]) -> Table {
  io.make_folders("tables")
  io.save("tables/routes.txt", bytes)
  if each(true, false) { return load(grants.readable("tables"), "routes.txt") }
  load(grants.readable("tables/routes.txt"))
}

const first_row = "first drive:0x101 0 u8 -> body:0x20 0 u8 1 0"

// Two rows with a long comment between them, so that the second is well past the first 64 KiB.
fn long_table(last_row: Str) -> Text { "{first_row}\n#{"-".repeat(200_000)}\n{last_row}" }

test "a table is loaded through a read-only handle, whatever its comments' encoding" {
  folder = fake_folder()
  folder.save("routes.txt", concat([
    "coolant drive:0x101 0 u8 -> body:0x20 8 i8 1 -40 # ",
    [0xb0],
    "C\n",
  ]))
  var bridge = Gateway.new(load(folder.readable, "routes.txt"))
  expect bridge.route(drive(0x101, [39; 32])) == [body(0x20, [0x00, 0xff])]
}

test "a file of no bytes is refused as empty" {
  _ = load_either_way([]) catch Refused(refused) {
    expect "{refused}".lines() == ["the routing table is refused:", "  the file is empty"]
    return
  }

  panic("the table was accepted")
}

test "a table may have no rows, if its file has any bytes or it has no file" {
  expect load_either_way(each("# nothing yet", "\n", "\r\n", "\r", " ", "\u{feff}")).routes
    .is_empty()
  expect Table.parse("").routes.is_empty() and Table.new([]).routes.is_empty()
}

test "a missing file and a bad table are different failures" {
  folder = fake_folder()
  expect load(folder.readable, "routes.txt") fails io.Error { reason: :missing, .. }
  folder.save("routes.txt", "a drive:1 0 u8 -> drive:1 7 u8 1 0")
  expect load(folder.readable, "routes.txt") fails Refused { problems: [:overlap(_, _)] }
}

test "the last row of a long file is routed, down to its last digit" {
  folder = fake_folder()
  folder.save("routes.txt", long_table("last drive:0x101 8 u8 -> body:0x20 8 u8 1 16"))
  var bridge = Gateway.new(load(folder.readable, "routes.txt"))
  expect bridge.route(drive(0x101, [0x11; 32])) == [body(0x20, [0x11, 0x21])]
}

test "a fault in the last row of a long file refuses it" {
  folder = fake_folder()
  folder.save("overlap.txt", long_table("last drive:0x101 8 u8 -> body:0x20 7 u8 1 0"))
  expect load(folder.readable, "overlap.txt") fails Refused {
    problems: [:overlap(RowField { line: 3, .. }, RowField { line: 1, .. })],
  }

  folder.save("outside.txt", long_table("last drive:0x101 8 u8 -> body:0x20 57 u8 1 0"))
  expect load(folder.readable, "outside.txt") fails Refused {
    problems: [:outside(RowField { line: 3, .. })],
  }

  folder.save("malformed.txt", long_table("last"))
  expect load(folder.readable, "malformed.txt") fails Refused {
    problems: [:malformed(Malformed { line: 3, .. })],
  }
}

test "a file that's over the handle's size limit isn't cut short to fit" {
  folder = fake_folder()
  folder.save("routes.txt", long_table(""))
  limited = folder.with_max_file_size(1000)
  expect load(limited.readable, "routes.txt") fails io.Error { reason: :too_large, .. }
}

test "a failing disk gives the whole table or an I/O error, and the file stays as it was" {
  folder = fake_folder()
  text = long_table("last drive:0x101 8 u8 -> body:0x20 8 u8 1 16")
  folder.save("routes.txt", text)
  simulate(() => {
    loaded = load(folder.readable, "routes.txt") catch io.Error(_) { return }
    expect loaded.routes == Table.parse(text).routes
  })

  expect folder.readable.read_text("routes.txt") == text
}
