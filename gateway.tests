import ./tests/helpers {
  body, coded_signals, cruise_signals, drive, frame_of, limited_signals, two_signals,
  two_way_signals,
}

// Copies a byte from one frame to another.
fn byte_route(source: FrameId, source_byte: Size, target: FrameId, target_byte: Size) -> Route {
  Route {
    line: 1,
    signal: "s",
    source: Place {
      frame: source,
      field: Field { start: 8 * source_byte, format: Format.unsigned(8) },
    },
    target: Place {
      frame: target,
      field: Field { start: 8 * target_byte, format: Format.unsigned(8) },
    },
    scale: Scale {},
  }
}

fn shown(frames: [Frame]) -> List<Text> { frames.map(frame => "{frame}") }

test "each target is sent once, in the table's order" {
  var bridge = Gateway.new(Table.new([
    byte_route(FrameId.drive(0x101), 0, FrameId.body(0x21), 0),
    byte_route(FrameId.drive(0x101), 1, FrameId.body(0x20), 0),
    byte_route(FrameId.drive(0x101), 2, FrameId.body(0x21), 7),
  ]))

  expect shown(bridge.route(drive(0x101, [0x11; 32])))
    == ["body:0x21 1100000000000011", "body:0x20 1100000000000000"]
  expect bridge.route(drive(0x102, [0x22; 32])).is_empty()
}

test "a target keeps what other sources put in it" {
  var bridge = Gateway.new(Table.new([
    byte_route(FrameId.drive(0x101), 0, FrameId.body(0x20), 0),
    byte_route(FrameId.drive(0x102), 0, FrameId.body(0x20), 1),
  ]))
  bridge.remember(body(0x20, [0xff; 8]))
  expect shown(bridge.route(drive(0x101, [0x11; 32]))) == ["body:0x20 11ffffffffffffff"]
  expect shown(bridge.route(drive(0x102, [0x22; 32]))) == ["body:0x20 1122ffffffffffff"]
}

test "a frame that's both a source and a target keeps what its sender put in it" {
  var bridge = Gateway.new(Table.new([
    byte_route(FrameId.drive(0x101), 0, FrameId.body(0x20), 0),
    byte_route(FrameId.body(0x20), 1, FrameId.drive(0x102), 0),
  ]))
  _ = bridge.route(body(0x20, [0x77; 8]))
  expect shown(bridge.route(drive(0x101, [0x11; 32]))) == ["body:0x20 1177777777777777"]
}

test "a routed signal stays when its target frame arrives or is remembered" {
  var bridge = Gateway.new(Table.parse(two_signals))
  _ = bridge.route(drive(1, [0x5a]))
  expect bridge.route(body(9, [0x00, 0x00, 0x77])).is_empty()
  expect bridge.latest(FrameId.body(9)) == body(9, [0x5a, 0x00, 0x77])
  expect bridge.route(drive(2, [0x32])) == [body(9, [0x5a, 0x32, 0x77])]

  bridge.remember(body(9, [0x11, 0x22, 0x33]))
  expect bridge.latest(FrameId.body(9)) == body(9, [0x5a, 0x32, 0x33])
  _ = bridge.route(body(9, [0xaa, 0xbb, 0xcc]))
  expect bridge.latest(FrameId.body(9)) == body(9, [0x5a, 0x32, 0xcc])
}

test "a field takes the arriving bits until its source is routed, and not just remembered" {
  var bridge = Gateway.new(Table.parse(two_signals))
  bridge.remember(drive(1, [0x5a]))
  _ = bridge.route(body(9, [0xff, 0xff, 0x77]))
  expect bridge.route(drive(2, [0x00])) == [body(9, [0xff, 0x00, 0x77])]
  _ = bridge.route(body(9, [0xee, 0xee, 0x78]))
  expect bridge.latest(FrameId.body(9)) == body(9, [0xee, 0x00, 0x78])
}

test "a frame that's its own target keeps other sources' signals, and gets its own" {
  var bridge = Gateway.new(Table.parse("{two_signals}\necho body:9 16 u4 -> body:9 20 u4 1 0"))
  _ = bridge.route(drive(1, [0x5a]))
  expect bridge.route(body(9, [0x00, 0x44, 0xf7])) == [body(9, [0x5a, 0x44, 0x77])]
}

test "a row with no options has a status too, which `remember` doesn't change" {
  var bridge = Gateway.new(Table.parse(two_signals.replace("8  u8", "8  u4")))
  bridge.remember(drive(2, [1]))
  expect bridge.statuses() == [:waiting, :waiting]
  _ = bridge.route(drive(2, [16]))
  bridge.remember(each(drive(2, [1, 1]), body(9, [1, 1])))
  expect bridge.statuses() == [:waiting, :saturated]
  _ = bridge.route(drive(2, [15]))
  expect bridge.statuses() == [:waiting, :good]
}

test "a field holds its code until its signal arrives" {
  var bridge = Gateway.new(Table.parse(coded_signals))
  expect bridge.latest(FrameId.body(9)) == body(9, [0xff, 0x80, 0x00])
  expect bridge.statuses() == [:waiting, :waiting, :waiting, :waiting]
  expect bridge.route(drive(2, [0x82, 0x09])) == [body(9, [0xff, 0x5a, 0x03])]
  expect bridge.advance_to(400).is_empty()
  expect bridge.statuses() == [:waiting, :waiting, :good, :saturated]
}

test "neither its own frame's arrival nor `remember` changes a field with a code" {
  var bridge = Gateway.new(Table.parse(coded_signals))
  bridge.remember(body(9, [0x11, 0x22, 0x33, 0x44]))
  expect bridge.latest(FrameId.body(9)) == body(9, [0xff, 0x80, 0x33, 0x44])
  _ = bridge.route(drive(1, [0x92, 0x22, 0x28]))
  _ = bridge.route(body(9, [0xaa, 0xbb, 0xcc, 0xdd]))
  expect bridge.latest(FrameId.body(9)) == body(9, [0x58, 0x80, 0xcc, 0xdd])

  // Nor does remembering its source put off its timeout.
  expect bridge.advance_to(100).is_empty()
  bridge.remember(drive(1, [0x92, 0x22, 0x28]))
  expect bridge.advance_to(101) == [body(9, [0xff, 0x80, 0xcc, 0xdd]), body(7, [0x00])]
}

test "a signal goes stale just after its timeout, and the next reading restores it" {
  var bridge = Gateway.new(Table.parse(coded_signals))
  expect bridge.advance_to(1000).is_empty()
  expect bridge.route(drive(1, [0x92, 0x22, 0x28]))
    == [body(9, [0x58, 0x80, 0x00]), body(7, [0x28])]
  _ = bridge.route(drive(2, [0x82, 0x02]))
  expect bridge.advance_to(1100).is_empty()
  expect bridge.advance_to(1101) == [body(9, [0xff, 0x5a, 0x02]), body(7, [0x00])]
  expect bridge.advance_to(1102).is_empty()
  expect bridge.advance_to(1501) == [body(9, [0xff, 0x80, 0x02])]
  expect bridge.statuses() == [:stale, :stale, :stale, :good]
  expect bridge.route(drive(1, [0x92, 0x22, 0x28]))
    == [body(9, [0x58, 0x80, 0x02]), body(7, [0x28])]
}

test "only the rows that lose a reading set the targets' order, and time never goes back" {
  var bridge = Gateway.new(Table.parse(coded_signals))
  _ = bridge.route(drive(1, [0xff, 0xff, 0x28]))
  _ = bridge.route(drive(2, [0x82, 0x02]))
  expect bridge.advance_to(501) == [body(7, [0x00]), body(9, [0xff, 0x80, 0x02])]
  expect bridge.statuses()[0] == :stale
  expect bridge.advance_to(each(50, Int.min_value())).is_empty()
  _ = bridge.route(drive(1, [0x92, 0x22, 0x28]))
  _ = bridge.route(drive(2, [0x82, 0x02]))
  expect bridge.advance_to(601).is_empty()
  expect bridge.advance_to(2000) == [body(9, [0xff, 0x80, 0x02]), body(7, [0x00])]
}

test "the largest code, timeout and time" {
  row = "s drive:1 0 u64 -> body:9 0 u64 1 0 na=0xffffffffffffffff timeout=9223372036854775807"
  var bridge = Gateway.new(Table.parse(row))
  _ = bridge.advance_to(each(5, Int.max_value()))
  expect bridge.route(drive(1, [0xff; 8])) == [body(9, (u64.max_value() - 1).le_bytes())]
  expect bridge.advance_to(Int.max_value()).is_empty()
  expect bridge.statuses() == [:saturated]
}

test "limits apply neither to a field that's waiting nor to what's remembered" {
  var bridge = Gateway.new(Table.parse(limited_signals))
  expect bridge.latest(FrameId.drive(2)) == drive(2, [])
  expect bridge.statuses() == [:waiting, :waiting, :waiting]
  bridge.remember(drive(2, [0xff, 0xff, 0x33]))
  expect bridge.latest(FrameId.drive(2)) == drive(2, [0xff, 0xff, 0x33])
  expect bridge.route(body(1, [0xff])) == [drive(2, [0x50, 0x46, 0x33])]
}

test "setting a frame's spare bits leaves its live readings alone" {
  var bridge = Gateway.new(Table.parse(cruise_signals))
  _ = bridge.route(body(1, [0x78]))
  bridge.remember(drive(2, [0xff, 0xff, 0xff, 0x55]))
  expect bridge.latest(FrameId.drive(2)) == drive(2, [0xe0, 0x2e, 0xff, 0x55])
  expect bridge.route(body(3, [0x07])) == [drive(2, [0xe0, 0x2e, 0x07, 0x55])]
  bridge.remember(drive(2, [0x00, 0x00, 0x00, 0xaa]))
  expect bridge.latest(FrameId.drive(2)) == drive(2, [0xe0, 0x2e, 0x07, 0xaa])
  expect bridge.statuses() == [:good, :good]
}

test "a field can be given any start value until its source is routed" {
  var bridge = Gateway.new(Table.parse(cruise_signals))
  bridge.remember(drive(2, [0xb8, 0x0b, 0x33]))
  expect bridge.route(body(3, [0x07])) == [drive(2, [0xb8, 0x0b, 0x07])]
  bridge.remember(drive(2, [0xff, 0xff, 0x33]))
  expect bridge.latest(FrameId.drive(2)) == drive(2, [0xff, 0xff, 0x07])
  expect bridge.route(body(1, [0xff])) == [drive(2, [0x50, 0x46, 0x07])]
}

test "remembering a frame that's a source too keeps its readings, and isn't an arrival" {
  var bridge = Gateway.new(Table.parse(two_way_signals))
  _ = bridge.route(body(2, [0x78]))
  bridge.remember(drive(1, [0x58, 0x00, 0x11]))
  expect bridge.latest(FrameId.drive(1)) == drive(1, [0x58, 0x78, 0x11])
  expect bridge.latest(FrameId.body(9)) == body(9, [0xff])
  expect bridge.statuses() == [:waiting, :good]
}

test "a gateway that's given its own frame takes it for a reading, as README.md warns" {
  var bridge = Gateway.new(Table.parse(two_way_signals))
  sent = bridge.route(body(2, [0x78]))
  expect sent == [drive(1, [0x00, 0x78])]
  expect bridge.route(sent[0]) == [body(9, [0x00])]
  expect bridge.statuses() == [:good, :good]
}
