// Which bits of a target are kept when it arrives from its own sender, or is given to `remember`.

import gateway { FrameId, Gateway, Table }
import ./helpers {
  body, coded_signals, cruise_signals, drive, limited_signals, two_signals, two_way_signals,
}

test "a routed signal stays when its target frame arrives or is remembered" {
  var bridge = Gateway.new(Table.parse(two_signals))
  _ = bridge.route(drive(1, [0x5a]))
  expect bridge.route(body(9, [0x00, 0x00, 0x77])).is_empty()
  expect bridge.latest(FrameId.body(9)) == body(9, [0x5a, 0x00, 0x77])
  expect bridge.route(drive(2, [0x32])) == [body(9, [0x5a, 0x32, 0x77])]

  bridge.remember(body(9, [0x11, 0x22, 0x33]))
  expect bridge.latest(FrameId.body(9)) == body(9, [0x5a, 0x32, 0x33])
  _ = bridge.route(body(9, [0xaa, 0xbb, 0xcc]))
  expect bridge.latest(FrameId.body(9)) == body(9, [0x5a, 0x32, 0xcc])
}

test "a field takes the arriving bits until its source is routed, and not just remembered" {
  var bridge = Gateway.new(Table.parse(two_signals))
  bridge.remember(drive(1, [0x5a]))
  _ = bridge.route(body(9, [0xff, 0xff, 0x77]))
  expect bridge.route(drive(2, [0x00])) == [body(9, [0xff, 0x00, 0x77])]
  _ = bridge.route(body(9, [0xee, 0xee, 0x78]))
  expect bridge.latest(FrameId.body(9)) == body(9, [0xee, 0x00, 0x78])
}

test "a frame that's its own target keeps other sources' signals, and gets its own" {
  var bridge = Gateway.new(Table.parse("{two_signals}\necho body:9 16 u4 -> body:9 20 u4 1 0"))
  _ = bridge.route(drive(1, [0x5a]))
  expect bridge.route(body(9, [0x00, 0x44, 0xf7])) == [body(9, [0x5a, 0x44, 0x77])]
}

test "neither its own frame's arrival nor `remember` changes a field with a code" {
  var bridge = Gateway.new(Table.parse(coded_signals))
  bridge.remember(body(9, [0x11, 0x22, 0x33, 0x44]))
  expect bridge.latest(FrameId.body(9)) == body(9, [0xff, 0x80, 0x33, 0x44])
  _ = bridge.route(drive(1, [0x92, 0x22, 0x28]))
  _ = bridge.route(body(9, [0xaa, 0xbb, 0xcc, 0xdd]))
  expect bridge.latest(FrameId.body(9)) == body(9, [0x58, 0x80, 0xcc, 0xdd])

  // Nor does remembering its source put off its timeout.
  expect bridge.advance_to(100).is_empty()
  bridge.remember(drive(1, [0x92, 0x22, 0x28]))
  expect bridge.advance_to(101) == [body(9, [0xff, 0x80, 0xcc, 0xdd]), body(7, [0x00])]
}

test "setting a frame's spare bits leaves its live readings alone" {
  var bridge = Gateway.new(Table.parse(cruise_signals))
  _ = bridge.route(body(1, [0x78]))
  bridge.remember(drive(2, [0xff, 0xff, 0xff, 0x55]))
  expect bridge.latest(FrameId.drive(2)) == drive(2, [0xe0, 0x2e, 0xff, 0x55])
  expect bridge.route(body(3, [0x07])) == [drive(2, [0xe0, 0x2e, 0x07, 0x55])]
  bridge.remember(drive(2, [0x00, 0x00, 0x00, 0xaa]))
  expect bridge.latest(FrameId.drive(2)) == drive(2, [0xe0, 0x2e, 0x07, 0xaa])
  expect bridge.statuses() == [:good, :good]
}

test "a field can be given any start value until its source is routed" {
  var bridge = Gateway.new(Table.parse(cruise_signals))
  bridge.remember(drive(2, [0xb8, 0x0b, 0x33]))
  expect bridge.route(body(3, [0x07])) == [drive(2, [0xb8, 0x0b, 0x07])]
  bridge.remember(drive(2, [0xff, 0xff, 0x33]))
  expect bridge.latest(FrameId.drive(2)) == drive(2, [0xff, 0xff, 0x07])
  expect bridge.route(body(1, [0xff])) == [drive(2, [0x50, 0x46, 0x07])]
}

test "a waiting field is sent as its frame arrived, whatever its limits, and every time" {
  var bridge = Gateway.new(Table.parse(cruise_signals))
  expect bridge.route(body(3, [0x07])) == [drive(2, [0x00, 0x00, 0x07])]
  expect bridge.route(drive(2, [0xff, 0xff, 0x11, 0x55])).is_empty()
  for _ in 0..2 {
    expect bridge.route(body(3, [0x07])) == [drive(2, [0xff, 0xff, 0x07, 0x55])]
  }

  expect bridge.statuses() == [:waiting, :good]
}

test "limits apply neither to a field that's waiting nor to what's remembered" {
  var bridge = Gateway.new(Table.parse(limited_signals))
  expect bridge.latest(FrameId.drive(2)) == drive(2, [])
  expect bridge.statuses() == [:waiting, :waiting, :waiting]
  bridge.remember(drive(2, [0xff, 0xff, 0x33]))
  expect bridge.latest(FrameId.drive(2)) == drive(2, [0xff, 0xff, 0x33])
  expect bridge.route(body(1, [0xff])) == [drive(2, [0x50, 0x46, 0x33])]
}

test "remembering a frame that's a source too keeps its readings, and isn't an arrival" {
  var bridge = Gateway.new(Table.parse(two_way_signals))
  _ = bridge.route(body(2, [0x78]))
  bridge.remember(drive(1, [0x58, 0x00, 0x11]))
  expect bridge.latest(FrameId.drive(1)) == drive(1, [0x58, 0x78, 0x11])
  expect bridge.latest(FrameId.body(9)) == body(9, [0xff])
  expect bridge.statuses() == [:waiting, :good]
}
