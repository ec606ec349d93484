// Which targets an incoming frame sends, in what order, and what they hold.

import gateway { Field, Format, Frame, FrameId, Gateway, Options, Place, Route, Scale, Table }
import ./helpers { body, drive, two_way_signals }

// Copies a byte from one frame to another.
fn byte_route(source: FrameId, source_byte: Size, target: FrameId, target_byte: Size) -> Route {
  Route {
    line: 1,
    signal: "s",
    source: Place {
      frame: source,
      field: Field { start: 8 * source_byte, format: Format.unsigned(8) },
    },
    target: Place {
      frame: target,
      field: Field { start: 8 * target_byte, format: Format.unsigned(8) },
    },
    scale: Scale {},
  }
}

fn shown(frames: [Frame]) -> List<Text> { frames.map(frame => "{frame}") }

test "each target is sent once, in the table's order" {
  var bridge = Gateway.new(Table.new([
    byte_route(FrameId.drive(0x101), 0, FrameId.body(0x21), 0),
    byte_route(FrameId.drive(0x101), 1, FrameId.body(0x20), 0),
    byte_route(FrameId.drive(0x101), 2, FrameId.body(0x21), 7),
  ]))

  expect shown(bridge.route(drive(0x101, [0x11; 32])))
    == ["body:0x21 1100000000000011", "body:0x20 1100000000000000"]
  expect bridge.route(drive(0x102, [0x22; 32])).is_empty()
}

test "the order of routes that are built in code is their list's, and not their lines'" {
  source = FrameId.drive(1)
  options = Options { na: 255, timeout: 5 }
  var bridge = Gateway.new(Table.new([
    Route { ..byte_route(source, 0, FrameId.body(7), 0), line: 9, options },
    Route { ..byte_route(source, 1, FrameId.body(2), 0), line: 3, options },
    Route { ..byte_route(source, 2, FrameId.body(7), 1), line: 1, options },
  ]))

  expect bridge.table.routes_from(source).map(route => route.line) == [9, 3, 1]
  expect bridge.table.targets_of(source) == [FrameId.body(7), FrameId.body(2)]
  expect bridge.route(drive(1, [0x01, 0x02, 0x03])) == [body(7, [0x01, 0x03]), body(2, [0x02])]
  expect bridge.advance_to(6) == [body(7, [0xff, 0xff]), body(2, [0xff])]
}

test "a target keeps what other sources put in it" {
  var bridge = Gateway.new(Table.new([
    byte_route(FrameId.drive(0x101), 0, FrameId.body(0x20), 0),
    byte_route(FrameId.drive(0x102), 0, FrameId.body(0x20), 1),
  ]))
  bridge.remember(body(0x20, [0xff; 8]))
  expect shown(bridge.route(drive(0x101, [0x11; 32]))) == ["body:0x20 11ffffffffffffff"]
  expect shown(bridge.route(drive(0x102, [0x22; 32]))) == ["body:0x20 1122ffffffffffff"]
}

test "a frame that's both a source and a target keeps what its sender put in it" {
  var bridge = Gateway.new(Table.new([
    byte_route(FrameId.drive(0x101), 0, FrameId.body(0x20), 0),
    byte_route(FrameId.body(0x20), 1, FrameId.drive(0x102), 0),
  ]))
  _ = bridge.route(body(0x20, [0x77; 8]))
  expect shown(bridge.route(drive(0x101, [0x11; 32]))) == ["body:0x20 1177777777777777"]
}

test "a gateway that's given its own frame takes it for a reading, as README.md warns" {
  var bridge = Gateway.new(Table.parse(two_way_signals))
  sent = bridge.route(body(2, [0x78]))
  expect sent == [drive(1, [0x00, 0x78])]
  expect bridge.route(sent[0]) == [body(9, [0x00])]
  expect bridge.statuses() == [:good, :good]
}
