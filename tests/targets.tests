// Which targets an incoming frame sends, in what order, and what they hold.

import gateway { Field, Format, Frame, FrameId, Gateway, Place, Route, Scale, Table }
import ./helpers { body, drive, two_way_signals }

// Copies a byte from one frame to another.
fn byte_route(source: FrameId, source_byte: Size, target: FrameId, target_byte: Size) -> Route {
  Route {
    line: 1,
    signal: "s",
    source: Place {
      frame: source,
      field: Field { start: 8 * source_byte, format: Format.unsigned(8) },
    },
    target: Place {
      frame: target,
      field: Field { start: 8 * target_byte, format: Format.unsigned(8) },
    },
    scale: Scale {},
  }
}

fn shown(frames: [Frame]) -> List<Text> { frames.map(frame => "{frame}") }

test "each target is sent once, in the table's order" {
  var bridge = Gateway.new(Table.new([
    byte_route(FrameId.drive(0x101), 0, FrameId.body(0x21), 0),
    byte_route(FrameId.drive(0x101), 1, FrameId.body(0x20), 0),
    byte_route(FrameId.drive(0x101), 2, FrameId.body(0x21), 7),
  ]))

  expect shown(bridge.route(drive(0x101, [0x11; 32])))
    == ["body:0x21 1100000000000011", "body:0x20 1100000000000000"]
  expect bridge.route(drive(0x102, [0x22; 32])).is_empty()
}

test "a target keeps what other sources put in it" {
  var bridge = Gateway.new(Table.new([
    byte_route(FrameId.drive(0x101), 0, FrameId.body(0x20), 0),
    byte_route(FrameId.drive(0x102), 0, FrameId.body(0x20), 1),
  ]))
  bridge.remember(body(0x20, [0xff; 8]))
  expect shown(bridge.route(drive(0x101, [0x11; 32]))) == ["body:0x20 11ffffffffffffff"]
  expect shown(bridge.route(drive(0x102, [0x22; 32]))) == ["body:0x20 1122ffffffffffff"]
}

test "a frame that's both a source and a target keeps what its sender put in it" {
  var bridge = Gateway.new(Table.new([
    byte_route(FrameId.drive(0x101), 0, FrameId.body(0x20), 0),
    byte_route(FrameId.body(0x20), 1, FrameId.drive(0x102), 0),
  ]))
  _ = bridge.route(body(0x20, [0x77; 8]))
  expect shown(bridge.route(drive(0x101, [0x11; 32]))) == ["body:0x20 1177777777777777"]
}

test "a gateway that's given its own frame takes it for a reading, as README.md warns" {
  var bridge = Gateway.new(Table.parse(two_way_signals))
  sent = bridge.route(body(2, [0x78]))
  expect sent == [drive(1, [0x00, 0x78])]
  expect bridge.route(sent[0]) == [body(9, [0x00])]
  expect bridge.statuses() == [:good, :good]
}
