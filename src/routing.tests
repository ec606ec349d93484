import ./format { Format }
import ./frame { Field }
import ./route { Place }
import ./scale { Scale }

fn byte_of(frame: FrameId, start: Size) -> Place {
  Place { frame, field: Field { start, format: Format.unsigned(8) } }
}

fn doubling(source: Place, target: Place) -> Route {
  Route { line: 1, signal: "s", source, target, scale: Scale { numerator: 2 } }
}

const engine = FrameId.drive(1)
const dash = FrameId.body(1)

test "only the routes that join the two frames are applied" {
  routing = Table.new([
    doubling(byte_of(engine, 0), byte_of(dash, 4)),
    doubling(byte_of(engine, 8), byte_of(FrameId.body(2), 16)),
    doubling(byte_of(FrameId.drive(2), 0), byte_of(dash, 32)),
    doubling(byte_of(engine, 248), byte_of(dash, 56)),
  ])

  var target = Frame.new(dash, [0xff; 8])
  routing.translate(Frame.new(engine, [0x09; 32]), edit target)
  expect target.payload() == [0x2f, 0xf1, 0xff, 0xff, 0xff, 0xff, 0xff, 0x12]
}

test "one bad row refuses the whole table" {
  good = doubling(byte_of(engine, 0), byte_of(dash, 0))
  expect Table.new([good]).routes == [good]
  expect Table.new([good, doubling(byte_of(engine, 8), byte_of(dash, 7))]) fails Refused {
    problems: [:overlap(_, _)],
  }

  expect Table.new([good, doubling(byte_of(engine, 8), byte_of(dash, 57))]) fails Refused {
    problems: [:outside(_)],
  }
}
