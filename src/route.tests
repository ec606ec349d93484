import ./format { Format }
import ./options { ValidRange }

fn place(format: Format) -> Place {
  Place { frame: FrameId.body(1), field: Field { start: 0, format } }
}

test "a route rescales, and then saturates at its target's range" {
  route = Route {
    line: 1,
    signal: "coolant",
    source: place(Format.unsigned(12)),
    target: place(Format.signed(8)),
    scale: Scale { denominator: 10, offset: -40 },
  }

  expect [0, 1305, 1315, 1674, 1675, 4095].map(n => route.translate(n))
    == [-40, 90, 92, 127, 127, 127]
}

fn route_between(format: Format, scale: Scale, options: Options) -> Route {
  Route { line: 1, signal: "s", source: place(format), target: place(format), scale, options }
}

test "an invalid value becomes the code, and a real one stops short of it" {
  options = Options { na: -128, valid: ValidRange { low: -100, high: 100 } }
  route = route_between(Format.signed(8), Scale { numerator: -2 }, options)
  expect [3, 63, 64, 100, 101, -100, -101].map(n => route.translate(n))
    == [-6, -126, -127, -127, -128, 127, -128]
}

test "a code leaves a field of one bit with one reading" {
  (format, code, reading) = each(
    (Format.unsigned(1), 0, 1),
    (Format.unsigned(1), 1, 0),
    (Format.signed(1), 0, -1),
    (Format.signed(1), -1, 0),
  )

  expect route_between(format, Scale {}, Options { na: code }).translate(each(-1, 0, 1)) == reading
}
