import ./format { Format }

fn place(format: Format) -> Place {
  Place { frame: FrameId.body(1), field: Field { start: 0, format } }
}

test "a route rescales, and then saturates at its target's range" {
  route = Route {
    line: 1,
    signal: "coolant",
    source: place(Format.unsigned(12)),
    target: place(Format.signed(8)),
    scale: Scale { denominator: 10, offset: -40 },
  }

  expect [0, 1305, 1315, 1674, 1675, 4095].map(n => route.translate(n))
    == [-40, 90, 92, 127, 127, 127]
}
