import ./format { Format }
import ./options { ValidRange }

fn place(format: Format) -> Place {
  Place { frame: FrameId.body(1), field: Field { start: 0, format } }
}

test "a route rescales, and then saturates at its target's range" {
  route = Route {
    line: 1,
    signal: "coolant",
    source: place(Format.unsigned(12)),
    target: place(Format.signed(8)),
    scale: Scale { denominator: 10, offset: -40 },
  }

  expect [0, 1305, 1315, 1674, 1675, 4095].map(n => route.translate(n))
    == [-40, 90, 92, 127, 127, 127]
}

fn route_between(format: Format, scale: Scale, options: Options) -> Route {
  Route { line: 1, signal: "s", source: place(format), target: place(format), scale, options }
}

test "an invalid value becomes the code, and a real one stops short of it" {
  options = Options { na: -128, valid: ValidRange { low: -100, high: 100 } }
  route = route_between(Format.signed(8), Scale { numerator: -2 }, options)
  expect [3, 63, 64, 100, 101, -100, -101].map(n => route.translate(n))
    == [-6, -126, -127, -127, -128, 127, -128]
}

test "a code leaves a field of one bit with one reading" {
  (format, code, reading) = each(
    (Format.unsigned(1), 0, 1),
    (Format.unsigned(1), 1, 0),
    (Format.signed(1), 0, -1),
    (Format.signed(1), -1, 0),
  )

  expect route_between(format, Scale {}, Options { na: code }).translate(each(-1, 0, 1)) == reading
}

fn limited_byte(na: Value?, low: Value, high: Value) -> Route {
  route_between(Format.unsigned(8), Scale {}, Options { na, limit: ValidRange { low, high } })
}

test "a result outside its limits gets the nearer one, and is saturated" {
  route = limited_byte(each(none, 0, 255), 10, 20)
  values: List<Value> = [0, 9, 10, 15, 20, 21, 255]
  expect values.map(n => route.translate(n)) == [10, 10, 10, 15, 20, 20, 20]
  expect values.map(n => route.status_of(n))
    == [:saturated, :saturated, :good, :good, :good, :saturated, :saturated]
}

test "a real reading stops short of a limit that's the code" {
  expect [9, 254, 255, 300].map(n => limited_byte(255, 10, 255).translate(n)) == [10, 254, 254, 254]
  expect [-5, 0, 1, 21].map(n => limited_byte(0, 0, 20).translate(n)) == [1, 1, 1, 20]
  expect limited_byte(255, 10, 255).status_of(255) == :saturated
}

test "limits that no table would accept still give a real reading of the target's type" {
  expect limited_byte(none, 20, 10).translate(each(0, 15, 30)) == 10
  expect limited_byte(none, 300, 400).translate(0) == 255
  expect limited_byte(255, 255, 255).translate(0) == 254
}
