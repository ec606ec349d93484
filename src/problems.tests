import ./format { Format, Width }
import ./frame { Field, FrameId }
import ./options { Options }
import ./scale { Scale }

fn place(frame: FrameId, start: Size, width: Width) -> Place {
  Place { frame, field: Field { start, format: Format.unsigned(width) } }
}

fn body(start: Size, width: Width) -> Place { place(FrameId.body(1), start, width) }
fn drive(start: Size, width: Width) -> Place { place(FrameId.drive(1), start, width) }

fn routes_of(rows: [(Place, Place)]) -> List<Route> {
  List.filled_by(rows.size, i => {
    Route { line: i + 1, signal: "s", source: rows[i].0, target: rows[i].1, scale: Scale {} }
  })
}

fn report(rows: [(Place, Place)]) -> List<Text> {
  find(routes_of(rows)).map(problem => "{problem}")
}

test "fields may touch each other and the end of their frame" {
  expect report([(body(0, 8), drive(192, 64)), (body(8, 56), drive(191, 1))]).is_empty()
}

test "the same bits of another frame are free" {
  expect report([
    (body(0, 8), drive(0, 8)),
    (place(FrameId.body(2), 0, 8), place(FrameId.drive(2), 0, 8)),
  ]).is_empty()
}

test "a field that's one bit too long is outside its frame" {
  expect report([(body(57, 8), drive(256, 1))]) == [
    "line 1's source (body:0x1, bits 57 to 64) is outside its frame of 64 bits",
    "line 1's target (drive:0x1, bits 256 to 256) is outside its frame of 256 bits",
  ]
}

test "two targets may not share a bit" {
  expect report([(body(0, 8), drive(0, 8)), (body(8, 8), drive(7, 8))]) == [
    "line 2's target (drive:0x1, bits 7 to 14) overlaps line 1's target (drive:0x1, bits 0 to 7)",
  ]
}

test "nor may two sources, or a source and a target" {
  expect report([(body(0, 8), drive(0, 8)), (body(0, 8), drive(8, 8))]).size == 1
  expect report([(body(0, 8), drive(0, 8)), (drive(8, 8), body(7, 8))]).size == 1
  expect report([(body(0, 8), body(4, 8))]).size == 1
}

// Returns the problems of a row from a u8 to an i8.
fn report_on_options(options: Options) -> List<Text> {
  target = Place { frame: FrameId.drive(1), field: Field { start: 0, format: Format.signed(8) } }
  route = Route { line: 3, signal: "s", source: body(0, 8), target, scale: Scale {}, options }
  find([route]).map(problem => "{problem}")
}

const bad_code = "line 3's option na must be the lowest or highest value of the target's type"
const bad_range = "line 3's option valid needs na, and must be LOW..HIGH in the source's type, with LOW no more than HIGH"

test "a code is at one end of the target's type" {
  expect report_on_options(Options { na: each(-128, 127) }).is_empty()
  expect report_on_options(Options { na: each(-129, -127, 0, 126, 128, 255) }) == [bad_code]
}

test "a valid range needs a code, and rises within the source's type" {
  fitting = each(ValidRange { low: 0, high: 255 }, ValidRange { low: 7, high: 7 })
  expect report_on_options(Options { na: 127, valid: fitting }).is_empty()
  expect report_on_options(Options { valid: fitting }) == [bad_range]

  (low, high) = each((-1, 9), (0, 256), (8, 7))
  expect report_on_options(Options { na: 127, valid: ValidRange { low, high } }) == [bad_range]
  expect report_on_options(Options { na: 0, valid: ValidRange { low, high } })
    == [bad_code, bad_range]
}

test "a timeout needs a code, and is at least 1" {
  bad_timeout = "line 3's option timeout needs na, and must be from 1 to 2^63 - 1"
  expect report_on_options(Options { na: 127, timeout: each(1, Int.max_value()) }).is_empty()
  expect report_on_options(Options { na: 127, timeout: each(0, -1) }) == [bad_timeout]
  expect report_on_options(Options { timeout: each(0, 5) }) == [bad_timeout]
}

const bad_limits = "line 3's option limit must be LOW..HIGH in the target's type, with LOW no more than HIGH, and allow a value other than na"

test "limits need no other option, and rise within the target's type" {
  fitting = each(ValidRange { low: -128, high: 127 }, ValidRange { low: 7, high: 7 })
  expect report_on_options(Options { limit: fitting }).is_empty()

  (low, high) = each((-129, 0), (0, 128), (0, 200), (8, 7))
  expect report_on_options(Options { limit: ValidRange { low, high } }) == [bad_limits]
  expect report_on_options(Options { na: 0, limit: ValidRange { low, high } })
    == [bad_code, bad_limits]
}

test "limits may include the code, but not only the code" {
  (na, low, high) = each((127, 126, 127), (-128, -128, -127), (127, -128, -128), (-128, 127, 127))
  expect report_on_options(Options { na, limit: ValidRange { low, high } }).is_empty()
  expect report_on_options(Options { na, limit: ValidRange { low: na, high: na } }) == [bad_limits]
}

// There are only two frames, so that fields often meet.
data Spot { is_body: Bool, start: u8, width: Width }

fn Spot.place(self) -> Place {
  if @is_body { body(@start, @width) } else { drive(@start, @width) }
}

fn bits_of(place: Place) -> Set<(FrameId, Int)> {
  Set.of(List.filled_by(place.field.format.width, k => (place.frame, place.field.start + k)))
}

test "the report names exactly the fields that are at fault" (rows: [(Spot, Spot)]) {
  routes = routes_of(rows.map(((source, target)) => (source.place(), target.place())))
  var fields = List<RowField>()
  for route in routes {
    fields.push(RowField { line: route.line, side: :source, place: route.source })
    fields.push(RowField { line: route.line, side: :target, place: route.target })
  }

  var outside = Set<RowField>(), overlapping = Set<RowField>(), users = Map<(FrameId, Int), Int>()
  for problem in find(routes) {
    match problem {
      :malformed(_) => panic("these rows were never text")
      :option(_) => panic("these rows have no options")
      :empty_file => panic("these rows have no file")
      :outside(field) => expect outside.add(field)
      :overlap(field, other) => {
        expect field != other and bits_of(field.place).has_any(bits_of(other.place))
        overlapping.extend([field, other])
      }
    }
  }

  for field in fields {
    for bit in bits_of(field.place) { users.increment(bit) }
  }

  expect overlapping
    == Set.of(fields.filter(field => bits_of(field.place).any(bit => users.get(bit) != 1)))
  expect outside == Set.of(
    fields.filter(
      field => bits_of(field.place)
        .any(((id, bit)) => bit >= if id.bus is :body { 64 } else { 256 })
    )
  )
}
