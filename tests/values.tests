// What one row sends for a value, and the status that it gets: rescaling, codes and limits.

import gateway {
  Frame, FrameId, Gateway, Options, Refused, Route, Status, Table, ValidRange, Value, BadOption,
}
import ./helpers { body, coded_signals, drive, limited_signals }

// Routes each value in turn from this row's source, and expects what's sent and the row's status.
// Translating the value or its frame without a gateway has to give the same. The source's other
// bits are zeros the first time, and ones the second.
fn expect_sent(text: Str, row: Size, steps: [(Value, Value, Status)]) {
  for spare in [u8(0x00), 0xff] {
    var bridge = Gateway.new(Table.parse(text))
    route = bridge.table.routes[row]
    payload = List.filled(route.source.frame.bus.payload_size, spare)
    for (value, sent, status) in steps {
      var source = Frame.new(route.source.frame, payload), target = Frame.zeros(route.target.frame)
      source.pack(route.source.field, value)
      expect bridge.route(source).map(frame => frame.unpack(route.target.field)) == [sent]
      expect bridge.statuses()[row] == status

      bridge.table.translate(source, edit target)
      expect target.unpack(route.target.field) == sent
      expect route.translate(value) == sent and route.status_of(value) == status
    }
  }
}

test "°F becomes °C" {
  expect_sent("air drive:1 0 u8 -> body:9 0 i8 5/9 -160/9", 0, [
    (0, -18, :good),
    (32, 0, :good),
    (33, 1, :good),
    (212, 100, :good),
    (255, 124, :good),
  ])
}

test "a scale's fraction and an offset's can add up to a tie" {
  row = "s drive:1 0 u8 -> body:9 0 i8"
  expect_sent("{row} 1/3 +2/12", 0, [(1, 0, :good), (4, 2, :good), (7, 2, :good)])
  expect_sent("{row} -1/3 -1/6", 0, [(1, 0, :good), (4, -2, :good), (7, -2, :good)])
}

test "the largest fractions are exact, and then saturate" {
  row = "s drive:1 0 u64 -> body:9 0 i64"

  // Scaled, this is one step short of 1.5.
  value: Value = 13835058055282163708
  expect_sent("{row} 1/9223372036854775806 1/9223372036854775807", 0, [(value, 1, :good)])
  expect_sent("{row} 1/9223372036854775806 1/9223372036854775806", 0, [(value, 2, :good)])
  expect_sent("{row} -9223372036854775808 18446744073709551615/9223372036854775807", 0, [
    (0, 2, :good),
    (u64.max_value(), Int.min_value(), :saturated),
  ])
}

test "na and valid are obeyed with or without a gateway" {
  row = "s drive:1 0 i8 -> body:9 0 i8 -2 0 na=-128 valid=-100..100"
  (value, sent, status) = each(
    (3, -6, Status.good),
    (64, -127, Status.saturated),
    (-100, 127, Status.saturated),
    (-101, -128, Status.invalid),
  )

  expect_sent(row, 0, [(value, sent, status)])

  var target = body(9, [])
  Table.parse(row).translate(drive(1, [u8.wrap(value)]), edit target)
  expect target == body(9, [u8.wrap(sent)])
}

test "a reading saturates short of its code, and an invalid one becomes it" {
  var bridge = Gateway.new(Table.parse(coded_signals))
  speeds: List<(u16, u8, Status)> = [
    (8850, 88, :good),
    (25450, 254, :good),
    (25451, 254, :saturated),
    (64255, 254, :saturated),
    (64256, 255, :invalid),
    (65535, 255, :invalid),
    (0, 0, :good),
  ]

  for (value, sent, status) in speeds {
    expect bridge.route(drive(1, value.le_bytes()))[0].payload()[0] == sent
    expect bridge.statuses()[0] == status
  }

  expect bridge.route(drive(1, [0, 0, 0]))[1] == body(7, [1])
  expect bridge.statuses()[1] == :saturated
  expect bridge.route(drive(1, [0, 0, 255]))[1] == body(7, [255])
  expect bridge.statuses()[1] == :good
}

test "a result outside its limits gets the nearer one" {
  expect_sent(limited_signals, 0, [
    (0, 3000, :saturated),
    (29, 3000, :saturated),
    (30, 3000, :good),
    (120, 12000, :good),
    (180, 18000, :good),
    (181, 18000, :saturated),
    (255, 18000, :saturated),
  ])
}

test "a result is rounded before it's compared with its limits" {
  expect_sent(limited_signals, 1, [
    (0, 0, :good),
    (994, 99, :good),
    (1005, 100, :good),
    (1006, 100, :saturated),
    (65535, 100, :saturated),
  ])
}

test "limits are values of the target, even if the scale is negative" {
  expect_sent(limited_signals, 2, [
    (-128, 20, :saturated),
    (-20, 20, :good),
    (5, -5, :good),
    (21, -20, :saturated),
  ])

  var bridge = Gateway.new(Table.parse(limited_signals)), target = body(2, [])
  incoming = drive(1, [0xff, 0xff, 0x15])
  expect bridge.route(incoming) == [body(2, [0x64, 0xec])]
  bridge.table.translate(incoming, edit target)
  expect target == body(2, [0x64, 0xec])
}

test "the widest and the narrowest limits" {
  expect_sent("s drive:1 0 u64 -> body:9 0 u64 1 0 limit=1..0xfffffffffffffffe", 0, [
    (0, 1, :saturated),
    (5, 5, :good),
    (0xffff_ffff_ffff_ffff, 0xffff_ffff_ffff_fffe, :saturated),
  ])

  value: Value = each(0..256)
  status: Status = if value == 7 { :good } else { :saturated }
  expect_sent("s drive:1 0 u8 -> body:9 0 i8 1 0 limit=+7..7", 0, [(value, 7, status)])
}

test "a missing signal's code is sent whatever its limits are" {
  row = "s drive:1 0 u8 -> body:9 0 u8 1 0 limit=10..100 na=255 valid=0..250 timeout=5"
  expect_sent(row, 0, [(250, 100, :saturated), (251, 255, :invalid), (0, 10, :saturated)])

  var bridge = Gateway.new(Table.parse(row))
  expect bridge.latest(FrameId.body(9)) == body(9, [255])
  _ = bridge.route(drive(1, [200]))
  expect bridge.advance_to(6) == [body(9, [255])]
}

test "a limit that's the code doesn't make a real reading look missing" {
  row = "s drive:1 0 i16 -> body:9 0 i8 1 0"
  expect_sent("{row} na=127 limit=0..127", 0, [
    (126, 126, :good),
    (127, 126, :saturated),
    (300, 126, :saturated),
  ])

  expect_sent("{row} na=-128 limit=-128..-127", 0, [
    (-300, -127, :saturated),
    (0, -127, :saturated),
  ])
}

test "a route that's in no table translates with options that a table would refuse" {
  plain = Table.parse("s drive:1 0 u8 -> body:9 0 u8 1 0").routes[0]
  inner_code = Route { ..plain, options: Options { na: 100 } }
  expect [99, 100, 101].map(value => inner_code.translate(value)) == [99, 99, 101]
  expect Table.new([inner_code]) fails Refused {
    problems: [:option(BadOption { option: :na, .. })],
  }

  no_code = Route { ..plain, options: Options { valid: ValidRange { low: 0, high: 9 } } }
  expect no_code.translate(50) == 50
  expect Table.new([no_code]) fails Refused {
    problems: [:option(BadOption { option: :valid, .. })],
  }
}
