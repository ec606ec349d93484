// A row's status, and what a gateway sends while its signal is waiting and when it goes stale.

import gateway { FrameId, Gateway, Table }
import ./helpers { body, coded_signals, drive, two_signals, two_way_signals }

test "a row with no options has a status too, which `remember` doesn't change" {
  var bridge = Gateway.new(Table.parse(two_signals.replace("8  u8", "8  u4")))
  bridge.remember(drive(2, [1]))
  expect bridge.statuses() == [:waiting, :waiting]
  _ = bridge.route(drive(2, [16]))
  bridge.remember(each(drive(2, [1, 1]), body(9, [1, 1])))
  expect bridge.statuses() == [:waiting, :saturated]
  _ = bridge.route(drive(2, [15]))
  expect bridge.statuses() == [:waiting, :good]
}

test "a field holds its code until its signal arrives" {
  var bridge = Gateway.new(Table.parse(coded_signals))
  expect bridge.latest(FrameId.body(9)) == body(9, [0xff, 0x80, 0x00])
  expect bridge.statuses() == [:waiting, :waiting, :waiting, :waiting]
  expect bridge.route(drive(2, [0x82, 0x09])) == [body(9, [0xff, 0x5a, 0x03])]
  expect bridge.advance_to(400).is_empty()
  expect bridge.statuses() == [:waiting, :waiting, :good, :saturated]
}

test "a signal goes stale just after its timeout, and the next reading restores it" {
  var bridge = Gateway.new(Table.parse(coded_signals))
  expect bridge.advance_to(1000).is_empty()
  expect bridge.route(drive(1, [0x92, 0x22, 0x28]))
    == [body(9, [0x58, 0x80, 0x00]), body(7, [0x28])]
  _ = bridge.route(drive(2, [0x82, 0x02]))
  expect bridge.advance_to(1100).is_empty()
  expect bridge.advance_to(1101) == [body(9, [0xff, 0x5a, 0x02]), body(7, [0x00])]
  expect bridge.advance_to(1102).is_empty()
  expect bridge.advance_to(1501) == [body(9, [0xff, 0x80, 0x02])]
  expect bridge.statuses() == [:stale, :stale, :stale, :good]
  expect bridge.route(drive(1, [0x92, 0x22, 0x28]))
    == [body(9, [0x58, 0x80, 0x02]), body(7, [0x28])]
}

test "only the rows that lose a reading set the targets' order, and time never goes back" {
  var bridge = Gateway.new(Table.parse(coded_signals))
  _ = bridge.route(drive(1, [0xff, 0xff, 0x28]))
  _ = bridge.route(drive(2, [0x82, 0x02]))
  expect bridge.advance_to(501) == [body(7, [0x00]), body(9, [0xff, 0x80, 0x02])]
  expect bridge.statuses()[0] == :stale
  expect bridge.advance_to(each(50, Int.min_value())).is_empty()
  _ = bridge.route(drive(1, [0x92, 0x22, 0x28]))
  _ = bridge.route(drive(2, [0x82, 0x02]))
  expect bridge.advance_to(601).is_empty()
  expect bridge.advance_to(2000) == [body(9, [0xff, 0x80, 0x02]), body(7, [0x00])]
}

test "the largest code, timeout and time" {
  row = "s drive:1 0 u64 -> body:9 0 u64 1 0 na=0xffffffffffffffff timeout=9223372036854775807"
  var bridge = Gateway.new(Table.parse(row))
  _ = bridge.advance_to(each(5, Int.max_value()))
  expect bridge.route(drive(1, [0xff; 8])) == [body(9, (u64.max_value() - 1).le_bytes())]
  expect bridge.advance_to(Int.max_value()).is_empty()
  expect bridge.statuses() == [:saturated]
}

test "after a clock restarts, nothing goes stale until it catches up" {
  var bridge = Gateway.new(Table.parse(two_way_signals))
  expect bridge.advance_to(1_000_000).is_empty()
  expect bridge.route(drive(1, [0x58])) == [body(9, [0x58])]
  expect bridge.advance_to(10).is_empty()
  expect bridge.advance_to(5000).is_empty()
  expect bridge.time == 1_000_000 and bridge.statuses() == [:good, :waiting]
  expect bridge.advance_to(1_000_100).is_empty()
  expect bridge.advance_to(1_000_101) == [body(9, [0xff])]
}

test "a source frame that's also a target is sent with its stale source bits" {
  var bridge = Gateway.new(Table.parse(two_way_signals))
  _ = bridge.route(drive(1, [0x58]))
  expect bridge.advance_to(5000) == [body(9, [0xff])]
  expect bridge.route(body(2, [0x78])) == [drive(1, [0x58, 0x78])]
  expect bridge.statuses() == [:stale, :good]
  expect bridge.latest(FrameId.body(9)) == body(9, [0xff])
}
