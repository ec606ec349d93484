// Rules about several calls of the package, which are made here as a host would make them.

import grants
import ./gateway { Field, Frame, FrameId, Gateway, Options, Route, Table, Value }
import ./src/format { bits_decide_value }

// `must not panic` lets a function have a `require`, which would make its caller panic instead.
// These functions show that a host can pass any table, frame or time, and any field that fits.

pub fn any_file_is_safe(handle: grants.Readable, name: Str) {
  claim never panics

  _ = gateway.load(handle, name) catch _ {}
}

pub fn any_table_is_safe(text: Str, routes: [Route]) {
  claim never panics

  _ = Table.parse(text) catch _ {}
  _ = Table.new(routes) catch _ {}
}

pub fn any_frame_is_safe(
  take table: Table,
  edit bridge: Gateway,
  id: FrameId,
  payload: [u8],
  time: Int,
  edit target: Frame,
) {
  claim never panics

  frame = Frame.new(id, payload) catch _ { return }
  table.translate(frame, edit target)
  for route in table.routes_from(id) { _ = route.translate(frame.unpack(route.source.field)) }
  _ = bridge.route(frame)
  bridge.remember(frame)
  _ = bridge.advance_to(time)
  _ = bridge.statuses()
  _ = Gateway.new(table).latest(id)
}

pub fn any_field_that_fits_is_safe(edit frame: Frame, field: Field, value: i128) {
  claim never panics

  if field.start + field.format.width <= 8 * frame.payload().size {
    frame.pack(field, value)
    _ = frame.unpack(field)
  }
}

// A receiver never gets another sender's filler in place of a signal. Once a frame has been routed,
// its signals stay in their targets, whichever other frames arrive and however many.
pub fn signals_outlast_other_traffic(edit bridge: Gateway, source: Frame, traffic: [Frame]) {
  claim every route in (old bridge).table.routes {
    if route.source.frame == source.id {
      route.is_delivered(source, bridge.latest(route.target.frame))
    }
  }

  _ = bridge.route(source)
  for frame in traffic {
    invariant identical(bridge.table, (old bridge).table) and bridge.has_routed(source.id)
    invariant every route in bridge.table.routes {
      if route.source.frame == source.id {
        route.is_delivered(source, bridge.latest(route.target.frame))
      }
    }

    if frame.id != source.id { _ = bridge.route(frame) }
  }
}

// A receiver that reads the field and a logger that asks for the status never disagree about
// whether a signal is missing. This holds of any gateway, whatever it has been given.
pub proof fn receivers_and_loggers_agree(bridge: Gateway, row: Size) {
  require row < bridge.table.routes.size

  spec route = bridge.table.routes[row]
  claim if route.options.na is some(code) {
    (bridge.latest(route.target.frame).unpack(route.target.field) == code)
      == (bridge.statuses()[row] is :waiting | :stale | :invalid)
  }

  (target, field) = (bridge.latest(route.target.frame), route.target.field)
  if route.options.na is some(code) {
    sent = if bridge.reading(route) is some(value) { route.translate(value) } else { code }
    bits_decide_value(field.format, target.unpack(field), sent)
  }
}

// The rest are about limits. Two are about a value, and the other three follow it into a packed
// frame, into the frames that are sent, and into those that a gateway goes on showing.

// A real reading's value is within its row's limits, in any table.
pub proof fn readings_stay_within_limits(table: Table, route: Route, value: Value) {
  require table.routes.has(route), not route.is_invalid(value)
  claim if route.options.limit is some(range) { range.low <= route.translate(value) <= range.high }

  // A row whose limits had to change its result says so.
  claim if route.options.limit is some(range)
      and not (range.low <= route.scale.apply(value) <= range.high) {
    route.status_of(value) is :saturated
  }
}

// If what a row would send without its limits is within them, it sends just that. The others would
// all hold of limits that moved such a value.
pub proof fn limits_change_nothing_within_them(route: Route, value: Value) {
  spec unlimited = Route { ..route, options: Options { ..route.options, limit: none } }

  claim if route.options.limit is some(range)
      and range.low <= unlimited.translate(value) <= range.high {
    route.translate(value) == unlimited.translate(value)
  }

  // The same goes for a rounded result that's within them, even if it's the code.
  claim if route.options.limit is some(range)
      and range.low <= route.scale.apply(value) <= range.high {
    route.translate(value) == unlimited.translate(value)
  }
}

// A real reading is still within its limits once it has been packed and unpacked. This needs no
// gateway, so it's what covers a host that packs its own frames by `Table.translate`.
pub proof fn delivery_keeps_limits(table: Table, route: Route, source: Frame, target: Frame) {
  require table.routes.has(route), route.is_delivered(source, target)
  claim is_sent_within_limits(route, source, target)

  field = route.target.field
  bits_decide_value(
    field.format,
    target.unpack(field),
    route.translate(source.unpack(route.source.field)),
  )
}

pub spec fn is_sent_within_limits(route: Route, source: Frame, target: Frame) -> Bool {
  range = route.options.limit else return true
  route.is_invalid(source.unpack(route.source.field))
    or range.low <= target.unpack(route.target.field) <= range.high
}

// Each real reading is within its limits in the frames that `route` returns. This goes by the
// incoming frame alone. `live_readings_are_what_receivers_get` goes by `latest` and `statuses`, and
// doesn't say what `route` returns, or that a valid value makes its row good or saturated.
pub fn sent_frames_keep_limits(edit bridge: Gateway, source: Frame) -> List<Frame> {
  claim every target in result {
    every route in bridge.table.routes {
      if route.joins(source.id, target.id) { is_sent_within_limits(route, source, target) }
    }
  } by {
    if route.joins(source.id, target.id) {
      delivery_keeps_limits(bridge.table, route, source, target)
    }
  }

  bridge.route(source)
}

// While a logger is told that a row has a reading, a receiver finds that reading in its field, and
// within its limits. This too holds of any gateway, whatever it has been given, so it's what covers
// the time between one arrival and the next.
pub proof fn live_readings_are_what_receivers_get(bridge: Gateway, row: Size) {
  require row < bridge.table.routes.size, bridge.statuses()[row] is :good | :saturated

  spec route = bridge.table.routes[row]
  spec received = bridge.latest(route.target.frame).unpack(route.target.field)
  claim bridge.latest_value(route) is some(value) and received == route.translate(value)
  claim if route.options.limit is some(range) { range.low <= received <= range.high }

  if bridge.latest_value(route) is some(value) {
    bits_decide_value(route.target.field.format, received, route.translate(value))
  }
}
