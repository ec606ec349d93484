// Rules about several calls of the package, which are made here as a host would make them.

import grants
import ./gateway { Field, Frame, FrameId, Gateway, Route, Table }
import ./src/format { bits_decide_value }

// `must not panic` lets a function have a `require`, which would make its caller panic instead.
// These functions show that a host can pass any table, frame or time, and any field that fits.

pub fn any_file_is_safe(handle: grants.Readable, name: Str) {
  claim never panics

  _ = gateway.load(handle, name) catch _ {}
}

pub fn any_table_is_safe(text: Str, routes: [Route]) {
  claim never panics

  _ = Table.parse(text) catch _ {}
  _ = Table.new(routes) catch _ {}
}

pub fn any_frame_is_safe(
  take table: Table,
  edit bridge: Gateway,
  id: FrameId,
  payload: [u8],
  time: Int,
  edit target: Frame,
) {
  claim never panics

  frame = Frame.new(id, payload) catch _ { return }
  table.translate(frame, edit target)
  for route in table.routes_from(id) { _ = route.translate(frame.unpack(route.source.field)) }
  _ = bridge.route(frame)
  bridge.remember(frame)
  _ = bridge.advance_to(time)
  _ = bridge.statuses()
  _ = Gateway.new(table).latest(id)
}

pub fn any_field_that_fits_is_safe(edit frame: Frame, field: Field, value: i128) {
  claim never panics

  if field.start + field.format.width <= 8 * frame.payload().size {
    frame.pack(field, value)
    _ = frame.unpack(field)
  }
}

// A receiver never gets another sender's filler in place of a signal. Once a frame has been routed,
// its signals stay in their targets, whichever other frames arrive and however many.
pub fn signals_outlast_other_traffic(edit bridge: Gateway, source: Frame, traffic: [Frame]) {
  claim every route in (old bridge).table.routes {
    if route.source.frame == source.id {
      route.is_delivered(source, bridge.latest(route.target.frame))
    }
  }

  _ = bridge.route(source)
  for frame in traffic {
    invariant identical(bridge.table, (old bridge).table) and bridge.has_routed(source.id)
    invariant every route in bridge.table.routes {
      if route.source.frame == source.id {
        route.is_delivered(source, bridge.latest(route.target.frame))
      }
    }

    if frame.id != source.id { _ = bridge.route(frame) }
  }
}

// A receiver that reads the field and a logger that asks for the status never disagree about
// whether a signal is missing. This holds of any gateway, whatever it has been given.
pub proof fn receivers_and_loggers_agree(bridge: Gateway, row: Size) {
  require row < bridge.table.routes.size

  spec route = bridge.table.routes[row]
  claim if route.options.na is some(code) {
    (bridge.latest(route.target.frame).unpack(route.target.field) == code)
      == (bridge.statuses()[row] is :waiting | :stale | :invalid)
  }

  (target, field) = (bridge.latest(route.target.frame), route.target.field)
  if route.options.na is some(code) {
    sent = if bridge.reading(route) is some(value) { route.translate(value) } else { code }
    bits_decide_value(field.format, target.unpack(field), sent)
  }
}
