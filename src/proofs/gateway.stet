// Lemmas for gateway.stet.

part of gateway

// A field can't hold both its code and a reading.
proof fn code_means_missing(bridge: Gateway, route: Route) {
  require bridge.tells_truth(route), route.has_code()
  claim slots.holds_code(bridge.slots, route) == (bridge.reading(route) is none)

  if route.options.na is some(code)
      and bridge.reading(route) is some(value)
      and slots.holds_code(bridge.slots, route) {
    format.bits_decide_value(route.target.field.format, code, route.translate(value))
  }
}

// The rows whose timers ran out, and whose fields didn't hold their codes, are just those with a
// reading that's too old at this time.
proof fn lost_rows_have_timed_out(before: Gateway, time: Int, stale: [Size], lost: [Size]) {
  spec routes = before.table.routes

  require time <= Int.max_value()
  require every row, route in routes { stale.has(row) == (before.deadline(route) < time) }
  require every row, route in routes {
    lost.has(row) == (stale.has(row) and not slots.holds_code(before.slots, route))
  }

  claim every row, route in routes { lost.has(row) == before.times_out(route, time) } by {
    if route.has_code() { code_means_missing(before, route) }
  }
}

// The row has a reading, which is too old at this time.
spec fn Gateway.times_out(self, route: Route, time: Int) -> Bool {
  @reading(route) is not none
    and route.options.timeout is some(ms)
    and time - @routed_at(route.source.frame) > ms
}

// What holds of every frame holds of each row's own target.
proof fn rows_are_delivered(after: Slots, table: Table, incoming: Frame) {
  require every id: FrameId {
    slot_at(after, id).frame.id == id and table.has_delivered(incoming, slot_at(after, id).frame)
  }

  claim every route in table.routes {
    if route.source.frame == incoming.id {
      route.is_delivered(incoming, slot_at(after, route.target.frame).frame)
    }
  }
}

// A filled field whose bits are as they were still holds what was due in it.
proof fn kept_fields_tell_truth(before: Gateway, after: Slots) {
  claim every route in before.table.routes {
    if before.has_filled(route) and keeps_field(before.slots, after, route.target) {
      slot_at(after, route.target.frame).frame.holds(route.target.field, before.due(route))
    }
  } by {
    // A field's bits decide what it holds.
    if keeps_field(before.slots, after, route.target) {
      slots.kept_field_holds(before.slots, after, route.target, before.due(route))
    }
  }
}

spec fn Gateway.due(self, route: Route) -> Value {
  if @reading(route) is some(value) { route.translate(value) } else { route.options.na else 0 }
}

// The targets of the rows that lost a reading are the ones that `advance_to` has to return.
proof fn losses_are_in_order(before: Gateway, after: Gateway, lost: [Size], targets: [FrameId]) {
  spec routes = after.table.routes

  require after.has_same_arrivals(before)
  require every row, route in routes { lost.has(row) == before.times_out(route, after.time) }
  require are_targets_in_order(targets, routes, route => expiry.is_among(route, routes, lost))

  claim after.lists_losses(before, targets)

  // With no new arrival, timing out is the only way to lose a reading.
  prove every route: Route {
    after.has_lost(before, route) == before.times_out(route, after.time)
  }

  order.same_routes_same_order(
    targets,
    routes,
    route => expiry.is_among(route, routes, lost),
    route => after.has_lost(before, route),
  )
}
