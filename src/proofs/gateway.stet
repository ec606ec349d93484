// Lemmas for gateway.stet.

part of gateway

// A field can't hold both its code and a reading.
proof fn code_means_missing(bridge: Gateway, route: Route) {
  require bridge.tells_truth(route), route.has_code()
  claim slots.holds_code(bridge.slots, route) == (bridge.reading(route) is none)

  if route.options.na is some(code)
      and bridge.reading(route) is some(value)
      and slots.holds_code(bridge.slots, route) {
    format.bits_decide_value(route.target.field.format, code, route.translate(value))
  }
}

// A filled field whose bits are as they were still holds what was due in it.
proof fn kept_fields_tell_truth(before: Gateway, after: Slots) {
  claim every route in before.table.routes {
    if before.has_filled(route) and keeps_field(before.slots, after, route.target) {
      slot_at(after, route.target.frame).frame.holds(route.target.field, before.due(route))
    }
  } by {
    // A field's bits decide what it holds.
    if keeps_field(before.slots, after, route.target) {
      slots.kept_field_holds(before.slots, after, route.target, before.due(route))
    }
  }
}

spec fn Gateway.due(self, route: Route) -> Value {
  if @reading(route) is some(value) { route.translate(value) } else { route.options.na else 0 }
}

// The targets of the rows that lost a reading are the ones that `advance_to` has to return.
proof fn losses_are_in_order(before: Gateway, after: Gateway, lost: [Size], targets: [FrameId]) {
  spec routes = after.table.routes

  require every row, route in routes { lost.has(row) == after.has_lost(before, route) }
  require are_targets_in_order(targets, routes, route => expiry.is_among(route, routes, lost))

  claim after.lists_losses(before, targets)

  order.same_routes_same_order(
    targets,
    routes,
    route => expiry.is_among(route, routes, lost),
    route => after.has_lost(before, route),
  )
}
