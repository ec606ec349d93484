// The terms in which gateway.stet's claims are written. A host's own claims can use them too.

part of gateway

// Arrivals: which frames have been routed, and when

// The frame with this id that was last given to `route`.
pub spec fn Gateway.last_routed(self, id: FrameId) -> Frame? { @slots.get(id)?.last_routed }

// The gateway's time when that was.
pub spec fn Gateway.routed_at(self, id: FrameId) -> Int { slot_at(@slots, id).routed_at }

// Whether this frame has ever been given to `route`.
pub spec fn Gateway.has_routed(self, id: FrameId) -> Bool { @last_routed(id) is not none }

pub spec fn Gateway.has_same_arrivals(self, before: Gateway) -> Bool {
  every id: FrameId {
    @last_routed(id) == before.last_routed(id) and @routed_at(id) == before.routed_at(id)
  }
}

// Readings: what a row has, and what its field and its status show

// What the row's source field held when its frame was last routed.
pub spec fn Gateway.latest_value(self, route: Route) -> Value? {
  source = @last_routed(route.source.frame) else return none
  if route.source.field.fits(source.id.bus) { source.unpack(route.source.field) } else { none }
}

pub spec fn Gateway.is_stale(self, route: Route) -> Bool {
  id = route.source.frame
  route.options.timeout is some(ms) and @has_routed(id) and @time - @routed_at(id) > ms
}

// A row's timer is running just while its signal has yet to go stale.
spec fn Gateway.deadline(self, route: Route) -> Int {
  id = route.source.frame
  ms = route.options.timeout else return no_deadline
  if not @has_routed(id) or @is_stale(route) { return no_deadline }
  @routed_at(id) + ms
}

// The row's latest value, unless its signal is waiting, stale or invalid.
pub spec fn Gateway.reading(self, route: Route) -> Value? {
  value = @latest_value(route) else return none
  if @is_stale(route) or route.is_invalid(value) { none } else { value }
}

// The first of these that applies is the row's status.
pub spec fn Gateway.has_status(self, route: Route, status: Status) -> Bool {
  value = @latest_value(route) else return status is :waiting
  if @is_stale(route) { return status is :stale }
  if route.is_invalid(value) { return status is :invalid }
  if route.translate(value) != route.scale.apply(value) { return status is :saturated }
  status is :good
}

// The row's field holds its latest reading, rescaled, which is never its code. If its signal is
// missing, the field holds the code, if there is one.
pub spec fn Gateway.tells_truth(self, route: Route) -> Bool {
  (target, field) = (contents(@slots, route.target.frame), route.target.field)
  if @reading(route) is some(value) {
    target.holds(field, route.translate(value)) and route.translate(value) != route.options.na
  } else {
    if route.options.na is some(code) { target.holds(field, code) }
  }
}

// Filled fields, and the bits that routing may change

// Whether the row has put a reading or its code in its field.
pub spec fn Gateway.has_filled(self, route: Route) -> Bool { slots.has_filled(@slots, route) }

// Whether this bit is in a field that its row has filled.
pub spec fn Gateway.is_filled(self, id: FrameId, position: Int) -> Bool {
  slots.is_filled(@slots, @table.routes, id, position)
}

// Whether this bit is in a field that has a code.
pub spec fn Gateway.is_coded(self, id: FrameId, position: Int) -> Bool {
  any route in @table.routes {
    route.has_code() and route.target.frame == id and route.target.field.covers(position)
  }
}

// The target holds its signals from the incoming frame, and is what the gateway remembers.
pub spec fn Gateway.has_packed(self, incoming: Frame, target: Frame) -> Bool {
  @table.has_delivered(incoming, target) and target == @latest(target.id)
}

// Apart from the fields that the incoming frame fills, every bit is as it was, unless it's a bit of
// that frame which no row has filled. Then it's as it arrived.
pub spec fn Gateway.keeps_other_bits(self, before: Gateway, incoming: Frame) -> Bool {
  every id: FrameId {
    every position: Int {
      has_arrived = id == incoming.id and not before.is_filled(id, position)
      last_seen = if has_arrived { incoming } else { before.latest(id) }
      @latest(id).bit(position) == last_seen.bit(position) or any route in @table.routes {
        route.joins(incoming.id, id) and route.target.field.covers(position)
      }
    }
  }
}

// Losses: the readings that went stale between two states of a gateway

pub spec fn Gateway.has_lost(self, before: Gateway, route: Route) -> Bool {
  before.reading(route) is not none and @reading(route) is none
}

// These are just the targets in which a row has lost its reading, by the first such row of each.
pub spec fn Gateway.lists_losses(self, before: Gateway, targets: [FrameId]) -> Bool {
  are_targets_in_order(targets, @table.routes, route => @has_lost(before, route))
}

// The first row with this target that has lost its reading, or the number of rows if none has.
pub spec fn Gateway.first_loss(self, before: Gateway, id: FrameId) -> Int {
  first_route_to(id, @table.routes, route => @has_lost(before, route))
}
