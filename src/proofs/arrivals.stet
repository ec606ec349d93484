// Lemmas for arrivals.stet.

part of arrivals

// When a frame arrives, the only fields that become filled are those of its own rows.
proof fn arrival_keeps_lists(before: Slots, after: Slots, table: Table, source: FrameId) {
  require are_kept_for(before, table.routes)
  require every route in table.routes {
    has_filled(after, route) == (has_filled(before, route) or route.source.frame == source)
  }

  require every id: FrameId {
    every field: Field {
      slot_at(after, id).filled.has(field)
        == (slot_at(before, id).filled.has(field) or any route in table.routes {
          route.source.frame == source and route.target.frame == id and route.target.field == field
        })
    }
  }

  claim every id: FrameId { lists_filled(after, table.routes, id) }
}

// Storing a frame and then delivering its signals leaves the other rows' filled fields alone.
pub proof fn routing_keeps_field(
  before: Slots,
  received: Slots,
  after: Slots,
  table: Table,
  incoming: Frame,
  route: Route,
) {
  require table.routes.has(route), has_filled(before, route), route.source.frame != incoming.id
  require has_stored(before, received, table.routes, incoming)

  spec id = route.target.frame

  require slot_at(after, id).frame.id == id
  require table.keeps_other_bits(incoming.id, slot_at(received, id).frame, slot_at(after, id).frame)

  claim keeps_field(before, after, route.target)

  // The field is filled, so storing the frame keeps it.
  prove every position: Int {
    if route.target.field.covers(position) { is_filled(before, table.routes, id, position) }
  }

  // None of the incoming frame's rows overlaps it, so delivering keeps it too.
  prove keeps_field(received, after, route.target)
}
