// Lemmas for slots.stet. Most rest on the fact that no two of a table's targets overlap.

part of slots

// When a frame arrives, the only fields that become filled are those of its own rows.
proof fn arrival_keeps_lists(before: Slots, after: Slots, table: Table, source: FrameId) {
  require are_kept_for(before, table.routes)
  require every route in table.routes {
    has_filled(after, route) == (has_filled(before, route) or route.source.frame == source)
  }

  require every id: FrameId {
    every field: Field {
      slot_at(after, id).filled.has(field)
        == (slot_at(before, id).filled.has(field) or any route in table.routes {
          route.source.frame == source and route.target.frame == id and route.target.field == field
        })
    }
  }

  claim every id: FrameId { lists_filled(after, table.routes, id) }
}

// Storing a frame and then delivering its signals leaves the other rows' filled fields alone.
pub proof fn routing_keeps_field(
  before: Slots,
  received: Slots,
  after: Slots,
  table: Table,
  incoming: Frame,
  route: Route,
) {
  require table.routes.has(route), has_filled(before, route), route.source.frame != incoming.id
  require has_stored(before, received, table.routes, incoming)

  spec id = route.target.frame

  require slot_at(after, id).frame.id == id
  require table.keeps_other_bits(incoming.id, slot_at(received, id).frame, slot_at(after, id).frame)

  claim keeps_field(before, after, route.target)

  // The field is filled, so storing the frame keeps it.
  prove every position: Int {
    if route.target.field.covers(position) { is_filled(before, table.routes, id, position) }
  }

  // None of the incoming frame's rows overlaps it, so delivering keeps it too.
  prove keeps_field(received, after, route.target)
}

// Giving some rows their codes leaves the other rows' fields alone.
pub proof fn codes_keep_field(before: Slots, after: Slots, table: Table, rows: [Size], row: Size) {
  require have_gained_codes(before, after, table.routes, rows),
    row < table.routes.size,
    not rows.has(row)
  claim keeps_field(before, after, table.routes[row].target)
}

pub proof fn kept_field_holds(before: Slots, after: Slots, place: Place, value: Value) {
  require keeps_field(before, after, place)
  claim slot_at(after, place.frame).frame.holds(place.field, value)
    == slot_at(before, place.frame).frame.holds(place.field, value)
}
