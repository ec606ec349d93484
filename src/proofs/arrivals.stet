// Lemmas for arrivals.stet.

part of arrivals

// When a frame arrives, the only fields that become filled are those of its own rows.
proof fn arrival_keeps_lists(before: Slots, after: Slots, table: Table, source: FrameId) {
  require are_kept_for(before, table.routes)
  require every route in table.routes {
    has_filled(after, route) == (has_filled(before, route) or route.source.frame == source)
  }

  require every id: FrameId {
    every field: Field {
      slot_at(after, id).filled.has(field)
        == (slot_at(before, id).filled.has(field) or any route in table.routes {
          route.source.frame == source and route.target.frame == id and route.target.field == field
        })
    }
  }

  claim every id: FrameId { lists_filled(after, table.routes, id) }
}
