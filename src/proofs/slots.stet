// Lemmas for slots.stet. Most rest on the fact that no two of a table's targets overlap.

part of slots

// Giving some rows their codes leaves the other rows' fields alone.
pub proof fn codes_keep_field(before: Slots, after: Slots, table: Table, rows: [Size], row: Size) {
  require have_gained_codes(before, after, table.routes, rows),
    row < table.routes.size,
    not rows.has(row)
  claim keeps_field(before, after, table.routes[row].target)
}

pub proof fn kept_field_holds(before: Slots, after: Slots, place: Place, value: Value) {
  require keeps_field(before, after, place)
  claim slot_at(after, place.frame).frame.holds(place.field, value)
    == slot_at(before, place.frame).frame.holds(place.field, value)
}
