// Lemmas for expiry.stet.

part of expiry

// Giving some rows their codes leaves the other rows' fields alone, since no two targets overlap.
proof fn codes_keep_field(before: Slots, after: Slots, table: Table, rows: [Size], row: Size) {
  require have_gained_codes(before, after, table.routes, rows),
    row < table.routes.size,
    not rows.has(row)
  claim keeps_field(before, after, table.routes[row].target)
}
