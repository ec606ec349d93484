// What a gateway does when signals go stale: it replaces their readings with their codes.

part proofs/expiry

must not panic

import ./format { bits_decide_value }
import ./frame { FrameId }
import ./order { are_targets_in_order, is_rising }
import ./route { Route }
import ./routing { Table }
import ./slots {
  Slots, contents, differ_only_in_contents, holds_code, keeps_field, slot_at, slot_for,
}

// Returns those of these rows whose fields hold anything but their codes.
pub fn rows_with_readings(slots: Slots, table: Table, rows: [Size]) -> List<Size> {
  proved require every id: FrameId { slot_at(slots, id).frame.id == id }
  proved require is_rising(rows), every row in rows { row < table.routes.size }
  claim is_rising(result)
  claim every row: Size {
    result.has(row) == (rows.has(row) and not holds_code(slots, table.routes[row]))
  }

  rows.filter(row => holds_reading(slots, table.routes[row]))
}

// Looking at the field is enough, since a real reading is never the row's code: `Route.translate`
// stops one short of it, and nothing else writes to a field that has one. So the field holds its
// code just when the signal is missing already, as `code_means_missing` proves of every gateway.
fn holds_reading(slots: Slots, route: Route) -> Bool {
  proved require slot_at(slots, route.target.frame).frame.id == route.target.frame
  proved require route.target.is_inside_frame()
  claim result == not holds_code(slots, route)

  (target, field) = (contents(slots, route.target.frame), route.target.field)
  proof if route.options.na is some(code) and target.holds(field, code) {
    bits_decide_value(field.format, target.unpack(field), code)
  }

  target.unpack(field) != route.options.na
}

// Puts the codes of the rows at these positions in their fields.
pub fn put_codes(edit slots: Slots, table: Table, rows: [Size]) {
  proved require every id: FrameId { slot_at(slots, id).frame.id == id }
  proved require every row in rows { row < table.routes.size and table.routes[row].has_code() }
  claim differ_only_in_contents(old slots, slots)
  claim have_gained_codes(old slots, slots, table.routes, rows)

  // No two targets overlap, so the other rows' fields are left alone.
  claim every row, route in table.routes {
    if not rows.has(row) { keeps_field(old slots, slots, route.target) }
  } by {
    if not rows.has(row) { codes_keep_field(old slots, slots, table, rows, row) }
  }

  for at, row in rows {
    invariant differ_only_in_contents(old slots, slots)
    invariant have_gained_codes(old slots, slots, table.routes, rows[..at])

    route = table.routes[row]
    if route.options.na is some(code) {
      slot_for(edit slots, route.target.frame).frame.pack(route.target.field, code)
    }
  }
}

// Returns the targets of the routes at these positions, each once, by the first that names it. The
// rows of a whole table can go stale together, so it doesn't search a list as `Table.targets_of`
// does.
pub fn targets_of_rows(table: Table, rows: [Size]) -> List<FrameId> {
  spec routes = table.routes

  proved require is_rising(rows), every row in rows { row < routes.size }
  claim are_targets_in_order(result, routes, route => is_among(route, routes, rows))

  // No route is at two positions, since it would overlap itself.
  prove every row, route in routes { is_among(route, routes, rows) == rows.has(row) }

  var seen = Set<FrameId>(), targets = List<FrameId>()
  for at, row in rows {
    spec passed = routes[..rows.get(at) else routes.size]

    invariant every id: FrameId { seen.has(id) == targets.has(id) }
    invariant are_targets_in_order(targets, passed, route => is_among(route, routes, rows))

    id = table.routes[row].target.frame
    if seen.add(id) { targets.push(id) }
  }

  targets
}

// Terms for the claims above

// These rows' fields hold their codes, and no other bit has changed.
pub spec fn have_gained_codes(before: Slots, after: Slots, routes: [Route], rows: [Size]) -> Bool {
  (every row, route in routes {
    if rows.has(row) { holds_code(after, route) }
  })
    and every id: FrameId {
      every position: Int {
        slot_at(after, id).frame.bit(position) == slot_at(before, id).frame.bit(position)
          or any row, route in routes {
            rows.has(row) and route.target.frame == id and route.target.field.covers(position)
          }
      }
    }
}

// Whether the route is at one of these positions.
pub spec fn is_among(route: Route, routes: [Route], rows: [Size]) -> Bool {
  any row, other in routes { rows.has(row) and other == route }
}
