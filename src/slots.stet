// What a gateway keeps for each frame.

part proofs/slots

must not panic

import ./format { Value, bits_decide_value }
import ./frame { Field, Frame, FrameId }
import ./problems { has_sound_options }
import ./route { Place, Route }
import ./routing { Table }
import ./timers { Timers, is_rising }

// Whole milliseconds, on the host's clock.
pub type Time = Int where it >= 0

// These are kept together so that an incoming frame takes one lookup.
pub data Slot {
  frame: Frame,                // Its latest contents.
  last_routed: Frame? = none,  // The frame as it was last given to `route`.
  routed_at: Time = 0,         // When that was.
  // The positions in the table of the rows that read it and have a timeout.
  timed_rows: List<Size> = [],
  filled: List<Field> = [],  // The fields that rows have filled, with a reading or a code.
}

pub type Slots = Map<FrameId, Slot>

// Returns a frame's slot, and first adds a blank one if it has none.
pub fn slot_for(edit slots: Slots, id: FrameId) -> edit Slot {
  slots.get_or_insert_by(id, () => Slot { frame: Frame.zeros(id) })
}

pub fn contents(slots: Slots, id: FrameId) -> Frame { slots.get(id)?.frame else Frame.zeros(id) }

pub spec fn slot_at(slots: Slots, id: FrameId) -> Slot {
  slots.get(id) else Slot { frame: Frame.zeros(id) }
}

// Each slot holds its own frame, and lists just the fields and rows that it should.
pub spec fn are_kept_for(slots: Slots, routes: [Route]) -> Bool {
  // So the bits that `Slot.store` keeps are just the filled ones.
  claim if result {
    every id: FrameId {
      every position: Int {
        (any field in slot_at(slots, id).filled { field.covers(position) })
          == is_filled(slots, routes, id, position)
      }
    }
  }

  every id: FrameId {
    slot = slot_at(slots, id)
    slot.frame.id == id
      and (if slot.last_routed is some(frame) { frame.id == id })
      and lists_filled(slots, routes, id)
      and every row: Size {
        slot.timed_rows.has(row)
          == (row < routes.size
            and routes[row].source.frame == id
            and routes[row].options.timeout is not none)
      }
  }
}

pub spec fn lists_filled(slots: Slots, routes: [Route], id: FrameId) -> Bool {
  every field: Field {
    slot_at(slots, id).filled.has(field) == any route in routes {
      has_filled(slots, route) and route.target.frame == id and route.target.field == field
    }
  }
}

pub spec fn has_filled(slots: Slots, route: Route) -> Bool {
  route.has_code() or slot_at(slots, route.source.frame).last_routed is not none
}

// Returns a new gateway's slots, in which each field that has a code holds it.
pub fn first_slots(table: Table) -> Slots {
  claim are_kept_for(result, table.routes) and are_new(result, table.routes)

  var slots: Slots = Map()
  for row, route in table.routes {
    invariant are_kept_for(slots, table.routes[..row]) and are_new(slots, table.routes[..row])

    if route.options.timeout is not none {
      slot_for(edit slots, route.source.frame).timed_rows.push(row)
    }

    code = route.options.na else continue
    edit slot = slot_for(edit slots, route.target.frame)
    slot.frame.pack(route.target.field, code)
    slot.filled.push(route.target.field)
  }

  slots
}

// Nothing has been routed, and every frame has its codes and is otherwise zeros.
pub spec fn are_new(slots: Slots, routes: [Route]) -> Bool {
  (every id: FrameId {
    slot_at(slots, id).last_routed is none and slot_at(slots, id).routed_at == 0
  })
    and (every route in routes { not route.has_code() or holds_code(slots, route) })
    and every id: FrameId {
      every position: Int {
        not slot_at(slots, id).frame.bit(position) or any route in routes {
          route.has_code() and route.target.frame == id and route.target.field.covers(position)
        }
      }
    }
}

pub spec fn holds_code(slots: Slots, route: Route) -> Bool {
  route.options.na is some(code)
    and slot_at(slots, route.target.frame).frame.holds(route.target.field, code)
}

pub spec fn keeps_field(before: Slots, after: Slots, place: Place) -> Bool {
  (was, now) = (slot_at(before, place.frame).frame, slot_at(after, place.frame).frame)
  every k in 0..place.field.format.width {
    now.bit(place.field.start + k) == was.bit(place.field.start + k)
  }
}

pub spec fn differ_only_in_contents(before: Slots, after: Slots) -> Bool {
  every id: FrameId {
    (was, now) = (slot_at(before, id), slot_at(after, id))
    now == Slot { ..was, frame: now.frame } and now.frame.id == id
  }
}

// Stores a new version of the slot's frame, apart from its filled fields, which keep their bits.
pub fn Slot.store(edit self, incoming: Frame) {
  proved require incoming.id == @frame.id, every field in @filled { field.fits(@frame.id.bus) }
  claim self == Slot { ..old self, frame: @frame }
  claim @frame.id == incoming.id and is_merged(@frame, incoming, old @frame, @filled)

  var merged = incoming
  for at, field in @filled {
    // The fields so far are the earlier frame's, and every other bit is the incoming one's.
    invariant merged.id == incoming.id and is_merged(merged, incoming, @frame, @filled[..at])

    merged.pack(field, @frame.unpack(field))
  }

  @frame = merged
}

pub spec fn is_merged(merged: Frame, incoming: Frame, earlier: Frame, kept: [Field]) -> Bool {
  every position: Int {
    is_kept = any field in kept { field.covers(position) }
    merged.bit(position) == if is_kept { earlier.bit(position) } else { incoming.bit(position) }
  }
}

pub spec fn is_filled(slots: Slots, routes: [Route], id: FrameId, position: Int) -> Bool {
  any route in routes {
    has_filled(slots, route) and route.target.frame == id and route.target.field.covers(position)
  }
}

// Returns those of these rows whose fields hold anything but their codes.
pub fn rows_with_readings(slots: Slots, table: Table, rows: [Size]) -> List<Size> {
  proved require every id: FrameId { slot_at(slots, id).frame.id == id }
  proved require is_rising(rows), every row in rows { row < table.routes.size }
  claim is_rising(result)
  claim every row: Size {
    result.has(row) == (rows.has(row) and not holds_code(slots, table.routes[row]))
  }

  rows.filter(row => holds_reading(slots, table.routes[row]))
}

fn holds_reading(slots: Slots, route: Route) -> Bool {
  proved require slot_at(slots, route.target.frame).frame.id == route.target.frame
  proved require route.target.is_inside_frame()
  claim result == not holds_code(slots, route)

  (target, field) = (contents(slots, route.target.frame), route.target.field)
  proof if route.options.na is some(code) and target.holds(field, code) {
    bits_decide_value(field.format, target.unpack(field), code)
  }

  target.unpack(field) != route.options.na
}

// Puts the codes of the rows at these positions in their fields.
pub fn put_codes(edit slots: Slots, table: Table, rows: [Size]) {
  proved require every id: FrameId { slot_at(slots, id).frame.id == id }
  proved require every row in rows { row < table.routes.size and table.routes[row].has_code() }
  claim differ_only_in_contents(old slots, slots)
  claim have_gained_codes(old slots, slots, table.routes, rows)

  for at, row in rows {
    invariant differ_only_in_contents(old slots, slots)
    invariant have_gained_codes(old slots, slots, table.routes, rows[..at])

    route = table.routes[row]
    if route.options.na is some(code) {
      slot_for(edit slots, route.target.frame).frame.pack(route.target.field, code)
    }
  }
}

// These rows' fields hold their codes, and no other bit has changed.
pub spec fn have_gained_codes(before: Slots, after: Slots, routes: [Route], rows: [Size]) -> Bool {
  (every row, route in routes {
    if rows.has(row) { holds_code(after, route) }
  })
    and every id: FrameId {
      every position: Int {
        slot_at(after, id).frame.bit(position) == slot_at(before, id).frame.bit(position)
          or any row, route in routes {
            rows.has(row) and route.target.frame == id and route.target.field.covers(position)
          }
      }
    }
}
