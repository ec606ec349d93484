// What a gateway keeps for each frame.

part proofs/slots

must not panic

import ./format { Value }
import ./frame { Field, Frame, FrameId }
import ./route { Place, Route }
import ./routing { Table }

// Whole milliseconds, on the host's clock.
pub type Time = Int where it >= 0

// These are kept together so that an incoming frame takes one lookup.
pub data Slot {
  frame: Frame,                // Its latest contents.
  last_routed: Frame? = none,  // The frame as it was last given to `route`.
  routed_at: Time = 0,         // When that was.
  // The positions in the table of the rows that read it and have a timeout.
  timed_rows: List<Size> = [],
  filled: List<Field> = [],  // The fields that rows have filled, with a reading or a code.
}

// Stores a new version of the slot's frame, apart from its filled fields, which keep their bits.
pub fn Slot.store(edit self, incoming: Frame) {
  proved require incoming.id == @frame.id, every field in @filled { field.fits(@frame.id.bus) }
  claim self == Slot { ..old self, frame: @frame }
  claim @frame.id == incoming.id and is_merged(@frame, incoming, old @frame, @filled)

  var merged = incoming
  for at, field in @filled {
    // The fields so far are the earlier frame's, and every other bit is the incoming one's.
    invariant merged.id == incoming.id and is_merged(merged, incoming, @frame, @filled[..at])

    merged.pack(field, @frame.unpack(field))
  }

  @frame = merged
}

pub type Slots = Map<FrameId, Slot>

// Returns a frame's slot, and first adds a blank one if it has none.
pub fn slot_for(edit slots: Slots, id: FrameId) -> edit Slot {
  slots.get_or_insert_by(id, () => Slot { frame: Frame.zeros(id) })
}

pub fn contents(slots: Slots, id: FrameId) -> Frame { slots.get(id)?.frame else Frame.zeros(id) }

// Returns a new gateway's slots, in which each field that has a code holds it.
pub fn first_slots(table: Table) -> Slots {
  claim are_kept_for(result, table.routes) and are_new(result, table.routes)

  var slots: Slots = Map()
  for row, route in table.routes {
    invariant are_kept_for(slots, table.routes[..row]) and are_new(slots, table.routes[..row])

    if route.options.timeout is not none {
      slot_for(edit slots, route.source.frame).timed_rows.push(row)
    }

    code = route.options.na else continue
    edit slot = slot_for(edit slots, route.target.frame)
    slot.frame.pack(route.target.field, code)
    slot.filled.push(route.target.field)
  }

  slots
}

// Terms for the claims of this module and of those that change the slots

pub spec fn slot_at(slots: Slots, id: FrameId) -> Slot {
  slots.get(id) else Slot { frame: Frame.zeros(id) }
}

// Each slot holds its own frame, and lists just the fields and rows that it should.
pub spec fn are_kept_for(slots: Slots, routes: [Route]) -> Bool {
  // So the bits that `Slot.store` keeps are just the filled ones.
  claim if result {
    every id: FrameId {
      every position: Int {
        (any field in slot_at(slots, id).filled { field.covers(position) })
          == is_filled(slots, routes, id, position)
      }
    }
  }

  every id: FrameId {
    slot = slot_at(slots, id)
    slot.frame.id == id
      and (if slot.last_routed is some(frame) { frame.id == id })
      and lists_filled(slots, routes, id)
      and every row: Size {
        slot.timed_rows.has(row)
          == (row < routes.size
            and routes[row].source.frame == id
            and routes[row].options.timeout is not none)
      }
  }
}

pub spec fn lists_filled(slots: Slots, routes: [Route], id: FrameId) -> Bool {
  every field: Field {
    slot_at(slots, id).filled.has(field) == any route in routes {
      has_filled(slots, route) and route.target.frame == id and route.target.field == field
    }
  }
}

// Whether the row has put a reading or its code in its field.
pub spec fn has_filled(slots: Slots, route: Route) -> Bool {
  route.has_code() or slot_at(slots, route.source.frame).last_routed is not none
}

pub spec fn is_filled(slots: Slots, routes: [Route], id: FrameId, position: Int) -> Bool {
  any route in routes {
    has_filled(slots, route) and route.target.frame == id and route.target.field.covers(position)
  }
}

pub spec fn is_merged(merged: Frame, incoming: Frame, earlier: Frame, kept: [Field]) -> Bool {
  every position: Int {
    is_kept = any field in kept { field.covers(position) }
    merged.bit(position) == if is_kept { earlier.bit(position) } else { incoming.bit(position) }
  }
}

// The incoming frame is stored, apart from its filled bits, and every other frame is as it was.
pub spec fn has_stored(before: Slots, after: Slots, routes: [Route], incoming: Frame) -> Bool {
  // So no filled field changes.
  claim if result {
    every route in routes {
      if has_filled(before, route) { keeps_field(before, after, route.target) }
    }
  }

  (every id: FrameId {
    id == incoming.id or slot_at(after, id).frame == slot_at(before, id).frame
  })
    and every position: Int {
      slot_at(after, incoming.id).frame.bit(position)
        == if is_filled(before, routes, incoming.id, position) {
          slot_at(before, incoming.id).frame.bit(position)
        } else {
          incoming.bit(position)
        }
    }
}

// Nothing has been routed, and every frame has its codes and is otherwise zeros.
pub spec fn are_new(slots: Slots, routes: [Route]) -> Bool {
  (every id: FrameId {
    slot_at(slots, id).last_routed is none and slot_at(slots, id).routed_at == 0
  })
    and (every route in routes { not route.has_code() or holds_code(slots, route) })
    and every id: FrameId {
      every position: Int {
        not slot_at(slots, id).frame.bit(position) or any route in routes {
          route.has_code() and route.target.frame == id and route.target.field.covers(position)
        }
      }
    }
}

pub spec fn holds_code(slots: Slots, route: Route) -> Bool {
  route.options.na is some(code)
    and slot_at(slots, route.target.frame).frame.holds(route.target.field, code)
}

// The field's bits are unchanged.
pub spec fn keeps_field(before: Slots, after: Slots, place: Place) -> Bool {
  (was, now) = (slot_at(before, place.frame).frame, slot_at(after, place.frame).frame)
  every k in 0..place.field.format.width {
    now.bit(place.field.start + k) == was.bit(place.field.start + k)
  }
}

pub spec fn differ_only_in_contents(before: Slots, after: Slots) -> Bool {
  every id: FrameId {
    (was, now) = (slot_at(before, id), slot_at(after, id))
    now == Slot { ..was, frame: now.frame } and now.frame.id == id
  }
}
