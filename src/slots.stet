// What a gateway keeps for each frame.

must not panic

import ./frame { Field, Frame, FrameId }
import ./route { Route }
import ./routing { Table }
import ./timers { Timers }

// Whole milliseconds, on the host's clock.
pub type Time = Int where it >= 0

// These are kept together so that an incoming frame takes one lookup.
pub data Slot {
  frame: Frame,                // Its latest contents.
  last_routed: Frame? = none,  // The frame as it was last given to `route`.
  routed_at: Time = 0,         // When that was.
  // The positions in the table of the rows that read it and have a timeout.
  timed_rows: List<Size> = [],
  filled: List<Field> = [],  // The fields that rows have filled, with a reading or a code.
  coded: List<Field> = [],   // The fields that have a code, which are filled from the start.
}

pub type Slots = Map<FrameId, Slot>

// Returns a frame's slot, and first adds a blank one if it has none.
pub fn slot_for(edit slots: Slots, id: FrameId) -> edit Slot {
  slots.get_or_insert_by(id, () => Slot { frame: Frame.zeros(id) })
}

pub fn contents(slots: Slots, id: FrameId) -> Frame { slots.get(id)?.frame else Frame.zeros(id) }

pub spec fn slot_at(slots: Slots, id: FrameId) -> Slot {
  slots.get(id) else Slot { frame: Frame.zeros(id) }
}

// Each slot holds its own frame, and lists just the fields and rows that it should.
pub spec fn are_kept_for(slots: Slots, routes: [Route]) -> Bool {
  every id: FrameId {
    slot = slot_at(slots, id)
    slot.frame.id == id
      and (if slot.last_routed is some(frame) { frame.id == id })
      and (every field: Field {
        slot.filled.has(field) == any route in routes {
          has_filled(slots, route) and route.target.frame == id and route.target.field == field
        }
      })
      and (every row: Size {
        slot.timed_rows.has(row)
          == (row < routes.size
            and routes[row].source.frame == id
            and routes[row].options.timeout is not none)
      })
      and every field: Field {
        slot.coded.has(field) == any route in routes {
          route.has_code() and route.target.frame == id and route.target.field == field
        }
      }
  }
}

pub spec fn has_filled(slots: Slots, route: Route) -> Bool {
  route.has_code() or slot_at(slots, route.source.frame).last_routed is not none
}

// Returns a new gateway's slots, in which each field that has a code holds it.
pub fn first_slots(table: Table) -> Slots {
  claim are_kept_for(result, table.routes)

  var slots: Slots = Map()
  for row, route in table.routes {
    if route.options.timeout is not none {
      slot_for(edit slots, route.source.frame).timed_rows.push(row)
    }

    code = route.options.na else continue
    edit slot = slot_for(edit slots, route.target.frame)
    slot.frame.pack(route.target.field, code)
    slot.filled.push(route.target.field)
    slot.coded.push(route.target.field)
  }

  slots
}

// Returns the incoming frame with the earlier one's bits in these fields.
pub fn merge(incoming: Frame, earlier: Frame, kept: [Field]) -> Frame {
  proved require incoming.id == earlier.id, every field in kept { field.fits(earlier.id.bus) }
  claim result.id == incoming.id and is_merged(result, incoming, earlier, kept)

  var merged = incoming
  for at, field in kept {
    invariant merged.id == incoming.id and is_merged(merged, incoming, earlier, kept[..at])

    merged.pack(field, earlier.unpack(field))
  }

  merged
}

pub spec fn is_merged(merged: Frame, incoming: Frame, earlier: Frame, kept: [Field]) -> Bool {
  every position: Int {
    is_kept = any field in kept { field.covers(position) }
    merged.bit(position) == if is_kept { earlier.bit(position) } else { incoming.bit(position) }
  }
}

// Stores the incoming frame, apart from its filled fields, and restarts its rows' timers. From now
// on, the fields that its own rows fill count as filled too.
pub fn receive(edit slots: Slots, edit timers: Timers, table: Table, incoming: Frame, time: Time) {
  proved require are_kept_for(slots, table.routes)
  claim are_kept_for(slots, table.routes)
  claim every id: FrameId {
    (was, now) = (slot_at(old slots, id), slot_at(slots, id))
    if id == incoming.id {
      now.last_routed == incoming
        and now.routed_at == time
        and is_merged(now.frame, incoming, was.frame, was.filled)
    } else {
      now.last_routed == was.last_routed
        and now.routed_at == was.routed_at
        and now.frame == was.frame
    }
  }

  edit slot = slot_for(edit slots, incoming.id)
  slot.frame = merge(incoming, slot.frame, slot.filled)
  is_first = slot.last_routed is none
  slot.last_routed = incoming
  slot.routed_at = time
  restart_timers(edit timers, table.routes, slot.timed_rows, time)
  if is_first { mark_filled(edit slots, table.routes_from(incoming.id)) }
}

fn restart_timers(edit timers: Timers, routes: [Route], rows: [Size], time: Time) {
  for row in rows {
    if routes[row].options.timeout is some(ms) { timers.set(row, u64(time) + u64(ms)) }
  }
}

// Packs the incoming frame's signals into their targets, and returns those.
pub fn deliver(edit slots: Slots, table: Table, incoming: Frame) -> List<Frame> {
  var outgoing = List<Frame>()
  for id in table.targets_of(incoming.id) {
    edit slot = slot_for(edit slots, id)
    table.translate(incoming, edit slot.frame)
    outgoing.push(slot.frame)
  }

  outgoing
}

// Puts these rows' codes in their fields. Returns each target in which that replaced a real
// reading, once, in the order of the rows that lost one.
pub fn replace_readings(edit slots: Slots, table: Table, rows: [Size]) -> List<Frame> {
  var targets = Set<FrameId>()
  for row in rows {
    route = table.routes[row]
    edit slot = slot_for(edit slots, route.target.frame)
    if route.options.na is some(code) and slot.frame.unpack(route.target.field) != code {
      slot.frame.pack(route.target.field, code)
      targets.add(route.target.frame)
    }
  }

  targets.keys().map(id => contents(slots, id))
}

// Counts these routes' target fields as filled. Those with a code already are.
fn mark_filled(edit slots: Slots, routes: [Route]) {
  claim every id: FrameId { is_marked(old slots, slots, id, routes) }

  for at, route in routes {
    invariant every id: FrameId { is_marked(old slots, slots, id, routes[..at]) }

    if route.options.na is none {
      slot_for(edit slots, route.target.frame).filled.push(route.target.field)
    }
  }
}

// The frame's slot has gained the fields that these routes fill, and is otherwise as it was.
spec fn is_marked(before: Slots, after: Slots, id: FrameId, routes: [Route]) -> Bool {
  (was, now) = (slot_at(before, id), slot_at(after, id))
  now == Slot { ..was, filled: now.filled } and every field: Field {
    now.filled.has(field)
      == (was.filled.has(field) or any route in routes {
        not route.has_code() and route.target.frame == id and route.target.field == field
      })
  }
}
