// What a gateway keeps for each frame.

must not panic

import ./frame { Field, Frame, FrameId }
import ./route { Route }

// These are kept together so that an incoming frame takes one lookup.
pub data Slot {
  frame: Frame,                // Its latest contents.
  last_routed: Frame? = none,  // The frame as it was last given to `route`.
  filled: List<Field> = [],    // The fields that rows have filled.
}

pub type Slots = Map<FrameId, Slot>

// Returns a frame's slot, and first adds a blank one if it has none.
pub fn slot_for(edit slots: Slots, id: FrameId) -> edit Slot {
  slots.get_or_insert_by(id, () => Slot { frame: Frame.zeros(id) })
}

// Takes the arriving bits, apart from those in the filled fields.
pub fn Slot.merge(edit self, incoming: Frame) {
  proved require incoming.id == @frame.id, every field in @filled { field.fits(@frame.id.bus) }
  claim @frame.id == incoming.id and @last_routed == old @last_routed and @filled == old @filled
  claim is_merged(@frame, incoming, old @frame, @filled)

  var merged = incoming
  for at, field in @filled {
    invariant merged.id == incoming.id and is_merged(merged, incoming, @frame, @filled[..at])

    merged.pack(field, @frame.unpack(field))
  }

  @frame = merged
}

pub spec fn is_merged(merged: Frame, incoming: Frame, earlier: Frame, kept: [Field]) -> Bool {
  every position: Int {
    is_kept = any field in kept { field.covers(position) }
    merged.bit(position) == if is_kept { earlier.bit(position) } else { incoming.bit(position) }
  }
}

// Counts these routes' target fields as filled.
pub fn mark_filled(edit slots: Slots, routes: [Route]) {
  claim every id: FrameId { is_marked(old slots, slots, id, routes) }

  for at, route in routes {
    invariant every id: FrameId { is_marked(old slots, slots, id, routes[..at]) }

    slot_for(edit slots, route.target.frame).filled.push(route.target.field)
  }
}

// The frame's slot has gained the fields that these routes fill, and is otherwise as it was.
pub spec fn is_marked(before: Slots, after: Slots, id: FrameId, routes: [Route]) -> Bool {
  blank = Slot { frame: Frame.zeros(id) }
  (was, now) = (before.get(id) else blank, after.get(id) else blank)
  now.frame == was.frame and now.last_routed == was.last_routed and every field: Field {
    now.filled.has(field)
      == (was.filled.has(field)
        or any route in routes { route.target.frame == id and route.target.field == field })
  }
}
