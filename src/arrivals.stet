// What a gateway does when a frame arrives: it stores the frame, restarts its rows' timers, and
// packs its signals into their targets.

part proofs/arrivals

must not panic

import ./frame { Field, Frame, FrameId }
import ./problems { has_sound_options }
import ./route { Route }
import ./routing { Table }
import ./slots {
  Slot, Slots, Time, are_kept_for, differ_only_in_contents, has_filled, has_stored, keeps_field,
  lists_filled, slot_at, slot_for,
}
import ./timers { Timers }

// Stores the incoming frame, apart from its filled fields, and restarts its rows' timers. From now
// on, the fields that its own rows fill count as filled too.
pub fn receive(edit slots: Slots, edit timers: Timers, table: Table, incoming: Frame, time: Time) {
  proved require are_kept_for(slots, table.routes), timers.row_count == table.routes.size
  claim are_kept_for(slots, table.routes)
  claim every id: FrameId {
    (was, now) = (slot_at(old slots, id), slot_at(slots, id))
    if id == incoming.id {
      now.last_routed == incoming and now.routed_at == time
    } else {
      now.last_routed == was.last_routed and now.routed_at == was.routed_at
    }
  }

  claim has_stored(old slots, slots, table.routes, incoming)
  claim timers.row_count == table.routes.size
  claim every row, route in table.routes {
    timers.deadlines()[row]
      == if route.source.frame == incoming.id and route.options.timeout is some(ms) {
        time + ms
      } else {
        Int((old timers).deadlines()[row])
      }
  }

  edit slot = slot_for(edit slots, incoming.id)
  slot.store(incoming)
  is_first = slot.last_routed is none
  slot.last_routed = incoming
  slot.routed_at = time
  restart_timers(edit timers, table.routes, slot.timed_rows, time)
  if is_first { mark_filled(edit slots, table.routes_from(incoming.id)) }
  proof arrival_keeps_lists(old slots, slots, table, incoming.id)
}

fn restart_timers(edit timers: Timers, routes: [Route], rows: [Size], time: Time) {
  proved require timers.row_count == routes.size
  proved require every row in rows { row < routes.size and has_sound_options(routes[row]) }
  claim are_restarted(old timers, timers, routes, rows, time)

  for row in rows {
    if routes[row].options.timeout is some(ms) { timers.set(row, u64(time) + u64(ms)) }
  }
}

// Counts these routes' target fields as filled. Those with a code already are.
fn mark_filled(edit slots: Slots, routes: [Route]) {
  claim every id: FrameId { is_marked(old slots, slots, id, routes) }

  for at, route in routes {
    invariant every id: FrameId { is_marked(old slots, slots, id, routes[..at]) }

    if route.options.na is none {
      slot_for(edit slots, route.target.frame).filled.push(route.target.field)
    }
  }
}

// Packs the incoming frame's signals into their targets, and returns those.
pub fn deliver(edit slots: Slots, table: Table, incoming: Frame) -> List<Frame> {
  proved require every id: FrameId { slot_at(slots, id).frame.id == id }
  claim differ_only_in_contents(old slots, slots)
  claim result.map(target => target.id) == table.targets_of(incoming.id)
  claim every target in result { target == slot_at(slots, target.id).frame }
  claim every id: FrameId { table.has_delivered(incoming, slot_at(slots, id).frame) }
  claim every id: FrameId {
    table.keeps_other_bits(incoming.id, slot_at(old slots, id).frame, slot_at(slots, id).frame)
  }

  // No two targets overlap, so the fields of other sources' rows are left alone.
  claim every route in table.routes {
    if route.source.frame != incoming.id { keeps_field(old slots, slots, route.target) }
  }

  var outgoing = List<Frame>()
  targets = table.targets_of(incoming.id)
  for at, id in targets {
    invariant differ_only_in_contents(old slots, slots)
    invariant outgoing.size == at
      and every k in 0..at { outgoing[k] == slot_at(slots, targets[k]).frame }
    invariant every done in targets[..at] {
      table.has_delivered(incoming, slot_at(slots, done).frame)
    }

    invariant every other: FrameId {
      table.keeps_other_bits(
        incoming.id,
        slot_at(old slots, other).frame,
        slot_at(slots, other).frame,
      )
    }

    edit slot = slot_for(edit slots, id)
    table.translate(incoming, edit slot.frame)
    outgoing.push(slot.frame)
  }

  outgoing
}

// Terms for the claims above

spec fn are_restarted(
  before: Timers,
  after: Timers,
  routes: [Route],
  rows: [Size],
  time: Time,
) -> Bool {
  before.row_count == routes.size
    and after.row_count == routes.size
    and every row, route in routes {
      if rows.has(row) and route.options.timeout is some(ms) {
        after.deadlines()[row] == time + ms
      } else {
        after.deadlines()[row] == before.deadlines()[row]
      }
    }
}

// The frame's slot has gained the fields that these routes fill, and is otherwise as it was.
spec fn is_marked(before: Slots, after: Slots, id: FrameId, routes: [Route]) -> Bool {
  (was, now) = (slot_at(before, id), slot_at(after, id))
  now == Slot { ..was, filled: now.filled } and every field: Field {
    now.filled.has(field)
      == (was.filled.has(field) or any route in routes {
        not route.has_code() and route.target.frame == id and route.target.field == field
      })
  }
}
