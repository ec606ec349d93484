// The orders that claims speak of: that of a list of targets, and that of a list of rows.

import ./frame { FrameId }
import ./route { Route }

// These are just the targets of the routes that count, each once, by the first of those routes that
// names it. Routing a frame and giving the time both list their targets in this way.
pub spec fn are_targets_in_order(
  targets: [FrameId],
  routes: [Route],
  counts: fn(Route) -> Bool,
) -> Bool {
  (every id: FrameId {
    targets.has(id) == (first_route_to(id, routes, counts) < routes.size)
  })
    and every i in 0..targets.size {
      every j in 0..i {
        first_route_to(targets[j], routes, counts) < first_route_to(targets[i], routes, counts)
      }
    }
}

// This is `routes.size` if none of the routes that count has this target.
pub spec fn first_route_to(target: FrameId, routes: [Route], counts: fn(Route) -> Bool) -> Int {
  routes.find_where(route => route.target.frame == target and counts(route)) else routes.size
}

// It doesn't matter how the routes that count are picked out.
pub proof fn same_routes_same_order(
  targets: [FrameId],
  routes: [Route],
  one: fn(Route) -> Bool,
  other: fn(Route) -> Bool,
) {
  require every route in routes { one(route) == other(route) }
  claim are_targets_in_order(targets, routes, one) == are_targets_in_order(targets, routes, other)

  // Neither way finds a target's first route any later than the other does.
  prove every id: FrameId {
    first_route_to(id, routes, one) <= first_route_to(id, routes, other)
  }

  prove every id: FrameId {
    first_route_to(id, routes, other) <= first_route_to(id, routes, one)
  }
}

// The rows are in the table's order, and none comes twice.
pub spec fn is_rising(rows: [Size]) -> Bool {
  every i in 0..rows.size {
    every j in 0..i { rows[j] < rows[i] }
  }
}
