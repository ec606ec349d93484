// A routing table that has passed its checks. There's no way to make one that hasn't.

must not panic

import ./frame { Frame, FrameId }
import ./grammar {
  has_break_in_comment, lines_of, looks_commented_out, spells_readable_routes, spells_table,
  unreadable_lines,
}
import ./order { are_targets_in_order }
import ./problems { Problem, is_sound, names_faults }
import ./route { Route }
import ./rows

pub type Table { pub readonly routes: List<Route>, by_source: Map<FrameId, List<Route>> }
  claim is_sound(@routes)
  claim every id: FrameId {
    (@by_source.get(id) else []) == @routes.filter(route => route.source.frame == id)
  }

pub data Refused { problems: List<Problem> }

Refused is Shown {
  fn text(self) -> Text {
    "the routing table is refused:\n" + @problems.map(problem => "  {problem}").join("\n")
  }
}

// The refusal names each line of the text that can't be read, and each field or option at fault in
// the other rows. It blames nothing else.
pub spec fn Refused.is_right_for(self, text: [u8]) -> Bool {
  lines = lines_of(text)
  (every line: Int {
    unreadable_lines(lines).has(line)
      == any problem in @problems { problem is :malformed(mistake) and mistake.line == line }
  })
    and any routes: List<Route> {
      spells_readable_routes(lines, routes) and names_faults(@problems, routes)
    }
}

// Refuses all of the routes if any field overlaps another or points outside its frame, or any
// option breaks its rule.
pub fn Table.new(routes: [Route]) -> Table fails Refused {
  claim succeeds == is_sound(routes)
  claim if succeeds { result.routes == routes }
  claim if fails Refused { problems: listed } {
    names_faults(listed, routes) and every problem in listed { problem is not :malformed(_) }
  }

  checked(routes)
}

// It takes the list, so that the routes which `parse` has read needn't be copied.
fn checked(take routes: List<Route>) -> Table fails Refused {
  found = problems.find(routes)
  if not found.is_empty() { fail Refused { problems: found } }
  by_source = routes.group_by(route => route.source.frame)
  Table { routes, by_source }
}

// Reads a table's text. A refusal lists the lines that can't be read, and then the problems of the
// other rows, so that they can all be mended at once.
pub fn Table.parse(text: Str) -> Table fails Refused {
  // No row is lost, misread or made up. Like any Table, the result is sound.
  claim if succeeds { spells_table(text, result.routes) }

  // Nor does any comment hold what an editor could show as a row on a line of its own.
  claim if succeeds {
    every line in lines_of(text) { not has_break_in_comment(line) }
  }

  // Nor is a row routed that its author may have meant to comment out.
  claim if succeeds {
    every line in lines_of(text) { not looks_commented_out(line) }
  }

  // A well-formed table with no fault is never refused.
  claim every wanted: List<Route> {
    if spells_table(text, wanted) and is_sound(wanted) { succeeds and result.routes == wanted }
  }

  claim if fails refused { refused.is_right_for(text) }

  (routes, mistakes) = rows.parse(text)
  if mistakes.is_empty() { return checked(routes) }
  fail Refused {
    problems: mistakes.map(mistake => Problem.malformed(mistake)) + problems.find(routes),
  }
}

// Returns the routes that read this frame, in the table's order.
pub fn Table.routes_from(self, id: FrameId) -> [Route] {
  claim result == @routes.filter(route => route.source.frame == id)

  @by_source.get(id) else []
}

// Packs each signal that the table sends from the source frame to the target frame.
pub fn Table.translate(self, source: Frame, edit target: Frame) {
  claim target.id == old target.id
  claim @has_delivered(source, target)
  claim @keeps_other_bits(source.id, old target, target)

  routes = @routes_from(source.id)
  for at, route in routes {
    invariant every done in routes[..at] {
      if done.target.frame == target.id { done.is_delivered(source, target) }
    }

    if route.target.frame == target.id { route.deliver(source, edit target) }
  }
}

// The target holds every signal that the table sends to it from the source.
pub spec fn Table.has_delivered(self, source: Frame, target: Frame) -> Bool {
  every route in @routes {
    if route.joins(source.id, target.id) { route.is_delivered(source, target) }
  }
}

// Two versions of a target frame differ only in fields that the table fills from this source.
pub spec fn Table.keeps_other_bits(self, source: FrameId, before: Frame, after: Frame) -> Bool {
  every position: Int {
    after.bit(position) == before.bit(position) or any route in @routes {
      route.joins(source, after.id) and route.target.field.covers(position)
    }
  }
}

// Returns each frame that this one's signals go to, in the order in which the table first names
// them.
pub fn Table.targets_of(self, source: FrameId) -> List<FrameId> {
  claim are_targets_in_order(result, @routes_from(source), _ => true)

  var targets = List<FrameId>()
  routes = @routes_from(source)
  for at, route in routes {
    invariant are_targets_in_order(targets, routes[..at], _ => true)

    targets.push_unique(route.target.frame)
  }

  targets
}
