// What can be wrong with a table, and a search for the fields that overlap or leave their frame,
// and the options that break their rules.

must not panic

import ./options { OptionName, ValidRange }
import ./route { Place, Route }
import ./rows { Malformed }

pub type Side = source | target

// One of a row's two fields.
pub data RowField { line: Size, side: Side, place: Place }

RowField is Shown {
  fn text(self) -> Text {
    field = @place.field
    "line {@line}'s {@side.name} ({@place.frame}, bits {field.start} to {field.end() - 1})"
  }
}

// An option that breaks its rule.
pub data BadOption { line: Size, option: OptionName }

pub type Problem =
  | malformed(Malformed)
  | outside(RowField)
  | overlap(RowField, RowField)
  | option(BadOption)
  | empty_file  // It has no bytes at all.

Problem is Shown {
  fn text(self) -> Text {
    match self {
      :malformed(mistake) => "{mistake}"
      :outside(field) => {
        "{field} is outside its frame of {8 * field.place.frame.bus.payload_size} bits"
      }
      :overlap(field, other) => "{field} overlaps {other}"
      :option(bad) => "line {bad.line}'s option {bad.option.name} {bad.option.rule}"
      :empty_file => "the file is empty"
    }
  }
}

// These two call none of the code's helpers, so that a slip in one can't change the rule as well.
pub spec fn overlap(a: Place, b: Place) -> Bool {
  a.frame == b.frame and (a.field.covers(b.field.start) or b.field.covers(a.field.start))
}

pub spec fn lies_inside(place: Place) -> Bool {
  place.field.start + place.field.format.width <= 8 * place.frame.bus.payload_size
}

// This is written apart from `Options.keeps_rule`, but both call `lowest` and `highest`. A slip in
// those, or in `holds`, is caught by their own claims, which give their exact results.
pub spec fn breaks_rule(route: Route, option: OptionName) -> Bool {
  (options, source, target) = (route.options, route.source.field.format, route.target.field.format)
  match option {
    :na => options.na is some(code) and code != target.lowest() and code != target.highest()
    :valid => {
      range = options.valid else return false
      options.na is none
        or not source.holds(range.low)
        or not source.holds(range.high)
        or range.low > range.high
    }
    :timeout => options.timeout is some(ms) and (options.na is none or ms <= 0)
    :limit => {
      range = options.limit else return false
      not target.holds(range.low)
        or not target.holds(range.high)
        or range.low > range.high
        or (options.na is some(code) and range == ValidRange { low: code, high: code })
    }
  }
}

pub spec fn has_sound_options(route: Route) -> Bool {
  not breaks_rule(route, :na)
    and not breaks_rule(route, :valid)
    and not breaks_rule(route, :timeout)
    and not breaks_rule(route, :limit)
}

// Every field is inside its frame, no two overlap, whether they're sources or targets, and every
// option keeps its rule.
pub spec fn is_sound(routes: [Route]) -> Bool {
  (every route in routes { lies_inside(route.source) and lies_inside(route.target) })
    and (every route in routes { has_sound_options(route) })
    and every i, a in routes {
      every j, b in routes {
        not overlap(a.source, b.target)
          and (i == j or (not overlap(a.source, b.source) and not overlap(a.target, b.target)))
      }
    }
}

spec fn are_apart(fields: [RowField]) -> Bool {
  every i in 0..fields.size {
    every j in 0..fields.size { i == j or not overlap(fields[i].place, fields[j].place) }
  }
}

// The problems name each field and option of these routes that's at fault, and blame no other.
pub spec fn names_faults(problems: [Problem], routes: [Route]) -> Bool {
  names_outside(problems, fields_of(routes))
    and names_overlaps(problems, fields_of(routes))
    and names_bad_options(problems, routes)
    and not problems.has(:empty_file)
}

pub spec fn names_bad_options(problems: [Problem], routes: [Route]) -> Bool {
  every bad: BadOption {
    problems.has(:option(bad))
      == any route in routes { route.line == bad.line and breaks_rule(route, bad.option) }
  }
}

pub spec fn fields_of(routes: [Route]) -> List<RowField> {
  routes.map(route => RowField { line: route.line, side: :source, place: route.source })
    + routes.map(route => RowField { line: route.line, side: :target, place: route.target })
}

pub spec fn names_outside(problems: [Problem], fields: [RowField]) -> Bool {
  every field: RowField {
    problems.has(:outside(field)) == (fields.has(field) and not lies_inside(field.place))
  }
}

// Each pair that's listed does overlap, and each field that overlaps another is in some pair.
pub spec fn names_overlaps(problems: [Problem], fields: [RowField]) -> Bool {
  (every problem in problems {
    if problem is :overlap(a, b) {
      any i in 0..fields.size {
        any j in 0..fields.size { clash(fields, i, j) and fields[i] == a and fields[j] == b }
      }
    }
  })
    and every i in 0..fields.size {
      every j in 0..fields.size {
        if clash(fields, i, j) { is_in_a_pair(problems, fields[i]) }
      }
    }
}

pub spec fn clash(fields: [RowField], i: Int, j: Int) -> Bool {
  i != j and overlap(fields[i].place, fields[j].place)
}

pub spec fn is_in_a_pair(problems: [Problem], field: RowField) -> Bool {
  any problem in problems { problem is :overlap(a, b) and (a == field or b == field) }
}

// Lists the fields that are outside their frames, then those that overlap, and then the bad
// options.
pub fn find(routes: [Route]) -> List<Problem> {
  claim result.is_empty() == is_sound(routes)
  claim names_faults(result, routes)
  claim every problem in result { problem is not :malformed(_) }

  sources = routes.map(route => RowField { line: route.line, side: :source, place: route.source })
  targets = routes.map(route => RowField { line: route.line, side: :target, place: route.target })
  fields = sources + targets
  prove every i, route in routes {
    fields[i].place == route.source and fields[routes.size + i].place == route.target
  }

  outside = fields.filter(field => not field.place.is_inside_frame())
  outside.map(field => Problem.outside(field)) + find_overlaps(fields) + find_bad_options(routes)
}

fn find_bad_options(routes: [Route]) -> List<Problem> {
  claim result.is_empty() == every route in routes { has_sound_options(route) }
  claim names_bad_options(result, routes)
  claim every problem in result { problem is :option(_) }

  var problems = List<Problem>()
  for route in routes {
    for option in OptionName.all {
      if not route.options.keeps_rule(
        option, route.source.field.format, route.target.field.format,
      ) {
        problems.push(:option(BadOption { line: route.line, option }))
      }
    }
  }

  problems
}

fn position(place: Place) -> (Int, u16, Size) {
  (Int(place.frame.bus), place.frame.number, place.field.start)
}

// Goes through each frame's fields from its lowest bit, and compares each with the earlier one that
// reaches furthest. That names every field that overlaps another, without listing all of the pairs.
fn find_overlaps(fields: [RowField]) -> List<Problem> {
  claim result.is_empty() == are_apart(fields)
  claim names_overlaps(result, fields)
  claim every problem in result { problem is :overlap(_, _) }

  in_order = fields.sorted_by(field => position(field.place))
  var problems = List<Problem>(), furthest: RowField? = none
  spec var furthest_at = -1
  for at, field in in_order {
    invariant problems.is_empty() == are_apart(in_order[..at])
    invariant names_overlaps(problems, in_order[..at])

    // `furthest` is a field of the latest frame, and none of that frame's others reaches past it.
    invariant -1 <= furthest_at < at and (furthest_at >= 0 or at == 0)
    invariant furthest == in_order.get(furthest_at)
    invariant if at > 0 {
      in_order[furthest_at].place.frame == in_order[at - 1].place.frame
    }

    invariant every done in in_order[..at] {
      if done.place.frame == in_order[furthest_at].place.frame {
        done.place.field.end() <= in_order[furthest_at].place.field.end()
      }
    }

    if furthest is some(earlier) and earlier.place.frame == field.place.frame {
      reach = earlier.place.field.end()
      if field.place.field.start < reach { problems.push(:overlap(field, earlier)) }
      if field.place.field.end() <= reach { continue }
    }

    furthest = field
    spec furthest_at = at
  }

  problems
}
