// One row of a routing table, and what it does to a frame.

must not panic

import ./format { Value }
import ./frame { Field, Frame, FrameId }
import ./options { Options }
import ./scale { Scale }

// A field of one particular frame.
pub data Place { frame: FrameId, field: Field }

pub fn Place.is_inside_frame(self) -> Bool { @field.fits(@frame.bus) }

// `line` is where the row is in the table's file, counting from 1.
pub data Route {
  line: Size,
  signal: Text,
  source: Place,
  target: Place,
  scale: Scale,
  options: Options = Options {},
}

// Returns the target field's value for this value of the source field. That's the row's code if the
// value isn't a real reading.
pub fn Route.translate(self, value: Value) -> Value {
  spec format = @target.field.format
  spec exact = @scale.apply(value)
  spec limited = if @options.limit is some(range) {
    min(max(exact, range.low), range.high)
  } else {
    exact
  }

  claim format.holds(result) or result == @options.na
  claim if @options.na is none { result == format.saturate(limited) }

  // A real reading stops one short of the code, even if a limit is the code.
  claim if @options.na == format.lowest() and not @is_invalid(value) {
    result == min(max(limited, format.lowest() + 1), format.highest())
  }

  claim if @options.na == format.highest() and not @is_invalid(value) {
    result == min(max(limited, format.lowest()), format.highest() - 1)
  }

  // A real reading never looks missing, and an invalid one never looks real.
  claim if @options.na is some(code) { (result == code) == @is_invalid(value) }

  nearest = @target.field.format.saturate(@options.limited(@scale.apply(value)))
  code = @options.na else return nearest
  if not @options.is_real(value) { return code }
  if nearest != code { return nearest }
  if code == @target.field.format.lowest() { code + 1 } else { code - 1 }
}

// How far a row's signal can be trusted. The first of these that applies is its status.
pub type Status =
  | waiting    // Its source frame has never been routed.
  | stale      // More than `timeout` has passed since that frame was last routed.
  | invalid    // Its latest value was outside `valid`.
  | saturated  // The rounded result was changed to fit its field or limits, or to avoid the code.
  | good

// The status of a row that has just been given this value.
pub fn Route.status_of(self, value: Value) -> Status {
  if not @options.is_real(value) { return :invalid }
  if @translate(value) == @scale.apply(value) { :good } else { :saturated }
}

pub spec fn Route.has_code(self) -> Bool { @options.na is not none }

pub spec fn Route.is_invalid(self, value: Value) -> Bool {
  @options.valid is some(range) and (value < range.low or value > range.high)
}

internal fn Route.deliver(self, source: Frame, edit target: Frame) {
  require @source.field.fits(source.id.bus), @target.field.fits(target.id.bus)
  proved require if @options.na is some(code) { @target.field.format.holds(code) }
  claim target.id == old target.id
  claim @is_delivered(source, target)
  claim every position: Int {
    if not @target.field.covers(position) { target.bit(position) == (old target).bit(position) }
  }

  target.pack(@target.field, @translate(source.unpack(@source.field)))
}

pub spec fn Route.joins(self, source: FrameId, target: FrameId) -> Bool {
  @source.frame == source and @target.frame == target
}

// The target's field holds the translation of what the source's field holds.
pub spec fn Route.is_delivered(self, source: Frame, target: Frame) -> Bool {
  @source.field.fits(source.id.bus)
    and @target.field.fits(target.id.bus)
    and target.holds(@target.field, @translate(source.unpack(@source.field)))
}

// A real reading that rises never makes the target fall, as it would if it wrapped, unless the
// scale is negative. Then it never makes the target rise.
pub proof fn order_is_kept(route: Route, low: Value, high: Value) {
  require low <= high, not route.is_invalid(low), not route.is_invalid(high)
  claim if route.scale.numerator >= 0 { route.translate(low) <= route.translate(high) }
  claim if route.scale.numerator <= 0 { route.translate(low) >= route.translate(high) }
}
