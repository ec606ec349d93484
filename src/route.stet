// One row of a routing table, and what it does to a frame.

must not panic

import ./format { Value }
import ./frame { Field, Frame, FrameId }
import ./scale { Scale }

// A field of one particular frame.
pub data Place { frame: FrameId, field: Field }

pub fn Place.is_inside_frame(self) -> Bool { @field.fits(@frame.bus) }

// `line` is where the row is in the table's file, counting from 1.
pub data Route { line: Size, signal: Text, source: Place, target: Place, scale: Scale }

// Returns the target field's value for this value of the source field.
pub fn Route.translate(self, value: Value) -> Value {
  claim result == @target.field.format.saturate(@scale.apply(value))

  @target.field.format.saturate(@scale.apply(value))
}

internal fn Route.deliver(self, source: Frame, edit target: Frame) {
  require @source.field.fits(source.id.bus), @target.field.fits(target.id.bus)
  claim target.id == old target.id
  claim @is_delivered(source, target)
  claim every position: Int {
    if not @target.field.covers(position) { target.bit(position) == (old target).bit(position) }
  }

  target.pack(@target.field, @translate(source.unpack(@source.field)))
}

pub spec fn Route.joins(self, source: FrameId, target: FrameId) -> Bool {
  @source.frame == source and @target.frame == target
}

// The target's field holds the translation of what the source's field holds.
pub spec fn Route.is_delivered(self, source: Frame, target: Frame) -> Bool {
  @source.field.fits(source.id.bus)
    and @target.field.fits(target.id.bus)
    and target.holds(@target.field, @translate(source.unpack(@source.field)))
}

// A reading that rises never makes the target fall, as it would if it wrapped, unless the scale is
// negative. Then it never makes the target rise.
pub proof fn order_is_kept(route: Route, low: Value, high: Value) {
  require low <= high
  claim if route.scale.numerator >= 0 { route.translate(low) <= route.translate(high) }
  claim if route.scale.numerator <= 0 { route.translate(low) >= route.translate(high) }
}
