// Translates signals between a body-control bus and a drivetrain bus, as a routing table says.

pub module

must be proved
must not panic
must terminate

import grants
import io
import system
import ./src/format
import ./src/frame
import ./src/grammar { spells_table }
import ./src/options
import ./src/problems
import ./src/route
import ./src/routing
import ./src/rows
import ./src/scale
import ./src/slots { Slots, mark_filled, slot_for }

pub type Value = format.Value
pub type Width = format.Width
pub type Format = format.Format

pub type Denominator = scale.Denominator
pub type Scale = scale.Scale

pub type Bus = frame.Bus
pub type FrameId = frame.FrameId
pub type Field = frame.Field
pub type Frame = frame.Frame
pub type WrongSize = frame.WrongSize

pub type ValidRange = options.ValidRange
pub type Options = options.Options
pub type OptionName = options.OptionName

pub type Place = route.Place
pub type Route = route.Route
pub type Status = route.Status

pub type Expected = rows.Expected
pub type Malformed = rows.Malformed
pub type Side = problems.Side
pub type RowField = problems.RowField
pub type BadOption = problems.BadOption
pub type Problem = problems.Problem

pub type Table = routing.Table
pub type Refused = routing.Refused

// Reads and checks the table in a file that the host has lent. If the handle is for a folder,
// `name` says which of its files to read.
pub fn load(handle: grants.Readable, name: Str = ".") -> Table fails io.Error | Refused
    uses files.read {
  claim never uses files except [files.read]

  // It asks once for the whole of the named file, and sets no limit of its own.
  claim grants.Readable.read.calls.size == 1
  claim before grants.Readable.read(_, file, limit) { file == name and limit == system.no_limit }
  claim (fails io.Error) == (grants.Readable.read failed _)

  // The table has every row of those bytes, and a well-formed one with no fault is never refused.
  claim if succeeds {
    any grants.Readable.read(_, _, _) returned bytes {
      spells_table(bytes.utf8_lossy(), result.routes)
    }
  }

  claim every grants.Readable.read(_, _, _) returned bytes {
    every wanted: List<Route> {
      if spells_table(bytes.utf8_lossy(), wanted) and problems.is_sound(wanted) {
        succeeds and result.routes == wanted
      }
    }
  }

  // A refusal is about those bytes too.
  claim if fails Refused(refused) {
    any grants.Readable.read(_, _, _) returned bytes { refused.is_right_for(bytes.utf8_lossy()) }
  }

  // Only comments and signals' names can be other than ASCII, so an old encoding changes no route.
  Table.parse(handle.read(name).utf8_lossy())
}

// Routes frames by a table. Several source frames may fill one target, so it remembers the latest
// contents of every frame, whether it was given them or packed them itself.
pub type Gateway { pub readonly table: Table, slots: Slots }
  claim every id, slot in @slots {
    slot.frame.id == id and if slot.last_routed is some(frame) { frame.id == id }
  }

  // A slot lists just the fields whose rows' source frames have been routed.
  claim every id: FrameId {
    every field: Field {
      (@slots.get(id) is some(slot) and slot.filled.has(field)) == any route in @table.routes {
        @has_routed(route.source.frame) and route.target.frame == id and route.target.field == field
      }
    }
  }

pub fn Gateway.new(take table: Table) -> Gateway {
  claim identical(result.table, old table)
  claim every id: FrameId {
    result.latest(id) == Frame.zeros(id) and not result.has_routed(id)
  }

  Gateway { table, slots: Map() }
}

// A frame that it has never seen or packed is all zeros.
pub fn Gateway.latest(self, id: FrameId) -> Frame {
  claim result.id == id

  @slots.get(id)?.frame else Frame.zeros(id)
}

// Sets every bit of a frame without routing it, as for a target whose spare bits should be ones.
// That doesn't change which fields count as filled.
pub fn Gateway.remember(edit self, frame: Frame) {
  claim identical(@table, old @table)
  claim every id: FrameId {
    @latest(id) == if id == frame.id { frame } else { (old self).latest(id) }
  }

  claim every id: FrameId { @last_routed(id) == (old self).last_routed(id) }

  slot_for(edit @slots, frame.id).frame = frame
}

// Returns the frames to send for an incoming one: each target that its signals go to, once, in the
// order in which the table first names them. There are none if no row reads this frame.
// If the incoming frame is itself a target, the fields that rows have filled keep their contents.
pub fn Gateway.route(edit self, incoming: Frame) -> List<Frame> {
  claim identical(@table, old @table)
  claim result.map(target => target.id) == @table.targets_of(incoming.id)
  claim every target in result { @has_packed(incoming, target) }
  claim every id: FrameId { @table.has_delivered(incoming, @latest(id)) }
  claim @keeps_other_bits(old self, incoming)
  claim every id: FrameId {
    @last_routed(id) == if id == incoming.id { incoming } else { (old self).last_routed(id) }
  }

  // Of all the frames that can arrive, only a row's own source changes a field that it has filled.
  claim every route in @table.routes {
    if (old self).has_routed(route.source.frame) and route.source.frame != incoming.id {
      (id, field) = (route.target.frame, route.target.field)
      every position in field.start..field.start + field.format.width {
        @latest(id).bit(position) == (old self).latest(id).bit(position)
      }
    }
  }

  @receive(incoming)
  var outgoing = List<Frame>()
  for id in @table.targets_of(incoming.id) {
    var target = @latest(id)
    @table.translate(incoming, edit target)
    @remember(target)
    outgoing.push(target)
  }

  outgoing
}

// Stores the incoming frame, apart from its filled fields. From now on, the fields that its own
// rows fill count as filled too.
fn Gateway.receive(edit self, incoming: Frame) {
  claim identical(@table, old @table)
  claim every id: FrameId {
    @last_routed(id) == (if id == incoming.id { incoming } else { (old self).last_routed(id) })
      and (id == incoming.id or @latest(id) == (old self).latest(id))
  }

  claim every position: Int {
    is_kept = (old self).is_filled(incoming.id, position)
    @latest(incoming.id).bit(position)
      == (if is_kept { (old self).latest(incoming.id) } else { incoming }).bit(position)
  }

  edit slot = slot_for(edit @slots, incoming.id)
  slot.merge(incoming)
  is_first = slot.last_routed is none
  slot.last_routed = incoming
  if is_first { mark_filled(edit @slots, @table.routes_from(incoming.id)) }
}

// Returns each row's status, in the table's order.
pub fn Gateway.statuses(self) -> List<Status> {
  claim result.size == @table.routes.size
  claim every row, route in @table.routes { @has_status(route, result[row]) }

  @table.routes.map(route => {
    source = @slots.get(route.source.frame)?.last_routed else return :waiting
    route.status_of(source.unpack(route.source.field))
  })
}

pub spec fn Gateway.has_status(self, route: Route, status: Status) -> Bool {
  value = @latest_value(route) else return status is :waiting
  if route.is_invalid(value) { return status is :invalid }
  if route.translate(value) != route.scale.apply(value) { return status is :saturated }
  status is :good
}

// The frame with this id that was last given to `route`.
pub spec fn Gateway.last_routed(self, id: FrameId) -> Frame? { @slots.get(id)?.last_routed }

// Whether this frame has ever been given to `route`.
pub spec fn Gateway.has_routed(self, id: FrameId) -> Bool { @last_routed(id) is not none }

// What the row's source field held when its frame was last routed.
pub spec fn Gateway.latest_value(self, route: Route) -> Value? {
  source = @last_routed(route.source.frame) else return none
  if route.source.field.fits(source.id.bus) { source.unpack(route.source.field) } else { none }
}

// Whether this bit is in a field that its row has filled.
pub spec fn Gateway.is_filled(self, id: FrameId, position: Int) -> Bool {
  any route in @table.routes {
    @has_routed(route.source.frame)
      and route.target.frame == id
      and route.target.field.covers(position)
  }
}

// The target holds its signals from the incoming frame, and is what the gateway remembers.
pub spec fn Gateway.has_packed(self, incoming: Frame, target: Frame) -> Bool {
  @table.has_delivered(incoming, target) and target == @latest(target.id)
}

// Apart from the fields that the incoming frame fills, every bit is as it was, unless it's a bit of
// that frame which no row has filled. Then it's as it arrived.
pub spec fn Gateway.keeps_other_bits(self, before: Gateway, incoming: Frame) -> Bool {
  every id: FrameId {
    every position: Int {
      has_arrived = id == incoming.id and not before.is_filled(id, position)
      last_seen = if has_arrived { incoming } else { before.latest(id) }
      @latest(id).bit(position) == last_seen.bit(position) or any route in @table.routes {
        route.joins(incoming.id, id) and route.target.field.covers(position)
      }
    }
  }
}
