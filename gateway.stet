// Translates signals between a body-control bus and a drivetrain bus, as a routing table says.

pub module

must be proved
must not panic
must terminate

import grants
import io
import system
import ./src/format
import ./src/frame
import ./src/grammar { spells_table }
import ./src/problems
import ./src/route
import ./src/routing
import ./src/rows
import ./src/scale

pub type Value = format.Value
pub type Width = format.Width
pub type Format = format.Format

pub type Denominator = scale.Denominator
pub type Scale = scale.Scale

pub type Bus = frame.Bus
pub type FrameId = frame.FrameId
pub type Field = frame.Field
pub type Frame = frame.Frame
pub type WrongSize = frame.WrongSize

pub type Place = route.Place
pub type Route = route.Route

pub type Expected = rows.Expected
pub type Malformed = rows.Malformed
pub type Side = problems.Side
pub type RowField = problems.RowField
pub type Problem = problems.Problem

pub type Table = routing.Table
pub type Refused = routing.Refused

// Reads and checks the table in a file that the host has lent. If the handle is for a folder,
// `name` says which of its files to read.
pub fn load(handle: grants.Readable, name: Str = ".") -> Table fails io.Error | Refused
    uses files.read {
  claim never uses files except [files.read]

  // It asks once for the whole of the named file, and sets no limit of its own.
  claim grants.Readable.read.calls.size == 1
  claim before grants.Readable.read(_, file, limit) { file == name and limit == system.no_limit }
  claim (fails io.Error) == (grants.Readable.read failed _)

  // The table has every row of those bytes, and a well-formed one with no fault is never refused.
  claim if succeeds {
    any grants.Readable.read(_, _, _) returned bytes {
      spells_table(bytes.utf8_lossy(), result.routes)
    }
  }

  claim every grants.Readable.read(_, _, _) returned bytes {
    every wanted: List<Route> {
      if spells_table(bytes.utf8_lossy(), wanted) and problems.is_sound(wanted) {
        succeeds and result.routes == wanted
      }
    }
  }

  // A refusal is about those bytes too.
  claim if fails Refused(refused) {
    any grants.Readable.read(_, _, _) returned bytes { refused.is_right_for(bytes.utf8_lossy()) }
  }

  // Only comments and signals' names can be other than ASCII, so an old encoding changes no route.
  Table.parse(handle.read(name).utf8_lossy())
}

// Routes frames by a table. Several source frames may fill one target, so it remembers the latest
// contents of every frame, whether it was given them or packed them itself.
pub type Gateway { pub readonly table: Table, frames: Map<FrameId, Frame> }
  claim every id, frame in @frames { frame.id == id }

pub fn Gateway.new(take table: Table) -> Gateway {
  claim identical(result.table, old table)
  claim every id: FrameId { result.latest(id) == Frame.zeros(id) }

  Gateway { table, frames: Map() }
}

// A frame that it has never seen or packed is all zeros.
pub fn Gateway.latest(self, id: FrameId) -> Frame {
  claim result.id == id

  @frames.get(id) else Frame.zeros(id)
}

// Sets a frame's contents without routing it, as for a target whose spare bits should be ones.
pub fn Gateway.remember(edit self, frame: Frame) {
  claim identical(@table, old @table)
  claim every id: FrameId {
    @latest(id) == if id == frame.id { frame } else { (old self).latest(id) }
  }

  @frames[frame.id] = frame
}

// Returns the frames to send for an incoming one: each target that its signals go to, once, in the
// order in which the table first names them. There are none if no row reads this frame.
pub fn Gateway.route(edit self, incoming: Frame) -> List<Frame> {
  claim identical(@table, old @table)
  claim result.map(target => target.id) == @table.targets_of(incoming.id)
  claim every target in result { @has_packed(incoming, target) }
  claim @keeps_other_bits(old self, incoming)

  @remember(incoming)
  var outgoing = List<Frame>()
  for id in @table.targets_of(incoming.id) {
    var target = @latest(id)
    @table.translate(incoming, edit target)
    @remember(target)
    outgoing.push(target)
  }

  outgoing
}

// The target holds its signals from the incoming frame, and is what the gateway remembers.
pub spec fn Gateway.has_packed(self, incoming: Frame, target: Frame) -> Bool {
  @table.has_delivered(incoming, target) and target == @latest(target.id)
}

// Apart from the fields that the incoming frame fills, every frame is as it was last seen.
pub spec fn Gateway.keeps_other_bits(self, before: Gateway, incoming: Frame) -> Bool {
  every id: FrameId {
    last_seen = if id == incoming.id { incoming } else { before.latest(id) }
    @table.keeps_other_bits(incoming.id, last_seen, @latest(id))
  }
}
