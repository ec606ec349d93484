// Translates signals between a body-control bus and a drivetrain bus, as a routing table says.

pub module

part src/specs/gateway   // The spec functions that the claims here use.
part src/proofs/gateway  // The lemmas.

must be proved
must not panic
must terminate

import grants
import io
import system
import ./src/arrivals { deliver, receive }
import ./src/expiry { put_codes, rows_with_readings, targets_of_rows }
import ./src/format
import ./src/frame
import ./src/grammar { spells_table }
import ./src/options
import ./src/order { are_targets_in_order, first_route_to }
import ./src/problems
import ./src/route
import ./src/routing
import ./src/rows
import ./src/scale
import ./src/slots { Slots, are_kept_for, contents, first_slots, keeps_field, slot_at, slot_for }
import ./src/timers { Timers, no_deadline }

pub type Value = format.Value
pub type Width = format.Width
pub type Format = format.Format

pub type Denominator = scale.Denominator
pub type Scale = scale.Scale

pub type Bus = frame.Bus
pub type FrameId = frame.FrameId
pub type Field = frame.Field
pub type Frame = frame.Frame
pub type WrongSize = frame.WrongSize

pub type ValidRange = options.ValidRange
pub type Options = options.Options
pub type OptionName = options.OptionName

pub type Place = route.Place
pub type Route = route.Route
pub type Status = route.Status

pub type Expected = rows.Expected
pub type Malformed = rows.Malformed
pub type Side = problems.Side
pub type RowField = problems.RowField
pub type BadOption = problems.BadOption
pub type Problem = problems.Problem

pub type Table = routing.Table
pub type Refused = routing.Refused

pub type Time = slots.Time

// Reads and checks the table in a file that the host has lent. If the handle is for a folder,
// `name` says which of its files to read.
pub fn load(handle: grants.Readable, name: Str = ".") -> Table fails io.Error | Refused
    uses files.read {
  claim never uses files except [files.read]

  // It asks once for the whole of the named file, and sets no limit of its own.
  claim grants.Readable.read.calls.size == 1
  claim before grants.Readable.read(_, file, limit) { file == name and limit == system.no_limit }
  claim (fails io.Error) == (grants.Readable.read failed _)

  // A file of no bytes never gives a table.
  claim every grants.Readable.read(_, _, _) returned bytes {
    if bytes.is_empty() { fails Refused }
  }

  // The table has every row of those bytes, and a well-formed one with no fault is never refused.
  claim if succeeds {
    any grants.Readable.read(_, _, _) returned bytes {
      spells_table(bytes.utf8_lossy(), result.routes)
    }
  }

  claim every grants.Readable.read(_, _, _) returned bytes {
    every wanted: List<Route> {
      if not bytes.is_empty()
          and spells_table(bytes.utf8_lossy(), wanted)
          and problems.is_sound(wanted) {
        succeeds and result.routes == wanted
      }
    }
  }

  // A refusal is about those bytes too.
  claim if fails Refused(refused) {
    any grants.Readable.read(_, _, _) returned bytes {
      if bytes.is_empty() {
        refused.problems == [:empty_file]
      } else {
        refused.is_right_for(bytes.utf8_lossy())
      }
    }
  }

  // A failed or unfinished save leaves an empty file, whose gateway would silently route nothing.
  saved = handle.read(name)
  if saved.is_empty() { fail Refused { problems: [:empty_file] } }

  // Only comments and signals' names can be other than ASCII, so an old encoding changes no route.
  Table.parse(saved.utf8_lossy())
}

// Routes frames by a table. Several source frames may fill one target, so it remembers the latest
// contents of every frame, whether it was given them or packed them itself.
pub type Gateway {
  pub readonly table: Table,
  pub readonly time: Time,
  slots: Slots,
  timers: Timers,
}
  claim are_kept_for(@slots, @table.routes)
  claim every route in @table.routes { @tells_truth(route) }
  claim every id: FrameId { @routed_at(id) <= @time }
  claim @timers.row_count == @table.routes.size
  claim every row, route in @table.routes { @timers.deadlines()[row] == @deadline(route) }

pub fn Gateway.new(take table: Table) -> Gateway {
  claim identical(result.table, old table) and result.time == 0
  claim every id: FrameId {
    not result.has_routed(id) and every position: Int {
      result.is_coded(id, position) or not result.latest(id).bit(position)
    }
  }

  Gateway { time: 0, slots: first_slots(table), timers: Timers.new(table.routes.size), table }
}

// A frame that it has never seen or packed is all zeros, apart from its fields' codes.
pub fn Gateway.latest(self, id: FrameId) -> Frame {
  claim result.id == id

  contents(@slots, id)
}

// Sets a frame's bits without routing it, as for a target whose spare bits should be ones. That
// changes neither a field that its row has filled, nor which fields count as filled.
pub fn Gateway.remember(edit self, frame: Frame) {
  claim identical(@table, old @table) and @time == old @time
  claim every id: FrameId { id == frame.id or @latest(id) == (old self).latest(id) }
  claim every position: Int {
    giver = if @is_filled(frame.id, position) { (old self).latest(frame.id) } else { frame }
    @latest(frame.id).bit(position) == giver.bit(position)
  }

  claim @has_same_arrivals(old self)

  slot_for(edit @slots, frame.id).store(frame)

  // No filled field has changed, so each still holds its reading or its code.
  prove slots.has_stored(old @slots, @slots, @table.routes, frame)
  proof kept_fields_tell_truth(old self, @slots)
}

// Returns the frames to send for an incoming one: each target that its signals go to, once, in the
// order in which the table first names them. There are none if no row reads this frame.
// If the incoming frame is itself a target, the fields that rows have filled keep their contents.
// The host has to drop the frames that this gateway sent, or they're taken for real readings.
pub fn Gateway.route(edit self, incoming: Frame) -> List<Frame> {
  claim identical(@table, old @table) and @time == old @time
  claim result.map(target => target.id) == @table.targets_of(incoming.id)
  claim every target in result { @has_packed(incoming, target) }
  claim every id: FrameId { @table.has_delivered(incoming, @latest(id)) }
  claim @keeps_other_bits(old self, incoming)
  claim every id: FrameId {
    if id == incoming.id {
      @last_routed(id) == incoming and @routed_at(id) == @time
    } else {
      @last_routed(id) == (old self).last_routed(id) and @routed_at(id) == (old self).routed_at(id)
    }
  }

  // Of all the frames that can arrive, only a row's own source changes a field that it has filled.
  claim every route in @table.routes {
    if (old self).has_filled(route) and route.source.frame != incoming.id {
      keeps_field(old @slots, @slots, route.target)
    }
  }

  receive(edit @slots, edit @timers, @table, incoming, @time)
  outgoing = deliver(edit @slots, @table, incoming)

  // This frame's rows hold their new readings, and every other filled field is as it was.
  proof rows_are_delivered(@slots, @table, incoming)
  proof kept_fields_tell_truth(old self, @slots)
  outgoing
}

// Gives the gateway the time, in milliseconds. One that's earlier than its own changes nothing.
// Returns the frames to send: each target in which a real reading has just been replaced by its
// code, once, in the table's order of the rows that lost a reading.
pub fn Gateway.advance_to(edit self, time: Int) -> List<Frame> {
  claim identical(@table, old @table) and @time == max(time, old @time)
  claim @has_same_arrivals(old self)
  claim if time <= old @time { result.is_empty() and identical(self, old self) }

  // No bit changes outside the fields that go stale.
  claim every id: FrameId {
    every position: Int {
      @latest(id).bit(position) == (old self).latest(id).bit(position)
        or any route in @table.routes {
          route.target.frame == id
            and route.target.field.covers(position)
            and @is_stale(route)
            and not (old self).is_stale(route)
        }
    }
  }

  claim every target in result { target == @latest(target.id) }
  claim @lists_losses(old self, result.map(target => target.id))

  if time <= @time { return [] }
  @time = time
  stale = @timers.take_passed(u64(time))
  lost = rows_with_readings(@slots, @table, stale)
  put_codes(edit @slots, @table, lost)
  targets = targets_of_rows(@table, lost)
  sent = targets.map(id => contents(@slots, id))

  // The timers and the fields have found just the rows whose readings have outlived their timeouts,
  // so those rows' targets are the ones that are sent.
  proof lost_rows_have_timed_out(old self, time, stale, lost)
  proof losses_are_in_order(old self, self, lost, targets)
  prove sent.map(target => target.id) == targets
  sent
}

// Returns each row's status, in the table's order.
pub fn Gateway.statuses(self) -> List<Status> {
  claim result.size == @table.routes.size
  claim every row, route in @table.routes { @has_status(route, result[row]) }

  @table.routes.map(route => {
    slot = @slots.get(route.source.frame) else return :waiting
    source = slot.last_routed else return :waiting
    if route.options.timeout is some(ms) and @time - slot.routed_at > ms { return :stale }
    route.status_of(source.unpack(route.source.field))
  })
}
