// Compares the gateway with a plain model of SPEC.md and README.md, which works on one bit at a
// time, on generated tables and traffic.

import gateway {
  Denominator, Field, Format, Frame, FrameId, Gateway, Options, Place, Route, Scale, Status, Table,
  ValidRange, Value,
}
import ./helpers { frame_of }

// Drawing a table

type Node = engine_node | brakes_node | dash_node | lamps_node

fn Node.id(self) -> FrameId {
  [FrameId.drive(0x101), FrameId.drive(0x102), FrameId.body(0x20), FrameId.body(0x21)][Int(self)]
}

data Spot { node: Node, start: u8, format: Format }

fn Spot.place(self) -> Place {
  room = 8 * @node.id().bus.payload_size - @format.width
  Place { frame: @node.id(), field: Field { start: @start % (room + 1), format: @format } }
}

// This leaves the model room for its sums in an i128. src/scale.tests has the larger ones.
type SmallDenominator = Int where 1 <= it <= 1000

data Row {
  source: Spot,
  target: Spot,
  numerator: i32,
  denominator: Denominator,
  offset: i32,
  offset_denominator: SmallDenominator,
  missing: Missing?,
  limit: (End, End)?,
}

// These are short, so that a step often ends just at a deadline or just after it.
type Timeout = Int where 1 <= it <= 6
type Wait = Int where -2 <= it <= 4

// A row's options, drawn so that they keep their rules. `valid` has the bits of its two ends.
data Missing { is_code_highest: Bool, valid: (u64, u64)?, timeout: Timeout? }

fn Missing.options(self, source: Format, target: Format) -> Options {
  valid = @valid.map(((one, other)) => {
    (a, b) = (source.from_bits(one), source.from_bits(other))
    ValidRange { low: min(a, b), high: max(a, b) }
  })

  Options {
    na: if @is_code_highest { target.highest() } else { target.lowest() },
    valid,
    timeout: @timeout,
  }
}

// A limit is often an end of its type, where the code may be too.
type End = lowest | highest | bits(u64)

fn End.value(self, format: Format) -> Value {
  match self {
    :lowest => format.lowest()
    :highest => format.highest()
    :bits(word) => format.from_bits(word)
  }
}

// Leaves out limits that allow only the code, since a table refuses those.
fn Row.limits(self, code: Value?) -> ValidRange? {
  (one, other) = try @limit
  (a, b) = (one.value(@target.format), other.value(@target.format))
  if a == code and b == code { return none }
  ValidRange { low: min(a, b), high: max(a, b) }
}

// Keeps the rows whose bits are still free.
fn sound_routes(rows: [Row]) -> List<Route> {
  var routes = List<Route>(), used = Set<(FrameId, Int)>()
  for row in rows {
    (source, target) = (row.source.place(), row.target.place())
    wanted = [source, target].flat_map(place => {
      List.filled_by(place.field.format.width, k => (place.frame, place.field.start + k))
    })

    if Set.of(wanted).size < wanted.size or used.has_any(Set.of(wanted)) { continue }
    used.extend(wanted)
    scale = Scale {
      numerator: row.numerator,
      denominator: row.denominator,
      offset: row.offset,
      offset_denominator: row.offset_denominator,
    }

    var options = row.missing.map(missing => missing.options(row.source.format, row.target.format))
      else Options {}
    options.limit = row.limits(options.na)
    routes.push(Route { line: routes.size + 1, signal: "s", source, target, scale, options })
  }

  routes
}

// The model

fn weight(format: Format, k: Int) -> i128 {
  size = i128(u64(1) << k)
  if format.is_signed and k == format.width - 1 { -size } else { size }
}

fn plain_read(payload: [u8], field: Field) -> i128 {
  var value = i128(0)
  for k in 0..field.format.width {
    at = field.start + k
    if (payload[at / 8] >> (at % 8)) & 1 == 1 { value += weight(field.format, k) }
  }

  value
}

fn plain_write(edit payload: List<u8>, field: Field, number: i128) {
  var rest = number
  for k in 0..field.format.width {
    at = field.start + k
    payload[at / 8] &= ~(u8(1) << (at % 8))
    payload[at / 8] |= u8(rest.floor_mod(2)) << (at % 8)
    rest = rest.floor_div(2)
  }
}

// Returns what a row sends for a value, and the status that this gives it.
fn plain_translate(route: Route, value: i128) -> (i128, Status) {
  (scale, format, code) = (route.scale, route.target.field.format, route.options.na)
  if route.options.valid is some(range) and not (range.low <= value <= range.high) {
    return (code else panic("valid needs na"), :invalid)
  }

  top = value * scale.numerator * scale.offset_denominator + scale.offset * scale.denominator
  bottom = i128(scale.denominator) * scale.offset_denominator
  rounded = top.div_round(bottom, :half_even) else panic("the denominator is positive")
  var lowest = i128(0), highest = i128(0)
  for k in 0..format.width {
    lowest += min(weight(format, k), 0)
    highest += max(weight(format, k), 0)
  }

  if code == lowest { lowest += 1 }
  if code == highest { highest -= 1 }
  if route.options.limit is some(range) {
    lowest = max(lowest, range.low)
    highest = min(highest, range.high)
  }

  sent = min(max(rounded, lowest), highest)
  (sent, if sent == rounded { :good } else { :saturated })
}

type Model {
  routes: List<Route>,
  statuses: List<Status>,
  payloads: Map<FrameId, List<u8>> = Map(),
  time: Int = 0,
  arrivals: Map<FrameId, Int> = Map(),
}

fn Model.new(routes: [Route]) -> Model {
  var model = Model { routes, statuses: List.filled(routes.size, Status.waiting) }
  for route in routes {
    if route.options.na is some(code) { model.write(route.target, code) }
  }

  model
}

fn Model.latest(self, id: FrameId) -> Frame { frame_of(id, @payloads.get(id) else []) }

fn Model.write(edit self, place: Place, number: i128) {
  blank = List.filled(place.frame.bus.payload_size, u8(0))
  plain_write(edit @payloads.get_or_insert(place.frame, blank), place.field, number)
}

fn Model.store(edit self, frame: Frame) {
  var contents = copy frame.payload()
  for row, route in @routes {
    is_filled = route.options.na is not none or @statuses[row] != :waiting
    if is_filled and route.target.frame == frame.id {
      earlier = plain_read(@payloads[frame.id], route.target.field)
      plain_write(edit contents, route.target.field, earlier)
    }
  }

  @payloads[frame.id] = contents
}

fn Model.route(edit self, incoming: Frame) -> List<Frame> {
  @store(incoming)
  @arrivals[incoming.id] = @time
  var targets = List<FrameId>()
  for row, route in copy @routes {
    if route.source.frame != incoming.id { continue }
    (sent, status) = plain_translate(route, plain_read(incoming.payload(), route.source.field))
    @write(route.target, sent)
    @statuses[row] = status
    targets.push_unique(route.target.frame)
  }

  targets.map(id => @latest(id))
}

fn Model.advance_to(edit self, time: Int) -> List<Frame> {
  @time = max(@time, time)
  var targets = List<FrameId>()
  for row, route in copy @routes {
    arrival = @arrivals.get(route.source.frame) else continue
    timeout = route.options.timeout else continue
    if @time - arrival <= timeout { continue }
    if @statuses[row] is :good | :saturated { targets.push_unique(route.target.frame) }
    @write(route.target, route.options.na else panic("timeout needs na"))
    @statuses[row] = :stale
  }

  targets.map(id => @latest(id))
}

// Comparing the two

type Call = route | remember

test "it routes as the plain model does" (rows: [Row], traffic: [(Wait, Call, Node, [u8; 32])]) {
  routes = sound_routes(rows)
  var bridge = Gateway.new(Table.new(routes)), model = Model.new(routes)
  for (wait, call, node, bytes) in traffic {
    time = model.time + wait
    expect bridge.advance_to(time) == model.advance_to(time)
    expect_same(bridge, model)

    frame = Frame.new(node.id(), bytes[..node.id().bus.payload_size])
    match call {
      :route => expect bridge.route(frame) == model.route(frame)
      :remember => {
        bridge.remember(frame)
        model.store(frame)
      }
    }

    expect_same(bridge, model)
  }
}

fn expect_same(bridge: Gateway, model: Model) {
  expect bridge.statuses() == model.statuses
  for node in Node.all { expect bridge.latest(node.id()) == model.latest(node.id()) }
}
