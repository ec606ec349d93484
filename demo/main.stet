// A small test bench. It loads the table that its argument names, such as demo/routes.txt, and
// routes a frame from each bus. Then a sensor fails, the engine falls silent, and the driver asks
// for cruise speeds that are outside their limits.
import cli
import gateway { Field, Format, Frame, FrameId, Gateway }
import grants

data Options { table: cli.File }
Options is cli.Cli { table as "TABLE" }

fn main() -> u8 {
  options = cli.read<Options>("demo") catch e { return cli.report(e) }
  routing = gateway.load(grants.readable(options.table.path())) catch problem {
    reason = "{problem}".trim_prefix(`".": `)  // A handle calls its own file ".".
    Console.print("{options.table.path()}: {reason}")
    return 1
  }

  var bridge = Gateway.new(routing)

  // The dashboard's frame has ones in the bits that no row fills.
  bridge.remember(Frame.new(FrameId.body(0x20), [0xff; 8]))
  log_statuses(bridge)

  // 88.5 km/h is a tie, and 135 °C is too hot for the dashboard's field.
  var engine = Frame.zeros(FrameId.drive(0x101))
  engine.pack(Field { start: 0, format: Format.unsigned(16) }, 8850)
  engine.pack(Field { start: 16, format: Format.unsigned(12) }, 1750)
  route_and_log(edit bridge, engine)

  route_and_log(edit bridge, Frame.new(FrameId.body(0x31), [120, 0, 0, 0, 0, 0, 0, 0]))
  log_statuses(bridge)

  // The speed sensor fails, so the dashboard gets the code for "not available".
  advance_and_log(edit bridge, 50)
  engine.pack(Field { start: 0, format: Format.unsigned(16) }, 0xffff)
  route_and_log(edit bridge, engine)
  log_statuses(bridge)

  // Nothing more comes from the engine, so the last temperature is withdrawn too.
  advance_and_log(edit bridge, 600)
  log_statuses(bridge)

  // The drivetrain only accepts cruise speeds from 30 to 180 km/h.
  route_and_log(edit bridge, Frame.new(FrameId.body(0x31), [255, 0, 0, 0, 0, 0, 0, 0]))
  route_and_log(edit bridge, Frame.new(FrameId.body(0x31), [20, 0, 0, 0, 0, 0, 0, 0]))
  log_statuses(bridge)
  0
}

fn advance_and_log(edit bridge: Gateway, time: Int) {
  Console.print("at  {time} ms")
  for outgoing in bridge.advance_to(time) { Console.print("out {outgoing}") }
}

fn log_statuses(bridge: Gateway) {
  var line = "now"
  for row, status in bridge.statuses() {
    line.add(" {bridge.table.routes[row].signal}={status.name}")
  }

  Console.print(line)
}

fn route_and_log(edit bridge: Gateway, incoming: Frame) {
  Console.print("in  {incoming}")
  for route in bridge.table.routes_from(incoming.id) {
    value = incoming.unpack(route.source.field)
    Console.print("    {route.signal}: {value} -> {route.translate(value)}")
  }

  for outgoing in bridge.route(incoming) { Console.print("out {outgoing}") }
}
