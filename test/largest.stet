// Loads a file that uses every frame of both buses, and routes all of them, without limits and then
// with them. Then it has two files refused: one whose only overlap is in its last row, and one in
// which every row overlaps every other. Work that grew with the square of the rows would never end.
import gateway { Frame, FrameId, Gateway, Problem, Refused, RowField, Table }
import grants
import io

const frame_count = 65_536

// Sends each quarter of a body frame, halved, to the drive frame of the same number.
fn full_table() -> Text {
  var text = ""
  for number in 0..frame_count {
    for k in 0..4 {
      text.add("s body:{number} {16 * k} u16 -> drive:{number} {56 + 32 * k} u16 1/2 0\n")
    }
  }

  text
}

fn load_from_file(text: Str) -> Table {
  io.with_temp_folder(folder => {
    io.save("{folder}/routes.txt", text, durable: false)
    gateway.load(grants.readable("{folder}/routes.txt"))
  })
}

fn problems_in_file(text: Str) -> List<Problem> {
  _ = load_from_file(text) catch Refused(refused) { return refused.problems }
  panic("a table with overlapping rows was accepted")
}

// Routes every body frame, and expects its last quarter to be halved and kept from low to high.
fn route_every_frame(text: Str, low: Int, high: Int) {
  var bridge = Gateway.new(load_from_file(text))
  for number in 0..frame_count {
    incoming = Frame.new(FrameId.body(u16(number)), (u64(number) << 48).le_bytes())
    sent = bridge.route(incoming)
    half = (number / 2 + Int(number % 4 == 3)).clamp(low, high)
    if sent.size != 1 or sent[0].payload().le16(19) != u16(half) {
      panic("{incoming} was routed as {sent}")
    }

    // The target's own sender then sets every bit, which leaves the signals as they were.
    target = FrameId.drive(u16(number))
    _ = bridge.route(Frame.new(target, [0xff; 32]))
    kept = bridge.latest(target)
    if kept.payload().le32(19) != 0xffff_0000 + u32(half) { panic("{sent} became {kept}") }

    // So does a host that sets the spare bits.
    bridge.remember(Frame.new(target, [0x55; 32]))
    shown = bridge.latest(target)
    if shown.payload().le32(19) != 0x5555_0000 + u32(half) { panic("{sent} became {shown}") }
  }
}

fn main() {
  text = full_table()
  route_every_frame(text, 0, 0xffff)
  route_every_frame(text.replace("\n", " limit=100..30000\n"), 100, 30_000)

  late = problems_in_file(text + "s body:0 15 u1 -> drive:0 0 u1 1 0")
  if late is not [:overlap(RowField { line: 262_145, .. }, RowField { line: 1, .. })] {
    panic("an overlap in the last row was reported as {late}")
  }

  everywhere = problems_in_file("s body:1 0 u8 -> drive:1 0 u8 1 0\n".repeat(200_000))
  if everywhere.size != 2 * 199_999 { panic("{everywhere.size} problems were listed") }
}
