// Loads a table that uses every frame of both buses, routes all of them, and has a table refused in
// which every row overlaps every other. Work that grew with the square of the rows would never end.
import gateway { Frame, FrameId, Gateway, Table }

const frame_count = 65_536

// Sends each quarter of a body frame, halved, to the drive frame of the same number.
fn full_table() -> Text {
  var text = ""
  for number in 0..frame_count {
    for k in 0..4 {
      text.add("s body:{number} {16 * k} u16 -> drive:{number} {56 + 32 * k} u16 1/2 0\n")
    }
  }

  text
}

fn main() {
  var bridge = Gateway.new(Table.parse(full_table()))
  for number in 0..frame_count {
    incoming = Frame.new(FrameId.body(u16(number)), (u64(number) << 48).le_bytes())
    sent = bridge.route(incoming)
    half = number / 2 + Int(number % 4 == 3)
    if sent.size != 1 or sent[0].payload().le16(19) != u16(half) {
      panic("{incoming} was routed as {sent}")
    }
  }

  _ = Table.parse("s body:1 0 u8 -> drive:1 0 u8 1 0\n".repeat(200_000)) catch refused {
    if refused.problems.size != 2 * 199_999 {
      panic("{refused.problems.size} problems were listed")
    }

    return
  }

  panic("a table of overlapping rows was accepted")
}
