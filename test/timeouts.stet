// Gives the time before every frame, as a logger does, with large tables in which every row has a
// timeout. A step that looked at every row would keep this running for hours.
import gateway { Frame, FrameId, Gateway, Table }

const steps = 1_000_000

// Each body frame has `rows_each` rows, which go to the drive frame of the same number. The frames
// are numbered downward, so that the table's order isn't theirs.
fn timed_table(frame_count: Int, rows_each: Int, timeout: Int) -> Table {
  var text = ""
  for number in reverse 0..frame_count {
    for k in 0..rows_each {
      text.add(
        "s body:{number} {8 * k} u8 -> drive:{number} {8 * k} u8 1 0 na=255 timeout={timeout}\n"
      )
    }
  }

  Table.parse(text)
}

// Routes the sources in turn, 20 in a millisecond, and then lets them all go stale at once.
fn run(frame_count: Int, rows_each: Int, timeout: Int) {
  var bridge = Gateway.new(timed_table(frame_count, rows_each, timeout))
  for step in 0..steps {
    early = bridge.advance_to(step / 20)
    if not early.is_empty() { panic("step {step} sent {early}") }
    sent = bridge.route(Frame.new(FrameId.body(u16(step % frame_count)), [7; 8]))
    if sent.size != 1 or sent[0].payload()[0] != 7 { panic("step {step} routed {sent}") }
  }

  if bridge.statuses().any(status => status != :good) { panic("a signal isn't good") }
  lost = bridge.advance_to(60_000)
  if lost.size != frame_count { panic("{lost.size} targets were sent") }
  for at, target in lost {
    has_codes = target.payload()[..rows_each].all(byte => byte == 255)
    if target.id != FrameId.drive(u16(frame_count - 1 - at)) or not has_codes {
      panic("target {at} was {target}")
    }
  }

  if bridge.statuses().any(status => status != :stale) { panic("a signal isn't stale") }
}

fn main() {
  run(10_000, 1, 1000)
  run(65_536, 4, 5000)
}
