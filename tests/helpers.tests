// The helpers and sample tables that the package's tests share.

import gateway { Frame, FrameId, Problem, Table }

// A frame that starts with these bytes, and then has zeros.
pub fn frame_of(id: FrameId, start: [u8]) -> Frame {
  Frame.new(id, concat([start, List.filled(id.bus.payload_size - start.size, u8(0))]))
}

pub fn body(number: u16, start: [u8]) -> Frame { frame_of(FrameId.body(number), start) }
pub fn drive(number: u16, start: [u8]) -> Frame { frame_of(FrameId.drive(number), start) }

// The problems of a table with this text, which are none if it's accepted.
pub fn problems_of(text: Str) -> List<Problem> {
  _ = Table.parse(text) catch refused { return refused.problems }
  []
}

// Its refusal as it's printed, which is empty if it's accepted.
pub fn report_on(text: Str) -> Text {
  _ = Table.parse(text) catch refused { return "{refused}" }
  ""
}

// Two sources share a target, and neither row has an option.
pub const two_signals = """
  coolant  drive:1  0  u8  ->  body:9  0  u8  1  0
  speed    drive:2  0  u8  ->  body:9  8  u8  1  0
  """

// Two sources share a target, and the first row has limits but no code.
pub const cruise_signals = """
  cruise  body:1  0  u8  ->  drive:2  0   u16  100  0  limit=3000..18000
  other   body:3  0  u8  ->  drive:2  16  u8   1    0
  """

// drive:1 is both a source and a target.
pub const two_way_signals = """
  speed   drive:1  0  u8  ->  body:9   0  u8  1  0  na=255 timeout=100
  cruise  body:2   0  u8  ->  drive:1  8  u8  1  0
  """

// Three rows have a code and a timeout, and the last has neither.
pub const coded_signals = """
  speed    drive:1  0   u16  ->  body:9  0   u8  1/100  0    na=255 valid=0..0xfaff timeout=100
  fuel     drive:1  16  u8   ->  body:7  0   u8  1      0    na=0 timeout=100
  coolant  drive:2  0   u8   ->  body:9  8   i8  1      -40  timeout=500 na=-128
  gear     drive:2  8   u4   ->  body:9  16  u2  1      0
  """

// Every row has limits, and none has a code.
pub const limited_signals = """
  cruise  body:1   0   u8   ->  drive:2  0  u16  100   0  limit=3000..18000
  load    drive:1  0   u16  ->  body:2   0  u8   1/10  0  limit=0..100
  trim    drive:1  16  i8   ->  body:2   8  i8   -1    0  limit=-20..0x14
  """
