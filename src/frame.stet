// The two buses, their frames, and the fields in a frame.

must not panic

import codec
import ./bits { bit_at }
import ./format { Format, Value, bits_decide_value }

const largest_payload = 32

// Every frame on a bus has the same size, which is a whole number of 64-bit words.
pub table Bus | payload_size: Size {
  body        | 8
  drive       | 32
}

// Each bus numbers its frames separately.
pub data FrameId { bus: Bus, number: u16 }

FrameId is Shown {
  fn text(self) -> Text { "{@bus.name}:0x{@number.hex(1)}" }
}

pub fn FrameId.body(number: u16) -> FrameId { FrameId { bus: :body, number } }
pub fn FrameId.drive(number: u16) -> FrameId { FrameId { bus: :drive, number } }

// `start` is the position of the field's lowest bit. Bit 0 is the lowest bit of the payload's first
// byte, and bit 8 is the lowest of the second.
pub data Field { start: Size, format: Format }

// The position just after the field's highest bit.
pub fn Field.end(self) -> Int { @start + @format.width }

pub fn Field.fits(self, bus: Bus) -> Bool { @end() <= 8 * bus.payload_size }

pub spec fn Field.covers(self, position: Int) -> Bool {
  @start <= position < @start + @format.width
}

// The payload is kept inline, so that a frame needs no heap.
pub type Frame { pub readonly id: FrameId, bytes: [u8; largest_payload] }
  // `==` looks at all of the bytes, so those after the payload must never differ.
  claim every at in @id.bus.payload_size..largest_payload { @bytes[at] == 0 }

Frame is Equal

Frame is Shown {
  fn text(self) -> Text { "{@id} {codec.hex(@payload())}" }
}

pub data WrongSize { id: FrameId, size: Size }

WrongSize is Shown {
  fn text(self) -> Text { "{@id} needs {@id.bus.payload_size} bytes, and has {@size}" }
}

// Fails unless the payload has its bus's size. Padding a short one would make up signals.
pub fn Frame.new(id: FrameId, payload: [u8]) -> Frame fails WrongSize {
  claim fails == (payload.size != id.bus.payload_size)
  claim if succeeds { result.id == id and result.payload() == payload }

  if payload.size != id.bus.payload_size { fail WrongSize { id, size: payload.size } }
  var frame = Frame.zeros(id)
  frame.bytes[..payload.size].copy_from(payload)
  frame
}

pub fn Frame.zeros(id: FrameId) -> Frame {
  claim result.id == id and result.payload().all(byte => byte == 0)

  Frame { id, bytes: [0; largest_payload] }
}

pub fn Frame.payload(self) -> [u8] {
  claim result.size == if @id.bus is :body { 8 } else { 32 }

  @bytes[..@id.bus.payload_size]
}

pub spec fn Frame.bit(self, position: Int) -> Bool { bit_at(@payload(), position) }

// Whether the field's bits are those of this value, in the field's format.
pub spec fn Frame.holds(self, field: Field, value: Value) -> Bool {
  field.format.holds(value)
    and every k in 0..field.format.width { @bit(field.start + k) == has_bit(u64.wrap(value), k) }
}

pub fn Frame.unpack(self, field: Field) -> Value {
  require field.fits(@id.bus)
  claim @holds(field, result)

  field.format.from_bits(bits.get(@payload(), field.start, field.format.width))
}

// Stores the value, or the nearest one that the field can hold.
pub fn Frame.pack(edit self, field: Field, value: i128) {
  require field.fits(@id.bus)
  claim @id == old @id
  claim @unpack(field) == field.format.saturate(value)
  claim every position: Int {
    if not field.covers(position) { @bit(position) == (old self).bit(position) }
  }

  run = u64.wrap(field.format.saturate(value))
  bits.put(edit @bytes[..@id.bus.payload_size], field.start, field.format.width, run)
  prove @holds(field, field.format.saturate(value))
  proof bits_decide_value(field.format, @unpack(field), field.format.saturate(value))
}
