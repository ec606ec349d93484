test "every frame's id has the bus and the number that it was given" {
  for number in 0..=0xffff {
    expect FrameId.body(u16(number)) == FrameId { bus: :body, number: u16(number) }
    expect FrameId.drive(u16(number)) == FrameId { bus: :drive, number: u16(number) }
  }
}

test "a frame has exactly its bus's size" {
  expect Frame.new(FrameId.body(1), [0; 8]) == Frame.zeros(FrameId.body(1))
  expect Frame.new(FrameId.drive(1), [0; 32]) == Frame.zeros(FrameId.drive(1))
  expect Frame.new(FrameId.body(1), [0; 7]) fails WrongSize { size: 7, .. }
  expect Frame.new(FrameId.body(1), [0; 32]) fails WrongSize { size: 32, .. }
  expect Frame.new(FrameId.drive(1), [0; 8]) fails WrongSize { size: 8, .. }
}

test "a signed field, worked by hand" {
  field = Field { start: 4, format: Format.signed(12) }
  var frame = Frame.new(FrameId.body(0x20), [0x55; 8])
  frame.pack(field, -2)
  expect "{frame}" == "body:0x20 e5ff555555555555"
  expect frame.unpack(field) == -2
  expect frame.unpack(Field { start: 4, format: Format.unsigned(12) }) == 4094
}

test "a value that doesn't fit is packed as the nearer end" {
  field = Field { start: 56, format: Format.signed(8) }
  var frame = Frame.zeros(FrameId.body(1))
  frame.pack(field, 128)
  expect frame.unpack(field) == 127
  frame.pack(field, -129)
  expect frame.unpack(field) == -128
}

test "the ends of every format are read back, wherever the field is" {
  format = Format { width: each(1..=64), is_signed: each(false, true) }
  var frame = Frame.new(FrameId.drive(1), [0xa5; 32])
  for start in 0..=256 - format.width {
    for value in [format.lowest(), format.highest(), 0] {
      frame.pack(Field { start, format }, value)
      expect frame.unpack(Field { start, format }) == value
    }
  }
}

test "a payload of the wrong size is reported with both sizes" {
  expect "{WrongSize { id: FrameId.drive(0x101), size: 8 }}"
    == "drive:0x101 needs 32 bytes, and has 8"
}
