test "the ends of each range" {
  expect (Format.unsigned(1).lowest(), Format.unsigned(1).highest()) == (0, 1)
  expect (Format.signed(1).lowest(), Format.signed(1).highest()) == (-1, 0)
  expect (Format.signed(12).lowest(), Format.signed(12).highest()) == (-2048, 2047)
  expect Format.unsigned(64).highest() == u64.max_value()
  expect Format.signed(64).lowest() == Int.min_value()
}

test "a number that doesn't fit stops at the nearer end" {
  expect Format.unsigned(8).saturate(256) == 255
  expect Format.unsigned(8).saturate(-1) == 0
  expect Format.signed(8).saturate(128) == 127
  expect Format.signed(8).saturate(-129) == -128
  expect Format.signed(8).saturate(-128) == -128
  expect Format.unsigned(64).saturate(i128.max_value()) == u64.max_value()
}
