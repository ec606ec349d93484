test "a run that crosses from one word to the next" {
  var bytes = [u8(0); 16]
  put(edit bytes, 60, 12, 0xabc)
  expect bytes[6..10] == [0, 0xc0, 0xab, 0]
  expect get(bytes, 60, 12) == 0xabc
}

test "every run of a payload matches a version that goes bit by bit" (bytes: [u8; 24], run: u64) {
  for width in 1..=64 {
    for start in 0..=192 - width {
      var expected_run = u64(0), expected_bytes = bytes
      for k in 0..width {
        (at, shift) = ((start + k) / 8, (start + k) % 8)
        expected_run |= u64((bytes[at] >> shift) & 1) << k
        expected_bytes[at] &= ~(u8(1) << shift)
        expected_bytes[at] |= u8((run >> k) & 1) << shift
      }

      var changed = bytes
      put(edit changed, start, width, run)
      expect changed == expected_bytes
      expect get(bytes, start, width) == expected_run
    }
  }
}
