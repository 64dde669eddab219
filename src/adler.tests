fn plain_checksum(bytes: [u8]) -> u32 {
  var low: u32 = 1, high: u32 = 0
  for byte in bytes {
    low = (low + byte) % 65_521
    high = (high + low) % 65_521
  }

  (high << 16) | low
}

expect update(of_nothing, "Wikipedia") == 0x11e6_0398

test "it matches the plain checksum, in any two pieces" (first: List<u8>, size: u8) {
  second = List.filled_by(size, at => u8.wrap(at * at))
  expect update(update(of_nothing, first), second) == plain_checksum(first + second)
}

test "a long run of the largest byte doesn't overflow a lane" {
  bytes = List.filled(2 * max_run + 45, u8(255))
  expect update(of_nothing, bytes) == plain_checksum(bytes)
}
