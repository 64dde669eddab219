fn plain_undo(edit row: [u8], pixel_bytes: Int) {
  for at in pixel_bytes..row.size by 2 {
    row.store_le16(at, row.load_le16(at) +% row.load_le16(at - pixel_bytes))
  }
}

test "it matches the plain version for any width" (
  samples_per_pixel: tiff.SampleCount,
  width: u8,
  seed: u16,
) {
  var fast = List.filled_by(2 * samples_per_pixel * width, at => u8.wrap((at + seed).pow(2) / 7))
  var plain = copy fast
  undo(edit fast, samples_per_pixel)
  plain_undo(edit plain, 2 * samples_per_pixel)
  expect fast == plain
}
