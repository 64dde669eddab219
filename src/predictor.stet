// Undoes TIFF's predictor, which stores each sample as its difference from the pixel on its left.
import ./tiff

// The sample at place `at` of a row, given the row's differences.
pub spec fn restored(differences: [u8], channels: tiff.SampleCount, at: Int) -> u16 {
  decreases max(at + 1, 0)

  if at < 0 or 2 * at + 2 > differences.size { return 0 }
  differences.load_le16(2 * at) +% restored(differences, channels, at - channels)
}

// The samples before place `done` are restored, and the rest are still differences.
spec fn is_restored_to(
  row: [u8],
  differences: [u8],
  channels: tiff.SampleCount,
  done: Int,
) -> Bool {
  row.size == differences.size and every at in 0..row.size / 2 {
    row.load_le16(2 * at)
      == if at < done { restored(differences, channels, at) } else { differences.load_le16(2 * at) }
  }
}

// Replaces each of a vector's differences with the sum of it and those of its channel before it.
inline fn running_sums<lanes, channels>(differences: [u16; lanes]) -> [u16; lanes] {
  claim every k in 0..lanes {
    result[k] == differences[k] +% if k >= channels { result[k - channels] } else { 0 }
  }

  var sums = differences
  for step in 0..4 {
    reach = channels << step
    var earlier = [u16(0); lanes]
    for k in 0..lanes {
      earlier[k] = if k >= reach { sums[k - reach] } else { 0 }
    }

    for k in 0..lanes { sums[k] = sums[k] +% earlier[k] }
  }

  sums
}

simd fn add_up<lanes, channels>(edit row: [u8]) {
  claim is_restored_to(row, old row, channels, row.size / 2)

  var at: Size = 0, before = [u16(0); lanes]
  while at + 2 * lanes <= row.size {
    invariant at % (2 * lanes) == 0 and is_restored_to(row, old row, channels, at / 2)
    invariant every k in 0..lanes { before[k] == restored(old row, channels, at / 2 - lanes + k) }

    var differences = [u16(0); lanes], carried = [u16(0); lanes]
    for k in 0..lanes { differences[k] = row.load_le16(at + 2 * k) }
    sums = running_sums<lanes, channels>(differences)
    for k in 0..lanes { carried[k] = before[lanes - channels + k % channels] }
    for k in 0..lanes { before[k] = sums[k] +% carried[k] }
    prove every k in 0..lanes { differences[k] == (old row).load_le16(at + 2 * k) }
    prove every k in 0..lanes { before[k] == restored(old row, channels, at / 2 + k) }
    for k in 0..lanes { row.store_le16(at + 2 * k, before[k]) }
    at += 2 * lanes
  }

  for rest in max(at, 2 * channels)..row.size by 2 {
    invariant is_restored_to(row, old row, channels, rest / 2)

    row.store_le16(rest, row.load_le16(rest) +% row.load_le16(rest - 2 * channels))
  }
}

// Turns a row of little-endian 16-bit differences into its samples.
pub fn undo(edit row: [u8], samples_per_pixel: tiff.SampleCount) {
  claim every at in 0..row.size / 2 {
    row.load_le16(2 * at) == restored(old row, samples_per_pixel, at)
  }

  if samples_per_pixel == 3 { add_up<32, 3>(edit row) } else { add_up<32, 4>(edit row) }
}
