// Undoes TIFF's predictor, which stores each sample as its difference from the pixel on its left.
import ./tiff

// Replaces each of a vector's differences with the sum of it and those of its channel before it.
inline fn running_sums<lanes, channels>(differences: [u16; lanes]) -> [u16; lanes] {
  var sums = differences
  for step in 0..4 {
    reach = channels << step
    var earlier = [u16(0); lanes]
    for k in 0..lanes {
      earlier[k] = if k >= reach { sums[k - reach] } else { 0 }
    }

    for k in 0..lanes { sums[k] = sums[k] +% earlier[k] }
  }

  sums
}

simd fn add_up<lanes, channels>(edit row: [u8]) {
  var at: Size = 0, before = [u16(0); lanes]
  while at + 2 * lanes <= row.size {
    var differences = [u16(0); lanes], carried = [u16(0); lanes]
    for k in 0..lanes { differences[k] = row.load_le16(at + 2 * k) }
    sums = running_sums<lanes, channels>(differences)
    for k in 0..lanes { carried[k] = before[lanes - channels + k % channels] }
    for k in 0..lanes { before[k] = sums[k] +% carried[k] }
    for k in 0..lanes { row.store_le16(at + 2 * k, before[k]) }
    at += 2 * lanes
  }

  for rest in max(at, 2 * channels)..row.size by 2 {
    row.store_le16(rest, row.load_le16(rest) +% row.load_le16(rest - 2 * channels))
  }
}

// Turns a row of little-endian 16-bit differences into its samples.
pub fn undo(edit row: [u8], samples_per_pixel: tiff.SampleCount) {
  if samples_per_pixel == 3 { add_up<32, 3>(edit row) } else { add_up<32, 4>(edit row) }
}
