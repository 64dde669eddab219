// Which pixels a TIFF's strips hold, as its standard has it. Only claims use this.
import ./lzw_rules { decoded, no_strings }
import ./tiff { Layout, Strip }

// The sample at place `at` of a row that's stored as these bytes.
pub spec fn sample_in(layout: Layout, stored: [u8], at: Int) -> u16 {
  decreases max(at + 1, 0)

  if at < 0 or 2 * at + 2 > stored.size { return 0 }
  value = if layout.is_big_endian { stored.load_be16(2 * at) } else { stored.load_le16(2 * at) }
  if layout.packing is not :lzw_differences { return value }
  value +% sample_in(layout, stored, at - layout.samples_per_pixel)
}

// `row` is the stored row's pixels, as little-endian RGB.
pub spec fn has_pixels_of(layout: Layout, stored: [u8], row: [u8]) -> Bool {
  opaque

  row.size == 6 * layout.width and every x in 0..layout.width {
    every channel in 0..3 {
      row.load_le16(6 * x + 2 * channel)
        == sample_in(layout, stored, layout.samples_per_pixel * x + channel)
    }
  }
}

// The `size` bytes from `at` on, or as many as there are.
pub spec fn part_of(bytes: [u8], at: Int, size: Int) -> [u8] {
  start = min(max(at, 0), bytes.size)
  bytes[start..min(start + max(size, 0), bytes.size)]
}

// The rows that a strip of this file stands for, end to end.
pub spec fn strip_bytes(layout: Layout, strip: Strip, file: [u8]) -> [u8] {
  if layout.packing is :raw {
    return part_of(file, strip.at, strip.rows * layout.row_bytes())
  }

  decoded(part_of(file, strip.at, strip.size), 0, no_strings())
}

// `row` has the pixels of row number `y` of those in `bytes`.
pub spec fn is_row_of(layout: Layout, bytes: [u8], y: Int, row: [u8]) -> Bool {
  opaque

  claim if result { row.size == 6 * layout.width }

  start = y * layout.row_bytes()
  end = start + layout.row_bytes()
  0 <= start <= end <= bytes.size and has_pixels_of(layout, bytes[start..end], row)
}

pub spec fn is_row_of_strip(layout: Layout, file: [u8], strip: Strip, y: Int, row: [u8]) -> Bool {
  0 <= y < strip.rows and is_row_of(layout, strip_bytes(layout, strip, file), y, row)
}

pub spec fn rows_before(layout: Layout, strip_number: Int) -> Int {
  require 0 <= strip_number <= layout.strips.size

  layout.strips[..strip_number].sum(strip => strip.rows)
}

// `row` has the pixels of the picture's row number `y`.
pub spec fn is_row_of_file(layout: Layout, file: [u8], y: Int, row: [u8]) -> Bool {
  any at in 0..layout.strips.size {
    is_row_of_strip(layout, file, layout.strips[at], y - rows_before(layout, at), row)
  }
}

pub proof fn is_row_of_whole(
  layout: Layout,
  whole: [u8],
  first: Int,
  part: [u8],
  y: Int,
  row: [u8],
) {
  require appears_at(whole, part, first * layout.row_bytes()), is_row_of(layout, part, y, row)

  claim is_row_of(layout, whole, first + y, row)
}
