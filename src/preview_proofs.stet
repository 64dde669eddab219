// Why the sums in preview.stet are those in preview_rules.stet.
part of preview

// The most that one row adds to a lane, which gets a sample from each vector across the widest
// cell.
const max_lane_gain = max_vector_side.ceil_div(vector_pixels) * 65_535

spec fn lane_total(sums: LaneSums, channel: Channel) -> Int {
  sums[channel] + sums[3 + channel] + sums[6 + channel] + sums[9 + channel] + sums[12 + channel]
}

spec fn has_at_most(sums: LaneSums, most: Int) -> Bool {
  every sum in sums { sum <= most }
}

// `after` is `before` with the pixels `left..right` of a row added.
spec fn has_gained(
  before: LaneSums,
  after: LaneSums,
  samples: [u8],
  left: Int,
  right: Int,
) -> Bool {
  (every k in 0..lanes { after[k] <= before[k] + max_lane_gain }) and every channel in 0..3 {
    lane_total(after, channel)
      == lane_total(before, channel) + total_across(samples, left, right, channel)
  }
}

proof fn adds_pixels(before: LaneSums, after: LaneSums, cell: [u8], x: Int, count: Int) {
  require 0 <= x, 1 <= count <= vector_pixels, pixel_bytes * x + 2 * lanes <= cell.size
  require every k in 0..3 * vector_pixels {
    after[k] == before[k] + if k < 3 * count { cell.load_le16(pixel_bytes * x + 2 * k) } else { 0 }
  }

  claim every channel in 0..3 {
    lane_total(after, channel) - lane_total(before, channel)
      == total_across(cell, 0, x + count, channel) - total_across(cell, 0, x, channel)
  }
}

proof fn total_of_part(row: [u8], part: [u8], left: Int, count: Int) {
  require appears_at(row, part, pixel_bytes * left), 0 <= pixel_bytes * count <= part.size

  claim every channel in 0..3 {
    total_across(part, 0, count, channel) == total_across(row, left, left + count, channel)
  }

  if count > 0 { total_of_part(row, part, left, count - 1) }
}

proof fn finished_cells_stay(
  cells: [Cell],
  scan: Rows,
  longer: Rows,
  width: Extent,
  side: Extent,
  count: Int,
) {
  require are_means(cells, scan, width, side, count), 0 <= count * side <= scan.items.size
  require scan.items.is_prefix_of(longer.items)

  claim are_means(cells, longer, width, side, count)

  prove every row in 0..count {
    row * side + side <= count * side and longer.band(side, row) == scan.band(side, row)
  }
}
