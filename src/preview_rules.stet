// What a preview's cells should be. Only claims use this.
import ./preview { Cell }
import ./tiff { Extent }

// Rows of little-endian 16-bit RGB samples, from the top.
pub spec data Rows { items: List<List<u8>> }

spec fn sample_at(row: [u8], x: Int, channel: Int) -> Int {
  claim 0 <= result <= 65_535

  at = 6 * x + 2 * channel
  if 0 <= at <= row.size - 2 { row.load_le16(at) } else { 0 }
}

// The total of a channel's samples in the columns `left..right` of a row.
pub spec fn total_across(row: [u8], left: Int, right: Int, channel: Int) -> Int {
  decreases max(right - left, 0)

  if right <= left { return 0 }
  total_across(row, left, right - 1, channel) + sample_at(row, right - 1, channel)
}

// The same for a column of cells, in all of these rows.
pub spec fn total_in(band: [List<u8>], width: Int, side: Int, column: Int, channel: Int) -> Int {
  band.sum(row => total_across(row, column * side, min(column * side + side, width), channel))
}

// A cell is the rounded mean of its pixels, but is never 0.
spec fn mean_in(band: [List<u8>], width: Int, side: Int, column: Int, channel: Int) -> Int {
  opaque

  count = min(side, width - column * side) * band.size
  if count <= 0 { return 1 }
  max((total_in(band, width, side, column, channel) + count / 2) / count, 1)
}

// The rows of pixels that make up one row of cells.
pub spec fn Rows.band(self, side: Int, row: Int) -> [List<u8>] {
  top = min(max(row * side, 0), @items.size)
  @items[top..min(top + max(side, 0), @items.size)]
}

pub spec fn is_mean(cell: Cell, band: [List<u8>], width: Int, side: Int, column: Int) -> Bool {
  every channel in 0..3 { cell[channel] == mean_in(band, width, side, column, channel) }
}

// `cells` is the first `count` rows of cells.
pub spec fn are_means(cells: [Cell], scan: Rows, width: Extent, side: Extent, count: Int) -> Bool {
  opaque

  columns = width.ceil_div(side)
  cells.size == count * columns and every row in 0..count {
    every column in 0..columns {
      cells.get(row * columns + column) is some(cell)
        and is_mean(cell, scan.band(side, row), width, side, column)
    }
  }
}
