// A small copy of a scan, on which everything is measured. Each cell is the mean of a square of
// pixels, which evens out grain and dust.
part preview_proofs

import ./color { Channel, Color, light_of, per_channel }
import ./preview_rules { Rows, are_means, is_mean, total_across, total_in }
import ./tiff { Extent }

const max_cells_across = 360
const min_cell_side = 4

// A color in a quarter of the space, since a roll's previews are most of the program's memory.
pub type Cell = [u16; 3]

pub fn cell_of(color: Color) -> Cell { per_channel(channel => u16(color[channel])) }

pub data Preview { columns: Extent, rows: Extent, cells: List<Cell> }
  where cells.size == columns * rows

pub fn Preview.cell(self, column: Int, row: Int) -> Cell { @cells[row * @columns + column] }

// A vector holds five pixels, and one sample that's ignored.
const lanes = 16
const vector_pixels = 5
const pixel_bytes = 6

// A lane can add up 65,537 samples, which is more than it gets from a cell of this side.
const max_vector_side = 512

type LaneSums = [u32; lanes]
type VectorSide = Int where 1 <= it <= max_vector_side

// Adds a row's part of each cell to that cell's sums. It reads up to a vector past the last cell.
simd fn add_by_vectors(edit sums: [LaneSums], side: VectorSide, samples: [u8]) {
  require sums.size * side * pixel_bytes + 2 * lanes <= samples.size
  proved require every cell in sums { has_at_most(cell, (max_vector_side - 1) * max_lane_gain) }

  claim every column in 0..sums.size {
    has_gained((old sums)[column], sums[column], samples, column * side, column * side + side)
  }

  step = vector_pixels * pixel_bytes
  whole_bytes = (side - 1) / vector_pixels * step
  var last_mask = [u32(0); lanes], start: Size = 0
  for k in 0..lanes {
    last_mask[k] = if whole_bytes + 2 * k < side * pixel_bytes { 0xffff } else { 0 }
  }

  for column, edit cell_sums in sums {
    invariant start == column * side * pixel_bytes and sums[column..] == (old sums)[column..]

    cell = samples[start..start + whole_bytes + 2 * lanes]
    cell_sums = with_cell(cell_sums, cell, whole_bytes, last_mask, proof_only(side))
    proof total_of_part(samples, cell, column * side, side)
    start += side * pixel_bytes
  }
}

// Adds the first `side` pixels of `cell` to `sums`. `last_mask` keeps those that are past
// `whole_bytes`.
inline fn with_cell(
  sums: LaneSums,
  cell: [u8],
  whole_bytes: Size,
  last_mask: [u32; lanes],
  side: ProofOnly<Int>,
) -> LaneSums {
  proved require 1 <= side <= max_vector_side
    and whole_bytes == (side - 1) / vector_pixels * vector_pixels * pixel_bytes
  proved require cell.size == whole_bytes + 2 * lanes
    and has_at_most(sums, (max_vector_side - 1) * max_lane_gain)
  proved require every k in 0..lanes {
    last_mask[k] == if whole_bytes + 2 * k < side * pixel_bytes { 0xffff } else { 0 }
  }

  claim has_gained(sums, result, cell, 0, side)

  step = vector_pixels * pixel_bytes
  var sum = sums, at: Size = 0
  while at < whole_bytes {
    invariant at % step == 0 and at <= whole_bytes
    invariant every k in 0..lanes { sum[k] <= sums[k] + at / step * 65_535 }
    invariant every channel in 0..3 {
      lane_total(sum, channel)
        == lane_total(sums, channel) + total_across(cell, 0, at / pixel_bytes, channel)
    }

    spec before = sum
    for k in 0..lanes { sum[k] = sum[k] +% u32(cell.load_le16(at + 2 * k)) }
    proof adds_pixels(before, sum, cell, at / pixel_bytes, vector_pixels)
    at += step
  }

  spec whole = sum
  for k in 0..lanes {
    sum[k] = sum[k] +% (u32(cell.load_le16(whole_bytes + 2 * k)) & last_mask[k])
  }

  proof adds_pixels(whole, sum, cell, at / pixel_bytes, side - at / pixel_bytes)
  sum
}

// The sums of one row of cells. The first cells are added up by vectors, and the rest plainly.
type CellSums {
  width: Extent,
  side: Extent,
  by_vectors: List<LaneSums>,
  plain: List<[Int; 3]>,
  rows: Size = 0,
  band: ProofOnly<Rows> = proof_only(Rows { items: [] }),  // the rows that have been added
}
  claim @rows == @band.items.size and @rows <= @side and @columns() == @width.ceil_div(@side)
  claim @by_vectors.size * @side <= @width and (@by_vectors.is_empty() or @side <= max_vector_side)
  claim every column, sums in @by_vectors {
    has_at_most(sums, @rows * max_lane_gain) and every channel in 0..3 {
      lane_total(sums, channel) == total_in(@band.items, @width, @side, column, channel)
    }
  }
  claim every at, totals in @plain {
    every channel in 0..3 {
      totals[channel] == total_in(@band.items, @width, @side, @by_vectors.size + at, channel)
    }
  }

spec fn CellSums.columns(self) -> Int { @by_vectors.size + @plain.size }

fn CellSums.new(width: Extent, side: Extent) -> CellSums {
  room = max(width * pixel_bytes - 2 * lanes, 0)
  vector_cells = if side <= max_vector_side { room / (side * pixel_bytes) } else { 0 }
  CellSums {
    width,
    side,
    by_vectors: List.filled(vector_cells, [u32(0); lanes]),
    plain: List.filled(width.ceil_div(side) - vector_cells, [0; 3]),
  }
}

fn add_plainly(edit totals: [Int; 3], samples: [u8], left: Int, right: Int) {
  claim every channel in 0..3 {
    totals[channel] == (old totals)[channel] + total_across(samples, left, right, channel)
  }

  for x in left..right {
    for channel in 0..3 {
      totals[channel] += samples.load_le16(pixel_bytes * x + 2 * channel)
    }
  }
}

fn CellSums.add_row(edit self, samples: [u8]) {
  proved require @rows < @side

  claim @band.items == old @band.items + [samples] and @width == old @width and @side == old @side

  if not @by_vectors.is_empty() { add_by_vectors(edit @by_vectors, @side, samples) }
  for at, edit totals in @plain {
    invariant @plain[at..] == (old @plain)[at..]
    invariant every done in 0..at {
      every channel in 0..3 {
        @plain[done][channel]
          == total_in(@band.items + [samples], @width, @side, @by_vectors.size + done, channel)
      }
    }

    left = (@by_vectors.size + at) * @side
    add_plainly(edit totals, samples, left, min(left + @side, @width))
  }

  @rows += 1
  @band = proof_only(Rows { items: @band.items + [samples] })
}

fn totals_of(sums: LaneSums) -> [Int; 3] {
  claim every channel in 0..3 { result[channel] == lane_total(sums, channel) }

  var totals = [0; 3]
  for pixel in 0..vector_pixels {
    for channel in 0..3 { totals[channel] += sums[3 * pixel + channel] }
  }

  totals
}

fn mean_cell(totals: [Int; 3], count: Int) -> Cell {
  cell_of(per_channel(channel => light_of(u16((totals[channel] + count / 2) / count))))
}

fn CellSums.cell(self, column: Size) -> Cell {
  proved require column < @columns() and @rows > 0

  claim is_mean(result, @band.items, @width, @side, column)

  totals = if @by_vectors.get(column) is some(sums) {
    totals_of(sums)
  } else {
    @plain[column - @by_vectors.size]
  }

  mean_cell(totals, min(@side, @width - column * @side) * @rows)
}

// Appends the row's cells, and starts the next row.
fn CellSums.finish(edit self, edit cells: List<Cell>) {
  proved require @rows > 0

  claim @rows == 0 and @width == old @width and @side == old @side
  claim cells.size == old cells.size + @columns() and (old cells).is_prefix_of(cells)
  claim every column in 0..@columns() {
    is_mean(cells[old cells.size + column], old @band.items, @width, @side, column)
  }

  for column in 0..@by_vectors.size + @plain.size { cells.push(@cell(column)) }

  @by_vectors.fill([0; lanes])
  @plain.fill([0; 3])
  @rows = 0
  @band = proof_only(Rows { items: [] })
}

// Makes a preview from a scan's rows, as they're read.
type Shrinker {
  sums: CellSums,
  cells: List<Cell>,
  cell_rows: Size = 0,
  scan: ProofOnly<Rows> = proof_only(Rows { items: [] }),  // the rows that have been added
}
  claim @sums.rows < @sums.side and @scan.items.size == @cell_rows * @sums.side + @sums.rows
  claim @sums.band.items == @scan.band(@sums.side, @cell_rows)
  claim are_means(@cells, @scan, @sums.width, @sums.side, @cell_rows)

fn Shrinker.add_row(edit self, samples: [u8]) {
  claim @scan.items == old @scan.items + [samples]
  claim @sums.width == old @sums.width and @sums.side == old @sums.side

  @sums.add_row(samples)
  @scan = proof_only(Rows { items: @scan.items + [samples] })
  proof finished_cells_stay(@cells, old @scan, @scan, @sums.width, @sums.side, @cell_rows)
  if @sums.rows == @sums.side {
    @sums.finish(edit @cells)
    @cell_rows += 1
  }
}

fn Shrinker.finish(take self) -> Preview {
  // Each cell is the mean of its square of pixels, and each square has a cell.
  claim result.columns == @sums.width.ceil_div(@sums.side)
    and result.rows == @scan.items.size.ceil_div(@sums.side)
  claim are_means(result.cells, @scan, @sums.width, @sums.side, result.rows)

  var sums = @sums, cells = @cells, rows = @cell_rows
  if sums.rows > 0 {
    sums.finish(edit cells)
    rows += 1
  }

  Preview { columns: sums.width.ceil_div(sums.side), rows, cells }
}

fn with_side<E>(
  side: Extent,
  width: Extent,
  height: Extent,
  each_row: fn(fn([u8])) fails E,
) -> Preview {
  var cells = List<Cell>()
  cells.reserve(width.ceil_div(side) * height.ceil_div(side))
  var shrinker = Shrinker { sums: CellSums.new(width, side), cells }
  each_row(samples => shrinker.add_row(samples))
  shrinker.finish()
}

// How many pixels square a scan's cells are.
pub fn cell_side(width: Extent, height: Extent) -> Extent {
  max(max(width, height).ceil_div(max_cells_across), min_cell_side)
}

// `each_row` has to pass each row of little-endian RGB samples to the function that it's given.
pub fn Preview.of<E>(width: Extent, height: Extent, each_row: fn(fn([u8])) fails E) -> Preview {
  with_side(cell_side(width, height), width, height, each_row)
}
