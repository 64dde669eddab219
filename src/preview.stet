// A small copy of a scan, on which everything is measured. Each cell is the mean of a square of
// pixels, which evens out grain and dust.
import ./color { Color, light_of, per_channel }
import ./tiff { Extent }

const max_cells_across = 360
const min_cell_side = 4

// A color in a quarter of the space, since a roll's previews are most of the program's memory.
pub type Cell = [u16; 3]

pub fn cell_of(color: Color) -> Cell { per_channel(channel => u16(color[channel])) }

pub data Preview { columns: Extent, rows: Extent, cells: List<Cell> }
  where cells.size == columns * rows

pub fn Preview.cell(self, column: Int, row: Int) -> Cell { @cells[row * @columns + column] }

// A vector holds five pixels, and one sample that's ignored.
const lanes = 16
const vector_pixels = 5
const pixel_bytes = 6

// A lane can add up 65,537 samples, which is more than it gets from a cell of this side.
const max_vector_side = 512

type LaneSums = [u32; lanes]
type VectorSide = Int where 1 <= it <= max_vector_side

// Adds a row's part of each cell to that cell's sums. It reads up to a vector past the last cell.
simd fn add_by_vectors(edit sums: [LaneSums], side: VectorSide, samples: [u8]) {
  require sums.size * side * pixel_bytes + 2 * lanes <= samples.size

  step = vector_pixels * pixel_bytes
  whole_bytes = (side - 1) / vector_pixels * step
  var last_mask = [u32(0); lanes], start: Size = 0
  for k in 0..lanes {
    last_mask[k] = if whole_bytes + 2 * k < side * pixel_bytes { 0xffff } else { 0 }
  }

  for edit cell_sums in sums {
    var sum = cell_sums
    cell = samples[start..start + whole_bytes + 2 * lanes]
    var at: Size = 0
    while at < whole_bytes {
      for k in 0..lanes { sum[k] = sum[k] +% u32(cell.load_le16(at + 2 * k)) }
      at += step
    }

    for k in 0..lanes {
      sum[k] = sum[k] +% (u32(cell.load_le16(whole_bytes + 2 * k)) & last_mask[k])
    }

    cell_sums = sum
    start += side * pixel_bytes
  }
}

// The sums of one row of cells. The first cells are added up by vectors, and the rest plainly.
type CellSums { side: Extent, by_vectors: List<LaneSums>, plain: List<[Int; 3]>, rows: Size = 0 }

fn CellSums.new(width: Extent, side: Extent) -> CellSums {
  room = max(width * pixel_bytes - 2 * lanes, 0)
  vector_cells = if side <= max_vector_side { room / (side * pixel_bytes) } else { 0 }
  CellSums {
    side,
    by_vectors: List.filled(vector_cells, [u32(0); lanes]),
    plain: List.filled(width.ceil_div(side) - vector_cells, [0; 3]),
  }
}

fn CellSums.add_row(edit self, samples: [u8]) {
  if not @by_vectors.is_empty() { add_by_vectors(edit @by_vectors, @side, samples) }
  rest = samples[@by_vectors.size * @side * pixel_bytes..]
  for column, edit totals in @plain {
    for pixel in rest.chunk_up_to(column, @side * pixel_bytes).chunks(pixel_bytes) {
      for channel in 0..3 { totals[channel] += pixel.load_le16(2 * channel) }
    }
  }

  @rows += 1
}

fn totals_of(sums: LaneSums) -> [Int; 3] {
  var totals = [0; 3]
  for pixel in 0..vector_pixels {
    for channel in 0..3 { totals[channel] += sums[3 * pixel + channel] }
  }

  totals
}

fn mean_cell(totals: [Int; 3], count: Int) -> Cell {
  cell_of(per_channel(channel => light_of(u16((totals[channel] + count / 2) / count))))
}

// Appends the row's cells, and starts the next row.
fn CellSums.finish(edit self, width: Extent, edit cells: List<Cell>) {
  for sums in @by_vectors { cells.push(mean_cell(totals_of(sums), @side * @rows)) }
  for at, totals in @plain {
    across = min(@side, width - (@by_vectors.size + at) * @side)
    cells.push(mean_cell(totals, across * @rows))
  }

  @by_vectors.fill([0; lanes])
  @plain.fill([0; 3])
  @rows = 0
}

fn with_side<E>(
  side: Extent,
  width: Extent,
  height: Extent,
  each_row: fn(fn([u8])) fails E,
) -> Preview {
  columns = width.ceil_div(side)
  rows = height.ceil_div(side)
  var cells = List<Cell>(), sums = CellSums.new(width, side)
  cells.reserve(columns * rows)
  each_row(samples => {
    sums.add_row(samples)
    if sums.rows == side { sums.finish(width, edit cells) }
  })

  if sums.rows > 0 { sums.finish(width, edit cells) }
  Preview { columns, rows, cells }
}

// `each_row` has to pass each row of little-endian RGB samples to the function that it's given.
pub fn Preview.of<E>(width: Extent, height: Extent, each_row: fn(fn([u8])) fails E) -> Preview {
  side = max(max(width, height).ceil_div(max_cells_across), min_cell_side)
  with_side(side, width, height, each_row)
}
