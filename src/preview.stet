// A small copy of a scan, on which everything is measured. Each cell is the mean of a square of
// pixels, which evens out grain and dust.
import ./color { Color, light_of, per_channel }
import ./tiff { Extent }

const max_cells_across = 360
const min_cell_side = 4

pub data Preview { columns: Extent, rows: Extent, cells: List<Color> }
  where cells.size == columns * rows

pub fn Preview.cell(self, column: Int, row: Int) -> Color { @cells[row * @columns + column] }

// A cell has fewer than 2^31 rows, so a sum can't wrap.
simd fn add_row(edit sums: [u64], samples: [u8]) {
  require samples.size == 2 * sums.size

  for at in 0..sums.size { sums[at] = sums[at] +% u64(samples.load_le16(2 * at)) }
}

// `sums` has the RGB totals of each of a cell's columns.
fn mean_color(sums: [u64], rows: Int) -> Color {
  var totals = [0; 3]
  for pixel in sums.chunks(3) {
    for channel in 0..3 { totals[channel] += Int(pixel[channel]) }
  }

  count = rows * sums.size / 3
  per_channel(channel => light_of(u16((totals[channel] + count / 2) / count)))
}

// `each_row` has to pass each row of little-endian RGB samples to the function that it's given.
pub fn Preview.of<E>(width: Extent, height: Extent, each_row: fn(fn([u8])) fails E) -> Preview {
  side = max(max(width, height).ceil_div(max_cells_across), min_cell_side)
  var cells = List<Color>(), sums = List.filled(3 * width, u64(0)), summed = 0, seen = 0
  each_row(samples => {
    add_row(edit sums, samples)
    summed += 1
    seen += 1
    if summed == side or seen == height {
      for cell in sums.chunks(3 * side) { cells.push(mean_color(cell, summed)) }
      sums.fill(0)
      summed = 0
    }
  })

  Preview { columns: width.ceil_div(side), rows: height.ceil_div(side), cells }
}
