// Reads a scan a row at a time, so that a whole frame needn't be in memory.
import io
import ./lzw
import ./tiff { Layout, Problem, Strip }

// Each read is about this large, so that its rows are still in the cache when they're used.
const band_bytes = 1 << 18

pub type Scan { file: io.File, pub readonly layout: Layout }

pub fn Scan.open(path: Path) -> Scan {
  file = io.open(path)
  layout = Layout.read(file.size(), (at, size) => file.read_exact(at, size))
  Scan { file, layout }
}

simd fn swap_byte_order(edit samples: [u8]) {
  for at in 0..samples.size / 2 { samples.store_le16(2 * at, samples.load_be16(2 * at)) }
}

fn add_up_differences(edit row: [u8], pixel_bytes: Int) {
  for at in pixel_bytes..row.size by 2 {
    row.store_le16(at, row.load_le16(at) +% row.load_le16(at - pixel_bytes))
  }
}

// Rewrites a stored row so that it starts with its pixels as little-endian RGB.
fn unpack_row(layout: Layout, edit row: [u8]) {
  if layout.is_big_endian { swap_byte_order(edit row) }
  if layout.packing is :lzw_differences {
    add_up_differences(edit row, 2 * layout.samples_per_pixel)
  }

  if layout.samples_per_pixel == 4 {
    // Each pixel overwrites the fourth sample of the one before it.
    for x in 0..layout.width { row.store_le64(6 * x, row.load_le64(8 * x)) }
  }
}

// Fills `band` with some whole rows of a strip, starting from its row `first`. A compressed strip
// is always one band.
fn Scan.read_band(self, strip: Strip, first: Int, edit band: List<u8>) {
  row_bytes = @layout.row_bytes()
  if @layout.packing is not :raw {
    packed = @file.read_exact(strip.at, strip.size) else fail Problem.cut_short
    return lzw.decode(packed, strip.rows * row_bytes, edit band)
  }

  size = min(band_bytes.ceil_div(row_bytes), strip.rows - first) * row_bytes
  band.grow_to(size, 0)
  band.truncate(size)
  if @file.read_at(strip.at + first * row_bytes, edit band) < size { fail Problem.cut_short }
}

// Passes each row to `use_row`, from the top, as little-endian 16-bit RGB samples.
pub fn Scan.each_row<E>(self, use_row: fn([u8]) fails E) {
  row_bytes = @layout.row_bytes()
  var band = List<u8>()
  for strip in @layout.strips {
    var done = 0
    while done < strip.rows {
      @read_band(strip, done, edit band)
      rows = band.size / row_bytes
      for y in 0..rows {
        edit row = band.chunk(y, row_bytes)
        unpack_row(@layout, edit row)
        use_row(row[..6 * @layout.width])
      }

      done += rows
    }
  }
}
