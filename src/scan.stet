// Reads a scan a row at a time, so that a whole frame needn't be in memory.
import io
import ./lzw
import ./predictor
import ./tiff { Layout, Problem, Strip }

// Each read is about this large, so that its rows are still in the cache when they're used.
const band_bytes = 1 << 18

pub type Scan { file: io.File, pub readonly layout: Layout }

pub fn Scan.open(path: Path) -> Scan {
  file = io.open(path)
  layout = Layout.read(file.size(), (at, size) => file.read_exact(at, size))
  Scan { file, layout }
}

simd fn swap_byte_order(edit samples: [u8]) {
  for at in 0..samples.size / 2 { samples.store_le16(2 * at, samples.load_be16(2 * at)) }
}

// Rewrites a stored row so that it starts with its pixels as little-endian RGB.
fn unpack_row(layout: Layout, edit row: [u8]) {
  if layout.is_big_endian { swap_byte_order(edit row) }
  if layout.packing is :lzw_differences { predictor.undo(edit row, layout.samples_per_pixel) }

  if layout.samples_per_pixel == 4 {
    // Each pixel overwrites the fourth sample of the one before it.
    for x in 0..layout.width { row.store_le64(6 * x, row.load_le64(8 * x)) }
  }
}

fn Scan.read(self, at: Int, size: Int, edit band: List<u8>) {
  band.grow_to(size, 0)
  if @file.read_at(at, edit band[..size]) < size { fail Problem.cut_short }
}

fn Scan.each_raw_row<E>(self, use_row: fn(edit [u8]) fails E) {
  row_bytes = @layout.row_bytes()
  band_rows = band_bytes.ceil_div(row_bytes)
  var band = List<u8>()
  for strip in @layout.strips {
    for first in 0..strip.rows by band_rows {
      rows = min(band_rows, strip.rows - first)
      @read(strip.at + first * row_bytes, rows * row_bytes, edit band)
      for y in 0..rows { use_row(edit band.chunk(y, row_bytes)) }
    }
  }
}

// Passes the bytes that the strips stand for to `use_bytes`, in pieces of any size.
fn Scan.decompress<E>(self, use_bytes: fn([u8]) fails E) {
  var decoder = lzw.Decoder.new(), band = List<u8>()
  for strip in @layout.strips {
    decoder.start(strip.rows * @layout.row_bytes())
    var done = 0, bit: Size = 0
    while decoder.left > 0 {
      size = min(strip.size - done, band_bytes)
      @read(strip.at + done, size, edit band)
      decoder.decode(band[..size], edit bit, use_bytes)
      if decoder.left > 0 and done + size == strip.size { fail Problem.damaged }

      // A code that this band cut off is read again with the next.
      done += bit / 8
      bit %= 8
    }
  }
}

fn Scan.each_compressed_row<E>(self, use_row: fn(edit [u8]) fails E) {
  row_bytes = @layout.row_bytes()
  var row = List<u8>()
  @decompress(bytes => {
    var used = 0
    while used < bytes.size {
      size = min(row_bytes - row.size, bytes.size - used)
      row.extend(bytes[used..used + size])
      used += size
      if row.size == row_bytes {
        use_row(edit row)
        row.clear()
      }
    }
  })
}

fn Scan.each_stored_row<E>(self, use_row: fn(edit [u8]) fails E) {
  if @layout.packing is :raw { @each_raw_row(use_row) } else { @each_compressed_row(use_row) }
}

// Passes each row to `use_row`, from the top, as little-endian 16-bit RGB samples.
pub fn Scan.each_row<E>(self, use_row: fn([u8]) fails E) {
  @each_stored_row((edit row) => {
    unpack_row(@layout, edit row)
    use_row(row[..6 * @layout.width])
  })
}
