// Reads a scan a row at a time, so that a whole frame needn't be in memory.
import io
import ./lzw
import ./predictor
import ./tiff { Layout, Problem, Strip }

// Each read is about this large, so that its rows are still in the cache when they're used.
const band_bytes = 1 << 18

pub type Scan { file: io.File, pub readonly layout: Layout }
  claim @layout.strips.sum(strip => strip.rows) == @layout.height

pub fn Scan.open(path: Path) -> Scan {
  file = io.open(path)
  layout = Layout.read(file.size(), (at, size) => file.read_exact(at, size))
  Scan { file, layout }
}

simd fn swap_byte_order(edit samples: [u8]) {
  for at in 0..samples.size / 2 { samples.store_le16(2 * at, samples.load_be16(2 * at)) }
}

// Rewrites a stored row so that it starts with its pixels as little-endian RGB.
fn unpack_row(layout: Layout, edit row: [u8]) {
  if layout.is_big_endian { swap_byte_order(edit row) }
  if layout.packing is :lzw_differences { predictor.undo(edit row, layout.samples_per_pixel) }

  if layout.samples_per_pixel == 4 {
    // Each pixel overwrites the fourth sample of the one before it.
    for x in 0..layout.width { row.store_le64(6 * x, row.load_le64(8 * x)) }
  }
}

fn Scan.read(self, at: Int, size: Int, edit band: List<u8>) {
  band.grow_to(size, 0)
  if @file.read_at(at, edit band[..size]) < size { fail Problem.cut_short }
}

// Every row goes out through here, so that claims can describe them.
inline fn give_row<E>(row: [u8], use_row: fn([u8]) fails E) { use_row(row) }

fn give_stored_row<E>(layout: Layout, edit row: [u8], use_row: fn([u8]) fails E) {
  claim give_row.calls.size == 1

  unpack_row(layout, edit row)
  give_row(row[..6 * layout.width], use_row)
}

fn Scan.each_raw_row<E>(self, strip: Strip, edit band: List<u8>, use_row: fn([u8]) fails E) {
  claim if succeeds { give_row.calls.size == strip.rows }

  row_bytes = @layout.row_bytes()
  band_rows = band_bytes.ceil_div(row_bytes)
  for first in 0..strip.rows by band_rows {
    invariant give_row.calls.size == first

    rows = min(band_rows, strip.rows - first)
    @read(strip.at + first * row_bytes, rows * row_bytes, edit band)
    for y in 0..rows {
      invariant give_row.calls.size == first + y

      give_stored_row(@layout, edit band.chunk(y, row_bytes), use_row)
    }
  }
}

// Adds `bytes` to the unfinished `row`, and gives out each row that they finish.
fn gather_rows<E>(layout: Layout, bytes: [u8], edit row: List<u8>, use_row: fn([u8]) fails E) {
  proved require row.size < layout.row_bytes()

  claim if succeeds {
    row.size < layout.row_bytes()
      and give_row.calls.size * layout.row_bytes() + row.size == old row.size + bytes.size
  }

  row_bytes = layout.row_bytes()
  var used = 0
  while used < bytes.size {
    invariant 0 <= used <= bytes.size and row.size < row_bytes
    invariant give_row.calls.size * row_bytes + row.size == old row.size + used

    size = min(row_bytes - row.size, bytes.size - used)
    row.extend(bytes[used..used + size])
    used += size
    if row.size == row_bytes {
      give_stored_row(layout, edit row, use_row)
      row.clear()
    }
  }
}

// These are kept from one strip to the next.
type Workspace { decoder: lzw.Decoder, band: List<u8> = [], row: List<u8> = [] }

fn Scan.each_compressed_row<E>(
  self,
  strip: Strip,
  edit work: Workspace,
  use_row: fn([u8]) fails E,
) {
  // A strip that decodes without failing gives exactly its size.
  claim if succeeds { work.decoder.output.size == strip.rows * @layout.row_bytes() }
  claim if succeeds { give_row.calls.size == strip.rows }

  edit decoder = work.decoder
  edit band = work.band
  edit row = work.row
  spec row_bytes = @layout.row_bytes()
  decoder.start(strip.rows * @layout.row_bytes())
  row.clear()
  var done = 0, bit: Size = 0
  while decoder.left > 0 {
    invariant decoder.output.size + decoder.left == strip.rows * row_bytes and row.size < row_bytes
    invariant give_row.calls.size * row_bytes + row.size == decoder.output.size

    size = min(strip.size - done, band_bytes)
    @read(strip.at + done, size, edit band)
    while decoder.can_decode(band[..size], bit) {
      invariant decoder.output.size + decoder.left == strip.rows * row_bytes
        and row.size < row_bytes
      invariant give_row.calls.size * row_bytes + row.size == decoder.output.size

      decoder.decode(band[..size], edit bit)
      gather_rows(@layout, decoder.piece(), edit row, use_row)
    }

    if decoder.left > 0 and done + size == strip.size { fail Problem.damaged }

    // A code that this band cut off is read again with the next.
    done += bit / 8
    bit %= 8
  }
}

// Passes each row to `use_row`, from the top, as little-endian 16-bit RGB samples.
pub fn Scan.each_row<E>(self, use_row: fn([u8]) fails E) {
  // A scan that's read without failing gives exactly its height in rows, each of its width.
  claim if succeeds { give_row.calls.size == @layout.height }
  claim before give_row(row, _) { row.size == 6 * @layout.width }

  var work = Workspace { decoder: lzw.Decoder.new() }
  for at, strip in @layout.strips {
    invariant give_row.calls.size == @layout.strips[..at].sum(done => done.rows)

    if @layout.packing is :raw {
      @each_raw_row(strip, edit work.band, use_row)
    } else {
      @each_compressed_row(strip, edit work, use_row)
    }
  }
}
