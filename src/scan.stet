// Reads a scan a row at a time, so that a whole frame needn't be in memory.
import io
import ./failure { Failure }
import ./lzw
import ./predictor
import ./scan_rules {
  has_pixels_of, is_row_of, is_row_of_file, is_row_of_strip, is_row_of_whole, part_of, rows_before,
  sample_in, strip_bytes,
}
import ./tiff { Dimensions, Layout, Problem, Strip }

// Each read is about this large, so that its rows are still in the cache when they're used.
const band_bytes = 1 << 18

// `stat` is from before anything was read.
pub type Scan { file: io.File, pub readonly stat: io.Stat, pub readonly layout: Layout }
  claim @layout.strips.sum(strip => strip.rows) == @layout.height

pub fn Scan.open(path: Path) -> Scan {
  file = io.open(path)
  stat = file.stat()
  layout = Layout.read(file.size(), (at, size) => file.read_exact(at, size))
  Scan { file, stat, layout }
}

// Opens one of a roll's scans for `use_scan`, and names the file if it turns out to be unreadable.
pub fn with_scan<T: Owned>(
  folder: Path,
  file_name: Str,
  use_scan: fn(Scan) -> T fails io.Error | Problem,
) -> T {
  use_scan(Scan.open("{folder}/{file_name}")) catch Problem(problem) {
    fail Failure { message: "{file_name}: {problem.message}" }
  }
}

// Fails unless this is the file that had that `stat`, and it hasn't been written to since.
pub fn Scan.check_unchanged(self, since: io.Stat) {
  if @file.stat() != since { fail @file.error(:changed) }
}

pub fn Scan.dimensions(self) -> Dimensions {
  Dimensions { width: @layout.width, height: @layout.height }
}

// Fails unless the scan still has the size that it was measured at.
pub fn Scan.check_dimensions(self, measured: Dimensions) {
  if @dimensions() != measured { fail @file.error(:changed) }
}

simd fn swap_byte_order(edit samples: [u8]) {
  claim every at in 0..samples.size / 2 {
    samples.load_le16(2 * at) == (old samples).load_be16(2 * at)
  }

  for at in 0..samples.size / 2 { samples.store_le16(2 * at, samples.load_be16(2 * at)) }
}

// Moves the pixels together. Each overwrites the fourth sample of the one before it.
fn drop_infrared(edit row: [u8], width: tiff.Extent) {
  proved require row.size == 8 * width

  claim every x in 0..width {
    every byte in 0..6 { row[6 * x + byte] == (old row)[8 * x + byte] }
  }

  for x in 0..width { row.store_le64(6 * x, row.load_le64(8 * x)) }
}

// Rewrites a stored row so that it starts with its pixels as little-endian RGB.
fn unpack_row(layout: Layout, edit row: [u8]) {
  proved require row.size == layout.row_bytes()

  claim has_pixels_of(layout, old row, row[..6 * layout.width])

  if layout.is_big_endian { swap_byte_order(edit row) }
  if layout.packing is :lzw_differences {
    prove every at in 0..row.size / 2 {
      predictor.restored(row, layout.samples_per_pixel, at) == sample_in(layout, old row, at)
    }

    predictor.undo(edit row, layout.samples_per_pixel)
  }

  prove every at in 0..row.size / 2 { row.load_le16(2 * at) == sample_in(layout, old row, at) }
  if layout.samples_per_pixel == 4 { drop_infrared(edit row, layout.width) }
}

fn Scan.read(self, at: Int, size: Int, edit band: List<u8>) {
  claim every file: List<u8> {
    if succeeds and io.holds(@file.name, file) and size > 0 {
      size <= band.size and appears_at(file, band[..size], at)
    }
  }

  band.grow_to(size, 0)
  if @file.read_at(at, edit band[..size]) < size { fail Problem.cut_short }
}

// Every row goes out through here, so that claims can describe them.
inline fn give_row<E>(row: [u8], use_row: fn([u8]) fails E) { use_row(row) }

fn give_stored_row<E>(layout: Layout, edit row: [u8], use_row: fn([u8]) fails E) {
  proved require row.size == layout.row_bytes()

  claim give_row.calls.size == 1
  claim before give_row(given, _) { has_pixels_of(layout, old row, given) }

  unpack_row(layout, edit row)
  give_row(row[..6 * layout.width], use_row)
}

fn Scan.each_raw_row<E>(self, strip: Strip, edit band: List<u8>, use_row: fn([u8]) fails E) {
  proved require @layout.packing is :raw

  claim if succeeds { give_row.calls.size == strip.rows }
  claim before give_row(row, _) { row.size == 6 * @layout.width }
  claim before give_row(row, _) {
    every file: List<u8> {
      if io.holds(@file.name, file) {
        is_row_of_strip(@layout, file, strip, give_row.calls.size, row)
      }
    }
  }

  row_bytes = @layout.row_bytes()
  band_rows = band_bytes.ceil_div(row_bytes)
  for first in 0..strip.rows by band_rows {
    invariant give_row.calls.size == first

    rows = min(band_rows, strip.rows - first)
    @read(strip.at + first * row_bytes, rows * row_bytes, edit band)
    for y in 0..rows {
      invariant give_row.calls.size == first + y
      invariant rows * row_bytes <= band.size and every file: List<u8> {
        if io.holds(@file.name, file) {
          appears_at(
            strip_bytes(@layout, strip, file),
            band[y * row_bytes..rows * row_bytes],
            (first + y) * row_bytes,
          )
        }
      }

      give_stored_row(@layout, edit band.chunk(y, row_bytes), use_row)
    }
  }
}

// Adds `bytes` to the unfinished `row`, and gives out each row that they finish.
fn gather_rows<E>(layout: Layout, bytes: [u8], edit row: List<u8>, use_row: fn([u8]) fails E) {
  proved require row.size < layout.row_bytes()

  claim if succeeds {
    row.size < layout.row_bytes()
      and give_row.calls.size * layout.row_bytes() + row.size == old row.size + bytes.size
      and row == (old row + bytes)[old row.size + bytes.size - row.size..]
  }

  claim before give_row(given, _) {
    (give_row.calls.size + 1) * layout.row_bytes() <= old row.size + bytes.size
      and is_row_of(layout, old row + bytes, give_row.calls.size, given)
  }

  row_bytes = layout.row_bytes()
  var used = 0
  while used < bytes.size {
    invariant 0 <= used <= bytes.size and row.size < row_bytes
    invariant give_row.calls.size * row_bytes + row.size == old row.size + used
    invariant appears_at(old row + bytes, row, old row.size + used - row.size)

    size = min(row_bytes - row.size, bytes.size - used)
    row.extend(bytes[used..used + size])
    used += size
    if row.size == row_bytes {
      prove row
        == (old row + bytes)[
          give_row.calls.size * row_bytes..give_row.calls.size * row_bytes + row_bytes
        ]
      give_stored_row(layout, edit row, use_row)
      row.clear()
    }
  }
}

// These are kept from one strip to the next.
type Workspace { decoder: lzw.Decoder, band: List<u8> = [], row: List<u8> = [] }

fn Scan.each_compressed_row<E>(
  self,
  strip: Strip,
  edit work: Workspace,
  use_row: fn([u8]) fails E,
) {
  proved require @layout.packing is not :raw

  // A strip that decodes without failing gives exactly its size.
  claim if succeeds { work.decoder.output.size == strip.rows * @layout.row_bytes() }
  claim if succeeds { give_row.calls.size == strip.rows }
  claim before give_row(row, _) { row.size == 6 * @layout.width }
  claim before give_row(row, _) {
    every file: List<u8> {
      if io.holds(@file.name, file) {
        is_row_of_strip(@layout, file, strip, give_row.calls.size, row)
      }
    }
  }

  edit decoder = work.decoder
  edit band = work.band
  edit row = work.row
  spec row_bytes = @layout.row_bytes()
  decoder.start(strip.rows * @layout.row_bytes())
  row.clear()
  var done = 0, bit: Size = 0
  while decoder.left > 0 {
    invariant decoder.output.size + decoder.left == strip.rows * row_bytes and row.size < row_bytes
    invariant give_row.calls.size * row_bytes + row.size == decoder.output.size
    invariant 0 <= done
    invariant row == decoder.output[decoder.output.size - row.size..]
    invariant every file: List<u8> {
      if io.holds(@file.name, file) {
        decoder.is_at(part_of(file, strip.at, strip.size), 8 * done + bit)
      }
    }

    size = min(strip.size - done, band_bytes)
    @read(strip.at + done, size, edit band)
    while decoder.can_decode(band[..size], bit) {
      invariant decoder.output.size + decoder.left == strip.rows * row_bytes
        and row.size < row_bytes
      invariant give_row.calls.size * row_bytes + row.size == decoder.output.size
      invariant row == decoder.output[decoder.output.size - row.size..]
      invariant every file: List<u8> {
        if io.holds(@file.name, file) {
          decoder.is_at(part_of(file, strip.at, strip.size), 8 * done + bit)
        }
      }

      invariant every file: List<u8> {
        if io.holds(@file.name, file) and size > 0 {
          appears_at(part_of(file, strip.at, strip.size), band[..size], done)
        }
      }

      decoder.decode(band[..size], edit bit)
      prove every file: List<u8> {
        if io.holds(@file.name, file) {
          appears_at(
            strip_bytes(@layout, strip, file),
            row + decoder.piece(),
            give_row.calls.size * row_bytes,
          )
        }
      }

      prove every file: List<u8> {
        every y: Size {
          every given: List<u8> {
            if io.holds(@file.name, file) and is_row_of(@layout, row + decoder.piece(), y, given) {
              is_row_of(@layout, strip_bytes(@layout, strip, file), give_row.calls.size + y, given)
            }
          }
        }
      } by {
        is_row_of_whole(
          @layout,
          strip_bytes(@layout, strip, file),
          give_row.calls.size,
          row + decoder.piece(),
          y,
          given,
        )
      }

      gather_rows(@layout, decoder.piece(), edit row, use_row)
    }

    if decoder.left > 0 and done + size == strip.size { fail Problem.damaged }

    // A code that this band cut off is read again with the next.
    done += bit / 8
    bit %= 8
  }

  if not @layout.may_be_padded(strip) {
    size = min(strip.size - done, lzw.lookahead_bytes)
    @read(strip.at + done, size, edit band)
    if decoder.has_more(band[..size], bit) { fail Problem.damaged }
  }
}

// Passes each row to `use_row`, from the top, as little-endian 16-bit RGB samples.
pub fn Scan.each_row<E>(self, use_row: fn([u8]) fails E) {
  // A scan that's read without failing gives exactly its height in rows, each of its width.
  claim if succeeds { give_row.calls.size == @layout.height }
  claim before give_row(row, _) { row.size == 6 * @layout.width }

  // They have the file's pixels, unless something changes it meanwhile.
  claim never uses files except [files.read, use_row]
  claim before give_row(row, _) {
    every file: List<u8> {
      if io.holds(@file.name, file) { is_row_of_file(@layout, file, give_row.calls.size, row) }
    }
  }

  var work = Workspace { decoder: lzw.Decoder.new() }
  for at, strip in @layout.strips {
    invariant give_row.calls.size == rows_before(@layout, at)

    prove every file: List<u8> {
      every y: Size {
        every row: List<u8> {
          if is_row_of_strip(@layout, file, strip, y, row) {
            is_row_of_file(@layout, file, rows_before(@layout, at) + y, row)
          }
        }
      }
    }

    if @layout.packing is :raw {
      @each_raw_row(strip, edit work.band, use_row)
    } else {
      @each_compressed_row(strip, edit work, use_row)
    }
  }
}
