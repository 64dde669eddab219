// TIFF's kind of LZW compression, decoded a piece at a time.
//
// Each code that's read defines a new one, which stands for the same bytes and the byte after them.
// Those are already in the window of recent output, so the table only says where they are.
import cpu/simd512
import ./tiff { Problem }

const clear_code = 256
const end_code = 257
const first_free_code = 258
const code_count = 4096

// The window starts with each byte once, so that a byte's code is copied like any other.
const literal_count = 256

// Grainy film fills the table long before it fills a page of the window.
const page_bytes = 1 << 16

// The fast loop takes this many codes in a pass, and copies this many bytes for each.
const group = 8
const short_bytes = 16

// A code stands for the `prefix` bytes at `offset` in their page of the window, and one more.
data Entry { offset: u16, prefix: u16 }

const undefined = Entry { offset: 0xffff, prefix: 0xffff }

// The code that the next one to be read will define. It stops once the last entry has all its
// bytes.
type NextCode = Int where first_free_code <= it <= code_count + 1

type Table { entries: [Entry; code_count + 1], pages: [u8; code_count + 1] }

pub type Decoder {
  table: Box<Table>,
  window: List<u8>,
  end: Size = literal_count,        // where the next output goes in the window
  table_end: Size = literal_count,  // the window holds no code's bytes after this
  next_code: NextCode = first_free_code,
  piece_start: Size = 0,
  piece_end: Size = 0,
  pub readonly left: Size = 0,  // how many bytes of the strip are still to come
  pub readonly output: ProofOnly<List<u8>> = proof_only([]),  // those that have come
}

pub fn Decoder.new() -> Decoder {
  var table = Box.of(Table { entries: [undefined; code_count + 1], pages: [0; code_count + 1] })
  var window = List.filled(page_bytes + short_bytes, u8(0))
  for byte in 0..literal_count {
    table.entries[byte] = Entry { offset: u16(byte), prefix: 0 }
    window[byte] = u8(byte)
  }

  Decoder { table, window }
}

simd fn Decoder.clear(edit self) {
  simd512.enable()
  @table.entries[clear_code..@next_code].fill(undefined)
  if @table_end >= page_bytes { @table.pages.fill(0) }
  @next_code = first_free_code
  @end = literal_count
  @table_end = literal_count
}

// Begins a strip that stands for `size` bytes. Any codes after those are ignored.
pub fn Decoder.start(edit self, size: Size) {
  claim @left == size and @output.size == 0

  @clear()
  @left = size
  @output = proof_only([])
}

// How far the fast loop has come. The newest entry's prefix is held back here until the next code
// is copied, since that code supplies the entry's last byte.
type Progress { code: Int, end: Int, newest_prefix: Int }

// Copies a group's code number `k`, which is in `word`. If that's long, special or not wholly
// defined, it ends the group there and returns false.
inline fn Progress.copy_short<width>(
  edit self,
  edit table: Table,
  edit window: [u8],
  word: u64,
  k: Int,
) -> Bool {
  entry = table.entries[Int((word >> (64 - width * (k % 4 + 1))) & ((1 << width) - 1))]
  if entry.prefix >= short_bytes {
    @code += k
    return false
  }

  size = Int(entry.prefix) + 1
  window.copy16(entry.offset, @end)
  table.entries[@code + k - 1].prefix = u16(@newest_prefix)
  table.entries[@code + k].offset = u16(@end)
  @newest_prefix = size
  @end += size
  true
}

// This is written out since the compiler doesn't unroll a loop that can end early.
inline fn Progress.copy_four<width>(
  edit self,
  edit table: Table,
  edit window: [u8],
  word: u64,
  first: Int,
) -> Bool {
  @copy_short<width>(edit table, edit window, word, first)
    and @copy_short<width>(edit table, edit window, word, first + 1)
    and @copy_short<width>(edit table, edit window, word, first + 2)
    and @copy_short<width>(edit table, edit window, word, first + 3)
}

// The fast loop. It stops at anything unusual, and near the end of the input, of the window's first
// page, and of the codes that have this width.
simd fn copy_groups<width>(
  edit table: Table,
  edit window: [u8],
  packed: [u8],
  bit: Size,
  first_code: NextCode,
  end: Size,
) -> (NextCode, Size) {
  require window.size >= page_bytes + short_bytes

  newest_prefix = replace(edit table.entries[first_code - 1].prefix, undefined.prefix)
  var progress = Progress { code: first_code, end, newest_prefix }

  // A group is a whole number of bytes, so each starts at the same bit of one.
  var at: Size = bit / 8
  skipped = bit % 8
  while progress.code <= (1 << width) - group
      and progress.end < page_bytes - group * short_bytes
      and at <= packed.size - 16 {
    first_four = packed.load_be64(at) <<% skipped
    last_four = packed.load_be64(at + width / 2) <<% (skipped + 4 * (width % 2))
    if not progress.copy_four<width>(edit table, edit window, first_four, 0) { break }
    if not progress.copy_four<width>(edit table, edit window, last_four, 4) { break }
    progress.code += group
    at += width
  }

  table.entries[progress.code - 1].prefix = u16(progress.newest_prefix)
  (progress.code, progress.end)
}

fn Decoder.width(self) -> Int { min(u32(@next_code).bit_width(), 12) }

fn Decoder.copy_short_codes(edit self, packed: [u8], edit bit: Size) {
  width = @width()
  (next_code, end) = match width {
    9 => copy_groups<9>(edit @table, edit @window, packed, bit, @next_code, @end)
    10 => copy_groups<10>(edit @table, edit @window, packed, bit, @next_code, @end)
    11 => copy_groups<11>(edit @table, edit @window, packed, bit, @next_code, @end)
    else => copy_groups<12>(edit @table, edit @window, packed, bit, @next_code, @end)
  }

  bit += (next_code - @next_code) * width
  @next_code = next_code
  @end = end
}

fn Decoder.copy_code(edit self, code: Int) {
  if code == end_code or code >= @next_code { fail Problem.damaged }
  entry = @table.entries[code]
  start = Int(@table.pages[code]) * page_bytes + entry.offset
  size = Int(entry.prefix) + 1
  @window.grow_to(@end + size + short_bytes, 0)
  if size <= short_bytes {
    @window.copy16(start, @end)
  } else {
    @window.copy_items(start, @end, size)
  }

  // The newest code's last byte is the first one that was just written.
  if code == @next_code - 1 { @window[@end + size - 1] = @window[start + size - 1] }
  if @next_code <= code_count {
    @table.entries[@next_code] = Entry { offset: u16(@end % page_bytes), prefix: u16(size) }
    @table.pages[@next_code] = u8(@end / page_bytes)
    @table_end = @end + size
    @next_code += 1
  }

  @end += size
}

fn code_at(packed: [u8], bit: Size, width: Int) -> Int? {
  if bit + width > 8 * packed.size { return none }
  word = packed.be64(bit / 8) else packed[bit / 8..].load_le64_padded().swap_bytes()
  Int((word <<% (bit % 8)) >> (64 - width))
}

// Decodes codes of `packed` from `bit` on, and returns where their bytes are in the window.
fn Decoder.fill_window(edit self, packed: [u8], edit bit: Size) -> (Size, Size) {
  if @next_code > code_count { @end = @table_end }
  start = @end
  loop {
    if @end < page_bytes and @next_code < code_count { @copy_short_codes(packed, edit bit) }
    if @end - start >= min(@left, page_bytes) { return (start, @end) }
    code = code_at(packed, bit, @width()) else return (start, @end)
    bit += @width()
    if code == clear_code {
      end = @end
      @clear()
      return (start, end)
    }

    @copy_code(code)
  }
}

// Whether the strip is unfinished, and `packed` has a whole code left.
pub fn Decoder.can_decode(self, packed: [u8], bit: Size) -> Bool {
  @left > 0 and bit + @width() <= 8 * packed.size
}

// The bytes that the last call of `decode` made.
pub fn Decoder.piece(self) -> [u8] { @window[@piece_start..@piece_end] }

// Makes some of the strip's next bytes the `piece`, and moves `bit` past their codes.
pub fn Decoder.decode(edit self, packed: [u8], edit bit: Size) {
  claim if succeeds {
    @output == old @output + @piece() and @left == old @left - @piece().size
  }

  (start, end) = @fill_window(packed, edit bit)
  piece = @window[start..end].first_items(@left)
  (@piece_start, @piece_end) = (start, start + piece.size)
  @left -= piece.size
  @output = proof_only(@output + piece)
}
