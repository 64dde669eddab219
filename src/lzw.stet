// TIFF's kind of LZW compression, decoded a piece at a time.
//
// Each code that's read defines a new one, which stands for the same bytes and the byte after them.
// Those are already in the window of recent output, so the table only says where they are.
part lzw_proofs

import cpu/simd512
import ./lzw_rules { Strings, code_in, decoded, no_strings }
import ./tiff { Problem }

const clear_code = 256
const end_code = 257
const first_free_code = 258
const code_count = 4096

// The window starts with each byte once, so that a byte's code is copied like any other.
const literal_count = 256

// Grainy film fills the table long before it fills a page of the window.
const page_bytes = 1 << 16

// The fast loop takes this many codes in a pass, and copies this many bytes for each.
const group = 8
const short_bytes = 16

// A code stands for the `prefix` bytes at `offset` in their page of the window, and one more.
data Entry { offset: u16, prefix: u16 }

const undefined = Entry { offset: 0xffff, prefix: 0xffff }

// The code that the next one to be read will define. It stops once the last entry has all its
// bytes.
type NextCode = Int where first_free_code <= it <= code_count + 1

type Table { entries: [Entry; code_count + 1], pages: [u8; code_count + 1] }

pub type Decoder {
  table: Box<Table>,
  window: List<u8>,
  end: Size = literal_count,        // where the next output goes in the window
  table_end: Size = literal_count,  // the window holds no code's bytes after this
  next_code: NextCode = first_free_code,
  piece_start: Size = 0,
  piece_end: Size = 0,
  has_overrun: Bool = false,  // the codes that were read stand for more than the strip's size
  pub readonly left: Size = 0,  // how many bytes of the strip are still to come
  pub readonly output: ProofOnly<List<u8>> = proof_only([]),  // those that have come
  run: ProofOnly<Run> = proof_only(fresh_run()),
}
  claim @next_code == @run.next_code() and @table.has_prefixes(@run.strings, none)
  claim @window.size >= page_bytes + short_bytes and @run.is_in(@window, @end)
  claim @table.locates(
    @run.strings,
    @run.made,
    if @next_code > code_count { @table_end } else { @end },
  )
  claim @table_end <= @end and (@table_end >= page_bytes or @table.pages == [0; code_count + 1])

pub spec fn Decoder.strings(self) -> Strings { @run.strings }

// The decoder has given the start of what this strip stands for, and the rest is from `bit` on.
pub spec fn Decoder.is_at(self, strip: [u8], bit: Int) -> Bool {
  whole = decoded(strip, 0, no_strings())
  @output.is_prefix_of(whole) and (@left == 0 or whole == @output + decoded(strip, bit, @strings()))
}

pub fn Decoder.new() -> Decoder {
  var table = Box.of(Table { entries: [undefined; code_count + 1], pages: [0; code_count + 1] })
  var window = List.filled(page_bytes + short_bytes, u8(0))
  for byte in 0..literal_count {
    invariant every at in 0..byte { window[at] == at }

    table.entries[byte] = Entry { offset: u16(byte), prefix: 0 }
    window[byte] = u8(byte)
  }

  Decoder { table, window }
}

simd fn Decoder.clear(edit self) {
  claim @run == fresh_run() and @window == old @window

  simd512.enable()
  @table.entries[clear_code..@next_code].fill(undefined)
  if @table_end >= page_bytes { @table.pages.fill(0) }
  @next_code = first_free_code
  @end = literal_count
  @table_end = literal_count
  @run = proof_only(fresh_run())
}

// Begins a strip that stands for `size` bytes. `has_more` tells if there are others.
pub fn Decoder.start(edit self, size: Size) {
  claim @left == size and @output.size == 0 and @strings() == no_strings()

  @clear()
  @left = size
  @has_overrun = false
  @output = proof_only([])
}

// How far the fast loop has come. The newest entry's prefix is held back here until the next code
// is copied, since that code supplies the entry's last byte.
type Progress { code: Int, end: Int, newest_prefix: Int, run: ProofOnly<Run> }

inline fn code_in_word<width>(word: u64, place: Int) -> Int {
  Int((word >> (64 - width * (place + 1))) & ((1 << width) - 1))
}

// Copies a group's code number `k`, which is in `word`. If that's long, special or not wholly
// defined, it ends the group there and returns false.
inline fn Progress.copy_short<width>(
  edit self,
  edit table: Table,
  edit window: [u8],
  word: u64,
  k: Int,
) -> Bool {
  proved require 0 <= k < group and @is_ready(table, window, k) and @has_room(width, k)
  proved require @run.has_code() and code_in_word<width>(word, k % 4) == @run.code()

  claim table.pages == old table.pages and @end < page_bytes
  claim if result {
    (old @run).leads_to(@run)
      and @run.packed == old @run.packed
      and @run.bit == old @run.bit + width
      and @code == old @code
      and @is_ready(table, window, k + 1)
      and @has_room(width, k + 1)
  } else {
    @run == old @run and @is_ready(table, window, 0)
  }

  code = code_in_word<width>(word, k % 4)
  entry = table.entries[code]
  if entry.prefix >= short_bytes {
    @code += k
    return false
  }

  spec before = table
  prove entry.prefix == prefix_of(@run.strings, code) and code != @code + k - 1
  prove @run.strings.defines(code)
  proof finds_code(table, @run.strings, @run.made, @end, code)
  proof leads_to_next(@run)
  size = Int(entry.prefix) + 1
  prove table.start_of(code) == entry.offset and size == @run.strings.bytes_of(code).size
  prove window[entry.offset..entry.offset + size] == @run.strings.bytes_of(code)
  window.copy16(entry.offset, @end)
  prove window[..@end + size] == @run.next().made
  table.entries[@code + k - 1].prefix = u16(@newest_prefix)
  table.entries[@code + k].offset = u16(@end)
  proof locates_new_code(before, table, @run.strings, @run.made, code)
  @newest_prefix = size
  @end += size
  @run = proof_only(@run.next())
  true
}

// This is written out since the compiler doesn't unroll a loop that can end early.
inline fn Progress.copy_four<width>(
  edit self,
  edit table: Table,
  edit window: [u8],
  word: u64,
  first: Int,
) -> Bool {
  proved require first is 0 | 4 and @is_ready(table, window, first) and @has_room(width, first)
  proved require starts_with_codes<width>(word, @run.packed, @run.bit)

  claim table.pages == old table.pages and @end < page_bytes
  claim (old @run).leads_to(@run) and @run.packed == old @run.packed
  claim @run.bit == old @run.bit + (@run.next_code() - (old @run).next_code()) * width
  claim if result {
    @code == old @code and @is_ready(table, window, first + 4) and @has_room(width, first + 4)
  } else {
    @is_ready(table, window, 0)
  }

  proof leads_to_itself(@run)
  @copy_short<width>(edit table, edit window, word, first)
    and @copy_short<width>(edit table, edit window, word, first + 1)
    and @copy_short<width>(edit table, edit window, word, first + 2)
    and @copy_short<width>(edit table, edit window, word, first + 3)
}

// The fast loop. It stops at anything unusual, and near the end of the input, of the window's first
// page, and of the codes that have this width.
simd fn copy_groups<width>(
  edit table: Table,
  edit window: [u8],
  packed: [u8],
  bit: Size,
  first_code: NextCode,
  end: Size,
  edit run: ProofOnly<Run>,
) -> (NextCode, Size) {
  require window.size >= page_bytes + short_bytes
  proved require run.packed == packed and run.bit == bit and run.strings.width() == width
  proved require first_code == run.next_code() and first_code < code_count and end < page_bytes
  proved require run.is_in(window, end) and table.locates(run.strings, run.made, end)
  proved require table.has_prefixes(run.strings, none)

  claim (old run).leads_to(run) and run.bit == bit + (result.0 - first_code) * width
  claim result.0 == run.next_code() and result.0 <= code_count
  claim run.is_in(window, result.1) and table.locates(run.strings, run.made, result.1)
  claim table.has_prefixes(run.strings, none) and table.pages == old table.pages

  proof leads_to_itself(run)
  newest_prefix = replace(edit table.entries[first_code - 1].prefix, undefined.prefix)
  proof locates_alike(old table, table, run.strings, run.made, end)
  var progress = Progress { code: first_code, end, newest_prefix, run }

  // A group is a whole number of bytes, so each starts at the same bit of one.
  var at: Size = bit / 8
  skipped = bit % 8
  while progress.code <= (1 << width) - group
      and progress.end < page_bytes - group * short_bytes
      and at <= packed.size - 16 {
    invariant progress.is_ready(table, window, 0) and table.pages == old table.pages
    invariant first_code <= progress.code <= code_count
    invariant run.leads_to(progress.run) and progress.run.packed == packed
    invariant progress.run.bit == 8 * at + skipped
    invariant progress.run.bit == bit + (progress.code - first_code) * width

    first_four = packed.load_be64(at) <<% skipped
    last_four = packed.load_be64(at + width / 2) <<% (skipped + 4 * (width % 2))
    proof word_has_codes<width>(packed, at, skipped)
    proof word_has_codes<width>(packed, at + width / 2, skipped + 4 * (width % 2))
    if not progress.copy_four<width>(edit table, edit window, first_four, 0) { break }
    if not progress.copy_four<width>(edit table, edit window, last_four, 4) { break }
    progress.code += group
    at += width
  }

  spec before = table
  table.entries[progress.code - 1].prefix = u16(progress.newest_prefix)
  proof locates_alike(before, table, progress.run.strings, progress.run.made, progress.end)
  run = progress.run
  (progress.code, progress.end)
}

fn Decoder.width(self) -> Int {
  claim result == @strings().width()

  min(u32(@next_code).bit_width(), 12)
}

fn Decoder.copy_short_codes(edit self, packed: [u8], edit bit: Size) {
  proved require @run.packed == packed and @run.bit == bit
  proved require @end < page_bytes and @next_code < code_count

  claim (old @run).leads_to(@run) and @run.bit == bit

  width = @width()
  (next_code, end) = match width {
    9 => copy_groups<9>(edit @table, edit @window, packed, bit, @next_code, @end, edit @run)
    10 => copy_groups<10>(edit @table, edit @window, packed, bit, @next_code, @end, edit @run)
    11 => copy_groups<11>(edit @table, edit @window, packed, bit, @next_code, @end, edit @run)
    else => copy_groups<12>(edit @table, edit @window, packed, bit, @next_code, @end, edit @run)
  }

  bit += (next_code - @next_code) * width
  @next_code = next_code
  @end = end
}

fn Decoder.copy_code(edit self, code: Int) {
  proved require code == @run.code() and code != clear_code

  claim succeeds == (old @run).strings.defines(code)
  claim if succeeds { @run == (old @run).next() }

  if code == end_code or code >= @next_code { fail Problem.damaged }
  spec top = if @next_code > code_count { @table_end } else { @end }
  proof finds_code(@table, @run.strings, @run.made, top, code)
  entry = @table.entries[code]
  start = Int(@table.pages[code]) * page_bytes + entry.offset
  size = Int(entry.prefix) + 1
  @window.grow_to(@end + size + short_bytes, 0)
  if size <= short_bytes {
    @window.copy16(start, @end)
  } else {
    @window.copy_items(start, @end, size)
  }

  // The newest code's last byte is the first one that was just written.
  if code == @next_code - 1 { @window[@end + size - 1] = @window[start + size - 1] }
  if @next_code <= code_count {
    @table.entries[@next_code] = Entry { offset: u16(@end % page_bytes), prefix: u16(size) }
    @table.pages[@next_code] = u8(@end / page_bytes)
    @table_end = @end + size
    @next_code += 1
  } else {
    proof locates_in_other(@table, @run.strings, @run.made, @run.next().made, top)
  }

  @end += size
  @run = proof_only(@run.next())
}

fn code_at(packed: [u8], bit: Size, width: Int) -> Int? {
  proved require 9 <= width <= 12

  claim if result is some(code) {
    bit + width <= 8 * packed.size and code == code_in(packed, bit, width)
  } else {
    bit + width > 8 * packed.size
  }

  if bit + width > 8 * packed.size { return none }
  word = packed.be64(bit / 8) else packed[bit / 8..].load_le64_padded().swap_bytes()
  proof word_has_code(word, packed, bit, width)
  Int((word <<% (bit % 8)) >> (64 - width))
}

// Decodes codes of `packed` from `bit` on, and returns where their bytes are in the window.
fn Decoder.fill_window(edit self, packed: [u8], edit bit: Size) -> (Size, Size) {
  claim if succeeds { result.0 <= result.1 <= @window.size }
  claim every strip: List<u8> {
    every at: Size {
      if appears_at(strip, packed, at) {
        to_come = decoded(strip, 8 * at + old bit, (old self).strings())
        if succeeds {
          to_come == @window[result.0..result.1] + decoded(strip, 8 * at + bit, @strings())
        } else {
          to_come.size < old @left
        }
      }
    }
  }

  if @next_code > code_count { @end = @table_end }

  start = @end
  @run = proof_only(Run { packed, bit, strings: @run.strings, made: @window[..start] })
  spec first = @run
  loop {
    if @end < page_bytes and @next_code < code_count { @copy_short_codes(packed, edit bit) }
    spec run = @run
    proof has_made(first, run)
    prove @window[start..@end] == run.made[start..]
    if @end - start >= min(@left, page_bytes) { return (start, @end) }
    code = code_at(packed, bit, @width()) else return (start, @end)
    bit += @width()
    proof has_special_code(run)
    if code == clear_code {
      end = @end
      @clear()
      return (start, end)
    }

    @copy_code(code)
    proof leads_to_next(run)
  }
}

// Whether the strip is unfinished, and `packed` has a whole code left.
pub fn Decoder.can_decode(self, packed: [u8], bit: Size) -> Bool {
  @left > 0 and bit + @width() <= 8 * packed.size
}

// The bytes that the last call of `decode` made.
pub fn Decoder.piece(self) -> [u8] { @window[@piece_start..@piece_end] }

// Makes some of the strip's next bytes the `piece`, and moves `bit` past their codes.
pub fn Decoder.decode(edit self, packed: [u8], edit bit: Size) {
  claim never panics
  claim if succeeds {
    @output == old @output + @piece() and @left == old @left - @piece().size
  }

  claim every strip: List<u8> {
    every at: Size {
      if appears_at(strip, packed, at) {
        to_come = decoded(strip, 8 * at + old bit, (old self).strings())
        if succeeds {
          @piece().is_prefix_of(to_come)
            and (@left == 0 or to_come == @piece() + decoded(strip, 8 * at + bit, @strings()))
        } else {
          to_come.size < old @left
        }
      }
    }
  }

  (start, end) = @fill_window(packed, edit bit)
  piece = @window[start..end].first_items(@left)
  (@piece_start, @piece_end) = (start, start + piece.size)
  @has_overrun = end - start > @left
  @left -= piece.size
  @output = proof_only(@output + piece)
}

// This many bytes are enough for `has_more`.
pub const lookahead_bytes = 8

// Whether a finished strip stands for more bytes than its size. Its unread codes are in `packed`,
// from `bit` on.
pub fn Decoder.has_more(self, packed: [u8], bit: Size) -> Bool {
  if @has_overrun { return true }
  if code_at(packed, bit, @width()) == clear_code {
    is_data_at(packed, bit + @width(), 9)
  } else {
    is_data_at(packed, bit, @width())
  }
}

// Some writers leave the end code out, or write it a bit too narrow. So a code with only zeros
// after it counts as the end, whatever it is.
fn is_data_at(packed: [u8], bit: Size, width: Int) -> Bool {
  proved require 9 <= width <= 12

  code = code_at(packed, bit, width) else return false
  code != end_code and packed[(bit + width).ceil_div(8)..].any(byte => byte != 0)
}
