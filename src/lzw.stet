// TIFF's kind of LZW compression.
import cursor/bits
import ./tiff { Problem }

const clear_code = 256
const end_code = 257
const first_free_code = 258
const code_count = 4096

// Replaces `out` with the first `size` bytes that `packed` stands for.
pub fn decode(packed: [u8], size: Size, edit out: List<u8>) {
  claim if succeeds { out.size == size }

  // A new code stands for what an earlier one wrote, and the byte after that. Those bytes are
  // already in `out`, so the table only holds where each code's output began.
  var starts = List<Int>(), codes = bits.reader(packed)
  out.clear()
  while out.size < size {
    width = min(u32(first_free_code + starts.size).bit_width(), 12)
    code = codes.unsigned(width) catch _ { fail Problem.damaged }
    if code == end_code { fail Problem.damaged }
    if code == clear_code {
      starts.clear()
      continue
    }

    if first_free_code + starts.size <= code_count { starts.push(out.size) }
    if code < clear_code {
      out.push(u8(code))
      continue
    }

    entry = code - first_free_code
    last = starts.get(entry + 1) else fail Problem.damaged
    for at in starts[entry]..=last { out.push(out[at]) }
  }

  out.truncate(size)
}
