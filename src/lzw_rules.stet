// What LZW data stands for, as section 13 of the TIFF standard has it. Only claims use this.

// The bytes of each code that's been read since the table was cleared, until the table is full.
pub spec data Strings { items: List<List<u8>> }

pub spec fn no_strings() -> Strings { Strings { items: [] } }

pub spec fn Strings.width(self) -> Int {
  next_code = 258 + @items.size
  if next_code < 512 { return 9 }
  if next_code < 1024 { return 10 }
  if next_code < 2048 { 11 } else { 12 }
}

pub spec fn Strings.defines(self, code: Int) -> Bool {
  0 <= code < 256 or 258 <= code < 258 + @items.size
}

// A code from 258 on stands for an earlier code's bytes, and the byte that came after them.
pub spec fn Strings.bytes_of(self, code: Int) -> [u8] {
  if 0 <= code < 256 { return [u8(code)] }
  earlier = @items.get(code - 258) else return []
  following = @items.get(code - 257) else earlier
  earlier + [following.get(0) else 0]
}

pub spec fn Strings.after(self, code: Int) -> Strings {
  if 258 + @items.size > 4096 { self } else { Strings { items: @items + [@bytes_of(code)] } }
}

// The code of this width at this bit. Each byte's highest bit comes first.
pub spec fn code_in(packed: [u8], bit: Int, width: Int) -> Int {
  opaque

  require 0 <= bit, 9 <= width <= 12

  claim 0 <= result < 4096

  three_bytes = u32(packed.get(bit / 8) else 0) << 16
    | u32(packed.get(bit / 8 + 1) else 0) << 8
    | u32(packed.get(bit / 8 + 2) else 0)
  Int((three_bytes >> (24 - bit % 8 - width)) & ((u32(1) << width) - 1))
}

// The bytes that the codes from `bit` on stand for, up to the end of the data, the code that marks
// its end, or one that isn't defined.
pub spec fn decoded(packed: [u8], bit: Int, strings: Strings) -> [u8] {
  decreases max(8 * packed.size - bit, 0)

  width = strings.width()
  if bit < 0 or bit + width > 8 * packed.size { return [] }
  code = code_in(packed, bit, width)
  if code == 256 { return decoded(packed, bit + width, no_strings()) }
  if not strings.defines(code) { return [] }
  strings.bytes_of(code) + decoded(packed, bit + width, strings.after(code))
}
