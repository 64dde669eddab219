import random
import cursor/bits
import ./tiff_writer

// The plain version. It returns the first `size` bytes that `packed` stands for.
fn plain_decoded(packed: [u8], size: Size) -> List<u8> {
  // The table holds where each code's output began.
  var out = List<u8>(), starts = List<Int>(), codes = bits.reader(packed)
  while out.size < size {
    width = min(u32(258 + starts.size).bit_width(), 12)
    code = codes.unsigned(width) catch _ { fail Problem.damaged }
    if code == 257 { fail Problem.damaged }
    if code == 256 {
      starts.clear()
      continue
    }

    if 258 + starts.size <= 4096 { starts.push(out.size) }
    if code < 256 {
      out.push(u8(code))
      continue
    }

    entry = code - 258
    last = starts.get(entry + 1) else fail Problem.damaged
    for at in starts[entry]..=last { out.push(out[at]) }
  }

  out.truncate(size)
  out
}

// Shows the decoder `step` more bytes of the input at a time.
fn Decoder.strip(edit self, packed: [u8], size: Size, step: Int) -> List<u8> {
  var out = List<u8>(), bit: Size = 0
  @start(size)
  for shown in 0..packed.size + step by step {
    part = packed.first_items(shown)
    while @can_decode(part, bit) {
      @decode(part, edit bit)
      out.extend(@piece())
    }
  }

  if @left > 0 { fail Problem.damaged }
  out
}

fn fast_decoded(packed: [u8], size: Int, step: Int = 1 << 20) -> List<u8> {
  var decoder = Decoder.new()
  decoder.strip(packed, size, step)
}

fn nine_bit_codes(codes: [Int]) -> List<u8> {
  var writer = bits.Writer.new()
  for code in codes { writer.put(code, 9) }
  writer.finish()
}

test "it decodes the example in the TIFF standard" {
  expect fast_decoded(nine_bit_codes([256, 7, 258, 8, 8, 258, 6, 6, 257]), 9)
    == [7, 7, 7, 8, 8, 7, 7, 6, 6]
}

test "data that ends early or uses an undefined code is damaged" {
  expect fast_decoded(nine_bit_codes([256, 7]), 2) fails :damaged
  expect fast_decoded(nine_bit_codes([256, 7, 257, 7]), 2) fails :damaged
  expect fast_decoded(nine_bit_codes([256, 258]), 2) fails :damaged
  expect fast_decoded(nine_bit_codes([256, 7, 259]), 3) fails :damaged
}

test "codes widen, and the table is cleared when it's full" {
  bytes = List.filled_by(30_000, at => u8.wrap(at * at / 97))
  expect fast_decoded(tiff_writer.lzw(bytes), bytes.size) == bytes
}

// Returns `count` valid codes. About `percent` of them repeat one of the `reach` newest entries, so
// a short reach makes long strings. The table is cleared after every `period` codes.
fn any_codes(seed: Int, count: Int, percent: Int, reach: Int, period: Int) -> List<u8> {
  var rng = random.new(seed), writer = bits.Writer.new(), defined = 0
  for _ in 0..count {
    width = min(u32(258 + defined).bit_width(), 12)
    if defined == period {
      writer.put(256, width)
      defined = 0
      continue
    }

    usable = min(defined, 4096 - 258)
    is_repeat = usable > 0 and rng.below(100) < percent
    code = if is_repeat { 257 + usable - rng.below(min(usable, reach)) } else { rng.below(256) }
    writer.put(code, width)
    defined += 1
  }

  writer.finish()
}

fn matches_plain(packed: [u8], size: Size, step: Int) -> Bool {
  fast: List<u8>? = fast_decoded(packed, size, step) catch _ { none }
  plain: List<u8>? = plain_decoded(packed, size) catch _ { none }
  fast == plain
}

test "it matches the plain version on any bytes" (packed: List<u8>, size: u8, step: u8) {
  expect matches_plain(packed, size, 1 + Int(step))
}

test "it matches the plain version on generated codes, whole or damaged" (
  seed: u16,
  percent: u8,
  reach: u8,
  period: u16,
  size: u16,
  step: u16,
  damage: (u16, u8)?,
) {
  var packed = any_codes(seed, 6000, percent % 101, 1 + Int(reach).pow(2), 1 + period % 5000)
  if damage is some((at, byte)) { packed[at % packed.size] = byte }
  expect matches_plain(packed, size % 16_000, 1 + Int(step))
}

test "a table may be cleared just before it's full, just after, or never" {
  packed = any_codes(1, 9000, 60, 4096, each(3836, 3837, 3838, 3839, 3840, 9000))
  expect fast_decoded(packed, 12_000, each(1, 1 << 20)) == plain_decoded(packed, 12_000)
}

test "a full table may go on being used for more than a page of output" {
  packed = any_codes(2, 20_000, 90, each(1, 400), 20_000)
  expect fast_decoded(packed, 2 * page_bytes) == plain_decoded(packed, 2 * page_bytes)
}

test "long strings spill into later pages, and leave nothing behind for the next strip" {
  var decoder = Decoder.new()
  for (reach, size) in [(3, 4 * page_bytes), (4096, 6000), (100, 2 * page_bytes), (4096, 6000)] {
    packed = any_codes(3, 9000, 100, reach, 3836)
    expect decoder.strip(packed, size, 1 << 20) == plain_decoded(packed, size)
  }
}

// Whether a decoder that's been asked for `size` bytes finds more.
fn has_more_than(packed: [u8], size: Size) -> Bool {
  var decoder = Decoder.new(), bit: Size = 0
  decoder.start(size)
  while decoder.can_decode(packed, bit) { decoder.decode(packed, edit bit) }
  decoder.has_more(packed[bit / 8..].first_items(lookahead_bytes), bit % 8)
}

test "a strip has more exactly if it was cut short" (bytes: List<u8>, copies: u8, cut: u16) {
  whole = List.filled(1 + Int(copies), bytes + [0]).flatten()
  packed = tiff_writer.lzw(whole)
  expect not has_more_than(packed, whole.size)
  expect has_more_than(packed, whole.size - 1 - cut % whole.size)
}

test "a clear code may come before the end, and zeros may take the end code's place" {
  expect not has_more_than(nine_bit_codes([256, 7, 256, 257]), 1)
  expect not has_more_than(nine_bit_codes([256, 7, 0]), 1)
  expect not has_more_than(nine_bit_codes([256, 7, 257, 7]), 1)
  expect has_more_than(nine_bit_codes([256, 7, 256, 7, 257]), 1)
  expect has_more_than(nine_bit_codes([256, 7, 0, 257]), 1)
}

test "the end code may be as narrow as the code before it, as older writers have it" {
  count = each(254, 766, 1790)  // The codes widen after this many.
  var writer = bits.Writer.new()
  for at in 0..count { writer.put(7, u32(258 + at).bit_width()) }
  writer.put(257, u32(257 + count).bit_width())
  expect not has_more_than(writer.finish() + List.filled(each(0, 1), u8(0)), count)
}
