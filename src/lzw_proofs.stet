// Why the decoder follows the rules in lzw_rules.stet.
part of lzw

// How far the rules have come through `packed`, which is some part of a strip. `made` is what the
// window should hold.
spec data Run { packed: List<u8>, bit: Int, strings: Strings, made: List<u8> }

spec fn fresh_run() -> Run {
  made = range_list(0, literal_count).map(byte => u8.wrap(byte))
  Run { packed: [], bit: 0, strings: no_strings(), made }
}

spec fn Run.is_in(self, window: [u8], end: Int) -> Bool {
  0 <= end <= window.size and window[..end] == @made
}

spec fn Run.has_code(self) -> Bool { 0 <= @bit and @bit + @strings.width() <= 8 * @packed.size }

spec fn Run.code(self) -> Int { code_in(@packed, max(@bit, 0), @strings.width()) }

spec fn Run.can_step(self) -> Bool { @has_code() and @strings.defines(@code()) }

spec fn Run.next(self) -> Run {
  Run {
    packed: @packed,
    bit: @bit + @strings.width(),
    strings: @strings.after(@code()),
    made: @made + @strings.bytes_of(@code()),
  }
}

spec fn Run.next_code(self) -> Int { first_free_code + @strings.items.size }

// What the window would hold if it went on to the end of a strip that has `packed` at byte `at`.
spec fn Run.outcome(self, strip: [u8], at: Int) -> [u8] {
  @made + decoded(strip, 8 * at + @bit, @strings)
}

// Going from one to the other changes the outcome of no strip.
spec fn Run.leads_to(self, later: Run) -> Bool {
  opaque

  later.packed == @packed
    and @bit <= later.bit <= max(@bit, 8 * @packed.size)
    and @made.is_prefix_of(later.made)
    and every strip: List<u8> {
      every at: Size {
        if appears_at(strip, @packed, at) { @outcome(strip, at) == later.outcome(strip, at) }
      }
    }
}

proof fn code_is_the_strips(strip: [u8], at: Int, packed: [u8], bit: Int, width: Int) {
  require appears_at(strip, packed, at), 0 <= bit, 9 <= width <= 12, bit + width <= 8 * packed.size

  claim code_in(strip, 8 * at + bit, width) == code_in(packed, bit, width)

  prove strip.get(at + bit / 8) == packed.get(bit / 8)
  prove strip.get(at + bit / 8 + 1) == packed.get(bit / 8 + 1)
  prove bit % 8 + width <= 16 or strip.get(at + bit / 8 + 2) == packed.get(bit / 8 + 2)
}

proof fn leads_to_itself(run: Run) { claim run.leads_to(run) }

proof fn leads_to_next(run: Run) {
  require run.can_step()

  claim run.leads_to(run.next())

  prove every strip: List<u8> {
    every at: Size {
      if appears_at(strip, run.packed, at) {
        run.outcome(strip, at) == run.next().outcome(strip, at)
      }
    }
  } by {
    code_is_the_strips(strip, at, run.packed, run.bit, run.strings.width())
  }
}

proof fn leads_on(a: Run, b: Run, c: Run) {
  about a.leads_to(b), b.leads_to(c)

  require a.leads_to(b), b.leads_to(c)

  claim a.leads_to(c)
}

proof fn has_made(first: Run, now: Run) {
  require first.leads_to(now)

  claim now.packed == first.packed and first.made.size <= now.made.size
  claim first.bit <= now.bit <= max(first.bit, 8 * first.packed.size)
  claim every strip: List<u8> {
    every at: Size {
      if appears_at(strip, first.packed, at) {
        decoded(strip, 8 * at + first.bit, first.strings)
          == now.made[first.made.size..] + decoded(strip, 8 * at + now.bit, now.strings)
      }
    }
  }
}

proof fn has_special_code(run: Run) {
  require run.has_code()

  claim every strip: List<u8> {
    every at: Size {
      if appears_at(strip, run.packed, at) and not run.can_step() {
        decoded(strip, 8 * at + run.bit, run.strings)
          == if run.code() == clear_code {
            decoded(strip, 8 * at + run.bit + run.strings.width(), no_strings())
          } else {
            []
          }
      }
    }
  } by {
    code_is_the_strips(strip, at, run.packed, run.bit, run.strings.width())
  }
}

spec fn Table.start_of(self, code: Int) -> Int {
  if 0 <= code <= code_count { Int(@pages[code]) * page_bytes + @entries[code].offset } else { 0 }
}

// The strings lie end to end in `made`, where the table says. They follow the literals, and end at
// `top`.
spec fn Table.locates(self, strings: Strings, made: [u8], top: Int) -> Bool {
  opaque

  count = strings.items.size
  first_free_code + count <= code_count + 1
    and literal_count <= top <= made.size
    and top <= literal_count + count * code_count
    and (every byte in 0..literal_count { made[byte] == byte and @start_of(byte) == byte })
    and (every code in first_free_code + count..=code_count { @pages[code] == 0 })
    and every i in 0..count {
      start = @start_of(first_free_code + i)
      size = strings.items[i].size
      1 <= size <= i + 1
        and start + size <= top
        and start + size == (if i + 1 < count { @start_of(first_free_code + i + 1) } else { top })
        and appears_at(made, strings.items[i], start)
    }
}

spec fn prefix_of(strings: Strings, code: Int) -> Int {
  if code < literal_count { return 0 }
  if strings.items.get(code - first_free_code) is some(bytes) {
    bytes.size
  } else {
    undefined.prefix
  }
}

// Each entry has its prefix, except that the one for `held_back` is undefined.
spec fn Table.has_prefixes(self, strings: Strings, held_back: Int?) -> Bool {
  every code in 0..=code_count {
    @entries[code].prefix
      == if code == held_back { undefined.prefix } else { prefix_of(strings, code) }
  }
}

// A defined code's bytes are where the table says, except for the last byte of the newest code.
proof fn finds_code(table: Table, strings: Strings, made: [u8], top: Int, code: Int) {
  require table.locates(strings, made, top), strings.defines(code)

  spec start = table.start_of(code)
  spec prefix = prefix_of(strings, code)
  claim code <= code_count and 0 <= prefix <= strings.items.size
  claim strings.bytes_of(code).size == prefix + 1
  claim if code != end_code + strings.items.size {
    start + prefix < top and strings.bytes_of(code) == made[start..start + prefix + 1]
  } else {
    prefix > 0
      and start + prefix == top
      and strings.bytes_of(code) == made[start..top] + [made[start]]
  }
}

proof fn locates_new_code(before: Table, after: Table, strings: Strings, made: [u8], code: Int) {
  spec new_code = first_free_code + strings.items.size

  require before.locates(strings, made, made.size), strings.defines(code), new_code <= code_count
  require after.start_of(new_code) == made.size
  require every other in 0..=code_count {
    other == new_code
      or (after.pages[other] == before.pages[other]
        and after.entries[other].offset == before.entries[other].offset)
  }

  spec longer = made + strings.bytes_of(code)
  claim after.locates(strings.after(code), longer, longer.size)
}

proof fn locates_in_other(table: Table, strings: Strings, made: [u8], other: [u8], top: Int) {
  require table.locates(strings, made, top),
    0 <= top <= other.size,
    top <= made.size,
    other[..top] == made[..top]

  claim table.locates(strings, other, top)
}

// The fast loop is about to copy a group's code number `k`.
spec fn Progress.is_ready(self, table: Table, window: [u8], k: Int) -> Bool {
  @code + k == @run.next_code()
    and @run.is_in(window, @end)
    and table.locates(@run.strings, @run.made, @end)
    and table.has_prefixes(@run.strings, @code + k - 1)
    and @newest_prefix == prefix_of(@run.strings, @code + k - 1)
}

// The rest of the group has this width, and fits in the window's first page.
spec fn Progress.has_room(self, width: Int, k: Int) -> Bool {
  9 <= width <= 12
    and 1 << (width - 1) <= @code <= (1 << width) - group
    and @end < page_bytes - (group - k) * short_bytes
}

spec fn starts_with_codes<width>(word: u64, packed: [u8], bit: Int) -> Bool {
  0 <= bit and bit + 4 * width <= 8 * packed.size and every place in 0..4 {
    code_in_word<width>(word, place) == code_in(packed, bit + place * width, width)
  }
}

proof fn word_has_codes<width>(packed: [u8], at: Int, skipped: Int) {
  require 0 <= at <= packed.size - 8, 0 <= skipped < 12

  claim starts_with_codes<width>(packed.load_be64(at) <<% skipped, packed, 8 * at + skipped)
}

proof fn locates_alike(before: Table, after: Table, strings: Strings, made: [u8], top: Int) {
  require before.locates(strings, made, top), after.pages == before.pages
  require every code in 0..=code_count { after.entries[code].offset == before.entries[code].offset }

  claim after.locates(strings, made, top)
}

proof fn word_has_code(word: u64, packed: [u8], bit: Int, width: Int) {
  require 0 <= bit, 9 <= width <= 12
  require every k in 0..3 {
    u8.wrap(word >> (56 - 8 * k)) == (packed.get(bit / 8 + k) else 0)
  }

  claim Int((word <<% (bit % 8)) >> (64 - width)) == code_in(packed, bit, width)
}
