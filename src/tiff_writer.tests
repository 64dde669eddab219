// Writes TIFF files for tests.
import cursor/bits
import ./tiff { Packing }

pub data Format {
  is_big_endian: Bool = false,
  has_infrared: Bool = false,
  packing: Packing = :raw,
  rows_per_strip: Rows = 5,
}

pub type Rows = Int where 1 <= it <= 1000

fn Format.put(self, edit out: List<u8>, value: Int, size: Int) {
  for at in 0..size {
    out.push(u8.wrap(value >> (8 * if @is_big_endian { size - 1 - at } else { at })))
  }
}

fn code_width(next_code: Int) -> Int {
  if next_code < 512 {
    9
  } else if next_code < 1024 {
    10
  } else if next_code < 2048 {
    11
  } else {
    12
  }
}

pub fn lzw(bytes: [u8]) -> List<u8> {
  var out = bits.Writer.new(), codes = Map<(Int, u8), Int>(), prefix = Int(bytes[0])
  out.put(256, 9)
  for byte in bytes[1..] {
    if codes.get((prefix, byte)) is some(longer) {
      prefix = longer
      continue
    }

    next_code = 258 + codes.size
    out.put(prefix, code_width(next_code))
    codes[(prefix, byte)] = next_code
    prefix = byte
    if next_code == 4093 {
      out.put(256, 12)
      codes = Map()
    }
  }

  out.put(prefix, code_width(258 + codes.size))
  out.put(257, code_width(259 + codes.size))
  out.finish()
}

fn Format.strip(self, width: Int, samples: [u16]) -> List<u8> {
  var out = List<u8>()
  for at, sample in samples {
    is_difference = @packing is :lzw_differences and at % (3 * width) >= 3
    @put(edit out, if is_difference { sample -% samples[at - 3] } else { sample }, 2)
    if @has_infrared and at % 3 == 2 { @put(edit out, 0xabcd, 2) }
  }

  if @packing is :raw { out } else { lzw(out) }
}

// Adds the directory, and after it the values that don't fit in their entries.
fn Format.put_directory(self, edit out: List<u8>, tags: Map<Int, List<Int>>) {
  overflow_start = out.size + 2 + 12 * tags.size + 4
  var overflow = List<u8>()
  @put(edit out, tags.size, 2)
  for tag in tags.entry_list().sorted_by(entry => entry.key) {
    is_short = tag.value.all(value => value < 65_536)
    var values = List<u8>()
    for value in tag.value {
      @put(edit values, value, if is_short { 2 } else { 4 })
    }

    @put(edit out, tag.key, 2)
    @put(edit out, if is_short { 3 } else { 4 }, 2)
    @put(edit out, tag.value.size, 4)
    if values.size <= 4 {
      values.grow_to(4, 0)
      out.extend(values)
    } else {
      @put(edit out, overflow_start + overflow.size, 4)
      overflow.extend(values)
    }
  }

  @put(edit out, 0, 4)
  out.extend(overflow)
}

// Returns a file of these RGB samples. `overrides` adds or replaces tags.
pub fn Format.file(self, width: Int, samples: [u16], overrides: [(Int, Int)] = []) -> List<u8> {
  var body = List<u8>(), offsets = List<Int>(), sizes = List<Int>()
  for rows in samples.chunks(3 * width * @rows_per_strip) {
    strip = @strip(width, rows)
    offsets.push(8 + body.size)
    sizes.push(strip.size)
    body.extend(strip)
  }

  samples_per_pixel = if @has_infrared { 4 } else { 3 }
  var tags = Map<Int, List<Int>>()
  tags[256] = [width]
  tags[257] = [samples.size / (3 * width)]
  tags[258] = List.filled(samples_per_pixel, 16)
  tags[259] = [if @packing is :raw { 1 } else { 5 }]
  tags[262] = [2]
  tags[273] = offsets
  tags[277] = [samples_per_pixel]
  tags[278] = [@rows_per_strip]
  tags[279] = sizes
  tags[317] = [if @packing is :lzw_differences { 2 } else { 1 }]
  for (code, value) in overrides { tags[code] = [value] }

  var out = concat([if @is_big_endian { "MM" } else { "II" }])
  @put(edit out, 42, 2)
  @put(edit out, 8 + body.size, 4)
  out.extend(body)
  @put_directory(edit out, tags)
  out
}

fn Format.get(self, file: [u8], at: Int, size: Int) -> Int {
  var value = 0
  for place in 0..size {
    value = 256 * value + file[at + if @is_big_endian { place } else { size - 1 - place }]
  }

  value
}

pub fn Format.set(self, edit file: List<u8>, at: Int, value: Int, size: Int) {
  var bytes = List<u8>()
  @put(edit bytes, value, size)
  for place, byte in bytes { file[at + place] = byte }
}

// Makes the file's last image lead on to a directory at `start`.
pub fn Format.link_to(self, edit file: List<u8>, start: Int) {
  var link = 4
  while @get(file, link, 4) != 0 {
    directory = @get(file, link, 4)
    link = directory + 2 + 12 * @get(file, directory, 2)
  }

  @set(edit file, link, start, 4)
}

// Adds an uncompressed image after a file's others, and returns where its directory starts.
pub fn Format.add_image(
  self,
  edit file: List<u8>,
  width: Int,
  height: Int,
  channels: Int,
  overrides: [(Int, Int)] = [],
) -> Int {
  size = 2 * channels * width * height
  var tags = Map<Int, List<Int>>()
  tags[256] = [width]
  tags[257] = [height]
  tags[258] = List.filled(channels, 16)
  tags[262] = [if channels < 3 { 1 } else { 2 }]
  tags[273] = [file.size]
  tags[277] = [channels]
  tags[279] = [size]
  for (code, value) in overrides { tags[code] = [value] }

  file.grow_by(size, 0x70)
  start = file.size
  @link_to(edit file, start)
  @put_directory(edit file, tags)
  start
}
