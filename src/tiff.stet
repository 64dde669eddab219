// Reads a TIFF's directory, to find where its pixels are and how they're stored.

pub table Problem | message: Str {
  not_tiff        | "it isn't a TIFF file"
  big_tiff        | "it's a BigTIFF, and only ordinary TIFF is read"
  cut_short       | "the file is cut short"
  damaged         | "the file is damaged"
  not_rgb         | "it isn't an RGB scan"
  not_16_bits     | "it isn't a raw scan with 16 bits for each channel"
  not_strips      | "it's stored in tiles or planes, and only strips of whole pixels are read"
  compressed      | "it's compressed, and not with LZW"
  reversed_bits   | "its bits are stored lowest first, and only the usual order is read"
  thumbnail       | "it starts with a thumbnail, and only a file's first image is read"
  several_frames  | "it holds more than one frame, and each needs a file of its own"
}

pub type Extent = Int where 1 <= it < 1 << 31

pub data Dimensions { width: Extent, height: Extent }

// One of the eight ways to turn and flip a picture, as TIFF and Exif number them.
pub type Orientation = Int where 1 <= it <= 8

// Red, green and blue, and sometimes a fourth, such as the infrared that's used to find dust.
pub type SampleCount = Int where 3 <= it <= 4

// With `lzw_differences`, each sample is stored as its difference from the pixel on its left.
pub type Packing = raw | lzw | lzw_differences

// Some whole rows, stored in `size` bytes of the file.
pub data Strip { at: u32, size: u32, rows: Extent }

pub data Layout {
  width: Extent,
  height: Extent,
  orientation: Orientation,
  is_big_endian: Bool,
  samples_per_pixel: SampleCount,
  packing: Packing,
  strips: List<Strip>,
}

pub fn Layout.row_bytes(self) -> Int { 2 * @samples_per_pixel * @width }

// Some writers fill a short last strip out to the size of the others.
pub fn Layout.may_be_padded(self, strip: Strip) -> Bool { strip.rows < @strips[0].rows }

table Tag           | code: Int {
  subfile_flags     | 254
  subfile_kind      | 255
  width             | 256
  height            | 257
  bits_per_sample   | 258
  compression       | 259
  photometric       | 262
  fill_order        | 266
  strip_offsets     | 273
  orientation       | 274
  samples_per_pixel | 277
  rows_per_strip    | 278
  strip_sizes       | 279
  planar            | 284
  predictor         | 317
  tile_offsets      | 324
  sample_format     | 339
}

const header_size = 8
const entry_size = 12
const link_size = 4
const photometric_rgb = 2

// An LZW code takes more than a byte, and stands for fewer bytes than this.
const max_lzw_ratio = 4096

// The size of each of an entry's values, if they're of an unsigned type.
table value_size(field_type: u32) -> Int? {
  1    => 1
  3    => 2
  4    => 4
  else => none
}

table signed_value_size(field_type: u32) -> Int? {
  6    => 1
  8    => 2
  9    => 4
  else => none
}

fn unsigned(bytes: [u8], is_big_endian: Bool) -> u32 {
  require bytes.size <= 4

  var number: u32 = 0
  for at, byte in bytes {
    place = if is_big_endian { bytes.size - 1 - at } else { at }
    number |= u32(byte) << (8 * place)
  }

  number
}

// What a directory says about one tag. `field` holds the values if they fit in it, and otherwise
// where they are in the file.
data Entry { code: u32, field_type: u32, count: Int, field: [u8] }

fn Entry.of(stored: [u8], is_big_endian: Bool) -> Entry {
  Entry {
    code: unsigned(stored[0..2], is_big_endian),
    field_type: unsigned(stored[2..4], is_big_endian),
    count: unsigned(stored[4..8], is_big_endian),
    field: stored[8..entry_size],
  }
}

// The entry's values, each of this size, if its field holds them.
fn Entry.own_values(self, size: Int) -> [u8]? { @field.slice(0, size * @count) }

// A part of the file.
data Span { start: Int, end: Int }

type Directory { is_big_endian: Bool, entries: Map<Tag, List<u32>>, span: Span }

// The entries of the directory at `start`, as they're stored after their count.
fn read_entries<E>(
  start: Int,
  is_big_endian: Bool,
  fetch: fn(Int, Int) -> List<u8> fails E,
) -> List<u8> {
  count = Int(unsigned(fetch(start, 2), is_big_endian))
  fetch(start + 2, count * entry_size)
}

fn Directory.read<E>(fetch: fn(Int, Int) -> List<u8> fails E) -> Directory {
  header = fetch(0, header_size)
  is_big_endian = header.starts_with("MM")
  if not is_big_endian and not header.starts_with("II") { fail Problem.not_tiff }
  match unsigned(header[2..4], is_big_endian) {
    42 => {}
    43 => fail Problem.big_tiff
    else => fail Problem.not_tiff
  }

  start = Int(unsigned(header[4..8], is_big_endian))
  listed = read_entries(start, is_big_endian, fetch)
  var entries = Map<Tag, List<u32>>()
  for stored in listed.chunks(entry_size) {
    entry = Entry.of(stored, is_big_endian)
    tag = Tag.all.first_where(known => known.code == entry.code) else continue
    size = value_size(entry.field_type) else fail Problem.damaged
    values = if entry.own_values(size) is some(own) {
      copy own
    } else {
      fetch(unsigned(entry.field, is_big_endian), size * entry.count)
    }

    if entries.has(tag) { fail Problem.damaged }
    entries[tag] = values.chunks(size).map(value => unsigned(value, is_big_endian))
  }

  Directory { is_big_endian, entries, span: Span { start, end: start + 2 + listed.size } }
}

fn Directory.numbers(self, tag: Tag) -> List<u32> {
  if @entries.get(tag) is some(values) { values } else { [] }
}

fn Directory.number(self, tag: Tag) -> Int? { @numbers(tag).first().map(value => Int(value)) }

// Fails unless the pixels are of the kind that a film scanner saves. The defaults are TIFF's.
fn Directory.check_pixel_format(self) {
  if @number(:photometric) != photometric_rgb { fail Problem.not_rgb }
  bits = @numbers(:bits_per_sample)
  is_unsigned = @numbers(:sample_format).all(format => format == 1)
  if bits.is_empty() or bits.any(n => n != 16) or not is_unsigned { fail Problem.not_16_bits }
  if @entries.has(:tile_offsets) or (@number(:planar) else 1) != 1 { fail Problem.not_strips }
  if (@number(:fill_order) else 1) != 1 { fail Problem.reversed_bits }
}

// Whether this is a smaller copy of another image. TIFF has a newer and an older way to say so.
fn Directory.is_thumbnail(self) -> Bool {
  (@number(:subfile_flags) else 0) % 2 == 1 or @number(:subfile_kind) == 2
}

fn Directory.packing(self) -> Packing {
  match (@number(:compression) else 1, @number(:predictor) else 1) {
    (1, _) => :raw
    (5, 1) => :lzw
    (5, 2) => :lzw_differences
    else => fail Problem.compressed
  }
}

fn Directory.extent(self, tag: Tag) -> Extent {
  Extent.of(@number(tag) else fail Problem.damaged) else fail Problem.damaged
}

fn Directory.strips(self, height: Extent) -> List<Strip> {
  claim if succeeds { result.sum(strip => strip.rows) == height }

  rows = Extent.of(min(@number(:rows_per_strip) else height, height)) else fail Problem.damaged
  offsets = @numbers(:strip_offsets)
  sizes = @numbers(:strip_sizes)
  count = height.ceil_div(rows)
  if offsets.size != count or sizes.size != count { fail Problem.damaged }
  strips = List.filled_by(count, i => Strip {
    at: offsets[i],
    size: sizes[i],
    rows: min(rows, height - i * rows),
  })

  prove every i in 0..count + 1 {
    strips[..i].sum(strip => strip.rows) == min(i * rows, height)
  }

  strips
}

fn Layout.check_strip(self, strip: Strip, file_size: Size) {
  if Int(strip.at) + Int(strip.size) > file_size { fail Problem.cut_short }
  most_bytes = Int(strip.size) * if @packing is :raw { 1 } else { max_lzw_ratio }
  if most_bytes / strip.rows < @row_bytes() { fail Problem.damaged }

  // Room for another row or column of pixels means that the stated size is wrong.
  if @packing is :raw and not @may_be_padded(strip) {
    spare = strip.size - strip.rows * @row_bytes()
    if spare >= 2 * @samples_per_pixel * min(@width, strip.rows) { fail Problem.damaged }
  }
}

// TIFF gives each byte one use at most, so an overlap means that an offset or a size is wrong.
fn check_apart(directory: Span, strips: [Strip]) {
  var spans = strips.map(strip => Span { start: strip.at, end: Int(strip.at) + strip.size })
  spans.extend([Span { start: 0, end: header_size }, directory])
  spans.sort_by(span => span.start)
  for at in 1..spans.size {
    if spans[at].start < spans[at - 1].end { fail Problem.damaged }
  }
}

// The number that a tag's own entry holds. Unlike `Directory.read`, this refuses nothing, since an
// image that isn't printed may be stored in any way.
fn number_among(listed: [u8], tag: Tag, is_big_endian: Bool) -> u32? {
  for stored in listed.chunks(entry_size) {
    entry = Entry.of(stored, is_big_endian)
    if entry.code != tag.code { continue }
    size = try (value_size(entry.field_type) else signed_value_size(entry.field_type))
    first = try entry.own_values(size)?.slice(0, size)
    return unsigned(first, is_big_endian)
  }

  none
}

// Whether a later image's entries are those of another frame, and not of a thumbnail or infrared.
fn Layout.is_another_frame(self, listed: [u8]) -> Bool {
  channels = number_among(listed, :samples_per_pixel, @is_big_endian) else return false
  width = number_among(listed, :width, @is_big_endian) else return false
  height = number_among(listed, :height, @is_big_endian) else return false
  channels >= 3 and 2 * i128(width) * i128(height) > @width * @height
}

// Follows the file's list of images. Each directory ends with the start of the next, or with 0.
fn Layout.check_later_images<E>(
  self,
  first: Span,
  file_size: Size,
  fetch: fn(Int, Int) -> List<u8> fails E,
) {
  var link = first.end, starts = Set.of([first.start]), listed_bytes = 0
  loop {
    start = Int(unsigned(fetch(link, link_size), @is_big_endian))
    if start == 0 { return }
    if starts.has(start) { fail Problem.damaged }
    starts.add(start)
    listed = read_entries(start, @is_big_endian, fetch)
    listed_bytes += listed.size
    if listed_bytes > file_size { fail Problem.damaged }  // Some directories overlap.
    if @is_another_frame(listed) { fail Problem.several_frames }
    link = start + 2 + listed.size
  }
}

// Reads a part of the file, and fails with `past_end` for one that the file doesn't have.
fn read_part<E>(
  at: Int,
  size: Int,
  file_size: Size,
  past_end: Problem,
  read_exact: fn(Int, Int) -> List<u8>? fails E,
) -> List<u8> {
  if at + size > file_size { fail past_end }
  read_exact(at, size) else fail Problem.cut_short  // The file has shrunk since it was opened.
}

// Reads the layout of a file's first picture. `read_exact(at, size)` returns that part of the file,
// and is never asked for more than the file holds.
pub fn Layout.read<E>(file_size: Size, read_exact: fn(Int, Int) -> List<u8>? fails E) -> Layout {
  claim if succeeds { result.strips.sum(strip => strip.rows) == result.height }

  // The directory often comes last, so it's the first thing that a copy which was broken off lacks.
  directory = Directory.read((at, size) => read_part(at, size, file_size, :cut_short, read_exact))
  if directory.is_thumbnail() { fail Problem.thumbnail }
  directory.check_pixel_format()
  height = directory.extent(:height)
  samples = directory.number(:samples_per_pixel) else 1
  layout = Layout {
    width: directory.extent(:width),
    height,
    orientation: Orientation.of(directory.number(:orientation) else 1) else fail Problem.damaged,
    is_big_endian: directory.is_big_endian,
    samples_per_pixel: SampleCount.of(samples) else fail Problem.not_rgb,
    packing: directory.packing(),
    strips: directory.strips(height),
  }

  for strip in layout.strips { layout.check_strip(strip, file_size) }
  check_apart(directory.span, layout.strips)

  // All of the first image is there by now, so a list that leads outside the file counts as damage.
  layout.check_later_images(directory.span, file_size, (at, size) => {
    read_part(at, size, file_size, :damaged, read_exact)
  })

  layout
}
