import ./tiff_writer { Format }

// Panics if the reader asks for bytes that the file doesn't have.
fn layout_of(file: [u8]) -> Layout {
  Layout.read(file.size, (at, size) => copy file[at..at + size])
}

fn two_by_seven(format: Format, overrides: [(Int, Int)] = []) -> List<u8> {
  format.file(2, List.filled(3 * 2 * 7, u16(1000)), overrides)
}

test "it finds the strips, in either byte order" {
  is_big_endian = each(false, true)
  expect layout_of(two_by_seven(Format { is_big_endian }, [(274, 6), (305, 0)])) == Layout {
    width: 2,
    height: 7,
    orientation: 6,
    is_big_endian,
    samples_per_pixel: 3,
    packing: :raw,
    strips: [Strip { at: 8, size: 60, rows: 5 }, Strip { at: 68, size: 24, rows: 2 }],
  }
}

fn problem_with_tag(code: Int, value: Int) -> Problem? {
  _ = layout_of(two_by_seven(Format {}, [(code, value)])) catch problem { return problem }
  none
}

test problem_with_tag {
  254, 1             => :thumbnail
  254, 3             => :thumbnail
  256, 0             => :damaged
  256, 3             => :damaged
  257, 2_000_000_000 => :damaged
  258, 8             => :not_16_bits
  259, 7             => :compressed
  262, 1             => :not_rgb
  266, 2             => :reversed_bits
  274, 9             => :damaged
  277, 1             => :not_rgb
  278, 0             => :damaged
  284, 2             => :not_strips
  324, 8             => :not_strips
  339, 3             => :not_16_bits
  339, 1             => none
}

test "other kinds of file are refused" {
  expect layout_of("a letter, not a scan") fails :not_tiff
  expect layout_of("II+\u{0}and the rest") fails :big_tiff
}

test "a file that's cut anywhere is refused" {
  file = two_by_seven(Format {})
  for size in 0..file.size { expect layout_of(file[..size]) fails :cut_short }
}

test "a damaged file is refused, or its strips still cover its height" (
  format: Format,
  at: u16,
  byte: u8,
) {
  var file = two_by_seven(format)
  file[at % file.size] = byte
  layout = layout_of(file) catch _ { return }
  expect layout.strips.sum(strip => strip.rows) == layout.height
}

test "a damaged file is refused, or no two of its strips share a byte" {
  var file = two_by_seven(Format { rows_per_strip: 2 })
  file[each(0..file.size)] ^= each(1, 4, 32)
  strips = (layout_of(file) catch _ { return }).strips
  for at, strip in strips {
    for other in strips[..at] {
      expect strip.at + strip.size <= other.at or other.at + other.size <= strip.at
    }
  }
}

// These are the tags of TIFF 6 that say which image this is, or how its bytes stand for pixels,
// each with the value that an ordinary scan has.
const format_tags: List<(Int, Int)> = [
  (254, 0),
  (255, 1),
  (258, 16),
  (259, 1),
  (262, 2),
  (266, 1),
  (284, 1),
  (339, 1),
]

test "a tag that changes what the bytes mean is never ignored" {
  (code, usual) = each(format_tags)
  value = each(0..=16)
  layout = layout_of(two_by_seven(Format {}, [(code, value)])) catch _ {
    expect value != usual
    return
  }

  is_full_page = (code == 254 and value % 2 == 0) or (code == 255 and value != 2)
  expect value == usual or is_full_page or layout != layout_of(two_by_seven(Format {}))
}

// Returns the problem's message, after checking that a file with none has its first image's layout.
fn complaint(format: Format, file: [u8]) -> Text? {
  layout = layout_of(file) catch problem { return problem.message }
  expect layout == layout_of(two_by_seven(format))
  none
}

const several_frames = "it holds more than one frame, and each needs a file of its own"

type Few = Int where 1 <= it <= 5
data Later { width: Few, height: Few, channels: Few, is_marked_thumbnail: Bool }

test "a file is refused exactly if some later image is in color and over half the size" (
  format: Format,
  images: List<Later>,
) {
  var file = two_by_seven(format)
  for image in images {
    flags = if image.is_marked_thumbnail { 1 } else { 0 }
    _ = format.add_image(edit file, image.width, image.height, image.channels, [(254, flags)])
  }

  has_frame = images.any(image => image.channels >= 3 and image.width * image.height > 7)
  expect complaint(format, file) == if has_frame { several_frames } else { none }
}

fn is_frame_at_size(width: Int, height: Int) -> Bool {
  var file = two_by_seven(Format {})
  _ = Format {}.add_image(edit file, 1, 1, channels: 3, [(256, width), (257, height)])
  complaint(Format {}, file) == several_frames
}

test is_frame_at_size {
  7, 1                     => false
  8, 1                     => true
  0, 100                   => false
  0xffff_ffff, 0xffff_ffff => true
}

test "a later frame is noticed whichever kind of integer gives its size" {
  var file = two_by_seven(Format {})
  entries = Format {}.add_image(edit file, 2, 7, channels: 3) + 2
  field_type = each(1, 3, 4, 6, 8, 9)
  for entry in 0..7 {
    Format {}.set(edit file, entries + 12 * entry + 2, field_type, 2)
  }

  expect complaint(Format {}, file) == several_frames
}

test "a later thumbnail or infrared image is skipped, however it's stored" {
  var file = two_by_seven(Format {})
  (height, channels) = each((3, 3), (7, 1))
  entry = Format {}.add_image(edit file, 2, height, channels) + 2 + 12 * each(0..7)
  match each(0..3) {
    0 => Format {}.set(edit file, entry, each(254, 259, 324, 279, 513), 2)  // Its tag,
    1 => Format {}.set(edit file, entry + 2, each(0..=18), 2)               // its type,
    else => Format {}.set(edit file, entry + 4, each(0, 0xffff_ffff), 4)    // or its count.
  }

  expect complaint(Format {}, file) is none
}

test "a list of images that loops or leads outside the file is damage" {
  format = Format { is_big_endian: each(false, true) }
  var file = two_by_seven(format)
  var starts: List<Int> = [8 + 2 * 3 * 2 * 7]
  for _ in 0..each(0..=3) { starts.push(format.add_image(edit file, 1, 1, channels: 3)) }
  outside = List.filled_by(7, back => file.size + 1 - back) + [0xffff_ffff]
  format.link_to(edit file, each(starts + outside))
  expect complaint(format, file) == Problem.damaged.message
}

test "a file that's cut anywhere in its list of images is refused" {
  var file = two_by_seven(Format {})
  _ = Format {}.add_image(edit file, 2, 7, channels: 1)
  for size in 0..file.size { expect complaint(Format {}, file[..size]) is not none }
}

test "so is a list of directories that lie on top of each other, which could take hours to read" {
  var file = two_by_seven(Format {})
  start = file.size
  file.grow_by(4 * 50 + 2 + 12 * 100, 0)
  for at in 0..50 {
    Format {}.set(edit file, start + 4 * at, 100, 2)
    Format {}.link_to(edit file, start + 4 * at)
  }

  expect complaint(Format {}, file) == Problem.damaged.message
}
