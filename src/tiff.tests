import ./tiff_writer { Format }

// Panics if the reader asks for bytes that the file doesn't have.
fn layout_of(file: [u8]) -> Layout {
  Layout.read(file.size, (at, size) => copy file[at..at + size])
}

fn two_by_seven(format: Format, overrides: [(Int, Int)] = []) -> List<u8> {
  format.file(2, List.filled(3 * 2 * 7, u16(1000)), overrides)
}

test "it finds the strips, in either byte order" {
  is_big_endian = each(false, true)
  expect layout_of(two_by_seven(Format { is_big_endian }, [(274, 6), (305, 0)])) == Layout {
    width: 2,
    height: 7,
    orientation: 6,
    is_big_endian,
    samples_per_pixel: 3,
    packing: :raw,
    strips: [Strip { at: 8, size: 60, rows: 5 }, Strip { at: 68, size: 24, rows: 2 }],
  }
}

fn problem_with_tag(code: Int, value: Int) -> Problem? {
  _ = layout_of(two_by_seven(Format {}, [(code, value)])) catch problem { return problem }
  none
}

test problem_with_tag {
  254, 1             => :thumbnail
  254, 3             => :thumbnail
  256, 0             => :damaged
  256, 3             => :damaged
  257, 2_000_000_000 => :damaged
  258, 8             => :not_16_bits
  259, 7             => :compressed
  262, 1             => :not_rgb
  266, 2             => :reversed_bits
  274, 9             => :damaged
  277, 1             => :not_rgb
  278, 0             => :damaged
  284, 2             => :not_strips
  324, 8             => :not_strips
  339, 3             => :not_16_bits
  339, 1             => none
}

test "other kinds of file are refused" {
  expect layout_of("a letter, not a scan") fails :not_tiff
  expect layout_of("II+\u{0}and the rest") fails :big_tiff
}

test "a file that's cut anywhere is refused" {
  file = two_by_seven(Format {})
  for size in 0..file.size { expect layout_of(file[..size]) fails :cut_short }
}

test "a damaged file is refused, or its strips still cover its height" (
  format: Format,
  at: u16,
  byte: u8,
) {
  var file = two_by_seven(format)
  file[at % file.size] = byte
  layout = layout_of(file) catch _ { return }
  expect layout.strips.sum(strip => strip.rows) == layout.height
}

test "a damaged file is refused, or no two of its strips share a byte" {
  var file = two_by_seven(Format { rows_per_strip: 2 })
  file[each(0..file.size)] ^= each(1, 4, 32)
  strips = (layout_of(file) catch _ { return }).strips
  for at, strip in strips {
    for other in strips[..at] {
      expect strip.at + strip.size <= other.at or other.at + other.size <= strip.at
    }
  }
}

// These are the tags of TIFF 6 that say which image this is, or how its bytes stand for pixels,
// each with the value that an ordinary scan has.
const format_tags: List<(Int, Int)> = [
  (254, 0),
  (255, 1),
  (258, 16),
  (259, 1),
  (262, 2),
  (266, 1),
  (284, 1),
  (339, 1),
]

test "a tag that changes what the bytes mean is never ignored" {
  (code, usual) = each(format_tags)
  value = each(0..=16)
  layout = layout_of(two_by_seven(Format {}, [(code, value)])) catch _ {
    expect value != usual
    return
  }

  is_full_page = (code == 254 and value % 2 == 0) or (code == 255 and value != 2)
  expect value == usual or is_full_page or layout != layout_of(two_by_seven(Format {}))
}
