// Prints the rows of a scan that are inside its margins, as a PNG.
import ./crop { Crop }
import ./fast_print { Printer }
import ./png
import ./scan { Scan }
import ./tiff { Dimensions }

// The levels are those of the row's first samples, each within one of the recipe's.
spec fn is_print_of(levels: [u8], row: [u8], printer: Printer) -> Bool {
  2 * levels.size <= row.size and every at, level in levels {
    plain = printer.recipe.level(at % 3, row.load_le16(2 * at))
    plain - 1 <= level <= plain + 1 and level == printer.level(at % 3, row.load_le16(2 * at))
  }
}

fn joined(levels: ProofOnly<List<u8>>, more: [u8]) -> ProofOnly<List<u8>> {
  proof_only(levels + more)
}

// Adds a row of a scan to its picture. For the claim's sake, it returns the levels that it added.
pub fn print_row<E>(
  printer: Printer,
  row: [u8],
  edit encoder: png.Encoder,
  write: fn([u8]) fails E,
) -> ProofOnly<List<u8>> {
  require row.size == 2 * encoder.row_bytes

  claim if succeeds {
    2 * result.size == row.size and is_print_of(result, row, printer)
  }

  var printed: ProofOnly<List<u8>> = proof_only([])
  encoder.add_row(write, (start, edit levels) => {
    invariant printed.size == min(start, row.size / 2) and is_print_of(printed, row, printer)

    prove start % 3 == 0  // Each part starts with a red sample, as the printer expects.
    printer.print(row[2 * start..2 * (start + levels.size)], edit levels)
    printed = joined(printed, levels)
  })

  printed
}

// Prints whatever is inside the margins of the scan's row number `y`, and moves `y` on to the next.
pub fn print_inside<E>(
  crop: Crop,
  edit y: Int,
  row: [u8],
  printer: Printer,
  edit encoder: png.Encoder,
  write: fn([u8]) fails E,
) {
  claim y == old y + 1

  // Rule 7: a row is printed just if it's between the top and bottom margins, and then with just
  // its pixels between the left and right ones.
  claim print_row.calls.size
    == if crop.cut(:top) <= old y < crop.scan.height - crop.cut(:bottom) { 1 } else { 0 }
  claim before print_row(used, _, _, _) { identical(used, printer) }
  claim before print_row(_, part, _, _) {
    appears_at(row, part, 6 * crop.cut(:left))
      and part.size == 6 * (crop.scan.width - crop.cut(:left) - crop.cut(:right))
  }

  (left, top, picture) = (crop.cut(:left), crop.cut(:top), crop.picture())
  is_inside = top <= y < top + picture.height
  y += 1
  if is_inside {
    _ = print_row(printer, row[6 * left..6 * (left + picture.width)], edit encoder, write)
  }
}

pub fn write_picture<E>(from: Scan, crop: Crop, printer: Printer, write: fn([u8]) fails E) {
  // Every row of the scan is passed on, with its own number.
  claim if succeeds { print_inside.calls.size == scan.give_row.calls.size }
  claim if succeeds { print_inside.calls.size == from.layout.height }
  claim before print_inside(_, y, _, _, _, _) { y == print_inside.calls.size }
  claim never uses print_row except [print_inside]

  // The picture is the scan less its margins, and is shown as the sheet says.
  claim before png.Encoder.start(header, _) {
    crop.scan == from.dimensions()
      and header.orientation == crop.orientation
      and header.width == from.layout.width - crop.cut(:left) - crop.cut(:right)
      and header.height == from.layout.height - crop.cut(:top) - crop.cut(:bottom)
  }

  from.check_dimensions(crop.scan)  // The margins may not fit a scan that has been replaced.
  Dimensions { width, height } = crop.picture()
  header = png.Header { width, height, orientation: crop.orientation }
  var encoder = png.Encoder.start(header, write), y = 0
  from.each_row(row => print_inside(crop, edit y, row, printer, edit encoder, write))
  prove y == print_inside.calls.size  // The prover then tries this in each of the scan's loops.

  encoder.finish(write)
}
