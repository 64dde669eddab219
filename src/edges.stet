// Finds the film's edge and the holder around one frame, as its scan is stored.
import ./color { Color, red }
import ./crop { Side }
import ./middle { measure_lines, middle_lines }
import ./preview { Cell, Preview, cell_side }
import ./tiff { Dimensions, Extent }

// A margin also takes this many lines of cells inside the border.
const inner_lines = 2

// Unlike a lock, a margin that's found is within its scan.
pub type Inset = Int where 0 <= it < 1 << 31

// The left and right margins, or the top and bottom ones.
pub data Pair { first: Inset, last: Inset }

pub fn Pair.total(self) -> Int { @first + @last }

pub fn Pair.is_within_quarters(self, length: Extent) -> Bool {
  @first <= length / 4 and @last <= length / 4
}

// A frame's own margins.
pub data Edges { scan: Dimensions, across: Pair, down: Pair }
  where across.is_within_quarters(scan.width) and down.is_within_quarters(scan.height)

pub spec fn Edges.on(self, stored: Side) -> Inset {
  match stored {
    :left => @across.first
    :top => @down.first
    :right => @across.last
    :bottom => @down.last
  }
}

fn is_outside(cell: Cell, base: Color) -> Bool {
  is_clear = [0, 1, 2].all(channel => 5 * Int(cell[channel]) >= 4 * base[channel])
  is_holder = 100 * Int(cell[red]) <= base[red]
  is_clear or is_holder
}

fn is_border(line: [Cell], base: Color) -> Bool {
  10 * line.count(cell => is_outside(cell, base)) >= 9 * line.size
}

// The margins at the ends of `length` pixels, given which of their lines of cells are border.
fn Pair.of(borders: [Bool], length: Extent, side: Extent) -> Pair {
  measured = middle_lines(borders.size)
  (start, end) = (measured[0], measured[0] + measured.size)
  before = borders[..start].find_last_where(border => border)
  after = borders[end..].find(true)
  first = if before is some(line) { (line + 1 + inner_lines) * side } else { 0 }
  last = if after is some(past) { length - (end + past - inner_lines) * side } else { 0 }
  Pair { first: min(first, length / 4), last: min(last, length / 4) }
}

pub fn Edges.of(preview: Preview, scan: Dimensions, base: Color) -> Edges {
  claim result.scan == scan

  borders = measure_lines(preview, line => is_border(line, base))
  side = cell_side(scan.width, scan.height)
  Edges {
    scan,
    across: Pair.of(borders.columns, scan.width, side),
    down: Pair.of(borders.rows, scan.height, side),
  }
}
