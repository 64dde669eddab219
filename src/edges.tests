const base: Color = [30_000, 20_000, 10_000]
const clear: Cell = [30_000, 20_000, 10_000]
const dyed: Cell = [9_000, 6_000, 3_000]

fn is_outside_base(cell: Cell) -> Bool { is_outside(cell, base) }

test is_outside_base {
  [24_000, 16_000, 8_000]  => true
  [23_999, 20_000, 10_000] => false
  [30_000, 15_999, 10_000] => false
  [30_000, 20_000, 7_999]  => false
  [65_535, 65_535, 65_535] => true
  [300, 9_000, 9_000]      => true
  [301, 1, 1]              => false
}

test "a line is border if nine tenths of it are outside" {
  expect is_border(List.filled(9, clear) + [dyed], base)
  expect not is_border(List.filled(17, clear) + [dyed, dyed], base)
}

// The pair of a scan whose cells are 4 pixels square, if just these lines are border.
fn pair_with(length: Extent, lines: [Int]) -> (Int, Int) {
  pair = Pair.of(List.filled_by(length.ceil_div(4), line => lines.has(line)), length, 4)
  (pair.first, pair.last)
}

test "a margin ends two lines inside the innermost border that's not in the middle" {
  expect pair_with(240, []) == (0, 0)
  expect pair_with(240, [0, 59]) == (12, 12)
  expect pair_with(240, [1, 5, 52, 58]) == (32, 40)
  expect pair_with(240, [9, 50]) == (48, 48)
  expect pair_with(240, [10, 30, 49]) == (0, 0)
}

test "a last line that's narrower takes fewer pixels" { expect pair_with(237, [0, 59]) == (12, 9) }

test "a margin is at most a quarter of the scan, and five lines are all middle" {
  expect pair_with(47, [1, 10]) == (11, 11)
  expect pair_with(20, [0, 1, 2, 3, 4]) == (0, 0)
}

test "only the middle two thirds of a line count, and a large scan has larger cells" {
  cells = List.filled_by(360 * 60, at => {
    (x, y) = (at % 360, at / 360)
    if (x == 4 and 10 <= y < 50) or (y == 58 and 60 <= x < 300) { clear } else { dyed }
  })

  scan = Dimensions { width: 3600, height: 595 }
  expect Edges.of(Preview { columns: 360, rows: 60, cells }, scan, base)
    == Edges { scan, across: Pair { first: 70, last: 0 }, down: Pair { first: 0, last: 35 } }
}
