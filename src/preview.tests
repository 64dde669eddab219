// The preview of a scan whose pixel at x, y has the samples 10 x, 10 y and `blue`.
fn preview_of_ramps(width: Int, height: Int, blue: u16) -> Preview {
  Preview.of(width, height, use_row => {
    for y in 0..height {
      var row = List<u8>()
      for x in 0..width {
        for sample in [u16(10 * x), u16(10 * y), blue] { row.put_le16(sample) }
      }

      use_row(row)
    }
  })
}

test "a cell is the mean of its pixels, and those at the edges have fewer" {
  expect preview_of_ramps(6, 5, 65_535) == Preview {
    columns: 2,
    rows: 2,
    cells: [[15, 15, 65_535], [45, 15, 65_535], [15, 40, 65_535], [45, 40, 65_535]],
  }
}

test "a scan of one black pixel has one cell of the faintest light" {
  expect preview_of_ramps(1, 1, 0).cells == [[1, 1, 1]]
}

test "a large scan has larger cells" {
  preview = preview_of_ramps(3600, 20, 7)
  expect (preview.columns, preview.rows) == (360, 2)
  expect preview.cell(359, 1) == [35_945, 145, 7]
}

// The plain version, for a scan whose samples are `sample_at(x, y, channel)`.
fn plain_cells(
  side: Int,
  width: Int,
  height: Int,
  sample_at: fn(Int, Int, Int) -> u16,
) -> List<Cell> {
  var cells = List<Cell>()
  for top in 0..height by side {
    for left in 0..width by side {
      cells.push(per_channel(channel => {
        var total = 0, count = 0
        for y in top..min(top + side, height) {
          for x in left..min(left + side, width) {
            total += sample_at(x, y, channel)
            count += 1
          }
        }

        u16(max((total + count / 2) / count, 1))
      }))
    }
  }

  cells
}

type Side = Int where 1 <= it <= 24
type Length = Int where 1 <= it <= 80

test "it matches the plain version" (side: Side, width: Length, height: Length, seed: u16) {
  fast = with_side(side, width, height, use_row => {
    for y in 0..height {
      var row = List<u8>()
      for at in 0..3 * width { row.put_le16(noise(seed, at / 3, y, at % 3)) }
      use_row(row)
    }
  })

  expect fast.cells
    == plain_cells(side, width, height, (x, y, channel) => noise(seed, x, y, channel))
}

fn noise(seed: Int, x: Int, y: Int, channel: Int) -> u16 {
  u16.wrap((seed + 977 * y + 3 * x + channel).pow(3) / 11)
}

test "the brightest samples don't overflow the sums of the largest cells" {
  side = each(max_vector_side, 2 * max_vector_side)
  row = List.filled(pixel_bytes * (side + 8), u8(255))
  preview = with_side(side, side + 8, side, use_row => {
    for _ in 0..side { use_row(row) }
  })

  expect preview.cells == [[65_535; 3], [65_535; 3]]
}
