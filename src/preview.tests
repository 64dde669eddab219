// The preview of a scan whose pixel at x, y has the samples 10 x, 10 y and `blue`.
fn preview_of_ramps(width: Int, height: Int, blue: u16) -> Preview {
  Preview.of(width, height, use_row => {
    for y in 0..height {
      var row = List<u8>()
      for x in 0..width {
        for sample in [u16(10 * x), u16(10 * y), blue] { row.put_le16(sample) }
      }

      use_row(row)
    }
  })
}

test "a cell is the mean of its pixels, and those at the edges have fewer" {
  expect preview_of_ramps(6, 5, 65_535) == Preview {
    columns: 2,
    rows: 2,
    cells: [[15, 15, 65_535], [45, 15, 65_535], [15, 40, 65_535], [45, 40, 65_535]],
  }
}

test "a scan of one black pixel has one cell of the faintest light" {
  expect preview_of_ramps(1, 1, 0).cells == [[1, 1, 1]]
}

test "a large scan has larger cells" {
  preview = preview_of_ramps(3600, 20, 7)
  expect (preview.columns, preview.rows) == (360, 2)
  expect preview.cell(359, 1) == [35_945, 145, 7]
}
