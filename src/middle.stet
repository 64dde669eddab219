// The part of a preview that's measured.
import ./preview { Cell, Preview }

// The middle two thirds of a scan's rows or columns, which are clear of the holder and the sprocket
// holes.
pub fn middle_lines(count: Int) -> List<Int> {
  margin = count / 6
  List.filled_by(count - 2 * margin, at => margin + at)
}

pub fn middle_cells(preview: Preview) -> List<Cell> {
  columns = middle_lines(preview.columns)
  middle_lines(preview.rows).flat_map(y => columns.map(x => preview.cell(x, y)))
}

// What was found in each of a preview's columns and rows, from its top left.
pub data Lines<T> { columns: List<T>, rows: List<T> }

// Passes the middle of every column and every row to `measure`.
pub fn measure_lines<T: Plain>(preview: Preview, measure: fn([Cell]) -> T) -> Lines<T> {
  (columns, rows) = (middle_lines(preview.columns), middle_lines(preview.rows))
  Lines {
    columns: List.filled_by(preview.columns, x => measure(rows.map(y => preview.cell(x, y)))),
    rows: List.filled_by(preview.rows, y => measure(columns.map(x => preview.cell(x, y)))),
  }
}
