// Manual corrections, which an operator locks by listing them in locks.csv beside the scans.
import csv
import unicode
import ./color { per_channel }
import ./crop { Crop, LockedMargins, Pixels }
import ./failure { Failure }
import ./recipe { Correction, Stops }

// A value that's none stays automatic.
pub data Lock {
  exposure: Stops? = none,
  filters: [Stops?; 3] = [none, none, none],
  margins: LockedMargins = LockedMargins {},
}

pub spec fn Lock.is_honored_by(self, correction: Correction) -> Bool {
  (@exposure is none or @exposure == correction.exposure) and every channel in 0..3 {
    @filters[channel] is none or @filters[channel] == correction.filters[channel]
  }
}

pub fn Lock.apply(self, automatic: Correction) -> Correction {
  claim @is_honored_by(result)

  // A lock changes nothing that it doesn't name.
  claim if @exposure is none { result.exposure == automatic.exposure }
  claim every channel in 0..3 {
    if @filters[channel] is none { result.filters[channel] == automatic.filters[channel] }
  }

  Correction {
    exposure: @exposure else automatic.exposure,
    filters: per_channel(channel => @filters[channel] else automatic.filters[channel]),
  }
}

pub data Row {
  scan: Text,
  exposure: Stops?,
  red: Stops?,
  green: Stops?,
  blue: Stops?,
  left: Pixels?,
  top: Pixels?,
  right: Pixels?,
  bottom: Pixels?,
}

Row is csv.Csv

// Spreadsheets save such rows.
pub fn Row.is_empty(self) -> Bool {
  // Skipping such a row never drops a value.
  claim if result { @lock() == Lock {} }

  @scan.is_empty()
    and @exposure is none
    and @red is none
    and @green is none
    and @blue is none
    and @left is none
    and @top is none
    and @right is none
    and @bottom is none
}

pub spec fn Row.is_honored_by(self, correction: Correction) -> Bool {
  (@exposure is none or @exposure == correction.exposure)
    and (@red is none or @red == correction.filters[color.red])
    and (@green is none or @green == correction.filters[color.green])
    and (@blue is none or @blue == correction.filters[color.blue])
}

pub spec fn Row.is_cut_by(self, crop: Crop) -> Bool {
  (@left is none or @left == crop.shown(:left).pixels)
    and (@top is none or @top == crop.shown(:top).pixels)
    and (@right is none or @right == crop.shown(:right).pixels)
    and (@bottom is none or @bottom == crop.shown(:bottom).pixels)
}

pub fn Row.lock(self) -> Lock {
  Lock {
    exposure: @exposure,
    filters: [@red, @green, @blue],
    margins: LockedMargins { left: @left, top: @top, right: @right, bottom: @bottom },
  }
}

pub fn is_locks_file(file_name: Str) -> Bool { file_name.equals_no_case_ascii("locks.csv") }

// Whether a file may have been meant as locks.csv, as locks.csv.txt was and Lockwood.txt wasn't.
pub fn is_like_locks_file(file_name: Str) -> Bool {
  name = file_name.lower_ascii()
  if name.cut_last('.').1 is some("tif" | "tiff" | "png") { return false }
  rest = (name.strip_prefix("locks") else name.strip_prefix("lock")) else return false
  not (rest.bytes.decode_char(0) is some((next, _)) and unicode.is_letter(next))
}

fn is_known_column(name: Str) -> Bool {
  csv.column_names<Row>().has(name) or name.lower_ascii().starts_with("note")
}

// Decoding skips a column such as "cyan", which would drop the corrections in it.
fn check_other_columns_are_empty(text: Str) {
  var reader = csv.named_reader(text, ',')
  while reader.next() {
    for at, name in reader.names {
      if not is_known_column(name) and not reader.row[at].is_blank() {
        fail Failure {
          message: "locks.csv: \"{name}\" isn't exposure, red, green, blue, left, top, right, bottom or note, on line {reader.line}",
        }
      }
    }
  }
}

pub fn rows_in(text: Str) -> List<Row> {
  options = csv.RecordOptions { allow_missing: ["left", "top", "right", "bottom"] }
  rows = csv.decode<Row>(text, ',', options) catch e { fail Failure { message: "locks.csv: {e}" } }
  check_other_columns_are_empty(text) catch csv.ParseError(_) { panic("this text was just parsed") }
  rows
}

pub type Locks { by_scan: Map<Text, Lock> }

pub fn Locks.for_scan(self, file_name: Str) -> Lock { @by_scan.get(file_name) else Lock {} }

// Each row is the lock of the scan that it names, which is one of `scans`.
pub spec fn Locks.has_rows(self, rows: [Row], scans: [Text]) -> Bool {
  every row in rows {
    row.is_empty() or (scans.has(row.scan) and @by_scan.get(row.scan) == row.lock())
  }
}

// Fails for any row that couldn't be honored, so that a slip of the keyboard never drops a lock.
pub fn Locks.of(rows: [Row], scans: [Text]) -> Locks {
  claim if succeeds { result.has_rows(rows, scans) }

  // A scan that no row names stays automatic.
  claim if succeeds {
    every scan in scans {
      result.for_scan(scan) == Lock {} or any row in rows { row.scan == scan }
    }
  }

  var locks = Locks { by_scan: Map() }
  for row in rows {
    if row.is_empty() { continue }
    if not scans.has(row.scan) {
      fail Failure { message: "locks.csv: the roll has no scan named \"{row.scan}\"" }
    }

    if locks.by_scan.has(row.scan) {
      fail Failure { message: "locks.csv: {row.scan} is listed twice" }
    }

    locks.by_scan[row.scan] = row.lock()
  }

  locks
}
