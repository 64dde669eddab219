// Manual corrections, which an operator locks by listing them in locks.csv beside the scans.
import csv
import ./color { per_channel }
import ./failure { Failure }
import ./recipe { Correction, Stops }

// A value that's none stays automatic.
pub data Lock { exposure: Stops? = none, filters: [Stops?; 3] = [none, none, none] }

pub spec fn Lock.is_honored_by(self, correction: Correction) -> Bool {
  (@exposure is none or @exposure == correction.exposure) and every channel in 0..3 {
    @filters[channel] is none or @filters[channel] == correction.filters[channel]
  }
}

pub fn Lock.apply(self, automatic: Correction) -> Correction {
  claim @is_honored_by(result)

  // A lock changes nothing that it doesn't name.
  claim if @exposure is none { result.exposure == automatic.exposure }
  claim every channel in 0..3 {
    if @filters[channel] is none { result.filters[channel] == automatic.filters[channel] }
  }

  Correction {
    exposure: @exposure else automatic.exposure,
    filters: per_channel(channel => @filters[channel] else automatic.filters[channel]),
  }
}

data Row { scan: Text, exposure: Stops?, red: Stops?, green: Stops?, blue: Stops? }

Row is csv.Csv

pub type Locks { by_scan: Map<Text, Lock> }

pub fn Locks.new() -> Locks { Locks { by_scan: Map() } }

pub fn is_locks_file(file_name: Str) -> Bool { file_name.equals_no_case_ascii("locks.csv") }

// Fails for any row that couldn't be honored, so that a slip of the keyboard never drops a lock.
pub fn Locks.add_file(edit self, text: Str, scans: [Text]) {
  rows = csv.decode<Row>(text, ',') catch e { fail Failure { message: "locks.csv: {e}" } }
  for row in rows {
    lock = Lock { exposure: row.exposure, filters: [row.red, row.green, row.blue] }
    if row.scan.is_empty() and lock == Lock {} { continue }  // This is a spreadsheet's blank row.
    if not scans.has(row.scan) {
      fail Failure { message: "locks.csv: the roll has no scan named \"{row.scan}\"" }
    }

    if @by_scan.has(row.scan) {
      fail Failure { message: "locks.csv: {row.scan} is listed twice" }
    }

    @by_scan[row.scan] = lock
  }
}

pub fn Locks.for_scan(self, file_name: Str) -> Lock { @by_scan.get(file_name) else Lock {} }
