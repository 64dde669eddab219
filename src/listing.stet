// Finds the scans and the locks in a roll's folder, by their names.
import io
import unicode
import ./failure { Failure }
import ./locks { Locks, Row }

// A frame's name is its file's, without the extension.
pub data ScanName { frame: Text, file: Text }

// What a roll's folder held at one moment.
pub type Listing {
  pub readonly folder: Path,
  pub readonly file_names: List<Text>,
  pub readonly scans: List<ScanName>,
}

pub fn Listing.read(folder: Path) -> Listing {
  file_names = io.list_names(folder)
  Listing { folder, scans: scans_among(file_names), file_names }
}

pub fn Listing.scan_files(self) -> List<Text> { @scans.map(scan => scan.file) }

// Returns none for a file that isn't a scan. A Mac leaves hidden files such as ._01.tif beside
// them.
pub fn frame_name(file_name: Str) -> Str? {
  (name, some(extension)) = file_name.cut_last('.') else return none
  is_tiff = extension.lower_ascii() is "tif" | "tiff"
  if is_tiff and not file_name.starts_with(".") { name } else { none }
}

// Fails if two scans name the same frame. Case is ignored, since some disks ignore it.
fn scans_among(file_names: [Text]) -> List<ScanName> {
  claim if succeeds {
    every file_name in file_names {
      frame_name(file_name) is none or any scan in result { scan.file == file_name }
    }
  }

  claim if succeeds {
    every at, scan in result {
      every earlier in result[..at] { earlier.frame != scan.frame }
    }
  }

  var scans = Map<Text, ScanName>()
  for at, file_name in file_names {
    invariant every key, scan in scans { key == unicode.name_key(scan.frame) }
    invariant every done in file_names[..at] {
      if frame_name(done) is some(name) {
        scans.get(unicode.name_key(name)) is some(scan) and scan.file == done
      }
    }

    name = frame_name(file_name) else continue
    key = unicode.name_key(name)
    if scans.get(key) is some(other) {
      fail Failure { message: "{other.file} and {file_name} name the same frame" }
    }

    scans[key] = ScanName { frame: name, file: file_name }
  }

  if scans.is_empty() {
    fail Failure { message: "the roll's folder has no .tif or .tiff files" }
  }

  scans.values()
}

pub fn Listing.read_locks(self) -> Locks {
  // Every file of locks is read, and each of its rows is among the locks.
  claim if succeeds { has_read_locks(@folder, @file_names) }
  claim if succeeds {
    every read_lock_rows(_, _) returned rows { result.has_rows(rows, @scan_files()) }
  }

  check_no_misnamed_locks(@folder, @file_names)
  var all_rows = List<Row>()
  for file_name in @file_names {
    invariant every read_lock_rows(_, _) returned rows {
      every row in rows { all_rows.has(row) }
    }

    if locks.is_locks_file(file_name) { all_rows.append(read_lock_rows(@folder, file_name)) }
  }

  Locks.of(all_rows, @scan_files())
}

// Each of these names that's a locks.csv has been read from the folder.
pub spec fn has_read_locks(folder: Path, names: [Text]) -> Bool {
  every name in names {
    not locks.is_locks_file(name)
      or any read_lock_rows(from, file_name) returned _ { from == folder and file_name == name }
  }
}

pub fn read_lock_rows(folder: Path, file_name: Str) -> List<Row> {
  locks.rows_in(io.read_text("{folder}/{file_name}"))
}

// Corrections that were saved under the wrong name would be dropped.
fn check_no_misnamed_locks(folder: Path, file_names: [Text]) {
  if file_names.any(name => locks.is_locks_file(name)) { return }
  misnamed = file_names.filter(name => {
    locks.is_like_locks_file(name) and io.stat("{folder}/{name}")?.kind != :folder
  })

  if not misnamed.is_empty() {
    fail Failure {
      message: "the roll has no locks.csv, but it has {misnamed.join(", ")}: save any corrections as locks.csv",
    }
  }
}
