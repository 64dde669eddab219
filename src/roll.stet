// Reads a roll's folder, and grades its frames. Nothing is written until all of this has succeeded.
import cores
import io
import unicode
import ./balance { Balance }
import ./color { Color }
import ./failure { Failure }
import ./grade { Grade }
import ./locks { Locks }
import ./preview { Preview }
import ./reading { Reading }
import ./scan { Scan }
import ./tiff

// What the first pass over a scan finds. A frame's name is its file's, without the extension.
pub data Survey {
  name: Text,
  file_name: Text,
  orientation: tiff.Orientation,
  preview: Preview,
  reading: Reading,
}

pub data Frame { survey: Survey, grade: Grade }

// `balance` is none if every frame is blank.
pub data Roll { frames: List<Frame>, balance: Balance? }

// Returns none for a file that isn't a scan. A Mac leaves hidden files such as ._01.tif beside
// them.
fn frame_name(file_name: Str) -> Str? {
  (name, some(extension)) = file_name.cut_last('.') else return none
  is_tiff = extension.lower_ascii() is "tif" | "tiff"
  if is_tiff and not file_name.starts_with(".") { name } else { none }
}

// Returns each scan's frame name and file name. Case is ignored, since some disks ignore it.
fn scans_among(file_names: [Text]) -> List<(Text, Text)> {
  var scans = Map<Text, (Text, Text)>()
  for file_name in file_names {
    name = frame_name(file_name) else continue
    key = unicode.name_key(name)
    if scans.get(key) is some((_, other)) {
      fail Failure { message: "{other} and {file_name} name the same frame" }
    }

    scans[key] = (name, file_name)
  }

  if scans.is_empty() {
    fail Failure { message: "the roll's folder has no .tif or .tiff files" }
  }

  scans.values()
}

// Opens one of a roll's scans for `use_scan`, and names the file if it turns out to be unreadable.
pub fn with_scan<T: Owned>(
  folder: Path,
  file_name: Str,
  use_scan: fn(Scan) -> T fails io.Error | tiff.Problem,
) -> T {
  use_scan(Scan.open("{folder}/{file_name}")) catch tiff.Problem(problem) {
    fail Failure { message: "{file_name}: {problem.message}" }
  }
}

fn Survey.of(folder: Path, name: Str, file_name: Str) -> Survey {
  with_scan(folder, file_name, scan => {
    preview = Preview.of(scan.layout.width, scan.layout.height, use_row => scan.each_row(use_row))
    Survey {
      name,
      file_name,
      orientation: scan.layout.orientation,
      reading: Reading.of(preview),
      preview,
    }
  })
}

fn balance_of(surveys: [Survey], given_base: Color?) -> Balance? {
  match balance.of_roll(surveys.map(survey => survey.reading), given_base) {
    :balanced(found) => found
    :all_blank => none
    :no_clear_strip => fail Failure {
      message: "no picture has a clear strip of film beside it: scan a wider border, or pass --base",
    }
  }
}

pub fn Roll.read(folder: Path, given_base: Color?) -> Roll {
  file_names = io.list_names(folder)
  scans = scans_among(file_names)
  var roll_locks = Locks.new()
  for file_name in file_names.filter(name => locks.is_locks_file(name)) {
    roll_locks.add_file(io.read_text("{folder}/{file_name}"), scans.map(((_, file)) => file))
  }

  surveys = cores.map(scans, ((name, file_name)) => Survey.of(folder, name, file_name))
  roll_balance = balance_of(surveys, given_base)
  var frames = List<Frame>()
  for survey in take surveys {
    frame_grade = Grade.of(survey.reading, roll_balance, roll_locks.for_scan(survey.file_name))
    frames.push(Frame { survey, grade: frame_grade })
  }

  Roll { frames, balance: roll_balance }
}
