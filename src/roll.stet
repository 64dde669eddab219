// Reads a roll's folder, and grades its frames. Nothing is written until all of this has succeeded.
part roll_proofs

import io
import ./balance { Balance }
import ./color { Color, dye_densities, mean }
import ./dispute { check_base_is_undisputed, rival_strip }
import ./edges { Edges }
import ./failure { Failure }
import ./frame { Frame, crop_of }
import ./grade { Grade }
import ./listing { Listing, frame_name, has_read_locks, read_lock_rows }
import ./locks { Lock, Locks, Row }
import ./preview { Preview }
import ./reading { Reading }
import ./scan { with_scan }
import ./survey { Survey, find_edges, survey_all }
import ./tiff { Dimensions }
import ./usual { Usual }

// What the user asked of a run, with --base, --crop and --skip-blank.
pub data Choices { base: Color? = none, finds_margins: Bool = false, skips_blank: Bool = false }

// `balance` is none if every frame is blank and no base was given.
pub type Roll {
  pub readonly frames: List<Frame>,
  pub readonly balance: Balance?,
  pub readonly choices: Choices,
  usual: Usual,
}
  // The balance is the one that the frames' own readings give.
  claim balance.of_roll(readings_of(@frames), @choices.base) returns _
  claim identical(balance.of_roll(readings_of(@frames), @choices.base), outcome_of(@balance))

  // Each frame's grade comes from the roll's balance, its own reading and its lock, and nothing
  // else.
  claim every frame in @frames {
    identical(frame.grade, Grade.of(frame.survey.reading, @balance, frame.grade.lock))
  }

  // Each frame's crop comes from the roll's base and usual pairs, its own scan and its lock, and
  // nothing else.
  claim @usual == Usual.of(edges_of(@frames))
  claim every frame in @frames {
    frame.survey.edges(base_for_edges(@balance, @choices)) returns _
  }
  claim every frame in @frames {
    frame.edges == frame.survey.edges(base_for_edges(@balance, @choices))
  }
  claim every frame in @frames {
    crop_of(frame.survey, frame.edges, @usual, frame.grade.lock) == frame.crop
  }

  // Rule 3: each frame's crop is of its own scan, and has the margins that its lock gives.
  claim every frame in @frames {
    frame.crop.scan == frame.survey.dimensions
      and frame.crop.orientation == frame.survey.orientation
      and frame.crop.honors(frame.grade.lock.margins)
  }

  // Nothing is clearer than unexposed film, so no picture's strip is much clearer than a base that
  // was measured.
  claim if @choices.base is none and @balance is some(found) {
    every frame in @frames {
      if frame.grade.verdict is not :blank and frame.survey.reading.clear_strip is some(strip) {
        not (mean(dye_densities(found.base, strip)) > 0.1)
      }
    }
  }

// A skipped frame is on the sheet, but has no picture. Whoever locked a frame saw something in it.
pub fn Roll.skips(self, frame: Frame) -> Bool {
  @choices.skips_blank and frame.grade.verdict is :blank and frame.grade.lock == Lock {}
}

spec fn outcome_of(roll_balance: Balance?) -> balance.Outcome {
  if roll_balance is some(found) { :balanced(found) } else { :all_blank }
}

spec fn readings_of(frames: [Frame]) -> [Reading] { frames.map(frame => frame.survey.reading) }

spec fn edges_of(frames: [Frame]) -> [Edges?] { frames.map(frame => frame.edges) }

// The base to find edges by. Without --crop there's none, and so every automatic margin is 0.
fn base_for_edges(roll_balance: Balance?, choices: Choices) -> Color? {
  if choices.finds_margins { roll_balance?.base } else { none }
}

fn Roll.of(take surveys: List<Survey>, choices: Choices, roll_locks: Locks) -> Roll {
  claim if choices.base is not none { succeeds or crop_of returned none }

  claim if succeeds {
    result.choices == choices and result.frames.size == (old surveys).size
  }

  claim if succeeds {
    every at, frame in result.frames {
      frame.survey == (old surveys)[at]
        and frame.grade.lock == roll_locks.for_scan(frame.survey.file_name)
    }
  }

  readings = surveys.map(survey => survey.reading)
  roll_balance: Balance? = match balance.of_roll(readings, choices.base) {
    :balanced(found) => found
    :all_blank => none
    :no_clear_strip => fail Failure {
      message: "no picture has a clear strip of film beside it: scan a wider border, or pass --base",
    }
  }

  if choices.base is none and roll_balance is some(found) {
    check_base_is_undisputed(surveys, found.base)
  }

  edge_base = base_for_edges(roll_balance, choices)
  own = surveys.map(survey => survey.edges(edge_base))
  roll_usual = Usual.of(own)
  var frames = List<Frame>()
  for at, survey in take surveys {
    lock = roll_locks.for_scan(survey.file_name)
    frames.push(Frame.of(survey, roll_balance, own[at], roll_usual, lock))
  }

  prove identical(readings_of(frames), readings)
  prove identical(edges_of(frames), own)
  prove if choices.base is none and roll_balance is some(found) {
    every frame in frames { rival_strip(frame.survey.reading, found.base) is none }
  }

  Roll { frames, balance: roll_balance, choices, usual: roll_usual }
}

// The roll has the scan that each row names, and prints it with the row's values. Only a row with
// no value at all may have its frame skipped.
spec fn Roll.honors(self, rows: [Row]) -> Bool {
  every row in rows {
    row.is_empty() or any frame in @frames {
      frame.survey.file_name == row.scan
        and row.is_honored_by(frame.grade.recipe.correction)
        and row.is_cut_by(frame.crop)
        and (row.lock() == Lock {} or not @skips(frame))
    }
  }
}

pub fn Roll.read(folder: Path, choices: Choices = Choices {}) -> Roll {
  claim never uses files except [files.read]
  claim if succeeds { result.choices == choices }

  // A base that the user gives is the one that every frame is printed with.
  claim if succeeds and choices.base is some(base) {
    every frame in result.frames { frame.grade.recipe.base == base }
  }

  // Every scan in the folder is a frame, and no two frames' pictures have the same name.
  claim if succeeds {
    any io.list_names(path) returned names {
      path == folder and every name in names {
        frame_name(name) is none or any frame in result.frames { frame.survey.file_name == name }
      }
    }
  }

  claim if succeeds {
    every at, frame in result.frames {
      every earlier in result.frames[..at] { earlier.survey.name != frame.survey.name }
    }
  }

  // Rule 3: every locks.csv in the folder is read, and each of its rows reaches its own frame.
  claim if succeeds {
    any io.list_names(path) returned names { path == folder and has_read_locks(folder, names) }
  }

  claim if succeeds {
    every read_lock_rows(_, _) returned rows { result.honors(rows) }
  }

  listed = Listing.read(folder)
  roll_locks = listed.read_locks()
  roll = Roll.of(survey_all(folder, listed.scans), choices, roll_locks)
  prove every at, frame in roll.frames { frame.survey.file_name == listed.scan_files()[at] }
  roll
}

// Fails unless the folder still has the scans and the locks that this roll was graded from.
pub fn Roll.check_unchanged(self, folder: Path) {
  listed = Listing.read(folder)
  if listed.scan_files() != @frames.map(frame => frame.survey.file_name) {
    fail Failure { message: "a scan was added or removed during the run" }
  }

  // This comes second, or a lock on a scan that's gone would be blamed in its place.
  roll_locks = listed.read_locks()
  for frame in @frames {
    if roll_locks.for_scan(frame.survey.file_name) != frame.grade.lock {
      fail Failure { message: "locks.csv changed during the run" }
    }

    with_scan(folder, frame.survey.file_name, scan => scan.check_unchanged(frame.survey.stat))
  }
}
