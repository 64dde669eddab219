// Guards the output folder against other runs, other rolls and being moved.
import io
import ./failure { Failure }
import ./roll { Roll }
import ./sheet

// A folder's name can pass to another roll's folder at any time. So it's opened once, as early as
// it exists, and all that's done in it goes through that one handle.
pub type OutputFolder { path: Path, existing: io.Folder? }

// A run calls this before all else, since measuring the scans takes time. It makes no folder.
pub fn OutputFolder.find(path: Path) -> OutputFolder {
  existing: io.Folder? = io.Folder.open_to_edit(path) catch io.Error {
    reason: :missing | :not_folder,
    ..,
  } {
    none
  }

  OutputFolder { path, existing }
}

// Other runs wait until this is dropped, since two at once would leave some pictures from each.
pub type Turn { pub readonly folder: io.Folder, lock: io.Lock }

// Makes the folder if there was none, and waits for other runs to finish with it. Fails if the roll
// mustn't then be saved there.
pub fn OutputFolder.take_turn(take self, roll: Roll, scans: Path) -> Turn {
  claim never uses files except [files.read, io.Folder.open_or_create, io.Folder.lock]
  claim io.Folder.lock.calls.size <= 1
  claim if succeeds { is_locked(result.folder) }

  // Rules 5 and 6: once it has its turn, it finds no PNG in the folder but the roll's own.
  claim before io.Folder.list_names(listed, _) { is_locked(listed) }
  claim if succeeds {
    any io.Folder.list_names(_, below) returned names {
      below == "" and has_only_pictures_of(names, roll)
    }
  }

  OutputFolder { path, existing } = take self
  folder = existing else io.Folder.open_or_create(path)
  lock = folder.lock()
  roll.check_unchanged(scans)  // A run that read the roll later may have had its turn already.
  check_has_name(folder, path)
  check_spares_scans(roll, folder)
  check_no_other_pictures(roll, folder.list_names())
  Turn { folder, lock }
}

spec fn is_locked(folder: io.Folder) -> Bool {
  any io.Folder.lock(locked, _, _) returned _ { identical(locked, folder) }
}

// A folder that has been put aside may hold a finished roll.
fn check_has_name(folder: io.Folder, out: Path) {
  if not ((folder.stat(), io.stat(out)) is (some(own), some(named)) and own.is_same_file(named)) {
    fail Failure { message: "the output folder was moved or replaced during the run" }
  }
}

// A scan may be a link to a file of any name.
fn check_spares_scans(roll: Roll, folder: io.Folder) {
  for name in roll.frames.map(frame => frame.picture_name()) + [sheet.file_name] {
    existing = folder.stat(name) else continue
    if roll.frames.first_where(frame => frame.survey.stat.is_same_file(existing)) is some(frame) {
      fail Failure { message: "saving {name} would replace the scan {frame.survey.file_name}" }
    }
  }
}

spec fn has_only_pictures_of(names: [Text], roll: Roll) -> Bool {
  every name in names {
    if name.lower_ascii().ends_with(".png") and not name.starts_with(".") {
      any frame in roll.frames { name == frame.picture_name() }
    }
  }
}

// A picture that's left from another roll would be mailed to the wrong customer.
fn check_no_other_pictures(roll: Roll, names: [Text]) {
  claim succeeds == has_only_pictures_of(names, roll)

  for name in names {
    is_visible_png = name.lower_ascii().ends_with(".png") and not name.starts_with(".")
    if is_visible_png and not roll.frames.any(frame => frame.picture_name() == name) {
      fail Failure {
        message: "the output folder holds {name}, which isn't one of this roll's pictures: move it, or use another folder",
      }
    }
  }
}
