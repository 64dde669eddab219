// Writes a graded roll's pictures and its sheet.
import cores
import io
import ./failure { Failure }
import ./fast_print { Printer }
import ./frame { Frame }
import ./large_file
import ./locks { Lock }
import ./picture { print_inside, print_row, write_picture }
import ./png
import ./roll { Roll }
import ./scan { Scan, with_scan }
import ./sheet

pub type Version = fast | plain

fn save_picture(scan: Scan, frame: Frame, version: Version, folder: io.Folder) {
  recipe = frame.grade.recipe
  printer = if version is :fast { Printer.fast(recipe) } else { Printer.plain(recipe) }
  large_file.save(folder, frame.picture_name(), write => {
    write_picture(scan, frame.crop, printer, write)
    scan.check_unchanged(frame.survey.stat)  // Coming last, this covers both passes over the scan.
  })
}

fn save_frame(frame: Frame, scans: Path, version: Version, folder: io.Folder) {
  // A frame's picture is printed from its own scan, with its own settings, under its own name.
  claim before with_scan<()>(from, file_name, _) {
    from == scans and file_name == frame.survey.file_name
  }

  claim before print_row(printer, _, _, _) { identical(printer.recipe, frame.grade.recipe) }
  claim before print_row(printer, _, _, _) { version is :fast or not printer.is_fast() }
  claim before write_picture(_, crop, _, _) { crop == frame.crop }
  claim before print_inside(crop, _, _, _, _, _) { crop == frame.crop }
  claim before large_file.save(_, name, _, _) { name == "{frame.survey.name}.png" }
  claim if succeeds { large_file.save returned _ }
  claim never uses png.Encoder.add_row except [print_row]

  with_scan(scans, frame.survey.file_name, scan => save_picture(scan, frame, version, folder))
}

// Leaves a frame with no picture, even if an earlier run saved one.
fn skip_frame(frame: Frame, scans: Path, folder: io.Folder) {
  claim before large_file.remove(_, name) { name == "{frame.survey.name}.png" }
  claim if succeeds { large_file.remove returned _ }

  // A scan that has been replaced may no longer be blank.
  with_scan(scans, frame.survey.file_name, scan => scan.check_unchanged(frame.survey.stat))
  large_file.remove(folder, frame.picture_name())
}

const sheet_name = "sheet.html"

fn remove_sheet(folder: io.Folder) {
  claim never uses files except [io.Folder.remove]
  claim before io.Folder.remove(from, name, _) { identical(from, folder) and name == sheet_name }
  claim if succeeds { io.Folder.remove returned _ }

  folder.remove(sheet_name)
}

// The output folder, if it's there yet. A run opens it before all else, since its name may have
// passed to another roll's folder by the time that the scans are measured.
pub fn open_existing(out: Path) -> io.Folder? {
  io.Folder.open_to_edit(out) catch io.Error { reason: :missing | :not_folder, .. } { none }
}

// A folder that has been put aside may hold a finished roll.
fn check_has_name(folder: io.Folder, out: Path) {
  if not ((folder.stat(), io.stat(out)) is (some(own), some(named)) and own.is_same_file(named)) {
    fail Failure { message: "the output folder was moved or replaced during the run" }
  }
}

// A scan may be a link to a file of any name.
fn check_spares_scans(roll: Roll, folder: io.Folder) {
  for name in roll.frames.map(frame => frame.picture_name()) + [sheet_name] {
    existing = folder.stat(name) else continue
    if roll.frames.first_where(frame => frame.survey.stat.is_same_file(existing)) is some(frame) {
      fail Failure { message: "saving {name} would replace the scan {frame.survey.file_name}" }
    }
  }
}

spec fn has_only_pictures_of(names: [Text], roll: Roll) -> Bool {
  every name in names {
    if name.lower_ascii().ends_with(".png") and not name.starts_with(".") {
      any frame in roll.frames { name == frame.picture_name() }
    }
  }
}

// A picture that's left from another roll would be mailed to the wrong customer.
fn check_no_other_pictures(roll: Roll, names: [Text]) {
  claim succeeds == has_only_pictures_of(names, roll)

  for name in names {
    is_visible_png = name.lower_ascii().ends_with(".png") and not name.starts_with(".")
    if is_visible_png and not roll.frames.any(frame => frame.picture_name() == name) {
      fail Failure {
        message: "the output folder holds {name}, which isn't one of this roll's pictures: move it, or use another folder",
      }
    }
  }
}

spec fn has_done_every_frame(roll: Roll) -> Bool {
  every frame in roll.frames {
    if roll.skips(frame) {
      skip_frame(frame: frame) returned _
    } else {
      save_frame(frame: frame) returned _
    }
  }
}

spec fn is_locked(folder: io.Folder) -> Bool {
  any io.Folder.lock(locked, _, _) returned _ { identical(locked, folder) }
}

// `existing` is what `open_existing` found before the roll was read.
pub fn save(
  roll: Roll,
  scans: Path,
  out: Path,
  version: Version,
  take existing: io.Folder? = none,
) {
  claim if succeeds { has_done_every_frame(roll) }
  claim before save_frame(_, from, used, _) { from == scans and used == version }

  // Rule 5: a picture is removed just if --skip-blank was given and its frame is blank, with
  // nothing locked. Any other frame is saved.
  claim before large_file.remove(_, name) {
    roll.choices.skips_blank and any frame in roll.frames {
      frame.grade.verdict is :blank
        and frame.grade.lock == Lock {}
        and name == "{frame.survey.name}.png"
    }
  }

  claim before save_frame(frame, _, _, _) {
    not roll.choices.skips_blank or frame.grade.verdict is not :blank or frame.grade.lock != Lock {}
  }

  claim never uses large_file.save except [save_frame]

  // Rule 4: only the sheet and PNG files are removed or saved.
  claim never uses files except [
    files.read,
    io.Folder.open_or_create,
    io.Folder.lock,
    io.Folder.save_with,
    remove_sheet,
    large_file.save,
    large_file.remove,
  ]
  claim before io.Folder.save_with(_, name, _, _, _) { name == sheet_name }
  claim before large_file.save(_, name, _, _) { name.ends_with(".png") }
  claim before large_file.remove(_, name) { name.ends_with(".png") }

  // A folder that has a sheet has all of that sheet's pictures, and none that it marks as skipped.
  claim before save_frame(_, _, _, _) { remove_sheet returned _ and not io.Folder.save_with called }
  claim before skip_frame(_, _, _) { remove_sheet returned _ and not io.Folder.save_with called }
  claim before io.Folder.save_with(_, _, _, _, _) { has_done_every_frame(roll) }

  // Rules 5 and 6: nothing is changed until this run has its turn, and has then found no PNG in the
  // folder but its own.
  claim before io.Folder.list_names(listed, _) { is_locked(listed) }
  claim before remove_sheet(_) {
    any io.Folder.list_names(_, below) returned names {
      below == "" and has_only_pictures_of(names, roll)
    }
  }

  claim before io.Folder.save_with(_, _, _, _, _) { remove_sheet returned _ }

  // Rule 5: the sheet and the pictures are saved and removed in one and the same open folder.
  claim io.Folder.lock.calls.size <= 1
  claim before remove_sheet(from) { is_locked(from) }
  claim before large_file.save(into, _, _, _) { is_locked(into) }
  claim before large_file.remove(from, _) { is_locked(from) }
  claim before io.Folder.save_with(into, _, _, _, _) { is_locked(into) }

  // The folder's name can change at any time, so all that's done in it goes through this one
  // handle.
  folder = existing else io.Folder.open_or_create(out)
  _lock = folder.lock()        // Two runs at once would leave some pictures from each.
  roll.check_unchanged(scans)  // A run that read the roll later may have had its turn already.
  check_has_name(folder, out)
  check_spares_scans(roll, folder)
  check_no_other_pictures(roll, folder.list_names())

  // The old sheet goes first and the new one comes last, so a sheet is always true of its pictures.
  remove_sheet(folder)
  _ = cores.map(roll.frames, frame => {
    if roll.skips(frame) {
      skip_frame(frame, scans, folder)
    } else {
      save_frame(frame, scans, version, folder)
    }
  })

  folder.save_with(sheet_name, write => sheet.write_page(roll, write))
}
