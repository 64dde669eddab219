// Writes a graded roll's pictures and its sheet.
import cores
import io
import ./fast_print { Printer }
import ./frame { Frame }
import ./large_file
import ./locks { Lock }
import ./output_folder { OutputFolder }
import ./picture { print_inside, print_row, write_picture }
import ./png
import ./roll { Roll }
import ./scan { Scan, with_scan }
import ./sheet

pub type Version = fast | plain

fn save_picture(scan: Scan, frame: Frame, version: Version, folder: io.Folder) {
  recipe = frame.grade.recipe
  printer = if version is :fast { Printer.fast(recipe) } else { Printer.plain(recipe) }
  large_file.save(folder, frame.picture_name(), write => {
    write_picture(scan, frame.crop, printer, write)
    scan.check_unchanged(frame.survey.stat)  // Coming last, this covers both passes over the scan.
  })
}

fn save_frame(frame: Frame, scans: Path, version: Version, folder: io.Folder) {
  // A frame's picture is printed from its own scan, with its own settings, under its own name.
  claim before with_scan<()>(from, file_name, _) {
    from == scans and file_name == frame.survey.file_name
  }

  claim before print_row(printer, _, _, _) { identical(printer.recipe, frame.grade.recipe) }
  claim before print_row(printer, _, _, _) { version is :fast or not printer.is_fast() }
  claim before write_picture(_, crop, _, _) { crop == frame.crop }
  claim before print_inside(crop, _, _, _, _, _) { crop == frame.crop }
  claim before large_file.save(_, name, _, _) { name == "{frame.survey.name}.png" }
  claim if succeeds { large_file.save returned _ }
  claim never uses png.Encoder.add_row except [print_row]

  with_scan(scans, frame.survey.file_name, scan => save_picture(scan, frame, version, folder))
}

// Leaves a frame with no picture, even if an earlier run saved one.
fn skip_frame(frame: Frame, scans: Path, folder: io.Folder) {
  claim before large_file.remove(_, name) { name == "{frame.survey.name}.png" }
  claim if succeeds { large_file.remove returned _ }

  // A scan that has been replaced may no longer be blank.
  with_scan(scans, frame.survey.file_name, scan => scan.check_unchanged(frame.survey.stat))
  large_file.remove(folder, frame.picture_name())
}

spec fn has_done_every_frame(roll: Roll) -> Bool {
  every frame in roll.frames {
    if roll.skips(frame) {
      skip_frame(frame: frame) returned _
    } else {
      save_frame(frame: frame) returned _
    }
  }
}

fn save_pictures(roll: Roll, scans: Path, version: Version, folder: io.Folder) {
  claim if succeeds { has_done_every_frame(roll) }
  claim before save_frame(_, from, used, _) { from == scans and used == version }

  // Rule 5: a picture is removed just if --skip-blank was given and its frame is blank, with
  // nothing locked. Any other frame is saved.
  claim before large_file.remove(_, name) {
    roll.choices.skips_blank and any frame in roll.frames {
      frame.grade.verdict is :blank
        and frame.grade.lock == Lock {}
        and name == "{frame.survey.name}.png"
    }
  }

  claim before save_frame(frame, _, _, _) {
    not roll.choices.skips_blank or frame.grade.verdict is not :blank or frame.grade.lock != Lock {}
  }

  // Rule 4: only the frames' PNG files are saved or removed, and only in this folder.
  claim never uses files except [files.read, large_file.save, large_file.remove]
  claim never uses large_file.save except [save_frame]
  claim before large_file.save(into, name, _, _) {
    identical(into, folder) and name.ends_with(".png")
  }

  claim before large_file.remove(from, _) { identical(from, folder) }

  _ = cores.map(roll.frames, frame => {
    if roll.skips(frame) {
      skip_frame(frame, scans, folder)
    } else {
      save_frame(frame, scans, version, folder)
    }
  })
}

fn remove_sheet(folder: io.Folder) {
  claim never uses files except [io.Folder.remove]
  claim before io.Folder.remove(from, name, _) {
    identical(from, folder) and name == sheet.file_name
  }

  claim if succeeds { io.Folder.remove returned _ }

  folder.remove(sheet.file_name)
}

spec fn has_turn_at(folder: io.Folder, roll: Roll) -> Bool {
  any OutputFolder.take_turn(_, checked, _) returned turn {
    identical(checked, roll) and identical(turn.folder, folder)
  }
}

pub fn save(roll: Roll, scans: Path, take out: OutputFolder, version: Version) {
  claim if succeeds { save_pictures returned _ }

  // Rules 4 to 6: only this roll's pictures and sheet are changed, all in one turn at one folder.
  claim never uses files except [
    OutputFolder.take_turn,
    remove_sheet,
    save_pictures,
    io.Folder.save_with,
  ]
  claim OutputFolder.take_turn.calls.size <= 1
  claim before remove_sheet(from) { has_turn_at(from, roll) }
  claim before save_pictures(saved, from, used, into) {
    has_turn_at(into, roll) and identical(saved, roll) and from == scans and used == version
  }

  claim before io.Folder.save_with(into, name, _, _, _) {
    has_turn_at(into, roll) and name == sheet.file_name
  }

  // The old sheet goes first and the new one comes last, so a sheet is always true of its pictures.
  claim before save_pictures(_, _, _, _) {
    remove_sheet returned _ and not io.Folder.save_with called
  }

  claim before io.Folder.save_with(_, _, _, _, _) { save_pictures returned _ }

  turn = out.take_turn(roll, scans)
  remove_sheet(turn.folder)
  save_pictures(roll, scans, version, turn.folder)
  turn.folder.save_with(sheet.file_name, write => sheet.write_page(roll, write))
}
