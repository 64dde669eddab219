// Writes a graded roll's pictures and its sheet.
import cores
import io
import ./fast_print { Printer }
import ./large_file
import ./png
import ./recipe { Recipe }
import ./roll { Roll, with_scan }
import ./scan { Scan }
import ./sheet

pub type Version = fast | plain

fn save_picture(scan: Scan, recipe: Recipe, version: Version, folder: io.Folder, name: Str) {
  layout = scan.layout
  header = png.Header {
    width: layout.width,
    height: layout.height,
    orientation: layout.orientation,
  }

  printer = if version is :fast { Printer.fast(recipe) } else { Printer.plain(recipe) }
  large_file.save(folder, name, write => {
    var encoder = png.Encoder.start(header, write)
    scan.each_row(row => {
      encoder.add_row(write, (start, edit levels) => {
        samples = row[2 * start..2 * (start + levels.size)]
        printer.print(samples, edit levels)
      })
    })

    encoder.finish(write)
  })
}

pub fn save(roll: Roll, scans: Path, out: Path, version: Version) {
  io.make_folders(out)
  _lock = io.lock("{out}/")  // Two runs at once would leave some pictures from each.

  // The old sheet goes first and the new one comes last, so a sheet is always true of its pictures.
  sheet_path: Path = "{out}/sheet.html"
  io.remove(sheet_path)
  folder = io.Folder.open_to_edit(out)
  _ = cores.map(roll.frames, frame => {
    with_scan(scans, frame.survey.file_name, scan => {
      save_picture(scan, frame.grade.recipe, version, folder, "{frame.survey.name}.png")
    })
  })

  io.save_with(sheet_path, write => sheet.write_page(roll, write))
}
