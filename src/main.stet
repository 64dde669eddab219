// unmask ROLL OUT
import cli
import io
import system
import ./color { Color, Light }
import ./failure { Failure }
import ./locks { Lock }
import ./output
import ./output_folder { OutputFolder }
import ./roll { Choices, Roll }
import ./sheet
import ./large_file

// Turns the raw scans of color negatives in the folder ROLL into positive pictures in OUT.
data Options {
  roll: cli.File,
  out: cli.File,
  base: (Light, Light, Light)?,  // the raw samples of clear film, in place of finding a strip
  plain: Bool,                   // print with the plain version, and not the SIMD one
  crop: Bool,                    // cut the film's edge and the holder from each picture
  skip_blank: Bool,              // leave out unlocked blank frames, and remove their old pictures
}

Options is cli.Cli { roll as "ROLL", out as "OUT", base as "--base R G B" }

// Rule 4: nothing is written until the whole roll has been read, and then only for that roll.
claim never uses files except [files.read, io.Folder.open_to_edit, output.save]

claim before output.save(saved, scans, _, _) {
  any Roll.read(folder, _) returned graded { folder == scans and identical(graded, saved) }
}

// A picture that the customer is owed is never removed, even under another frame's name.
claim before large_file.remove(_, name) {
  any Roll.read(_, _) returned graded {
    graded.choices.skips_blank and every frame in graded.frames {
      frame.picture_name() != name
        or (frame.grade.verdict is :blank and frame.grade.lock == Lock {})
    }
  }
}

fn run(options: Options) {
  claim before output.save(_, _, _, version) { (version == :plain) == options.plain }
  claim before Roll.read(_, choices) { choices.finds_margins == options.crop }
  claim before Roll.read(_, choices) { choices.skips_blank == options.skip_blank }
  claim before Roll.read(_, choices) {
    if options.base is some((red, green, blue)) {
      choices.base == [red, green, blue]
    } else {
      choices.base is none
    }
  }

  base: Color? = if options.base is some((red, green, blue)) { [red, green, blue] } else { none }
  choices = Choices { base, finds_margins: options.crop, skips_blank: options.skip_blank }
  out = OutputFolder.find(options.out.path())
  graded = Roll.read(options.roll.path(), choices)
  version: output.Version = if options.plain { :plain } else { :fast }
  output.save(graded, options.roll.path(), out, version)
  Console.print(sheet.text(graded))
}

fn main() -> u8 {
  options = cli.read<Options>("unmask") catch e { return cli.report(e) }
  run(options) catch e {
    return match e {
      Failure(stop) => io.report(1, "unmask: {system.unquoted_line(stop.message)}")
      io.Error(error) => io.report(1, "unmask: {error}")
    }
  }

  0
}
