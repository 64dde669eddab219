// Helpers for the tests that run the real main on a simulated machine.
import codec
import server/scenarios {
  CommandResult, main_host, read_file, read_file_bytes, run_command, write_file,
}
import ./main
import ./png_reader { Picture }

// A run on two small scans takes fewer file operations than this.
pub const max_operations = 140

pub fn with_machine(scene: fn()) { scenarios.run(main.main, autostart: false, () => scene()) }

// Runs a scene on a machine whose folder `roll` has these scans, as 01.tif, 02.tif and so on.
pub fn with_scans(scans: [List<u8>], scene: fn()) {
  with_machine(() => {
    for at, scan in scans { write_file("roll/0{at + 1}.tif", scan) }
    scene()
  })
}

// Runs a command that has to succeed, and returns the sheet's text.
pub fn run_well(arguments: Str) -> Text {
  result = run_command(arguments)
  if result.exit_code != 0 { panic("the command failed: {result.stderr}") }
  result.stdout
}

// The result of a run that stops with this message.
pub fn refusal(message: Str) -> CommandResult {
  CommandResult { exit_code: 1, stderr: "unmask: {message}\n" }
}

// Expects a run to stop with this message, and to change nothing in the folder `out`.
pub fn expect_stop(arguments: Str, message: Str) {
  before = files_in("out")
  expect run_command(arguments) == refusal(message)
  expect files_in("out") == before
}

// Why a run stops if another roll's picture is in its output folder.
pub fn other_picture_message(name: Str) -> Text {
  "the output folder holds {name}, which isn't one of this roll's pictures: move it, or use another folder"
}

// Each file below a folder, by its path from there.
pub fn files_in(folder: Str) -> Map<Text, List<u8>> {
  main_host().edit_disk(disk => {
    Map.of_pairs(disk.files.filter_map((path, bytes) => {
      (Text(try path.strip_prefix("{folder}/")), bytes)
    }))
  })
}

pub fn names_in(folder: Str) -> List<Text> { files_in(folder).keys().sorted() }

pub fn is_folder(path: Str) -> Bool { main_host().edit_disk(disk => disk.is_folder(path)) }

pub fn read_picture(path: Str) -> Picture {
  png_reader.decode(read_file_bytes(path) else panic("{path} wasn't written"))
}

// The sheet's page in an output folder.
pub fn read_page(out: Str) -> Text { read_file("{out}/sheet.html") else panic("there's no sheet") }

pub fn first_thumbnail(out: Str) -> Picture {
  page = read_page(out)
  (_, some(rest)) = page.cut_text("base64,") else panic("there's no thumbnail")
  png_reader.decode(codec.from_base64(rest.cut('"').0) else panic("it isn't base64"))
}
