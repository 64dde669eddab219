// These tests run the real main on rolls that it crops.
import codec
import server/scenarios { CommandResult, read_file, read_file_bytes, run_command, write_file }
import ./film { Film, scan_file }
import ./main
import ./png_reader { Picture }

const heading = "scan,exposure,red,green,blue"

fn with_machine(scene: fn()) { scenarios.run(main.main, autostart: false, () => scene()) }

// Returns the sheet's text.
fn run_well(arguments: Str) -> Text {
  result = run_command(arguments)
  if result.exit_code != 0 { panic("the command failed: {result.stderr}") }
  result.stdout
}

fn picture(path: Str) -> Picture {
  png_reader.decode(read_file_bytes(path) else panic("{path} wasn't written"))
}

fn page(out: Str) -> Text { read_file("{out}/sheet.html") else panic("there's no sheet") }

fn first_thumbnail(out: Str) -> Picture {
  whole_page = page(out)
  (_, some(rest)) = whole_page.cut_text("base64,") else panic("there's no thumbnail")
  png_reader.decode(codec.from_base64(rest.cut('"').0) else panic("it isn't base64"))
}

// What a viewer shows, by TIFF's account of where the first row and the first column go.
fn as_shown(stored: Picture) -> Picture {
  turn = stored.orientation
  (width, height) = if turn < 5 {
    (stored.width, stored.height)
  } else {
    (stored.height, stored.width)
  }

  var levels = List<u8>()
  for y in 0..height {
    for x in 0..width {
      across = if turn is 2 | 3 | 6 | 7 { width - 1 - x } else { x }
      down = if turn is 3 | 4 | 7 | 8 { height - 1 - y } else { y }
      pixel = if turn < 5 { stored.pixel(across, down) } else { stored.pixel(down, across) }
      for level in pixel { levels.push(u8(level)) }
    }
  }

  Picture { width, height, orientation: 1, levels }
}

fn inside(whole: Picture, margins: [Int; 4]) -> Picture {
  [left, top, right, bottom] = margins
  var levels = List<u8>()
  for y in top..whole.height - bottom {
    levels.extend(whole.levels[3 * (y * whole.width + left)..3 * ((y + 1) * whole.width - right)])
  }

  Picture {
    ..whole,
    width: whole.width - left - right,
    height: whole.height - top - bottom,
    levels,
  }
}

// A frame of 72 by 48 pixels, in which no two cells nearby are alike.
fn patchwork(orientation: Int) -> List<u8> {
  stock = Film {}
  cells = film.preview_by((x, y) => {
    if x < 2 { stock.base } else { stock.expose(F64((5 * x + 13 * y) % 31 + 1) / 8.0) }
  })

  scan_file(cells, overrides: [(274, orientation)])
}

fn lock_margins(margins: [Int; 4]) {
  cells = margins.map(margin => "{margin}").join(",")
  write_file("roll/locks.csv", "{heading},left,top,right,bottom\n01.tif,,,,,{cells}\n")
}

test "locked margins are cut from the sides that are shown" with scenarios {
  orientation = each(1..=8)
  version = each("", "--plain")
  margins = each([1, 6, 11, 17], [47, 0, 0, 47])
  with_machine(() => {
    write_file("roll/01.tif", patchwork(orientation))
    _ = run_well("roll whole {version}")
    lock_margins(margins)
    _ = run_well("roll out {version}")
    expect picture("out/01.png").orientation == orientation
    expect as_shown(picture("out/01.png")) == inside(as_shown(picture("whole/01.png")), margins)
  })
}

test "a thumbnail shows what's left, to within a cell" with scenarios {
  (margins, cells) = each(
    ([4, 8, 12, 16], [1, 2, 3, 4]),
    ([3, 7, 1, 2], [0, 1, 1, 1]),
    ([71, 47, 0, 0], [17, 11, 0, 0]),
    ([0, 0, 71, 47], [0, 0, 17, 11]),
  )

  with_machine(() => {
    write_file("roll/01.tif", patchwork(1))
    _ = run_well("roll whole")
    lock_margins(margins)
    _ = run_well("roll out")
    expect first_thumbnail("out") == inside(first_thumbnail("whole"), cells)
  })
}

test "the page gives every frame's margins once any is locked, even at 0" with scenarios {
  with_machine(() => {
    for name in ["01", "02"] { write_file("roll/{name}.tif", patchwork(6)) }
    write_file("roll/locks.csv", "{heading},top\n01.tif,1,,,,\n")
    expect not run_well("roll out").contains("top") and not page("out").contains("<dt>top")
    write_file("roll/locks.csv", "{heading},top\n01.tif,,,,,0\n")
    _ = run_well("roll out")
    expect page("out").count("</dd></div></dl><dl><div><dt>left</dt><dd>0</dd></div>") == 2
    expect page("out").count("<dt>top</dt><dd>0 locked</dd></div><div><dt>right</dt>") == 1
  })
}

test "a bad margin, or margins that leave no pixel, change nothing" with scenarios {
  (margins, message) = each(
    ([-4, 0, 0, 0], "left: must be at least 0, on line 2"),
    ([70, 0, 2, 0], "the margins leave no pixel of 01.tif"),
    ([0, 0, 0, 48], "the margins leave no pixel of 01.tif"),
    ([Int.max_value(); 4], "the margins leave no pixel of 01.tif"),
  )

  with_machine(() => {
    write_file("roll/01.tif", patchwork(1))
    _ = run_well("roll out")
    before = (picture("out/01.png"), page("out"))
    lock_margins(margins)
    expect run_command("roll out")
      == CommandResult { exit_code: 1, stderr: "unmask: locks.csv: {message}\n" }
    expect (picture("out/01.png"), page("out")) == before
  })
}
