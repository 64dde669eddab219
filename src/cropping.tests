// These tests run the real main on rolls that it crops.
import random
import server/scenarios { read_file_bytes, run_command, write_file }
import ./color { Color }
import ./film { Film, scan_file }
import ./machine { first_thumbnail, read_page, read_picture, refusal, run_well, with_machine }
import ./png_reader { Picture }
import ./row_scans { pale, row_of, scan_of_rows }

const heading = "scan,exposure,red,green,blue"

// What a viewer shows, by TIFF's account of where the first row and the first column go.
fn as_shown(stored: Picture) -> Picture {
  turn = stored.orientation
  (width, height) = if turn < 5 {
    (stored.width, stored.height)
  } else {
    (stored.height, stored.width)
  }

  var levels = List<u8>()
  for y in 0..height {
    for x in 0..width {
      across = if turn is 2 | 3 | 6 | 7 { width - 1 - x } else { x }
      down = if turn is 3 | 4 | 7 | 8 { height - 1 - y } else { y }
      pixel = if turn < 5 { stored.pixel(across, down) } else { stored.pixel(down, across) }
      for level in pixel { levels.push(u8(level)) }
    }
  }

  Picture { width, height, orientation: 1, levels }
}

fn inside(whole: Picture, margins: [Int; 4]) -> Picture {
  [left, top, right, bottom] = margins
  var levels = List<u8>()
  for y in top..whole.height - bottom {
    levels.extend(whole.levels[3 * (y * whole.width + left)..3 * ((y + 1) * whole.width - right)])
  }

  Picture {
    ..whole,
    width: whole.width - left - right,
    height: whole.height - top - bottom,
    levels,
  }
}

// A frame of 72 by 48 pixels, in which no two cells nearby are alike.
fn patchwork(orientation: Int) -> List<u8> {
  stock = Film {}
  cells = film.preview_by((x, y) => {
    if x < 2 { stock.base } else { stock.expose(F64((5 * x + 13 * y) % 31 + 1) / 8.0) }
  })

  scan_file(cells, overrides: [(274, orientation)])
}

fn lock_margins(margins: [Int; 4]) {
  cells = margins.map(margin => "{margin}").join(",")
  write_file("roll/locks.csv", "{heading},left,top,right,bottom\n01.tif,,,,,{cells}\n")
}

test "locked margins are cut from the sides that are shown" with scenarios {
  orientation = each(1..=8)
  version = each("", "--plain")
  margins = each([1, 6, 11, 17], [47, 0, 0, 47])
  with_machine(() => {
    write_file("roll/01.tif", patchwork(orientation))
    _ = run_well("roll whole {version}")
    lock_margins(margins)
    _ = run_well("roll out {version}")
    expect read_picture("out/01.png").orientation == orientation
    expect as_shown(read_picture("out/01.png"))
      == inside(as_shown(read_picture("whole/01.png")), margins)
  })
}

test "a thumbnail shows what's left, to within a cell" with scenarios {
  (margins, cells) = each(
    ([4, 8, 12, 16], [1, 2, 3, 4]),
    ([3, 7, 1, 2], [0, 1, 1, 1]),
    ([71, 47, 0, 0], [17, 11, 0, 0]),
    ([0, 0, 71, 47], [0, 0, 17, 11]),
  )

  with_machine(() => {
    write_file("roll/01.tif", patchwork(1))
    _ = run_well("roll whole")
    lock_margins(margins)
    _ = run_well("roll out")
    expect first_thumbnail("out") == inside(first_thumbnail("whole"), cells)
  })
}

test "the page gives every frame's margins once any is locked, even at 0" with scenarios {
  with_machine(() => {
    for name in ["01", "02"] { write_file("roll/{name}.tif", patchwork(6)) }
    write_file("roll/locks.csv", "{heading},top\n01.tif,1,,,,\n")
    expect not run_well("roll out").contains("top") and not read_page("out").contains("<dt>top")
    write_file("roll/locks.csv", "{heading},top\n01.tif,,,,,0\n")
    _ = run_well("roll out")
    expect read_page("out").count("</dd></div></dl><dl><div><dt>left</dt><dd>0</dd></div>") == 2
    expect read_page("out").count("<dt>top</dt><dd>0 locked</dd></div><div><dt>right</dt>") == 1
  })
}

test "a bad margin, or margins that leave no pixel, change nothing" with scenarios {
  (margins, message) = each(
    ([-4, 0, 0, 0], "left: must be at least 0, on line 2"),
    ([70, 0, 2, 0], "the margins leave no pixel of 01.tif"),
    ([0, 0, 0, 48], "the margins leave no pixel of 01.tif"),
    ([Int.max_value(); 4], "the margins leave no pixel of 01.tif"),
  )

  with_machine(() => {
    write_file("roll/01.tif", patchwork(1))
    _ = run_well("roll out")
    before = (read_picture("out/01.png"), read_page("out"))
    lock_margins(margins)
    expect run_command("roll out") == refusal("locks.csv: {message}")
    expect (read_picture("out/01.png"), read_page("out")) == before
  })
}

const holder: Color = [32, 32, 32]
const bare_light: Color = [32_382, 32_382, 32_382]

fn write_scan(name: Str, rows: [List<Color>], orientation: Int = 1) {
  write_file("roll/{name}.tif", scan_of_rows(rows, orientation))
}

// A row with a highlight at its center, and these colors at its ends.
fn row_between(width: Int, left: (Int, Color), right: (Int, Color)) -> List<Color> {
  half = width / 2 - 16
  row_of([
    left,
    (half - left.0, pale.shadow),
    (32, pale.highlight),
    (half - right.0, pale.shadow),
    right,
  ])
}

fn expect_sheet(arguments: Str, table: Str, counts: Str) {
  expect run_well(arguments)
    == "{table}\n\n{counts}, 0 thin, 0 overexposed.\n{pale.neutral_balance()}"
}

test "--crop cuts clear film, the holder and sprocket holes" with scenarios {
  film_edge = row_of([(76, pale.base), (4, holder)])
  even = row_of([(12, pale.base), (64, pale.shadow), (4, holder)])
  lit = row_of([
    (12, pale.base),
    (20, pale.shadow),
    (16, pale.highlight),
    (28, pale.shadow),
    (4, holder),
  ])
  holes = List.filled_by(80, x => if x >= 76 {
    holder
  } else if x % 16 < 8 {
    bare_light
  } else {
    pale.base
  })

  bands = [(4, film_edge), (20, even), (16, lit), (16, even), (4, film_edge), (4, holes)]
  with_machine(() => {
    write_scan("01", bands.flat_map(((count, row)) => List.filled(count, row)))
    table = """
      scan    verdict  exposure  red    green  blue   left  top  right  bottom
      01.tif  ok       +0.81     +0.00  +0.00  +0.00  20    12   12     16
      """

    expect_sheet("roll out --crop", table, "1 frame: 1 ok, 0 blank")
    _ = run_well("roll whole")
    expect (read_picture("out/01.png").width, read_picture("out/01.png").height) == (48, 36)
    expect read_picture("out/01.png") == inside(read_picture("whole/01.png"), [20, 12, 12, 16])
    expect first_thumbnail("out") == inside(first_thumbnail("whole"), [5, 3, 3, 4])
    expect read_page("out").contains("<dt>bottom</dt><dd>16</dd>")
  })
}

test "scans of different sizes keep their own margins, by the base that's given" with scenarios {
  with_machine(() => {
    write_scan("01", [
      row_between(256, (12, [24_672, 19_738, 14_848]), (20, [24_671, 19_738, 14_848])),
    ])
    write_scan("02", [row_between(512, (12, [309, 32, 32]), (20, [308, 32, 32]))])
    write_scan("03", List.filled(2, row_between(64, (12, pale.base), (12, pale.base))))
    write_scan("04", List.filled(2, List.filled(256, pale.base)))
    table = """
      scan    verdict  exposure  red    green  blue   left  top  right  bottom
      01.tif  ok       +0.81     +0.00  +0.00  +0.00  20    0    0      0
      02.tif  ok       +0.81     +0.00  +0.00  +0.00  0     0    28     0
      03.tif  ok       -0.99     +0.00  +0.00  +0.00  16    0    16     0
      04.tif  blank    +0.00     +0.00  +0.00  +0.00  0     0    0      0
      """

    expect_sheet("roll out --crop --base 30840 24672 18504", table, "4 frames: 3 ok, 1 blank")
  })
}

test "a roll that's all blank isn't cropped" with scenarios {
  with_machine(() => {
    write_scan("01", [List.filled(256, pale.base)])
    expect run_well("roll out --crop").contains("+0.00  0     0    0      0\n")
    expect read_picture("out/01.png").width == 256
  })
}

// Frames 04 to 06 have a black sky at one end or both, and 07 is blank.
fn write_night_roll() {
  for at, (left, right) in [(12, 20), (16, 16), (20, 20), (48, 16), (8, 60), (60, 60)] {
    write_scan("0{at + 1}", [row_between(256, (left, pale.base), (right, pale.base))])
  }

  write_scan("07", [List.filled(256, pale.base)])
  write_scan("08", [row_between(256, (4, pale.base), (16, pale.base))])
}

test "night scenes and blank frames get the roll's usual margins" with scenarios {
  with_machine(() => {
    write_night_roll()
    table = """
      scan    verdict  exposure  red    green  blue   left        top        right       bottom
      01.tif  ok       +0.81     +0.00  +0.00  +0.00  20          0          28          0
      02.tif  ok       +0.81     +0.00  +0.00  +0.00  24          0          24          0
      03.tif  ok       +0.81     +0.00  +0.00  +0.00  28          0          28          0
      04.tif  ok       +0.81     +0.00  +0.00  +0.00  24 guessed  0          24 guessed  0
      05.tif  ok       +0.81     +0.00  +0.00  +0.00  16 guessed  0          32 guessed  0
      06.tif  ok       +0.81     +0.00  +0.00  +0.00  20 guessed  0          28 guessed  0
      07.tif  blank    +0.00     +0.00  +0.00  +0.00  20 guessed  0 guessed  28 guessed  0 guessed
      08.tif  ok       +0.81     +0.00  +0.00  +0.00  12          0          24          0
      """

    expect_sheet("roll out --crop", table, "8 frames: 7 ok, 1 blank")
    expect read_page("out").contains("<dt>right</dt><dd>32 guessed</dd>")
    _ = run_well("roll whole")
    expect read_picture("out/05.png") == inside(read_picture("whole/05.png"), [16, 0, 32, 0])
  })
}

test "a lock changes no other margin, and applies without --crop too" with scenarios {
  with_machine(() => {
    write_night_roll()
    rows = "01.tif,-1.5,,,,,0\n04.tif,,,,,,101\n07.tif,,,,,5,\n"
    write_file("roll/locks.csv", "{heading},right,left\n{rows}")
    cropped = """
      scan    verdict  exposure      red    green  blue   left        top        right       bottom
      01.tif  ok       -1.50 locked  +0.00  +0.00  +0.00  0 locked    0          28          0
      02.tif  ok       +0.81         +0.00  +0.00  +0.00  24          0          24          0
      03.tif  ok       +0.81         +0.00  +0.00  +0.00  28          0          28          0
      04.tif  ok       +0.81         +0.00  +0.00  +0.00  101 locked  0          24 guessed  0
      05.tif  ok       +0.81         +0.00  +0.00  +0.00  16 guessed  0          32 guessed  0
      06.tif  ok       +0.81         +0.00  +0.00  +0.00  20 guessed  0          28 guessed  0
      07.tif  blank    +0.00         +0.00  +0.00  +0.00  20 guessed  0 guessed  5 locked    0 guessed
      08.tif  ok       +0.81         +0.00  +0.00  +0.00  12          0          24          0
      """

    expect_sheet("roll out --crop", cropped, "8 frames: 7 ok, 1 blank")
    only_locked = """
      scan    verdict  exposure      red    green  blue   left        top  right     bottom
      01.tif  ok       -1.50 locked  +0.00  +0.00  +0.00  0 locked    0    0         0
      02.tif  ok       +0.81         +0.00  +0.00  +0.00  0           0    0         0
      03.tif  ok       +0.81         +0.00  +0.00  +0.00  0           0    0         0
      04.tif  ok       +0.81         +0.00  +0.00  +0.00  101 locked  0    0         0
      05.tif  ok       +0.81         +0.00  +0.00  +0.00  0           0    0         0
      06.tif  ok       +0.81         +0.00  +0.00  +0.00  0           0    0         0
      07.tif  blank    +0.00         +0.00  +0.00  +0.00  0           0    5 locked  0
      08.tif  ok       +0.81         +0.00  +0.00  +0.00  0           0    0         0
      """

    expect_sheet("roll out", only_locked, "8 frames: 7 ok, 1 blank")
  })
}

test "a lock can leave no pixel beside an automatic margin, or be negative" with scenarios {
  (left, message) =
    each((232, "the margins leave no pixel of 02.tif"), (-4, "left: must be at least 0, on line 2"))

  with_machine(() => {
    write_night_roll()
    write_file("roll/locks.csv", "{heading},left\n02.tif,,,,,{left}\n")
    expect run_command("roll out --crop") == refusal("locks.csv: {message}")
    expect read_file_bytes("out/01.png") is none
  })
}

test "turned scans are compared as they're stored, and named as they're shown" with scenarios {
  with_machine(() => {
    for at, orientation in [6, 2, 8] {
      write_scan("0{at + 1}", [row_between(256, (12, pale.base), (20, pale.base))], orientation)
    }

    write_scan("04", [List.filled(256, pale.base)], orientation: 3)
    write_file("roll/locks.csv", "{heading},top\n03.tif,,,,,7\n")
    table = """
      scan    verdict  exposure  red    green  blue   left        top        right       bottom
      01.tif  ok       +0.81     +0.00  +0.00  +0.00  0           20         0           28
      02.tif  ok       +0.81     +0.00  +0.00  +0.00  28          0          20          0
      03.tif  ok       +0.81     +0.00  +0.00  +0.00  0           7 locked   0           20
      04.tif  blank    +0.00     +0.00  +0.00  +0.00  28 guessed  0 guessed  20 guessed  0 guessed
      """

    expect_sheet("roll out --crop --plain", table, "4 frames: 3 ok, 1 blank")
  })
}

test "blank frames and the frames' order change no cropped picture" (seed: u8) with scenarios {
  var rng = random.new(seed), places: List<Int> = [0, 1, 2, 3, 4, 5]
  rng.shuffle(edit places)
  rows =
    places.map(_ => row_between(256, (8 + rng.below(30), pale.base), (rng.below(30), pale.base)))
  with_machine(() => {
    for at, row in rows { write_scan("{at}", [row]) }
    _ = run_well("roll first --crop")
    for at, row in rows { write_scan("{places[at]}", [row]) }
    for name in ["0b", "9"] {
      write_scan(name, [List.filled(256, [pale.base, pale.shadow, holder][rng.below(3)])])
    }

    _ = run_well("roll second --crop")
    for at, place in places {
      expect read_picture("first/{at}.png") == read_picture("second/{place}.png")
    }
  })
}
