// These tests run the real main on a simulated machine.
import random
import server/scenarios { check_concurrent, read_file, read_file_bytes, run_command, write_file }
import ./film { Film, scan_file }
import ./machine {
  expect_stop, first_thumbnail, names_in, read_page, read_picture, refusal, run_well, with_machine,
  with_scans,
}
import ./row_scans { blank_scan, one_row_scan, orange }
import ./tiff_writer { Format }

const stock = Film {}

// Runs a scene on a machine whose folder `roll` has two good frames, a thin one and a dense one.
fn with_roll(scene: fn()) {
  with_machine(() => {
    for at, stops in [0.0, 1.0, -4.0, 4.0] {
      write_file("roll/{at + 1}.tif", scan_file(stock.frame(stops)))
    }

    scene()
  })
}

test "every frame comes out as a neutral positive, with a black border" with scenarios {
  with_roll(() => {
    _ = run_well("roll out")
    for frame in 1..=4 {
      positive = read_picture("out/{frame}.png")
      expect (positive.width, positive.height) == (72, 48)
      expect positive.pixel(0, 0) == [0, 0, 0]
      gray = positive.pixel(20, 20)
      expect positive.pixel(16, 20)[1] < gray[1] < positive.pixel(24, 20)[1]
      expect gray.all(level => (level - gray[1]).abs() <= 2)
    }
  })
}

test "blank frames of any color change no other picture" (tint: Color) with scenarios {
  with_roll(() => {
    _ = run_well("roll before")
    for name in ["0", "2b", "9"] {
      write_file("roll/{name}.tif", scan_file(Film { base: tint }.blank_frame()))
    }

    _ = run_well("roll after")
    for frame in 1..=4 {
      expect read_picture("after/{frame}.png") == read_picture("before/{frame}.png")
    }
  })
}

test "reordering the frames changes no pixel" (seed: u8) with scenarios {
  var rng = random.new(seed), places: List<Int> = [0, 1, 2, 3, 4]
  rng.shuffle(edit places)
  with_machine(() => {
    for at, place in places {
      varied = Film {
        base: [36_000 + rng.below(500), 14_500, 8_200],
        speed: [0.5 + rng.float(), 1.0, 0.5 + rng.float()],
      }

      scan = scan_file(varied.frame(8.0 * rng.float() - 4.0))
      write_file("first/{at}.tif", scan)
      write_file("second/{place}.tif", scan)
    }

    _ = run_well("first first-out")
    _ = run_well("second second-out")
    for at, place in places {
      expect read_picture("first-out/{at}.png") == read_picture("second-out/{place}.png")
    }
  })
}

test "a row that's longer than a PNG's block is printed alike all the way across" with scenarios {
  with_machine(() => {
    write_file("roll/1.tif", one_row_scan([(22_000, stock.expose(1.0))]))
    write_file("roll/2.tif", scan_file(stock.frame(0.0)))
    _ = run_well("roll out")
    wide = read_picture("out/1.png")
    expect wide.pixel(0, 0).all(level => level > 50)
    for x in 0..wide.width { expect wide.pixel(x, 0) == wide.pixel(0, 0) }
  })
}

test "--plain gives the same pictures within one level" with scenarios {
  with_roll(() => {
    _ = run_well("roll fast")
    _ = run_well("roll plain --plain")
    for frame in 1..=4 {
      plain = read_picture("plain/{frame}.png").levels
      for at, level in read_picture("fast/{frame}.png").levels {
        expect (Int(level) - Int(plain[at])).abs() <= 1
      }
    }
  })
}

test "a lock reaches the pixels of its own frame, and no other's" with scenarios {
  frame = each(1, 3, 4)
  version = each("", "--plain")
  with_roll(() => {
    _ = run_well("roll before {version}")
    write_file("roll/locks.csv", "scan,exposure,red,green,blue\n{frame}.tif,0,16,-16,16\n")
    _ = run_well("roll after {version}")
    [red, green, blue] = read_picture("after/{frame}.png").pixel(8, 20)
    expect (red, blue) == (255, 255) and green <= 1
    for other in [1, 2, 3, 4].filter(number => number != frame) {
      expect read_picture("after/{other}.png") == read_picture("before/{other}.png")
    }
  })
}

test "a lock holds on a blank frame" with scenarios {
  with_roll(() => {
    write_file("roll/gray.tif", scan_file(film.preview_by((_, _) => stock.expose(1.0))))
    write_file("roll/LOCKS.CSV", "scan,exposure,red,green,blue\ngray.tif,12,,,\n")
    _ = run_well("roll out")
    expect read_picture("out/gray.png").levels.all(level => level == 255)
  })
}

test "every file of locks is read, and two that lock the same frame are refused" with scenarios {
  with_roll(() => {
    heading = "scan,exposure,red,green,blue\n"
    write_file("roll/locks.csv", "{heading}1.tif,7,,,\n")
    write_file("roll/Locks.csv", "{heading}2.tif,,,-7,\n")
    sheet_text = run_command("roll out").stdout
    expect sheet_text.contains("+7.00 locked") and sheet_text.contains("-7.00 locked")
    write_file("roll/Locks.csv", "{heading}1.tif,,,-7,\n")
    expect run_command("roll out") == refusal("locks.csv: 1.tif is listed twice")
  })
}

test "a lock that can't be honored stops the run" with scenarios {
  with_roll(() => {
    write_file("roll/locks.csv", "scan,exposure,red,green,blue\n7.tif,1,,,\n")
    expect run_command("roll out") == refusal("locks.csv: the roll has no scan named \"7.tif\"")
    expect read_file_bytes("out/1.png") is none
  })
}

test "the sheet marks blank, thin and overexposed frames, and locked values" with scenarios {
  with_roll(() => {
    write_file("roll/5 <b>#.tif", scan_file(stock.blank_frame()))
    write_file("roll/locks.csv", "scan,exposure,red,green,blue\n2.tif,-0.5,,,0\n")
    expect run_command("roll out").stdout == """
      scan        verdict      exposure      red    green  blue
      1.tif       ok           +0.17         +0.22  +0.00  -0.25
      2.tif       ok           -0.50 locked  +0.22  +0.00  +0.00 locked
      3.tif       thin         +3.00         +0.22  +0.00  -0.25
      4.tif       overexposed  -3.65         +0.22  +0.00  -0.25
      5 <b>#.tif  blank        +0.00         +0.22  +0.00  -0.25

      5 frames: 2 ok, 1 blank, 1 thin, 1 overexposed.
      Base 36000 14500 8200, contrast 0.57 0.63 0.73 (red, green, blue).

      """

    page = read_page("out")
    expect page.contains("3.tif <mark>thin</mark>")
    expect page.contains("4.tif <mark>overexposed</mark>")
    expect page.contains("5 &lt;b&gt;#.tif <mark>blank</mark>")
    expect page.contains(`href="./5%20%3Cb%3E%23.png"`)
    expect page.contains("<dt>exposure</dt><dd>-0.50 locked</dd>")

    thumbnail = first_thumbnail("out")
    for channel, level in read_picture("out/1.png").pixel(20, 20) {
      expect (thumbnail.pixel(5, 5)[channel] - level).abs() <= 1
    }
  })
}

test "a roll that's all blank still gets its sheet" with scenarios {
  with_roll(() => {
    write_file("unused/1.tif", scan_file(stock.blank_frame()))
    expect run_command("unused out").stdout.ends_with(
      "1 frame: 0 ok, 1 blank, 0 thin, 0 overexposed.\nThere are no pictures to balance.\n"
    )
  })
}

test "a run that fails partway leaves no sheet from the run before" with scenarios {
  with_roll(() => {
    _ = run_well("roll out")
    write_file("roll/5.tif", scan_file(stock.frame(2.0)))
    write_file("out/5.png/in-the-way", "")
    expect run_command("roll out").exit_code == 1
    expect read_file("out/sheet.html") is none
  })
}

test "a roll with no clear strip needs --base" with scenarios {
  with_roll(() => {
    write_file("cropped/1.TIFF", scan_file(stock.cropped_frame(), overrides: [(274, 6)]))
    expect run_command("cropped out") == refusal(
      "no picture has a clear strip of film beside it: scan a wider border, or pass --base"
    )
    expect run_command("cropped out --base 0 14500 8200").exit_code == 2
    _ = run_well("--base 36000 14500 8200 cropped out")
    expect read_picture("out/1.png").orientation == 6
  })
}

test "a damaged scan stops the run before anything is written" with scenarios {
  with_roll(() => {
    write_file("roll/5.tif", scan_file(stock.frame(0.0))[..1000])
    expect run_command("roll out") == refusal("5.tif: the file is cut short")
    expect read_file_bytes("out/1.png") is none
  })
}

test "so does damage in the last strip of a compressed scan, and old pictures stay" with scenarios {
  with_roll(() => {
    _ = run_well("roll out")
    sheet_before = read_file("out/sheet.html")
    var file = scan_file(stock.frame(0.0), Format { packing: :lzw })
    directory = Int(file.load_le32(4))
    file[directory - 8..directory].fill(255)
    write_file("roll/5.tif", file)
    expect run_command("roll out") == refusal("5.tif: the file is damaged")
    expect read_file("out/sheet.html") == sheet_before and read_file_bytes("out/5.png") is none
  })
}

test "scans are left as they were, even if the pictures go beside them" with scenarios {
  with_roll(() => {
    _ = run_well("roll roll")
    _ = run_well("roll roll")
    expect read_file_bytes("roll/1.tif") == scan_file(stock.frame(0.0))
  })
}

test "a roll needs scans, each with a name of its own" with scenarios {
  with_roll(() => {
    expect run_command("lost out") == refusal("\"lost\": no such file or folder")
    for name in ["notes.txt", "._1.tif", "tif"] { write_file("other/{name}", "not a scan") }
    expect run_command("other out") == refusal("the roll's folder has no .tif or .tiff files")
    write_file("roll/1.tiff", scan_file(stock.frame(0.0)))
    expect run_command("roll out") == refusal("1.tif and 1.tiff name the same frame")
  })
}

test "two runs into one folder act as if one ran after the other" with scenarios {
  set_time_limit(120s)
  with_machine(() => {
    for name in ["1", "2"] { write_file("roll/{name}.tif", stock.tiny_scan(0.5, 4.0)) }
    check_concurrent("roll out --base 36000 14500 8200", "roll out --base 20000 9000 5000")
  })
}

test "--base is used even if every frame is blank, so a gray card prints gray" with scenarios {
  with_machine(() => {
    nominal = Film { contrast: [0.6, 0.6, 0.6], speed: [1.0, 1.0, 1.0] }
    write_file("roll/card.tif", scan_file(film.preview_by((_, _) => nominal.expose(1.0))))
    _ = run_well("roll out --base 36000 14500 8200")
    expect read_picture("out/card.png").levels.all(level => level == 118)
  })
}

test "the sheet links to each picture, whatever bytes its name has" with scenarios {
  byte = each(0x23, 0x5c, 0x80, 0xe9, 0xff)
  with_machine(() => {
    name = system.decode_file_name(['a', u8(byte)])
    write_file("roll/{name}.tif", scan_file(stock.blank_frame()))
    _ = run_well("roll out --plain")
    page = read_page("out")
    expect page.contains("href=\"./a%{byte.hex(2).upper_ascii()}.png\"")
  })
}

// The folder `roll` has a good frame, a thin one, an overexposed one and another good one.
fn with_each_verdict(scene: fn()) {
  thin = orange.subject_scan([18_432, 9_216, 4_608], orange.shadow)
  overexposed = orange.subject_scan([1_536, 768, 383], [768, 383, 127])
  with_scans([orange.good_scan(), thin, overexposed, orange.good_scan()], () => scene())
}

test "each frame gets its own exposure, until a lock in any order of columns replaces it"
    with scenarios {
  with_each_verdict(() => {
    expect run_well("roll out") == """
      scan    verdict      exposure  red    green  blue
      01.tif  ok           +0.81     +0.00  +0.00  +0.00
      02.tif  thin         +3.00     +0.00  +0.00  +0.00
      03.tif  overexposed  -4.21     +0.00  +0.00  +0.00
      04.tif  ok           +0.81     +0.00  +0.00  +0.00

      4 frames: 2 ok, 0 blank, 1 thin, 1 overexposed.
      {orange.neutral_balance()}
      """

    write_file(
      "roll/locks.csv",
      """
        blue,Notes,scan,green,red,exposure,cyan
        -16,"cool, on purpose",01.tif,,0.25,,
        ,,,,,,
        ,,03.tif,0,,16,

        """,
    )
    expect run_well("roll out") == """
      scan    verdict      exposure       red           green         blue
      01.tif  ok           +0.81          +0.25 locked  +0.00         -16.00 locked
      02.tif  thin         +3.00          +0.00         +0.00         +0.00
      03.tif  overexposed  +16.00 locked  +0.00         +0.00 locked  +0.00
      04.tif  ok           +0.81          +0.00         +0.00         +0.00

      4 frames: 2 ok, 0 blank, 1 thin, 1 overexposed.
      {orange.neutral_balance()}
      """
  })
}

test "a lock on a missing scan or in an unknown column leaves the old pictures" with scenarios {
  with_each_verdict(() => {
    _ = run_well("roll out")
    write_file("roll/locks.csv", "scan,exposure,red,green,blue\n01.tif,1,,,\n05.tif,1,,,\n")
    expect_stop("roll out", "locks.csv: the roll has no scan named \"05.tif\"")
    write_file("roll/locks.csv", "scan,exposure,red,green,blue,cyan\n01.tif,,,,,0.5\n")
    expect_stop(
      "roll out",
      "locks.csv: \"cyan\" isn't exposure, red, green, blue, left, top, right, bottom or note, on line 2",
    )
  })
}

test "the frames are the visible .tif and .tiff files, in the order of their names' text"
    with scenarios {
  with_machine(() => {
    for name in ["1.tif", "10.tif"] { write_file("roll/{name}", orange.good_scan()) }
    write_file("roll/2.TIFF", blank_scan(orange.base))
    for name in ["3.dng", "._1.tif"] { write_file("roll/{name}", "not read") }
    expect run_well("roll {each("out", "out/.")}") == """
      scan    verdict  exposure  red    green  blue
      1.tif   ok       +0.81     +0.00  +0.00  +0.00
      10.tif  ok       +0.81     +0.00  +0.00  +0.00
      2.TIFF  blank    +0.00     +0.00  +0.00  +0.00

      3 frames: 2 ok, 1 blank, 0 thin, 0 overexposed.
      {orange.neutral_balance()}
      """
    expect names_in("out") == ["1.png", "10.png", "2.png", "sheet.html"]

    write_file("roll/2.tif", orange.good_scan())
    expect_stop("roll out", "2.TIFF and 2.tif name the same frame")
  })
}
