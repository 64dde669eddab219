// These tests run the real main on mistakes that have to stop it, and on near misses that mustn't.
import sim
import server/scenarios { CommandResult, read_file, run_command, write_file }
import ./color { Light, per_channel }
import ./machine {
  expect_stop, files_in, is_folder, max_operations, names_in, other_picture_message, read_page,
  read_picture, refusal, with_machine,
}
import ./row_scans { one_row_scan, orange }
import ./tiff_writer { Format }

fn with_one_scan(scene: fn()) {
  with_machine(() => {
    write_file("roll/01.tif", orange.bordered_scan(orange.base))
    scene()
  })
}

test "a picture from an earlier roll stops the run" with scenarios {
  with_one_scan(() => {
    write_file("out/01.png", "old")
    write_file("out/02.png", "from an earlier roll")
    write_file("out/sheet.html", "old")
    expect files_in("out").size == 3
    expect_stop("roll out", other_picture_message("02.png"))
  })
}

test "a roll's own picture is replaced, and other files are left" with scenarios {
  with_one_scan(() => {
    write_file("roll/Lockwood.txt", "an order")
    write_file("out/01.png", "old")
    write_file("out/.02.png", "hidden")
    write_file("out/order.txt", "an order")
    expect run_command("roll out") == CommandResult {
      stdout: """
        scan    verdict  exposure  red    green  blue
        01.tif  ok       +1.51     +0.00  +0.00  +0.00

        1 frame: 1 ok, 0 blank, 0 thin, 0 overexposed.
        Base 24576 12288 6144, contrast 0.56 0.56 0.56 (red, green, blue).

        """,
    }

    expect read_picture("out/01.png").width == 48
    expect read_file("out/.02.png") == "hidden" and read_file("out/order.txt") == "an order"
  })
}

test "any visible PNG stops the run, unless it has exactly a picture's name" with scenarios {
  stem = each("01", "1", "01 (1)", "01.tif", "sheet", "é", ".01", "", "earlier/02")
  extension = each("png", "PNG", "pNg", "png.bak", "apng", "jpg")
  name = "{stem}.{extension}"
  is_png = extension is "png" | "PNG" | "pNg"
  is_in_sight = stem is not ".01" | "" | "earlier/02"
  with_one_scan(() => {
    write_file("out/sheet.html", "old")
    write_file("out/{name}", "old")
    if is_png and is_in_sight and name != "01.png" {
      expect_stop("roll out", other_picture_message(name))
    } else {
      expect run_command("roll out").exit_code == 0
      expect (read_file("out/{name}") == "old") == (name != "01.png")
    }
  })
}

test "of two rolls that are printed into one folder at once, one stops" with scenarios {
  operation = each(1..=max_operations)
  with_one_scan(() => {
    write_file("other/02.tif", orange.bordered_scan(orange.base))
    (first, meanwhile) = sim.pause_at_file_operation(
      operation,
      1s,  // This is time for a whole run, and too little for a paused listing to give up.
      () => run_command("roll out --plain"),
      _ => run_command("other out --plain"),
    )

    if operation == max_operations { expect meanwhile is none }
    second = meanwhile else run_command("other out --plain")
    (saved, stopped) = if first.exit_code == 0 { ("01", second) } else { ("02", first) }
    expect stopped == refusal(other_picture_message("{saved}.png"))
    expect names_in("out") == ["{saved}.png", "sheet.html"]
    expect read_page("out").contains("{saved}.tif")
  })
}

// The same picture with no border, so that its shadow passes for a strip.
fn cropped_scan() -> List<u8> { orange.bordered_scan(orange.shadow) }

fn disputed(scan: Str, samples: Str) -> Text {
  "{scan} has a much clearer strip than the roll's base: if that's the film, pass --base {samples}"
}

test "shadows that outvote a real strip stop the run, until --base settles it" with scenarios {
  with_one_scan(() => {
    write_file("roll/02.tif", orange.bordered_scan(orange.base))
    for name in ["01", "03", "04"] { write_file("roll/{name}.tif", cropped_scan()) }
    expect_stop("roll out", disputed("02.tif", "24576 12288 6144"))
    expect run_command("roll out --base 24576 12288 6144") == CommandResult {
      stdout: """
        scan    verdict  exposure  red    green  blue
        01.tif  ok       +0.81     +0.00  +0.00  +0.00
        02.tif  ok       +0.81     +0.00  +0.00  +0.00
        03.tif  ok       +0.81     +0.00  +0.00  +0.00
        04.tif  ok       +0.81     +0.00  +0.00  +0.00

        4 frames: 4 ok, 0 blank, 0 thin, 0 overexposed.
        Base 24576 12288 6144, contrast 0.50 0.50 0.50 (red, green, blue).

        """,
    }
  })
}

test "a slightly clearer strip doesn't stop the run, nor a much clearer blank frame"
    with scenarios {
  with_one_scan(() => {
    write_file("roll/01.tif", orange.bordered_scan([27_648, 13_824, 6_912]))
    for name in ["02", "03", "04"] {
      write_file("roll/{name}.tif", orange.bordered_scan(orange.base))
    }

    write_file("roll/05.tif", one_row_scan([(48, [32_512, 20_480, 12_288])]))
    expect run_command("roll out") == CommandResult {
      stdout: """
        scan    verdict  exposure  red    green  blue
        01.tif  ok       +1.51     +0.00  +0.00  +0.00
        02.tif  ok       +1.51     +0.00  +0.00  +0.00
        03.tif  ok       +1.51     +0.00  +0.00  +0.00
        04.tif  ok       +1.51     +0.00  +0.00  +0.00
        05.tif  blank    +0.00     +0.00  +0.00  +0.00

        5 frames: 4 ok, 1 blank, 0 thin, 0 overexposed.
        Base 24576 12288 6144, contrast 0.56 0.56 0.56 (red, green, blue).

        """,
    }
  })
}

// How much light a border passes, in 64ths of what the film's base does.
type Gain = Int where 64 <= it <= 128

// Runs a roll of eight, whose scans 03 and 06 have borders with these gains.
fn expect_clearest_is_offered(gains: [[Gain; 3]; 2]) {
  borders = gains.map(gain => per_channel<Light>(at => orange.base[at] * gain[at] / 64))
  products = gains.map(gain => gain[0] * gain[1] * gain[2])
  clearest = if products[1] > products[0] { 1 } else { 0 }
  names = ["03.tif", "06.tif"]
  with_one_scan(() => {
    for number in 2..=8 {
      write_file("roll/0{number}.tif", orange.bordered_scan(orange.base))
    }

    for at, border in borders { write_file("roll/{names[at]}", orange.bordered_scan(border)) }

    // A density of 0.1 in each of three layers is a product of 64^3 * 10^0.3, or 523,046.04.
    if products[clearest] > 523_046 {
      [red, green, blue] = borders[clearest]
      expect_stop("roll out", disputed(names[clearest], "{red} {green} {blue}"))
    } else {
      expect run_command("roll out").stdout.contains("Base 24576 12288 6144,")
    }

    expect run_command("roll out --base 12288 6144 3072").exit_code == 0
  })
}

test "the clearest strip is offered, exactly if it's over 0.1 clearer than the base" (
  gains: [[Gain; 3]; 2],
) with scenarios {
  expect_clearest_is_offered(gains)
}

test "strips are compared by their mean density, and a tie goes to the first" with scenarios {
  expect_clearest_is_offered(
    each<[[Gain; 3]; 2]>(
      [[64, 64, 64], [127, 64, 64]],    // This is just under the limit,
      [[64, 64, 64], [128, 64, 64]],    // and this is just over it.
      [[128, 66, 66], [64, 100, 100]],  // The first has the larger sum, and the second is clearer.
      [[64, 100, 100], [100, 100, 64]],
      [[100, 100, 64], [64, 100, 100]],
      [[90, 90, 90], [90, 90, 90]],
    )
  )
}

const corrections = "scan,exposure,red,green,blue\n01.tif,-1.5,,,\n"

fn misnamed(names: Str) -> Text {
  "the roll has no locks.csv, but it has {names}: save any corrections as locks.csv"
}

test "corrections under a name that isn't quite locks.csv stop the run" with scenarios {
  with_one_scan(() => {
    write_file("roll/Locks.csv.txt", corrections)
    expect_stop("roll out", misnamed("Locks.csv.txt"))
    expect not is_folder("out")
  })
}

test "beside no locks.csv, a file stops the run exactly if it's named like one" with scenarios {
  start = each("lock", "locks", "LOCK", "lOcKs", "loc", "block", ".locks")
  rest = each("", ".csv", ".csv.txt", " (1).csv", "2.xlsx", "_old", "–1", "wood", "ss", "é", ".PNG")
  name = "{start}{rest}"
  is_like_locks =
    start is not "loc" | "block" | ".locks" and rest is not "wood" | "ss" | "é" | ".PNG"
  with_one_scan(() => {
    write_file("out/sheet.html", "old")
    write_file("roll/{name}", corrections)
    is_real = name is "locks.csv" | "lOcKs.csv"
    if is_like_locks and not is_real {
      expect_stop("roll out", misnamed(name))
    } else {
      run = run_command("roll out")
      expect run.exit_code == 0 and run.stdout.contains("-1.50 locked") == is_real
    }

    if not is_real { write_file("roll/LOCKS.CSV", corrections) }
    expect run_command("roll out").stdout.contains("-1.50 locked")
  })
}

test "every misnamed file is named, and no scan, picture or folder is one" with scenarios {
  with_one_scan(() => {
    for name in ["lock.tif", "Locks 2.TIFF"] {
      write_file("roll/{name}", orange.bordered_scan(orange.base))
    }

    for name in ["lock.png", "lock 17/order.txt"] { write_file("roll/{name}", "") }
    expect run_command("roll out").exit_code == 0
    for name in ["lock.csv", "locks.tif.txt"] { write_file("roll/{name}", corrections) }
    expect_stop("roll out", misnamed("lock.csv, locks.tif.txt"))
  })
}

test "a second frame in a scan stops the run, even behind an infrared image" with scenarios {
  var file = orange.bordered_scan(orange.base)
  for channels in [1, 3] { _ = Format {}.add_image(edit file, 48, 1, channels) }
  with_one_scan(() => {
    write_file("roll/02.tif", file)
    expect_stop(
      "roll out",
      "02.tif: it holds more than one frame, and each needs a file of its own",
    )
    expect not is_folder("out")
  })
}

test "a later thumbnail and infrared are skipped, and so is locks.xlsx by locks.csv"
    with scenarios {
  var file = orange.bordered_scan(orange.base)
  _ = Format {}.add_image(edit file, 12, 1, channels: 3)
  _ = Format {}.add_image(edit file, 48, 1, channels: 1)
  with_one_scan(() => {
    write_file("roll/01.tif", file)
    write_file("roll/locks.csv", corrections)
    write_file("roll/locks.xlsx", "a spreadsheet")
    expect run_command("roll out") == CommandResult {
      stdout: """
        scan    verdict  exposure      red    green  blue
        01.tif  ok       -1.50 locked  +0.00  +0.00  +0.00

        1 frame: 1 ok, 0 blank, 0 thin, 0 overexposed.
        Base 24576 12288 6144, contrast 0.56 0.56 0.56 (red, green, blue).

        """,
    }
  })
}
