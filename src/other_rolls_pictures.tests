// A run stops, and changes nothing, if the output folder holds a picture that isn't its own.
import sim
import server/scenarios { CommandResult, read_file, run_command, write_file }
import ./machine {
  expect_stop, files_in, max_operations, names_in, other_picture_message, read_page, read_picture,
  refusal, with_scans,
}
import ./row_scans { orange }

test "a picture from an earlier roll stops the run" with scenarios {
  with_scans([orange.bordered_scan(orange.base)], () => {
    write_file("out/01.png", "old")
    write_file("out/02.png", "from an earlier roll")
    write_file("out/sheet.html", "old")
    expect files_in("out").size == 3
    expect_stop("roll out", other_picture_message("02.png"))
  })
}

test "a roll's own picture is replaced, and other files are left" with scenarios {
  with_scans([orange.bordered_scan(orange.base)], () => {
    write_file("roll/Lockwood.txt", "an order")
    write_file("out/01.png", "old")
    write_file("out/.02.png", "hidden")
    write_file("out/order.txt", "an order")
    expect run_command("roll out") == CommandResult {
      stdout: """
        scan    verdict  exposure  red    green  blue
        01.tif  ok       +1.51     +0.00  +0.00  +0.00

        1 frame: 1 ok, 0 blank, 0 thin, 0 overexposed.
        Base 24576 12288 6144, contrast 0.56 0.56 0.56 (red, green, blue).

        """,
    }

    expect read_picture("out/01.png").width == 48
    expect read_file("out/.02.png") == "hidden" and read_file("out/order.txt") == "an order"
  })
}

test "any visible PNG stops the run, unless it has exactly a picture's name" with scenarios {
  stem = each("01", "1", "01 (1)", "01.tif", "sheet", "é", ".01", "", "earlier/02")
  extension = each("png", "PNG", "pNg", "png.bak", "apng", "jpg")
  name = "{stem}.{extension}"
  is_png = extension is "png" | "PNG" | "pNg"
  is_in_sight = stem is not ".01" | "" | "earlier/02"
  with_scans([orange.bordered_scan(orange.base)], () => {
    write_file("out/sheet.html", "old")
    write_file("out/{name}", "old")
    if is_png and is_in_sight and name != "01.png" {
      expect_stop("roll out", other_picture_message(name))
    } else {
      expect run_command("roll out").exit_code == 0
      expect (read_file("out/{name}") == "old") == (name != "01.png")
    }
  })
}

test "of two rolls that are printed into one folder at once, one stops" with scenarios {
  operation = each(1..=max_operations)
  with_scans([orange.bordered_scan(orange.base)], () => {
    write_file("other/02.tif", orange.bordered_scan(orange.base))
    (first, meanwhile) = sim.pause_at_file_operation(
      operation,
      1s,  // This is time for a whole run, and too little for a paused listing to give up.
      () => run_command("roll out --plain"),
      _ => run_command("other out --plain"),
    )

    if operation == max_operations { expect meanwhile is none }
    second = meanwhile else run_command("other out --plain")
    (saved, stopped) = if first.exit_code == 0 { ("01", second) } else { ("02", first) }
    expect stopped == refusal(other_picture_message("{saved}.png"))
    expect names_in("out") == ["{saved}.png", "sheet.html"]
    expect read_page("out").contains("{saved}.tif")
  })
}
