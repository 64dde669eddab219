// A second frame in a scan stops a run, and a later thumbnail or infrared image doesn't.
import server/scenarios { CommandResult, run_command, write_file }
import ./machine { expect_stop, is_folder, with_scans }
import ./row_scans { orange }
import ./tiff_writer { Format }

test "a second frame in a scan stops the run, even behind an infrared image" with scenarios {
  var file = orange.bordered_scan(orange.base)
  for channels in [1, 3] { _ = Format {}.add_image(edit file, 48, 1, channels) }
  with_scans([orange.bordered_scan(orange.base)], () => {
    write_file("roll/02.tif", file)
    expect_stop(
      "roll out",
      "02.tif: it holds more than one frame, and each needs a file of its own",
    )
    expect not is_folder("out")
  })
}

test "a later thumbnail and infrared are skipped, and so is locks.xlsx by locks.csv"
    with scenarios {
  var file = orange.bordered_scan(orange.base)
  _ = Format {}.add_image(edit file, 12, 1, channels: 3)
  _ = Format {}.add_image(edit file, 48, 1, channels: 1)
  with_scans([orange.bordered_scan(orange.base)], () => {
    write_file("roll/01.tif", file)
    write_file("roll/locks.csv", "scan,exposure,red,green,blue\n01.tif,-1.5,,,\n")
    write_file("roll/locks.xlsx", "a spreadsheet")
    expect run_command("roll out") == CommandResult {
      stdout: """
        scan    verdict  exposure      red    green  blue
        01.tif  ok       -1.50 locked  +0.00  +0.00  +0.00

        1 frame: 1 ok, 0 blank, 0 thin, 0 overexposed.
        Base 24576 12288 6144, contrast 0.56 0.56 0.56 (red, green, blue).

        """,
    }
  })
}
