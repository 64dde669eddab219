// The lamp's bare light is never taken for the film's base.
import server/scenarios { CommandResult, run_command }
import ./color { Color }
import ./machine { expect_stop, with_scans }
import ./row_scans { blank_scan, one_row_scan, orange }

const lamp: Color = [32_512, 27_648, 22_528]

test "where the film ends inside a frame, a warm lamp isn't taken for the base" with scenarios {
  count = each(3, 5)
  last = one_row_scan([
    (16, orange.base),
    (72, orange.shadow),
    (32, orange.highlight),
    (72, orange.shadow),
    (64, lamp),
  ])
  rows = List.filled_by(count, at => "0{at + 1}.tif  ok       +0.81     +0.00  +0.00  +0.00\n")
  with_scans(List.filled(count - 1, orange.good_scan()) + [last], () => {
    expect run_command("roll out") == CommandResult {
      stdout: """
        scan    verdict  exposure  red    green  blue
        {rows.join("")}
        {count} frames: {count} ok, 0 blank, 0 thin, 0 overexposed.
        {orange.neutral_balance()}
        """,
    }
  })
}

test "a roll whose only picture has bare light in its middle needs a real --base" with scenarios {
  cut_off = one_row_scan([
    (16, orange.base),
    (72, orange.shadow),
    (32, orange.highlight),
    (40, orange.shadow),
    (96, lamp),
  ])
  with_scans([cut_off, blank_scan(orange.base)], () => {
    expect_stop(
      "roll out",
      "no picture has a clear strip of film beside it: scan a wider border, or pass --base",
    )
    run = run_command("roll out --base 0 12288 6144")
    expect run.exit_code == 2 and run.stdout == "" and run.stderr.contains("--base")
  })
}
