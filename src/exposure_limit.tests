// Automatic exposure darkens a frame only so far, since its highlights may be a light.
import server/scenarios { CommandResult, run_command, write_file }
import ./color { Color }
import ./machine { with_scans }
import ./row_scans { orange }

const sun: Color = [96, 48, 24]

test "the sun darkens a frame only a little, unless a lock says more" with scenarios {
  lit = orange.subject_scan(orange.midtone, sun, width: 8)
  dim = orange.subject_scan(orange.shadow, sun, width: 24)
  with_scans([orange.good_scan(), lit, orange.good_scan(), dim, orange.good_scan()], () => {
    expect run_command("roll out") == CommandResult {
      stdout: """
        scan    verdict  exposure  red    green  blue
        01.tif  ok       +0.81     +0.00  +0.00  +0.00
        02.tif  ok       -0.82     +0.00  +0.00  +0.00
        03.tif  ok       +0.81     +0.00  +0.00  +0.00
        04.tif  ok       +0.00     +0.00  +0.00  +0.00
        05.tif  ok       +0.81     +0.00  +0.00  +0.00

        5 frames: 5 ok, 0 blank, 0 thin, 0 overexposed.
        {orange.neutral_balance()}
        """,
    }

    write_file("roll/locks.csv", "scan,exposure,red,green,blue\n02.tif,-6,,,\n")
    expect run_command("roll out --plain") == CommandResult {
      stdout: """
        scan    verdict  exposure      red    green  blue
        01.tif  ok       +0.81         +0.00  +0.00  +0.00
        02.tif  ok       -6.00 locked  +0.00  +0.00  +0.00
        03.tif  ok       +0.81         +0.00  +0.00  +0.00
        04.tif  ok       +0.00         +0.00  +0.00  +0.00
        05.tif  ok       +0.81         +0.00  +0.00  +0.00

        5 frames: 5 ok, 0 blank, 0 thin, 0 overexposed.
        {orange.neutral_balance()}
        """,
    }
  })
}
