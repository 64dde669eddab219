// Green frames have no say in the roll's contrast and filters, unless all of them are green.
import server/scenarios { CommandResult, run_command }
import ./machine { with_scans }
import ./row_scans { blank_scan, orange }

fn foliage() -> List<u8> {
  orange.subject_scan([12_288, 3_072, 3_072], [6_144, 1_536, 1_536])
}

test "foliage doesn't tint a roll's other pictures, though it's most of them" with scenarios {
  with_scans([orange.good_scan()] + List.filled(4, foliage()) + [orange.good_scan()], () => {
    expect run_command("roll out") == CommandResult {
      stdout: """
        scan    verdict  exposure  red    green  blue
        01.tif  ok       +0.81     +0.00  +0.00  +0.00
        02.tif  ok       +1.51     +0.00  +0.00  +0.00
        03.tif  ok       +1.51     +0.00  +0.00  +0.00
        04.tif  ok       +1.51     +0.00  +0.00  +0.00
        05.tif  ok       +1.51     +0.00  +0.00  +0.00
        06.tif  ok       +0.81     +0.00  +0.00  +0.00

        6 frames: 6 ok, 0 blank, 0 thin, 0 overexposed.
        {orange.neutral_balance()}
        """,
    }
  })
}

test "a roll whose pictures are all foliage is balanced on them" with scenarios {
  with_scans([foliage(), foliage(), blank_scan(orange.base)], () => {
    expect run_command("roll out") == CommandResult {
      stdout: """
        scan    verdict  exposure  red    green  blue
        01.tif  ok       +0.05     +2.76  +0.00  +2.76
        02.tif  ok       +0.05     +2.76  +0.00  +2.76
        03.tif  blank    +0.00     +2.76  +0.00  +2.76

        3 frames: 2 ok, 1 blank, 0 thin, 0 overexposed.
        Base 24576 12288 6144, contrast 0.59 0.50 0.59 (red, green, blue).

        """,
    }
  })
}
