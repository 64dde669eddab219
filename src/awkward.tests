// These tests run the real main on subjects that could mislead its measurements.
import server/scenarios { CommandResult, run_command, write_file }
import ./color { Color }
import ./machine { with_machine }
import ./row_scans { blank_scan, one_row_scan, orange }

const sun: Color = [96, 48, 24]

fn with_scans(scans: [List<u8>], scene: fn()) {
  with_machine(() => {
    for at, scan in scans { write_file("roll/0{at + 1}.tif", scan) }
    scene()
  })
}

const neutral_balance = "Base 24576 12288 6144, contrast 0.50 0.50 0.50 (red, green, blue).\n"

test "the sun darkens a frame only a little, unless a lock says more" with scenarios {
  lit = orange.subject_scan(orange.midtone, sun, width: 8)
  dim = orange.subject_scan(orange.shadow, sun, width: 24)
  with_scans([orange.good_scan(), lit, orange.good_scan(), dim, orange.good_scan()], () => {
    expect run_command("roll out") == CommandResult {
      stdout: """
        scan    verdict  exposure  red    green  blue
        01.tif  ok       +0.81     +0.00  +0.00  +0.00
        02.tif  ok       -0.82     +0.00  +0.00  +0.00
        03.tif  ok       +0.81     +0.00  +0.00  +0.00
        04.tif  ok       +0.00     +0.00  +0.00  +0.00
        05.tif  ok       +0.81     +0.00  +0.00  +0.00

        5 frames: 5 ok, 0 blank, 0 thin, 0 overexposed.
        {neutral_balance}
        """,
    }

    write_file("roll/locks.csv", "scan,exposure,red,green,blue\n02.tif,-6,,,\n")
    expect run_command("roll out --plain") == CommandResult {
      stdout: """
        scan    verdict  exposure      red    green  blue
        01.tif  ok       +0.81         +0.00  +0.00  +0.00
        02.tif  ok       -6.00 locked  +0.00  +0.00  +0.00
        03.tif  ok       +0.81         +0.00  +0.00  +0.00
        04.tif  ok       +0.00         +0.00  +0.00  +0.00
        05.tif  ok       +0.81         +0.00  +0.00  +0.00

        5 frames: 5 ok, 0 blank, 0 thin, 0 overexposed.
        {neutral_balance}
        """,
    }
  })
}

fn foliage() -> List<u8> {
  orange.subject_scan([12_288, 3_072, 3_072], [6_144, 1_536, 1_536])
}

test "foliage doesn't tint a roll's other pictures, though it's most of them" with scenarios {
  with_scans([orange.good_scan()] + List.filled(4, foliage()) + [orange.good_scan()], () => {
    expect run_command("roll out") == CommandResult {
      stdout: """
        scan    verdict  exposure  red    green  blue
        01.tif  ok       +0.81     +0.00  +0.00  +0.00
        02.tif  ok       +1.51     +0.00  +0.00  +0.00
        03.tif  ok       +1.51     +0.00  +0.00  +0.00
        04.tif  ok       +1.51     +0.00  +0.00  +0.00
        05.tif  ok       +1.51     +0.00  +0.00  +0.00
        06.tif  ok       +0.81     +0.00  +0.00  +0.00

        6 frames: 6 ok, 0 blank, 0 thin, 0 overexposed.
        {neutral_balance}
        """,
    }
  })
}

test "a roll whose pictures are all foliage is balanced on them" with scenarios {
  with_scans([foliage(), foliage(), blank_scan(orange.base)], () => {
    expect run_command("roll out") == CommandResult {
      stdout: """
        scan    verdict  exposure  red    green  blue
        01.tif  ok       +0.05     +2.76  +0.00  +2.76
        02.tif  ok       +0.05     +2.76  +0.00  +2.76
        03.tif  blank    +0.00     +2.76  +0.00  +2.76

        3 frames: 2 ok, 1 blank, 0 thin, 0 overexposed.
        Base 24576 12288 6144, contrast 0.59 0.50 0.59 (red, green, blue).

        """,
    }
  })
}

test "where the film ends inside a frame, a warm lamp isn't taken for the base" with scenarios {
  count = each(3, 5)
  lamp: Color = [32_512, 27_648, 22_528]
  last = one_row_scan([
    (16, orange.base),
    (72, orange.shadow),
    (32, orange.highlight),
    (72, orange.shadow),
    (64, lamp),
  ])
  rows = List.filled_by(count, at => "0{at + 1}.tif  ok       +0.81     +0.00  +0.00  +0.00\n")
  with_scans(List.filled(count - 1, orange.good_scan()) + [last], () => {
    expect run_command("roll out") == CommandResult {
      stdout: """
        scan    verdict  exposure  red    green  blue
        {rows.join("")}
        {count} frames: {count} ok, 0 blank, 0 thin, 0 overexposed.
        {neutral_balance}
        """,
    }
  })
}
