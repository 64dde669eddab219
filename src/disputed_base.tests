// Without --base, a run stops if a picture's strip is much clearer than the roll's base.
import server/scenarios { CommandResult, run_command, write_file }
import ./color { Light, per_channel }
import ./machine { expect_stop, with_scans }
import ./row_scans { one_row_scan, orange }

// The same picture with no border, so that its shadow passes for a strip.
fn cropped_scan() -> List<u8> { orange.bordered_scan(orange.shadow) }

fn disputed(scan: Str, samples: Str) -> Text {
  "{scan} has a much clearer strip than the roll's base: if that's the film, pass --base {samples}"
}

test "shadows that outvote a real strip stop the run, until --base settles it" with scenarios {
  with_scans([orange.bordered_scan(orange.base)], () => {
    write_file("roll/02.tif", orange.bordered_scan(orange.base))
    for name in ["01", "03", "04"] { write_file("roll/{name}.tif", cropped_scan()) }
    expect_stop("roll out", disputed("02.tif", "24576 12288 6144"))
    expect run_command("roll out --base 24576 12288 6144") == CommandResult {
      stdout: """
        scan    verdict  exposure  red    green  blue
        01.tif  ok       +0.81     +0.00  +0.00  +0.00
        02.tif  ok       +0.81     +0.00  +0.00  +0.00
        03.tif  ok       +0.81     +0.00  +0.00  +0.00
        04.tif  ok       +0.81     +0.00  +0.00  +0.00

        4 frames: 4 ok, 0 blank, 0 thin, 0 overexposed.
        Base 24576 12288 6144, contrast 0.50 0.50 0.50 (red, green, blue).

        """,
    }
  })
}

test "a slightly clearer strip doesn't stop the run, nor a much clearer blank frame"
    with scenarios {
  with_scans([orange.bordered_scan(orange.base)], () => {
    write_file("roll/01.tif", orange.bordered_scan([27_648, 13_824, 6_912]))
    for name in ["02", "03", "04"] {
      write_file("roll/{name}.tif", orange.bordered_scan(orange.base))
    }

    write_file("roll/05.tif", one_row_scan([(48, [32_512, 20_480, 12_288])]))
    expect run_command("roll out") == CommandResult {
      stdout: """
        scan    verdict  exposure  red    green  blue
        01.tif  ok       +1.51     +0.00  +0.00  +0.00
        02.tif  ok       +1.51     +0.00  +0.00  +0.00
        03.tif  ok       +1.51     +0.00  +0.00  +0.00
        04.tif  ok       +1.51     +0.00  +0.00  +0.00
        05.tif  blank    +0.00     +0.00  +0.00  +0.00

        5 frames: 4 ok, 1 blank, 0 thin, 0 overexposed.
        Base 24576 12288 6144, contrast 0.56 0.56 0.56 (red, green, blue).

        """,
    }
  })
}

// How much light a border passes, in 64ths of what the film's base does.
type Gain = Int where 64 <= it <= 128

// Runs a roll of eight, whose scans 03 and 06 have borders with these gains.
fn expect_clearest_is_offered(gains: [[Gain; 3]; 2]) {
  borders = gains.map(gain => per_channel<Light>(at => orange.base[at] * gain[at] / 64))
  products = gains.map(gain => gain[0] * gain[1] * gain[2])
  clearest = if products[1] > products[0] { 1 } else { 0 }
  names = ["03.tif", "06.tif"]
  with_scans([orange.bordered_scan(orange.base)], () => {
    for number in 2..=8 {
      write_file("roll/0{number}.tif", orange.bordered_scan(orange.base))
    }

    for at, border in borders { write_file("roll/{names[at]}", orange.bordered_scan(border)) }

    // A density of 0.1 in each of three layers is a product of 64^3 * 10^0.3, or 523,046.04.
    if products[clearest] > 523_046 {
      [red, green, blue] = borders[clearest]
      expect_stop("roll out", disputed(names[clearest], "{red} {green} {blue}"))
    } else {
      expect run_command("roll out").stdout.contains("Base 24576 12288 6144,")
    }

    expect run_command("roll out --base 12288 6144 3072").exit_code == 0
  })
}

test "the clearest strip is offered, exactly if it's over 0.1 clearer than the base" (
  gains: [[Gain; 3]; 2],
) with scenarios {
  expect_clearest_is_offered(gains)
}

test "strips are compared by their mean density, and a tie goes to the first" with scenarios {
  expect_clearest_is_offered(
    each<[[Gain; 3]; 2]>(
      [[64, 64, 64], [127, 64, 64]],    // This is just under the limit,
      [[64, 64, 64], [128, 64, 64]],    // and this is just over it.
      [[128, 66, 66], [64, 100, 100]],  // The first has the larger sum, and the second is clearer.
      [[64, 100, 100], [100, 100, 64]],
      [[100, 100, 64], [64, 100, 100]],
      [[90, 90, 90], [90, 90, 90]],
    )
  )
}
