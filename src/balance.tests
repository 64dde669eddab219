import ./color { Light, green }
import ./film { Film, preview_by, stripes }
import ./preview { Preview }

const stock = Film {}

fn outcome_of(scans: [Preview], base: Color? = none) -> Outcome {
  of_roll(scans.map(scan => Reading.of(scan)), base)
}

fn balance_of(scans: [Preview], base: Color? = none) -> Balance {
  :balanced(balance) = outcome_of(scans, base) else panic("the roll wasn't balanced")
  balance
}

test "it recovers the film's base, each layer's contrast and the color of the light" {
  balance = balance_of([stock.frame(0.0), stock.frame(1.0), stock.frame(2.0)])
  expect balance.base == stock.base
  for channel in 0..3 {
    expect (balance.contrast[channel] - stock.contrast[channel]).abs() < 0.07
  }

  expect balance.contrast[0] < balance.contrast[1] < balance.contrast[2]

  correction = recipe.Correction { filters: balance.filters }
  print = recipe.Recipe { base: balance.base, contrast: balance.contrast, correction }
  for brightness in [0.125, 0.5, 1.0, 4.0, 8.0] {
    levels =
      per_channel(channel => Int(print.level(channel, u16(stock.expose(brightness)[channel]))))
    expect levels.all(level => (level - levels[green]).abs() <= 2)
  }
}

test "one sunset doesn't tint the roll" {
  roll = List.filled(4, stock.frame(0.0))
  sunset = Film { speed: [4.0, 1.0, 0.2] }.frame(0.0)
  without = balance_of(roll).filters
  for channel, filter in balance_of(roll + [sunset]).filters {
    expect (filter - without[channel]).abs() <= 0.01
  }
}

test "a roll of blue skies keeps its whites white, however dense they are" {
  sky = Film { speed: [0.4, 1.0, 2.4] }
  scales = [1.0, 2.0, 16.0]
  balance = balance_of(scales.map(scale => preview_by((x, y) => {
    if x < 2 {
      stock.base
    } else if y < 8 {
      sky.expose(scale)
    } else {
      stock.expose(scale * stripes(x, y))
    }
  })))

  for scale in scales {
    dyes = color.dye_densities(stock.expose(8.0 * scale), stock.base)
    white = per_channel(
      c => recipe.stops_over_gray(dyes[c], balance.contrast[c])
        + recipe.float_of(balance.filters[c])
    )
    expect white.all(stops => (stops - white[green]).abs() < 0.05)
  }
}

test "an evenly exposed roll of grass and sky doesn't get purple shadows" {
  daylight = Film { speed: [1.0, 1.0, 1.0] }
  grass = Film { speed: [0.6, 1.0, 0.4] }.expose(0.25)
  sky = Film { speed: [0.6, 1.0, 1.8] }.expose(1.5)
  meadow =
    preview_by((_, y) => if y < 4 { daylight.expose(5.0) } else if y < 8 { sky } else { grass })
  expect balance_of(List.filled(8, meadow), daylight.base).filters
    .all(filter => filter.abs() < 0.05)
}

test "lamplight is filtered out of a well exposed roll" {
  filters = balance_of(List.filled(8, Film { speed: [2.0, 1.0, 0.25] }.frame(1.0))).filters
  expect (filters[0] + 1).abs() < 0.2 and (filters[2] - 2).abs() < 0.2
}

test "lamplight is filtered out, even if most of each picture is black" {
  lamplit = Film { contrast: [0.7, 0.7, 0.7], speed: [2.0, 1.0, 0.25] }
  party = preview_by((x, _) => lamplit.expose(if x == 9 { 6.0 } else { 0.0 }))
  expect balance_of([party, party]).filters == [-1, 0, 2]
}

test "thin frames count only if the whole roll is thin" {
  expect balance_of([stock.frame(0.0), stock.frame(-5.0)]) == balance_of([stock.frame(0.0)])
  expect balance_of([stock.frame(-5.0)]).base == stock.base
}

test "neither an even shadow nor one bright scan is taken for the base" {
  shadow = preview_by((x, y) => stock.expose(if x < 2 { 0.1 } else { stripes(x, y) }))
  bright = Film { base: [50_000, 20_000, 11_000] }.frame(0.0)
  expect balance_of([shadow, shadow, stock.frame(0.0)]).base == stock.base
  expect balance_of(List.filled(3, stock.frame(0.0)) + [bright]).base == stock.base
}

test "a blank frame doesn't even supply the base, but the user can" {
  expect outcome_of([stock.cropped_frame(), stock.blank_frame()]) == :no_clear_strip
  expect balance_of([stock.cropped_frame()], stock.base).base == stock.base
  expect balance_of([stock.frame(0.0)], [40_000, 15_000, 9_000]).base == [40_000, 15_000, 9_000]
}

test "a roll with no pictures has no balance" {
  expect outcome_of([]) == :all_blank
  expect outcome_of([stock.blank_frame()]) == :all_blank
}

test "any picture with a clear strip is enough to balance a roll" (
  readings: List<Tones>,
  strip: Color,
) {
  roll = readings.map(tones => Reading { tones, clear_strip: strip })
  expect (of_roll(roll, none) is :balanced(_)) == roll.any(reading => not reading.is_blank())
}

const gray_dyes = [0.9, 1.0, 1.15]
const green_dyes = [0.8, 1.2, 0.8]

// In hundredths of a density: a dye in the highlights, and how much more green there is than that.
type Dye = Int where 70 <= it <= 150
type Excess = Int where 11 <= it <= 60

data Foliage { red: Dye, blue: Dye, excess: Excess }

// A picture whose highlights have these densities above the base, and its darker tones a share.
fn reading_with(dyes: [F64; 3], clear_strip: Color? = stock.base) -> Reading {
  [shadows, midtones, highlights] = [0.2, 0.6, 1.0].map(share => per_channel<Light>(channel => {
    light = F64(stock.base[channel]) / F64(10).pow(share * dyes[channel])
    light.round().to_int_clamped(1, 65_535)
  })) else panic("there are three tones")

  Reading { tones: Tones { shadows, midtones, highlights }, clear_strip }
}

fn Foliage.reading(self) -> Reading {
  green_dye = F64(@red + @blue) / 2.0 + F64(@excess)
  reading_with([F64(@red) / 100.0, green_dye / 100.0, F64(@blue) / 100.0])
}

test "no number of green frames changes the balance of a roll that has another picture" (
  greens: List<Foliage>,
  dye: Dye,
) {
  others = [reading_with(per_channel(channel => gray_dyes[channel] * F64(dye) / 100.0))]
  expect of_roll(greens.map(frame => frame.reading()) + others, none) == of_roll(others, none)
}

test "a frame is green from just over 0.1, and no other color is left out" {
  (dyes, counts) = each(
    ([0.8, 1.098, 1.2], true),
    ([0.8, 1.102, 1.2], false),
    ([1.4, 1.0, 0.7], true),
    ([0.7, 1.0, 1.4], true),
    ([1.2, 0.8, 1.2], true),
  )

  gray = reading_with(gray_dyes)
  roll = List.filled(3, reading_with(dyes)) + [gray]
  expect (of_roll(roll, none) != of_roll([gray], none)) == counts
}

test "green is left out only among the frames that count, whether or not those are thin" {
  (foliage, thin_foliage) = (reading_with(green_dyes), reading_with([0.3, 0.5, 0.3]))
  thin = reading_with([0.4, 0.4, 0.5])
  expect of_roll([foliage, thin], none) == of_roll([foliage], none)
  expect of_roll([thin_foliage, thin_foliage, thin], none) == of_roll([thin], none)
}

test "a green frame's strip can still be the base" {
  roll = [reading_with(green_dyes), reading_with(gray_dyes, clear_strip: none)]
  expect of_roll(roll, none) == of_roll([reading_with(gray_dyes)], none)
}
