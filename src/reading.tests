import ./color { Light, full_light, per_channel }
import ./film { Film, preview_by, stripes }
import ./preview { cell_of }

const stock = Film {}
const bare_light: Color = [60_000, 61_000, 59_000]
const holder: Color = [30, 20, 10]

fn picture(x: Int, y: Int) -> Color { stock.expose(stripes(x, y)) }

// The strip that's found if the scan's first columns have these colors.
fn strip_beside(edge: [Color]) -> Color? {
  Reading.of(preview_by((x, y) => if x < edge.size { edge[x] } else { picture(x, y) })).clear_strip
}

test "the tones are those of the picture, and not of its borders" {
  scan =
    preview_by((x, y) => if x < 3 { bare_light } else if y < 2 { holder } else { picture(x, y) })
  expect Reading.of(scan).tones == Tones {
    shadows: stock.expose(0.125),
    midtones: stock.expose(1.0),
    highlights: stock.expose(8.0),
  }
}

test "a clear strip is found beside the picture or below it" {
  expect strip_beside([stock.base, stock.base]) == stock.base
  below = preview_by((x, y) => if y >= 10 { stock.base } else { picture(x, y) })
  expect Reading.of(below).clear_strip == stock.base
}

test "bare light, the holder, a sky and clipped film aren't clear strips" {
  clipped: Color = [65_535, 30_000, 16_000]
  for other in [bare_light, holder, stock.expose(4.0), clipped] {
    expect strip_beside([other, other]) is none
  }
}

test "the film's blurred edge isn't taken for its base" {
  expect strip_beside([[44_000, 30_000, 25_000], stock.base, stock.base]) == stock.base
}

test "a frame is blank if it got no light or was fogged, but not if it's very thin" {
  expect Reading.of(stock.blank_frame()).is_blank()
  expect Reading.of(preview_by((x, _) => if x < 2 { stock.base } else { stock.expose(200.0) }))
    .is_blank()
  expect not Reading.of(stock.frame(-6.0)).is_blank()
}

test "a speck of dust doesn't make a picture, or hide a strip" {
  var cells = List.filled(30 * 20, cell_of(stock.base))
  cells[10 * 30 + 15] = cell_of(holder)
  reading = Reading.of(Preview { columns: 30, rows: 20, cells })
  expect reading.is_blank() and reading.clear_strip == stock.base
}

test "a scan of one cell is blank" (color: Color) {
  expect Reading.of(Preview { columns: 1, rows: 1, cells: [cell_of(color)] }).is_blank()
}

test "the bare light of a warm lamp isn't taken for the base" {
  warm_light: Color = [62_000, 54_800, 42_700]
  expect strip_beside([warm_light, warm_light, stock.base, stock.base]) == stock.base
}

// A scanner passes this percentage of each color. Some are a good deal warmer or cooler than white.
type Gain = Int where 50 <= it <= 100

fn tinted(color: Color, gains: [Gain; 3]) -> Color {
  per_channel<Light>(channel => color[channel] * gains[channel] / 100)
}

test "under a tinted lamp, the strip is the film's base if that shows, and else there's none" (
  gains: [Gain; 3],
) {
  shows_light = each(false, true)
  shows_base = each(false, true)
  exposure = each(0.125, 1.0, 16.0)
  scan = preview_by((x, y) => {
    if shows_light and x < 2 { return tinted([60_000, 60_000, 60_000], gains) }
    if shows_base and x >= film.columns - 2 { return tinted(stock.base, gains) }
    tinted(stock.expose(exposure * stripes(x, y)), gains)
  })

  expected: Color? = if shows_base { tinted(stock.base, gains) } else { none }
  expect Reading.of(scan).clear_strip == expected
}

test "film that's clipped isn't a strip, however many of its 16 bits the scanner fills" {
  unused_bits = each(0..=4)
  clipped: Color = [full_light >> unused_bits << unused_bits, 34_000, 19_000]
  expect strip_beside([clipped, clipped]) is none
}

// How many of a scan's 36 lines come before the bare light, and how many it covers.
type Lines = Int where 0 <= it <= 30
type Width = Int where 2 <= it <= 30

// In quarters: how much of the lamp's light reaches the line where the film ends.
type Blur = Int where 0 <= it <= 3

data Gap { start: Lines, width: Width, blur: Blur, is_level: Bool, is_lamp_even: Bool }

// A picture that has bare light across it, and clear film along one side if `shows_base`.
fn Gap.scan(self, gains: [Gain; 3], exposure: F64, shows_base: Bool) -> Preview {
  cells = List.filled_by(36 * 36, at => {
    (along, across) = if @is_level { (at / 36, at % 36) } else { (at % 36, at / 36) }
    negative = if shows_base and across < 2 {
      stock.base
    } else {
      stock.expose(exposure * stripes(along, across))
    }

    light = if @is_lamp_even { 60_000 } else { 60_000 - 400 * along }
    is_edge = along == @start - 1 or along == @start + @width
    quarters = if @start <= along < @start + @width { 4 } else if is_edge { @blur } else { 0 }
    mixed =
      per_channel<Light>(channel => (quarters * light + (4 - quarters) * negative[channel]) / 4)
    cell_of(tinted(mixed, gains))
  })

  Preview { columns: 36, rows: 36, cells }
}

test "wherever a lamp's bare light shows beside film, it's never the strip" (
  gap: Gap,
  green_gain: Gain,
  blue_gain: Gain,
) {
  gains: [Gain; 3] = [100, green_gain, blue_gain]
  scan =
    gap.scan(gains, exposure: each(0.0, 0.125, 1.0, 16.0, 1000.0), shows_base: each(false, true))
  strip = Reading.of(scan).clear_strip else return

  // No film passes more light than its base.
  expect strip[blue] <= tinted(stock.base, gains)[blue]
}

test "film's base is still a strip under a cool lamp, though a blue sky is far more orange" {
  gains: [Gain; 3] = [50, 70, 100]
  pale = Film { base: [36_000, 16_000, 11_000] }
  sky = Film { ..pale, speed: [0.3, 1.0, 3.0] }.expose(2.0)
  ground = each(0.0, 0.25)
  scan = preview_by((x, y) => {
    color = if x < 2 {
      pale.base
    } else if y < 7 {
      sky
    } else {
      pale.expose(if x < 6 { ground } else { 0.5 })
    }

    tinted(color, gains)
  })

  expect Reading.of(scan).clear_strip == tinted(pale.base, gains)
}
