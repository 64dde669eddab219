import ./color { full_light }
import ./film { Film, preview_by, stripes }
import ./preview { cell_of }

const stock = Film {}
const bare_light: Color = [60_000, 61_000, 59_000]
const holder: Color = [30, 20, 10]

fn picture(x: Int, y: Int) -> Color { stock.expose(stripes(x, y)) }

// The strip that's found if the scan's first columns have these colors.
fn strip_beside(edge: [Color]) -> Color? {
  Reading.of(preview_by((x, y) => if x < edge.size { edge[x] } else { picture(x, y) })).clear_strip
}

test "the tones are those of the picture, and not of its borders" {
  scan =
    preview_by((x, y) => if x < 3 { bare_light } else if y < 2 { holder } else { picture(x, y) })
  expect Reading.of(scan).tones == Tones {
    shadows: stock.expose(0.125),
    midtones: stock.expose(1.0),
    highlights: stock.expose(8.0),
  }
}

test "a clear strip is found beside the picture or below it" {
  expect strip_beside([stock.base, stock.base]) == stock.base
  below = preview_by((x, y) => if y >= 10 { stock.base } else { picture(x, y) })
  expect Reading.of(below).clear_strip == stock.base
}

test "bare light, the holder, a sky and clipped film aren't clear strips" {
  clipped: Color = [65_535, 30_000, 16_000]
  for other in [bare_light, holder, stock.expose(4.0), clipped] {
    expect strip_beside([other, other]) is none
  }
}

test "the film's blurred edge isn't taken for its base" {
  expect strip_beside([[44_000, 30_000, 25_000], stock.base, stock.base]) == stock.base
}

test "a frame is blank if it got no light or was fogged, but not if it's very thin" {
  expect Reading.of(stock.blank_frame()).is_blank()
  expect Reading.of(preview_by((x, _) => if x < 2 { stock.base } else { stock.expose(200.0) }))
    .is_blank()
  expect not Reading.of(stock.frame(-6.0)).is_blank()
}

test "a speck of dust doesn't make a picture, or hide a strip" {
  var cells = List.filled(30 * 20, cell_of(stock.base))
  cells[10 * 30 + 15] = cell_of(holder)
  reading = Reading.of(Preview { columns: 30, rows: 20, cells })
  expect reading.is_blank() and reading.clear_strip == stock.base
}

test "a scan of one cell is blank" (color: Color) {
  expect Reading.of(Preview { columns: 1, rows: 1, cells: [cell_of(color)] }).is_blank()
}

test "the bare light of a warm lamp isn't taken for the base" {
  warm_light: Color = [62_000, 54_800, 42_700]
  expect strip_beside([warm_light, warm_light, stock.base, stock.base]) == stock.base
}

// A scanner passes this percentage of each color. Some are a good deal warmer or cooler than white.
type Gain = Int where 50 <= it <= 100

fn tinted(color: Color, gains: [Gain; 3]) -> Color {
  per_channel<Light>(channel => color[channel] * gains[channel] / 100)
}

test "under a tinted lamp, the strip is the film's base if that shows, and else there's none" (
  gains: [Gain; 3],
) {
  shows_light = each(false, true)
  shows_base = each(false, true)
  exposure = each(0.125, 1.0, 16.0)
  scan = preview_by((x, y) => {
    if shows_light and x < 2 { return tinted([60_000, 60_000, 60_000], gains) }
    if shows_base and x >= film.columns - 2 { return tinted(stock.base, gains) }
    tinted(stock.expose(exposure * stripes(x, y)), gains)
  })

  expected: Color? = if shows_base { tinted(stock.base, gains) } else { none }
  expect Reading.of(scan).clear_strip == expected
}

test "film that's clipped isn't a strip, however many of its 16 bits the scanner fills" {
  unused_bits = each(0..=4)
  clipped: Color = [full_light >> unused_bits << unused_bits, 34_000, 19_000]
  expect strip_beside([clipped, clipped]) is none
}
