// Finds a strip of unexposed film in a scan, whose color is that of the film's base.
import ./color { Color, Light, blue, density, per_channel, red }
import ./middle { measure_lines }
import ./preview { Cell, Preview }
import ./tones { Tones }

// How far apart two densities can be, and still be the same film.
const strip_tolerance = 0.05

// In a scan, film's base is denser in blue than in red by at least this, even under a cool lamp.
const min_orange = 0.12

// Film's base adds at least this much orange to the lamp's own color. It's usually about 0.6.
const mask_orange = 0.35

// A lamp may be uneven, so a cell that passes this much of its light in every layer is lit by it.
const min_lit_percent = 60

// A 12-bit scanner's samples go no higher, so film that's this clear may have been clipped.
const clipped_light = 0xfff0

fn is_no_denser(color: Color, other: Color) -> Bool {
  [0, 1, 2].all(channel => density(color[channel]) <= density(other[channel]) + strip_tolerance)
}

fn orange_of(color: Color) -> F64 { density(color[blue]) - density(color[red]) }

// The color of a line of cells, if it's even, orange and within the scanner's range.
fn even_film(line: [Cell]) -> Color? {
  tones = Tones.of(line, percent: 10)
  color = tones.midtones
  is_orange = orange_of(color) >= min_orange
  is_even = is_no_denser(tones.highlights, tones.shadows)
  if is_orange and is_even and color.all(light => light < clipped_light) { color } else { none }
}

// A strip takes two neighboring lines that match, since one alone may be the film's edge blurred
// with bare light.
fn strips_among(lines: [Color?]) -> List<Color> {
  var strips = List<Color>()
  for at in 1..lines.size {
    (some(one), some(next)) = (lines[at - 1], lines[at]) else continue
    if is_no_denser(one, next) and is_no_denser(next, one) {
      strips.push(per_channel<Light>(channel => (one[channel] + next[channel]) / 2))
    }
  }

  strips
}

// Unexposed film is as clear as the picture's shadows at least, which an even sky isn't.
fn as_clear_as(strips: [Color], shadows: Color) -> List<Color> {
  strips.filter(strip => is_no_denser(strip, shadows))
}

// A warm lamp is orange too, but only a little.
fn may_be_bare_light(color: Color) -> Bool { orange_of(color) < mask_orange }

// Bare light is far less orange than the film in the same scan.
fn is_bare_light(color: Color, film_orange: F64) -> Bool {
  may_be_bare_light(color) and film_orange - orange_of(color) >= mask_orange
}

fn is_lit_by(cell: Cell, light: Color) -> Bool {
  [0, 1, 2].all(channel => 100 * Int(cell[channel]) >= min_lit_percent * light[channel])
}

// If `light` is a lamp's, these are the shadows of the film beside it, anywhere in the scan. They
// leave out the cells that it lights, and those that it blurs into.
fn shadows_beside(preview: Preview, light: Color) -> Color? {
  is_lit = preview.cells.map(cell => is_lit_by(cell, light))
  var film = List<Cell>()
  for at, cell in preview.cells {
    (x, y) = (at % preview.columns, at / preview.columns)
    var touches_light = false
    for row in max(y - 1, 0)..min(y + 2, preview.rows) {
      for column in max(x - 1, 0)..min(x + 2, preview.columns) {
        if is_lit[row * preview.columns + column] { touches_light = true }
      }
    }

    if not touches_light { film.push(cell) }
  }

  if film.is_empty() { none } else { Tones.of(film, percent: 5).shadows }
}

// The most orange of these shadows, and of the strips that are as clear. Denser film doesn't count,
// since a blue sky is far more orange than any base.
fn orange_near(shadows: Color, strips: [Color]) -> F64 {
  var most = orange_of(shadows)
  for strip in as_clear_as(strips, shadows) { most = max(most, orange_of(strip)) }
  most
}

// How orange the clearest film in a scan is, which is what tells bare light from its base.
fn orange_of_film(preview: Preview, shadows: Color, strips: [Color], clearest: Color) -> F64 {
  if not may_be_bare_light(clearest) { return orange_of(clearest) }

  // If a lamp's light reaches the middle of the scan, it's taken for the picture's shadows. So they
  // are measured again without it.
  unlit_shadows = shadows_beside(preview, clearest) else shadows
  max(orange_near(shadows, strips), orange_near(unlit_shadows, strips))
}

// The clearest strip that's as clear as the picture's shadows, and isn't bare light.
pub fn find_clear_strip(preview: Preview, shadows: Color) -> Color? {
  lines = measure_lines(preview, even_film)
  strips = strips_among(lines.columns) + strips_among(lines.rows)
  clearest_first = as_clear_as(strips, shadows).sorted_by(strip => -strip.sum())
  film_orange = orange_of_film(preview, shadows, strips, try clearest_first.first())
  clearest_first.first_where(strip => not is_bare_light(strip, film_orange))
}
