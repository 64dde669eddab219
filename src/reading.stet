// What's measured on one frame, with no knowledge of the rest of the roll.
import ./color {
  Channel, Color, Light, blue, density, dye_densities, green, mean, per_channel, red,
}
import ./middle { measure_lines, middle_cells }
import ./preview { Cell, Preview }
import ./ranks

// The color of the negative at three points of the picture's range.
pub data Tones { shadows: Color, midtones: Color, highlights: Color }
  where every channel in 0..3 { shadows[channel] >= midtones[channel] >= highlights[channel] }

// `clear_strip` is the color of unexposed film in the same scan, if there's any.
pub data Reading { tones: Tones, clear_strip: Color? }

// A blank frame passes at most this much more light in its shadows than in its highlights. That's a
// density of 0.08, which leaves room for grain and an uneven lamp.
const blank_range_percent = 20

// How far apart two densities can be, and still be the same film.
const strip_tolerance = 0.05

// In a scan, film's base is denser in blue than in red by at least this, even under a cool lamp.
const min_orange = 0.12

// Film's base adds at least this much orange to the lamp's own color. It's usually about 0.6.
const mask_orange = 0.35

// A 12-bit scanner's samples go no higher, so film that's this clear may have been clipped.
const clipped_light = 0xfff0

fn Tones.is_flat(self, channel: Channel) -> Bool {
  100 * (@shadows[channel] - @highlights[channel]) <= blank_range_percent * @highlights[channel]
}

// A frame with no picture, since it got no light or was fogged all over.
pub fn Reading.is_blank(self) -> Bool {
  // Even film is never taken for a picture, nor a third of a stop of detail for even film.
  claim if @tones.shadows == @tones.highlights { result }
  claim every channel in 0..3 {
    if 4 * @tones.shadows[channel] >= 5 * @tones.highlights[channel] { not result }
  }

  @tones.is_flat(red) and @tones.is_flat(green) and @tones.is_flat(blue)
}

// The highlights have less dye than a gray card should, which is about three stops too little.
pub fn Tones.is_thin(self, base: Color) -> Bool { mean(dye_densities(@highlights, base)) < 0.65 }

// The middle tones have as much dye as white should, and even the shadows are dense.
pub fn Tones.is_overexposed(self, base: Color) -> Bool {
  mean(dye_densities(@midtones, base)) > 1.1 and mean(dye_densities(@shadows, base)) > 0.5
}

// The highlights have so much green dye that they're likelier to be foliage than anything white.
pub fn Tones.is_green(self, base: Color) -> Bool {
  dyes = dye_densities(@highlights, base)
  dyes[green] - (dyes[red] + dyes[blue]) / 2.0 > 0.1
}

// The tones of some cells, leaving out `percent` of them at each end of each channel's range.
fn Tones.of(cells: [Cell], percent: Int) -> Tones {
  claim every channel in 0..3 {
    sorted = cells.map(cell => cell[channel]).sorted()
    left_out = cells.size * percent / 100
    sorted.get(left_out) == u16(result.highlights[channel])
      and sorted.get(cells.size / 2) == u16(result.midtones[channel])
      and sorted.get(cells.size - 1 - left_out) == u16(result.shadows[channel])
  }

  left_out = cells.size * percent / 100
  places: [Size; 3] = [cells.size - 1 - left_out, cells.size / 2, left_out]
  lights = per_channel(channel => ranks.at_places(cells.map(cell => cell[channel]), places))
  Tones {
    shadows: per_channel<Light>(channel => lights[channel][0]),
    midtones: per_channel<Light>(channel => lights[channel][1]),
    highlights: per_channel<Light>(channel => lights[channel][2]),
  }
}

fn is_no_denser(color: Color, other: Color) -> Bool {
  [0, 1, 2].all(channel => density(color[channel]) <= density(other[channel]) + strip_tolerance)
}

fn orange_of(color: Color) -> F64 { density(color[blue]) - density(color[red]) }

// A warm lamp is orange too, but only a little, and the film in the same scan is far more so.
fn is_bare_light(color: Color, others: [Color]) -> Bool {
  orange_of(color) < mask_orange
    and others.any(other => orange_of(other) - orange_of(color) >= mask_orange)
}

// If `light` is a lamp's, these are the shadows of the film beside it, anywhere in the scan. They
// leave out the light itself, even where it's two fifths dimmer, and the cells that it blurs into.
fn shadows_beside(preview: Preview, light: Color) -> Color? {
  is_lit = preview.cells.map(cell => [0, 1, 2].all(at => 5 * Int(cell[at]) >= 3 * light[at]))
  var film = List<Cell>()
  for at, cell in preview.cells {
    (x, y) = (at % preview.columns, at / preview.columns)
    var touches_light = false
    for row in max(y - 1, 0)..min(y + 2, preview.rows) {
      for column in max(x - 1, 0)..min(x + 2, preview.columns) {
        if is_lit[row * preview.columns + column] { touches_light = true }
      }
    }

    if not touches_light { film.push(cell) }
  }

  if film.is_empty() { none } else { Tones.of(film, percent: 5).shadows }
}

// The color of a line of cells, if it's even, orange and within the scanner's range.
fn even_film(line: [Cell]) -> Color? {
  tones = Tones.of(line, percent: 10)
  color = tones.midtones
  is_orange = orange_of(color) >= min_orange
  is_even = is_no_denser(tones.highlights, tones.shadows)
  if is_orange and is_even and color.all(light => light < clipped_light) { color } else { none }
}

// A strip takes two neighboring lines that match, since one alone may be the film's edge blurred
// with bare light.
fn strips_among(lines: [Color?]) -> List<Color> {
  var strips = List<Color>()
  for at in 1..lines.size {
    (some(one), some(next)) = (lines[at - 1], lines[at]) else continue
    if is_no_denser(one, next) and is_no_denser(next, one) {
      strips.push(per_channel<Light>(channel => (one[channel] + next[channel]) / 2))
    }
  }

  strips
}

// Unexposed film is as clear as the picture's shadows at least, which an even sky isn't.
fn find_clear_strip(preview: Preview, shadows: Color) -> Color? {
  lines = measure_lines(preview, even_film)
  strips = strips_among(lines.columns) + strips_among(lines.rows)
  clear = strips.filter(strip => is_no_denser(strip, shadows))
  clearest = try clear.max_by(strip => strip.sum())
  if orange_of(clearest) >= mask_orange { return clearest }

  // It may be a lamp's light, and so may the shadows if it reaches the middle of the scan. Only the
  // clearest film is compared with it, since a blue sky is far more orange than any base.
  beside = shadows_beside(preview, clearest) else shadows
  film = clear + strips.filter(strip => is_no_denser(strip, beside)) + [shadows, beside]
  clear.filter(strip => not is_bare_light(strip, film)).max_by(strip => strip.sum())
}

pub fn Reading.of(preview: Preview) -> Reading {
  tones = Tones.of(middle_cells(preview), percent: 1)
  Reading { tones, clear_strip: find_clear_strip(preview, tones.shadows) }
}
