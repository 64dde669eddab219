// A model of color negative film, for making scans whose right answer is known.
import ./color { Color, Light, per_channel }
import ./preview { Preview, cell_of }
import ./tiff_writer { Format }

// `speed` is how sensitive each layer is to the light that the roll was shot in.
pub data Film {
  base: Color = [36_000, 14_500, 8_200],
  contrast: [F64; 3] = [0.54, 0.6, 0.69],
  speed: [F64; 3] = [0.85, 1.0, 1.2],
}

// The negative of a neutral subject, where a brightness of 1 is a well exposed gray card.
pub fn Film.expose(self, brightness: F64) -> Color {
  per_channel<Light>(channel => {
    dimming = (1.0 + 12.0 * brightness * @speed[channel]).pow(@contrast[channel])
    (F64(@base[channel]) / dimming).round().to_int_clamped(1, 65_535)
  })
}

pub const columns = 18
pub const rows = 12

pub fn preview_by(cell_at: fn(Int, Int) -> Color) -> Preview {
  cells = List.filled_by(columns * rows, at => cell_of(cell_at(at % columns, at / columns)))
  Preview { columns, rows, cells }
}

// Diagonal stripes of seven grays, a stop apart. There's a gray card at 5, 5.
pub fn stripes(x: Int, y: Int) -> F64 { F64((x + y) % 7 - 3).exp2() }

// The stripes, exposed this many stops over, with clear film in the first two columns.
pub fn Film.frame(self, stops: F64) -> Preview {
  preview_by((x, y) => if x < 2 { @base } else { @expose(stripes(x, y) * stops.exp2()) })
}

// The stripes, with no clear film around them.
pub fn Film.cropped_frame(self) -> Preview { preview_by((x, y) => @expose(stripes(x, y))) }

pub fn Film.blank_frame(self) -> Preview { preview_by((_, _) => @base) }

// A scan whose preview is this one, with four pixels across each cell.
pub fn scan_file(
  preview: Preview,
  format: Format = Format {},
  overrides: [(Int, Int)] = [],
) -> List<u8> {
  var samples = List<u16>()
  for y in 0..4 * preview.rows {
    for x in 0..4 * preview.columns { samples.extend(preview.cell(x / 4, y / 4)) }
  }

  format.file(4 * preview.columns, samples, overrides)
}

// A scan of just two cells, which is quick to print at every step of a run.
pub fn Film.tiny_scan(self, dark: F64, light: F64) -> List<u8> {
  scan_file(Preview { columns: 2, rows: 1, cells: [@expose(dark), @expose(light)].map(cell_of) })
}
