// Makes scans from runs of even color, so that a test can say exactly what's measured.
import ./color { Color, Light, per_channel }
import ./preview { cell_of }
import ./tiff_writer { Format }

// Clear film, and three tones that each pass half the light of the one before.
pub data Palette { base: Color, shadow: Color, midtone: Color, highlight: Color }

fn Palette.of(base: Color) -> Palette {
  Palette {
    base,
    shadow: per_channel<Light>(channel => base[channel] / 2),
    midtone: per_channel<Light>(channel => base[channel] / 4),
    highlight: per_channel<Light>(channel => base[channel] / 8),
  }
}

// Film that's as orange as most is, and film that's hardly more so than a warm lamp.
pub const orange = Palette.of([24_576, 12_288, 6_144])
pub const pale = Palette.of([30_840, 24_672, 18_504])

// A row that has this many pixels of each color in turn.
pub fn row_of(runs: [(Int, Color)]) -> List<Color> {
  runs.flat_map(((count, color)) => List.filled(count, color))
}

pub fn scan_of_rows(rows: [List<Color>], orientation: Int = 1) -> List<u8> {
  samples = rows.flatten().flat_map(pixel => cell_of(pixel).list())
  Format {}.file(rows[0].size, samples, [(274, orientation)])
}

pub fn one_row_scan(runs: [(Int, Color)]) -> List<u8> { scan_of_rows([row_of(runs)]) }

pub fn blank_scan(color: Color) -> List<u8> { one_row_scan([(256, color)]) }

// A subject of this width on an even ground, between two clear strips.
pub fn Palette.subject_scan(self, ground: Color, subject: Color, width: Int = 32) -> List<u8> {
  side = 112 - width / 2
  one_row_scan([(16, @base), (side, ground), (width, subject), (side, ground), (16, @base)])
}

pub fn Palette.good_scan(self) -> List<u8> { @subject_scan(@shadow, @highlight) }

// A shorter picture with an even shadow, beside one border of this color.
pub fn Palette.bordered_scan(self, border: Color) -> List<u8> {
  one_row_scan([(12, border), (16, @shadow), (20, @highlight)])
}

// The sheet's last line, for a roll of this film's good scans.
pub fn Palette.neutral_balance(self) -> Text {
  "Base {@base[0]} {@base[1]} {@base[2]}, contrast 0.50 0.50 0.50 (red, green, blue).\n"
}
