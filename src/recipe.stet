// What it takes to print one frame, and the plain version of the printing.
import ./color { Channel, Color, density, light_of }

// Factors of two in light. A 16-bit scan spans 16 of them.
pub type Stops = Decimal(2) where -16 <= it <= 16

pub fn float_of(stops: Stops) -> F64 { F64(stops.units) / 100.0 }

// Rounds to the nearest hundredth of a stop from `low` to `high`.
pub fn stops_within(stops: F64, low: Stops, high: Stops) -> Stops {
  Stops.units((100.0 * stops).round().to_int_clamped(low.units, high.units))
}

// The density that a dye layer gains from ten times the light. Color negative film has about 0.6.
pub type Contrast = F64 where 0.25 <= it <= 1.5

// More exposure makes a picture lighter, and more of a filter adds that color.
pub data Correction { exposure: Stops = 0, filters: [Stops; 3] = [0, 0, 0] }

pub data Recipe { base: Color, contrast: [Contrast; 3], correction: Correction }

// The `scene_light` of a gray card on a well exposed negative.
pub const standard_gray = 12.0

// The print curve's terms. The first sets the shadows, and the second steepens the middle tones.
pub const curve_linear = 0.15
pub const curve_square = 0.123

// The light that exposed the film. This undoes the film's curve, contrast * log10(1 + light), which
// is a straight line with a soft toe. Anything clearer than the base got no light.
pub fn scene_light(dye_density: F64, contrast: Contrast) -> F64 {
  max(F64(10).pow(dye_density / contrast) - 1.0, 0.0)
}

// How many stops lighter than a standard gray card a subject was. Film records next to nothing six
// stops below one, so clear film counts as that.
pub fn stops_over_gray(dye_density: F64, contrast: Contrast) -> F64 {
  max((scene_light(dye_density, contrast) / standard_gray).log2(), -6.0)
}

// What a channel's `scene_light` is multiplied by, so that 1 prints as middle gray.
pub fn Correction.gain(self, channel: Channel) -> F64 {
  (float_of(@exposure) + float_of(@filters[channel])).exp2() / standard_gray
}

// An S-shaped curve like a paper's, from 0 for black to 1 for white. The square root encodes the
// paper's reflectance for a screen.
fn print_curve(light: F64) -> F64 {
  odds = curve_linear * light + curve_square * light * light
  (odds / (1.0 + odds)).sqrt()
}

// What it takes to print one channel.
data ChannelRecipe { base_density: F64, contrast: Contrast, gain: F64 }

fn Recipe.for_channel(self, channel: Channel) -> ChannelRecipe {
  ChannelRecipe {
    base_density: density(@base[channel]),
    contrast: @contrast[channel],
    gain: @correction.gain(channel),
  }
}

inline fn ChannelRecipe.level(self, sample: u16) -> u8 {
  light = scene_light(density(light_of(sample)) - @base_density, @contrast) * @gain
  u8((255.0 * print_curve(light)).round().to_int_clamped(0, 255))
}

// The level that one sample of a scan has in the picture. Film that's as clear as the base is
// black.
pub fn Recipe.level(self, channel: Channel, sample: u16) -> u8 {
  if sample >= @base[channel] { 0 } else { @for_channel(channel).level(sample) }
}

// Works out the `level` of every sample.
pub simd fn Recipe.exact_levels(self, channel: Channel) -> List<u8> {
  claim result.size == 1 << 16 and every sample: u16 { result[sample] == @level(channel, sample) }

  recipe = @for_channel(channel)
  var levels = List.filled(1 << 16, u8(0))
  for sample in 0..@base[channel] { levels[sample] = recipe.level(u16(sample)) }
  levels
}

// Returns the `level` of every sample. Denser film never prints darker, so a range of samples whose
// ends have the same level has it throughout.
pub fn Recipe.levels(self, channel: Channel) -> List<u8> {
  var levels = List.filled(1 << 16, u8(0)), ranges: List<(u16, u16)> = [(0, 65_535)]
  levels[0] = @level(channel, 0)
  levels[65_535] = @level(channel, 65_535)
  while ranges.pop() is some((low, high)) {
    level = levels[low]
    if level == levels[high] {
      levels[low..high].fill(level)
    } else if high - low > 1 {
      middle = low + (high - low) / 2
      levels[middle] = @level(channel, middle)
      ranges.extend([(low, middle), (middle, high)])
    }
  }

  levels
}

// Prints little-endian 16-bit RGB samples as 8-bit levels, one at a time.
pub fn Recipe.print_plain(self, samples: [u8], edit levels: [u8]) {
  require samples.size == 2 * levels.size

  claim every at, level in levels { level == @level(at % 3, samples.load_le16(2 * at)) }

  for at in 0..levels.size { levels[at] = @level(at % 3, samples.load_le16(2 * at)) }
}
