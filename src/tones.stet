// A picture's range of tones, and what that says about how it was exposed.
import ./color { Channel, Color, Light, blue, dye_densities, green, mean, per_channel, red }
import ./preview { Cell }
import ./ranks

// The color of the negative at three points of the picture's range.
pub data Tones { shadows: Color, midtones: Color, highlights: Color }
  where every channel in 0..3 { shadows[channel] >= midtones[channel] >= highlights[channel] }

// The tones of some cells, leaving out `percent` of them at each end of each channel's range.
pub fn Tones.of(cells: [Cell], percent: Int) -> Tones {
  claim every channel in 0..3 {
    sorted = cells.map(cell => cell[channel]).sorted()
    left_out = cells.size * percent / 100
    sorted.get(left_out) == u16(result.highlights[channel])
      and sorted.get(cells.size / 2) == u16(result.midtones[channel])
      and sorted.get(cells.size - 1 - left_out) == u16(result.shadows[channel])
  }

  left_out = cells.size * percent / 100
  places: [Size; 3] = [cells.size - 1 - left_out, cells.size / 2, left_out]
  lights = per_channel(channel => ranks.at_places(cells.map(cell => cell[channel]), places))
  Tones {
    shadows: per_channel<Light>(channel => lights[channel][0]),
    midtones: per_channel<Light>(channel => lights[channel][1]),
    highlights: per_channel<Light>(channel => lights[channel][2]),
  }
}

// A blank frame passes at most this much more light in its shadows than in its highlights. That's a
// density of 0.08, which leaves room for grain and an uneven lamp.
const blank_range_percent = 20

// These are densities above the base, on average over the layers.
const gray_card_dye = 0.65
const white_dye = 1.1
const dense_shadow_dye = 0.5

// How much denser than the mean of red and blue a highlight's green may be, and still be neutral.
const max_green_excess = 0.1

pub fn Tones.is_flat(self, channel: Channel) -> Bool {
  100 * (@shadows[channel] - @highlights[channel]) <= blank_range_percent * @highlights[channel]
}

// The highlights have less dye than a gray card should, which is about three stops too little.
pub fn Tones.is_thin(self, base: Color) -> Bool {
  mean(dye_densities(@highlights, base)) < gray_card_dye
}

// The middle tones have as much dye as white should, and even the shadows are dense.
pub fn Tones.is_overexposed(self, base: Color) -> Bool {
  mean(dye_densities(@midtones, base)) > white_dye
    and mean(dye_densities(@shadows, base)) > dense_shadow_dye
}

// The highlights have so much green dye that they're likelier to be foliage than anything white.
pub fn Tones.is_green(self, base: Color) -> Bool {
  dyes = dye_densities(@highlights, base)
  dyes[green] - (dyes[red] + dyes[blue]) / 2.0 > max_green_excess
}
