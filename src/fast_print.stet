// The SIMD version of `Recipe.print_plain`.
//
// Each level depends on one sample alone, so pixels are never split into planes. The lanes hold
// R, G, B, R, G, B and so on, as the file does, and the recipe's numbers repeat in the same way.
import ./recipe { Recipe, curve_linear, curve_square }

const lanes = 16

// After three vectors, the first lane is red again.
const block = 3 * lanes

// Any more light than this prints as 255. Stopping here keeps its square within an F32.
const white_light: F32 = 1024.0

// Adding this rounds an F32 to a whole number, and leaves that number's biased exponent in the low
// bits of the sum.
const rounder: F32 = 12_582_912.0 + 127.0

const half_octave: u32 = 0x0040_0000
const whole_octaves: u32 = 0xff80_0000

type Row = [F32; lanes]

// A recipe's numbers, for each lane of a block.
type LaneRecipe { base: [Row; 3], per_base: [Row; 3], per_contrast: [Row; 3], gain: [Row; 3] }

fn spread(value_of: fn(Int) -> F64) -> [Row; 3] {
  var rows = [[F32(0); lanes]; 3]
  for at in 0..block { rows[at / lanes][at % lanes] = F32(value_of(at % 3)) }
  rows
}

fn LaneRecipe.of(recipe: Recipe) -> LaneRecipe {
  LaneRecipe {
    base: spread(channel => F64(recipe.base[channel])),
    per_base: spread(channel => 1.0 / F64(recipe.base[channel])),
    per_contrast: spread(channel => 1.0 / recipe.contrast[channel]),
    gain: spread(channel => recipe.correction.gain(channel)),
  }
}

// log2(base / light), which is the density less the base's, in stops.
//
// A strong correction magnifies tiny densities, so this and `exp2_minus_one` need a small relative
// error near zero. That's why each polynomial is a multiple of its argument, and why the base is
// subtracted before it's divided by.
inline fn dye_density(light: F32, base: F32, per_base: F32) -> F32 {
  octaves = (light.bits() -% base.bits() +% half_octave) & whole_octaves
  x = (F32.from_bits(light.bits() -% octaves) - base) * per_base  // From -1/3 to 1/2.
  slope = x.mul_add(0.309725, -0.518498).mul_add(x, 0.727387).mul_add(x, -1.442050)
  F32(i32.wrap(octaves)).mul_add(-1.0 / 8_388_608.0, x * slope)
}

// 2^power - 1, for a power from -100 to 100.
inline fn exp2_minus_one(power: F32) -> F32 {
  rounded = power + rounder
  x = power - (rounded - rounder)  // From -1/2 to 1/2.
  scale = F32.from_bits(rounded.bits() <<% 23)
  slope = x.mul_add(0.055755, 0.242035).mul_add(x, 0.693147)
  scale.mul_add(x * slope, scale - 1.0)
}

inline fn print_curve(unlimited: F32) -> u8 {
  positive = if unlimited > 0.0 { unlimited } else { 0.0 }
  light = if positive < white_light { positive } else { white_light }
  odds = light * light.mul_add(F32(curve_square), F32(curve_linear))
  u8.wrap((odds / (1.0 + odds)).sqrt().mul_add(255.0, 8_388_608.0).bits())  // Adding 2^23 rounds.
}

simd fn print_blocks(recipe: LaneRecipe, samples: [u8], edit levels: [u8]) {
  require samples.size == 2 * levels.size

  var at: Size = 0
  while at + block <= levels.size {
    for row in 0..3 {
      start = at + row * lanes
      var values = [F32(0); lanes]
      for k in 0..lanes {
        values[k] = F32(max(i32(samples.load_le16(2 * (start + k))), 1))
      }

      for k in 0..lanes {
        density = dye_density(values[k], recipe.base[row][k], recipe.per_base[row][k])
        values[k] = exp2_minus_one(density * recipe.per_contrast[row][k]) * recipe.gain[row][k]
      }

      for k in 0..lanes { levels[start + k] = print_curve(values[k]) }
    }

    at += block
  }
}

// Prints little-endian 16-bit RGB samples as 8-bit levels, each within one of the plain version's.
pub fn print(recipe: Recipe, samples: [u8], edit levels: [u8]) {
  require samples.size == 2 * levels.size

  lane_recipe = LaneRecipe.of(recipe)
  print_blocks(lane_recipe, samples, edit levels)

  // The last few go through the same loop, so that a level doesn't depend on where its pixel is.
  left = levels.size % block
  done = levels.size - left
  var last_samples = [u8(0); 2 * block], last_levels = [u8(0); block]
  last_samples[..2 * left].copy_from(samples[2 * done..])
  print_blocks(lane_recipe, last_samples, edit last_levels)
  levels[done..].copy_from(last_levels[..left])
}
