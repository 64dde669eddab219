// The SIMD version of `Recipe.print_plain`.
//
// Each level depends on one sample alone, so pixels are never split into planes. The lanes hold
// R, G, B, R, G, B and so on, as the file does, and the recipe's numbers repeat in the same way.
import cpu/simd
import ./print_curve
import ./recipe { Recipe }

const lanes = 16

// After three vectors, the first lane is red again.
const block = 3 * lanes

// Adding this rounds an F32 to a whole number, and leaves that number's biased exponent in the low
// bits of the sum.
const rounder: F32 = 12_582_912.0 + 127.0

const half_octave: u32 = 0x0040_0000
const whole_octaves: u32 = 0xff80_0000

type Floats = [[F32; lanes]; 3]
type Words = [[u32; lanes]; 3]

// Takes one step on all three of a block's vectors. The steps are kept short, since the processor
// can't look far enough ahead to overlap one vector's whole computation with the next one's.
inline fn each_lane<T: Plain>(zero: T, value_of: fn(Int, Int) -> T) -> [[T; lanes]; 3] {
  var rows = [[zero; lanes]; 3]
  for row in 0..3 {
    for k in 0..lanes { rows[row][k] = value_of(row, k) }
  }

  rows
}

inline fn floats(value_of: fn(Int, Int) -> F32) -> Floats { each_lane(F32(0), value_of) }
inline fn words(value_of: fn(Int, Int) -> u32) -> Words { each_lane(u32(0), value_of) }

// A recipe's numbers, for each lane of a block.
pub type LaneRecipe { base: Floats, per_base: Floats, per_contrast: Floats, gain: Floats }

fn spread(value_of: fn(Int) -> F64) -> Floats {
  floats((row, k) => F32(value_of((row * lanes + k) % 3)))
}

pub fn LaneRecipe.of(recipe: Recipe) -> LaneRecipe {
  LaneRecipe {
    base: spread(channel => F64(recipe.base[channel])),
    per_base: spread(channel => 1.0 / F64(recipe.base[channel])),
    per_contrast: spread(channel => 1.0 / recipe.contrast[channel]),
    gain: spread(channel => recipe.correction.gain(channel)),
  }
}

// log2(base / light), which is the density less the base's, in stops.
//
// A strong correction magnifies tiny densities, so this and `exp2_minus_one` need a small relative
// error near zero. That's why each polynomial is a multiple of its argument, and why the base is
// subtracted before it's divided by.
inline fn dye_densities(light: Floats, base: Floats, per_base: Floats) -> Floats {
  octaves =
    words((r, k) => (light[r][k].bits() +% (half_octave -% base[r][k].bits())) & whole_octaves)
  near_base = floats((r, k) => F32.from_bits(light[r][k].bits() -% octaves[r][k]))
  x = floats((r, k) => (near_base[r][k] - base[r][k]) * per_base[r][k])  // From -1/3 to 1/2.
  bend = floats((r, k) => x[r][k].mul_add(0.309725, -0.518498).mul_add(x[r][k], 0.727387))
  fraction = floats((r, k) => x[r][k] * bend[r][k].mul_add(x[r][k], -1.442050))
  floats((r, k) => F32(i32.wrap(octaves[r][k])).mul_add(-1.0 / 8_388_608.0, fraction[r][k]))
}

// 2^power - 1, for a power from -100 to 100.
inline fn exp2_minus_one(power: Floats) -> Floats {
  rounded = floats((r, k) => power[r][k] + rounder)
  x = floats((r, k) => power[r][k] - (rounded[r][k] - rounder))  // From -1/2 to 1/2.
  scale = floats((r, k) => F32.from_bits(rounded[r][k].bits() <<% 23))
  slope = floats((r, k) => x[r][k].mul_add(0.055755, 0.242035).mul_add(x[r][k], 0.693147))
  floats((r, k) => scale[r][k].mul_add(x[r][k] * slope[r][k], scale[r][k] - 1.0))
}

// The light that each of a block's samples is printed with.
inline fn LaneRecipe.lights(self, samples: [u8]) -> Floats {
  require samples.size == 2 * block

  scanned = floats((r, k) => F32(max(i32(samples.load_le16(2 * (r * lanes + k))), 1)))
  density = dye_densities(scanned, @base, @per_base)
  scene = exp2_minus_one(floats((r, k) => density[r][k] * @per_contrast[r][k]))
  floats((r, k) => scene[r][k] * @gain[r][k])
}

// Prints whole blocks from `start` on, and returns where it stopped. That's early if a block has a
// light that the curve's table can't decide.
simd fn LaneRecipe.print_by_table(self, samples: [u8], edit levels: [u8], start: Size) -> Size {
  require samples.size == 2 * levels.size

  simd.enable_gathers()
  var at = start
  while at + block <= levels.size {
    lights = @lights(samples[2 * at..2 * (at + block)])
    bits = words((r, k) => lights[r][k].bits())
    marks = words((r, k) => print_curve.mark(bits[r][k]))
    var undecided: u32 = 0
    for r in 0..3 {
      for k in 0..lanes {
        undecided |= if print_curve.is_near_rise(marks[r][k]) { u32(1) << k } else { 0 }
      }

      for k in 0..lanes {
        levels[at + r * lanes + k] = print_curve.level_of(marks[r][k])
      }
    }

    if undecided != 0 { break }
    at += block
  }

  at
}

// Prints at most one block.
simd fn LaneRecipe.print_by_formula(self, samples: [u8], edit levels: [u8]) {
  require samples.size == 2 * levels.size, levels.size <= block

  var padded = [u8(0); 2 * block], printed = [u8(0); block]
  padded[..samples.size].copy_from(samples)
  lights = @lights(padded)
  for r in 0..3 {
    for k in 0..lanes {
      printed[r * lanes + k] = print_curve.by_formula(lights[r][k])
    }
  }

  levels.copy_from(printed[..levels.size])
}

// Prints little-endian 16-bit RGB samples as 8-bit levels, each within one of the plain version's.
pub fn LaneRecipe.print(self, samples: [u8], edit levels: [u8]) {
  require samples.size == 2 * levels.size

  var at: Size = 0
  while at < levels.size {
    stop = @print_by_table(samples, edit levels, at)
    at = min(stop + block, levels.size)
    @print_by_formula(samples[2 * stop..2 * at], edit levels[stop..at])
  }
}
