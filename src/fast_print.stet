// The SIMD version of `Recipe.print_plain`.
//
// Each level depends on one sample alone, so pixels are never split into planes. The lanes hold
// R, G, B, R, G, B and so on, as the file does, and the recipe's numbers repeat in the same way.
part fast_print_proofs

import cpu/simd
import ./color { Channel }
import ./print_curve
import ./recipe { Recipe }

const lanes = 16

// After three vectors, the first lane is red again.
const block = 3 * lanes

// Adding this rounds an F32 to a whole number, and leaves that number's biased exponent in the low
// bits of the sum.
const rounder: F32 = 12_582_912.0 + 127.0

const half_octave: u32 = 0x0040_0000
const whole_octaves: u32 = 0xff80_0000

type Floats = [[F32; lanes]; 3]
type Words = [[u32; lanes]; 3]

// Takes one step on all three of a block's vectors. The steps are kept short, since the processor
// can't look far enough ahead to overlap one vector's whole computation with the next one's.
inline fn each_lane<T: Plain>(zero: T, value_of: fn(Int, Int) -> T) -> [[T; lanes]; 3] {
  claim every row in 0..3 {
    every k in 0..lanes { identical(result[row][k], value_of(row, k)) }
  }

  var rows = [[zero; lanes]; 3]
  for row in 0..3 {
    for k in 0..lanes { rows[row][k] = value_of(row, k) }
  }

  rows
}

inline fn floats(value_of: fn(Int, Int) -> F32) -> Floats { each_lane(F32(0), value_of) }
inline fn words(value_of: fn(Int, Int) -> u32) -> Words { each_lane(u32(0), value_of) }

// A recipe's numbers, for each lane of a block.
type LaneRecipe { base: Floats, per_base: Floats, per_contrast: Floats, gain: Floats }
  claim is_by_channel(@base) and is_by_channel(@per_base)
  claim is_by_channel(@per_contrast) and is_by_channel(@gain)

fn spread(value_of: fn(Int) -> F64) -> Floats {
  floats((row, k) => F32(value_of((row * lanes + k) % 3)))
}

fn LaneRecipe.of(recipe: Recipe) -> LaneRecipe {
  LaneRecipe {
    base: spread(channel => F64(recipe.base[channel])),
    per_base: spread(channel => 1.0 / F64(recipe.base[channel])),
    per_contrast: spread(channel => 1.0 / recipe.contrast[channel]),
    gain: spread(channel => recipe.correction.gain(channel)),
  }
}

// log2(base / light), which is the density less the base's, in stops.
//
// A strong correction magnifies tiny densities, so this and `exp2_minus_one` need a small relative
// error near zero. That's why each polynomial is a multiple of its argument, and why the base is
// subtracted before it's divided by.
inline fn dye_densities(light: Floats, base: Floats, per_base: Floats) -> Floats {
  octaves =
    words((r, k) => (light[r][k].bits() +% (half_octave -% base[r][k].bits())) & whole_octaves)
  near_base = floats((r, k) => F32.from_bits(light[r][k].bits() -% octaves[r][k]))
  x = floats((r, k) => (near_base[r][k] - base[r][k]) * per_base[r][k])  // From -1/3 to 1/2.
  bend = floats((r, k) => x[r][k].mul_add(0.309725, -0.518498).mul_add(x[r][k], 0.727387))
  fraction = floats((r, k) => x[r][k] * bend[r][k].mul_add(x[r][k], -1.442050))
  floats((r, k) => F32(i32.wrap(octaves[r][k])).mul_add(-1.0 / 8_388_608.0, fraction[r][k]))
}

// 2^power - 1, for a power from -100 to 100.
inline fn exp2_minus_one(power: Floats) -> Floats {
  rounded = floats((r, k) => power[r][k] + rounder)
  x = floats((r, k) => power[r][k] - (rounded[r][k] - rounder))  // From -1/2 to 1/2.
  scale = floats((r, k) => F32.from_bits(rounded[r][k].bits() <<% 23))
  slope = floats((r, k) => x[r][k].mul_add(0.055755, 0.242035).mul_add(x[r][k], 0.693147))
  floats((r, k) => scale[r][k].mul_add(x[r][k] * slope[r][k], scale[r][k] - 1.0))
}

// The light that each of a block's samples is printed with.
inline fn LaneRecipe.lights(self, samples: [u8]) -> Floats {
  require samples.size == 2 * block

  scanned = floats((r, k) => F32(max(i32(samples.load_le16(2 * (r * lanes + k))), 1)))
  density = dye_densities(scanned, @base, @per_base)
  scene = exp2_minus_one(floats((r, k) => density[r][k] * @per_contrast[r][k]))
  floats((r, k) => scene[r][k] * @gain[r][k])
}

// Reads a block's levels from the curve's table. Returns false if that can't decide one of them.
inline fn look_up(lights: Floats, edit levels: [u8]) -> Bool {
  require levels.size == block

  claim if result {
    every r in 0..3 {
      every k in 0..lanes { is_level_of(levels[r * lanes + k], lights[r][k]) }
    }
  }

  bits = words((r, k) => lights[r][k].bits())
  marks = words((r, k) => print_curve.mark(bits[r][k]))
  var undecided: u32 = 0
  for r in 0..3 {
    invariant every done in 0..r {
      every k in 0..lanes {
        levels[done * lanes + k] == print_curve.level_of(marks[done][k])
          and (undecided != 0 or not print_curve.is_near_rise(marks[done][k]))
      }
    }

    spec before = undecided
    for k in 0..lanes {
      invariant if undecided == 0 {
        before == 0 and every done in 0..k { not print_curve.is_near_rise(marks[r][done]) }
      }

      undecided |= if print_curve.is_near_rise(marks[r][k]) { u32(1) << k } else { 0 }
    }

    for k in 0..lanes { levels[r * lanes + k] = print_curve.level_of(marks[r][k]) }
  }

  undecided == 0
}

// Prints whole blocks from `start` on, and returns where it stopped. That's early if a block has a
// light that the curve's table can't decide.
simd fn LaneRecipe.print_by_table(self, samples: [u8], edit levels: [u8], start: Size) -> Size {
  require samples.size == 2 * levels.size
  proved require start % block == 0 and @has_printed(samples, levels, start)

  claim result % block == 0 and @has_printed(samples, levels, result)

  simd.enable_gathers()
  var at = start
  while at + block <= levels.size {
    invariant at % block == 0 and @has_printed(samples, levels, at)

    lights = @lights(samples[2 * at..2 * (at + block)])
    is_decided = look_up(lights, edit levels[at..at + block])
    if not is_decided { break }
    proof lanes_are_independent(self, samples[2 * at..2 * (at + block)])
    prove every i in at..at + block {
      is_level_of(levels[i], @light(i % 3, samples.load_le16(2 * i)))
    } by {
      prove is_level_of(levels[i], lights[(i - at) / lanes][(i - at) % lanes])
    }

    at += block
  }

  at
}

// Prints at most one block.
simd fn LaneRecipe.print_by_formula(self, samples: [u8], edit levels: [u8]) {
  require samples.size == 2 * levels.size, levels.size <= block

  claim @has_printed(samples, levels, levels.size)

  var padded = [u8(0); 2 * block], printed = [u8(0); block]
  padded[..samples.size].copy_from(samples)
  lights = @lights(padded)
  for r in 0..3 {
    for k in 0..lanes {
      printed[r * lanes + k] = print_curve.by_formula(lights[r][k])
    }
  }

  proof lanes_are_independent(self, padded)
  levels.copy_from(printed[..levels.size])
}

// Prints little-endian 16-bit RGB samples as 8-bit levels.
fn LaneRecipe.print(self, samples: [u8], edit levels: [u8]) {
  require samples.size == 2 * levels.size

  claim @has_printed(samples, levels, levels.size)

  var at: Size = 0
  while at < levels.size {
    invariant (at % block == 0 or at == levels.size) and @has_printed(samples, levels, at)

    stop = @print_by_table(samples, edit levels, at)
    at = min(stop + block, levels.size)
    @print_by_formula(samples[2 * stop..2 * at], edit levels[stop..at])
  }
}

// Whether the table and the formula both print this light within one level of `plain`.
inline fn is_printed_near(light: F32, plain: u8) -> Bool {
  level = print_curve.by_formula(light)
  mark = print_curve.mark(light.bits())
  is_table_right = print_curve.is_near_rise(mark) | (print_curve.level_of(mark) == level)
  is_table_right & (max(level, plain) - min(level, plain) <= 1)
}

// Compares the two versions on every sample of every channel, which takes 1 or 2 ms.
simd fn LaneRecipe.agrees_with(self, recipe: Recipe) -> Bool {
  claim if result { @agrees_below(recipe, 1 << 16) }

  plain = [recipe.exact_levels(0), recipe.exact_levels(1), recipe.exact_levels(2)]
  var samples = [u8(0); 2 * block]
  for first in 0..1 << 16 by lanes {
    invariant first % lanes == 0 and @agrees_below(recipe, first)

    for at in 0..block {
      invariant every done in 0..at { samples.load_le16(2 * done) == first + done / 3 }

      samples.store_le16(2 * at, u16(first + at / 3))
    }

    lights = @lights(samples)
    proof lanes_are_independent(self, samples)
    for at in 0..block {
      invariant every done in 0..at { @agrees_on(recipe, done % 3, u16(first + done / 3)) }

      light = lights[at / lanes][at % lanes]
      prove identical(light, @light(at % 3, u16(first + at / 3)))
      if not is_printed_near(light, plain[at % 3][first + at / 3]) { return false }
    }

    prove every channel in 0..3 {
      every sample in first..first + lanes { @agrees_on(recipe, channel, u16(sample)) }
    } by {
      spec at = 3 * (sample - first) + channel
      prove @agrees_on(recipe, at % 3, u16(first + at / 3))
    }
  }

  true
}

// Prints with one recipe, by either version.
pub type Printer { pub readonly recipe: Recipe, by_lanes: LaneRecipe? }
  claim if @by_lanes is some(fast) { fast.agrees_below(@recipe, 1 << 16) }

pub fn Printer.plain(recipe: Recipe) -> Printer {
  claim identical(result.recipe, recipe) and not result.is_fast()

  Printer { recipe, by_lanes: none }
}

// A proof can't follow the plain version's powers and logarithms. So the SIMD version is tried on
// all that a scan could hold, and the plain one takes its place if they ever differ by more than
// one. No recipe is known for which they do.
pub fn Printer.fast(recipe: Recipe) -> Printer {
  claim identical(result.recipe, recipe)

  Printer.checked(recipe, LaneRecipe.of(recipe))
}

fn Printer.checked(recipe: Recipe, by_lanes: LaneRecipe) -> Printer {
  Printer { recipe, by_lanes: if by_lanes.agrees_with(recipe) { by_lanes } else { none } }
}

pub fn Printer.is_fast(self) -> Bool { @by_lanes is not none }

// The level that a sample gets, wherever it is in a row.
pub spec fn Printer.level(self, channel: Channel, sample: u16) -> u8 {
  if @by_lanes is some(fast) {
    print_curve.by_formula(fast.light(channel, sample))
  } else {
    @recipe.level(channel, sample)
  }
}

// Prints little-endian 16-bit RGB samples as 8-bit levels.
pub fn Printer.print(self, samples: [u8], edit levels: [u8]) {
  require samples.size == 2 * levels.size

  // Rule 2: every level is within one of the plain version's.
  claim every at, level in levels {
    plain = @recipe.level(at % 3, samples.load_le16(2 * at))
    plain - 1 <= level <= plain + 1 and (@is_fast() or level == plain)
  }

  // Rule 7: cropping a row changes none of the levels that are left.
  claim every at, level in levels { level == @level(at % 3, samples.load_le16(2 * at)) }

  if @by_lanes is some(fast) {
    fast.print(samples, edit levels)
    prove every at in 0..levels.size { fast.agrees_on(@recipe, at % 3, samples.load_le16(2 * at)) }
  } else {
    @recipe.print_plain(samples, edit levels)
  }
}
