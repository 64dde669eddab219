// The print curve in single precision, as a formula and as a table that gives the same levels.
//
// The formula's division and square root are slow, so the SIMD loop uses the table. It has an entry
// for each run of F32s that share their top 16 bits, and the level rises at most once in a run.
import ./recipe { curve_linear, curve_square }

// Any more light than this prints as 255. Stopping here keeps its square within an F32.
const white_light: F32 = 1024.0

pub inline fn by_formula(unlimited: F32) -> u8 {
  positive = if unlimited > 0.0 { unlimited } else { 0.0 }
  light = if positive < white_light { positive } else { white_light }
  odds = light * light.mul_add(F32(curve_square), F32(curve_linear))
  u8.wrap((odds / (1.0 + odds)).sqrt().mul_add(255.0, 8_388_608.0).bits())  // Adding 2^23 rounds.
}

// A level in the top byte, and below it a count of F32s, which carries where the level rises.
pub type Mark = u32

// Rounding can make the formula waver between two levels, within this many F32s of a rise.
const wavering: u32 = 4

const one_level: u32 = 1 << 24
const run_size: u32 = 1 << 16

fn level_at(bits: u32) -> u32 { by_formula(F32.from_bits(bits)) }

// What to add to the bits of a light in the run that starts at `first`, to get its mark.
fn entry_for(first: u32) -> u32 {
  var below = first, above = first + (run_size - 1)
  level = level_at(above)
  if level_at(below) >= level { return (level * one_level + one_level / 2) -% first }
  while above - below > 1 {
    middle = below + (above - below) / 2
    if level_at(middle) < level { below = middle } else { above = middle }
  }

  (level * one_level + wavering) -% above
}

fn entries() -> [u32; 1 << 16] {
  var table = [u32(0); 1 << 16]
  for run in 0..1 << 16 { table[run] = entry_for(u32(run) * run_size) }
  table
}

const by_run = entries()

// The mark of the finite light that has these bits.
pub inline fn mark(bits: u32) -> Mark { by_run[Int(bits >> 16)] +% bits }

// Only the formula knows the level of the 2,040 lights for which this is true.
pub inline fn is_near_rise(mark: Mark) -> Bool { mark & (one_level - 2 * wavering) == 0 }

pub inline fn level_of(mark: Mark) -> u8 { u8(mark >> 24) }
