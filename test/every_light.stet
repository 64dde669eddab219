// Compares the print curve's table with its formula, on every finite F32.
import parallel
import /src/print_curve { by_formula, is_near_rise, level_of, mark }

const part_size = 1 << 24

simd fn count_wrong(first: u32) -> u32 {
  var wrong: u32 = 0
  for offset in 0..part_size {
    bits = first | u32(offset)
    light = F32.from_bits(bits)
    is_decided = light.is_finite() & (not is_near_rise(mark(bits)))
    wrong = wrong +% u32(is_decided & (level_of(mark(bits)) != by_formula(light)))
  }

  wrong
}

fn main() -> u8 {
  wrong = parallel.filled_by(256, part => Int(count_wrong(u32(part * part_size)))).sum()
  Console.print("the table is wrong for {wrong} lights")
  if wrong == 0 { 0 } else { 1 }
}
