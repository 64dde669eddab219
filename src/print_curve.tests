fn table_agrees(bits: u32) -> Bool {
  light = F32.from_bits(bits)
  found = mark(bits)
  not light.is_finite() or is_near_rise(found) or level_of(found) == by_formula(light)
}

test "the table agrees with the formula at both ends of every run" {
  for first in 0..1 << 32 by run_size {
    expect table_agrees(u32(first)) and table_agrees(u32(first + run_size - 1))
  }
}

test "the table agrees with the formula around every rise" {
  var rises = 0
  for run, entry in by_run {
    steps = (entry +% u32(run) * run_size) % one_level
    if steps == one_level / 2 or not F32.from_bits(u32(run) * run_size).is_finite() { continue }
    rise = u32(run) * run_size + (one_level - steps) % one_level + wavering
    expect is_near_rise(mark(rise))
    for bits in rise - 200..rise + 200 { expect table_agrees(bits) }
    rises += 1
  }

  expect rises == 255
}

test "the table agrees with the formula on any light" (bits: u32) { expect table_agrees(bits) }
