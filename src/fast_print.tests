import ./recipe { Correction }

// Prints the samples both ways, and returns the largest difference between two levels.
fn largest_difference(recipe: Recipe, values: [u16]) -> Int {
  var samples = List<u8>()
  for value in values { samples.put_le16(value) }
  var fast = List.filled(values.size, u8(0)), plain = List.filled(values.size, u8(0))
  LaneRecipe.of(recipe).print(samples, edit fast)
  recipe.print_plain(samples, edit plain)

  var largest = 0
  for at, level in fast { largest = max(largest, (Int(level) - Int(plain[at])).abs()) }
  largest
}

test "fast and plain agree within one level on every sample, for ordinary film" {
  recipe = Recipe {
    base: [36_000, 14_500, 8_200],
    contrast: [0.55, 0.6, 0.7],
    correction: Correction { exposure: 0.4, filters: [-0.2, 0, 0.3] },
  }

  expect largest_difference(recipe, List.filled_by(3 * 65_536, at => u16(at / 3))) <= 1
}

test "fast and plain agree within one level on every sample, at the ends of every range" {
  set_time_limit(120s)
  stops = each(-16, 0, 16)
  contrast = each(0.25, 1.5)
  shift = recipe.Stops.units(100 * stops)
  extreme = Recipe {
    base: [1, 384, 65_535],
    contrast: [contrast; 3],
    correction: Correction { exposure: shift, filters: [shift; 3] },
  }

  expect largest_difference(extreme, List.filled_by(3 * 65_536, at => u16(at / 3))) <= 1
}

test "fast and plain agree within one level for any recipe and length" (
  recipe: Recipe,
  values: List<u16>,
  extra: u8,
) {
  sweep = List.filled_by(extra, at => u16.wrap(at * at * 41))
  expect largest_difference(recipe, values + sweep) <= 1
}

test "fast and plain agree next to the base, where the curve is steepest" (recipe: Recipe) {
  near_base = List.filled_by(192, at => u16((recipe.base[at % 3] + 4 - at / 3).clamp(0, 65_535)))
  expect largest_difference(recipe, near_base) <= 1
}

test "a light that the table can't decide is printed by the formula, wherever it is in a row" {
  // A contrast of 1 takes half of the base to a light of 1, so the gain is what's printed.
  wavers = F32.from_bits(0x3ef3_01b1)
  unit = LaneRecipe.of(Recipe { base: [2000; 3], contrast: [1.0; 3], correction: Correction {} })
  lane_recipe = LaneRecipe { ..unit, gain: spread(_ => F64(wavers)) }
  expect print_curve.is_near_rise(print_curve.mark(wavers.bits()))
  for place in 0..3 * block + 6 {
    var samples = List<u8>(), levels = List.filled(3 * block + 6, u8(255))
    for at in 0..levels.size {
      samples.put_le16(if at == place { 1000 } else { 2000 })
    }

    lane_recipe.print(samples, edit levels)
    expect levels == List.filled_by<u8>(levels.size, at => if at == place { 76 } else { 0 })
  }
}

test "if the SIMD version were wrong in one channel, the plain one would take its place" {
  recipe = Recipe { base: [36_000, 14_500, 8_200], contrast: [0.6; 3], correction: Correction {} }
  var slipped = copy recipe
  slipped.correction.filters[each(0..3)] = 0.05
  expect Printer.fast(recipe).is_fast()
  expect not Printer.checked(recipe, LaneRecipe.of(slipped)).is_fast()
}
