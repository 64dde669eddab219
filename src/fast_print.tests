import ./recipe { Correction }

// Prints the samples both ways, and returns the largest difference between two levels.
fn largest_difference(recipe: Recipe, values: [u16]) -> Int {
  var samples = List<u8>()
  for value in values { samples.put_le16(value) }
  var fast = List.filled(values.size, u8(0)), plain = List.filled(values.size, u8(0))
  print(recipe, samples, edit fast)
  recipe.print_plain(samples, edit plain)

  var largest = 0
  for at, level in fast { largest = max(largest, (Int(level) - Int(plain[at])).abs()) }
  largest
}

test "fast and plain agree within one level on every sample, for ordinary film" {
  recipe = Recipe {
    base: [36_000, 14_500, 8_200],
    contrast: [0.55, 0.6, 0.7],
    correction: Correction { exposure: 0.4, filters: [-0.2, 0, 0.3] },
  }

  expect largest_difference(recipe, List.filled_by(3 * 65_536, at => u16(at / 3))) <= 1
}

test "fast and plain agree within one level on every sample, at the ends of every range" {
  set_time_limit(120s)
  stops = each(-16, 0, 16)
  contrast = each(0.25, 1.5)
  shift = recipe.Stops.units(100 * stops)
  extreme = Recipe {
    base: [1, 384, 65_535],
    contrast: [contrast; 3],
    correction: Correction { exposure: shift, filters: [shift; 3] },
  }

  expect largest_difference(extreme, List.filled_by(3 * 65_536, at => u16(at / 3))) <= 1
}

test "fast and plain agree within one level for any recipe and length" (
  recipe: Recipe,
  values: List<u16>,
  extra: u8,
) {
  sweep = List.filled_by(extra, at => u16.wrap(at * at * 41))
  expect largest_difference(recipe, values + sweep) <= 1
}

test "fast and plain agree next to the base, where the curve is steepest" (recipe: Recipe) {
  near_base = List.filled_by(192, at => u16((recipe.base[at % 3] + 4 - at / 3).clamp(0, 65_535)))
  expect largest_difference(recipe, near_base) <= 1
}
