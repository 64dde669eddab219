import ./color { per_channel }

const orange: Color = [36_000, 14_500, 8_200]

fn recipe_with(correction: Correction) -> Recipe {
  Recipe { base: orange, contrast: [0.55, 0.6, 0.7], correction }
}

// Prints the film that a neutral subject leaves, where 1 is a gray card.
fn print_neutral(brightness: F64, correction: Correction = Correction {}) -> [u8; 3] {
  recipe = recipe_with(correction)
  per_channel(channel => {
    sample = F64(orange[channel]) / (1.0 + 12.0 * brightness).pow(recipe.contrast[channel])
    recipe.level(channel, u16(sample.round().to_int_clamped(0, 65_535)))
  })
}

test "the orange base prints black, and neutral subjects print neutral" {
  expect print_neutral(0.0) == [0, 0, 0]
  expect print_neutral(0.25) == [53, 53, 53]
  expect print_neutral(1.0) == [118, 118, 118]
  expect print_neutral(5.0) == [227, 227, 227]
}

test "bare light prints black, and no light prints white" {
  recipe = recipe_with(Correction {})
  channel = each(0..3)
  expect recipe.level(channel, 65_535) == 0
  expect recipe.level(channel, 0) == 255
}

test "a correction is measured in stops" {
  expect print_neutral(0.25, Correction { exposure: 2 }) == [118, 118, 118]
  expect print_neutral(1.0, Correction { filters: [0, 0, -2] }) == [118, 118, 53]
}

test "denser film never prints darker" (recipe: Recipe, channel: Channel, a: u16, b: u16) {
  expect recipe.level(channel, min(a, b)) >= recipe.level(channel, max(a, b))
}

test "the table of levels has every sample's level" {
  recipe = recipe_with(Correction { exposure: each(-3, 0, 16) })
  channel = each(0..3)
  expect recipe.levels(channel) == List.filled_by(1 << 16, at => recipe.level(channel, u16(at)))
}

test "the table of levels is right for any recipe" (recipe: Recipe, channel: Channel, first: u8) {
  levels = recipe.levels(channel)
  for at in Int(first)..1 << 16 by 256 { expect levels[at] == recipe.level(channel, u16(at)) }
}
