// The plain version takes over from a SIMD one that disagrees with it, which would only show as a
// slow run. This checks that it doesn't have to, on the real vector instructions.
import parallel
import random
import /src/color { Light, full_light, per_channel }
import /src/fast_print { Printer }
import /src/recipe { Contrast, Correction, Recipe, Stops }

const recipe_count = 5000

// A number from `low` to `high`, and often one of those two.
fn any_from(edit rng: random.Rng, low: Int, high: Int) -> Int {
  match rng.below(8) {
    0 => low
    1 => high
    else => low + rng.below(high - low + 1)
  }
}

fn any_stops(edit rng: random.Rng) -> Stops { Stops.units(any_from(edit rng, -1600, 1600)) }

fn any_recipe(seed: Int) -> Recipe {
  var rng = random.new(seed)
  Recipe {
    base: per_channel<Light>(_ => any_from(edit rng, 1, full_light)),
    contrast: per_channel<Contrast>(_ => F64(any_from(edit rng, 250, 1500)) / 1000.0),
    correction: Correction {
      exposure: any_stops(edit rng),
      filters: per_channel(_ => any_stops(edit rng)),
    },
  }
}

fn main() -> u8 {
  slow = parallel
    .filled_by(recipe_count, seed => Int(not Printer.fast(any_recipe(seed)).is_fast()))
    .sum()
  Console.print("the versions disagree for {slow} of {recipe_count} recipes")
  if slow == 0 { 0 } else { 1 }
}
