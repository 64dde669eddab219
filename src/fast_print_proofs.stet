// Why one try of each sample of each channel covers all that the SIMD loop can print.
part of fast_print

spec fn is_by_channel(numbers: Floats) -> Bool {
  every r in 0..3 {
    every k in 0..lanes { identical(numbers[r][k], numbers[0][(r * lanes + k) % 3]) }
  }
}

// A block whose samples are all this one.
spec fn block_of(sample: u16) -> [u8] {
  opaque

  claim result.size == 2 * block and every at in 0..block { result.load_le16(2 * at) == sample }

  range_list(0, 2 * block).map(at => u8(if at % 2 == 0 { sample % 256 } else { sample / 256 }))
}

// The light that a sample is printed with, which is the same in any of its channel's lanes.
spec fn LaneRecipe.light(self, channel: Channel, sample: u16) -> F32 {
  opaque

  @lights(block_of(sample))[0][channel]
}

proof fn lanes_are_alike(
  recipe: LaneRecipe,
  samples: [u8],
  other: [u8],
  r: Int,
  k: Int,
  channel: Channel,
) {
  require samples.size == 2 * block, other.size == 2 * block, 0 <= r < 3, 0 <= k < lanes
  require channel == (r * lanes + k) % 3,
    samples.load_le16(2 * (r * lanes + k)) == other.load_le16(2 * channel)

  claim identical(recipe.lights(samples)[r][k], recipe.lights(other)[0][channel])

  prove identical(recipe.base[r][k], recipe.base[0][channel])
  prove identical(recipe.per_base[r][k], recipe.per_base[0][channel])
  prove identical(recipe.per_contrast[r][k], recipe.per_contrast[0][channel])
  prove identical(recipe.gain[r][k], recipe.gain[0][channel])
}

spec fn LaneRecipe.are_lights(self, lights: Floats, samples: [u8]) -> Bool {
  samples.size == 2 * block and every r in 0..3 {
    every k in 0..lanes {
      at = r * lanes + k
      identical(lights[r][k], @light(at % 3, samples.load_le16(2 * at)))
    }
  }
}

proof fn lanes_are_independent(recipe: LaneRecipe, samples: [u8]) {
  require samples.size == 2 * block

  claim recipe.are_lights(recipe.lights(samples), samples)

  prove every r in 0..3 {
    every k in 0..lanes {
      at = r * lanes + k
      identical(recipe.lights(samples)[r][k], recipe.light(at % 3, samples.load_le16(2 * at)))
    }
  } by {
    lanes_are_alike(
      recipe,
      samples,
      block_of(samples.load_le16(2 * (r * lanes + k))),
      r,
      k,
      (r * lanes + k) % 3,
    )
  }
}

// The level is the one that the formula or the table gives this light.
spec fn is_level_of(level: u8, light: F32) -> Bool {
  opaque

  mark = print_curve.mark(light.bits())
  level == print_curve.by_formula(light)
    or (not print_curve.is_near_rise(mark) and level == print_curve.level_of(mark))
}

spec fn LaneRecipe.has_printed(self, samples: [u8], levels: [u8], end: Int) -> Bool {
  end <= levels.size and samples.size == 2 * levels.size and every at in 0..end {
    is_level_of(levels[at], @light(at % 3, samples.load_le16(2 * at)))
  }
}

// However this sample is printed, it's within one level of the plain version's.
spec fn LaneRecipe.agrees_on(self, recipe: Recipe, channel: Channel, sample: u16) -> Bool {
  is_printed_near(@light(channel, sample), recipe.level(channel, sample))
}

spec fn LaneRecipe.agrees_below(self, recipe: Recipe, end: Int) -> Bool {
  every channel in 0..3 {
    every sample: u16 {
      if sample < end { @agrees_on(recipe, channel, sample) }
    }
  }
}
