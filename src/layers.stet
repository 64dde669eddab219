// Estimates each dye layer's contrast and sensitivity from a roll's pictures.
//
// Green is the reference. Red and blue each get the contrast and the filter that best line them up
// with it, over tones from every frame. The fit is a vote, so that the tones which really
// were neutral decide it by agreeing, and a sunset or a blue sky doesn't.
import ./color { Channel, Color, dye_densities, green, per_channel }
import ./recipe { Contrast, Stops, stops_over_gray, stops_within }
import ./tones { Tones }

pub data Layer { contrast: Contrast, filter: Stops }

// The density of each dye in a tone that may have been neutral.
type Dyes = [F64; 3]

type Samples { highlights: List<Dyes>, darker: List<Dyes> }

// The log10 of how much more light a typical picture's highlights record than its shadows.
const typical_scene_range = 1.6

// A highlight is far likelier to be neutral than a darker tone, which has one vote.
const highlight_votes = 6

// How strongly a layer's contrast is drawn toward green's. A few frames outweigh this.
const pull_to_green = 8.0

// How strongly a filter is drawn toward none, for each darker tone. In daylight the layers leave
// the base together. If every frame had the same exposure, only that tells grass from a gray
// shadow.
const pull_to_daylight = 0.6

fn median(values: [F64]) -> F64 {
  sorted = values.sorted()
  (sorted[(sorted.size - 1) / 2] + sorted[sorted.size / 2]) / 2.0
}

// The limits are those of real film. Without them, a roll of fog would be stretched to full
// contrast.
fn green_contrast(frames: [Tones]) -> Contrast {
  range = median(frames.map(tones => dye_densities(tones.highlights, tones.shadows)[green]))
  (range / typical_scene_range).clamp(0.5, 0.7)
}

// A darker tone with next to no dye is left out, since black says nothing about the light's color.
fn Samples.of(frames: [Tones], base: Color) -> Samples {
  darker =
    frames.flat_map(tones => [tones.shadows, tones.midtones].map(tone => dye_densities(tone, base)))
  Samples {
    highlights: frames.map(tones => dye_densities(tones.highlights, base)),
    darker: darker.filter(dyes => dyes.all(dye => dye >= 0.05)),
  }
}

// How much a tone that's left with this cast counts against a fit. It levels off at one vote, since
// a tone that's far from neutral was simply colored.
fn dissent(cast_stops: F64) -> F64 { cast_stops.abs() / (cast_stops.abs() + 0.25) }

// The same for a filter, except that a small one costs next to nothing, since no film's layers are
// quite equally sensitive.
fn daylight_dissent(filter: F64) -> F64 { dissent(filter * filter) }

// Returns the best layer whose contrast is `ratio` times green's, and how badly it fits.
fn try_ratio(samples: Samples, channel: Channel, reference: Contrast, ratio: F64) -> (Layer, F64) {
  contrast = ratio * reference
  votes = samples.darker + List.filled(highlight_votes, samples.highlights).flatten()
  shortfalls = votes.map(dyes => {
    stops_over_gray(dyes[green], reference) - stops_over_gray(dyes[channel], contrast)
  })

  filter = median(shortfalls)

  // A higher contrast shrinks this layer's share of every error, which the square root undoes.
  error = shortfalls.sum(shortfall => dissent(ratio.sqrt() * (shortfall - filter)))

  // Three stops is enough for daylight film under a household lamp.
  layer = Layer { contrast, filter: stops_within(filter, -3, 3) }
  unlikeliness = pull_to_green * ratio.ln().powi(2)
    + pull_to_daylight * F64(samples.darker.size) * daylight_dissent(filter)
  (layer, error + unlikeliness)
}

fn fit(samples: Samples, channel: Channel, reference: Contrast) -> Layer {
  ratios = List.filled_by(121, step => F64(150 + step) / 200.0)  // From 0.75 to 1.35.
  trials = ratios.map(ratio => try_ratio(samples, channel, reference, ratio))
  best = trials.min_by(((_, error)) => error) else panic("there are ratios to try")
  best.0
}

pub fn estimate(pictures: [Tones], base: Color) -> [Layer; 3] {
  require pictures.size > 0

  // Thin frames lie on the toe of the film's curve, so they only count if there's nothing better.
  dense_enough = pictures.filter(tones => not tones.is_thin(base))
  usable = if dense_enough.is_empty() { pictures } else { dense_enough[..] }

  // The same goes for green frames, which would agree with each other and outvote neutral tones.
  not_green = usable.filter(tones => not tones.is_green(base))
  frames = if not_green.is_empty() { usable } else { not_green[..] }

  samples = Samples.of(frames, base)
  reference = green_contrast(frames)
  per_channel(channel => fit(samples, channel, reference))
}
