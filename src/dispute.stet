// Stops a roll whose measured base can't be right, since nothing is clearer than unexposed film.
import ./color { Color, dye_densities, mean }
import ./failure { Failure }
import ./reading { Reading }
import ./survey { Survey }

// How much clearer than the roll's base a picture's strip may be, in mean density.
const max_strip_excess = 0.1

// A picture's strip, if it's too clear for `base` to be the same film's.
pub fn rival_strip(reading: Reading, base: Color) -> Color? {
  if reading.is_blank() { return none }
  strip = try reading.clear_strip
  if mean(dye_densities(base, strip)) > max_strip_excess { strip } else { none }
}

// Even shadows may have outvoted the real strip, or one scan may have had more exposure. The scans
// can't settle which.
pub fn check_base_is_undisputed(surveys: [Survey], base: Color) {
  claim succeeds == every survey in surveys { rival_strip(survey.reading, base) is none }

  rivals = surveys.filter_map(survey => (survey.file_name, try rival_strip(survey.reading, base)))

  // The largest product has the lowest mean density, and no rounding breaks its ties.
  clearest = rivals.max_by(((_, strip)) => strip[0] * strip[1] * strip[2])
  (file_name, [red, green, blue]) = clearest else return
  fail Failure {
    message: "{file_name} has a much clearer strip than the roll's base: if that's the film, pass --base {red} {green} {blue}",
  }
}
