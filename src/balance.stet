// The color balance that all of a roll's frames share.
import ./color { Color, per_channel }
import ./layers
import ./reading { Reading }
import ./recipe { Contrast, Stops }
import ./tones { Tones }

pub data Balance { base: Color, contrast: [Contrast; 3], filters: [Stops; 3] }

pub type Outcome = balanced(Balance) | all_blank | no_clear_strip

// The balance of film about which nothing is known but its base.
pub fn Balance.nominal(base: Color) -> Balance {
  Balance { base, contrast: [0.6, 0.6, 0.6], filters: [0, 0, 0] }
}

fn Balance.estimate(pictures: [Tones], base: Color) -> Balance {
  found = layers.estimate(pictures, base)
  Balance {
    base,
    contrast: per_channel(channel => found[channel].contrast),
    filters: per_channel(channel => found[channel].filter),
  }
}

// A deep, even shadow can pass for a strip, so the base is among the clearest. On a roll of any
// length it isn't the very clearest, which may be a scan that went wrong.
fn choose_base(strips: [Color]) -> Color? {
  strips.sorted_by(strip => -strip.sum()).get(strips.size / 4)
}

fn from_pictures(pictures: [Reading], given_base: Color?) -> Outcome {
  if pictures.is_empty() {
    return if given_base is some(base) { :balanced(Balance.nominal(base)) } else { :all_blank }
  }

  strips = pictures.filter_map(picture => picture.clear_strip)
  base = (given_base else choose_base(strips)) else return :no_clear_strip
  :balanced(Balance.estimate(pictures.map(picture => picture.tones), base))
}

fn is_picture(reading: Reading) -> Bool { not reading.is_blank() }

fn packed(color: Color) -> Int { (color[0] * 65_536 + color[1]) * 65_536 + color[2] }

// Different readings have different keys.
fn sort_key(reading: Reading) -> (Int, Int, Int, Int) {
  tones = reading.tones
  strip = if reading.clear_strip is some(color) { packed(color) } else { 0 }
  (packed(tones.shadows), packed(tones.midtones), packed(tones.highlights), strip)
}

// After this, no tie and no rounding can depend on the order that the frames came in.
fn in_standard_order(readings: [Reading]) -> List<Reading> { readings.sorted_by(sort_key) }

// Balances a roll. `given_base` takes the place of the clear strips.
pub fn of_roll(readings: [Reading], given_base: Color?) -> Outcome {
  claim if given_base is some(base) { result is :balanced(found) and found.base == base }

  // A roll that has a picture is never taken for a blank one.
  claim if result is :all_blank {
    every reading in readings { reading.is_blank() }
  }

  from_pictures(in_standard_order(readings.filter(is_picture)), given_base)
}

// Rule 1: taking a blank frame out of a roll leaves its balance exactly as it was.
pub proof fn ignores_blank_frames(roll: [Reading], at: Size, without: [Reading], base: Color?) {
  require at < roll.size and roll[at].is_blank() and identical(without, roll[..at] + roll[at + 1..])

  claim if of_roll(roll, base) returns outcome { identical(of_roll(without, base), outcome) }
}

// Rule 1: the balance is exactly the same for any order of the frames.
pub proof fn ignores_order(roll: [Reading], reordered: [Reading], base: Color?) {
  require is_permutation(roll, reordered)

  claim if of_roll(roll, base) returns outcome { identical(of_roll(reordered, base), outcome) }

  sorting_forgets_order(roll.filter(is_picture), reordered.filter(is_picture))
}

proof fn sorting_forgets_order(a: [Reading], b: [Reading]) {
  require is_permutation(a, b)

  claim identical(in_standard_order(a), in_standard_order(b))

  spec sorted = in_standard_order(b)
  prove every i in 1..sorted.size {
    sort_key(sorted[i - 1]) < sort_key(sorted[i]) or identical(sorted[i - 1], sorted[i])
  }
}
