// Judges each frame, and decides how it's printed.
import ./balance { Balance }
import ./color { Color, dye_densities, mean, per_channel }
import ./locks { Lock }
import ./reading { Reading }
import ./recipe { Correction, Recipe, Stops, float_of, stops_over_gray, stops_within }
import ./tones { Tones }

pub type Verdict = ok | blank | thin | overexposed

pub type Grade {
  pub readonly verdict: Verdict,
  pub readonly lock: Lock,
  pub readonly recipe: Recipe,
}
  // Rule 3: whatever the verdict and the balance, a locked value is the one that's printed with.
  claim @lock.is_honored_by(@recipe.correction)

// In stops over middle gray: where a typical picture's highlights are, and the most that still
// prints with detail.
const typical_highlights = 2.8
const brightest_highlights = 3.2

// The furthest that automatic exposure darkens a picture's middle tones.
const darkest_midtones = -0.5

// Any more would turn night into day.
const max_automatic_exposure: Stops = 3

fn verdict_of(reading: Reading, base: Color) -> Verdict {
  if reading.is_blank() { return :blank }
  if reading.tones.is_thin(base) { return :thin }
  if reading.tones.is_overexposed(base) { :overexposed } else { :ok }
}

// How many stops over middle gray a color of the negative prints, with no change of exposure.
fn brightness(color: Color, balance: Balance) -> F64 {
  dyes = dye_densities(color, balance.base)
  mean(per_channel(channel => {
    stops_over_gray(dyes[channel], balance.contrast[channel]) + float_of(balance.filters[channel])
  }))
}

// Meters half on the middle tones and half on the highlights. It keeps those from burning out, but
// not at the cost of the middle tones, since the highlights may be a light such as the sun.
fn automatic_exposure(tones: Tones, balance: Balance) -> Stops {
  highlights = brightness(tones.highlights, balance)
  midtones = brightness(tones.midtones, balance)
  metered = (typical_highlights - highlights - midtones) / 2.0
  wanted = min(metered, brightest_highlights - highlights)
  darkest = min(darkest_midtones - midtones, 0.0)
  stops_within(max(wanted, darkest), -16, max_automatic_exposure)
}

// A roll that's all blank may have no balance, and each of its frames is then its own base.
pub fn Grade.of(reading: Reading, roll_balance: Balance?, lock: Lock) -> Grade {
  claim result.lock == lock

  // The sheet judges what's blank as the balance does.
  claim (result.verdict == :blank) == reading.is_blank()

  // Every frame is printed with the roll's base and contrast.
  claim if roll_balance is some(roll) {
    result.recipe.base == roll.base and identical(result.recipe.contrast, roll.contrast)
  }

  // It has the roll's filters too, apart from those that are locked.
  claim if roll_balance is some(roll) {
    every channel in 0..3 {
      result.recipe.correction.filters[channel]
        == (lock.filters[channel] else roll.filters[channel])
    }
  }

  used = roll_balance else Balance.nominal(reading.tones.midtones)

  // A blank frame has nothing to meter on, and may yet hold something small, such as the moon.
  exposure: Stops = if reading.is_blank() { 0 } else { automatic_exposure(reading.tones, used) }
  automatic = Correction { exposure, filters: used.filters }
  Grade {
    verdict: verdict_of(reading, used.base),
    lock,
    recipe: Recipe { base: used.base, contrast: used.contrast, correction: lock.apply(automatic) },
  }
}

// Rule 7: locking a margin changes no verdict, color or exposure.
pub proof fn margins_change_no_grade(reading: Reading, roll: Balance?, lock: Lock, other: Lock) {
  require lock.exposure == other.exposure and lock.filters == other.filters

  claim Grade.of(reading, roll, lock).verdict == Grade.of(reading, roll, other).verdict
  claim identical(Grade.of(reading, roll, lock).recipe, Grade.of(reading, roll, other).recipe)
}
