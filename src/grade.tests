import ./color { Light }
import ./film { Film, preview_by }
import ./preview { Preview }

const stock = Film { contrast: [0.6, 0.6, 0.6], speed: [1.0, 1.0, 1.0] }

fn grade_of(scan: Preview) -> Grade {
  Grade.of(Reading.of(scan), Balance.nominal(stock.base), Lock {})
}

fn Grade.green_level(self, brightness: F64) -> u8 {
  @recipe.level(1, u16(stock.expose(brightness)[1]))
}

fn verdict_at(stops: F64) -> Verdict { grade_of(stock.frame(stops)).verdict }

test verdict_at {
  -12.0 => :blank
  -6.0  => :thin
  -3.5  => :thin
  -2.0  => :ok
  0.0   => :ok
  2.0   => :ok
  3.0   => :overexposed
}

test "a picture prints alike from three stops under to four over" {
  stops = F64(each(-3..=4))
  level = grade_of(stock.frame(stops)).green_level(stops.exp2())
  expect 113 <= level <= 114
}

test "night stays dark, and its lamps keep their detail" {
  night = grade_of(preview_by((x, _) => stock.expose(if x == 9 { 4.0 } else { 0.02 })))
  expect night.green_level(0.02) < 30
  expect 235 < night.green_level(4.0) < 250
}

test "a blank frame isn't metered, so a small subject in it isn't burned out" {
  moon = grade_of(preview_by((x, y) => stock.expose(if (x, y) == (1, 1) { 1.0 } else { 0.0 })))
  expect moon.verdict == :blank and moon.green_level(1.0) == 118
}

test "with no balance, a blank frame prints black" {
  expect Grade.of(Reading.of(stock.blank_frame()), none, Lock {}).green_level(0.0) == 0
}

test "any frame can be graded under any balance" (reading: Reading, roll: Balance?) {
  expect Grade.of(reading, roll, Lock {}).recipe.correction.exposure <= 3
}

// In tenths of a stop: a tone over middle gray, a filter, and highlights over the middle tones.
type Tone = Int where -40 <= it <= 50
type Filter = Int where -30 <= it <= 30
type Glare = Int where 10 <= it <= 160

data Scene { midtones: [Tone; 3], filters: [Filter; 3], glare: Glare }

fn Scene.negative(self, tenths_over_midtones: Int) -> Color {
  per_channel<Light>(channel => {
    stock.expose((F64(@midtones[channel] + tenths_over_midtones) / 10.0).exp2())[channel]
  })
}

// How many stops over middle gray a tone prints at an exposure of 0, on average over the layers.
fn Scene.stops(self, tenths_over_midtones: Int) -> F64 {
  mean(per_channel(channel => {
    dimming = F64(stock.base[channel]) / F64(@negative(tenths_over_midtones)[channel])
    ((dimming.pow(1.0 / 0.6) - 1.0) / 12.0).log2() + F64(@filters[channel]) / 10.0
  }))
}

fn Scene.middle(self) -> F64 { @stops(0) }

fn Scene.exposure(self) -> F64 {
  tones = Tones { shadows: stock.base, midtones: @negative(0), highlights: @negative(@glare) }
  filters = per_channel<Stops>(channel => Stops.units(10 * @filters[channel]))
  roll = Balance { base: stock.base, contrast: [0.6, 0.6, 0.6], filters }
  float_of(Grade.of(Reading { tones, clear_strip: none }, roll, Lock {}).recipe.correction.exposure)
}

// Exposures are whole hundredths.
const rounding = 0.0051

test "no light darkens middle tones to more than half a stop under gray" (scene: Scene) {
  expect scene.exposure() >= 0.0 or scene.middle() + scene.exposure() >= -0.5 - rounding
}

test "a frame is metered on its tones, and is lighter than that only to reach the limit" (
  scene: Scene,
) {
  highlights = scene.stops(scene.glare)
  metered = min((2.8 - highlights - scene.middle()) / 2.0, 3.2 - highlights).clamp(-16.0, 3.0)
  is_at_limit = if scene.middle() < -0.5 {
    scene.exposure() == 0.0
  } else {
    (scene.middle() + scene.exposure()).is_near(-0.5, rounding)
  }

  expect scene.exposure().is_near(metered, rounding) or (scene.exposure() > metered and is_at_limit)
}
