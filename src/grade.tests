import ./film { Film, preview_by }
import ./preview { Preview }

const stock = Film { contrast: [0.6, 0.6, 0.6], speed: [1.0, 1.0, 1.0] }

fn grade_of(scan: Preview) -> Grade {
  Grade.of(Reading.of(scan), Balance.nominal(stock.base), Lock {})
}

fn Grade.green_level(self, brightness: F64) -> u8 {
  @recipe.level(1, u16(stock.expose(brightness)[1]))
}

fn verdict_at(stops: F64) -> Verdict { grade_of(stock.frame(stops)).verdict }

test verdict_at {
  -12.0 => :blank
  -6.0  => :thin
  -3.5  => :thin
  -2.0  => :ok
  0.0   => :ok
  2.0   => :ok
  3.0   => :overexposed
}

test "a picture prints alike from three stops under to four over" {
  stops = F64(each(-3..=4))
  level = grade_of(stock.frame(stops)).green_level(stops.exp2())
  expect 113 <= level <= 114
}

test "night stays dark, and its lamps keep their detail" {
  night = grade_of(preview_by((x, _) => stock.expose(if x == 9 { 4.0 } else { 0.02 })))
  expect night.green_level(0.02) < 30
  expect 235 < night.green_level(4.0) < 250
}

test "a blank frame isn't metered, so a small subject in it isn't burned out" {
  moon = grade_of(preview_by((x, y) => stock.expose(if (x, y) == (1, 1) { 1.0 } else { 0.0 })))
  expect moon.verdict == :blank and moon.green_level(1.0) == 118
}

test "with no balance, a blank frame prints black" {
  expect Grade.of(Reading.of(stock.blank_frame()), none, Lock {}).green_level(0.0) == 0
}

test "any frame can be graded under any balance" (reading: Reading, roll: Balance?) {
  expect Grade.of(reading, roll, Lock {}).recipe.correction.exposure <= 3
}
