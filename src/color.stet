// The units that film is measured in.

pub const red = 0
pub const green = 1
pub const blue = 2

pub type Channel = Int where red <= it <= blue

pub const full_light = 65_535

// How much light came through the film, as a linear sample of a scan.
pub type Light = Int where 1 <= it <= full_light

pub type Color = [Light; 3]

// Returns a value for each of red, green and blue.
pub inline fn per_channel<T: Plain>(value_of: fn(Channel) -> T) -> [T; 3] {
  [value_of(red), value_of(green), value_of(blue)]
}

// A sample of 0 would have an infinite density, so it counts as the faintest light.
pub fn light_of(sample: u16) -> Light { max(Int(sample), 1) }

// Optical density: film of density 1 passes a tenth of the light, and of density 2 a hundredth.
pub fn density(light: Light) -> F64 { (F64(full_light) / F64(light)).log10() }

// The density of the picture's dyes alone, without that of the film's base.
pub fn dye_densities(color: Color, base: Color) -> [F64; 3] {
  per_channel(channel => density(color[channel]) - density(base[channel]))
}

pub fn mean(values: [F64; 3]) -> F64 { (values[red] + values[green] + values[blue]) / 3.0 }

expect density(full_light) == 0.0
expect density(655).is_near(2.0, 0.001)
expect density(light_of(0)).is_finite()
