// The margins that are cut from a scan, and the picture that they leave.
import ./tiff { Extent, Orientation }

pub type Side = left | top | right | bottom

// Returns a value for each side, in the order of `Side.all`.
pub inline fn per_side<T: Plain>(value_of: fn(Side) -> T) -> [T; 4] {
  [value_of(:left), value_of(:top), value_of(:right), value_of(:bottom)]
}

// The sides of a stored scan that are shown on the left, at the top, on the right and at the
// bottom.
table stored_sides(orientation: Orientation) -> [Side; 4] {
  1 => [:left, :top, :right, :bottom]
  2 => [:right, :top, :left, :bottom]
  3 => [:right, :bottom, :left, :top]
  4 => [:left, :bottom, :right, :top]
  5 => [:top, :left, :bottom, :right]
  6 => [:bottom, :left, :top, :right]
  7 => [:bottom, :right, :top, :left]
  8 => [:top, :right, :bottom, :left]
}

pub type Pixels = Int where 0 <= it

// A guessed margin came from the roll's usual pair, and not from the frame's own edges.
pub type Source = own | guessed | locked

pub data Margin { pixels: Pixels = 0, source: Source = :own }

// By the sides of the scan as it's stored.
pub type Margins = [Margin; 4]

// By the sides of the picture as it's shown. One that's none stays automatic.
pub type LockedMargins = [Pixels?; 4]

pub data Dimensions { width: Extent, height: Extent }

pub type Crop {
  pub readonly scan: Dimensions,
  pub readonly orientation: Orientation,
  pub readonly margins: Margins,
}

// How much is cut from this side of the scan as it's stored.
pub fn Crop.cut(self, side: Side) -> Pixels { @margins[Int(side)].pixels }

// The margin on this side of the picture as it's shown.
pub fn Crop.shown(self, side: Side) -> Margin {
  @margins[Int(stored_sides(@orientation)[Int(side)])]
}

// The size of what's left, as it's stored.
pub fn Crop.picture(self) -> Dimensions {
  Dimensions {
    width: @scan.width - @cut(:left) - @cut(:right),
    height: @scan.height - @cut(:top) - @cut(:bottom),
  }
}

// A lock may be any Int, so this subtracts where a sum could overflow.
fn leaves_a_pixel(scan: Dimensions, margins: Margins) -> Bool {
  [left, top, right, bottom] = margins
  left.pixels < scan.width - right.pixels and top.pixels < scan.height - bottom.pixels
}

// Returns none if the margins leave no pixel.
pub fn Crop.of(
  scan: Dimensions,
  orientation: Orientation,
  automatic: Margins,
  locked: LockedMargins,
) -> Crop? {
  var margins = automatic
  for shown, stored in stored_sides(orientation) {
    if locked[shown] is some(pixels) { margins[Int(stored)] = Margin { pixels, source: :locked } }
  }

  if leaves_a_pixel(scan, margins) { Crop { scan, orientation, margins } } else { none }
}
