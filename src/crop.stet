// The margins that are cut from a scan, and the picture that they leave.
import ./tiff { Dimensions, Orientation }

pub type Side = left | top | right | bottom

// Returns a value for each side, in the order of `Side.all`.
pub inline fn per_side<T: Plain>(value_of: fn(Side) -> T) -> [T; 4] {
  [value_of(:left), value_of(:top), value_of(:right), value_of(:bottom)]
}

// The sides of a stored scan that are shown on the left, at the top, on the right and at the
// bottom.
table stored_sides(orientation: Orientation) -> [Side; 4] {
  1 => [:left, :top, :right, :bottom]
  2 => [:right, :top, :left, :bottom]
  3 => [:right, :bottom, :left, :top]
  4 => [:left, :bottom, :right, :top]
  5 => [:top, :left, :bottom, :right]
  6 => [:bottom, :left, :top, :right]
  7 => [:bottom, :right, :top, :left]
  8 => [:top, :right, :bottom, :left]
}

pub type Pixels = Int where 0 <= it

// A guessed margin came from the roll's usual pair, and not from the frame's own edges.
pub type Source = own | guessed | locked

pub data Margin { pixels: Pixels = 0, source: Source = :own }

// By the sides of the scan as it's stored.
pub type Margins = [Margin; 4]

// By the sides of the picture as it's shown. One that's none stays automatic.
pub type LockedMargins = [Pixels?; 4]

pub type Crop {
  pub readonly scan: Dimensions,
  pub readonly orientation: Orientation,
  pub readonly margins: Margins,
}
  claim @margins[0].pixels + @margins[2].pixels < @scan.width
  claim @margins[1].pixels + @margins[3].pixels < @scan.height

// How much is cut from this side of the scan as it's stored.
pub fn Crop.cut(self, side: Side) -> Pixels { @margins[Int(side)].pixels }

// The margin on this side of the picture as it's shown.
pub fn Crop.shown(self, side: Side) -> Margin {
  @margins[Int(stored_sides(@orientation)[Int(side)])]
}

// Rule 3: each margin that's locked is the one that's shown on its side.
pub spec fn Crop.honors(self, locked: LockedMargins) -> Bool {
  every side: Side {
    if locked[Int(side)] is some(pixels) {
      @shown(side).pixels == pixels and @shown(side).source is :locked
    }
  }
}

// The size of what's left, as it's stored.
pub fn Crop.picture(self) -> Dimensions {
  Dimensions {
    width: @scan.width - @cut(:left) - @cut(:right),
    height: @scan.height - @cut(:top) - @cut(:bottom),
  }
}

// A lock may be any Int, so this subtracts where a sum could overflow.
fn leaves_a_pixel(scan: Dimensions, margins: Margins) -> Bool {
  [left, top, right, bottom] = margins
  left.pixels < scan.width - right.pixels and top.pixels < scan.height - bottom.pixels
}

// Returns none if the margins leave no pixel.
pub fn Crop.of(
  scan: Dimensions,
  orientation: Orientation,
  automatic: Margins,
  locked: LockedMargins,
) -> Crop? {
  claim if result is some(crop) {
    crop.scan == scan and crop.orientation == orientation and crop.honors(locked)
  }

  // A lock changes no margin but its own.
  claim if result is some(crop) {
    every at, stored in stored_sides(orientation) {
      locked[at] is not none or crop.margins[Int(stored)] == automatic[Int(stored)]
    }
  }

  // Margins that leave a pixel are never refused.
  spec wanted = per_side<Pixels>(
    side => locked[Int(side)] else automatic[Int(stored_sides(orientation)[Int(side)])].pixels
  )
  spec shown_size = if orientation < 5 {
    (scan.width, scan.height)
  } else {
    (scan.height, scan.width)
  }

  claim (result is not none)
    == (wanted[0] + wanted[2] < shown_size.0 and wanted[1] + wanted[3] < shown_size.1)

  var margins = automatic
  for shown, stored in stored_sides(orientation) {
    if locked[shown] is some(pixels) { margins[Int(stored)] = Margin { pixels, source: :locked } }
  }

  if leaves_a_pixel(scan, margins) { Crop { scan, orientation, margins } } else { none }
}

// How far a stored pixel is from a side of the scan as it's shown. TIFF defines each orientation by
// where it shows the first row and the first column.
spec fn Crop.distance(self, x: Int, y: Int, side: Side) -> Int {
  (first_row, first_column): (Side, Side) = match @orientation {
    1 => (:top, :left)
    2 => (:top, :right)
    3 => (:bottom, :right)
    4 => (:bottom, :left)
    5 => (:left, :top)
    6 => (:right, :top)
    7 => (:right, :bottom)
    else => (:left, :bottom)
  }

  if side == first_row { return y }
  if side == first_column { return x }
  if Int(side) % 2 == Int(first_row) % 2 { @scan.height - 1 - y } else { @scan.width - 1 - x }
}

// Rule 7: the pixels that are kept are those that a viewer shows inside the sheet's margins.
pub proof fn cuts_the_sides_that_are_shown(crop: Crop, x: Int, y: Int) {
  spec is_kept = crop.cut(:left) <= x < crop.scan.width - crop.cut(:right)
    and crop.cut(:top) <= y < crop.scan.height - crop.cut(:bottom)
  claim is_kept == Side.all.all(side => crop.distance(x, y, side) >= crop.shown(side).pixels)
}
