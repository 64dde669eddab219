// The margins that are cut from a scan, and the picture that they leave.
import ./tiff { Dimensions, Orientation }

pub type Side = left | top | right | bottom

// The length of a scan that a margin on this side takes from.
pub spec fn length_toward(side: Side, scan: Dimensions) -> Int {
  if side is :left | :right { scan.width } else { scan.height }
}

// The sides of a stored scan that are shown on the left, at the top, on the right and at the
// bottom.
table stored_sides(orientation: Orientation) -> [Side; 4] {
  1 => [:left, :top, :right, :bottom]
  2 => [:right, :top, :left, :bottom]
  3 => [:right, :bottom, :left, :top]
  4 => [:left, :bottom, :right, :top]
  5 => [:top, :left, :bottom, :right]
  6 => [:bottom, :left, :top, :right]
  7 => [:bottom, :right, :top, :left]
  8 => [:top, :right, :bottom, :left]
}

// The side of a stored scan that's shown on this side.
fn stored_side(orientation: Orientation, shown: Side) -> Side {
  stored_sides(orientation)[Int(shown)]
}

pub type Pixels = Int where 0 <= it

// A guessed margin came from the roll's usual pair, and not from the frame's own edges.
pub type Source = own | guessed | locked

pub data Margin { pixels: Pixels = 0, source: Source = :own }

// By the sides of the scan as it's stored, which is how margins are found and cut.
pub data StoredMargins { left: Margin, top: Margin, right: Margin, bottom: Margin }

pub fn StoredMargins.on(self, stored: Side) -> edit Margin {
  match stored {
    :left => @left
    :top => @top
    :right => @right
    :bottom => @bottom
  }
}

// By the sides of the picture as it's shown, which is how its user names them. One that's none
// stays automatic.
pub data LockedMargins {
  left: Pixels? = none,
  top: Pixels? = none,
  right: Pixels? = none,
  bottom: Pixels? = none,
}

pub fn LockedMargins.on(self, shown: Side) -> Pixels? {
  match shown {
    :left => @left
    :top => @top
    :right => @right
    :bottom => @bottom
  }
}

pub type Crop {
  pub readonly scan: Dimensions,
  pub readonly orientation: Orientation,
  pub readonly margins: StoredMargins,
}
  claim @margins.left.pixels + @margins.right.pixels < @scan.width
  claim @margins.top.pixels + @margins.bottom.pixels < @scan.height

// How much is cut from this side of the scan as it's stored.
pub fn Crop.cut(self, side: Side) -> Pixels { @margins.on(side).pixels }

// The margin on this side of the picture as it's shown.
pub fn Crop.shown(self, side: Side) -> Margin { @margins.on(stored_side(@orientation, side)) }

// Rule 3: each margin that's locked is the one that's shown on its side.
pub spec fn Crop.honors(self, locked: LockedMargins) -> Bool {
  every side: Side {
    if locked.on(side) is some(pixels) {
      @shown(side).pixels == pixels and @shown(side).source is :locked
    }
  }
}

// The size of what's left, as it's stored.
pub fn Crop.picture(self) -> Dimensions {
  Dimensions {
    width: @scan.width - @cut(:left) - @cut(:right),
    height: @scan.height - @cut(:top) - @cut(:bottom),
  }
}

// A lock may be any Int, so this subtracts where a sum could overflow.
fn leaves_a_pixel(scan: Dimensions, margins: StoredMargins) -> Bool {
  StoredMargins { left, top, right, bottom } = margins
  left.pixels < scan.width - right.pixels and top.pixels < scan.height - bottom.pixels
}

// The margin that's asked for on this side of the picture as it's shown.
spec fn wanted(
  shown: Side,
  orientation: Orientation,
  automatic: StoredMargins,
  locked: LockedMargins,
) -> Int {
  locked.on(shown) else automatic.on(stored_side(orientation, shown)).pixels
}

// Returns none if the margins leave no pixel.
pub fn Crop.of(
  scan: Dimensions,
  orientation: Orientation,
  automatic: StoredMargins,
  locked: LockedMargins,
) -> Crop? {
  claim if result is some(crop) {
    crop.scan == scan and crop.orientation == orientation and crop.honors(locked)
  }

  // A lock changes no margin but its own.
  claim if result is some(crop) {
    every side: Side {
      locked.on(side) is not none
        or crop.shown(side) == automatic.on(stored_side(orientation, side))
    }
  }

  // Margins that leave a pixel are never refused.
  spec shown_size = if orientation < 5 {
    (scan.width, scan.height)
  } else {
    (scan.height, scan.width)
  }

  spec across =
    wanted(:left, orientation, automatic, locked) + wanted(:right, orientation, automatic, locked)
  spec down =
    wanted(:top, orientation, automatic, locked) + wanted(:bottom, orientation, automatic, locked)
  claim (result is not none) == (across < shown_size.0 and down < shown_size.1)

  var margins = automatic
  for shown in Side.all {
    pixels = locked.on(shown) else continue
    margins.on(stored_side(orientation, shown)) = Margin { pixels, source: :locked }
  }

  if leaves_a_pixel(scan, margins) { Crop { scan, orientation, margins } } else { none }
}

// How far a stored pixel is from a side of the scan as it's shown. TIFF defines each orientation by
// where it shows the first row and the first column.
spec fn Crop.distance(self, x: Int, y: Int, side: Side) -> Int {
  (first_row, first_column): (Side, Side) = match @orientation {
    1 => (:top, :left)
    2 => (:top, :right)
    3 => (:bottom, :right)
    4 => (:bottom, :left)
    5 => (:left, :top)
    6 => (:right, :top)
    7 => (:right, :bottom)
    else => (:left, :bottom)
  }

  if side == first_row { return y }
  if side == first_column { return x }
  is_last_row = (side is :left | :right) == (first_row is :left | :right)
  if is_last_row { @scan.height - 1 - y } else { @scan.width - 1 - x }
}

// Rule 7: the pixels that are kept are those that a viewer shows inside the sheet's margins.
pub proof fn cuts_the_sides_that_are_shown(crop: Crop, x: Int, y: Int) {
  spec is_kept = crop.cut(:left) <= x < crop.scan.width - crop.cut(:right)
    and crop.cut(:top) <= y < crop.scan.height - crop.cut(:bottom)
  claim is_kept == Side.all.all(side => crop.distance(x, y, side) >= crop.shown(side).pixels)
}
