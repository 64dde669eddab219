const scan = Dimensions { width: 40, height: 30 }
const unlocked = LockedMargins {}

fn own(pixels: [Pixels; 4]) -> StoredMargins {
  [left, top, right, bottom] = pixels
  StoredMargins {
    left: Margin { pixels: left },
    top: Margin { pixels: top },
    right: Margin { pixels: right },
    bottom: Margin { pixels: bottom },
  }
}

fn crop_of(orientation: Orientation, locked: LockedMargins) -> Crop {
  Crop.of(scan, orientation, own([1, 2, 3, 4]), locked) else panic("these leave a pixel")
}

fn shown_with(orientation: Orientation) -> List<Pixels> {
  Side.all.map(side => crop_of(orientation, unlocked).shown(side).pixels)
}

test shown_with {
  1 => [1, 2, 3, 4]
  2 => [3, 2, 1, 4]  // mirrored
  3 => [3, 4, 1, 2]  // turned half around
  4 => [1, 4, 3, 2]  // upside down
  5 => [2, 1, 4, 3]  // flipped about the top left corner
  6 => [4, 1, 2, 3]  // turned to the right
  7 => [4, 3, 2, 1]  // flipped about the top right corner
  8 => [2, 3, 4, 1]  // turned to the left
}

test "the picture is the scan less its margins, however it's shown" {
  expect crop_of(each(1..=8), unlocked).picture() == Dimensions { width: 36, height: 24 }
}

test "a lock replaces the margin that's shown on its side, and no other" {
  orientation = each(1..=8)
  pixels: Pixels = each(0, 20)
  (locked_side, locked) = each(
    (Side.left, LockedMargins { left: pixels }),
    (Side.top, LockedMargins { top: pixels }),
    (Side.right, LockedMargins { right: pixels }),
    (Side.bottom, LockedMargins { bottom: pixels }),
  )

  crop = crop_of(orientation, locked)
  for side in Side.all {
    automatic = crop_of(orientation, unlocked).shown(side)
    expect crop.shown(side)
      == if side == locked_side { Margin { pixels, source: :locked } } else { automatic }
  }
}

test "margins have to leave a pixel" {
  expect crop_of(1, LockedMargins { left: 36, top: 25 }).picture()
    == Dimensions { width: 1, height: 1 }
  expect Crop.of(scan, 1, own([1, 2, 3, 4]), LockedMargins { left: 37 }) is none
  expect Crop.of(scan, 1, own([1, 2, 3, 4]), LockedMargins { top: 26 }) is none
  expect Crop.of(scan, 6, own([0; 4]), LockedMargins { left: 30 }) is none
  most = Int.max_value()
  expect Crop.of(scan, 1, own([0; 4]), LockedMargins {
    left: most,
    top: most,
    right: most,
    bottom: most,
  }) is none
}
