// Its cells are 10 pixels square.
const large = Dimensions { width: 3600, height: 2400 }

fn edges_of(scan: Dimensions, left: Int, right: Int) -> Edges? {
  Edges { scan, across: Pair { first: left, last: right }, down: Pair { first: right, last: left } }
}

fn roll_of(pairs: [(Int, Int)]) -> List<Edges?> {
  pairs.map(((left, right)) => edges_of(large, left, right))
}

fn across(roll: [Edges?], own: Edges?) -> (Int, Int, Source) {
  StoredMargins { left, right, .. } = Usual.of(roll).margins(large, own)
  (left.pixels, right.pixels, left.source)
}

test "the usual pair is a quarter of the way up, by total and then by left" {
  expect across(roll_of([(9, 9), (1, 2), (5, 5)]), none) == (1, 2, :guessed)
  expect across(roll_of([(9, 9), (1, 2), (6, 4), (4, 6)]), none) == (4, 6, :guessed)
  expect across(roll_of([(3, 3), (1, 5), (0, 7), (2, 4), (5, 1), (4, 2), (6, 0), (9, 9)]), none)
    == (3, 3, :guessed)
}

test "top and bottom are sorted by themselves, with top for left" {
  margins = Usual.of(roll_of([(4, 6), (7, 3)])).margins(large, none)
  expect Side.all.map(side => margins.on(side).pixels) == [4, 3, 6, 7]
}

test "only pictures of the same width and height have a say" {
  other = each(Dimensions { ..large, width: 3599 }, Dimensions { ..large, height: 2399 })
  expect across([edges_of(other, 1, 1), none], none) == (0, 0, :own)
  expect across([edges_of(other, 1, 1), none, edges_of(large, 8, 9)], none) == (8, 9, :guessed)
}

fn beside_usual(left: Int, right: Int) -> (Int, Int, Source) {
  across(roll_of([(20, 28), (left, right)]), edges_of(large, left, right))
}

test "a total that's over two cells too large gives way to the usual pair, shifted to fit" {
  expect beside_usual(40, 28) == (40, 28, :own)
  expect beside_usual(41, 28) == (20, 28, :guessed)
  expect beside_usual(48, 24) == (24, 24, :guessed)
  expect beside_usual(16, 60) == (16, 32, :guessed)
  expect beside_usual(0, 600) == (0, 48, :guessed)
  expect beside_usual(600, 0) == (48, 0, :guessed)
}
