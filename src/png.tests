import ./png_reader { Picture }

type Side = Int where 1 <= it <= 40

fn reads_back(width: Int, height: Int, orientation: Orientation) -> Bool {
  levels = List.filled_by(3 * width * height, at => u8.wrap(at * at / 7))
  file = encode(Header { width, height, orientation }, levels)
  png_reader.decode(file) == Picture { width, height, orientation, levels }
}

test "a picture reads back the same" (width: Side, height: Side, orientation: Orientation) {
  expect reads_back(width, height, orientation)
}

test "a row may be longer than a block, and a picture than a chunk" {
  expect reads_back(22_000, 5, 1)
}
