import ./tiff_writer

fn decoded(packed: [u8], size: Int) -> List<u8> {
  var out = List<u8>()
  decode(packed, size, edit out)
  out
}

fn nine_bit_codes(codes: [Int]) -> List<u8> {
  var writer = bits.Writer.new()
  for code in codes { writer.put(code, 9) }
  writer.finish()
}

test "it decodes the example in the TIFF standard" {
  expect decoded(nine_bit_codes([256, 7, 258, 8, 8, 258, 6, 6, 257]), 9)
    == [7, 7, 7, 8, 8, 7, 7, 6, 6]
}

test "data that ends early or uses an undefined code is damaged" {
  expect decoded(nine_bit_codes([256, 7]), 2) fails :damaged
  expect decoded(nine_bit_codes([256, 7, 257, 7]), 2) fails :damaged
  expect decoded(nine_bit_codes([256, 258]), 2) fails :damaged
  expect decoded(nine_bit_codes([256, 7, 259]), 3) fails :damaged
}

test "codes widen, and the table is cleared when it's full" {
  bytes = List.filled_by(30_000, at => u8.wrap(at * at / 97))
  expect decoded(tiff_writer.lzw(bytes), bytes.size) == bytes
}
