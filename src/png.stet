// Writes an 8-bit sRGB PNG a row at a time. The rows are stored as they are, since film grain
// compresses poorly and compressing would take longer than all the rest of the work.
import crc
import ./adler
import ./tiff { Extent, Orientation }

const signature: [u8; 8] = [0x89, 'P', 'N', 'G', '\r', '\n', 0x1a, '\n']
const max_block_bytes = 65_535  // This is a whole number of pixels.
const chunk_bytes = 1 << 18

pub data Header { width: Extent, height: Extent, orientation: Orientation = 1 }

fn write_chunk<E>(kind: Str, body: [u8], write: fn([u8]) fails E) {
  write(concat([u32(body.size).be_bytes(), kind]))
  write(body)
  write(crc.crc32(crc.crc32(0, kind), body).be_bytes())
}

// Exif data, which is a small TIFF file, with just the tag that tells a viewer which way is up.
fn exif(orientation: Orientation) -> List<u8> {
  start: [u8; 10] = ['M', 'M', 0, 42, 0, 0, 0, 8, 0, 1]
  entry: [u8; 12] = [0x01, 0x12, 0, 3, 0, 0, 0, 1, 0, u8(orientation), 0, 0]
  concat([start, entry, [u8(0); 4]])
}

fn Header.write<E>(self, write: fn([u8]) fails E) {
  eight_bit_rgb: [u8; 5] = [8, 2, 0, 0, 0]
  write(signature)
  write_chunk(
    "IHDR",
    concat([u32(@width).be_bytes(), u32(@height).be_bytes(), eight_bit_rgb]),
    write,
  )
  write_chunk("sRGB", [0], write)
  if @orientation != 1 { write_chunk("eXIf", exif(@orientation), write) }
}

// Gathers a chunk of pixel data, which is part of a zlib stream of stored blocks. The chunk is the
// first `size` bytes of `buffer`, whose length only grows, so that it's never cleared again.
pub type Encoder { pub readonly row_bytes: Size, buffer: List<u8>, size: Size, checksum: u32 }

// A chunk starts with its size and its kind.
const chunk_head_bytes = 8

// Passes the start of the file to `write`.
pub fn Encoder.start<E>(header: Header, write: fn([u8]) fails E) -> Encoder {
  header.write(write)
  zlib_header: [u8; 2] = [0x78, 0x01]
  buffer = concat([[u8(0); 4], "IDAT", zlib_header])
  Encoder { row_bytes: 3 * header.width, size: buffer.size, buffer, checksum: adler.of_nothing }
}

// Makes the chunk longer, and returns where the new bytes start.
fn Encoder.lengthen(edit self, count: Size) -> Size {
  start = @size
  @size += count
  @buffer.grow_to(@size, 0)
  start
}

fn Encoder.put_be32(edit self, number: u32) {
  at = @lengthen(4)
  @buffer.store_be32(at, number)
}

fn Encoder.add_block(edit self, size: u16, is_last: Bool, fill: fn(edit [u8])) {
  at = @lengthen(5 + Int(size))
  @buffer[at] = u8(is_last)
  @buffer.store_le16(at + 1, size)
  @buffer.store_le16(at + 3, ~size)
  fill(edit @buffer[at + 5..@size])
  @checksum = adler.update(@checksum, @buffer[at + 5..@size])
}

fn Encoder.flush<E>(edit self, write: fn([u8]) fails E) {
  @buffer.store_be32(0, u32(@size - chunk_head_bytes))
  @put_be32(crc.crc32(0, @buffer[4..@size]))
  write(@buffer[..@size])
  @size = chunk_head_bytes
}

// Adds the next row from the top. `print(start, edit levels)` has to set all of `levels`, which are
// whole pixels of the row, from its level number `start` on.
pub fn Encoder.add_row<E>(edit self, write: fn([u8]) fails E, print: fn(Int, edit [u8])) {
  @add_block(1, is_last: false, (edit filter) => filter.fill(0))  // The row isn't filtered.
  for start in 0..@row_bytes by max_block_bytes {
    size = u16(min(@row_bytes - start, max_block_bytes))
    @add_block(size, is_last: false, (edit levels) => print(start, edit levels))
  }

  if @size - chunk_head_bytes >= chunk_bytes { @flush(write) }
}

pub fn Encoder.finish<E>(edit self, write: fn([u8]) fails E) {
  @add_block(0, is_last: true, (edit _) => {})
  @put_be32(@checksum)
  @flush(write)
  write_chunk("IEND", [], write)
}

// Returns a whole file of these RGB levels.
pub fn encode(header: Header, levels: [u8]) -> List<u8> {
  require levels.size == 3 * header.width * header.height

  var file = List<u8>()
  var encoder = Encoder.start(header, bytes => file.extend(bytes))
  for row in levels.chunks(3 * header.width) {
    encoder.add_row(
      bytes => file.extend(bytes),
      (start, edit part) => part.copy_from(row[start..start + part.size]),
    )
  }

  encoder.finish(bytes => file.extend(bytes))
  file
}
