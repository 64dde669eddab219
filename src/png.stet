// Writes an 8-bit sRGB PNG a row at a time. The rows are stored as they are, since film grain
// compresses poorly and compressing would take longer than all the rest of the work.
import crc
import ./adler
import ./tiff { Extent, Orientation }

const signature: [u8; 8] = [0x89, 'P', 'N', 'G', '\r', '\n', 0x1a, '\n']
const max_block_bytes = 65_535
const chunk_bytes = 1 << 18

pub data Header { width: Extent, height: Extent, orientation: Orientation = 1 }

fn write_chunk<E>(kind: Str, body: [u8], write: fn([u8]) fails E) {
  write(concat([u32(body.size).be_bytes(), kind]))
  write(body)
  write(crc.crc32(crc.crc32(0, kind), body).be_bytes())
}

// Exif data, which is a small TIFF file, with just the tag that tells a viewer which way is up.
fn exif(orientation: Orientation) -> List<u8> {
  start: [u8; 10] = ['M', 'M', 0, 42, 0, 0, 0, 8, 0, 1]
  entry: [u8; 12] = [0x01, 0x12, 0, 3, 0, 0, 0, 1, 0, u8(orientation), 0, 0]
  concat([start, entry, [u8(0); 4]])
}

fn Header.write<E>(self, write: fn([u8]) fails E) {
  eight_bit_rgb: [u8; 5] = [8, 2, 0, 0, 0]
  write(signature)
  write_chunk(
    "IHDR",
    concat([u32(@width).be_bytes(), u32(@height).be_bytes(), eight_bit_rgb]),
    write,
  )
  write_chunk("sRGB", [0], write)
  if @orientation != 1 { write_chunk("eXIf", exif(@orientation), write) }
}

// A zlib stream of stored blocks. `unwritten` starts as the stream's header.
type Stream { unwritten: List<u8> = [0x78, 0x01], checksum: u32 = adler.of_nothing }

fn Stream.add_block(edit self, bytes: [u8], is_last: Bool) {
  @unwritten.push(if is_last { 1 } else { 0 })
  @unwritten.put_le16(u16(bytes.size))
  @unwritten.put_le16(~u16(bytes.size))
  @unwritten.extend(bytes)
  @checksum = adler.update(@checksum, bytes)
}

fn Stream.add_row(edit self, levels: [u8]) {
  @add_block([0], is_last: false)  // This says that the row isn't filtered.
  for part in levels.chunks(max_block_bytes) { @add_block(part, is_last: false) }
}

fn Stream.finish(edit self) {
  @add_block([], is_last: true)
  @unwritten.put_be32(@checksum)
}

// Passes a whole file to `write`, in pieces. `rows` has to pass each row of RGB levels, from the
// top, to the function that it's given.
pub fn encode<E>(header: Header, write: fn([u8]) fails E, rows: fn(fn([u8]) fails E) fails E) {
  header.write(write)
  var stream = Stream {}
  rows(levels => {
    stream.add_row(levels)
    if stream.unwritten.size >= chunk_bytes {
      write_chunk("IDAT", stream.unwritten, write)
      stream.unwritten.clear()
    }
  })

  stream.finish()
  write_chunk("IDAT", stream.unwritten, write)
  write_chunk("IEND", [], write)
}
