// Reads back the PNG files that this program writes, and checks their checksums.
import crc
import ./adler

pub data Picture { width: Int, height: Int, orientation: Int, levels: List<u8> }

pub fn Picture.pixel(self, x: Int, y: Int) -> [Int; 3] {
  at = 3 * (y * @width + x)
  [@levels[at], @levels[at + 1], @levels[at + 2]]
}

// Returns the joined bodies of each kind of chunk.
fn chunks_of(file: [u8]) -> Map<Text, List<u8>> {
  var chunks = Map<Text, List<u8>>(), at = 8
  while at < file.size {
    end = at + 8 + file.load_be32(at)
    if crc.crc32(0, file[at + 4..end]) != file.load_be32(end) { panic("a chunk's CRC is wrong") }
    chunks.get_or_insert(file[at + 4..at + 8].utf8_lossy(), []).extend(file[at + 8..end])
    at = end + 4
  }

  if not chunks.has("IEND") { panic("the file has no end") }
  chunks
}

fn stored_bytes(stream: [u8]) -> List<u8> {
  var bytes = List<u8>(), at = 2, is_last = false
  while not is_last {
    is_last = stream[at] == 1
    size = stream.load_le16(at + 1)
    if stream.load_le16(at + 3) != ~size { panic("a block's size is wrong") }
    bytes.extend(stream[at + 5..at + 5 + size])
    at += 5 + Int(size)
  }

  if stream[at..] != adler.update(1, bytes).be_bytes() { panic("the checksum is wrong") }
  bytes
}

pub fn decode(file: [u8]) -> Picture {
  chunks = chunks_of(file)
  header = chunks.get("IHDR") else panic("the file has no header")
  rows = stored_bytes(chunks.get("IDAT") else panic("the file has no pixels"))
  width = Int(header.load_be32(0))
  Picture {
    width,
    height: header.load_be32(4),
    orientation: if chunks.get("eXIf") is some(exif) { exif.load_be16(18) } else { 1 },
    levels: rows.chunks(1 + 3 * width).map(row => copy row[1..]).flatten(),
  }
}
