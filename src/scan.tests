import system { FakeDisk }
import ./tiff_writer { Format }

with Fs, Disk, FileInfo, FileControl = FakeDisk.new()

type Side = Int where 1 <= it <= 24

fn samples_in(file: [u8]) -> List<u16> {
  io.save("scan.tif", file)
  scan = Scan.open("scan.tif")
  var samples = List<u16>()
  scan.each_row(row => samples.extend(row.load_le16s(sample => sample)))
  samples
}

fn varied_samples(pixels: Int) -> List<u16> {
  List.filled_by(3 * pixels, i => u16.wrap(i * i * 773 / 5))
}

test "a scan reads back the same, however it's stored" (format: Format, width: Side, height: Side) {
  samples = varied_samples(width * height)
  expect samples_in(format.file(width, samples)) == samples
}

test "a strip that's larger than a band is read in pieces" {
  samples = varied_samples(250 * 200)
  format = Format { rows_per_strip: 200, packing: each(:raw, :lzw) }
  expect samples_in(format.file(250, samples)) == samples
}

test "a compressed strip that ends before its last row is damaged" {
  format = Format { packing: :lzw }
  expect samples_in(format.file(4, varied_samples(4 * 3), [(257, 4)])) fails Problem.damaged
}

test "a scan whose width has lost a bit is damaged" {
  format = Format { packing: each(:raw, :lzw) }
  expect samples_in(format.file(5, varied_samples(5 * 7), [(256, 4)])) fails Problem.damaged
}

test "a strip that starts in the wrong place is damaged" {
  expect samples_in(Format {}.file(4, varied_samples(4 * 3), [(273, 10)])) fails Problem.damaged
}

test "a flipped bit that lengthens a compressed strip is damage" {
  var file = Format { packing: :lzw }.file(4, List.filled_by(3 * 4 * 3, at => u16(513 * at + 2)))
  file[8 + 9] ^= 0x80  // The eighth byte's code now stands for two bytes.
  expect samples_in(file) fails Problem.damaged
}

fn is_refused(file: [u8]) -> Bool {
  _ = samples_in(file) catch Problem(_) { return true }
  false
}

test "a scan is read only at its own width" (
  format: Format,
  width: Side,
  stated: Side,
  height: Side,
) {
  file = format.file(width, varied_samples(width * height), [(256, stated)])
  expect is_refused(file) == (stated != width)
}

test "a scan of one strip is read only at its own height and place" (
  format: Format,
  height: Side,
  stated: Side,
  start: u8,
) {
  whole = Format { ..format, rows_per_strip: 1000 }
  samples = varied_samples(3 * height)
  expect is_refused(whole.file(3, samples, [(257, stated)])) == (stated != height)
  expect is_refused(whole.file(3, samples, [(273, start)])) == (start != 8)
}

test "a last strip may be padded to the size of the others" (format: Format, height: Side) {
  samples = varied_samples(3 * 30)
  file = Format { ..format, rows_per_strip: 15 }.file(3, samples, [(257, 16 + height % 15)])
  expect samples_in(file) == samples[..3 * 3 * (16 + height % 15)]
}
