import system { FakeDisk }
import ./tiff_writer { Format }

with Fs, Disk, FileInfo, FileControl = FakeDisk.new()

type Side = Int where 1 <= it <= 24

fn samples_in(file: [u8]) -> List<u16> {
  io.save("scan.tif", file)
  scan = Scan.open("scan.tif")
  var samples = List<u16>()
  scan.each_row(row => samples.extend(row.load_le16s(sample => sample)))
  samples
}

fn varied_samples(pixels: Int) -> List<u16> {
  List.filled_by(3 * pixels, i => u16.wrap(i * i * 773 / 5))
}

test "a scan reads back the same, however it's stored" (format: Format, width: Side, height: Side) {
  samples = varied_samples(width * height)
  expect samples_in(format.file(width, samples)) == samples
}

test "a strip that's larger than a band is read in pieces" {
  samples = varied_samples(250 * 200)
  format = Format { rows_per_strip: 200, packing: each(:raw, :lzw) }
  expect samples_in(format.file(250, samples)) == samples
}

test "a compressed strip that ends before its last row is damaged" {
  format = Format { packing: :lzw }
  expect samples_in(format.file(4, varied_samples(4 * 3), [(257, 4)])) fails Problem.damaged
}
