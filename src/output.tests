import system { FakeDisk }
import ./film { Film, scan_file }

with Fs, Disk, FileInfo, FileControl = FakeDisk.new()

fn save_scan(path: Path, stops: F64) {
  io.make_folders("roll")
  io.save(path, scan_file(Film {}.frame(stops)))
}

test "a scan that's replaced after it was measured isn't printed" {
  save_scan("roll/1.tif", -4.0)
  thin = Roll.read("roll", none)
  save_scan("roll/1.tif", 4.0)
  expect save(thin, "roll", "out", :plain) fails io.Error { reason: :changed, .. }
  expect io.list_names("out").is_empty()
}
