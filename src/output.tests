import file_details
import system { FakeDisk }
import ./failure { Failure }
import ./film { Film, scan_file }
import ./roll { Choices }

with Fs, Disk, FileInfo, FileControl = FakeDisk.new()

fn save_scan(path: Path, stops: F64) {
  io.make_folders("roll")
  io.save(path, scan_file(Film {}.frame(stops)))
}

fn save_into(out: Path, roll: Roll) { save(roll, "roll", OutputFolder.find(out), :plain) }

test "a scan that's replaced after it was measured isn't printed" {
  save_scan("roll/1.tif", -4.0)
  thin = Roll.read("roll")
  save_scan("roll/1.tif", 4.0)
  expect save_into("out", thin) fails io.Error { reason: :changed, .. }
  expect io.list_names("out").is_empty()
}

test "a run that read the roll before a lock was added doesn't undo a later run's work" {
  save_scan("roll/1.tif", 0.0)
  overtaken = Roll.read("roll")
  io.save("roll/locks.csv", "scan,exposure,red,green,blue\n1.tif,2,,,\n")
  save_into("out", Roll.read("roll"))
  locked = io.read("out/1.png")
  save_into("out", overtaken) catch Failure(_) {}
  expect io.read("out/1.png") == locked and io.read_text("out/sheet.html").contains("+2.00 locked")
}

test "a margin that's locked before a run gets its turn stops it" {
  save_scan("roll/1.tif", 0.0)
  waiting = Roll.read("roll")
  io.save("roll/locks.csv", "scan,exposure,red,green,blue,top\n1.tif,,,,,2\n")
  expect save_into("out", waiting) fails Failure { message: "locks.csv changed during the run" }
}

test "a scan that's removed before a run gets its turn is reported, and not the lock on it" {
  for name in ["1", "2"] { save_scan("roll/{name}.tif", 0.0) }
  io.save("roll/locks.csv", "scan,exposure,red,green,blue\n2.tif,2,,,\n")
  waiting = Roll.read("roll")
  io.remove("roll/2.tif")
  expect save_into("out", waiting) fails Failure {
    message: "a scan was added or removed during the run",
  }
}

test "misnamed locks that are saved before a run gets its turn stop it" {
  save_scan("roll/1.tif", 0.0)
  waiting = Roll.read("roll")
  io.save("roll/lock.csv", "scan,exposure,red,green,blue\n1.tif,2,,,\n")
  expect save_into("out", waiting) fails Failure { .. }
  expect io.list_names("out").is_empty()
}

test "a scan that's a link to a skipped frame's picture, or through it, is never removed" {
  is_through_link = each(false, true)
  save_scan(if is_through_link { "roll/raw" } else { "roll/2.png" }, 0.0)
  io.save("roll/2.tif", scan_file(Film {}.blank_frame()))
  folder = io.Folder.open_to_edit("roll")
  if is_through_link { file_details.make_symlink_below(folder, "2.png", "raw") }
  file_details.make_symlink_below(folder, "1.tif", "2.png")
  roll = Roll.read("roll", Choices { skips_blank: true })
  expect save_into("roll", roll) fails _
  expect io.read("roll/1.tif") == scan_file(Film {}.frame(0.0))
}

test "a scan that's a link to a file that the run would write is never replaced" {
  name = each("1.png", "2.png", "sheet.html")
  save_scan("roll/2.tif", 0.0)
  save_scan("roll/{name}", 1.0)
  file_details.make_symlink_below(io.Folder.open_to_edit("roll"), "1.tif", name)
  scanned = io.read("roll/1.tif")
  save_into("roll", Roll.read("roll")) catch _ {}
  expect io.read("roll/1.tif") == scanned
}
