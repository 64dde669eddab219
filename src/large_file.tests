import file_details
import sim
import system { FakeDisk }

with Fs, Disk, FileInfo, FileControl = FakeDisk.new()

type Interrupted {}

// Saves the pieces slowly, so that a sync starts after each.
fn save_pieces(pieces: [Text], is_interrupted: Bool = false) {
  save(io.Folder.open_to_edit("out"), "file", bytes_between_syncs: 1, write => {
    for piece in pieces {
      write(piece)
      _ = tasks.sleep(1ms)
    }

    if is_interrupted { fail Interrupted {} }
  })
}

fn start_with_old_file() {
  io.make_folders("out")
  io.save("out/file", "old")
}

test "a save that's given up leaves the old file, and nothing else" {
  start_with_old_file()
  expect save_pieces(["n", "ew"], is_interrupted: true) fails Interrupted {}
  expect io.read_text("out/file") == "old"
  expect io.list_names("out") == ["file"]
}

test "an early sync that fails stops the save, even if the later ones work" {
  start_with_old_file()
  Disk.sync_yielding.answer_next(:failed(:full))
  expect save_pieces(each(["new"], ["n", "e", "w"])) fails io.Error { reason: :full, .. }
  expect io.read_text("out/file") == "old"
}

test "a save that succeeds outlasts a power cut, and no other leaves a part" {
  start_with_old_file()
  var is_saved = false
  simulate(() => {
    save_pieces(["n", "e", "w"]) catch _ { return }
    is_saved = true
  })

  Disk.restart(Sim.below(9))
  contents = io.read_text("out/file")
  expect contents == "new" or (contents == "old" and not is_saved)
}

fn remove_file() { remove(io.Folder.open_to_edit("out"), "file") }

test "a removal takes just its own file, which needn't be there" {
  start_with_old_file()
  io.save("out/other", "other")
  for _ in 0..2 {
    remove_file()
    expect io.list_names("out") == ["other"]
  }
}

test "a removal leaves a link or a folder, as a save does" {
  io.make_folders("out")
  io.save("out/other", "other")
  if each(true, false) {
    file_details.make_symlink_below(io.Folder.open_to_edit("out"), "file", "other")
  } else {
    io.make_folders("out/file")
  }

  expect save_pieces(["new"]) fails io.Error { .. }
  expect remove_file() fails io.Error { .. }
  expect io.list_names("out") == ["file", "other"]
}

test "a removal that succeeds outlasts a power cut" {
  start_with_old_file()
  var is_removed = false
  simulate(() => {
    remove_file() catch _ { return }
    is_removed = true
  })

  Disk.restart(Sim.below(9))
  if io.exists("out/file") { expect io.read_text("out/file") == "old" and not is_removed }
}

test "a removal leaves a write-protected file, as a save does" {
  start_with_old_file()
  file_details.chmod("out/file", 0o444)
  expect save_pieces(["new"]) fails io.Error { reason: :denied, .. }
  expect remove_file() fails io.Error { reason: :denied, .. }
  expect io.read_text("out/file") == "old"
}
