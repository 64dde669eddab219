import sim
import system { FakeDisk }

with Fs, Disk, FileInfo, FileControl = FakeDisk.new()

type Interrupted {}

// Saves the pieces slowly, so that a sync starts after each.
fn save_pieces(pieces: [Text], is_interrupted: Bool = false) {
  save(io.Folder.open_to_edit("out"), "file", bytes_between_syncs: 1, write => {
    for piece in pieces {
      write(piece)
      _ = tasks.sleep(1ms)
    }

    if is_interrupted { fail Interrupted {} }
  })
}

fn start_with_old_file() {
  io.make_folders("out")
  io.save("out/file", "old")
}

test "a save that's given up leaves the old file, and nothing else" {
  start_with_old_file()
  expect save_pieces(["n", "ew"], is_interrupted: true) fails Interrupted {}
  expect io.read_text("out/file") == "old"
  expect io.list_names("out") == ["file"]
}

test "an early sync that fails stops the save, even if the later ones work" {
  start_with_old_file()
  Disk.sync_yielding.answer_next(:failed(:full))
  expect save_pieces(each(["new"], ["n", "e", "w"])) fails io.Error { reason: :full, .. }
  expect io.read_text("out/file") == "old"
}

test "a save that succeeds outlasts a power cut, and no other leaves a part" {
  start_with_old_file()
  var is_saved = false
  simulate(() => {
    save_pieces(["n", "e", "w"]) catch _ { return }
    is_saved = true
  })

  Disk.restart(Sim.below(9))
  contents = io.read_text("out/file")
  expect contents == "new" or (contents == "old" and not is_saved)
}
