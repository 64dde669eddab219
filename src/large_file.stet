// Saves a large file as `io.save_with` does, but keeps the disk busy while the file is being made.
// The last sync then has little left to wait for.
import file_changes
import io
import tasks

const options = file_changes.SaveOptions { mode: 0o666 }

fn sync(draft: file_changes.PendingFile, folder: io.Folder, name: Str) {
  // A sync that was abandoned might take the disk's only report of an error with it.
  match tasks.uncanceled(forever, () => Disk.sync_yielding(draft.file, whole: false)) {
    :done => {}
    :failed(reason) => fail folder.error(name, reason)
    :timed_out | :canceled | :malformed => fail folder.error(name, :other)
  }
}

// Saves the bytes that `fill` passes to the function that it's given. The file is durable when this
// returns, and keeps its old contents if this fails.
pub fn save<E: Copy>(
  folder: io.Folder,
  name: Str,
  bytes_between_syncs: Size = 4 << 20,
  fill: fn(fn([u8]) fails io.Error) fails E | io.Error,
) {
  file_changes.with_uncommitted_file_in(folder, name, options, draft => {
    has_grown = tasks.Notify.new()
    _ = tasks.all(
      () => {
        var size: Size = 0, size_at_sync = 0
        fill(bytes => {
          if Disk.write_at(draft.file, size, bytes) is :failed(reason) {
            fail folder.error(name, reason)
          }

          size += bytes.size
          if size - size_at_sync >= bytes_between_syncs {
            size_at_sync = size
            has_grown.wake_all()
          }

          _ = tasks.yield_now()
        })

        tasks.cancel_siblings()
      },
      () => {
        while has_grown.wait() is :woke { sync(draft, folder, name) }
      },
    )

    draft.commit()
  })
}

// Removes the file that `save` would replace, if there is one, and fails where that would refuse
// to. The removal is durable when this returns.
pub fn remove(folder: io.Folder, name: Str) {
  // Beginning a save refuses a link or a folder, and clears away the draft of one that was killed.
  file_changes.with_uncommitted_file_in(folder, name, options, _ => {})
  folder.remove(name)
}
