// Saves a file whole, by the steps of `io.save_with`. That can't look at the old file after its
// slow sync, or keep other runs out meanwhile, and `io.update` would hold both lists in memory.

import file_changes
import file_details
import io
import system

data Abandoned {}

// Fails as a save would at its start, and leaves the file as it is.
pub fn check_can_save(path: Path) {
  claim io.save_with never returned _
  claim never uses files except [io.save_with]

  io.save_with(path, _ => fail Abandoned {}) catch Abandoned(_) {}
}

// A file's next contents, which are on the disk but haven't taken its place. If it's dropped
// without being published, it's removed.
pub unique type Draft {
  target: Path,
  file: io.File,
  id: system.FileId,        // of `file`, since a cleanup can't use the file itself
  folder: system.OpenFile,  // It has to stay open for as long as the draft is.
} cleanup Disk.unlink(id)

// Writes and syncs what `fill` adds. Returns none for /dev/null, which has nothing to replace.
// A draft that `takes_turn` keeps out all others of that file, even if it doesn't exist yet.
// Whichever comes second fails with `busy`.
pub fn write(
  path: Path,
  takes_turn: Bool,
  fill: fn(fn([u8]) fails io.Error) fails io.Error,
) -> Draft? {
  if io.stat(path) is some(stat) and stat.kind != :file {
    check_can_save(path)  // Only /dev/null passes.
    return none
  }

  target = file_details.resolve_link(path)
  folder = match Disk.open_to_change(:path(target)) {
    :ok(opened) => opened
    :failed(reason) => fail io.error(path, reason)
  }

  handle = begin(folder, last_name(target), takes_turn) catch reason { fail io.error(path, reason) }
  draft = Draft { target, folder, id: handle.id(), file: io.File.of(handle, path.display()) }
  file_changes.write_from(draft.file, 0, writer => fill(bytes => writer.add(bytes)))
  draft.file.sync()
  draft
}

// Puts what `write` returned in the file's place.
pub fn publish(take written: Draft?) {
  draft = take written else return
  match Disk.publish(draft.file.handle, even_if_canceled: false, stays_open: false) {
    :done => {}
    :failed(reason) => fail draft.file.error(reason)
    :timed_out | :canceled | :malformed => fail draft.file.error(:other)
  }

  target = draft.target
  draft.cancel_cleanup()
  io.sync_parent(target)
}

fn last_name(path: Path) -> List<u8> {
  (first, last) = path.display().cut_last('/')
  system.raw_name_bytes(last else first)
}

// The mode is only for a new file, and the umask is taken off it.
fn begin(folder: system.OpenFile, name: [u8], takes_turn: Bool) -> system.OpenFile {
  if takes_turn {
    match Disk.draft_in_turn(folder, name, :writable, 0o666) {
      :ok(draft) => draft
      :failed(reason) => fail reason
    }
  } else {
    match Disk.draft(folder, name, :writable, 0o666) {
      :ok(draft) => draft
      :failed(reason) => fail reason
    }
  }
}
