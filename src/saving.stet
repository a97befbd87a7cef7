import io

// Writes the whole file, or fails and leaves what was there. `io.save` alone may fail with the new
// file already in place, if the folder can't be synced.
pub fn save_or_leave(path: Path, contents: [u8]) {
  // A file is only ever written whole.
  claim never uses files except [files.read, io.save, io.remove]
  claim if succeeds {
    undo_save never called and any io.save(saved, data, is_durable) returned _ {
      saved == path and data == contents and is_durable
    }
  }

  before = contents_of(path)
  io.save(path, contents) catch e {
    // If the disk refuses this too, the file is still whole, and the first failure says why.
    undo_save(path, contents, before) catch _ {}
    fail e
  }
}

fn undo_save(path: Path, contents: [u8], before: [u8]?) {
  if before == contents or contents_of(path) != contents { return }
  if before is some(earlier) {
    io.save(path, earlier)
  } else if io.stat_no_follow(path)?.kind == :file {  // A link is the user's own.
    io.remove(path)
  }
}

// Anything but a plain file is left for the save to refuse. Reading a pipe could wait for ever.
fn contents_of(path: Path) -> List<u8>? {
  if io.stat(path)?.kind == :file { io.read(path) } else { none }
}
