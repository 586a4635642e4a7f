// Opens the data folder as the server starts, so that the store and the pieces are in the same one.
import io
import server/config

// Call this before the store is opened, which may take seconds. It makes the folder if it has to.
pub fn open_if_there(path: Path) -> io.Folder? {
  io.Folder.open_to_edit(path) catch io.Error { reason: :missing, .. } { none }
}

// Returns the folder in which the store has just been opened. `found` is what was there before.
pub fn open_beside_store(path: Path, take found: io.Folder?) -> io.Folder {
  folder = found else io.Folder.open_to_edit(path)
  is_same = io.stat(path) is some(now) and folder.stat() is some(held) and now.is_same_file(held)
  if not is_same {
    fail config.exit_error(1, "the data folder was moved as the server started")
  }

  folder
}
