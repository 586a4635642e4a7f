// Opens the data folder as the server starts, and checks that its store and pieces belong together.
import io
import server/config
import ./piece_files { Root }
import ./reserve { journals }
import ./state { State }
import ./step { CheckpointId }

// Returns none if there's no folder yet. Call this before opening the store, which may take
// seconds, and which would make a new store beside any pieces.
pub fn prepare(path: Path) -> io.Folder? {
  folder = io.Folder.open_to_edit(path) catch io.Error { reason: :missing, .. } { return none }
  if folder.exists("pieces") and not folder.list_names().any(name => journals.has(name)) {
    refuse_strays(piece_files.open_root(folder), "there's no store", _ => false)
  }

  reserve.release(folder) catch e { Log.line("can't give the store its reserve: {e}") }
  folder
}

// Returns the folder in which the store has just been opened. `found` is what was there before.
pub fn open_beside_store(path: Path, take found: io.Folder?) -> io.Folder {
  folder = found else io.Folder.open_to_edit(path)
  is_same = io.stat(path) is some(now) and folder.stat() is some(held) and now.is_same_file(held)
  if not is_same {
    fail config.exit_error(1, "the data folder was moved as the server started")
  }

  folder
}

pub fn open_pieces(folder: io.Folder, state: State) -> Root {
  root = piece_files.open_root(folder)
  refuse_strays(root, "the store has lost records", id => state.has_given_out(id))
  root
}

// An id is on disk in the store before any piece is saved under it, so no crash leaves a stray. A
// new checkpoint would be given a stray's id, and its pieces would be swept along with that one's.
fn refuse_strays(root: Root, cause: LogLine, is_known: fn(CheckpointId) -> Bool) {
  if root is :link(_) { return }  // Nothing behind it can be touched.
  strays = piece_files.list_checkpoints(root)
    .filter(id => not is_known(id) and not piece_files.is_empty(root, id))
    .map(id => Int(id))
  if strays.is_empty() { return }
  Log.line("{cause}, so nothing is known of the pieces in the folders {strays.sorted()}")
  fail config.exit_error(4, "put the right store back, or move those folders out of pieces")
}
