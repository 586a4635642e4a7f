// Opens the data folder as the server starts, and checks that its store and pieces belong together.
import io
import server/config
import ./piece_files { PiecesFolder }
import ./reserve
import ./state { State }
import ./step { MatrixId }
import ./store_files

// Returns none if there's no folder yet. Call this before opening the store, which may take
// seconds, and which would make a new store beside any pieces.
pub fn prepare(path: Path) -> io.Folder? {
  data_folder = io.Folder.open_to_edit(path) catch io.Error { reason: :missing, .. } { return none }
  if data_folder.exists("pieces") and not store_files.exist_in(data_folder) {
    refuse_strays(piece_files.open_pieces_folder(data_folder), "there's no store", _ => false)
  }

  reserve.release(data_folder) catch e { Log.line("can't give the store its reserve: {e}") }
  data_folder
}

// Returns the folder in which the store has just been opened. `found` is what was there before.
pub fn open_beside_store(path: Path, take found: io.Folder?) -> io.Folder {
  data_folder = found else io.Folder.open_to_edit(path)
  is_same =
    io.stat(path) is some(now) and data_folder.stat() is some(held) and now.is_same_file(held)
  if not is_same {
    fail config.exit_error(1, "the data folder was moved as the server started")
  }

  data_folder
}

pub fn open_pieces(data_folder: io.Folder, state: State) -> PiecesFolder {
  pieces_folder = piece_files.open_pieces_folder(data_folder)
  refuse_strays(pieces_folder, "the store has lost records", id => state.has_given_out(id))
  pieces_folder
}

// An id is on disk in the store before any piece is saved under it, so no crash leaves a stray. A
// new matrix would be given a stray's id, and its pieces would be swept along with that one's.
fn refuse_strays(pieces_folder: PiecesFolder, cause: LogLine, is_known: fn(MatrixId) -> Bool) {
  if pieces_folder is :link(_) { return }  // Nothing behind it can be touched.
  strays = piece_files.list_ids(pieces_folder)
    .filter(id => not is_known(id) and not piece_files.is_empty(pieces_folder, id))
    .map(id => Int(id))
  if strays.is_empty() { return }
  Log.line("{cause}, so nothing is known of the pieces in the folders {strays.sorted()}")
  fail config.exit_error(4, "put the right store back, or move those folders out of pieces")
}
