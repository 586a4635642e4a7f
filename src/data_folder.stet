// Opens the data folder as the server starts, and checks that its store and pieces belong together.
import io
import server/config
import server/saved_state
import ./piece_files { PiecesFolder }
import ./reserve
import ./state { database, State }
import ./step { MatrixId }
import ./store_files

// The data folder, and the two things in it.
pub data Opened {
  data_folder: io.Folder,
  store: saved_state.OpenStore<State>,
  pieces_folder: PiecesFolder,
}

pub fn open(path: Path) -> Opened {
  // Opening the store may take seconds, so the folder is held first, to notice a move meanwhile.
  existing = open_if_there(path)
  if existing is some(held) {
    // Opening the store would make a new one beside any pieces, and may need the reserve's space.
    refuse_pieces_without_store(held)
    reserve.release(held) catch e { Log.line("can't give the store its reserve: {e}") }
  }

  var store = database.open_in(path)  // This makes the folder if it's missing.
  data_folder = existing else io.Folder.open_to_edit(path)
  refuse_if_moved(data_folder, path)

  pieces_folder = piece_files.open_pieces_folder(data_folder)
  with saved_state.Store = edit store { refuse_lost_records(pieces_folder, database.state()) }
  Opened { data_folder, store, pieces_folder }
}

fn open_if_there(path: Path) -> io.Folder? {
  io.Folder.open_to_edit(path) catch io.Error { reason: :missing, .. } { none }
}

fn refuse_if_moved(data_folder: io.Folder, path: Path) {
  is_same =
    io.stat(path) is some(now) and data_folder.stat() is some(held) and now.is_same_file(held)
  if not is_same {
    fail config.exit_error(1, "the data folder was moved as the server started")
  }
}

fn refuse_pieces_without_store(data_folder: io.Folder) {
  if not data_folder.exists("pieces") or store_files.exist_in(data_folder) { return }
  refuse_strays(piece_files.open_pieces_folder(data_folder), "there's no store", _ => false)
}

fn refuse_lost_records(pieces_folder: PiecesFolder, state: State) {
  refuse_strays(pieces_folder, "the store has lost records", id => state.has_given_out(id))
}

// An id is on disk in the store before any piece is saved under it, so no crash leaves a stray. A
// new matrix would be given a stray's id, and its pieces would be swept along with that one's.
fn refuse_strays(pieces_folder: PiecesFolder, cause: LogLine, is_known: fn(MatrixId) -> Bool) {
  if pieces_folder is :link(_) { return }  // Nothing behind it can be touched.
  strays = piece_files.list_ids(pieces_folder)
    .filter(id => not is_known(id) and not piece_files.is_empty(pieces_folder, id))
    .map(id => Int(id))
  if strays.is_empty() { return }
  Log.line("{cause}, so nothing is known of the pieces in the folders {strays.sorted()}")
  fail config.exit_error(4, "put the right store back, or move those folders out of pieces")
}
