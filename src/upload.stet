// The steps of saving one piece. `Session.put` takes them in order, and has the claims about that.
import server/rules
import ./pace
import ./piece_files { FileId, PiecesFolder }
import ./rejection { Rejection }
import ./reserve { Reserve }
import ./state { database, SeriesKey, State }

// A repeat is of a piece that has been recorded already.
pub data Upload { file: FileId, column_sizes: List<Size>, is_repeat: Bool }

// Returns false if the file is damaged, and fails if it's sound but has other bytes.
pub fn Upload.is_on_disk(self, pieces_folder: PiecesFolder, bytes: [u8]) -> Bool {
  is_same = piece_files.holds(
    pieces_folder, @file, @column_sizes, bytes,
  ) catch piece_files.Damaged(damaged) {
    Log.line("a piece that was sent again is to be mended: {damaged}")
    return false
  }

  if not is_same { fail Rejection.conflict }
  true
}

// Writes the piece's file, once the sweeper and the reserve leave room for it.
pub fn Upload.write(self, pieces_folder: PiecesFolder, bytes: [u8]) {
  pace.wait_for_space(@file.matrix_id, piece_files.file_size(@column_sizes))
  {
    _permit = Reserve.begin_save()
    piece_files.save(pieces_folder, @file, @column_sizes, bytes)
  } catch e {
    database.state().check_not_retired(@file.matrix_id)
    fail e
  }
}

// Records the file that has been written, or removes it if other bytes have been recorded first.
pub fn Upload.record(self, pieces_folder: PiecesFolder, key: SeriesKey) {
  database.change(rules.no_caller(), (state, _) => {
    claim if succeeds { state.file_of(@file.matrix_id, @file.piece) == @file }

    state.add_piece(key, @file)
  }) catch e {
    discard_if_beaten(pieces_folder, database.state(), @file)
    fail e
  }
}

// Removes a file if its piece has been recorded with other bytes, which is final. Until then,
// another upload of the same bytes may be about to record it.
fn discard_if_beaten(pieces_folder: PiecesFolder, state: State, file: FileId) {
  // **A recorded file is never removed.**
  claim before piece_files.remove(_, removed) {
    state.file_of(removed.matrix_id, removed.piece) is some(recorded) and recorded != removed
  }

  recorded = state.file_of(file.matrix_id, file.piece) else return
  if recorded == file { return }
  piece_files.remove(pieces_folder, file) catch e { Log.line("can't remove a refused piece: {e}") }
}
