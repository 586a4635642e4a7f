// Helpers for the tests that have a fake disk.
import io
import ./piece_files { PiecesFolder }

// Opens the folder "pieces".
pub fn pieces_folder() -> PiecesFolder {
  piece_files.open_pieces_folder(io.Folder.open_to_edit("."))
}
