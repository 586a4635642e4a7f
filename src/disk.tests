// Helpers for the tests that have a fake disk.
import io
import ./piece_files { Root }

// Opens the folder "pieces".
pub fn root() -> Root { piece_files.open_root(io.Folder.open_to_edit(".")) }
