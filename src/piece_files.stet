// Keeps each saved piece in a file of its own, in a folder for its matrix.
//
// A file begins with an entry for each column: where the column ends and its CRC-32C, as two
// little-endian u32s. The columns follow, as the worker sent them. A restarting worker usually
// needs only a few of them, and each can be read and checked by itself.
import crc
import io
import unix { FileInfo }
import ./layout { Offset, Piece }
import ./step { MatrixId }

const entry_size = 8

// A piece's contents are part of its file's name. So two uploads that race for one piece can't
// overwrite each other with different bytes.
pub data FileId { matrix_id: MatrixId, piece: Piece, fingerprint: u64 }

// The file is missing, or doesn't hold what was saved.
pub data Damaged { path: Text }

// The folder of pieces. It's held open, and never looked up by its path again, since another folder
// may have taken that name.
//
// If it's a symbolic link, it isn't followed, and README.md promises `down` for each PUT and GET.
// That's no reason to refuse to start, since nothing behind the link can be harmed, and the other
// requests need only the store. So `link` keeps the failure, for each use of a file to report.
pub type PiecesFolder = open(io.Folder) | link(io.Error)

// Opens the data folder's folder of pieces, which is made if it's missing.
pub fn open_pieces_folder(data_folder: io.Folder) -> PiecesFolder {
  {
    data_folder.make_folders("pieces")
    PiecesFolder.open(data_folder.subfolder("pieces"))
  } catch e {
    if e.reason is not :link { fail e }
    :link(e)
  }
}

fn PiecesFolder.opened(self) -> read io.Folder {
  match self {
    :open(folder) => folder
    :link(e) => fail e
  }
}

pub fn fingerprint(bytes: [u8]) -> u64 { crc.crc64(0, bytes) }

fn folder_of(matrix_id: MatrixId) -> Text { "{Int(matrix_id)}" }

fn FileId.name(self) -> Text {
  Piece { rows, columns } = @piece
  "{rows.worker}-{columns.worker}-{rows.number}-{columns.number}-{@fingerprint.hex(16)}"
}

fn FileId.path(self) -> Text { "{folder_of(@matrix_id)}/{@name()}" }

// A checksum also covers where its column belongs, so that sound bytes in the wrong place fail it.
fn FileId.seed(self) -> u32 { crc.crc32c(0, @path()) }

fn column_checksum(seed: u32, column: Offset, bytes: [u8]) -> u32 {
  crc.crc32c(seed ^ u32(column), bytes)
}

// Whether each entry says where its column ends.
spec fn has_ends(entries: [u8], column_sizes: [Size]) -> Bool {
  entries.size == column_sizes.size * entry_size and every column in 0..column_sizes.size {
    little_endian(entries[column * entry_size..column * entry_size + 4])
      == column_sizes[..column + 1].sum()
  }
}

fn entries_of(id: FileId, column_sizes: [Size], bytes: [u8]) -> List<u8> {
  claim has_ends(result, column_sizes)

  seed = id.seed()
  var entries = List<u8>(), end = 0
  for column, size in column_sizes {
    invariant end == column_sizes[..column].sum()
    invariant has_ends(entries, column_sizes[..column])

    end += size
    entries.put_le32(u32(end))
    entries.put_le32(column_checksum(seed, column, bytes[end - size..end]))
  }

  entries
}

// ## Saving

pub fn file_size(column_sizes: [Size]) -> Size {
  column_sizes.size * entry_size + column_sizes.sum()
}

// The file is durable when this returns.
pub fn save(pieces_folder: PiecesFolder, id: FileId, column_sizes: [Size], bytes: [u8]) {
  require column_sizes.sum() == bytes.size

  claim if succeeds {
    io.Folder.save_with(path: id.path(), durable: true) returned _
  }

  claim before io.Folder.save_with(_, _, _, _, _) {
    io.Folder.make_folders(path: folder_of(id.matrix_id), durable: true) returned _
  }

  entries = entries_of(id, column_sizes, bytes)
  pieces_folder.opened().make_folders(folder_of(id.matrix_id))
  pieces_folder.opened().save_with(id.path(), add => {
    add(entries)
    add(bytes)
  })
}

// ## Listing and removing

pub fn remove(pieces_folder: PiecesFolder, id: FileId) { pieces_folder.opened().remove(id.path()) }

// Returns the ids that have a folder.
pub fn list_ids(pieces_folder: PiecesFolder) -> List<MatrixId> {
  pieces_folder.opened().list_names().filter_map(name => {
    id = MatrixId(try name.parse_digits(10))
    if name == folder_of(id) { id } else { none }
  })
}

// One matrix's folder, which is open so that its files can be listed and removed.
pub type MatrixFolder { pub readonly id: MatrixId, opened: io.Folder }

pub fn open_matrix_folder(pieces_folder: PiecesFolder, id: MatrixId) -> MatrixFolder {
  claim if succeeds { result.id == id }

  MatrixFolder { id, opened: pieces_folder.opened().subfolder(folder_of(id)) }
}

// There may be millions of names, so they're read a batch at a time. The last batch is empty.
pub fn MatrixFolder.next_names(self) -> List<Text> {
  match FileInfo.read_names(@opened.handle, false) {
    :ok(entries) => entries.map(entry => entry.text())
    :failed(reason) => fail @opened.error("", reason)
  }
}

pub fn is_empty(pieces_folder: PiecesFolder, id: MatrixId) -> Bool {
  open_matrix_folder(pieces_folder, id).next_names().is_empty()
}

// Returns the size of what it removed. A power loss may undo this, or the removal of the folder,
// and the sweeper then finds it again.
pub fn MatrixFolder.remove_entry(self, name: Str) -> Size {
  size = @opened.stat(name)?.size else 0
  @opened.remove_tree(name, durable: false)
  size
}

pub fn remove_empty_folder(pieces_folder: PiecesFolder, id: MatrixId) {
  pieces_folder.opened().remove(folder_of(id), durable: false)
}

// ## Reading

pub type Reader { pub readonly id: FileId, file: io.File, seed: u32, entries: List<u8> }

// `width` is the number of columns in the piece.
pub fn open(pieces_folder: PiecesFolder, id: FileId, width: Offset) -> Reader {
  claim if succeeds { result.id == id }

  file = pieces_folder.opened().open(id.path()) catch e {
    if e.reason is not :missing { fail e }
    fail Damaged { path: e.path }
  }

  entries = file.read_exact(0, width * entry_size) else fail Damaged { path: file.name }
  Reader { id, file, seed: id.seed(), entries }
}

// Returns a column's end and its checksum.
fn Reader.entry(self, column: Offset) -> (u32, u32) {
  entry = @entries.le64(column * entry_size) else panic("the piece has no such column")
  (u32.wrap(entry), u32(entry >> 32))
}

// Fills `into`, which has to be the size of the column.
pub fn Reader.read_column(self, column: Offset, edit into: [u8]) {
  // **Nothing is handed out that fails its checksum.**
  claim if succeeds {
    any Reader.entry(_, asked) returned entry {
      asked == column and entry.1 == column_checksum(@seed, column, into)
    }
  }

  (end, checksum) = @entry(column)
  start = Int(end) - into.size
  is_sound = start >= 0
    and @file.read_at(@entries.size + start, edit into) == into.size
    and column_checksum(@seed, column, into) == checksum
  if not is_sound { fail Damaged { path: @file.name } }
}

// Returns whether a saved piece has exactly these bytes.
pub fn holds(pieces_folder: PiecesFolder, id: FileId, column_sizes: [Size], bytes: [u8]) -> Bool {
  require column_sizes.sum() == bytes.size, column_sizes.size <= layout.max_strip_size

  reader = open(pieces_folder, id, column_sizes.size)
  var end = 0
  for column, size in column_sizes {
    var saved = List.filled(size, u8(0))
    reader.read_column(column, edit saved)
    end += size
    if saved != bytes[end - size..end] { return false }
  }

  true
}

// **A column reads back as it was saved,** if its file still holds what `save` put there: the
// entries and then the bytes. Nothing calls this.
pub fn reads_back(
  pieces_folder: PiecesFolder,
  id: FileId,
  column_sizes: [Size],
  bytes: [u8],
  column: Offset,
) -> List<u8> {
  require column_sizes.sum() == bytes.size, column < column_sizes.size <= layout.max_strip_size

  claim never uses files except [files.read]
  claim every contents: List<u8> {
    header_size = column_sizes.size * entry_size
    if succeeds
        and pieces_folder is :open(folder)
        and io.holds(folder.name_of(id.path()), contents)
        and contents.size == header_size + bytes.size
        and has_ends(contents[..header_size], column_sizes)
        and contents[header_size..] == bytes {
      result == bytes[column_sizes[..column].sum()..column_sizes[..column + 1].sum()]
    }
  }

  var read = List.filled(column_sizes[column], u8(0))
  open(pieces_folder, id, column_sizes.size).read_column(column, edit read)
  read
}
