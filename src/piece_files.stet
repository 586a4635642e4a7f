// Keeps each saved piece in a file of its own, in a folder for its checkpoint.
//
// A file begins with an entry for each column: where the column ends and its CRC-32C, as two
// little-endian u32s. The columns follow, as the worker sent them. A restarting worker usually
// needs only a few of them, and each can be read and checked by itself.
import crc
import io
import ./layout { Offset, Piece }
import ./step { CheckpointId }

const entry_size = 8

// A piece's contents are part of its file's name. So two uploads that race for one piece can't
// overwrite each other with different bytes.
pub data FileId { checkpoint: CheckpointId, piece: Piece, fingerprint: u64 }

// The file is missing, or doesn't hold what was saved.
pub data Damaged { path: Text }

pub fn fingerprint(bytes: [u8]) -> u64 { crc.crc64(0, bytes) }

fn folder_of(root: Path, checkpoint: CheckpointId) -> Path { "{root}/{Int(checkpoint)}" }

fn FileId.name(self) -> Text {
  Piece { rows, columns } = @piece
  "{rows.worker}-{columns.worker}-{rows.number}-{columns.number}-{@fingerprint.hex(16)}"
}

pub fn FileId.path(self, root: Path) -> Path { "{folder_of(root, @checkpoint)}/{@name()}" }

// A checksum also covers where its column belongs, so that sound bytes in the wrong place fail it.
fn FileId.seed(self) -> u32 { crc.crc32c(0, "{Int(@checkpoint)}/{@name()}") }

fn column_checksum(seed: u32, column: Offset, bytes: [u8]) -> u32 {
  crc.crc32c(seed ^ u32(column), bytes)
}

// Whether each entry says where its column ends.
spec fn has_ends(entries: [u8], column_sizes: [Size]) -> Bool {
  entries.size == column_sizes.size * entry_size and every column in 0..column_sizes.size {
    little_endian(entries[column * entry_size..column * entry_size + 4])
      == column_sizes[..column + 1].sum()
  }
}

fn entries_of(id: FileId, column_sizes: [Size], bytes: [u8]) -> List<u8> {
  claim has_ends(result, column_sizes)

  seed = id.seed()
  var entries = List<u8>(), end = 0
  for column, size in column_sizes {
    invariant end == column_sizes[..column].sum()
    invariant has_ends(entries, column_sizes[..column])

    end += size
    entries.put_le32(u32(end))
    entries.put_le32(column_checksum(seed, column, bytes[end - size..end]))
  }

  entries
}

// The file is durable when this returns.
pub fn save(root: Path, id: FileId, column_sizes: [Size], bytes: [u8]) {
  require column_sizes.sum() == bytes.size

  claim if succeeds { io.save_with(path: id.path(root), durable: true) returned _ }
  claim before io.save_with(_, _, _) {
    io.make_folders(folder_of(root, id.checkpoint), true) returned _
  }

  entries = entries_of(id, column_sizes, bytes)
  io.make_folders(folder_of(root, id.checkpoint))
  io.save_with(id.path(root), add => {
    add(entries)
    add(bytes)
  })
}

pub fn remove(root: Path, id: FileId) { io.remove(id.path(root)) }

// Returns the checkpoints that have a folder.
pub fn list_checkpoints(root: Path) -> List<CheckpointId> {
  names = io.list_names(root) catch io.Error { reason: :missing, .. } { return [] }
  names.filter_map(name => CheckpointId(try name.parse_digits(10)))
}

// A power loss may bring the folder back, and the next sweep then finds it again.
pub fn remove_checkpoint(root: Path, checkpoint: CheckpointId) {
  io.remove_tree(folder_of(root, checkpoint), durable: false)
}

pub type Reader { pub readonly id: FileId, file: io.File, seed: u32, entries: List<u8> }

// `width` is the number of columns in the piece.
pub fn open(root: Path, id: FileId, width: Offset) -> Reader {
  claim if succeeds { result.id == id }

  path = id.path(root)
  file = io.open(path) catch io.Error { reason: :missing, path: name, .. } {
    fail Damaged { path: name }
  }

  entries = file.read_exact(0, width * entry_size) else fail Damaged { path: file.name }
  Reader { id, file, seed: id.seed(), entries }
}

// Returns a column's end and its checksum.
fn Reader.entry(self, column: Offset) -> (u32, u32) {
  entry = @entries.le64(column * entry_size) else panic("the piece has no such column")
  (u32.wrap(entry), u32(entry >> 32))
}

// Fills `into`, which has to be the size of the column.
pub fn Reader.read_column(self, column: Offset, edit into: [u8]) {
  // **Nothing is handed out that fails its checksum.**
  claim if succeeds {
    any Reader.entry(_, asked) returned entry {
      asked == column and entry.1 == column_checksum(@seed, column, into)
    }
  }

  (end, checksum) = @entry(column)
  start = Int(end) - into.size
  is_sound = start >= 0
    and @file.read_at(@entries.size + start, edit into) == into.size
    and column_checksum(@seed, column, into) == checksum
  if not is_sound { fail Damaged { path: @file.name } }
}

// Returns whether a saved piece has exactly these bytes.
pub fn holds(root: Path, id: FileId, column_sizes: [Size], bytes: [u8]) -> Bool {
  require column_sizes.sum() == bytes.size, column_sizes.size <= layout.max_strip_size

  reader = open(root, id, column_sizes.size)
  var end = 0
  for column, size in column_sizes {
    var saved = List.filled(size, u8(0))
    reader.read_column(column, edit saved)
    end += size
    if saved != bytes[end - size..end] { return false }
  }

  true
}

// **A column reads back as it was saved,** if its file still holds what `save` put there: the
// entries and then the bytes. Nothing calls this.
pub fn reads_back(
  root: Path,
  id: FileId,
  column_sizes: [Size],
  bytes: [u8],
  column: Offset,
) -> List<u8> {
  require column_sizes.sum() == bytes.size, column < column_sizes.size <= layout.max_strip_size

  claim never uses files except [files.read]
  claim every contents: List<u8> {
    header_size = column_sizes.size * entry_size
    if succeeds
        and io.holds(id.path(root).display(), contents)
        and contents.size == header_size + bytes.size
        and has_ends(contents[..header_size], column_sizes)
        and contents[header_size..] == bytes {
      result == bytes[column_sizes[..column].sum()..column_sizes[..column + 1].sum()]
    }
  }

  var read = List.filled(column_sizes[column], u8(0))
  open(root, id, column_sizes.size).read_column(column, edit read)
  read
}
