import system { FakeDisk }
import ./disk
import ./layout { Strip }

with Fs, Disk, FileInfo, FileControl = FakeDisk.new()

const sizes: List<Size> = [3, 0, 2]

fn file_of(matrix_id: Int) -> FileId {
  strip = Strip { worker: 0, number: 0 }
  piece = Piece { rows: strip, columns: strip }
  FileId { matrix_id: MatrixId(matrix_id), piece, fingerprint: fingerprint("abcde") }
}

fn path_of(id: FileId) -> Path { "pieces/{folder_of(id.matrix_id)}/{id.name()}" }

fn read_columns(id: FileId) -> List<Text> {
  reader = open(disk.pieces_folder(), id, sizes.size)
  List.filled_by(sizes.size, column => {
    var bytes = List.filled(sizes[column], u8(0))
    reader.read_column(column, edit bytes)
    bytes.utf8_lossy()
  })
}

// Saves a file of 29 bytes, and returns them.
fn save_sample(id: FileId) -> List<u8> {
  save(disk.pieces_folder(), id, sizes, "abcde")
  io.read(path_of(id))
}

test "each column reads back as it was saved" {
  expect save_sample(file_of(1)).size == 29
  expect read_columns(file_of(1)) == ["abc", "", "de"]
}

test "a file holds just the bytes that were saved" {
  _ = save_sample(file_of(1))
  var other = copy "abcde".bytes
  other[each(0..5)] = 'x'
  expect holds(disk.pieces_folder(), file_of(1), sizes, "abcde")
  expect not holds(disk.pieces_folder(), file_of(1), sizes, other)
}

test "a flipped bit never changes what's read" {
  var bytes = save_sample(file_of(1))
  bytes[each(0..29)] ^= u8(1) << each(0..8)
  io.save(path_of(file_of(1)), bytes)
  columns = read_columns(file_of(1)) catch Damaged(_) { return }
  expect columns == ["abc", "", "de"]
}

test "a file that's cut short is damaged" {
  bytes = save_sample(file_of(1))
  io.save(path_of(file_of(1)), bytes[..each(0..29)])
  expect read_columns(file_of(1)) fails Damaged { .. }
}

test "a file from another matrix is damaged" {
  _ = save_sample(file_of(2))
  io.save(path_of(file_of(2)), save_sample(file_of(1)))
  expect read_columns(file_of(2)) fails Damaged { .. }
}
