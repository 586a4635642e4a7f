// Builds a restarting worker's piece out of the pieces that were saved under another layout.
import io
import ./layout { Axis, Index, Layout, Offset, Piece, Strip }
import ./matrix { Matrix }
import ./piece_files { Damaged, Reader }

// Opens the file of a saved piece.
type Opener = fn(Piece) -> Reader fails Damaged | io.Error

// A row or a column of the new piece. `offset` is its place in the saved strip that holds it, and
// `target` is what it adds to an element's position in the new piece's bytes.
data Move { offset: Offset, target: Size }

fn indexes_of(axis: Axis, strip: Strip) -> List<Index> {
  List.filled_by(axis.strip_size(strip), offset => axis.index_at(strip, offset))
}

// Groups `indexes` by the saved strip that holds them. They're `stride` bytes apart in the new
// piece.
fn moves_by_strip(saved: Axis, indexes: [Index], stride: Size) -> Map<Strip, List<Move>> {
  var moves = Map<Strip, List<Move>>()
  for position, index in indexes {
    (strip, offset) = saved.locate(index)
    moves.get_or_insert(strip, []).push(Move { offset, target: position * stride })
  }

  moves
}

// Returns the whole of a piece of `layout`, column by column.
pub fn gather(saved: Matrix, layout: Layout, piece: Piece, open: Opener) -> List<u8> {
  require layout.rows.size == saved.layout.rows.size
  require layout.columns.size == saved.layout.columns.size

  rows = indexes_of(layout.rows, piece.rows)
  columns = indexes_of(layout.columns, piece.columns)
  row_stride = saved.element_size
  column_stride = rows.size * saved.element_size
  var bytes = List.filled(columns.size * column_stride, u8(0))

  row_moves = moves_by_strip(saved.layout.rows, rows, row_stride)
  column_moves = moves_by_strip(saved.layout.columns, columns, column_stride)
  copy_stored(saved, row_moves, column_moves, edit bytes, open)

  // The other triangle was saved with its rows as columns.
  if saved.symmetry is not :general {
    mirrored_columns = moves_by_strip(saved.layout.rows, columns, column_stride)
    mirrored_rows = moves_by_strip(saved.layout.columns, rows, row_stride)
    copy_stored(saved, mirrored_columns, mirrored_rows, edit bytes, open)
  }

  bytes
}

// Copies each stored element that's in one of these saved rows and one of these saved columns.
fn copy_stored(
  saved: Matrix,
  rows: Map<Strip, List<Move>>,
  columns: Map<Strip, List<Move>>,
  edit bytes: [u8],
  open: Opener,
) {
  size = saved.element_size
  var buffer = List.filled(layout.max_strip_size * size, u8(0))
  for column_strip, column_moves in columns {
    for row_strip, row_moves in rows {
      piece = Piece { rows: row_strip, columns: column_strip }
      if saved.skips(piece) { continue }

      reader = open(piece)
      for column in column_moves {
        stored = saved.stored_rows(piece, column.offset)
        first = row_moves.partition_point(row => row.offset < stored.start)
        end = row_moves.partition_point(row => row.offset < stored.end)
        if first == end { continue }

        reader.read_column(column.offset, edit buffer[..stored.size() * size])
        for row in row_moves[first..end] {
          from = (row.offset - stored.start) * size
          to = column.target + row.target
          bytes[to..to + size].copy_from(buffer[from..from + size])
        }
      }
    }
  }
}
