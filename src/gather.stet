// Builds a restarting worker's piece out of the pieces that were saved under another layout.
// `stet doc src/gather.stet --code` shows it without its proof, which proofs/gather.stet explains.
part proofs/gather

import ./elements { Elements }
import ./layout { Axis, Index, Layout, Offset, Piece, Strip }
import ./matrix { ElementSize, Matrix }
import ./piece_files { FileId, PiecesFolder, Reader }
import ./step { StepMatrix }

// A row or a column of the new piece. `offset` is its place in the saved strip that holds it, and
// `target` is what it adds to an element's position in the new piece's bytes. For the proof, it
// also has its `index` in the matrix and its `position` in the new piece.
data Move { offset: Offset, target: Size, index: ProofOnly<Index>, position: ProofOnly<Size> }

type Moves = Map<Strip, List<Move>>

// Whether each column that has been read so far held what was sent.
pub spec fn reads_were_of(saved: Matrix, sent: Elements) -> Bool {
  every Reader.read_column(reader, column, bytes) returned _ {
    sent.is_sent_column(saved, reader.id.piece, column, bytes)
  }
}

spec fn is_whole_column(saved: Matrix, piece: Piece, column: Offset, size: Int) -> Bool {
  saved.layout.has(piece)
    and column < saved.layout.columns.strip_size(piece.columns)
    and size == saved.stored_rows(piece, column).size() * saved.element_size
}

fn indexes_of(axis: Axis, strip: Strip) -> List<Index> {
  require axis.has(strip)

  claim result.size == axis.strip_size(strip)
  claim every offset, index in result {
    index == axis.index_of(strip, offset) and index < axis.size
  }

  claim is_rising(result)

  List.filled_by(axis.strip_size(strip), offset => axis.index_at(strip, offset))
}

// Groups `indexes` by the saved strip that holds them. They're `stride` bytes apart in the new
// piece.
fn moves_by_strip(saved: Axis, indexes: [Index], stride: Size) -> Moves {
  proved require is_rising(indexes)

  claim are_located(result, saved)
  claim come_from(result, indexes, stride)
  claim every position in 0..indexes.size { has_position(result, position) }

  var moves = Moves()
  for position, index in indexes {
    invariant are_located(moves, saved)
    invariant come_from(moves, indexes[..position], stride)
    invariant every earlier in 0..position { has_position(moves, earlier) }

    (strip, offset) = saved.locate(index)
    proof keeps_order(saved, strip)
    moves.get_or_insert(strip, []).push(Move {
      offset,
      target: position * stride,
      index: proof_only(index),
      position: proof_only(position),
    })
  }

  moves
}

// Returns the whole of a piece of `layout`, column by column. `sent` is only for the claims. They
// hold whatever it is, so callers leave it out.
pub fn gather(
  pieces_folder: PiecesFolder,
  step_matrix: StepMatrix,
  layout: Layout,
  piece: Piece,
  fingerprint_of: fn(Piece) -> u64,
  sent: ProofOnly<Elements> = elements.any_elements(),
) -> List<u8> {
  require layout.rows.size == step_matrix.matrix.layout.rows.size
  require layout.columns.size == step_matrix.matrix.layout.columns.size
  require layout.has(piece)

  spec height = layout.rows.strip_size(piece.rows)
  spec width = layout.columns.strip_size(piece.columns)
  spec size = step_matrix.matrix.element_size
  claim if succeeds { result.size == width * height * size }

  // **Every element of the reply has the bits that were sent for it, or for its mirror.**
  claim if succeeds and reads_were_of(step_matrix.matrix, sent) {
    every column in 0..width {
      every row in 0..height {
        source = elements.source_of(
          step_matrix.matrix,
          layout.rows.index_of(piece.rows, row),
          layout.columns.index_of(piece.columns, column),
        )
        sent.is_at(source.0, source.1, result, (column * height + row) * size, size)
      }
    }
  }

  // It opens only this matrix's files, and only for pieces that workers have to send.
  claim before piece_files.open(opened_in, file, columns) {
    identical(opened_in, pieces_folder)
      and file.matrix_id == step_matrix.id
      and step_matrix.matrix.layout.has(file.piece)
      and not step_matrix.matrix.skips(file.piece)
      and columns == step_matrix.matrix.layout.columns.strip_size(file.piece.columns)
  }

  // Each read is of a whole column. Any other would make `reads_were_of` false, and the claim that
  // depends on it would then say nothing.
  claim before Reader.read_column(reader, column, into) {
    is_whole_column(step_matrix.matrix, reader.id.piece, column, into.size)
  }

  saved = step_matrix.matrix
  rows = indexes_of(layout.rows, piece.rows)
  columns = indexes_of(layout.columns, piece.columns)
  row_stride = saved.element_size
  column_stride = rows.size * saved.element_size
  var bytes = List.filled(columns.size * column_stride, u8(0))
  goal: ProofOnly<Goal> = proof_only(Goal { sent, bytes: sent.block(saved, rows, columns) })

  row_moves = moves_by_strip(saved.layout.rows, rows, row_stride)
  column_moves = moves_by_strip(saved.layout.columns, columns, column_stride)
  proof stored_half_leads_to_block(saved, goal, rows, columns, row_moves, column_moves)
  copy_stored(pieces_folder, step_matrix, row_moves, column_moves, edit bytes, fingerprint_of, goal)
  proof fills_each_position(
    saved, goal, rows, row_stride, columns, column_stride, row_moves, column_moves, bytes,
  )

  // The other triangle was saved with its rows as columns.
  if saved.symmetry is not :general {
    mirrored_columns = moves_by_strip(saved.layout.rows, columns, column_stride)
    mirrored_rows = moves_by_strip(saved.layout.columns, rows, row_stride)
    proof mirrored_half_leads_to_block(saved, goal, rows, columns, mirrored_rows, mirrored_columns)
    copy_stored(
      pieces_folder,
      step_matrix,
      mirrored_columns,
      mirrored_rows,
      edit bytes,
      fingerprint_of,
      goal,
    )
    proof fills_each_position(
      saved, goal, columns, column_stride, rows, row_stride, mirrored_columns, mirrored_rows, bytes,
    )
  }

  prove if reads_were_of(saved, sent) {
    every column in 0..columns.size {
      every row in 0..rows.size {
        goal.is_met(bytes, column * column_stride + row * row_stride, size)
      }
    }
  }

  proof block_has_each_element(saved, sent, rows, columns)
  bytes
}

// Copies each stored element that's in one of these saved rows and one of these saved columns.
fn copy_stored(
  pieces_folder: PiecesFolder,
  step_matrix: StepMatrix,
  rows: Moves,
  columns: Moves,
  edit bytes: [u8],
  fingerprint_of: fn(Piece) -> u64,
  goal: ProofOnly<Goal>,
) {
  spec matrix = step_matrix.matrix
  proved require bytes.size == goal.bytes.size
  proved require are_located(rows, matrix.layout.rows), are_located(columns, matrix.layout.columns)
  proved require goal.follows_from_all(matrix, rows, columns)

  claim if succeeds and reads_were_of(matrix, goal.sent) {
    goal.is_kept(old bytes, bytes) and goal.is_met_for_all(matrix, rows, columns, bytes)
  }

  saved = step_matrix.matrix
  var buffer = List.filled(layout.max_strip_size * saved.element_size, u8(0))
  for column_strip, column_moves in columns {
    invariant if reads_were_of(saved, goal.sent) { goal.is_kept(old bytes, bytes) }
    invariant if reads_were_of(saved, goal.sent) {
      every strip, done in columns {
        _rest.has(strip) or every _, moves in rows { goal.is_met_for(saved, moves, done, bytes) }
      }
    }

    spec earlier = bytes
    for row_strip, row_moves in rows {
      invariant if reads_were_of(saved, goal.sent) { goal.is_kept(earlier, bytes) }
      invariant if reads_were_of(saved, goal.sent) {
        every strip, done in rows {
          _rest.has(strip) or goal.is_met_for(saved, done, column_moves, bytes)
        }
      }

      piece = Piece { rows: row_strip, columns: column_strip }
      if saved.skips(piece) { continue }

      file = FileId { matrix_id: step_matrix.id, piece, fingerprint: fingerprint_of(piece) }
      reader = piece_files.open(pieces_folder, file, saved.layout.columns.strip_size(column_strip))
      copy_from_piece(saved, reader, row_moves, column_moves, edit buffer, edit bytes, goal)
    }
  }
}

fn copy_from_piece(
  saved: Matrix,
  reader: Reader,
  rows: [Move],
  columns: [Move],
  edit buffer: [u8],
  edit bytes: [u8],
  goal: ProofOnly<Goal>,
) {
  proved require bytes.size == goal.bytes.size
  proved require are_in_strip(rows, saved.layout.rows, reader.id.piece.rows)
  proved require are_in_strip(columns, saved.layout.columns, reader.id.piece.columns)
  proved require goal.follows_from(saved, rows, columns)

  claim if succeeds and reads_were_of(saved, goal.sent) {
    goal.is_kept(old bytes, bytes) and goal.is_met_for(saved, rows, columns, bytes)
  }

  size = saved.element_size
  for done, column in columns {
    invariant if reads_were_of(saved, goal.sent) {
      goal.is_met_for(saved, rows, columns[..done], bytes)
    }

    stored = saved.stored_rows(reader.id.piece, column.offset)
    first = rows.partition_point(row => row.offset < stored.start)
    end = rows.partition_point(row => row.offset < stored.end)
    prove every at, row in rows {
      (first <= at < end) == (stored.start <= row.offset < stored.end)
    }

    prove every at, row in rows { (first <= at < end) == saved.stores(row.index, column.index) }
    if first == end { continue }

    reader.read_column(column.offset, edit buffer[..stored.size() * size])
    copy_column(
      buffer[..stored.size() * size],
      stored.start,
      size,
      rows[first..end],
      column,
      edit bytes,
      goal,
    )
  }
}

// `source` is a saved column, which starts at the row `start` of its piece.
fn copy_column(
  source: [u8],
  start: Offset,
  size: ElementSize,
  rows: [Move],
  column: Move,
  edit bytes: [u8],
  goal: ProofOnly<Goal>,
) {
  proved require bytes.size == goal.bytes.size
  proved require every row in rows {
    goal.sent.is_at(row.index, column.index, goal.bytes, column.target + row.target, size)
  }

  spec is_sound = every row in rows {
    goal.sent.is_at(row.index, column.index, source, (row.offset - start) * size, size)
  }

  claim if is_sound { goal.is_kept(old bytes, bytes) }
  claim if is_sound {
    every row in rows { goal.is_met(bytes, column.target + row.target, size) }
  }

  for done, row in rows {
    // A copy writes only bytes that the goal has there, so it can't spoil an earlier one.
    invariant if is_sound { goal.is_kept(old bytes, bytes) }
    invariant if is_sound {
      every earlier in rows[..done] { goal.is_met(bytes, column.target + earlier.target, size) }
    }

    from = (row.offset - start) * size
    to = column.target + row.target
    bytes[to..to + size].copy_from(source[from..from + size])
  }
}
