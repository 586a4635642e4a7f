// Why a count is enough to tell that a matrix is complete. Each stored element is in exactly one
// piece, so a new piece lowers the number that are missing by its own size, and that's 0 just when
// all are in.
part of state

spec fn is_missing(pieces: Pieces, step_matrix: StepMatrix, row: Int, column: Int) -> Bool {
  Layout { rows, columns } = step_matrix.matrix.layout
  if not (0 <= row < rows.size and 0 <= column < columns.size) { return false }

  piece = Piece { rows: rows.locate(row).0, columns: columns.locate(column).0 }
  step_matrix.matrix.stores(row, column) and pieces.row((step_matrix.id, piece)) is none
}

// Counts among the column's first `rows` elements.
spec fn missing_in_column(pieces: Pieces, step_matrix: StepMatrix, column: Int, rows: Int) -> Int {
  claim result >= 0

  if rows <= 0 { return 0 }
  missing_in_column(pieces, step_matrix, column, rows - 1)
    + Int(is_missing(pieces, step_matrix, rows - 1, column))
}

spec fn missing_in_columns(pieces: Pieces, step_matrix: StepMatrix, columns: Int) -> Int {
  claim result >= 0

  if columns <= 0 { return 0 }
  missing_in_columns(pieces, step_matrix, columns - 1)
    + missing_in_column(pieces, step_matrix, columns - 1, step_matrix.matrix.layout.rows.size)
}

// The number of stored elements whose piece hasn't been recorded for this matrix.
spec fn missing_count(pieces: Pieces, step_matrix: StepMatrix) -> Int {
  opaque

  claim result >= 0

  missing_in_columns(pieces, step_matrix, step_matrix.matrix.layout.columns.size)
}

// ## A new matrix lacks all of its elements

spec fn has_no_pieces(pieces: Pieces, id: MatrixId) -> Bool {
  every piece: Piece { pieces.row((id, piece)) is none }
}

proof fn column_starts_missing(pieces: Pieces, step_matrix: StepMatrix, column: Int, rows: Int) {
  require has_no_pieces(pieces, step_matrix.id)
  require 0 <= column < step_matrix.matrix.layout.columns.size
  require 0 <= rows <= step_matrix.matrix.layout.rows.size

  claim missing_in_column(pieces, step_matrix, column, rows) == match step_matrix.matrix.symmetry {
    :general => rows
    :lower => max(rows - column, 0)
    :upper => min(rows, column + 1)
  }

  if rows > 0 { column_starts_missing(pieces, step_matrix, column, rows - 1) }
}

proof fn columns_start_missing(pieces: Pieces, step_matrix: StepMatrix, columns: Int) {
  require has_no_pieces(pieces, step_matrix.id)
  require 0 <= columns <= step_matrix.matrix.layout.columns.size

  spec rows = step_matrix.matrix.layout.rows.size
  claim 2 * missing_in_columns(pieces, step_matrix, columns) == match step_matrix.matrix.symmetry {
    :general => 2 * rows * columns
    :lower => columns * (2 * rows - columns + 1)
    :upper => columns * (columns + 1)
  }

  if columns > 0 {
    columns_start_missing(pieces, step_matrix, columns - 1)
    column_starts_missing(pieces, step_matrix, columns - 1, rows)
  }
}

proof fn all_start_missing(pieces: Pieces, step_matrix: StepMatrix) {
  require has_no_pieces(pieces, step_matrix.id)

  claim missing_count(pieces, step_matrix) == step_matrix.matrix.stored_count()

  columns_start_missing(pieces, step_matrix, step_matrix.matrix.layout.columns.size)
}

// ## A new piece counts for its own elements

spec fn adds_piece(before: Pieces, after: Pieces, step_matrix: StepMatrix, piece: Piece) -> Bool {
  step_matrix.matrix.layout.has(piece)
    and before.row((step_matrix.id, piece)) is none
    and after.row((step_matrix.id, piece)) is not none
    and every other: Piece {
      other == piece or after.row((step_matrix.id, other)) == before.row((step_matrix.id, other))
    }
}

proof fn column_gains_piece(
  before: Pieces,
  after: Pieces,
  step_matrix: StepMatrix,
  piece: Piece,
  column: Int,
  rows: Int,
) {
  require adds_piece(before, after, step_matrix, piece)
  require 0 <= column < step_matrix.matrix.layout.columns.size
  require 0 <= rows <= step_matrix.matrix.layout.rows.size

  spec matrix = step_matrix.matrix
  spec place = matrix.layout.columns.locate(column)
  spec gained = missing_in_column(before, step_matrix, column, rows)
    - missing_in_column(after, step_matrix, column, rows)
  claim if place.0 == piece.columns {
    stored = matrix.stored_rows(piece, place.1)
    gained
      == min(max(matrix.layout.rows.count_in_strip(piece.rows, rows), stored.start), stored.end)
        - stored.start
  } else {
    gained == 0
  }

  if rows > 0 {
    column_gains_piece(before, after, step_matrix, piece, column, rows - 1)
    layout.counts_one_more(matrix.layout.rows, piece.rows, rows - 1)
  }
}

proof fn columns_gain_piece(
  before: Pieces,
  after: Pieces,
  step_matrix: StepMatrix,
  piece: Piece,
  columns: Int,
) {
  require adds_piece(before, after, step_matrix, piece)
  require 0 <= columns <= step_matrix.matrix.layout.columns.size

  spec matrix = step_matrix.matrix
  claim missing_in_columns(before, step_matrix, columns)
      - missing_in_columns(after, step_matrix, columns)
    == matrix.stored_in_columns(piece, matrix.layout.columns.count_in_strip(piece.columns, columns))

  if columns > 0 {
    columns_gain_piece(before, after, step_matrix, piece, columns - 1)
    column_gains_piece(before, after, step_matrix, piece, columns - 1, matrix.layout.rows.size)
    layout.counts_one_more(matrix.layout.columns, piece.columns, columns - 1)
  }
}

proof fn count_gains_piece(before: Pieces, after: Pieces, step_matrix: StepMatrix, piece: Piece) {
  require adds_piece(before, after, step_matrix, piece)

  claim missing_count(after, step_matrix)
    == missing_count(before, step_matrix) - step_matrix.matrix.stored_in(piece)

  columns_gain_piece(before, after, step_matrix, piece, step_matrix.matrix.layout.columns.size)
}

// ## The count is 0 just when every piece is in

proof fn column_count_finds_each(pieces: Pieces, step_matrix: StepMatrix, column: Int, rows: Int) {
  claim (missing_in_column(pieces, step_matrix, column, rows) == 0)
    == every row in 0..rows { not is_missing(pieces, step_matrix, row, column) }

  if rows > 0 {
    column_count_finds_each(pieces, step_matrix, column, rows - 1)
  }
}

proof fn count_finds_each(pieces: Pieces, step_matrix: StepMatrix, columns: Int) {
  spec rows = step_matrix.matrix.layout.rows.size
  claim (missing_in_columns(pieces, step_matrix, columns) == 0) == every column in 0..columns {
    every row in 0..rows { not is_missing(pieces, step_matrix, row, column) }
  }

  if columns > 0 {
    count_finds_each(pieces, step_matrix, columns - 1)
    column_count_finds_each(pieces, step_matrix, columns - 1, rows)
  }
}

proof fn absent_piece_is_counted(pieces: Pieces, step_matrix: StepMatrix, piece: Piece) {
  require step_matrix.matrix.layout.has(piece), pieces.row((step_matrix.id, piece)) is none
  require missing_count(pieces, step_matrix) == 0

  claim step_matrix.matrix.skips(piece)

  Layout { rows, columns } = step_matrix.matrix.layout
  count_finds_each(pieces, step_matrix, columns.size)
  prove every column in 0..columns.strip_size(piece.columns) {
    every row in 0..rows.strip_size(piece.rows) {
      not step_matrix.matrix.stores(
        rows.index_at(piece.rows, row),
        columns.index_at(piece.columns, column),
      )
    }
  } by {
    layout.has_one_place(rows, piece.rows, row)
    layout.has_one_place(columns, piece.columns, column)
  }
}

proof fn is_zero_when_complete(pieces: Pieces, step_matrix: StepMatrix) {
  claim (missing_count(pieces, step_matrix) == 0) == has_every_piece(pieces, step_matrix)

  spec matrix = step_matrix.matrix
  if missing_count(pieces, step_matrix) == 0 {
    prove every piece: Piece {
      if matrix.layout.has(piece) and pieces.row((step_matrix.id, piece)) is none {
        matrix.skips(piece)
      }
    } by {
      absent_piece_is_counted(pieces, step_matrix, piece)
    }
  }

  // The other way around, each stored element is in one of the pieces.
  if has_every_piece(pieces, step_matrix) {
    prove every column in 0..matrix.layout.columns.size {
      every row in 0..matrix.layout.rows.size { not is_missing(pieces, step_matrix, row, column) }
    }
  }
}
