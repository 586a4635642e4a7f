// What "bit for bit" means. These definitions are for claims, and never run.
import ./layout { Index, Offset, Piece }
import ./matrix { Matrix }

// The bits of a whole matrix as its workers have them, by row, column and byte of the element.
pub spec data Elements { bytes: SpecMap<(Int, Int, Int), u8> = SpecMap() }

pub spec fn Elements.byte(self, row: Int, column: Int, at: Int) -> u8 {
  opaque

  @bytes.get((row, column, at)) else 0
}

// Whether the `size` bytes from `start` are this element.
pub spec fn Elements.is_at(
  self,
  row: Int,
  column: Int,
  bytes: [u8],
  start: Int,
  size: Int,
) -> Bool {
  0 <= start
    and start + size <= bytes.size
    and every at in start..start + size { bytes[at] == @byte(row, column, at - start) }
}

// Whether `bytes` is a column of a piece as a worker sends it: its stored elements, in order.
pub spec fn Elements.is_sent_column(
  self,
  matrix: Matrix,
  piece: Piece,
  column: Offset,
  bytes: [u8],
) -> Bool {
  if not matrix.layout.has(piece) { return false }
  if column >= matrix.layout.columns.strip_size(piece.columns) { return false }

  stored = matrix.stored_rows(piece, column)
  every row in stored.start..stored.end {
    @is_at(
      matrix.layout.rows.index_of(piece.rows, row),
      matrix.layout.columns.index_of(piece.columns, column),
      bytes,
      (row - stored.start) * matrix.element_size,
      matrix.element_size,
    )
  }
}

// The stored element that gives this one its bits, which is itself or else its mirror.
pub spec fn source_of(matrix: Matrix, row: Int, column: Int) -> (Int, Int) {
  match matrix.symmetry {
    :general => (row, column)
    :lower => (max(row, column), min(row, column))
    :upper => (min(row, column), max(row, column))
  }
}

// The bytes of the elements in these rows and columns, column by column.
pub spec fn Elements.block(self, matrix: Matrix, rows: [Int], columns: [Int]) -> [u8] {
  opaque

  claim result.size == columns.size * rows.size * matrix.element_size

  range_list(0, columns.size * rows.size * matrix.element_size).map(at => {
    element = at / matrix.element_size
    (row, column) = source_of(matrix, rows[element % rows.size], columns[element / rows.size])
    @byte(row, column, at % matrix.element_size)
  })
}

// For a parameter whose value makes no difference, since the claims hold for each one.
pub fn any_elements() -> ProofOnly<Elements> { proof_only(Elements {}) }
