// A matrix as its workers save it. The server never looks inside an element.
import ./layout { Deal, Index, Layout, Offset, Piece }

const max_element_size = 32  // A complex number in quadruple precision.

pub const max_piece_size = layout.max_strip_size * layout.max_strip_size * max_element_size

pub type ElementSize = Int where 1 <= it <= max_element_size

// A symmetric matrix is saved as its lower or its upper triangle, with the diagonal.
pub type Symmetry = general | lower | upper

pub data Matrix { layout: Layout, element_size: ElementSize, symmetry: Symmetry }
  where symmetry is :general or layout.rows.size == layout.columns.size

// Returns the layout of the same matrix on other workers.
pub fn Matrix.dealt_by(self, deal: Deal) -> Layout {
  deal.layout(@layout.rows.size, @layout.columns.size)
}

// A range of a piece's rows, not including `end`.
pub data Rows { start: Offset, end: Offset } where start <= end

pub fn Rows.size(self) -> Offset { @end - @start }

// Returns whether workers send this element. If not, it's the mirror of one that they do.
pub fn Matrix.stores(self, row: Int, column: Int) -> Bool {
  match @symmetry {
    :general => true
    :lower => row >= column
    :upper => row <= column
  }
}

// **Exactly one of each mirrored pair is stored,** and the diagonal is.
pub proof fn stores_one_triangle(matrix: Matrix, row: Index, column: Index) {
  require matrix.symmetry is not :general

  claim matrix.stores(row, column) or matrix.stores(column, row)
  claim if matrix.stores(row, column) and matrix.stores(column, row) { row == column }
}

// The matrix is complete when it has this many elements.
pub fn Matrix.stored_count(self) -> Size {
  rows = @layout.rows.size
  if @symmetry is :general { rows * @layout.columns.size } else { rows * (rows + 1) / 2 }
}

// Returns the rows that are stored in one column of a piece.
pub fn Matrix.stored_rows(self, piece: Piece, column: Offset) -> Rows {
  require @layout.has(piece), column < @layout.columns.strip_size(piece.columns)

  claim result.end <= @layout.rows.strip_size(piece.rows)
  claim every row in 0..@layout.rows.strip_size(piece.rows) {
    (result.start <= row < result.end) == @stores(
      @layout.rows.index_at(piece.rows, row),
      @layout.columns.index_at(piece.columns, column),
    )
  }

  diagonal = @layout.columns.index_at(piece.columns, column)
  height = @layout.rows.strip_size(piece.rows)
  match @symmetry {
    :general => Rows { start: 0, end: height }
    :lower => Rows { start: @layout.rows.count_in_strip(piece.rows, diagonal), end: height }
    :upper => Rows { start: 0, end: @layout.rows.count_in_strip(piece.rows, diagonal + 1) }
  }
}

// The number of stored elements in the piece's first `columns` columns.
pub spec fn Matrix.stored_in_columns(self, piece: Piece, columns: Int) -> Int {
  if not @layout.has(piece) or not (0 < columns <= @layout.columns.strip_size(piece.columns)) {
    return 0
  }

  @stored_in_columns(piece, columns - 1) + @stored_rows(piece, columns - 1).size()
}

pub spec fn Matrix.stored_in(self, piece: Piece) -> Int {
  require @layout.has(piece)

  @stored_in_columns(piece, @layout.columns.strip_size(piece.columns))
}

// Returns the size in bytes of each column of a piece, as a worker sends it.
pub fn Matrix.column_sizes(self, piece: Piece) -> List<Size> {
  require @layout.has(piece)

  claim result.size == @layout.columns.strip_size(piece.columns)
  claim every column, size in result { size == @stored_rows(piece, column).size() * @element_size }
  claim result.sum() == @stored_in(piece) * @element_size

  width = @layout.columns.strip_size(piece.columns)
  sizes: List<Size> =
    List.filled_by(width, column => @stored_rows(piece, column).size() * @element_size)
  prove every count in 0..width + 1 {
    sizes[..count].sum() == @stored_in_columns(piece, count) * @element_size
  }

  sizes
}

// Returns whether the whole piece is in the triangle that isn't stored.
pub fn Matrix.skips(self, piece: Piece) -> Bool {
  require @layout.has(piece)

  claim result == every column in 0..@layout.columns.strip_size(piece.columns) {
    every row in 0..@layout.rows.strip_size(piece.rows) {
      not @stores(
        @layout.rows.index_at(piece.rows, row),
        @layout.columns.index_at(piece.columns, column),
      )
    }
  }

  last_column = @layout.columns.strip_size(piece.columns) - 1
  longest_column = if @symmetry is :lower { 0 } else { last_column }
  @stored_rows(piece, longest_column).size() == 0
}
