import ./layout { Worker }

fn all_pieces(matrix: Matrix) -> List<Piece> {
  var pieces = List<Piece>()
  for row in 0..matrix.layout.rows.workers {
    for column in 0..matrix.layout.columns.workers {
      worker = Worker { row, column }
      for number in 0..matrix.layout.piece_count(worker) {
        pieces.push(matrix.layout.piece(worker, number) else panic("it's below the count"))
      }
    }
  }

  pieces
}

fn column_sizes_of_5x5(symmetry: Symmetry) -> List<List<Size>> {
  layout = Deal { grid: (2, 2), block: (2, 2) }.layout(5, 5)
  matrix = Matrix { layout, element_size: 1, symmetry }
  all_pieces(matrix).map(piece => matrix.column_sizes(piece))
}

// The workers hold the indexes 0, 1 and 4, or 2 and 3.
test "each column of a piece is cut at the diagonal of the whole matrix" {
  expect column_sizes_of_5x5(:general) == [[3, 3, 3], [3, 3], [2, 2, 2], [2, 2]]
  expect column_sizes_of_5x5(:lower) == [[3, 2, 1], [1, 1], [2, 2, 0], [2, 1]]
  expect column_sizes_of_5x5(:upper) == [[1, 2, 3], [2, 2], [0, 0, 2], [1, 2]]
}

// Sealing counts elements, so it relies on this.
test "the pieces add up to the stored elements, and only the empty ones are skipped" {
  size = each(1, 2, 513, 1700)
  deal = Deal { grid: each((1, 1), (2, 3), (5, 1)), block: each((1, 1), (64, 7), (600, 600)) }
  matrix = Matrix { layout: deal.layout(size, size), element_size: 8, symmetry: each(Symmetry.all) }

  var total = 0
  for piece in all_pieces(matrix) {
    bytes = matrix.column_sizes(piece).sum()
    expect matrix.skips(piece) == (bytes == 0)
    total += bytes
  }

  expect total == matrix.stored_count() * 8
}
