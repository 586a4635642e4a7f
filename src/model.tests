// A plain model of the workers, which calls none of the server's arithmetic.
import ./layout { Axis }
import ./matrix { Matrix }

// Deals the indexes out one at a time, and returns each worker's hand.
pub fn deal_by_hand(axis: Axis) -> List<List<Int>> {
  var hands = List.filled(axis.workers, List<Int>()), worker = 0, left_in_block: Int = axis.block
  for index in 0..axis.size {
    hands[worker].push(index)
    left_in_block -= 1
    if left_in_block == 0 {
      left_in_block = axis.block
      worker = if worker + 1 == axis.workers { 0 } else { worker + 1 }
    }
  }

  hands
}

// One of a worker's pieces, as the rows and columns of the matrix that it covers.
pub data Tile { worker: (Int, Int), number: Int, rows: List<Int>, columns: List<Int> }

pub fn tiles(rows: Axis, columns: Axis) -> List<Tile> {
  var all = List<Tile>()
  for worker_row, row_hand in deal_by_hand(rows) {
    for worker_column, column_hand in deal_by_hand(columns) {
      var number = 0
      for across in column_hand.chunks(512) {
        for down in row_hand.chunks(512) {
          all.push(Tile {
            worker: (worker_row, worker_column),
            number,
            rows: down,
            columns: across,
          })

          number += 1
        }
      }
    }
  }

  all
}

// Adds an element whose bits look random, and depend only on where it is.
fn add_element(edit bytes: List<u8>, matrix: Matrix, row: Int, column: Int) {
  is_swapped = matrix.symmetry is not :general and row < column
  var bits = u64(if is_swapped { (column << 24) + row } else { (row << 24) + column })
  for _ in 0..matrix.element_size {
    bits = (bits ^ (bits >> 29) ^ 1) *% 0x9e37_79b9_7f4a_7c15
    bytes.push(u8(bits >> 56))
  }
}

// What a worker sends, which leaves out the other triangle.
pub fn Tile.saved_bytes(self, matrix: Matrix) -> List<u8> {
  var bytes = List<u8>()
  for column in @columns {
    for row in @rows {
      if matrix.symmetry is :lower and row < column { continue }
      if matrix.symmetry is :upper and row > column { continue }
      add_element(edit bytes, matrix, row, column)
    }
  }

  bytes
}

// What a restarting worker should get.
pub fn Tile.whole_bytes(self, matrix: Matrix) -> List<u8> {
  var bytes = List<u8>()
  for column in @columns {
    for row in @rows { add_element(edit bytes, matrix, row, column) }
  }

  bytes
}
