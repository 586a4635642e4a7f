// Why `gather` is right. Each copy writes the bytes that the reply should have, so a byte that's
// right stays right. And each row and column has a move, so each element is copied.
part of gather

// The matrix that was sent, and the bytes that the reply should have.
spec data Goal { sent: Elements, bytes: [u8] }

// ## Moves

spec fn is_rising(indexes: [Int]) -> Bool {
  every later in 0..indexes.size {
    every earlier in 0..later { indexes[earlier] < indexes[later] }
  }
}

proof fn keeps_order(axis: Axis, strip: Strip) {
  require axis.has(strip)

  claim every later in 0..layout.max_strip_size {
    every earlier in 0..later { axis.index_of(strip, earlier) < axis.index_of(strip, later) }
  }
}

spec fn are_in_strip(moves: [Move], axis: Axis, strip: Strip) -> Bool {
  axis.has(strip)
    and (every move in moves {
      move.offset < axis.strip_size(strip) and move.index == axis.index_of(strip, move.offset)
    })
    and every later in 0..moves.size {
      every earlier in 0..later { moves[earlier].offset < moves[later].offset }
    }
}

spec fn are_located(all: Moves, axis: Axis) -> Bool {
  every strip, moves in all { are_in_strip(moves, axis, strip) }
}

spec fn come_from(all: Moves, indexes: [Int], stride: Int) -> Bool {
  every _, moves in all {
    every move in moves {
      move.position < indexes.size
        and move.index == indexes[move.position]
        and move.target == move.position * stride
    }
  }
}

spec fn has_position(all: Moves, position: Int) -> Bool {
  any _, moves in all {
    any move in moves { move.position == position }
  }
}

// ## Progress toward the goal

// Whether these moves lead each stored element to a place where the goal has it.
spec fn Goal.follows_from(self, saved: Matrix, rows: [Move], columns: [Move]) -> Bool {
  every column in columns {
    every row in rows {
      if saved.stores(row.index, column.index) {
        @sent.is_at(row.index, column.index, @bytes, column.target + row.target, saved.element_size)
      }
    }
  }
}

spec fn Goal.follows_from_all(self, saved: Matrix, rows: Moves, columns: Moves) -> Bool {
  every _, column_moves in columns {
    every _, row_moves in rows { @follows_from(saved, row_moves, column_moves) }
  }
}

spec fn Goal.is_met(self, bytes: [u8], start: Int, size: Int) -> Bool {
  bytes.size == @bytes.size
    and 0 <= start
    and start + size <= bytes.size
    and every at in start..start + size { bytes[at] == @bytes[at] }
}

spec fn Goal.is_met_for(self, saved: Matrix, rows: [Move], columns: [Move], bytes: [u8]) -> Bool {
  every column in columns {
    every row in rows {
      if saved.stores(row.index, column.index) {
        @is_met(bytes, column.target + row.target, saved.element_size)
      }
    }
  }
}

spec fn Goal.is_met_for_all(self, saved: Matrix, rows: Moves, columns: Moves, bytes: [u8]) -> Bool {
  every _, column_moves in columns {
    every _, row_moves in rows { @is_met_for(saved, row_moves, column_moves, bytes) }
  }
}

// Whether each byte that was right still is.
spec fn Goal.is_kept(self, before: [u8], after: [u8]) -> Bool {
  before.size == @bytes.size and after.size == @bytes.size and every at in 0..after.size {
    if before[at] == @bytes[at] { after[at] == @bytes[at] }
  }
}

// ## From moves to rows and columns

proof fn block_has_element(
  saved: Matrix,
  sent: Elements,
  rows: [Int],
  columns: [Int],
  row: Int,
  column: Int,
) {
  require 0 <= row < rows.size, 0 <= column < columns.size

  spec source = elements.source_of(saved, rows[row], columns[column])
  spec size = saved.element_size
  claim sent.is_at(
    source.0,
    source.1,
    sent.block(saved, rows, columns),
    (column * rows.size + row) * size,
    size,
  )

  unfold sent.block(saved, rows, columns)
}

proof fn block_has_each_element(saved: Matrix, sent: Elements, rows: [Int], columns: [Int]) {
  spec size = saved.element_size
  claim every column in 0..columns.size {
    every row in 0..rows.size {
      source = elements.source_of(saved, rows[row], columns[column])
      sent.is_at(
        source.0,
        source.1,
        sent.block(saved, rows, columns),
        (column * rows.size + row) * size,
        size,
      )
    }
  }
}

proof fn stored_half_leads_to_block(
  saved: Matrix,
  goal: Goal,
  rows: [Int],
  columns: [Int],
  row_moves: Moves,
  column_moves: Moves,
) {
  require goal.bytes == goal.sent.block(saved, rows, columns)
  require come_from(row_moves, rows, saved.element_size)
  require come_from(column_moves, columns, rows.size * saved.element_size)

  claim goal.follows_from_all(saved, row_moves, column_moves)

  prove every _, across in column_moves {
    every _, down in row_moves {
      every column in across {
        every row in down {
          if saved.stores(row.index, column.index) {
            goal.sent.is_at(
              row.index,
              column.index,
              goal.bytes,
              column.target + row.target,
              saved.element_size,
            )
          }
        }
      }
    }
  } by {
    block_has_element(saved, goal.sent, rows, columns, row.position, column.position)
  }
}

proof fn mirrored_half_leads_to_block(
  saved: Matrix,
  goal: Goal,
  rows: [Int],
  columns: [Int],
  row_moves: Moves,
  column_moves: Moves,
) {
  require saved.symmetry is not :general
  require goal.bytes == goal.sent.block(saved, rows, columns)
  require come_from(row_moves, rows, saved.element_size)
  require come_from(column_moves, columns, rows.size * saved.element_size)

  claim goal.follows_from_all(saved, column_moves, row_moves)

  prove every _, down in row_moves {
    every _, across in column_moves {
      every row in down {
        every column in across {
          if saved.stores(column.index, row.index) {
            goal.sent.is_at(
              column.index,
              row.index,
              goal.bytes,
              row.target + column.target,
              saved.element_size,
            )
          }
        }
      }
    }
  } by {
    block_has_element(saved, goal.sent, rows, columns, row.position, column.position)
  }
}

proof fn fills_each_position(
  saved: Matrix,
  goal: Goal,
  rows: [Index],
  row_stride: Int,
  columns: [Index],
  column_stride: Int,
  row_moves: Moves,
  column_moves: Moves,
  bytes: [u8],
) {
  require come_from(row_moves, rows, row_stride), come_from(column_moves, columns, column_stride)
  require every row in 0..rows.size { has_position(row_moves, row) }
  require every column in 0..columns.size { has_position(column_moves, column) }

  claim if goal.is_met_for_all(saved, row_moves, column_moves, bytes) {
    every column in 0..columns.size {
      every row in 0..rows.size {
        if saved.stores(rows[row], columns[column]) {
          goal.is_met(bytes, column * column_stride + row * row_stride, saved.element_size)
        }
      }
    }
  }
}
