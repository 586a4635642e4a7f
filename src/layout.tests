import ./model { deal_by_hand }

fn indexes_of(axis: Axis, worker: WorkerIndex) -> List<Int> {
  var indexes = List<Int>()
  for number in 0..axis.strip_count(worker) {
    strip = Strip { worker, number }
    for offset in 0..axis.strip_size(strip) { indexes.push(axis.index_at(strip, offset)) }
  }

  indexes
}

test "nine columns in blocks of two go to three workers as they do in ScaLAPACK" {
  axis = Axis { size: 9, block: 2, workers: 3 }
  expect indexes_of(axis, 0) == [0, 1, 6, 7]
  expect indexes_of(axis, 1) == [2, 3, 8]
  expect indexes_of(axis, 2) == [4, 5]
}

test "each worker's strips hold what it would be dealt by hand" {
  axis = Axis {
    size: each(1, 5, 511, 512, 513, 1024, 3001),
    block: each(1, 3, 64, 512, 700, max_extent),
    workers: each(1, 2, 7),
  }

  for worker, hand in deal_by_hand(axis) {
    expect axis.local_size(worker) == hand.size
    expect indexes_of(axis, worker) == hand
  }
}

test "the last index of the longest axis is found again" {
  axis = Axis {
    size: max_extent,
    block: each(1, 1000, max_extent),
    workers: each(1, 3, max_workers_per_axis),
  }

  (strip, offset) = axis.locate(max_extent - 1)
  expect axis.index_at(strip, offset) == max_extent - 1
}

test "pieces are numbered down, and then across" {
  layout = Deal { grid: (2, 1), block: (100, 100) }.layout(2000, 1100)
  worker = Worker { row: 1, column: 0 }
  expect layout.piece_count(worker) == 6
  expect layout.piece(worker, 3)
    == Piece { rows: Strip { worker: 1, number: 1 }, columns: Strip { worker: 0, number: 1 } }
  expect layout.piece(worker, 4)
    == Piece { rows: Strip { worker: 1, number: 0 }, columns: Strip { worker: 0, number: 2 } }
  expect layout.piece(worker, 6) is none
  expect layout.piece(Worker { row: 0, column: 1 }, 0) is none
}
