import ./layout { Deal, Extent, WorkerCount }

fn square(size: Extent, workers: WorkerCount = 1) -> Matrix {
  layout = Deal { grid: (workers, workers), block: (1, 1) }.layout(size, size)
  Matrix { layout, element_size: 16, symmetry: :general }
}

test "the quota can be used to its last byte, and a triangle counts as half" {
  expect allows(1, [square(8_192)])
  expect not allows(1, [square(8_192), square(1)])
  expect allows(1, [Matrix { ..square(11_584), symmetry: :lower }])
}

test "many small matrices or pieces are limited too" {
  expect allows(1, List.filled(2_000, square(1))) and not allows(1, List.filled(2_001, square(1)))
  expect allows(1, [square(2_000, workers: 2_000)])
  expect not allows(1, [square(2_001, workers: 2_001)])
}

test "the largest matrices are refused, and nothing overflows" {
  expect not allows(1 << 30, List.filled(2_000, square(1 << 24, workers: 1 << 16)))
}

// Only two of the grid's 64 columns are dealt anything, so each step has 65,536 pieces.
test "two steps of a tall matrix on a square grid fit" {
  layout = Deal { grid: (64, 64), block: (64, 64) }.layout(1 << 24, 128)
  expect allows(1_024, List.filled(2, Matrix { layout, element_size: 8, symmetry: :general }))
}
