import ./step { Member }

test "rows come before columns in each pair" {
  :begin(Target { name, version }, [Member { matrix, .. }]) =
    parse("BEGIN fock 3 7 10x20 16 general 2x3 4x5") else panic("it's a BEGIN")
  expect name == "fock" and version == Version { attempt: 3, step: 7 }
  expect matrix.layout.rows == layout.Axis { size: 10, block: 4, workers: 2 }
  expect matrix.layout.columns == layout.Axis { size: 20, block: 5, workers: 3 }
  expect matrix.element_size == 16 and matrix.symmetry is :general
}

test "a request that's malformed or out of range is rejected" {
  line = each(
    "",
    "BEGIN",
    "BEGIN a/b 1 1 5x5 8 lower 1x1 1x1",
    "BEGIN a -1 1 5x5 8 lower 1x1 1x1",
    "BEGIN a 1 99999999999999999999 5x5 8 lower 1x1 1x1",
    "BEGIN a 1 1 5x6 8 lower 1x1 1x1",
    "BEGIN a 1 1 0x5 8 general 1x1 1x1",
    "BEGIN a 1 1 5x16777217 8 general 1x1 1x1",
    "BEGIN a 1 1 5 8 general 1x1 1x1",
    "BEGIN a 1 1 5x5 0 general 1x1 1x1",
    "BEGIN a 1 1 5x5 33 general 1x1 1x1",
    "BEGIN a 1 1 5x5 8 hermitian 1x1 1x1",
    "BEGIN a 1 1 5x5 8 general 0x1 1x1",
    "BEGIN a 1 1 5x5 8 general 1x65537 1x1",
    "BEGIN a 1 1 5x5 8 general 1x1 1x0",
    "PUT a 1 1 0,0 0 8388609 0",
    "PUT a 1 1 0,0 0 8 4294967296",
    "PUT a 1 1 0,65536 0 8 0",
  )
  expect parse(line) fails :bad
}
