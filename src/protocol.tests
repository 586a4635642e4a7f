test "rows come before columns in each pair" {
  :begin(name, version, [Member { matrix, .. }]) =
    parse("BEGIN fock 3 7 10x20 16 general 2x3 4x5") else panic("it's a BEGIN")
  expect name == "fock" and version == Version { attempt: 3, step: 7 }
  expect matrix.layout.rows == layout.Axis { size: 10, block: 4, workers: 2 }
  expect matrix.layout.columns == layout.Axis { size: 20, block: 5, workers: 3 }
  expect matrix.element_size == 16 and matrix.symmetry is :general
}

test "a set's matrices are put in byte order of their labels, each with its own shape" {
  labels: List<Text> = ["b", "a.", "_", "a", "B", "10", "9", "-"]
  words = List.filled_by(labels.size, at => "{labels[at]} 1x1 {at + 1} general 1x1 1x1")
  :begin(_, _, members) = parse("BEGINSET job 1 1 {words.join(" ")}") else panic("it's a set")
  expect members.map(member => "{member.label else ""}:{member.matrix.element_size}").join(" ")
    == "-:8 10:6 9:7 B:5 _:3 a:4 a.:2 b:1"
}

test "a request that's malformed or out of range is rejected" {
  line = each(
    "",
    "BEGIN",
    "BEGIN a/b 1 1 5x5 8 lower 1x1 1x1",
    "BEGIN a -1 1 5x5 8 lower 1x1 1x1",
    "BEGIN a 1 99999999999999999999 5x5 8 lower 1x1 1x1",
    "BEGIN a 1 1 5x6 8 lower 1x1 1x1",
    "BEGIN a 1 1 0x5 8 general 1x1 1x1",
    "BEGIN a 1 1 5x16777217 8 general 1x1 1x1",
    "BEGIN a 1 1 5 8 general 1x1 1x1",
    "BEGIN a 1 1 5x5 0 general 1x1 1x1",
    "BEGIN a 1 1 5x5 33 general 1x1 1x1",
    "BEGIN a 1 1 5x5 8 hermitian 1x1 1x1",
    "BEGIN a 1 1 5x5 8 general 0x1 1x1",
    "BEGIN a 1 1 5x5 8 general 1x65537 1x1",
    "BEGIN a 1 1 5x5 8 general 1x1 1x0",
    "BEGIN a 1 1 5x5 8 general 1x1 1x1 1x1",
    "BEGIN a 1 1 x 5x5 8 general 1x1 1x1",
    "BEGINSET a 1 1",
    "BEGINSET a 1 1 ",
    "BEGINSET a 1 1 5x5 8 general 1x1 1x1",
    "BEGINSET a 1 1  5x5 8 general 1x1 1x1",
    "BEGINSET a 1 1 x 5x5 8 general 1x1 1x1 y",
    "BEGINSET a 1 1 x 5x5 8 general 1x1 1x1 y 5x6 8 lower 1x1 1x1",
    "BEGINSET a 1 1 x 1x1 1 general 1x1 1x1 y 1x1 1 general 1x1 1x1 x 2x2 1 general 1x1 1x1",
    "BEGINSET a 1 1 x/y 5x5 8 general 1x1 1x1",
    "BEGINSET a 1 1 {"x".repeat(33)} 5x5 8 general 1x1 1x1",
    "BEGINSET a/b 1 1 x 5x5 8 general 1x1 1x1",
    "STATUS a/ 1 1",
    "STATUS /b 1 1",
    "STATUS a/b/c 1 1",
    "STATUS a/{"x".repeat(33)} 1 1",
    "LATEST a/b",
    "DROP a/b",
    "ABANDON a",
    "ABANDON a 1",
    "ABANDON a 1 -1",
    "ABANDON a 1 1 1",
    "ABANDON a/b 1 1",
    "PUT a 1 1 0,0 0 8388609 0",
    "PUT a 1 1 0,0 0 8 4294967296",
    "PUT a 1 1 0,65536 0 8 0",
  )
  expect parse(line) fails :bad
}
