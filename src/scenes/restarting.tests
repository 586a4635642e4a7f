// Reading a sealed checkpoint back.
import tasks
import server/scenarios { remove_file, wait, write_file }
import ../layout { Deal }
import ../matrix { Matrix, Symmetry }
import ../model
import ./client { begin, get, get_whole, put, save, send }
import ./operator { piece_file, with_server }

with scenarios

test "the latest checkpoint is the one that was last sealed" {
  with_server(() => {
    expect send("BEGIN m 1 6 1x2 4 general 1x1 1x1") == "OK"
    expect send("LATEST m") == "ERR unknown"
    expect put("m 1 6 0,0 0", "12345678") == "OK"
    save("m 1 7", :four_bytes, "ab")
    expect send("LATEST m") == "OK 1 6 1x2 4 general"
    expect put("m 1 7 0,1 0", "cd") == "OK"
    expect send("LATEST m") == "OK 1 7 2x2 1 general"
    expect send("LATEST m", "bob") == "ERR unknown"
  })
}

test "six workers save at once, and four restart" {
  with_server(() => {
    layout = Deal { grid: (2, 3), block: (2, 3) }.layout(17, 17)
    matrix = Matrix { layout, element_size: 8, symmetry: each(Symmetry.all) }
    _ = tasks.map(model.tiles(layout.rows, layout.columns).reversed(), tile => {
      expect send("BEGIN m 1 7 17x17 8 {matrix.symmetry.name} 2x3 2x3") == "OK"
      piece = "m 1 7 {tile.worker.0},{tile.worker.1} {tile.number}"
      expect put(piece, tile.saved_bytes(matrix)) == "OK"
    })

    after = Deal { grid: (4, 1), block: (5, 4) }.layout(17, 17)
    _ = tasks.map(model.tiles(after.rows, after.columns), tile => {
      worker = "m 1 7 4x1 5x4 {tile.worker.0},{tile.worker.1}"
      expect send("SHARE {worker}") == "OK {tile.rows.size}x{tile.columns.size} 1"
      expect get("{worker} {tile.number}") == tile.whole_bytes(matrix)
    })
  })
}

test "a worker may be dealt nothing, but has to be in the grid" {
  with_server(() => {
    save("m 1 7", :four_bytes, "abcd")
    expect send("SHARE m 1 7 3x1 1x1 2,0") == "OK 0x2 0"
    expect send("SHARE m 1 7 3x1 1x1 3,0") == "ERR outside"
    expect get("m 1 7 3x1 1x1 1,0 0") == "bd"
    expect get("m 1 7 3x1 1x1 2,0 0") == "ERR outside"
    expect get("m 1 7 3x1 1x1 1,0 0", "bob") == "ERR unknown"
  })
}

test "the previous step can be read until the next is sealed, and the next only then" {
  with_server(() => {
    save("m 1 6", :four_bytes, "abcd")
    save("m 1 7", :four_bytes, "AB")
    expect get_whole("m 1 6") == "abcd" and get_whole("m 1 7") == "ERR unsealed"
    expect send("SHARE m 1 7 1x1 1x1 0,0") == "ERR unsealed"
    expect put("m 1 7 0,1 0", "CD") == "OK"
    expect get_whole("m 1 6") == "ERR unknown" and get_whole("m 1 7") == "ABCD"
  })
}

test "a damaged or missing file is reported, and the rest can still be read" {
  with_server(() => {
    save("m 1 7", :four_bytes, "abcd")
    file = piece_file(1, 1, "cd")
    var bytes = scenarios.read_file_bytes(file) else panic("the piece has no file")
    bytes[bytes.size - 1] = 'D'
    if each(true, false) { write_file(file, bytes) } else { remove_file(file) }
    expect get_whole("m 1 7") == "ERR damaged"
    expect get("m 1 7 1x2 1x1 0,0 0") == "ab"
  })
}

// ## Races

test "a read that races with the next step's last pieces gets its own step or nothing" {
  with_server(() => {
    save("m 1 6", :four_bytes, "abcd")
    expect begin("m 1 7", :four_bytes) == "OK"
    (old_step, new_step, _) = simulate(
      only: [],
      () => tasks.all(
        () => List.filled_by(2, _ => get_whole("m 1 6")),
        () => List.filled_by(2, _ => get_whole("m 1 7")),
        () => tasks.all(() => put("m 1 7 0,0 0", "AB"), () => put("m 1 7 0,1 0", "CD")),
      ),
    )
    expect old_step.all(reply => reply is "abcd" | "ERR unknown")
    expect new_step.all(reply => reply is "ABCD" | "ERR unsealed")
    expect get_whole("m 1 7") == "ABCD"
  })
}

// The read takes some simulated seconds, since it's of 512 columns from each of 8 files.
test "a reader that's overtaken by the sweeper is told that its checkpoint is gone" {
  with_server(() => {
    expect send("BEGIN m 1 6 8x512 1 general 8x1 1x1") == "OK"
    for worker in 0..8 { expect put("m 1 6 {worker},0 0", "x".repeat(512)) == "OK" }
    (reply, _) = tasks.all(
      () => get("m 1 6 1x1 1x1 0,0 0"),
      () => {
        wait(500ms)
        expect send("DROP m") == "OK"
      },
    )
    expect reply == "ERR unknown"
  })
}
