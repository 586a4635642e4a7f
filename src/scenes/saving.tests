// Beginning a step, and sending its pieces.
import crc
import tasks
import server/scenarios { remove_file, set_disk_fault, wait, write_file }
import ./client { begin, exchange, get, get_whole, put, save, send }
import ./drawn { Half, OneToThree }
import ./operator { has_file, lose_power_and_restart, piece_file, record_count, with_server }

with scenarios

test "every worker may begin the same checkpoint, if they agree on what it is" {
  with_server(() => {
    expect send("BEGIN fock 1 7 5x5 8 lower 2x2 2x2") == "OK"
    expect send("BEGIN fock 1 7 5x5 8 lower 2x2 2x2") == "OK"
    expect send("BEGIN fock 1 7 5x5 8 lower 2x2 2x1") == "ERR mismatch"
    expect send("BEGIN other 1 7 5x5 8 lower 2x2 2x1") == "OK"
  })
}

test "only a later attempt displaces an unfinished checkpoint, even after a power failure" {
  with_server(() => {
    expect send("BEGIN fock 2 7 5x5 8 lower 2x2 2x2") == "OK"
    lose_power_and_restart()
    expect send("BEGIN fock 2 8 5x5 8 lower 2x2 2x2") == "ERR busy"
    expect send("BEGIN fock 2 6 5x5 8 lower 2x2 2x2") == "ERR stale"
    expect send("BEGIN fock 1 9 5x5 8 lower 2x2 2x2") == "ERR stale"
    expect send("BEGIN fock 3 4 5x5 8 lower 1x3 2x2") == "OK"
    expect send("BEGIN fock 2 7 5x5 8 lower 2x2 2x2") == "ERR stale"
  })
}

test "a new attempt at a step keeps none of the last attempt's pieces" {
  with_server(() => {
    save("m 1 7", :four_bytes, "ab")
    expect begin("m 2 7", :four_bytes) == "OK"
    expect send("MISSING m 2 7 0,0 0") == "OK 0"
    expect put("m 1 7 0,1 0", "cd") == "ERR unknown"
    expect send("STATUS m 2 7") == "OK saving 0 4"
  })
}

// ## Pieces

test "a checkpoint is sealed by its last piece, and a repeat isn't counted twice" {
  with_server(() => {
    expect begin("m 1 7", :four_bytes) == "OK"
    for _ in 0..2 { expect put("m 1 7 0,1 0", "cd") == "OK" }
    expect begin("m 1 7", :four_bytes) == "OK"
    expect send("STATUS m 1 7") == "OK saving 2 4"
    for _ in 0..2 { expect put("m 1 7 0,0 0", "ab") == "OK" }
    expect send("STATUS m 1 7") == "OK sealed"
  })
}

test "a piece that doesn't belong is refused" {
  with_server(() => {
    save("m 1 7", :four_bytes, "ab")
    expect put("m 1 7 0,0 0", "AB") == "ERR conflict"
    expect put("m 1 7 0,1 0", "c") == "ERR size" and put("m 1 7 0,1 0", "") == "ERR size"
    expect put("m 1 7 0,2 0", "cd") == "ERR outside" and put("m 1 7 0,1 1", "cd") == "ERR outside"
    expect put("m 1 8 0,1 0", "cd") == "ERR unknown" and put("m 2 7 0,1 0", "cd") == "ERR unknown"
    expect put("m 1 7 0,1 0", "cd", "bob") == "ERR unknown"
    expect send("STATUS m 1 7") == "OK saving 2 4"
  })
}

test "a piece is refused if its bytes or its address changed on the way" {
  with_server(() => {
    expect begin("m 1 7", :four_bytes) == "OK"
    sum = crc.crc32(0, "PUT m 1 7 0,0 0 2ab")
    expect exchange("PUT m 1 7 0,0 0 2 {sum}\naB") == "ERR checksum\n"
    expect exchange("PUT m 1 7 0,1 0 2 {sum}\nab") == "ERR checksum\n"
    expect exchange("PUT m 1 7 0,0 0 2 {sum}\na") == ""  // The worker dies partway.
    expect send("STATUS m 1 7") == "OK saving 0 4"
    expect exchange("PUT m 1 7 0,0 0 2 {sum}\nab") == "OK\n"
  })
}

test "a piece that's outside the triangle needn't be sent, but may be" {
  with_server(() => {
    expect send("BEGIN m 1 7 2x2 1 lower 2x2 1x1") == "OK"
    expect put("m 1 7 0,1 0", "b") == "ERR size"
    for worker in ["0,0", "1,0", "1,1"] { expect put("m 1 7 {worker} 0", "a") == "OK" }
    expect send("STATUS m 1 7") == "OK sealed"
    expect put("m 1 7 0,1 0", "") == "OK"
  })
}

// ## Resuming

test "a worker is told which pieces to send, even after a power failure" {
  with_server(() => {
    expect send("BEGIN m 1 7 1025x1 1 general 1x2 64x64") == "OK"
    expect send("MISSING m 1 7 0,0 0") == "OK 0 1 2"
    expect put("m 1 7 0,0 1", "x".repeat(512)) == "OK"
    lose_power_and_restart()
    expect send("MISSING m 1 7 0,0 0") == "OK 0 2"
    expect send("MISSING m 1 7 0,0 1") == "OK 2" and send("MISSING m 1 7 0,0 9") == "OK"
    expect send("MISSING m 1 7 0,1 0") == "OK"  // It was dealt nothing.
    expect send("MISSING m 1 7 1,0 0") == "ERR outside"
  })
}

test "MISSING leaves out the other triangle, and lists 1,000 pieces at a time" {
  with_server(() => {
    expect send("BEGIN lower 1 7 1025x1025 8 lower 1x1 64x64") == "OK"
    expect send("MISSING lower 1 7 0,0 0") == "OK 0 1 2 4 5 8"
    expect send("BEGIN tall 1 7 513000x1 8 general 1x1 64x64") == "OK"
    expect send("MISSING tall 1 7 0,0 0").ends_with(" 998 999")
    expect send("MISSING tall 1 7 0,0 1000") == "OK 1000 1001"
  })
}

test "a large piece that's sent again is compared from its first byte to its last" {
  with_server(() => {
    expect send("BEGIN m 1 7 512x40 1 general 1x1 64x64") == "OK"
    saved = List.filled(512 * 40, u8(7))
    expect put("m 1 7 0,0 0", saved) == "OK"
    for at in [0, 4_096, saved.size / 2, saved.size - 1] {
      var changed = copy saved
      changed[at] = 8
      expect put("m 1 7 0,0 0", changed) == "ERR conflict"
    }

    expect put("m 1 7 0,0 0", saved) == "OK" and get("m 1 7 1x1 1x1 0,0 0") == saved
  })
}

test "a piece that's sent again with other bytes is refused, even if its CRC-64 is the same" {
  with_server(() => {
    saved = List.filled(9, u8(0))
    other: List<u8> = [0x85, 0x1e, 0x0e, 0xaf, 0x2b, 0xaf, 0xd8, 0x92, 0x01]
    expect crc.crc64(0, saved) == crc.crc64(0, other)
    expect send("BEGIN m 1 7 3x3 1 general 1x1 1x1") == "OK"
    expect put("m 1 7 0,0 0", saved) == "OK"
    expect put("m 1 7 0,0 0", other) == "ERR conflict"
    expect get("m 1 7 1x1 1x1 0,0 0") == saved
  })
}

test "a piece that's sent again is confirmed only once its file is sound" {
  with_server(() => {
    save("m 1 6", :four_bytes, "abcd")
    save("m 1 7", :four_bytes, "AB")
    file = piece_file(2, 0, "AB")
    if each(true, false) { write_file(file, "damaged!AB") } else { remove_file(file) }
    expect put("m 1 7 0,0 0", "XY") == "ERR conflict"
    expect put("m 1 7 0,0 0", "AB") == "OK" and send("STATUS m 1 7") == "OK saving 2 4"
    expect put("m 1 7 0,1 0", "CD") == "OK" and get_whole("m 1 7") == "ABCD"
  })
}

// ## Races

test "copies of one piece that arrive at once are counted once" {
  with_server(() => {
    expect begin("m 1 7", :four_bytes) == "OK"
    replies = simulate(only: [], () => tasks.map_index(3, _ => put("m 1 7 0,0 0", "ab")))
    expect replies == ["OK", "OK", "OK"]
    expect send("STATUS m 1 7") == "OK saving 2 4"
  })
}

test "when two uploads race with different bytes, the one that's confirmed is kept" {
  with_server(() => {
    save("m 1 7", :four_bytes, "ab")
    replies = simulate(only: [], () => tasks.map(["cd", "CD"], bytes => put("m 1 7 0,1 0", bytes)))
    expect replies.sorted() == ["ERR conflict", "OK"]
    expect get_whole("m 1 7") == if replies[0] == "OK" { "abcd" } else { "abCD" }
  })
}

test "when uploads race with different bytes, the refused ones leave no files" {
  with_server(() => {
    expect begin("m 1 7", :four_bytes) == "OK"
    letters: List<Text> = ["ab", "AB", "xy"]
    replies = simulate(only: [], () => tasks.map(letters, bytes => put("m 1 7 0,0 0", bytes)))
    expect replies.sorted() == ["ERR conflict", "ERR conflict", "OK"]
    wait(10s)
    for at, reply in replies {
      expect has_file(piece_file(1, 0, letters[at])) == (reply == "OK")
    }
  })
}

type Tenths = Int where 0 <= it <= 9
data TimedUpload { half: Half, variant: OneToThree, delay: Tenths }
type TimedUploads = List<TimedUpload> where it.size <= 6

test "however uploads overlap, the files are just the confirmed pieces" (uploads: TimedUploads) {
  set_time_limit(120s)
  with_server(() => {
    expect begin("m 1 7", :four_bytes) == "OK"
    set_disk_fault(:slow(50ms), optional: true)
    outcomes = tasks.map(uploads, upload => {
      wait(100ms * upload.delay)
      letters = "v{upload.variant}"
      (piece_file(1, upload.half, letters), put("m 1 7 0,{upload.half} 0", letters))
    })

    set_disk_fault(:ok)
    for (file, reply) in outcomes {
      expect reply == if has_file(file) { "OK" } else { "ERR conflict" }
    }

    files = outcomes.filter_map(((file, reply)) => if reply == "OK" { file } else { none })
    expect Set.of(files).size == Set.of(uploads.map(upload => upload.half)).size
  })
}

test "a piece that's being written when a new attempt begins isn't counted toward that" {
  with_server(() => {
    expect begin("m 1 7", :four_bytes) == "OK"
    set_disk_fault(:slow(1s))
    (reply, _) = tasks.all(
      () => put("m 1 7 0,0 0", "ab"),
      () => {
        wait(100ms)
        expect begin("m 2 7", :four_bytes) == "OK"
      },
    )
    set_disk_fault(:ok)
    expect reply == "ERR unknown" and send("STATUS m 2 7") == "OK saving 0 4"
    save("m 2 7", :four_bytes, "ABCD")
    wait(10s)
    expect get_whole("m 2 7") == "ABCD" and not has_file(piece_file(1, 0, "ab"))
  })
}

// ## Failures

// This runs many times, each with a different fault inside `simulate`: a crash, a power loss, a
// full disk or a failed sync, at each write and sync in turn.
test "whatever fails, one whole step can be read, and a confirmed piece is kept" {
  set_time_limit(120s)
  with_server(() => {
    save("m 1 6", :four_bytes, "abcd")
    expect begin("m 1 7", :four_bytes) == "OK"
    replies = simulate(() => {
      sent = tasks.map_index(2, worker => put("m 1 7 0,{worker} 0", ["AB", "CD"][worker]))
      wait(3s)  // Step 6 is swept in this time.
      sent
    })

    is_saved = List.filled_by(2, worker => send("MISSING m 1 7 0,{worker} 0") == "OK")
    for worker, reply in replies { expect reply != "OK" or is_saved[worker] }
    if is_saved == [true, true] {
      expect send("LATEST m") == "OK 1 7 2x2 1 general" and get_whole("m 1 7") == "ABCD"
    } else {
      expect send("LATEST m") == "OK 1 6 2x2 1 general" and get_whole("m 1 6") == "abcd"
    }

    // The workers send everything again.
    save("m 1 7", :four_bytes, "ABCD")
    lose_power_and_restart()
    wait(10s)
    expect get_whole("m 1 7") == "ABCD"
    expect not has_file(piece_file(1, 0, "ab")) and record_count() == 2
  })
}

test "whatever fails, an attempt that was confirmed keeps the one before it out" {
  set_time_limit(120s)
  with_server(() => {
    save("m 1 6", :four_bytes, "abcd")
    save("m 1 7", :four_bytes, "ef")
    reply = simulate(() => begin("m 2 7", :four_bytes))
    if reply == "OK" { expect put("m 1 7 0,1 0", "gh") == "ERR unknown" }
    expect get_whole("m 1 6") == "abcd"
    save("m 2 7", :four_bytes, "EFGH")
    expect get_whole("m 2 7") == "EFGH"
  })
}
