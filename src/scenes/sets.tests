// Several matrices that are sealed together as one step.
import crc
import tasks
import server/scenarios { remove_file, set_disk_fault, wait }
import ./client { begin, exchange, get, get_pair, get_whole, one_byte, put, save, send }
import ./operator {
  has_file, kill_and_restart, lose_power_and_restart, piece_file, record_count, with_server,
}

with scenarios

const fock = "fock 2x2 1 lower 1x2 1x1"
const density = "density 1x2 2 general 1x1 1x1"

// Begins a set of those two as "job", and sends all of fock. Density gets the first id.
fn save_fock_alone(version: Str, letters: Str) {
  expect send("BEGINSET job {version} {fock} {density}") == "OK"
  expect put("job/fock {version} 0,0 0", letters[..2]) == "OK"
  expect put("job/fock {version} 0,1 0", letters[2..]) == "OK"
}

fn seal_step_6() {
  save_fock_alone("1 6", "abc")
  expect put("job/density 1 6 0,0 0", "wxyz") == "OK"
}

fn expect_step_6() {
  expect send("STATUS job/fock 1 6") == "OK sealed" and send("STATUS job 1 6") == "OK sealed"
  expect send("LATEST job") == "OK 1 6 density 1x2 2 general fock 2x2 1 lower"
  expect get_whole("job/fock 1 6") == "abbc"
  expect send("SHARE job/density 1 6 1x2 1x1 0,1") == "OK 1x1 1"
  expect get("job/density 1 6 1x2 1x1 0,1 0") == "yz"
}

test "no matrix of a set can be read until the last piece of all of them is in" {
  with_server(() => {
    expect send("BEGINSET job 1 6 {fock} {density}") == "OK"
    expect send("STATUS job 1 6") == "OK saving 0 5"
    expect put("job/fock 1 6 0,0 0", "ab") == "OK" and put("job/fock 1 6 0,1 0", "c") == "OK"
    expect send("STATUS job/fock 1 6") == "OK saving 3 3"
    expect send("STATUS job/density 1 6") == "OK saving 0 2"
    expect send("STATUS job 1 6") == "OK saving 3 5"
    expect get_whole("job/fock 1 6") == "ERR unsealed"
    expect send("SHARE job/fock 1 6 1x1 1x1 0,0") == "ERR unsealed"
    expect send("LATEST job") == "ERR unknown"

    expect put("job/density 1 6 0,0 0", "wxyz") == "OK"
    expect_step_6()
    expect has_file(piece_file(1, 0, "wxyz")) and has_file(piece_file(2, 0, "ab"))
  })
}

test "a crash between two matrices keeps both steps, and a higher attempt discards the new one" {
  with_server(() => {
    seal_step_6()
    save_fock_alone("1 7", "ABC")
    kill_and_restart()
    expect_step_6()
    expect send("MISSING job/fock 1 7 0,0 0") == "OK"
    expect send("MISSING job/density 1 7 0,0 0") == "OK 0"
    expect send("BEGINSET job 1 8 {fock} {density}") == "ERR busy"
    expect send("BEGINSET job 2 7 {density} {fock}") == "OK"
    expect send("STATUS job 2 7") == "OK saving 0 5"
    expect put("job/density 1 7 0,0 0", "WXYZ") == "ERR unknown"
    expect_step_6()
  })
}

test "a request that doesn't fit a set is refused, and changes nothing" {
  with_server(() => {
    seal_step_6()
    expect send("BEGINSET job 2 7 {density} {fock}") == "OK"
    expect send("BEGINSET job 2 7 {fock} {density}") == "OK"
    expect send("BEGINSET job 2 7 {fock}") == "ERR mismatch"
    expect send("BEGIN job 2 7 2x2 1 lower 1x2 1x1") == "ERR mismatch"
    expect send("MISSING job 2 7 0,0 0") == "ERR unknown"
    expect send("STATUS job/overlap 2 7") == "ERR unknown"
    expect send("BEGINSET job 3 7") == "ERR bad"
    expect send("BEGINSET job 3 7 {fock} {fock}") == "ERR bad"
    expect send("LATEST job/fock") == "ERR bad" and send("DROP job/fock") == "ERR bad"
    expect send("STATUS job 2 7") == "OK saving 0 5"
    expect_step_6()
  })
}

test "a single matrix replaces all of a set, whose files are swept with those of displaced ones" {
  with_server(() => {
    seal_step_6()
    save_fock_alone("1 7", "ABC")
    kill_and_restart()
    expect send("BEGINSET job 2 7 {density} {fock}") == "OK"
    expect send("BEGIN job 3 7 {one_byte}") == "OK" and put("job 3 7 0,0 0", "q") == "OK"
    expect send("LATEST job") == "OK 3 7 1x1 1 general"
    expect send("STATUS job/fock 1 6") == "ERR unknown"
    expect send("STATUS job/fock 3 7") == "ERR unknown"
    wait(10s)
    expect record_count() == 1
    expect not has_file(piece_file(1, 0, "wxyz"))
    expect not has_file(piece_file(2, 0, "ab")) and not has_file(piece_file(4, 0, "AB"))
  })
}

test "a set that replaces a single matrix tells its labels apart by case, and is dropped whole" {
  with_server(() => {
    expect send("BEGIN job 3 7 {one_byte}") == "OK" and put("job 3 7 0,0 0", "q") == "OK"
    expect send("BEGINSET job 3 8 a {one_byte} B {one_byte}") == "OK"
    expect put("job/a 3 8 0,0 0", "q") == "OK" and send("MISSING job/B 3 8 0,0 0") == "OK 0"
    expect put("job/B 3 8 0,0 0", "r") == "OK"
    expect send("LATEST job") == "OK 3 8 B 1x1 1 general a 1x1 1 general"
    expect get_whole("job/a 3 8") == "q" and get_whole("job/B 3 8") == "r"
    expect send("STATUS job/a 3 8", "bob") == "ERR unknown"
    expect send("DROP job") == "OK" and send("STATUS job/a 3 8") == "ERR unknown"
  })
}

test "a set of one matrix isn't a single matrix, and neither answers for the other" {
  with_server(() => {
    expect send("BEGIN single 1 1 {one_byte}") == "OK"
    expect send("BEGINSET set 1 1 a {one_byte}") == "OK"
    if each(true, false) {
      expect put("single 1 1 0,0 0", "q") == "OK" and put("set/a 1 1 0,0 0", "q") == "OK"
    }

    expect send("BEGINSET single 1 1 a {one_byte}") == "ERR mismatch"
    expect send("BEGIN set 1 1 {one_byte}") == "ERR mismatch"
    expect send("BEGINSET set 1 1 A {one_byte}") == "ERR mismatch"
    expect send("BEGINSET set 1 1 a 1x1 1 general 1x1 1x2") == "ERR mismatch"
    for name in ["single/a", "set", "set/A"] {
      expect send("MISSING {name} 1 1 0,0 0") == "ERR unknown"
      expect put("{name} 1 1 0,0 0", "q") == "ERR unknown"
      expect send("SHARE {name} 1 1 1x1 1x1 0,0") == "ERR unknown"
      expect get_whole("{name} 1 1") == "ERR unknown"
    }
  })
}

test "a piece is refused if its label changed on the way" {
  with_server(() => {
    expect send("BEGINSET job 1 1 a {one_byte} b {one_byte}") == "OK"
    sum = crc.crc32(0, "PUT job/a 1 1 0,0 0 1q")
    expect exchange("PUT job/b 1 1 0,0 0 1 {sum}\nq") == "ERR checksum\n"
    expect send("STATUS job 1 1") == "OK saving 0 2"
  })
}

// ## Limits

// The name and the labels are as long as they can be.
fn wide_set(name: Int, count: Int, matrix: Str, version: Str = "1 1") -> Text {
  members = List.filled_by(count, label => "{label.zero_pad(32)} {matrix}")
  "BEGINSET {"{name}".pad_start(128, 'n')} {version} {members.join(" ")}"
}

test "a set has up to 64 matrices, and each is one of the owner's 2,000 checkpoints" {
  with_server(() => {
    matrix = "1x1 1 general 65536x65536 16777216x16777216"
    expect send(wide_set(0, 64, matrix)) == "OK" and send(wide_set(0, 65, matrix)) == "ERR bad"
    for name in 1..=30 { expect send(wide_set(name, 64, matrix)) == "OK" }
    expect send(wide_set(31, 17, matrix)) == "ERR full" and send(wide_set(31, 16, matrix)) == "OK"
  })
}

test "the longest BEGINSET is understood, and a line that's over its limit is bad" {
  with_server(() => {
    largest = "16777216x16777216 32 general 65536x65536 16777216x16777216"
    longest = wide_set(0, 64, largest, "{Int.max_value()} {Int.max_value()}")
    expect longest.size == 6_065 and send(longest) == "ERR full"
    expect send("BEGINSET job 1 {"0".repeat(8_192)} a {one_byte}") == "ERR bad"
    expect send("BEGIN job 1 {"0".repeat(1_024)} {one_byte}") == "ERR bad"
  })
}

// ## Races and failures

test "workers that begin a set and send all of its pieces at once each fill their own place" {
  with_server(() => {
    pieces: List<(Text, Int)> = [("a", 0), ("a", 1), ("b", 0), ("b", 1), ("b", 1)]
    replies = simulate(only: [], () => tasks.map(pieces, ((label, worker)) => [
      begin("job 1 7", :pair),
      put("job/{label} 1 7 0,{worker} 0", "{label}{worker}"),
    ]))
    expect replies.all(both => both == ["OK", "OK"])
    expect get_pair("job 1 7") == "a0a1b0b1"
  })
}

test "a reader never finds one matrix of a set replaced before the other" {
  with_server(() => {
    save("job 1 6", :pair, "abcdefgh")
    save("job 1 7", :pair, "ABCDEF")
    (old_step, new_step, _) = simulate(
      only: [],
      () => tasks.all(
        () => get_pair("job 1 6"),
        () => get_pair("job 1 7"),
        () => put("job/b 1 7 0,1 0", "GH"),
      ),
    )

    // "a" is read first, so the seal may come before both reads, between them or after them.
    expect old_step is "ERR unknownERR unknown" | "abcdERR unknown" | "abcdefgh"
    expect new_step is "ABCDEFGH" | "ERR unsealedEFGH" | "ERR unsealedERR unsealed"
    expect get_pair("job 1 7") == "ABCDEFGH"
  })
}

test "a set's last piece that's being written when a new attempt begins seals nothing" {
  with_server(() => {
    save("job 1 6", :pair, "abcdefgh")
    save("job 1 7", :pair, "ABCDEF")
    set_disk_fault(:slow(1s))
    replies = tasks.all(
      () => put("job/b 1 7 0,1 0", "GH"),
      () => {
        wait(100ms)
        begin("job 2 7", :pair)
      },
    )
    set_disk_fault(:ok)
    expect replies == ("ERR unknown", "OK") and send("STATUS job 2 7") == "OK saving 0 8"
    wait(10s)
    expect get_pair("job 1 6") == "abcdefgh" and not has_file(piece_file(3, 0, "AB"))
  })
}

test "a complete matrix of an unfinished set is kept, and its pieces can be sent again" {
  with_server(() => {
    save("job 1 7", :pair, "ABCD")
    wait(10s)
    remove_file(piece_file(1, 0, "AB"))
    expect put("job/a 1 7 0,0 0", "XY") == "ERR conflict" and put("job/a 1 7 0,0 0", "AB") == "OK"
    expect send("STATUS job 1 7") == "OK saving 4 8"
    expect put("job/b 1 7 0,0 0", "AB") == "OK" and put("job/b 1 7 0,1 0", "GH") == "OK"
    expect get_pair("job 1 7") == "ABCDABGH"
  })
}

test "whatever fails, all of a set's matrices can be read from one step" {
  set_time_limit(120s)
  with_server(() => {
    save("job 1 6", :pair, "abcdefgh")
    save("job 1 7", :pair, "AB")
    expect put("job/b 1 7 0,0 0", "EF") == "OK"
    last_pieces: List<(Text, Text)> = [("job/a 1 7 0,1 0", "CD"), ("job/b 1 7 0,1 0", "GH")]
    replies = simulate(() => {
      sent = tasks.map(last_pieces, ((piece, letters)) => put(piece, letters))
      wait(3s)  // Step 6 is swept in this time.
      sent
    })

    is_saved = last_pieces.map(((piece, _)) => send("MISSING {piece}") == "OK")
    for at, reply in replies { expect reply != "OK" or is_saved[at] }
    if is_saved == [true, true] {
      expect send("LATEST job") == "OK 1 7 a 2x2 1 general b 2x2 1 general"
      expect get_pair("job 1 7") == "ABCDEFGH"
    } else {
      expect send("LATEST job") == "OK 1 6 a 2x2 1 general b 2x2 1 general"
      expect get_pair("job 1 6") == "abcdefgh" and get_pair("job 1 7") == "ERR unsealedERR unsealed"
    }

    save("job 1 7", :pair, "ABCDEFGH")
    lose_power_and_restart()
    wait(10s)
    expect get_pair("job 1 7") == "ABCDEFGH" and record_count() == 4
    expect not has_file(piece_file(1, 0, "ab")) and not has_file(piece_file(2, 0, "ef"))
  })
}
