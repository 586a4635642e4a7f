// Giving up an unfinished step.
import tasks
import server/scenarios { power_loss, set_disk_fault, start, wait }
import ./client {
  begin, exchange, four_bytes, get_pair, get_whole, put, put_columns, save, send, two_bytes,
}
import ./operator {
  has_file, kill_and_restart, lose_power_and_restart, piece_file, record_count, with_server,
}

with scenarios

test "a half-saved step that's given up is unknown and is swept, and the sealed one stays" {
  with_server(() => {
    save("job 1 6", :two_bytes, "ab")
    save("job 1 7", :two_bytes, "A")
    expect begin("job 1 8", :two_bytes) == "ERR busy" and has_file(piece_file(2, 0, "A"))
    expect send("ABANDON job 1 7") == "OK"
    expect send("STATUS job 1 7") == "ERR unknown"
      and send("MISSING job 1 7 0,1 0") == "ERR unknown"
    expect put("job 1 7 0,1 0", "B") == "ERR unknown" and put("job 1 7 0,0 0", "A") == "ERR unknown"
    expect send("SHARE job 1 7 1x1 1x1 0,0") == "ERR unknown"
    expect get_whole("job 1 7") == "ERR unknown"
    expect send("LATEST job") == "OK 1 6 1x2 1 general" and get_whole("job 1 6") == "ab"
    wait(10s)
    expect not has_file(piece_file(2, 0, "A")) and record_count() == 2
  })
}

test "a step that was given up stays gone after a crash, and the job goes on to the next" {
  with_server(() => {
    save("job 1 6", :two_bytes, "ab")
    save("job 1 7", :two_bytes, "A")
    expect send("ABANDON job 1 7") == "OK"
    wait(each(0s, 10s))  // The crash comes before the sweep, or after it.
    kill_and_restart()
    expect send("STATUS job 1 7") == "ERR unknown" and send("ABANDON job 1 7") == "ERR unknown"
    expect begin("job 1 8", :two_bytes) == "OK" and send("STATUS job 1 8") == "OK saving 0 2"
  })
}

test "ABANDON is refused for any step but its owner's unfinished one, and changes nothing" {
  with_server(() => {
    save("job 1 6", :two_bytes, "ab")
    save("job 1 7", :two_bytes, "A")
    expect send("ABANDON job 1 7") == "OK"
    expect begin("job 1 8", :two_bytes) == "OK"
    expect send("ABANDON job 1 6") == "ERR sealed"
    for other in ["job 1 9", "job 2 8", "other 1 8", "job 2 6"] {
      expect send("ABANDON {other}") == "ERR unknown"
    }

    expect send("ABANDON job 1 8", "bob") == "ERR unknown"
    expect send("ABANDON job 1 6", "bob") == "ERR unknown"
    expect send("ABANDON job") == "ERR bad" and send("ABANDON job/fock 1 8") == "ERR bad"
    expect send("STATUS job 1 8") == "OK saving 0 2" and scenarios.stored_rows("series").size == 1
    put_columns("job 1 8", :two_bytes, "cd")
    expect send("ABANDON job 1 8") == "ERR sealed" and get_whole("job 1 8") == "cd"
  })
}

test "a job that gives up a mistyped attempt goes on with its own" {
  with_server(() => {
    save("job 1 8", :two_bytes, "cd")
    expect begin("job 900 9", :two_bytes) == "OK"
    expect begin("job 1 9", :two_bytes) == "ERR stale"
    expect send("ABANDON job 900 9") == "OK" and begin("job 1 9", :two_bytes) == "OK"
    put_columns("job 1 9", :two_bytes, "ef")
    expect send("LATEST job") == "OK 1 9 1x2 1 general"
    wait(10s)
    expect get_whole("job 1 9") == "ef" and record_count() == 2
  })
}

test "giving up a set discards its complete matrices too" {
  with_server(() => {
    save("job 1 9", :two_bytes, "ef")
    expect send("BEGINSET job 1 10 fock {two_bytes} density {two_bytes}") == "OK"
    put_columns("job/fock 1 10", :two_bytes, "gh")
    expect send("ABANDON job 1 10") == "OK" and send("STATUS job/fock 1 10") == "ERR unknown"
    expect send("LATEST job") == "OK 1 9 1x2 1 general"
    expect send("BEGINSET job 2 10 fock {two_bytes} density {two_bytes}") == "OK"
    expect send("MISSING job/fock 2 10 0,0 0") == "OK 0"
    wait(10s)
    expect get_whole("job 1 9") == "ef" and record_count() == 2
  })
}

test "a name's first step can be given up, and that leaves the other names alone" {
  with_server(() => {
    save("job 1 9", :two_bytes, "ef")
    expect send("BEGINSET job 2 10 fock {two_bytes} density {two_bytes}") == "OK"
    expect begin("new 1 1", :two_bytes) == "OK" and send("ABANDON new 1 1") == "OK"
    expect send("LATEST new") == "ERR unknown" and begin("new 1 2", :two_bytes) == "OK"
    expect send("STATUS job 2 10") == "OK saving 0 4"
    wait(10s)
    expect get_whole("job 1 9") == "ef" and record_count() == 2
  })
}

test "a slow worker can't bring back a step that was given up, or mix it into a second try" {
  with_server(() => {
    expect begin("m 1 7", :four_bytes) == "OK"
    expect put("m 1 7 0,0 0", "ab") == "OK" and send("ABANDON m 1 7") == "OK"
    lose_power_and_restart()
    expect begin("m 1 7", :four_bytes) == "ERR stale"
    expect send("BEGINSET m 1 7 a {four_bytes}") == "ERR stale"
    expect put("m 1 7 0,0 0", "ab") == "ERR unknown"

    // Giving up other steps doesn't make the server forget it.
    for version in ["1 8", "900 7"] {
      expect begin("m {version}", :four_bytes) == "OK"
      expect send("ABANDON m {version}") == "OK"
    }

    expect begin("m 1 7", :four_bytes) == "ERR stale"
    expect send("BEGIN m 1 7 {four_bytes}", "bob") == "OK"
    expect send("DROP m") == "OK" and begin("m 1 7", :four_bytes) == "OK"
  })
}

test "a job can save the step that a mistyped attempt displaced, from its start" {
  with_server(() => {
    save("m 1 7", :four_bytes, "AB")
    expect begin("m 900 7", :four_bytes) == "OK"
    expect send("ABANDON m 900 7") == "OK" and send("STATUS m 1 7") == "ERR unknown"
    expect begin("m 1 7", :four_bytes) == "OK"
    expect send("STATUS m 1 7") == "OK saving 0 4"
    save("m 1 7", :four_bytes, "ABCD")
    wait(10s)
    expect get_whole("m 1 7") == "ABCD"
  })
}

test "the connection stays open when ABANDON is refused" {
  with_server(() => {
    save("m 1 6", :four_bytes, "abcd")
    expect exchange("ABANDON m 1 6\nABANDON m 1 7\nSTATUS m 1 6\n")
      == "ERR sealed\nERR unknown\nOK sealed\n"
  })
}

test "workers that all give up a step and begin the next at once give up only that step" {
  with_server(() => {
    save("m 1 6", :four_bytes, "abcd")
    expect begin("m 1 7", :four_bytes) == "OK"
    replies = simulate(only: [], () => tasks.map_index(2, worker => [
      send("ABANDON m 1 7"),
      begin("m 1 8", :four_bytes),
      put("m 1 8 0,{worker} 0", ["AB", "CD"][worker]),
    ]))
    expect replies.sorted() == [["ERR unknown", "OK", "OK"], ["OK", "OK", "OK"]]
    expect get_whole("m 1 8") == "ABCD"
  })
}

// ## Racing with the last piece

// Leaves step 7 one piece short of replacing step 6.
fn save_all_but_the_last_piece() {
  save("job 1 6", :pair, "abcdefgh")
  save("job 1 7", :pair, "ABCDEF")
}

fn put_last_piece() -> Text { put("job/b 1 7 0,1 0", "GH") }

fn expect_step_7_sealed() {
  expect get_pair("job 1 7") == "ABCDEFGH" and send("STATUS job 1 6") == "ERR unknown"
}

fn expect_step_7_given_up() {
  expect get_pair("job 1 6") == "abcdefgh" and begin("job 1 7", :pair) == "ERR stale"
  expect send("STATUS job 1 7") == "ERR unknown"
  expect not has_file(piece_file(3, 0, "AB")) and not has_file(piece_file(4, 1, "GH"))
}

test "of ABANDON and the last piece, just one takes effect, however they overlap" {
  set_time_limit(120s)
  delay = 250ms * each(0..=16)
  with_server(() => {
    save_all_but_the_last_piece()
    set_disk_fault(:slow(1s))
    replies = tasks.all(
      () => put_last_piece(),
      () => {
        wait(delay)
        send("ABANDON job 1 7")
      },
    )
    set_disk_fault(:ok)
    wait(10s)

    // The delays reach from before the piece is written until after it's recorded.
    if delay == 0s { expect replies.1 == "OK" }
    if delay == 4s { expect replies.0 == "OK" }
    if replies.0 == "OK" {
      expect replies.1 == "ERR sealed"
      expect_step_7_sealed()
    } else {
      expect replies == ("ERR unknown", "OK")
      expect_step_7_given_up()
    }
  })
}

// Each worker would act on its reply, so that mustn't tell of a change that isn't on disk yet.
test "what a refused ABANDON says of the step is still true after a power failure" {
  set_time_limit(120s)
  delay = 500ms * each(1..=8)
  is_after_last_piece = each(true, false)
  with_server(() => {
    save_all_but_the_last_piece()
    set_disk_fault(:slow(1s))
    (_, reply) = tasks.all(
      () => if is_after_last_piece { put_last_piece() } else { send("ABANDON job 1 7") },
      () => {
        wait(delay)
        answer = send("ABANDON job 1 7")
        power_loss()
        answer
      },
    )
    set_disk_fault(:ok)
    start([])
    wait(10s)
    expect reply is "OK" | "ERR sealed" | "ERR unknown"
    if reply == "ERR sealed" { expect_step_7_sealed() } else { expect_step_7_given_up() }
  })
}

test "whatever fails, ABANDON and the last piece each keep to what they replied" {
  set_time_limit(120s)
  with_server(() => {
    save_all_but_the_last_piece()
    (to_put, to_abandon) = simulate(() => {
      sent = tasks.all(() => put_last_piece(), () => send("ABANDON job 1 7"))
      wait(3s)  // One of the steps is swept in this time.
      sent
    })

    lose_power_and_restart()
    wait(10s)
    status = send("STATUS job 1 7")
    if to_put == "OK" or to_abandon == "ERR sealed" { expect status == "OK sealed" }
    if to_abandon == "OK" or to_put == "ERR unknown" { expect status == "ERR unknown" }
    match status {
      "OK sealed" => expect_step_7_sealed()
      "ERR unknown" => expect_step_7_given_up()
      else => {
        expect status == "OK saving 6 8" and get_pair("job 1 6") == "abcdefgh"
        expect put_last_piece() == "OK"
        expect_step_7_sealed()
      }
    }
  })
}
