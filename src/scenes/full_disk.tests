// A full disk refuses pieces, and a request can always free it.
import tasks
import server/scenarios { kill, power_loss, set_disk_fault, start, wait }
import ./client { begin, get_whole, one_byte, put, save, send, two_bytes }
import ./operator { files_in, has_file, leave_free, move, piece_file, record_count, with_server }

with scenarios

test "a full disk refuses the piece, and the sealed checkpoint can still be read" {
  with_server(() => {
    save("m 1 6", :four_bytes, "abcd")
    expect begin("m 1 7", :four_bytes) == "OK"
    set_disk_fault(:full)
    expect put("m 1 7 0,0 0", "AB") == "ERR full" and get_whole("m 1 6") == "abcd"
    set_disk_fault(:ok)
    save("m 1 7", :four_bytes, "ABCD")
    expect get_whole("m 1 7") == "ABCD"
  })
}

test "on a full disk, a name can still be dropped, and its files are swept" {
  with_server(() => {
    save("m 1 6", :four_bytes, "abcd")
    leave_free(0)
    expect send("BEGIN other 1 1 {one_byte}") == "ERR full"
    expect send("DROP m") == "OK" and send("LATEST m") == "ERR unknown"
    wait(10s)
    expect not has_file(piece_file(1, 0, "ab")) and record_count() == 0
  })
}

test "on a full disk, a step can still be given up, and its files are swept" {
  with_server(() => {
    save("m 1 6", :four_bytes, "abcd")
    save("m 1 7", :four_bytes, "AB")
    leave_free(0)
    expect send("BEGIN other 1 1 {one_byte}") == "ERR full"
    expect send("ABANDON m 1 7") == "OK"
    wait(10s)
    expect not has_file(piece_file(2, 0, "AB")) and get_whole("m 1 6") == "abcd"
  })
}

// ## After a crash

// Seals "old 1 1" and "j 1 1", and begins "j 1 2" with pieces of 256 KiB. Their ids are 1 to 3.
fn begin_a_large_step() {
  save("old 1 1", :two_bytes, "xy")
  save("j 1 1", :two_bytes, "ab")
  expect send("BEGIN j 1 2 512x512000 1 general 1x1 64x64") == "OK"
}

fn put_large(number: Int) -> Text { put("j 1 2 0,0 {number}", List.filled(512 * 512, u8(7))) }

// The store is then left with a record that may not have been synced, so it has to be copied.
fn kill_during(request: fn() -> Text, after: Duration) {
  set_disk_fault(:slow(1s), optional: true)
  _ = tasks.all(request, () => {
    wait(after)
    kill()
  })

  set_disk_fault(:ok)
}

type Freeing = abandon | drop | begin

fn Freeing.expect_to_work(self) {
  (request, freed) = match self {
    :abandon => ("ABANDON j 1 2", 3)
    :drop => ("DROP old", 1)
    :begin => ("BEGIN j 2 2 {two_bytes}", 3)
  }

  expect not files_in("data/pieces/{freed}").is_empty() and send(request) == "OK"
  if self is :begin { expect send(request) == "OK" }  // The job's other workers send it too.
  expect scenarios.becomes_true(5s, () => files_in("data/pieces/{freed}").is_empty())
  expect get_whole("j 1 1") == "ab"
}

test "after a kill on a full disk, ABANDON, DROP and a higher attempt each free space" {
  set_time_limit(120s)
  freeing = each(Freeing.all)
  with_server(() => {
    begin_a_large_step()
    expect put_large(0) == "OK"
    kill_during(() => put_large(1), 3500ms)
    leave_free(0)
    start([])
    freeing.expect_to_work()
    if freeing is not :drop { save("j 2 2", :two_bytes, "cd") }
  })
}

// ## However it came to be full

type Quarters = Int where 0 <= it <= 20
type Stop = kill_during_a_save(Quarters) | lose_power | shut_down
type Stops = List<Stop> where it.size <= 3

// Sends pieces from this one on until one is refused, and returns its number. Smaller files then
// take what's left.
fn fill_the_disk(from: Int) -> Int {
  var number = from
  while put_large(number) == "OK" { number += 1 }
  leave_free(0)
  expect put_large(number) == "ERR full"
  number
}

// On the small disk, the store keeps no room of its own.
test "however the disk was filled and the server stopped, a request frees it" (
  is_disk_small: Bool,
  stops: Stops,
  freeing: Freeing,
) {
  set_time_limit(120s)
  with_server(() => {
    if is_disk_small {
      scenarios.send_sigterm()
      move("data", "away")
      leave_free(8 << 20)
      start([])
    }

    begin_a_large_step()
    leave_free(1 << 20)
    var next = 0
    for stop in stops {
      match stop {
        :kill_during_a_save(quarters) => kill_during(() => put_large(next), 250ms * quarters)
        :lose_power => power_loss()
        :shut_down => scenarios.send_sigterm()
      }

      start([])
      next = fill_the_disk(next)
    }

    // The workers keep trying meanwhile.
    unsent = fill_the_disk(next)
    _ = tasks.all(
      () => freeing.expect_to_work(),
      () => tasks.map_index(2, worker => List.filled_by(2, _ => put_large(unsent + worker))),
    )
  })
}
