// The files and the records of discarded steps are removed in the background.
import io
import tasks
import server/scenarios { set_disk_fault, wait, write_bytes }
import ./client { get_whole, put, put_request, save, send, token_of }
import ./drawn { OneToThree }
import ./operator { by_hand, deny, files_in, has_file, piece_file, record_count, with_server }

with scenarios

test "replaced and displaced checkpoints are swept, and those in use are kept" {
  with_server(() => {
    save("m 1 6", :four_bytes, "abcd")
    save("m 1 7", :four_bytes, "efgh")
    for attempt in [1, 2] { save("m {attempt} 8", :four_bytes, "ij") }

    wait(10s)
    expect not has_file(piece_file(1, 0, "ab")) and not has_file(piece_file(3, 0, "ij"))
    expect record_count() == 3
    expect get_whole("m 1 7") == "efgh"
    expect put("m 2 8 0,1 0", "kl") == "OK" and get_whole("m 2 8") == "ijkl"
  })
}

test "dropping a name frees it, and only its owner can" {
  with_server(() => {
    save("m 5 6", :four_bytes, "abcd")
    expect send("DROP m", "bob") == "OK" and get_whole("m 5 6") == "abcd"
    expect send("DROP m") == "OK" and send("LATEST m") == "ERR unknown"
    save("m 1 1", :four_bytes, "efgh")
    wait(10s)
    expect not has_file(piece_file(1, 0, "ab")) and get_whole("m 1 1") == "efgh"
  })
}

// Requests share their syncs, so a sweeper that waits for one for each checkpoint falls behind.
test "on a slow disk, names that are dropped together are swept together" {
  with_server(() => {
    _ = tasks.map_index(40, number => save("m{number} 1 6", :four_bytes, "abcd"))
    set_disk_fault(:slow(300ms))
    _ = tasks.map_index(40, number => { expect send("DROP m{number}") == "OK" })
    wait(6s)
    set_disk_fault(:ok)
    for id in 1..=40 { expect not has_file(piece_file(id, 0, "ab")) }
    expect record_count() == 0
  })
}

test "a checkpoint whose folder has been lost is still forgotten once it's dropped" {
  with_server(() => {
    save("m 1 6", :four_bytes, "abcd")
    by_hand(() => io.remove_tree("data/pieces/1"))
    expect get_whole("m 1 6") == "ERR damaged" and send("DROP m") == "OK"
    wait(10s)
    expect record_count() == 0
  })
}

test "files that can't be removed don't stop the saves, and go once they can" {
  with_server(() => {
    save("job 1 1", :two_bytes, "ab")
    deny([piece_file(1, 0, "a")])
    for step in 2..=4 { save("job 1 {step}", :two_bytes, "cd") }
    wait(3s)
    expect files_in("data/pieces").size == 3 and has_file(piece_file(1, 0, "a"))
    deny([])
    wait(5s)
    expect files_in("data/pieces").size == 2 and get_whole("job 1 4") == "cd"
  })
}

// ## Saving without a pause

// How a job gets rid of each step's pieces.
type Discarding = replace | displace | abandon | drop

data Job { discarding: Discarding, pieces: OneToThree, columns: OneToThree }
type Jobs = List<Job> where it.size <= 3

fn Job.piece_size(self) -> Size { 512 * @columns }

// A step is only completed if it's to replace the last.
fn Job.requests(self, name: Str, step: Int) -> List<List<u8>> {
  target = "{name} {step} {step}"
  rows = 512 * (@pieces + Int(@discarding is not :replace))
  var requests: List<List<u8>> = [
    concat(["BEGIN {target} {rows}x{@columns} 1 general 1x1 64x64\n"]),
  ]
  for number in 0..@pieces {
    requests.push(put_request("{target} 0,0 {number}", List.filled(@piece_size(), u8(7))))
  }

  match @discarding {
    :replace | :displace => {}
    :abandon => requests.push(concat(["ABANDON {target}\n"]))
    :drop => requests.push(concat(["DROP {name}\n"]))
  }

  requests
}

// Sends all of its requests without waiting for the replies, so there's no pause between steps.
fn Job.run(self, name: Str, steps: Size) {
  requests = List.filled_by(steps, step => @requests(name, step)).flatten()
  _ = write_bytes(name, "AUTH {token_of("ann")}\n", 10s)
  expected = "OK\n".repeat(requests.size)
  replies = scenarios.write_bytes_until(name, requests.flatten(), 60s, reply => {
    reply.bytes().size >= expected.size
  })

  expect replies.bytes() == expected
}

// Returns the most bytes that the pieces' files took at once.
fn peak_use_during(work: fn()) -> Int {
  var peak = 0
  _ = tasks.race(
    () => while tasks.sleep(10ms) is :woke {
      peak = max(peak, files_in("data/pieces").values().sum(bytes => bytes.size))
    },
    work,
  )

  peak
}

test "however jobs discard their steps, the pieces take no more than two steps of each" (
  jobs: Jobs,
) {
  set_time_limit(120s)
  with_server(() => {
    peak = peak_use_during(() => {
      _ = tasks.map_index(jobs.size, at => jobs[at].run("job{at}", 10))
    })

    // A file has 8 more bytes for each column, and each job may have one more piece on its way.
    expect peak <= jobs.sum(job => (2 * job.pieces + 1) * (job.piece_size() + 8 * job.columns))
  })
}
