// Moving or replacing the data folder under a running server.
import file_details
import io
import server/scenarios { start, wait, write_file }
import ./client { begin, get_whole, put, save, send }
import ./drawn { SomeWork }
import ./operator { by_hand, files_in, move, start_on, with_server }

with scenarios

// Seals "job 1 1" as "ab", and copies the stopped server's folder to "copy".
fn seal_and_keep_a_copy(folder: Str) {
  save("job 1 1", :two_bytes, "ab")
  scenarios.send_sigterm()
  for name, bytes in files_in(folder) { write_file("copy/{name}", bytes) }
  start([])
}

fn point_link_at(folder: Path) {
  by_hand(() => {
    io.remove("link")
    file_details.make_symlink(folder, "link")
  })
}

test "a copy that's put in the running server's place keeps its sealed checkpoint" {
  with_server(() => {
    seal_and_keep_a_copy("data")
    save("job 1 2", :two_bytes, "cd")
    wait(3s)
    move("data", "moved")
    move("copy", "data")
    wait(3s)
    start([])
    expect send("LATEST job") == "OK 1 1 1x2 1 general" and get_whole("job 1 1") == "ab"
    start_on("moved")
    expect get_whole("job 1 2") == "cd"
  })
}

test "a copy that the running server's link is pointed at keeps its sealed checkpoint" {
  with_server(() => {
    point_link_at("data")
    start_on("link")
    seal_and_keep_a_copy("data")
    save("job 1 2", :two_bytes, "cd")
    wait(3s)
    point_link_at("copy")
    wait(3s)
    start([])
    expect send("LATEST job") == "OK 1 1 1x2 1 general" and get_whole("job 1 1") == "ab"
    start_on("data")
    expect get_whole("job 1 2") == "cd"
  })
}

test "if the data folder is renamed during a save, it keeps a whole step" {
  with_server(() => {
    save("job 1 1", :two_bytes, "ab")
    save("job 1 2", :two_bytes, "c")
    move("data", "moved")
    reply = put("job 1 2 0,1 0", "d")
    wait(3s)
    start_on("moved")
    expect reply is "OK" | "ERR down"
    is_replaced = reply == "OK" or send("STATUS job 1 2") == "OK sealed"
    (version, letters) = if is_replaced { ("1 2", "cd") } else { ("1 1", "ab") }
    expect send("LATEST job") == "OK {version} 1x2 1 general"
    expect get_whole("job {version}") == letters
    by_hand(() => { expect not io.exists("data") })
  })
}

test "a server whose folder is renamed only reads, and writes again once it's put back" {
  with_server(() => {
    save("job 1 1", :two_bytes, "ab")
    move("data", "moved")
    wait(3s)
    expect begin("job 1 2", :two_bytes) == "ERR down" and get_whole("job 1 1") == "ab"
    move("moved", "data")
    wait(10s)
    save("job 1 2", :two_bytes, "cd")
    expect get_whole("job 1 2") == "cd"
  })
}

// `contents` leaves the folder where it is, and exchanges all that's in it.
type Swap = folder | link | contents

// Returns where the server's own files are afterwards, and where the copy's are.
fn Swap.carry_out(self) -> (Text, Text) {
  match self {
    :folder => {
      move("data", "moved")
      move("copy", "data")
    }
    :link => {
      point_link_at("copy")
      return ("data", "copy")
    }
    :contents => by_hand(() => {
      io.make_folders("moved")
      for name in io.list_names("data") { io.rename("data/{name}", "moved/{name}") }
      for name in io.list_names("copy") { io.rename("copy/{name}", "data/{name}") }
    })
  }

  ("moved", "data")
}

test "whenever another folder takes the data folder's place, the server changes only its own" (
  before: SomeWork,
  swap: Swap,
  after: SomeWork,
) {
  set_time_limit(120s)
  with_server(() => {
    point_link_at("data")
    start_on("link")
    seal_and_keep_a_copy("data")
    copied = files_in("copy")
    for work in before { work.attempt() }
    (own, other) = swap.carry_out()
    for work in after { work.attempt() }
    wait(3s)
    start_on(own)
    expect files_in(other) == copied
    if send("LATEST job").words().list() is ["OK", attempt, step, ..] {
      expect get_whole("job {attempt} {step}") == "ab"
    }
  })
}
