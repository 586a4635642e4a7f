// Which data folders the server starts on, and which it refuses.
import file_details
import io
import system
import server/scenarios { kill, start, wait, write_file }
import ./client { begin, get_whole, put, save, send }
import ./drawn { SomeWork }
import ./operator {
  by_hand, files_in, has_file, kill_and_restart, move, piece_file, try_to_start, with_server,
}

with scenarios

test "--help calls the program checkpoint" {
  with_server(() => {
    expect scenarios.run_command("--help").stdout.starts_with("usage: checkpoint [options]\n")
  })
}

fn reserve_size() -> Size? { files_in("data").get("reserve")?.size }

test "the reserve is made whole after each start, with no request to prompt it" {
  with_server(() => {
    wait(3s)
    expect reserve_size() == 5 << 20
    kill_and_restart()
    wait(3s)
    expect reserve_size() == 5 << 20
  })
}

test "a second server on the same folder is refused, and leaves the first its reserve" {
  with_server(() => {
    save("job 1 1", :two_bytes, "ab")
    files = files_in("data")
    expect files.get("reserve")?.size == 5 << 20
    expect try_to_start() == 3 and files_in("data") == files
  })
}

test "if the folder of pieces is a link, the server starts, and saves nothing through it" {
  with_server(() => {
    scenarios.send_sigterm()
    by_hand(() => {
      io.rename("data/pieces", "elsewhere")
      file_details.make_symlink("../elsewhere", "data/pieces")
    })

    start([])
    expect begin("job 1 1", :two_bytes) == "OK" and put("job 1 1 0,0 0", "a") == "ERR down"
    expect files_in("elsewhere").is_empty()
  })
}

// ## A lost store

fn move_all_but_the_pieces(from: Path, to: Path) {
  by_hand(() => {
    io.make_folders(to)
    for name in io.list_names(from) {
      if name != "pieces" { io.rename("{from}/{name}", "{to}/{name}") }
    }
  })
}

test "with pieces and no store, the server refuses to start until the store is put back" {
  with_server(() => {
    save("job 1 1", :two_bytes, "ab")
    scenarios.send_sigterm()
    move_all_but_the_pieces("data", "away")
    left = files_in("data")
    for _ in 0..2 { expect try_to_start() == 4 and files_in("data") == left }
    move_all_but_the_pieces("away", "data")
    start([])
    expect get_whole("job 1 1") == "ab"
  })
}

test "a data folder that has no pieces starts with no checkpoints, even with no store" {
  with_server(() => {
    save("job 1 1", :two_bytes, "ab")
    scenarios.send_sigterm()
    move("data", "away")
    if each(none, "data", "data/pieces", "data/pieces/1") is some(folder) {
      by_hand(() => io.make_folders(system.any_path(folder)))
    }

    start([])
    expect send("LATEST job") == "ERR unknown"
  })
}

test "only a folder that's named like an id is a stray, and the others are left alone" {
  with_server(() => {
    save("job 1 1", :two_bytes, "ab")
    scenarios.send_sigterm()
    for folder in ["7", "08", "notes"] { write_file("data/pieces/{folder}/file", "x") }
    since = scenarios.checkpoint()
    expect try_to_start() == 4 and since.was_logged("the pieces in the folders [7]")

    move("data/pieces/7", "away")
    start([])
    expect get_whole("job 1 1") == "ab"
    for step in 2..=10 { save("job 1 {step}", :two_bytes, "ab") }
    wait(3s)
    by_hand(() => {
      expect io.list_names("data/pieces").sorted() == ["08", "10", "notes"]
    })

    expect has_file("data/pieces/08/file") and has_file("data/pieces/notes/file")
  })
}

test "with DATA_THERE=1, the server starts on its data, and refuses an empty folder" {
  with_server(() => {
    save("job 1 1", :two_bytes, "ab")
    start(["DATA_THERE=1"])
    expect get_whole("job 1 1") == "ab"

    scenarios.send_sigterm()
    move("data", "away")
    by_hand(() => io.make_folders("data"))
    expect try_to_start() == 2
    by_hand(() => { expect io.list_names("data").is_empty() })
  })
}

// The file that has the store's records, and how many bytes of it they take.
fn journal() -> (Text, Size) {
  files = files_in("data").entry_list().filter(file => file.key is "state.0" | "state.1")
  largest = files.max_by(file => file.value.size) else panic("there's a store")
  ("data/{largest.key}", largest.value.find_last('\n') else panic("it has lines"))
}

fn cut_short(path: Str, size: Size) {
  write_file(path, (scenarios.read_file_bytes(path) else panic("it's there"))[..size])
}

test "with a store that was cut short after a kill, the server refuses to start" {
  with_server(() => {
    for step in 1..=4 { save("job 1 {step}", :two_bytes, "ab") }
    (path, size) = journal()
    save("job 1 5", :two_bytes, "ab")
    wait(3s)
    kill()
    cut_short(path, size - 40)
    for _ in 0..2 { expect try_to_start() == 4 }
    expect has_file(piece_file(5, 0, "a")) and has_file(piece_file(5, 1, "b"))
  })
}

// The store goes back to what it was after `remembered`, or else is lost altogether.
test "however much the store has lost, saving under another name removes no piece" (
  remembered: SomeWork?,
  forgotten: SomeWork,
) {
  set_time_limit(120s)
  with_server(() => {
    for work in remembered else [] { work.attempt() }
    wait(3s)
    earlier = files_in("data")
    for work in forgotten { work.attempt() }
    kill()
    move_all_but_the_pieces("data", "away")
    for name, bytes in earlier {
      if remembered is not none and name.starts_with("state.") { write_file("data/{name}", bytes) }
    }

    pieces = files_in("data/pieces")
    match try_to_start() {
      some(code) => {
        expect code == 4 and not pieces.is_empty() and files_in("data/pieces") == pieces
        expect remembered is none or pieces.any((name, _) => not earlier.has("pieces/{name}"))
      }
      none => {
        for step in 1..=5 { save("other 1 {step}", :two_bytes, "xy") }
        expect send("DROP other") == "OK"
        wait(3s)
        expect files_in("data/pieces") == pieces
      }
    }
  })
}
