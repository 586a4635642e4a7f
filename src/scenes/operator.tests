// Helpers that play the operator in a scene, who starts and stops the server and looks at its disk.
// A scene runs the real main on a simulated network, disk and clock.
import crc
import io
import server/scenarios { kill, power_loss, start }
import ../main
import ./client { token_of }

// ## The server

pub fn with_server(flags: [Text] = [], files: [(Str, [u8])] = [], scenario: fn()) {
  tokens = "TOKENS=ann:{token_of("ann")},bob:{token_of("bob")}"
  settings: List<Text> = [tokens, "--listen", "127.0.0.1:8090", "--data", "data"]
  scenarios.run(
    main.main,
    settings: (settings + flags).map(setting => setting[..]),
    files: files,
    scenario,
  )
}

pub fn start_on(folder: Str) { start(["--listen", "127.0.0.1:8090", "--data", folder]) }

// Starts the stopped server, and returns its exit code if it doesn't keep running.
pub fn try_to_start() -> Int? {
  server = scenarios.start_command("--listen 127.0.0.1:8090 --data data")
  server.wait_for_exit(10s)
}

pub fn lose_power_and_restart() {
  power_loss()
  start([])
}

pub fn kill_and_restart() {
  kill()
  start([])
}

// ## Its disk

// Does something to the server's disk, as its operator would.
pub fn by_hand(work: fn() fails io.Error) {
  scenarios.main_host().run_function(() => work() catch e { panic("it can't be done: {e}") })
}

pub fn move(from: Path, to: Path) { by_hand(() => io.rename(from, to)) }

pub fn leave_free(bytes: Int) {
  scenarios.main_host().edit_disk((edit disk) => disk.free_bytes = bytes)
}

// The server is refused these paths from now on, and no others.
pub fn deny(paths: List<Text>) {
  scenarios.main_host().edit_disk((edit disk) => disk.denied = copy paths)
}

pub fn has_file(path: Str) -> Bool { scenarios.read_file_bytes(path) is not none }

// The files below a folder, by their names in it.
pub fn files_in(folder: Str) -> Map<Text, List<u8>> {
  scenarios.main_host().edit_disk((edit disk) => {
    var found = Map<Text, List<u8>>()
    for path, bytes in disk.files {
      if path.strip_prefix("{folder}/") is some(name) { found[name] = bytes }
    }

    found
  })
}

// The file of the first piece of the worker `0,{worker}`. Each matrix that's begun gets the next
// id, starting from 1.
pub fn piece_file(id: Int, worker: Int, letters: Str) -> Text {
  "data/pieces/{id}/0-{worker}-0-0-{crc.crc64(0, letters).hex(16)}"
}

// How many pieces the store has a record of.
pub fn record_count() -> Size { scenarios.stored_rows("pieces").size }
