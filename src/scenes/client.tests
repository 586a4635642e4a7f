// Helpers that play the workers in a scene. Requests are ann's unless they say otherwise.
import crc
import server/scenarios { close, write_bytes }

// ## Requests

pub fn token_of(owner: Str) -> Text { "0123456789abcdef-{owner}" }

// Signs in on a new connection and sends a request. Returns the reply, which is empty if there
// wasn't one.
pub fn exchange(request: [u8], owner: Str = "ann") -> List<u8> {
  connection = "client-{Random.below(1 << 60)}"
  _ = write_bytes(connection, "AUTH {token_of(owner)}\n", 10s)
  reply = write_bytes(connection, request, 30s).bytes()
  close(connection)
  reply
}

pub fn send(line: Str, owner: Str = "ann") -> Text {
  exchange("{line}\n", owner).utf8_lossy().trim_end()
}

// `piece` is the words that say which one it is.
pub fn put_request(piece: Str, bytes: [u8]) -> List<u8> {
  words = "PUT {piece} {bytes.size}"
  concat(["{words} {crc.crc32(0, concat([words, bytes]))}\n", bytes])
}

pub fn put(piece: Str, bytes: [u8], owner: Str = "ann") -> Text {
  exchange(put_request(piece, bytes), owner).utf8_lossy().trim_end()
}

// Returns the piece's bytes, once their size and checksum have been checked, or else the error.
pub fn get(piece: Str, owner: Str = "ann") -> List<u8> {
  reply = exchange("GET {piece}\n", owner)
  (line, some(bytes)) = reply.cut('\n') else return []
  if line.starts_with("ERR") { return line }
  expect line == "OK {bytes.size} {crc.crc32(0, concat(["GET {piece}", bytes]))}"
  bytes
}

// ## Small steps, whose elements are letters

pub const one_byte = "1x1 1 general 1x1 1x1"

// In each of these, the workers 0,0 and 0,1 each hold one column, in one piece.
pub const two_bytes = "1x2 1 general 1x2 1x1"
pub const four_bytes = "2x2 1 general 1x2 1x1"

// What a step is made of. A pair is a set of two matrices of four bytes, labeled "a" and "b".
pub table Shape | command: Str | matrices: Str                   | column_size: Size {
  two_bytes     | "BEGIN"      | two_bytes                       | 1
  four_bytes    | "BEGIN"      | four_bytes                      | 2
  pair          | "BEGINSET"   | "a {four_bytes} b {four_bytes}" | 2
}

pub fn begin(checkpoint: Str, shape: Shape) -> Text {
  send("{shape.command} {checkpoint} {shape.matrices}")
}

// Sends a step's columns in order, or as many of them as there are letters for.
pub fn put_columns(checkpoint: Str, shape: Shape, letters: Str) {
  for at, column in letters.bytes.chunks(shape.column_size) {
    matrix: Text = if shape is :pair { labeled(checkpoint, ["a", "b"][at / 2]) } else { checkpoint }
    expect put("{matrix} 0,{at % 2} 0", column) == "OK"
  }
}

// Begins a step and sends these letters. That seals it, unless there are too few.
pub fn save(checkpoint: Str, shape: Shape, letters: Str) {
  expect begin(checkpoint, shape) == "OK"
  put_columns(checkpoint, shape, letters)
}

// Reads a matrix as a single worker.
pub fn get_whole(matrix: Str) -> Text { get("{matrix} 1x1 1x1 0,0 0").utf8_lossy() }

pub fn get_pair(checkpoint: Str) -> Text {
  get_whole(labeled(checkpoint, "a")) + get_whole(labeled(checkpoint, "b"))
}

fn labeled(checkpoint: Str, label: Str) -> Text {
  (name, some(version)) = checkpoint.cut(' ') else panic("a checkpoint has three words")
  "{name}/{label} {version}"
}
