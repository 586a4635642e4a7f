// Helpers that play the workers in a scene. Requests are ann's unless they say otherwise.
import crc
import server/scenarios { close, write_bytes }

pub fn token_of(owner: Str) -> Text { "0123456789abcdef-{owner}" }

// Signs in on a new connection and sends a request. Returns the reply, which is empty if there
// wasn't one.
pub fn exchange(request: [u8], owner: Str = "ann") -> List<u8> {
  connection = "client-{Random.below(1 << 60)}"
  _ = write_bytes(connection, "AUTH {token_of(owner)}\n", 10s)
  reply = write_bytes(connection, request, 30s).bytes()
  close(connection)
  reply
}

pub fn send(line: Str, owner: Str = "ann") -> Text {
  exchange("{line}\n", owner).utf8_lossy().trim_end()
}

// `piece` is the words that say which one it is.
pub fn put_request(piece: Str, bytes: [u8]) -> List<u8> {
  words = "PUT {piece} {bytes.size}"
  concat(["{words} {crc.crc32(0, concat([words, bytes]))}\n", bytes])
}

pub fn put(piece: Str, bytes: [u8], owner: Str = "ann") -> Text {
  exchange(put_request(piece, bytes), owner).utf8_lossy().trim_end()
}

// Returns the piece's bytes, once their size and checksum have been checked, or else the error.
pub fn get(piece: Str, owner: Str = "ann") -> List<u8> {
  reply = exchange("GET {piece}\n", owner)
  (line, some(bytes)) = reply.cut('\n') else return []
  if line.starts_with("ERR") { return line }
  expect line == "OK {bytes.size} {crc.crc32(0, concat(["GET {piece}", bytes]))}"
  bytes
}
