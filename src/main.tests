// These tests run the real main on a simulated network, disk and clock.
import crc
import tasks
import server/scenarios { close, power_loss, start, write_bytes }

with scenarios

fn with_server(scenario: fn()) {
  tokens = "TOKENS=ann:{token_of("ann")},bob:{token_of("bob")}"
  scenarios.run(main, settings: [tokens, "--listen", "127.0.0.1:8090", "--data", "data"], scenario)
}

fn token_of(owner: Str) -> Text { "0123456789abcdef-{owner}" }

// Signs in on a new connection and sends a request. Returns the reply, which is empty if there
// wasn't one.
fn exchange(request: [u8], owner: Str = "ann") -> List<u8> {
  connection = "client-{Random.below(1 << 60)}"
  _ = write_bytes(connection, "AUTH {token_of(owner)}\n", 10s)
  reply = write_bytes(connection, request, 30s).bytes()
  close(connection)
  reply
}

fn send(line: Str, owner: Str = "ann") -> Text {
  exchange("{line}\n", owner).utf8_lossy().trim_end()
}

// ## Beginning a checkpoint

test "every worker may begin the same checkpoint, if they agree on what it is" {
  with_server(() => {
    expect send("BEGIN fock 1 7 5x5 8 lower 2x2 2x2") == "OK"
    expect send("BEGIN fock 1 7 5x5 8 lower 2x2 2x2") == "OK"
    expect send("BEGIN fock 1 7 5x5 8 lower 2x2 2x1") == "ERR mismatch"
    expect send("BEGIN other 1 7 5x5 8 lower 2x2 2x1") == "OK"
  })
}

test "only a later attempt displaces an unfinished checkpoint, even after a power failure" {
  with_server(() => {
    expect send("BEGIN fock 2 7 5x5 8 lower 2x2 2x2") == "OK"
    power_loss()
    start([])
    expect send("BEGIN fock 2 8 5x5 8 lower 2x2 2x2") == "ERR busy"
    expect send("BEGIN fock 2 6 5x5 8 lower 2x2 2x2") == "ERR stale"
    expect send("BEGIN fock 1 9 5x5 8 lower 2x2 2x2") == "ERR stale"
    expect send("BEGIN fock 3 4 5x5 8 lower 1x3 2x2") == "OK"
    expect send("BEGIN fock 2 7 5x5 8 lower 2x2 2x2") == "ERR stale"
  })
}

// ## Saving

// `piece` is the words that say which one it is.
fn put(piece: Str, bytes: [u8], owner: Str = "ann") -> Text {
  words = "PUT {piece} {bytes.size}"
  request = concat(["{words} {crc.crc32(0, concat([words, bytes]))}\n", bytes])
  exchange(request, owner).utf8_lossy().trim_end()
}

// Begins a matrix of 2x2 letters. The workers 0,0 and 0,1 each hold one column, in one piece.
fn begin_small(target: Str) { expect send("BEGIN {target} 2x2 1 general 1x2 1x1") == "OK" }

test "a checkpoint is sealed by its last piece, and a repeat isn't counted twice" {
  with_server(() => {
    begin_small("m 1 7")
    for _ in 0..2 { expect put("m 1 7 0,1 0", "cd") == "OK" }
    begin_small("m 1 7")
    expect send("STATUS m 1 7") == "OK saving 2 4"
    for _ in 0..2 { expect put("m 1 7 0,0 0", "ab") == "OK" }
    expect send("STATUS m 1 7") == "OK sealed"
  })
}

test "a piece that doesn't belong is refused" {
  with_server(() => {
    begin_small("m 1 7")
    expect put("m 1 7 0,0 0", "ab") == "OK"
    expect put("m 1 7 0,0 0", "AB") == "ERR conflict"
    expect put("m 1 7 0,1 0", "c") == "ERR size" and put("m 1 7 0,1 0", "") == "ERR size"
    expect put("m 1 7 0,2 0", "cd") == "ERR outside" and put("m 1 7 0,1 1", "cd") == "ERR outside"
    expect put("m 1 8 0,1 0", "cd") == "ERR unknown" and put("m 2 7 0,1 0", "cd") == "ERR unknown"
    expect put("m 1 7 0,1 0", "cd", "bob") == "ERR unknown"
    expect send("STATUS m 1 7") == "OK saving 2 4"
  })
}

test "a piece is refused if its bytes or its address changed on the way" {
  with_server(() => {
    begin_small("m 1 7")
    sum = crc.crc32(0, "PUT m 1 7 0,0 0 2ab")
    expect exchange("PUT m 1 7 0,0 0 2 {sum}\naB") == "ERR checksum\n"
    expect exchange("PUT m 1 7 0,1 0 2 {sum}\nab") == "ERR checksum\n"
    expect exchange("PUT m 1 7 0,0 0 2 {sum}\na") == ""  // The worker dies partway.
    expect send("STATUS m 1 7") == "OK saving 0 4"
    expect exchange("PUT m 1 7 0,0 0 2 {sum}\nab") == "OK\n"
  })
}

test "a piece that's outside the triangle needn't be sent, but may be" {
  with_server(() => {
    expect send("BEGIN m 1 7 2x2 1 lower 2x2 1x1") == "OK"
    expect put("m 1 7 0,1 0", "b") == "ERR size"
    for worker in ["0,0", "1,0", "1,1"] { expect put("m 1 7 {worker} 0", "a") == "OK" }
    expect send("STATUS m 1 7") == "OK sealed"
    expect put("m 1 7 0,1 0", "") == "OK"
  })
}

test "copies of one piece that arrive at once are counted once" {
  with_server(() => {
    begin_small("m 1 7")
    replies = simulate(only: [], () => tasks.map_index(3, _ => put("m 1 7 0,0 0", "ab")))
    expect replies == ["OK", "OK", "OK"]
    expect send("STATUS m 1 7") == "OK saving 2 4"
  })
}

// ## Resuming

test "a worker is told which pieces to send, even after a power failure" {
  with_server(() => {
    expect send("BEGIN m 1 7 1025x1 1 general 1x2 64x64") == "OK"
    expect send("MISSING m 1 7 0,0 0") == "OK 0 1 2"
    expect put("m 1 7 0,0 1", "x".repeat(512)) == "OK"
    power_loss()
    start([])
    expect send("MISSING m 1 7 0,0 0") == "OK 0 2"
    expect send("MISSING m 1 7 0,0 1") == "OK 2" and send("MISSING m 1 7 0,0 9") == "OK"
    expect send("MISSING m 1 7 0,1 0") == "OK"  // It was dealt nothing.
    expect send("MISSING m 1 7 1,0 0") == "ERR outside"
  })
}

test "the list leaves out the other triangle, and comes 1,000 pieces at a time" {
  with_server(() => {
    expect send("BEGIN lower 1 7 1025x1025 8 lower 1x1 64x64") == "OK"
    expect send("MISSING lower 1 7 0,0 0") == "OK 0 1 2 4 5 8"
    expect send("BEGIN tall 1 7 513000x1 8 general 1x1 64x64") == "OK"
    expect send("MISSING tall 1 7 0,0 0").ends_with(" 998 999")
    expect send("MISSING tall 1 7 0,0 1000") == "OK 1000 1001"
  })
}

test "a new attempt at a step keeps none of the last attempt's pieces" {
  with_server(() => {
    begin_small("m 1 7")
    expect put("m 1 7 0,0 0", "ab") == "OK"
    begin_small("m 2 7")
    expect send("MISSING m 2 7 0,0 0") == "OK 0"
    expect put("m 1 7 0,1 0", "cd") == "ERR unknown"
    expect send("STATUS m 2 7") == "OK saving 0 4"
  })
}

test "the latest checkpoint is the one that was last sealed" {
  with_server(() => {
    expect send("BEGIN m 1 6 1x2 4 general 1x1 1x1") == "OK"
    expect send("LATEST m") == "ERR unknown"
    expect put("m 1 6 0,0 0", "12345678") == "OK"
    begin_small("m 1 7")
    expect put("m 1 7 0,0 0", "ab") == "OK"
    expect send("LATEST m") == "OK 1 6 1x2 4 general"
    expect put("m 1 7 0,1 0", "cd") == "OK"
    expect send("LATEST m") == "OK 1 7 2x2 1 general"
    expect send("LATEST m", "bob") == "ERR unknown"
  })
}

// ## Connections

test "nothing is done without a valid token" {
  with_server(() => {
    for first_line in ["AUTH wrong", "AUTH ", "AUTH", "BEGIN fock 9 9 5x5 8 lower 2x2 2x2"] {
      reply = write_bytes(first_line, "{first_line}\nBEGIN fock 9 9 5x5 8 lower 2x2 2x2\n", 10s)
      expect reply.bytes() == "ERR denied\n" and reply.is_closed()
    }

    expect send("BEGIN fock 1 1 5x5 8 lower 2x2 2x2") == "OK"
  })
}

test "two owners can use the same name" {
  with_server(() => {
    expect send("BEGIN fock 2 1 5x5 8 lower 2x2 2x2") == "OK"
    expect send("BEGIN fock 1 1 9x9 8 lower 2x2 2x2", "bob") == "OK"
  })
}

test "a bad line closes the connection, and the lines after it aren't run" {
  with_server(() => {
    lines = "AUTH {token_of("ann")}\nHELLO\nBEGIN fock 9 9 5x5 8 lower 2x2 2x2\n"
    reply = write_bytes("client", lines, 1s)
    expect reply.bytes() == "OK\nERR bad\n" and reply.is_closed()
    expect send("BEGIN fock 1 1 5x5 8 lower 2x2 2x2") == "OK"
    expect send("x".repeat(2_000)) == "ERR bad"
  })
}
