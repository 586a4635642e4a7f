// These tests run the real main on a simulated network, disk and clock.
import server/scenarios { close, power_loss, start, write_bytes }

with scenarios

fn with_server(scenario: fn()) {
  tokens = "TOKENS=ann:{token_of("ann")},bob:{token_of("bob")}"
  scenarios.run(main, settings: [tokens, "--listen", "127.0.0.1:8090", "--data", "data"], scenario)
}

fn token_of(owner: Str) -> Text { "0123456789abcdef-{owner}" }

// Signs in on a new connection and sends a request. Returns the reply, which is empty if there
// wasn't one.
fn exchange(request: [u8], owner: Str = "ann") -> List<u8> {
  connection = "client-{Random.below(1 << 60)}"
  _ = write_bytes(connection, "AUTH {token_of(owner)}\n", 10s)
  reply = write_bytes(connection, request, 30s).bytes()
  close(connection)
  reply
}

fn send(line: Str, owner: Str = "ann") -> Text {
  exchange("{line}\n", owner).utf8_lossy().trim_end()
}

// ## Beginning a checkpoint

test "every worker may begin the same checkpoint, if they agree on what it is" {
  with_server(() => {
    expect send("BEGIN fock 1 7 5x5 8 lower 2x2 2x2") == "OK"
    expect send("BEGIN fock 1 7 5x5 8 lower 2x2 2x2") == "OK"
    expect send("BEGIN fock 1 7 5x5 8 lower 2x2 2x1") == "ERR mismatch"
    expect send("BEGIN other 1 7 5x5 8 lower 2x2 2x1") == "OK"
  })
}

test "only a later attempt displaces an unfinished checkpoint, even after a power failure" {
  with_server(() => {
    expect send("BEGIN fock 2 7 5x5 8 lower 2x2 2x2") == "OK"
    power_loss()
    start([])
    expect send("BEGIN fock 2 8 5x5 8 lower 2x2 2x2") == "ERR busy"
    expect send("BEGIN fock 2 6 5x5 8 lower 2x2 2x2") == "ERR stale"
    expect send("BEGIN fock 1 9 5x5 8 lower 2x2 2x2") == "ERR stale"
    expect send("BEGIN fock 3 4 5x5 8 lower 1x3 2x2") == "OK"
    expect send("BEGIN fock 2 7 5x5 8 lower 2x2 2x2") == "ERR stale"
  })
}

// ## Connections

test "nothing is done without a valid token" {
  with_server(() => {
    for first_line in ["AUTH wrong", "AUTH ", "AUTH", "BEGIN fock 9 9 5x5 8 lower 2x2 2x2"] {
      reply = write_bytes(first_line, "{first_line}\nBEGIN fock 9 9 5x5 8 lower 2x2 2x2\n", 10s)
      expect reply.bytes() == "ERR denied\n" and reply.is_closed()
    }

    expect send("BEGIN fock 1 1 5x5 8 lower 2x2 2x2") == "OK"
  })
}

test "two owners can use the same name" {
  with_server(() => {
    expect send("BEGIN fock 2 1 5x5 8 lower 2x2 2x2") == "OK"
    expect send("BEGIN fock 1 1 9x9 8 lower 2x2 2x2", "bob") == "OK"
  })
}

test "a bad line closes the connection, and the lines after it aren't run" {
  with_server(() => {
    lines = "AUTH {token_of("ann")}\nHELLO\nBEGIN fock 9 9 5x5 8 lower 2x2 2x2\n"
    reply = write_bytes("client", lines, 1s)
    expect reply.bytes() == "OK\nERR bad\n" and reply.is_closed()
    expect send("BEGIN fock 1 1 5x5 8 lower 2x2 2x2") == "OK"
    expect send("x".repeat(2_000)) == "ERR bad"
  })
}
