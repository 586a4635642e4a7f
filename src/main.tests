// These tests run the real main on a simulated network, disk and clock.
import server/scenarios { power_loss, start, write_bytes }

with scenarios

fn with_server(scenario: fn()) {
  scenarios.run(main, settings: ["--listen", "127.0.0.1:8090", "--data", "data"], scenario)
}

// Sends a line on the named connection, which stays open. Returns the reply, which is empty if
// there wasn't one.
fn send(connection: Str, line: Str) -> Text {
  write_bytes(connection, "{line}\n", 10s).bytes().utf8_lossy().trim_end()
}

// ## Beginning a checkpoint

test "every worker may begin the same checkpoint, if they agree on what it is" {
  with_server(() => {
    expect send("a", "BEGIN fock 1 7 5x5 8 lower 2x2 2x2") == "OK"
    expect send("b", "BEGIN fock 1 7 5x5 8 lower 2x2 2x2") == "OK"
    expect send("b", "BEGIN fock 1 7 5x5 8 lower 2x2 2x1") == "ERR mismatch"
    expect send("b", "BEGIN other 1 7 5x5 8 lower 2x2 2x1") == "OK"
  })
}

test "only a later attempt displaces an unfinished checkpoint, even after a power failure" {
  with_server(() => {
    expect send("a", "BEGIN fock 2 7 5x5 8 lower 2x2 2x2") == "OK"
    power_loss()
    start([])
    expect send("b", "BEGIN fock 2 8 5x5 8 lower 2x2 2x2") == "ERR busy"
    expect send("b", "BEGIN fock 2 6 5x5 8 lower 2x2 2x2") == "ERR stale"
    expect send("b", "BEGIN fock 1 9 5x5 8 lower 2x2 2x2") == "ERR stale"
    expect send("b", "BEGIN fock 3 4 5x5 8 lower 1x3 2x2") == "OK"
    expect send("b", "BEGIN fock 2 7 5x5 8 lower 2x2 2x2") == "ERR stale"
  })
}

// ## Connections

test "a bad line closes the connection, and the lines after it aren't run" {
  with_server(() => {
    reply = write_bytes("a", "HELLO\nBEGIN fock 9 9 5x5 8 lower 2x2 2x2\n", 1s)
    expect reply.bytes() == "ERR bad\n" and reply.is_closed()
    expect send("b", "BEGIN fock 1 1 5x5 8 lower 2x2 2x2") == "OK"
    expect send("c", "x".repeat(2_000)) == "ERR bad"
  })
}
