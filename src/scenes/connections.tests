// Signing in, and when a connection is closed.
import server/scenarios { write_bytes }
import ./client { send, token_of }
import ./operator { with_server }

with scenarios

test "nothing is done without a valid token" {
  with_server(() => {
    for first_line in ["AUTH wrong", "AUTH ", "AUTH", "BEGIN fock 9 9 5x5 8 lower 2x2 2x2"] {
      reply = write_bytes(first_line, "{first_line}\nBEGIN fock 9 9 5x5 8 lower 2x2 2x2\n", 10s)
      expect reply.bytes() == "ERR denied\n" and reply.is_closed()
    }

    expect send("BEGIN fock 1 1 5x5 8 lower 2x2 2x2") == "OK"
  })
}

test "a bad line closes the connection, and the lines after it aren't run" {
  with_server(() => {
    lines = "AUTH {token_of("ann")}\nHELLO\nBEGIN fock 9 9 5x5 8 lower 2x2 2x2\n"
    reply = write_bytes("client", lines, 1s)
    expect reply.bytes() == "OK\nERR bad\n" and reply.is_closed()
    expect send("BEGIN fock 1 1 5x5 8 lower 2x2 2x2") == "OK"
    expect send("x".repeat(2_000)) == "ERR bad"
  })
}
