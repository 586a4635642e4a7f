// Signing in, talking on one connection, and when that's closed.
import server/scenarios { write_bytes }
import ./client { get_whole, put, put_request, send, token_of }
import ./operator { with_server }

with scenarios

test "nothing is done without a valid token" {
  with_server(() => {
    for first_line in ["AUTH wrong", "AUTH ", "AUTH", "BEGIN fock 9 9 5x5 8 lower 2x2 2x2"] {
      reply = write_bytes(first_line, "{first_line}\nBEGIN fock 9 9 5x5 8 lower 2x2 2x2\n", 10s)
      expect reply.bytes() == "ERR denied\n" and reply.is_closed()
    }

    expect send("BEGIN fock 1 1 5x5 8 lower 2x2 2x2") == "OK"
  })
}

test "a bad line closes the connection, and the lines after it aren't run" {
  with_server(() => {
    lines = "AUTH {token_of("ann")}\nHELLO\nBEGIN fock 9 9 5x5 8 lower 2x2 2x2\n"
    reply = write_bytes("client", lines, 1s)
    expect reply.bytes() == "OK\nERR bad\n" and reply.is_closed()
    expect send("BEGIN fock 1 1 5x5 8 lower 2x2 2x2") == "OK"
    expect send("x".repeat(2_000)) == "ERR bad"
  })
}

// Signs in on a connection, and sends these bytes and no more. The server has to close it after
// this long, with no reply.
fn expect_closed_after(time: Duration, sent: [u8]) {
  expect write_bytes("client", "AUTH {token_of("ann")}\n", 1s).bytes() == "OK\n"
  before = write_bytes("client", sent, time - 2s)
  expect before.bytes().is_empty() and not before.is_closed()
  after = write_bytes("client", [], 4s)
  expect after.bytes().is_empty() and after.is_closed()
}

test "a piece that takes 2 minutes to arrive is cut off, and can be sent again" {
  with_server(() => {
    expect send("BEGIN job 1 1 1x2 1 general 1x1 1x1") == "OK"
    request = put_request("job 1 1 0,0 0", "ab")
    expect_closed_after(2m, request[..request.size - 1])
    expect send("STATUS job 1 1") == "OK saving 0 2"
    expect put("job 1 1 0,0 0", "ab") == "OK" and get_whole("job 1 1") == "ab"
  })
}

test "a connection that's idle for 5 minutes is closed" {
  with_server(() => expect_closed_after(5m, []))
}

test "the exchange that README.md shows gets the replies that it shows" {
  with_server(() => {
    turns: List<(Text, Text)> = [
      ("AUTH {token_of("ann")}\n", "OK\n"),
      ("BEGIN tiny 1 7 1x2 1 general 1x2 1x1\n", "OK\n"),
      ("PUT tiny 1 7 0,0 0 1 1014381974\na", "OK\n"),
      ("PUT tiny 1 7 0,1 0 1 1847836553\nb", "OK\n"),
      ("LATEST tiny\n", "OK 1 7 1x2 1 general\n"),
      ("GET tiny 1 7 1x1 1x1 0,0 0\n", "OK 2 3527542506\nab"),
    ]
    for (request, reply) in turns { expect write_bytes("client", request, 10s).bytes() == reply }
  })
}
