// Handles one connection: it reads each request, has it carried out, and sends the reply.
import error
import io
import net
import server/auth_throttle
import server/config
import server/listener
import ./commands { Session, Storage }
import ./commit
import ./matrix
import ./piece_files
import ./protocol { Reply, Request }
import ./rejection { Rejection }

const max_line_size = 1_024
const max_set_line_size = 8_192  // With every word at its longest, a BEGINSET takes 6,065.

pub const options: listener.Options = listener.Options {
  idle_timeout: 5m,
  request_read_timeout: 2m,
  shutdown_timeout: 10s,

  // A save opens its folder, and its file twice.
  files_per_connection: 3,

  // A piece of up to 128 KB is read with no reservation, and then copied to the file's buffer.
  memory_per_connection: 320 << 10,
}

pub fn handle_connection(
  edit connection: listener.Connection,
  tokens: config.Tokens,
  storage: Storage,
) {
  // **A request runs only after sign-in, and as the token's owner.**
  claim before Session.run(session, _, _) {
    identical(session.storage, storage)
      and any auth_throttle.verify_token_text(_, _, _) returned verdict {
        verdict is :valid(owner) and owner == session.owner
      }
  }

  connection.mark_idle()
  owner = sign_in(edit connection, tokens) else return connection.send("ERR denied\n")
  session = Session { owner, storage }
  connection.send("OK\n")

  loop {
    connection.mark_idle()  // A shutdown doesn't wait for a connection that is between requests.
    line = read_request_line(edit connection)

    // After a bad line, there's no telling where the next request begins.
    request = protocol.parse(line) catch _ { return connection.send("ERR bad\n") }
    body = if request is :put(_, _, body) { connection.read_exact(body.size) } else { List<u8>() }
    if request is :get(_, _, _) { connection.reserve_memory(matrix.max_piece_size) }

    reply = respond(session, request, line, body) catch reason {
      connection.send("ERR {reason.name}\n")
      continue
    }

    send_reply(edit connection, line, reply)
  }
}

fn read_request_line(edit connection: listener.Connection) -> List<u8> {
  connection.read_line(max_line_size) catch :too_long {
    if not connection.buffered().starts_with("BEGINSET ") { fail listener.EndReason.too_long }
    connection.read_line(max_set_line_size)
  }
}

// Returns the name of the token's owner.
fn sign_in(edit connection: listener.Connection, tokens: config.Tokens) -> Text? {
  token = try protocol.parse_token(connection.read_line(max_line_size))
  match auth_throttle.verify_token_text(connection.socket, token, tokens) {
    :valid(owner) => owner
    :invalid | :try_later => none
  }
}

// Fails only with a Rejection. Any other failure is the server's, and is logged.
fn respond(session: Session, request: Request, line: [u8], body: [u8]) -> Reply {
  // A piece that changed on the way is never saved.
  claim before Session.run(_, asked, bytes) {
    asked == request
      and bytes == body
      and (request is not :put(_, _, sent) or sent.matches(line, body))
  }

  if request is :put(_, _, sent) and not sent.matches(line, body) { fail Rejection.checksum }
  session.run(request, body) catch e {
    if e is not Rejection(_) { Log.line("a request failed: {e}") }
    rejection: Rejection = match e {
      Rejection(reason) => reason
      piece_files.Damaged(_) => :damaged
      io.Error(failure) => if failure.reason is :full { :full } else { :down }
      error.Error(failure) => if commit.is_full(failure) { :full } else { :down }
    }

    fail rejection
  }
}

fn send_reply(edit connection: listener.Connection, request_line: [u8], reply: Reply) {
  match reply {
    :done => connection.send("OK\n")
    :words(words) => connection.send("OK {words}\n")
    :piece(bytes) => {
      connection.send("OK {bytes.size} {protocol.checksum(request_line, bytes)}\n")
      connection.send(bytes)
    }
  }
}

pub fn send_goodbye(socket: net.Conn, reason: listener.EndReason) {
  match reason {
    :too_long => _ = Net.write(socket, "ERR bad\n")
    :full => _ = Net.write(socket, "ERR full\n")
    :draining | :idle | :stopped(_) | :closed | :aborted => {}
  }
}
