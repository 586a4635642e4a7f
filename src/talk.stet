// Handles one connection: it reads each request, carries it out, and sends the reply. A write gets
// its reply only once it's safely on disk.
import error
import net
import server/auth_throttle
import server/config
import server/listener
import server/rules
import ./protocol { Request }
import ./rejection { Rejection }
import ./state { database }

const max_line_size = 1_024

pub const options: listener.Options = listener.Options {
  idle_timeout: 5m,
  request_read_timeout: 2m,
  shutdown_timeout: 10s,
}

pub fn handle_connection(edit connection: listener.Connection, tokens: config.Tokens) {
  connection.mark_idle()
  owner = sign_in(edit connection, tokens) else return connection.send("ERR denied\n")
  connection.send("OK\n")

  loop {
    connection.mark_idle()  // A shutdown doesn't wait for a connection that is between requests.
    line = connection.read_line(max_line_size)
    reply = respond(owner, protocol.parse(line)) catch e {
      rejection = match e {
        Rejection(reason) => reason
        error.Error(failure) => {
          Log.line("the store failed: {failure}")
          Rejection.down
        }
      }

      connection.send("ERR {rejection.name}\n")

      // After a bad line, there's no telling where the next request begins.
      if rejection is :bad { return }
      continue
    }

    connection.send(reply)
  }
}

// Returns the name of the token's owner.
fn sign_in(edit connection: listener.Connection, tokens: config.Tokens) -> Text? {
  token = try protocol.parse_token(connection.read_line(max_line_size))
  match auth_throttle.verify_token_text(connection.socket, token, tokens) {
    :valid(owner) => owner
    :invalid | :try_later => none
  }
}

fn respond(owner: Text, request: Request) -> Text {
  match request {
    :begin(name, version, matrix) => {
      database.change(rules.no_caller(), (state, _) => state.begin((owner, name), version, matrix))
      "OK\n"
    }
  }
}

pub fn send_goodbye(socket: net.Conn, reason: listener.EndReason) {
  match reason {
    :too_long => _ = Net.write(socket, "ERR bad\n")
    :full | :draining | :idle | :stopped(_) | :closed | :aborted => {}
  }
}
