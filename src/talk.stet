// Handles one connection: it reads each request, carries it out, and sends the reply. A write gets
// its reply only once it's safely on disk.
import error
import net
import server/listener
import server/rules
import ./protocol { Request }
import ./rejection { Rejection }
import ./state { database }

const max_line_size = 1_024

pub const options: listener.Options = listener.Options {
  idle_timeout: 5m,
  request_read_timeout: 2m,
  shutdown_timeout: 10s,
}

pub fn handle_connection(edit connection: listener.Connection) {
  loop {
    connection.mark_idle()  // A shutdown doesn't wait for a connection that is between requests.
    line = connection.read_line(max_line_size)
    reply = respond(protocol.parse(line)) catch e {
      rejection = match e {
        Rejection(reason) => reason
        error.Error(failure) => {
          Log.line("the store failed: {failure}")
          Rejection.down
        }
      }

      connection.send("ERR {rejection.name}\n")
      if rejection.closes_connection { return }
      continue
    }

    connection.send(reply)
  }
}

fn respond(request: Request) -> Text {
  match request {
    :begin(name, version, matrix) => {
      database.change(rules.no_caller(), (state, _) => state.begin(name, version, matrix))
      "OK\n"
    }
  }
}

pub fn send_goodbye(socket: net.Conn, reason: listener.EndReason) {
  match reason {
    :too_long => _ = Net.write(socket, "ERR bad\n")
    :full | :draining | :idle | :stopped(_) | :closed | :aborted => {}
  }
}
