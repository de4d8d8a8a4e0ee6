// Handles one connection. A write gets its reply only once it's on disk, and a read sees only
// what's on disk.
import error
import net
import server/listener
import server/rules
import ./commands
import ./protocol { Request }
import ./rejection { Rejection, StepRejection }
import ./state { database }

pub const options: listener.Options = listener.Options {
  request_read_timeout: 60s,
  shutdown_timeout: 4s,
}

pub fn handle_connection(edit connection: listener.Connection) {
  loop {
    connection.mark_idle()  // A shutdown doesn't wait for a connection that is between requests.

    // The lines after a malformed one may be steps that mustn't run alone, or another protocol's.
    // So it ends the connection.
    request = protocol.read_request(
      () => connection.read_line(protocol.max_line_size)
    ) catch protocol.Malformed(reason) {
      return connection.send("ERR {reason.name}\n")
    }

    reply = respond(request) catch e {
      match e {
        Rejection(rejection) => rejection.reply()
        StepRejection(rejection) => rejection.reply()
        error.Error(failure) => {
          Log.line("can't save a change: {failure}")
          if not failure.had_no_effect() { return connection.send("ERR unsure\n") }
          "ERR unavailable"
        }
      }
    }

    connection.send("{reply}\n")
  }
}

fn respond(request: Request) -> Text {
  match request {
    :query(query) => commands.answer(database.state(), query)
    :command(command) => {
      database.change(rules.no_caller(), (state, tx) => commands.run(edit state, command, tx.now))
    }
  }
}

// The listener calls this whenever a connection ends, unless handle_connection returned normally.
pub fn send_goodbye(socket: net.Conn, reason: listener.EndReason) {
  match reason {
    :full => _ = Net.write(socket, "ERR unavailable\n")
    :too_long => _ = Net.write(socket, "ERR too_long\n")
    :draining | :idle | :stopped(_) | :closed | :aborted => {}
  }
}
