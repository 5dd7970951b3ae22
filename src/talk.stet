// Handles one connection: it signs the library in, and then answers each line.
import error
import net
import server/auth_throttle
import server/config
import server/listener
import ./collection { Name }
import ./protocol
import ./rejection { Rejection }
import ./requests

const max_hello_size = 1_024
const max_line_size = 128 << 10  // The longest REGISTER is about 70 KB.

pub const options: listener.Options = listener.Options {
  idle_timeout: 5m,
  request_read_timeout: 60s,
  shutdown_timeout: 4s,
  files_per_connection: 0,
  memory_per_connection: 2 * max_line_size,
}

pub fn handle_connection(edit connection: listener.Connection, members: config.Tokens) {
  caller = sign_in(edit connection, members) else return
  loop {
    connection.mark_idle()  // A shutdown doesn't wait for a connection that is between requests.
    line = connection.read_line(max_line_size)
    reply = requests.respond(protocol.parse_request(line), caller, members) catch e {
      match e {
        // The client may be out of step, so its later lines mustn't run as requests.
        Rejection(:syntax) => return connection.send("ERR syntax\n")
        Rejection(reason) => "ERR {reason.name}"
        error.Error(failure) => {
          Log.line("can't use the store: {failure}")
          return connection.send("ERR down\n")
        }
      }
    }

    connection.send("{reply}\n")
  }
}

// Returns the library's name, or none if it has been turned away.
fn sign_in(edit connection: listener.Connection, members: config.Tokens) -> Name? {
  connection.mark_idle()
  token = protocol.parse_hello(connection.read_line(max_hello_size)) else {
    connection.send("ERR syntax\n")
    return none
  }

  match auth_throttle.verify_token_text(connection.socket, token, members) {
    :valid(name) => {
      connection.send("OK {name}\n")
      return Name.of(name) else panic("main has checked the members' names")
    }
    :invalid => connection.send("ERR token\n")
    :try_later => connection.send("ERR busy\n")
  }

  none
}

// The listener calls this whenever a connection ends, unless handle_connection returned normally.
pub fn send_goodbye(socket: net.Conn, reason: listener.EndReason) {
  match reason {
    :full => _ = Net.write(socket, "ERR busy\n")
    :too_long => _ = Net.write(socket, "ERR syntax\n")
    :draining | :idle | :stopped(_) | :closed | :aborted => {}
  }
}
