// Handles one connection: it signs the library in, and then answers each line.
import error
import net
import server/auth_throttle
import server/config
import server/listener
import ./changes
import ./collection { Name, Stripe, max_stripe_size }
import ./corruption
import ./helping
import ./protocol { Target }
import ./rejection { Rejection }
import ./requests
import ./round
import ./state { Members, database }

pub const options: listener.Options = listener.Options {
  idle_timeout: 5m,  // A helper that's waiting to be asked isn't idle.
  request_read_timeout: round.upload_time,
  shutdown_timeout: 4s,     // for the replies under way, since no helper is waited for
  files_per_connection: 0,  // Only the store opens files.

  // A piece or a stripe, and one copy of it. Connections get half of the memory, so this is where
  // README.md's one for each 4 MiB comes from.
  memory_per_connection: 2 * max_stripe_size,
}

pub data Settings { tokens: config.Tokens, members: Members, call_in_time: Duration }

pub fn handle_connection(edit connection: listener.Connection, settings: Settings) {
  // A download is made in the name of the library that signed in on this connection.
  claim before state.State.download(_, library, _, _) {
    last sign_in returned some(signed_in) and signed_in == library
  }

  caller = sign_in(edit connection, settings.tokens) else return
  loop {
    connection.mark_idle()  // A shutdown doesn't wait for a connection that is between requests.
    handle_line(edit connection, caller, settings) catch e {
      match e {
        // The client may be out of step, so its later lines mustn't run as requests.
        Rejection(:syntax) => return connection.send("ERR syntax\n")
        Rejection(reason) => connection.send("ERR {reason.name}\n")
        listener.EndReason(reason) => fail reason
        error.Error(failure) => {
          Log.line("can't use the store: {failure}")
          return connection.send("ERR down\n")
        }
      }
    }
  }
}

fn handle_line(edit connection: listener.Connection, caller: Name, settings: Settings) {
  match protocol.parse_line(connection.read_line(protocol.max_request_line)) {
    :request(request) => connection.send("{requests.respond(request, caller, settings.members)}\n")
    :get(target, stripe) => {
      changes.make_room()  // The store's cache grows with each stripe that's read.
      bytes = download(caller, target, stripe)
      connection.send(concat(["OK {bytes.size}\n", bytes, "\n"]))
    }
    :offer(target, cost) =>
      helping.help(edit connection, caller, target, cost, settings.call_in_time)
  }
}

// A corrupt row here can only be that stripe or its checksums, and only the replacement gets as far
// as reading those.
fn download(caller: Name, target: Target, stripe: Stripe) -> List<u8> {
  corruption.read(state => state.download(caller, target, stripe)) else {
    Log.line("the saved stripe {stripe} of {target.collection}, or its checksum, is damaged")
    fail Rejection.mismatch
  }
}

// Returns the library's name, or none if it has been turned away.
fn sign_in(edit connection: listener.Connection, tokens: config.Tokens) -> Name? {
  connection.mark_idle()
  token = protocol.parse_hello(connection.read_line(protocol.max_short_line)) else {
    connection.send("ERR syntax\n")
    return none
  }

  match auth_throttle.verify_token_text(connection.socket, token, tokens) {
    :valid(name) => {
      connection.send("OK {name}\n")
      return Name.of(name) else panic("main has checked the members' names")
    }
    :invalid => connection.send("ERR token\n")
    :try_later => connection.send("ERR busy\n")
  }

  none
}

// The listener calls this whenever a connection ends, unless handle_connection returned normally.
pub fn send_goodbye(socket: net.Conn, reason: listener.EndReason) {
  match reason {
    :full => _ = Net.write(socket, "ERR busy\n")
    :too_long => _ = Net.write(socket, "ERR syntax\n")
    :draining | :idle | :stopped(_) | :closed | :aborted => {}
  }
}
