// repairs --listen HOST:PORT [--data DIR] [--call-in TIME]
//
// Rebuilds a lost fragment of a collection from what the other libraries keep. The environment
// variable MEMBERS lists the libraries, as NAME:TOKEN pairs with commas between them.
import cli
import net
import system
import tasks
import server/config
import server/listener
import server/saved_state
import server/saved_state_disk
import ./collection { Name }
import ./presence
import ./state { database }
import ./sweeper
import ./talk

data Options is cli.Cli {
  listen: net.Address,      // where libraries connect
  data: cli.File?,          // the folder for what the server saves (data by default)
  call_in: Duration = 30s,  // how long a helper waits for the others to call in
}

fn read_members() -> config.Tokens {
  members = config.tokens_from_env("MEMBERS")
  if members.names().any(name => Name.of(name) is none) {
    fail config.exit_error(2, "a name in MEMBERS has to be 1 to 64 letters, digits, - _ or .")
  }

  members
}

fn run_listener(address: net.Address, settings: talk.Settings) {
  has_listened = listener.serve(
    address.host,
    address.port,
    talk.options,
    port => Console.line("listening on {address.line_with_port(port)}"),
    connection => talk.handle_connection(edit connection, settings),
    talk.send_goodbye,
    background: () => _ = tasks.all(sweeper.run, presence.withdraw_leftovers),
  )
  if not has_listened { tasks.quit(1) }
}

// The exit code is 2 for a bad setting, 3 if the data is in use, 4 if it's corrupt, and 1 for any
// other failure.
fn main() {
  system.private_file_modes()  // so that this machine's other users can't read what it saves
  options = cli.read<Options>("repairs")
  tokens = read_members()
  members = Set.of(tokens.names())
  settings = talk.Settings { tokens, members, call_in_time: options.call_in }
  data: Path = options.data?.path() else "data"
  with saved_state.Store = saved_state_disk.open_in(database, data),
      presence.Leftovers = presence.no_leftovers() {
    database.upkeep().run(() => run_listener(options.listen, settings))
  }
}
