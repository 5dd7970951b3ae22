// Helpers for the scripts, which start the built server and talk to it as its libraries do.
import exec
import net
import server/listener { Connection }

// Fragment n and the library that keeps it have the same name.
pub fn name(n: Int) -> Text { n.zero_pad(64) }

fn token(n: Int) -> Text { "token-{name(n)}" }

pub fn hear(edit connection: Connection) -> Text { connection.read_line(1 << 20).utf8_lossy() }

pub fn ask(edit connection: Connection, request: Str, expected: Str) {
  connection.send("{request}\n")
  reply = hear(edit connection)
  if reply != expected { panic("{request.first_bytes(20)} gave {reply}") }
}

pub fn as_library(port: net.Port, n: Int, talk: fn(edit Connection) fails listener.EndReason) {
  socket = net.connect("127.0.0.1", port)
  var connection = listener.wrap_outgoing(socket.id(), 60s)
  ask(edit connection, "HELLO {token(n)}", "OK {name(n)}")
  talk(edit connection)
}

// Its members are the libraries 0 to 64.
pub fn start_server(port: net.Port, data: Str = "data", memory: Str? = none) -> exec.Child {
  program = Env.get("PROGRAM") else panic("PROGRAM isn't set")
  members = List.filled_by(65, n => "{name(n)}:{token(n)}").join(",")
  command = exec.any_program(program, ["--listen", "127.0.0.1:{port}", "--data", data])
  var start = exec.Start {
    output: :pipe,
    error: :inherit,
    settings: [exec.any_env("MEMBERS", members)],
  }

  if memory is some(limit) { start.settings.push(exec.any_env("STET_MEMORY", limit)) }
  :started(server) = exec.start(command, start) else panic("the server didn't start")
  if Exec.stream(server, :output)?.next() is none { panic("the server didn't start") }
  server
}
