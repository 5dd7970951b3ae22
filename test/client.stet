// Helpers for the scripts, which start the built server and talk to it as its libraries do.
import codec
import exec
import net
import sha256
import server/listener { Connection }

pub const stripe_size = 1 << 20  // the largest that the server allows

// Fragment n and the library that keeps it have the same name.
pub fn name(n: Int) -> Text { n.zero_pad(64) }

fn token(n: Int) -> Text { "token-{name(n)}" }

pub fn hear(edit connection: Connection) -> Text { connection.read_line(1 << 20).utf8_lossy() }

pub fn ask(edit connection: Connection, request: Str, expected: Str) {
  connection.send("{request}\n")
  reply = hear(edit connection)
  if reply != expected { panic("{request.first_bytes(20)} gave {reply}") }
}

pub fn as_library(port: net.Port, n: Int, talk: fn(edit Connection) fails listener.EndReason) {
  socket = net.connect("127.0.0.1", port)
  var connection = listener.wrap_outgoing(socket.id(), 60s)
  ask(edit connection, "HELLO {token(n)}", "OK {name(n)}")
  talk(edit connection)
}

// Its members are the libraries 0 to 64.
pub fn start_server(port: net.Port, data: Str = "data", memory: Str? = none) -> exec.Child {
  program = Env.get("PROGRAM") else panic("PROGRAM isn't set")
  members = List.filled_by(65, n => "{name(n)}:{token(n)}").join(",")
  command = exec.any_program(program, ["--listen", "127.0.0.1:{port}", "--data", data])
  var start = exec.Start {
    output: :pipe,
    error: :inherit,
    settings: [exec.any_env("MEMBERS", members)],
  }

  if memory is some(limit) { start.settings.push(exec.any_env("STET_MEMORY", limit)) }
  :started(server) = exec.start(command, start) else panic("the server didn't start")
  if Exec.stream(server, :output)?.next() is none { panic("the server didn't start") }
  server
}

pub fn stop_server(server: exec.Child) {
  if exec.stop(server, :term, 10s) is not :exited(0) { panic("the server didn't stop cleanly") }
}

// ## The steps of a repair, which is always of fragment 0

// Registers fragments of that size, and reports the loss. `parts` has each fragment's parts, and
// `piece_of` is given a fragment and a stripe.
pub fn register_and_lose(
  port: net.Port,
  collection: Str,
  size: Int,
  parts: [List<Int>],
  replacement: Int,
  piece_of: fn(Int, Int) -> List<u8>,
) {
  layout = List.filled_by(parts.size, n => {
    formula = parts[n].map(part => name(part)).join("^")
    "{name(n)}@{name(n)}{if formula.is_empty() { "" } else { "=" }}{formula}"
  })

  stripes = size.ceil_div(stripe_size)
  as_library(port, 0, connection => {
    request = "REGISTER {collection} {size} {stripe_size} {layout.join(" ")}"
    ask(edit connection, request, "OK {stripes}")
    for stripe in 0..stripes {
      checksums = List.filled_by(parts.size, n => codec.hex(sha256.sha256(piece_of(n, stripe))))
      ask(edit connection, "SUMS {collection} {stripe} {checksums.join(" ")}", "OK")
    }

    ask(edit connection, "LOST {collection} {name(0)} {name(replacement)}", "OK")
  })
}

// Answers a SEND with a piece of the size that it named. Returns the reply.
pub fn upload(edit connection: Connection, size: Str, piece: [u8]) -> Text {
  connection.send(concat(["PIECE {size}\n", piece, "\n"]))
  hear(edit connection)
}

pub fn download(edit connection: Connection, collection: Str, stripe: Int, expected: [u8]) {
  ask(edit connection, "GET {collection} {name(0)} {stripe}", "OK {expected.size}")
  if connection.read_exact(expected.size + 1) != concat([expected, "\n"]) { panic("wrong bytes") }
}
