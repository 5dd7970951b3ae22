// Helpers for the tests that run the real main on a simulated network, disk and clock.
import server/scenarios { close, main_host, start, write_bytes }
import /src/main

const libraries: List<Text> = [
  "curator", "ann", "bo", "cy", "di", "ed", "flo", "newcomer", "fay", "gus", "a", "b", "p", "q",
  "r",
]

pub fn token_of(library: Str) -> Text { "token-that-belongs-to-{library}" }

// The setting that lists every library but those.
pub fn members_without(gone: [Text]) -> Text {
  members = libraries.filter(library => not gone.has(library))
  "MEMBERS=" + members.map(library => "{library}:{token_of(library)}").join(",")
}

pub fn with_server(flags: [Str] = [], scene: fn()) {
  members = members_without([])
  scenarios.run(main.main, settings: ["--listen", "127.0.0.1:8090", members[..]] + flags, scene)
}

// ## Connections

fn exchange(connection: Str, message: [u8], patience: Duration) -> Text {
  write_bytes(connection, message, patience).bytes().utf8_lossy().trim_suffix("\n")
}

// Sends a line on the named connection, which stays open, and returns what arrives within a second.
pub fn send(connection: Str, line: Str) -> Text { exchange(connection, "{line}\n", 1s) }

// Returns what has arrived on the connection since it was last read.
pub fn receive(connection: Str) -> Text { exchange(connection, "", 100ms) }

pub fn upload_bytes(connection: Str, bytes: [u8]) -> Text {
  exchange(connection, concat(["PIECE {bytes.size}\n", bytes, "\n"]), 1s)
}

// Opens a connection that's named after its library. A second one can be named as in "ann/2".
pub fn sign_in(connection: Str) {
  (library, _) = connection.cut('/')
  expect send(connection, "HELLO {token_of(library)}") == "OK {library}"
}

pub fn reconnect(connection: Str) {
  close(connection)
  sign_in(connection)
}

// Sends the request on a connection of its own, which it then closes.
pub fn ask(library: Str, request: Str) -> Text {
  connection = "{library}/once"
  sign_in(connection)
  reply = send(connection, request)
  close(connection)
  reply
}

pub fn is_closed(connection: Str) -> Bool { write_bytes(connection, "", 100ms).is_closed() }

// ## The server's machine

// Starts the server again, with any new settings, and reconnects those libraries. To have it crash
// instead of shutting down, call `kill` or `power_loss` first.
pub fn restart(connections: [Str] = ["curator", "fay"], settings: [Text] = []) {
  start(settings)
  for connection in connections { reconnect(connection) }
}

// Leaves just the room that the store reserves for the changes that it allows on a full disk.
pub fn fill_disk() {
  main_host().edit_disk(disk => { disk.free_bytes = 0 })
  sign_in("flo/filler")
  var count = 0
  while send("flo/filler", "REGISTER c{count} 1 1 a@ann p@bo=a") == "OK 1" { count += 1 }
}
