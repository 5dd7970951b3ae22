// Helpers for the tests that run the real main on a simulated network, disk and clock.
import codec
import sha256
import server/scenarios { close, main_host, start, write_bytes }
import ./main

const libraries: List<Text> = [
  "curator", "ann", "bo", "cy", "di", "ed", "flo", "newcomer", "fay", "gus", "a", "b", "p", "q",
  "r",
]

pub fn token_of(library: Str) -> Text { "token-that-belongs-to-{library}" }

// The setting that lists every library but those.
pub fn members_without(gone: [Text]) -> Text {
  members = libraries.filter(library => not gone.has(library))
  "MEMBERS=" + members.map(library => "{library}:{token_of(library)}").join(",")
}

pub fn with_server(scene: fn()) {
  scenarios.run(main.main, settings: ["--listen", "127.0.0.1:8090", members_without([])], scene)
}

// Sends a line on the named connection, which stays open, and returns what arrives within a second.
pub fn send(connection: Str, line: Str) -> Text {
  write_bytes(connection, "{line}\n", 1s).bytes().utf8_lossy().trim_suffix("\n")
}

// Opens a connection that's named after its library. A second one can be named as in "ann/2".
pub fn sign_in(connection: Str) {
  (library, _) = connection.cut('/')
  expect send(connection, "HELLO {token_of(library)}") == "OK {library}"
}

pub fn reconnect(connection: Str) {
  close(connection)
  sign_in(connection)
}

// Sends the request on a connection of its own, which it then closes.
pub fn ask(library: Str, request: Str) -> Text {
  connection = "{library}/once"
  sign_in(connection)
  reply = send(connection, request)
  close(connection)
  reply
}

pub fn is_closed(connection: Str) -> Bool { write_bytes(connection, "", 100ms).is_closed() }

// Starts the server again, with any new settings, and reconnects those libraries. To have it crash
// instead of shutting down, call `kill` or `power_loss` first.
pub fn restart(connections: [Str] = ["curator", "fay"], settings: [Text] = []) {
  start(settings)
  for connection in connections { reconnect(connection) }
}

// Leaves just the room that the store reserves for the changes that it allows on a full disk.
pub fn fill_disk() {
  main_host().edit_disk(disk => { disk.free_bytes = 0 })
  sign_in("flo/filler")
  var count = 0
  while send("flo/filler", "REGISTER c{count} 1 1 a@ann p@bo=a") == "OK 1" { count += 1 }
}

// Three data fragments, a parity of two of them, and a parity of all three.
pub const layout = "a@ann b@bo c@cy p@di=a^b q@ed=a^b^c"

// What each library of that layout keeps. It's ten bytes, which makes stripes of 4, 4 and 2.
pub fn fragment_of(library: Str) -> List<u8> {
  match library {
    "ann" => copy "old charts".bytes
    "bo" => copy "sea routes".bytes
    "cy" => copy "star atlas".bytes
    "di" => xor(fragment_of("ann"), fragment_of("bo"))
    "ed" => xor(fragment_of("di"), fragment_of("cy"))
    else => panic("that library keeps nothing")
  }
}

fn xor(a: [u8], b: [u8]) -> List<u8> { List.filled_by(a.size, i => a[i] ^ b[i]) }

pub fn piece_of(library: Str, stripe: Int) -> List<u8> {
  copy fragment_of(library)[4 * stripe..].first_items(4)
}

pub fn checksums_of(stripe: Int) -> Text {
  keepers = ["ann", "bo", "cy", "di", "ed"]
  keepers.map(keeper => codec.hex(sha256.sha256(piece_of(keeper, stripe)))).join(" ")
}

// Signs the curator in, and registers that layout and those fragments as "maps".
pub fn register_maps() {
  sign_in("curator")
  expect send("curator", "REGISTER maps 10 4 {layout}") == "OK 3"
  for stripe in 0..3 {
    expect send("curator", "SUMS maps {stripe} {checksums_of(stripe)}") == "OK"
  }
}

// Returns what has arrived on the connection since it was last read.
pub fn receive(connection: Str) -> Text {
  write_bytes(connection, "", 100ms).bytes().utf8_lossy().trim_suffix("\n")
}

// Signs a library in and offers its help with fragment a. Returns the reply, and any SEND after it.
pub fn offer(connection: Str, cost: Int) -> Text {
  sign_in(connection)
  send(connection, "OFFER maps a {cost}")
}

pub fn upload_bytes(connection: Str, bytes: [u8]) -> Text {
  message = concat(["PIECE {bytes.size}\n", bytes, "\n"])
  write_bytes(connection, message, 1s).bytes().utf8_lossy().trim_suffix("\n")
}

pub fn upload(connection: Str, stripe: Int) -> Text {
  upload_bytes(connection, piece_of(connection.cut('/').0, stripe))
}

pub fn status() -> Text { send("curator", "STATUS maps a") }

// Loses fragment a, and has everyone call in. Then bo and di have been asked for the first stripe.
pub fn begin_repair() {
  register_maps()
  expect send("curator", "LOST maps a newcomer") == "OK"
  for (library, cost) in [("bo", 1), ("cy", 2), ("di", 4), ("ed", 8)] {
    expect offer(library, cost) == "OK"
  }

  for library in ["bo", "di"] { expect receive(library) == "SEND 0 4" }
}

// Has bo and di upload every stripe, after `begin_repair`.
pub fn upload_everything() {
  for stripe in 0..3 {
    for library in ["bo", "di"] { expect upload(library, stripe).starts_with("OK") }
    _ = receive("bo")
  }
}
