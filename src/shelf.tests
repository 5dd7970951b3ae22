// Helpers for scenes with a collection "c" of many stripes, whose libraries upload when they're
// asked.
import codec
import random
import sha256
import server/scenarios { close, write_bytes }
import ./scene { receive, send, sign_in, upload_bytes }

pub const mirror_layout = "a@ann b@bo p@cy=a^b"

// A connection that has offered its help.
pub data Helper {
  asked: List<Int> = [],  // the stripes of all of its SENDs
  answered: Int = 0,
  is_done: Bool = false,
}

pub data Shelf {
  stripe_size: Size,
  pieces: Map<Text, List<List<u8>>>,  // by library, and then by stripe
  helpers: Map<Text, Helper> = Map(),
  uploads: Int = 0,
}

// Registers the layout. A fragment that's `wrong` was made wrongly in every stripe, and its
// checksums match what it holds. If a stripe is `misrecorded`, the first fragment's checksum for it
// is wrong.
pub fn Shelf.new(
  layout: Str = mirror_layout,
  stripes: Int = 10,
  wrong: Str = "",
  misrecorded: Int? = none,
  stripe_size: Size = 4,
) -> Shelf {
  size = stripe_size * stripes
  var rng = random.new(1), proper = Map<Text, List<u8>>()
  var shelf = Shelf { stripe_size, pieces: Map() }
  for word in layout.words() {
    (head, formula) = word.cut('=')
    (name, keeper) = head.cut('@')
    var bytes = List.filled_by(size, _ => if formula is none { u8(rng.below(256)) } else { 0 })
    if formula is some(parts) {
      for part in parts.split('^') {
        for at, byte in proper.get(part) else panic("a part comes first") { bytes[at] ^= byte }
      }
    }

    held = bytes.map(byte => if name == wrong { ~byte } else { byte })
    shelf.pieces[keeper else panic("it has a keeper")] =
      List.filled_by(stripes, stripe => copy held[stripe_size * stripe..][..stripe_size])
    proper[name] = bytes
  }

  sign_in("curator")
  expect send("curator", "REGISTER c {size} {stripe_size} {layout}") == "OK {stripes}"
  for stripe in 0..stripes {
    var pieces = shelf.pieces.map((_, held) => copy held[stripe])
    if stripe == misrecorded { pieces[0] = copy "oops".bytes }
    checksums = pieces.map(piece => codec.hex(sha256.sha256(piece))).join(" ")
    expect send("curator", "SUMS c {stripe} {checksums}") == "OK"
  }

  shelf
}

pub fn lose_a() {
  sign_in("fay")
  expect send("curator", "LOST c a fay") == "OK"
}

pub fn status(fragment: Str = "a") -> Text { send("curator", "STATUS c {fragment}") }

pub fn missing(fragment: Str = "a") -> Text { send("curator", "MISSING c {fragment}") }

pub fn Shelf.piece(self, connection: Str, stripe: Int) -> List<u8> {
  (@pieces.get(connection.cut('/').0) else panic("that library keeps nothing"))[stripe]
}

// The reply to a GET of that stripe of a.
pub fn Shelf.served(self, stripe: Int) -> Text {
  concat(["OK {@stripe_size}\n", @piece("ann", stripe)]).utf8_lossy()
}

// Has fay download that stripe of a, and checks any bytes. Returns the reply's first line.
pub fn Shelf.download(self, stripe: Int) -> Text {
  reply = write_bytes("fay", "GET c a {stripe}\n", 1s).bytes()
  (line, rest) = reply.cut('\n')
  if line.starts_with("OK") { expect rest == concat([@piece("ann", stripe), "\n"]) }
  line.utf8_lossy()
}

// The stripes that fay is refused, each of them with that reply.
pub fn Shelf.refused(self, reply: Str) -> List<Int> {
  stripes = (@pieces.get("ann") else panic("ann keeps a")).size
  List.filled_by(stripes, n => n).filter(stripe => {
    heard = @download(stripe)
    expect heard == reply or heard == "OK {@stripe_size}"
    heard == reply
  })
}

pub fn Shelf.helper(self, connection: Str) -> Helper {
  @helpers.get(connection) else panic("it hasn't offered")
}

pub fn Shelf.asked(self, connection: Str) -> List<Int> { @helper(connection).asked }

// Opens the connection, and offers on it.
pub fn Shelf.offer(edit self, connection: Str, cost: Int = 1, fragment: Str = "a") {
  sign_in(connection)
  @helpers[connection] = Helper {}
  expect @hear_reply(connection, send(connection, "OFFER c {fragment} {cost}")) == "OK"
}

// Closes every helper's connection.
pub fn Shelf.hang_up(edit self) {
  for connection in @helpers.keys() { close(connection) }
  @helpers.clear()
}

// Answers the connection's last SEND.
pub fn Shelf.upload(edit self, connection: Str, reply: Str = "OK") {
  expect @send_piece(connection) == reply
}

fn Shelf.send_piece(edit self, connection: Str) -> Text {
  stripe = @take_request(connection)
  @uploads += 1
  @hear_reply(connection, upload_bytes(connection, @piece(connection, stripe)))
}

pub fn Shelf.skip(edit self, connection: Str) {
  _ = @take_request(connection)
  expect @hear_reply(connection, send(connection, "SKIP")) == "OK"
}

// Every helper uploads whatever it's asked for, until nobody is asked for a stripe below `end`.
pub fn Shelf.run(edit self, end: Int = 1_000) {
  @listen()
  while @helpers.keys().first_where(connection => (@pending(connection) else end) < end)
      is some(next) {
    @upload(next)
  }
}

// Like `run`, but a piece may be late. Returns the stripes that had such a piece.
pub fn Shelf.run_with_late_pieces(edit self) -> List<Int> {
  var late = List<Int>()
  @listen()
  while @helpers.keys().first_where(connection => @pending(connection) is not none) is some(next) {
    stripe = @pending(next) else panic("it has been asked")
    reply = @send_piece(next)
    if reply == "ERR late" { late.push_unique(stripe) } else { expect reply == "OK" }
  }

  late
}

// The stripe that the connection has yet to answer for.
pub fn Shelf.pending(self, connection: Str) -> Int? {
  helper = @helper(connection)
  helper.asked.get(helper.answered)
}

// Reads what the server has sent to the helpers.
pub fn Shelf.listen(edit self) {
  for connection in @helpers.keys() { @hear(connection, receive(connection)) }
}

fn Shelf.take_request(edit self, connection: Str) -> Int {
  stripe = @pending(connection) else panic("{connection} hasn't been asked")
  edit helper = @helpers.get(connection) else panic("it has offered")
  helper.answered += 1
  stripe
}

// Returns the reply, which is the first line.
fn Shelf.hear_reply(edit self, connection: Str, heard: Str) -> Text {
  (first, rest) = heard.cut('\n')
  @hear(connection, rest else "")
  @listen()
  first
}

fn Shelf.hear(edit self, connection: Str, heard: Str) {
  edit helper = @helpers.get(connection) else panic("it has offered")
  for line in heard.lines() {
    match line.words().list() {
      ["SEND", stripe, size] if size == "{@stripe_size}" =>
        helper.asked.push(stripe.to_int() else panic("a stripe is a number"))
      ["DONE"] => helper.is_done = true
      else => panic("{connection} heard {line}")
    }
  }
}
