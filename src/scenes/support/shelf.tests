// A collection for a scene to repair, and the libraries that keep it. Fragment a comes first, and
// is the one to repair unless a test names another.
import codec
import random
import sha256
import server/scenarios { close, write_bytes }
import ./scene { receive, send, sign_in, upload_bytes }

pub const mirror_layout = "a@ann b@bo p@cy=a^b"

pub data Shelf {
  name: Text = "c",
  layout: Text,  // as in REGISTER
  stripe_size: Size,
  fragments: Map<Text, List<u8>>,      // by keeper, in the layout's order
  misrecorded: Int? = none,            // The curator has the wrong checksum for this stripe of a.
  helpers: Map<Text, Helper> = Map(),  // by connection, those that are enlisted
  uploads: Int = 0,                    // how many pieces they have sent
}

// The data fragments hold the `contents`, which then set their size, or else random bytes. Each
// fragment that's `wrong` was made wrongly in every stripe, and its checksums match what it holds.
pub fn Shelf.new(
  layout: Str = mirror_layout,
  stripes: Int = 10,
  stripe_size: Size = 4,
  contents: [Str] = [],
  wrong: [Str] = [],
  misrecorded: Int? = none,
  name: Str = "c",
) -> Shelf {
  size = contents.first()?.size else stripe_size * stripes
  var rng = random.new(1), proper = Map<Text, List<u8>>()
  var shelf = Shelf { name, layout, stripe_size, fragments: Map(), misrecorded }
  for position, word in layout.words().list() {
    (head, formula) = word.cut('=')
    (fragment, keeper) = head.cut('@')
    var bytes = List.filled(size, u8(0))
    if formula is some(parts) {
      for part in parts.split('^') {
        for at, byte in proper.get(part) else panic("a part comes first") { bytes[at] ^= byte }
      }
    } else if contents.is_empty() {
      for edit byte in bytes { byte = u8(rng.below(256)) }
    } else {
      bytes = copy contents[position].bytes
    }

    // Each wrong fragment has a bit of its own flipped, so that two never cancel out.
    flipped = if wrong.find(fragment) is some(n) { u8(1) << n } else { 0 }
    shelf.fragments[keeper else panic("it has a keeper")] = bytes.map(byte => byte ^ flipped)
    proper[fragment] = bytes
  }

  shelf
}

fn Shelf.keeper_of_a(self) -> Text { @fragments.keys()[0] }

// A connection is named after its library, as in "bo" or "bo/2".
fn Shelf.fragment(self, connection: Str) -> [u8] {
  @fragments.get(connection.cut('/').0) else panic("that library keeps nothing")
}

fn Shelf.size(self) -> Size { @fragment(@keeper_of_a()).size }

fn Shelf.stripe_count(self) -> Int { @size().ceil_div(@stripe_size) }

pub fn Shelf.piece(self, connection: Str, stripe: Int) -> List<u8> {
  copy @fragment(connection)[@stripe_size * stripe..].first_items(@stripe_size)
}

pub fn Shelf.checksum(self, library: Str, stripe: Int) -> [u8; 32] {
  is_misrecorded = stripe == @misrecorded and library == @keeper_of_a()
  if is_misrecorded { sha256.sha256("oops") } else { sha256.sha256(@piece(library, stripe)) }
}

// What the curator sends in SUMS.
pub fn Shelf.checksums(self, stripe: Int) -> Text {
  @fragments.keys().map(library => codec.hex(@checksum(library, stripe))).join(" ")
}

// ## Requests

// Signs the curator in, and has it register the collection and record every checksum.
pub fn Shelf.register(take self, curator: Str = "curator") -> Shelf {
  sign_in(curator)
  expect send(curator, "REGISTER {@name} {@size()} {@stripe_size} {@layout}")
    == "OK {@stripe_count()}"
  for stripe in 0..@stripe_count() {
    expect send(curator, "SUMS {@name} {stripe} {@checksums(stripe)}") == "OK"
  }

  self
}

// Signs fay in, and names it as the replacement.
pub fn Shelf.lose_a(self, by: Str = "curator") {
  sign_in("fay")
  expect send(by, "LOST {@name} a fay") == "OK"
}

pub fn Shelf.status(self, fragment: Str = "a") -> Text {
  send("curator", "STATUS {@name} {fragment}")
}

pub fn Shelf.missing(self, fragment: Str = "a") -> Text {
  send("curator", "MISSING {@name} {fragment}")
}

// Opens the connection, and offers on it. Returns the reply, and any SEND after it.
pub fn Shelf.offer(self, connection: Str, cost: Int, fragment: Str = "a") -> Text {
  sign_in(connection)
  send(connection, "OFFER {@name} {fragment} {cost}")
}

// Sends that library's piece. Returns the reply, and any SEND or DONE after it.
pub fn Shelf.upload(self, connection: Str, stripe: Int) -> Text {
  upload_bytes(connection, @piece(connection, stripe))
}

// The reply to a GET of that stripe of a.
pub fn Shelf.served(self, stripe: Int) -> Text {
  piece = @piece(@keeper_of_a(), stripe)
  concat(["OK {piece.size}\n", piece]).utf8_lossy()
}

// Downloads that stripe of a, and checks any bytes. Returns the reply's first line.
pub fn Shelf.download(self, stripe: Int, by: Str = "fay") -> Text {
  reply = write_bytes(by, "GET {@name} a {stripe}\n", 1s).bytes()
  (line, rest) = reply.cut('\n')
  if line.starts_with("OK") {
    expect rest == concat([@piece(@keeper_of_a(), stripe), "\n"])
  }

  line.utf8_lossy()
}

// The stripes that fay is refused, each of them with that reply.
pub fn Shelf.refused(self, reply: Str) -> List<Int> {
  List.filled_by(@stripe_count(), n => n).filter(stripe => {
    heard = @download(stripe)
    expect heard == reply or heard == "OK {@stripe_size}"
    heard == reply
  })
}

// ## Enlisted helpers
//
// `offer` and `upload` leave it to the test to say what's heard. For a longer repair, the shelf can
// keep track of what each helper is asked for, and answer it. Every stripe has to be of full size.

pub data Helper {
  asked: List<Int> = [],  // the stripes of all of its SENDs
  answered: Int = 0,
  is_done: Bool = false,
}

pub fn Shelf.helper(self, connection: Str) -> Helper {
  @helpers.get(connection) else panic("it hasn't offered")
}

pub fn Shelf.asked(self, connection: Str) -> List<Int> { @helper(connection).asked }

pub fn Shelf.enlist(edit self, connection: Str, cost: Int = 1, fragment: Str = "a") {
  @helpers[connection] = Helper {}
  expect @hear_reply(connection, @offer(connection, cost, fragment)) == "OK"
}

// Closes every helper's connection.
pub fn Shelf.hang_up(edit self) {
  for connection in @helpers.keys() { close(connection) }
  @helpers.clear()
}

// Answers the connection's last SEND.
pub fn Shelf.answer(edit self, connection: Str, reply: Str = "OK") {
  expect @send_piece(connection) == reply
}

fn Shelf.send_piece(edit self, connection: Str) -> Text {
  stripe = @take_pending(connection)
  @uploads += 1
  @hear_reply(connection, @upload(connection, stripe))
}

pub fn Shelf.skip(edit self, connection: Str) {
  _ = @take_pending(connection)
  expect @hear_reply(connection, send(connection, "SKIP")) == "OK"
}

// Every helper uploads whatever it's asked for, until nobody is asked for a stripe below `end`.
pub fn Shelf.run(edit self, end: Int = 1_000) {
  @listen()
  while @helpers.keys().first_where(connection => (@pending(connection) else end) < end)
      is some(next) {
    @answer(next)
  }
}

// Like `run`, but a piece may be late. Returns the stripes that had such a piece.
pub fn Shelf.run_with_late_pieces(edit self) -> List<Int> {
  var late = List<Int>()
  @listen()
  while @helpers.keys().first_where(connection => @pending(connection) is not none) is some(next) {
    stripe = @pending(next) else panic("it has been asked")
    reply = @send_piece(next)
    if reply == "ERR late" { late.push_unique(stripe) } else { expect reply == "OK" }
  }

  late
}

// The stripe that the connection has yet to answer for.
pub fn Shelf.pending(self, connection: Str) -> Int? {
  helper = @helper(connection)
  helper.asked.get(helper.answered)
}

// Reads what the server has sent to the helpers.
pub fn Shelf.listen(edit self) {
  for connection in @helpers.keys() { @hear(connection, receive(connection)) }
}

fn Shelf.take_pending(edit self, connection: Str) -> Int {
  stripe = @pending(connection) else panic("{connection} hasn't been asked")
  edit helper = @helpers.get(connection) else panic("it has offered")
  helper.answered += 1
  stripe
}

// Returns the reply, which is the first line.
fn Shelf.hear_reply(edit self, connection: Str, heard: Str) -> Text {
  (first, rest) = heard.cut('\n')
  @hear(connection, rest else "")
  @listen()
  first
}

fn Shelf.hear(edit self, connection: Str, heard: Str) {
  edit helper = @helpers.get(connection) else panic("it has offered")
  for line in heard.lines() {
    match line.words().list() {
      ["SEND", stripe, size] if size == "{@stripe_size}" =>
        helper.asked.push(stripe.to_int() else panic("a stripe is a number"))
      ["DONE"] => helper.is_done = true
      else => panic("{connection} heard {line}")
    }
  }
}

// ## Sample collections

// The collection "g" has one stripe. ann keeps a, and bo and cy each keep a copy of it.
pub fn copies() -> Shelf { Shelf("a@ann p@bo=a q@cy=a", contents: ["data"], name: "g") }

// Three data fragments, a parity of two of them, and a parity of all three.
pub const maps_layout = "a@ann b@bo c@cy p@di=a^b q@ed=a^b^c"

// Ten bytes make stripes of 4, 4 and 2.
pub fn maps() -> Shelf {
  Shelf(maps_layout, contents: ["old charts", "sea routes", "star atlas"], name: "maps")
}

// The library "newcomer" is replacing a, and everyone has called in. The cheapest are bo and di,
// who have been asked for the first stripe.
pub fn maps_in_repair() -> Shelf {
  shelf = maps().register()
  expect send("curator", "LOST maps a newcomer") == "OK"
  for (library, cost) in [("bo", 1), ("cy", 2), ("di", 4), ("ed", 8)] {
    expect shelf.offer(library, cost) == "OK"
  }

  for library in ["bo", "di"] { expect receive(library) == "SEND 0 4" }
  shelf
}

// Its STATUS if di then drops out.
pub const maps_without_di = "OK newcomer 0/3 collecting 11 b^c^q"

// Has bo and di upload every stripe, once they have been asked for the first.
pub fn rebuild_maps(shelf: Shelf) {
  for stripe in 0..3 {
    for library in ["bo", "di"] { expect shelf.upload(library, stripe).starts_with("OK") }
    _ = receive("bo")
  }
}
