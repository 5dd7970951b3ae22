// Parses the lines that clients send. README.md describes the protocol.
import codec
import ./collection {
  Checksum, Description, FragmentSize, Name, Stripe, StripeSize, max_stripe_size,
}
import ./planner { Cost }
import ./rejection { Rejection }
import ./runs { Run }

pub const max_request_line = 128 << 10  // The longest REGISTER is about 70 KB.
pub const max_short_line = 1_024        // This is for HELLO, and for a helper's answers.

// A report's runs are saved in its repair's row, which is written again for each rebuilt stripe.
const max_runs = 1_000

// Names a repair, by the fragment that it rebuilds.
pub data Target { collection: Name, fragment: Name }

pub type Request =
  | register(Name, FragmentSize, StripeSize, List<Description>)
  | sums(Name, Stripe, List<Checksum>)
  | show(Name)
  | lost(Target, replacement: Name)
  | damaged(Target, List<Run>)
  | redirect(Target, replacement: Name)
  | cancel(Target)
  | status(Target)
  | missing(Target)
  | repairs
  | kept(Target)

// A Request's reply is text, and a download's has bytes too. After an offer, the connection belongs
// to that repair until the server says DONE.
pub type Line = request(Request) | offer(Target, Cost) | get(Target, Stripe)

// What a helper says when it's asked for a piece.
pub type Answer = piece(size: Size) | skip

// Returns the token in a connection's first line.
pub fn parse_hello(line: [u8]) -> Text? {
  ["HELLO", token] = (try line.utf8()).words().list() else return none
  token
}

pub fn parse_line(line: [u8]) -> Line {
  words = (line.utf8() else fail Rejection.syntax).words().list()
  match words {
    ["OFFER", name, fragment, cost] => :offer(parse_target(name, fragment), parse_cost(cost))
    ["GET", name, fragment, stripe] => :get(parse_target(name, fragment), parse_stripe(stripe))
    else => :request(parse_request(words))
  }
}

// Any mistake here is one of syntax, since there's no telling where the piece's bytes would end.
pub fn parse_answer(line: [u8]) -> Answer {
  match (line.utf8() else fail Rejection.syntax).words().list() {
    ["PIECE", word] if word.parse_digits(10) is some(size) and size <= max_stripe_size =>
      :piece(Size(size))
    ["SKIP"] => :skip
    else => fail Rejection.syntax
  }
}

fn parse_request(words: [Str]) -> Request {
  match words {
    ["REGISTER", name, fragment_size, stripe_size, ..] => :register(
      parse_name(name),
      FragmentSize.of(parse_number(fragment_size)) else fail Rejection.range,
      StripeSize.of(parse_number(stripe_size)) else fail Rejection.range,
      words[4..].map(word => parse_description(word)),
    )
    ["SUMS", name, stripe, ..] =>
      :sums(parse_name(name), parse_stripe(stripe), words[3..].map(word => parse_checksum(word)))
    ["SHOW", name] => :show(parse_name(name))
    ["LOST", name, fragment, replacement] =>
      :lost(parse_target(name, fragment), parse_name(replacement))
    ["DAMAGED", name, fragment, _, ..] =>
      :damaged(parse_target(name, fragment), parse_runs(words[3..]))
    ["REDIRECT", name, fragment, replacement] =>
      :redirect(parse_target(name, fragment), parse_name(replacement))
    ["CANCEL", name, fragment] => :cancel(parse_target(name, fragment))
    ["STATUS", name, fragment] => :status(parse_target(name, fragment))
    ["MISSING", name, fragment] => :missing(parse_target(name, fragment))
    ["KEPT", name, fragment] => :kept(parse_target(name, fragment))
    ["REPAIRS"] => :repairs
    else => fail Rejection.syntax
  }
}

fn parse_name(word: Str) -> Name { Name.of(word) else fail Rejection.name }

fn parse_target(collection: Str, fragment: Str) -> Target {
  Target { collection: parse_name(collection), fragment: parse_name(fragment) }
}

fn is_number(word: Str) -> Bool {
  not word.is_empty() and word.bytes.all(byte => byte.is_digit())
}

fn parse_number(word: Str) -> Int {
  if not is_number(word) { fail Rejection.syntax }
  word.to_int() else fail Rejection.range
}

fn parse_stripe(word: Str) -> Stripe { Stripe.of(parse_number(word)) else fail Rejection.range }

// A run is `7` or `3-5`, with both ends included. A malformed one counts before any range does.
fn parse_runs(words: [Str]) -> List<Run> {
  ends = words.map(word => {
    (first, last) = word.cut('-')
    (first, last else first)
  })

  if not ends.all(((first, last)) => is_number(first) and is_number(last)) { fail Rejection.syntax }
  runs =
    ends.map(((first, last)) => Run { first: parse_stripe(first), end: parse_stripe(last) + 1 })
  if runs.size > max_runs or runs.any(run => run.end <= run.first) { fail Rejection.range }
  runs
}

fn parse_cost(word: Str) -> Cost { Cost.of(parse_number(word)) else fail Rejection.range }

fn parse_checksum(word: Str) -> Checksum {
  bytes = codec.from_hex(word) else fail Rejection.syntax
  var checksum: Checksum = [0; 32]
  if bytes.size != checksum.size { fail Rejection.syntax }
  for at, byte in bytes { checksum[at] = byte }
  checksum
}

// A data fragment is `NAME@KEEPER`, and a parity fragment is `NAME@KEEPER=PART^PART`.
fn parse_description(word: Str) -> Description {
  (head, formula) = word.cut('=')
  (name, keeper) = head.cut('@')
  Description {
    name: parse_name(name),
    keeper: parse_name(keeper else fail Rejection.syntax),
    parts: if formula is some(parts) { parts.split('^').map(part => parse_name(part)) } else { [] },
  }
}

test "no line makes the parser panic" (line: List<u8>) {
  _ = parse_hello(line)
  _ = parse_line(line) catch _ {}
  _ = parse_answer(line) catch _ {}
}
