// Signing in, and registering a collection.
import server/scenarios { power_loss, start, write_bytes }
import ./collection { Collection, Description }
import ./scene { send, sign_in, with_server }
import ./shelf { maps, maps_layout }

with scenarios

test "a connection has to begin with a member's token" {
  with_server(() => {
    wrong = write_bytes("wrong", "HELLO guess\nSHOW maps\n", 1s)
    expect wrong.bytes() == "ERR token\n" and wrong.is_closed()

    skipped = write_bytes("skipped", "SHOW maps\n", 1s)
    expect skipped.bytes() == "ERR syntax\n" and skipped.is_closed()
  })
}

test "a line that isn't a request closes the connection, and the lines after it aren't run" {
  with_server(() => {
    sign_in("curator")
    reply = write_bytes("curator", "HELP\nREGISTER maps 10 4 {maps_layout}\n", 1s)
    expect reply.bytes() == "ERR syntax\n" and reply.is_closed()

    sign_in("ann")
    expect send("ann", "SHOW maps") == "ERR missing"
  })
}

test "a malformed number, checksum or fragment, or a line that's too long, closes the connection" {
  line = each(
    "GET maps a -1",
    "OFFER maps a +1",
    "SUMS maps 0 {"z".repeat(64)}",
    "REGISTER maps 10 4 a p@bo=a",
    "SHOW {"a".repeat(128 << 10)}",
  )

  with_server(() => {
    sign_in("curator")
    reply = write_bytes("curator", "{line}\n", 1s)
    expect reply.bytes() == "ERR syntax\n" and reply.is_closed()
  })
}

test "a registered collection survives a power failure, and keeps its name" {
  with_server(() => {
    sign_in("curator")
    expect send("curator", "REGISTER maps 10 4 {maps_layout}") == "OK 3"

    power_loss()
    start([])
    sign_in("ann")
    expect send("ann", "REGISTER maps 8 8 a@ann b@bo=a") == "ERR exists"
    expect send("ann", "SHOW maps") == "OK curator 10 4 0/3 {maps_layout}"
  })
}

test "a collection that makes no sense is refused" {
  with_server(() => {
    sign_in("curator")
    for (arguments, reason) in [
      ("maps 10 4", "layout"),
      ("maps 10 4 a@ann b@bo", "layout"),             // There's no parity.
      ("maps 10 4 a@ann a@bo=a", "layout"),           // Two fragments have one name.
      ("maps 10 4 a@ann p@ann=a", "layout"),          // One library keeps two.
      ("maps 10 4 a@ann p@bo=a^p", "layout"),         // A parity is made from itself.
      ("maps 10 4 a@ann b@bo p@cy=a^b^a", "layout"),  // A part is repeated.
      ("maps 10 4 a@ann p@bo=a q@cy=a^p", "layout"),  // A parity's parts cancel out.
      ("maps 10 4 a@ann p@nobody=a", "stranger"),
      ("maps 10 4 a@ann p@bo=", "name"),
      ("../maps 10 4 {maps_layout}", "name"),
      ("maps 0 4 {maps_layout}", "range"),
      ("maps 10 1048577 {maps_layout}", "range"),
      ("maps 1048577 1 {maps_layout}", "range"),  // That's too many stripes.
      ("maps 99999999999999999999 4 {maps_layout}", "range"),
    ] {
      expect send("curator", "REGISTER {arguments}") == "ERR {reason}"
    }
  })
}

test "a collection may have 64 fragments and 16 parities, and no more" {
  expect Collection("curator", 1, 1, wide(48, 16)) succeeds
  expect Collection("curator", 1, 1, wide(49, 16)) fails :layout
  expect Collection("curator", 1, 1, wide(47, 17)) fails :layout
}

// Some data fragments, and then mirrors of the first.
fn wide(data_count: Size, parity_count: Size) -> List<Description> {
  List.filled_by(data_count + parity_count, n => {
    Description {
      name: Name("{n}"),
      keeper: Name("{n}"),
      parts: if n < data_count { [] } else { ["0"] },
    }
  })
}

test "only the curator records checksums, in order, and they can't be changed" {
  with_server(() => {
    for library in ["curator", "ann"] { sign_in(library) }
    expect send("curator", "REGISTER maps 10 4 {maps_layout}") == "OK 3"
    expect send("ann", "SUMS maps 0 {maps().checksums(0)}") == "ERR forbidden"
    expect send("curator", "SUMS maps 1 {maps().checksums(1)}") == "ERR order"
    expect send("curator", "SUMS maps 3 {maps().checksums(0)}") == "ERR range"
    expect send("curator", "SUMS maps 0 {maps().checksums(0)[..64]}") == "ERR layout"
    for _ in 0..2 {
      expect send("curator", "SUMS maps 0 {maps().checksums(0)}") == "OK"
    }

    expect send("curator", "SUMS maps 0 {maps().checksums(1)}") == "ERR conflict"
    expect send("ann", "SHOW maps") == "OK curator 10 4 1/3 {maps_layout}"
    expect send("curator", "SUMS maps 1 abcd") == "ERR syntax"
  })
}
