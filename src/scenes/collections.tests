// Registering a collection, and recording its checksums.
import server/scenarios { power_loss, start }
import /src/collection { Collection, Description, Name }
import ./support/scene { ask, send, sign_in, with_server }
import ./support/shelf { copies, maps, maps_layout }

with scenarios

test "a registered collection survives a power failure, and keeps its name" {
  with_server(() => {
    sign_in("curator")
    expect send("curator", "REGISTER maps 10 4 {maps_layout}") == "OK 3"

    power_loss()
    start([])
    sign_in("ann")
    expect send("ann", "REGISTER maps 8 8 a@ann b@bo=a") == "ERR exists"
    expect send("ann", "SHOW maps") == "OK curator 10 4 0/3 {maps_layout}"
  })
}

test "a collection that makes no sense is refused" {
  with_server(() => {
    sign_in("curator")
    for (arguments, reason) in [
      ("maps 10 4", "layout"),
      ("maps 10 4 a@ann b@bo", "layout"),             // There's no parity.
      ("maps 10 4 a@ann a@bo=a", "layout"),           // Two fragments have one name.
      ("maps 10 4 a@ann p@ann=a", "layout"),          // One library keeps two.
      ("maps 10 4 a@ann p@bo=a^p", "layout"),         // A parity is made from itself.
      ("maps 10 4 a@ann b@bo p@cy=a^b^a", "layout"),  // A part is repeated.
      ("maps 10 4 a@ann p@bo=a q@cy=a^p", "layout"),  // A parity's parts cancel out.
      ("maps 10 4 a@ann p@nobody=a", "stranger"),
      ("maps 10 4 a@ann p@bo=", "name"),
      ("../maps 10 4 {maps_layout}", "name"),
      ("maps 0 4 {maps_layout}", "range"),
      ("maps 10 1048577 {maps_layout}", "range"),
      ("maps 1048577 1 {maps_layout}", "range"),  // That's too many stripes.
      ("maps 99999999999999999999 4 {maps_layout}", "range"),
    ] {
      expect send("curator", "REGISTER {arguments}") == "ERR {reason}"
    }
  })
}

test "a collection may have 64 fragments and 16 parities, and no more" {
  expect Collection("curator", 1, 1, wide(48, 16)) succeeds
  expect Collection("curator", 1, 1, wide(49, 16)) fails :layout
  expect Collection("curator", 1, 1, wide(47, 17)) fails :layout
}

// Some data fragments, and then mirrors of the first.
fn wide(data_count: Size, parity_count: Size) -> List<Description> {
  List.filled_by(data_count + parity_count, n => {
    Description {
      name: Name("{n}"),
      keeper: Name("{n}"),
      parts: if n < data_count { [] } else { ["0"] },
    }
  })
}

test "only the curator records checksums, in order, and they can't be changed" {
  with_server(() => {
    for library in ["curator", "ann"] { sign_in(library) }
    expect send("curator", "REGISTER maps 10 4 {maps_layout}") == "OK 3"
    expect send("ann", "SUMS maps 0 {maps().checksums(0)}") == "ERR forbidden"
    expect send("curator", "SUMS maps 1 {maps().checksums(1)}") == "ERR order"
    expect send("curator", "SUMS maps 3 {maps().checksums(0)}") == "ERR range"
    expect send("curator", "SUMS maps 0 {maps().checksums(0)[..64]}") == "ERR layout"
    for _ in 0..2 {
      expect send("curator", "SUMS maps 0 {maps().checksums(0)}") == "OK"
    }

    expect send("curator", "SUMS maps 0 {maps().checksums(1)}") == "ERR conflict"
    expect send("ann", "SHOW maps") == "OK curator 10 4 1/3 {maps_layout}"
    expect send("curator", "SUMS maps 1 abcd") == "ERR syntax"
  })
}

test "a name may have 64 letters, and no more" {
  with_server(() => {
    for (size, reply) in [(65, "ERR name"), (64, "OK 1")] {
      expect ask("curator", "REGISTER {"n".repeat(size)} 4 4 a@ann p@bo=a") == reply
    }
  })
}

test "a checksum in capitals is the same checksum" {
  with_server(() => {
    shelf = copies().register()
    expect send("curator", "SUMS g 0 {shelf.checksums(0).upper_ascii()}") == "OK"
  })
}
