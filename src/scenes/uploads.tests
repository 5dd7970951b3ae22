// Which helpers are asked, and what comes of their answers and of their hanging up.
import tasks
import server/scenarios { close, write_bytes }
import ./support/scene { receive, send, sign_in, upload_bytes, with_server }
import ./support/shelf { maps_in_repair, maps_without_di }

with scenarios

test "only the cheapest helpers are asked, stripe by stripe" {
  with_server(() => {
    shelf = maps_in_repair()
    expect shelf.status() == "OK newcomer 0/3 collecting 5 b^p"
    for stripe, next in ["SEND 1 4", "SEND 2 2", "DONE"] {
      expect shelf.upload("bo", stripe) == "OK"
      expect shelf.upload("di", stripe) == "OK\n{next}"
      expect receive("bo") == next
    }

    for library in ["cy", "ed"] { expect receive(library) == "DONE" }
    expect shelf.status() == "OK newcomer 3/3 rebuilt"
    expect send("bo", "OFFER maps a 1") == "OK\nDONE"
  })
}

test "when a helper leaves, what has arrived is reused in a new plan" {
  with_server(() => {
    shelf = maps_in_repair()
    expect shelf.upload("bo", 0) == "OK"
    close("di")
    for library in ["cy", "ed"] { expect receive(library) == "SEND 0 4" }
    expect receive("bo") == ""
    expect shelf.status() == "OK newcomer 0/3 collecting 10 b^c^q"

    expect shelf.upload("cy", 0) == "OK"
    expect shelf.upload("ed", 0) == "OK\nSEND 1 4"
    expect shelf.status() == "OK newcomer 1/3 collecting 11 b^c^q"
  })
}

test "any member can list the stripes that are missing" {
  with_server(() => {
    shelf = maps_in_repair()
    sign_in("flo")
    expect send("flo", "MISSING maps b") == "ERR missing"
    for stripe, reply in ["OK 0-2", "OK 1-2", "OK 2"] {
      expect send("flo", "MISSING maps a") == reply
      for library in ["bo", "di"] { _ = shelf.upload(library, stripe) }
    }

    expect send("flo", "MISSING maps a") == "OK"
  })
}

test "a repair that's unrecoverable from its survivors can finish with a piece that it holds" {
  with_server(() => {
    shelf = maps_in_repair()
    for stripe in 0..2 {
      for library in ["bo", "di"] { _ = shelf.upload(library, stripe) }
      _ = receive("bo")
    }

    expect shelf.upload("bo", 2) == "OK"
    expect send("curator", "LOST maps b bo") == "OK"
    for library in ["di", "ed"] { close(library) }
    expect shelf.status() == "OK newcomer 2/3 unrecoverable"

    expect shelf.offer("di", 4) == "OK\nSEND 2 2" and shelf.upload("di", 2) == "OK\nDONE"
    expect shelf.status() == "OK newcomer 3/3 rebuilt"
  })
}

test "a piece that comes after its stripe was rebuilt isn't taken for the next stripe's" {
  with_server(() => {
    shelf = maps_in_repair()
    expect shelf.offer("ed/2", 0) == "OK\nSEND 0 4"
    for library in ["bo", "cy", "ed/2"] { _ = shelf.upload(library, 0) }
    expect shelf.upload("di", 0) == "ERR late"
    expect shelf.status() == "OK newcomer 1/3 collecting 3 b^c^q"
  })
}

test "when one helper uploads just as another leaves, its piece is still used" {
  with_server(() => {
    shelf = maps_in_repair()
    simulate(only: [], () => {
      _ = tasks.all(() => shelf.upload("bo", 0), () => close("di"))
      for library in ["cy", "ed"] { expect receive(library) == "SEND 0 4" }
      _ = tasks.map(["cy", "ed"], library => shelf.upload(library, 0))
    })

    expect shelf.status() == "OK newcomer 1/3 collecting 11 b^c^q"
  })
}

// ## Helpers that misbehave

test "a helper with a bad piece is passed over for that stripe only" {
  with_server(() => {
    shelf = maps_in_repair()
    match each("altered", "short", "skipped") {
      "altered" => expect upload_bytes("di", "junk") == "ERR checksum"
      "short" => expect upload_bytes("di", "") == "ERR checksum"
      else => expect send("di", "SKIP") == "OK"
    }

    expect shelf.status() == maps_without_di
    for library in ["bo", "cy", "ed"] { _ = shelf.upload(library, 0) }
    expect receive("di") == "SEND 1 4"
  })
}

test "a helper that breaks the protocol is dropped" {
  with_server(() => {
    shelf = maps_in_repair()
    reply =
      write_bytes("di", each("PIECE 1048577\n", "PIECE -1\n", "PIECE 2\nfour\n", "REPAIRS\n"), 1s)
    expect reply.bytes() == "ERR syntax\n" and reply.is_closed()
    expect shelf.status() == maps_without_di
  })
}

test "a helper that speaks without being asked is dropped" {
  with_server(() => {
    shelf = maps_in_repair()
    expect shelf.upload("cy", 0) == "ERR syntax"
    close("di")
    expect shelf.status() == "OK newcomer 0/3 insufficient"
  })
}
