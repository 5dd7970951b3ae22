// Helpers that misbehave or act at the same time, and a server that crashes or runs out of room.
import tasks
import server/scenarios {
  checkpoint, close, send_sigterm, set_disk_fault, wait, write_bytes, write_bytes_until,
}
import ./scene { receive, send, sign_in, upload_bytes, with_server }
import ./shelf { Shelf, maps, maps_in_repair }

with scenarios

const without_di = "OK newcomer 0/3 collecting 11 b^c^q"

test "a helper with a bad piece is passed over for that stripe only" {
  with_server(() => {
    shelf = maps_in_repair()
    match each("damaged", "short", "skipped") {
      "damaged" => expect upload_bytes("di", "junk") == "ERR checksum"
      "short" => expect upload_bytes("di", "") == "ERR checksum"
      else => expect send("di", "SKIP") == "OK"
    }

    expect shelf.status() == without_di
    for library in ["bo", "cy", "ed"] { _ = shelf.upload(library, 0) }
    expect receive("di") == "SEND 1 4"
  })
}

test "a helper that breaks the protocol is dropped" {
  with_server(() => {
    shelf = maps_in_repair()
    reply =
      write_bytes("di", each("PIECE 1048577\n", "PIECE -1\n", "PIECE 2\nfour\n", "REPAIRS\n"), 1s)
    expect reply.bytes() == "ERR syntax\n" and reply.is_closed()
    expect shelf.status() == without_di
  })
}

test "a helper that speaks without being asked is dropped" {
  with_server(() => {
    shelf = maps_in_repair()
    expect shelf.upload("cy", 0) == "ERR syntax"
    close("di")
    expect shelf.status() == "OK newcomer 0/3 insufficient"
  })
}

test "a helper that stalls, however it trickles, is dropped after a minute" {
  with_server(() => {
    shelf = maps_in_repair()
    expect shelf.upload("bo", 0) == "OK"
    for text in each(["", ""], ["PIECE 4\n", "x"]) {
      wait(25s)
      _ = write_bytes("di", text, 100ms)
    }

    expect shelf.status() == "OK newcomer 0/3 collecting 4 b^p"
    wait(10s)
    expect shelf.status() == "OK newcomer 0/3 collecting 10 b^c^q"
  })
}

test "a newer offer replaces an older one, whose end doesn't withdraw it" {
  with_server(() => {
    shelf = maps_in_repair()
    expect shelf.offer("di/2", 3) == "OK\nSEND 0 4"
    if each(true, false) { close("di") } else { expect shelf.upload("di", 0) == "ERR late\nDONE" }
    expect shelf.status() == "OK newcomer 0/3 collecting 4 b^p"
  })
}

test "a piece that comes after its stripe was rebuilt isn't taken for the next stripe's" {
  with_server(() => {
    shelf = maps_in_repair()
    expect shelf.offer("ed/2", 0) == "OK\nSEND 0 4"
    for library in ["bo", "cy", "ed/2"] { _ = shelf.upload(library, 0) }
    expect shelf.upload("di", 0) == "ERR late"
    expect shelf.status() == "OK newcomer 1/3 collecting 3 b^c^q"
  })
}

test "helpers are let go when the repair is canceled, or their own fragment is lost" {
  with_server(() => {
    shelf = maps_in_repair()
    expect send("curator", "LOST maps c cy") == "OK"
    expect receive("cy") == "DONE"
    expect send("curator", "CANCEL maps a") == "OK"
    expect receive("ed") == "DONE"

    expect send("curator", "LOST maps a newcomer") == "OK"
    expect shelf.upload("bo", 0) == "ERR late\nDONE"
    expect shelf.status() == "OK newcomer 0/3 calling"
  })
}

test "a stripe that can't be saved isn't served, and its helper doesn't linger in the plan" {
  with_server(() => {
    shelf = maps_in_repair()
    sign_in("newcomer")
    expect shelf.upload("bo", 0) == "OK"
    set_disk_fault(:full)
    expect shelf.upload("di", 0) == "ERR down"
    expect send("newcomer", "GET maps a 0") == "ERR pending"
    expect shelf.status() == "OK newcomer 0/3 collecting 10 b^c^q"

    set_disk_fault(:ok)
    wait(10s)  // The store refuses writes until it has set its reserve of disk space aside again.
    for library in ["cy", "ed"] { _ = shelf.upload(library, 0) }
    expect send("newcomer", "GET maps a 0") == "OK 4\nold "
  })
}

test "a shutdown doesn't wait for helpers" {
  with_server(() => {
    _ = maps_in_repair()
    since = checkpoint()
    send_sigterm()
    expect since.exit_codes() == [0]
    expect checkpoint().at - since.at < 1000
  })
}

test "when two losses name one replacement at once, only one is accepted" {
  with_server(() => {
    _ = maps().register()
    for library in ["ann", "bo"] { sign_in(library) }
    replies = simulate(only: [], () => {
      tasks.map(
        [("ann", "a"), ("bo", "b")],
        ((library, fragment)) => send(library, "LOST maps {fragment} newcomer"),
      )
    })

    expect replies.sorted() == ["ERR keeper", "OK"]
  })
}

test "when one helper uploads just as another leaves, its piece is still used" {
  with_server(() => {
    shelf = maps_in_repair()
    simulate(only: [], () => {
      _ = tasks.all(() => shelf.upload("bo", 0), () => close("di"))
      for library in ["cy", "ed"] { expect receive(library) == "SEND 0 4" }
      _ = tasks.map(["cy", "ed"], library => shelf.upload(library, 0))
    })

    expect shelf.status() == "OK newcomer 1/3 collecting 11 b^c^q"
  })
}

// This runs many times, with a crash, a power loss, a full disk or a failed sync at each write.
test "whatever fails, a confirmed stripe is kept, and the repair can be finished" {
  with_server(() => {
    shelf = maps_in_repair()
    expect shelf.upload("bo", 0) == "OK"
    reply = simulate(() => shelf.upload("di", 0))
    for connection in ["curator", "bo", "cy", "di", "ed"] { close(connection) }

    sign_in("newcomer")
    first = send("newcomer", "GET maps a 0")
    if reply.starts_with("OK") { expect first == "OK 4\nold " }

    for library in ["bo", "cy", "ed", "di"] { sign_in(library) }
    _ = tasks.map(["bo", "cy", "ed", "di"], library => help_to_the_end(shelf, library))
    for stripe, bytes in ["old ", "char", "ts"] {
      expect send("newcomer", "GET maps a {stripe}") == "OK {bytes.size}\n{bytes}"
    }
  })
}

// Offers a library's help, and uploads whatever it's asked for.
fn help_to_the_end(shelf: Shelf, library: Str) {
  var heard = send(library, "OFFER maps a 1")
  for _ in 0..100 {
    heard = match (heard.lines().last() else "").words().list() {
      ["DONE"] => return
      ["SEND", stripe, _] =>
        shelf.upload(library, stripe.to_int() else panic("a stripe is a number"))
      else => receive(library)
    }
  }

  panic("the repair didn't finish")
}

test "a library that keeps coming and going can't put off the start of a repair" {
  with_server(() => {
    shelf = maps().register()
    expect send("curator", "LOST maps a newcomer") == "OK"
    for library in ["bo", "di"] { expect shelf.offer(library, 1) == "OK" }
    for _ in 0..3 {
      expect shelf.offer("ed", 1) == "OK"
      close("ed")
      wait(11s)
    }

    expect shelf.status() == "OK newcomer 0/3 collecting 2 b^p"
  })
}

test "a helper that leaves while the disk is failing doesn't linger in the plan" {
  with_server(() => {
    _ = maps_in_repair()
    set_disk_fault(each(:full, :error, :slow(10s)))
    _ = send("curator", "REGISTER other 1 1 a@ann p@bo=a")
    close("di")
    wait(30s)
    set_disk_fault(:ok)
    wait(15s)
    sign_in("newcomer")
    expect send("newcomer", "STATUS maps a") == without_di
  })
}

test "a failing disk doesn't hold up a shutdown" {
  with_server(() => {
    _ = maps_in_repair()
    set_disk_fault(:error)
    expect send("curator", "REGISTER other 1 1 a@ann p@bo=a") == "ERR down"
    close("di")
    since = checkpoint()
    send_sigterm()
    expect since.exit_codes() == [0]
    expect checkpoint().at - since.at < 4000
  })
}

test "a helper whose piece can't be saved is told so, while the disk is still failing" {
  with_server(() => {
    shelf = maps_in_repair()
    expect shelf.upload("bo", 0) == "OK"
    set_disk_fault(:error)
    expect shelf.upload("di", 0) == "ERR down"
  })
}

// What di may send when it's asked for its piece, and how the server then ends the connection.
const last_words: List<(List<u8>, Text)> = [
  (concat(["PIECE 4\n", maps().piece("di", 0), "\n"]), "ERR down\n"),
  (concat(["PIECE 4\njunk\n"]), "ERR down\n"),
  (concat(["SKIP\n"]), "ERR down\n"),
  (concat(["REPAIRS\n"]), "ERR syntax\n"),
  (concat(["x".repeat(2_000), "\n"]), "ERR syntax\n"),
  (concat(["PIECE 4\nx"]), ""),
  ([], ""),
]

test "however a helper's connection ends, that doesn't wait for the disk, and its offer goes" {
  (message, goodbye) = last_words[each(0..last_words.size)]
  with_server(() => {
    shelf = maps_in_repair()
    set_disk_fault(:error)
    expect send("curator", "REGISTER other 1 1 a@ann p@bo=a") == "ERR down"
    expect shelf.upload("bo", 0) == "ERR down"

    reply = write_bytes_until("di", message, 65s, so_far => so_far.is_closed())
    expect reply.bytes() == goodbye and reply.is_closed()

    set_disk_fault(:ok)
    wait(15s)
    sign_in("newcomer")
    expect send("newcomer", "STATUS maps a") == "OK newcomer 0/3 insufficient"
    expect shelf.offer("bo/2", 1) == "OK\nSEND 0 4"
    expect send("newcomer", "STATUS maps a") == without_di
  })
}
