// A server that crashes, is shut down, or can't write to its disk.
import tasks
import server/scenarios { checkpoint, close, send_sigterm, set_disk_fault, wait, write_bytes_until }
import ./support/scene { receive, send, sign_in, with_server }
import ./support/shelf { Shelf, maps, maps_in_repair, maps_without_di }

with scenarios

test "a stripe that can't be saved isn't served, and its helper doesn't linger in the plan" {
  with_server(() => {
    shelf = maps_in_repair()
    sign_in("newcomer")
    expect shelf.upload("bo", 0) == "OK"
    set_disk_fault(:full)
    expect shelf.upload("di", 0) == "ERR down"
    expect send("newcomer", "GET maps a 0") == "ERR pending"
    expect shelf.status() == "OK newcomer 0/3 collecting 10 b^c^q"

    set_disk_fault(:ok)
    wait(10s)  // The store refuses writes until it has set its reserve of disk space aside again.
    for library in ["cy", "ed"] { _ = shelf.upload(library, 0) }
    expect send("newcomer", "GET maps a 0") == "OK 4\nold "
  })
}

test "a shutdown doesn't wait for helpers" {
  with_server(() => {
    _ = maps_in_repair()
    since = checkpoint()
    send_sigterm()
    expect since.exit_codes() == [0]
    expect checkpoint().at - since.at < 1000
  })
}

// This runs many times, with a crash, a power loss, a full disk or a failed sync at each write.
test "whatever fails, a confirmed stripe is kept, and the repair can be finished" {
  with_server(() => {
    shelf = maps_in_repair()
    expect shelf.upload("bo", 0) == "OK"
    reply = simulate(() => shelf.upload("di", 0))
    for connection in ["curator", "bo", "cy", "di", "ed"] { close(connection) }

    sign_in("newcomer")
    first = send("newcomer", "GET maps a 0")
    if reply.starts_with("OK") { expect first == "OK 4\nold " }

    for library in ["bo", "cy", "ed", "di"] { sign_in(library) }
    _ = tasks.map(["bo", "cy", "ed", "di"], library => help_to_the_end(shelf, library))
    for stripe, bytes in ["old ", "char", "ts"] {
      expect send("newcomer", "GET maps a {stripe}") == "OK {bytes.size}\n{bytes}"
    }
  })
}

// Offers a library's help, and uploads whatever it's asked for.
fn help_to_the_end(shelf: Shelf, library: Str) {
  var heard = send(library, "OFFER maps a 1")
  for _ in 0..100 {
    heard = match (heard.lines().last() else "").words().list() {
      ["DONE"] => return
      ["SEND", stripe, _] =>
        shelf.upload(library, stripe.to_int() else panic("a stripe is a number"))
      else => receive(library)
    }
  }

  panic("the repair didn't finish")
}

test "a helper that leaves while the disk is failing doesn't linger in the plan" {
  with_server(() => {
    _ = maps_in_repair()
    set_disk_fault(each(:full, :error, :slow(10s)))
    _ = send("curator", "REGISTER other 1 1 a@ann p@bo=a")
    close("di")
    wait(30s)
    set_disk_fault(:ok)
    wait(15s)
    sign_in("newcomer")
    expect send("newcomer", "STATUS maps a") == maps_without_di
  })
}

test "a failing disk doesn't hold up a shutdown" {
  with_server(() => {
    _ = maps_in_repair()
    set_disk_fault(:error)
    expect send("curator", "REGISTER other 1 1 a@ann p@bo=a") == "ERR down"
    close("di")
    since = checkpoint()
    send_sigterm()
    expect since.exit_codes() == [0]
    expect checkpoint().at - since.at < 4000
  })
}

test "a helper whose piece can't be saved is told so, while the disk is still failing" {
  with_server(() => {
    shelf = maps_in_repair()
    expect shelf.upload("bo", 0) == "OK"
    set_disk_fault(:error)
    expect shelf.upload("di", 0) == "ERR down"
  })
}

// What di may send when it's asked for its piece, and how the server then ends the connection.
const last_words: List<(List<u8>, Text)> = [
  (concat(["PIECE 4\n", maps().piece("di", 0), "\n"]), "ERR down\n"),
  (concat(["PIECE 4\njunk\n"]), "ERR down\n"),
  (concat(["SKIP\n"]), "ERR down\n"),
  (concat(["REPAIRS\n"]), "ERR syntax\n"),
  (concat(["x".repeat(2_000), "\n"]), "ERR syntax\n"),
  (concat(["PIECE 4\nx"]), ""),
  ([], ""),
]

test "however a helper's connection ends, that doesn't wait for the disk, and its offer goes" {
  (message, goodbye) = last_words[each(0..last_words.size)]
  with_server(() => {
    shelf = maps_in_repair()
    set_disk_fault(:error)
    expect send("curator", "REGISTER other 1 1 a@ann p@bo=a") == "ERR down"
    expect shelf.upload("bo", 0) == "ERR down"

    reply = write_bytes_until("di", message, 65s, so_far => so_far.is_closed())
    expect reply.bytes() == goodbye and reply.is_closed()

    set_disk_fault(:ok)
    wait(15s)
    sign_in("newcomer")
    expect send("newcomer", "STATUS maps a") == "OK newcomer 0/3 insufficient"
    expect shelf.offer("bo/2", 1) == "OK\nSEND 0 4"
    expect send("newcomer", "STATUS maps a") == maps_without_di
  })
}
