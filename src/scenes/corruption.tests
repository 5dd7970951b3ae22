// A bit of a saved stripe or checksum is flipped on the server's own disk.
import sim
import server/scenarios { checkpoint, day, main_host, send_sigterm, start, wait }
import ./support/scene { ask, restart, send, sign_in, with_server }
import ./support/shelf { Shelf }

with scenarios

// The store checks its files in blocks of 4 KB, so a stripe of this size has one to itself.
const block_size = 4_096

// Flips one bit of those bytes in each of the store's files that has them. The store panics in any
// task that reads them.
fn corrupt(bytes: [u8]) {
  sim.allow_panics(1_000)
  is_found = main_host().edit_disk(disk => {
    var count = 0
    for name, edit contents in disk.files {
      if name.ends_with(".table") and contents.find_bytes(bytes) is some(at) {
        contents[at + bytes.size / 2] ^= 1
        count += 1
      }
    }

    count > 0
  })

  expect is_found
}

// Flips that bit back, as copying the file from a backup would.
fn mend(bytes: [u8]) {
  var corrupted = copy bytes
  corrupted[bytes.size / 2] ^= 1
  corrupt(corrupted)
}

fn is_on_disk(bytes: [u8]) -> Bool {
  main_host().edit_disk(disk => disk.files.any((_, contents) => contents.contains(bytes)))
}

// The store moves every row to its files when it rewrites them, every eight hours.
fn wait_for_files() { wait(9h, jumps: 10) }

// Afterwards the store has nothing in its cache.
fn move_to_files() {
  wait_for_files()
  restart()
}

// Has bo and cy offer, and upload whatever they're asked for.
fn Shelf.help(edit self) {
  for library in ["bo", "cy"] { @enlist(library) }
  @run()
}

fn rebuilt_shelf(stripes: Int, stripe_size: Size) -> Shelf {
  var shelf = Shelf(stripes: stripes, stripe_size: stripe_size).register()
  shelf.lose_a()
  shelf.help()
  shelf.hang_up()
  move_to_files()
  shelf
}

test "a corrupt stripe is a mismatch, and its repair can be canceled and done again" {
  with_server(() => {
    var shelf = rebuilt_shelf(10, block_size)
    corrupt(shelf.piece("ann", 3))
    expect shelf.refused("ERR mismatch") == [3]

    since = checkpoint()
    expect send("curator", "CANCEL c a") == "OK"
    wait(10s)
    expect shelf.status() == "ERR missing" and since.exit_codes() == []

    restart()
    expect send("curator", "LOST c a fay") == "OK"
    shelf.help()
    expect shelf.status() == "OK fay 10/10 rebuilt" and shelf.refused("ERR mismatch") == []
  })
}

test "a fragment can be kept after one of its stripes is corrupt" {
  with_server(() => {
    shelf = rebuilt_shelf(10, block_size)
    expect shelf.refused("ERR mismatch") == []
    restart()
    corrupt(shelf.piece("ann", 3))
    expect send("fay", "KEPT c a") == "OK"

    // Each start finds the closed repair with its corrupt stripe still there.
    for _ in 0..3 {
      wait(10s)
      expect send("fay", "SHOW c") == "OK curator 40960 4096 10/10 a@fay b@bo p@cy=a^b"
      restart()
    }
  })
}

test "a rebuilt stripe whose checksum is corrupt is a mismatch" {
  with_server(() => {
    shelf = rebuilt_shelf(100, 4)
    corrupt(shelf.checksum("ann", 50))
    refused = shelf.refused("ERR mismatch")
    expect refused.has(50) and not refused.has(0) and not refused.has(99)
    expect send("fay", "KEPT c a") == "OK"
  })
}

test "a closed repair with a corrupt stripe holds up no other's removal, and goes once it's mended" {
  with_server(() => {
    var shelf = rebuilt_shelf(10, block_size)
    corrupt(shelf.piece("ann", 3))
    since = checkpoint()
    for request in ["CANCEL c a", "LOST c b fay"] { expect send("curator", request) == "OK" }
    for library in ["ann", "cy"] { shelf.enlist(library, fragment: "b") }
    shelf.run()
    move_to_files()
    expect is_on_disk(shelf.piece("bo", 3)) and send("curator", "CANCEL c b") == "OK"
    wait(1m)

    // It's tried once in each of the server's two runs.
    expect since.log_lines().count(line => line.contains("can't remove a closed repair")) == 2

    mend(shelf.piece("ann", 3))
    wait(day)
    expect is_on_disk(shelf.piece("ann", 3)) and not is_on_disk(shelf.piece("bo", 3))
    start([])
    wait(day)
    expect not is_on_disk(shelf.piece("ann", 3))
  })
}

// This is a limit of the store, which counts the rows of each table as it opens.
test "corruption of a file's first checksums keeps the store from opening, and the log names the file" {
  with_server(() => {
    shelf = rebuilt_shelf(100, 4)
    corrupt(shelf.checksum("ann", 0))
    since = checkpoint()
    start([])
    expect since.exit_codes() == [0, 4] and since.was_logged(".table is damaged")
  })
}

// ## The checksums of a missing stripe

fn lost_shelf(stripes: Int) -> Shelf {
  shelf = Shelf(stripes: stripes).register()
  shelf.lose_a()
  move_to_files()
  shelf
}

test "the stripes whose checksums are corrupt are passed over, and the rest are rebuilt" {
  with_server(() => {
    var shelf = lost_shelf(100)
    corrupt(shelf.checksum("bo", 50))
    restart()
    for library in ["bo", "cy"] { shelf.enlist(library) }
    late = shelf.run_with_late_pieces()

    // The store loses the whole block that the bit is in.
    expect late.size == 16 and late.has(50) and shelf.missing() == "OK {late[0]}-{late[15]}"
    expect shelf.status() == "OK fay 84/100 unreadable"
    expect shelf.refused("ERR unreadable") == late and send("fay", "KEPT c a") == "ERR unreadable"
    expect ask("curator", "SUMS c 50 {shelf.checksums(50)}") == "ERR down"

    expect ask("curator", "CANCEL c a") == "OK"
    shelf.listen()
    expect shelf.helper("bo").is_done and shelf.helper("cy").is_done
  })
}

test "an unreadable stripe isn't asked for again until a restart, when it may have been mended" {
  with_server(() => {
    var shelf = lost_shelf(100)
    for stripe in [30, 60] { corrupt(shelf.checksum("bo", stripe)) }
    for library in ["bo", "cy"] { shelf.enlist(library) }
    expect shelf.run_with_late_pieces().size == 32 and shelf.status() == "OK fay 68/100 unreadable"

    shelf.hang_up()
    shelf.help()
    expect shelf.asked("bo") == [] and shelf.status() == "OK fay 68/100 unreadable"

    shelf.hang_up()
    for stripe in [30, 60] { mend(shelf.checksum("bo", stripe)) }
    restart()
    shelf.help()
    expect shelf.status() == "OK fay 100/100 rebuilt" and shelf.refused("ERR unreadable") == []
  })
}

test "a repair of damage passes over an unreadable stripe, and serves just the others that it wants" {
  with_server(() => {
    var shelf = Shelf(stripes: 100, name: "k").register()
    wait_for_files()
    send_sigterm()
    corrupt(shelf.checksum("bo", 50))
    restart(["curator"])

    sign_in("ann")
    expect send("ann", "DAMAGED k a 0 50 99") == "OK 3"
    for library in ["bo", "cy"] { shelf.enlist(library) }
    expect shelf.run_with_late_pieces() == [50]
    expect shelf.status() == "OK ann 2/3 unreadable" and shelf.missing() == "OK 50"
    for (stripe, reply) in [(99, "OK 4"), (49, "ERR range"), (50, "ERR unreadable")] {
      expect shelf.download(stripe, by: "ann") == reply
    }

    expect send("ann", "KEPT k a") == "ERR unreadable"
  })
}

// ## Corruption anywhere

const stripe_count = 40

type AnyStripe = Int where 0 <= it < stripe_count
type Row = stripe(AnyStripe) | checksum(AnyStripe)

// A stripe of 300 bytes shares its block with others, and the first may share it with checksums.
test "whichever row is corrupt, each request is answered, and the server goes on" (
  row: Row,
  is_kept: Bool,
) {
  set_time_limit(120s)
  with_server(() => {
    shelf = rebuilt_shelf(stripe_count, 300)
    since = checkpoint()
    match row {
      :stripe(stripe) => corrupt(shelf.piece("ann", stripe))
      :checksum(stripe) => corrupt(shelf.checksum("bo", stripe))
    }

    // The store may still have the row in its cache, so the corruption needn't show.
    refused = shelf.refused("ERR mismatch")
    for stripe in 0..stripe_count {
      reply = ask("curator", "SUMS c {stripe} {shelf.checksums(stripe)}")
      expect reply == "OK" or (reply == "ERR down" and refused.has(stripe))
    }

    (library, request) = if is_kept { ("fay", "KEPT") } else { ("curator", "CANCEL") }
    expect send(library, "{request} c a") == "OK"
    wait(1m)
    expect send("curator", "LOST c a fay") == "OK" and send("curator", "CANCEL c a") == "OK"
    expect since.exit_codes() == []
  })
}

test "whichever checksums are corrupt, and whenever, every other stripe is rebuilt" (
  corrupted: Set<AnyStripe>,
  moment: AnyStripe,
) {
  set_time_limit(120s)
  with_server(() => {
    var shelf = lost_shelf(stripe_count)
    for library in ["bo", "cy"] { shelf.enlist(library) }
    shelf.run(end: moment)
    for stripe in corrupted { corrupt(shelf.checksum("cy", stripe)) }
    late = shelf.run_with_late_pieces()

    // SUMS shows which checksums can't be read.
    for stripe in moment..stripe_count {
      is_readable = ask("curator", "SUMS c {stripe} {shelf.checksums(stripe)}") == "OK"
      expect late.has(stripe) != is_readable
      expect shelf.download(stripe) == if is_readable { "OK 4" } else { "ERR unreadable" }
    }

    word = if late.is_empty() { "rebuilt" } else { "unreadable" }
    expect shelf.status() == "OK fay {stripe_count - late.size}/{stripe_count} {word}"
  })
}
