// The replacement library, which downloads the fragment and then keeps it.
import codec
import sha256
import server/scenarios { close, count_files_containing, day, power_loss, start, wait }
import ./support/scene { fill_disk, receive, send, sign_in, with_server }
import ./support/shelf { Shelf, maps_in_repair, maps_layout, rebuild_maps }

with scenarios

test "the replacement downloads the fragment, even after a power failure, and becomes its keeper" {
  with_server(() => {
    shelf = maps_in_repair()
    rebuild_maps(shelf)
    power_loss()
    start([])

    sign_in("newcomer")
    expect send("newcomer", "GET maps a 0") == "OK 4\nold "
    expect send("newcomer", "GET maps a 1") == "OK 4\nchar"
    expect send("newcomer", "GET maps a 2") == "OK 2\nts"
    for stripe in [3, 1 << 20] {
      expect send("newcomer", "GET maps a {stripe}") == "ERR range"
    }

    expect send("newcomer", "KEPT maps a") == "OK"
    expect send("newcomer", "REPAIRS") == "OK 0"
    expect send("newcomer", "SHOW maps")
      == "OK curator 10 4 3/3 {maps_layout.replace("ann", "newcomer")}"

    expect send("newcomer", "LOST maps a ann") == "OK"
    sign_in("ann")
    expect send("ann", "GET maps a 0") == "ERR pending"
  })
}

test "nobody but the replacement can download the fragment, or take it over" {
  with_server(() => {
    shelf = maps_in_repair()
    rebuild_maps(shelf)
    sign_in("ann")
    for library in ["curator", "ann", "bo"] {
      expect send(library, "GET maps a 0") == "ERR forbidden"
      expect send(library, "KEPT maps a") == "ERR forbidden"
    }
  })
}

test "a stripe is served as soon as it's rebuilt, and one that isn't says why" {
  with_server(() => {
    shelf = maps_in_repair()
    sign_in("newcomer")
    expect send("newcomer", "GET maps a 0") == "ERR pending"
    for library in ["bo", "di"] { _ = shelf.upload(library, 0) }
    expect send("newcomer", "GET maps a 0") == "OK 4\nold "
    expect send("newcomer", "KEPT maps a") == "ERR pending"

    close("bo")
    expect send("newcomer", "GET maps a 1") == "ERR insufficient"
    expect send("curator", "LOST maps b bo") == "OK"
    expect send("newcomer", "GET maps a 1") == "ERR unrecoverable"
    expect send("newcomer", "GET maps a 0") == "OK 4\nold "
  })
}

test "the server doesn't keep a copy of a fragment that it has handed over" {
  with_server(() => {
    shelf = maps_in_repair()
    rebuild_maps(shelf)
    expect count_files_containing("old ") > 0

    sign_in("newcomer")
    expect send("newcomer", "KEPT maps a") == "OK"
    wait(day)
    expect count_files_containing("old ") == 0
  })
}

// Every reply is written out, so none can depend on which contents were chosen.
test "what another library is told doesn't depend on what the rebuilt fragment holds" {
  contents = each("gold", "lead")
  with_server(() => {
    shelf = Shelf("a@ann p@bo=a", contents: [contents]).register()
    shelf.lose_a()
    expect shelf.offer("bo", 1) == "OK\nSEND 0 4"
    expect shelf.upload("bo", 0) == "OK\nDONE"

    guess = codec.hex(sha256.sha256("gold"))
    for (library, open_repairs) in [("ann", "1\nc a"), ("cy", "0")] {
      sign_in(library)
      for (request, reply) in [
        ("GET c a 0", "ERR forbidden"),
        ("GET c a 1", "ERR forbidden"),
        ("GET c p 0", "ERR missing"),
        ("STATUS c a", "OK fay 1/1 rebuilt"),
        ("MISSING c a", "OK"),
        ("SHOW c", "OK curator 4 4 1/1 a@ann p@bo=a"),
        ("REPAIRS", "OK {open_repairs}"),
        ("SUMS c 0 {guess} {guess}", "ERR forbidden"),
        ("LOST c p {library}", "ERR forbidden"),
        ("OFFER c a 1", "ERR forbidden"),
        ("REDIRECT c a {library}", "ERR forbidden"),
        ("CANCEL c a", "ERR forbidden"),
        ("KEPT c a", "ERR forbidden"),
      ] {
        expect send(library, request) == reply
      }
    }

    expect send("fay", "GET c a 0") == "OK 4\n{contents}"
  })
}

test "a repair that's opened again is served none of the canceled one's stripes, nor loses its own" {
  with_server(() => {
    shelf = maps_in_repair()
    rebuild_maps(shelf)
    expect send("curator", "CANCEL maps a") == "OK"
    expect send("curator", "LOST maps a ann") == "OK"
    for library in ["ann", "newcomer"] { sign_in(library) }
    expect send("newcomer", "GET maps a 0") == "ERR forbidden"
    expect send("ann", "GET maps a 0") == "ERR pending"

    for library in ["cy", "ed"] { expect receive(library) == "DONE" }
    for library in ["bo", "cy", "di", "ed"] {
      expect send(library, "OFFER maps a 1").starts_with("OK")
    }

    expect receive("bo") == "SEND 0 4" and receive("di") == "SEND 0 4"
    rebuild_maps(shelf)
    wait(1m)
    expect send("ann", "GET maps a 0") == "OK 4\nold "
  })
}

test "on a full disk, a fragment can be downloaded, and its repair closed and erased" {
  with_server(() => {
    shelf = maps_in_repair()
    rebuild_maps(shelf)
    sign_in("newcomer")
    fill_disk()

    expect send("newcomer", "GET maps a 0") == "OK 4\nold "
    (library, request) = each(("curator", "CANCEL"), ("newcomer", "KEPT"))
    expect send(library, "{request} maps a") == "OK"
    wait(day)
    expect count_files_containing("old ") == 0
  })
}
