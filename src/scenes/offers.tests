// Libraries that call in, and the wait for those that haven't.
import random
import server/scenarios { close, wait }
import ./support/scene { receive, reconnect, send, with_server }
import ./support/shelf { copies, maps, maps_in_repair }

with scenarios

test "only a library with a surviving fragment can offer" {
  with_server(() => {
    shelf = maps().register()
    expect shelf.offer("bo", 1) == "ERR missing"
    expect send("curator", "LOST maps a newcomer") == "OK"
    for library in ["ann", "newcomer"] { expect shelf.offer(library, 1) == "ERR forbidden" }
    expect send("bo", "OFFER maps a 1000000000001") == "ERR range"
  })
}

test "a newer offer replaces an older one, whose end doesn't withdraw it" {
  with_server(() => {
    shelf = maps_in_repair()
    expect shelf.offer("di/2", 3) == "OK\nSEND 0 4"
    if each(true, false) { close("di") } else { expect shelf.upload("di", 0) == "ERR late\nDONE" }
    expect shelf.status() == "OK newcomer 0/3 collecting 4 b^p"
  })
}

test "helpers are let go when the repair is canceled, or their own fragment is lost" {
  with_server(() => {
    shelf = maps_in_repair()
    expect send("curator", "LOST maps c cy") == "OK"
    expect receive("cy") == "DONE"
    expect send("curator", "CANCEL maps a") == "OK"
    expect receive("ed") == "DONE"

    expect send("curator", "LOST maps a newcomer") == "OK"
    expect shelf.upload("bo", 0) == "ERR late\nDONE"
    expect shelf.status() == "OK newcomer 0/3 calling"
  })
}

// ## The wait

test "--call-in sets how long the wait is, and an offer may have the highest cost" {
  with_server(["--call-in", "5s"], () => {
    shelf = copies().register()
    shelf.lose_a()
    expect shelf.offer("bo", 1_000_000_000_000) == "OK"
    wait(4s)
    expect receive("bo") == "" and shelf.status() == "OK fay 0/1 calling"
    wait(2s)
    expect receive("bo") == "SEND 0 4" and shelf.status() == "OK fay 0/1 collecting 1000000000000 p"
  })
}

test "if those who have called in aren't enough, the server says so until another comes" {
  with_server(() => {
    shelf = maps().register()
    expect send("curator", "LOST maps a newcomer") == "OK"
    for library in ["bo", "ed"] { expect shelf.offer(library, 1) == "OK" }
    wait(25s)
    expect shelf.status() == "OK newcomer 0/3 calling"
    wait(5s)
    expect shelf.status() == "OK newcomer 0/3 insufficient"

    // A helper may wait for as long as it likes, unlike the curator's idle connection.
    wait(1h)
    reconnect("curator")
    expect receive("bo") == ""
    expect shelf.offer("cy", 1) == "OK\nSEND 0 4"
    expect shelf.status() == "OK newcomer 0/3 collecting 3 b^c^q"
  })
}

test "uploads begin at once if the only library that hasn't called in loses its fragment" {
  with_server(() => {
    shelf = maps().register()
    expect send("curator", "LOST maps a newcomer") == "OK"
    for library in ["bo", "di", "ed"] { expect shelf.offer(library, 1) == "OK" }
    expect send("curator", "LOST maps c cy") == "OK"
    for library in ["bo", "di"] { expect receive(library) == "SEND 0 4" }
  })
}

test "libraries that keep changing their costs don't wait any longer for one that's absent" {
  with_server(() => {
    shelf = maps().register()
    expect send("curator", "LOST maps a newcomer") == "OK"
    for library in ["bo", "di"] { expect shelf.offer(library, 1) == "OK" }
    wait(20s)
    for library in ["bo/2", "di/2"] { expect shelf.offer(library, 2) == "OK" }
    wait(15s)
    expect shelf.status() == "OK newcomer 0/3 collecting 4 b^p"
  })
}

test "a library that keeps coming and going can't put off the start of a repair" {
  with_server(() => {
    shelf = maps().register()
    expect send("curator", "LOST maps a newcomer") == "OK"
    for library in ["bo", "di"] { expect shelf.offer(library, 1) == "OK" }
    for _ in 0..3 {
      expect shelf.offer("ed", 1) == "OK"
      close("ed")
      wait(11s)
    }

    expect shelf.status() == "OK newcomer 0/3 collecting 2 b^p"
  })
}

// In each turn of about 8 s, one of three libraries offers, offers again or hangs up. The fourth
// never calls in.
test "the wait for an absent library ends 30 s after somebody has begun to wait, whoever stays" (
  seed: u64,
) {
  var rng = random.new(seed), connections = Map<Text, Text>(), turns_waited = 0
  with_server(() => {
    shelf = maps().register()
    expect send("curator", "LOST maps a newcomer") == "OK"
    for turn in 0..12 {
      library = rng.choice(["bo", "cy", "di"]) else panic("there are three")
      if rng.below(3) == 0 and connections.swap_remove(library) is some(connection) {
        close(connection)
      } else {
        connections[library] = "{library}/{turn}"
        expect shelf.offer("{library}/{turn}", 1) == "OK"
      }

      wait(8s)
      turns_waited = if connections.is_empty() { 0 } else { turns_waited + 1 }
      expect (shelf.status() == "OK newcomer 0/3 calling") == (turns_waited < 4)
      if turns_waited == 4 { return }
    }
  })
}
