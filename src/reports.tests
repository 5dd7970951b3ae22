// Reports of damage, whose repairs want only some stripes.
import server/scenarios
import ./scene { send, sign_in, with_server }
import ./shelf { Shelf, missing, status }

with scenarios

test "only the damaged stripes are asked for and served" {
  with_server(() => {
    var shelf = Shelf()
    sign_in("ann")
    shown = send("ann", "SHOW c")
    expect send("ann", "DAMAGED c a 7 3-4 4") == "OK 3"
    expect status() == "OK ann 0/3 calling" and missing() == "OK 3-4 7"
    expect send("ann", "REPAIRS") == "OK 1\nc a" and send("ann", "KEPT c a") == "ERR pending"

    for library in ["bo", "cy"] { shelf.offer(library) }
    shelf.run()
    for library in ["bo", "cy"] {
      expect shelf.asked(library) == [3, 4, 7] and shelf.helper(library).is_done
    }

    expect status() == "OK ann 3/3 rebuilt" and missing() == "OK"
    expect send("ann", "GET c a 7") == shelf.served(7) and send("ann", "GET c a 5") == "ERR range"
    expect send("ann", "KEPT c a") == "OK" and send("ann", "SHOW c") == shown
  })
}

test "damage is reported by the curator or the keeper, once, and in stripes that exist" {
  with_server(() => {
    _ = Shelf()
    for n, runs in ["", "3-", "-3", "-", "3-4-5", "x", "+3", "5-3 x", "99999999999999999999 x"] {
      sign_in("ann/{n}")
      expect send("ann/{n}", "DAMAGED c a {runs}") == "ERR syntax"
    }

    for library in ["ann", "bo"] { sign_in(library) }
    for runs in [
      "5-3",
      "4-3",
      "2 10",
      "9-10",
      "1048576",
      "0-99999999999999999999",
      "1 ".repeat(1_001),
    ] {
      expect send("ann", "DAMAGED c a {runs}") == "ERR range"
    }

    expect send("ann", "DAMAGED c z 3") == "ERR missing"
    expect send("bo", "DAMAGED c a 3") == "ERR forbidden" and missing() == "ERR missing"
    expect send("curator", "DAMAGED c a 3") == "OK 1" and status() == "OK ann 0/1 calling"
    for request in ["DAMAGED c a 4", "LOST c a fay"] { expect send("ann", request) == "ERR exists" }
    for request in ["OFFER c a 1", "CANCEL c a"] { expect send("ann", request) == "ERR forbidden" }
    expect send("curator", "GET c a 3") == "ERR forbidden"

    expect send("bo", "DAMAGED c b {"9 ".repeat(1_000)}") == "OK 1"
    expect send("curator", "REGISTER draft 4 4 a@ann p@bo=a") == "OK 1"
    expect send("ann", "DAMAGED draft a 0") == "ERR incomplete"
  })
}
