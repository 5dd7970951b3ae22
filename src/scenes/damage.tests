// Reports of damage, whose repairs want only some stripes.
import tasks
import server/scenarios { power_loss, wait }
import ./support/scene { fill_disk, restart, send, sign_in, token_of, with_server }
import ./support/shelf { Shelf, mirror_layout }

with scenarios

test "only the damaged stripes are asked for and served" {
  with_server(() => {
    var shelf = Shelf().register()
    sign_in("ann")
    shown = send("ann", "SHOW c")
    expect send("ann", "DAMAGED c a 7 3-4 4") == "OK 3"
    expect shelf.status() == "OK ann 0/3 calling" and shelf.missing() == "OK 3-4 7"
    expect send("ann", "REPAIRS") == "OK 1\nc a" and send("ann", "KEPT c a") == "ERR pending"

    for library in ["bo", "cy"] { shelf.enlist(library) }
    shelf.run()
    for library in ["bo", "cy"] {
      expect shelf.asked(library) == [3, 4, 7] and shelf.helper(library).is_done
    }

    expect shelf.status() == "OK ann 3/3 rebuilt" and shelf.missing() == "OK"
    expect send("ann", "GET c a 7") == shelf.served(7) and send("ann", "GET c a 5") == "ERR range"
    expect send("ann", "KEPT c a") == "OK" and send("ann", "SHOW c") == shown
  })
}

test "damage is reported by the curator or the keeper, once, and in stripes that exist" {
  with_server(() => {
    shelf = Shelf().register()
    for n, runs in ["", "3-", "-3", "-", "3-4-5", "x", "+3", "5-3 x", "99999999999999999999 x"] {
      sign_in("ann/{n}")
      expect send("ann/{n}", "DAMAGED c a {runs}") == "ERR syntax"
    }

    for library in ["ann", "bo"] { sign_in(library) }
    for runs in [
      "5-3",
      "4-3",
      "2 10",
      "9-10",
      "1048576",
      "0-99999999999999999999",
      "1 ".repeat(1_001),
    ] {
      expect send("ann", "DAMAGED c a {runs}") == "ERR range"
    }

    expect send("ann", "DAMAGED c z 3") == "ERR missing"
    expect send("bo", "DAMAGED c a 3") == "ERR forbidden" and shelf.missing() == "ERR missing"
    expect send("curator", "DAMAGED c a 3") == "OK 1" and shelf.status() == "OK ann 0/1 calling"
    for request in ["DAMAGED c a 4", "LOST c a fay"] { expect send("ann", request) == "ERR exists" }
    for request in ["OFFER c a 1", "CANCEL c a"] { expect send("ann", request) == "ERR forbidden" }
    expect send("curator", "GET c a 3") == "ERR forbidden"

    expect send("bo", "DAMAGED c b {"9 ".repeat(1_000)}") == "OK 1"
    expect send("curator", "REGISTER draft 4 4 a@ann p@bo=a") == "OK 1"
    expect send("ann", "DAMAGED draft a 0") == "ERR incomplete"
  })
}

test "damage can't be reported for a keeper that's no longer a member" {
  with_server(() => {
    shelf = Shelf().register()
    restart(["curator"], settings: ["MEMBERS=curator:{token_of("curator")}"])
    expect send("curator", "DAMAGED c a 3") == "ERR stranger" and shelf.missing() == "ERR missing"
  })
}

// ## A damaged fragment in the collection's other repairs

test "two damaged fragments repair each other, except where both are damaged" {
  with_server(() => {
    var shelf = Shelf().register()
    for library in ["ann", "bo"] { sign_in(library) }
    expect send("ann", "DAMAGED c a 2 5") == "OK 2" and send("bo", "DAMAGED c b 5 8") == "OK 2"
    for connection in ["bo/a", "cy/a"] { shelf.enlist(connection) }
    for connection in ["ann/b", "cy/b"] { shelf.enlist(connection, fragment: "b") }
    shelf.run()
    expect shelf.status("a") == "OK ann 1/2 unrecoverable"
      and shelf.status("b") == "OK bo 1/2 unrecoverable"
    expect shelf.missing("a") == "OK 5" and shelf.missing("b") == "OK 5"
    for connection in ["bo/a", "cy/a"] { expect shelf.asked(connection) == [2] }
    for connection in ["ann/b", "cy/b"] { expect shelf.asked(connection) == [8] }
    for request in ["GET c a 5", "KEPT c a"] { expect send("ann", request) == "ERR unrecoverable" }

    expect send("bo", "CANCEL c b") == "OK"
    shelf.run()
    for connection in ["bo/a", "cy/a"] { expect shelf.asked(connection) == [2, 5] }
    expect shelf.status("a") == "OK ann 2/2 rebuilt"
  })
}

test "a helper that reports damage keeps its place, and is left out of just that stripe" {
  with_server(() => {
    var shelf = Shelf("{mirror_layout} q@di=b").register()
    shelf.lose_a()
    for (library, cost) in [("bo", 1), ("cy", 1), ("di", 5)] { shelf.enlist(library, cost) }
    sign_in("bo/2")
    expect send("bo/2", "DAMAGED c b 4") == "OK 1"
    shelf.run(end: 4)
    expect shelf.status() == "OK fay 4/10 collecting 6 p^q"
    shelf.run(end: 5)
    expect shelf.status() == "OK fay 5/10 collecting 2 b^p"
    shelf.run()
    expect shelf.asked("bo") == [0, 1, 2, 3, 5, 6, 7, 8, 9] and shelf.asked("di") == [4]
  })
}

test "a damaged stripe isn't asked for once it's rebuilt either, until it's KEPT" {
  with_server(() => {
    var shelf = Shelf("{mirror_layout} q@di=b", stripes: 2).register()
    shelf.lose_a()
    sign_in("bo")
    expect send("bo", "DAMAGED c b 0") == "OK 1"
    for connection in ["bo/a", "cy/a"] { shelf.enlist(connection) }
    shelf.enlist("di/b", fragment: "b")
    wait(30s)
    shelf.run()
    expect shelf.status("b") == "OK bo 1/1 rebuilt"
      and shelf.status("a") == "OK fay 1/2 insufficient"

    expect send("bo", "KEPT c b") == "OK"
    shelf.run()
    expect shelf.asked("bo/a") == [1, 0] and shelf.status("a") == "OK fay 2/2 rebuilt"
  })
}

test "a piece still counts if it was asked for before its stripe was reported damaged" {
  with_server(() => {
    var shelf = Shelf(stripes: 2).register()
    shelf.lose_a()
    for library in ["bo", "cy"] { shelf.enlist(library) }
    has_arrived = each(true, false)
    if has_arrived { shelf.answer("bo") }
    expect send("curator", "DAMAGED c b 0") == "OK 1"
    expect send("fay", "GET c a 0") == if has_arrived { "ERR pending" } else { "ERR unrecoverable" }
    shelf.run()
    expect shelf.status() == "OK fay 2/2 rebuilt" and shelf.uploads == 4
  })
}

test "a SEND isn't repeated on a new connection once its stripe is reported damaged" {
  with_server(() => {
    var shelf = Shelf(stripes: 2).register()
    shelf.lose_a()
    for library in ["bo", "cy"] { shelf.enlist(library) }
    expect send("curator", "DAMAGED c b 0") == "OK 1"
    shelf.enlist("bo/2")
    expect shelf.asked("bo/2") == [1]
  })
}

test "a damaged fragment's keeper is waited for, and damage changes no word until the wait is over" {
  with_server(() => {
    var shelf = Shelf().register()
    shelf.lose_a()
    expect send("curator", "DAMAGED c b 0-9") == "OK 10"
    shelf.enlist("cy")
    expect shelf.status() == "OK fay 0/10 calling" and send("fay", "GET c a 0") == "ERR pending"
    if each(true, false) { shelf.enlist("bo") } else { wait(30s) }
    expect shelf.status() == "OK fay 0/10 unrecoverable"
  })
}

test "a restart keeps what's wanted, what's rebuilt and what others mustn't be asked for" {
  with_server(() => {
    var shelf = Shelf().register()
    expect send("curator", "DAMAGED c a 1-3 8") == "OK 4"
    expect send("curator", "DAMAGED c b 1") == "OK 1"
    for library in ["bo", "cy"] { shelf.enlist(library) }
    shelf.run(end: 3)
    power_loss()
    restart(["curator"])
    expect shelf.status() == "OK ann 1/4 calling" and shelf.missing() == "OK 1 3 8"

    shelf.helpers.clear()
    for connection in ["bo/2", "cy/2"] { shelf.enlist(connection) }
    shelf.run()
    expect shelf.asked("bo/2") == [3, 8] and shelf.status() == "OK ann 3/4 unrecoverable"
  })
}

test "on a full disk, a report of damage can be canceled, which replans the other repairs" {
  with_server(() => {
    var shelf = Shelf(stripes: 1).register()
    shelf.lose_a()
    expect send("curator", "DAMAGED c b 0") == "OK 1"
    for library in ["bo", "cy"] { shelf.enlist(library) }
    fill_disk()

    expect send("curator", "CANCEL c b") == "OK"
    expect shelf.status() == "OK fay 0/1 collecting 2 b^p"
  })
}

test "when damage is reported just as its stripe comes up, the repair goes on with the next" {
  with_server(() => {
    var shelf = Shelf(stripes: 3).register()
    shelf.lose_a()
    for library in ["bo", "cy"] { shelf.enlist(library) }
    shelf.answer("bo")
    simulate(only: [], () => {
      _ = tasks.all(() => shelf.answer("cy"), () => send("curator", "DAMAGED c b 1"))
    })

    // A SEND that went out before the report may have been answered.
    shelf.run()
    was_asked = shelf.asked("bo").has(1) and shelf.asked("cy").has(1)
    expect shelf.missing() == if was_asked { "OK" } else { "OK 1" }
  })
}
