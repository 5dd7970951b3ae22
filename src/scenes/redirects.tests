// Sending a lost fragment's repair to another replacement.
import tasks
import server/scenarios { kill, power_loss, wait }
import ./support/scene { fill_disk, reconnect, restart, send, sign_in, with_server }
import ./support/shelf { Shelf, mirror_layout }

with scenarios

// Has ann report the loss of a, and signs gus in, who may take fay's place.
fn Shelf.lose_a_as_ann(self) {
  for library in ["ann", "gus"] { sign_in(library) }
  @lose_a(by: "ann")
}

// Returns a shelf whose repair has had both offers.
fn shelf_with_offers() -> Shelf {
  var shelf = Shelf().register()
  shelf.lose_a_as_ann()
  for library in ["bo", "cy"] { shelf.enlist(library) }
  shelf
}

fn redirect(replacement: Str, by: Str = "curator") -> Text {
  send(by, "REDIRECT c a {replacement}")
}

test "a repair that's redirected halfway goes on, and costs no more uploads" {
  with_server(() => {
    var shelf = shelf_with_offers()
    shelf.run(end: 4)
    for library in ["bo", "cy"] { expect shelf.pending(library) == 4 }
    expect redirect("gus") == "OK"
    expect shelf.status() == "OK gus 4/10 collecting 2 b^p" and shelf.missing() == "OK 4-9"

    shelf.run()
    expect shelf.status() == "OK gus 10/10 rebuilt" and shelf.uploads == 20
    for stripe in 0..10 {
      expect send("gus", "GET c a {stripe}") == shelf.served(stripe)
    }

    expect send("gus", "KEPT c a") == "OK"
    expect send("gus", "SHOW c") == "OK curator 40 4 10/10 a@gus b@bo p@cy=a^b"
    expect redirect("fay") == "ERR missing"
  })
}

test "the former replacement is refused, even on a connection that has been downloading" {
  with_server(() => {
    var shelf = shelf_with_offers()
    shelf.run()
    expect send("fay", "GET c a 0") == shelf.served(0)
    expect redirect("gus") == "OK"
    for request in ["GET c a 1", "KEPT c a"] { expect send("fay", request) == "ERR forbidden" }
    expect send("fay", "REPAIRS") == "OK 0" and send("gus", "REPAIRS") == "OK 1\nc a"
    expect send("gus", "GET c a 0") == shelf.served(0)
  })
}

test "a stripe that's set aside keeps its piece and its skip through a redirect" {
  with_server(() => {
    var shelf = shelf_with_offers()
    shelf.answer("cy")
    shelf.skip("bo")
    shelf.run()
    expect shelf.status() == "OK fay 9/10 insufficient"

    helpers = copy shelf.helpers
    expect redirect("gus") == "OK" and shelf.status() == "OK gus 9/10 insufficient"
    shelf.listen()
    expect shelf.helpers == helpers

    shelf.enlist("bo/2")
    shelf.run()
    expect shelf.asked("bo/2") == [0] and shelf.asked("cy") == [0, 1, 2, 3, 4, 5, 6, 7, 8, 9]
    expect shelf.status() == "OK gus 10/10 rebuilt"
  })
}

test "only the curator or whoever reported the loss can redirect its repair" {
  with_server(() => {
    shelf = Shelf().register()
    shelf.lose_a_as_ann()
    sign_in("bo")
    for library in ["fay", "gus", "bo"] { expect redirect("gus", by: library) == "ERR forbidden" }
    expect shelf.status() == "OK fay 0/10 calling"

    expect redirect("gus", by: "ann") == "OK" and shelf.status() == "OK gus 0/10 calling"
    expect redirect("ed") == "OK" and shelf.status() == "OK ed 0/10 calling"
    expect send("ann", "CANCEL c a") == "OK"

    expect send("curator", "LOST c a fay") == "OK"
    expect redirect("gus", by: "ann") == "ERR forbidden"
  })
}

test "a redirect needs a member and an open repair, and may name the current replacement" {
  with_server(() => {
    shelf = Shelf().register()
    expect redirect("gus") == "ERR missing" and redirect("nobody") == "ERR stranger"
    expect send("curator", "REDIRECT c a") == "ERR syntax"
    reconnect("curator")
    shelf.lose_a_as_ann()
    expect redirect("fay") == "OK" and shelf.status() == "OK fay 0/10 calling"
  })
}

test "a redirect's refusals come in order, and change nothing" {
  with_server(() => {
    shelf = Shelf().register()
    shelf.lose_a_as_ann()
    for (arguments, reason) in [
      ("c a no/body", "name"),
      ("c/ a nobody", "name"),
      ("other a nobody", "stranger"),
      ("c a nobody", "stranger"),
      ("other a bo", "missing"),
      ("c z bo", "missing"),
      ("c b cy", "missing"),
      ("c a bo", "forbidden"),
      ("c a fay", "forbidden"),
      ("c a gus ed", "syntax"),
    ] {
      expect send("gus", "REDIRECT {arguments}") == "ERR {reason}"
    }

    expect shelf.status() == "OK fay 0/10 calling"
  })
}

test "a repair of damage can't be redirected" {
  with_server(() => {
    shelf = Shelf().register()
    sign_in("ann")
    expect send("ann", "DAMAGED c a 3") == "OK 1"
    for library in ["ann", "curator"] {
      for named in ["gus", "ann", "bo"] { expect redirect(named, by: library) == "ERR forbidden" }
    }

    expect shelf.status() == "OK ann 0/1 calling"
  })
}

test "a redirect survives a crash" {
  with_server(() => {
    var shelf = shelf_with_offers()
    shelf.run(end: 4)
    expect redirect("gus") == "OK"
    kill()
    restart(["curator", "fay", "gus"])

    expect shelf.status() == "OK gus 4/10 calling"
    expect send("gus", "GET c a 3") == shelf.served(3)
    expect send("fay", "GET c a 3") == "ERR forbidden"
  })
}

test "a redirect can't give a library two fragments of a collection" {
  with_server(() => {
    shelf = Shelf().register()
    shelf.lose_a_as_ann()
    expect redirect("bo") == "ERR keeper"

    // bo still keeps b until its repair ends, since that may be canceled.
    expect send("curator", "LOST c b gus") == "OK"
    for library in ["bo", "gus"] { expect redirect(library) == "ERR keeper" }
    expect shelf.status() == "OK fay 0/10 unrecoverable"

    // The library that lost it can be named, and a former replacement is free again.
    expect redirect("ann") == "OK" and send("curator", "REDIRECT c b fay") == "OK"
    expect redirect("gus") == "OK" and send("curator", "LOST c p gus") == "ERR keeper"
  })
}

// ## Time

test "a redirect doesn't move the end of the wait for libraries" {
  with_server(() => {
    var shelf = Shelf("{mirror_layout} q@di=b").register()
    shelf.lose_a_as_ann()
    for library in ["bo", "cy"] { shelf.enlist(library) }
    wait(25s)
    expect redirect("gus") == "OK" and shelf.status() == "OK gus 0/10 calling"
    wait(5s)
    expect shelf.status() == "OK gus 0/10 collecting 2 b^p"
  })
}

test "a redirect neither ends a helper's minute nor restarts it" {
  with_server(() => {
    var shelf = shelf_with_offers()
    shelf.answer("cy")
    wait(30s)
    expect redirect("gus") == "OK"
    wait(25s)
    expect shelf.status() == "OK gus 0/10 collecting 1 b^p"
    wait(5s)
    expect shelf.status() == "OK gus 0/10 insufficient"
  })
}

// ## Libraries that act at the same time

test "when a stripe is finished just as its repair is redirected, both take effect" {
  with_server(() => {
    var shelf = shelf_with_offers()
    shelf.answer("bo")
    (_, reply) =
      simulate(only: [], () => tasks.all(() => shelf.answer("cy"), () => redirect("gus")))
    expect reply == "OK" and shelf.status() == "OK gus 1/10 collecting 2 b^p"
    expect send("gus", "GET c a 0") == shelf.served(0)
  })
}

test "of a redirect and the former replacement's KEPT, just one is accepted" {
  with_server(() => {
    var shelf = Shelf(stripes: 1).register()
    shelf.lose_a_as_ann()
    for library in ["bo", "cy"] { shelf.enlist(library) }
    shelf.run()
    replies = simulate(only: [], () => {
      tasks.all(() => redirect("gus"), () => send("fay", "KEPT c a"))
    })

    shown = send("curator", "SHOW c")
    if replies.0 == "OK" {
      expect replies.1 == "ERR forbidden" and shown.contains("a@ann")
      expect shelf.status() == "OK gus 1/1 rebuilt"
    } else {
      expect replies == ("ERR missing", "OK") and shown.contains("a@fay")
    }
  })
}

test "when one library is named for two fragments at once, only one is accepted" {
  with_server(() => {
    shelf = Shelf(stripes: 1).register()
    shelf.lose_a_as_ann()
    is_lost = each(true, false)
    if is_lost { expect send("curator", "LOST c b ed") == "OK" }
    other = if is_lost { "REDIRECT c b gus" } else { "LOST c b gus" }
    replies = simulate(only: [], () => {
      tasks.all(() => redirect("gus", by: "ann"), () => send("curator", other))
    })

    expect replies is ("OK", "ERR keeper") | ("ERR keeper", "OK")
  })
}

// ## Faults

// This runs many times, with a crash, a power loss, a full disk or a failed sync at each write. The
// second try may find that the first has already taken effect.
test "whatever fails, a confirmed redirect is kept, and so are the rebuilt stripes" {
  with_server(() => {
    var shelf = shelf_with_offers()
    shelf.run(end: 1)
    replies = simulate(() => [redirect("gus"), redirect("gus", by: "ann")])
    power_loss()
    restart(["curator", "fay", "gus"])

    is_redirected = replies.has("OK") or shelf.status().starts_with("OK gus")
    (replacement, other) = if is_redirected { ("gus", "fay") } else { ("fay", "gus") }
    expect shelf.status() == "OK {replacement} 1/10 calling"
    expect send(replacement, "GET c a 0") == shelf.served(0)
    expect send(other, "GET c a 0") == "ERR forbidden"
  })
}

test "on a full disk, a rebuilt fragment can be redirected, downloaded and kept" {
  with_server(() => {
    var shelf = shelf_with_offers()
    shelf.run()
    fill_disk()

    sign_in("newcomer")
    expect redirect("newcomer") == "OK"
    expect send("newcomer", "GET c a 9") == shelf.served(9)
    expect send("newcomer", "KEPT c a") == "OK"
  })
}
