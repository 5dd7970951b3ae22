// Stripes that are set aside, while the repair goes on with others.
import tasks
import server/scenarios { close, kill, power_loss, wait }
import ./support/scene { is_closed, reconnect, restart, send, with_server }
import ./support/shelf { Shelf, mirror_layout }

with scenarios

// Fragment a is lost, and bo and cy have been asked for that stripe.
fn asked_for(stripe: Int, stripes: Int = 10) -> Shelf {
  var shelf = Shelf(stripes: stripes).register()
  shelf.lose_a()
  for library in ["bo", "cy"] { shelf.enlist(library) }
  shelf.run(end: stripe)
  expect shelf.pending("bo") == stripe and shelf.pending("cy") == stripe
  shelf
}

test "a stripe that's skipped doesn't hold up the rest, and keeps its piece for a new offer" {
  with_server(() => {
    var shelf = asked_for(2)
    shelf.answer("cy")
    shelf.skip("bo")
    expect send("fay", "GET c a 2") == "ERR insufficient"
      and send("fay", "KEPT c a") == "ERR pending"
    shelf.run()
    expect shelf.status() == "OK fay 9/10 insufficient" and shelf.missing() == "OK 2"
    expect send("fay", "GET c a 9") == shelf.served(9)
    for request in ["GET c a 2", "KEPT c a"] { expect send("fay", request) == "ERR insufficient" }

    shelf.enlist("bo/2")
    expect shelf.status() == "OK fay 9/10 collecting 1 b^p"
    expect shelf.asked("bo/2") == [2] and shelf.pending("cy") is none
    shelf.run()
    expect shelf.status() == "OK fay 10/10 rebuilt"
    for stripe in 0..10 {
      expect send("fay", "GET c a {stripe}") == shelf.served(stripe)
    }
  })
}

test "a piece of a stripe that's set aside is accepted, and the stripe in hand is finished first" {
  with_server(() => {
    var shelf = asked_for(2)
    shelf.skip("bo")
    expect shelf.pending("bo") == 3 and shelf.pending("cy") == 2
    shelf.answer("cy")
    expect shelf.pending("cy") == 3

    shelf.helpers.swap_remove("bo")
    shelf.enlist("bo/2")
    expect send("fay", "GET c a 2") == "ERR pending"
    shelf.run(end: 4)
    expect shelf.asked("bo/2") == [3, 2, 4] and shelf.asked("cy") == [0, 1, 2, 3, 4]
  })
}

test "a wrong checksum holds up only its own stripe, and a restart keeps the rest" {
  with_server(() => {
    var shelf = Shelf(misrecorded: 0).register()
    shelf.lose_a()
    for library in ["bo", "cy"] { shelf.enlist(library) }
    shelf.run()
    expect shelf.status() == "OK fay 9/10 mismatch" and shelf.uploads == 20

    if each(true, false) { kill() } else { power_loss() }
    restart()
    expect shelf.status() == "OK fay 9/10 calling" and shelf.missing() == "OK 0"
    expect send("fay", "GET c a 9") == shelf.served(9)
  })
}

test "after 16 stripes are set aside, no more are begun until one of them can go on" {
  with_server(() => {
    var shelf = Shelf("{mirror_layout} q@di=a", stripes: 40, wrong: ["p"]).register()
    shelf.lose_a()
    for library in ["bo", "cy"] { shelf.enlist(library) }
    wait(30s)
    shelf.run()
    for library in ["bo", "cy"] { expect shelf.asked(library) == List.filled_by(16, n => n) }
    expect shelf.status() == "OK fay 0/40 mismatch"
    expect send("fay", "GET c a 15") == "ERR mismatch"
      and send("fay", "GET c a 16") == "ERR pending"

    shelf.enlist("di", 5)
    shelf.run()
    expect shelf.status() == "OK fay 40/40 rebuilt" and shelf.uploads == 120
  })
}

test "a restart forgets a stripe's skips and pieces, and only the missing stripes are asked for" {
  with_server(() => {
    var shelf = asked_for(2, stripes: 5)
    shelf.answer("cy")
    shelf.skip("bo")
    shelf.run(end: 4)
    if each(true, false) { kill() } else { power_loss() }
    restart()
    expect shelf.missing() == "OK 2 4"

    shelf.helpers.clear()
    for library in ["bo/2", "cy/2"] { shelf.enlist(library) }
    shelf.run()
    expect shelf.asked("bo/2") == [2, 4] and shelf.asked("cy/2") == [2, 4]
    expect shelf.status() == "OK fay 5/5 rebuilt"
  })
}

test "a helper that has yet to answer for a stripe that's set aside has a new minute for the next" {
  with_server(() => {
    var shelf = asked_for(0)
    wait(30s)
    shelf.skip("bo")
    shelf.answer("bo")
    wait(20s)
    shelf.answer("cy")
    wait(55s)
    shelf.answer("cy")
    expect shelf.missing() == "OK 0 2-9"
  })
}

test "a helper that never answers for a stripe that's set aside is dropped after its minute" {
  with_server(() => {
    var shelf = asked_for(0)
    wait(30s)
    shelf.skip("bo")
    shelf.answer("bo")
    wait(30s)
    expect is_closed("cy")
    expect shelf.status() == "OK fay 0/10 insufficient"
  })
}

test "a skip and a piece that come at the same time leave just that stripe, with its piece" {
  with_server(() => {
    var shelf = asked_for(0, stripes: 2)
    replies = simulate(only: [], () => {
      tasks.all(() => send("bo", "SKIP"), () => shelf.upload("cy", 0))
    })

    expect replies == ("OK\nSEND 1 4", "OK\nSEND 1 4")
    for library in ["bo", "cy"] { expect shelf.upload(library, 1) == "OK" }

    shelf.helpers.clear()
    shelf.enlist("bo/2")
    expect shelf.status() == "OK fay 1/2 collecting 1 b^p"
  })
}

// This runs many times, with a crash, a power loss, a full disk or a failed sync at each write.
test "whatever fails, a stripe that's rebuilt out of order is kept once it's confirmed" {
  with_server(() => {
    var shelf = asked_for(0, stripes: 3)
    shelf.skip("bo")
    for library in ["cy", "bo"] { shelf.answer(library) }
    reply = simulate(() => shelf.upload("cy", 1))
    for connection in ["bo", "cy"] { close(connection) }

    for library in ["curator", "fay"] { reconnect(library) }
    left = shelf.missing()
    expect left == "OK 0 2" or (left == "OK 0-2" and not reply.starts_with("OK"))
    expect (send("fay", "GET c a 1") == shelf.served(1)) == (left == "OK 0 2")
  })
}
