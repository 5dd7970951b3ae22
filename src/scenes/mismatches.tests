// Good pieces that add up to the wrong stripe, because a fragment was made wrongly.
import tasks
import server/scenarios { close, power_loss, start, wait }
import ./support/scene { receive, send, sign_in, with_server }
import ./support/shelf { Shelf }

with scenarios

test "a repair gets past a wrong parity by itself, and tries it afresh for the next stripe" {
  with_server(() => {
    shelf = Shelf("a@a b@b p@p=a^b q@q=a", stripes: 2, wrong: ["p"]).register()
    shelf.lose_a()
    for (library, cost) in [("b", 1), ("p", 1), ("q", 5)] {
      expect shelf.offer(library, cost) == "OK"
    }

    for stripe in 0..2 {
      expect shelf.status() == "OK fay {stripe}/2 collecting 2 b^p"
      for library in ["b", "p"] {
        expect receive(library) == "SEND {stripe} 4" and shelf.upload(library, stripe) == "OK"
      }

      expect shelf.status() == "OK fay {stripe}/2 collecting 5 q"
      expect receive("q") == "SEND {stripe} 4"
      expect shelf.upload("q", stripe) == if stripe == 0 { "OK" } else { "OK\nDONE" }
    }

    for library in ["b", "p"] { expect receive(library) == "DONE" }
    expect shelf.status() == "OK fay 2/2 rebuilt"
    for stripe in 0..2 { expect shelf.download(stripe) == "OK 4" }
  })
}

test "a mismatch lasts until an offer makes another set possible, and nobody uploads again" {
  with_server(() => {
    shelf = Shelf("a@a b@b p@p=a^b q@q=a", stripes: 1, wrong: ["p"]).register()
    shelf.lose_a()
    for library in ["b", "p"] { expect shelf.offer(library, 1) == "OK" }
    wait(30s)
    for library in ["b", "p"] {
      expect receive(library) == "SEND 0 4" and shelf.upload(library, 0) == "OK"
    }

    expect shelf.status() == "OK fay 0/1 mismatch"
    for request in ["GET c a 0", "KEPT c a"] { expect send("fay", request) == "ERR mismatch" }

    expect shelf.offer("b/2", 1) == "OK"
    close("p")
    expect shelf.offer("p", 1) == "OK" and receive("b/2") == ""
    expect shelf.status() == "OK fay 0/1 mismatch"

    expect shelf.offer("q", 5) == "OK\nSEND 0 4"
    expect shelf.status() == "OK fay 0/1 collecting 5 q"
    expect send("fay", "GET c a 0") == "ERR pending"

    expect send("q", "SKIP") == "OK"
    expect shelf.status() == "OK fay 0/1 mismatch"
  })
}

test "a failed set's piece is used in the next set, though its library has left" {
  with_server(() => {
    shelf = Shelf("a@a b@b p@p=a^b q@q=a^b", stripes: 2, wrong: ["p"]).register()
    shelf.lose_a()
    for (library, cost) in [("b", 1), ("p", 1), ("q", 5)] {
      expect shelf.offer(library, cost) == "OK"
    }

    for library in ["b", "p"] {
      expect receive(library) == "SEND 0 4" and shelf.upload(library, 0) == "OK"
    }

    close("b")
    expect shelf.status() == "OK fay 0/2 collecting 5 b^q"
    expect receive("q") == "SEND 0 4" and shelf.upload("q", 0) == "OK"
    expect shelf.status() == "OK fay 1/2 insufficient"
  })
}

test "if the lost fragment's own checksum is wrong, each helper uploads just once" {
  with_server(() => {
    shelf = Shelf("a@a b@b p@p=a^b q@q=a", stripes: 1, misrecorded: 0).register()
    shelf.lose_a()
    for (library, cost) in [("b", 1), ("p", 1), ("q", 5)] {
      expect shelf.offer(library, cost) == "OK"
    }

    for library in ["b", "p", "q"] {
      expect receive(library) == "SEND 0 4" and shelf.upload(library, 0) == "OK"
    }

    expect shelf.status() == "OK fay 0/1 mismatch"

    expect shelf.offer("q/2", 0) == "OK"
    for connection in ["b", "p", "q/2"] {
      expect receive(connection) == ""
      close(connection)
      expect shelf.status() == "OK fay 0/1 mismatch"
    }

    for connection in ["b", "p", "q/2"] { expect shelf.offer(connection, 1) == "OK" }
    for connection in ["b", "p", "q/2"] { expect receive(connection) == "" }
    expect shelf.status() == "OK fay 0/1 mismatch"
  })
}

test "several wrong parities are tried from the cheapest up" {
  with_server(() => {
    shelf = Shelf("a@a p@p=a q@q=a r@r=a", stripes: 2, wrong: ["p", "q"]).register()
    shelf.lose_a()
    offers = [("p", 1), ("q", 2), ("r", 3)]
    for (library, cost) in offers { expect shelf.offer(library, cost) == "OK" }
    for (library, cost) in offers {
      expect shelf.status() == "OK fay 0/2 collecting {cost} {library}"
      expect receive(library) == "SEND 0 4" and shelf.upload(library, 0) == "OK"
    }

    expect shelf.status() == "OK fay 1/2 collecting 1 p"
  })
}

test "a restart forgets a stripe's failures along with its pieces" {
  with_server(() => {
    shelf = Shelf("a@a p@p=a", stripes: 1, wrong: ["p"]).register()
    shelf.lose_a()
    expect shelf.offer("p", 1) == "OK\nSEND 0 4" and shelf.upload("p", 0) == "OK"
    expect shelf.status() == "OK fay 0/1 mismatch"

    power_loss()
    start([])
    expect shelf.offer("p/2", 1) == "OK\nSEND 0 4"
  })
}

// Both sets are asked for, since q undercuts p. Whichever piece comes last, both can be added up.
test "pieces of a wrong set and a sound one that come at the same time rebuild the stripe" {
  with_server(() => {
    shelf = Shelf("a@a b@b p@p=a^b q@q=a^b", stripes: 2, wrong: [each("p", "q")]).register()
    shelf.lose_a()
    for (library, cost) in [("b", 1), ("p", 1), ("q", 5)] {
      expect shelf.offer(library, cost) == "OK"
    }

    expect shelf.offer("q/2", 0) == "OK\nSEND 0 4"
    simulate(only: [], () => {
      _ = tasks.map(["b", "p", "q/2"], connection => shelf.upload(connection, 0))
    })

    expect shelf.status() == "OK fay 1/2 collecting 1 b^q"
  })
}

test "good pieces that add up to the wrong stripe aren't served" {
  with_server(() => {
    shelf = Shelf("a@ann p@bo=a", stripes: 1, wrong: ["p"]).register()
    expect send("curator", "LOST c a ann") == "OK"
    expect shelf.offer("bo", 1) == "OK\nSEND 0 4"
    expect shelf.upload("bo", 0) == "OK"
    expect shelf.status() == "OK ann 0/1 mismatch"
    sign_in("ann")
    expect send("ann", "GET c a 0") == "ERR mismatch"
  })
}

test "after a mismatch, a sound parity is used, whether or not the faulty one's library leaves" {
  with_server(() => {
    shelf = Shelf("a@ann p@bo=a q@cy=a", contents: ["data"], wrong: ["p"]).register()
    expect send("curator", "LOST c a ann") == "OK"
    expect shelf.offer("bo", 1) == "OK" and shelf.offer("cy", 2) == "OK"
    expect receive("bo") == "SEND 0 4" and shelf.upload("bo", 0) == "OK"
    expect shelf.status() == "OK ann 0/1 collecting 2 q"

    if each(true, false) { close("bo") }
    expect receive("cy") == "SEND 0 4" and shelf.upload("cy", 0) == "OK\nDONE"
    sign_in("ann")
    expect send("ann", "GET c a 0") == "OK 4\ndata"
  })
}
