// Good pieces that add up to the wrong stripe, because a fragment was made wrongly.
import tasks
import server/scenarios { close, power_loss, start, wait }
import ./scene { lose_a, offer, receive, send, sign_in, status, with_server }

with scenarios

test "a repair gets past a wrong parity by itself, and tries it afresh for the next stripe" {
  with_server(() => {
    held = lose_a("a b p=a^b q=a", wrong: ["p"])
    for (library, cost) in [("b", 1), ("p", 1), ("q", 5)] { expect offer(library, cost) == "OK" }
    for stripe in 0..2 {
      expect status() == "OK fay {stripe}/2 collecting 2 b^p"
      for library in ["b", "p"] {
        expect receive(library) == "SEND {stripe} 4" and held.upload(library, stripe) == "OK"
      }

      expect status() == "OK fay {stripe}/2 collecting 5 q"
      expect receive("q") == "SEND {stripe} 4"
      expect held.upload("q", stripe) == if stripe == 0 { "OK" } else { "OK\nDONE" }
    }

    for library in ["b", "p"] { expect receive(library) == "DONE" }
    expect status() == "OK fay 2/2 rebuilt"
    sign_in("fay")
    for stripe in 0..2 {
      expect send("fay", "GET maps a {stripe}") == "OK 4\na-{stripe}."
    }
  })
}

test "a mismatch lasts until an offer makes another set possible, and nobody uploads again" {
  with_server(() => {
    held = lose_a("a b p=a^b q=a", wrong: ["p"], stripes: 1)
    for library in ["b", "p"] { expect offer(library, 1) == "OK" }
    wait(30s)
    for library in ["b", "p"] {
      expect receive(library) == "SEND 0 4" and held.upload(library, 0) == "OK"
    }

    expect status() == "OK fay 0/1 mismatch"
    sign_in("fay")
    for request in ["GET maps a 0", "KEPT maps a"] { expect send("fay", request) == "ERR mismatch" }

    expect offer("b/2", 1) == "OK"
    close("p")
    expect offer("p", 1) == "OK" and receive("b/2") == ""
    expect status() == "OK fay 0/1 mismatch"

    expect offer("q", 5) == "OK\nSEND 0 4"
    expect status() == "OK fay 0/1 collecting 5 q"
    expect send("fay", "GET maps a 0") == "ERR pending"

    expect send("q", "SKIP") == "OK"
    expect status() == "OK fay 0/1 mismatch"
  })
}

test "a failed set's piece is used in the next set, though its library has left" {
  with_server(() => {
    held = lose_a("a b p=a^b q=a^b", wrong: ["p"])
    for (library, cost) in [("b", 1), ("p", 1), ("q", 5)] { expect offer(library, cost) == "OK" }
    for library in ["b", "p"] {
      expect receive(library) == "SEND 0 4" and held.upload(library, 0) == "OK"
    }

    close("b")
    expect status() == "OK fay 0/2 collecting 5 b^q"
    expect receive("q") == "SEND 0 4" and held.upload("q", 0) == "OK"
    expect status() == "OK fay 1/2 insufficient"
  })
}

test "if the lost fragment's own checksum is wrong, each helper uploads just once" {
  with_server(() => {
    held = lose_a("a b p=a^b q=a", misrecorded: 0, stripes: 1)
    for (library, cost) in [("b", 1), ("p", 1), ("q", 5)] { expect offer(library, cost) == "OK" }
    for library in ["b", "p", "q"] {
      expect receive(library) == "SEND 0 4" and held.upload(library, 0) == "OK"
    }

    expect status() == "OK fay 0/1 mismatch"

    expect offer("q/2", 0) == "OK"
    for connection in ["b", "p", "q/2"] {
      expect receive(connection) == ""
      close(connection)
      expect status() == "OK fay 0/1 mismatch"
    }

    for connection in ["b", "p", "q/2"] { expect offer(connection, 1) == "OK" }
    for connection in ["b", "p", "q/2"] { expect receive(connection) == "" }
    expect status() == "OK fay 0/1 mismatch"
  })
}

test "several wrong parities are tried from the cheapest up" {
  with_server(() => {
    held = lose_a("a p=a q=a r=a", wrong: ["p", "q"])
    offers = [("p", 1), ("q", 2), ("r", 3)]
    for (library, cost) in offers { expect offer(library, cost) == "OK" }
    for (library, cost) in offers {
      expect status() == "OK fay 0/2 collecting {cost} {library}"
      expect receive(library) == "SEND 0 4" and held.upload(library, 0) == "OK"
    }

    expect status() == "OK fay 1/2 collecting 1 p"
  })
}

test "a restart forgets a stripe's failures along with its pieces" {
  with_server(() => {
    held = lose_a("a p=a", wrong: ["p"], stripes: 1)
    expect offer("p", 1) == "OK\nSEND 0 4" and held.upload("p", 0) == "OK"
    expect status() == "OK fay 0/1 mismatch"

    power_loss()
    start([])
    expect offer("p/2", 1) == "OK\nSEND 0 4"
  })
}

// Both sets are asked for, since q undercuts p. Whichever piece comes last, both can be added up.
test "pieces of a wrong set and a sound one that come at the same time rebuild the stripe" {
  with_server(() => {
    held = lose_a("a b p=a^b q=a^b", wrong: [each("p", "q")])
    for (library, cost) in [("b", 1), ("p", 1), ("q", 5)] { expect offer(library, cost) == "OK" }
    expect offer("q/2", 0) == "OK\nSEND 0 4"
    simulate(only: [], () => {
      _ = tasks.map(["b", "p", "q/2"], connection => held.upload(connection, 0))
    })

    expect status() == "OK fay 1/2 collecting 1 b^q"
  })
}
