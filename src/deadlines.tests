// The minute that a helper has for each piece.
import server/scenarios { checkpoint, wait, write_bytes }
import ./scene { Holdings, lose_a, offer, receive, send, sign_in, status, with_server }

with scenarios

// `start` is when p was asked for the first stripe, in milliseconds.
data Stage { held: Holdings, start: Int }

// There are two copies of the lost fragment, and p's is cheaper than q's.
fn Stage.new() -> Stage {
  held = lose_a("a p=a q=a")
  expect offer("p", 1) == "OK"
  sign_in("q")
  start = checkpoint().at
  expect send("q", "OFFER maps a 5") == "OK" and receive("p") == "SEND 0 4"
  Stage { held, start }
}

fn Stage.wait_until(self, time: Duration) {
  wait(time - Duration.from_ms(checkpoint().at - @start))
}

fn is_closed(connection: Str) -> Bool { write_bytes(connection, "", 100ms).is_closed() }

test "a helper that keeps offering and never uploads is dropped after its first minute" {
  with_server(() => {
    stage = Stage()
    for (time, connection) in [(20s, "p/2"), (40s, "p/3")] {
      stage.wait_until(time)
      expect offer(connection, 1) == "OK\nSEND 0 4"
    }

    stage.wait_until(59.5s)
    expect status() == "OK fay 0/2 collecting 1 p" and receive("q") == ""
    stage.wait_until(60.1s)
    expect receive("q") == "SEND 0 4" and is_closed("p/3")

    stage.wait_until(61s)
    expect offer("p/4", 1) == "OK\nSEND 0 4"
    stage.wait_until(62s)
    expect stage.held.upload("q", 0) == "OK"
    expect status() == "OK fay 1/2 collecting 1 p"
  })
}
