// Good pieces that add up to the wrong stripe, because a fragment was made wrongly.
import server/scenarios
import ./scene { lose_a, offer, receive, send, sign_in, status, with_server }

with scenarios

test "a repair gets past a wrong parity by itself, and tries it afresh for the next stripe" {
  with_server(() => {
    held = lose_a("a b p=a^b q=a", wrong: ["p"])
    for (library, cost) in [("b", 1), ("p", 1), ("q", 5)] { expect offer(library, cost) == "OK" }
    for stripe in 0..2 {
      expect status() == "OK fay {stripe}/2 collecting 2 b^p"
      for library in ["b", "p"] {
        expect receive(library) == "SEND {stripe} 4" and held.upload(library, stripe) == "OK"
      }

      expect status() == "OK fay {stripe}/2 collecting 5 q"
      expect receive("q") == "SEND {stripe} 4"
      expect held.upload("q", stripe) == if stripe == 0 { "OK" } else { "OK\nDONE" }
    }

    for library in ["b", "p"] { expect receive(library) == "DONE" }
    expect status() == "OK fay 2/2 rebuilt"
    sign_in("fay")
    for stripe in 0..2 {
      expect send("fay", "GET maps a {stripe}") == "OK 4\na-{stripe}."
    }
  })
}
