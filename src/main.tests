// Signing in, and lines that aren't requests.
import server/scenarios { write_bytes }
import ./scenes/support/scene { send, sign_in, with_server }
import ./scenes/support/shelf { maps_layout }

with scenarios

test "a connection has to begin with a member's token" {
  with_server(() => {
    wrong = write_bytes("wrong", "HELLO guess\nSHOW maps\n", 1s)
    expect wrong.bytes() == "ERR token\n" and wrong.is_closed()

    skipped = write_bytes("skipped", "SHOW maps\n", 1s)
    expect skipped.bytes() == "ERR syntax\n" and skipped.is_closed()
  })
}

test "a line that isn't a request closes the connection, and the lines after it aren't run" {
  with_server(() => {
    sign_in("curator")
    reply = write_bytes("curator", "HELP\nREGISTER maps 10 4 {maps_layout}\n", 1s)
    expect reply.bytes() == "ERR syntax\n" and reply.is_closed()

    sign_in("ann")
    expect send("ann", "SHOW maps") == "ERR missing"
  })
}

test "a malformed number, checksum or fragment, or a line that's too long, closes the connection" {
  line = each(
    "GET maps a -1",
    "OFFER maps a +1",
    "SUMS maps 0 {"z".repeat(64)}",
    "REGISTER maps 10 4 a p@bo=a",
    "SHOW {"a".repeat(128 << 10)}",
  )

  with_server(() => {
    sign_in("curator")
    reply = write_bytes("curator", "{line}\n", 1s)
    expect reply.bytes() == "ERR syntax\n" and reply.is_closed()
  })
}
