// Starting the server, signing in, and lines that aren't requests.
import server/scenarios { checkpoint, run_command, start, write_bytes }
import ./scenes/support/scene { send, sign_in, token_of, with_server }
import ./scenes/support/shelf { copies, maps_layout }

with scenarios

test "a server that has a member with an improper name exits with code 2" {
  with_server(() => {
    since = checkpoint()
    start(["MEMBERS=a/b:{token_of("ann")}"])
    expect since.exit_codes() == [0, 2] and since.was_logged("a name in MEMBERS")
  })
}

test "a second server on the same data exits with code 3, and the first goes on" {
  with_server(() => {
    _ = copies().register()
    expect run_command("--listen 127.0.0.1:8091").exit_code == 3
    expect send("curator", "SHOW g") == "OK curator 4 4 1/1 a@ann p@bo=a q@cy=a"
  })
}

test "a connection has to begin with a member's token" {
  with_server(() => {
    wrong = write_bytes("wrong", "HELLO guess\nSHOW maps\n", 1s)
    expect wrong.bytes() == "ERR token\n" and wrong.is_closed()

    skipped = write_bytes("skipped", "SHOW maps\n", 1s)
    expect skipped.bytes() == "ERR syntax\n" and skipped.is_closed()
  })
}

test "a line that isn't a request closes the connection, and the lines after it aren't run" {
  with_server(() => {
    sign_in("curator")
    reply = write_bytes("curator", "HELP\nREGISTER maps 10 4 {maps_layout}\n", 1s)
    expect reply.bytes() == "ERR syntax\n" and reply.is_closed()

    sign_in("ann")
    expect send("ann", "SHOW maps") == "ERR missing"
  })
}

test "a malformed number, checksum or fragment, or a line that's too long, closes the connection" {
  line = each(
    "GET maps a -1",
    "OFFER maps a +1",
    "SUMS maps 0 {"z".repeat(64)}",
    "REGISTER maps 10 4 a p@bo=a",
    "SHOW {"a".repeat(128 << 10)}",
  )

  with_server(() => {
    sign_in("curator")
    reply = write_bytes("curator", "{line}\n", 1s)
    expect reply.bytes() == "ERR syntax\n" and reply.is_closed()
  })
}
