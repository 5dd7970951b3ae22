// Reporting a loss, and calling off its repair.
import tasks
import server/scenarios { power_loss, start }
import ./support/scene { ask, send, sign_in, with_server }
import ./support/shelf { copies, maps, maps_layout }

with scenarios

test "a loss is reported by the curator or the keeper, and is remembered" {
  with_server(() => {
    _ = maps().register()
    for library in ["ann", "bo"] { sign_in(library) }
    expect send("bo", "LOST maps a newcomer") == "ERR forbidden"
    expect send("ann", "LOST maps a newcomer") == "OK"
    expect send("curator", "LOST maps a ann") == "ERR exists"
    expect send("curator", "LOST maps c cy") == "OK"

    power_loss()
    start([])
    for library in ["newcomer", "di"] { sign_in(library) }
    expect send("newcomer", "STATUS maps a") == "OK newcomer 0/3 calling"
    expect send("newcomer", "REPAIRS") == "OK 1\nmaps a"
    expect send("di", "REPAIRS") == "OK 2\nmaps a\nmaps c"
  })
}

test "a curator's repairs include one that a keeper reported" {
  with_server(() => {
    _ = copies().register()
    expect ask("ann", "LOST g a fay") == "OK"
    expect send("curator", "REPAIRS") == "OK 1\ng a"
  })
}

test "a repair needs every checksum, and a replacement that keeps no other fragment" {
  with_server(() => {
    _ = maps().register()
    expect send("curator", "REGISTER draft 10 4 {maps_layout}") == "OK 3"
    expect send("curator", "LOST draft a newcomer") == "ERR incomplete"
    expect send("curator", "LOST maps z newcomer") == "ERR missing"
    expect send("curator", "LOST maps a nobody") == "ERR stranger"
    expect send("curator", "LOST maps a bo") == "ERR keeper"
    expect send("curator", "LOST maps a newcomer") == "OK"
    expect send("curator", "LOST maps b newcomer") == "ERR keeper"
  })
}

test "the server says when the survivors can't determine a fragment" {
  with_server(() => {
    _ = maps().register()
    expect send("curator", "LOST maps a ann") == "OK"
    expect send("curator", "LOST maps b bo") == "OK"
    expect send("curator", "STATUS maps a") == "OK ann 0/3 unrecoverable"

    expect send("curator", "CANCEL maps b") == "OK"
    expect send("curator", "STATUS maps a") == "OK ann 0/3 calling"
  })
}

test "only the curator or whoever reported the loss can cancel its repair" {
  with_server(() => {
    _ = maps().register()
    sign_in("ann")
    expect send("curator", "LOST maps a newcomer") == "OK"
    expect send("ann", "CANCEL maps a") == "ERR forbidden"
    expect send("curator", "CANCEL maps a") == "OK"
    expect send("ann", "LOST maps a ann") == "OK"
    expect send("ann", "CANCEL maps a") == "OK"
    expect send("ann", "STATUS maps a") == "ERR missing"
  })
}

test "when two losses name one replacement at once, only one is accepted" {
  with_server(() => {
    _ = maps().register()
    for library in ["ann", "bo"] { sign_in(library) }
    replies = simulate(only: [], () => {
      tasks.map(
        [("ann", "a"), ("bo", "b")],
        ((library, fragment)) => send(library, "LOST maps {fragment} newcomer"),
      )
    })

    expect replies.sorted() == ["ERR keeper", "OK"]
  })
}
