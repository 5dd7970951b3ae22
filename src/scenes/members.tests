// Libraries that have been taken out of MEMBERS.
import server/scenarios { start }
import ./support/scene { ask, members_without, receive, with_server }
import ./support/shelf { copies }

with scenarios

test "the fragment of a curator that has left is reported by another keeper, and repaired" {
  with_server(() => {
    shelf = copies().register("ann")
    expect ask("bo", "LOST g a gus") == "ERR forbidden"

    start([members_without(["ann"])])
    expect ask("gus", "LOST g a gus") == "ERR forbidden"
    expect ask("bo", "LOST g q gus") == "ERR forbidden"
    expect ask("bo", "DAMAGED g a 0") == "ERR forbidden"
    expect ask("bo", "LOST g a bo") == "ERR keeper"
    expect ask("bo", "LOST g a ann") == "ERR stranger"
    expect ask("bo", "LOST g a gus") == "OK"
    expect ask("cy", "LOST g a fay") == "ERR exists"
    expect ask("cy", "CANCEL g a") == "ERR forbidden"

    for library in ["bo/2", "cy/2"] { expect shelf.offer(library, 1) == "OK" }

    expect receive("bo/2") == "SEND 0 4" and shelf.upload("bo/2", 0) == "OK\nDONE"
    expect ask("bo", "GET g a 0") == "ERR forbidden" and ask("gus", "GET g a 0") == "OK 4\ndata"
    expect ask("gus", "KEPT g a") == "OK"
    expect ask("gus", "SHOW g") == "OK ann 4 4 1/1 a@gus p@bo=a q@cy=a"
  })
}

test "a repair whose curator and reporter have left is redirected and canceled by other keepers" {
  with_server(() => {
    _ = copies().register("ann")
    expect ask("ann", "LOST g a fay") == "OK"

    start([members_without(["ann", "fay"])])
    expect ask("gus", "REDIRECT g a gus") == "ERR forbidden"
    expect ask("bo", "REDIRECT g a cy") == "ERR keeper"
    expect ask("bo", "REDIRECT g a gus") == "OK"
    expect ask("bo", "STATUS g a") == "OK gus 0/1 calling"
    expect ask("cy", "CANCEL g a") == "OK"
  })
}

test "another keeper that reports a loss stays its reporter when the curator is back" {
  with_server(() => {
    _ = copies().register("ann")
    start([members_without(["ann"])])
    expect ask("bo", "LOST g p fay") == "OK" and ask("bo", "LOST g a gus") == "OK"

    start([members_without([])])
    expect ask("cy", "CANCEL g a") == "ERR forbidden"
    expect ask("bo", "REDIRECT g a ann") == "OK" and ask("bo", "CANCEL g a") == "OK"
    expect ask("bo", "LOST g a gus") == "ERR forbidden"
  })
}

// ## Whoever has left

table Library | is_other_keeper: Bool {
  curator     | false
  ann         | false
  bo          | true
  cy          | true
  fay         | false
}

// Of the members that are left, just those who were entitled may act for a. If there are none, the
// other keepers may.
fn may_send(sender: Library, entitled: [Library], gone: Set<Library>) -> Bool {
  if gone.has_all(Set.of(entitled)) { sender.is_other_keeper } else { entitled.has(sender) }
}

test "whoever has left, just the right members may report, redirect and cancel" {
  (curator, reporter) = each(
    (Library.curator, Library.curator),
    (Library.curator, Library.ann),
    (Library.ann, Library.ann),
    (Library.bo, Library.ann),
  )
  is_loss = each(true, false)
  gone = Set.of([Library.curator, Library.ann, Library.bo].filter(_ => each(true, false)))
  with_server(() => {
    _ = copies().register(curator.name)
    for sender in Library.all.filter(library => not gone.has(library)) {
      start([members_without([])])
      expect ask(reporter.name, if is_loss { "LOST g a fay" } else { "DAMAGED g a 0" })
        .starts_with("OK")

      start([members_without(gone.map(library => library.name))])
      is_in_charge = may_send(sender, [curator, reporter], gone)
      may_report = may_send(sender, [curator, :ann], gone)
      expect ask(sender.name, "REDIRECT g a gus") == reply_if(is_in_charge and is_loss, "OK")
      expect ask(sender.name, "LOST g a gus") == reply_if(may_report, "ERR exists")
      expect ask(sender.name, "CANCEL g a") == reply_if(is_in_charge, "OK")

      start([members_without([])])
      if not is_in_charge { expect ask(curator.name, "CANCEL g a") == "OK" }
    }
  })
}

fn reply_if(is_allowed: Bool, reply: Str) -> Text {
  if is_allowed { reply } else { "ERR forbidden" }
}
