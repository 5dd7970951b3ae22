// What's given up when memory is short. A scene can only pretend that it is, and test/memory.stet
// has the repairs that really fill it.
import runtime
import server/scenarios { wait }
import ./support/scene { reconnect, send, with_server }
import ./support/shelf { Shelf }

with scenarios

// The curator's request finds memory short, even once everything that can be has been given up.
fn run_short() {
  runtime.simulate_memory_shortage(true)
  expect send("curator", "REGISTER other 1 1 a@ann p@bo=a") == "ERR down"
  runtime.simulate_memory_shortage(false)
  reconnect("curator")
}

test "a piece that's set aside is asked for again just if memory was short, and one in hand isn't" {
  is_short = each(true, false)
  with_server(() => {
    var shelf = Shelf(stripes: 2).register()
    shelf.lose_a()
    for library in ["bo", "cy"] { shelf.enlist(library) }
    shelf.answer("bo")
    shelf.skip("cy")
    shelf.answer("bo")
    if is_short { run_short() }

    // The skip stays until cy offers again.
    shelf.run()
    expect shelf.asked("bo") == [0, 1] and shelf.status() == "OK fay 1/2 insufficient"
    shelf.enlist("cy/2")
    shelf.run()
    expect shelf.asked("bo") == if is_short { [0, 1, 0] } else { [0, 1] }
    expect shelf.status() == "OK fay 2/2 rebuilt" and shelf.refused("ERR mismatch") == []
  })
}

test "a set that has failed isn't tried again after its pieces are given up" {
  with_server(() => {
    var shelf = Shelf("a@ann b@bo p@cy=a^b q@di=a^b", stripes: 1, wrong: ["p"]).register()
    shelf.lose_a()
    for library in ["bo", "cy"] { shelf.enlist(library) }
    wait(30s)
    shelf.run()
    run_short()
    expect shelf.status() == "OK fay 0/1 mismatch"

    shelf.enlist("di", cost: 9)
    shelf.run()
    expect shelf.asked("bo") == [0, 0] and shelf.asked("cy") == [0]
    expect shelf.status() == "OK fay 1/1 rebuilt" and shelf.refused("ERR mismatch") == []
  })
}

test "a piece is refused if the stripes in hand don't fit by themselves" {
  with_server(() => {
    var shelf = Shelf().register()
    shelf.lose_a()
    for library in ["bo", "cy"] { shelf.enlist(library) }
    runtime.simulate_memory_shortage(true)
    shelf.answer("bo", reply: "ERR down")
  })
}
