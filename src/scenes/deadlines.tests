// The minute that a helper has for each piece.
import random
import tasks
import server/scenarios { checkpoint, close, wait, write_bytes }
import ./support/scene { is_closed, receive, send, sign_in, with_server }
import ./support/shelf { Shelf, maps_in_repair }

with scenarios

// `start` is when p was asked for the first stripe, in milliseconds.
data Stage { shelf: Shelf, start: Int }

// There are two copies of the lost fragment, and p's is cheaper than q's.
fn Stage.new() -> Stage {
  shelf = Shelf("a@a p@p=a q@q=a", stripes: 2).register()
  shelf.lose_a()
  expect shelf.offer("p", 1) == "OK"
  sign_in("q")
  start = checkpoint().at
  expect send("q", "OFFER c a 5") == "OK" and receive("p") == "SEND 0 4"
  Stage { shelf, start }
}

fn Stage.wait_until(self, time: Duration) {
  wait(time - Duration.from_ms(checkpoint().at - @start))
}

test "a helper that stalls, however it trickles, is dropped after a minute" {
  with_server(() => {
    shelf = maps_in_repair()
    expect shelf.upload("bo", 0) == "OK"
    for text in each(["", ""], ["PIECE 4\n", "x"]) {
      wait(25s)
      _ = write_bytes("di", text, 100ms)
    }

    expect shelf.status() == "OK newcomer 0/3 collecting 4 b^p"
    wait(10s)
    expect shelf.status() == "OK newcomer 0/3 collecting 10 b^c^q"
  })
}

test "a helper that keeps offering and never uploads is dropped after its first minute" {
  with_server(() => {
    stage = Stage()
    for (time, connection) in [(20s, "p/2"), (40s, "p/3")] {
      stage.wait_until(time)
      expect stage.shelf.offer(connection, 1) == "OK\nSEND 0 4"
    }

    stage.wait_until(59.5s)
    expect stage.shelf.status() == "OK fay 0/2 collecting 1 p" and receive("q") == ""
    stage.wait_until(60.1s)
    expect receive("q") == "SEND 0 4" and is_closed("p/3")

    stage.wait_until(61s)
    expect stage.shelf.offer("p/4", 1) == "OK\nSEND 0 4"
    stage.wait_until(62s)
    expect stage.shelf.upload("q", 0) == "OK"
    expect stage.shelf.status() == "OK fay 1/2 collecting 1 p"
  })
}

test "a helper that offers again has the rest of its minute, and a new one for the next stripe" {
  with_server(() => {
    stage = Stage()
    stage.wait_until(40s)
    expect stage.shelf.offer("p/2", 1) == "OK\nSEND 0 4"
    stage.wait_until(50s)
    expect stage.shelf.upload("p/2", 0) == "OK\nSEND 1 4"
    stage.wait_until(100s)
    expect stage.shelf.upload("p/2", 1) == "OK\nDONE"
    expect stage.shelf.status() == "OK fay 2/2 rebuilt" and receive("q") == "DONE"
  })
}

test "offers that come just as a helper's minute ends don't keep another from being asked" {
  with_server(() => {
    stage = Stage()
    connections = ["p/2", "p/3", "p/4"]
    for connection in connections { sign_in(connection) }
    stage.wait_until(60s + 1ms * each(-3..=3))
    replies = simulate(only: [], () => {
      tasks.map(connections, connection => write_bytes(connection, "OFFER c a 1\n", 1s).bytes())
    })

    expect replies.all(reply => reply.starts_with("OK\n"))
    expect receive("q") == "SEND 0 4"
  })
}

// ## A model of who is asked, and until when

// A SEND that hasn't been answered.
data Send { stripe: Int, until: Duration }

data Helper { connection: Text, cost: Int, unanswered: Send? = none, unread: Text = "" }

// Each library has a copy of the lost fragment, so the cheapest is the one that's chosen.
data Model {
  stage: Stage,
  helpers: Map<Text, Helper> = Map(),
  now: Duration = 0s,
  rebuilt: Int = 0,
}

fn Model.chosen(self) -> Text? {
  @helpers.map((library, helper) => (helper.cost, library)).min()?.1
}

// Asks the chosen library, unless it has yet to answer.
fn Model.ask(edit self, until: Duration) {
  edit helper = @helpers.get(@chosen() else return) else panic("it's connected")
  if helper.unanswered is none {
    helper.unanswered = Send { stripe: @rebuilt, until }
    helper.unread = "SEND {@rebuilt} 4"
  }
}

fn Model.offer(edit self, library: Text, cost: Int) {
  was_chosen = @chosen() == library
  earlier = @helpers.get(library)?.unanswered
  connection = "{library}/{@now}"
  @helpers[library] = Helper { connection, cost }
  stays_chosen = was_chosen and @chosen() == library
  @ask(
    if stays_chosen and earlier is some(unanswered) and unanswered.stripe == @rebuilt {
      unanswered.until
    } else {
      @now + 60s
    }
  )
  @expect_reply(library, @stage.shelf.offer(connection, cost), "OK")
}

fn Model.upload(edit self, library: Text) {
  edit helper = @helpers.get(library) else return
  if helper.unanswered?.stripe != 0 { return }  // The second stripe would end the repair.
  helper.unanswered = none
  heard = @stage.shelf.upload(helper.connection, 0)
  reply = if @rebuilt == 0 { "OK" } else { "ERR late" }
  @rebuilt = 1
  @ask(@now + 60s)
  @expect_reply(library, heard, reply)
}

fn Model.expect_reply(edit self, library: Text, heard: Str, reply: Str) {
  edit helper = @helpers.get(library) else panic("it's connected")
  expect heard == "{reply}\n{replace(edit helper.unread, "")}".trim_suffix("\n")
}

fn Model.hang_up(edit self, library: Text) {
  close(@helpers.swap_remove(library)?.connection else return)
  @ask(@now + 60s)
}

fn Model.check(edit self) {
  for _, edit helper in @helpers {
    expect receive(helper.connection) == replace(edit helper.unread, "")
  }

  progress = if @chosen() is some(library) and @helpers.get(library) is some(helper) {
    "collecting {helper.cost} {library}"
  } else {
    "insufficient"
  }

  expect @stage.shelf.status() == "OK fay {@rebuilt}/2 {progress}"
}

// Lets time pass. Each library is there just before its minute is up, and gone just after.
fn Model.advance(edit self, to: Duration) {
  loop {
    due = @helpers.filter_map((library, helper) => ((try helper.unanswered).until, library)).min()
      else break
    (until, library) = due
    if until > to { break }
    @stage.wait_until(until - 1s)
    @check()
    @stage.wait_until(until + 500ms)
    expect is_closed(@helpers.swap_remove(library)?.connection else panic("it was connected"))
    @ask(until + 60s)
    @check()
  }

  @now = to
  @stage.wait_until(to)
}

// A turn takes 19 s, so that no minute ends within 3 s of one.
test "a chosen helper has a minute from when it's asked, whoever offers, uploads or leaves" (
  seed: u64,
) {
  var rng = random.new(seed)
  with_server(() => {
    var model = Model { stage: Stage() }
    model.helpers["p"] = Helper {
      connection: "p",
      cost: 1,
      unanswered: Send { stripe: 0, until: 60s },
    }

    model.helpers["q"] = Helper { connection: "q", cost: 5 }
    for turn in 1..=16 {
      model.advance(19s * turn)
      library = rng.choice(["p", "q"]) else panic("there are two")
      match rng.below(10) {
        0 => model.hang_up(library)
        1 => model.upload(library)
        else => model.offer(library, rng.below(7))
      }

      model.check()
    }
  })
}
