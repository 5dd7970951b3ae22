// What's easier to reach on a plain State than through a connection.
import server/saved_state { fake_tx, run_rules }
import ./collection { Description }

const mirrored: List<Description> = [
  Description { name: "a", keeper: "ann", parts: [] },
  Description { name: "p", keeper: "bo", parts: ["a"] },
]

const everyone: Members = Set.of(["curator", "ann", "bo", "cy"])

// A collection of one fragment and its mirror, in which stripe n is the byte n.
fn State.add_mirrored(edit self, name: Name, stripes: Int) {
  @register(name, Collection("curator", stripes, 1, mirrored))
  for stripe in 0..stripes {
    checksum = sha256.sha256([u8(stripe)])
    @record("curator", name, stripe, [checksum, checksum])
  }
}

fn State.add_rebuilt(edit self, name: Name, stripes: Int) -> Target {
  @add_mirrored(name, stripes)
  target = Target { collection: name, fragment: "a" }
  @report_loss("ann", target, "ann", id: name, members: everyone)
  post = @post_for("bo", target, Seat("seat"))
  @call_in(post, 1, Clock.monotonic(), MonotonicTime.distant_future())
  for stripe in 0..stripes {
    expect @deliver(post, stripe, Frozen.of([u8(stripe)])) == :accepted
  }

  target
}

test "sweeping removes all of a closed repair's stripes, and no others" {
  var state = State {}
  closed = state.add_rebuilt("map", each(1, stripes_per_sweep, 2 * stripes_per_sweep + 1))
  open = state.add_rebuilt("maps", 2)
  state.cancel("ann", closed, everyone)
  while state.next_to_sweep(Set()) is some(id) { state.sweep(id) }
  expect state.stripes.size() == 2
  expect state.download("ann", open, 1) == [1]
}

test "a stripe that has been corrupted since it was saved isn't served" {
  var state = State {}
  target = state.add_rebuilt("maps", 1)
  state.stripes.put(("maps", 0), RebuiltStripe { bytes: [9] })
  expect state.download("ann", target, 0) fails Rejection.mismatch
}

test "one library can't open more than its share of repairs or collections" {
  var state = State {}
  for n in 0..max_collections_per_curator { state.add_mirrored(Name("c{n}"), 1) }
  expect state.add_mirrored("extra", 1) fails Rejection.quota

  for n in 0..max_repairs_per_reporter {
    state.report_loss(
      "ann",
      Target { collection: Name("c{n}"), fragment: "a" },
      "ann",
      "{n}",
      everyone,
    )
  }

  next = Target { collection: Name("c{max_repairs_per_reporter}"), fragment: "a" }
  expect state.report_loss("ann", next, "ann", "next", everyone) fails Rejection.quota
  expect state.report_damage("ann", next, Runs.below(1), "next") fails Rejection.quota
  state.report_loss("curator", next, "ann", "next", everyone)
}

test "a redirected repair still counts against whoever reported it" {
  var state = State {}
  for n in 0..max_repairs_per_reporter {
    target = Target { collection: Name("c{n}"), fragment: "a" }
    state.add_mirrored(target.collection, 1)
    state.report_loss("ann", target, "cy", "{n}", everyone)
    state.redirect("curator", target, "curator", everyone)
  }

  state.add_mirrored("next", 1)
  next = Target { collection: "next", fragment: "a" }
  expect state.report_loss("ann", next, "ann", "next", everyone) fails Rejection.quota
  state.report_loss("curator", next, "ann", "next", everyone)
}

test "a repair that was saved with a count has rebuilt its first stripes, and goes on from there" {
  rebuilt = each(0..=3)
  var state = State {}
  state.add_mirrored("maps", 3)
  saved = RepairV1 { id: "id", reporter: "curator", replacement: "cy", rebuilt }
  state.repairs.insert(("maps", 0), Repair.upgrade(saved))

  target = Target { collection: "maps", fragment: "a" }
  progress: Progress = if rebuilt < 3 { :waiting(:calling) } else { :rebuilt }
  expect state.status(target) == Status { replacement: "cy", rebuilt, wanted: 3, progress }

  post = state.post_for("bo", target, Seat("seat"))
  state.call_in(post, 1, Clock.monotonic(), MonotonicTime.distant_future())
  for stripe in rebuilt..3 {
    expect state.missing(target) == [Run { first: stripe, end: 3 }]
    expect state.deliver(post, stripe, Frozen.of([u8(stripe)])) == :accepted
  }

  state.finish("cy", target)
}

test "a SEND that hasn't gone out yet is dropped if its stripe is reported damaged" {
  var state = State {}
  state.add_mirrored("maps", 2)
  state.report_loss(
    "ann",
    Target { collection: "maps", fragment: "a" },
    "ann",
    id: "a",
    members: everyone,
  )
  post = state.post_for("bo", Target { collection: "maps", fragment: "a" }, Seat("seat"))
  now = Clock.monotonic()
  state.call_in(post, 1, now, MonotonicTime.distant_future())
  state.ask(post, now)
  expect state.duty(post) == :upload(0, 1, now + 60s)

  _ = state.report_damage(
    "bo",
    Target { collection: "maps", fragment: "p" },
    Runs.below(1),
    id: "p",
  )
  expect state.duty(post) == :ask
  state.ask(post, now + 1s)
  expect state.duty(post) == :upload(1, 1, now + 61s)
}

// ## The rules, tried on changes that no request makes

fn broken_rule(before: State, make_edit: fn(edit State) fails Rejection) -> Text? {
  var after = copy before, tx = fake_tx("", Moment.epoch())
  make_edit(edit after)
  run_rules(before, after, edit tx)
  "{try tx.broken_rule}"
}

test "a change to a checksum or a layout is refused" {
  var state = State {}
  state.add_mirrored("maps", 1)
  expect broken_rule(state, after => after.add_mirrored("more", 2)) is none

  checksums = "a recorded checksum is never changed or removed"
  expect broken_rule(state, after => after.checksums.remove(("maps", 0))) == checksums
  other = Checksums { by_position: [] }
  expect broken_rule(state, after => after.checksums.put(("maps", 0), other)) == checksums

  layouts = "a collection is never redefined or removed"
  expect broken_rule(state, after => after.collections.remove("maps")) == layouts
  longer = Collection("curator", 2, 1, mirrored)
  expect broken_rule(state, after => after.collections.put("maps", longer)) == layouts
}

const repairs_rule =
  "an open repair only changes by gaining stripes or, after a loss, by a redirect"

test "a change that takes a repair back, or does more than redirect it, is refused" {
  var state = State {}
  target = state.add_rebuilt("maps", 2)
  expect broken_rule(state, after => after.finish("ann", target)) is none
  expect broken_rule(state, after => after.redirect("ann", target, "cy", everyone)) is none

  repair = state.repair(("maps", 0))
  changed = each(
    Repair { ..repair, rebuilt: Runs.below(1) },
    Repair { ..repair, rebuilt: Runs.of([Run { first: 1, end: 3 }]) },
    Repair { ..repair, replacement: "cy", rebuilt: Runs.below(1) },
    Repair { ..repair, replacement: "cy", rebuilt: Runs.below(3) },
    Repair { ..repair, replacement: "cy", reporter: "cy" },
    Repair { ..repair, replacement: "cy", id: "other" },
    Repair { ..repair, limited_to: Runs.below(2) },
  )
  expect broken_rule(state, after => after.repairs.put(("maps", 0), changed)) == repairs_rule
}

test "a change that gives a repair of damage to another library is refused" {
  var state = State {}
  state.add_mirrored("maps", 1)
  _ = state.report_damage("ann", Target { collection: "maps", fragment: "a" }, Runs.below(1), "id")
  changed = Repair { ..state.repair(("maps", 0)), replacement: "cy" }
  expect broken_rule(state, after => after.repairs.put(("maps", 0), changed)) == repairs_rule
}

test "a fragment can't pass to a stranger, or to its replacement before it's rebuilt" {
  var state = State {}
  state.add_mirrored("maps", 1)
  target = Target { collection: "maps", fragment: "a" }
  state.report_loss("ann", target, "cy", id: "id", members: everyone)
  keepers = "a fragment only passes to its replacement, once it's rebuilt"
  expect broken_rule(state, after => after.give("maps", "cy")) == keepers

  post = state.post_for("bo", target, Seat("seat"))
  state.call_in(post, 1, Clock.monotonic(), MonotonicTime.distant_future())
  _ = state.deliver(post, 0, Frozen.of([0]))
  expect broken_rule(state, after => after.give("maps", "di")) == keepers
  expect broken_rule(state, after => after.finish("cy", target)) is none
}

fn State.give(edit self, name: Name, keeper: Name) {
  _ = @collections.update(name, collection => collection.hand_over(0, keeper))
}
