// A round of many stripes, against a model that looks at every stripe after every step. Its helpers
// skip so often that the limit on stripes that are set aside is reached.
import random
import sha256
import ./assembly { Record }
import ./collection { Stripe }
import ./damage { Damage }
import ./parity { Position, max_fragments }
import ./round { Send, Round, Seat }
import ./runs { Run, Runs, Tally }

const stripe_count = 30

// Fragment 0 is lost. Fragment 1 is a copy of it, and 3 is the parity of it and 2.
const equations: List<u64> = [0b0011, 0b1101]
const helpers: List<Position> = [1, 2, 3]
const contents: List<u8> = [0x11, 0x11, 0x22, 0x33]

data Work { skipped: Set<Int> = Set(), arrived: Set<Int> = Set() }

data Model {
  missing: List<Int>,
  damaged: List<List<Int>> = List.filled(max_fragments, List<Int>()),  // by position
  present: Set<Int> = Set(),
  begun: Map<Int, Work> = Map(),
  in_hand: Int? = none,
}

fn is_enough(known: Set<Int>) -> Bool { known.has(1) or (known.has(2) and known.has(3)) }

fn Model.is_workable(self, stripe: Int) -> Bool {
  work = @begun.get(stripe) else Work {}
  offered = @present.filter(it => not work.skipped.has(it) and not @damaged[it].has(stripe))
  @missing.has(stripe) and is_enough(offered.union(work.arrived))
}

fn Model.go_on(edit self) {
  if @in_hand is some(held) and @is_workable(held) { return }
  @in_hand = @missing.first_where(stripe => {
    @is_workable(stripe) and (@begun.size < 16 or @begun.has(stripe) or stripe == @missing[0])
  })

  if @in_hand is some(taken) { _ = @begun.get_or_insert(taken, Work {}) }
}

fn runs_of(stripes: [Int]) -> Runs {
  Runs.of(stripes.map(stripe => Run { first: Size(stripe), end: Size(stripe + 1) }))
}

fn Model.damage(self) -> Damage { Damage(@damaged.map(stripes => runs_of(stripes))) }

// Returns about that many tenths of the stripes.
fn draw_stripes(tenths: Int, edit rng: random.Rng) -> List<Int> {
  List.filled_by(stripe_count, n => n).filter(_ => rng.below(10) < tenths)
}

fn Model.answer(edit self, edit round: Round, helper: Position, is_skip: Bool) {
  stripe = round.unanswered(helper)?.stripe else return
  edit work = @begun.get(stripe) else return round.ask(helper, Clock.monotonic())
  if is_skip {
    work.skipped.add(helper)
    return round.skip(helper, stripe)
  }

  expect work.arrived.add(helper)
  record = Record { size: 1, checksums: contents.map(byte => sha256.sha256([byte])) }
  delivery = round.deliver(helper, stripe, Frozen.of([contents[helper]]), record)
  expect delivery == if is_enough(work.arrived) { :rebuilt([0x11]) } else { :accepted }
  if delivery is :rebuilt(_) {
    @begun.swap_remove(stripe)
    @missing.retain(other => other != stripe)
  }
}

// A stripe that's set aside loses its pieces, and nothing else.
fn Model.give_up(edit self, edit round: Round, stripe: Stripe) {
  edit work = @begun.get(stripe) else return
  expect round.can_give_up(stripe) == (@in_hand != stripe and not work.arrived.is_empty())
  if round.can_give_up(stripe) {
    work.arrived.clear()
    round.give_up_pieces(stripe)
  }
}

fn Model.take_step(edit self, edit round: Round, edit rng: random.Rng) {
  helper = rng.choice(helpers) else panic("there are three")
  roll = rng.below(100)
  if not @present.has(helper) or roll == 0 {
    @present.add(helper)
    for _, edit work in @begun { work.skipped.swap_remove(helper) }
    round.call_in(helper, Seat("seat"), rng.below(3), 0, MonotonicTime.distant_future())
  } else if roll == 1 {
    @present.swap_remove(helper)
    round.leave(helper)
  } else if roll < 10 {
    @damaged[helper] = draw_stripes(rng.below(8), edit rng)
    if @begun.size < 16 { @damaged[helper].push(0) }
    round.set_damage(@damage())
  } else if roll < 16 {
    @give_up(edit round, Stripe(rng.below(stripe_count)))
  } else {
    @answer(edit round, helper, is_skip: rng.below(4) > 0)
  }
}

test "stripes are taken in the order that the model says, up to the limit and past it" (seed: u64) {
  var rng = random.new(seed), model = Model { missing: draw_stripes(9, edit rng) }

  // Stripe 0 is held back, so that the lowest missing one is often new when the limit is reached.
  for helper in helpers { model.damaged[helper] = [0] }
  tally = Tally { wanted: runs_of(model.missing), rebuilt: Runs() }
  var round = Round(equations, 0, tally, model.damage())
  round.stop_calling()
  for _ in 0..300 {
    model.take_step(edit round, edit rng)
    model.go_on()
    expect round.phase
      == if model.in_hand is some(held) { :collecting(Stripe(held)) } else { :stuck }
    expect model.begun.size <= 17
    for helper in helpers {
      if round.unanswered(helper) is none { round.ask(helper, Clock.monotonic()) }
      if round.owed(helper) is some(Send { stripe, .. }) {
        expect model.missing.has(stripe) and not model.damaged[helper].has(stripe)
      }
    }
  }

  for stripe in 0..stripe_count {
    expect round.board.is_workable(stripe) == model.is_workable(stripe)
  }
}

test "when a helper's minute is up, one that has yet to answer for another stripe keeps its own" {
  var model = Model { missing: [0, 1, 2] }
  var round = Round(equations, 0, Tally { wanted: Runs.below(3), rebuilt: Runs() }, model.damage())
  for helper in helpers {
    round.call_in(helper, Seat("seat"), helper, 0b1110, MonotonicTime.distant_future())
  }

  // Fragment 1 is asked for stripe 0, and 2 for stripe 1. Both stripes are then set aside.
  start = Clock.monotonic()
  round.ask(1, start)
  model.damaged[1] = [0, 1]
  model.damaged[3] = [0]
  round.set_damage(model.damage())
  round.ask(2, start + 50s)
  round.skip(3, 1)

  round.expire(1, start + 60s)
  expect round.unanswered(2) == Send { stripe: 1, until: start + 110s }
  expect round.unanswered(3) == Send { stripe: 2, until: start + 120s }
}
