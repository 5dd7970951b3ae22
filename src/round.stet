// The live part of a repair: who has called in, which stripe is in hand, and who has been asked for
// what. Every method that changes the board ends by seeing whether to take another stripe.
import ./assembly { Assembly, Delivery, Piece, Record }
import ./board { Board }
import ./collection { Stripe }
import ./damage { Damage }
import ./parity { FragmentSet, Position, has, max_fragments, only }
import ./planner { Cost }
import ./runs { Tally }

// A helper that takes longer than this over one piece is dropped. `new_send` spells out README.md's
// minute on purpose, so that a change to this constant fails the proofs.
pub const upload_time = 60s

// Identifies one connection's offer, so that when it ends, it can't withdraw a newer one.
pub type Seat = distinct Text

pub type Phase =
  | calling             // The libraries still have time to call in.
  | collecting(Stripe)  // This is the stripe in hand.
  | stuck               // There's no stripe to take.

// A SEND that a helper has until that time to answer.
pub data Send { stripe: Stripe, until: MonotonicTime }

pub type Round {
  pub readonly board: Board,
  pub readonly phase: Phase = :calling,
  pub readonly start_by: MonotonicTime = MonotonicTime.distant_future(),  // when :calling ends
  seats: Map<Position, Seat> = Map(),
  sends: Map<Position, Send> = Map(),  // A connection answers one at a time.
}
  // The stripe in hand is workable, and a stuck stripe holds up none that the limit allows.
  claim is_current(@phase, @board)

  // The libraries that a plan counts on are really here.
  claim every position: Position {
    if has(@board.offers.fragments, position) { @seats.has(position) }
  }

  // Only a library that's offering has a SEND to answer, and its stripe is never forgotten.
  claim every position: Position {
    if @sends.get(position) is some(send) {
      has(@board.offers.fragments, position)
        and @phase is not :calling
        and (@board.begun.has(send.stripe)
          or @board.tally.rebuilt.contains(send.stripe)
          or @board.unreadable.contains(send.stripe))
    }
  }

  // It stays with a stripe while that's workable, and then takes the lowest that it may.
  claim every method { follows(old @phase, @phase, @board) }

  // Only these two make a SEND, and no method moves the deadline of one that stands.
  claim every method except [ask, expire] { @has_no_new_send(old self) }

  // Only these touch what has arrived or failed. No offer, skip or departure does.
  claim every method except [deliver, give_up_pieces, mark_unreadable] { @continues(old self) }
  claim every method except [mark_unreadable] {
    identical(@board.unreadable, old @board.unreadable)
  }
  claim every method { @is_round_of(old self) }
  claim every method except [set_damage] { identical(@board.damage, old @board.damage) }

  // Each library's cost is the one that it stated.
  claim every method except [call_in] { @board.offers.costs == old @board.offers.costs }

pub spec fn is_current(phase: Phase, board: Board) -> Bool {
  match phase {
    :calling => every stripe: Stripe { not board.begun.has(stripe) }
    :collecting(stripe) => board.begun.has(stripe) and board.can_work_on(stripe)
    :stuck => every stripe: Stripe { not board.may_take(stripe) }
  }
}

pub spec fn follows(before: Phase, after: Phase, board: Board) -> Bool {
  if before is :collecting(held) and board.can_work_on(held) { return after == before }
  :collecting(taken) = after else return true
  every lower: Stripe { lower >= taken or not board.may_take(lower) }
}

// The libraries are waited for once, and while any is waiting, nothing puts off the start.
pub spec fn Round.is_round_of(self, before: Round) -> Bool {
  @board.equations == before.board.equations
    and @board.lost == before.board.lost
    and (@phase is not :calling or before.phase is :calling)
    and (before.is_deserted() or @start_by == before.start_by)
}

pub spec fn Round.continues(self, before: Round) -> Bool {
  @is_round_of(before)
    and @board.keeps_pieces_of(before.board)
    and identical(@board.tally, before.board.tally)
    and identical(@board.unreadable, before.board.unreadable)
}

pub spec fn Round.has_no_new_send(self, before: Round) -> Bool {
  every position: Position {
    @unanswered(position) is none or @unanswered(position) == before.unanswered(position)
  }
}

pub spec fn Round.has_other_sends_of(self, before: Round, position: Position) -> Bool {
  every other: Position {
    other == position or @unanswered(other) == before.unanswered(other)
  }
}

pub fn Round.new(
  take equations: List<FragmentSet>,
  lost: Position,
  take tally: Tally,
  take damage: Damage,
) -> Round {
  claim result.board.equations == equations and result.board.lost == lost
  claim identical(result.board.tally, tally) and identical(result.board.damage, damage)
  claim result.phase is :calling and result.board.offers.fragments == 0

  Round { board: Board(equations, lost, tally, damage) }
}

// Returns the phase that comes after a change to the board.
fn go_on(edit board: Board, phase: Phase) -> Phase {
  proved require match phase {
    :calling => is_current(phase, board)
    :collecting(held) => board.begun.has(held) or not board.can_work_on(held)
    :stuck => true
  }

  claim is_current(result, board) and follows(phase, result, board)
  claim (result is :calling) == (phase is :calling)
  claim board.keeps_pieces_of(old board) and board.has_skips_of(old board)
  claim identical(board.offers, old board.offers) and identical(board.damage, old board.damage)
  claim identical(board.tally, old board.tally)
    and identical(board.unreadable, old board.unreadable)
  claim board.equations == old board.equations and board.lost == old board.lost

  match phase {
    :calling => :calling
    :collecting(stripe) if board.is_workable(stripe) => phase
    :collecting(_) | :stuck => if board.take_next() is some(next) {
      :collecting(next)
    } else {
      :stuck
    }
  }
}

// ## Coming and going

// Replaces any earlier offer of that fragment. The plan waits until all `survivors` have called in,
// or until the `start_by` of the library that came when nobody else was here.
pub fn Round.call_in(
  edit self,
  position: Position,
  seat: Seat,
  cost: Cost,
  survivors: FragmentSet,
  start_by: MonotonicTime,
) {
  claim @is_seated(position, seat) and @has_other_seats_of(old self, position)
  claim @board.has_taken_offer(old @board, position, cost)
  claim (@phase is :calling) == (old @phase is :calling and @waits_for(survivors))
  claim if (old self).is_deserted() { @start_by == start_by }

  // A library that stays chosen for a stripe gains no time by offering again.
  claim @has_other_sends_of(old self, position)
  claim @unanswered(position)
    == if (old self).awaits(position) and @phase == old @phase and @needs(position) {
      (old self).unanswered(position)
    } else {
      none
    }

  was_awaited = @awaits(position)
  if @is_deserted() { @start_by = start_by }
  @seats[position] = seat
  @board.offer(position, cost)
  @phase = go_on(edit @board, @phase)
  if not (was_awaited and @awaits(position)) { @sends.swap_remove(position) }
  if not @waits_for(survivors) { @stop_calling() }
}

// Whether any of those has yet to call in. A damaged fragment survives, but can't help itself.
pub fn Round.waits_for(self, survivors: FragmentSet) -> Bool {
  claim result == any position: Position {
    has(survivors, position)
      and position != @board.lost
      and not has(@board.offers.fragments, position)
  }

  survivors & ~only(@board.lost) & ~@board.offers.fragments != 0
}

// Goes ahead without those who haven't called in.
pub fn Round.stop_calling(edit self) {
  claim @phase is not :calling
  claim identical(@board.offers, old @board.offers) and identical(@seats, old @seats)
  claim @board.has_skips_of(old @board) and (old @phase is :calling or identical(self, old self))

  if @phase is :calling { @phase = go_on(edit @board, :stuck) }
}

pub fn Round.is_seated(self, position: Position, seat: Seat) -> Bool {
  @seats.get(position) == seat
}

pub fn Round.is_deserted(self) -> Bool {
  claim if result {
    every position: Position { not @has_seat(position) }
  }

  @seats.is_empty()
}

pub spec fn Round.has_seat(self, position: Position) -> Bool { @seats.has(position) }

pub fn Round.leave(edit self, position: Position) {
  // The library that left is no longer counted on for more, and the others still are.
  claim not @seats.has(position) and @has_other_seats_of(old self, position)
  claim @is_without(old self, position) and @has_other_sends_of(old self, position)
  claim if not has(old @board.offers.fragments, position) {
    identical(@board, old @board) and @phase == old @phase
  }

  if has(@board.offers.fragments, position) { @withdraw(position) }
  @seats.swap_remove(position)
}

// Another fragment of the collection is lost, so its library can't help, and isn't waited for.
pub fn Round.lose(edit self, position: Position, survivors: FragmentSet) {
  claim not @seats.has(position) and @has_other_seats_of(old self, position)
  claim @board.offers.fragments == old @board.offers.fragments & ~only(position)
  claim (@phase is :calling) == (old @phase is :calling and @waits_for(survivors))

  @leave(position)
  if not @waits_for(survivors) { @stop_calling() }
}

// Another fragment is reported damaged, or no longer is. Its library keeps its place.
pub fn Round.set_damage(edit self, take damage: Damage) {
  claim identical(@board.damage, damage) and (@phase is :calling) == (old @phase is :calling)
  claim identical(@seats, old @seats) and identical(@board.offers, old @board.offers)
  claim identical(@sends, old @sends) and @board.has_skips_of(old @board)

  @board.set_damage(damage)
  @phase = go_on(edit @board, @phase)
}

fn Round.withdraw(edit self, position: Position) {
  claim @is_without(old self, position) and identical(@seats, old @seats)
  claim @has_other_sends_of(old self, position)

  @sends.swap_remove(position)
  @board.withdraw(position)
  @phase = go_on(edit @board, @phase)
}

// That one offer is gone, and a round that had begun has a new plan.
pub spec fn Round.is_without(self, before: Round, position: Position) -> Bool {
  @board.offers.fragments == before.board.offers.fragments & ~only(position)
    and (@phase is :calling) == (before.phase is :calling)
    and @board.has_skips_of(before.board)
}

pub spec fn Round.has_other_seats_of(self, before: Round, position: Position) -> Bool {
  every other: Position {
    other == position or @seats.get(other) == before.seats.get(other)
  }
}

// ## Asking

pub fn Round.in_hand(self) -> read Assembly? {
  :collecting(stripe) = @phase else return none
  @board.begun.get(stripe)
}

// Whether this library should upload its piece of the stripe in hand.
pub fn Round.needs(self, position: Position) -> Bool {
  claim if result {
    @phase is :collecting(stripe) and @board.may_ask(position, stripe)
  }

  // Those who are asked are the chosen helpers, less those whose pieces are here.
  claim result
    == (@phase is :collecting(held)
      and @board.begun.get(held)?.plan is some(:collecting(helpers))
      and has(helpers, position)
      and not @board.holds(position, held))

  @in_hand() is some(assembly) and assembly.needs(position)
}

// What the library was last asked for, unless it has answered in time.
pub fn Round.unanswered(self, position: Position) -> Send? { @sends.get(position) }

// It's chosen for the stripe in hand, and has been asked for that.
pub fn Round.awaits(self, position: Position) -> Bool {
  @needs(position) and @unanswered(position) is some(send) and @phase == :collecting(send.stripe)
}

// Returns the library's SEND if that still needs an answer. It does even if the plan has changed or
// its stripe has been set aside, but not once that's rebuilt, unreadable, or reported damaged in
// its fragment.
pub fn Round.owed(self, position: Position) -> Send? {
  send = try @unanswered(position)
  if @board.may_ask(position, send.stripe) { send } else { none }
}

// Starts a chosen library's minute. Its connection has no answer to wait for, so this also drops a
// SEND that's no longer owed.
pub fn Round.ask(edit self, position: Position, now: MonotonicTime) {
  claim identical(self, Round { ..old self, sends: @sends })
  claim @has_other_sends_of(old self, position)
  claim @unanswered(position) == ((old self).owed(position) else (old self).new_send(position, now))

  if @owed(position) is not none { return }
  if @phase is :collecting(stripe) and @needs(position) {
    @sends[position] = Send { stripe, until: now + upload_time }
  } else {
    @sends.swap_remove(position)
  }
}

// See upload_time for why this has a bare 60s.
pub spec fn Round.new_send(self, position: Position, now: MonotonicTime) -> Send? {
  :collecting(stripe) = @phase else return none
  if @needs(position) { Send { stripe, until: now + 60s } } else { none }
}

// Does without a library whose minute is up. Those who take over are asked here and now, or its
// next offer could displace them before their connections had woken. One that has yet to answer for
// another stripe isn't, since its minute would start before it could be asked.
pub fn Round.expire(edit self, position: Position, now: MonotonicTime) {
  claim identical(@seats, old @seats)
  claim if (old self).is_overdue(position, now) {
    @is_without(old self, position) and @unanswered(position) is none and every other: Position {
      other == position
        or @unanswered(other) == ((old self).unanswered(other) else @new_send(other, now))
    }
  } else {
    identical(self, old self)
  }

  if @unanswered(position) is some(send) and send.until <= now {
    @withdraw(position)
    spec replanned = self
    for other in 0..max_fragments {
      invariant identical(self, Round { ..replanned, sends: @sends })
      invariant every it: Position {
        @unanswered(it)
          == (replanned.unanswered(it)
            else if it < other { replanned.new_send(it, now) } else { none })
      }

      if @unanswered(other) is none { @ask(other, now) }
    }
  }
}

pub spec fn Round.is_overdue(self, position: Position, now: MonotonicTime) -> Bool {
  @unanswered(position) is some(send) and now >= send.until
}

// A round doesn't give up. If it may take any stripe, it's asking a library that's connected.
pub proof fn somebody_is_asked(round: Round, stripe: Stripe) {
  require round.phase is not :calling, round.board.may_take(stripe)
  require not parity.determines(round.board.equations, 0, round.board.lost)
  claim any position: Position { round.needs(position) and round.has_seat(position) }

  if round.phase is :collecting(taken) and round.board.begun.get(taken) is some(held) {
    assembly.plan_is_possible(held)
    assembly.somebody_is_needed(held)
    prove every position: Position {
      if held.needs(position) { round.needs(position) and round.has_seat(position) }
    }
  }
}

// ## Memory

// The stripe is set aside, and some of its pieces are here.
pub fn Round.can_give_up(self, stripe: Stripe) -> Bool {
  @phase != :collecting(stripe)
    and @board.begun.get(stripe) is some(assembly)
    and assembly.sources.arrived != 0
}

// Returns the most bytes that such a stripe holds, and the highest stripe that holds that many,
// since it will be needed last.
pub fn Round.largest_set_aside(self) -> (Int, Stripe)? {
  claim if result is some((_, found)) { @can_give_up(found) }
  claim if result is none {
    every stripe: Stripe { not @can_give_up(stripe) }
  }

  var largest: (Int, Stripe)? = none
  for stripe, assembly in @board.begun {
    if @can_give_up(stripe) {
      size = (assembly.bytes_held(), stripe)
      if size >= (largest else size) { largest = size }
    }
  }

  largest
}

// They're asked for again when the stripe is next in hand.
pub fn Round.give_up_pieces(edit self, stripe: Stripe) {
  require @can_give_up(stripe)
  claim @board.has_given_up(old @board, stripe) and identical(@board.tally, old @board.tally)
  claim identical(@seats, old @seats) and identical(@sends, old @sends)
  claim identical(@board.offers, old @board.offers)

  @board.give_up_pieces(stripe)
  @phase = go_on(edit @board, @phase)
}

// ## Answers

// Does without a library's piece of that stripe. It may still be asked for others.
pub fn Round.skip(edit self, position: Position, stripe: Stripe) {
  require @board.begun.has(stripe)
  claim @board.has_skipped(old @board, stripe, position) and @has_answered(old self, position)

  @sends.swap_remove(position)
  @board.skip(stripe, position)
  @phase = go_on(edit @board, @phase)
}

// Takes a piece of the stripe in hand, or of one that's set aside.
pub fn Round.deliver(
  edit self,
  position: Position,
  stripe: Stripe,
  piece: Piece,
  record: Record,
) -> Delivery {
  require @board.begun.has(stripe)
  claim (result is :bad) == not record.fits(position, piece)
  claim if result is :rebuilt(bytes) { record.fits(@board.lost, bytes) }
  claim @board.has_taken(old @board, stripe, position, result) and @has_answered(old self, position)

  @sends.swap_remove(position)
  delivery = @board.deliver(stripe, position, piece, record)
  @phase = go_on(edit @board, @phase)
  delivery
}

// Goes on without a stripe whose checksums can't be read. The SENDs for it are no longer owed.
pub fn Round.mark_unreadable(edit self, position: Position, stripe: Stripe) {
  require @board.begun.has(stripe)
  claim @board.has_marked(old @board, stripe) and @has_answered(old self, position)
  claim identical(@board.tally, old @board.tally)

  @sends.swap_remove(position)
  @board.mark_unreadable(stripe)
  @phase = go_on(edit @board, @phase)
}

// Its SEND is over. The others' time runs on, and nobody's offer is lost.
pub spec fn Round.has_answered(self, before: Round, position: Position) -> Bool {
  @unanswered(position) is none
    and @has_other_sends_of(before, position)
    and identical(@seats, before.seats)
    and identical(@board.offers, before.board.offers)
}
