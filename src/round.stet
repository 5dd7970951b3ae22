// The live part of a repair: who has called in, and who is asked for the current stripe.
import ./assembly { Assembly, Delivery, Piece, Record }
import ./parity { FragmentSet, Position, has, max_fragments, only }
import ./planner { Cost }

// A helper that takes longer than this over one piece is dropped.
pub const upload_time = 60s

// Identifies one connection's offer, so that when it ends, it can't withdraw a newer one.
pub type Seat = distinct Text

pub type Phase =
  | calling  // The libraries still have time to call in.
  | collecting

pub type Round {
  pub readonly assembly: Assembly,  // of the current stripe
  pub readonly phase: Phase = :calling,
  pub readonly start_by: MonotonicTime = MonotonicTime.distant_future(),  // when :calling ends
  seats: Map<Position, Seat> = Map(),
  deadlines: Map<Position, MonotonicTime> = Map(),  // of those who have yet to answer a request
}
  // The libraries that a plan counts on are really here.
  claim every position: Position {
    if has(@assembly.sources.offered, position) { @seats.has(position) }
  }

  // Only a library that's offering has a request to answer, and never for a piece that has arrived.
  claim every position: Position {
    if @deadlines.has(position) {
      has(@assembly.sources.offered & ~@assembly.sources.arrived, position)
        and @phase is not :calling
    }
  }

  // Only these two make a request, and no method moves the deadline of one that stands.
  claim every method except [ask, expire] { @has_no_new_deadline(old self) }

  claim @assembly.is_unfinished()

  // Only an upload touches what has arrived or failed. No offer, skip or departure does.
  claim every method except [deliver] { @assembly.has_same_pieces(old @assembly) }
  claim every method {
    @assembly.is_for(old @assembly.equations, old @assembly.lost)
  }

  // The libraries are waited for once.
  claim every method {
    if @phase is :calling { old @phase is :calling }
  }

  // While any library is waiting, nothing puts off the start.
  claim every method {
    if not (old self).is_deserted() { @start_by == old @start_by }
  }

  // Each library's cost is the one that it stated.
  claim every method except [call_in] { @assembly.sources.costs == old @assembly.sources.costs }

pub spec fn Round.has_no_new_deadline(self, before: Round) -> Bool {
  every position: Position {
    @deadline(position) is none or @deadline(position) == before.deadline(position)
  }
}

pub spec fn Round.has_other_deadlines_of(self, before: Round, position: Position) -> Bool {
  every other: Position {
    other == position or @deadline(other) == before.deadline(other)
  }
}

pub fn Round.new(take equations: List<FragmentSet>, lost: Position) -> Round {
  claim result.assembly.is_for(equations, lost)
  claim result.phase is :calling and result.assembly.sources.available() == 0

  Round { assembly: Assembly(equations, lost, 0, [0; max_fragments]) }
}

// ## Coming and going

// Replaces any earlier offer of that fragment. The plan waits until all `survivors` have called in,
// or until the `start_by` of the library that came when nobody else was here.
pub fn Round.call_in(
  edit self,
  position: Position,
  seat: Seat,
  cost: Cost,
  survivors: FragmentSet,
  start_by: MonotonicTime,
) {
  claim @is_seated(position, seat) and @has_other_seats_of(old self, position)
  claim @assembly.sources.offered == old @assembly.sources.offered | only(position)
  claim every other: Position {
    @assembly.sources.costs[other]
      == if other == position { cost } else { (old @assembly.sources).costs[other] }
  }

  claim (@phase is :calling)
    == (old @phase is :calling and survivors & ~@assembly.sources.offered != 0)
  claim if (old self).is_deserted() { @start_by == start_by }

  // A library that stays chosen gains no time by offering again.
  claim @has_other_deadlines_of(old self, position)
  claim @deadline(position)
    == if (old self).needs(position) and @needs(position) {
      (old self).deadline(position)
    } else {
      none
    }

  was_needed = @needs(position)
  if @is_deserted() { @start_by = start_by }
  @seats[position] = seat
  var costs = copy @assembly.sources.costs
  costs[position] = cost
  @assembly.set_offers(@assembly.sources.offered | only(position), costs)
  if survivors & ~@assembly.sources.offered == 0 { @phase = :collecting }
  if not (was_needed and @needs(position)) { @deadlines.swap_remove(position) }
}

// Goes ahead without those who haven't called in.
pub fn Round.stop_calling(edit self) {
  claim @phase is not :calling
  claim @assembly.sources == old @assembly.sources and identical(@seats, old @seats)

  @phase = :collecting
}

pub fn Round.is_seated(self, position: Position, seat: Seat) -> Bool {
  @seats.get(position) == seat
}

pub fn Round.is_deserted(self) -> Bool {
  claim if result {
    every position: Position { not @has_seat(position) }
  }

  @seats.is_empty()
}

pub spec fn Round.has_seat(self, position: Position) -> Bool { @seats.has(position) }

pub fn Round.leave(edit self, position: Position) {
  // The library that left is no longer counted on for more, and the others still are.
  claim not @seats.has(position) and @has_other_seats_of(old self, position)
  claim @is_without(old self, position) and @has_other_deadlines_of(old self, position)

  @skip(position)
  @seats.swap_remove(position)
}

// Another fragment of the collection is lost, so its library can't help, and isn't waited for.
pub fn Round.lose(edit self, position: Position, survivors: FragmentSet) {
  claim not @seats.has(position) and @has_other_seats_of(old self, position)
  claim @assembly.sources.offered == old @assembly.sources.offered & ~only(position)
  claim (@phase is :calling)
    == (old @phase is :calling and survivors & ~@assembly.sources.offered != 0)

  @leave(position)
  if survivors & ~@assembly.sources.offered == 0 { @stop_calling() }
}

// Does without a library's piece of this stripe. It may still be asked for later ones.
pub fn Round.skip(edit self, position: Position) {
  claim @is_without(old self, position) and identical(@seats, old @seats)
  claim @has_other_deadlines_of(old self, position)

  @deadlines.swap_remove(position)
  @assembly.set_offers(@assembly.sources.offered & ~only(position), @assembly.sources.costs)
}

// That one offer is gone, and a round that had begun has a new plan.
pub spec fn Round.is_without(self, before: Round, position: Position) -> Bool {
  @assembly.sources.offered == before.assembly.sources.offered & ~only(position)
    and (@phase is :calling) == (before.phase is :calling)
    and (has(before.assembly.sources.offered, position) or @phase == before.phase)
}

pub spec fn Round.has_other_seats_of(self, before: Round, position: Position) -> Bool {
  every other: Position {
    other == position or @seats.get(other) == before.seats.get(other)
  }
}

// ## Collecting

// Whether this library should upload its piece of the current stripe.
pub fn Round.needs(self, position: Position) -> Bool {
  // Only a library that's offering is asked, and never for a piece that has arrived.
  claim if result {
    has(@assembly.sources.offered, position) and not has(@assembly.sources.arrived, position)
  }

  @phase is :collecting and @assembly.needs(position)
}

// When the library's answer for this stripe is due, if it has been asked for one.
pub fn Round.deadline(self, position: Position) -> MonotonicTime? { @deadlines.get(position) }

// Starts a chosen library's minute. The request stands even if the plan then changes.
pub fn Round.ask(edit self, position: Position, now: MonotonicTime) {
  claim identical(self, Round { ..old self, deadlines: @deadlines })
  claim @has_other_deadlines_of(old self, position)
  claim @deadline(position) == (old self).deadline_once_asked(position, now)

  if @needs(position) and not @deadlines.has(position) { @deadlines[position] = now + upload_time }
}

pub spec fn Round.deadline_once_asked(
  self,
  position: Position,
  now: MonotonicTime,
) -> MonotonicTime? {
  @deadline(position) else if @needs(position) { now + 60s } else { none }
}

// Does without a library whose minute is up. Those who take over are asked here and now, or its
// next offer could displace them before their connections had woken. Any request of theirs for an
// earlier stripe is older than this one, so it has run out too.
pub fn Round.expire(edit self, position: Position, now: MonotonicTime) {
  claim identical(@seats, old @seats)
  claim if (old self).is_overdue(position, now) {
    @is_without(old self, position) and every other: Position {
      if @needs(other) {
        @deadline(other) == ((old self).deadline(other) else now + 60s)
      }
    }
  } else {
    identical(self, old self)
  }

  // Nobody else's minute is moved, and only the chosen are asked.
  claim every other: Position {
    other == position
      or @deadline(other) == (old self).deadline(other)
      or ((old self).deadline(other) is none and @needs(other))
  }

  if @deadline(position) is some(until) and until <= now {
    @skip(position)
    spec replanned = self
    for other in 0..max_fragments {
      invariant every it: Position {
        @deadline(it)
          == if it < other {
            replanned.deadline_once_asked(it, now)
          } else {
            replanned.deadline(it)
          }
      }

      @ask(other, now)
    }
  }
}

pub spec fn Round.is_overdue(self, position: Position, now: MonotonicTime) -> Bool {
  @deadline(position) is some(until) and now >= until
}

// A round doesn't give up. If any set is left to try, it's asking a library that's connected.
pub proof fn somebody_is_asked(round: Round) {
  require round.phase is not :calling, round.assembly.plan is not :mismatch
  require round.assembly.is_enough(round.assembly.sources.available()),
    not round.assembly.is_enough(0)
  claim any position: Position { round.needs(position) and round.has_seat(position) }

  assembly.somebody_is_needed(round.assembly)
}

// Takes a piece of the current stripe. It's kept even if the plan has changed since it was asked
// for, because it may make a cheaper one possible. After `:rebuilt`, the round is on the next
// stripe.
pub fn Round.deliver(edit self, position: Position, piece: Piece, record: Record) -> Delivery {
  claim (result is :damaged) == not record.fits(position, piece)
  claim if result is :damaged { @is_without(old self, position) }
  claim if result is :rebuilt(stripe) { record.fits(@assembly.lost, stripe) }

  // No piece or failure of one stripe is taken for the next one's.
  claim if result is :rebuilt(_) {
    @assembly.sources.arrived == 0 and @assembly.sources.failed.is_empty()
  }

  // The others' time runs on until the stripe is rebuilt, and the next stripe's is new.
  claim if result is :rebuilt(_) {
    every other: Position { @deadline(other) is none }
  } else {
    @has_other_deadlines_of(old self, position)
  }

  // Nobody's offer is lost by a good piece, and the next stripe is open to all who are connected.
  claim identical(@seats, old @seats)
  claim if result is :accepted { @assembly.sources.offered == old @assembly.sources.offered }
  claim if result is :rebuilt(_) {
    every other: Position { has(@assembly.sources.offered, other) == @seats.has(other) }
  }

  @deadlines.swap_remove(position)
  delivery = @assembly.deliver(position, piece, record)
  if delivery is :damaged { @skip(position) }
  if delivery is :rebuilt(_) {
    var seated: FragmentSet = 0
    for other, _ in @seats { seated |= only(other) }
    @deadlines.clear()
    @assembly = Assembly(@assembly.equations, @assembly.lost, seated, @assembly.sources.costs)
  }

  delivery
}
