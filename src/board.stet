// A repair's missing stripes: what's on offer for them, those that have been begun, and which to
// take next.
part proofs/board

import ./assembly { Assembly, Delivery, Piece, Record }
import ./collection { Stripe, max_stripes }
import ./damage { Damage, Scan }
import ./parity { FragmentSet, Position, determines, has, max_fragments, only }
import ./planner { Cost }
import ./runs { Run, Runs, Tally }

// Each stripe that's set aside may hold a piece of every helper's, until memory is short. The
// claims spell out README.md's 16 on purpose, so that a change to this constant fails their proofs.
const max_set_aside = 16

pub data Offers { fragments: FragmentSet = 0, costs: [Cost; max_fragments] = [0; max_fragments] }

pub type Board {
  pub readonly equations: List<FragmentSet>,
  pub readonly lost: Position,
  pub readonly tally: Tally,
  pub readonly damage: Damage,
  pub readonly offers: Offers = Offers {},
  pub readonly begun: Map<Stripe, Assembly> = Map(),  // the stripe in hand, and those set aside
  pub readonly unreadable: Runs = Runs(),  // The server's disk has corrupted their checksums.
  searched: Size = 0,  // Saves passing over the same stuck stripes again for each one that's taken.
}
  // Only a missing stripe is worked on, and it never sits on pieces that are enough.
  claim every stripe: Stripe {
    if @begun.get(stripe) is some(assembly) {
      @tally.lacks(stripe) and assembly.is_for(@equations, @lost) and assembly.is_unfinished()
    }
  }

  // An unreadable stripe stays missing, and doesn't count as set aside.
  claim every stripe: Stripe {
    if @unreadable.contains(stripe) { @tally.lacks(stripe) and not @begun.has(stripe) }
  }

  // Each stripe's plan is made from the offers and the damage as they are now.
  claim every stripe: Stripe {
    if @begun.get(stripe) is some(assembly) {
      assembly.has_offers(@offered_for(stripe), @offers.costs)
    }
  }

  claim every stripe: Stripe {
    if stripe < @searched { @begun.has(stripe) or not @can_work_on(stripe) }
  }

  // A repair holds the pieces of 17 stripes at most: the limit of 16, and the lowest missing one.
  claim @begun.size <= 16
    or (@begun.size == 17 and any stripe: Stripe { @begun.has(stripe) and @is_lowest(stripe) })

  // Only these touch what has arrived or failed, in any stripe.
  claim every method except [deliver, give_up_pieces, mark_unreadable] {
    @keeps_pieces_of(old self)
  }
  claim every method except [mark_unreadable] { identical(@unreadable, old @unreadable) }
  claim every method except [deliver] { identical(@tally, old @tally) }
  claim every method except [set_damage] { identical(@damage, old @damage) }
  claim every method { @equations == old @equations and @lost == old @lost }

pub spec fn Board.keeps_pieces_of(self, before: Board) -> Bool {
  every stripe: Stripe { @keeps_pieces_in(before, stripe) }
}

pub spec fn Board.keeps_pieces_in(self, before: Board, stripe: Stripe) -> Bool {
  if before.begun.get(stripe) is some(was) {
    @begun.get(stripe) is some(assembly) and assembly.has_same_pieces(was)
  } else {
    @begun.get(stripe) is not some(fresh) or fresh.is_empty()
  }
}

// The fragments whose libraries are passed over for that stripe.
pub spec fn Board.skipped(self, stripe: Stripe) -> FragmentSet {
  @begun.get(stripe)?.skipped else 0
}

pub spec fn Board.has_skips_of(self, before: Board) -> Bool {
  every stripe: Stripe { @skipped(stripe) == before.skipped(stripe) }
}

pub fn Board.new(
  take equations: List<FragmentSet>,
  lost: Position,
  take tally: Tally,
  take damage: Damage,
) -> Board {
  Board { equations, lost, tally, damage }
}

// ## Offers

// Replaces any earlier offer of that fragment, and clears its skips.
pub fn Board.offer(edit self, position: Position, cost: Cost) {
  claim @has_taken_offer(old self, position, cost)

  @offers.fragments |= only(position)
  @offers.costs[position] = cost
  @searched = 0
  replan(edit @begun, @offers, @damage, renewed: only(position))
}

pub spec fn Board.has_taken_offer(self, before: Board, position: Position, cost: Cost) -> Bool {
  @offers.fragments == before.offers.fragments | only(position)
    and (every other: Position {
      @offers.costs[other] == if other == position { cost } else { before.offers.costs[other] }
    })
    and every stripe: Stripe { @skipped(stripe) == before.skipped(stripe) & ~only(position) }
}

pub fn Board.withdraw(edit self, position: Position) {
  claim @offers.fragments == old @offers.fragments & ~only(position)
  claim @has_skips_of(old self)

  proof fewer_offers_are_no_help(self, @offers.fragments & ~only(position))
  @offers.fragments &= ~only(position)
  replan(edit @begun, @offers, @damage)
}

pub fn Board.set_damage(edit self, take damage: Damage) {
  claim identical(@damage, damage) and identical(@offers, old @offers) and @has_skips_of(old self)

  @damage = damage
  @searched = 0
  replan(edit @begun, @offers, @damage)
}

fn replan(
  edit begun: Map<Stripe, Assembly>,
  offers: Offers,
  damage: Damage,
  renewed: FragmentSet = 0,
) {
  claim begun.size == old begun.size
  claim every stripe: Stripe {
    if (old begun).get(stripe) is some(was) {
      begun.get(stripe) is some(assembly)
        and assembly.is_for(was.equations, was.lost)
        and assembly.has_same_pieces(was)
        and assembly.skipped == was.skipped & ~renewed
        and assembly.has_offers(offers.fragments & ~damage.fragments(stripe), offers.costs)
    } else {
      not begun.has(stripe)
    }
  }

  for stripe, edit assembly in begun {
    assembly.set_offers(offers.fragments & ~damage.at(stripe), offers.costs, renewed)
  }
}

// The fragments that are on offer, and aren't reported damaged in that stripe.
pub spec fn Board.offered_for(self, stripe: Stripe) -> FragmentSet {
  @offers.fragments & ~@damage.fragments(stripe)
}

// ## Choosing a stripe

// The pieces of that stripe that are on offer or have arrived.
pub spec fn Board.available(self, stripe: Stripe) -> FragmentSet {
  (@offered_for(stripe) & ~@skipped(stripe)) | (@begun.get(stripe)?.sources.arrived else 0)
}

// It's missing, and helpers can be chosen for it.
pub spec fn Board.can_work_on(self, stripe: Stripe) -> Bool {
  if @begun.get(stripe) is some(assembly) {
    assembly.plan is :collecting(_)
  } else {
    @tally.lacks(stripe)
      and not @unreadable.contains(stripe)
      and determines(@equations, @offered_for(stripe) & ~only(@lost), @lost)
  }
}

pub spec fn Board.is_lowest(self, stripe: Stripe) -> Bool {
  @tally.lacks(stripe) and every lower: Int { lower >= stripe or not @tally.lacks(lower) }
}

// It's workable, and the limit lets the server take it when it has none in hand. See max_set_aside
// for why this has a bare 16.
pub spec fn Board.may_take(self, stripe: Stripe) -> Bool {
  @can_work_on(stripe) and (@begun.has(stripe) or @begun.size < 16 or @is_lowest(stripe))
}

// A stripe is workable just if what's available determines it, unless it's unreadable or has a
// mismatch.
pub proof fn workable_is_determined(board: Board, stripe: Stripe) {
  require board.tally.lacks(stripe)

  spec known = board.available(stripe)
  claim if board.unreadable.contains(stripe) {
    not board.can_work_on(stripe)
  } else if board.begun.get(stripe) is some(begun) and begun.plan is :mismatch {
    not begun.sources.failed.is_empty() and begun.has_none_left(known)
  } else {
    board.can_work_on(stripe) == determines(board.equations, known & ~only(board.lost), board.lost)
  }

  if board.begun.get(stripe) is some(held) {
    assembly.plan_is_possible(held)
  } else {
    prove known == board.offered_for(stripe)
  }
}

pub fn Board.is_workable(self, stripe: Stripe) -> Bool {
  claim result == @can_work_on(stripe)

  if @begun.get(stripe) is some(assembly) { return assembly.plan is :collecting(_) }
  @tally.is_missing(stripe)
    and not @unreadable.has(stripe)
    and @has_enough_without(@damage.at(stripe))
}

fn Board.has_enough_without(self, damaged: FragmentSet) -> Bool {
  claim result == determines(@equations, @offers.fragments & ~damaged & ~only(@lost), @lost)

  parity.is_determined(@equations, @offers.fragments & ~damaged & ~only(@lost), @lost)
}

// Returns the lowest stripe that may be taken, and begins it if it's new. Nothing is in hand, so
// all of those that have been begun are set aside.
pub fn Board.take_next(edit self) -> Stripe? {
  claim every stripe: Stripe {
    if (old self).may_take(stripe) { result is some(taken) and taken <= stripe }
  }

  claim if result is some(taken) { (old self).may_take(taken) and @can_work_on(taken) }
  claim every stripe: Stripe {
    @begun.has(stripe) == ((old @begun).has(stripe) or result == stripe)
  }

  claim @has_skips_of(old self) and identical(@offers, old @offers)
  claim every stripe: Stripe { @can_work_on(stripe) == (old self).can_work_on(stripe) }
  claim @begun.size >= old @begun.size

  var next: Stripe? = none
  if @begun.size < max_set_aside {
    next = @first_new()
    @searched = next else max_stripes
  } else {
    next = @lowest_if_workable()
  }

  spec new = next
  for stripe, assembly in @begun {
    invariant next == new or (next is some(lowest) and @begun.has(lowest) and @can_work_on(lowest))
    invariant new is not some(first) or (next is some(lower) and lower <= first)
    invariant every other: Stripe {
      if @begun.has(other) and not _rest.has(other) and @can_work_on(other) {
        next is some(least) and least <= other
      }
    }

    if assembly.plan is :collecting(_) and stripe <= (next else stripe) { next = stripe }
  }

  taken = try next
  if not @begun.has(taken) {
    @begun[taken] =
      Assembly(@equations, @lost, @offers.fragments & ~@damage.at(taken), @offers.costs)
  }

  taken
}

fn Board.lowest_if_workable(self) -> Stripe? {
  claim every stripe: Stripe {
    (result == stripe) == (@is_lowest(stripe) and @can_work_on(stripe))
  }

  lowest = Stripe(try @tally.first_missing())
  if @is_workable(lowest) { lowest } else { none }
}

// Returns the lowest workable stripe that hasn't been begun.
fn Board.first_new(self) -> Stripe? {
  claim if result is some(found) { @can_work_on(found) and not @begun.has(found) }
  claim every stripe: Stripe {
    if @can_work_on(stripe) and not @begun.has(stripe) { result is some(found) and found <= stripe }
  }

  proof damage_is_no_help(self)
  if not @has_enough_without(0) { return none }

  var scan = Scan(@damage), start = @searched
  loop {
    invariant every passed: Stripe {
      if passed < start { @begun.has(passed) or not @can_work_on(passed) }
    }

    stripe = Stripe(try @tally.first_missing(start))
    stretch = scan.move_to(stripe)
    if not @has_enough_without(stretch.damaged) {
      start = stretch.end
    } else if @unreadable.has(stripe) {
      start = @unreadable.first_out(stripe)
    } else if @begun.has(stripe) {
      start = stripe + 1
    } else {
      return stripe
    }
  }
}

// ## Memory

pub fn Board.give_up_pieces(edit self, stripe: Stripe) {
  require @begun.has(stripe)
  claim @has_given_up(old self, stripe) and identical(@offers, old @offers)

  edit assembly = @begun.get(stripe) else panic("the stripe has been begun")
  assembly.give_up_pieces()
}

// That stripe has lost just its pieces, and the others have lost nothing.
pub spec fn Board.has_given_up(self, before: Board, stripe: Stripe) -> Bool {
  before.begun.get(stripe) is some(was)
    and @begun.get(stripe) is some(assembly)
    and assembly.has_given_up(was)
    and @has_skips_of(before)
    and every other: Stripe { other == stripe or @keeps_pieces_in(before, other) }
}

// ## Answers

// Whether that library's piece of that stripe is on offer, and has yet to arrive.
pub fn Board.may_ask(self, position: Position, stripe: Stripe) -> Bool {
  claim if result {
    @tally.lacks(stripe)
      and has(@offers.fragments & ~@skipped(stripe), position)
      and not @damage.covers(position, stripe)
      and not @holds(position, stripe)
  }

  @begun.get(stripe) is some(assembly)
    and has(assembly.sources.offered & ~assembly.sources.arrived, position)
}

pub spec fn Board.holds(self, position: Position, stripe: Stripe) -> Bool {
  @begun.get(stripe) is some(assembly) and has(assembly.sources.arrived, position)
}

// Does without a library's piece of that stripe, until it offers again.
pub fn Board.skip(edit self, stripe: Stripe, position: Position) {
  require @begun.has(stripe)
  claim @has_skipped(old self, stripe, position) and identical(@offers, old @offers)

  edit assembly = @begun.get(stripe) else panic("the stripe has been begun")
  assembly.skip(position)
}

// That library is passed over for that stripe, and for no other.
pub spec fn Board.has_skipped(self, before: Board, stripe: Stripe, position: Position) -> Bool {
  every other: Stripe {
    @skipped(other) == before.skipped(other) | (if other == stripe { only(position) } else { 0 })
  }
}

// No piece of that stripe can be checked, so it's never taken again.
pub fn Board.mark_unreadable(edit self, stripe: Stripe) {
  require @begun.has(stripe)
  claim @has_marked(old self, stripe) and identical(@offers, old @offers)

  @begun.swap_remove(stripe)
  @unreadable.add(Run { first: stripe, end: stripe + 1 })
}

// That stripe is unreadable, and the others are as they were.
pub spec fn Board.has_marked(self, before: Board, stripe: Stripe) -> Bool {
  @unreadable.contains(stripe) and every other: Stripe {
    other == stripe
      or (@unreadable.contains(other) == before.unreadable.contains(other)
        and @keeps_pieces_in(before, other)
        and @skipped(other) == before.skipped(other))
  }
}

pub fn Board.deliver(
  edit self,
  stripe: Stripe,
  position: Position,
  piece: Piece,
  record: Record,
) -> Delivery {
  require @begun.has(stripe)
  claim @has_taken(old self, stripe, position, result) and identical(@offers, old @offers)
  claim (result is :bad) == not record.fits(position, piece)
  claim if result is :rebuilt(bytes) { record.fits(@lost, bytes) }

  edit assembly = @begun.get(stripe) else panic("the stripe has been begun")
  delivery = assembly.deliver(position, piece, record)
  if delivery is :bad { assembly.skip(position) }
  if delivery is :rebuilt(_) {
    @begun.swap_remove(stripe)
    @tally.rebuilt.add(Run { first: stripe, end: stripe + 1 })
  }

  delivery
}

// What a piece does to its own stripe. It leaves the others as they were.
pub spec fn Board.has_taken(
  self,
  before: Board,
  stripe: Stripe,
  position: Position,
  delivery: Delivery,
) -> Bool {
  identical(@tally.wanted, before.tally.wanted)
    and (every other: Stripe {
      other == stripe
        or (@keeps_pieces_in(before, other) and @skipped(other) == before.skipped(other))
    })
    and match delivery {
      :bad => identical(@tally, before.tally)
        and @keeps_pieces_in(before, stripe)
        and @has_skipped(before, stripe, position)
      :accepted => identical(@tally, before.tally)
        and before.begun.get(stripe) is some(was)
        and @begun.get(stripe) is some(assembly)
        and assembly.sources.arrived == was.sources.arrived | only(position)
        and assembly.skipped == was.skipped
        and assembly.remembers(was)
      :rebuilt(_) => every other: Int {
        @tally.rebuilt.contains(other) == (before.tally.rebuilt.contains(other) or other == stripe)
      }
    }
}
