// What a helper's connection does to a repair. The Round decides, and this saves what it rebuilds.
part of state

// One connection's place in a repair. `position` is the fragment that its library keeps.
pub data Post { repair: RepairKey, library: Name, position: Position, seat: Seat }

pub fn State.post_for(self, library: Name, target: Target, take seat: Seat) -> Post {
  claim if succeeds { result.library == library and @is_keeper(result) }

  position = fragment_to_offer(library, @collection(target.collection))
  Post { repair: @key_of(target), library, position, seat }
}

pub fn State.call_in(
  edit self,
  post: Post,
  cost: Cost,
  now: MonotonicTime,
  start_by: MonotonicTime,
) {
  claim @keeps_replacements_of(old self)

  // Just the keepers of the other surviving fragments can offer.
  claim succeeds
    == (@is_keeper(post)
      and @repairs.row(post.repair) is not none
      and post.position != post.repair.1
      and not @is_lost((post.repair.0, post.position)))

  // Unless the fragment is already rebuilt, the offer is taken into the plan at its cost.
  claim if succeeds and not @is_rebuilt(post.repair) {
    @rounds.row(post.repair) is some(round)
      and round.is_seated(post.position, post.seat)
      and parity.has(round.board.offers.fragments, post.position)
      and round.board.offers.costs[post.position] == cost
      and every stripe: Stripe { not parity.has(round.board.skipped(stripe), post.position) }
  }

  // It goes on waiting just when it hadn't begun, and a survivor has yet to call in.
  claim if succeeds and not @is_rebuilt(post.repair) {
    @rounds.row(post.repair) is some(live) and any set: FragmentSet {
      (old self).are_survivors(post.repair.0, set)
        and (live.phase is :calling)
          == ((old @rounds).row(post.repair)?.phase is (none | some(:calling))
            and live.waits_for(set))
    }
  }

  // While a library stays chosen, its minute runs on until it's up.
  claim if succeeds
      and not @is_rebuilt(post.repair)
      and (old @rounds).row(post.repair) is some(was)
      and @rounds.row(post.repair) is some(round) {
    stays = was.needs(post.position)
      and was.unanswered(post.position) is some(send)
      and was.phase == :collecting(send.stripe)
      and round.phase == was.phase
      and round.needs(post.position)
      and not was.is_overdue(post.position, now)
    round.unanswered(post.position) == if stays { was.unanswered(post.position) } else { none }
  }

  (name, lost) = post.repair
  collection = @collection(name)
  tally = @tally(post.repair)
  survivors = @survivors(name)
  check_may_offer(post, collection, survivors)

  if tally.first_missing() is none { return }
  var round =
    @rounds.get(post.repair) else Round(collection.equations(), lost, tally, @damage(name))
  spec first = round
  round.expire(post.position, now)
  round.call_in(post.position, post.seat, cost, survivors, start_by)
  prove round.continues(first) and identical(round.board.damage, first.board.damage)
  spec before = self
  @rounds.put(post.repair, round)

  prove every key: RepairKey {
    if before.is_valid() and @rounds.row(key) is some(live) {
      @is_damage_of(key.0, live.board.damage)
    }
  }

  prove if before.is_valid() { @keeps_pieces_of(before) }
}

// Returns none once the repair is rebuilt or closed, or the connection has lost its place in it.
fn State.round_of(self, post: Post) -> Round? {
  round = try @rounds.get(post.repair)
  if round.is_seated(post.position, post.seat) { round } else { none }
}

// Does nothing for a connection that has lost its place.
fn State.edit_round(edit self, post: Post, make_edit: fn(edit Round)) {
  var round = @round_of(post) else return
  make_edit(edit round)
  @rounds.put(post.repair, round)
}

pub fn State.stop_calling(edit self, post: Post) {
  claim @keeps_replacements_of(old self)
  claim @round_of(post)?.phase is not some(:calling)

  @edit_round(post, round => round.stop_calling())
}

pub fn State.ask(edit self, post: Post, now: MonotonicTime) {
  claim @keeps_replacements_of(old self)

  // A library is asked just when the plan needs it, and has a minute from then.
  claim if (old self).round_of(post) is some(was) {
    @round_of(post) is some(round)
      and round.unanswered(post.position)
        == (was.owed(post.position) else was.new_send(post.position, now))
  }

  @edit_round(post, round => round.ask(post.position, now))
}

pub fn State.leave(edit self, post: Post, now: MonotonicTime) {
  claim @keeps_replacements_of(old self)
  claim @round_of(post) is none

  // The end of an older connection doesn't withdraw a newer one's offer.
  claim if (old self).round_of(post) is none { identical(self, old self) }
  claim if (old self).round_of(post) is not none { @has_withdrawn(old self, post) }

  // If its minute is up, those who take over have been asked, or have yet to answer.
  claim if (old self).round_of(post) is some(was) and was.is_overdue(post.position, now) {
    @rounds.row(post.repair) is some(round) and every other: Position {
      if round.needs(other) { round.unanswered(other) is not none }
    }
  }

  @edit_round(post, round => {
    round.expire(post.position, now)
    round.leave(post.position)
  })
}

// That library's offer is gone, and the others in its repair stand as they were.
spec fn State.has_withdrawn(self, before: State, post: Post) -> Bool {
  before.rounds.row(post.repair) is some(was)
    and @rounds.row(post.repair) is some(round)
    and round.is_without(was, post.position)
    and round.has_other_seats_of(was, post.position)
    and round.board.offers.costs == was.board.offers.costs
}

pub type Duty =
  | wait_for_others(until: MonotonicTime)
  | stand_by
  | ask  // It's needed and hasn't been asked yet, or its last SEND is no longer owed.
  | upload(Stripe, size: Size, until: MonotonicTime)
  | done

pub fn State.duty(self, post: Post) -> Duty {
  // A helper keeps its place, and is asked for the stripe in hand just when the plan needs it. It
  // has until the deadline that the round holds, whichever connection it's on.
  claim if @rounds.row(post.repair) is some(live) and live.is_seated(post.position, post.seat) {
    match result {
      :wait_for_others(until) => live.phase is :calling and until == live.start_by
      :stand_by => live.phase is not :calling
        and not live.needs(post.position)
        and live.unanswered(post.position) is none
      :ask => live.owed(post.position) is none
        and (live.needs(post.position) or live.unanswered(post.position) is not none)
      :upload(stripe, size, until) => live.unanswered(post.position) == Send { stripe, until }
        and not live.board.holds(post.position, stripe)
        and @size_of(post.repair.0, stripe) == size
      :done => false
    }
  } else {
    result is :done
  }

  // Nobody is asked for a stripe that isn't wanted, is already rebuilt, or is reported damaged in
  // their fragment.
  claim if @is_valid() and result is :upload(asked, _, _) {
    @lacks(post.repair, asked) and not @is_damaged((post.repair.0, post.position), asked)
  }

  round = @round_of(post) else return :done
  if round.phase is :calling { return :wait_for_others(round.start_by) }
  send = round.owed(post.position) else {
    is_idle = not round.needs(post.position) and round.unanswered(post.position) is none
    return if is_idle { :stand_by } else { :ask }
  }

  collection = @collections.get(post.repair.0) else panic("a collection is never removed")
  :upload(send.stripe, collection.size_of(send.stripe), send.until)
}

// A repair doesn't give up. Once its round has begun, if any missing stripe is workable and within
// the limit, then some connection's duty is to upload.
pub proof fn repair_goes_on(state: State, key: RepairKey, round: Round, stripe: Stripe) {
  require state.is_valid()
  require identical(state.rounds.row(key), some(round))
  require round.phase is not :calling, round.board.may_take(stripe)
  claim any position: Position { round.needs(position) and round.has_seat(position) }

  somebody_is_asked(round, stripe)
}

// An upload takes time. Meanwhile its stripe may have been rebuilt or found unreadable, or its
// connection may have lost its place.
fn State.is_late(self, post: Post, stripe: Stripe) -> Bool {
  // The claims below let a late answer be ignored, so this says which ones are on time.
  claim if @rounds.row(post.repair) is some(live) and live.is_seated(post.position, post.seat) {
    result != live.board.begun.has(stripe)
      and (not @is_valid()
        or live.unanswered(post.position)?.stripe != stripe
        or result == (@has_rebuilt(post.repair, stripe) or live.board.unreadable.contains(stripe)))
  } else {
    result
  }

  @round_of(post) is not some(round) or not round.board.begun.has(stripe)
}

pub fn State.skip(edit self, post: Post, stripe: Stripe) {
  claim @keeps_replacements_of(old self)
  claim if (old self).is_late(post, stripe) {
    identical(self, old self)
  } else {
    (old self).round_of(post) is some(was)
      and @round_of(post) is some(round)
      and round.board.has_skipped(was.board, stripe, post.position)
      and round.has_answered(was, post.position)
  }

  if not @is_late(post, stripe) {
    @edit_round(post, round => round.skip(post.position, stripe))
  }
}

// Takes the place of `deliver` for a piece whose stripe's checksums can't be read.
pub fn State.mark_unreadable(edit self, post: Post, stripe: Stripe) {
  claim @keeps_replacements_of(old self)
  claim if (old self).is_late(post, stripe) {
    identical(self, old self)
  } else {
    (old self).round_of(post) is some(was)
      and @round_of(post) is some(round)
      and round.board.has_marked(was.board, stripe)
      and round.has_answered(was, post.position)
  }

  if not @is_late(post, stripe) {
    @edit_round(post, round => round.mark_unreadable(post.position, stripe))
  }
}

pub type Receipt = accepted | bad | late

pub fn State.deliver(edit self, post: Post, stripe: Stripe, piece: Piece) -> Receipt {
  claim @keeps_replacements_of(old self)
  claim if succeeds { (result is :late) == (old self).is_late(post, stripe) }
  claim if succeeds and result is :late { identical(self, old self) }

  // A piece is judged by its own fragment's checksum for the stripe that it was asked for.
  claim if succeeds and result is not :late {
    (result is :accepted) == @is_recorded((post.repair.0, post.position), stripe, piece)
  }

  // One that's accepted is kept, or finishes the stripe.
  claim if succeeds and result is :accepted {
    @has_rebuilt(post.repair, stripe)
      or (@rounds.row(post.repair) is some(live) and live.board.holds(post.position, stripe))
  }

  if @is_late(post, stripe) { return :late }

  record = @record_of(post.repair.0, stripe)
  var round = @round_of(post) else panic("a piece that isn't late has a round")
  delivery = round.deliver(post.position, stripe, piece, record)
  @rounds.put(post.repair, round)
  match take delivery {
    :bad => return :bad
    :accepted => {}
    :rebuilt(bytes) => @save_stripe(post.repair, stripe, bytes)
  }

  :accepted
}

fn State.save_stripe(edit self, key: RepairKey, stripe: Stripe, take bytes: List<u8>) {
  var repair = @repair(key)
  @stripes.insert((repair.id, stripe), RebuiltStripe { bytes })
  repair.rebuilt.add(Run { first: stripe, end: stripe + 1 })
  @repairs.put(key, repair)
  if @tally(key).first_missing() is none { @rounds.remove(key) }
}
