// Choosing which pieces to give up, in all of the repairs. src/changes.stet decides when.
part of state

// A stripe that's set aside, and whose pieces could be given up.
pub data Spare { repair: RepairKey, stripe: Stripe }

// Returns the one that holds the most bytes, in any repair.
pub fn State.largest_spare(self) -> Spare? {
  claim if result is some(spare) { @can_spare(spare) }
  claim if result is none {
    every spare: Spare { not @can_spare(spare) }
  }

  var spares = List<(Int, Spare)>()
  repairs = @rounds.all().keys()
  for done, repair in repairs {
    invariant if spares.is_empty() {
      every spare: Spare {
        not (repairs[..done].has(spare.repair) and @can_spare(spare))
      }
    }

    round = @rounds.get(repair) else panic("the key is the table's own")
    if round.largest_spare() is some((bytes, stripe)) {
      spares.push((bytes, Spare { repair, stripe }))
    }
  }

  spares.max_by(((bytes, _)) => bytes)?.1
}

spec fn State.can_spare(self, spare: Spare) -> Bool {
  @rounds.row(spare.repair) is some(round) and round.can_spare(spare.stripe)
}

// Does nothing if the stripe has been taken in hand since it was chosen.
pub fn State.give_up_pieces(edit self, spare: Spare) {
  claim @keeps_replacements_of(old self)
  claim if (old self).can_spare(spare) {
    (old @rounds).row(spare.repair) is some(was)
      and @rounds.row(spare.repair) is some(round)
      and round.board.has_given_up(was.board, spare.stripe)
      and @rounds.differs_only_at(old @rounds, spare.repair)
  } else {
    identical(self, old self)
  }

  var round = @rounds.get(spare.repair) else return
  if not round.can_spare(spare.stripe) { return }
  round.give_up_pieces(spare.stripe)
  @rounds.put(spare.repair, round)
}
