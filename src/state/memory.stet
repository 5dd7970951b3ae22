// Choosing which pieces to give up, in all of the repairs. src/changes.stet decides when.
part of state

// A stripe that's set aside, and whose pieces could be given up.
pub data SetAside { repair: RepairKey, stripe: Stripe }

// Returns the one that holds the most bytes, in any repair.
pub fn State.largest_set_aside(self) -> SetAside? {
  claim if result is some(set_aside) { @can_give_up(set_aside) }
  claim if result is none {
    every set_aside: SetAside { not @can_give_up(set_aside) }
  }

  var candidates = List<(Int, SetAside)>()
  repairs = @rounds.all().keys()
  for done, repair in repairs {
    invariant if candidates.is_empty() {
      every set_aside: SetAside {
        not (repairs[..done].has(set_aside.repair) and @can_give_up(set_aside))
      }
    }

    round = @rounds.get(repair) else panic("the key is the table's own")
    if round.largest_set_aside() is some((bytes, stripe)) {
      candidates.push((bytes, SetAside { repair, stripe }))
    }
  }

  candidates.max_by(((bytes, _)) => bytes)?.1
}

spec fn State.can_give_up(self, set_aside: SetAside) -> Bool {
  @rounds.row(set_aside.repair) is some(round) and round.can_give_up(set_aside.stripe)
}

// Does nothing if the stripe has been taken in hand since it was chosen.
pub fn State.give_up_pieces(edit self, set_aside: SetAside) {
  claim @keeps_replacements_of(old self)
  claim if (old self).can_give_up(set_aside) {
    (old @rounds).row(set_aside.repair) is some(was)
      and @rounds.row(set_aside.repair) is some(round)
      and round.board.has_given_up(was.board, set_aside.stripe)
      and @rounds.differs_only_at(old @rounds, set_aside.repair)
  } else {
    identical(self, old self)
  }

  var round = @rounds.get(set_aside.repair) else return
  if not round.can_give_up(set_aside.stripe) { return }
  round.give_up_pieces(set_aside.stripe)
  @rounds.put(set_aside.repair, round)
}
