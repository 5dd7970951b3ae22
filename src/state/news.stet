// What the start or the end of one repair does to the rounds of the collection's others.
part of state

// A lost fragment's keeper can't go on helping with the collection's other repairs.
fn dismiss(edit rounds: Rounds, lost: RepairKey, survivors: FragmentSet) {
  claim every key: RepairKey { is_dismissed(rounds, old rounds, key, lost, max_fragments) }

  for position in 0..max_fragments {
    // The rounds below this position are done, and the rest are as they were.
    invariant every key: RepairKey { is_dismissed(rounds, old rounds, key, lost, position) }

    _ = rounds.update((lost.0, position), round => round.lose(lost.1, survivors))
  }
}

// That collection's rounds below `end` have lost the one offer but no piece. No other is touched.
spec fn is_dismissed(
  rounds: Rounds,
  before: Rounds,
  key: RepairKey,
  lost: RepairKey,
  end: Int,
) -> Bool {
  if key.0 == lost.0 and key.1 < end and before.row(key) is some(was) {
    rounds.row(key) is some(round)
      and round.continues(was)
      and identical(round.board.damage, was.board.damage)
      and round.board.offers.fragments == was.board.offers.fragments & ~parity.only(lost.1)
  } else {
    identical(rounds.row(key), before.row(key))
  }
}

// Tells each of the collection's rounds what's damaged now.
fn replan(edit rounds: Rounds, name: Name, damage: Damage) {
  claim every key: RepairKey {
    is_replanned(rounds, old rounds, key, name, damage, max_fragments)
  }

  for position in 0..max_fragments {
    // The rounds below this position are done, and the rest are as they were.
    invariant every key: RepairKey {
      is_replanned(rounds, old rounds, key, name, damage, position)
    }

    _ = rounds.update((name, position), round => round.set_damage(damage))
  }
}

// That collection's rounds below `end` know of the damage, and have lost no offer and no piece. No
// other is touched.
spec fn is_replanned(
  rounds: Rounds,
  before: Rounds,
  key: RepairKey,
  name: Name,
  damage: Damage,
  end: Int,
) -> Bool {
  if key.0 == name and key.1 < end and before.row(key) is some(was) {
    rounds.row(key) is some(round)
      and round.continues(was)
      and identical(round.board.damage, damage)
      and identical(round.board.offers, was.board.offers)
  } else {
    identical(rounds.row(key), before.row(key))
  }
}
