// What the start or the end of one repair does to the rounds of the collection's others.
part of state

type News =
  | loss(Position, survivors: FragmentSet)  // That fragment's keeper can't go on helping.
  | damage(Damage)                          // This is all that's reported damaged now.

fn tell_rounds(edit rounds: Rounds, name: Name, news: News) {
  claim every key: RepairKey { is_told(rounds, old rounds, key, name, news, max_fragments) }

  for position in 0..max_fragments {
    // The rounds below this position are done, and the rest are as they were.
    invariant every key: RepairKey { is_told(rounds, old rounds, key, name, news, position) }

    _ = rounds.update((name, position), round => match news {
      :loss(lost, survivors) => round.lose(lost, survivors)
      :damage(damage) => round.set_damage(damage)
    })
  }
}

// That collection's rounds below `end` have heard the news, and lost no piece. No other is touched.
spec fn is_told(
  rounds: Rounds,
  before: Rounds,
  key: RepairKey,
  name: Name,
  news: News,
  end: Int,
) -> Bool {
  if key.0 == name and key.1 < end and before.row(key) is some(was) {
    rounds.row(key) is some(round) and round.continues(was) and has_heard(round, was, news)
  } else {
    identical(rounds.row(key), before.row(key))
  }
}

// A loss takes away just that one offer, and damage takes away none.
spec fn has_heard(round: Round, was: Round, news: News) -> Bool {
  match news {
    :loss(lost, _) => identical(round.board.damage, was.board.damage)
      and round.board.offers.fragments == was.board.offers.fragments & ~parity.only(lost)
    :damage(damage) =>
      identical(round.board.damage, damage) and identical(round.board.offers, was.board.offers)
  }
}
