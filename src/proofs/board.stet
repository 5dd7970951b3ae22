// Why a stripe that the search has passed over needn't be looked at again.
part of board

proof fn fewer_offers_are_no_help(board: Board, few: FragmentSet) {
  require few & ~board.offers.fragments == 0
  claim every stripe: Stripe {
    if determines(
      board.equations,
      few & ~board.damage.fragments(stripe) & ~only(board.lost),
      board.lost,
    ) {
      determines(board.equations, board.offered_for(stripe) & ~only(board.lost), board.lost)
    }
  } by {
    parity.more_determines_too(
      board.equations,
      few & ~board.damage.fragments(stripe) & ~only(board.lost),
      board.offered_for(stripe) & ~only(board.lost),
      board.lost,
    )
  }
}

proof fn damage_is_no_help(board: Board) {
  spec everything = board.offers.fragments & ~FragmentSet(0) & ~only(board.lost)
  claim every stripe: Stripe {
    if board.can_work_on(stripe) and not board.begun.has(stripe) {
      determines(board.equations, everything, board.lost)
    }
  } by {
    known = board.offered_for(stripe) & ~only(board.lost)
    parity.more_determines_too(board.equations, known, everything, board.lost)
  }
}
