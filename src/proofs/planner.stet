// Why the best combination of equations is the best of all the sets that determine the fragment.
part of planner

spec fn ranks_no_worse(sources: Sources, a: FragmentSet, b: FragmentSet) -> Bool {
  upload_cost(sources, a) < upload_cost(sources, b)
    or (upload_cost(sources, a) == upload_cost(sources, b)
      and (uploads_of(sources, a) < uploads_of(sources, b)
        or (uploads_of(sources, a) == uploads_of(sources, b) and a <= b)))
}

// Adding some of the equations to `sum` gives these helpers and the lost fragment.
spec fn is_candidate(
  equations: [FragmentSet],
  sum: FragmentSet,
  lost: Position,
  sources: Sources,
  helpers: FragmentSet,
) -> Bool {
  can_use(sources, helpers, lost) and is_combination(equations, helpers ^ only(lost) ^ sum)
}

spec fn describes(choice: Choice, sources: Sources) -> Bool {
  choice.cost == upload_cost(sources, choice.helpers)
    and choice.uploads == uploads_of(sources, choice.helpers)
}

spec fn is_best_choice(
  equations: [FragmentSet],
  sum: FragmentSet,
  lost: Position,
  sources: Sources,
  best: Choice?,
) -> Bool {
  choice = best
    else return every other: FragmentSet { not is_candidate(equations, sum, lost, sources, other) }

  describes(choice, sources)
    and is_candidate(equations, sum, lost, sources, choice.helpers)
    and every other: FragmentSet {
      if is_candidate(equations, sum, lost, sources, other) {
        ranks_no_worse(sources, choice.helpers, other)
      }
    }
}

proof fn only_candidate(
  equations: [FragmentSet],
  sum: FragmentSet,
  lost: Position,
  sources: Sources,
) {
  require equations.size == 0
  claim every helpers: FragmentSet {
    is_candidate(equations, sum, lost, sources, helpers)
      == (helpers == sum ^ only(lost) and can_use(sources, helpers, lost))
  }
}

proof fn candidates_split(
  equations: [FragmentSet],
  sum: FragmentSet,
  lost: Position,
  sources: Sources,
) {
  require equations.size > 0

  spec others = equations[..equations.size - 1]
  spec last = equations[equations.size - 1]
  claim every helpers: FragmentSet {
    is_candidate(equations, sum, lost, sources, helpers)
      == (is_candidate(others, sum, lost, sources, helpers)
        or is_candidate(others, sum ^ last, lost, sources, helpers))
  } by {
    prove (helpers ^ only(lost) ^ sum) ^ last == helpers ^ only(lost) ^ (sum ^ last)
  }
}

proof fn fewer_helpers_rank_no_worse(sources: Sources, few: FragmentSet, many: FragmentSet) {
  require few & ~many == 0
  claim upload_cost(sources, few) <= upload_cost(sources, many)
  claim uploads_of(sources, few) <= uploads_of(sources, many)
  claim few <= many
}

// A set that determines the fragment contains a candidate, so the best choice is at least as good.
proof fn best_choice_beats(
  equations: [FragmentSet],
  lost: Position,
  sources: Sources,
  best: Choice?,
  other: FragmentSet,
) {
  require is_best_choice(equations, 0, lost, sources, best)
  require can_use(sources, other, lost), determines(equations, other, lost)
  claim best is some(choice) and ranks_no_worse(sources, choice.helpers, other)

  parity.determined_is_expressed(equations, other, lost)
  if parity.alternative(equations, other, only(lost)) is :expressed(helpers) {
    prove is_candidate(equations, 0, lost, sources, helpers)
    fewer_helpers_rank_no_worse(sources, helpers, other)
  }
}

proof fn best_choice_is_best_plan(
  equations: [FragmentSet],
  lost: Position,
  sources: Sources,
  best: Choice?,
) {
  require is_best_choice(equations, 0, lost, sources, best)
  claim if best is some(choice) { is_best_plan(equations, lost, sources, choice.helpers) }
  claim (best is none) == is_hopeless(equations, lost, sources)

  everything = (sources.offered | sources.arrived) & ~only(lost)
  if determines(equations, everything, lost) {
    best_choice_beats(equations, lost, sources, best, everything)
  }

  helpers = best?.helpers else return
  parity.combination_rebuilds(equations, helpers, lost)
  parity.rebuilding_determines(equations, helpers, helpers, lost)
  parity.rebuilding_determines(equations, helpers, everything, lost)

  prove every other: FragmentSet {
    if can_use(sources, other, lost) and determines(equations, other, lost) {
      ranks_no_worse(sources, helpers, other)
    }
  } by {
    // Every sufficient set contains a candidate, so none is cheaper.
    best_choice_beats(equations, lost, sources, best, other)
  }

  prove every spare in 0..max_fragments {
    if has(helpers, spare) { not determines(equations, helpers & ~only(spare), lost) }
  } by {
    rest = helpers & ~only(spare)
    fewer_helpers_rank_no_worse(sources, rest, helpers)
    if determines(equations, rest, lost) { best_choice_beats(equations, lost, sources, best, rest) }
  }
}

// If the pieces that have arrived are enough, the best plan asks for no more, even at no cost.
pub proof fn enough_needs_no_upload(
  equations: [FragmentSet],
  lost: Position,
  sources: Sources,
  helpers: FragmentSet,
) {
  require is_best_plan(equations, lost, sources, helpers)
  claim (helpers & ~sources.arrived == 0)
    == determines(equations, sources.arrived & ~only(lost), lost)

  arrived = sources.arrived & ~only(lost)
  if helpers & ~sources.arrived == 0 {
    parity.rebuilding_determines(equations, helpers, arrived, lost)
  } else if determines(equations, arrived, lost) {
    prove can_use(sources, arrived, lost)
    prove upload_cost(sources, arrived) == 0
    prove upload_cost(sources, helpers) == 0
    prove uploads_of(sources, arrived) == 0
    prove uploads_of(sources, helpers) > 0
  }
}

pub proof fn hopeless_has_too_little(equations: [FragmentSet], lost: Position, sources: Sources) {
  require is_hopeless(equations, lost, sources)
  claim not determines(equations, sources.arrived & ~only(lost), lost)

  arrived = sources.arrived & ~only(lost)
  everything = (sources.offered | sources.arrived) & ~only(lost)
  if determines(equations, arrived, lost) {
    parity.more_determines_too(equations, arrived, everything, lost)
  }
}

// The helpers contain a combination, and since none is spare, they are that combination.
proof fn best_plan_is_combination(
  equations: [FragmentSet],
  lost: Position,
  sources: Sources,
  helpers: FragmentSet,
) {
  require is_best_plan(equations, lost, sources, helpers)
  claim is_combination(equations, helpers ^ only(lost))

  parity.determined_is_expressed(equations, helpers, lost)
  if parity.alternative(equations, helpers, only(lost)) is :expressed(few) and few != helpers {
    spare = (helpers & ~few).trailing_zeros()
    parity.combination_rebuilds(equations, few, lost)
    parity.rebuilding_determines(equations, few, helpers & ~only(spare), lost)
  }
}

pub proof fn best_plan_rebuilds_bytes(
  equations: [FragmentSet],
  lost: Position,
  sources: Sources,
  helpers: FragmentSet,
  originals: Originals,
  size: Int,
) {
  require is_best_plan(equations, lost, sources, helpers), parity.obeys(equations, originals, size)
  claim every at in 0..size { parity.xor_at(helpers, originals, at) == originals[lost][at] } by {
    best_plan_is_combination(equations, lost, sources, helpers)
    parity.combination_is_zero_at(equations, helpers ^ only(lost), originals, at)
    parity.xor_at_with_one(helpers, lost, originals, at)
  }
}
