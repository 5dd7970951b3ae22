// Why the best combination of equations is the best of all the sets that determine the fragment.
part of planner

spec fn ranks_no_worse(sources: Sources, a: FragmentSet, b: FragmentSet) -> Bool {
  upload_cost(sources, a) < upload_cost(sources, b)
    or (upload_cost(sources, a) == upload_cost(sources, b)
      and (uploads_of(sources, a) < uploads_of(sources, b)
        or (uploads_of(sources, a) == uploads_of(sources, b) and a <= b)))
}

// Adding some of the equations to `sum` gives these helpers and the lost fragment.
spec fn is_candidate(
  equations: [FragmentSet],
  sum: FragmentSet,
  lost: Position,
  sources: Sources,
  helpers: FragmentSet,
) -> Bool {
  can_use(sources, helpers, lost) and is_combination(equations, helpers ^ only(lost) ^ sum)
}

spec fn describes(choice: Choice, sources: Sources) -> Bool {
  choice.cost == upload_cost(sources, choice.helpers)
    and choice.uploads == uploads_of(sources, choice.helpers)
}

spec fn is_best_choice(
  equations: [FragmentSet],
  sum: FragmentSet,
  lost: Position,
  sources: Sources,
  best: Choice?,
) -> Bool {
  choice = best
    else return every other: FragmentSet { not is_candidate(equations, sum, lost, sources, other) }

  describes(choice, sources)
    and is_candidate(equations, sum, lost, sources, choice.helpers)
    and every other: FragmentSet {
      if is_candidate(equations, sum, lost, sources, other) {
        ranks_no_worse(sources, choice.helpers, other)
      }
    }
}

proof fn only_candidate(
  equations: [FragmentSet],
  sum: FragmentSet,
  lost: Position,
  sources: Sources,
) {
  require equations.size == 0
  claim every helpers: FragmentSet {
    is_candidate(equations, sum, lost, sources, helpers)
      == (helpers == sum ^ only(lost) and can_use(sources, helpers, lost))
  }
}

proof fn candidates_split(
  equations: [FragmentSet],
  sum: FragmentSet,
  lost: Position,
  sources: Sources,
) {
  require equations.size > 0

  spec others = equations[..equations.size - 1]
  spec last = equations[equations.size - 1]
  claim every helpers: FragmentSet {
    is_candidate(equations, sum, lost, sources, helpers)
      == (is_candidate(others, sum, lost, sources, helpers)
        or is_candidate(others, sum ^ last, lost, sources, helpers))
  } by {
    prove (helpers ^ only(lost) ^ sum) ^ last == helpers ^ only(lost) ^ (sum ^ last)
  }
}

proof fn fewer_helpers_rank_no_worse(sources: Sources, few: FragmentSet, many: FragmentSet) {
  require few & ~many == 0
  claim upload_cost(sources, few) <= upload_cost(sources, many)
  claim uploads_of(sources, few) <= uploads_of(sources, many)
  claim few <= many
}

proof fn fewer_helpers_are_worth_trying(
  failed: [FragmentSet],
  few: FragmentSet,
  many: FragmentSet,
) {
  require few & ~many == 0, is_worth_trying(failed, many)
  claim is_worth_trying(failed, few)
}

// A set that determines the fragment contains a candidate, so the best choice is at least as good.
proof fn best_choice_beats(
  equations: [FragmentSet],
  lost: Position,
  sources: Sources,
  best: Choice?,
  other: FragmentSet,
) {
  require is_best_choice(equations, 0, lost, sources, best)
  require can_use(sources, other, lost), determines(equations, other, lost)
  claim best is some(choice) and ranks_no_worse(sources, choice.helpers, other)

  parity.determined_is_expressed(equations, other, lost)
  if parity.alternative(equations, other, only(lost)) is :expressed(helpers) {
    fewer_helpers_are_worth_trying(sources.failed, helpers, other)
    prove is_candidate(equations, 0, lost, sources, helpers)
    fewer_helpers_rank_no_worse(sources, helpers, other)
  }
}

proof fn best_choice_is_best_plan(
  equations: [FragmentSet],
  lost: Position,
  sources: Sources,
  best: Choice?,
) {
  require is_best_choice(equations, 0, lost, sources, best)
  claim if best is some(choice) { is_best_plan(equations, lost, sources, choice.helpers) }
  claim (best is none) == has_none_left(equations, lost, sources.failed, sources.available())
  claim if sources.failed.is_empty() { (best is none) == is_hopeless(equations, lost, sources) }

  everything = (sources.offered | sources.arrived) & ~only(lost)
  prove every other: FragmentSet {
    if can_use(sources, other, lost) and determines(equations, other, lost) {
      best is some(choice) and ranks_no_worse(sources, choice.helpers, other)
    }
  } by {
    // Every sufficient set contains a candidate, so none is cheaper.
    best_choice_beats(equations, lost, sources, best, other)
  }

  helpers = best?.helpers else return
  parity.combination_rebuilds(equations, helpers, lost)
  parity.rebuilding_determines(equations, helpers, everything, lost)

  prove every helper in 0..max_fragments {
    if has(helpers, helper) { not determines(equations, helpers & ~only(helper), lost) }
  } by {
    rest = helpers & ~only(helper)
    fewer_helpers_rank_no_worse(sources, rest, helpers)
    fewer_helpers_are_worth_trying(sources.failed, rest, helpers)
    if determines(equations, rest, lost) { best_choice_beats(equations, lost, sources, best, rest) }
  }
}

// If a set that's worth trying has all arrived, the best plan asks for no more, even at no cost.
pub proof fn enough_needs_no_upload(
  equations: [FragmentSet],
  lost: Position,
  sources: Sources,
  helpers: FragmentSet,
) {
  require is_best_plan(equations, lost, sources, helpers)
  claim (helpers & ~sources.arrived != 0)
    == has_none_left(equations, lost, sources.failed, sources.arrived)

  if helpers & ~sources.arrived == 0 { return }
  prove every other: FragmentSet {
    if other & ~sources.arrived == 0 and can_use(sources, other, lost) {
      not determines(equations, other, lost)
    }
  } by {
    prove upload_cost(sources, other) == 0
    prove upload_cost(sources, helpers) >= 0
    prove uploads_of(sources, helpers) > 0
  }
}

// A plan is compared with every sufficient set that has no redundant helper and hasn't failed,
// until 64 have. After that, it's compared with those that leave out a suspect.
pub proof fn untried_is_worth_trying(
  equations: [FragmentSet],
  lost: Position,
  failed: [FragmentSet],
  helpers: FragmentSet,
) {
  require every set in failed { determines(equations, set, lost) }
  require has_none_redundant(equations, lost, helpers), not failed.has(helpers)
  require failed.size < 64
    or any position: Position { is_suspect(failed, position) and not has(helpers, position) }
  claim is_worth_trying(failed, helpers)

  prove every set in failed { set & ~helpers != 0 } by {
    if set & ~helpers == 0 {
      helper = (helpers & ~set).trailing_zeros()
      parity.more_determines_too(equations, set, helpers & ~only(helper), lost)
    }
  }
}

// The helpers contain a combination, and since none is redundant, they are that combination.
proof fn best_plan_is_combination(
  equations: [FragmentSet],
  lost: Position,
  sources: Sources,
  helpers: FragmentSet,
) {
  require is_best_plan(equations, lost, sources, helpers)
  claim is_combination(equations, helpers ^ only(lost))

  parity.determined_is_expressed(equations, helpers, lost)
  if parity.alternative(equations, helpers, only(lost)) is :expressed(few) and few != helpers {
    helper = (helpers & ~few).trailing_zeros()
    parity.combination_rebuilds(equations, few, lost)
    parity.rebuilding_determines(equations, few, helpers & ~only(helper), lost)
  }
}

pub proof fn best_plan_rebuilds_bytes(
  equations: [FragmentSet],
  lost: Position,
  sources: Sources,
  helpers: FragmentSet,
  originals: Originals,
  size: Int,
) {
  require is_best_plan(equations, lost, sources, helpers), parity.obeys(equations, originals, size)
  claim every at in 0..size { parity.xor_at(helpers, originals, at) == originals[lost][at] } by {
    best_plan_is_combination(equations, lost, sources, helpers)
    parity.combination_is_zero_at(equations, helpers ^ only(lost), originals, at)
    parity.xor_at_with_one(helpers, lost, originals, at)
  }
}
