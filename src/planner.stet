// Chooses the helpers for a repair.
//
// An equation is a set of fragments whose exclusive-or is zero, such as a parity and its parts. The
// exclusive-or of two equations is another one. So any combination that has the lost fragment in it
// gives a way to rebuild that fragment from the rest. Finding the cheapest is NP-hard in general,
// and the search simply tries every combination.
part proofs/planner

import ./parity {
  FragmentSet, Originals, Position, determines, has, is_combination, max_fragments, only, rebuilds,
}

// What a library asks for uploading one stripe. The limit keeps any sum of costs within an Int.
pub type Cost = Int where 0 <= it <= 1_000_000_000_000

// A wide layout has thousands of sets. After this many have failed, the search is only for one
// wrong fragment, which has to be in them all. `is_worth_trying` spells out README.md's 64 on
// purpose, so that a change to this constant fails the proofs.
const max_blind_failures = 64

// What there is to work with, for one stripe.
pub data Sources {
  offered: FragmentSet = 0,  // Their libraries are ready to upload them.
  arrived: FragmentSet = 0,  // These have been uploaded already.
  costs: [Cost; max_fragments] = [0; max_fragments],  // by position
  failed: List<FragmentSet> = [],  // Each of these sets has added up to the wrong stripe.
}

pub fn Sources.available(self) -> FragmentSet { @offered | @arrived }

// What it would cost to upload the helpers' pieces that haven't arrived.
pub fn Sources.cost(self, helpers: FragmentSet) -> Int {
  claim result == upload_cost(self, helpers)

  var total = 0
  for position in 0..max_fragments {
    total += if has(helpers & ~@arrived, position) { @costs[position] } else { 0 }
  }

  total
}

// A set that has a failed one in it is either that set again, or has a redundant helper. Past the
// limit, each failure clears a suspect, so fewer than max_fragments more can follow.
fn avoids_failures(failed: [FragmentSet], helpers: FragmentSet) -> Bool {
  claim result == is_worth_trying(failed, helpers)

  var suspects = ~FragmentSet(0)
  for done, set in failed {
    invariant every earlier in failed[..done] { earlier & ~helpers != 0 }
    invariant every position: Position {
      has(suspects, position) == is_suspect(failed[..done], position)
    }

    if set & ~helpers == 0 { return false }
    suspects &= set
  }

  failed.size < max_blind_failures or suspects & ~helpers != 0
}

// A choice of helpers. Of two, the lesser is preferred, so a tie in cost goes to the one that needs
// fewer uploads. The last field settles other ties, and puts a set before any that contains it.
data Choice { cost: Int, uploads: Int, helpers: FragmentSet }

fn Choice.new(sources: Sources, helpers: FragmentSet) -> Choice {
  claim result.helpers == helpers and describes(result, sources)

  Choice {
    cost: sources.cost(helpers),
    uploads: (helpers & ~sources.arrived).count_ones(),
    helpers,
  }
}

fn Choice.is_before(self, other: Choice) -> Bool {
  (@cost, @uploads, @helpers) < (other.cost, other.uploads, other.helpers)
}

// Returns the cheapest helpers whose exclusive-or is the lost fragment, or none if the available
// fragments don't determine it in any way that's still worth trying.
pub fn choose(equations: [FragmentSet], lost: Position, sources: Sources) -> FragmentSet? {
  claim if result is some(helpers) { is_best_plan(equations, lost, sources, helpers) }
  claim (result is none) == has_none_left(equations, lost, sources.failed, sources.available())
  claim if sources.failed.is_empty() { (result is none) == is_hopeless(equations, lost, sources) }

  best = search(equations, 0, lost, sources)
  proof best_choice_is_best_plan(equations, lost, sources, best)
  best?.helpers
}

// Returns the best choice that comes of adding some of `equations` to `sum`.
fn search(equations: [FragmentSet], sum: FragmentSet, lost: Position, sources: Sources) -> Choice? {
  claim is_best_choice(equations, sum, lost, sources, result)
  claim terminates

  last = equations.last() else {
    helpers = sum ^ only(lost)
    is_usable = has(sum, lost)
      and helpers & ~sources.available() == 0
      and avoids_failures(sources.failed, helpers)
    proof only_candidate(equations, sum, lost, sources)
    return if is_usable { Choice(sources, helpers) } else { none }
  }

  others = equations[..equations.size - 1]
  proof candidates_split(equations, sum, lost, sources)

  // allow(deep-input): it goes one level for each parity, and there are max_parities at most.
  without_last = search(others, sum, lost, sources)
  with_last = search(others, sum ^ last, lost, sources) else return without_last
  if without_last is some(choice) and choice.is_before(with_last) { choice } else { with_last }
}

// ## What a plan promises

pub spec fn is_best_plan(
  equations: [FragmentSet],
  lost: Position,
  sources: Sources,
  helpers: FragmentSet,
) -> Bool {
  can_use(sources, helpers, lost)
    and rebuilds(equations, helpers, lost)
    and determines(equations, helpers, lost)
    and has_none_redundant(equations, lost, helpers)
    and is_cheapest(equations, lost, sources, helpers)
    and has_fewest_uploads(equations, lost, sources, helpers)
}

// Everything that's available, taken together, doesn't determine the lost fragment.
pub spec fn is_hopeless(equations: [FragmentSet], lost: Position, sources: Sources) -> Bool {
  not determines(equations, (sources.offered | sources.arrived) & ~only(lost), lost)
}

// Of the sets of known fragments that determine the lost one, none is still worth trying.
pub spec fn has_none_left(
  equations: [FragmentSet],
  lost: Position,
  failed: [FragmentSet],
  known: FragmentSet,
) -> Bool {
  every helpers: FragmentSet {
    if helpers & ~known == 0 and not has(helpers, lost) and is_worth_trying(failed, helpers) {
      not determines(equations, helpers, lost)
    }
  }
}

pub spec fn can_use(sources: Sources, helpers: FragmentSet, lost: Position) -> Bool {
  helpers & ~(sources.offered | sources.arrived) == 0
    and not has(helpers, lost)
    and is_worth_trying(sources.failed, helpers)
}

// See max_blind_failures for why this has a bare 64.
pub spec fn is_worth_trying(failed: [FragmentSet], helpers: FragmentSet) -> Bool {
  (every set in failed { set & ~helpers != 0 })
    and (failed.size < 64
      or any position: Position { is_suspect(failed, position) and not has(helpers, position) })
}

// All the failed sets share this fragment.
pub spec fn is_suspect(failed: [FragmentSet], position: Position) -> Bool {
  every set in failed { has(set, position) }
}

// Without any one of the helpers, the rest wouldn't be enough.
pub spec fn has_none_redundant(
  equations: [FragmentSet],
  lost: Position,
  helpers: FragmentSet,
) -> Bool {
  every helper in 0..max_fragments {
    if has(helpers, helper) { not determines(equations, helpers & ~only(helper), lost) }
  }
}

pub spec fn is_cheapest(
  equations: [FragmentSet],
  lost: Position,
  sources: Sources,
  helpers: FragmentSet,
) -> Bool {
  every other: FragmentSet {
    if can_use(sources, other, lost) and determines(equations, other, lost) {
      upload_cost(sources, helpers) <= upload_cost(sources, other)
    }
  }
}

// Of the sufficient sets that cost the same, none needs fewer uploads.
pub spec fn has_fewest_uploads(
  equations: [FragmentSet],
  lost: Position,
  sources: Sources,
  helpers: FragmentSet,
) -> Bool {
  every other: FragmentSet {
    if can_use(sources, other, lost)
        and determines(equations, other, lost)
        and upload_cost(sources, other) == upload_cost(sources, helpers) {
      uploads_of(sources, helpers) <= uploads_of(sources, other)
    }
  }
}

pub spec fn uploads_of(sources: Sources, helpers: FragmentSet) -> Int {
  (helpers & ~sources.arrived).count_ones()
}

pub spec fn upload_cost(sources: Sources, helpers: FragmentSet) -> Int {
  range_list(0, max_fragments).sum(position => piece_cost(sources, helpers, position))
}

pub spec fn piece_cost(sources: Sources, helpers: FragmentSet, position: Int) -> Int {
  is_uploaded = 0 <= position < max_fragments and has(helpers & ~sources.arrived, position)
  if is_uploaded { sources.costs[position] } else { 0 }
}
