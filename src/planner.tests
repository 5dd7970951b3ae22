// Fragments 0 to 2 are data, 3 is 0^1, and 4 is 0^1^2.
const example: List<FragmentSet> = [0b01011, 0b10111]

fn sources_of(costs: [Cost], offered: FragmentSet, arrived: FragmentSet = 0) -> Sources {
  var sources = Sources { offered, arrived }
  for position, cost in costs { sources.costs[position] = cost }
  sources
}

test "the cheapest helpers are chosen, even if there are more of them" {
  expect choose(example, 0, sources_of([0, 1, 1, 5, 1], 0b11110)) == 0b10110
  expect choose(example, 0, sources_of([0, 1, 1, 1, 1], 0b11110)) == 0b01010
}

test "a tie goes to the choice with fewer uploads" {
  expect choose(example, 2, sources_of([], 0b11011)) == 0b11000
}

test "two equations are combined when neither is enough" {
  expect choose(example, 2, sources_of([], 0b11000)) == 0b11000
}

test "a piece that has arrived is free, and counts though its library has left" {
  expect choose(example, 2, sources_of([9, 9, 0, 1, 1], 0b11000, arrived: 0b00011)) == 0b10011
}

// Fragment 1 is a copy of 0, and 3 is a copy of 2. So 1^2^3 is 0 too, but 2 and 3 cancel out.
test "a failed set isn't chosen again with redundant helpers added" {
  sources = Sources { offered: 0b1110, failed: [0b0010] }
  expect choose([0b0011, 0b1100], 0, sources) is none
}

expect choose(example, 0, sources_of([], 0b11100)) is none
expect choose([], 0, sources_of([], 0b11110)) is none

// ## A model that knows nothing of combining equations

// Each bit of `contents` is what one of six fragments holds.
fn is_possible(equations: [FragmentSet], contents: u64) -> Bool {
  equations.all(equation => (equation & contents).count_ones() % 2 == 0)
}

// Whether any two possible contents that agree on `known` also agree on the lost fragment.
fn model_determines(possible: [u64], known: u64, lost: Int) -> Bool {
  possible.all(a => possible.all(b => a & known != b & known or (a >> lost) & 1 == (b >> lost) & 1))
}

type SmallSet = u64 where it < 64
type SmallCost = Int where 0 <= it <= 3
type SmallPosition = Int where 0 <= it < 6

test "the planner agrees with trying every set of helpers" (
  drawn: [SmallSet; 3],
  lost: SmallPosition,
  absent: SmallSet,
  arrived: SmallSet,
  costs: [SmallCost; 6],
) {
  equations = drawn.map(equation => u64(equation))
  sources = sources_of(costs.map(cost => Cost(cost)), 63 & ~absent, arrived)
  subsets = List.filled_by(64, n => u64(n))
  possible = subsets.filter(contents => is_possible(equations, contents))
  sufficient = subsets.filter(set => {
    set & absent & ~arrived == 0
      and (set >> lost) & 1 == 0
      and model_determines(possible, set, lost)
  })

  helpers = choose(equations, lost, sources) else {
    expect sufficient.is_empty()
    return
  }

  expect sufficient.has(helpers)
  for contents in possible {
    expect (contents & helpers).count_ones() % 2 == Int((contents >> lost) & 1)
  }

  for other in sufficient {
    expect other == helpers or other & ~helpers != 0
    (uploads, other_uploads) = (helpers & ~arrived, other & ~arrived)
    expect (model_cost(costs, uploads), uploads.count_ones())
      <= (model_cost(costs, other_uploads), other_uploads.count_ones())
  }
}

test "elimination agrees with comparing every two possible contents" (
  drawn: [SmallSet; 4],
  lost: SmallPosition,
) {
  equations = drawn.map(equation => u64(equation))
  subsets = List.filled_by(64, n => u64(n))
  possible = subsets.filter(contents => is_possible(equations, contents))
  for known in subsets {
    expect parity.is_determined(equations, known, lost) == model_determines(possible, known, lost)
  }
}

fn model_cost(costs: [SmallCost], uploads: u64) -> Int {
  List.filled_by(6, i => costs[i] * Int((uploads >> i) & 1)).sum()
}
