// Why combining equations finds every way to determine a fragment, and no false one.
part of parity

// The set is the exclusive-or of some of the equations.
pub spec fn is_combination(equations: [FragmentSet], set: FragmentSet) -> Bool {
  last = equations.last() else return set == 0
  others = equations[..equations.size - 1]
  is_combination(others, set) or is_combination(others, set ^ last)
}

proof fn ones_of_xor(a: u64, b: u64) {
  claim (a ^ b).count_ones() % 2 == (a.count_ones() + b.count_ones()) % 2
}

pub proof fn xor_of_sets(a: FragmentSet, b: FragmentSet, contents: Contents) {
  claim xor_of(a ^ b, contents) == (xor_of(a, contents) != xor_of(b, contents))

  ones_of_xor(a & contents, b & contents)
}

proof fn xor_of_contents(set: FragmentSet, a: Contents, b: Contents) {
  claim xor_of(set, a ^ b) == (xor_of(set, a) != xor_of(set, b))

  ones_of_xor(set & a, set & b)
}

pub proof fn xor_of_one(position: Position, contents: Contents) {
  claim xor_of(only(position), contents) == has(contents, position)
}

pub proof fn same_members(a: FragmentSet, b: FragmentSet) {
  require every position: Position { has(a, position) == has(b, position) }
  claim a == b
}

// ## A combination is an equation too

proof fn combination_is_zero(equations: [FragmentSet], set: FragmentSet, contents: Contents) {
  require is_combination(equations, set), is_possible(equations, contents)
  claim not xor_of(set, contents)

  last = equations.last() else return
  others = equations[..equations.size - 1]
  if is_combination(others, set) {
    combination_is_zero(others, set, contents)
  } else {
    combination_is_zero(others, set ^ last, contents)
    xor_of_sets(set, last, contents)
  }
}

pub proof fn combination_rebuilds(equations: [FragmentSet], helpers: FragmentSet, lost: Position) {
  require is_combination(equations, helpers ^ only(lost))
  claim rebuilds(equations, helpers, lost)

  prove every contents: Contents {
    if is_possible(equations, contents) { xor_of(helpers, contents) == has(contents, lost) }
  } by {
    combination_is_zero(equations, helpers ^ only(lost), contents)
    xor_of_sets(helpers, only(lost), contents)
    xor_of_one(lost, contents)
  }
}

pub proof fn rebuilding_determines(
  equations: [FragmentSet],
  helpers: FragmentSet,
  known: FragmentSet,
  lost: Position,
) {
  require rebuilds(equations, helpers, lost), helpers & ~known == 0
  claim determines(equations, known, lost)
}

// ## Nothing else determines a fragment
//
// This is the Fredholm alternative. Either the equations express the exclusive-or of `wanted` by
// known fragments, or some possible contents are zero wherever they're known and one in `wanted`.
// Those contents can't be told from all zeros, so `wanted` isn't determined.

pub spec type Alternative = expressed(FragmentSet) | hidden(Contents)

pub spec fn alternative(
  equations: [FragmentSet],
  known: FragmentSet,
  wanted: FragmentSet,
) -> Alternative {
  last = equations.last() else {
    unknown = wanted & ~known
    return if unknown == 0 { :expressed(wanted) } else { :hidden(unknown & ~(unknown - 1)) }
  }

  others = equations[..equations.size - 1]
  match (alternative(others, known, wanted), alternative(others, known, wanted ^ last)) {
    (:expressed(helpers), _) | (_, :expressed(helpers)) => :expressed(helpers)
    (:hidden(a), :hidden(b)) => {
      :hidden(if not xor_of(last, a) { a } else if not xor_of(last, b) { b } else { a ^ b })
    }
  }
}

proof fn lowest_bit_is_odd(set: u64, part: u64) {
  require part != 0, part & ~set == 0
  claim xor_of(set, part & ~(part - 1))
}

proof fn possible_contents_add(equations: [FragmentSet], a: Contents, b: Contents) {
  require is_possible(equations, a), is_possible(equations, b)
  claim is_possible(equations, a ^ b)

  prove every equation in equations { not xor_of(equation, a ^ b) } by {
    xor_of_contents(equation, a, b)
  }
}

proof fn alternative_holds(equations: [FragmentSet], known: FragmentSet, wanted: FragmentSet) {
  claim match alternative(equations, known, wanted) {
    :expressed(helpers) => helpers & ~known == 0 and is_combination(equations, helpers ^ wanted)
    :hidden(contents) =>
      contents & known == 0 and is_possible(equations, contents) and xor_of(wanted, contents)
  }

  last = equations.last() else {
    if wanted & ~known != 0 { lowest_bit_is_odd(wanted, wanted & ~known) }
    return
  }

  others = equations[..equations.size - 1]
  alternative_holds(others, known, wanted)
  alternative_holds(others, known, wanted ^ last)
  if alternative(others, known, wanted ^ last) is :expressed(helpers) {
    prove helpers ^ (wanted ^ last) == (helpers ^ wanted) ^ last
  }

  if alternative(others, known, wanted) is :hidden(a)
      and alternative(others, known, wanted ^ last) is :hidden(b) {
    possible_contents_add(others, a, b)
    xor_of_sets(wanted, last, b)
    xor_of_contents(wanted, a, b)
    xor_of_contents(last, a, b)
  }
}

pub proof fn determined_is_expressed(equations: [FragmentSet], known: FragmentSet, lost: Position) {
  require determines(equations, known, lost)
  claim alternative(equations, known, only(lost)) is :expressed(helpers)
    and helpers & ~known == 0
    and is_combination(equations, helpers ^ only(lost))

  alternative_holds(equations, known, only(lost))
  if alternative(equations, known, only(lost)) is :hidden(contents) {
    xor_of_one(lost, contents)
    prove is_possible(equations, 0)
  }
}

pub proof fn more_determines_too(
  equations: [FragmentSet],
  few: FragmentSet,
  many: FragmentSet,
  lost: Position,
) {
  require determines(equations, few, lost), few & ~many == 0
  claim determines(equations, many, lost)

  determined_is_expressed(equations, few, lost)
  if alternative(equations, few, only(lost)) is :expressed(helpers) {
    combination_rebuilds(equations, helpers, lost)
    rebuilding_determines(equations, helpers, many, lost)
  }
}

// ## Elimination

// Possible contents that are zero wherever they're known add up to zero in `wanted` too.
spec fn is_forced(equations: [FragmentSet], known: FragmentSet, wanted: FragmentSet) -> Bool {
  opaque
  every contents: Contents {
    if contents & known == 0 and is_possible(equations, contents) { not xor_of(wanted, contents) }
  }
}

proof fn determined_is_forced(equations: [FragmentSet], known: FragmentSet, lost: Position) {
  claim determines(equations, known, lost) == is_forced(equations, known, only(lost))

  alternative_holds(equations, known, only(lost))
  match alternative(equations, known, only(lost)) {
    :expressed(helpers) => {
      combination_rebuilds(equations, helpers, lost)
      rebuilding_determines(equations, helpers, known, lost)
      prove every contents: Contents {
        if contents & known == 0 and is_possible(equations, contents) {
          not xor_of(only(lost), contents)
        }
      } by {
        prove helpers & contents == 0
      }
    }
    :hidden(_) => if determines(equations, known, lost) {
      determined_is_expressed(equations, known, lost)
    }
  }
}

proof fn forced_by_nothing(equations: [FragmentSet], known: FragmentSet, wanted: FragmentSet) {
  require equations.size == 0
  claim is_forced(equations, known, wanted) == (wanted & ~known == 0)

  if wanted & ~known != 0 { lowest_bit_is_odd(wanted, wanted & ~known) }
}

// Where the equation holds, using it changes no sum.
proof fn eliminating_keeps_sum(
  set: FragmentSet,
  row: FragmentSet,
  pivot: FragmentSet,
  contents: Contents,
) {
  require not xor_of(row, contents)
  claim xor_of(eliminate(set, row, pivot), contents) == xor_of(set, contents)

  xor_of_sets(set, row, contents)
}

// The pivot can be chosen to make its equation hold.
spec fn mended(contents: Contents, row: FragmentSet, known: FragmentSet) -> Contents {
  if xor_of(row, contents) { contents ^ lowest_of(row & ~known) } else { contents }
}

proof fn mended_obeys(contents: Contents, row: FragmentSet, known: FragmentSet) {
  require contents & known == 0
  claim mended(contents, row, known) & known == 0 and not xor_of(row, mended(contents, row, known))

  if row & ~known != 0 {
    lowest_bit_is_odd(row, row & ~known)
    xor_of_contents(row, contents, lowest_of(row & ~known))
  }
}

// That changes no sum from which the pivot has been taken.
proof fn mended_keeps_sum(
  set: FragmentSet,
  contents: Contents,
  row: FragmentSet,
  known: FragmentSet,
) {
  require contents & known == 0
  claim xor_of(set, mended(contents, row, known))
    == xor_of(eliminate(set, row, lowest_of(row & ~known)), contents)

  pivot = lowest_of(row & ~known)
  rest = eliminate(set, row, pivot)
  prove rest & mended(contents, row, known) == rest & contents
  mended_obeys(contents, row, known)
  eliminating_keeps_sum(set, row, pivot, mended(contents, row, known))
}

proof fn elimination_keeps_forced(
  before: [FragmentSet],
  after: [FragmentSet],
  known: FragmentSet,
  wanted: FragmentSet,
) {
  require before.size == after.size + 1

  spec row = before[after.size]
  spec pivot = lowest_of(row & ~known)

  require every i in 0..after.size { after[i] == eliminate(before[i], row, pivot) }

  claim is_forced(after, known, eliminate(wanted, row, pivot)) == is_forced(before, known, wanted)

  if is_forced(before, known, wanted) {
    prove every contents: Contents {
      if contents & known == 0 and is_possible(after, contents) {
        not xor_of(eliminate(wanted, row, pivot), contents)
      }
    } by {
      mended_obeys(contents, row, known)
      prove every i in 0..after.size { not xor_of(before[i], mended(contents, row, known)) } by {
        mended_keeps_sum(before[i], contents, row, known)
      }

      mended_keeps_sum(wanted, contents, row, known)
    }
  } else if is_forced(after, known, eliminate(wanted, row, pivot)) {
    prove every contents: Contents {
      if contents & known == 0 and is_possible(before, contents) { not xor_of(wanted, contents) }
    } by {
      prove every i in 0..after.size { not xor_of(after[i], contents) } by {
        eliminating_keeps_sum(before[i], row, pivot, contents)
      }
    }
  }
}

// ## A combination rebuilds every byte

proof fn bytes_regroup(a: u8, b: u8, c: u8) {
  claim (a ^ b) ^ c == (a ^ c) ^ b and (a ^ b) ^ c == a ^ (b ^ c) and a ^ b == (a ^ c) ^ (b ^ c)
}

proof fn xor_below_of_sets(
  end: Int,
  a: FragmentSet,
  b: FragmentSet,
  originals: Originals,
  at: Int,
) {
  claim xor_below(end, a ^ b, originals, at)
    == xor_below(end, a, originals, at) ^ xor_below(end, b, originals, at)

  if 0 < end <= max_fragments {
    xor_below_of_sets(end - 1, a, b, originals, at)
    prove has(a ^ b, end - 1) == (has(a, end - 1) != has(b, end - 1))
    bytes_regroup(
      xor_below(end - 1, a, originals, at),
      xor_below(end - 1, b, originals, at),
      originals[end - 1].get(at) else 0,
    )
  }
}

proof fn xor_below_of_one(end: Int, position: Position, originals: Originals, at: Int) {
  require end <= max_fragments, 0 <= at < originals[position].size
  claim xor_below(end, only(position), originals, at)
    == if position < end { originals[position][at] } else { 0 }

  if end > 0 { xor_below_of_one(end - 1, position, originals, at) }
}

// A set and one more fragment add up to zero just when the set adds up to that fragment.
pub proof fn xor_at_with_one(set: FragmentSet, position: Position, originals: Originals, at: Int) {
  require 0 <= at < originals[position].size
  claim (xor_at(set ^ only(position), originals, at) == 0)
    == (xor_at(set, originals, at) == originals[position][at])

  xor_below_of_sets(max_fragments, set, only(position), originals, at)
  xor_below_of_one(max_fragments, position, originals, at)
}

pub proof fn combination_is_zero_at(
  equations: [FragmentSet],
  set: FragmentSet,
  originals: Originals,
  at: Int,
) {
  require is_combination(equations, set)
  require every equation in equations { xor_at(equation, originals, at) == 0 }
  claim xor_at(set, originals, at) == 0

  last = equations.last() else {
    xor_below_of_sets(max_fragments, 0, 0, originals, at)
    return
  }

  others = equations[..equations.size - 1]
  if is_combination(others, set) {
    combination_is_zero_at(others, set, originals, at)
  } else {
    combination_is_zero_at(others, set ^ last, originals, at)
    xor_below_of_sets(max_fragments, set, last, originals, at)
  }
}
