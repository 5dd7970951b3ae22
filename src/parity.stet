// Sets of a collection's fragments, and what it means for some of them to determine another.
part proofs/parity

// A FragmentSet has a bit for each.
pub const max_fragments = 64

// Planning tries every combination of the parity equations, so each one more doubles its time.
pub const max_parities = 16

// Where a fragment is in its collection's list.
pub type Position = Int where 0 <= it < max_fragments

// Has a bit for each position.
pub type FragmentSet = u64

pub fn only(position: Position) -> FragmentSet { u64(1) << position }

pub fn has(set: FragmentSet, position: Position) -> Bool { set & only(position) != 0 }

pub fn positions(set: FragmentSet) -> List<Position> {
  var found = List<Position>()
  for position in 0..max_fragments {
    if has(set, position) { found.push(position) }
  }

  found
}

expect positions(only(0) | only(5) | only(63)) == [0, 5, 63]

// Whether the known fragments determine the lost one. This is Gaussian elimination, so it takes a
// few hundred steps where choosing helpers may take 65,536.
pub fn is_determined(equations: [FragmentSet], known: FragmentSet, lost: Position) -> Bool {
  claim result == determines(equations, known, lost)

  var rows = copy equations, wanted = only(lost)
  proof determined_is_forced(equations, known, lost)
  while not rows.is_empty() {
    invariant is_forced(rows, known, wanted) == determines(equations, known, lost)

    spec before = rows
    row = rows.pop() else panic("it isn't empty")
    pivot = lowest_of(row & ~known)
    for done in 0..rows.size { rows[done] = eliminate(rows[done], row, pivot) }

    proof elimination_keeps_forced(before, rows, known, wanted)
    wanted = eliminate(wanted, row, pivot)
  }

  proof forced_by_nothing(rows, known, wanted)
  wanted & ~known == 0
}

fn lowest_of(set: FragmentSet) -> FragmentSet {
  if set == 0 { 0 } else { set & ~(set - 1) }
}

// Uses an equation to take the pivot out of a set, without changing what the set adds up to.
fn eliminate(set: FragmentSet, equation: FragmentSet, pivot: FragmentSet) -> FragmentSet {
  if set & pivot == 0 { set } else { set ^ equation }
}

// ## Terms for claims
//
// Exclusive-or treats every bit of a stripe alike, so claims are about any one bit. `Contents` has
// that bit of each fragment. An equation is a set of fragments whose exclusive-or is zero.

pub type Contents = u64

pub spec fn xor_of(set: FragmentSet, contents: Contents) -> Bool {
  (set & contents).count_ones() % 2 == 1
}

pub spec fn is_possible(equations: [FragmentSet], contents: Contents) -> Bool {
  every equation in equations { not xor_of(equation, contents) }
}

// Whatever the collection holds, the known fragments leave only one value for the lost one.
pub spec fn determines(equations: [FragmentSet], known: FragmentSet, lost: Position) -> Bool {
  every a: Contents {
    every b: Contents {
      if is_possible(equations, a) and is_possible(equations, b) and a & known == b & known {
        has(a, lost) == has(b, lost)
      }
    }
  }
}

// Whatever the collection holds, the exclusive-or of the helpers is the lost fragment.
pub spec fn rebuilds(equations: [FragmentSet], helpers: FragmentSet, lost: Position) -> Bool {
  every contents: Contents {
    if is_possible(equations, contents) { xor_of(helpers, contents) == has(contents, lost) }
  }
}

// ## The same terms for whole stripes

// What one stripe of each fragment really holds, by position.
pub type Originals = [List<u8>; max_fragments]

// The exclusive-or of byte `at` of the fragments in the set.
pub spec fn xor_at(set: FragmentSet, originals: Originals, at: Int) -> u8 {
  xor_below(max_fragments, set, originals, at)
}

// The same, for just the positions below `end`.
pub spec fn xor_below(end: Int, set: FragmentSet, originals: Originals, at: Int) -> u8 {
  if not (0 < end <= max_fragments) { return 0 }
  rest = xor_below(end - 1, set, originals, at)
  if has(set, end - 1) { rest ^ (originals[end - 1].get(at) else 0) } else { rest }
}

pub spec fn obeys(equations: [FragmentSet], originals: Originals, size: Int) -> Bool {
  originals.all(original => original.size == size) and every equation in equations {
    every at in 0..size { xor_at(equation, originals, at) == 0 }
  }
}
