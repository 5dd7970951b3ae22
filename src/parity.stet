// Sets of a collection's fragments.

pub const max_fragments = 64

// Planning tries every combination of the parity equations, so each one more doubles its time.
pub const max_parities = 16

// Where a fragment is in its collection's list.
pub type Position = Int where 0 <= it < max_fragments

// Has a bit for each position.
pub type FragmentSet = u64

pub fn only(position: Position) -> FragmentSet { u64(1) << position }

pub fn has(set: FragmentSet, position: Position) -> Bool { set & only(position) != 0 }

pub fn positions(set: FragmentSet) -> List<Position> {
  var found = List<Position>()
  for position in 0..max_fragments {
    if has(set, position) { found.push(position) }
  }

  found
}

expect positions(only(0) | only(5) | only(63)) == [0, 5, 63]
