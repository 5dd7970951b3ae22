// A preserved collection: its fragments, who keeps each, and how they're cut into stripes.
part proofs/collection

import server/store
import ./parity {
  Contents, FragmentSet, Originals, Position, determines, has, max_fragments, max_parities, only,
}
import ./rejection { Rejection }

pub const max_stripe_size = 1 << 20
pub const max_stripes = 1 << 20

const name_bytes = ascii_set_where(c => c is 'a'..='z' | 'A'..='Z' | '0'..='9' | '-' | '_' | '.')

// The name of a library, a collection or a fragment.
pub type Name = Text where 1 <= it.size <= 64 and it.bytes.all(byte => name_bytes.has(byte))

pub type StripeSize = Int where 1 <= it <= max_stripe_size
pub type FragmentSize = Int where 1 <= it <= max_stripes * max_stripe_size

// Stripes are counted from 0.
pub type Stripe = Int where 0 <= it < max_stripes

// The SHA-256 of one stripe of one fragment.
pub type Checksum = [u8; 32]

// A parity fragment is the exclusive-or of its `parts`, and a data fragment has none.
pub data Fragment { name: Name, keeper: Name, parts: FragmentSet }

// A fragment as its curator describes it, with its parts by name.
pub data Description { name: Name, keeper: Name, parts: List<Name> }

pub type Collection {
  pub readonly curator: Name,
  pub readonly fragment_size: FragmentSize,  // All of its fragments are the same size.
  pub readonly stripe_size: StripeSize,
  pub readonly fragments: List<Fragment>,
  pub readonly recorded: Size = 0,  // This many of its first stripes have checksums.
} where fragments.size <= max_fragments
  // A parity is made from earlier fragments, so no definition is circular.
  claim every position, fragment in @fragments { fragment.parts >> position == 0 }

  // No two fragments have one name, and no library keeps two.
  // allow(slow-guard): there are max_fragments at most.
  claim are_distinct(@fragments)

pub spec fn are_distinct(fragments: [Fragment]) -> Bool {
  every i, a in fragments {
    every j, b in fragments { i == j or (a.name != b.name and a.keeper != b.keeper) }
  }
}

pub Collection is store.Row

pub fn Collection.new(
  curator: Name,
  fragment_size: FragmentSize,
  stripe_size: StripeSize,
  descriptions: [Description],
) -> Collection {
  claim if succeeds {
    result.curator == curator
      and result.fragment_size == fragment_size
      and result.stripe_size == stripe_size
      and result.recorded == 0
      and result.fragments.size == descriptions.size
      and are_as_described(result.fragments, descriptions)
      and result.has_no_blank()
  }

  if fragment_size.ceil_div(stripe_size) > max_stripes { fail Rejection.range }

  parities = descriptions.count(description => not description.parts.is_empty())
  if descriptions.size > max_fragments or not (1 <= parities <= max_parities) {
    fail Rejection.layout
  }

  var fragments = List<Fragment>()
  for done, description in descriptions {
    invariant fragments.size == done and are_distinct(fragments)

    fragments.push(resolve(description, fragments))
  }

  collection = Collection { curator, fragment_size, stripe_size, fragments }

  // A parity whose parts cancel out is all zeros, and there would be nobody to rebuild it from.
  for position in 0..fragments.size {
    invariant every done in 0..position { not collection.is_determined(done, 0) }

    if collection.can_rebuild(position, 0) { fail Rejection.layout }
  }

  collection
}

fn resolve(description: Description, earlier: [Fragment]) -> Fragment {
  proved require earlier.size < max_fragments and are_distinct(earlier)
  claim if succeeds {
    is_as_described(result, description, earlier)
      and result.parts >> earlier.size == 0
      and every other in earlier { other.name != result.name and other.keeper != result.keeper }
  }

  if earlier.any(other => other.name == description.name or other.keeper == description.keeper) {
    fail Rejection.layout
  }

  var parts: FragmentSet = 0
  for done, name in description.parts {
    invariant are_named(parts, description.parts[..done], earlier)

    position = Position(earlier.find_where(other => other.name == name) else fail Rejection.layout)
    if has(parts, position) { fail Rejection.layout }
    parts |= only(position)
  }

  Fragment { name: description.name, keeper: description.keeper, parts }
}

pub fn Collection.stripe_count(self) -> Int {
  // The stripes cover the whole fragment, and none is empty.
  claim (result - 1) * @stripe_size < @fragment_size <= result * @stripe_size

  @fragment_size.ceil_div(@stripe_size)
}

// The last stripe may be shorter than the rest.
pub fn Collection.size_of(self, stripe: Stripe) -> Size {
  require stripe < @stripe_count()

  min(@stripe_size, @fragment_size - stripe * @stripe_size)
}

pub fn Collection.mark_recorded(edit self, stripe: Stripe) {
  if stripe >= @stripe_count() { fail Rejection.range }
  if stripe != @recorded { fail Rejection.order }
  @recorded += 1
}

pub fn Collection.hand_over(edit self, position: Position, keeper: Name) {
  require every other, fragment in @fragments { other == position or fragment.keeper != keeper }
  claim equations_of(@fragments) == equations_of(old @fragments)

  @fragments[position].keeper = keeper
}

// Whether they differ only in their keepers, and in how many checksums are recorded.
pub fn Collection.has_layout_of(self, other: Collection) -> Bool {
  @curator == other.curator
    and @fragment_size == other.fragment_size
    and @stripe_size == other.stripe_size
    and @fragments.size == other.fragments.size
    and every position, fragment in @fragments {
      fragment.name == other.fragments[position].name
        and fragment.parts == other.fragments[position].parts
    }
}

pub fn Collection.names_of(self, set: FragmentSet) -> List<Name> {
  parity.positions(set).map(position => @fragments[position].name)
}

pub fn Collection.position_of(self, name: Name) -> Position {
  claim succeeds == @fragments.any(fragment => fragment.name == name)
  claim if succeeds { @fragments.get(result)?.name == name }

  Position(@fragments.find_where(fragment => fragment.name == name) else fail Rejection.missing)
}

// Returns the fragment that a library keeps.
pub fn Collection.kept_by(self, library: Name) -> Position? {
  claim every position: Position {
    (result == position) == (@fragments.get(position)?.keeper == library)
  }

  Position(try @fragments.find_where(fragment => fragment.keeper == library))
}

// Each is a parity fragment together with its parts.
pub fn Collection.equations(self) -> List<FragmentSet> {
  claim result == equations_of(@fragments)

  var equations = List<FragmentSet>()
  for position, fragment in @fragments {
    if fragment.parts != 0 { equations.push(fragment.parts | only(position)) }
  }

  equations
}

pub fn Collection.can_rebuild(self, lost: Position, known: FragmentSet) -> Bool {
  claim result == @is_determined(lost, known)

  parity.is_determined(@equations(), known & ~only(lost), lost)
}

// ## What a layout means

// Each fragment has the name, the keeper and the parts that the curator gave it.
pub spec fn are_as_described(fragments: [Fragment], descriptions: [Description]) -> Bool {
  fragments.size <= descriptions.size and every position, fragment in fragments {
    is_as_described(fragment, descriptions[position], fragments[..position])
  }
}

pub spec fn is_as_described(
  fragment: Fragment,
  description: Description,
  earlier: [Fragment],
) -> Bool {
  fragment.name == description.name
    and fragment.keeper == description.keeper
    and are_named(fragment.parts, description.parts, earlier)
}

// The set has just the fragments with those names, and each of the names is one of theirs.
pub spec fn are_named(set: FragmentSet, names: [Name], fragments: [Fragment]) -> Bool {
  (every position: Position {
    has(set, position) == (position < fragments.size and names.has(fragments[position].name))
  })
    and every name in names {
      any fragment in fragments { fragment.name == name }
    }
}

pub spec fn equations_of(fragments: [Fragment]) -> [FragmentSet] {
  last = fragments.last() else return []
  position = fragments.size - 1
  earlier = equations_of(fragments[..position])
  is_parity = last.parts != 0 and position < max_fragments
  if is_parity { earlier + [last.parts | only(position)] } else { earlier }
}

pub spec fn Collection.is_determined(self, lost: Position, known: FragmentSet) -> Bool {
  determines(equations_of(@fragments), known & ~only(lost), lost)
}

// No fragment has to be all zeros, so it takes somebody's help to rebuild any of them.
pub spec fn Collection.has_no_blank(self) -> Bool {
  every position in 0..@fragments.size { not @is_determined(position, 0) }
}

// The equations say just what the layout does: each parity is the exclusive-or of its parts.
pub proof fn equations_match_bits(collection: Collection, contents: Contents) {
  claim parity.is_possible(equations_of(collection.fragments), contents)
    == every position, fragment in collection.fragments {
      fragment.parts == 0 or parity.xor_of(fragment.parts, contents) == has(contents, position)
    }

  equations_are_parities(collection.fragments)
  prove every position, fragment in collection.fragments {
    parity.xor_of(fragment.parts | only(position), contents)
      == (parity.xor_of(fragment.parts, contents) != has(contents, position))
  } by {
    prove fragment.parts | only(position) == fragment.parts ^ only(position)
    parity.xor_of_sets(fragment.parts, only(position), contents)
    parity.xor_of_one(position, contents)
  }
}

// So a stripe whose parities were made properly obeys them, in every byte.
pub proof fn equations_match_bytes(collection: Collection, originals: Originals, size: Size) {
  require originals.all(original => original.size == size)
  require every position, fragment in collection.fragments {
    fragment.parts == 0 or every at in 0..size {
      parity.xor_at(fragment.parts, originals, at) == originals[position][at]
    }
  }

  claim parity.obeys(equations_of(collection.fragments), originals, size)

  equations_are_parities(collection.fragments)
  prove every position, fragment in collection.fragments {
    every at in 0..size {
      fragment.parts == 0 or parity.xor_at(fragment.parts | only(position), originals, at) == 0
    }
  } by {
    prove fragment.parts | only(position) == fragment.parts ^ only(position)
    parity.xor_at_with_one(fragment.parts, position, originals, at)
  }
}
