// A preserved collection: its fragments, who keeps each, and how they're cut into stripes.
import server/store
import ./parity { FragmentSet, Position, max_fragments, max_parities }
import ./planner
import ./rejection { Rejection }

pub const max_stripe_size = 1 << 20
pub const max_stripes = 1 << 20

const name_bytes = ascii_set_where(c => c is 'a'..='z' | 'A'..='Z' | '0'..='9' | '-' | '_' | '.')

// The name of a library, a collection or a fragment.
pub type Name = Text where 1 <= it.size <= 64 and it.bytes.all(byte => name_bytes.has(byte))

pub type StripeSize = Int where 1 <= it <= max_stripe_size
pub type FragmentSize = Int where 1 <= it <= max_stripes * max_stripe_size

// Stripes are counted from 0.
pub type Stripe = Int where 0 <= it < max_stripes

// The SHA-256 of one stripe of one fragment.
pub type Checksum = [u8; 32]

// A parity fragment is the exclusive-or of its `parts`, and a data fragment has none.
pub data Fragment { name: Name, keeper: Name, parts: FragmentSet }

// A fragment as its curator describes it, with its parts by name.
pub data Description { name: Name, keeper: Name, parts: List<Name> }

pub type Collection {
  pub readonly curator: Name,
  pub readonly fragment_size: FragmentSize,  // All of its fragments are the same size.
  pub readonly stripe_size: StripeSize,
  pub readonly fragments: List<Fragment>,
  pub readonly recorded: Size = 0,  // This many of its first stripes have checksums.
} where fragments.size <= max_fragments

pub Collection is store.Row

pub fn Collection.new(
  curator: Name,
  fragment_size: FragmentSize,
  stripe_size: StripeSize,
  descriptions: [Description],
) -> Collection {
  if fragment_size.ceil_div(stripe_size) > max_stripes { fail Rejection.range }

  parities = descriptions.count(description => not description.parts.is_empty())
  if descriptions.size > max_fragments or not (1 <= parities <= max_parities) {
    fail Rejection.layout
  }

  var fragments = List<Fragment>()
  for description in descriptions { fragments.push(resolve(description, fragments)) }
  collection = Collection { curator, fragment_size, stripe_size, fragments }

  // A parity whose parts cancel out is all zeros, and there would be nobody to rebuild it from.
  for position in 0..fragments.size {
    if collection.can_rebuild(position, 0) { fail Rejection.layout }
  }

  collection
}

// A fragment can only be made from earlier ones, so no definition is circular.
fn resolve(description: Description, earlier: [Fragment]) -> Fragment {
  if earlier.any(other => other.name == description.name or other.keeper == description.keeper) {
    fail Rejection.layout
  }

  var parts: FragmentSet = 0
  for name in description.parts {
    position = Position(earlier.find_where(other => other.name == name) else fail Rejection.layout)
    if parity.has(parts, position) { fail Rejection.layout }
    parts |= parity.only(position)
  }

  Fragment { name: description.name, keeper: description.keeper, parts }
}

pub fn Collection.stripe_count(self) -> Int { @fragment_size.ceil_div(@stripe_size) }

// The last stripe may be shorter than the rest.
pub fn Collection.size_of(self, stripe: Stripe) -> Size {
  require stripe < @stripe_count()

  min(@stripe_size, @fragment_size - stripe * @stripe_size)
}

pub fn Collection.mark_recorded(edit self, stripe: Stripe) {
  if stripe >= @stripe_count() { fail Rejection.range }
  if stripe != @recorded { fail Rejection.order }
  @recorded += 1
}

pub fn Collection.hand_over(edit self, position: Position, keeper: Name) {
  @fragments[position].keeper = keeper
}

pub fn Collection.names_of(self, set: FragmentSet) -> List<Name> {
  parity.positions(set).map(position => @fragments[position].name)
}

pub fn Collection.position_of(self, name: Name) -> Position {
  Position(@fragments.find_where(fragment => fragment.name == name) else fail Rejection.missing)
}

// Returns the fragment that a library keeps.
pub fn Collection.kept_by(self, library: Name) -> Position? {
  Position(try @fragments.find_where(fragment => fragment.keeper == library))
}

// Each is a parity fragment together with its parts.
pub fn Collection.equations(self) -> List<FragmentSet> {
  var equations = List<FragmentSet>()
  for position, fragment in @fragments {
    if fragment.parts != 0 { equations.push(fragment.parts | parity.only(position)) }
  }

  equations
}

pub fn Collection.can_rebuild(self, lost: Position, offered: FragmentSet) -> Bool {
  planner.choose(@equations(), lost, planner.Sources { offered }) is not none
}
