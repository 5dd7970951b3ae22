// Which stripes of a collection's fragments are reported damaged.
import ./collection { Stripe, max_stripes }
import ./parity { FragmentSet, Position, has, max_fragments, only }
import ./runs { Runs }

// Copies share the list, since every round of the collection has one.
pub type Damage { by_position: Frozen<List<Runs>> } where by_position.size == max_fragments

pub fn Damage.new(take by_position: List<Runs>) -> Damage {
  require by_position.size == max_fragments
  claim every position: Position {
    every stripe: Stripe {
      result.covers(position, stripe) == by_position[position].contains(stripe)
    }
  }

  Damage { by_position: Frozen.of(by_position) }
}

pub spec fn Damage.covers(self, position: Position, stripe: Stripe) -> Bool {
  @by_position[position].contains(stripe)
}

// The fragments that are damaged in that stripe.
pub spec fn Damage.fragments(self, stripe: Stripe) -> FragmentSet {
  opaque

  claim every position: Position { has(result, position) == @covers(position, stripe) }

  @fragments_below(max_fragments, stripe)
}

spec fn Damage.fragments_below(self, end: Int, stripe: Stripe) -> FragmentSet {
  claim every position: Position {
    has(result, position) == (position < end <= max_fragments and @covers(position, stripe))
  }

  if not (0 < end <= max_fragments) { return 0 }
  @fragments_below(end - 1, stripe) | (if @covers(end - 1, stripe) { only(end - 1) } else { 0 })
}

// Returns the fragments that are damaged in that stripe.
pub fn Damage.at(self, stripe: Stripe) -> FragmentSet {
  claim result == @fragments(stripe)

  var scan = Scan(self)
  scan.move_to(stripe).damaged
}

// The same fragments are damaged in every stripe from some first one up to `end`.
pub data Stretch { damaged: FragmentSet, end: Size }

// Reads the damage from low stripes to high. Each of 64 fragments may have 1,000 runs, whose ends
// make 128,000 stretches, so it only looks a fragment up where one of its own runs begins or ends.
pub type Scan {
  pub readonly damage: Damage,
  pub readonly stripe: Stripe = 0,
  damaged: FragmentSet = 0,
  ends: [Size; max_fragments] = [0; max_fragments],  // by position, how far `damaged` is right
}
  claim is_right_from(@damage, @stripe, @damaged, @ends)

spec fn is_right_from(
  damage: Damage,
  start: Stripe,
  damaged: FragmentSet,
  ends: [Size; max_fragments],
) -> Bool {
  every position: Position {
    every stripe: Stripe {
      if start <= stripe < ends[position] {
        has(damaged, position) == damage.covers(position, stripe)
      }
    }
  }
}

pub fn Scan.new(take damage: Damage) -> Scan { Scan { damage } }

// Returns the stretch that begins at that stripe.
pub fn Scan.move_to(edit self, stripe: Stripe) -> Stretch {
  require stripe >= @stripe
  claim @stripe == stripe and identical(@damage, old @damage)
  claim result.end > stripe and every other: Stripe {
    if stripe <= other < result.end { @damage.fragments(other) == result.damaged }
  }

  @stripe = stripe
  var end: Size = max_stripes
  for position in 0..max_fragments {
    invariant is_right_from(@damage, stripe, @damaged, @ends)
    invariant end > stripe and every done in 0..position { end <= @ends[done] }

    if @ends[position] <= stripe {
      runs = @damage.by_position[position]
      if runs.has(stripe) {
        @damaged |= only(position)
        @ends[position] = runs.first_out(stripe)
      } else {
        @damaged &= ~only(position)
        @ends[position] = runs.first_in(stripe) else max_stripes
      }
    }

    end = min(end, @ends[position])
  }

  prove every other: Stripe {
    if stripe <= other < end { @damage.fragments(other) == @damaged }
  } by {
    parity.same_members(@damage.fragments(other), @damaged)
  }

  Stretch { damaged: @damaged, end }
}
