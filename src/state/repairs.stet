// What's saved of a repair, from the report of a loss or of damage until the replacement has the
// fragment, and what can be read from that.
part of state

// The collection, and the fragment that's lost or damaged.
pub type RepairKey = (Name, Position)

// Tells a repair's stripes from those of an earlier repair of the same fragment.
pub type RepairId = Text

data Repair {
  id: RepairId,
  reporter: Name,
  replacement: Name,
  limited_to: Runs?,  // DAMAGED limits it to the stripes that it names. LOST sets no limit.
  rebuilt: Runs,      // These stripes are saved.
}

Repair is store.Row {
  version = 2
  limited_to as "damaged"

  fn upgrade(take old: RepairV1) -> Repair {
    Repair {
      id: old.id,
      reporter: old.reporter,
      replacement: old.replacement,
      limited_to: none,
      rebuilt: Runs.below(old.rebuilt),
    }
  }
}

fn Repair.is_loss(self) -> Bool { @limited_to is none }

// A lost fragment isn't damaged, so it has none.
fn Repair.damaged_stripes(self) -> Runs { @limited_to else Runs() }

// From when stripes were rebuilt in order, and `rebuilt` was their number.
data RepairV1 { id: RepairId, reporter: Name, replacement: Name, rebuilt: Size = 0 }

RepairV1 is store.Row

data RepairIndexes { reporter: store.Index<Name> }

RepairIndexes is store.Indexes<RepairKey, Repair> {
  fn add_keys(edit self, _key: RepairKey, repair: Repair) { @reporter.add(repair.reporter) }
}

fn State.key_of(self, target: Target) -> RepairKey {
  claim if succeeds {
    result.0 == target.collection
      and @collections.row(result.0)?.fragments.get(result.1)?.name == target.fragment
  }

  (target.collection, @collection(target.collection).position_of(target.fragment))
}

spec fn State.repair_of(self, target: Target) -> Repair? {
  collection = try @collections.row(target.collection)
  position = try collection.fragments.find_where(fragment => fragment.name == target.fragment)
  @repairs.row((target.collection, position))
}

fn State.repair(self, key: RepairKey) -> Repair { @repairs.get(key) else fail Rejection.missing }

spec fn State.is_lost(self, key: RepairKey) -> Bool {
  @repairs.row(key) is some(repair) and repair.limited_to is none
}

spec fn State.is_damaged(self, key: RepairKey, stripe: Stripe) -> Bool {
  @repairs.row(key)?.limited_to is some(stripes) and stripes.contains(stripe)
}

// The fragments that aren't lost, though they may be damaged.
fn State.survivors(self, name: Name) -> FragmentSet {
  claim succeeds == (@collections.row(name) is not none)
  claim if succeeds { @are_survivors(name, result) }

  var survivors: FragmentSet = 0
  for position in 0..@collection(name).fragments.size {
    invariant every other: Position {
      parity.has(survivors, other) == (other < position and not @is_lost((name, other)))
    }

    is_lost = @repairs.get((name, position)) is some(repair) and repair.is_loss()
    if not is_lost { survivors |= parity.only(position) }
  }

  survivors
}

spec fn State.are_survivors(self, name: Name, set: FragmentSet) -> Bool {
  @collections.row(name) is some(collection) and every position: Position {
    parity.has(set, position)
      == (position < collection.fragments.size and not @is_lost((name, position)))
  }
}

fn State.damage(self, name: Name) -> Damage {
  claim @is_damage_of(name, result)

  var by_position = List<Runs>()
  for position in 0..max_fragments {
    invariant by_position.size == position and every done in 0..position {
      every stripe: Stripe {
        by_position[done].contains(stripe) == @is_damaged((name, done), stripe)
      }
    }

    by_position.push(@repairs.get((name, position))?.damaged_stripes() else Runs())
  }

  Damage(by_position)
}

spec fn State.is_damage_of(self, name: Name, damage: Damage) -> Bool {
  every position: Position {
    every stripe: Stripe {
      damage.covers(position, stripe) == @is_damaged((name, position), stripe)
    }
  }
}

fn State.tally(self, key: RepairKey) -> Tally {
  claim succeeds == (@repairs.row(key) is not none and @collections.row(key.0) is not none)
  claim if succeeds { @is_tally_of(key, result) }

  stripe_count = Size(@collection(key.0).stripe_count())
  repair = @repair(key)
  Tally { wanted: repair.limited_to else Runs.below(stripe_count), rebuilt: repair.rebuilt }
}

spec fn State.is_tally_of(self, key: RepairKey, tally: Tally) -> Bool {
  every stripe: Int {
    tally.wanted.contains(stripe) == @wants(key, stripe)
      and tally.rebuilt.contains(stripe) == @has_rebuilt(key, stripe)
  }
}

spec fn State.wants(self, key: RepairKey, stripe: Int) -> Bool {
  repair = @repairs.row(key) else return false
  if repair.limited_to is some(stripes) { return stripes.contains(stripe) }
  @collections.row(key.0) is some(collection) and 0 <= stripe < collection.stripe_count()
}

spec fn State.has_rebuilt(self, key: RepairKey, stripe: Int) -> Bool {
  @repairs.row(key) is some(repair) and repair.rebuilt.contains(stripe)
}

spec fn State.lacks(self, key: RepairKey, stripe: Int) -> Bool {
  @wants(key, stripe) and not @has_rebuilt(key, stripe)
}

spec fn State.is_rebuilt(self, key: RepairKey) -> Bool {
  @repairs.row(key) is not none and every stripe: Int { not @lacks(key, stripe) }
}
