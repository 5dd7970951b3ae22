// Opening a repair with LOST or DAMAGED, redirecting it, and closing it with CANCEL or KEPT.
part of state

// Each open repair may hold a stripe's pieces in memory, which are never given up, and a whole
// fragment on the disk.
const max_repairs_per_reporter = 100

// ## Opening

pub fn State.report_loss(
  edit self,
  caller: Name,
  target: Target,
  replacement: Name,
  id: RepairId,
  members: Members,
) {
  claim @keeps_replacements_of(old self) and @keeps_pieces_of(old self)
  claim if fails Rejection.forbidden { not (old self).may_report_loss(caller, target, members) }
  claim if succeeds {
    (old self).may_report_loss(caller, target, members)
      and @repair_of(target) is some(repair)
      and repair == Repair { id, reporter: caller, replacement, limited_to: none, rebuilt: Runs() }
  }

  key = @key_of(target)
  @check_may_report_loss(caller, key, members)
  @open(key, Repair { id, reporter: caller, replacement, limited_to: none, rebuilt: Runs() })
  tell_rounds(edit @rounds, key.0, :loss(key.1, @survivors(key.0)))
}

// Returns the fragment's keeper, who is its replacement.
pub fn State.report_damage(
  edit self,
  caller: Name,
  target: Target,
  stripes: Runs,
  id: RepairId,
) -> Name {
  claim @keeps_replacements_of(old self)
  claim if succeeds {
    (@is_curator(caller, target.collection) or @keeps(caller, target))
      and @keeps(result, target)
      and @repair_of(target) is some(repair)
      and repair == Repair {
        id,
        reporter: caller,
        replacement: result,
        limited_to: stripes,
        rebuilt: Runs(),
      }
  }

  key = @key_of(target)
  collection = @collection(key.0)
  if stripes.first_in(Size(collection.stripe_count())) is not none { fail Rejection.range }

  check_may_report_damage(caller, collection, key.1)
  keeper = collection.fragments[key.1].keeper
  @open(key, Repair {
    id,
    reporter: caller,
    replacement: keeper,
    limited_to: stripes,
    rebuilt: Runs(),
  })

  tell_rounds(edit @rounds, key.0, :damage(@damage(key.0)))
  keeper
}

fn State.open(edit self, key: RepairKey, take repair: Repair) {
  (name, lost) = key
  Repair { id, reporter: caller, replacement, .. } = repair
  collection = @collection(name)
  if collection.recorded < collection.stripe_count() { fail Rejection.incomplete }
  if @repairs.has((name, lost)) { fail Rejection.exists }
  if @is_taken(replacement, key) { fail Rejection.keeper }
  if @repairs.count_by(it => it.reporter, caller) >= max_repairs_per_reporter {
    fail Rejection.quota
  }

  if @closed_repairs.has(id) or @repairs.all().values().any(it => it.id == id) {
    panic("a repair's id is new")
  }

  @repairs.insert(key, repair)
}

// ## Redirecting

// The stripes are saved under the repair's id, and its round doesn't know who they're for, so both
// carry over to the new replacement.
pub fn State.redirect(
  edit self,
  caller: Name,
  target: Target,
  replacement: Name,
  members: Members,
) {
  claim succeeds
    == ((old self).may_redirect(caller, target, members)
      and (old self).can_be_named(replacement, target))
  claim if fails { identical(self, old self) }

  // That repair has the new replacement, and nothing else changes. So no stripe is lost, and each
  // round has the offers, SENDs, deadlines, pieces, failures and skips that it had.
  claim identical(self, State { ..old self, repairs: @repairs })
  claim if succeeds {
    @key_of(target) returns named and every key: RepairKey {
      if key == named {
        (old @repairs).row(key) is some(was) and @repairs.row(key) == Repair { ..was, replacement }
      } else {
        @repairs.row(key) == (old @repairs).row(key)
      }
    }
  }

  key = @key_of(target)
  @check_may_redirect(caller, key, members)
  repair = @repair(key)
  if replacement == repair.replacement { return }
  if @is_taken(replacement, key) { fail Rejection.keeper }

  @repairs.put(key, Repair { ..repair, replacement })
}

// ## Closing

// The fragment stays with its old keeper.
pub fn State.cancel(edit self, caller: Name, target: Target, members: Members) {
  claim @keeps_replacements_of(old self)
  claim succeeds == (old self).is_in_charge(caller, target, members)
  claim if succeeds { @repair_of(target) is none }

  key = @key_of(target)
  @check_may_cancel(caller, key, members)
  @close(key)
}

// The replacement has downloaded the fragment, and is its keeper from now on.
pub fn State.finish(edit self, caller: Name, target: Target) {
  claim @keeps_replacements_of(old self)
  claim if succeeds {
    (old self).repair_of(target)?.replacement == caller and @keeps(caller, target)
  }

  // Every wanted stripe has been rebuilt, even if the fragment stays with the same keeper.
  claim if succeeds and (old self).is_valid() {
    (old self).key_of(target) returns named and (old self).is_rebuilt(named)
  }

  claim if fails Rejection.insufficient { (old self).is_rightly_refused(target, :insufficient) }
  claim if fails Rejection.unrecoverable { (old self).is_rightly_refused(target, :unrecoverable) }
  claim if fails Rejection.mismatch { (old self).is_rightly_refused(target, :mismatch) }
  claim if fails Rejection.unreadable { (old self).is_rightly_refused(target, :unreadable) }

  key = @key_of(target)
  check_may_receive(caller, @repair(key))
  var collection = @collection(target.collection)
  match @progress(key) {
    :collecting(_, _) => fail Rejection.pending
    :waiting(outlook) => fail refusal_for(outlook)
    :rebuilt => {}
  }

  // allow(slow-guard): it compares max_fragments names at most, once for each repair.
  collection.hand_over(key.1, caller)
  @collections.put(target.collection, collection)
  @close(key)
}

fn State.close(edit self, key: RepairKey) {
  claim if succeeds and (old self).has_fitting_rounds() { @has_fitting_rounds() }

  @closed_repairs.insert(@repair(key).id, ClosedRepair {})
  @repairs.remove(key)
  @rounds.remove(key)
  tell_rounds(edit @rounds, key.0, :damage(@damage(key.0)))
}

// ## One fragment for each library

// Whether the library keeps another fragment of that collection, or is already replacing one.
fn State.is_taken(self, library: Name, key: RepairKey) -> Bool {
  (name, lost) = key
  if @collection(name).kept_by(library) is some(kept) and kept != lost { return true }
  @is_replacement(library, name)
}

// Whether the library is the replacement for any of that collection's fragments.
fn State.is_replacement(self, library: Name, name: Name) -> Bool {
  claim result == any position: Position { @repairs.row((name, position))?.replacement == library }

  for position in 0..max_fragments {
    if @repairs.get((name, position))?.replacement == library { return true }
  }

  false
}

// The library is that fragment's replacement already, or has no part in any other fragment.
spec fn State.can_be_named(self, library: Name, target: Target) -> Bool {
  collection = @collections.row(target.collection) else return false
  @repair_of(target)?.replacement == library or every position: Position {
    @repairs.row((target.collection, position))?.replacement != library
      and (collection.fragments.get(position) is not some(fragment)
        or fragment.keeper != library
        or fragment.name == target.fragment)
  }
}
