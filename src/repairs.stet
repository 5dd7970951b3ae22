// The repairs that are open, from the report of a loss or of damage until the replacement has the
// fragment.
part of state

// A repair may hold 17 stripes of each helper's in memory.
const max_repairs_per_reporter = 100

// A change holds the rows that it removes in memory, and other writers wait for it. So a closed
// repair's stripes are removed a few at a time.
const stripes_per_sweep = 8

// The collection, and the fragment that's lost or damaged.
pub type RepairKey = (Name, Position)

// Tells a repair's stripes from those of an earlier repair of the same fragment.
pub type RepairId = Text

data Repair {
  id: RepairId,
  reporter: Name,
  replacement: Name,
  damaged: Runs?,  // It wants these stripes, or all of them if the fragment is lost.
  rebuilt: Runs,   // These stripes are saved.
}

Repair is store.Row {
  version = 2

  fn upgrade(take old: RepairV1) -> Repair {
    Repair {
      id: old.id,
      reporter: old.reporter,
      replacement: old.replacement,
      damaged: none,
      rebuilt: Runs.below(old.rebuilt),
    }
  }
}

// From when stripes were rebuilt in order, and `rebuilt` was their number.
data RepairV1 { id: RepairId, reporter: Name, replacement: Name, rebuilt: Size = 0 }

RepairV1 is store.Row

// A repair that's over, but whose stripes haven't all been removed yet.
data ClosedRepair {}

data RepairIndexes { reporter: store.Index<Name> }

RepairIndexes is store.Indexes<RepairKey, Repair> {
  fn add_keys(edit self, _key: RepairKey, repair: Repair) { @reporter.add(repair.reporter) }
}

fn State.key_of(self, target: Target) -> RepairKey {
  claim if succeeds {
    result.0 == target.collection
      and @collections.row(result.0)?.fragments.get(result.1)?.name == target.fragment
  }

  (target.collection, @collection(target.collection).position_of(target.fragment))
}

spec fn State.repair_of(self, target: Target) -> Repair? {
  collection = try @collections.row(target.collection)
  position = try collection.fragments.find_where(fragment => fragment.name == target.fragment)
  @repairs.row((target.collection, position))
}

spec fn State.is_curator(self, library: Name, name: Name) -> Bool {
  @collections.row(name)?.curator == library
}

spec fn State.keeps(self, library: Name, target: Target) -> Bool {
  @collections.row(target.collection) is some(collection)
    and collection.fragments.any(it => it.name == target.fragment and it.keeper == library)
}

fn State.repair(self, key: RepairKey) -> Repair { @repairs.get(key) else fail Rejection.missing }

spec fn State.is_lost(self, key: RepairKey) -> Bool {
  @repairs.row(key) is some(repair) and repair.damaged is none
}

spec fn State.is_damaged(self, key: RepairKey, stripe: Stripe) -> Bool {
  @repairs.row(key)?.damaged is some(stripes) and stripes.contains(stripe)
}

// The fragments that aren't lost, though they may be damaged.
fn State.survivors(self, name: Name) -> FragmentSet {
  claim succeeds == (@collections.row(name) is not none)
  claim if succeeds { @are_survivors(name, result) }

  var survivors: FragmentSet = 0
  for position in 0..@collection(name).fragments.size {
    invariant every other: Position {
      parity.has(survivors, other) == (other < position and not @is_lost((name, other)))
    }

    is_lost = @repairs.get((name, position)) is some(repair) and repair.damaged is none
    if not is_lost { survivors |= parity.only(position) }
  }

  survivors
}

spec fn State.are_survivors(self, name: Name, set: FragmentSet) -> Bool {
  @collections.row(name) is some(collection) and every position: Position {
    parity.has(set, position)
      == (position < collection.fragments.size and not @is_lost((name, position)))
  }
}

fn State.damage(self, name: Name) -> Damage {
  claim @is_damage_of(name, result)

  var by_position = List<Runs>()
  for position in 0..max_fragments {
    invariant by_position.size == position and every done in 0..position {
      every stripe: Stripe {
        by_position[done].contains(stripe) == @is_damaged((name, done), stripe)
      }
    }

    by_position.push(@repairs.get((name, position))?.damaged else Runs())
  }

  Damage(by_position)
}

spec fn State.is_damage_of(self, name: Name, damage: Damage) -> Bool {
  every position: Position {
    every stripe: Stripe {
      damage.covers(position, stripe) == @is_damaged((name, position), stripe)
    }
  }
}

fn State.tally(self, key: RepairKey) -> Tally {
  claim succeeds == (@repairs.row(key) is not none and @collections.row(key.0) is not none)
  claim if succeeds { @is_tally_of(key, result) }

  stripe_count = Size(@collection(key.0).stripe_count())
  repair = @repair(key)
  Tally { wanted: repair.damaged else Runs.below(stripe_count), rebuilt: repair.rebuilt }
}

spec fn State.is_tally_of(self, key: RepairKey, tally: Tally) -> Bool {
  every stripe: Int {
    tally.wanted.contains(stripe) == @wants(key, stripe)
      and tally.rebuilt.contains(stripe) == @has_rebuilt(key, stripe)
  }
}

spec fn State.wants(self, key: RepairKey, stripe: Int) -> Bool {
  repair = @repairs.row(key) else return false
  if repair.damaged is some(stripes) { return stripes.contains(stripe) }
  @collections.row(key.0) is some(collection) and 0 <= stripe < collection.stripe_count()
}

spec fn State.has_rebuilt(self, key: RepairKey, stripe: Int) -> Bool {
  @repairs.row(key) is some(repair) and repair.rebuilt.contains(stripe)
}

spec fn State.lacks(self, key: RepairKey, stripe: Int) -> Bool {
  @wants(key, stripe) and not @has_rebuilt(key, stripe)
}

spec fn State.is_rebuilt(self, key: RepairKey) -> Bool {
  @repairs.row(key) is not none and every stripe: Int { not @lacks(key, stripe) }
}

// Whether the library is the replacement for any of that collection's fragments.
fn State.is_replacement(self, library: Name, name: Name) -> Bool {
  claim result == any position: Position { @repairs.row((name, position))?.replacement == library }

  for position in 0..max_fragments {
    if @repairs.get((name, position))?.replacement == library { return true }
  }

  false
}

// Whether the library keeps another fragment of that collection, or is already replacing one.
fn State.is_taken(self, library: Name, key: RepairKey) -> Bool {
  (name, lost) = key
  if @collection(name).kept_by(library) is some(kept) and kept != lost { return true }
  @is_replacement(library, name)
}

// ## Opening, redirecting and closing

// The libraries that are members now. One that has left may still be a curator, keeper or reporter.
pub type Members = Set<Text>

// Whether the library may act for that fragment, as its collection's curator and `entitled` may.
fn State.may_act(self, library: Name, key: RepairKey, entitled: Name, members: Members) -> Bool {
  collection = @collection(key.0)
  if library == collection.curator or library == entitled { return true }
  if members.has(collection.curator) or members.has(entitled) { return false }
  collection.kept_by(library) is some(kept) and kept != key.1
}

// The curator has left, and the library keeps another fragment of the collection.
spec fn State.can_stand_in(self, library: Name, target: Target, members: Members) -> Bool {
  @collections.row(target.collection) is some(collection)
    and not members.has(collection.curator)
    and collection.fragments.any(it => it.keeper == library and it.name != target.fragment)
}

spec fn State.may_report_loss(self, library: Name, target: Target, members: Members) -> Bool {
  @is_curator(library, target.collection)
    or @keeps(library, target)
    or (@can_stand_in(library, target, members) and @keeper_has_left(target, members))
}

spec fn State.keeper_has_left(self, target: Target, members: Members) -> Bool {
  @collections.row(target.collection) is some(collection)
    and collection.fragments.any(it => it.name == target.fragment and not members.has(it.keeper))
}

pub fn State.report_loss(
  edit self,
  caller: Name,
  target: Target,
  replacement: Name,
  id: RepairId,
  members: Members,
) {
  claim @keeps_replacements_of(old self) and @keeps_pieces_of(old self)
  claim if fails Rejection.forbidden { not (old self).may_report_loss(caller, target, members) }
  claim if succeeds {
    (old self).may_report_loss(caller, target, members)
      and @repair_of(target) is some(repair)
      and repair == Repair { id, reporter: caller, replacement, damaged: none, rebuilt: Runs() }
  }

  key = @key_of(target)
  keeper = @collection(key.0).fragments[key.1].keeper
  if not @may_act(caller, key, keeper, members) { fail Rejection.forbidden }
  @open(key, Repair { id, reporter: caller, replacement, damaged: none, rebuilt: Runs() })
  dismiss(edit @rounds, key, @survivors(key.0))
}

// Returns the fragment's keeper, who is its replacement.
pub fn State.report_damage(
  edit self,
  caller: Name,
  target: Target,
  stripes: Runs,
  id: RepairId,
) -> Name {
  claim @keeps_replacements_of(old self)
  claim if succeeds {
    (@is_curator(caller, target.collection) or @keeps(caller, target))
      and @keeps(result, target)
      and @repair_of(target) is some(repair)
      and repair
        == Repair { id, reporter: caller, replacement: result, damaged: stripes, rebuilt: Runs() }
  }

  key = @key_of(target)
  collection = @collection(key.0)
  if stripes.first_in(Size(collection.stripe_count())) is not none { fail Rejection.range }

  keeper = collection.fragments[key.1].keeper
  if caller != collection.curator and caller != keeper { fail Rejection.forbidden }
  @open(key, Repair {
    id,
    reporter: caller,
    replacement: keeper,
    damaged: stripes,
    rebuilt: Runs(),
  })

  replan(edit @rounds, key.0, @damage(key.0))
  keeper
}

fn State.open(edit self, key: RepairKey, take repair: Repair) {
  (name, lost) = key
  Repair { id, reporter: caller, replacement, .. } = repair
  collection = @collection(name)
  if collection.recorded < collection.stripe_count() { fail Rejection.incomplete }
  if @repairs.has((name, lost)) { fail Rejection.exists }
  if @is_taken(replacement, key) { fail Rejection.keeper }
  if @repairs.count_by(it => it.reporter, caller) >= max_repairs_per_reporter {
    fail Rejection.quota
  }

  if @closed_repairs.has(id) or @repairs.all().values().any(it => it.id == id) {
    panic("a repair's id is new")
  }

  @repairs.insert(key, repair)
}

// A lost fragment's keeper can't go on helping with the collection's other repairs.
fn dismiss(edit rounds: Rounds, lost: RepairKey, survivors: FragmentSet) {
  claim every key: RepairKey { is_dismissed(rounds, old rounds, key, lost, max_fragments) }

  for position in 0..max_fragments {
    // The rounds below this position are done, and the rest are as they were.
    invariant every key: RepairKey { is_dismissed(rounds, old rounds, key, lost, position) }

    _ = rounds.update((lost.0, position), round => round.lose(lost.1, survivors))
  }
}

// That collection's rounds below `end` have lost the one offer but no piece. No other is touched.
spec fn is_dismissed(
  rounds: Rounds,
  before: Rounds,
  key: RepairKey,
  lost: RepairKey,
  end: Int,
) -> Bool {
  if key.0 == lost.0 and key.1 < end and before.row(key) is some(was) {
    rounds.row(key) is some(round)
      and round.continues(was)
      and identical(round.board.damage, was.board.damage)
      and round.board.offers.fragments == was.board.offers.fragments & ~parity.only(lost.1)
  } else {
    identical(rounds.row(key), before.row(key))
  }
}

// Tells each of the collection's rounds what's damaged now.
fn replan(edit rounds: Rounds, name: Name, damage: Damage) {
  claim every key: RepairKey {
    is_replanned(rounds, old rounds, key, name, damage, max_fragments)
  }

  for position in 0..max_fragments {
    // The rounds below this position are done, and the rest are as they were.
    invariant every key: RepairKey {
      is_replanned(rounds, old rounds, key, name, damage, position)
    }

    _ = rounds.update((name, position), round => round.set_damage(damage))
  }
}

// That collection's rounds below `end` know of the damage, and have lost no offer and no piece. No
// other is touched.
spec fn is_replanned(
  rounds: Rounds,
  before: Rounds,
  key: RepairKey,
  name: Name,
  damage: Damage,
  end: Int,
) -> Bool {
  if key.0 == name and key.1 < end and before.row(key) is some(was) {
    rounds.row(key) is some(round)
      and round.continues(was)
      and identical(round.board.damage, damage)
      and identical(round.board.offers, was.board.offers)
  } else {
    identical(rounds.row(key), before.row(key))
  }
}

// The stripes are saved under the repair's id, and its round doesn't know who they're for, so both
// carry over to the new replacement.
pub fn State.redirect(
  edit self,
  caller: Name,
  target: Target,
  replacement: Name,
  members: Members,
) {
  claim succeeds
    == ((old self).may_redirect(caller, target, members)
      and (old self).can_be_named(replacement, target))
  claim if fails { identical(self, old self) }

  // That repair has the new replacement, and nothing else changes. So no stripe is lost, and each
  // round has the offers, requests, deadlines, pieces, failures and skips that it had.
  claim identical(self, State { ..old self, repairs: @repairs })
  claim if succeeds {
    @key_of(target) returns named and every key: RepairKey {
      if key == named {
        (old @repairs).row(key) is some(was) and @repairs.row(key) == Repair { ..was, replacement }
      } else {
        @repairs.row(key) == (old @repairs).row(key)
      }
    }
  }

  key = @key_of(target)
  repair = @repair(key)
  if not @may_act(caller, key, repair.reporter, members) or repair.damaged is not none {
    fail Rejection.forbidden
  }

  if replacement == repair.replacement { return }
  if @is_taken(replacement, key) { fail Rejection.keeper }

  @repairs.put(key, Repair { ..repair, replacement })
}

spec fn State.may_redirect(self, library: Name, target: Target, members: Members) -> Bool {
  @is_in_charge(library, target, members)
    and @repair_of(target) is some(repair)
    and repair.damaged is none
}

spec fn State.is_in_charge(self, library: Name, target: Target, members: Members) -> Bool {
  @repair_of(target) is some(repair)
    and (library == repair.reporter
      or @is_curator(library, target.collection)
      or (@can_stand_in(library, target, members) and not members.has(repair.reporter)))
}

// The library is that fragment's replacement already, or has no part in any other fragment.
spec fn State.can_be_named(self, library: Name, target: Target) -> Bool {
  collection = @collections.row(target.collection) else return false
  @repair_of(target)?.replacement == library or every position: Position {
    @repairs.row((target.collection, position))?.replacement != library
      and (collection.fragments.get(position) is not some(fragment)
        or fragment.keeper != library
        or fragment.name == target.fragment)
  }
}

// The fragment stays with its old keeper.
pub fn State.cancel(edit self, caller: Name, target: Target, members: Members) {
  claim @keeps_replacements_of(old self)
  claim succeeds == (old self).is_in_charge(caller, target, members)
  claim if succeeds { @repair_of(target) is none }

  key = @key_of(target)
  if not @may_act(caller, key, @repair(key).reporter, members) { fail Rejection.forbidden }
  @close(key)
}

// The replacement has downloaded the fragment, and is its keeper from now on.
pub fn State.finish(edit self, caller: Name, target: Target) {
  claim @keeps_replacements_of(old self)
  claim if succeeds {
    (old self).repair_of(target)?.replacement == caller and @keeps(caller, target)
  }

  // Every wanted stripe has been rebuilt, even if the fragment stays with the same keeper.
  claim if succeeds and (old self).is_valid() {
    (old self).key_of(target) returns named and (old self).is_rebuilt(named)
  }

  claim if fails Rejection.insufficient { (old self).is_rightly_refused(target, :insufficient) }
  claim if fails Rejection.unrecoverable { (old self).is_rightly_refused(target, :unrecoverable) }
  claim if fails Rejection.mismatch { (old self).is_rightly_refused(target, :mismatch) }
  claim if fails Rejection.unreadable { (old self).is_rightly_refused(target, :unreadable) }

  key = @key_of(target)
  repair = @repair(key)
  var collection = @collection(target.collection)
  if caller != repair.replacement { fail Rejection.forbidden }
  match @progress(key) {
    :collecting(_, _) => fail Rejection.pending
    :waiting(outlook) => fail refusal_for(outlook)
    :rebuilt => {}
  }

  // allow(slow-guard): it compares max_fragments names at most, once for each repair.
  collection.hand_over(key.1, caller)
  @collections.put(target.collection, collection)
  @close(key)
}

fn State.close(edit self, key: RepairKey) {
  claim if succeeds and (old self).has_fitting_rounds() { @has_fitting_rounds() }

  @closed_repairs.insert(@repair(key).id, ClosedRepair {})
  @repairs.remove(key)
  @rounds.remove(key)
  replan(edit @rounds, key.0, @damage(key.0))
}

// Returns a closed repair that may still have stripes, and isn't one of those.
pub fn State.next_to_sweep(self, passed_over: Set<RepairId>) -> RepairId? {
  @closed_repairs.all()
    .limit(passed_over.size + 1)
    .keys()
    .first_where(id => not passed_over.has(id))
}

pub fn State.sweep(edit self, id: RepairId) {
  claim @keeps_replacements_of(old self)

  if not @closed_repairs.has(id) { return }
  removed = @stripes.remove_range(:under(id), limit: stripes_per_sweep)
  if removed.size < stripes_per_sweep { @closed_repairs.remove(id) }
}

// ## Downloading

pub fn State.download(self, caller: Name, target: Target, stripe: Stripe) -> List<u8> {
  claim if succeeds { @may_serve(caller, target, stripe, result) }

  // The replacement is never refused a stripe that's counted as rebuilt.
  claim if @is_valid()
      and @repair_of(target) is some(open)
      and open.replacement == caller
      and open.rebuilt.contains(stripe) {
    succeeds
  }

  claim if fails Rejection.insufficient { @is_rightly_denied(target, stripe, :insufficient) }
  claim if fails Rejection.unrecoverable { @is_rightly_denied(target, stripe, :unrecoverable) }
  claim if fails Rejection.mismatch { @is_rightly_denied(target, stripe, :mismatch) }
  claim if fails Rejection.unreadable { @is_rightly_denied(target, stripe, :unreadable) }

  key = @key_of(target)
  repair = @repair(key)
  if caller != repair.replacement { fail Rejection.forbidden }
  if not @tally(key).wanted.has(stripe) { fail Rejection.range }
  if not repair.rebuilt.has(stripe) { fail refusal_for(@outlook(key, stripe)) }

  // It matched when it was saved, but it may have been on the disk for a long time since.
  saved = @stripes.get((repair.id, stripe)) else panic("each rebuilt stripe is saved")
  if not @record_of(target.collection, stripe).matches(key.1, saved.bytes) {
    fail Rejection.mismatch
  }

  saved.bytes
}

// The library is that fragment's replacement, and the bytes have the checksum that's recorded for
// it.
spec fn State.may_serve(self, library: Name, target: Target, stripe: Stripe, bytes: [u8]) -> Bool {
  collection = @collections.row(target.collection) else return false
  checksums = @checksums.row((target.collection, stripe)) else return false
  any position in 0..collection.fragments.size {
    collection.fragments[position].name == target.fragment
      and @repairs.row((target.collection, position))?.replacement == library
      and checksums.by_position.get(position) == sha256.sha256(bytes)
  }
}

fn refusal_for(outlook: Outlook) -> Rejection {
  match outlook {
    :calling | :workable => :pending
    :insufficient => :insufficient
    :unrecoverable => :unrecoverable
    :mismatch => :mismatch
    :unreadable => :unreadable
  }
}

spec fn State.is_rightly_refused(self, target: Target, outlook: Outlook) -> Bool {
  not @is_valid() or (@key_of(target) returns key and @is_true_of(key, :waiting(outlook)))
}

spec fn State.is_rightly_denied(self, target: Target, stripe: Stripe, outlook: Outlook) -> Bool {
  not @is_valid() or (@key_of(target) returns key and @is_true_in(key, stripe, outlook))
}

// ## Reporting

// How one missing stripe stands.
pub type Outlook =
  | calling        // The libraries still have time to call in.
  | workable       // Helpers can be chosen for it.
  | insufficient   // What's on offer doesn't determine it.
  | unrecoverable  // Nor would all of the surviving fragments that aren't damaged in it.
  | mismatch       // A set has failed, and none is left to choose.
  | unreadable     // The server has found that it can't read its checksums.

pub type Progress =
  | collecting(cost: Int, helpers: List<Name>)  // The cost is for the rest of the stripe in hand.
  | waiting(Outlook)                            // None is in hand, and this is the lowest missing.
  | rebuilt

pub data Status { replacement: Name, rebuilt: Int, wanted: Int, progress: Progress }

pub fn State.status(self, target: Target) -> Status {
  claim if succeeds and @is_valid() {
    @key_of(target) returns named
      and (any counted: Tally {
        @is_tally_of(named, counted)
          and counted.rebuilt.has_count(result.rebuilt)
          and counted.wanted.has_count(result.wanted)
      })
      and @is_true_of(named, result.progress)
  }

  key = @key_of(target)
  tally = @tally(key)
  Status {
    replacement: @repair(key).replacement,
    rebuilt: tally.rebuilt.count(),
    wanted: tally.wanted.count(),
    progress: @progress(key),
  }
}

pub fn State.missing(self, target: Target) -> List<Run> {
  claim succeeds == (@repair_of(target) is not none)
  claim if succeeds {
    @key_of(target) returns key and every stripe: Int {
      @lacks(key, stripe) == any run in result { run.contains(stripe) }
    }
  }

  @tally(@key_of(target)).missing()
}

fn State.progress(self, key: RepairKey) -> Progress {
  claim if succeeds and @is_valid() { @is_true_of(key, result) }

  lowest = @tally(key).first_missing() else return :rebuilt
  if @rounds.get(key) is some(round)
      and round.in_hand() is some(assembly)
      and assembly.plan is :collecting(helpers) {
    proof if round.phase is :collecting(held) { workable_is_determined(round.board, held) }
    return :collecting(assembly.sources.cost(helpers), @collection(key.0).names_of(helpers))
  }

  :waiting(@outlook(key, Stripe(lowest)))
}

fn State.outlook(self, key: RepairKey, stripe: Stripe) -> Outlook {
  claim if succeeds and @is_valid() and @lacks(key, stripe) { @is_true_in(key, stripe, result) }

  (name, lost) = key
  collection = @collection(name)
  survivors = @survivors(name)
  if @rounds.get(key) is some(round) and round.phase is not :calling {
    proof if round.board.tally.lacks(stripe) { workable_is_determined(round.board, stripe) }
    if round.board.is_workable(stripe) { return :workable }
    if round.board.unreadable.has(stripe) { return :unreadable }
    if round.board.begun.get(stripe)?.plan is some(:mismatch) { return :mismatch }
    sound = survivors & ~round.board.damage.at(stripe)
    return if collection.can_rebuild(lost, sound) { :insufficient } else { :unrecoverable }
  }

  if collection.can_rebuild(lost, survivors) { :calling } else { :unrecoverable }
}

spec fn State.is_true_of(self, key: RepairKey, progress: Progress) -> Bool {
  phase = @rounds.row(key)?.phase
  (progress is :rebuilt) == @is_rebuilt(key) and match progress {
    :collecting(_, _) => phase is some(:collecting(held)) and @is_true_in(key, held, :workable)
    :waiting(outlook) => phase is not some(:collecting(_))
      and outlook is not :workable
      and any lowest: Stripe {
        @is_lowest(key, lowest) and @is_true_in(key, lowest, outlook)
      }
    :rebuilt => true
  }
}

spec fn State.is_lowest(self, key: RepairKey, stripe: Stripe) -> Bool {
  @lacks(key, stripe) and every lower: Int { lower >= stripe or not @lacks(key, lower) }
}

// What each word says about a stripe and the registered layout.
spec fn State.is_true_in(self, key: RepairKey, stripe: Stripe, outlook: Outlook) -> Bool {
  collection = @collections.row(key.0) else return false
  round = @rounds.row(key)
  can_go_on = round is some(live) and collection.is_determined(key.1, live.board.available(stripe))
  is_calling = round?.phase is (none | some(:calling))
  match outlook {
    :calling => is_calling and @survivors_suffice(key, none, true)
    :workable => can_go_on
    :insufficient => not can_go_on and @survivors_suffice(key, stripe, true)
    :unrecoverable => @survivors_suffice(key, if is_calling { none } else { stripe }, false)
    :mismatch => round is some(stuck)
      and stuck.board.begun.get(stripe) is some(assembly)
      and not assembly.sources.failed.is_empty()
      and assembly.has_none_left(stuck.board.available(stripe))
    :unreadable => round is some(marked) and marked.board.unreadable.contains(stripe)
  }
}

// Whether `answer` is the truth about whether the surviving fragments determine the lost one. If
// there's a stripe, those that are damaged in it don't count.
spec fn State.survivors_suffice(self, key: RepairKey, stripe: Stripe?, answer: Bool) -> Bool {
  @collections.row(key.0) is some(collection) and any set: FragmentSet {
    collection.is_determined(key.1, set) == answer and every position: Position {
      parity.has(set, position)
        == (position < collection.fragments.size
          and not @is_lost((key.0, position))
          and not (stripe is some(it) and @is_damaged((key.0, position), it)))
    }
  }
}

// The repairs for which a library is the replacement, or the collection's curator or a keeper.
pub fn State.repairs_involving(self, library: Name) -> List<Target> {
  var targets = List<Target>()
  for row in @repairs.all() {
    (name, lost) = row.key()
    collection = @collection(name)
    if library == row.value().replacement
        or library == collection.curator
        or collection.kept_by(library) is not none {
      targets.push(Target { collection: name, fragment: collection.fragments[lost].name })
    }
  }

  targets
}
