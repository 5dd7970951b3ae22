// Who may send what. Any member may send REGISTER, SHOW, STATUS, MISSING and REPAIRS, and each
// other request has a check here.
part of state

// The libraries that are members now. One that has left may still be a curator, keeper or reporter.
pub type Members = Set<Text>

// ## The sender

// SUMS is for the curator.
inline fn check_may_record(caller: Name, collection: Collection) {
  if caller != collection.curator { fail Rejection.forbidden }
}

// LOST is for the curator or that fragment's keeper.
inline fn State.check_may_report_loss(self, caller: Name, key: RepairKey, members: Members) {
  keeper = @collection(key.0).fragments[key.1].keeper
  if not @may_act(caller, key, keeper, members) { fail Rejection.forbidden }
}

// DAMAGED is for the same two, but nobody stands in for them.
inline fn check_may_report_damage(caller: Name, collection: Collection, position: Position) {
  keeper = collection.fragments[position].keeper
  if caller != collection.curator and caller != keeper { fail Rejection.forbidden }
}

// CANCEL is for the curator or whoever reported the repair.
inline fn State.check_may_cancel(self, caller: Name, key: RepairKey, members: Members) {
  if not @may_act(caller, key, @repair(key).reporter, members) { fail Rejection.forbidden }
}

// REDIRECT is for the same two, and only after a loss.
inline fn State.check_may_redirect(self, caller: Name, key: RepairKey, members: Members) {
  @check_may_cancel(caller, key, members)
  if not @repair(key).is_loss() { fail Rejection.forbidden }
}

// The curator and `entitled` may act for the fragment. Once both have left, the keeper of any other
// fragment may stand in.
fn State.may_act(self, library: Name, key: RepairKey, entitled: Name, members: Members) -> Bool {
  collection = @collection(key.0)
  if library == collection.curator or library == entitled { return true }
  if members.has(collection.curator) or members.has(entitled) { return false }
  collection.kept_by(library) is some(kept) and kept != key.1
}

// GET and KEPT are for the replacement.
inline fn check_may_receive(caller: Name, repair: Repair) {
  if caller != repair.replacement { fail Rejection.forbidden }
}

// OFFER is for a library that keeps one of the collection's fragments, which this returns.
inline fn fragment_to_offer(caller: Name, collection: Collection) -> Position {
  collection.kept_by(caller) else fail Rejection.forbidden
}

// As the offer is made, it still has to keep that fragment, which has to be another that survives.
inline fn check_may_offer(post: Post, collection: Collection, survivors: FragmentSet) {
  can_help = parity.has(survivors, post.position) and post.position != post.repair.1
  if collection.kept_by(post.library) != post.position or not can_help { fail Rejection.forbidden }
}

// ## The libraries that a request names
//
// src/requests.stet makes these checks, since most come before the store is used at all.

// REGISTER's keepers have to be members.
pub fn check_keepers(collection: Collection, members: Members) {
  if not collection.fragments.all(it => members.has(it.keeper)) { fail Rejection.stranger }
}

// So does the replacement that LOST or REDIRECT names, and the keeper that DAMAGED makes one.
pub fn check_replacement(replacement: Name, members: Members) {
  if not members.has(replacement) { fail Rejection.stranger }
}

// ## The rules again, for claims
//
// These are written apart from the checks, so that one slip can't change both.

spec fn State.is_curator(self, library: Name, name: Name) -> Bool {
  @collections.row(name)?.curator == library
}

spec fn State.keeps(self, library: Name, target: Target) -> Bool {
  @collections.row(target.collection) is some(collection)
    and collection.fragments.any(it => it.name == target.fragment and it.keeper == library)
}

spec fn State.may_report_loss(self, library: Name, target: Target, members: Members) -> Bool {
  @is_curator(library, target.collection)
    or @keeps(library, target)
    or (@can_stand_in(library, target, members) and @keeper_has_left(target, members))
}

spec fn State.may_redirect(self, library: Name, target: Target, members: Members) -> Bool {
  @is_in_charge(library, target, members)
    and @repair_of(target) is some(repair)
    and repair.limited_to is none
}

spec fn State.is_in_charge(self, library: Name, target: Target, members: Members) -> Bool {
  @repair_of(target) is some(repair)
    and (library == repair.reporter
      or @is_curator(library, target.collection)
      or (@can_stand_in(library, target, members) and not members.has(repair.reporter)))
}

// The curator has left, and the library keeps another fragment of the collection.
spec fn State.can_stand_in(self, library: Name, target: Target, members: Members) -> Bool {
  @collections.row(target.collection) is some(collection)
    and not members.has(collection.curator)
    and collection.fragments.any(it => it.keeper == library and it.name != target.fragment)
}

spec fn State.keeper_has_left(self, target: Target, members: Members) -> Bool {
  @collections.row(target.collection) is some(collection)
    and collection.fragments.any(it => it.name == target.fragment and not members.has(it.keeper))
}

spec fn State.is_keeper(self, post: Post) -> Bool {
  @collections.row(post.repair.0)?.fragments.get(post.position)?.keeper == post.library
}
