// Who may send what.
part of state

// The libraries that are members now. One that has left may still be a curator, keeper or reporter.
pub type Members = Set<Text>

// Whether the library may act for that fragment, as its collection's curator and `entitled` may.
fn State.may_act(self, library: Name, key: RepairKey, entitled: Name, members: Members) -> Bool {
  collection = @collection(key.0)
  if library == collection.curator or library == entitled { return true }
  if members.has(collection.curator) or members.has(entitled) { return false }
  collection.kept_by(library) is some(kept) and kept != key.1
}

// ## The same rules, for claims

spec fn State.is_curator(self, library: Name, name: Name) -> Bool {
  @collections.row(name)?.curator == library
}

spec fn State.keeps(self, library: Name, target: Target) -> Bool {
  @collections.row(target.collection) is some(collection)
    and collection.fragments.any(it => it.name == target.fragment and it.keeper == library)
}

spec fn State.may_report_loss(self, library: Name, target: Target, members: Members) -> Bool {
  @is_curator(library, target.collection)
    or @keeps(library, target)
    or (@can_stand_in(library, target, members) and @keeper_has_left(target, members))
}

spec fn State.may_redirect(self, library: Name, target: Target, members: Members) -> Bool {
  @is_in_charge(library, target, members)
    and @repair_of(target) is some(repair)
    and repair.damaged is none
}

spec fn State.is_in_charge(self, library: Name, target: Target, members: Members) -> Bool {
  @repair_of(target) is some(repair)
    and (library == repair.reporter
      or @is_curator(library, target.collection)
      or (@can_stand_in(library, target, members) and not members.has(repair.reporter)))
}

// The curator has left, and the library keeps another fragment of the collection.
spec fn State.can_stand_in(self, library: Name, target: Target, members: Members) -> Bool {
  @collections.row(target.collection) is some(collection)
    and not members.has(collection.curator)
    and collection.fragments.any(it => it.keeper == library and it.name != target.fragment)
}

spec fn State.keeper_has_left(self, target: Target, members: Members) -> Bool {
  @collections.row(target.collection) is some(collection)
    and collection.fragments.any(it => it.name == target.fragment and not members.has(it.keeper))
}

spec fn State.is_keeper(self, post: Post) -> Bool {
  @collections.row(post.repair.0)?.fragments.get(post.position)?.keeper == post.library
}
