// The stored data. Its parts in state/ have all that can be done with a repair.
part state/access
part state/downloads
part state/integrity
part state/lifecycle
part state/memory
part state/news
part state/posts
part state/privacy
part state/repairs
part state/status
part state/sweeping

import sha256
import server/saved_state
import server/store
import ./assembly { Piece, Record }
import ./board { workable_is_determined }
import ./collection { Checksum, Collection, Name, Stripe, equations_of }
import ./damage { Damage }
import ./parity { FragmentSet, Position, max_fragments }
import ./planner { Cost }
import ./protocol { Target }
import ./rejection { Rejection }
import ./round { Send, Round, Seat, somebody_is_asked }
import ./runs { Run, Runs, Tally }

// Every collection is kept in memory, and none is ever removed.
const max_collections_per_curator = 1_000

data CollectionIndexes { curator: store.Index<Name> }

CollectionIndexes is store.Indexes<Name, Collection> {
  fn add_keys(edit self, _name: Name, collection: Collection) { @curator.add(collection.curator) }
}

// One stripe's checksums, in the order of the collection's fragments.
data Checksums { by_position: List<Checksum> }

data RebuiltStripe { bytes: List<u8> }

pub type State {
  collections: store.Table<Name, Collection, store.InMemory, CollectionIndexes> = store.Table(),
  checksums: store.Table<(Name, Stripe), Checksums, store.OnDisk> = store.Table(),
  repairs: store.Table<RepairKey, Repair, store.InMemory, RepairIndexes> = store.Table(),
  stripes: store.Table<(RepairId, Stripe), RebuiltStripe, store.OnDisk> = store.Table(),
  closed_repairs: store.Table<RepairId, ClosedRepair> = store.Table(),

  // A round lasts from a repair's first offer until it's rebuilt or closed, even with no helper
  // connected. These aren't saved, so a restart loses the unfinished stripes' pieces.
  rounds: Rounds = store.Table(),
}

type Rounds = store.Table<RepairKey, Round, store.Unsaved>

pub State is store.Tables

pub const database = saved_state.Database<State>.new()

// ## Collections

pub fn State.collection(self, name: Name) -> Collection {
  @collections.get(name) else fail Rejection.missing
}

pub fn State.register(edit self, name: Name, take collection: Collection) {
  proved require collection.has_no_blank()
  claim @keeps_replacements_of(old self)
  claim if succeeds { @collections.row(name) == collection }

  if @collections.has(name) { fail Rejection.exists }
  if @collections.count_by(it => it.curator, collection.curator) >= max_collections_per_curator {
    fail Rejection.quota
  }

  @collections.insert(name, collection)
}

// Stripes are recorded in order. Repeating one is harmless, so a curator who got no reply can
// retry.
pub fn State.record(edit self, caller: Name, name: Name, stripe: Stripe, checksums: [Checksum]) {
  claim @keeps_replacements_of(old self)
  claim if succeeds {
    @is_curator(caller, name) and @checksums.row((name, stripe))?.by_position == checksums
  }

  var collection = @collection(name)
  check_may_record(caller, collection)
  if checksums.size != collection.fragments.size { fail Rejection.layout }
  if @checksums.get((name, stripe)) is some(recorded) {
    if recorded.by_position != checksums { fail Rejection.conflict }
    return
  }

  collection.mark_recorded(stripe)
  @collections.put(name, collection)
  @checksums.insert((name, stripe), Checksums { by_position: copy checksums })
}

pub fn State.record_of(self, name: Name, stripe: Stripe) -> Record {
  checksums = @checksums.get((name, stripe)) else panic("a repair has every checksum")
  Record { size: @collection(name).size_of(stripe), checksums: checksums.by_position }
}
