// The stored data, and the rules that every change to it has to follow.
import server/saved_state
import server/store
import ./collection { Collection, Name }
import ./rejection { Rejection }

const max_collections_per_curator = 1_000

data CollectionIndexes { curator: store.Index<Name> }

CollectionIndexes is store.Indexes<Name, Collection> {
  fn add_keys(edit self, _name: Name, collection: Collection) { @curator.add(collection.curator) }
}

pub type State {
  collections: store.Table<Name, Collection, store.InMemory, CollectionIndexes> = store.Table(),
}

pub State is store.Tables

pub const database = saved_state.Database<State>.new()

pub State is saved_state.Stored {
  // This runs after every change, and nothing is saved if a rule is broken.
  fn rules(_before: State, _after: State, edit _tx: saved_state.Tx) {}
}

// ## Collections

pub fn State.collection(self, name: Name) -> Collection {
  @collections.get(name) else fail Rejection.missing
}

pub fn State.register(edit self, name: Name, take collection: Collection) {
  if @collections.has(name) { fail Rejection.exists }
  if @collections.count_by(it => it.curator, collection.curator) >= max_collections_per_curator {
    fail Rejection.quota
  }

  @collections.insert(name, collection)
}
