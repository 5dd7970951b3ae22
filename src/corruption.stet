// The server's own disk can corrupt a saved row. Only this module knows how the store reports that.
// It stops any task that reads the row, so such a read needs a task of its own.
import error
import tasks
import server/store
import ./collection { Name, Stripe }
import ./state { State, database }

// Returns the failure for a change that the store has stopped, if that was for a corrupt row.
pub fn failure_for(stop: tasks.StopReport) -> error.Error? {
  if stop.code != tasks.damaged_row_code { return none }
  error.failed("a saved row is damaged", :damaged, :store)
}

pub fn is_cause_of(failure: error.Error) -> Bool { failure.cause is :damaged }

// Reads from the tables that are on disk. Returns none if a row that it needs is corrupt.
pub inline fn read<T: Copy + Owned, E: Copy>(look_up: fn(State) -> T fails E | error.Error) -> T?
    fails E | error.Error {
  store.read_state(database.state(), look_up) catch error.Error(failure) {
    if is_cause_of(failure) { return none }
    fail failure
  }
}

// Whether a change failed because that stripe's checksums are corrupt. The failure doesn't say
// which row it was, so this reads them again. A disk that's only slow or failing doesn't count.
pub fn is_in_checksums(failure: error.Error, collection: Name, stripe: Stripe) -> Bool {
  if not is_cause_of(failure) { return false }
  record = read(state => state.record_of(collection, stripe)) catch _ { return false }
  record is none
}
