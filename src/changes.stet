// The one way to change the stored data.
import error
import tasks
import server/rules
import server/saved_state
import ./state { State, database }

// Makes the edit as one change, and returns its result once it's on disk.
//
// The store stops any task whose change reads a row that the disk can't give back. So each change
// has a task of its own, and its caller gets a failure that it can report.
pub inline fn apply<T: Copy + Owned, E: Copy + Owned>(make_edit: saved_state.Edit<State, T, E>) -> T
    fails E | error.Error {
  tasks.isolated(() => database.change(rules.no_caller(), make_edit)) catch tasks.StopReport(stop) {
    fail failure_for(stop)
  }
}

fn failure_for(stop: tasks.StopReport) -> error.Error {
  if stop.code == tasks.damaged_row_code {
    return error.failed("a saved row is damaged", :damaged, :store)
  }

  error.outcome_unknown("the change was stopped", :other, :store)
}
