// The one way to change the stored data.
import error
import tasks
import server/config
import server/rules
import server/saved_state
import ./collection { max_stripe_size }
import ./corruption
import ./state { State, database }

// Reading a piece, and saving or serving a stripe, each take a few copies of it.
const working_memory = 6 * max_stripe_size

// Makes the edit as one change, and returns its result once it's on disk. While the store has no
// memory for it, this gives up the pieces of stripes that are set aside, one stripe at a time.
pub inline fn apply<T: Copy + Owned, E: Copy + Owned>(make_edit: saved_state.Edit<State, T, E>) -> T
    fails E | error.Error {
  // Another task may have given up the last of them since this one was refused, so there's one more
  // try after that.
  var may_have_room = true
  loop {
    outcome = attempt(make_edit) catch error.Error(e) {
      if e.cause is not :no_memory { fail e }
      has_given_up = give_up_one()
      if not (has_given_up or may_have_room) { fail e }
      may_have_room = has_given_up
      continue
    }

    make_room()
    return outcome
  }
}

// The listener stops reading pieces before the store would refuse one, so this acts sooner. It has
// to follow every change, since any may add data or set a stripe aside while other helpers are
// waiting.
pub fn make_room() {
  {
    while not config.has_memory_for_growth(working_memory) and give_up_one() {}
  } catch e {
    Log.line("can't give up the pieces of a stripe that's set aside: {e}")
  }
}

// Returns false if there's none. Tasks that are refused together choose the same stripe.
fn give_up_one() -> Bool {
  spare = database.state().largest_spare() else return false
  attempt((state, tx) => {
    tx.allow_when_full()
    state.give_up_pieces(spare)
  })

  true
}

// A change is stopped if it reads a corrupt row or runs out of memory. So each has a task of its
// own, and its caller gets a failure that it can report.
inline fn attempt<T: Copy + Owned, E: Copy + Owned>(make_edit: saved_state.Edit<State, T, E>) -> T
    fails E | error.Error {
  tasks.isolated(() => database.change(rules.no_caller(), make_edit)) catch tasks.StopReport(stop) {
    fail failure_for(stop)
  }
}

fn failure_for(stop: tasks.StopReport) -> error.Error {
  if corruption.failure_for(stop) is some(failure) { return failure }
  if stop.reason is :memory and not stop.had_side_effect {
    return error.failed("the change ran out of memory", :no_memory, :store)
  }

  error.outcome_unknown("the change was stopped", :other, :store)
}
