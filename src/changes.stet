// The one way to change the stored data.
import error
import tasks
import server/config
import server/rules
import server/saved_state
import ./collection { max_stripe_size }
import ./corruption
import ./state { State, database }

// Makes the edit as one change, and returns its result once it's on disk.
pub inline fn apply<T: Copy + Owned, E: Copy + Owned>(make_edit: saved_state.Edit<State, T, E>) -> T
    fails E | error.Error {
  outcome = attempt_until_it_fits(make_edit)
  make_room()
  outcome
}

// A change is stopped if it reads a corrupt row or runs out of memory. So each has a task of its
// own, and its caller gets a failure that it can report.
inline fn attempt<T: Copy + Owned, E: Copy + Owned>(make_edit: saved_state.Edit<State, T, E>) -> T
    fails E | error.Error {
  tasks.isolated(() => database.change(rules.no_caller(), make_edit)) catch tasks.StopReport(stop) {
    fail failure_for(stop)
  }
}

fn failure_for(stop: tasks.StopReport) -> error.Error {
  if corruption.failure_for(stop) is some(failure) { return failure }
  if stop.reason is :memory and not stop.had_side_effect {
    return error.failed("the change ran out of memory", :no_memory, :store)
  }

  error.outcome_unknown("the change was stopped", :other, :store)
}

// ## When memory is short
//
// Stripes that are set aside give up their pieces, one stripe at a time, in the order that
// src/state/memory.stet chooses.

// Reading a piece, and saving or serving a stripe, each take a few copies of it. This is the room
// that's kept for those.
const working_memory = 6 * max_stripe_size

// Each time that the store has no memory for the change, this gives up a stripe's pieces and tries
// again. It fails when it has found nothing to give up twice in a row. Once isn't enough, since
// another task may have given up the last pieces after this one was refused.
inline fn attempt_until_it_fits<T: Copy + Owned, E: Copy + Owned>(
  make_edit: saved_state.Edit<State, T, E>,
) -> T fails E | error.Error {
  var times_found_nothing = 0
  loop {
    return attempt(make_edit) catch error.Error(e) {
      if e.cause is not :no_memory { fail e }
      times_found_nothing = if give_up_one() { 0 } else { times_found_nothing + 1 }
      if times_found_nothing == 2 { fail e }
      continue
    }
  }
}

// The listener stops reading pieces before the store would refuse one, so this acts sooner. It has
// to follow every change, since any may add data or set a stripe aside while other helpers are
// waiting.
pub fn make_room() {
  {
    while not config.has_memory_for_growth(working_memory) and give_up_one() {}
  } catch e {
    Log.line("can't give up the pieces of a stripe that's set aside: {e}")
  }
}

// Returns false if there's none. Tasks that are refused together choose the same stripe.
fn give_up_one() -> Bool {
  set_aside = database.state().largest_set_aside() else return false
  attempt((state, tx) => {
    tx.allow_when_full()
    state.give_up_pieces(set_aside)
  })

  true
}
