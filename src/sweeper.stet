// Removes the stripes of closed repairs, in the background.
import tasks
import ./changes
import ./corruption
import ./state { RepairId, database }

// No client waits for the sweeper, and each failure is a line in the log.
const retry_delay = 10s

pub fn run() {
  // The closed repairs that have a corrupt row, which can't be removed without reading it. They're
  // tried again at the next start, when the operator may have mended the file.
  var corrupt = Set<RepairId>()
  while not tasks.is_canceled() {
    sweep_when_needed(edit corrupt) catch e {
      if tasks.is_canceled() { return }
      Log.line("can't remove a closed repair's stripes: {e}")
      _ = tasks.sleep(retry_delay)
    }
  }
}

fn sweep_when_needed(edit corrupt: Set<RepairId>) {
  id = database.state().next_to_sweep(corrupt) else {
    news = database.watch(state => state.next_to_sweep(corrupt) is not none)
    _ = news.key.wait_until(forever, () => news.is_due())
    return
  }

  changes.apply((state, _) => state.sweep(id)) catch e {
    if corruption.is_cause_of(e) { corrupt.add(id) }
    fail e
  }
}
