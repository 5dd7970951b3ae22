// Removes the stripes of closed repairs, in the background.
import tasks
import ./changes
import ./state { RepairId, database }

const retry_delay = 10s

pub fn run() {
  // A row can't be removed without reading it. These are tried again at the next start, when the
  // operator may have mended the file.
  var unreadable = Set<RepairId>()
  while not tasks.is_canceled() {
    sweep_when_needed(edit unreadable) catch e {
      if tasks.is_canceled() { return }
      Log.line("can't remove a closed repair's stripes: {e}")
      _ = tasks.sleep(retry_delay)
    }
  }
}

fn sweep_when_needed(edit unreadable: Set<RepairId>) {
  id = database.state().next_to_sweep(unreadable) else {
    news = database.watch(state => state.next_to_sweep(unreadable) is not none)
    _ = news.key.wait_until(forever, () => news.is_due())
    return
  }

  changes.apply((state, _) => state.sweep(id)) catch e {
    if e.cause is :damaged { unreadable.add(id) }
    fail e
  }
}
