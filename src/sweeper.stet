// Removes the stripes of closed repairs, in the background.
import tasks
import server/rules
import ./state { database }

const retry_delay = 10s

pub fn run() {
  while not tasks.is_canceled() {
    sweep_when_needed() catch e {
      if tasks.is_canceled() { return }
      Log.line("can't remove a closed repair's stripes: {e}")
      _ = tasks.sleep(retry_delay)
    }
  }
}

fn sweep_when_needed() {
  news = database.watch(state => state.needs_sweep())
  if news.key.wait_until(forever, () => news.is_due()) {
    database.change(rules.no_caller(), (state, _) => state.sweep())
  }
}
