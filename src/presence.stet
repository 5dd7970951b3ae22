// Withdraws a helper's offer when its connection ends.
import queue
import tasks
import ./changes
import ./state { Post, database }

// This is short, since a repair counts on the helper until its offer is withdrawn.
const retry_delay = 1s

// However the connection ends, even in a panic, this is dropped, and the repair is replanned.
pub unique type Presence { pub post: Post } cleanup leave(post)

pub fn Presence.new(take post: Post) -> Presence { Presence { post } }

// The offers that the store has refused to withdraw, as it does while its disk is failing. It takes
// no new offers then, so this needs no limit.
pub shared port Leftovers = queue.Queue<Post> { handle }

pub fn no_leftovers() -> queue.Queue<Post> { queue.Queue<Post>.new(Size.max_items()) }

fn leftovers(take request: queue.Request<Post>) -> queue.Response<Post> {
  Leftovers.handle(request)
}

// This mustn't wait for the disk to be mended, since the helper's last reply comes after it.
fn leave(post: Post) {
  if tasks.uncanceled(forever, () => withdraw(post)) { return }
  if not queue.try_put(leftovers, post) { panic("the queue has no limit, and is never closed") }
}

// Runs in the background. Without it, a repair would wait for a helper that has gone.
pub fn withdraw_leftovers() {
  while queue.pop(leftovers) is :ok(post) {
    while not withdraw(post) and tasks.sleep(retry_delay) is :woke {}
  }
}

// Returns whether the offer is gone.
fn withdraw(post: Post) -> Bool {
  changes.apply((state, tx) => {
    tx.allow_when_full()
    state.leave(post, Clock.monotonic())
  }) catch _ {
    return database.state().duty(post) is :done
  }

  true
}
