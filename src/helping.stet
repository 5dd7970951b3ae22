// The rest of a connection whose library has offered to help. The server asks, and it answers.
import codec
import error
import tasks
import server/listener
import ./assembly { Piece }
import ./changes
import ./collection { Name, Stripe }
import ./corruption
import ./planner { Cost }
import ./presence { Presence }
import ./protocol { Target }
import ./rejection { Rejection }
import ./round { Seat }
import ./state { Duty, Post, Receipt, database }

// Returns when the library is no longer needed. It waits up to `call_in_time` for others to call
// in, or less if the wait has already begun.
pub fn help(
  edit connection: listener.Connection,
  library: Name,
  target: Target,
  cost: Cost,
  call_in_time: Duration,
) {
  seat = Seat(codec.hex(Random.bytes(16)))  // long enough that no two are ever the same
  helper = Presence(database.state().post_for(library, target, seat))
  post = helper.post
  start_by = Clock.monotonic() + call_in_time
  changes.apply((state, _) => state.call_in(post, cost, Clock.monotonic(), start_by))
  connection.send("OK\n")

  loop {
    connection.mark_idle()
    duty = database.state().duty(post)
    match duty {
      :wait_for_others(until) => {
        time_left = until - Clock.monotonic()
        if time_left > 0s {
          wait_for_news(edit connection, post, duty, time_left)
        } else {
          changes.apply((state, _) => state.stop_calling(post))
        }
      }
      :stand_by => wait_for_news(edit connection, post, duty, forever)
      :ask => changes.apply((state, tx) => {
        tx.allow_when_full()
        state.ask(post, Clock.monotonic())
      })
      :upload(stripe, size, until) => collect(edit connection, post, stripe, size, until)
      :done => return connection.send("DONE\n")
    }
  }
}

// Returns when the duty may have changed, or the time has run out.
fn wait_for_news(edit connection: listener.Connection, post: Post, duty: Duty, timeout: Duration) {
  news = database.watch(state => state.duty(post) != duty)
  if connection.wait_for_input_or(news.key, timeout, () => news.is_due()) is :input {
    fail Rejection.syntax  // A helper only speaks when it's asked.
  }
}

fn collect(
  edit connection: listener.Connection,
  post: Post,
  stripe: Stripe,
  size: Size,
  until: MonotonicTime,
) {
  connection.send("SEND {stripe} {size}\n")
  connection.mark_idle()
  bytes = tasks.limit_waits(until - Clock.monotonic(), () => read_piece(edit connection)) else {
    changes.apply((state, _) => state.skip(post, stripe))
    return connection.send("OK\n")
  }

  match deliver(post, stripe, Frozen.of(bytes)) {
    :accepted => connection.send("OK\n")
    :late => connection.send("ERR late\n")
    :bad => {
      Log.line("{post.library}'s piece of stripe {stripe} of {post.repair.0} is damaged")
      connection.send("ERR checksum\n")
    }
  }
}

// No piece can be checked against corrupt checksums, so their stripe is passed over as unreadable.
fn deliver(post: Post, stripe: Stripe, piece: Piece) -> Receipt {
  changes.apply((state, _) => state.deliver(post, stripe, piece)) catch error.Error(e) {
    if not corruption.is_in_checksums(e, post.repair.0, stripe) { fail e }

    Log.line("can't read the checksums of stripe {stripe} of {post.repair.0}, so it's passed over")
    changes.apply((state, tx) => {
      tx.allow_when_full()
      state.mark_unreadable(post, stripe)
    })

    :late
  }
}

// Returns none if the library can't supply this piece.
fn read_piece(edit connection: listener.Connection) -> List<u8>? {
  :piece(size) =
    protocol.parse_answer(connection.read_line(protocol.max_short_line)) else return none
  bytes = connection.read_exact(size)
  if not connection.read_line(protocol.max_short_line).is_empty() { fail Rejection.syntax }
  bytes
}
