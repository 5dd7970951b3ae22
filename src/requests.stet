// Carries out the requests that have one reply. A write is answered only once it's on disk.
import ./changes
import ./collection { Collection, Fragment, Name }
import ./protocol { Request }
import ./runs { Run, Runs }
import ./state { Members, Progress, Status, check_keepers, check_replacement, database }

// Returns the reply, without its last newline.
pub fn respond(request: Request, caller: Name, members: Members) -> Text {
  match request {
    :register(name, fragment_size, stripe_size, fragments) => {
      collection = Collection(caller, fragment_size, stripe_size, fragments)
      check_keepers(collection, members)
      changes.apply((state, _) => state.register(name, collection))
      "OK {collection.stripe_count()}"
    }
    :sums(name, stripe, checksums) => {
      changes.apply((state, _) => state.record(caller, name, stripe, checksums))
      "OK"
    }
    :show(name) => "OK {describe(database.state().collection(name))}"
    :lost(target, replacement) => {
      check_replacement(replacement, members)
      changes.apply((state, tx) => {
        state.report_loss(caller, target, replacement, tx.new_id(), members)
      })

      "OK"
    }
    :damaged(target, runs) => {
      stripes = Runs.of(runs)
      changes.apply((state, tx) => {
        keeper = state.report_damage(caller, target, stripes, tx.new_id())
        check_replacement(keeper, members)  // A refusal undoes the report.
      })

      "OK {stripes.count()}"
    }
    :redirect(target, replacement) => {
      check_replacement(replacement, members)
      changes.apply((state, tx) => {
        tx.allow_when_full()  // Otherwise only CANCEL could free the room that its stripes take.
        state.redirect(caller, target, replacement, members)
      })

      "OK"
    }
    :cancel(target) => {
      changes.apply((state, _) => state.cancel(caller, target, members))
      "OK"
    }
    :kept(target) => {
      changes.apply((state, _) => state.finish(caller, target))
      "OK"
    }
    :status(target) => "OK {describe_status(database.state().status(target))}"
    :missing(target) =>
      "OK" + database.state().missing(target).map(run => " {describe_run(run)}").join("")
    :repairs => {
      targets = database.state().repairs_involving(caller)
      "OK {targets.size}" + targets.map(it => "\n{it.collection} {it.fragment}").join("")
    }
  }
}

fn describe(collection: Collection) -> Text {
  fragments = collection.fragments.map(fragment => describe_fragment(collection, fragment))
  sizes = "{collection.fragment_size} {collection.stripe_size}"
  progress = "{collection.recorded}/{collection.stripe_count()}"
  "{collection.curator} {sizes} {progress} {fragments.join(" ")}"
}

fn describe_fragment(collection: Collection, fragment: Fragment) -> Text {
  parts = collection.names_of(fragment.parts).join("^")
  "{fragment.name}@{fragment.keeper}{if parts.is_empty() { "" } else { "=" }}{parts}"
}

fn describe_run(run: Run) -> Text {
  last = run.end - 1
  if run.first == last { "{last}" } else { "{run.first}-{last}" }
}

fn describe_status(status: Status) -> Text {
  "{status.replacement} {status.rebuilt}/{status.wanted} {describe_progress(status.progress)}"
}

fn describe_progress(progress: Progress) -> Text {
  match progress {
    :collecting(cost, helpers) => "collecting {cost} {helpers.join("^")}"
    :waiting(outlook) => outlook.name
    :rebuilt => "rebuilt"
  }
}
