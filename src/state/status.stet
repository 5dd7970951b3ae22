// How a repair stands: what STATUS, MISSING and REPAIRS say, and why GET or KEPT has to wait.
part of state

// How one missing stripe stands.
pub type Outlook =
  | calling        // The libraries still have time to call in.
  | workable       // Helpers can be chosen for it.
  | insufficient   // What's on offer doesn't determine it.
  | unrecoverable  // Nor would all of the surviving fragments that aren't damaged in it.
  | mismatch       // A set has failed, and none is left to choose.
  | unreadable     // The server has found that it can't read its checksums.

pub type Progress =
  | collecting(cost: Int, helpers: List<Name>)  // The cost is for the rest of the stripe in hand.
  | waiting(Outlook)                            // None is in hand, and this is the lowest missing.
  | rebuilt

pub data Status { replacement: Name, rebuilt: Int, wanted: Int, progress: Progress }

pub fn State.status(self, target: Target) -> Status {
  claim if succeeds and @is_valid() {
    @key_of(target) returns named
      and (any counted: Tally {
        @is_tally_of(named, counted)
          and counted.rebuilt.has_count(result.rebuilt)
          and counted.wanted.has_count(result.wanted)
      })
      and @is_true_of(named, result.progress)
  }

  key = @key_of(target)
  tally = @tally(key)
  Status {
    replacement: @repair(key).replacement,
    rebuilt: tally.rebuilt.count(),
    wanted: tally.wanted.count(),
    progress: @progress(key),
  }
}

pub fn State.missing(self, target: Target) -> List<Run> {
  claim succeeds == (@repair_of(target) is not none)
  claim if succeeds {
    @key_of(target) returns key and every stripe: Int {
      @lacks(key, stripe) == any run in result { run.contains(stripe) }
    }
  }

  @tally(@key_of(target)).missing()
}

// The repairs for which a library is the replacement, or the collection's curator or a keeper.
pub fn State.repairs_involving(self, library: Name) -> List<Target> {
  var targets = List<Target>()
  for row in @repairs.all() {
    (name, lost) = row.key()
    collection = @collection(name)
    if library == row.value().replacement
        or library == collection.curator
        or collection.kept_by(library) is not none {
      targets.push(Target { collection: name, fragment: collection.fragments[lost].name })
    }
  }

  targets
}

fn State.progress(self, key: RepairKey) -> Progress {
  claim if succeeds and @is_valid() { @is_true_of(key, result) }

  lowest = @tally(key).first_missing() else return :rebuilt
  if @rounds.get(key) is some(round)
      and round.in_hand() is some(assembly)
      and assembly.plan is :collecting(helpers) {
    proof if round.phase is :collecting(held) { workable_is_determined(round.board, held) }
    return :collecting(assembly.sources.cost(helpers), @collection(key.0).names_of(helpers))
  }

  :waiting(@outlook(key, Stripe(lowest)))
}

fn State.outlook(self, key: RepairKey, stripe: Stripe) -> Outlook {
  claim if succeeds and @is_valid() and @lacks(key, stripe) { @is_true_in(key, stripe, result) }

  (name, lost) = key
  collection = @collection(name)
  survivors = @survivors(name)
  if @rounds.get(key) is some(round) and round.phase is not :calling {
    proof if round.board.tally.lacks(stripe) { workable_is_determined(round.board, stripe) }
    if round.board.is_workable(stripe) { return :workable }
    if round.board.unreadable.has(stripe) { return :unreadable }
    if round.board.begun.get(stripe)?.plan is some(:mismatch) { return :mismatch }
    sound = survivors & ~round.board.damage.at(stripe)
    return if collection.can_rebuild(lost, sound) { :insufficient } else { :unrecoverable }
  }

  if collection.can_rebuild(lost, survivors) { :calling } else { :unrecoverable }
}

fn refusal_for(outlook: Outlook) -> Rejection {
  match outlook {
    :calling | :workable => :pending
    :insufficient => :insufficient
    :unrecoverable => :unrecoverable
    :mismatch => :mismatch
    :unreadable => :unreadable
  }
}

// ## When each word is true

spec fn State.is_true_of(self, key: RepairKey, progress: Progress) -> Bool {
  phase = @rounds.row(key)?.phase
  (progress is :rebuilt) == @is_rebuilt(key) and match progress {
    :collecting(_, _) => phase is some(:collecting(held)) and @is_true_in(key, held, :workable)
    :waiting(outlook) => phase is not some(:collecting(_))
      and outlook is not :workable
      and any lowest: Stripe {
        @is_lowest(key, lowest) and @is_true_in(key, lowest, outlook)
      }
    :rebuilt => true
  }
}

spec fn State.is_lowest(self, key: RepairKey, stripe: Stripe) -> Bool {
  @lacks(key, stripe) and every lower: Int { lower >= stripe or not @lacks(key, lower) }
}

// What each word says about a stripe and the registered layout.
spec fn State.is_true_in(self, key: RepairKey, stripe: Stripe, outlook: Outlook) -> Bool {
  collection = @collections.row(key.0) else return false
  round = @rounds.row(key)
  can_go_on = round is some(live) and collection.is_determined(key.1, live.board.available(stripe))
  is_calling = round?.phase is (none | some(:calling))
  match outlook {
    :calling => is_calling and @survivors_suffice(key, none, true)
    :workable => can_go_on
    :insufficient => not can_go_on and @survivors_suffice(key, stripe, true)
    :unrecoverable => @survivors_suffice(key, if is_calling { none } else { stripe }, false)
    :mismatch => round is some(stuck)
      and stuck.board.begun.get(stripe) is some(assembly)
      and not assembly.sources.failed.is_empty()
      and assembly.has_none_left(stuck.board.available(stripe))
    :unreadable => round is some(marked) and marked.board.unreadable.contains(stripe)
  }
}

// Whether `answer` is the truth about whether the surviving fragments determine the lost one. If
// there's a stripe, those that are damaged in it don't count.
spec fn State.survivors_suffice(self, key: RepairKey, stripe: Stripe?, answer: Bool) -> Bool {
  @collections.row(key.0) is some(collection) and any set: FragmentSet {
    collection.is_determined(key.1, set) == answer and every position: Position {
      parity.has(set, position)
        == (position < collection.fragments.size
          and not @is_lost((key.0, position))
          and not (stripe is some(it) and @is_damaged((key.0, position), it)))
    }
  }
}

spec fn State.is_rightly_refused(self, target: Target, outlook: Outlook) -> Bool {
  not @is_valid() or (@key_of(target) returns key and @is_true_of(key, :waiting(outlook)))
}

spec fn State.is_rightly_denied(self, target: Target, stripe: Stripe, outlook: Outlook) -> Bool {
  not @is_valid() or (@key_of(target) returns key and @is_true_in(key, stripe, outlook))
}
