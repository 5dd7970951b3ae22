// The rules that every change to the stored data has to follow.
part of state

pub State is saved_state.Stored {
  // This runs after every change, and nothing is saved if a rule is broken.
  fn rules(before: State, after: State, edit tx: saved_state.Tx) {
    checksums_are_fixed = after.checksums.all_old_rows(before.checksums, _ => false)
    kept_checksums =
      tx.keeps_rule("a recorded checksum is never changed or removed", checksums_are_fixed)
    proved require kept_checksums

    layouts_are_fixed = after.collections.all_changes(before.collections, (_, was, now) => {
      old_collection = was else return true
      now is some(collection) and collection.has_layout_of(old_collection)
    })

    kept_layouts = tx.keeps_rule("a collection is never redefined or removed", layouts_are_fixed)
    proved require kept_layouts

    repairs_only_advance = after.repairs.all_changes(before.repairs, (_, was, now) => {
      repair = now else return true
      old_repair = was else return repair.rebuilt.first_in(0) is none
      is_redirect = old_repair.limited_to is none
        and repair == Repair { ..old_repair, replacement: repair.replacement }
      is_redirect
        or (repair.rebuilt.has_all(old_repair.rebuilt)
          and repair == Repair { ..old_repair, rebuilt: repair.rebuilt })
    })

    kept_repairs = tx.keeps_rule(
      "an open repair only changes by gaining stripes or, after a loss, by a redirect",
      repairs_only_advance,
    )
    proved require kept_repairs

    keepers_are_replacements = after.collections.all_changes(
      before.collections,
      (name, was, now) => {
        (some(old_collection), some(collection)) = (was, now) else return true
        every position, fragment in collection.fragments {
          old_collection.fragments.get(position)?.keeper == fragment.keeper
            or before.is_ready_for(fragment.keeper, (name, position))
        }
      },
    )
    kept_keepers = tx.keeps_rule(
      "a fragment only passes to its replacement, once it's rebuilt",
      keepers_are_replacements,
    )
    proved require kept_keepers

    // The rest are about whole tables, so they're proved and never run.
    if not tx.skips_proof {
      proved require if before.is_valid() { after.is_valid() }
      proved require if before.is_valid() { after.keeps_pieces_of(before) }
      proved require if before.is_valid() { after.keeps_begun_rounds_of(before) }
      proved require if before.is_valid() { after.keeps_deadlines_of(before) }
    }
  }
}

fn State.is_ready_for(self, library: Name, key: RepairKey) -> Bool {
  tally = @tally(key) catch _ { return false }
  @repairs.get(key)?.replacement == library and tally.first_missing() is none
}

// A repair that stays open has the same replacement. `rules` can't tell which request made a
// change, so each of State's public methods that edits it has to claim this, except for `redirect`.
spec fn State.keeps_replacements_of(self, before: State) -> Bool {
  every key: RepairKey {
    if before.repairs.row(key) is some(was) and @repairs.row(key) is some(repair) {
      repair.replacement == was.replacement
    }
  }
}

// While a stripe is missing and readable, no change forgets a failure. Nor does any drop a piece,
// except by giving up all those of a stripe that's set aside.
spec fn State.keeps_pieces_of(self, before: State) -> Bool {
  every key: RepairKey {
    every stripe: Stripe {
      if before.rounds.row(key) is some(old_round)
          and old_round.board.begun.get(stripe) is some(was)
          and @lacks(key, stripe) {
        @rounds.row(key) is some(round)
          and (round.board.unreadable.contains(stripe)
            or (round.board.begun.get(stripe) is some(assembly)
              and (assembly.remembers(was)
                or (old_round.can_give_up(stripe) and assembly.has_given_up(was)))))
      }
    }
  }
}

// Once a repair has stopped waiting for libraries, no change makes it wait for them again.
spec fn State.keeps_begun_rounds_of(self, before: State) -> Bool {
  every key: RepairKey {
    if before.rounds.row(key) is some(old_round) and old_round.phase is not :calling {
      @repairs.row(key) is none
        or @is_rebuilt(key)
        or (@rounds.row(key) is some(round) and round.phase is not :calling)
    }
  }
}

// While any library is waiting for the others, no change moves the time at which that wait ends.
spec fn State.keeps_deadlines_of(self, before: State) -> Bool {
  every key: RepairKey {
    if before.rounds.row(key) is some(old_round)
        and not old_round.is_deserted()
        and @rounds.row(key) is some(round) {
      round.start_by == old_round.start_by
    }
  }
}

// ## What's true of every state that the server can reach

pub spec fn State.is_valid(self) -> Bool {
  @has_fitting_repairs()
    and @has_rebuilt_stripes()
    and @has_distinct_ids()
    and @has_fitting_rounds()
    and @has_one_fragment_each()
    and @has_no_blanks()
}

pub proof fn new_state_is_valid() { claim State {}.is_valid() }

// A restart drops the rounds, and nothing else.
pub proof fn restarted_state_is_valid(state: State) {
  require state.is_valid()
  claim State { ..state, rounds: store.Table() }.is_valid()
}

// A repair is for a fragment that exists, wants only stripes that it has, and counts only those.
spec fn State.has_fitting_repairs(self) -> Bool {
  every key: RepairKey {
    if @repairs.row(key) is some(repair) {
      @collections.row(key.0) is some(collection)
        and key.1 < collection.fragments.size
        and every stripe: Int {
          if @wants(key, stripe) {
            0 <= stripe < collection.stripe_count()
          } else {
            not repair.rebuilt.contains(stripe)
          }
        }
    }
  }
}

// Each stripe that's counted as rebuilt is saved, and matches its checksum.
spec fn State.has_rebuilt_stripes(self) -> Bool {
  every key: RepairKey {
    if @repairs.row(key) is some(repair) {
      every stripe: Stripe {
        if repair.rebuilt.contains(stripe) {
          @stripes.row((repair.id, stripe)) is some(saved)
            and @is_recorded(key, stripe, saved.bytes)
        }
      }
    }
  }
}

// The bytes have the size and the checksum that are recorded for that stripe of that fragment.
spec fn State.is_recorded(self, key: RepairKey, stripe: Stripe, bytes: [u8]) -> Bool {
  @checksums.row((key.0, stripe)) is some(checksums)
    and checksums.by_position.get(key.1) == sha256.sha256(bytes)
    and @size_of(key.0, stripe) == bytes.size
}

spec fn State.size_of(self, name: Name, stripe: Stripe) -> Int? {
  collection = try @collections.row(name)
  min(collection.stripe_size, collection.fragment_size - stripe * collection.stripe_size)
}

// So the sweeper never takes an open repair's stripes.
spec fn State.has_distinct_ids(self) -> Bool {
  every key: RepairKey {
    if @repairs.row(key) is some(repair) {
      @closed_repairs.row(repair.id) is none
        and every other: RepairKey { other == key or @repairs.row(other)?.id != repair.id }
    }
  }
}

// A round is for an unfinished repair, and solves that collection's equations for that fragment. It
// knows what's missing and what's damaged.
spec fn State.has_fitting_rounds(self) -> Bool {
  every key: RepairKey {
    if @rounds.row(key) is some(round) {
      @repairs.row(key) is not none
        and @collections.row(key.0) is some(collection)
        and not @is_rebuilt(key)
        and round.board.equations == equations_of(collection.fragments)
        and round.board.lost == key.1
        and @is_tally_of(key, round.board.tally)
        and @is_damage_of(key.0, round.board.damage)
    }
  }
}

// A replacement neither keeps nor replaces another fragment of that collection. That no library
// keeps two is a claim of Collection's.
spec fn State.has_one_fragment_each(self) -> Bool {
  every key: RepairKey {
    if @repairs.row(key) is some(repair) and @collections.row(key.0) is some(collection) {
      every other: Position {
        if other != key.1 {
          collection.fragments.get(other)?.keeper != repair.replacement
            and @repairs.row((key.0, other))?.replacement != repair.replacement
        }
      }
    }
  }
}

spec fn State.has_no_blanks(self) -> Bool {
  every name: Name {
    if @collections.row(name) is some(collection) { collection.has_no_blank() }
  }
}
