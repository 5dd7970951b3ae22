// The rules that every change to the stored data has to follow.
part of state

pub State is saved_state.Stored {
  // This runs after every change, and nothing is saved if a rule is broken.
  fn rules(before: State, after: State, edit tx: saved_state.Tx) {
    checksums_are_fixed = after.checksums.all_old_rows(before.checksums, _ => false)
    kept_checksums =
      tx.keeps_rule("a recorded checksum is never changed or removed", checksums_are_fixed)
    proved require kept_checksums

    layouts_are_fixed = after.collections.all_changes(before.collections, (_, was, now) => {
      old_collection = was else return true
      now is some(collection) and collection.has_layout_of(old_collection)
    })

    kept_layouts = tx.keeps_rule("a collection is never redefined or removed", layouts_are_fixed)
    proved require kept_layouts

    repairs_only_advance = after.repairs.all_changes(before.repairs, (_, was, now) => {
      repair = now else return true
      old_repair = was else return repair.rebuilt == 0
      repair.rebuilt >= old_repair.rebuilt
        and repair == Repair { ..old_repair, rebuilt: repair.rebuilt }
    })

    kept_repairs = tx.keeps_rule(
      "an open repair's count never goes back, and nothing else about it changes",
      repairs_only_advance,
    )
    proved require kept_repairs
  }
}
