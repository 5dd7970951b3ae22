// Serving a rebuilt stripe to its repair's replacement.
part of state

pub fn State.download(self, caller: Name, target: Target, stripe: Stripe) -> List<u8> {
  claim if succeeds { @may_serve(caller, target, stripe, result) }

  // The replacement is never refused a stripe that's counted as rebuilt.
  claim if @is_valid()
      and @repair_of(target) is some(open)
      and open.replacement == caller
      and open.rebuilt.contains(stripe) {
    succeeds
  }

  claim if fails Rejection.insufficient { @is_rightly_denied(target, stripe, :insufficient) }
  claim if fails Rejection.unrecoverable { @is_rightly_denied(target, stripe, :unrecoverable) }
  claim if fails Rejection.mismatch { @is_rightly_denied(target, stripe, :mismatch) }
  claim if fails Rejection.unreadable { @is_rightly_denied(target, stripe, :unreadable) }

  key = @key_of(target)
  repair = @repair(key)
  check_may_receive(caller, repair)
  if not @tally(key).wanted.has(stripe) { fail Rejection.range }
  if not repair.rebuilt.has(stripe) { fail refusal_for(@outlook(key, stripe)) }

  // It matched when it was saved, but it may have been on the disk for a long time since.
  saved = @stripes.get((repair.id, stripe)) else panic("each rebuilt stripe is saved")
  if not @record_of(target.collection, stripe).matches(key.1, saved.bytes) {
    fail Rejection.mismatch
  }

  saved.bytes
}

// The library is that fragment's replacement, and the bytes have the checksum that's recorded for
// it.
spec fn State.may_serve(self, library: Name, target: Target, stripe: Stripe, bytes: [u8]) -> Bool {
  collection = @collections.row(target.collection) else return false
  checksums = @checksums.row((target.collection, stripe)) else return false
  any position in 0..collection.fragments.size {
    collection.fragments[position].name == target.fragment
      and @repairs.row((target.collection, position))?.replacement == library
      and checksums.by_position.get(position) == sha256.sha256(bytes)
  }
}
