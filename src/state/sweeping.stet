// Removing a closed repair's stripes, which src/sweeper.stet does in the background.
part of state

// A change holds the rows that it removes in memory, and other writers wait for it. So a closed
// repair's stripes are removed a few at a time. With stripes of 1 MiB, 16 don't fit in the least
// memory that the store allows, which is 32 MB.
const stripes_per_sweep = 8

// A repair that's over, but whose stripes haven't all been removed yet.
data ClosedRepair {}

// Returns a closed repair that may still have stripes, and isn't one of those that are corrupt.
pub fn State.next_to_sweep(self, corrupt: Set<RepairId>) -> RepairId? {
  @closed_repairs.all().limit(corrupt.size + 1).keys().first_where(id => not corrupt.has(id))
}

pub fn State.sweep(edit self, id: RepairId) {
  claim @keeps_replacements_of(old self)

  if not @closed_repairs.has(id) { return }
  removed = @stripes.remove_range(:under(id), limit: stripes_per_sweep)
  if removed.size < stripes_per_sweep { @closed_repairs.remove(id) }
}
