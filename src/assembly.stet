// One stripe that's being put together: the pieces that have arrived, the sets that have failed,
// and the plan for the rest. Every method that changes what's available ends by planning again.
import sha256
import ./collection { Checksum }
import ./parity { FragmentSet, Originals, Position, determines, has, max_fragments, only }
import ./planner { Cost, Sources }

// One stripe of one fragment.
pub type Piece = Frozen<List<u8>>

// What the curator recorded about a stripe.
pub data Record { size: Size, checksums: List<Checksum> }

pub fn Record.matches(self, position: Position, bytes: [u8]) -> Bool {
  claim result == @fits(position, bytes)

  expected = @checksums[position]
  bytes.size == @size and sha256.sha256(bytes) == expected
}

pub spec fn Record.fits(self, position: Position, bytes: [u8]) -> Bool {
  bytes.size == @size and @checksums.get(position) == sha256.sha256(bytes)
}

pub type Plan =
  | collecting(FragmentSet)  // These are the chosen helpers.
  | insufficient             // What's available doesn't determine the lost fragment.
  | mismatch                 // A set of helpers has failed, and there's none left to choose.

// A piece is bad if it doesn't have the size and the checksum that are recorded for it.
pub type Delivery = bad | accepted | rebuilt(List<u8>)

pub type Assembly {
  pub readonly equations: List<FragmentSet>,
  pub readonly lost: Position,
  pub readonly sources: Sources,
  pub readonly plan: Plan,
  pub readonly skipped: FragmentSet = 0,  // Their libraries are passed over for this stripe.
  pieces: Map<Position, Piece> = Map(),
}
  // The plan is never stale, whoever has come, gone or delivered since it was first made.
  claim is_current(@plan, @equations, @lost, @sources)

  // The pieces that a plan counts on are really here.
  claim every position: Position { @pieces.has(position) == has(@sources.arrived, position) }
  claim has_real_failures(@equations, @lost, @sources)

  // Only these touch what has arrived or failed. No offer, skip or departure does.
  claim every method except [deliver, give_up_pieces] { @has_same_pieces(old self) }
  claim every method { @is_for(old @equations, old @lost) }

pub spec fn is_current(
  plan: Plan,
  equations: [FragmentSet],
  lost: Position,
  sources: Sources,
) -> Bool {
  match plan {
    :collecting(helpers) => planner.is_best_plan(equations, lost, sources, helpers)
    :insufficient => planner.is_hopeless(equations, lost, sources)
    :mismatch => not sources.failed.is_empty()
      and planner.has_none_left(equations, lost, sources.failed, sources.available())
  }
}

// A set only fails if its pieces are enough.
pub spec fn has_real_failures(equations: [FragmentSet], lost: Position, sources: Sources) -> Bool {
  every set in sources.failed { not has(set, lost) and determines(equations, set, lost) }
}

pub spec fn Assembly.is_for(self, equations: [FragmentSet], lost: Position) -> Bool {
  @equations == equations and @lost == lost
}

pub spec fn Assembly.has_same_pieces(self, other: Assembly) -> Bool {
  @sources.arrived == other.sources.arrived
    and identical(@pieces, other.pieces)
    and @sources.failed == other.sources.failed
}

// It has forgotten no piece and no failure since then.
pub spec fn Assembly.remembers(self, before: Assembly) -> Bool {
  opaque
  before.sources.arrived & ~@sources.arrived == 0
    and every set in before.sources.failed { @sources.failed.has(set) }
}

pub proof fn same_pieces_are_remembered(after: Assembly, before: Assembly) {
  about after.remembers(before)
  claim if after.has_same_pieces(before) { after.remembers(before) }
}

// It holds no piece, but has the failures and the skips that it had.
pub spec fn Assembly.has_given_up(self, before: Assembly) -> Bool {
  @sources.arrived == 0 and @sources.failed == before.sources.failed and @skipped == before.skipped
}

pub spec fn Assembly.is_empty(self) -> Bool { @sources.arrived == 0 and @sources.failed.is_empty() }

// It's planned with those offers, less the ones that it has skipped.
pub spec fn Assembly.has_offers(self, offered: FragmentSet, costs: [Cost; max_fragments]) -> Bool {
  @sources.offered == offered & ~@skipped and @sources.costs == costs
}

// Whether these fragments determine the lost one.
pub spec fn Assembly.is_enough(self, known: FragmentSet) -> Bool {
  determines(@equations, known & ~only(@lost), @lost)
}

// Whether every way to rebuild the stripe from these fragments has been ruled out by a failure.
pub spec fn Assembly.has_none_left(self, known: FragmentSet) -> Bool {
  planner.has_none_left(@equations, @lost, @sources.failed, known)
}

// It isn't sitting on pieces that are enough, unless they've been tried.
pub spec fn Assembly.is_unfinished(self) -> Bool {
  @sources.arrived == 0 or @has_none_left(@sources.arrived)
}

pub fn Assembly.new(
  take equations: List<FragmentSet>,
  lost: Position,
  offered: FragmentSet,
  costs: [Cost; max_fragments],
) -> Assembly {
  claim result.is_for(equations, lost) and result.sources == Sources { offered, costs }
  claim result.skipped == 0
  claim (result.plan is :collecting(_)) == result.is_enough(offered)

  sources = Sources { offered, costs }
  Assembly { plan: make_plan(equations, lost, sources), equations, lost, sources }
}

fn make_plan(equations: [FragmentSet], lost: Position, sources: Sources) -> Plan {
  if planner.choose(equations, lost, sources) is some(helpers) {
    :collecting(helpers)
  } else if sources.failed.is_empty() {
    :insufficient
  } else {
    :mismatch
  }
}

// The libraries in `renewed` have offered again, which clears their skips.
pub fn Assembly.set_offers(
  edit self,
  offered: FragmentSet,
  costs: [Cost; max_fragments],
  renewed: FragmentSet = 0,
) {
  claim @skipped == old @skipped & ~renewed and @has_offers(offered, costs)

  @skipped &= ~renewed
  if offered & ~@skipped == @sources.offered and costs == @sources.costs { return }
  @sources.offered = offered & ~@skipped
  @sources.costs = costs
  @plan = make_plan(@equations, @lost, @sources)
}

pub fn Assembly.skip(edit self, position: Position) {
  claim @skipped == old @skipped | only(position)
  claim every offered: FragmentSet {
    if (old self).has_offers(offered, old @sources.costs) {
      @has_offers(offered, old @sources.costs)
    }
  }

  @skipped |= only(position)
  @set_offers(@sources.offered, @sources.costs)
}

pub fn Assembly.bytes_held(self) -> Int { @pieces.values().sum(piece => piece.size) }

// A piece that's uploaded again has the same checksum, so a set that has failed would fail again.
pub fn Assembly.give_up_pieces(edit self) {
  claim @has_given_up(old self) and @sources == Sources { ..old @sources, arrived: 0 }

  @pieces = Map()
  @sources.arrived = 0
  @plan = make_plan(@equations, @lost, @sources)
}

// Whether the plan calls for this library to upload its piece.
pub fn Assembly.needs(self, position: Position) -> Bool {
  // Only a library that's offering is needed, and never for a piece that has arrived.
  claim if result {
    has(@sources.offered, position) and not has(@sources.arrived, position)
  }

  // Those who are needed are the chosen helpers, less those whose pieces are here.
  claim result
    == (@plan is :collecting(helpers) and has(helpers, position) and not @pieces.has(position))

  @plan is :collecting(helpers) and has(helpers & ~@sources.arrived, position)
}

// A stripe only has a plan if what's available determines it.
pub proof fn plan_is_possible(assembly: Assembly) {
  claim if assembly.plan is :collecting(_) { assembly.is_enough(assembly.sources.available()) }

  if assembly.plan is :collecting(helpers) {
    known = assembly.sources.available() & ~only(assembly.lost)
    parity.rebuilding_determines(assembly.equations, helpers, known, assembly.lost)
  }
}

// If any set is left to try, somebody's piece is needed. A fragment that's all zeros would need
// nobody, but no collection has one.
pub proof fn somebody_is_needed(assembly: Assembly) {
  require assembly.plan is not :mismatch, assembly.is_unfinished()
  require assembly.is_enough(assembly.sources.available()), not assembly.is_enough(0)
  claim any position: Position { assembly.needs(position) }

  if assembly.plan is :collecting(helpers) {
    planner.enough_needs_no_upload(assembly.equations, assembly.lost, assembly.sources, helpers)
    missing = helpers & ~assembly.sources.arrived
    first = missing.trailing_zeros()
    prove has(missing, first)
  }
}

// One wrong piece never stops a stripe. `deliver` claims that a set has a piece that isn't the
// original when it fails, so long as the lost fragment's own checksum is right. That's the wrong
// one, which is still in the set after the pieces are given up.
pub proof fn one_wrong_piece_is_got_past(
  assembly: Assembly,
  originals: Originals,
  wrong: Position,
) {
  spec sources = assembly.sources

  require every set in sources.failed {
    has(set, wrong) or not are_originals(assembly.pieces, set, originals)
  }

  require are_originals(assembly.pieces, ~only(wrong), originals)
  require assembly.is_enough(sources.available() & ~only(wrong)), not assembly.is_enough(0)
  require assembly.is_unfinished()

  claim every set in sources.failed { has(set, wrong) }
  claim any position: Position { assembly.needs(position) }

  sound = sources.available() & ~only(wrong) & ~only(assembly.lost)
  prove planner.is_suspect(sources.failed, wrong) and not has(sound, wrong)
  prove planner.is_worth_trying(sources.failed, sound)
  somebody_is_needed(assembly)
}

// Takes a piece. It's kept even if the plan has changed since it was asked for, because it may make
// a cheaper one possible.
pub fn Assembly.deliver(edit self, position: Position, piece: Piece, record: Record) -> Delivery {
  claim (result is :bad) == not record.fits(position, piece)
  claim if result is :bad { identical(self, old self) }
  claim if result is :rebuilt(stripe) { record.fits(@lost, stripe) }

  // A good piece is kept with the others until the stripe is rebuilt.
  spec known = old @sources.arrived | only(position)
  claim if result is :accepted {
    @sources.arrived == known and every other: Position {
      @pieces.get(other) == if other == position { piece } else { (old @pieces).get(other) }
    }
  }

  // As soon as the pieces are enough, they're added up, and no sooner.
  claim if result is :accepted and @is_enough(known) { not @sources.failed.is_empty() }
  claim if result is :rebuilt(_) { @is_enough(known) }

  // No failure is forgotten. Original pieces add up to the original stripe, so none is the server's
  // fault.
  claim if result is :accepted {
    adds_failures(
      @equations,
      @lost,
      Sources { ..old @sources, arrived: known },
      @sources,
      @pieces,
      record,
    )
  }

  claim every originals: Originals {
    if parity.obeys(@equations, originals, record.size)
        and are_originals(old @pieces, known, originals)
        and piece.value == originals[position]
        and result is :rebuilt(stripe) {
      stripe == originals[@lost]
    }
  }

  claim if result is :accepted { @is_unfinished() }
  claim @skipped == old @skipped

  if not record.matches(position, piece) { return :bad }

  @pieces[position] = piece
  @sources.arrived |= only(position)
  match add_up(@equations, @lost, edit @sources, @pieces, record) {
    :waiting(plan) => {
      @plan = plan
      :accepted
    }
    :matched(helpers, stripe) => {
      @plan = :collecting(helpers)
      :rebuilt(stripe)
    }
  }
}

type Attempt = matched(FragmentSet, List<u8>) | waiting(Plan)

// Tries one plan after another, until one matches or can't be tried with the pieces that are here.
fn add_up(
  equations: [FragmentSet],
  lost: Position,
  edit sources: Sources,
  pieces: Map<Position, Piece>,
  record: Record,
) -> Attempt {
  proved require every position: Position { pieces.has(position) == has(sources.arrived, position) }
  proved require has_real_failures(equations, lost, sources)
  claim has_real_failures(equations, lost, sources)
  claim adds_failures(equations, lost, old sources, sources, pieces, record)
  claim if determines(equations, sources.arrived & ~only(lost), lost) {
    result is :matched(_, _) or not sources.failed.is_empty()
  } else {
    result is :waiting(_)
  }

  claim match result {
    :waiting(plan) => is_current(plan, equations, lost, sources)
      and planner.has_none_left(equations, lost, sources.failed, sources.arrived)
    :matched(set, stripe) => planner.is_best_plan(equations, lost, sources, set)
      and record.fits(lost, stripe)
      and every originals: Originals {
        if parity.obeys(equations, originals, record.size)
            and are_originals(pieces, sources.arrived, originals) {
          stripe == originals[lost]
        }
      }
  }

  loop {
    plan = make_plan(equations, lost, sources)
    :collecting(helpers) = plan else return :waiting(plan)
    proof planner.enough_needs_no_upload(equations, lost, sources, helpers)
    if helpers & ~sources.arrived != 0 { return :waiting(plan) }

    stripe = xor_pieces(pieces, helpers, record.size)
    proof parity.rebuilding_determines(equations, helpers, sources.arrived & ~only(lost), lost)
    prove every originals: Originals {
      if parity.obeys(equations, originals, record.size)
          and are_originals(pieces, helpers, originals) {
        stripe == originals[lost]
      }
    } by {
      planner.best_plan_rebuilds_bytes(equations, lost, sources, helpers, originals, record.size)
    }

    if record.matches(lost, stripe) { return :matched(helpers, stripe) }
    sources.failed.push(helpers)
  }
}

// Nothing has changed but that more sets have failed, whose pieces are all here. If the record is
// right, each of those has a piece that isn't the original.
pub spec fn adds_failures(
  equations: [FragmentSet],
  lost: Position,
  before: Sources,
  after: Sources,
  pieces: Map<Position, Piece>,
  record: Record,
) -> Bool {
  after.offered == before.offered
    and after.arrived == before.arrived
    and after.costs == before.costs
    and (every set in before.failed { after.failed.has(set) })
    and (every set in after.failed { before.failed.has(set) or set & ~after.arrived == 0 })
    and every originals: Originals {
      if parity.obeys(equations, originals, record.size) and record.fits(lost, originals[lost]) {
        every set in after.failed {
          before.failed.has(set) or not are_originals(pieces, set, originals)
        }
      }
    }
}

// Every piece of that set that's held is the original one.
pub spec fn are_originals(
  pieces: Map<Position, Piece>,
  set: FragmentSet,
  originals: Originals,
) -> Bool {
  every position: Position {
    if has(set, position) and pieces.get(position) is some(piece) {
      piece.value == originals[position]
    }
  }
}

fn xor_pieces(pieces: Map<Position, Piece>, helpers: FragmentSet, size: Size) -> List<u8> {
  proved require every position: Position {
    if has(helpers, position) { pieces.has(position) }
  }

  claim result.size == size
  claim every originals: Originals {
    if are_originals(pieces, helpers, originals) {
      every at in 0..size { result[at] == parity.xor_at(helpers, originals, at) }
    }
  }

  var sum = List.filled(size, u8(0))
  for position in 0..max_fragments {
    invariant every originals: Originals {
      if are_originals(pieces, helpers, originals) {
        every at in 0..size {
          sum[at] == parity.xor_below(position, helpers, originals, at)
        }
      }
    }

    if has(helpers, position) {
      xor_into(edit sum, pieces.get(position) else panic("each helper's piece has arrived"))
    }
  }

  sum
}

fn xor_into(edit sum: [u8], piece: [u8]) {
  claim every at in 0..sum.size { sum[at] == (old sum)[at] ^ (piece.get(at) else 0) }

  for at, byte in piece { sum[at] ^= byte }
}
