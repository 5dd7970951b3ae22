// The live part of a repair: who has called in, what has arrived of the current stripe, and the
// plan for the rest. Every method that changes what's available ends by planning again.
import sha256
import ./collection { Checksum }
import ./parity { FragmentSet, Originals, Position, determines, has, max_fragments, only }
import ./planner { Cost, Sources }

// A helper that takes longer than this over one piece is dropped.
pub const upload_time = 60s

// Identifies one connection's offer, so that when it ends, it can't withdraw a newer one.
pub type Seat = distinct Text

// One stripe of one fragment.
pub type Piece = Frozen<List<u8>>

// What the curator recorded about a stripe.
pub data Record { size: Size, checksums: List<Checksum> }

pub fn Record.matches(self, position: Position, bytes: [u8]) -> Bool {
  claim result == @fits(position, bytes)

  expected = @checksums[position]
  bytes.size == @size and sha256.sha256(bytes) == expected
}

pub spec fn Record.fits(self, position: Position, bytes: [u8]) -> Bool {
  bytes.size == @size and @checksums.get(position) == sha256.sha256(bytes)
}

pub type Phase =
  | calling                  // The libraries still have time to call in.
  | collecting(FragmentSet)  // These are the chosen helpers.
  | insufficient             // What's available doesn't determine the lost fragment.
  | mismatch                 // A set of helpers has failed, and there's none left to choose.

pub type Delivery = damaged | accepted | rebuilt(List<u8>)

pub type Round {
  pub readonly equations: List<FragmentSet>,
  pub readonly lost: Position,
  pub readonly sources: Sources = Sources {},
  pub readonly phase: Phase = :calling,
  pub readonly start_by: MonotonicTime = MonotonicTime.distant_future(),  // when :calling ends
  seats: Map<Position, Seat> = Map(),
  pieces: Map<Position, Piece> = Map(),
  deadlines: Map<Position, MonotonicTime> = Map(),  // of those who have yet to answer a request
}
  // The plan is never stale, whoever has come, gone or delivered since it was first made.
  claim is_current(@phase, @equations, @lost, @sources)

  // The pieces that a plan counts on are really here, and so are the libraries.
  claim every position: Position { @pieces.has(position) == has(@sources.arrived, position) }
  claim every position: Position {
    if has(@sources.offered, position) { @seats.has(position) }
  }

  // Only a library that's offering has a request to answer, and never for a piece that has arrived.
  claim every position: Position {
    if @deadlines.has(position) {
      has(@sources.offered & ~@sources.arrived, position) and @phase is not :calling
    }
  }

  // Only these two make a request, and no method moves the deadline of one that stands.
  claim every method except [ask, expire] { @has_no_new_deadline(old self) }

  // It never sits on pieces that are enough, unless they've been tried.
  claim @sources.arrived == 0 or @has_none_left(@sources.arrived)
  claim has_real_failures(@equations, @lost, @sources)

  // Only an upload touches what has arrived or failed. No offer, skip or departure does.
  claim every method except [deliver] { @has_same_pieces(old self) }
  claim every method { @equations == old @equations and @lost == old @lost }

  // The libraries are waited for once.
  claim every method {
    if @phase is :calling { old @phase is :calling }
  }

  // While any library is waiting, nothing puts off the start.
  claim every method {
    if not (old self).is_deserted() { @start_by == old @start_by }
  }

  // Each library's cost is the one that it stated.
  claim every method except [call_in] { @sources.costs == old @sources.costs }

pub spec fn is_current(
  phase: Phase,
  equations: [FragmentSet],
  lost: Position,
  sources: Sources,
) -> Bool {
  match phase {
    :calling => true
    :collecting(helpers) => planner.is_best_plan(equations, lost, sources, helpers)
    :insufficient => planner.is_hopeless(equations, lost, sources)
    :mismatch => not sources.failed.is_empty()
      and planner.has_none_left(equations, lost, sources.failed, sources.available())
  }
}

// A set only fails once its pieces are here, and are enough.
pub spec fn has_real_failures(equations: [FragmentSet], lost: Position, sources: Sources) -> Bool {
  every set in sources.failed {
    set & ~sources.arrived == 0 and not has(set, lost) and determines(equations, set, lost)
  }
}

pub spec fn Round.has_same_pieces(self, other: Round) -> Bool {
  @sources.arrived == other.sources.arrived
    and identical(@pieces, other.pieces)
    and @sources.failed == other.sources.failed
}

pub spec fn Round.has_no_new_deadline(self, before: Round) -> Bool {
  every position: Position {
    @deadline(position) is none or @deadline(position) == before.deadline(position)
  }
}

pub spec fn Round.has_other_deadlines_of(self, before: Round, position: Position) -> Bool {
  every other: Position {
    other == position or @deadline(other) == before.deadline(other)
  }
}

// Whether these fragments determine the lost one.
pub spec fn Round.is_enough(self, known: FragmentSet) -> Bool {
  determines(@equations, known & ~only(@lost), @lost)
}

// Whether every way to rebuild the stripe from these fragments has been ruled out by a failure.
pub spec fn Round.has_none_left(self, known: FragmentSet) -> Bool {
  planner.has_none_left(@equations, @lost, @sources.failed, known)
}

pub fn Round.new(take equations: List<FragmentSet>, lost: Position) -> Round {
  claim result.equations == equations and result.lost == lost
  claim result.phase is :calling and result.sources.available() == 0

  Round { equations, lost }
}

fn plan(equations: [FragmentSet], lost: Position, sources: Sources) -> Phase {
  if planner.choose(equations, lost, sources) is some(helpers) {
    :collecting(helpers)
  } else if sources.failed.is_empty() {
    :insufficient
  } else {
    :mismatch
  }
}

// ## Coming and going

// Replaces any earlier offer of that fragment. The plan waits until all `survivors` have called in,
// or until the `start_by` of the library that came when nobody else was here.
pub fn Round.call_in(
  edit self,
  position: Position,
  seat: Seat,
  cost: Cost,
  survivors: FragmentSet,
  start_by: MonotonicTime,
) {
  claim @is_seated(position, seat) and @has_other_seats_of(old self, position)
  claim @sources.offered == old @sources.offered | only(position)
  claim every other: Position {
    @sources.costs[other] == if other == position { cost } else { (old @sources).costs[other] }
  }

  claim (@phase is :calling) == (old @phase is :calling and survivors & ~@sources.offered != 0)
  claim if (old self).is_deserted() { @start_by == start_by }

  // A library that stays chosen gains no time by offering again.
  claim @has_other_deadlines_of(old self, position)
  claim @deadline(position)
    == if (old self).needs(position) and @needs(position) {
      (old self).deadline(position)
    } else {
      none
    }

  was_needed = @needs(position)
  if @is_deserted() { @start_by = start_by }
  @seats[position] = seat
  @sources.offered |= only(position)
  @sources.costs[position] = cost
  if @phase is not :calling or survivors & ~@sources.offered == 0 {
    @phase = plan(@equations, @lost, @sources)
  }

  if not (was_needed and @needs(position)) { @deadlines.swap_remove(position) }
}

// Goes ahead without those who haven't called in.
pub fn Round.stop_calling(edit self) {
  claim @phase is not :calling
  claim @sources == old @sources and identical(@seats, old @seats)

  if @phase is :calling { @phase = plan(@equations, @lost, @sources) }
}

pub fn Round.is_seated(self, position: Position, seat: Seat) -> Bool {
  @seats.get(position) == seat
}

pub fn Round.is_deserted(self) -> Bool {
  claim if result {
    every position: Position { not @has_seat(position) }
  }

  @seats.is_empty()
}

pub spec fn Round.has_seat(self, position: Position) -> Bool { @seats.has(position) }

pub fn Round.leave(edit self, position: Position) {
  // The library that left is no longer counted on for more, and the others still are.
  claim not @seats.has(position) and @has_other_seats_of(old self, position)
  claim @is_without(old self, position) and @has_other_deadlines_of(old self, position)

  @skip(position)
  @seats.swap_remove(position)
}

// Another fragment of the collection is lost, so its library can't help, and isn't waited for.
pub fn Round.lose(edit self, position: Position, survivors: FragmentSet) {
  claim not @seats.has(position) and @has_other_seats_of(old self, position)
  claim @sources.offered == old @sources.offered & ~only(position)
  claim (@phase is :calling) == (old @phase is :calling and survivors & ~@sources.offered != 0)

  @leave(position)
  if survivors & ~@sources.offered == 0 { @stop_calling() }
}

// Does without a library's piece of this stripe. It may still be asked for later ones.
pub fn Round.skip(edit self, position: Position) {
  claim @is_without(old self, position) and identical(@seats, old @seats)
  claim @has_other_deadlines_of(old self, position)

  if not has(@sources.offered, position) { return }
  @deadlines.swap_remove(position)
  @sources.offered &= ~only(position)
  if @phase is not :calling { @phase = plan(@equations, @lost, @sources) }
}

// That one offer is gone, and a round that had begun has a new plan.
pub spec fn Round.is_without(self, before: Round, position: Position) -> Bool {
  @sources.offered == before.sources.offered & ~only(position)
    and (@phase is :calling) == (before.phase is :calling)
    and (has(before.sources.offered, position) or @phase == before.phase)
}

pub spec fn Round.has_other_seats_of(self, before: Round, position: Position) -> Bool {
  every other: Position {
    other == position or @seats.get(other) == before.seats.get(other)
  }
}

// ## Collecting

// Whether this library should upload its piece of the current stripe.
pub fn Round.needs(self, position: Position) -> Bool {
  // Only a library that's offering is asked, and never for a piece that has arrived.
  claim if result {
    has(@sources.offered, position) and not has(@sources.arrived, position)
  }

  // Those who are asked are the chosen helpers, less those whose pieces are here.
  claim result
    == (@phase is :collecting(helpers) and has(helpers, position) and not @pieces.has(position))

  @phase is :collecting(helpers) and has(helpers & ~@sources.arrived, position)
}

// When the library's answer for this stripe is due, if it has been asked for one.
pub fn Round.deadline(self, position: Position) -> MonotonicTime? { @deadlines.get(position) }

// Starts a chosen library's minute. The request stands even if the plan then changes.
pub fn Round.ask(edit self, position: Position, now: MonotonicTime) {
  claim identical(self, Round { ..old self, deadlines: @deadlines })
  claim @has_other_deadlines_of(old self, position)
  claim @deadline(position) == (old self).deadline_once_asked(position, now)

  if @needs(position) and not @deadlines.has(position) { @deadlines[position] = now + upload_time }
}

pub spec fn Round.deadline_once_asked(
  self,
  position: Position,
  now: MonotonicTime,
) -> MonotonicTime? {
  @deadline(position) else if @needs(position) { now + 60s } else { none }
}

// Does without a library whose minute is up. Those who take over are asked here and now, or its
// next offer could displace them before their connections had woken. Any request of theirs for an
// earlier stripe is older than this one, so it has run out too.
pub fn Round.expire(edit self, position: Position, now: MonotonicTime) {
  claim identical(@seats, old @seats)
  claim if (old self).is_overdue(position, now) {
    @is_without(old self, position) and every other: Position {
      if @needs(other) {
        @deadline(other) == ((old self).deadline(other) else now + 60s)
      }
    }
  } else {
    identical(self, old self)
  }

  // Nobody else's minute is moved, and only the chosen are asked.
  claim every other: Position {
    other == position
      or @deadline(other) == (old self).deadline(other)
      or ((old self).deadline(other) is none and @needs(other))
  }

  if @deadline(position) is some(until) and until <= now {
    @skip(position)
    spec replanned = self
    for other in 0..max_fragments {
      invariant every it: Position {
        @deadline(it)
          == if it < other {
            replanned.deadline_once_asked(it, now)
          } else {
            replanned.deadline(it)
          }
      }

      @ask(other, now)
    }
  }
}

pub spec fn Round.is_overdue(self, position: Position, now: MonotonicTime) -> Bool {
  @deadline(position) is some(until) and now >= until
}

// A round doesn't give up. If any set is left to try, it's asking a library that's connected.
// A fragment that's all zeros would need nobody, but no collection has one.
pub proof fn somebody_is_asked(round: Round) {
  require round.phase is not (:calling | :mismatch)
  require round.is_enough(round.sources.available()), not round.is_enough(0)
  claim any position: Position { round.needs(position) and round.has_seat(position) }

  if round.phase is :collecting(helpers) {
    planner.enough_needs_no_upload(round.equations, round.lost, round.sources, helpers)
    missing = helpers & ~round.sources.arrived
    first = missing.trailing_zeros()
    prove has(missing, first)
  }
}

// One wrong piece never stops a round. `deliver` claims that each failed set has a piece that isn't
// the original, so long as the lost fragment's own checksum is right.
pub proof fn one_wrong_piece_is_got_past(round: Round, originals: Originals, wrong: Position) {
  require every set in round.sources.failed { not are_originals(round.pieces, set, originals) }
  require are_originals(round.pieces, ~only(wrong), originals)
  require round.is_enough(round.sources.available() & ~only(wrong)), not round.is_enough(0)
  require round.phase is not :calling
  claim any position: Position { round.needs(position) and round.has_seat(position) }

  sound = round.sources.available() & ~only(wrong) & ~only(round.lost)
  prove planner.is_suspect(round.sources.failed, wrong) and not has(sound, wrong)
  prove planner.is_worth_trying(round.sources.failed, sound)
  somebody_is_asked(round)
}

// Takes a piece of the current stripe. It's kept even if the plan has changed since it was asked
// for, because it may make a cheaper one possible. After `:rebuilt`, the round is on the next
// stripe.
pub fn Round.deliver(edit self, position: Position, piece: Piece, record: Record) -> Delivery {
  claim (result is :damaged) == not record.fits(position, piece)
  claim if result is :damaged {
    @has_same_pieces(old self) and @is_without(old self, position)
  }

  claim if result is :rebuilt(stripe) { record.fits(@lost, stripe) }

  // A good piece is kept with the others until the stripe is rebuilt.
  spec known = old @sources.arrived | only(position)
  claim if result is :accepted {
    @sources.arrived == known and every other: Position {
      @pieces.get(other) == if other == position { piece } else { (old @pieces).get(other) }
    }
  }

  // As soon as the pieces are enough, they're added up.
  claim if result is not :damaged {
    @is_enough(known) == (result is :rebuilt(_) or not @sources.failed.is_empty())
  }

  // No failure is forgotten. Original pieces add up to the original stripe, so none is the server's
  // fault.
  claim if result is :accepted {
    adds_failures(
      @equations,
      @lost,
      Sources { ..old @sources, arrived: known },
      @sources,
      @pieces,
      record,
    )
  }

  claim every originals: Originals {
    if parity.obeys(@equations, originals, record.size)
        and are_originals(old @pieces, known, originals)
        and piece.value == originals[position]
        and result is :rebuilt(stripe) {
      stripe == originals[@lost]
    }
  }

  // No piece or failure of one stripe is taken for the next one's.
  claim if result is :rebuilt(_) { @sources.arrived == 0 and @sources.failed.is_empty() }

  // The others' time runs on until the stripe is rebuilt, and the next stripe's is new.
  claim if result is :rebuilt(_) {
    every other: Position { @deadline(other) is none }
  } else {
    @has_other_deadlines_of(old self, position)
  }

  // Nobody's offer is lost by a good piece, and the next stripe is open to all who are connected.
  claim identical(@seats, old @seats)
  claim if result is not :damaged { @phase is not :calling }
  claim if result is :accepted { @sources.offered == old @sources.offered }
  claim if result is :rebuilt(_) {
    @phase is not :mismatch
      and every other: Position { has(@sources.offered, other) == @seats.has(other) }
  }

  if not record.matches(position, piece) {
    @skip(position)
    return :damaged
  }

  @deadlines.swap_remove(position)
  @pieces[position] = piece
  @sources.arrived |= only(position)
  match add_up(@equations, @lost, edit @sources, @pieces, record) {
    :waiting(phase) => {
      @phase = phase
      :accepted
    }
    :matched(stripe) => {
      @deadlines.clear()
      @pieces.clear()
      @sources.arrived = 0
      @sources.failed.clear()
      for seated, _ in @seats { @sources.offered |= only(seated) }
      @phase = plan(@equations, @lost, @sources)
      :rebuilt(stripe)
    }
  }
}

type Attempt = matched(List<u8>) | waiting(Phase)

// Tries one plan after another, until one matches or can't be tried with the pieces that are here.
fn add_up(
  equations: [FragmentSet],
  lost: Position,
  edit sources: Sources,
  pieces: Map<Position, Piece>,
  record: Record,
) -> Attempt {
  proved require every position: Position { pieces.has(position) == has(sources.arrived, position) }
  proved require has_real_failures(equations, lost, sources)
  claim has_real_failures(equations, lost, sources)
  claim adds_failures(equations, lost, old sources, sources, pieces, record)
  claim determines(equations, sources.arrived & ~only(lost), lost)
    == (result is :matched(_) or not sources.failed.is_empty())
  claim match result {
    :waiting(phase) => is_current(phase, equations, lost, sources)
      and phase is not :calling
      and planner.has_none_left(equations, lost, sources.failed, sources.arrived)
    :matched(stripe) => record.fits(lost, stripe) and every originals: Originals {
      if parity.obeys(equations, originals, record.size)
          and are_originals(pieces, sources.arrived, originals) {
        stripe == originals[lost]
      }
    }
  }

  loop {
    proof enough_has_failed(equations, lost, sources)
    phase = plan(equations, lost, sources)
    :collecting(helpers) = phase else return :waiting(phase)
    proof planner.enough_needs_no_upload(equations, lost, sources, helpers)
    if helpers & ~sources.arrived != 0 { return :waiting(phase) }

    stripe = xor_pieces(pieces, helpers, record.size)
    proof parity.rebuilding_determines(equations, helpers, sources.arrived & ~only(lost), lost)
    prove every originals: Originals {
      if parity.obeys(equations, originals, record.size)
          and are_originals(pieces, helpers, originals) {
        stripe == originals[lost]
      }
    } by {
      planner.best_plan_rebuilds_bytes(equations, lost, sources, helpers, originals, record.size)
    }

    if record.matches(lost, stripe) { return :matched(stripe) }
    sources.failed.push(helpers)
  }
}

// Nothing has changed but that more sets have failed. If the record is right, each of those has a
// piece that isn't the original.
pub spec fn adds_failures(
  equations: [FragmentSet],
  lost: Position,
  before: Sources,
  after: Sources,
  pieces: Map<Position, Piece>,
  record: Record,
) -> Bool {
  after.offered == before.offered
    and after.arrived == before.arrived
    and after.costs == before.costs
    and (every set in before.failed { after.failed.has(set) })
    and every originals: Originals {
      if parity.obeys(equations, originals, record.size) and record.fits(lost, originals[lost]) {
        every set in after.failed {
          before.failed.has(set) or not are_originals(pieces, set, originals)
        }
      }
    }
}

// Once no set that has arrived is left to try, the pieces are enough just if some set has failed.
proof fn enough_has_failed(equations: [FragmentSet], lost: Position, sources: Sources) {
  require has_real_failures(equations, lost, sources)

  spec arrived = sources.arrived & ~only(lost)
  claim if not sources.failed.is_empty() { determines(equations, arrived, lost) }
  claim if sources.failed.is_empty()
      and planner.has_none_left(equations, lost, sources.failed, sources.arrived) {
    not determines(equations, arrived, lost)
  }

  if sources.failed.first() is some(set) {
    parity.more_determines_too(equations, set, arrived, lost)
  }
}

// Every piece of that set that's held is the original one.
pub spec fn are_originals(
  pieces: Map<Position, Piece>,
  set: FragmentSet,
  originals: Originals,
) -> Bool {
  every position: Position {
    if has(set, position) and pieces.get(position) is some(piece) {
      piece.value == originals[position]
    }
  }
}

fn xor_pieces(pieces: Map<Position, Piece>, helpers: FragmentSet, size: Size) -> List<u8> {
  proved require every position: Position {
    if has(helpers, position) { pieces.has(position) }
  }

  claim result.size == size
  claim every originals: Originals {
    if are_originals(pieces, helpers, originals) {
      every at in 0..size { result[at] == parity.xor_at(helpers, originals, at) }
    }
  }

  var sum = List.filled(size, u8(0))
  for position in 0..max_fragments {
    invariant every originals: Originals {
      if are_originals(pieces, helpers, originals) {
        every at in 0..size {
          sum[at] == parity.xor_below(position, helpers, originals, at)
        }
      }
    }

    if has(helpers, position) {
      xor_into(edit sum, pieces.get(position) else panic("each helper's piece has arrived"))
    }
  }

  sum
}

fn xor_into(edit sum: [u8], piece: [u8]) {
  claim every at in 0..sum.size { sum[at] == (old sum)[at] ^ (piece.get(at) else 0) }

  for at, byte in piece { sum[at] ^= byte }
}
