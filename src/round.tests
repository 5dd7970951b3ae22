import sha256
import ./runs { Runs }

// Fragment 0 is lost. The others are b and c, the parity p of 0 and b, and q, of all three.
const b: Position = 1
const c: Position = 2
const p: Position = 3
const q: Position = 4
const survivors: FragmentSet = 0b11110
const contents: [u8; 5] = [0x11, 0x22, 0x44, 0x33, 0x77]

fn record_of(bytes: [u8]) -> Record {
  Record { size: 1, checksums: bytes.map(byte => sha256.sha256([byte])) }
}

fn Round.offer(edit self, position: Position, cost: Cost) {
  @call_in(position, Seat("seat"), cost, survivors, MonotonicTime.distant_future())
}

fn Round.send(edit self, position: Position, bytes: [u8] = contents) -> Delivery {
  @deliver(position, 0, Frozen.of([bytes[position]]), record_of(bytes))
}

fn Round.first(self) -> Assembly {
  @board.begun.get(0) else panic("the first stripe is unfinished")
}

fn no_damage() -> Damage { Damage(List.filled(max_fragments, Runs())) }

fn tally_of(stripes: Size) -> Tally { Tally { wanted: Runs.below(stripes), rebuilt: Runs() } }

fn Round.asked(self) -> List<Position> { [b, c, p, q].filter(position => @needs(position)) }

fn new_round(stripes: Size = 2) -> Round {
  Round([0b01011, 0b10111], 0, tally_of(stripes), no_damage())
}

fn full_round() -> Round {
  var round = new_round()
  for position in [b, c, p, q] { round.offer(position, 10) }
  round
}

test "nobody is asked until all have called in, or their time is up" {
  var round = new_round()
  for position in [b, c, q] { round.offer(position, 10) }
  expect round.asked() == []

  var impatient = copy round
  impatient.stop_calling()
  expect impatient.asked() == [b, c, q]

  round.offer(p, 10)
  expect round.asked() == [b, p]
}

test "when a helper leaves, the new plan reuses what has arrived, even from the one who left" {
  var round = full_round()
  expect round.send(b) == :accepted
  round.leave(b)
  round.leave(p)
  expect round.asked() == [c, q]
  expect round.send(c) == :accepted
  expect round.send(q) == :rebuilt([0x11])
  expect round.phase == :stuck
}

test "a bad piece isn't used, and its library is asked again for the next stripe" {
  var round = full_round()
  expect round.deliver(p, 0, Frozen.of([0x34]), record_of(contents)) == :bad
  expect round.asked() == [b, c, q]
  for position in [b, c] { expect round.send(position) == :accepted }
  expect round.send(q) == :rebuilt([0x11])
  expect round.asked() == [b, p]
}

test "a piece of the wrong size is bad, even if the curator recorded its checksum" {
  var round = full_round(), record = record_of(contents)
  record.checksums[b] = sha256.sha256("long")
  expect round.deliver(b, 0, Frozen.of(copy "long".bytes), record) == :bad
}

test "a parity that was wrong from the start yields no stripe, and another is tried" {
  var round = full_round(), faulty = contents
  faulty[p] = 0x30
  for position in [b, p] { expect round.send(position, faulty) == :accepted }
  expect round.asked() == [c, q]
  expect round.send(c, faulty) == :accepted
  expect round.send(q, faulty) == :rebuilt([0x11])
}

type Helper = Int where 1 <= it <= 4
type SmallCost = Int where 0 <= it <= 3
type SmallStripe = Int where 0 <= it < 3

type Step =
  | offer(Helper, SmallCost)
  | leave(Helper)
  | skip(Helper, SmallStripe)
  | send(Helper, SmallStripe)

test "whatever the helpers do, a round is waiting for somebody or can't go on" (steps: List<Step>) {
  var round = new_round(3), present = Set<Int>(), missing: List<Int> = [0, 1, 2]
  var skipped = List.filled(3, Set<Int>()), arrived = List.filled(3, Set<Int>())
  var in_hand: Int? = none, begun = Set<Int>()
  round.stop_calling()
  for step in steps {
    match step {
      :offer(helper, cost) => {
        round.offer(helper, cost)
        present.add(helper)
        for edit skips in skipped { skips.swap_remove(helper) }
      }
      :leave(helper) => {
        round.leave(helper)
        present.swap_remove(helper)
      }
      :skip(helper, stripe) => if begun.has(stripe) {
        round.skip(helper, stripe)
        skipped[stripe].add(helper)
      }
      :send(helper, stripe) => if begun.has(stripe) {
        arrived[stripe].add(helper)
        is_rebuilt = is_enough(arrived[stripe])
        expect round.deliver(helper, stripe, Frozen.of([contents[helper]]), record_of(contents))
          == if is_rebuilt { :rebuilt([0x11]) } else { :accepted }
        if is_rebuilt {
          missing.retain(other => other != stripe)
          begun.swap_remove(stripe)
        }
      }
    }

    workable = missing.filter(it => is_enough(present.difference(skipped[it]).union(arrived[it])))
    if in_hand is not some(held) or not workable.has(held) { in_hand = workable.first() }
    if in_hand is some(stripe) {
      begun.add(stripe)
      expect round.phase == :collecting(Stripe(stripe)) and not round.asked().is_empty()
      expect round.asked().all(helper => {
        present.has(helper) and not skipped[stripe].has(helper) and not arrived[stripe].has(helper)
      })
    } else {
      expect round.phase == :stuck and round.asked().is_empty()
    }
  }
}

fn is_enough(known: Set<Int>) -> Bool {
  known.has(b) and (known.has(p) or (known.has(c) and known.has(q)))
}

// ## Layouts with more sets than are tried

// Fragment 0 is lost, and it's the sum of fragments 1 to 8. Each of those has a copy, 8 places on,
// so there are 256 sets. Fragment 17 is a copy of the lost one.
fn mirrored_round() -> Round {
  var equations: List<FragmentSet> = [0x1ff, only(0) | only(17)]
  for position in 1..=8 { equations.push(only(position) | only(position + 8)) }
  Round(equations, 0, tally_of(1), no_damage())
}

const mirrored: [u8; 18] = [255, 1, 2, 4, 8, 16, 32, 64, 128, 1, 2, 4, 8, 16, 32, 64, 128, 255]

// Has every library upload when it's asked, until a stripe is rebuilt or nobody is asked.
fn Round.run(edit self, bytes: [u8]) -> Delivery {
  var uploaded = Set<Int>()
  while parity.positions(@board.offers.fragments).filter(position => @needs(position)).first()
      is some(next) {
    expect uploaded.add(next)
    if @send(next, bytes) is :rebuilt(stripe) { return :rebuilt(stripe) }
  }

  :accepted
}

test "one wrong piece is got past, even if it's in every one of the cheapest 128 sets" {
  wrong = each(1..=8)
  var round = mirrored_round(), faulty = mirrored
  faulty[wrong] ^= 1
  for position in 1..=16 {
    round.offer(position, if position == wrong + 8 { 100 } else { 1 })
  }

  expect round.run(faulty) == :rebuilt([255])
}

// With seven of the copies, there are 128 sets, and fragment 8 is in them all.
test "after 64 failures, only a set that leaves out a fragment that they all share is tried" {
  var round = mirrored_round(), faulty = mirrored
  faulty[8] ^= 1
  for position in 1..=15 { round.offer(position, position) }
  expect round.run(faulty) == :accepted and round.first().plan == :mismatch
  expect round.first().sources.failed.size == 65

  round.offer(17, 100)
  expect round.run(faulty) == :rebuilt([255])
}
