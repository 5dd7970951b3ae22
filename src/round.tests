import sha256

// Fragment 0 is lost. The others are b and c, the parity p of 0 and b, and q, of all three.
const b: Position = 1
const c: Position = 2
const p: Position = 3
const q: Position = 4
const survivors: FragmentSet = 0b11110
const contents: [u8; 5] = [0x11, 0x22, 0x44, 0x33, 0x77]

fn record_of(bytes: [u8]) -> Record {
  Record { size: 1, checksums: bytes.map(byte => sha256.sha256([byte])) }
}

fn Round.offer(edit self, position: Position, cost: Cost) {
  @call_in(position, Seat("seat"), cost, survivors, MonotonicTime.distant_future())
}

fn Round.send(edit self, position: Position, bytes: [u8] = contents) -> Delivery {
  @deliver(position, Frozen.of([bytes[position]]), record_of(bytes))
}

fn Round.asked(self) -> List<Position> { [b, c, p, q].filter(position => @needs(position)) }

fn new_round() -> Round { Round([0b01011, 0b10111], 0) }

fn full_round() -> Round {
  var round = new_round()
  for position in [b, c, p, q] { round.offer(position, 10) }
  round
}

test "nobody is asked until all have called in, or their time is up" {
  var round = new_round()
  for position in [b, c, q] { round.offer(position, 10) }
  expect round.asked() == []

  var impatient = copy round
  impatient.stop_calling()
  expect impatient.asked() == [b, c, q]

  round.offer(p, 10)
  expect round.asked() == [b, p]
}

test "when a helper leaves, the new plan reuses what has arrived, even from the one who left" {
  var round = full_round()
  expect round.send(b) == :accepted
  round.leave(b)
  round.leave(p)
  expect round.asked() == [c, q]
  expect round.send(c) == :accepted
  expect round.send(q) == :rebuilt([0x11])
  expect round.assembly.plan == :insufficient
}

test "a damaged piece isn't used, and its library is asked again for the next stripe" {
  var round = full_round()
  expect round.deliver(p, Frozen.of([0x34]), record_of(contents)) == :damaged
  expect round.asked() == [b, c, q]
  for position in [b, c] { expect round.send(position) == :accepted }
  expect round.send(q) == :rebuilt([0x11])
  expect round.asked() == [b, p]
}

test "a piece of the wrong size is damaged, even if the curator recorded its checksum" {
  var round = full_round(), record = record_of(contents)
  record.checksums[b] = sha256.sha256("long")
  expect round.deliver(b, Frozen.of(copy "long".bytes), record) == :damaged
}

test "a parity that was wrong from the start yields no stripe, and another is tried" {
  var round = full_round(), faulty = contents
  faulty[p] = 0x30
  for position in [b, p] { expect round.send(position, faulty) == :accepted }
  expect round.asked() == [c, q]
  expect round.send(c, faulty) == :accepted
  expect round.send(q, faulty) == :rebuilt([0x11])
}

type Helper = Int where 1 <= it <= 4
type SmallCost = Int where 0 <= it <= 3
type Step = offer(Helper, SmallCost) | leave(Helper) | skip(Helper) | send(Helper)

test "whatever the helpers do, a round is waiting for somebody or can't go on" (steps: List<Step>) {
  var round = new_round(), present = Set<Int>(), willing = Set<Int>(), arrived = Set<Int>()
  round.stop_calling()
  for step in steps {
    match step {
      :offer(helper, cost) => {
        round.offer(helper, cost)
        present.add(helper)
        willing.add(helper)
      }
      :leave(helper) => {
        round.leave(helper)
        present.swap_remove(helper)
        willing.swap_remove(helper)
      }
      :skip(helper) => {
        round.skip(helper)
        willing.swap_remove(helper)
      }
      :send(helper) => {
        arrived.add(helper)
        expect round.send(helper) == if is_enough(arrived) { :rebuilt([0x11]) } else { :accepted }
        if is_enough(arrived) {
          arrived = Set()
          willing = present
        }
      }
    }

    expect (round.assembly.plan == :insufficient) == not is_enough(willing.union(arrived))
    expect (round.assembly.plan == :insufficient) == round.asked().is_empty()
    expect round.asked().all(helper => willing.has(helper) and not arrived.has(helper))
  }
}

fn is_enough(known: Set<Int>) -> Bool {
  known.has(b) and (known.has(p) or (known.has(c) and known.has(q)))
}

// ## Layouts with more sets than are tried

// Fragment 0 is lost, and it's the sum of fragments 1 to 8. Each of those has a copy, 8 places on,
// so there are 256 sets. Fragment 17 is a copy of the lost one.
fn mirrored_round() -> Round {
  var equations: List<FragmentSet> = [0x1ff, only(0) | only(17)]
  for position in 1..=8 { equations.push(only(position) | only(position + 8)) }
  Round(equations, 0)
}

const mirrored: [u8; 18] = [255, 1, 2, 4, 8, 16, 32, 64, 128, 1, 2, 4, 8, 16, 32, 64, 128, 255]

// Has every library upload when it's asked, until a stripe is rebuilt or nobody is asked.
fn Round.run(edit self, bytes: [u8]) -> Delivery {
  var uploaded = Set<Int>()
  while parity.positions(@assembly.sources.offered).filter(position => @needs(position)).first()
      is some(next) {
    expect uploaded.add(next)
    if @send(next, bytes) is :rebuilt(stripe) { return :rebuilt(stripe) }
  }

  :accepted
}

test "one wrong piece is got past, even if it's in every one of the cheapest 128 sets" {
  wrong = each(1..=8)
  var round = mirrored_round(), faulty = mirrored
  faulty[wrong] ^= 1
  for position in 1..=16 {
    round.offer(position, if position == wrong + 8 { 100 } else { 1 })
  }

  expect round.run(faulty) == :rebuilt([255])
}

// With seven of the copies, there are 128 sets, and fragment 8 is in them all.
test "after 64 failures, only a set that leaves out a fragment that they all share is tried" {
  var round = mirrored_round(), faulty = mirrored
  faulty[8] ^= 1
  for position in 1..=15 { round.offer(position, position) }
  expect round.run(faulty) == :accepted and round.assembly.plan == :mismatch
  expect round.assembly.sources.failed.size == 65

  round.offer(17, 100)
  expect round.run(faulty) == :rebuilt([255])
}
