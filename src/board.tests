import sha256
import ./runs { Runs }

// Fragment 0 is lost, and p and q are copies of it.
const p: Position = 1
const q: Position = 2

fn damage_of(of_p: [Run] = [], of_q: [Run] = []) -> Damage {
  Damage([Runs(), Runs.of(of_p), Runs.of(of_q)] + List.filled(max_fragments - 3, Runs()))
}

fn board_of(stripes: Size) -> Board {
  tally = Tally { wanted: Runs.below(stripes), rebuilt: Runs() }
  var board = Board([0b011, 0b101], 0, tally, damage_of())
  board.offer(p, 1)
  board
}

fn Board.send(edit self, stripe: Stripe, position: Position) {
  piece = [u8(stripe % 256)]
  record = Record { size: 1, checksums: List.filled(3, sha256.sha256(piece)) }
  expect @deliver(stripe, position, Frozen.of(piece), record) == :rebuilt(piece)
}

test "a stripe that's skipped is passed over, and taken first once it's workable again" {
  var board = board_of(3)
  expect board.take_next() == 0
  board.skip(0, p)
  expect board.take_next() == 1
  board.send(1, p)
  board.offer(each(p, q), 1)
  expect board.take_next() == 0
}

test "a new offer clears that library's skips in every stripe, and nobody else's" {
  var board = board_of(2)
  board.offer(q, 1)
  for stripe in 0..2 {
    expect board.take_next() == stripe
    for position in [p, q] { board.skip(stripe, position) }
  }

  expect board.take_next() is none
  board.offer(p, 1)
  expect board.is_workable(0) and board.is_workable(1)
  board.withdraw(p)
  expect board.take_next() is none
}

test "no new stripe is begun while 16 are set aside" {
  var board = board_of(20)
  for stripe in 0..16 {
    expect board.take_next() == stripe
    board.skip(stripe, p)
  }

  expect board.take_next() is none and board.is_workable(16)
  board.send(7, q)
  expect board.take_next() == 16
}

test "stripes that were never workable are passed over, and don't count toward the limit" {
  var board = board_of(max_stripes)
  board.offer(q, 1)
  last = max_stripes - 1
  board.set_damage(damage_of([Run { first: 0, end: max_stripes }], [Run { first: 0, end: last }]))
  expect board.take_next() == last and board.begun.size == 1
  expect board.may_ask(q, last) and not board.may_ask(p, last)
  board.send(last, q)
  expect board.take_next() is none

  board.set_damage(damage_of([Run { first: 0, end: 5 }], [Run { first: 0, end: last }]))
  expect board.take_next() == 5
}

test "the lowest missing stripe is begun even while 16 are set aside, and no other is" {
  var board = board_of(20)
  board.set_damage(damage_of([Run { first: 0, end: 2 }]))
  for stripe in 2..18 {
    expect board.take_next() == stripe
    board.skip(stripe, p)
  }

  board.set_damage(damage_of([Run { first: 0, end: 1 }]))
  expect board.take_next() is none and board.is_workable(1)
  board.set_damage(damage_of())
  for stripe in 0..2 {
    expect board.take_next() == stripe
    board.send(stripe, p)
  }

  expect board.take_next() is none
}
