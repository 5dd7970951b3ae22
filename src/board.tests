import sha256
import ./runs { Runs }

// Fragment 0 is lost, and p and q are copies of it.
const p: Position = 1
const q: Position = 2

fn board_of(stripes: Size) -> Board {
  var board = Board([0b011, 0b101], 0, Tally { wanted: Runs.below(stripes), rebuilt: Runs() })
  board.offer(p, 1)
  board
}

fn Board.send(edit self, stripe: Stripe, position: Position) {
  piece = [u8(stripe)]
  record = Record { size: 1, checksums: List.filled(3, sha256.sha256(piece)) }
  expect @deliver(stripe, position, Frozen.of(piece), record) == :rebuilt(piece)
}

test "a stripe that's skipped is passed over, and taken first once it's workable again" {
  var board = board_of(3)
  expect board.take_next() == 0
  board.skip(0, p)
  expect board.take_next() == 1
  board.send(1, p)
  board.offer(each(p, q), 1)
  expect board.take_next() == 0
}

test "a new offer clears that library's skips in every stripe, and nobody else's" {
  var board = board_of(2)
  board.offer(q, 1)
  for stripe in 0..2 {
    expect board.take_next() == stripe
    for position in [p, q] { board.skip(stripe, position) }
  }

  expect board.take_next() is none
  board.offer(p, 1)
  expect board.is_workable(0) and board.is_workable(1)
  board.withdraw(p)
  expect board.take_next() is none
}

test "no new stripe is begun while 16 are set aside" {
  var board = board_of(20)
  for stripe in 0..16 {
    expect board.take_next() == stripe
    board.skip(stripe, p)
  }

  expect board.take_next() is none and board.is_workable(16)
  board.send(7, q)
  expect board.take_next() == 16
}
