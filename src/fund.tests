// A fund whose apartments have these shares.
fn fund_of(shares: [Pounds]) -> Fund {
  Fund(shares.sum(), shares.map(share => Stake { apartment_id: "", floor: 0, share }))
}

fn dues(fund: Fund) -> List<Int> { fund.stakes.map(stake => fund.due(stake)) }

// Two neighbors cover the 600 that two others owe, one with twice as much as the other.
fn covered() -> Fund {
  var fund = fund_of([100, 200, 300, 300])
  fund.receive(0, 500)
  fund.receive(1, 400)
  fund
}

test "late payments are shared in proportion to each neighbor's extra" {
  var fund = covered()
  expect fund.needed() == 0 and dues(fund) == [0, 0, 0, 0]
  fund.receive(2, 300)
  expect dues(fund) == [200, 100, 0, 0]
  fund.receive(3, 100)
  expect dues(fund) == [266, 133, 0, 0]
  fund.receive(3, 200)
  expect dues(fund) == [400, 200, 0, 0]
}

test "only the part of a payment that goes past the price is late money" {
  var fund = fund_of([100, 200, 300])
  fund.receive(0, 350)
  fund.receive(1, 200)
  expect fund.needed() == 50 and dues(fund) == [0, 0, 0]
  fund.receive(2, 120)
  expect fund.needed() == 0 and dues(fund) == [70, 0, 0]
}

test "extra is only taken while it's needed" {
  var fund = fund_of([100, 200, 300])
  expect fund.receive(0, 601) fails Refusal.too_much(600)
  fund.receive(0, 600)
  expect fund.receive(0, 1) fails Refusal.too_much(0)
  expect fund.receive(1, 201) fails Refusal.too_much(200)
}

test "nobody is handed more than they're due, even after a correction" {
  var fund = covered()
  expect fund.hand_back(0, 1) fails Refusal.too_much(0)
  fund.receive(2, 300)
  fund.hand_back(0, 150)
  expect fund.hand_back(0, 51) fails Refusal.too_much(50)
  expect fund.undo_receipt(2, 300) fails Refusal.already_handed_back
  fund.undo_hand_back(0, 150)
  fund.undo_receipt(2, 300)
  expect fund == covered()
}

test "a canceled repair owes everyone what they paid, and takes no more" {
  var fund = covered()
  fund.cancel()
  expect dues(fund) == [500, 400, 0, 0]
  expect fund.receive(2, 300) fails Refusal.canceled
}

test "the largest sums don't overflow" {
  var fund = fund_of(List.filled(500, 100_000))
  fund.receive(0, 50_000_000)
  for at in 1..500 { fund.receive(at, 100_000) }
  expect fund.due(fund.stakes[0]) == 49_900_000
}
