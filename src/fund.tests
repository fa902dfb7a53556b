// A payment that's called "old" is one that the fund has no note of, as from an early release, so
// its void takes from any surplus.

// A fund whose apartments have these shares.
fn fund_of(shares: [Pounds]) -> Fund {
  Fund(shares.sum(), shares.map(share => Stake { apartment_id: "", floor: 0, share }))
}

fn dues(fund: Fund) -> List<Int> { fund.stakes.map(stake => fund.due(stake)) }

// Two neighbors cover the 600 that two others owe, one with twice as much as the other.
fn covered() -> Fund {
  var fund = fund_of([100, 200, 300, 300])
  fund.receive(0, "new", 500)
  fund.receive(1, "new", 400)
  fund
}

test "late payments are shared in proportion to each neighbor's extra" {
  var fund = covered()
  expect fund.needed() == 0 and dues(fund) == [0, 0, 0, 0]
  fund.receive(2, "new", 300)
  expect dues(fund) == [200, 100, 0, 0]
  fund.receive(3, "new", 100)
  expect dues(fund) == [266, 133, 0, 0]
  fund.receive(3, "new", 200)
  expect dues(fund) == [400, 200, 0, 0]
}

test "only the part of a payment that goes past the price is late money" {
  var fund = fund_of([100, 200, 300])
  fund.receive(0, "new", 350)
  fund.receive(1, "new", 200)
  expect fund.needed() == 50 and dues(fund) == [0, 0, 0]
  fund.receive(2, "new", 120)
  expect fund.needed() == 0 and dues(fund) == [70, 0, 0]
}

test "money is only extra while it's needed, and the rest is surplus" {
  var fund = fund_of([100, 200, 300])
  fund.receive(0, "new", 601)
  fund.receive(0, "new", 1)
  fund.receive(1, "new", 201)
  expect fund.stakes.map(it => (Int(it.paid), Int(it.surplus))) == [(600, 2), (200, 1), (0, 0)]
}

test "nobody is handed more than they're due, even after a void" {
  var fund = covered()
  expect fund.hand_back(0, 1) fails Refusal.too_much(0)
  fund.receive(2, "new", 300)
  fund.hand_back(0, 150)
  expect fund.hand_back(0, 51) fails Refusal.too_much(50)
  expect fund.undo_receipt(2, "old", 300) fails Refusal.already_handed_back
  fund.undo_hand_back(0, 150)
  fund.undo_receipt(2, "old", 300)
  expect fund == covered()
}

test "a canceled repair owes everyone what they paid, and any more is surplus" {
  var fund = covered()
  fund.cancel()
  expect dues(fund) == [500, 400, 0, 0]
  fund.receive(2, "new", 300)
  expect dues(fund) == [500, 400, 0, 0] and fund.stakes[2].surplus == 300
}

test "what's spent stays between nothing and the lower of the price and the money received" {
  var fund = fund_of([100, 200, 300])
  fund.receive(2, "new", 300)
  expect fund.spend(301) fails SpendingRefusal.above_received(300)
  fund.spend(250)
  fund.receive(0, "new", 400)
  fund.receive(1, "new", 200)
  expect fund.spend(351) fails SpendingRefusal.above_price(350)
  fund.spend(350)
  expect (fund.with_treasurer(), fund.cash_to_hold()) == (200, 300)
  expect fund.undo_receipt(2, "old", 201) fails Refusal.already_spent
  fund.undo_receipt(2, "old", 200)
  expect fund.recover(601) fails SpendingRefusal.below_zero(600)
}

test "a repair is only canceled once nothing is spent, and then nothing can be" {
  var fund = covered()
  fund.spend(5)
  expect fund.cancel() fails StillSpent { amount: 5 }
  fund.recover(5)
  fund.cancel()
  expect fund.spend(1) fails SpendingRefusal.canceled
}

// G1 and 101 have covered 400, half of which has come in late, and G1 has been handed its 150.
fn part_repaid() -> Fund {
  var fund = fund_of([100, 200, 300, 400])
  for at, amount in [400, 300, 300, 200] { fund.receive(at, "new", amount) }
  fund.hand_back(0, 150)
  fund
}

test "repayments stand through a revision if nobody has had more than they're now due" {
  var fund = part_repaid()
  fund.revise(900, [90, 180, 270, 360], "1")
  expect dues(fund) == [202, 78, 19, 0] and fund.returned() == 150
  fund.revise(1_000, [100, 200, 300, 400], "2")
  expect fund == part_repaid()
}

test "otherwise everyone's are deducted, even those that were still due" {
  var fund = part_repaid()
  fund.hand_back(1, 1)
  fund.revise(1_100, [110, 220, 330, 440], "1")
  expect fund.stakes.map(it => (Int(it.paid), Int(it.deducted)))
    == [(250, 150), (299, 1), (300, 0), (200, 0)]
  expect (fund.returned(), fund.needed(), fund.cash_to_hold()) == (0, 51, 1_049)
  expect fund.undo_receipt(0, "old", 251) fails Refusal.already_deducted
  fund.undo_deduction(0, 150)
  expect dues(fund) == [77, 21, 0, 0]
}

test "a deduction still counts as money in the repair, and toward an apartment's limit" {
  var fund = part_repaid()
  fund.revise(1_100, [110, 220, 330, 440], "1")
  for at, amount in [250, 300, 300, 200] { fund.undo_receipt(at, "old", amount) }
  expect fund.received() == 0 and fund.holds_money()
  expect fund.receive(0, "new", 50_000_000) fails Refusal.too_much(49_999_850)
}

test "a revision needs a payment, a new price that covers what's spent, and a repair that's on" {
  var fund = fund_of([100, 200])
  expect fund.revise(30, [10, 20], "1") fails RevisionRefusal.nothing_paid
  fund.receive(0, "new", 100)
  fund.spend(31)
  expect fund.revise(300, [100, 200], "1") fails RevisionRefusal.same_price
  expect fund.revise(30, [10, 20], "1") fails RevisionRefusal.below_spent(31)
  fund.revise(31, [10, 21], "1")
  fund.recover(31)
  fund.cancel()
  expect fund.revise(30, [10, 20], "2") fails RevisionRefusal.canceled
}

fn split(fund: Fund) -> List<(Int, Int)> { fund.stakes.map(it => (Int(it.paid), Int(it.surplus))) }

test "a moved payment is split by what's needed without it, though all of that is spent" {
  var fund = covered()
  fund.spend(900)
  expect fund.undo_receipt(1, "old", 400) fails Refusal.already_spent
  fund.move_receipt(1, 2, "old", "new", 400)
  expect split(fund) == [(500, 0), (0, 0), (400, 0), (0, 0)]
  fund.receive(3, "new", 300)
  fund.move_receipt(2, 1, "old", "new", 400)
  expect split(fund) == [(500, 0), (200, 200), (0, 0), (300, 0)]
}

test "a move is only refused for its end result, and then changes nothing" {
  var fund = part_repaid()
  expect fund.undo_receipt(2, "old", 200) fails Refusal.already_handed_back
  fund.move_receipt(2, 3, "old", "new", 200)
  expect split(fund) == [(400, 0), (300, 0), (100, 0), (400, 0)]

  fund.receive(1, "new", 49_999_700)
  fund.hand_back_surplus(1, 49_999_700)
  before = copy fund
  expect fund.move_receipt(3, 0, "old", "new", 400) fails Refusal.already_handed_back
  expect fund.move_receipt(1, 2, "old", "new", 1) fails Refusal.surplus_handed_back
  expect fund.move_receipt(2, 1, "old", "new", 1) fails Refusal.too_much(0)
  expect fund == before
}

test "a move doesn't take what was paid below zero" {
  var fund = part_repaid()
  fund.revise(1_100, [110, 220, 330, 440], "1")
  expect fund.move_receipt(0, 3, "old", "new", 251) fails Refusal.already_deducted
  fund.move_receipt(0, 3, "old", "new", 250)
  expect split(fund) == [(0, 0), (300, 0), (300, 0), (450, 0)]
}

test "an early release's surplus is left by a new payment's void, and taken by an old one's" {
  var fund = Fund {
    price: 100,
    stakes: [Stake { apartment_id: "", floor: 0, share: 100, paid: 100, surplus: 50 }],
  }

  fund.revise(200, [200], "1")
  for id in ["2", "3"] { fund.receive(0, id, 70) }
  expect split(fund) == [(200, 90)]
  fund.undo_receipt(0, "old", 20)
  expect split(fund) == [(200, 70)]
  fund.undo_receipt(0, "2", 70)
  expect split(fund) == [(170, 30)]
  fund.undo_receipt(0, "3", 70)
  expect split(fund) == [(100, 30)]
}

test "the largest sums don't overflow" {
  var fund = fund_of(List.filled(500, 100_000))
  fund.receive(0, "new", 50_000_000)
  for at in 1..500 { fund.receive(at, "new", 100_000) }
  expect fund.due(fund.stakes[0]) == 49_900_000
}

test "nor do they when every apartment's correction is the largest" {
  var fund = fund_of(List.filled(500, 100_000))
  for at in 0..500 { fund.receive(at, "new", 50_000_000, is_correction: true) }
  expect fund.due(fund.stakes[0]) == 49_900_000
}

// ## Against a plain model

type Step =
  | pay(at: u8, amount: u8)
  | correct(at: u8, amount: u8)
  | hand_back(at: u8, amount: u8)
  | undo_payment(at: u8, amount: u8)
  | move_payment(from: u8, to: u8, amount: u8)
  | undo_hand_back(at: u8, amount: u8)
  | hand_back_surplus(at: u8, amount: u8)
  | undo_hand_back_surplus(at: u8, amount: u8)

data Model {
  shares: List<Int>,
  paid: List<Int>,
  returned: List<Int>,
  surplus: List<Int> = List.filled(5, 0),
  surplus_returned: List<Int> = List.filled(5, 0),
  is_canceled: Bool = false,
}

// Takes a payment a pound at a time. Each is surplus, unless it's for the apartment's own share or
// is needed.
fn Model.pay(edit self, at: Int, amount: Int) {
  for _ in 0..amount {
    is_wanted = @paid[at] < @shares[at] or @paid.sum() < @shares.sum()
    if is_wanted and not @is_canceled { @paid[at] += 1 } else { @surplus[at] += 1 }
  }
}

fn Model.take_back(edit self, at: Int, amount: Int) {
  for _ in 0..amount {
    if @surplus[at] > 0 { @surplus[at] -= 1 } else { @paid[at] -= 1 }
  }
}

fn Model.is_safe(self) -> Bool {
  List
    .filled_by(5, i => @returned[i] <= @due(i) and @surplus_returned[i] <= @surplus[i])
    .all(it => it)
}

// The largest whole amount that isn't more than this apartment's fraction of the late money.
fn Model.due(self, at: Int) -> Int {
  if @is_canceled { return @paid[at] }
  extras = List.filled_by(@shares.size, i => max(0, @paid[i] - @shares[i]))
  late = @paid.sum() - @shares.sum()
  var due = 0
  while due < extras[at] and (due + 1) * extras.sum() <= late * extras[at] { due += 1 }
  due
}

fn take_step(edit fund: Fund, edit model: Model, step: Step) {
  match step {
    :pay(which, size) => {
      (at, amount) = (Int(which) % 5, Int(size) % 60 + 1)
      fund.receive(at, "new", amount)
      model.pay(at, amount)
    }
    :correct(which, size) => {
      (at, amount) = (Int(which) % 5, Int(size) % 60 + 1)
      expect model.is_canceled == (fund.receive(at, "new", amount, is_correction: true) fails _)
      if not model.is_canceled { model.paid[at] += amount }
    }
    :hand_back(which, size) => {
      (at, amount) = (Int(which) % 5, Int(size) % 8 + 1)
      is_due = model.returned[at] + amount <= model.due(at)
      expect is_due != (fund.hand_back(at, amount) fails _)
      if is_due { model.returned[at] += amount }
    }
    :undo_payment(which, size) => {
      (at, amount) = (Int(which) % 5, Int(size) % 20 + 1)
      if amount > model.paid[at] + model.surplus[at] { return }
      var undone = copy model
      undone.take_back(at, amount)
      expect undone.is_safe() != (fund.undo_receipt(at, "old", amount) fails _)
      if undone.is_safe() { model = undone }
    }
    :move_payment(which, other, size) => {
      (from, amount) = (Int(which) % 5, Int(size) % 60 + 1)
      to = (from + 1 + Int(other) % 4) % 5
      if amount > model.paid[from] + model.surplus[from] { return }
      var moved = copy model
      moved.take_back(from, amount)
      moved.pay(to, amount)
      expect moved.is_safe() != (fund.move_receipt(from, to, "old", "new", amount) fails _)
      if moved.is_safe() { model = moved }
    }
    :undo_hand_back(which, size) => {
      (at, amount) = (Int(which) % 5, Int(size) % 8 + 1)
      if amount > model.returned[at] { return }
      fund.undo_hand_back(at, amount)
      model.returned[at] -= amount
    }
    :hand_back_surplus(which, size) => {
      (at, amount) = (Int(which) % 5, Int(size) % 20 + 1)
      is_due = model.surplus_returned[at] + amount <= model.surplus[at]
      expect is_due != (fund.hand_back_surplus(at, amount) fails _)
      if is_due { model.surplus_returned[at] += amount }
    }
    :undo_hand_back_surplus(which, size) => {
      (at, amount) = (Int(which) % 5, Int(size) % 8 + 1)
      if amount > model.surplus_returned[at] { return }
      fund.undo_hand_back_surplus(at, amount)
      model.surplus_returned[at] -= amount
    }
  }

  expect_agreement(fund, model)
}

fn expect_agreement(fund: Fund, model: Model) {
  expect fund.stakes.map(it => Int(it.paid)) == model.paid
  expect fund.stakes.map(it => Int(it.returned)) == model.returned
  expect fund.stakes.map(it => Int(it.surplus)) == model.surplus
  expect fund.stakes.map(it => Int(it.surplus_returned)) == model.surplus_returned
  expect dues(fund) == List.filled_by(5, at => model.due(at))
  expect fund.needed() == max(0, 190 - model.paid.sum())
}

// Drawn payments seldom get as far as a repayment, so a run may begin after these. The first three
// apartments cover 30, 40 and 23, the last pays 60 late, and the three are handed 8 each.
const up_to_repayments: List<Step> = [
  :pay(0, 29), :pay(1, 56), :pay(2, 39), :pay(2, 22), :pay(3, 39), :pay(4, 59),
  :hand_back(0, 7), :hand_back(1, 7), :hand_back(2, 7),
]

// Canceling is final, so it comes once, between two runs of the other steps.
test "any run of payments, repayments, voids and moves matches the model, and after canceling too" (
  has_head_start: Bool,
  before: List<Step>,
  after: List<Step>,
) {
  var fund = fund_of([0, 17, 40, 40, 93])
  var model = Model {
    shares: [0, 17, 40, 40, 93],
    paid: List.filled(5, 0),
    returned: List.filled(5, 0),
  }

  if has_head_start {
    for step in up_to_repayments { take_step(edit fund, edit model, step) }
    expect fund.returned() == 24
  }

  for step in before { take_step(edit fund, edit model, step) }
  fund.cancel()
  model.is_canceled = true
  expect_agreement(fund, model)
  for step in after { take_step(edit fund, edit model, step) }
}
