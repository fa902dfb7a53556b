// Each payment has an id of its own, and a void or a move names a payment that was made. The rule
// for an early release's payments is in the last section.

// A fund whose apartments have these shares.
fn fund_of(shares: [Pounds]) -> Fund {
  Fund(shares.sum(), shares.map(share => Stake { apartment_id: "", floor: 0, share }))
}

fn dues(fund: Fund) -> List<Int> { fund.stakes.map(stake => fund.due(stake)) }

// Two neighbors cover the 600 that two others owe, one with twice as much as the other.
fn covered() -> Fund {
  var fund = fund_of([100, 200, 300, 300])
  fund.receive(0, "the 500", 500)
  fund.receive(1, "the 400", 400)
  fund
}

test "late payments are shared in proportion to each neighbor's extra" {
  var fund = covered()
  expect fund.needed() == 0 and dues(fund) == [0, 0, 0, 0]
  fund.receive(2, "a", 300)
  expect dues(fund) == [200, 100, 0, 0]
  fund.receive(3, "b", 100)
  expect dues(fund) == [266, 133, 0, 0]
  fund.receive(3, "c", 200)
  expect dues(fund) == [400, 200, 0, 0]
}

test "only the part of a payment that goes past the price is late money" {
  var fund = fund_of([100, 200, 300])
  fund.receive(0, "a", 350)
  fund.receive(1, "b", 200)
  expect fund.needed() == 50 and dues(fund) == [0, 0, 0]
  fund.receive(2, "c", 120)
  expect fund.needed() == 0 and dues(fund) == [70, 0, 0]
}

test "money is only extra while it's needed, and the rest is surplus" {
  var fund = fund_of([100, 200, 300])
  fund.receive(0, "a", 601)
  fund.receive(0, "b", 1)
  fund.receive(1, "c", 201)
  expect fund.stakes.map(it => (Int(it.paid), Int(it.surplus))) == [(600, 2), (200, 1), (0, 0)]
}

test "nobody is handed more than they're due, even after a void" {
  var fund = covered()
  expect fund.hand_back(0, 1) fails Refusal.too_much(0)
  fund.receive(2, "late", 300)
  fund.hand_back(0, 150)
  expect fund.hand_back(0, 51) fails Refusal.too_much(50)
  expect fund.undo_receipt(2, "late", 300) fails Refusal.already_handed_back
  fund.undo_hand_back(0, 150)
  fund.undo_receipt(2, "late", 300)
  expect fund == covered()
}

test "a canceled repair owes everyone what they paid, and any more is surplus" {
  var fund = covered()
  fund.cancel()
  expect dues(fund) == [500, 400, 0, 0]
  fund.receive(2, "a", 300)
  expect dues(fund) == [500, 400, 0, 0] and fund.stakes[2].surplus == 300
}

test "what's spent stays between nothing and the lower of the price and the money received" {
  var fund = fund_of([100, 200, 300])
  fund.receive(2, "the 201", 201)
  fund.receive(2, "the 99", 99)
  expect fund.spend(301) fails SpendingRefusal.above_received(300)
  fund.spend(250)
  fund.receive(0, "the 400", 400)
  fund.receive(1, "the 200", 200)
  expect fund.spend(351) fails SpendingRefusal.above_price(350)
  fund.spend(350)
  expect (fund.with_treasurer(), fund.cash_to_hold()) == (200, 300)
  expect fund.undo_receipt(2, "the 201", 201) fails Refusal.already_spent
  fund.undo_receipt(1, "the 200", 200)
  expect fund.recover(601) fails SpendingRefusal.below_zero(600)
}

test "a repair is only canceled once nothing is spent, and then nothing can be" {
  var fund = covered()
  fund.spend(5)
  expect fund.cancel() fails StillSpent { amount: 5 }
  fund.recover(5)
  fund.cancel()
  expect fund.spend(1) fails SpendingRefusal.canceled
}

// G1 and 101 have covered 400, half of which has come in late, and G1 has been handed its 150. Each
// apartment's first payment has its number for an id, and G1's is for `first` of its 400.
fn part_repaid(first: Amount = 250) -> Fund {
  var fund = fund_of([100, 200, 300, 400])
  fund.receive(0, "G1", first)
  fund.receive(0, "rest of G1", 400 - first)
  fund.receive(1, "101", 300)
  fund.receive(2, "201", 200)
  fund.receive(2, "rest of 201", 100)
  fund.receive(3, "301", 200)
  fund.hand_back(0, 150)
  fund
}

test "repayments stand through a revision if nobody has had more than they're now due" {
  var fund = part_repaid()
  fund.revise(900, [90, 180, 270, 360], "1")
  expect dues(fund) == [202, 78, 19, 0] and fund.returned() == 150
  fund.revise(1_000, [100, 200, 300, 400], "2")
  expect fund == part_repaid()
}

test "otherwise everyone's are deducted, even those that were still due" {
  var fund = part_repaid(first: 251)
  fund.hand_back(1, 1)
  fund.revise(1_100, [110, 220, 330, 440], "1")
  expect fund.stakes.map(it => (Int(it.paid), Int(it.deducted)))
    == [(250, 150), (299, 1), (300, 0), (200, 0)]
  expect (fund.returned(), fund.needed(), fund.cash_to_hold()) == (0, 51, 1_049)
  expect fund.undo_receipt(0, "G1", 251) fails Refusal.already_deducted
  fund.undo_deduction(0, 150)
  expect dues(fund) == [77, 21, 0, 0]
}

test "a deduction still counts as money in the repair, and toward an apartment's limit" {
  var fund = part_repaid()
  fund.revise(1_100, [110, 220, 330, 440], "1")
  for at, (id, amount) in [("G1", 250), ("101", 300), ("201", 200), ("301", 200)] {
    fund.undo_receipt(at, id, amount)
  }

  fund.undo_receipt(2, "rest of 201", 100)
  expect fund.received() == 0 and fund.holds_money()
  expect fund.receive(0, "a", 50_000_000) fails Refusal.too_much(49_999_850)
}

test "a revision needs a payment, a new price that covers what's spent, and a repair that's on" {
  var fund = fund_of([100, 200])
  expect fund.revise(30, [10, 20], "1") fails RevisionRefusal.nothing_paid
  fund.receive(0, "a", 100)
  fund.spend(31)
  expect fund.revise(300, [100, 200], "1") fails RevisionRefusal.same_price
  expect fund.revise(30, [10, 20], "1") fails RevisionRefusal.below_spent(31)
  fund.revise(31, [10, 21], "1")
  fund.recover(31)
  fund.cancel()
  expect fund.revise(30, [10, 20], "2") fails RevisionRefusal.canceled
}

fn split(fund: Fund) -> List<(Int, Int)> { fund.stakes.map(it => (Int(it.paid), Int(it.surplus))) }

test "a moved payment is split by what's needed without it, though all of that is spent" {
  var fund = covered()
  fund.spend(900)
  expect fund.undo_receipt(1, "the 400", 400) fails Refusal.already_spent
  fund.move_receipt(1, 2, "the 400", "moved", 400)
  expect split(fund) == [(500, 0), (0, 0), (400, 0), (0, 0)]
  fund.receive(3, "a", 300)
  fund.move_receipt(2, 1, "moved", "moved back", 400)
  expect split(fund) == [(500, 0), (200, 200), (0, 0), (300, 0)]
}

test "a move is only refused for its end result, and then changes nothing" {
  var fund = part_repaid()
  expect fund.undo_receipt(2, "201", 200) fails Refusal.already_handed_back
  fund.move_receipt(2, 3, "201", "moved", 200)
  expect split(fund) == [(400, 0), (300, 0), (100, 0), (400, 0)]

  fund.receive(1, "huge", 49_999_699)
  fund.receive(1, "101's pound", 1)
  fund.receive(2, "201's pound", 1)
  fund.hand_back_surplus(1, 49_999_700)
  before = copy fund
  expect fund.move_receipt(3, 0, "moved", "again", 200) fails Refusal.already_handed_back
  expect fund.move_receipt(1, 2, "101's pound", "again", 1) fails Refusal.surplus_handed_back
  expect fund.move_receipt(2, 1, "201's pound", "again", 1) fails Refusal.too_much(0)
  expect fund == before
}

test "a move doesn't take what was paid below zero" {
  var over = part_repaid(first: 251)
  over.revise(1_100, [110, 220, 330, 440], "1")
  expect over.move_receipt(0, 3, "G1", "moved", 251) fails Refusal.already_deducted

  var fund = part_repaid()
  fund.revise(1_100, [110, 220, 330, 440], "1")
  fund.move_receipt(0, 3, "G1", "moved", 250)
  expect split(fund) == [(0, 0), (300, 0), (300, 0), (450, 0)]
}

test "a void or a move takes its own surplus, then later payments', and never an earlier one's" {
  var fund = fund_of([100, 100])
  fund.receive(0, "first", 230)
  fund.revise(400, [200, 200], "1")
  fund.receive(0, "second", 210)
  fund.receive(0, "third", 50)
  expect split(fund) == [(400, 90), (0, 0)]
  if each(false, true) {
    fund.move_receipt(0, 1, "second", "moved", 210)
  } else {
    fund.undo_receipt(0, "second", 210)
  }

  expect split(fund)[0] == (250, 30)
  fund.undo_receipt(0, "third", 50)
  expect split(fund)[0] == (200, 30)
}

test "the largest sums don't overflow" {
  var fund = fund_of(List.filled(500, 100_000))
  fund.receive(0, "a", 50_000_000)
  for at in 1..500 { fund.receive(at, "{at}", 100_000) }
  expect fund.due(fund.stakes[0]) == 49_900_000
}

test "nor do they when every apartment's correction is the largest" {
  var fund = fund_of(List.filled(500, 100_000))
  for at in 0..500 { fund.receive(at, "{at}", 50_000_000, is_correction: true) }
  expect fund.due(fund.stakes[0]) == 49_900_000
}

// ## Against a plain model

type Step =
  | pay(at: u8, amount: u8)
  | pay_correction(at: u8, amount: u8)
  | hand_back(at: u8, amount: u8)
  | void_payment(which: u8)
  | move_payment(which: u8, to: u8)
  | undo_hand_back(at: u8, amount: u8)
  | hand_back_surplus(at: u8, amount: u8)
  | undo_hand_back_surplus(at: u8, amount: u8)

// `surplus` is how much of it is that now. Its id is its position in the model's list.
data Payment { at: Int, amount: Int, surplus: Int = 0, is_voided: Bool = false }

// The first `early` payments were saved by an early release.
data Model {
  shares: List<Int> = [0, 17, 40, 40, 93],
  payments: List<Payment> = [],
  early: Int = 0,
  paid: List<Int> = List.filled(5, 0),
  returned: List<Int> = List.filled(5, 0),
  surplus_returned: List<Int> = List.filled(5, 0),
  is_canceled: Bool = false,
}

fn Model.surplus(self, at: Int) -> Int { @payments.filter(it => it.at == at).sum(it => it.surplus) }

// Takes a payment a pound at a time. Each is surplus, unless it's for the apartment's own share, is
// needed or is part of a correction.
fn Model.pay(edit self, at: Int, amount: Int, is_correction: Bool = false) {
  var payment = Payment { at, amount }
  for _ in 0..amount {
    is_wanted = is_correction or @paid[at] < @shares[at] or @paid.sum() < @shares.sum()
    if is_wanted and not @is_canceled { @paid[at] += 1 } else { payment.surplus += 1 }
  }

  @payments.push(payment)
}

// Voids a payment a pound at a time. Each comes from the oldest surplus of this payment or a later
// one, and otherwise from what was paid. An early payment's can come from any surplus.
fn Model.take_back(edit self, id: Int) {
  Payment { at, amount, .. } = copy @payments[id]
  oldest = if id < @early { 0 } else { id }
  for _ in 0..amount {
    if @payments[oldest..].find_where(it => it.at == at and it.surplus > 0) is some(found) {
      @payments[oldest + found].surplus -= 1
    } else {
      @paid[at] -= 1
    }
  }

  @payments[id].is_voided = true
}

// One of the payments that aren't voided, counting back from the newest.
fn Model.pick(self, which: u8) -> Int? {
  ids = List.filled_by(@payments.size, id => id).filter(id => not @payments[id].is_voided)
  if ids.is_empty() { none } else { ids.reversed()[Int(which) % ids.size] }
}

fn Model.is_safe(self) -> Bool {
  List
    .filled_by(5, i => @returned[i] <= @due(i) and @surplus_returned[i] <= @surplus(i))
    .all(it => it)
}

// The largest whole amount that isn't more than this apartment's fraction of the late money.
fn Model.due(self, at: Int) -> Int {
  if @is_canceled { return @paid[at] }
  extras = List.filled_by(@shares.size, i => max(0, @paid[i] - @shares[i]))
  late = @paid.sum() - @shares.sum()
  var due = 0
  while due < extras[at] and (due + 1) * extras.sum() <= late * extras[at] { due += 1 }
  due
}

fn take_step(edit fund: Fund, edit model: Model, step: Step) {
  new_id: Text = "{model.payments.size}"
  match step {
    :pay(which, size) => {
      (at, amount) = (Int(which) % 5, Int(size) % 60 + 1)
      fund.receive(at, new_id, amount)
      model.pay(at, amount)
    }
    :pay_correction(which, size) => {
      (at, amount) = (Int(which) % 5, Int(size) % 60 + 1)
      expect model.is_canceled == (fund.receive(at, new_id, amount, is_correction: true) fails _)
      if not model.is_canceled { model.pay(at, amount, is_correction: true) }
    }
    :hand_back(which, size) => {
      (at, amount) = (Int(which) % 5, Int(size) % 8 + 1)
      is_due = model.returned[at] + amount <= model.due(at)
      expect is_due != (fund.hand_back(at, amount) fails _)
      if is_due { model.returned[at] += amount }
    }
    :void_payment(which) => {
      id = model.pick(which) else return
      Payment { at, amount, .. } = copy model.payments[id]
      var undone = copy model
      undone.take_back(id)
      expect undone.is_safe() != (fund.undo_receipt(at, "{id}", amount) fails _)
      if undone.is_safe() { model = undone }
    }
    :move_payment(which, other) => {
      id = model.pick(which) else return
      Payment { at, amount, .. } = copy model.payments[id]
      to = (at + 1 + Int(other) % 4) % 5
      var moved = copy model
      moved.take_back(id)
      moved.pay(to, amount)
      expect moved.is_safe() != (fund.move_receipt(at, to, "{id}", new_id, amount) fails _)
      if moved.is_safe() { model = moved }
    }
    :undo_hand_back(which, size) => {
      (at, amount) = (Int(which) % 5, Int(size) % 8 + 1)
      if amount > model.returned[at] { return }
      fund.undo_hand_back(at, amount)
      model.returned[at] -= amount
    }
    :hand_back_surplus(which, size) => {
      (at, amount) = (Int(which) % 5, Int(size) % 20 + 1)
      is_due = model.surplus_returned[at] + amount <= model.surplus(at)
      expect is_due != (fund.hand_back_surplus(at, amount) fails _)
      if is_due { model.surplus_returned[at] += amount }
    }
    :undo_hand_back_surplus(which, size) => {
      (at, amount) = (Int(which) % 5, Int(size) % 8 + 1)
      if amount > model.surplus_returned[at] { return }
      fund.undo_hand_back_surplus(at, amount)
      model.surplus_returned[at] -= amount
    }
  }

  expect_agreement(fund, model)
}

fn expect_agreement(fund: Fund, model: Model) {
  expect fund.stakes.map(it => Int(it.paid)) == model.paid
  expect fund.stakes.map(it => Int(it.returned)) == model.returned
  expect fund.stakes.map(it => Int(it.surplus)) == List.filled_by(5, at => model.surplus(at))
  expect fund.stakes.map(it => Int(it.surplus_returned)) == model.surplus_returned
  expect dues(fund) == List.filled_by(5, at => model.due(at))
  expect fund.needed() == max(0, 190 - model.paid.sum())
}

// Drawn payments seldom get as far as a repayment, so a run may begin after these. The first three
// apartments cover 30, 40 and 23, the last pays 60 late, and the three are handed 8 each.
const up_to_repayments: List<Step> = [
  :pay(0, 29), :pay(1, 56), :pay(2, 39), :pay(2, 22), :pay(3, 39), :pay(4, 59),
  :hand_back(0, 7), :hand_back(1, 7), :hand_back(2, 7),
]

fn opening(has_head_start: Bool) -> (Fund, Model) {
  var fund = fund_of([0, 17, 40, 40, 93]), model = Model {}
  if has_head_start {
    for step in up_to_repayments { take_step(edit fund, edit model, step) }
    expect fund.returned() == 24
  }

  (fund, model)
}

// Canceling is final, so it comes once, between two runs of the other steps.
fn run_and_cancel(edit fund: Fund, edit model: Model, before: [Step], after: [Step]) {
  for step in before { take_step(edit fund, edit model, step) }
  fund.cancel()
  model.is_canceled = true
  expect_agreement(fund, model)
  for step in after { take_step(edit fund, edit model, step) }
}

test "any run of payments, repayments, voids and moves matches the model, and after canceling too" (
  has_head_start: Bool,
  before: List<Step>,
  after: List<Step>,
) {
  var (fund, model) = opening(has_head_start)
  run_and_cancel(edit fund, edit model, before, after)
}

// ## The rule for an early release's payments
// That release kept no note of earlier surplus, so their voids take from any.

test "an early release's surplus is left by a new payment's void, and taken by an early one's" {
  var fund = Fund {
    price: 100,
    stakes: [Stake { apartment_id: "", floor: 0, share: 100, paid: 100, surplus: 50 }],
  }

  fund.revise(200, [200], "1")
  for id in ["2", "3"] { fund.receive(0, id, 70) }
  expect split(fund) == [(200, 90)]
  fund.undo_receipt(0, "early", 20)
  expect split(fund) == [(200, 70)]
  fund.undo_receipt(0, "2", 70)
  expect split(fund) == [(170, 30)]
  fund.undo_receipt(0, "3", 70)
  expect split(fund) == [(100, 30)]
}

test "any run that voids and moves an early release's payments matches the model too" (
  has_head_start: Bool,
  early: List<Step>,
  before: List<Step>,
  after: List<Step>,
) {
  var (fund, model) = opening(has_head_start)
  for step in early { take_step(edit fund, edit model, step) }
  fund.stakes = fund.stakes.map(it => Stake { ..it, earlier_surplus: EarlierSurplus() })
  model.early = model.payments.size
  run_and_cancel(edit fund, edit model, before, after)
}
