// A slow, plain model of one repair, written from NOTES.md for history.tests. It keeps the entries,
// works out every figure from them afresh, and calls none of the server's code. An apartment is its
// floor in the small tower, from 0 to 3.
import ../share/shares { Work }
import ./repairs { Stage }
import ./state { Direction, Flow }

// `surplus` is how much of a payment is that now. `moved_from` and `moved_to` are the other
// apartment in a move.
pub data Receipt {
  floor: Int,
  direction: Direction,
  amount: Int,
  is_correction: Bool = false,
  surplus: Int = 0,
  is_voided: Bool = false,
  is_deducted: Bool = false,
  moved_from: Int? = none,
  moved_to: Int? = none,
}

// The contractor's money.
pub data Outlay { flow: Flow, amount: Int, is_voided: Bool = false }

// What an apartment typed, how many receipts the repair had by then, and the extra paid toward it.
pub data Promise { amount: Int = 0, earlier_receipts: Int = 0, kept: Int = 0 }

pub data Model {
  id: Text,
  price: Int,
  work: Work,
  receipts: List<Receipt> = [],
  promises: List<Promise> = List.filled(4, Promise {}),
  outlays: List<Outlay> = [],
  revisions: List<(Int, Int)> = [],  // the price before and after
  is_fixed: Bool = false,
  is_canceled: Bool = false,
}

pub const floors: List<Int> = [0, 1, 2, 3]

// ## Figures

pub fn Model.share(self, floor: Int) -> Int {
  parts: List<Int> = if @work is :elevator { [1, 2, 3, 4] } else { [1, 1, 1, 1] }
  rounded = parts.map(it => @price * it / parts.sum())
  odd_pounds = @price - rounded.sum()
  rounded[floor] + if 3 - floor < odd_pounds { 1 } else { 0 }
}

pub fn Model.receipts_of(self, floor: Int) -> List<Receipt> {
  @receipts.filter(it => it.floor == floor)
}

fn Model.total(self, floor: Int, direction: Direction) -> Int {
  @receipts
    .filter(it => it.floor == floor and it.direction == direction and not it.is_voided)
    .sum(it => it.amount)
}

pub fn Model.surplus(self, floor: Int) -> Int { @receipts_of(floor).sum(it => it.surplus) }

// How much more can be recorded for an apartment.
pub fn Model.room_to_pay(self, floor: Int) -> Int { 50_000_000 - @total(floor, :received) }

pub fn Model.deducted(self, floor: Int) -> Int {
  @receipts
    .filter(it => it.floor == floor and it.is_deducted and not it.is_voided)
    .sum(it => it.amount)
}

pub fn Model.paid(self, floor: Int) -> Int {
  @total(floor, :received) - @surplus(floor) - @deducted(floor)
}

pub fn Model.returned(self, floor: Int) -> Int { @total(floor, :handed_back) - @deducted(floor) }
pub fn Model.surplus_returned(self, floor: Int) -> Int { @total(floor, :surplus_handed_back) }
pub fn Model.extra(self, floor: Int) -> Int { max(0, @paid(floor) - @share(floor)) }
pub fn Model.received(self) -> Int { floors.sum(it => @paid(it)) }
pub fn Model.late(self) -> Int { max(0, @received() - @price) }

pub fn Model.unpaid(self, floor: Int) -> Int {
  if @is_canceled { 0 } else { max(0, @share(floor) - @paid(floor)) }
}

pub fn Model.needed(self) -> Int {
  if @is_canceled { 0 } else { max(0, @price - @received()) }
}

pub fn Model.due(self, floor: Int) -> Int {
  if @is_canceled { return @paid(floor) }
  if @extra(floor) == 0 { 0 } else { @late() * @extra(floor) / floors.sum(it => @extra(it)) }
}

pub fn Model.ready(self, floor: Int) -> Int { @due(floor) - @returned(floor) }
pub fn Model.surplus_ready(self, floor: Int) -> Int { @surplus(floor) - @surplus_returned(floor) }

pub fn Model.offered(self, floor: Int) -> Int {
  if @needed() == 0 { 0 } else { max(0, @promises[floor].amount - @promises[floor].kept) }
}

pub fn Model.room_to_offer(self, floor: Int) -> Int {
  neighbors = floors.filter(it => it != floor)
  max(0, @needed() - @unpaid(floor) - neighbors.sum(it => @offered(it)))
}

pub fn Model.spent(self) -> Int {
  @outlays
    .filter(it => not it.is_voided)
    .sum(it => if it.flow is :paid { it.amount } else { -it.amount })
}

// Every pound that has come into the box, less every pound that has left it.
pub fn Model.cash(self) -> Int {
  standing = @receipts.filter(it => not it.is_voided)
  standing.sum(it => if it.direction is :received { it.amount } else { -it.amount }) - @spent()
}

fn Model.is_spending_allowed(self) -> Bool {
  0 <= @spent() <= @price and @spent() <= @received() and not (@is_canceled and @spent() > 0)
}

pub fn Model.stage(self) -> Stage {
  if @is_canceled { return :canceled }
  if @is_fixed { return :fixed }
  if @needed() > 0 { :collecting } else { :funded }
}

// ## Changes
// Each returns false, and changes nothing, if the server should refuse it.

pub fn Model.record(
  edit self,
  floor: Int,
  direction: Direction,
  amount: Int,
  is_correction: Bool,
) -> Bool {
  has_voided_payment = @receipts.any(it => it.direction is :received and it.is_voided)
  may_correct = not @is_canceled and (has_voided_payment or @spent() > 0)
  if is_correction and (direction is not :received or not may_correct) { return false }

  fits = match direction {
    :received => amount <= @room_to_pay(floor)
    :handed_back => amount <= @ready(floor)
    :surplus_handed_back => amount <= @surplus_ready(floor)
  }

  if not fits { return false }
  is_wanted =
    direction is not :received or is_correction or amount <= @unpaid(floor) or amount <= @needed()
  surplus = if is_wanted { 0 } else { min(amount - @unpaid(floor), amount - @needed()) }
  extra = @extra(floor)
  @receipts.push(Receipt { floor, direction, amount, is_correction, surplus })
  @promises[floor].kept += @extra(floor) - extra
  true
}

pub fn Model.void(edit self, at: Int) -> Bool {
  if @receipts[at].is_voided { return false }
  var voided = copy self
  voided.strike_out(at)
  @settle_as(voided)
}

// A void and then a payment, of which only the end result counts.
pub fn Model.move(edit self, at: Int, floor: Int) -> Bool {
  was = copy @receipts[at]
  if was.is_voided or was.direction is not :received or was.floor == floor { return false }
  var moved = copy self
  moved.strike_out(at)
  if not moved.record(floor, :received, was.amount, false) { return false }
  moved.receipts[at].moved_to = floor
  moved.receipts[@receipts.size].moved_from = was.floor
  @settle_as(moved)
}

// Takes what a void has left, unless that breaks a limit.
fn Model.settle_as(edit self, take left: Model) -> Bool {
  if floors.any(it => left.ready(it) < 0 or left.surplus_ready(it) < 0 or left.paid(it) < 0) {
    return false
  }

  if left.needed() > 0 { left.is_fixed = false }
  @become(left)
}

// Voids an entry, whatever limits that breaks.
fn Model.strike_out(edit self, at: Int) {
  was = copy @receipts[at]
  (floor, extra) = (was.floor, @extra(was.floor))
  @receipts[at].is_voided = true
  if was.direction is not :received { return }

  // It takes from its own surplus, and then from that of later payments, oldest first.
  var left = was.amount
  for edit receipt in @receipts[at..] {
    taken = if receipt.floor == floor { min(left, receipt.surplus) } else { 0 }
    receipt.surplus -= taken
    left -= taken
  }

  // Voiding extra that was recorded after an offer opens it again. Voiding earlier extra doesn't,
  // but for what the apartment's share then needs.
  Promise { earlier_receipts, kept, .. } = copy @promises[floor]
  reopened = if at >= earlier_receipts { extra - @extra(floor) } else { 0 }
  @promises[floor].kept = (kept - reopened).clamp(0, @extra(floor))
}

pub fn Model.offer(edit self, floor: Int, amount: Int) -> Bool {
  fits = amount <= @offered(floor) or amount <= @room_to_offer(floor)
  if fits {
    @promises[floor] = Promise { amount, earlier_receipts: @receipts.size }
  }

  fits
}

pub fn Model.edit_repair(edit self, price: Int, work: Work) -> Bool {
  if @is_canceled { return false }
  if price == @price and work == @work { return true }
  if floors.any(it => @total(it, :received) > 0) { return false }
  (@price, @work, @promises) = (price, work, List.filled(4, Promise {}))
  true
}

pub fn Model.revise(edit self, price: Int) -> Bool {
  has_payment = @receipts.any(it => it.direction is :received and not it.is_voided)
  if @is_canceled or not has_payment or price == @price { return false }
  var revised = Model { ..self, price, promises: List.filled(4, Promise {}) }
  if floors.any(it => revised.ready(it) < 0) {
    for edit receipt in revised.receipts {
      if receipt.direction is :handed_back { receipt.is_deducted = true }
    }
  }

  revised.revisions.push((@price, price))
  if revised.needed() > 0 { revised.is_fixed = false }
  @become(revised)
}

pub fn Model.spend(edit self, flow: Flow, amount: Int) -> Bool {
  @become(Model { ..self, outlays: @outlays + [Outlay { flow, amount }] })
}

pub fn Model.void_outlay(edit self, at: Int) -> Bool {
  var voided = copy self
  voided.outlays[at].is_voided = true
  not @outlays[at].is_voided and @become(voided)
}

fn Model.become(edit self, take changed: Model) -> Bool {
  if not changed.is_spending_allowed() { return false }
  self = changed
  true
}

pub fn Model.mark(edit self, is_fixed: Bool) -> Bool {
  if @is_canceled or (is_fixed and @needed() > 0) { return false }
  @is_fixed = is_fixed
  true
}

pub fn Model.cancel(edit self) -> Bool {
  not @is_fixed and @become(Model { ..self, is_canceled: true })
}
