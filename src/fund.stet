// One repair's money: what each apartment owes, has paid, and is due back. A payment is split as it
// comes in, and every figure follows from each apartment's running totals. A void or a move also
// needs to know how much of its surplus came before that payment, which `earlier_surplus` keeps.
part fund_promises

import server/store
import ../share/values { Amount, Floor, Pounds, max_apartments, max_price }
import ./earlier_surplus { EarlierSurplus }

// One apartment's part in a repair. `paid` is its share and its extra, and `returned` is what the
// treasurer has handed back of that. Its surplus is kept apart from both, so it's in no total.
// `deducted` is the repayments that revisions have taken out of both `paid` and `returned`.
pub data Stake {
  apartment_id: Text,
  floor: Floor,
  share: Pounds,
  paid: Pounds = 0,
  returned: Pounds = 0,
  surplus: Pounds = 0,
  surplus_returned: Pounds = 0,
  deducted: Pounds = 0,
  earlier_surplus: EarlierSurplus = EarlierSurplus(),
}

pub fn Stake.unpaid(self) -> Pounds { max(0, @share - @paid) }
pub fn Stake.extra(self) -> Pounds { max(0, @paid - @share) }

// What its payments add up to.
fn Stake.recorded(self) -> Int { @paid + @surplus + @deducted }

pub type Stakes = List<Stake> where it.size <= max_apartments

// `spent` is what contractors have been paid, less what they've refunded. A repayment has been
// deducted if its id sorts before `deducted_before`.
pub type Fund {
  pub readonly price: Amount,
  pub readonly stakes: Stakes,
  pub readonly is_canceled: Bool = false,
  pub readonly spent: Pounds = 0,
  pub readonly deducted_before: Text = "",
}
  claim @stakes.sum(stake => stake.share) == @price

  // Nobody has been handed back more than they're due.
  claim is_within_dues(@price, @stakes, @is_canceled)
  claim @stakes.all(stake => stake.surplus_returned <= stake.surplus)
  claim @stakes.all(stake => stake.earlier_surplus.is_within(stake.surplus))

  // What's spent never exceeds the price or the money received, and is nothing once it's canceled.
  claim @spent == 0
    or (@spent <= @price and @spent <= @stakes.sum(stake => stake.paid) and not @is_canceled)

pub Fund is store.Row

pub type Refusal =
  | canceled             // so it takes no correction
  | too_much(most: Int)  // more than can be taken, or handed back
  | already_handed_back  // A void would leave someone with more than they're due.
  | surplus_handed_back  // The payer would have been handed more surplus than they have.
  | already_spent        // The contractor would have been paid more than was received.
  | already_deducted     // What the payer has paid would go below zero.

pub type RevisionRefusal = canceled | nothing_paid | same_price | below_spent(spent: Int)

// Why what's spent can't change. Each has how far it can go.
pub type SpendingRefusal =
  | canceled
  | above_price(most: Int)
  | above_received(most: Int)
  | below_zero(most: Int)

// The contractor has to refund this much first.
pub data StillSpent { amount: Int }

pub fn Fund.new(price: Amount, take stakes: Stakes) -> Fund {
  require stakes.sum(stake => stake.share) == price
  require stakes.all(stake => stake.paid == 0 and stake.returned == 0 and stake.deducted == 0)
  require stakes.all(stake => stake.surplus == 0 and stake.surplus_returned == 0)
  require stakes.all(stake => stake.earlier_surplus.is_within(0))

  claim result.price == price and result.stakes == stakes and not result.is_canceled
  claim result.spent == 0

  Fund { price, stakes }
}

// ## What follows from the payments

fn received_from(stakes: Stakes) -> Int { stakes.sum(stake => stake.paid) }
fn extra_from(stakes: Stakes) -> Int { stakes.sum(stake => stake.extra()) }

pub fn Fund.received(self) -> Int { received_from(@stakes) }
pub fn Fund.extra(self) -> Int { extra_from(@stakes) }
pub fn Fund.returned(self) -> Int { @stakes.sum(stake => stake.returned) }

pub fn Fund.holds_money(self) -> Bool { @stakes.any(stake => stake.recorded() > 0) }

pub fn Fund.needed(self) -> Int {
  // It's exactly what would bring the payments up to the price, and nothing once they're there.
  spec paid = @stakes.sum(stake => stake.paid)
  claim if paid < @price { paid + result == @price } else { result == 0 }

  max(0, @price - @received())
}

// The money that has come in since the repair was fully funded.
pub fn Fund.late(self) -> Int { max(0, @received() - @price) }

// This leaves out surplus, as every total does.
pub fn Fund.with_treasurer(self) -> Int { @received() - @returned() - @spent }

pub fn Fund.surplus_ready(self) -> Int { @stakes.sum(it => it.surplus - it.surplus_returned) }
pub fn Fund.cash_to_hold(self) -> Int { @with_treasurer() + @surplus_ready() }

// All that an apartment has become entitled to apart from surplus, including what it has already
// been handed.
pub fn Fund.due(self, stake: Stake) -> Int {
  if @is_canceled { stake.paid } else { repayment(stake.extra(), @extra(), @late()) }
}

// Rounding down means that equal extras get equal repayments, and that no later payment can take a
// pound away. Handing out the odd pounds by largest remainder would break both.
fn repayment(extra: Int, all_extra: Int, late: Int) -> Int {
  if all_extra == 0 { 0 } else { late * extra / all_extra }
}

fn is_within_dues(price: Amount, stakes: Stakes, is_canceled: Bool) -> Bool {
  if is_canceled { return stakes.all(stake => stake.returned <= stake.paid) }
  (all_extra, late) = (extra_from(stakes), max(0, received_from(stakes) - price))
  stakes.all(stake => stake.returned <= repayment(stake.extra(), all_extra, late))
}

// The most that the repair can use from one of these stakes: the rest of its share, or all that's
// needed.
fn Fund.most_usable(self, stakes: Stakes, at: Size) -> Int {
  if @is_canceled { 0 } else { max(stakes[at].unpaid(), @price - received_from(stakes)) }
}

// Whatever is beyond `usable` is surplus.
fn Stake.with_receipt(self, id: Str, amount: Amount, usable: Int) -> Stake fails Refusal {
  most = max_price - @recorded()
  if amount > most { fail Refusal.too_much(most) }
  used = min(amount, usable)
  Stake {
    ..self,
    paid: @paid + used,
    surplus: @surplus + (amount - used),
    earlier_surplus: @earlier_surplus.with_payment(id, @surplus),
  }
}

// The amount comes first from its surplus, apart from that of earlier payments.
fn Stake.without_receipt(self, id: Str, amount: Amount) -> Stake fails Refusal {
  from_surplus = min(amount, @surplus - @earlier_surplus.before(id))
  if amount > @paid + from_surplus { fail Refusal.already_deducted }
  if @surplus_returned > @surplus - from_surplus { fail Refusal.surplus_handed_back }
  Stake {
    ..self,
    paid: @paid - (amount - from_surplus),
    surplus: @surplus - from_surplus,
    earlier_surplus: @earlier_surplus.without_payment(id, from_surplus),
  }
}

// ## Changes
// `at` is the position of an apartment's stake, and `id` is that of a payment's entry.

// None of a correction is surplus, so that a voided extra can go back in after late money, and
// a bounced payment can be replaced before it's voided.
pub fn Fund.receive(edit self, at: Size, id: Str, amount: Amount, is_correction: Bool = false)
    fails Refusal {
  require at < @stakes.size

  spec was = (old @stakes)[at]
  spec surplus = if is_correction { 0 } else { surplus_in(old self, was, amount) }
  claim succeeds
    == (was.paid + was.surplus + was.deducted + amount <= max_price
      and not (is_correction and old @is_canceled))
  claim if succeeds {
    @adjusts_just(old self, at, payment_of(was, id, amount, surplus))
  } else {
    self == old self
  }

  // Money that's owed or needed is never surplus, and only a correction lends more than is needed.
  claim if @stakes[at].surplus > was.surplus and not @is_canceled {
    @stakes[at].unpaid() == 0 and @needed() == 0
  }

  claim if @stakes[at].extra() > was.extra() and not is_correction { @received() <= @price }

  // A payment, even a correction, never lowers what anyone is due.
  claim every i, stake in @stakes { @due(stake) >= (old self).due((old @stakes)[i]) }

  if is_correction and @is_canceled { fail Refusal.canceled }
  usable = if is_correction { amount } else { @most_usable(@stakes, at) }
  spec earlier = @stakes
  @stakes[at] = @stakes[at].with_receipt(id, amount, usable)
  proof paying_lowers_no_due(@price, earlier, @stakes, at)
}

pub fn Fund.hand_back(edit self, at: Size, amount: Amount) fails Refusal {
  require at < @stakes.size

  spec was = (old @stakes)[at]
  claim succeeds == (was.returned + amount <= (old self).due(was))
  claim if succeeds {
    @differs_only_at(old self, at, Stake { ..was, returned: was.returned + amount })
  } else {
    self == old self
  }

  most = @due(@stakes[at]) - @stakes[at].returned
  if amount > most { fail Refusal.too_much(most) }
  @stakes[at].returned += amount
}

pub fn Fund.hand_back_surplus(edit self, at: Size, amount: Amount) fails Refusal {
  require at < @stakes.size

  spec was = (old @stakes)[at]
  claim succeeds == (was.surplus_returned + amount <= was.surplus)
  claim if succeeds {
    @adjusts_just(old self, at, Adjustment { surplus_returned: amount })
  } else {
    self == old self
  }

  most = @stakes[at].surplus - @stakes[at].surplus_returned
  if amount > most { fail Refusal.too_much(most) }
  @stakes[at].surplus_returned += amount
}

// Takes back a payment that was recorded by mistake.
pub fn Fund.undo_receipt(edit self, at: Size, id: Str, amount: Amount) fails Refusal {
  require at < @stakes.size

  spec undone = after_void((old @stakes)[at], id, amount)
  claim succeeds == may_undo_receipt(old self, at, id, amount)
  claim if succeeds { @differs_only_at(old self, at, undone) } else { self == old self }
  claim @keeps_earlier_surplus(old self, at, id)

  var proposed = copy @stakes
  proposed[at] = proposed[at].without_receipt(id, amount)
  proof dues_follow_the_rule(@price, proposed, @is_canceled)
  if not is_within_dues(@price, proposed, @is_canceled) { fail Refusal.already_handed_back }
  if received_from(proposed) < @spent { fail Refusal.already_spent }
  @stakes = proposed
}

// Takes back a payment, and gives it to another apartment as `new_id`. What's due is only checked
// at the end. What's spent needs no check, since no more is needed than before.
pub fn Fund.move_receipt(edit self, from: Size, to: Size, id: Str, new_id: Str, amount: Amount)
    fails Refusal {
  require from < @stakes.size and to < @stakes.size and from != to

  claim succeeds == may_move_receipt(old self, from, to, id, amount)
  claim if succeeds {
    @is_move_of(old self, from, to, id, new_id, amount)
  } else {
    self == old self
  }

  claim @is_no_worse_than(old self)
  claim @keeps_earlier_surplus(old self, from, id)

  var proposed = copy @stakes
  proposed[from] = proposed[from].without_receipt(id, amount)
  proposed[to] = proposed[to].with_receipt(new_id, amount, @most_usable(proposed, to))
  proof dues_follow_the_rule(@price, proposed, @is_canceled)
  if not is_within_dues(@price, proposed, @is_canceled) { fail Refusal.already_handed_back }
  @stakes = proposed
}

// Takes back a repayment that was recorded by mistake, which is never refused.
pub fn Fund.undo_hand_back(edit self, at: Size, amount: Amount) fails nothing {
  require at < @stakes.size and amount <= @stakes[at].returned

  spec was = (old @stakes)[at]
  claim @differs_only_at(old self, at, Stake { ..was, returned: was.returned - amount })

  @stakes[at].returned -= amount
}

// Takes back a repayment that has been deducted, which is never refused either.
pub fn Fund.undo_deduction(edit self, at: Size, amount: Amount) fails nothing {
  require at < @stakes.size and amount <= @stakes[at].deducted

  claim @adjusts_just(old self, at, Adjustment { paid: amount, deducted: -amount })

  spec earlier = @stakes
  @stakes[at].paid += amount
  @stakes[at].deducted -= amount
  proof paying_lowers_no_due(@price, earlier, @stakes, at)
}

pub fn Fund.undo_hand_back_surplus(edit self, at: Size, amount: Amount) fails nothing {
  require at < @stakes.size and amount <= @stakes[at].surplus_returned

  claim @adjusts_just(old self, at, Adjustment { surplus_returned: -amount })

  @stakes[at].surplus_returned -= amount
}

// Pays the contractor, or takes back a refund that was recorded by mistake.
pub fn Fund.spend(edit self, amount: Amount) fails SpendingRefusal {
  claim succeeds == may_have_spent(old self, old @spent + amount)
  claim @spends_just(old self, if succeeds { amount } else { 0 })

  if @is_canceled { fail SpendingRefusal.canceled }
  most = min(@price, @received()) - @spent
  if amount > most {
    if @received() < @price { fail SpendingRefusal.above_received(most) }
    fail SpendingRefusal.above_price(most)
  }

  @spent += amount
}

// Takes a refund from the contractor, or takes back a payment that was recorded by mistake.
pub fn Fund.recover(edit self, amount: Amount) fails SpendingRefusal {
  claim succeeds == may_have_spent(old self, old @spent - amount)
  claim @spends_just(old self, if succeeds { -amount } else { 0 })

  if @is_canceled { fail SpendingRefusal.canceled }
  if amount > @spent { fail SpendingRefusal.below_zero(@spent) }
  @spent -= amount
}

// Gives each stake the share at its position. `id` has to sort after the ids of the entries so far,
// and before any later one's.
pub fn Fund.revise(edit self, price: Amount, shares: [Pounds], id: Str) fails RevisionRefusal {
  proved require shares.size == @stakes.size and shares.sum() == price

  claim succeeds == may_revise(old self, price)
  claim if succeeds {
    @price == price and @is_revision_of(old self) and @stakes.map(it => it.share) == shares
  } else {
    self == old self
  }

  claim if succeeds { @moves_no_money(old self) }
  claim if succeeds {
    @deducted_before == if @returned() < (old self).returned() { id } else { old @deducted_before }
  }

  if @is_canceled { fail RevisionRefusal.canceled }
  if not @holds_money() { fail RevisionRefusal.nothing_paid }
  if price == @price { fail RevisionRefusal.same_price }
  if price < @spent { fail RevisionRefusal.below_spent(@spent) }

  var revised: Stakes =
    List.filled_by(shares.size, at => Stake { ..@stakes[at], share: shares[at] })
  proof dues_follow_the_rule(price, revised, false)
  prove revised == with_shares(@stakes, shares)
  if not is_within_dues(price, revised, false) {
    // Repayments only come from late money, so what's left still covers what's spent.
    proof price_is_never_spent_on_repayments(old self)
    spec standing = revised
    prove received_from(standing) == received_from(@stakes)
    prove standing.sum(it => it.returned) == @stakes.sum(it => it.returned) > 0
    revised = revised.map(it => it.with_repayments_deducted())
    prove received_from(revised) == received_from(standing) - standing.sum(it => it.returned)
    prove revised.sum(it => it.returned) == 0
    @deducted_before = id
  }

  prove revised.sum(it => it.surplus - it.surplus_returned)
    == @stakes.sum(it => it.surplus - it.surplus_returned)
  @price = price
  @stakes = revised
}

fn Stake.with_repayments_deducted(self) -> Stake {
  Stake { ..self, paid: @paid - @returned, returned: 0, deducted: @deducted + @returned }
}

// This leaves the record of who paid and who was repaid as it is.
pub fn Fund.cancel(edit self) fails StillSpent {
  claim succeeds == (old @spent == 0)
  claim @is_canceled == succeeds
  claim @price == old @price and @stakes == old @stakes and @spent == old @spent

  if @spent > 0 { fail StillSpent { amount: @spent } }
  @is_canceled = true
}
