// One repair's money: what each apartment owes, has paid, and is due back. It all follows from each
// apartment's running totals, so the order in which payments came in makes no difference.
part fund_promises

import server/store
import ../share/values { Amount, Floor, Pounds, max_apartments }

// One apartment's part in a repair. `returned` is what the treasurer has handed back to it.
pub data Stake {
  apartment_id: Text,
  floor: Floor,
  share: Pounds,
  paid: Pounds = 0,
  returned: Pounds = 0,
}

pub fn Stake.unpaid(self) -> Pounds { max(0, @share - @paid) }
pub fn Stake.extra(self) -> Pounds { max(0, @paid - @share) }

pub type Stakes = List<Stake> where it.size <= max_apartments

pub type Fund {
  pub readonly price: Amount,
  pub readonly stakes: Stakes,
  pub readonly is_canceled: Bool = false,
}
  claim @stakes.sum(stake => stake.share) == @price

  // Nobody has been handed back more than they're due.
  claim is_within_dues(@price, @stakes, @is_canceled)

pub Fund is store.Row

pub type Refusal =
  | canceled
  | too_much(most: Int)  // more than can be taken, or handed back
  | already_handed_back  // A correction would leave someone with more than they're due.

pub fn Fund.new(price: Amount, take stakes: Stakes) -> Fund {
  require stakes.sum(stake => stake.share) == price
  require stakes.all(stake => stake.paid == 0 and stake.returned == 0)

  claim result.price == price and result.stakes == stakes and not result.is_canceled

  Fund { price, stakes }
}

// ## What follows from the payments

fn received_from(stakes: Stakes) -> Int { stakes.sum(stake => stake.paid) }
fn extra_from(stakes: Stakes) -> Int { stakes.sum(stake => stake.extra()) }

pub fn Fund.received(self) -> Int { received_from(@stakes) }
pub fn Fund.extra(self) -> Int { extra_from(@stakes) }
pub fn Fund.returned(self) -> Int { @stakes.sum(stake => stake.returned) }

pub fn Fund.needed(self) -> Int {
  // It's exactly what would bring the payments up to the price, and nothing once they're there.
  spec paid = @stakes.sum(stake => stake.paid)
  claim if paid < @price { paid + result == @price } else { result == 0 }

  max(0, @price - @received())
}

// The money that has come in since the repair was fully funded.
pub fn Fund.late(self) -> Int { max(0, @received() - @price) }

// All that an apartment has become entitled to, including what it has already been handed.
pub fn Fund.due(self, stake: Stake) -> Int {
  if @is_canceled { stake.paid } else { repayment(stake.extra(), @extra(), @late()) }
}

// Rounding down means that equal extras get equal repayments, and that no later payment can take a
// pound away. Handing out the odd pounds by largest remainder would break both.
fn repayment(extra: Int, all_extra: Int, late: Int) -> Int {
  if all_extra == 0 { 0 } else { late * extra / all_extra }
}

fn is_within_dues(price: Amount, stakes: Stakes, is_canceled: Bool) -> Bool {
  if is_canceled { return stakes.all(stake => stake.returned <= stake.paid) }
  (all_extra, late) = (extra_from(stakes), max(0, received_from(stakes) - price))
  stakes.all(stake => stake.returned <= repayment(stake.extra(), all_extra, late))
}

// The most that can be taken from an apartment: the rest of its share, or all that's still needed.
fn Fund.most_payable(self, stake: Stake) -> Int {
  if @is_canceled { 0 } else { max(stake.unpaid(), @needed()) }
}

// ## Changes
// Each takes the position of an apartment's stake.

pub fn Fund.receive(edit self, at: Size, amount: Amount) fails Refusal {
  require at < @stakes.size

  spec was = (old @stakes)[at]
  claim succeeds
    == (not old @is_canceled
      and (was.paid + amount <= was.share or (old @stakes).sum(it => it.paid) + amount <= @price))
  claim if succeeds {
    @differs_only_at(old self, at, Stake { ..was, paid: was.paid + amount })
  } else {
    self == old self
  }

  // A payment never lowers what anyone is due.
  claim every i, stake in @stakes { @due(stake) >= (old self).due((old @stakes)[i]) }

  if @is_canceled { fail Refusal.canceled }
  most = @most_payable(@stakes[at])
  if amount > most { fail Refusal.too_much(most) }
  spec earlier = @stakes
  @stakes[at].paid += amount

  // Before the repair is funded nobody is due anything, and afterward the extras stay as they are.
  prove received_from(@stakes) == received_from(earlier) + amount
  prove if received_from(earlier) >= @price { extra_from(@stakes) == extra_from(earlier) }
  prove every i, stake in @stakes {
    repayment(stake.extra(), extra_from(@stakes), max(0, received_from(@stakes) - @price))
      >= repayment(earlier[i].extra(), extra_from(earlier), max(0, received_from(earlier) - @price))
  }
}

pub fn Fund.hand_back(edit self, at: Size, amount: Amount) fails Refusal {
  require at < @stakes.size

  spec was = (old @stakes)[at]
  claim succeeds == (was.returned + amount <= (old self).due(was))
  claim if succeeds {
    @differs_only_at(old self, at, Stake { ..was, returned: was.returned + amount })
  } else {
    self == old self
  }

  most = @due(@stakes[at]) - @stakes[at].returned
  if amount > most { fail Refusal.too_much(most) }
  @stakes[at].returned += amount
}

// Takes back a payment that was recorded by mistake.
pub fn Fund.undo_receipt(edit self, at: Size, amount: Amount) fails Refusal {
  require at < @stakes.size and amount <= @stakes[at].paid

  // It's refused only if someone would then be holding more than they're due.
  spec was = (old @stakes)[at]
  spec undone = Stake { ..was, paid: was.paid - amount }
  claim succeeds
    == nobody_holds_too_much(@price, (old @stakes).with_item_at(at, undone), @is_canceled)
  claim if succeeds { @differs_only_at(old self, at, undone) } else { self == old self }

  var corrected = copy @stakes
  corrected[at].paid -= amount
  proof dues_follow_the_rule(@price, corrected, @is_canceled)
  if not is_within_dues(@price, corrected, @is_canceled) { fail Refusal.already_handed_back }
  @stakes = corrected
}

// Takes back a repayment that was recorded by mistake, which is never refused.
pub fn Fund.undo_hand_back(edit self, at: Size, amount: Amount) fails nothing {
  require at < @stakes.size and amount <= @stakes[at].returned

  spec was = (old @stakes)[at]
  claim @differs_only_at(old self, at, Stake { ..was, returned: was.returned - amount })

  @stakes[at].returned -= amount
}

// This is never refused, and leaves the record of who paid and who was repaid as it is.
pub fn Fund.cancel(edit self) fails nothing {
  claim @is_canceled and @price == old @price and @stakes == old @stakes

  @is_canceled = true
}
