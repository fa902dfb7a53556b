// What a Fund promises the neighbors, proved for every fund and every payment.
part of fund

// Nobody is repaid before the repair is fully funded, and nobody gets more than their extra.
pub proof fn repaid_late_and_never_beyond(fund: Fund, at: Size) {
  require at < fund.stakes.size and not fund.is_canceled

  spec stake = fund.stakes[at]
  claim 0 <= stake.returned <= fund.due(stake) <= max(0, stake.paid - stake.share)
  claim if fund.stakes.sum(it => it.paid) <= fund.price { fund.due(stake) == 0 }

  late_is_within_extra(fund.stakes)
}

// Each apartment is due its exact fraction of the late money, less any part of a pound.
pub proof fn repaid_in_proportion(fund: Fund, at: Size) {
  require at < fund.stakes.size and not fund.is_canceled

  spec stake = fund.stakes[at]
  spec late = max(0, fund.stakes.sum(it => it.paid) - fund.price)
  spec all_extra = fund.stakes.sum(it => max(0, it.paid - it.share))
  claim if stake.paid > stake.share {
    fund.due(stake) * all_extra
      <= late * (stake.paid - stake.share)
      < (fund.due(stake) + 1) * all_extra
  }
}

// Once every share is paid, everyone is due all of their extra.
pub proof fn repaid_in_full(fund: Fund, at: Size) {
  require at < fund.stakes.size and not fund.is_canceled
  require fund.stakes.all(it => it.paid >= it.share)

  claim fund.due(fund.stakes[at]) == fund.stakes[at].paid - fund.stakes[at].share

  late_is_within_extra(fund.stakes)
}

// Once everyone has paid and been repaid, each apartment is out exactly its share of the price.
pub proof fn each_is_out_its_share(fund: Fund, at: Size) {
  require at < fund.stakes.size and not fund.is_canceled
  require fund.stakes.all(it => it.paid >= it.share)

  spec stake = fund.stakes[at]

  require stake.returned == fund.due(stake) and stake.surplus_returned == stake.surplus

  claim stake.out_of_pocket() == stake.share

  repaid_in_full(fund, at)
}

// Repayments never eat into the money for the repair itself.
pub proof fn price_is_never_spent_on_repayments(fund: Fund) {
  require not fund.is_canceled

  claim fund.stakes.sum(it => it.returned) <= max(0, fund.stakes.sum(it => it.paid) - fund.price)

  handed_back_within(fund.stakes, fund.extra(), fund.late())
}

// The treasurer can always hand back all that's ready, of extra, refunds and surplus, at once.
pub proof fn cash_covers_all_that_is_ready(fund: Fund) {
  claim fund.stakes.sum(it => fund.due(it) - it.returned + it.surplus - it.surplus_returned)
    <= fund.cash_to_hold()

  if not fund.is_canceled {
    dues_within(fund.stakes, fund.extra(), fund.late())
    prove fund.stakes.sum(it => fund.due(it)) <= fund.late()
  }
}

// After canceling, each apartment is due just what it paid, and is never handed more.
pub proof fn refunded_what_was_paid(fund: Fund, at: Size) {
  require at < fund.stakes.size and fund.is_canceled

  spec stake = fund.stakes[at]
  claim fund.due(stake) == stake.paid and stake.returned <= stake.paid
}

// Voiding a payment straight after it's recorded is taken, and puts every total back. All the
// figures follow from those. Nothing calls this.
pub fn voiding_at_once(edit fund: Fund, at: Size, id: Str, amount: Amount, is_correction: Bool)
    fails Refusal {
  proved require at < fund.stakes.size
  claim succeeds
  claim fund.adjusts_just(old fund, at, Adjustment {
    earlier_surplus: fund.stakes[at].earlier_surplus,
  })

  fund.receive(at, id, amount, is_correction: is_correction) catch _ { return }
  fund.undo_receipt(at, id, amount)
}

// ## Terms for the claims in fund.stet

// Whether this is `earlier` with one stake replaced, and nothing else changed.
pub spec fn Fund.differs_only_at(self, earlier: Fund, at: Size, stake: Stake) -> Bool {
  at < earlier.stakes.size
    and @stakes == earlier.stakes.with_item_at(at, stake)
    and @price == earlier.price
    and @is_canceled == earlier.is_canceled
    and @spent == earlier.spent
    and @deducted_before == earlier.deducted_before
}

// Whether this is `earlier` with that much more spent, and nothing else changed.
pub spec fn Fund.spends_just(self, earlier: Fund, amount: Int) -> Bool {
  @spent == earlier.spent + amount
    and @stakes == earlier.stakes
    and @price == earlier.price
    and @is_canceled == earlier.is_canceled
    and @deducted_before == earlier.deducted_before
}

// How far each of a stake's totals goes up, and what its earlier surplus becomes if that changes.
pub spec data Adjustment {
  paid: Int = 0,
  returned: Int = 0,
  surplus: Int = 0,
  surplus_returned: Int = 0,
  deducted: Int = 0,
  earlier_surplus: EarlierSurplus? = none,
}

// Whether this is `earlier` with one stake's totals adjusted, and nothing else changed.
pub spec fn Fund.adjusts_just(self, earlier: Fund, at: Size, adjustment: Adjustment) -> Bool {
  if at >= earlier.stakes.size or at >= @stakes.size { return false }
  (was, now) = (earlier.stakes[at], @stakes[at])
  @differs_only_at(earlier, at, now)
    and (now.apartment_id == was.apartment_id and now.floor == was.floor and now.share == was.share)
    and now.paid == was.paid + adjustment.paid
    and now.returned == was.returned + adjustment.returned
    and now.surplus == was.surplus + adjustment.surplus
    and now.surplus_returned == was.surplus_returned + adjustment.surplus_returned
    and now.deducted == was.deducted + adjustment.deducted
    and now.earlier_surplus == (adjustment.earlier_surplus else was.earlier_surplus)
}

// The rest are the rules as NOTES.md gives them. Of the code's helpers they only use those of
// EarlierSurplus, which have their own claims.

// The part of a payment that goes past both the apartment's share and the price.
pub spec fn surplus_in(fund: Fund, stake: Stake, amount: Int) -> Int {
  surplus_beyond(fund, fund.stakes.sum(it => it.paid), stake, amount)
}

spec fn surplus_beyond(fund: Fund, received: Int, stake: Stake, amount: Int) -> Int {
  if fund.is_canceled { return amount }
  past_share = stake.paid + amount - stake.share
  past_price = received + amount - fund.price
  max(0, min(amount, min(past_share, past_price)))
}

// All the surplus that the apartment has by then is from earlier payments.
pub spec fn payment_of(stake: Stake, id: Str, amount: Int, surplus: Int) -> Adjustment {
  earlier_surplus = stake.earlier_surplus.with_payment(id, stake.surplus)
  Adjustment { paid: amount - surplus, surplus, earlier_surplus }
}

// The surplus that's from this payment, or from later ones.
pub spec fn surplus_since(stake: Stake, id: Str) -> Pounds {
  max(0, stake.surplus - stake.earlier_surplus.before(id))
}

pub spec fn after_void(stake: Stake, id: Str, amount: Amount) -> Stake {
  taken = min(amount, surplus_since(stake, id))
  Stake {
    ..stake,
    paid: max(0, stake.paid + taken - amount),
    surplus: stake.surplus - taken,
    earlier_surplus: stake.earlier_surplus.without_payment(id, taken),
  }
}

// Whether this apartment still has all the surplus from before this payment, and no other has lost
// any.
pub spec fn Fund.keeps_earlier_surplus(self, earlier: Fund, at: Size, id: Str) -> Bool {
  @stakes.size == earlier.stakes.size and every i, was in earlier.stakes {
    @stakes[i].surplus >= if i == at { was.earlier_surplus.before(id) } else { was.surplus }
  }
}

pub spec fn may_revise(fund: Fund, price: Int) -> Bool {
  not fund.is_canceled
    and fund.stakes.any(it => it.paid > 0 or it.surplus > 0 or it.deducted > 0)
    and price != fund.price
    and price >= fund.spent
}

// Whether this is `earlier` at another price and shares. Its repayments stand if nobody has been
// handed more than they're now due, and otherwise they're all deducted.
pub spec fn Fund.is_revision_of(self, earlier: Fund) -> Bool {
  if @stakes.size != earlier.stakes.size { return false }
  do_stand =
    nobody_holds_too_much(@price, with_shares(earlier.stakes, @stakes.map(it => it.share)), false)
  not @is_canceled and @spent == earlier.spent and every i, was in earlier.stakes {
    (now, deduction) = (@stakes[i], if do_stand { 0 } else { was.returned })
    (now.apartment_id == was.apartment_id and now.floor == was.floor)
      and (now.surplus == was.surplus and now.surplus_returned == was.surplus_returned)
      and now.earlier_surplus == was.earlier_surplus
      and now.paid == was.paid - deduction
      and now.returned == was.returned - deduction
      and now.deducted == was.deducted + deduction
  }
}

spec fn with_shares(stakes: [Stake], shares: [Pounds]) -> [Stake] {
  require shares.size == stakes.size

  List.filled_by(stakes.size, i => Stake { ..stakes[i], share: shares[i] })
}

// What an apartment has given the treasurer, less all that it has had back.
pub spec fn Stake.out_of_pocket(self) -> Int {
  (@paid + @surplus + @deducted) - (@returned + @surplus_returned + @deducted)
}

// Whether each apartment, the contractor and the treasurer have just what they had.
pub spec fn Fund.moves_no_money(self, earlier: Fund) -> Bool {
  @stakes.size == earlier.stakes.size
    and (every i, was in earlier.stakes { @stakes[i].out_of_pocket() == was.out_of_pocket() })
    and @spent == earlier.spent
    and @cash_to_hold() == earlier.cash_to_hold()
}

pub spec fn may_have_spent(fund: Fund, spent: Int) -> Bool {
  if fund.is_canceled { return spent == 0 }
  0 <= spent <= fund.price and spent <= fund.stakes.sum(it => it.paid)
}

// Whether a payment can go, and leave nobody holding more than they're due, and enough received for
// what's spent.
pub spec fn may_undo_receipt(fund: Fund, at: Size, id: Str, amount: Amount) -> Bool {
  stake = fund.stakes.get(at) else return false
  left = fund.stakes.with_item_at(at, after_void(stake, id, amount))
  amount <= stake.paid + surplus_since(stake, id)
    and nobody_holds_too_much(fund.price, left, fund.is_canceled)
    and fund.spent <= left.sum(it => it.paid)
}

// The stakes after a void, and then a payment that's split by what's needed without the old one.
// It's none if that takes what was paid below zero, or an apartment past its limit.
spec fn after_move(fund: Fund, from: Size, to: Size, id: Str, amount: Amount) -> [Stake]? {
  (loser, gainer) = (try fund.stakes.get(from), try fund.stakes.get(to))
  if amount > loser.paid + surplus_since(loser, id) { return none }
  if gainer.paid + gainer.surplus + gainer.deducted + amount > max_price { return none }
  left = fund.stakes.with_item_at(from, after_void(loser, id, amount))
  surplus = surplus_beyond(fund, left.sum(it => it.paid), gainer, amount)
  left.with_item_at(to, Stake {
    ..gainer,
    paid: gainer.paid + amount - surplus,
    surplus: gainer.surplus + surplus,
  })
}

// Whether the end result keeps to the limits on a void and on a payment.
pub spec fn may_move_receipt(fund: Fund, from: Size, to: Size, id: Str, amount: Amount) -> Bool {
  after_move(fund, from, to, id, amount) is some(moved)
    and nobody_holds_too_much(fund.price, moved, fund.is_canceled)
    and fund.spent <= moved.sum(it => it.paid)
}

// Whether this is `earlier` with a payment moved, and nothing else changed.
pub spec fn Fund.is_move_of(
  self,
  earlier: Fund,
  from: Size,
  to: Size,
  id: Str,
  new_id: Str,
  amount: Amount,
) -> Bool {
  gainer = earlier.stakes.get(to) else return false
  earlier_surplus = gainer.earlier_surplus.with_payment(new_id, gainer.surplus)
  after_move(earlier, from, to, id, amount) is some(moved)
    and @stakes == moved.with_item_at(to, Stake { ..moved[to], earlier_surplus })
    and @price == earlier.price
    and @is_canceled == earlier.is_canceled
    and @spent == earlier.spent
    and @deducted_before == earlier.deducted_before
}

// Whether the same cash is held, spent and handed back, and no more is needed. A canceled repair
// needs nothing.
pub spec fn Fund.is_no_worse_than(self, earlier: Fund) -> Bool {
  @cash_to_hold() == earlier.cash_to_hold()
    and @spent == earlier.spent
    and @stakes.size == earlier.stakes.size
    and (every i, was in earlier.stakes {
      now = @stakes[i]
      now.returned == was.returned
        and now.surplus_returned == was.surplus_returned
        and now.deducted == was.deducted
    })
    and (@is_canceled or @needed() <= earlier.needed())
}

spec fn nobody_holds_too_much(price: Int, stakes: [Stake], is_canceled: Bool) -> Bool {
  late = max(0, stakes.sum(it => it.paid) - price)
  all_extra = stakes.sum(it => max(0, it.paid - it.share))
  every stake in stakes {
    if stake.surplus_returned > stake.surplus {
      false
    } else if is_canceled {
      stake.returned <= stake.paid
    } else if stake.paid <= stake.share {
      stake.returned == 0
    } else {
      stake.returned * all_extra <= late * (stake.paid - stake.share)
    }
  }
}

// ## Lemmas

// What has been paid is the shares, less what's unpaid, plus the extra.
proof fn late_is_within_extra(stakes: [Stake]) {
  claim stakes.sum(it => it.paid) - stakes.sum(it => it.share) <= stakes.sum(it => it.extra())
  claim if stakes.all(it => it.paid >= it.share) {
    stakes.sum(it => it.paid) - stakes.sum(it => it.share) == stakes.sum(it => it.extra())
  }
}

// Before the repair is funded nobody is due anything. Afterward, each pound that's added to the
// extra is added to the late money too, which can only raise the fraction that's repaid.
proof fn paying_lowers_no_due(price: Amount, earlier: Stakes, later: Stakes, at: Size) {
  require at < earlier.size and later.size == earlier.size
  require later == earlier.with_item_at(at, later[at]) and earlier.sum(it => it.share) == price
  require later[at].share == earlier[at].share and later[at].paid >= earlier[at].paid

  spec was_late = max(0, received_from(earlier) - price)
  spec late = max(0, received_from(later) - price)
  claim every i, stake in later {
    repayment(stake.extra(), extra_from(later), late)
      >= repayment(earlier[i].extra(), extra_from(earlier), was_late)
  }

  spec added = later[at].paid - earlier[at].paid
  prove received_from(later) == received_from(earlier) + added
  prove extra_from(earlier) <= extra_from(later) <= extra_from(earlier) + added
  late_is_within_extra(earlier)
  prove every i, stake in later {
    repayment(stake.extra(), extra_from(later), late)
      >= repayment(earlier[i].extra(), extra_from(earlier), was_late)
  } by {
    repayment_grows(
      earlier[i].extra(),
      stake.extra(),
      extra_from(earlier),
      extra_from(later),
      was_late,
      late,
    )
  }
}

proof fn dues_within(stakes: [Stake], all_extra: Int, late: Int) {
  require 0 <= all_extra <= max_price * max_apartments and 0 <= late <= max_price * max_apartments

  claim stakes.sum(it => repayment(it.extra(), all_extra, late)) * all_extra
    <= late * stakes.sum(it => it.extra())
}

proof fn repayment_grows(
  extra: Int,
  new_extra: Int,
  all: Int,
  new_all: Int,
  late: Int,
  new_late: Int,
) {
  require 0 <= extra <= new_extra, 0 <= late <= all <= new_all, late <= new_late
  require new_extra <= max_price, new_late <= max_price * max_apartments
  require late == 0 or new_all - all <= new_late - late

  claim repayment(new_extra, new_all, new_late) >= repayment(extra, all, late)
}

proof fn handed_back_within(stakes: [Stake], all_extra: Int, late: Int) {
  require all_extra >= 0 and late >= 0
  require every stake in stakes { stake.returned * all_extra <= late * stake.extra() }

  claim stakes.sum(it => it.returned) * all_extra <= late * stakes.sum(it => it.extra())
}

proof fn dues_follow_the_rule(price: Amount, stakes: Stakes, is_canceled: Bool) {
  claim (is_within_dues(price, stakes, is_canceled)
      and stakes.all(it => it.surplus_returned <= it.surplus))
    == nobody_holds_too_much(price, stakes, is_canceled)
}
