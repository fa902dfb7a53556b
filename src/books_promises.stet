// What each figure on a screen has to be, as NOTES.md gives it. The claims in books.stet use these,
// and they use none of its helpers, so that one slip can't change both.
part of books

pub spec fn Books.paid_in(self) -> Int { @fund.stakes.sum(it => it.paid) }
pub spec fn Books.paid_back(self) -> Int { @fund.stakes.sum(it => it.returned) }
pub spec fn Books.paid_extra(self) -> Int { @fund.stakes.sum(it => max(0, it.paid - it.share)) }

pub spec fn Books.shortfall(self) -> Int {
  if @fund.is_canceled { 0 } else { max(0, @fund.price - @paid_in()) }
}

// An offer is open while money is needed, for as much of it as hasn't been paid.
pub spec fn Books.open_offer(self, stake: Stake) -> Int {
  if @shortfall() == 0 { 0 } else { unpaid_part(@offers.get(stake.apartment_id), stake) }
}

pub spec fn unpaid_part(offer: Pledge?, stake: Stake) -> Int {
  made = offer else return 0
  paid_since = max(0, stake.paid - stake.share - made.extra_before)
  max(0, made.amount - paid_since)
}

pub spec fn Books.open_offers(self) -> Int { @fund.stakes.sum(it => @open_offer(it)) }

pub spec fn Books.has_totals(self, totals: Totals) -> Bool {
  totals.price == @fund.price
    and totals.received == @paid_in()
    and totals.needed == @shortfall()
    and totals.offered == @open_offers()
    and totals.extra == @paid_extra()
    and totals.late == max(0, @paid_in() - @fund.price)
    and totals.returned == @paid_back()
    and totals.spent == @fund.spent
    and totals.left_to_spend == (if @fund.is_canceled { 0 } else { @fund.price - @fund.spent })
    and totals.with_treasurer == @paid_in() - @paid_back() - @fund.spent
    and totals.is_canceled == @fund.is_canceled
}

pub spec fn Books.has_shares(self, shares: [Share]) -> Bool {
  shares.size == @fund.stakes.size and every i, stake in @fund.stakes {
    @numbers.get(stake.apartment_id) == shares[i].number
      and shares[i].floor == stake.floor
      and shares[i].amount == stake.share
  }
}

pub spec fn Books.has_accounts(self, stakes: [Stake], accounts: [Account]) -> Bool {
  accounts.size == stakes.size and every i, stake in stakes { @has_account(stake, accounts[i]) }
}

pub spec fn Books.has_account(self, stake: Stake, account: Account) -> Bool {
  (unpaid, extra) = (max(0, stake.share - stake.paid), max(0, stake.paid - stake.share))
  late = max(0, @paid_in() - @fund.price)
  repaid = if @paid_extra() == 0 { 0 } else { late * extra / @paid_extra() }
  neighbors_offers = @open_offers() - @open_offer(stake)
  account.repair_id == @repair_id
    and account.apartment_id == stake.apartment_id
    and @numbers.get(stake.apartment_id) == account.number
    and account.floor == stake.floor
    and account.share == stake.share
    and account.paid == stake.paid
    and account.extra == extra
    and account.returned == stake.returned
    and account.surplus == stake.surplus
    and account.surplus_returned == stake.surplus_returned
    and account.surplus_ready == stake.surplus - stake.surplus_returned
    and account.deducted == stake.deducted
    and account.offered == @open_offer(stake)
    and account.room_to_offer == max(0, @shortfall() - unpaid - neighbors_offers)
    and if @fund.is_canceled {
      account.unpaid == 0 and account.ready == stake.paid - stake.returned and account.awaited == 0
    } else {
      account.unpaid == unpaid
        and account.ready == repaid - stake.returned
        and account.awaited == extra - repaid
    }
}
