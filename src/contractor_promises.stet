// Terms for the claims on `record` and `void`.
part of contractor

spec fn added_to_spent(flow: Flow, amount: Int) -> Int {
  match flow {
    :paid => amount
    :refunded => -amount
  }
}

// Whether the treasurer saw the contractor's receipts as they are.
spec fn is_current(db: State, seen: Tally) -> Bool {
  saved = db.spending.all().under(seen.repair_id).values()
  seen.changes == saved.size + saved.count(it => it.voiding is not none)
}

spec fn may_spend(db: State, repair_id: Str, change: Int) -> Bool {
  fund_in(db, repair_id) is some(fund) and may_have_spent(fund, fund.spent + change)
}

// Whether what's spent on one repair has gone up by that, and no account, mark or offer has
// changed.
spec fn spends_just(before: State, after: State, repair_id: Str, change: Int) -> Bool {
  was = fund_in(before, repair_id) else return false
  now = fund_in(after, repair_id) else return false
  now.spends_just(was, change)
    and after.funds.differs_only_at(before.funds, repair_id)
    and identical(after, State { ..before, funds: after.funds, spending: after.spending })
}

spec fn saves_just(before: State, after: State, key: (Text, Text), entry: ContractorEntry) -> Bool {
  after.spending.differs_only_at(before.spending, key) and after.spending.row(key) == entry
}
