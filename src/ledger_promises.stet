// Terms for the claims on `record` and `void`.
part of ledger

spec fn fund_in(db: State, repair_id: Str) -> Fund? { opened(try db.funds.row(repair_id)) }

// Where an apartment's stake is.
spec fn position_in(fund: Fund, apartment_id: Str) -> Size? {
  fund.stakes.find_where(stake => stake.apartment_id == apartment_id)
}

// Whether the treasurer saw the account as it is, and NOTES.md lets this money be recorded.
spec fn may_record(db: State, seen: Balance, direction: Direction, amount: Int) -> Bool {
  fund = fund_in(db, seen.repair_id) else return false
  at = position_in(fund, seen.apartment_id) else return false
  stake = fund.stakes[at]
  stake.share == seen.share
    and stake.paid == seen.paid
    and stake.returned == seen.returned
    and match direction {
      :received => not fund.is_canceled
        and (stake.paid + amount <= stake.share
          or fund.stakes.sum(it => it.paid) + amount <= fund.price)
      :handed_back => stake.returned + amount <= fund.due(stake)
    }
}

// Whether an entry can be voided without leaving anyone holding more than they're due.
spec fn may_void(db: State, repair_id: Str, entry_id: Str) -> Bool {
  row = db.entries.row((repair_id, entry_id)) else return false
  entry = opened(row)
  fund = fund_in(db, repair_id) else return false
  at = position_in(fund, row.owner) else return false
  stake = fund.stakes[at]
  entry.voiding is none
    and (entry.direction is :handed_back
      or (entry.amount <= stake.paid
        and nobody_holds_too_much(
          fund.price,
          fund.stakes.with_item_at(at, Stake { ..stake, paid: stake.paid - entry.amount }),
          fund.is_canceled,
        )))
}

// Whether one apartment's total in one fund has moved by `amount`, and no other money has.
spec fn moves_just(
  before: State,
  after: State,
  repair_id: Str,
  apartment_id: Str,
  direction: Direction,
  amount: Int,
) -> Bool {
  was = fund_in(before, repair_id) else return false
  now = fund_in(after, repair_id) else return false
  at = position_in(was, apartment_id) else return false
  if at >= now.stakes.size { return false }
  (earlier, later) = (was.stakes[at], now.stakes[at])
  after.funds.differs_only_at(before.funds, repair_id)
    and now.differs_only_at(was, at, Stake {
      ..earlier,
      paid: later.paid,
      returned: later.returned,
    })
    and later.paid == earlier.paid + (if direction is :received { amount } else { 0 })
    and later.returned == earlier.returned + (if direction is :handed_back { amount } else { 0 })
}

// Whether this entry has been saved for this apartment, and no other has changed.
spec fn saves_just(
  before: State,
  after: State,
  key: (Text, Text),
  apartment_id: Str,
  entry: Entry,
) -> Bool {
  after.entries.differs_only_at(before.entries, key)
    and after.entries.row(key) is some(row)
    and row.owner == apartment_id
    and opened(row) == entry
}

// Whether the offers are as they were, but that a voided payment no longer counts among the extra
// that its apartment had paid before offering.
spec fn keeps_offers(
  before: State,
  after: State,
  key: (Text, Text),
  apartment_id: Str,
  voided: Entry,
) -> Bool {
  (repair_id, entry_id) = key
  after.offers.differs_only_at(before.offers, (repair_id, apartment_id))
    and match (
      access.offer_by(before, repair_id, apartment_id),
      access.offer_by(after, repair_id, apartment_id),
    ) {
      (none, none) => true
      (some(was), some(now)) => {
        taken_back = if voided.direction is :received and entry_id < was.id {
          voided.amount
        } else {
          0
        }

        now.id == was.id
          and now.amount == was.amount
          and now.extra_before == max(0, was.extra_before - taken_back)
      }
      else => false
    }
}
