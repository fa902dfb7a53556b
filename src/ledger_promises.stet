// Terms for the claims on `record`, `void` and `move`.
part of ledger

import server/private_rows { Private }

// Where an apartment's stake is.
spec fn position_in(fund: Fund, apartment_id: Str) -> Size? {
  fund.stakes.find_where(stake => stake.apartment_id == apartment_id)
}

// Whether the treasurer saw the account as it is, and NOTES.md lets this money be recorded.
spec fn may_record(db: State, seen: Balance, direction: Direction, money: Money) -> Bool {
  amount = money.amount
  fund = fund_in(db, seen.repair_id) else return false
  at = position_in(fund, seen.apartment_id) else return false
  stake = fund.stakes[at]
  is_as_seen(db, stake, seen)
    and (not money.is_correction
      or (direction is :received
        and not fund.is_canceled
        and is_correctable(db, seen.repair_id, fund)))
    and match direction {
      :received => stake.paid + stake.surplus + stake.deducted + amount <= max_price
      :handed_back => stake.returned + amount <= fund.due(stake)
      :surplus_handed_back => stake.surplus_returned + amount <= stake.surplus
    }
}

spec fn is_correctable(db: State, repair_id: Str, fund: Fund) -> Bool {
  fund.spent > 0 or any id: Text {
    db.entries.row((repair_id, id)) is some(row)
      and opened(row).direction is :received
      and opened(row).voiding is not none
  }
}

// Whether NOTES.md lets an entry be voided.
spec fn may_void(db: State, repair_id: Str, entry_id: Str) -> Bool {
  row = db.entries.row((repair_id, entry_id)) else return false
  entry = opened(row)
  fund = fund_in(db, repair_id) else return false
  at = position_in(fund, row.owner) else return false
  entry.voiding is none
    and (entry.direction is not :received or may_undo_receipt(fund, at, entry_id, entry.amount))
}

type Event = recorded(id: Text, direction: Direction, money: Money) | voided(id: Text, entry: Entry)

// What recording or voiding does to the totals of the apartment that has this stake.
spec fn adjustment_for(fund: Fund, stake: Stake, event: Event) -> Adjustment {
  match event {
    :recorded(id, :received, money) => {
      surplus = if money.is_correction { 0 } else { surplus_in(fund, stake, money.amount) }
      payment_of(stake, id, money.amount, surplus)
    }
    :recorded(_, :handed_back, money) => Adjustment { returned: money.amount }
    :recorded(_, :surplus_handed_back, money) => Adjustment { surplus_returned: money.amount }
    :voided(id, entry) => match entry.direction {
      :received => {
        taken = min(entry.amount, surplus_since(stake, id))
        earlier_surplus = stake.earlier_surplus.without_payment(id, taken)
        Adjustment { paid: taken - entry.amount, surplus: -taken, earlier_surplus }
      }
      :handed_back if id < fund.deducted_before => Adjustment {
        paid: entry.amount,
        deducted: -entry.amount,
      }
      :handed_back => Adjustment { returned: -entry.amount }
      :surplus_handed_back => Adjustment { surplus_returned: -entry.amount }
    }
  }
}

// Whether one apartment's totals in one fund are adjusted by that, and no other money has changed.
spec fn adjusts_just(
  before: State,
  after: State,
  repair_id: Str,
  apartment_id: Str,
  event: Event,
) -> Bool {
  was = fund_in(before, repair_id) else return false
  now = fund_in(after, repair_id) else return false
  at = position_in(was, apartment_id) else return false
  after.funds.differs_only_at(before.funds, repair_id)
    and now.adjusts_just(was, at, adjustment_for(was, was.stakes[at], event))
}

// Whether this entry has been saved for this apartment, and no other has changed.
spec fn saves_just(
  before: State,
  after: State,
  key: (Text, Text),
  apartment_id: Str,
  entry: Entry,
) -> Bool {
  after.entries.differs_only_at(before.entries, key)
    and after.entries.row(key) is some(row)
    and row.owner == apartment_id
    and opened(row) == entry
}

spec fn stake_in(db: State, repair_id: Str, apartment_id: Str) -> Stake? {
  fund = try fund_in(db, repair_id)
  fund.stakes[try position_in(fund, apartment_id)]
}

// Whether this apartment's offer has followed the void of this entry, and no other has changed.
spec fn keeps_offers(before: State, after: State, key: (Text, Text), apartment_id: Str) -> Bool {
  earlier = stake_in(before, key.0, apartment_id) else return false
  later = stake_in(after, key.0, apartment_id) else return false
  offer_follows(before, after, key, later, max(0, earlier.paid - earlier.share))
}

// ## Moving a payment

// Whether the treasurer saw the chosen account as it is, and NOTES.md lets this entry go there.
spec fn may_move(db: State, entry_id: Str, seen: Balance) -> Bool {
  row = db.entries.row((seen.repair_id, entry_id)) else return false
  entry = opened(row)
  fund = fund_in(db, seen.repair_id) else return false
  from = position_in(fund, row.owner) else return false
  to = position_in(fund, seen.apartment_id) else return false
  (entry.direction is :received and entry.voiding is none)
    and row.owner != seen.apartment_id
    and is_as_seen(db, fund.stakes[to], seen)
    and may_move_receipt(fund, from, to, entry_id, entry.amount)
}

spec fn replacement_of(db: State, key: (Text, Text)) -> Text? {
  opened(try db.entries.row(key)).voiding?.moved_to
}

// Whether this entry's money has gone from its apartment to the chosen one, and no other has moved.
spec fn hands_over(
  before: State,
  after: State,
  id: Str,
  row: Private<Entry>,
  chosen: Balance,
) -> Bool {
  was = fund_in(before, chosen.repair_id) else return false
  now = fund_in(after, chosen.repair_id) else return false
  from = position_in(was, row.owner) else return false
  to = position_in(was, chosen.apartment_id) else return false
  new_id = replacement_of(after, (chosen.repair_id, id)) else return false
  after.funds.differs_only_at(before.funds, chosen.repair_id)
    and now.is_move_of(was, from, to, id, new_id, opened(row).amount)
}

// Whether this entry is voided, and a new one for that apartment has its amount, method and note.
// Each points to the other, both are in the name that this user has now, and no other has changed.
spec fn replaces_entry(
  before: State,
  after: State,
  key: (Text, Text),
  apartment_id: Str,
  now: Moment,
  user_id: Str,
) -> Bool {
  row = before.entries.row(key) else return false
  voided = after.entries.row(key) else return false
  id = opened(voided).voiding?.moved_to else return false
  added = after.entries.row((key.0, id)) else return false
  (was, name) = (opened(row), before.names.row(user_id))
  mark = Voiding {
    reason: moved_reason,
    voided_at: now,
    voided_by: user_id,
    voider_name: name,
    moved_to: id,
  }

  replacement = Entry {
    direction: :received,
    amount: was.amount,
    method: was.method,
    note: was.note,
    is_correction: false,
    recorded_at: now,
    recorded_by: user_id,
    recorder_name: name,
    moved_from: key.1,
  }

  (voided.owner == row.owner and opened(voided) == Entry { ..was, voiding: mark })
    and (added.owner == apartment_id and opened(added) == replacement)
    and not before.entries.has((key.0, id))
    and every other: (Text, Text) {
      other == key or other == (key.0, id) or after.entries.row(other) == before.entries.row(other)
    }
}
