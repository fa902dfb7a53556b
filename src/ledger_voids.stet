// Voiding an entry that was recorded by mistake.
part of ledger

// An entry never changes, so its id says all that the treasurer saw.
export mutation void(
  treasurer: Staff,
  edit db: State,
  edit tx: Tx,
  repair_id: Text,
  entry_id: Text,
  reason: Reason,
) {
  claim if (old db).repairs.has(repair_id) { succeeds == may_void(old db, repair_id, entry_id) }
  claim if succeeds and (old db).entries.row((repair_id, entry_id)) is some(row) {
    was = opened(row)
    mark = Voiding {
      reason,
      voided_at: tx.now,
      voided_by: tx.user_id,
      voider_name: (old db).names.row(tx.user_id),
    }

    adjusts_just(old db, db, repair_id, row.owner, :voided(entry_id, was))
      and saves_just(old db, db, (repair_id, entry_id), row.owner, Entry { ..was, voiding: mark })
      and identical(db, State {
        ..old db,
        funds: db.funds,
        entries: db.entries,
        repairs: db.repairs,
        offers: db.offers,
      })
  }

  claim if succeeds and (old db).entries.row((repair_id, entry_id)) is some(row) {
    keeps_offers(old db, db, (repair_id, entry_id), row.owner)
  }

  // The repair loses its mark just if it's left short.
  claim if succeeds
      and (old db).repairs.row(repair_id) is some(was)
      and fund_in(db, repair_id) is some(left) {
    is_funded = left.stakes.sum(it => it.paid) >= left.price
    db.repairs.differs_only_at((old db).repairs, repair_id)
      and db.repairs.row(repair_id) == Repair { ..was, is_fixed: was.is_fixed and is_funded }
  }

  found = access.entry(db, treasurer, repair_id, entry_id)
  entry = found.entry
  voids.check_not_voided(entry.voiding)

  var all = access.books_of(db, treasurer, repair_id)
  at = all.position_of(found.apartment_id)
  extra = all.fund.stakes[at].extra()
  undo(edit all.fund, at, entry_id, entry.direction, entry.amount) catch why {
    fail explain(why, entry.direction)
  }

  offers.follow_void(edit db, all, at, entry_id, extra)
  voiding = voids.mark(db, tx, reason)
  db.put_entry(repair_id, entry_id, found.apartment_id, Entry { ..entry, voiding })
  db.put_fund(repair_id, all.fund)
  repairs.unmark_if_short(edit db, repair_id, all.fund)
}

fn undo(edit money: Fund, at: Size, entry_id: Str, direction: Direction, amount: Amount) {
  match direction {
    :received => money.undo_receipt(at, entry_id, amount)
    :handed_back if entry_id < money.deducted_before => money.undo_deduction(at, amount)
    :handed_back => money.undo_hand_back(at, amount)
    :surplus_handed_back => money.undo_hand_back_surplus(at, amount)
  }
}
