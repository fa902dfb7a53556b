// Moving a payment that was recorded for the wrong apartment.
part of ledger

// Voids a payment, and records it for the apartment whose account the treasurer saw.
export mutation move(
  treasurer: Staff,
  edit db: State,
  edit tx: Tx,
  _form_id: FormId,
  entry_id: Text,
  seen: Seen<Balance>,
) {
  spec whose = seen.value
  spec key = (whose.repair_id, entry_id)
  claim succeeds == may_move(old db, entry_id, whose)

  // The repair itself isn't touched, so one that's marked fixed stays fixed.
  claim if succeeds {
    identical(db, State { ..old db, funds: db.funds, entries: db.entries, offers: db.offers })
  }

  claim if succeeds and (old db).entries.row(key) is some(row) {
    hands_over(old db, db, entry_id, row, whose)
  }

  claim if succeeds and (old db).entries.row(key) is some(row) {
    keeps_offers(old db, db, key, row.owner)
  }

  claim if succeeds
      and fund_in(old db, whose.repair_id) is some(was)
      and fund_in(db, whose.repair_id) is some(now) {
    now.is_no_worse_than(was)
  }

  claim if succeeds {
    replaces_entry(old db, db, key, whose.apartment_id, tx.now, tx.user_id)
  }

  Balance { repair_id, apartment_id, .. } = seen.value
  var all = access.books_of(db, treasurer, repair_id)
  to = balances.checked_position(db, treasurer, all, seen)
  found = access.entry(db, treasurer, repair_id, entry_id)
  entry = found.entry
  voids.check_not_voided(entry.voiding)
  if entry.direction is not :received { fail calls.invalid("Only a payment can be moved.") }
  from = all.position_of(found.apartment_id)
  if from == to {
    fail calls.invalid("This payment is already that apartment's. Choose another.")
  }

  spec earlier = all.fund
  extra = all.fund.stakes[from].extra()
  new_id = tx.new_id()
  all.fund.move_receipt(from, to, entry_id, new_id, entry.amount) catch why {
    fail explain_move(why)
  }

  spec later = all.fund
  offers.follow_void(edit db, all, from, entry_id, extra)
  replace_entry(edit db, tx, found, new_id, apartment_id)
  db.put_fund(repair_id, all.fund)

  // The claims look up both apartments by their ids, and find them where the code did.
  prove fund_in(old db, repair_id) == earlier and fund_in(db, repair_id) == later
  prove position_in(earlier, found.apartment_id) == from
    and position_in(earlier, apartment_id) == to
  prove every i, stake in earlier.stakes { later.stakes[i].apartment_id == stake.apartment_id }
  prove position_in(later, found.apartment_id) == from
  prove offer_follows(old db, db, key, later.stakes[from], extra)
}

// Voids a payment as moved, and adds one like it for this apartment, with this id.
fn replace_entry(edit db: State, tx: Tx, found: FoundEntry, id: Str, apartment_id: Str) {
  spec key = (found.repair_id, found.id)
  proved require db.entries.row(key) is some(row)
    and row.owner == found.apartment_id
    and opened(row) == found.entry
  claim identical(db, State { ..old db, entries: db.entries })
  claim replaces_entry(old db, db, key, apartment_id, tx.now, tx.user_id)
  claim replacement_of(db, key) == id

  entry = found.entry
  voiding = Voiding { ..voids.mark(db, tx, moved_reason), moved_to: id }
  db.put_entry(found.repair_id, found.id, found.apartment_id, Entry { ..entry, voiding })
  db.add_entry(found.repair_id, id, apartment_id, Entry {
    direction: :received,
    amount: entry.amount,
    method: entry.method,
    note: entry.note,
    recorded_at: tx.now,
    recorded_by: tx.user_id,
    recorder_name: db.names.get(tx.user_id),
    moved_from: found.id,
  })
}

// The page words this itself, in the reader's language, and with the numbers that they may see.
const moved_reason = "Moved to another apartment"
