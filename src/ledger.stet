// The record of money that the treasurer has received or handed back.
part ledger_promises

import calls { CallError, Seen }
import fields
import server/backend { Staff, Tx, User }
import ../share/values { Amount, Note, Pounds, Reason, max_price }
import ./access { FoundEntry, fund_in }
import ./account
import ./books { Account, Books }
import ./forms { FormId }
import ./fund {
  Fund, Refusal, Adjustment, Stake, may_move_receipt, may_undo_receipt, payment_of, surplus_in,
  surplus_since,
}
import ./offers { offer_follows }
import ./repairs
import ./state { Apartment, Direction, Entry, Method, Repair, State, Voiding, opened }
import ./voids { Voided }

// ## Reading

// An apartment's account, with whom to ask about it. `changes` is as in Balance.
pub data AccountHolder { account: Account, changes: Int, owner: Text, phone: Text, is_abroad: Bool }

pub AccountHolder is fields.Fields

export query accounts(treasurer: Staff, db: State, repair_id: Text) -> List<AccountHolder> {
  var changes = Map<Text, Int>()
  for found in access.entries(db, treasurer, repair_id) {
    changes.get_or_insert(found.apartment_id, 0) += changes_by(found.entry)
  }

  access.books_of(db, treasurer, repair_id).accounts().map(account => {
    Apartment { owner, phone, is_abroad, .. } =
      access.apartment(db, treasurer, account.apartment_id)
    AccountHolder {
      account,
      changes: changes.get(account.apartment_id) else 0,
      owner,
      phone,
      is_abroad,
    }
  })
}

// The other apartment in a move, which has no number for a reader who may not see its receipts.
pub data OtherEnd { number: Text? }

pub OtherEnd is fields.Fields

pub data Line {
  key id: Text,
  repair_id: Text,
  repair: Text,
  number: Text,
  direction: Direction,
  amount: Int,
  method: Method,
  note: Text,
  is_correction: Bool,
  recorded_at: Moment,
  recorded_by: Text,
  voided: Voided?,
  moved_from: OtherEnd?,
  moved_to: OtherEnd?,
}

pub Line is fields.Fields

// Newest first.
export query of_repair(treasurer: Staff, db: State, repair_id: Text) -> List<Line> {
  lines_for(db, access.entries(db, treasurer, repair_id).reversed())
}

// The entries of the user's own apartments, newest first.
export query own(user: User, db: State) -> List<Line> {
  found = access.own_entries(db, access.viewer(db, user))
  lines_for(db, found.sorted_by(it => Text(it.id)).reversed())
}

// A move only names its other apartment if that receipt is among these too.
fn lines_for(db: State, visible: [FoundEntry]) -> List<Line> {
  owners = Map.of(visible, it => (it.id, it.apartment_id))
  visible.map(it => line_for(db, it, owners))
}

// `owners` has each visible entry's apartment, by their ids.
fn other_end(db: State, owners: Map<Text, Text>, entry_id: Str) -> OtherEnd {
  apartment_id = owners.get(entry_id) else return OtherEnd { number: none }
  OtherEnd { number: db.apartments.get(apartment_id)?.number else "" }
}

fn line_for(db: State, found: FoundEntry, owners: Map<Text, Text>) -> Line {
  entry = found.entry
  Line {
    id: found.id,
    repair_id: found.repair_id,
    repair: access.repair(db, found.repair_id).title,
    number: db.apartments.get(found.apartment_id)?.number else "",
    direction: entry.direction,
    amount: entry.amount,
    method: entry.method,
    note: entry.note,
    is_correction: entry.is_correction,
    recorded_at: entry.recorded_at,
    recorded_by: entry.recorder_name else account.name_of(db, entry.recorded_by),
    voided: entry.voiding.map(it => Voided(db, it)),
    moved_from: entry.moved_from.map(id => other_end(db, owners, id)),
    moved_to: entry.voiding?.moved_to.map(id => other_end(db, owners, id)),
  }
}

// ## Recording

// An account as the treasurer saw it. If a second treasurer or a second tab has recorded the same
// money meanwhile, this no longer matches. Other apartments' payments don't disturb it. `changes`
// counts the times that one of its entries has been added or voided. Unlike the figures, that only
// goes up, so a void or a move can't make a form that's out of date match again.
pub data Balance {
  repair_id: Text,
  apartment_id: Text,
  share: Int,
  paid: Int,
  returned: Int,
  surplus: Int = 0,
  surplus_returned: Int = 0,
  deducted: Int = 0,
  changes: Int = 0,
}

fn changes_by(entry: Entry) -> Int {
  if entry.voiding is none { 1 } else { 2 }
}

pub data Money {
  amount: Amount,
  method: Method = :cash,
  note: Note = "",
  is_correction: Bool = false,
}

export mutation record(
  treasurer: Staff,
  edit db: State,
  edit tx: Tx,
  _form_id: FormId,
  seen: Seen<Balance>,
  direction: Direction,
  money: Money,
) {
  spec whose = seen.value
  claim succeeds == may_record(old db, whose, direction, money)
  claim if succeeds {
    identical(db, State { ..old db, funds: db.funds, entries: db.entries })
  }

  // It adds one entry, with what was typed, in the name that whoever called has now.
  claim if succeeds {
    any id: Text {
      not (old db).entries.has((whose.repair_id, id))
        and adjusts_just(
          old db,
          db,
          whose.repair_id,
          whose.apartment_id,
          :recorded(id, direction, money),
        )
        and saves_just(old db, db, (whose.repair_id, id), whose.apartment_id, Entry {
          direction,
          amount: money.amount,
          method: money.method,
          note: money.note,
          is_correction: money.is_correction,
          recorded_at: tx.now,
          recorded_by: tx.user_id,
          recorder_name: (old db).names.row(tx.user_id),
        })
    }
  }

  Balance { repair_id, apartment_id, .. } = seen.value
  var all = access.books_of(db, treasurer, repair_id)
  at = checked_position(db, treasurer, all, seen)

  Money { amount, method, note, is_correction } = money
  if is_correction and (direction is not :received or not takes_corrections(db, treasurer, all)) {
    fail calls.invalid(
      "Only a payment can be a correction, on a repair that has a voided payment or has anything spent."
    )
  }

  id = tx.new_id()
  apply(edit all.fund, at, id, direction, amount, is_correction) catch why {
    fail explain(why, direction)
  }

  entry = Entry {
    direction,
    amount,
    method,
    note,
    is_correction,
    recorded_at: tx.now,
    recorded_by: tx.user_id,
    recorder_name: db.names.get(tx.user_id),
  }

  spec added = entry
  db.add_entry(repair_id, id, apartment_id, entry)
  db.put_fund(repair_id, all.fund)

  // This is the entry that the last claim asks for, which is slow to find without being told.
  prove not (old db).entries.has((repair_id, id))
    and adjusts_just(old db, db, repair_id, apartment_id, :recorded(id, direction, money))
    and saves_just(old db, db, (repair_id, id), apartment_id, added)
}

// Where an apartment's stake is, so long as its account is as the treasurer saw it.
fn checked_position(db: State, treasurer: Staff, all: Books, seen: Seen<Balance>) -> Size {
  Balance { repair_id, apartment_id, .. } = seen.value
  at = all.position_of(apartment_id)
  Stake { share, paid, returned, surplus, surplus_returned, deducted, .. } = all.fund.stakes[at]
  changes = changes_to(db, treasurer, repair_id, apartment_id)
  seen.check_unchanged(
    Balance {
      repair_id,
      apartment_id,
      share,
      paid,
      returned,
      surplus,
      surplus_returned,
      deducted,
      changes,
    },
    message: "This apartment's account has just changed. Check that this money isn't recorded already. If it isn't, close this form and open it again.",
  )

  at
}

fn changes_to(db: State, treasurer: Staff, repair_id: Str, apartment_id: Str) -> Int {
  claim result == changes_in(db, repair_id, apartment_id)

  access.entries(db, treasurer, repair_id)
    .sum(it => if it.apartment_id == apartment_id { changes_by(it.entry) } else { 0 })
}

// Once anything is spent, a payment may have to be replaced before it can be voided.
fn takes_corrections(db: State, treasurer: Staff, all: Books) -> Bool {
  claim result == is_correctable(db, all.repair_id, all.fund)

  all.fund.spent > 0
    or access.entries(db, treasurer, all.repair_id)
      .any(it => it.entry.direction is :received and it.entry.voiding is not none)
}

fn apply(
  edit money: Fund,
  at: Size,
  entry_id: Str,
  direction: Direction,
  amount: Amount,
  is_correction: Bool,
) {
  match direction {
    :received => money.receive(at, entry_id, amount, is_correction: is_correction)
    :handed_back => money.hand_back(at, amount)
    :surplus_handed_back => money.hand_back_surplus(at, amount)
  }
}

fn undo(edit money: Fund, at: Size, entry_id: Str, direction: Direction, amount: Amount) {
  match direction {
    :received => money.undo_receipt(at, entry_id, amount)
    :handed_back if entry_id < money.deducted_before => money.undo_deduction(at, amount)
    :handed_back => money.undo_hand_back(at, amount)
    :surplus_handed_back => money.undo_hand_back_surplus(at, amount)
  }
}

// An entry never changes, so its id says all that the treasurer saw.
export mutation void(
  treasurer: Staff,
  edit db: State,
  edit tx: Tx,
  repair_id: Text,
  entry_id: Text,
  reason: Reason,
) {
  claim if (old db).repairs.has(repair_id) { succeeds == may_void(old db, repair_id, entry_id) }
  claim if succeeds and (old db).entries.row((repair_id, entry_id)) is some(row) {
    was = opened(row)
    mark = Voiding {
      reason,
      voided_at: tx.now,
      voided_by: tx.user_id,
      voider_name: (old db).names.row(tx.user_id),
    }

    adjusts_just(old db, db, repair_id, row.owner, :voided(entry_id, was))
      and saves_just(old db, db, (repair_id, entry_id), row.owner, Entry { ..was, voiding: mark })
      and identical(db, State {
        ..old db,
        funds: db.funds,
        entries: db.entries,
        repairs: db.repairs,
        offers: db.offers,
      })
  }

  claim if succeeds and (old db).entries.row((repair_id, entry_id)) is some(row) {
    keeps_offers(old db, db, (repair_id, entry_id), row.owner)
  }

  // The repair loses its mark just if it's left short.
  claim if succeeds
      and (old db).repairs.row(repair_id) is some(was)
      and fund_in(db, repair_id) is some(left) {
    is_funded = left.stakes.sum(it => it.paid) >= left.price
    db.repairs.differs_only_at((old db).repairs, repair_id)
      and db.repairs.row(repair_id) == Repair { ..was, is_fixed: was.is_fixed and is_funded }
  }

  found = access.entry(db, treasurer, repair_id, entry_id)
  entry = found.entry
  voids.check_not_voided(entry.voiding)

  var all = access.books_of(db, treasurer, repair_id)
  at = all.position_of(found.apartment_id)
  extra = all.fund.stakes[at].extra()
  undo(edit all.fund, at, entry_id, entry.direction, entry.amount) catch why {
    fail explain(why, entry.direction)
  }

  offers.follow_void(edit db, all, at, entry_id, extra)
  voiding = voids.mark(db, tx, reason)
  db.put_entry(repair_id, entry_id, found.apartment_id, Entry { ..entry, voiding })
  db.put_fund(repair_id, all.fund)
  repairs.unmark_if_short(edit db, repair_id, all.fund)
}

// Voids a payment, and records it for the apartment whose account the treasurer saw.
export mutation move(
  treasurer: Staff,
  edit db: State,
  edit tx: Tx,
  _form_id: FormId,
  entry_id: Text,
  seen: Seen<Balance>,
) {
  spec whose = seen.value
  spec key = (whose.repair_id, entry_id)
  claim succeeds == may_move(old db, entry_id, whose)

  // The repair itself isn't touched, so one that's marked fixed stays fixed.
  claim if succeeds {
    identical(db, State { ..old db, funds: db.funds, entries: db.entries, offers: db.offers })
  }

  claim if succeeds and (old db).entries.row(key) is some(row) {
    hands_over(old db, db, entry_id, row, whose)
  }

  claim if succeeds and (old db).entries.row(key) is some(row) {
    keeps_offers(old db, db, key, row.owner)
  }

  claim if succeeds
      and fund_in(old db, whose.repair_id) is some(was)
      and fund_in(db, whose.repair_id) is some(now) {
    now.is_no_worse_than(was)
  }

  claim if succeeds {
    replaces_entry(old db, db, key, whose.apartment_id, tx.now, tx.user_id)
  }

  Balance { repair_id, apartment_id, .. } = seen.value
  var all = access.books_of(db, treasurer, repair_id)
  to = checked_position(db, treasurer, all, seen)
  found = access.entry(db, treasurer, repair_id, entry_id)
  entry = found.entry
  voids.check_not_voided(entry.voiding)
  if entry.direction is not :received { fail calls.invalid("Only a payment can be moved.") }
  from = all.position_of(found.apartment_id)
  if from == to {
    fail calls.invalid("This payment is already that apartment's. Choose another.")
  }

  spec earlier = all.fund
  extra = all.fund.stakes[from].extra()
  new_id = tx.new_id()
  all.fund.move_receipt(from, to, entry_id, new_id, entry.amount) catch why {
    fail explain_move(why)
  }

  spec later = all.fund
  offers.follow_void(edit db, all, from, entry_id, extra)
  replace_entry(edit db, tx, found, new_id, apartment_id)
  db.put_fund(repair_id, all.fund)

  // The claims look up both apartments by their ids, and find them where the code did.
  prove fund_in(old db, repair_id) == earlier and fund_in(db, repair_id) == later
  prove position_in(earlier, found.apartment_id) == from
    and position_in(earlier, apartment_id) == to
  prove every i, stake in earlier.stakes { later.stakes[i].apartment_id == stake.apartment_id }
  prove position_in(later, found.apartment_id) == from
  prove offer_follows(old db, db, key, later.stakes[from], extra)
}

// Voids a payment as moved, and adds one like it for this apartment, with this id.
fn replace_entry(edit db: State, tx: Tx, found: FoundEntry, id: Str, apartment_id: Str) {
  spec key = (found.repair_id, found.id)
  proved require db.entries.row(key) is some(row)
    and row.owner == found.apartment_id
    and opened(row) == found.entry
  claim identical(db, State { ..old db, entries: db.entries })
  claim replaces_entry(old db, db, key, apartment_id, tx.now, tx.user_id)
  claim replacement_of(db, key) == id

  entry = found.entry
  voiding = Voiding { ..voids.mark(db, tx, moved_reason), moved_to: id }
  db.put_entry(found.repair_id, found.id, found.apartment_id, Entry { ..entry, voiding })
  db.add_entry(found.repair_id, id, apartment_id, Entry {
    direction: :received,
    amount: entry.amount,
    method: entry.method,
    note: entry.note,
    recorded_at: tx.now,
    recorded_by: tx.user_id,
    recorder_name: db.names.get(tx.user_id),
    moved_from: found.id,
  })
}

// The page words this itself, in the reader's language, and with the numbers that they may see.
const moved_reason = "Moved to another apartment"

fn explain(refusal: Refusal, direction: Direction) -> CallError {
  match (refusal, direction) {
    (:canceled, _) => calls.invalid("This repair was canceled, so it takes no corrections.")
    (:already_handed_back, _) => calls.invalid(
      "Neighbors have already been repaid from this money. Void those repayments first."
    )
    (:surplus_handed_back, _) => calls.invalid(
      "This apartment has already been handed surplus from this money. Void that entry first."
    )
    (:already_deducted, _) => calls.invalid(
      "This apartment's repayments were deducted from this money, so what it has paid would go below zero. Void those repayments first."
    )
    (:already_spent, _) => calls.invalid(
      "The contractor has been paid from this money, and what's spent can't be more than what's received. Record the money that replaces it as a correction, and then void this. If he has given it back, record his refund instead."
    )
    (:too_much(most), :received) => calls.invalid(
      `An apartment can pay up to EGP 50,000,000 for a repair, so at most EGP {most} more can be recorded.`,
      field: "amount",
    ).with_value("most", most.with_commas())
    (:too_much(most), :handed_back) => calls.invalid(
      `This apartment is only due EGP {most} so far.`,
      field: "amount",
    ).with_value("most", most.with_commas())
    (:too_much(most), :surplus_handed_back) => calls.invalid(
      `This apartment is only due EGP {most} of surplus.`,
      field: "amount",
    ).with_value("most", most.with_commas())
  }
}

// A move has two apartments and no amount to type, so these say which apartment is meant.
fn explain_move(refusal: Refusal) -> CallError {
  match refusal {
    :already_handed_back => calls.invalid(
      "After this move, someone would have been repaid more than they're due. Void those repayments first."
    )
    :surplus_handed_back => calls.invalid(
      "The apartment that has this payment has already been handed surplus from it. Void that entry first."
    )
    :already_deducted => calls.invalid(
      "The apartment that has this payment had repayments deducted from it, so what it has paid would go below zero. Void those repayments first."
    )
    :too_much(most) => calls.invalid(
      `An apartment can pay up to EGP 50,000,000 for a repair, so the one you chose can only take EGP {most} more.`
    ).with_value("most", most.with_commas())
    :canceled | :already_spent => panic("a move is no correction, and leaves what's spent covered")
  }
}
