// The record of money that the treasurer has received or handed back. This file lists the accounts
// and records money, and each part has one other job.
part ledger_receipts, ledger_voids, ledger_moves, ledger_refusals, ledger_promises

import calls { CallError, Seen }
import fields
import server/backend { Staff, Tx, User }
import ../share/accounts { AccountHolder }
import ../share/forms { Balance, FormId }
import ../share/values { Amount, Note, Pounds, Reason, max_price }
import ./access { FoundEntry, fund_in }
import ./account
import ./balances { is_as_seen }
import ./books { Books }
import ./fund {
  Adjustment, Fund, Refusal, Stake, may_move_receipt, may_undo_receipt, payment_of, surplus_in,
  surplus_since,
}
import ./offers { offer_follows }
import ./repairs
import ./state { Apartment, Direction, Entry, Method, Repair, State, Voiding, opened }
import ./voids { Voided }

// ## The accounts

export query accounts(treasurer: Staff, db: State, repair_id: Text) -> List<AccountHolder> {
  counts = balances.count_changes(db, treasurer, repair_id)
  access.books_of(db, treasurer, repair_id).accounts().map(account => {
    Apartment { owner, phone, is_abroad, .. } =
      access.apartment(db, treasurer, account.apartment_id)
    changes = counts.get(account.apartment_id) else 0
    AccountHolder { account, changes, owner, phone, is_abroad }
  })
}

// ## Recording

pub data Money {
  amount: Amount,
  method: Method = :cash,
  note: Note = "",
  is_correction: Bool = false,
}

export mutation record(
  treasurer: Staff,
  edit db: State,
  edit tx: Tx,
  _form_id: FormId,
  seen: Seen<Balance>,
  direction: Direction,
  money: Money,
) {
  spec whose = seen.value
  claim succeeds == may_record(old db, whose, direction, money)
  claim if succeeds {
    identical(db, State { ..old db, funds: db.funds, entries: db.entries })
  }

  // It adds one entry, with what was typed, in the name that whoever called has now.
  claim if succeeds {
    any id: Text {
      not (old db).entries.has((whose.repair_id, id))
        and adjusts_just(
          old db,
          db,
          whose.repair_id,
          whose.apartment_id,
          :recorded(id, direction, money),
        )
        and saves_just(old db, db, (whose.repair_id, id), whose.apartment_id, Entry {
          direction,
          amount: money.amount,
          method: money.method,
          note: money.note,
          is_correction: money.is_correction,
          recorded_at: tx.now,
          recorded_by: tx.user_id,
          recorder_name: (old db).names.row(tx.user_id),
        })
    }
  }

  Balance { repair_id, apartment_id, .. } = seen.value
  var all = access.books_of(db, treasurer, repair_id)
  at = balances.checked_position(db, treasurer, all, seen)

  Money { amount, method, note, is_correction } = money
  if is_correction and (direction is not :received or not takes_corrections(db, treasurer, all)) {
    fail calls.invalid(
      "Only a payment can be a correction, on a repair that has a voided payment or has anything spent."
    )
  }

  id = tx.new_id()
  apply(edit all.fund, at, id, direction, amount, is_correction) catch why {
    fail explain(why, direction)
  }

  entry = Entry {
    direction,
    amount,
    method,
    note,
    is_correction,
    recorded_at: tx.now,
    recorded_by: tx.user_id,
    recorder_name: db.names.get(tx.user_id),
  }

  spec added = entry
  db.add_entry(repair_id, id, apartment_id, entry)
  db.put_fund(repair_id, all.fund)

  // This is the entry that the last claim asks for, which is slow to find without being told.
  prove not (old db).entries.has((repair_id, id))
    and adjusts_just(old db, db, repair_id, apartment_id, :recorded(id, direction, money))
    and saves_just(old db, db, (repair_id, id), apartment_id, added)
}

// Once anything is spent, a payment may have to be replaced before it can be voided.
fn takes_corrections(db: State, treasurer: Staff, all: Books) -> Bool {
  claim result == is_correctable(db, all.repair_id, all.fund)

  all.fund.spent > 0
    or access.entries(db, treasurer, all.repair_id)
      .any(it => it.entry.direction is :received and it.entry.voiding is not none)
}

fn apply(
  edit money: Fund,
  at: Size,
  entry_id: Str,
  direction: Direction,
  amount: Amount,
  is_correction: Bool,
) {
  match direction {
    :received => money.receive(at, entry_id, amount, is_correction: is_correction)
    :handed_back => money.hand_back(at, amount)
    :surplus_handed_back => money.hand_back_surplus(at, amount)
  }
}
