// The record of money that the treasurer has paid a contractor, or had back from him.
part contractor_promises

import calls { CallError, Seen }
import fields
import server/backend { Staff, Tx, User }
import ../share/forms { FormId, Tally }
import ../share/values { Amount, Name, Note, Reason }
import ./access { fund_in }
import ./account
import ./fund { Fund, SpendingRefusal, may_have_spent }
import ./state { ContractorEntry, Flow, Method, State, Voiding }
import ./voids { Voided }

// ## Reading

pub data Receipt {
  key id: Text,
  flow: Flow,
  contractor: Text,
  amount: Int,
  method: Method,
  note: Text,
  recorded_at: Moment,
  recorded_by: Text,
  voided: Voided?,
}

pub Receipt is fields.Fields

// Newest first. Every resident sees these.
export query receipts(user: User, db: State, repair_id: Text) -> List<Receipt> {
  _ = access.viewer(db, user)
  db.spending.all().under(repair_id).reversed().to_list().map(((key, entry)) => Receipt {
    id: key.1,
    flow: entry.flow,
    contractor: entry.contractor,
    amount: entry.amount,
    method: entry.method,
    note: entry.note,
    recorded_at: entry.recorded_at,
    recorded_by: entry.recorder_name,
    voided: entry.voiding.map(it => Voided(db, it)),
  })
}

// ## Recording

pub data Payment { contractor: Name, amount: Amount, method: Method = :cash, note: Note = "" }

export mutation record(
  treasurer: Staff,
  edit db: State,
  edit tx: Tx,
  _form_id: FormId,
  seen: Seen<Tally>,
  flow: Flow,
  payment: Payment,
) {
  spec id = seen.value.repair_id
  spec change = added_to_spent(flow, payment.amount)
  claim succeeds == (is_current(old db, seen.value) and may_spend(old db, id, change))
  claim if succeeds { spends_just(old db, db, id, change) }

  // It adds one entry, with what was typed, in the name that whoever called has now.
  claim if succeeds {
    any entry_id: Text {
      not (old db).spending.has((id, entry_id))
        and saves_just(old db, db, (id, entry_id), ContractorEntry {
          flow,
          contractor: payment.contractor,
          amount: payment.amount,
          method: payment.method,
          note: payment.note,
          recorded_at: tx.now,
          recorded_by: tx.user_id,
          recorder_name: (old db).names.row(tx.user_id) else "",
        })
    }
  }

  repair_id = seen.value.repair_id
  var money = access.books_of(db, treasurer, repair_id).fund
  earlier = db.spending.all().under(repair_id).values()
  seen.check_unchanged(
    Tally(repair_id, earlier.map(it => it.voiding is not none)),
    message: "The contractor's receipts have just changed. Check that this money isn't recorded already. If it isn't, close this form and open it again.",
  )

  Payment { contractor, amount, method, note } = payment
  change_spent(edit money, amount, flow is :paid) catch why { fail explain_entry(why) }
  db.spending.insert((repair_id, tx.new_id()), ContractorEntry {
    flow,
    contractor,
    amount,
    method,
    note,
    recorded_at: tx.now,
    recorded_by: tx.user_id,
    recorder_name: account.name_of(db, tx.user_id),
  })

  db.put_fund(repair_id, money)
}

// An entry never changes, so its id says all that the treasurer saw.
export mutation void(
  treasurer: Staff,
  edit db: State,
  edit tx: Tx,
  repair_id: Text,
  entry_id: Text,
  reason: Reason,
) {
  spec key = (repair_id, entry_id)
  claim succeeds
    == ((old db).spending.row(key) is some(was)
      and was.voiding is none
      and may_spend(old db, repair_id, -added_to_spent(was.flow, was.amount)))
  claim if succeeds and (old db).spending.row(key) is some(was) {
    mark = Voiding {
      reason,
      voided_at: tx.now,
      voided_by: tx.user_id,
      voider_name: (old db).names.row(tx.user_id),
    }

    spends_just(old db, db, repair_id, -added_to_spent(was.flow, was.amount))
      and saves_just(old db, db, key, ContractorEntry { ..was, voiding: mark })
  }

  entry = db.spending.get((repair_id, entry_id)) else fail calls.not_found()
  voids.check_not_voided(entry.voiding)

  var money = access.books_of(db, treasurer, repair_id).fund
  change_spent(edit money, entry.amount, entry.flow is :refunded) catch why {
    fail explain_void(why)
  }

  voiding = voids.mark(db, tx, reason)
  db.spending.put((repair_id, entry_id), ContractorEntry { ..entry, voiding })
  db.put_fund(repair_id, money)
}

fn change_spent(edit money: Fund, amount: Amount, is_to_contractor: Bool) {
  if is_to_contractor { money.spend(amount) } else { money.recover(amount) }
}

fn explain_entry(refusal: SpendingRefusal) -> CallError {
  match refusal {
    :canceled => canceled()
    :above_price(most) => calls.invalid(
      `Only EGP {most} of the price is left to pay. If the bill is higher, revise the price first.`,
      field: "amount",
    ).with_value("most", most.with_commas())
    :above_received(most) => calls.invalid(
      `Only EGP {most} of the money received hasn't been spent.`,
      field: "amount",
    ).with_value("most", most.with_commas())
    :below_zero(most) => calls.invalid(
      `Only EGP {most} has been spent, so no more than that can be refunded.`,
      field: "amount",
    ).with_value("most", most.with_commas())
  }
}

fn explain_void(refusal: SpendingRefusal) -> CallError {
  match refusal {
    :canceled => canceled()
    :above_price(_) => calls.invalid("Without this refund, more than the price would be spent.")
    :above_received(_) =>
      calls.invalid("Without this refund, more would be spent than has been received.")
    :below_zero(_) => calls.invalid(
      "Without this payment, more would be refunded than was paid. Void the refund first."
    )
  }
}

fn canceled() -> CallError {
  calls.invalid("This repair was canceled, so what's spent on it has to stay at nothing.")
}
