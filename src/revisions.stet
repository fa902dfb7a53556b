// Changing a repair's price once money has come in.
import calls { CallError, Seen }
import fields
import server/backend { Staff, Tx, User }
import ../share/shares
import ../share/values { Amount, Reason }
import ./access
import ./account
import ./fund { RevisionRefusal }
import ./repairs
import ./state { Repair, Revision, State }

pub data Revised {
  key number: Int,
  old_price: Int,
  new_price: Int,
  reason: Text,
  revised_at: Moment,
  revised_by: Text,
}

pub Revised is fields.Fields

// Newest first. Every resident sees these.
export query list(user: User, db: State, repair_id: Text) -> List<Revised> {
  _ = access.viewer(db, user)
  db.revisions.all().under(repair_id).reversed().to_list().map(((key, it)) => Revised {
    number: key.1,
    old_price: it.old_price,
    new_price: it.new_price,
    reason: it.reason,
    revised_at: it.revised_at,
    revised_by: it.reviser_name,
  })
}

// The price that the treasurer saw. The count of revisions catches one that has changed and changed
// back.
pub data Quote { repair_id: Text, price: Int, revisions: Int }

pub data Bill { price: Amount, reason: Reason }

export mutation revise(
  treasurer: Staff,
  edit db: State,
  edit tx: Tx,
  seen: Seen<Quote>,
  bill: Bill,
) {
  repair_id = seen.value.repair_id
  repair = access.repair(db, repair_id)
  var money = access.books_of(db, treasurer, repair_id).fund
  (old_price, number) = (money.price, db.revisions.count_under(repair_id))
  seen.check_unchanged(
    Quote { repair_id, price: old_price, revisions: number },
    message: "The price has just changed. Check it before you revise it again.",
  )

  // The stakes are still in the order that `new_fund` gave them, so the odd pounds go to the top.
  amounts = shares.divide(bill.price, repair.work, money.stakes.map(it => it.floor))
  money.revise(bill.price, amounts, tx.new_id()) catch why { fail explain(why) }
  db.revisions.insert((repair_id, number), Revision {
    old_price,
    new_price: bill.price,
    reason: bill.reason,
    revised_at: tx.now,
    revised_by: tx.user_id,
    reviser_name: account.name_of(db, tx.user_id),
  })

  db.put_fund(repair_id, money)
  repairs.remove_offers(edit db, repair_id)

  // Only a funded repair counts as fixed.
  if money.needed() > 0 {
    db.repairs.put(repair_id, Repair { ..repair, is_fixed: false })
  }
}

fn explain(refusal: RevisionRefusal) -> CallError {
  match refusal {
    :canceled => calls.invalid("This repair was canceled.")
    :nothing_paid => calls.invalid("Nobody has paid yet, so edit the repair to change its price.")
    :same_price => calls.invalid("That's the price already.", field: "price")
    :below_spent(spent) => calls.invalid(
      `The contractor has been paid EGP {spent}, so the price can't be less. Record his refund first.`,
      field: "price",
    ).with_value("spent", spent.with_commas())
  }
}
