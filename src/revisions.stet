// Changing a repair's price once money has come in.
import calls { CallError, Seen }
import fields
import server/backend { Staff, Tx, User }
import ../share/shares
import ../share/shares { Work, agreed_parts }
import ../share/values { Amount, Reason }
import ./access { fund_in }
import ./account
import ./fund { Fund, RevisionRefusal, may_revise }
import ./repairs { is_divided_for }
import ./state { Repair, Revision, State }

pub data Revised {
  key number: Int,
  old_price: Int,
  new_price: Int,
  reason: Text,
  revised_at: Moment,
  revised_by: Text,
}

pub Revised is fields.Fields

// Newest first. Every resident sees these.
export query list(user: User, db: State, repair_id: Text) -> List<Revised> {
  _ = access.viewer(db, user)
  db.revisions.all().under(repair_id).reversed().to_list().map(((key, it)) => Revised {
    number: key.1,
    old_price: it.old_price,
    new_price: it.new_price,
    reason: it.reason,
    revised_at: it.revised_at,
    revised_by: it.reviser_name,
  })
}

// The price that the treasurer saw. The count of revisions catches one that has changed and changed
// back.
pub data Quote { repair_id: Text, price: Int, revisions: Int }

pub data Bill { price: Amount, reason: Reason }

export mutation revise(
  treasurer: Staff,
  edit db: State,
  edit tx: Tx,
  seen: Seen<Quote>,
  bill: Bill,
) {
  spec quote = seen.value
  spec id = quote.repair_id
  claim succeeds
    == ((old db).repairs.has(id)
      and fund_in(old db, id) is some(was)
      and (was.price == quote.price and (old db).revisions.count_under(id) == quote.revisions)
      and may_revise(was, bill.price))

  // The new price is divided by the usual rule, no money moves, and the mark goes just if it's left
  // short.
  claim if succeeds
      and (old db).repairs.row(id) is some(repair)
      and fund_in(old db, id) is some(was) {
    fund_in(db, id) is some(now)
      and (now.price == bill.price and is_divided_for(now, repair.work))
      and (now.is_revision_of(was) and now.moves_no_money(was))
      and db.repairs.row(id) == Repair {
        ..repair,
        is_fixed: repair.is_fixed and now.stakes.sum(it => it.paid) >= now.price,
      }
  }

  // It adds one revision, with what was typed, in the name that whoever called has now.
  claim if succeeds {
    db.revisions.differs_only_at((old db).revisions, (id, quote.revisions))
      and db.revisions.row((id, quote.revisions)) is some(added)
      and (added.old_price == quote.price and added.new_price == bill.price)
      and (added.reason == bill.reason and added.revised_at == tx.now)
      and added.reviser_name == ((old db).names.row(tx.user_id) else "")
  }

  // It clears this repair's offers, and changes nothing else.
  claim if succeeds {
    every key: (Text, Text) {
      db.offers.row(key) == if key.0 == id { none } else { (old db).offers.row(key) }
    }
  }

  claim if succeeds {
    db.funds.differs_only_at((old db).funds, id)
      and db.repairs.differs_only_at((old db).repairs, id)
      and identical(db, State {
        ..old db,
        funds: db.funds,
        repairs: db.repairs,
        revisions: db.revisions,
        offers: db.offers,
      })
  }

  repair_id = seen.value.repair_id
  repair = access.repair(db, repair_id)
  var money = access.books_of(db, treasurer, repair_id).fund
  (old_price, number) = (money.price, db.revisions.count_under(repair_id))
  seen.check_unchanged(
    Quote { repair_id, price: old_price, revisions: number },
    message: "The price has just changed. Check it before you revise it again.",
  )

  divide_again(edit money, bill.price, repair.work, tx.new_id()) catch why { fail explain(why) }
  db.revisions.insert((repair_id, number), Revision {
    old_price,
    new_price: bill.price,
    reason: bill.reason,
    revised_at: tx.now,
    revised_by: tx.user_id,
    reviser_name: account.name_of(db, tx.user_id),
  })

  db.put_fund(repair_id, money)
  repairs.remove_offers(edit db, repair_id)
  repairs.unmark_if_short(edit db, repair_id, money)
}

// The stakes are still in the order that `new_fund` gave them, so the odd pounds go to the top.
fn divide_again(edit money: Fund, price: Amount, work: Work, id: Str) {
  claim succeeds == may_revise(old money, price)
  claim if succeeds { money.price == price and is_divided_for(money, work) }
  claim if succeeds {
    money.is_revision_of(old money) and money.moves_no_money(old money)
  }

  claim if succeeds {
    every low in money.stakes {
      every high in money.stakes {
        if low.floor < high.floor { low.share <= high.share }
      }
    }
  }

  floors = money.stakes.map(it => it.floor)
  amounts = shares.divide(price, work, floors)
  money.revise(price, amounts, id)
  prove every i, stake in money.stakes { stake.floor == floors[i] and stake.share == amounts[i] }
  prove money.stakes.sum(it => agreed_parts(work, it.floor))
    == floors.sum(it => agreed_parts(work, it))
}

fn explain(refusal: RevisionRefusal) -> CallError {
  match refusal {
    :canceled => calls.invalid("This repair was canceled.")
    :nothing_paid => calls.invalid("Nobody has paid yet, so edit the repair to change its price.")
    :same_price => calls.invalid("That's the price already.", field: "price")
    :below_spent(spent) => calls.invalid(
      `The contractor has been paid EGP {spent}, so the price can't be less. Record his refund first.`,
      field: "price",
    ).with_value("spent", spent.with_commas())
  }
}
