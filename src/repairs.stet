// The repairs, which the treasurer enters and everyone follows.
import calls { Edit, Seen }
import time
import tzdata
import server/backend { Now, Staff, Tx, User }
import ../share/forms { FormId }
import ../share/refusals { still_spent }
import ../share/shares
import ../share/shares { Work, agreed_parts }
import ../share/values { Amount, Name, Note }
import ./access { Summary, Viewer }
import ./fund { Fund, Stake }
import ./state { Repair, State, opened }

// What the treasurer types.
pub data Details {
  title: Name,
  description: Note = "",
  work: Work = :elevator,
  price: Amount,
  pay_by: time.Date? = none,
}

pub type Stage = collecting | funded | fixed | canceled

// A repair as one person sees it.
pub data Shown {
  key id: Text,
  details: Details,
  opened_at: Moment,
  stage: Stage,
  is_overdue: Bool,
  summary: Summary,
}

// Newest first.
export query list(user: User, db: State, now: Now) -> List<Shown> {
  spec ids = db.repairs.all().reversed().keys()
  spec own = db.homes.row(user.id) else []
  claim if access.viewer(db, user) succeeds { succeeds == ids.all(id => db.funds.has(id)) }
  claim if fails {
    fails calls.CallError(refusal)
      and identical(
        refusal,
        if access.viewer(db, user) fails why { why } else { access.deleted_repair() },
      )
  }

  claim if succeeds {
    result.size == ids.size and every i, id in ids { is_shown(db, own, id, now, result[i]) }
  }

  viewer = access.viewer(db, user)
  db.repairs.all().reversed().keys().map(id => shown(db, viewer, id, now))
}

export query one(user: User, db: State, now: Now, id: Text) -> Shown {
  shown(db, access.viewer(db, user), id, now)
}

// Every part of what someone who has these apartments is sent.
pub spec fn is_shown(db: State, own: [Text], id: Str, now: Moment, sent: Shown) -> Bool {
  Repair { title, description, work, pay_by, opened_at, is_fixed } =
    db.repairs.row(id) else return false
  totals = sent.summary.totals
  sent.id == id
    and access.is_summary_of(db, id, own, sent.summary)
    and sent.details.title == title
    and sent.details.description == description
    and sent.details.work == work
    and sent.details.price == totals.price
    and sent.details.pay_by == pay_by
    and sent.opened_at == opened_at
    and sent.is_overdue == (pay_by is some(day) and day < today(now))
    and match sent.stage {
      :canceled => totals.is_canceled
      :collecting => not totals.is_canceled and totals.received < totals.price
      :funded => not totals.is_canceled and totals.received >= totals.price and not is_fixed
      :fixed => not totals.is_canceled and totals.received >= totals.price and is_fixed
    }
}

fn shown(db: State, viewer: Viewer, id: Str, now: Moment) -> Shown {
  claim succeeds == (db.repairs.has(id) and db.funds.has(id))
  claim if succeeds { is_shown(db, viewer.apartment_ids, id, now, result) }
  claim if fails refusal { identical(refusal, access.deleted_repair()) }

  (repair, summary) = (access.repair(db, id), access.summary(db, viewer, id))
  totals = summary.totals
  Shown {
    id,
    details: details_of(repair, totals.price),
    opened_at: repair.opened_at,
    stage: stage_of(totals.is_canceled, totals.needed == 0, repair.is_fixed),
    is_overdue: is_overdue(repair, now),
    summary,
  }
}

table stage_of(is_canceled: Bool, is_funded: Bool, is_fixed: Bool) -> Stage {
  true | _     | _     => :canceled
  _    | false | _     => :collecting
  _    | true  | false => :funded
  _    | true  | true  => :fixed
}

fn details_of(repair: Repair, price: Amount) -> Details {
  Repair { title, description, work, pay_by, .. } = repair
  Details { title, description, work, price, pay_by }
}

// Returns the new repair's id.
export mutation add(treasurer: Staff, edit db: State, edit tx: Tx, details: Details) -> Text {
  claim if succeeds {
    is_saved_as(db, result, details) and is_fairly_divided(db, result, details.work)
  }

  check_not_past(details.pay_by, tx.now)
  Details { title, description, work, price, pay_by } = details
  id = tx.new_id()
  db.repairs.insert(id, Repair { title, description, work, pay_by, opened_at: tx.now })
  db.add_fund(id, new_fund(db, treasurer, price, work))
  id
}

export mutation update(
  treasurer: Staff,
  edit db: State,
  edit tx: Tx,
  id: Text,
  change: Edit<Details>,
) -> Details {
  // Either the repair is divided afresh, or it already had this price and kind of work.
  claim if succeeds {
    is_saved_as(db, id, result)
      and (is_fairly_divided(db, id, result.work)
        or (is_saved_as(old db, id, result) and identical(db.funds, (old db).funds)))
  }

  (repair, saved_fund) = (access.repair(db, id), access.books_of(db, treasurer, id).fund)
  if saved_fund.is_canceled { fail calls.invalid("This repair was canceled.") }
  edited = change.over(details_of(repair, saved_fund.price))
  Details { title, description, work, price, pay_by } = edited
  if pay_by != repair.pay_by { check_not_past(pay_by, tx.now) }

  if (price, work) != (saved_fund.price, repair.work) {
    if saved_fund.holds_money() {
      fail calls.invalid(
        "Money has come in, so the shares can't be edited. If the cost has changed, revise the price instead."
      )
    }

    db.put_fund(id, new_fund(db, treasurer, price, work))
    remove_offers(edit db, id)
  }

  db.repairs.put(id, Repair { ..repair, title, description, work, pay_by })
  edited
}

export mutation set_fixed(
  treasurer: Staff,
  edit db: State,
  id: Text,
  is_fixed: Bool,
  _form_id: FormId = "",
) {
  totals = access.books_of(db, treasurer, id).totals()
  if totals.is_canceled { fail calls.invalid("This repair was canceled.") }
  if is_fixed and totals.needed > 0 {
    fail calls.invalid("A repair can only be marked as fixed once it's fully funded.")
  }

  db.repairs.put(id, Repair { ..access.repair(db, id), is_fixed })
}

// Only a funded repair counts as fixed. `money` is its fund after a void or a revision.
pub fn unmark_if_short(edit db: State, id: Str, money: Fund) {
  if money.needed() > 0 {
    db.repairs.put(id, Repair { ..access.repair(db, id), is_fixed: false })
  }
}

// What the treasurer saw when they chose to cancel or delete a repair.
pub data Closing { id: Text, stage: Stage, received: Int }

// Everyone is then due all that they've paid. This can't be undone.
export mutation cancel(treasurer: Staff, edit db: State, seen: Seen<Closing>) {
  (id, stage) = (seen.value.id, checked_stage(db, treasurer, seen))
  if stage is :fixed {
    fail calls.invalid("A repair that has been fixed can't be canceled.")
  }

  var canceled = access.books_of(db, treasurer, id).fund
  canceled.cancel() catch spent { fail still_spent(spent.amount) }
  db.put_fund(id, canceled)
}

export mutation delete(treasurer: Staff, edit db: State, seen: Seen<Closing>) {
  _ = checked_stage(db, treasurer, seen)
  id = seen.value.id

  // A fund that holds money has entries, but the proofs of the rules don't know that.
  if db.entries.count_under(id) > 0 or access.books_of(db, treasurer, id).fund.holds_money() {
    fail calls.invalid(
      "Money has been recorded for this repair, so it has to stay. You can cancel it instead."
    )
  }

  db.repairs.remove(id)
  db.funds.remove(id)
  remove_offers(edit db, id)
}

fn checked_stage(db: State, treasurer: Staff, seen: Seen<Closing>) -> Stage {
  id = seen.value.id
  totals = access.books_of(db, treasurer, id).totals()
  stage = stage_of(totals.is_canceled, totals.needed == 0, access.repair(db, id).is_fixed)
  seen.check_unchanged(Closing { id, stage, received: totals.received })
  stage
}

pub fn remove_offers(edit db: State, repair_id: Str) {
  claim identical(db, State { ..old db, offers: db.offers })
  claim every key: (Text, Text) {
    db.offers.row(key) == if key.0 == repair_id { none } else { (old db).offers.row(key) }
  }

  keys = db.offers.all().under(repair_id).keys()
  for done, key in keys {
    invariant identical(db, State { ..old db, offers: db.offers })
    invariant every other: (Text, Text) {
      db.offers.row(other)
        == if keys[..done].has(other) { none } else { (old db).offers.row(other) }
    }

    db.offers.remove(key)
  }
}

// Whether a repair is saved with this price and kind of work.
spec fn is_saved_as(db: State, id: Str, details: Details) -> Bool {
  db.repairs.row(id)?.work == details.work
    and db.funds.row(id) is some(stored)
    and opened(stored).price == details.price
}

spec fn is_fairly_divided(db: State, id: Str, work: Work) -> Bool {
  db.funds.row(id) is some(stored) and is_divided_for(opened(stored), work)
}

// Whether each share is within a pound of its floor's fraction of the price.
pub spec fn is_divided_for(fund: Fund, work: Work) -> Bool {
  whole = fund.stakes.sum(it => agreed_parts(work, it.floor))
  every stake in fund.stakes {
    (stake.share - 1) * whole
      <= fund.price * agreed_parts(work, stake.floor)
      < (stake.share + 1) * whole
  }
}

// Divides a price among the apartments that the building has now.
fn new_fund(db: State, treasurer: Staff, price: Amount, work: Work) -> Fund {
  claim if succeeds {
    result.price == price and result.stakes.all(it => it.paid == 0) and is_divided_for(result, work)
  }

  // Every apartment that isn't left out has a share, by its own floor, and no other does.
  claim if succeeds {
    every stake in result.stakes {
      db.apartments.row(stake.apartment_id) is some(it)
        and it.floor == stake.floor
        and not it.is_left_out
    }
  }

  claim if succeeds {
    every id: Text {
      if db.apartments.row(id) is some(it) and not it.is_left_out {
        result.stakes.any(stake => stake.apartment_id == id)
      }
    }
  }

  claim if succeeds {
    every low in result.stakes {
      every high in result.stakes {
        if low.floor < high.floor { low.share <= high.share }
      }
    }
  }

  paying = access.apartments(db, treasurer).filter(((_, it)) => not it.is_left_out)
  if paying.is_empty() {
    fail calls.invalid("There's nobody to share this yet. Add the apartments first.")
  }

  prove every id: Text {
    if db.apartments.row(id) is some(it) and not it.is_left_out { paying.any(home => home.0 == id) }
  }

  floors = paying.map(((_, it)) => it.floor)
  amounts = shares.divide(price, work, floors)
  var stakes = List<Stake>()
  for at, (apartment_id, apartment) in paying {
    invariant stakes.size == at and every i in 0..at {
      stakes[i] == Stake { apartment_id: paying[i].0, floor: floors[i], share: amounts[i] }
    }

    stakes.push(Stake { apartment_id, floor: apartment.floor, share: amounts[at] })
  }

  prove every home in paying { stakes.any(stake => stake.apartment_id == home.0) }
  prove stakes.sum(it => agreed_parts(work, it.floor)) == floors.sum(it => agreed_parts(work, it))
  Fund(price, stakes)
}

pub fn is_overdue(repair: Repair, now: Moment) -> Bool {
  repair.pay_by is some(day) and day < today(now)
}

fn check_not_past(pay_by: time.Date?, now: Moment) {
  if pay_by is some(day) and day < today(now) {
    fail calls.invalid("That date has already passed.", field: "pay_by")
  }
}

// The building's own date, wherever the server or an owner is.
fn today(now: Moment) -> time.Date {
  cairo = tzdata.load("Africa/Cairo") else panic("the database has Cairo")
  cairo.to_local(now).date
}
