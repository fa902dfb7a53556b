// The repairs, which the treasurer enters and everyone follows.
import calls
import time
import tzdata
import server/backend { Now, Staff, Tx, User }
import ../share/shares
import ../share/shares { Work }
import ../share/values { Amount, Name, Note }
import ./access { Summary, Viewer }
import ./fund { Fund, Stake }
import ./state { Repair, State }

// What the treasurer types.
pub data Details {
  title: Name,
  description: Note = "",
  work: Work = :elevator,
  price: Amount,
  pay_by: time.Date? = none,
}

pub type Stage = collecting | funded | fixed | canceled

// A repair as one person sees it.
pub data Shown {
  key id: Text,
  details: Details,
  opened_at: Moment,
  stage: Stage,
  is_overdue: Bool,
  summary: Summary,
}

// Newest first.
export query list(user: User, db: State, now: Now) -> List<Shown> {
  viewer = access.viewer(db, user)
  db.repairs.all().reversed().keys().map(id => shown(db, viewer, id, now))
}

export query one(user: User, db: State, now: Now, id: Text) -> Shown {
  shown(db, access.viewer(db, user), id, now)
}

fn shown(db: State, viewer: Viewer, id: Str, now: Moment) -> Shown {
  (repair, summary) = (access.repair(db, id), access.summary(db, viewer, id))
  totals = summary.totals
  Shown {
    id,
    details: details_of(repair, totals.price),
    opened_at: repair.opened_at,
    stage: stage_of(totals.is_canceled, totals.needed == 0, repair.is_fixed),
    is_overdue: repair.pay_by is some(day) and day < today(now),
    summary,
  }
}

table stage_of(is_canceled: Bool, is_funded: Bool, is_fixed: Bool) -> Stage {
  true | _     | _     => :canceled
  _    | false | _     => :collecting
  _    | true  | false => :funded
  _    | true  | true  => :fixed
}

fn details_of(repair: Repair, price: Amount) -> Details {
  Repair { title, description, work, pay_by, .. } = repair
  Details { title, description, work, price, pay_by }
}

// Returns the new repair's id.
export mutation add(treasurer: Staff, edit db: State, edit tx: Tx, details: Details) -> Text {
  check_not_past(details.pay_by, tx.now)
  Details { title, description, work, price, pay_by } = details
  id = tx.new_id()
  db.repairs.insert(id, Repair { title, description, work, pay_by, opened_at: tx.now })
  db.put_fund(id, new_fund(db, treasurer, price, work))
  id
}

// Divides a price among the apartments that the building has now.
fn new_fund(db: State, treasurer: Staff, price: Amount, work: Work) -> Fund {
  paying = access.apartments(db, treasurer).filter(((_, it)) => not it.is_left_out)
  if paying.is_empty() {
    fail calls.invalid("There's nobody to share this yet. Add the apartments first.")
  }

  amounts = shares.divide(price, work, paying.map(((_, it)) => it.floor))
  var stakes = List<Stake>()
  for at, (apartment_id, apartment) in paying {
    stakes.push(Stake { apartment_id, floor: apartment.floor, share: amounts[at] })
  }

  Fund(price, stakes)
}

fn check_not_past(pay_by: time.Date?, now: Moment) {
  if pay_by is some(day) and day < today(now) {
    fail calls.invalid("That date has already passed.", field: "pay_by")
  }
}

// The building's own date, wherever the server or an owner is.
pub fn today(now: Moment) -> time.Date {
  cairo = tzdata.load("Africa/Cairo") else panic("the database has Cairo")
  cairo.to_local(now).date
}
