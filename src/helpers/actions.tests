// What people do to a repair, without the page. A function whose name ends in "ing" only makes the
// call, from a screen that's up to date, so that a test can send it later or as someone else.
import calls { Edit, ExportCall, Seen }
import server/scenarios { TestClient }
import ../../share/forms { Balance, Tally, balance_of }
import ../contractor { Payment }
import ../ledger { Money }
import ../offers { Offer }
import ../repairs { Closing, Details }
import ../revisions { Bill, Quote }
import ../state { Direction, Flow }
import ./figures { holder_of, lines_of }

// The FormId of a call that a scene sends without the page.
pub const no_form = ""

// ## An apartment's money

// An account as a screen would show it now.
pub fn seen_balance(treasurer: TestClient, repair_id: Str, number: Str) -> Seen<Balance> {
  Seen.of(balance_of(holder_of(treasurer, repair_id, number)))
}

// The call that records cash, from a screen that shows the account as it is now.
pub fn recording(
  treasurer: TestClient,
  repair_id: Str,
  number: Str,
  amount: Int,
  direction: Direction = :received,
  is_correction: Bool = false,
) -> ExportCall<()> {
  seen = seen_balance(treasurer, repair_id, number)
  Server.ledger.record(no_form, seen, direction, Money { amount, is_correction })
}

pub fn pay(treasurer: TestClient, repair_id: Str, number: Str, amount: Int) {
  treasurer.send(recording(treasurer, repair_id, number, amount))
}

pub fn repay(treasurer: TestClient, repair_id: Str, number: Str, amount: Int) {
  treasurer.send(recording(treasurer, repair_id, number, amount, direction: :handed_back))
}

pub fn return_surplus(treasurer: TestClient, repair_id: Str, number: Str, amount: Int) {
  treasurer.send(recording(treasurer, repair_id, number, amount, direction: :surplus_handed_back))
}

pub fn voiding(treasurer: TestClient, repair_id: Str, newest: Int) -> ExportCall<()> {
  Server.ledger.void(repair_id, lines_of(treasurer, repair_id)[newest].id, "A slip")
}

// The call that moves an entry, counted from the newest, from a screen that's up to date.
pub fn moving(treasurer: TestClient, repair_id: Str, newest: Int, to: Str) -> ExportCall<()> {
  Server.ledger.move(
    no_form,
    lines_of(treasurer, repair_id)[newest].id,
    seen_balance(treasurer, repair_id, to),
  )
}

// ## The contractor's money

// The call that records the contractor's money, from a screen that shows his receipts as they are.
pub fn spending(
  client: TestClient,
  repair_id: Str,
  amount: Int,
  flow: Flow = :paid,
) -> ExportCall<()> {
  all = client.send(Server.contractor.receipts(repair_id))
  seen = Tally(repair_id, all.map(it => it.voided is not none))
  Server.contractor.record(no_form, Seen.of(seen), flow, Payment { contractor: "Sayed", amount })
}

pub fn spend(treasurer: TestClient, repair_id: Str, amount: Int) {
  treasurer.send(spending(treasurer, repair_id, amount))
}

pub fn refund(treasurer: TestClient, repair_id: Str, amount: Int) {
  treasurer.send(spending(treasurer, repair_id, amount, flow: :refunded))
}

pub fn void_receipt(treasurer: TestClient, repair_id: Str, newest: Int) {
  id = copy treasurer.send(Server.contractor.receipts(repair_id))[newest].id
  treasurer.send(Server.contractor.void(repair_id, id, "A slip"))
}

// ## Offers

pub fn open_offer(client: TestClient, repair_id: Str) -> Seen<Offer> {
  own = copy client.send(Server.repairs.one(repair_id)).summary.own[0]
  Seen.of(Offer { repair_id, apartment_id: own.apartment_id, amount: own.offered })
}

pub fn offering(client: TestClient, repair_id: Str, amount: Int) -> ExportCall<()> {
  Server.offers.make(no_form, open_offer(client, repair_id), amount)
}

// ## The repair itself

pub fn change(treasurer: TestClient, id: Str, make_edit: fn(edit Details)) {
  seen = treasurer.send(Server.repairs.one(id)).details
  var edited = copy seen
  make_edit(edit edited)
  _ = treasurer.send(Server.repairs.update(id, Edit.of(seen, edited)))
}

pub fn closing(client: TestClient, id: Str) -> Seen<Closing> {
  repair = client.send(Server.repairs.one(id))
  Seen.of(Closing { id, stage: repair.stage, received: repair.summary.totals.received })
}

// The call that revises a price, from a screen that shows it as it is now.
pub fn revising(client: TestClient, repair_id: Str, price: Int) -> ExportCall<()> {
  Server.revisions.revise(
    Seen.of(Quote {
      repair_id,
      price: client.send(Server.repairs.one(repair_id)).details.price,
      revisions: client.send(Server.revisions.list(repair_id)).size,
    }),
    Bill { price, reason: "The final bill" },
  )
}

pub fn revise_to(treasurer: TestClient, repair_id: Str, price: Int) {
  treasurer.send(revising(treasurer, repair_id, price))
}
