// What the server says of the building and its money.
import server/scenarios { TestClient }
import ../../share/accounts { Account, AccountHolder }
import ../apartments { Listed }
import ../books { Totals }
import ../cash
import ../ledger { Line }
import ../repairs

pub fn listed(treasurer: TestClient, number: Str) -> Listed {
  all = treasurer.send(Server.apartments.list())
  copy (all.first_where(it => it.details.number == number) else panic("no such apartment"))
}

pub fn share_amounts(client: TestClient, id: Str) -> List<Int> {
  client.send(Server.repairs.one(id)).summary.shares.map(share => share.amount)
}

pub fn totals_of(client: TestClient, repair_id: Str) -> Totals {
  copy client.send(Server.repairs.one(repair_id)).summary.totals
}

pub fn needed(client: TestClient, repair_id: Str) -> Int { totals_of(client, repair_id).needed }

// What's spent, what's left to pay the contractor, and what's with the treasurer.
pub fn spending_of(client: TestClient, repair_id: Str) -> (Int, Int, Int) {
  totals = totals_of(client, repair_id)
  (totals.spent, totals.left_to_spend, totals.with_treasurer)
}

pub fn holder_of(treasurer: TestClient, repair_id: Str, number: Str) -> AccountHolder {
  all = treasurer.send(Server.ledger.accounts(repair_id))
  copy (all.first_where(it => it.account.number == number) else panic("no such apartment"))
}

pub fn account_of(treasurer: TestClient, repair_id: Str, number: Str) -> Account {
  holder_of(treasurer, repair_id, number).account
}

// From the ground up.
pub fn accounts_of(treasurer: TestClient, repair_id: Str) -> List<Account> {
  treasurer.send(Server.ledger.accounts(repair_id)).map(it => it.account)
}

// Every figure of a repair, for seeing whether any has changed.
pub fn books_of(treasurer: TestClient, repair_id: Str) -> (Totals, List<Account>) {
  (totals_of(treasurer, repair_id), accounts_of(treasurer, repair_id))
}

// The apartments' entries, newest first.
pub fn lines_of(treasurer: TestClient, repair_id: Str) -> List<Line> {
  treasurer.send(Server.ledger.of_repair(repair_id))
}

pub fn cash_to_hold(treasurer: TestClient) -> Int { treasurer.send(Server.cash.to_hold()).total }
