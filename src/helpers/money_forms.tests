// Each of the treasurer's forms for money, so that a test can go through them all.
import test_tabs { BrowserTab }
import server/scenarios { TestClient }
import ./actions { moving, pay, revise_to, spend, void_receipt, voiding }
import ./motors { overpaid_motor }

// The page doesn't hear what a form did while the replies to its `calls` are lost. A revision's
// form is a screen, which doesn't open without hearing.
pub table Form   | calls: Str                 | success: Str {
  receive        | "/_calls/ledger/"          | "Recorded."
  repay          | "/_calls/ledger/"          | "Recorded."
  return_surplus | "/_calls/ledger/"          | "Recorded."
  move           | "/_calls/ledger/"          | "Moved."
  spend          | "/_calls/contractor/"      | "Recorded."
  refund         | "/_calls/contractor/"      | "Recorded."
  revise         | "/_calls/revisions/revise" | "The price is revised."
}

// Adds a repair on which each of the forms can be used.
pub fn busy_motor(treasurer: TestClient) -> Text {
  motor = overpaid_motor(treasurer)
  pay(treasurer, motor, "201", 300)
  spend(treasurer, motor, 100)
  motor
}

// Returns the button that sends it.
pub fn fill_in(tab: BrowserTab, form: Form) -> Text {
  match form {
    :receive => type_40(tab, "Receive from Apartment G1")
    :repay => type_40(tab, "Repay Apartment 101")
    :return_surplus => type_40(tab, "Return surplus to Apartment 101")
    :spend => type_40(tab, "Pay the contractor")
    :refund => type_40(tab, "Record a refund")
    :move => {
      tab.click("Move EGP\u{a0}300 from Apartment 201")
      tab.type("Move it to", "Apartment G1")
      "Move it"
    }
    :revise => {
      for step in ["Manage", "Revise the price"] { tab.click(step) }
      tab.type("New price in pounds", "900")
      tab.type("Why has it changed?", "The bill")
      "Revise it"
    }
  }
}

fn type_40(tab: BrowserTab, opener: Str) -> Text {
  tab.click(opener)
  tab.type("Amount in pounds", "40")
  "Record it"
}

pub fn undo(treasurer: TestClient, repair_id: Str, form: Form) {
  match form {
    :receive | :repay | :return_surplus => treasurer.send(voiding(treasurer, repair_id, 0))
    :spend | :refund => void_receipt(treasurer, repair_id, 0)
    :move => treasurer.send(moving(treasurer, repair_id, 0, "201"))
    :revise => revise_to(treasurer, repair_id, 1_000)
  }
}
