// Each form that saves money or an offer, once an entry just like its own has been saved and
// undone.
import test_server { every_time }
import test_tabs { BrowserTab, css }
import server/scenarios { TestClient, wait }
import ./main { play }
import ./offers
import ./helpers/actions {
  moving, no_form, offering, open_offer, pay, revise_to, spend, void_receipt, voiding,
}
import ./helpers/figures { books_of }
import ./helpers/motors { add_motor, overpaid_motor, small_tower }
import ./helpers/users { invited, resident }

with scenarios, test_tabs

// The page doesn't hear what a form did while the replies to its `calls` are lost. A revision's
// form is a screen, which doesn't open without hearing.
table Form       | calls: Str                 | success: Str {
  receive        | "/_calls/ledger/"          | "Recorded."
  repay          | "/_calls/ledger/"          | "Recorded."
  return_surplus | "/_calls/ledger/"          | "Recorded."
  move           | "/_calls/ledger/"          | "Moved."
  spend          | "/_calls/contractor/"      | "Recorded."
  refund         | "/_calls/contractor/"      | "Recorded."
  revise         | "/_calls/revisions/revise" | "The price is revised."
}

// Returns the button that sends it.
fn fill_in(tab: BrowserTab, form: Form) -> Text {
  match form {
    :receive => type_40(tab, "Receive from Apartment G1")
    :repay => type_40(tab, "Repay Apartment 101")
    :return_surplus => type_40(tab, "Return surplus to Apartment 101")
    :spend => type_40(tab, "Pay the contractor")
    :refund => type_40(tab, "Record a refund")
    :move => {
      tab.click("Move EGP\u{a0}300 from Apartment 201")
      tab.type("Move it to", "Apartment G1")
      "Move it"
    }
    :revise => {
      for step in ["Manage", "Revise the price"] { tab.click(step) }
      tab.type("New price in pounds", "900")
      tab.type("Why has it changed?", "The bill")
      "Revise it"
    }
  }
}

fn type_40(tab: BrowserTab, opener: Str) -> Text {
  tab.click(opener)
  tab.type("Amount in pounds", "40")
  "Record it"
}

fn undo(treasurer: TestClient, repair_id: Str, form: Form) {
  match form {
    :receive | :repay | :return_surplus => treasurer.send(voiding(treasurer, repair_id, 0))
    :spend | :refund => void_receipt(treasurer, repair_id, 0)
    :move => treasurer.send(moving(treasurer, repair_id, 0, "201"))
    :revise => revise_to(treasurer, repair_id, 1_000)
  }
}

// Adds a repair on which each of the forms can be used.
fn busy_motor(treasurer: TestClient) -> Text {
  motor = overpaid_motor(treasurer)
  pay(treasurer, motor, "201", 300)
  spend(treasurer, motor, 100)
  motor
}

test "a fresh form reports success just if it has saved its own entry" {
  set_time_limit(2m)
  play(() => {
    (hoda, (sami, _)) = (small_tower(), invited("sami", :treasurer))
    motor = busy_motor(hoda)
    (form, has_heard, before) =
      (Form.all[each(0..Form.all.size)], each(true, false), books_of(sami, motor))
    tab = hoda.open_tab("/repairs/{motor}")
    if form is :move { tab.click("Money recorded") }
    tab.set_network(:lost_reply(every_time), only: if has_heard { "" } else { form.calls })
    tab.click(fill_in(tab, form))
    wait(45s)
    once = books_of(sami, motor)
    tab.click("Cancel")
    undo(sami, motor, form)
    expect once != before and books_of(sami, motor) == before

    if has_heard {
      tab.set_network(:ok)
      wait(20s)
    }

    tab.click(fill_in(tab, form))
    tab.set_network(:ok)
    is_reported = scenarios.becomes_true(15s, () => tab.is_visible(form.success))
    expect books_of(sami, motor) == if is_reported { once } else { before }
    expect is_reported or not has_heard
  })
}

test "a form that's out of date saves nothing however often it's pressed, and a fresh one does" {
  set_time_limit(2m)
  play(() => {
    (hoda, (sami, _)) = (small_tower(), invited("sami", :treasurer))
    motor = busy_motor(hoda)
    form = each(Form.receive, :repay, :return_surplus, :move, :spend, :refund)
    before = books_of(sami, motor)
    (tab, other) = (hoda.open_tab("/repairs/{motor}"), sami.open_tab("/repairs/{motor}"))
    if form is :move { tab.click("Money recorded") }
    button = fill_in(tab, form)
    entry: Form = if form is :move { :receive } else { form }
    other.click(fill_in(other, entry))
    once = books_of(sami, motor)
    undo(sami, motor, entry)
    expect once != before

    for _ in 0..3 {
      tab.click(button)
      wait(15s)
      expect books_of(sami, motor) == before
      expect tab.has_text(css("dialog"), "Check that this money isn't recorded already.")
    }

    tab.click("Cancel")
    tab.click(fill_in(tab, form))
    expect tab.is_visible(form.success) and books_of(sami, motor) != before
  })
}

// A housemate undoes each.
test "an offer is made, taken back or cleared each time that someone asks" {
  set_time_limit(2m)
  play(() => {
    hoda = small_tower()
    (motor, amr, laila) = (add_motor(hoda), resident("amr", ["101"]), resident("laila", ["101"]))
    (client, button, wanted) = each(
      (copy amr, "Offer extra", 300),
      (copy amr, "Take it back", 0),
      (copy hoda, "Clear the offer from Apartment 101", 0),
    )

    if wanted == 0 { laila.send(offering(laila, motor, 300)) }
    tab = client.open_tab("/repairs/{motor}")
    for is_lost in [true, false] {
      if is_lost { tab.set_network(:lost_reply(every_time)) }
      if wanted > 0 { tab.type("Extra, in pounds", "300") }
      tab.click(button)

      // A button's first press is stopped, since the housemate has changed what it's beside.
      if wanted == 0 and not is_lost {
        expect tab.screen().contains("this has changed")
        tab.click(button)
      }

      wait(45s)
      tab.set_network(:ok)
      expect open_offer(laila, motor).value.amount == wanted
      laila.send(
        if wanted > 0 {
          Server.offers.withdraw(no_form, open_offer(laila, motor))
        } else {
          offering(laila, motor, 300)
        }
      )

      wait(20s)
    }
  })
}
