// A fresh form for money or an offer saves its own entry, even after one just like it has been left
// in doubt, and then undone.
import test_tabs
import server/scenarios { wait }
import ./ledger
import ./main { play }
import ./offers
import ./helpers/actions { moving, no_form, offering, open_offer, pay, voiding }
import ./helpers/figures { account_of, books_of, needed }
import ./helpers/money_forms { Form, busy_motor, fill_in, undo }
import ./helpers/motors { add_motor, small_tower }
import ./helpers/tabs { come_back_after, leave_locked, lose_replies, on_screen, press_unanswered }
import ./helpers/users { invited, resident }

with scenarios, test_tabs

test "a fresh form reports success just if it has saved its own entry" {
  set_time_limit(2m)
  play(() => {
    (hoda, (sami, _)) = (small_tower(), invited("sami", :treasurer))
    motor = busy_motor(hoda)
    (form, has_heard, before) =
      (Form.all[each(0..Form.all.size)], each(true, false), books_of(sami, motor))
    tab = hoda.open_tab("/repairs/{motor}")
    if form is :move { tab.click("Money recorded") }
    lose_replies(tab, only: if has_heard { "" } else { form.calls })
    tab.click(fill_in(tab, form))
    wait(45s)
    once = books_of(sami, motor)
    tab.click("Cancel")
    undo(sami, motor, form)
    expect once != before and books_of(sami, motor) == before

    if has_heard {
      tab.set_network(:ok)
      wait(20s)
    }

    tab.click(fill_in(tab, form))
    tab.set_network(:ok)
    is_reported = scenarios.becomes_true(15s, () => tab.is_visible(form.success))
    expect books_of(sami, motor) == if is_reported { once } else { before }
    expect is_reported or not has_heard
  })
}

test "after a form that's in doubt is canceled, a fresh one takes a real second payment" {
  play(() => {
    hoda = small_tower()
    motor = add_motor(hoda)
    tab = hoda.open_tab("/repairs/{motor}")
    leave_locked(tab)
    tab.click("Cancel")
    tab.click("Receive from Apartment 101")
    tab.type("Amount in pounds", "200")
    tab.click("Record it")
    expect tab.is_visible("Recorded.") and hoda.send(Server.ledger.of_repair(motor)).size == 2
  })
}

test "a fresh form records a payment just like one that was in doubt, and was moved or voided" {
  set_time_limit(2m)
  play(() => {
    hoda = small_tower()
    motor = add_motor(hoda)
    tab = hoda.open_tab("/repairs/{motor}")
    leave_locked(tab)
    tab.click("Cancel")
    is_moved = each(true, false)
    hoda.send(if is_moved { moving(hoda, motor, 0, "201") } else { voiding(hoda, motor, 0) })
    come_back_after(tab, each(1s, 10h))
    tab.click("Receive from Apartment 101")
    tab.click("Record it")
    expect tab.is_visible("Recorded.") and on_screen(tab, ".badges")[1] == "Settled"
    expect (account_of(hoda, motor, "201").paid, needed(hoda, motor))
      == if is_moved { (200, 600) } else { (0, 800) }
    lines = hoda.send(Server.ledger.of_repair(motor))
    expect lines.size == (if is_moved { 3 } else { 2 })
    expect lines.count(it => it.voided is not none) == 1
  })
}

test "a fresh form records a repayment just like one that was in doubt, and was voided" {
  play(() => {
    hoda = small_tower()
    motor = add_motor(hoda)
    pay(hoda, motor, "101", 1_000)
    pay(hoda, motor, "201", 300)
    tab = hoda.open_tab("/repairs/{motor}")
    leave_locked(tab, opener: "Repay Apartment 101")
    tab.click("Cancel")
    hoda.send(voiding(hoda, motor, 0))
    wait(20s)
    tab.click("Repay Apartment 101")
    tab.click("Record it")
    lender = account_of(hoda, motor, "101")
    expect tab.is_visible("Recorded.") and (lender.returned, lender.ready) == (300, 0)
  })
}

test "an offer that was in doubt, and was taken back, can be made again" {
  play(() => {
    motor = add_motor(small_tower())
    tab = resident("amr", ["101"]).open_tab("/repairs/{motor}")
    tab.type("Extra, in pounds", "300")
    press_unanswered(tab, "Offer extra")
    tab.click("Take it back")
    tab.type("Extra, in pounds", "300")
    tab.click("Offer extra")
    expect on_screen(tab, ".offer h3") == ["You've offered EGP 300 extra"]
  })
}

// A housemate undoes each.
test "an offer is made, taken back or cleared each time that someone asks" {
  set_time_limit(2m)
  play(() => {
    hoda = small_tower()
    (motor, amr, laila) = (add_motor(hoda), resident("amr", ["101"]), resident("laila", ["101"]))
    (client, button, wanted) = each(
      (copy amr, "Offer extra", 300),
      (copy amr, "Take it back", 0),
      (copy hoda, "Clear the offer from Apartment 101", 0),
    )

    if wanted == 0 { laila.send(offering(laila, motor, 300)) }
    tab = client.open_tab("/repairs/{motor}")
    for is_lost in [true, false] {
      if is_lost { lose_replies(tab) }
      if wanted > 0 { tab.type("Extra, in pounds", "300") }
      tab.click(button)

      // A button's first press is stopped, since the housemate has changed what it's beside.
      if wanted == 0 and not is_lost {
        expect tab.screen().contains("this has changed")
        tab.click(button)
      }

      wait(45s)
      tab.set_network(:ok)
      expect open_offer(laila, motor).value.amount == wanted
      laila.send(
        if wanted > 0 {
          Server.offers.withdraw(no_form, open_offer(laila, motor))
        } else {
          offering(laila, motor, 300)
        }
      )

      wait(20s)
    }
  })
}
