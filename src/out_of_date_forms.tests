// A form is open while someone else changes what it's about.
import test_tabs { css }
import server/scenarios { wait }
import ./main { play }
import ./helpers/actions { moving, pay, voiding }
import ./helpers/figures { account_of, books_of, needed }
import ./helpers/money_forms { Form, busy_motor, fill_in, undo }
import ./helpers/motors { add_motor, small_tower }
import ./helpers/users { invited }

with scenarios, test_tabs

test "a form that's out of date saves nothing however often it's pressed, and a fresh one does" {
  set_time_limit(2m)
  play(() => {
    (hoda, (sami, _)) = (small_tower(), invited("sami", :treasurer))
    motor = busy_motor(hoda)
    form = each(Form.receive, :repay, :return_surplus, :move, :spend, :refund)
    before = books_of(sami, motor)
    (tab, other) = (hoda.open_tab("/repairs/{motor}"), sami.open_tab("/repairs/{motor}"))
    if form is :move { tab.click("Money recorded") }
    button = fill_in(tab, form)
    entry: Form = if form is :move { :receive } else { form }
    other.click(fill_in(other, entry))
    once = books_of(sami, motor)
    undo(sami, motor, entry)
    expect once != before

    for _ in 0..3 {
      tab.click(button)
      wait(15s)
      expect books_of(sami, motor) == before
      expect tab.has_text(css("dialog"), "Check that this money isn't recorded already.")
    }

    tab.click("Cancel")
    tab.click(fill_in(tab, form))
    expect tab.is_visible(form.success) and books_of(sami, motor) != before
  })
}

test "a form that was offline while its money was recorded and moved is refused" {
  play(() => {
    (hoda, (sami, _)) = (small_tower(), invited("sami", :treasurer))
    motor = add_motor(hoda)
    tab = hoda.open_tab("/repairs/{motor}")
    tab.click("Receive from Apartment 101")
    tab.set_network(:offline)
    pay(sami, motor, "101", 200)
    sami.send(moving(sami, motor, 0, "201"))
    wait(2m)
    tab.set_network(:ok)
    if each(false, true) { wait(20s) }  // for the page to hear of that
    tab.click("Record it")
    expect needed(hoda, motor) == 800 and tab.has_text(css("dialog"), "changed")
  })
}

test "a move is refused if money for the chosen apartment was recorded and voided meanwhile" {
  play(() => {
    (hoda, (sami, _)) = (small_tower(), invited("sami", :treasurer))
    motor = add_motor(hoda)
    pay(hoda, motor, "101", 200)
    tab = hoda.open_tab("/repairs/{motor}")
    tab.click("Money recorded")
    tab.click("Move EGP\u{a0}200 from Apartment 101")
    tab.type("Move it to", "Apartment 201")
    tab.set_network(:offline)
    number = each("201", "G1")
    pay(sami, motor, number, 50)
    sami.send(voiding(sami, motor, 0))
    tab.set_network(:ok)
    if each(false, true) { wait(20s) }
    tab.click("Move it")
    if number == "201" {
      expect account_of(hoda, motor, "201").paid == 0 and tab.has_text(css("dialog"), "changed")
    } else {
      expect tab.is_visible("Moved.") and account_of(hoda, motor, "201").paid == 200
    }
  })
}
