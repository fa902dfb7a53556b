// A form is open while someone else changes what it's about.
import test_tabs { css }
import server/scenarios { wait }
import ./main { play }
import ./revisions
import ./helpers/actions { moving, pay, refund, revise_to, spend, void_receipt, voiding }
import ./helpers/figures { account_of, books_of, needed }
import ./helpers/money_forms { Form, busy_motor, fill_in, undo }
import ./helpers/motors { add_motor, small_tower }
import ./helpers/tabs { on_screen, open_record, open_revision }
import ./helpers/users { invited }

with scenarios, test_tabs

test "a form that's out of date saves nothing however often it's pressed, and a fresh one does" {
  set_time_limit(2m)
  play(() => {
    (hoda, (sami, _)) = (small_tower(), invited("sami", :treasurer))
    motor = busy_motor(hoda)
    form = each(Form.receive, :repay, :return_surplus, :move, :spend, :refund)
    before = books_of(sami, motor)
    (tab, other) = (hoda.open_tab("/repairs/{motor}"), sami.open_tab("/repairs/{motor}"))
    if form is :move { tab.click("Money recorded") }
    button = fill_in(tab, form)
    entry: Form = if form is :move { :receive } else { form }
    other.click(fill_in(other, entry))
    once = books_of(sami, motor)
    undo(sami, motor, entry)
    expect once != before

    for _ in 0..3 {
      tab.click(button)
      wait(15s)
      expect books_of(sami, motor) == before
      expect tab.has_text(css("dialog"), "Check that this money isn't recorded already.")
    }

    tab.click("Cancel")
    tab.click(fill_in(tab, form))
    expect tab.is_visible(form.success) and books_of(sami, motor) != before
  })
}

test "a form that was offline while its money was recorded and moved is refused" {
  play(() => {
    (hoda, (sami, _)) = (small_tower(), invited("sami", :treasurer))
    motor = add_motor(hoda)
    tab = hoda.open_tab("/repairs/{motor}")
    tab.click("Receive from Apartment 101")
    tab.set_network(:offline)
    pay(sami, motor, "101", 200)
    sami.send(moving(sami, motor, 0, "201"))
    wait(2m)
    tab.set_network(:ok)
    if each(false, true) { wait(20s) }  // for the page to hear of that
    tab.click("Record it")
    expect needed(hoda, motor) == 800 and tab.has_text(css("dialog"), "changed")
  })
}

test "a move is refused if money for the chosen apartment was recorded and voided meanwhile" {
  play(() => {
    (hoda, (sami, _)) = (small_tower(), invited("sami", :treasurer))
    motor = add_motor(hoda)
    pay(hoda, motor, "101", 200)
    tab = hoda.open_tab("/repairs/{motor}")
    tab.click("Money recorded")
    tab.click("Move EGP\u{a0}200 from Apartment 101")
    tab.type("Move it to", "Apartment 201")
    tab.set_network(:offline)
    number = each("201", "G1")
    pay(sami, motor, number, 50)
    sami.send(voiding(sami, motor, 0))
    tab.set_network(:ok)
    if each(false, true) { wait(20s) }
    tab.click("Move it")
    if number == "201" {
      expect account_of(hoda, motor, "201").paid == 0 and tab.has_text(css("dialog"), "changed")
    } else {
      expect tab.is_visible("Moved.") and account_of(hoda, motor, "201").paid == 200
    }
  })
}

test "a revision only puts a form out of date if it changes that apartment's figures" {
  play(() => {
    (hoda, (sami, _)) = (small_tower(), invited("sami", :treasurer))
    motor = add_motor(hoda)
    pay(hoda, motor, "G1", 100)
    (for_101, for_301) = (hoda.open_tab("/repairs/{motor}"), hoda.open_tab("/repairs/{motor}"))
    for_101.click("Receive from Apartment 101")
    for_301.click("Receive from Apartment 301")
    revise_to(sami, motor, 1_001)
    wait(each(0s, 15s))
    for_101.click("Record it")
    expect for_101.is_visible("Recorded.") and account_of(hoda, motor, "101").paid == 200

    for _ in 0..2 {
      for_301.click("Record it")
      expect for_301.has_text(css("dialog"), "This apartment's account has just changed.")
    }

    expect (account_of(hoda, motor, "301").unpaid, needed(hoda, motor)) == (401, 701)
  })
}

test "a move stays out of date for one apartment, and is taken for another in the same dialog" {
  play(() => {
    (hoda, (sami, _)) = (small_tower(), invited("sami", :treasurer))
    motor = add_motor(hoda)
    pay(hoda, motor, "301", 300)
    tab = open_record(hoda, motor)
    tab.click("Move EGP\u{a0}300 from Apartment 301")
    pay(sami, motor, "201", 50)
    wait(each(0s, 15s))
    for _ in 0..2 {
      tab.type("Move it to", "Apartment 201")
      tab.click("Move it")
      expect tab.has_text(css(".form-error"), "This apartment's account has just changed.")
      tab.type("Move it to", "Apartment 101")
      expect tab.count(css(".form-error")) == 0
    }

    tab.click("Move it")
    expect tab.is_visible("Moved.") and needed(hoda, motor) == 650
    expect (account_of(hoda, motor, "101").extra, account_of(hoda, motor, "201").paid) == (100, 50)
  })
}

test "a void of what someone else has just voided is refused, and keeps their name and reason" {
  play(() => {
    (hoda, (sami, _)) = (small_tower(), invited("sami", :treasurer))
    (motor, is_contractors) = (add_motor(hoda), each(false, true))
    pay(hoda, motor, "301", 400)
    if is_contractors { spend(hoda, motor, 300) }
    (opener, reader) = if is_contractors {
      ("Void EGP\u{a0}300 for Sayed", "every resident sees.")
    } else {
      ("Void EGP\u{a0}400 for Apartment 301", "the apartment sees too.")
    }

    tab = open_record(hoda, motor)
    tab.click(opener)
    expect tab.has_text(css("dialog h2"), "{opener}?")
    expect tab.has_text(css("dialog"), "stays on the record with your reason, which {reader}")
    tab.click("Void it")
    expect tab.has_text(css(".field-error"), "Say why, in up to 200 characters.")

    if is_contractors { void_receipt(sami, motor, 0) } else { sami.send(voiding(sami, motor, 0)) }
    wait(each(0s, 15s))
    tab.type("What was wrong?", "It bounced")
    tab.click("Void it")
    expect tab.has_text(css("dialog"), "That entry has already been voided.")

    tab.click("Cancel")
    wait(15s)
    expect on_screen(tab, "tbody .danger") == ["Voided by sami on Mar 1, 2027: A slip"]
  })
}

test "a revision's form is refused once, shows the new price, and can be pressed again" {
  play(() => {
    (hoda, (sami, _)) = (small_tower(), invited("sami", :treasurer))
    motor = add_motor(hoda)
    pay(hoda, motor, "G1", 100)
    tab = open_revision(hoda, motor, 1_200)
    revise_to(sami, motor, 1_100)
    wait(15s)
    tab.click("Revise it")
    expect tab.has_text(css("form"), "changed since")
    expect on_screen(tab, ".boxed dd")[0] == "EGP 1,100"
    expect hoda.send(Server.revisions.list(motor)).size == 1

    tab.click("Revise it")
    expect hoda.send(Server.revisions.list(motor)).map(it => (it.old_price, it.new_price))
      == [(1_100, 1_200), (1_000, 1_100)]
  })
}

test "a correction is refused once nothing is spent, and its box stays until it's unticked" {
  play(() => {
    (hoda, (sami, _)) = (small_tower(), invited("sami", :treasurer))
    motor = add_motor(hoda)
    pay(hoda, motor, "101", 1_000)
    spend(hoda, motor, 100)
    tab = hoda.open_tab("/repairs/{motor}")
    tab.click("Receive from Apartment 201")
    tab.click("This is a correction")
    refund(sami, motor, 100)
    wait(15s)
    tab.click("Record it")
    expect tab.has_text(css("dialog"), "a repair that has a voided payment or has anything spent")
    expect tab.is_checked("This is a correction")

    tab.click("This is a correction")
    expect not tab.is_visible("This is a correction")
    tab.click("Record it")
    expect account_of(hoda, motor, "201").paid == 300
    expect account_of(hoda, motor, "101").ready == 300
  })
}
