import tasks
import test_tabs { BrowserTab, css }
import server/scenarios { anonymous, kill, start, wait }
import ./cash
import ./ledger
import ./main { play }
import ./repairs
import ./helpers/actions { closing, no_form, pay, refund, spend, spending, void_receipt, voiding }
import ./helpers/figures { spending_of, totals_of }
import ./helpers/motors { add_motor, small_tower }
import ./helpers/tabs { on_screen, press_unanswered }
import ./helpers/users { invited, joined, rename, resident }

with scenarios

test "a deposit comes from what's received, and the rest of the bill stops at the price" {
  play(() => {
    hoda = small_tower()
    (motor, amr) = (add_motor(hoda), resident("amr", ["G1"]))
    pay(hoda, motor, "301", 400)
    expect spend(hoda, motor, 401) fails e
      and e.message.starts_with("Only EGP 400 of the money received")
    accounts = hoda.send(Server.ledger.accounts(motor))
    spend(hoda, motor, 300)
    expect hoda.send(Server.ledger.accounts(motor)) == accounts

    pay(hoda, motor, "101", 1_000)
    pay(hoda, motor, "201", 300)
    expect spend(hoda, motor, 701) fails e and e.message.starts_with("Only EGP 700 of the price")
    spend(hoda, motor, 700)
    expect amr.send(Server.contractor.receipts(motor)).map(it => it.amount) == [700, 300]
    expect spending_of(amr, motor) == (1_000, 0, 300)
      and hoda.send(Server.cash.to_hold()).total == 700
    expect hoda.send(voiding(hoda, motor, 2)) fails e
      and e.message.starts_with("The contractor has been paid from this money")
  })
}

test "a repair is only canceled once all is refunded, and then nothing more is spent" {
  play(() => {
    hoda = small_tower()
    motor = add_motor(hoda)
    pay(hoda, motor, "101", 200)
    pay(hoda, motor, "301", 400)
    spend(hoda, motor, 500)
    expect hoda.send(Server.repairs.cancel(closing(hoda, motor))) fails e
      and e.message.contains("Record his refund, or revise the price down to what he keeps")
    expect refund(hoda, motor, 501) fails e and e.message.starts_with("Only EGP 500 has been spent")

    refund(hoda, motor, 500)
    hoda.send(Server.repairs.cancel(closing(hoda, motor)))
    expect void_receipt(hoda, motor, each(0, 1)) fails e and e.message.contains("was canceled")
    expect spend(hoda, motor, 1) fails e and e.message.contains("was canceled")
    expect spending_of(hoda, motor) == (0, 0, 600)
  })
}

test "a void is refused if what's spent would go below zero, or above what's received" {
  play(() => {
    hoda = small_tower()
    motor = add_motor(hoda)
    pay(hoda, motor, "301", 400)
    spend(hoda, motor, 400)
    refund(hoda, motor, 100)
    expect void_receipt(hoda, motor, 1) fails e and e.message.ends_with("Void the refund first.")
    spend(hoda, motor, 1)
    expect void_receipt(hoda, motor, 1) fails e and e.message.ends_with("than has been received.")
    for newest in 0..3 { void_receipt(hoda, motor, newest) }
    expect void_receipt(hoda, motor, 0) fails e and e.message.contains("already been voided")
    expect spending_of(hoda, motor) == (0, 1_000, 400)
  })
}

test "a receipt keeps what was typed, and the names that its treasurers had" {
  play(() => {
    (hoda, (sami, _)) = (small_tower(), invited("sami", :treasurer))
    (motor, amr) = (add_motor(hoda), resident("amr", ["G1"]))
    pay(hoda, motor, "301", 400)
    payment = Payment { contractor: "Nile Lifts", amount: 70, method: :bank, note: "Deposit" }
    seen = Seen.of(Tally { repair_id: motor, changes: 0 })
    sami.send(Server.contractor.record(no_form, seen, :paid, payment))
    void_receipt(hoda, motor, 0)
    for treasurer in [copy hoda, copy sami] { rename(treasurer, "Nadia") }
    kill()
    start([])

    [receipt] = amr.send(Server.contractor.receipts(motor)) else panic("there's one receipt")
    expect (receipt.contractor, receipt.amount, receipt.method, receipt.note)
      == ("Nile Lifts", 70, :bank, "Deposit")
    expect receipt.recorded_by == "sami" and receipt.voided?.name == "Treasurer"
    expect receipt.voided?.reason == "A slip"
  })
}

test "only a treasurer records the contractor's money, and only neighbors see it" {
  play(() => {
    hoda = small_tower()
    (motor, amr) = (add_motor(hoda), resident("amr", ["G1"]))
    pay(hoda, motor, "301", 400)
    spend(hoda, motor, 100)
    expect spend(amr, motor, 1) fails e and e.kind is :forbidden
    expect void_receipt(amr, motor, 0) fails e and e.kind is :forbidden
    expect joined("mal").send(Server.contractor.receipts(motor)) fails e and e.kind is :forbidden
    expect anonymous().send(Server.contractor.receipts(motor)) fails e and e.kind is :signed_out
  })
}

test "a form is out of date after a payment and its refund, but not after a neighbor pays" {
  play(() => {
    hoda = small_tower()
    motor = add_motor(hoda)
    call = spending(hoda, motor, 50)
    pay(hoda, motor, "301", 400)
    hoda.send(call)
    refund(hoda, motor, 50)
    expect hoda.send(call) fails e and e.code == "changed_elsewhere"
  })
}

test "two treasurers who pay the contractor at once record it once" {
  play(() => {
    treasurers = [small_tower(), invited("sami", :treasurer).0]
    motor = add_motor(treasurers[0])
    pay(treasurers[0], motor, "301", 400)
    call = spending(treasurers[0], motor, 50)
    replies = simulate(only: [], () => tasks.map_index(2, i => treasurers[i].post_call(call)))
    expect replies.count(reply => reply.status() == 200) == 1
    expect spending_of(treasurers[0], motor) == (50, 950, 350)
  })
}

test "of a deposit and a void of the money that it comes from, at once, one is taken" {
  play(() => {
    hoda = small_tower()
    motor = add_motor(hoda)
    pay(hoda, motor, "301", 400)
    both = [spending(hoda, motor, 400), voiding(hoda, motor, 0)]
    replies = simulate(only: [], () => tasks.map_index(2, i => hoda.post_call(both[i])))
    expect replies.map(reply => reply.status()).sorted() == [200, 400]
    expect spending_of(hoda, motor)
      == if replies[0].status() == 200 { (400, 600, 0) } else { (0, 1_000, 0) }
  })
}

test "a payment to the contractor is saved once, even if the server crashes or its disk fails" {
  play(() => {
    hoda = small_tower()
    motor = add_motor(hoda)
    pay(hoda, motor, "301", 400)
    (call, same_key) = (spending(hoda, motor, 100), hoda.with_header("idempotency-key", "k"))
    _ = simulate(() => same_key.post_call(call))
    same_key.send(call)
    expect totals_of(hoda, motor).spent == 100
      and hoda.send(Server.contractor.receipts(motor)).size == 1
  })
}

// ## Through the page

fn fill_in(tab: BrowserTab, amount: Int) {
  tab.click("Pay the contractor")
  tab.type("Contractor's name", "Sayed")
  tab.type("Amount in pounds", "{amount}")
}

test "the treasurer pays, takes a refund and voids it, and a resident sees it all" with test_tabs {
  play(() => {
    hoda = small_tower()
    motor = add_motor(hoda)
    pay(hoda, motor, "301", 400)
    (tab, amr) =
      (hoda.open_tab("/repairs/{motor}"), resident("amr", ["G1"]).open_tab("/repairs/{motor}"))
    expect on_screen(amr, ".spending dd") == ["EGP 0", "EGP 1,000", "EGP 400"]
    fill_in(tab, 401)
    tab.click("Record it")
    expect tab.has_text(css(".field-error"), "Only EGP 400 of the money received")
    tab.type("Amount in pounds", "300")
    tab.type("Paid by", "InstaPay")
    tab.type("Note (optional)", "Deposit")
    tab.click("Record it")

    tab.click("Record a refund")
    expect tab.value("Contractor's name") == "Sayed"
    tab.type("Amount in pounds", "20")
    tab.click("Record it")
    expect on_screen(tab, ".spending dd") == ["EGP 280", "EGP 720", "EGP 120"]
    tab.click(css(".contractor-receipts tbody tr:first-child button"))
    tab.type("What was wrong?", "It never came")
    tab.click("Void it")

    wait(15s)
    expect on_screen(amr, ".spending dd") == ["EGP 300", "EGP 700", "EGP 100"]
    expect on_screen(amr, ".contractor-receipts tbody tr") == [
      "Sayed Mar 1, 2027 by Treasurer Refunded · Cash Voided by Treasurer on Mar 1, 2027: It never came EGP 20",
      "Sayed Mar 1, 2027 by Treasurer Paid to him · InstaPay Deposit EGP 300",
    ]
    expect not amr.is_visible("Pay the contractor") and not amr.is_visible("Record a refund")
  })
}

test "canceling doesn't promise back a deposit that's gone" with test_tabs {
  play(() => {
    hoda = small_tower()
    motor = add_motor(hoda)
    pay(hoda, motor, "301", 400)
    spend(hoda, motor, 300)
    tab = hoda.open_tab("/repairs/{motor}")
    tab.click("Manage")
    tab.click("Cancel repair")
    expect tab.screen().contains("The contractor has been paid EGP 300, so this can't be canceled.")
    expect not tab.is_visible("Yes, cancel it")
  })
}

test "a payment is recorded once, after lost replies or from two treasurers' forms" with test_tabs {
  set_time_limit(2m)
  play(() => {
    (hoda, (sami, _)) = (small_tower(), invited("sami", :treasurer))
    motor = add_motor(hoda)
    pay(hoda, motor, "301", 400)
    (tab, other) = (hoda.open_tab("/repairs/{motor}"), sami.open_tab("/repairs/{motor}"))
    fill_in(tab, 100)
    press_unanswered(tab, "Record it", outage: 10m)
    expect tab.is_disabled("Amount in pounds")
    tab.click("Record it")
    wait(1s)
    expect tab.is_visible("Recorded.") and not tab.is_visible("Record it")

    for form in [copy tab, copy other] { fill_in(form, 50) }
    tab.click("Record it")
    wait(each(0s, 15s))
    other.click("Record it")
    expect other.has_text(css("dialog"), "changed")
    kill()
    start([])
    expect totals_of(hoda, motor).spent == 150
  })
}
