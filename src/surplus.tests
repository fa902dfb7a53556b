// Money that a repair can't use. In the small tower, the motor's shares are 100, 200, 300 and 400.
import calls { Edit }
import tasks
import test_tabs { css }
import server/scenarios { TestClient }
import ./main { play }
import ./repairs { Details }
import ./helpers/actions {
  closing, moving, offering, pay, recording, repay, return_surplus, revise_to, voiding,
}
import ./helpers/figures { account_of, accounts_of, cash_to_hold, needed, totals_of }
import ./helpers/motors { add_motor, covered_motor, funded_motor, overpaid_motor, small_tower }
import ./helpers/tabs { on_screen }
import ./helpers/users { invited, resident }

with scenarios

test "surplus goes straight back, apart from extra, and is in no total" {
  play(() => {
    hoda = small_tower()
    motor = overpaid_motor(hoda)
    (account, before) = (account_of(hoda, motor, "101"), totals_of(hoda, motor))
    expect (account.extra, account.surplus) == (400, 400)
    expect (before.received, before.needed, before.extra, before.returned) == (1_000, 0, 400, 0)
    expect return_surplus(hoda, motor, "101", 401) fails e and e.kind is :invalid
    expect repay(hoda, motor, "101", 1) fails e and e.kind is :invalid
    return_surplus(hoda, motor, "101", 400)
    expect totals_of(hoda, motor) == before
    expect hoda.send(voiding(hoda, motor, 1)) fails e and e.message.contains("been handed surplus")
    pay(hoda, motor, "201", 300)
    expect account_of(hoda, motor, "101").ready == 300

    hoda.send(voiding(hoda, motor, 1))
    expect account_of(hoda, motor, "101").surplus_ready == 400
  })
}

test "a neighbor's void doesn't turn surplus into extra" {
  play(() => {
    hoda = small_tower()
    motor = overpaid_motor(hoda)
    hoda.send(voiding(hoda, motor, 1))
    expect needed(hoda, motor) == 400 and account_of(hoda, motor, "101").extra == 400
    return_surplus(hoda, motor, "101", 400)
  })
}

test "voiding either entry of a share that was recorded twice takes just the surplus" {
  play(() => {
    hoda = small_tower()
    motor = add_motor(hoda)
    for (number, amount) in [("101", 1_000), ("201", 300), ("201", 300)] {
      pay(hoda, motor, number, amount)
    }

    expect account_of(hoda, motor, "201").surplus == 300
    expect account_of(hoda, motor, "101").ready == 300
    hoda.send(voiding(hoda, motor, each(1, 0)))
    account = account_of(hoda, motor, "201")
    expect (account.unpaid, account.surplus) == (0, 0)
    expect account_of(hoda, motor, "101").ready == 300
  })
}

test "all that arrives for a canceled repair is surplus" {
  play(() => {
    hoda = small_tower()
    (motor, amr) = (add_motor(hoda), resident("amr", ["101"]))
    pay(hoda, motor, "101", 200)
    hoda.send(Server.repairs.cancel(closing(hoda, motor)))
    pay(hoda, motor, "201", 300)
    account = account_of(hoda, motor, "201")
    expect (account.surplus_ready, account.ready) == (300, 0)
    expect account_of(hoda, motor, "101").ready == 200 and totals_of(amr, motor).received == 200
  })
}

// G1's share of 3 pounds is nothing, so its surplus can be all that the repair holds.
test "surplus alone holds the price and the shares still" {
  play(() => {
    hoda = small_tower()
    details = Details { title: "Bulb", price: 3 }
    bulb = hoda.send(Server.repairs.add(details))
    pay(hoda, bulb, "301", 3)
    pay(hoda, bulb, "G1", 5)
    hoda.send(voiding(hoda, bulb, 1))
    raising = Server.repairs.update(bulb, Edit.of(details, Details { ..details, price: 30 }))
    expect totals_of(hoda, bulb).received == 0
    expect hoda.send(raising) fails e and e.message.starts_with("Money has come in")
    hoda.send(voiding(hoda, bulb, 0))
    _ = hoda.send(raising)
  })
}

test "surplus from before an offer doesn't pay it, whichever entry is voided first" {
  play(() => {
    hoda = small_tower()
    (motor, amr) = (overpaid_motor(hoda), resident("amr", ["101"]))
    pay(hoda, motor, "101", 100)
    hoda.send(voiding(hoda, motor, 2))
    amr.send(offering(amr, motor, 50))
    expect totals_of(amr, motor).offered == 50
    pay(hoda, motor, "101", 30)
    expect totals_of(amr, motor).offered == 20
    for newest in each([0, 1, 2], [2, 1, 0]) { hoda.send(voiding(hoda, motor, newest)) }
    expect totals_of(amr, motor).offered == 50
  })
}

test "a void that only takes surplus leaves an offer alone, and later extra still pays it" {
  play(() => {
    hoda = small_tower()
    (motor, amr) = (add_motor(hoda), resident("amr", ["101"]))
    pay(hoda, motor, "101", 500)
    amr.send(offering(amr, motor, 50))
    pay(hoda, motor, "301", 500)
    pay(hoda, motor, "101", 500)
    for newest in [1, 2, 0] {
      hoda.send(voiding(hoda, motor, newest))
      expect totals_of(amr, motor).offered == 50
    }

    pay(hoda, motor, "101", 230)
    expect totals_of(amr, motor).offered == 20
  })
}

test "two treasurers who record the same surplus at once, in or out, record it once" {
  play(() => {
    treasurers = [small_tower(), invited("sami", :treasurer).0]
    motor = overpaid_motor(treasurers[0])
    is_incoming = each(true, false)
    call = recording(
      treasurers[0],
      motor,
      "101",
      100,
      direction: if is_incoming { :received } else { :surplus_handed_back },
    )
    replies = simulate(only: [], () => tasks.map_index(2, i => treasurers[i].post_call(call)))
    expect replies.count(reply => reply.status() == 200) == 1
    expect account_of(treasurers[0], motor, "101").surplus_ready
      == if is_incoming { 500 } else { 300 }
  })
}

// ## Whose surplus a void takes

// G1 has paid 100, 101 has paid 900, and 201 has paid its 300 this many times.
fn repeated_motor(hoda: TestClient, times: Int) -> Text {
  motor = funded_motor(hoda)
  for _ in 0..times { pay(hoda, motor, "201", 300) }
  motor
}

test "a move leaves an earlier payment's surplus, whether or not that was handed back" {
  play(() => {
    hoda = small_tower()
    (motor, is_handed_back) = (repeated_motor(hoda, 2), each(true, false))
    if is_handed_back { return_surplus(hoda, motor, "201", 300) }
    revise_to(hoda, motor, 2_000)
    pay(hoda, motor, "201", 300)
    hoda.send(moving(hoda, motor, 0, "301"))
    expect ["201", "301"].map(it => account_of(hoda, motor, it).unpaid) == [300, 500]
    expect needed(hoda, motor) == 400
    expect (account_of(hoda, motor, "201").surplus_ready, cash_to_hold(hoda))
      == if is_handed_back { (0, 1_600) } else { (300, 1_900) }
  })
}

test "voiding a moved payment leaves the surplus that its new apartment already had" {
  play(() => {
    hoda = small_tower()
    motor = repeated_motor(hoda, 2)
    revise_to(hoda, motor, 2_000)
    pay(hoda, motor, "301", 300)
    hoda.send(moving(hoda, motor, 0, "201"))
    expect account_of(hoda, motor, "201").unpaid == 0
    hoda.send(voiding(hoda, motor, 0))
    payer = account_of(hoda, motor, "201")
    expect (payer.unpaid, payer.surplus_ready) == (300, 300)
    expect (needed(hoda, motor), cash_to_hold(hoda)) == (700, 1_600)
  })
}

test "a void takes its own surplus, and leaves an earlier payment's, even after a restart" {
  play(() => {
    hoda = small_tower()
    motor = repeated_motor(hoda, 2)
    return_surplus(hoda, motor, "201", 300)
    revise_to(hoda, motor, 2_000)
    pay(hoda, motor, "201", 1_000)
    scenarios.kill()
    scenarios.start([])
    hoda.send(voiding(hoda, motor, 0))
    expect (account_of(hoda, motor, "201").unpaid, needed(hoda, motor), cash_to_hold(hoda))
      == (300, 700, 1_300)
  })
}

test "a void takes later payments' surplus, oldest first, unless it has been handed back" {
  play(() => {
    hoda = small_tower()
    thrice = repeated_motor(hoda, 3)
    for newest in [2, 0] { hoda.send(voiding(hoda, thrice, newest)) }
    payer = account_of(hoda, thrice, "201")
    expect (payer.unpaid, payer.surplus, account_of(hoda, thrice, "101").ready) == (0, 0, 300)

    twice = repeated_motor(hoda, 2)
    return_surplus(hoda, twice, "201", 300)
    for newest in [1, 2] {
      expect hoda.send(voiding(hoda, twice, newest)) fails e
        and e.message.contains("been handed surplus")
    }
  })
}

test "voiding extra from before an offer, after earlier surplus, lets later extra pay the offer" {
  play(() => {
    hoda = small_tower()
    (motor, amr) = (overpaid_motor(hoda), resident("amr", ["101"]))
    hoda.send(voiding(hoda, motor, 1))
    pay(hoda, motor, "101", 100)
    amr.send(offering(amr, motor, 50))
    hoda.send(voiding(hoda, motor, 0))
    payer = account_of(hoda, motor, "101")
    expect (payer.extra, payer.surplus, payer.offered) == (400, 400, 50)
    pay(hoda, motor, "101", 30)
    expect totals_of(amr, motor).offered == 20
  })
}

test "voiding a payment straight away puts an offer back, after surplus has stood in for extra" {
  play(() => {
    hoda = small_tower()
    (motor, amr) = (add_motor(hoda), resident("amr", ["101"]))
    pay(hoda, motor, "101", 500)
    amr.send(offering(amr, motor, 50))
    pay(hoda, motor, "301", 500)
    pay(hoda, motor, "101", 500)
    for newest in [1, 2] { hoda.send(voiding(hoda, motor, newest)) }
    pay(hoda, motor, "101", 30)
    hoda.send(voiding(hoda, motor, 0))
    expect totals_of(amr, motor).offered == 50
  })
}

// ## Corrections

test "a voided extra goes back in after late money, if it's marked as a correction" {
  play(() => {
    hoda = small_tower()
    motor = covered_motor(hoda)
    pay(hoda, motor, "301", 200)
    before = accounts_of(hoda, motor).map(it => (it.extra, it.ready, it.surplus))
    expect before == [(300, 150, 0), (100, 50, 0), (0, 0, 0), (0, 0, 0)]
    expect hoda.send(recording(hoda, motor, "G1", 400, is_correction: true)) fails e
      and e.kind is :invalid
    hoda.send(voiding(hoda, motor, 3))
    is_correction = each(true, false)
    hoda.send(recording(hoda, motor, "G1", 400, is_correction: is_correction))
    expect accounts_of(hoda, motor).map(it => (it.extra, it.ready, it.surplus))
      == if is_correction { before } else { [(100, 0, 200), (100, 0, 0), (0, 0, 0), (0, 0, 0)] }
  })
}

test "a correction is refused if it's no payment, nothing is voided or spent, or it's canceled" {
  play(() => {
    hoda = small_tower()
    (motor, other) = (overpaid_motor(hoda), overpaid_motor(hoda))
    hoda.send(voiding(hoda, other, 1))
    return_surplus(hoda, motor, "101", 10)
    hoda.send(voiding(hoda, motor, 0))
    expect hoda.send(recording(hoda, motor, "G1", 5, is_correction: true)) fails e
      and e.message.contains("has a voided payment")
    handing_back =
      recording(hoda, other, "101", 5, direction: :surplus_handed_back, is_correction: true)
    expect hoda.send(handing_back) fails e and e.message.starts_with("Only a payment")
    hoda.send(Server.repairs.cancel(closing(hoda, other)))
    expect hoda.send(recording(hoda, other, "G1", 5, is_correction: true)) fails e
      and e.message.contains("was canceled")
  })
}

// ## Through the page

test "the treasurer is told what will be surplus, records it and hands it back" with test_tabs {
  play(() => {
    hoda = small_tower()
    motor = add_motor(hoda)
    pay(hoda, motor, "301", 400)
    tab = hoda.open_tab("/repairs/{motor}")
    tab.click("Receive from Apartment 101")
    tab.type("Amount in pounds", "600")
    expect on_screen(tab, ".surplus-hint").is_empty()
    tab.type("Amount in pounds", "1050")
    expect on_screen(tab, "dialog .alert") == [
      "EGP 400 of this is extra, which comes back as latecomers pay.",
      "EGP 450 of this is surplus, which is due straight back.",
    ]
    tab.click("Record it")
    expect on_screen(tab, ".accounts tbody tr")[1]
      == "101 EGP 200 EGP 1,050 EGP 450 is surplus Covering EGP 400 Hand back EGP 450 surplus Return surplus Receive"
    expect on_screen(tab, ".totals dd") == ["EGP 600", "EGP 400", "EGP 0"]

    tab.click("Return surplus to Apartment 101")
    expect tab.value("Amount in pounds") == "450"
    tab.type("Amount in pounds", "451")
    tab.click("Record it")
    expect tab.has_text(css(".field-error"), "only due EGP 450 of surplus")
    tab.type("Amount in pounds", "100")
    tab.click("Record it")
    tab.click("Receive from Apartment 201")
    tab.click("Record it")
    expect on_screen(tab, ".badges")[1] == "Hand back EGP 300 Hand back EGP 350 surplus"
    expect on_screen(tab, ".odd-pounds").is_empty()

    tab.click("Money recorded")
    expect on_screen(tab, ".entries tbody tr")[1]
      == "101 Mar 1, 2027 by Treasurer Surplus handed back · Cash EGP 100 Void"
    for step in ["Manage", "Cancel repair"] { tab.click(step) }
    expect on_screen(tab, "dialog")[0].contains("You'll owe residents the EGP 1,650 ")
    tab.click("Keep it")
    tab.visit("/unpaid")
    expect on_screen(tab, ".to-repay tbody tr")
      == ["101 New motor EGP 300 New motor EGP 350 Surplus EGP 650"]
  })
}

test "the treasurer can record money from an apartment that's due some, or after canceling"
    with test_tabs {
  play(() => {
    hoda = small_tower()
    motor = add_motor(hoda)
    pay(hoda, motor, "101", 200)
    hoda.send(Server.repairs.cancel(closing(hoda, motor)))
    tab = hoda.open_tab("/repairs/{motor}")
    for number in ["101", "201"] {
      tab.click("Receive from Apartment {number}")
      tab.type("Amount in pounds", "300")
      expect on_screen(tab, "dialog .alert")
        == ["EGP 300 of this is surplus, which is due straight back."]
      tab.click("Record it")
    }

    expect on_screen(tab, ".badges") == [
      "Settled",
      "Hand back EGP 200 Hand back EGP 300 surplus",
      "Hand back EGP 300 surplus",
      "Settled",
    ]
    expect on_screen(tab, ".totals dd") == ["EGP 200", "EGP 0"]
  })
}

test "a resident sees their own surplus by that name, and a neighbor sees none" with test_tabs {
  play(() => {
    hoda = small_tower()
    motor = overpaid_motor(hoda)
    pay(hoda, motor, "101", 50)
    return_surplus(hoda, motor, "101", 120)
    tab = resident("amr", ["101"]).open_tab("/repairs/{motor}")
    expect on_screen(tab, ".own-share dd") == ["EGP 200", "EGP 1,050", "EGP 0"]
    expect on_screen(tab, ".coming-back dd") == ["EGP 0", "EGP 0", "EGP 400"]
    expect on_screen(tab, ".surplus h3") == ["EGP 450 of what you paid is surplus"]
    expect on_screen(tab, ".surplus dd") == ["EGP 120", "EGP 330"]
    tab.click("Repairs")
    expect on_screen(tab, ".your-part") == ["EGP 730 is coming back to you"]
    tab.click("My account")
    expect on_screen(tab, ".own-totals dd") == ["EGP 0", "EGP 0", "EGP 400", "EGP 330"]
    expect on_screen(tab, ".shares-table tbody tr")
      == ["New motor Apartment 101 EGP 200 EGP 1,050 EGP 450 is surplus – EGP 120 EGP 730"]

    hoda.send(Server.repairs.cancel(closing(hoda, motor)))
    tab.visit("/repairs/{motor}")
    expect on_screen(tab, ".own-share dd") == ["EGP 1,050", "EGP 120", "EGP 930"]
    expect on_screen(tab, ".surplus dd") == ["EGP 120", "EGP 330"]
    neighbor = resident("mona", ["301"]).open_tab("/repairs/{motor}")
    expect on_screen(neighbor, ".totals dd") == ["EGP 1,000", "EGP 0"]
    expect not neighbor.screen().lower_ascii().contains("surplus")
  })
}

test "the mark for a correction comes with a voided payment, starts off, and shows on the receipt"
    with test_tabs {
  play(() => {
    hoda = small_tower()
    motor = covered_motor(hoda)
    pay(hoda, motor, "301", 200)
    tab = hoda.open_tab("/repairs/{motor}")
    tab.click("Receive from Apartment G1")
    expect not tab.is_visible("This is a correction")
    hoda.send(voiding(hoda, motor, 3))
    tab.reload()
    tab.click("Receive from Apartment G1")
    tab.type("Amount in pounds", "400")
    expect not tab.is_checked("This is a correction")
    expect on_screen(tab, ".surplus-hint")[0].starts_with("EGP 200 of this")
    tab.click("This is a correction")
    expect on_screen(tab, "dialog .alert")
      == ["EGP 300 of this is extra, which comes back as latecomers pay."]
    tab.click("Record it")
    expect on_screen(tab, ".badges")[..2] == ["Hand back EGP 150", "Hand back EGP 50"]
    tab.click("Receive from Apartment G1")
    expect not tab.is_checked("This is a correction")
    tab.click("Cancel")
    tab.click("Repay Apartment G1")
    expect not tab.is_visible("This is a correction")

    statement = resident("amr", ["G1"]).open_tab("/statement")
    expect on_screen(statement, ".entries tbody tr")[0]
      .ends_with("Paid in, as a correction · Cash EGP 400")
  })
}
