import calls { Edit }
import tasks
import test_tabs { css }
import server/scenarios { anonymous, kill, start, wait }
import ./apartments
import ./ledger
import ./main { play }
import ./repairs
import ./helpers/actions {
  change, closing, offering, pay, recording, refund, repay, revise_to, revising, spend, spending,
  void_receipt, voiding,
}
import ./helpers/figures {
  account_of, accounts_of, listed, needed, share_amounts, spending_of, totals_of,
}
import ./helpers/motors { add_motor, covered_motor, funded_motor, part_repaid_motor, small_tower }
import ./helpers/tabs { on_screen, open_revision, press_unanswered }
import ./helpers/users { invited, joined, rename, resident }

with scenarios

test "a higher price is divided among the same apartments and floors, and is collected" {
  play(() => {
    hoda = small_tower()
    (motor, top) = (funded_motor(hoda), listed(hoda, "301"))
    hoda.send(Server.repairs.set_fixed(motor, true))
    hoda.send(Server.apartments.add_floors(4, 4, 1))
    moved = apartments.Details { ..top.details, floor: 9 }
    _ = hoda.send(Server.apartments.update(top.id, Edit.of(top.details, moved)))
    revise_to(hoda, motor, 1_200)
    expect share_amounts(hoda, motor) == [120, 240, 360, 480]
    expect hoda.send(Server.repairs.one(motor)).stage is :collecting and needed(hoda, motor) == 200
    expect account_of(hoda, motor, "G1").unpaid == 20
      and account_of(hoda, motor, "101").extra == 660
    pay(hoda, motor, "301", 480)
    expect accounts_of(hoda, motor).map(it => it.ready) == [0, 280, 0, 0]
    expect hoda.send(Server.repairs.one(motor)).stage is :funded
  })
}

test "a lower price leaves it fixed, and what's over comes back as extra" {
  play(() => {
    hoda = small_tower()
    motor = funded_motor(hoda)
    hoda.send(Server.repairs.set_fixed(motor, true))
    revise_to(hoda, motor, 900)
    expect hoda.send(Server.repairs.one(motor)).stage is :fixed
    expect accounts_of(hoda, motor).map(it => it.extra) == [10, 720, 0, 0]
    expect accounts_of(hoda, motor).map(it => it.ready) == [1, 98, 0, 0]
    pay(hoda, motor, "201", 270)
    pay(hoda, motor, "301", 360)
    expect accounts_of(hoda, motor).map(it => it.ready) == [10, 720, 0, 0]
  })
}

test "repayments that are still due stand, and revising back leaves every account as it was" {
  play(() => {
    hoda = small_tower()
    (motor, amr) = (part_repaid_motor(hoda), resident("amr", ["201"]))
    before = hoda.send(Server.ledger.accounts(motor))
    revise_to(hoda, motor, 900)
    expect accounts_of(hoda, motor).map(it => it.ready) == [52, 78, 19, 0]
    expect accounts_of(hoda, motor).map(it => it.deducted) == [0, 0, 0, 0]
    rename(hoda, "Hoda")
    revise_to(hoda, motor, 1_000)
    rename(hoda, "Samir")
    expect hoda.send(Server.ledger.accounts(motor)) == before
    expect amr.send(Server.revisions.list(motor))
        .map(it => (it.old_price, it.new_price, it.revised_by))
      == [(900, 1_000, "Hoda"), (1_000, 900, "Treasurer")]
  })
}

test "repayments that are no longer due are deducted, and voiding one adds it back" {
  play(() => {
    hoda = small_tower()
    motor = part_repaid_motor(hoda)
    (receipts, stale) = (hoda.send(Server.ledger.of_repair(motor)), totals_of(hoda, motor))
    revise_to(hoda, motor, 1_100)
    own = account_of(hoda, motor, "G1")
    expect (own.deducted, own.paid, own.extra, own.returned) == (150, 250, 140, 0)
    totals = totals_of(hoda, motor)
    expect (totals.received, totals.returned, totals.needed) == (1_050, 0, 50)
    expect totals.with_treasurer == 1_050 and stale.with_treasurer == 1_050
    expect hoda.send(Server.ledger.of_repair(motor)) == receipts

    expect hoda.send(voiding(hoda, motor, 4)) fails e and e.message.contains("below zero")
    hoda.send(voiding(hoda, motor, 0))
    expect hoda.send(Server.repairs.one(motor)).stage is :funded
    expect accounts_of(hoda, motor).map(it => it.ready) == [78, 21, 0, 0]
  })
}

test "the price can't go below what's spent, and a refund can't be voided past it" {
  play(() => {
    hoda = small_tower()
    motor = add_motor(hoda)
    for (number, amount) in [("301", 400), ("101", 1_000), ("201", 300)] {
      pay(hoda, motor, number, amount)
    }

    spend(hoda, motor, 1_000)
    expect revise_to(hoda, motor, 900) fails e and e.message.contains("has been paid EGP 1,000,")
    refund(hoda, motor, 100)
    revise_to(hoda, motor, 900)
    expect void_receipt(hoda, motor, 0) fails e and e.message.contains("more than the price")
  })
}

test "everyone shares what the contractor keeps, unless he refunds it all and it's canceled" {
  play(() => {
    hoda = small_tower()
    motor = add_motor(hoda)
    pay(hoda, motor, "101", 200)
    pay(hoda, motor, "301", 400)
    spend(hoda, motor, 500)
    refund(hoda, motor, 400)
    revise_to(hoda, motor, 100)
    expect accounts_of(hoda, motor).map(it => it.ready) == [0, 166, 0, 333]
    expect accounts_of(hoda, motor).map(it => it.unpaid) == [10, 0, 30, 0]

    refund(hoda, motor, 100)
    hoda.send(Server.repairs.cancel(closing(hoda, motor)))
    expect revise_to(hoda, motor, 200) fails e and e.message == "This repair was canceled."
  })
}

test "a revision clears that repair's offers, and surplus stays surplus" {
  play(() => {
    hoda = small_tower()
    (motor, pump, amr) = (add_motor(hoda), add_motor(hoda), resident("amr", ["G1"]))
    pay(hoda, motor, "301", 400)
    for id in [copy motor, copy pump] { amr.send(offering(amr, id, 200)) }
    pay(hoda, motor, "101", 1_000)
    revise_to(hoda, motor, 4_000)
    expect needed(amr, motor) == 3_000
      and accounts_of(hoda, motor).map(it => it.offered) == [0, 0, 0, 0]
    expect account_of(hoda, pump, "G1").offered == 200
    account = account_of(hoda, motor, "101")
    expect (account.unpaid, account.surplus_ready) == (200, 400)
  })
}

test "an offer stays as it is when a deduction, or a payment from before it, is voided" {
  play(() => {
    hoda = small_tower()
    (motor, amr) = (part_repaid_motor(hoda), resident("amr", ["G1"]))
    revise_to(hoda, motor, 2_000)
    pay(hoda, motor, "G1", 30)
    amr.send(offering(amr, motor, 200))
    pay(hoda, motor, "G1", 20)
    for newest in [1, 2] {
      hoda.send(voiding(hoda, motor, newest))
      expect account_of(hoda, motor, "G1").offered == 180
    }

    hoda.send(voiding(hoda, motor, 0))
    expect account_of(hoda, motor, "G1").offered == 200
  })
}

test "a repair whose only money is deducted can be revised, and not edited" {
  play(() => {
    hoda = small_tower()
    motor = add_motor(hoda)
    for (number, amount) in [("G1", 150), ("G1", 850), ("101", 200)] {
      pay(hoda, motor, number, amount)
    }

    repay(hoda, motor, "G1", 150)
    revise_to(hoda, motor, 2_000)
    for newest in [1, 2] { hoda.send(voiding(hoda, motor, newest)) }
    expect needed(hoda, motor) == 2_000
    expect change(hoda, motor, it => { it.price = 500 }) fails e
      and e.message.starts_with("Money has")
    revise_to(hoda, motor, 3_000)
  })
}

test "a revision needs a treasurer, a payment and a different price" {
  play(() => {
    hoda = small_tower()
    (motor, amr) = (add_motor(hoda), resident("amr", ["G1"]))
    expect revise_to(hoda, motor, 900) fails e and e.message.starts_with("Nobody has paid yet")
    pay(hoda, motor, "301", 400)
    expect revise_to(hoda, motor, 1_000) fails e and e.message == "That's the price already."
    expect revise_to(amr, motor, 900) fails e and e.kind is :forbidden
    expect joined("mal").send(Server.revisions.list(motor)) fails e and e.kind is :forbidden
    expect anonymous().send(Server.revisions.list(motor)) fails e and e.kind is :signed_out
    hoda.send(voiding(hoda, motor, 0))
    expect revise_to(hoda, motor, 900) fails e and e.message.starts_with("Nobody has paid yet")
  })
}

test "forms from before a revision are out of date, even once the price is back" {
  play(() => {
    hoda = small_tower()
    motor = add_motor(hoda)
    pay(hoda, motor, "G1", 850)
    (revision, payment) = (revising(hoda, motor, 1_100), recording(hoda, motor, "G1", 150))
    hoda.send(payment)
    pay(hoda, motor, "101", 200)
    repay(hoda, motor, "G1", 150)
    for price in [1_200, 1_000] { revise_to(hoda, motor, price) }
    expect account_of(hoda, motor, "G1").paid == 850
    for call in [copy revision, copy payment] {
      expect hoda.send(call) fails e and e.code == "changed_elsewhere"
    }
  })
}

test "of two revisions at once, one is taken, and is there after a restart" {
  play(() => {
    treasurers = [small_tower(), invited("sami", :treasurer).0]
    motor = add_motor(treasurers[0])
    pay(treasurers[0], motor, "301", 400)
    both = [1_200, 1_100].map(price => revising(treasurers[0], motor, price))
    replies = simulate(only: [], () => tasks.map_index(2, i => treasurers[i].post_call(both[i])))
    expect replies.count(reply => reply.status() == 200) == 1
    kill()
    start([])
    expect treasurers[1].send(Server.revisions.list(motor)).map(it => it.new_price)
      == [if replies[0].status() == 200 { 1_200 } else { 1_100 }]
  })
}

test "of a lower price and a larger payment to the contractor, at once, one is taken" {
  play(() => {
    hoda = small_tower()
    motor = covered_motor(hoda)
    both = [revising(hoda, motor, 900), spending(hoda, motor, 901)]
    replies = simulate(only: [], () => tasks.map_index(2, i => hoda.post_call(both[i])))
    expect replies.map(reply => reply.status()).sorted() == [200, 400]
    expect spending_of(hoda, motor)
      == if replies[0].status() == 200 { (0, 900, 1_000) } else { (901, 99, 99) }
  })
}

// ## Through the page

test "the form warns of a deduction, and then each screen shows it" with test_tabs {
  play(() => {
    hoda = small_tower()
    (motor, amr) = (part_repaid_motor(hoda), resident("amr", ["G1"]))
    hoda.send(Server.repairs.set_fixed(motor, true))
    tab = open_revision(hoda, motor, 1_100)
    expect on_screen(tab, ".amount") == ["440", "330", "220", "110"]
    expect on_screen(tab, ".will-need dd") == ["EGP 50"]
    expect on_screen(tab, ".deduction-hint")[0].contains("repayments, EGP 150 in all, will be")
    expect tab.is_visible("It will go back to collecting, and lose its fixed mark.")
    tab.click("Revise it")
    expect on_screen(tab, ".headline") == ["EGP 50 still needed"]
    expect on_screen(tab, ".accounts tbody tr")[0]
      == "G1 EGP 110 EGP 250 after EGP 150 deducted Covering EGP 140 Receive"

    own = amr.open_tab("/repairs/{motor}")
    expect on_screen(own, ".revisions tbody tr")
      == ["New cables too Mar 1, 2027 by Treasurer EGP 1,000 EGP 1,100"]
    expect on_screen(own, ".own-share dd") == ["EGP 110", "EGP 250", "EGP 0"]
    expect on_screen(own, ".deduction h3")
      == ["EGP 150 of repayments was deducted from what you paid"]
    own.click("My account")
    expect on_screen(own, ".shares-table tbody tr")
      == ["New motor Apartment G1 EGP 110 EGP 250 after EGP 150 deducted – – EGP 140"]
    expect on_screen(own, ".entries tbody td:last-child") == ["EGP 150", "EGP 400"]

    tab.click("Receive from Apartment G1")
    tab.type("Amount in pounds", "50")
    tab.click("Record it")
    expect needed(hoda, motor) == 0
  })
}

// At 999 G1 is still due its 150, and at 1,001 it isn't.
test "the form foretells the shares, need and deduction that saving gives" with test_tabs {
  play(() => {
    hoda = small_tower()
    motor = part_repaid_motor(hoda)
    hoda.send(Server.apartments.add_floors(4, 4, 1))
    tab = open_revision(hoda, motor, each(1, 503, 999, 1_001, 1_051, 1_200, 50_000_000))
    (amounts, will_need, warns) = (
      on_screen(tab, ".amount"),
      on_screen(tab, ".will-need dd"),
      tab.count(css(".deduction-hint")),
    )
    tab.click("Revise it")
    expect hoda.send(Server.revisions.list(motor)).size == 1
    expect amounts == share_amounts(hoda, motor).reversed().map(it => it.with_commas())
    expect will_need == ["EGP {needed(hoda, motor).with_commas()}"]
    expect warns * 150 == account_of(hoda, motor, "G1").deducted
  })
}

test "the form refuses the same price, no price and no reason" with test_tabs {
  play(() => {
    hoda = small_tower()
    motor = add_motor(hoda)
    expect hoda.open_tab("/repairs/{motor}/revise").is_visible("Edit repair")
    pay(hoda, motor, "301", 400)
    tab = open_revision(hoda, motor, 1_200)
    for (price, reason, refusal) in [
      ("1000", "Cables", "That's the price already."),
      ("0", "Cables", "from 1 to 50,000,000"),
      ("1200", " ", "Say why"),
    ] {
      tab.type("New price in pounds", price)
      tab.type("Why has it changed?", reason)
      tab.click("Revise it")
      expect tab.has_text(css(".field-error"), refusal)
    }

    expect hoda.send(Server.revisions.list(motor)).is_empty()
    expect not resident("amr", ["G1"]).open_tab("/repairs/{motor}/revise").is_visible("Revise it")
  })
}

test "a form that was open while someone else revised the price is stopped" with test_tabs {
  play(() => {
    (hoda, (sami, _)) = (small_tower(), invited("sami", :treasurer))
    motor = covered_motor(hoda)
    (tab, other) = (open_revision(hoda, motor, 1_200), open_revision(sami, motor, 1_100))
    tab.click("Revise it")
    wait(each(0s, 15s))
    other.click("Revise it")
    expect other.has_text(css("form"), "changed since")
      or other.has_text(css("form"), "just changed")
    expect hoda.send(Server.revisions.list(motor)).map(it => it.new_price) == [1_200]
  })
}

test "after lost replies, one press closes the form with one revision" with test_tabs {
  play(() => {
    hoda = small_tower()
    motor = covered_motor(hoda)
    tab = open_revision(hoda, motor, 1_200)
    press_unanswered(tab, "Revise it")
    wait(20s)
    expect tab.is_disabled("New price in pounds")
    tab.click("Revise it")
    expect tab.is_visible("The price is revised.") and tab.address() == "/repairs/{motor}"
    expect hoda.send(Server.revisions.list(motor)).size == 1
  })
}

test "a revision is made, and refused, in Arabic" with test_tabs {
  play(() => {
    hoda = small_tower()
    motor = covered_motor(hoda)
    spend(hoda, motor, 950)
    tab = open_revision(hoda, motor, 1_200)
    tab.click("العربية")
    tab.type("التكلفة الجديدة بالجنيه", "٩٠٠")
    tab.click("اعتمد التكلفة الجديدة")
    expect tab.has_text(css(".field-error"), "دُفع للمقاول 950 جنيه")
    tab.type("التكلفة الجديدة بالجنيه", "٩٥٠")
    tab.click("اعتمد التكلفة الجديدة")
    expect on_screen(tab, ".spending dt") == ["المصروف", "المتبقي للمقاول", "لدى أمين الصندوق"]
    expect spending_of(hoda, motor) == (950, 0, 50)
    tab.click("إدارة")
    tab.click("إلغاء الإصلاح")
    expect tab.screen().contains("دُفع للمقاول 950 جنيه، فلا يمكن الإلغاء.")
  })
}
