import calls { Edit, Seen }
import test_tabs { css }
import server/scenarios { anonymous, wait }
import ./apartments
import ./ledger
import ./main { play }
import ./helpers/actions { change, closing, offering, pay, repay, voiding }
import ./helpers/figures { account_of, accounts_of, listed, share_amounts }
import ./helpers/motors { add_motor, covered_motor, march, small_tower }
import ./helpers/tabs { on_screen }
import ./helpers/users { joined, resident, signed_in }

with scenarios

test "a resident sees every share, and the accounts of just their own apartments" {
  play(() => {
    motor = add_motor(small_tower())
    amr = resident("amr", ["301", "101"])
    expect share_amounts(amr, motor) == [100, 200, 300, 400]
    own = copy amr.send(Server.repairs.one(motor)).summary.own
    expect own.map(account => (account.number, account.unpaid)) == [("101", 200), ("301", 400)]
  })
}

test "each floor pays one part more than the last, all the way to the sixtieth" {
  play(() => {
    hoda = signed_in("hoda")
    hoda.send(Server.apartments.add_floors(0, 60, 1))
    cables = hoda.send(Server.repairs.add(Details { title: "Cables", price: 18_910 }))
    expect share_amounts(hoda, cables) == List.filled_by(61, floor => 10 * (floor + 1))
  })
}

test "only a treasurer enters a repair, and only neighbors see one" {
  play(() => {
    motor = add_motor(small_tower())
    expect add_motor(resident("amr", ["101"])) fails e and e.kind is :forbidden
    expect joined("mal").send(Server.repairs.one(motor)) fails e and e.kind is :forbidden
    expect anonymous().send(Server.repairs.list()) fails e and e.kind is :signed_out
  })
}

test "a repair needs apartments to share it" {
  play(() => {
    expect add_motor(signed_in("hoda")) fails e and e.message.contains("Add the apartments first")
  })
}

test "changing the building only changes the shares of later repairs" {
  play(() => {
    hoda = small_tower()
    earlier = add_motor(hoda)
    (ground, top) = (listed(hoda, "G1"), listed(hoda, "301"))
    left_out = apartments.Details { ..ground.details, is_left_out: true }
    _ = hoda.send(Server.apartments.update(ground.id, Edit.of(ground.details, left_out)))
    moved = apartments.Details { ..top.details, floor: 4 }
    _ = hoda.send(Server.apartments.update(top.id, Edit.of(top.details, moved)))
    expect share_amounts(hoda, add_motor(hoda)) == [200, 300, 500]
    expect share_amounts(hoda, earlier) == [100, 200, 300, 400]
    expect hoda.send(Server.apartments.remove(Seen.of(listed(hoda, "G1")))) fails e
      and e.message.contains("has a share in a repair")
  })
}

test "a date passes at midnight in Cairo, and one that has passed is refused" {
  play(() => {
    hoda = small_tower()
    adding = Server.repairs.add(Details { title: "Pump", price: 400, pay_by: march(1) })
    pump = hoda.send(adding)
    wait(12h + 50m)  // It's now 23:50 in Cairo.
    expect not hoda.send(Server.repairs.one(pump)).is_overdue
    wait(20m)
    expect hoda.send(Server.repairs.one(pump)).is_overdue
    expect hoda.send(adding) fails e and e.message == "That date has already passed."
  })
}

test "the price can be edited until money comes in, and the words at any time" {
  play(() => {
    hoda = small_tower()
    (motor, amr) = (add_motor(hoda), resident("amr", ["101"]))
    amr.send(offering(amr, motor, 800))
    change(hoda, motor, it => { it.price = 500 })
    expect share_amounts(hoda, motor) == [50, 100, 150, 200]
    expect account_of(hoda, motor, "101").offered == 0

    pay(hoda, motor, "G1", 1)
    expect change(hoda, motor, it => { it.price = 600 }) fails e
      and e.message.starts_with("Money has")
    expect change(hoda, motor, it => { it.work = :water }) fails e
      and e.message.starts_with("Money has")
    change(hoda, motor, it => { it.title = "Rewound motor" })
    expect amr.send(Server.repairs.one(motor)).details.title == "Rewound motor"
  })
}

test "editing or deleting a repair leaves the other repairs' offers" {
  play(() => {
    hoda = small_tower()
    (all, amr) = (List.filled_by(3, _ => add_motor(hoda)), resident("amr", ["101"]))
    for id in all { amr.send(offering(amr, id, 50)) }
    change(hoda, all[1], it => { it.work = :water })
    expect all.map(id => account_of(hoda, id, "101").offered) == [50, 0, 50]
    hoda.send(Server.repairs.delete(closing(hoda, all[1])))
    expect [all[0], all[2]].map(id => account_of(hoda, id, "101").offered) == [50, 50]
  })
}

test "an edit is saved whole, and a screen from before it can't edit or delete the repair" {
  play(() => {
    hoda = small_tower()
    motor = add_motor(hoda)
    (stale, collecting) = (hoda.send(Server.repairs.one(motor)).details, closing(hoda, motor))
    edited = Details {
      title: "Pump",
      description: "It leaks",
      work: :water,
      price: 80,
      pay_by: march(9),
    }

    change(hoda, motor, it => { it = copy edited })
    change(hoda, motor, it => { it.description = "It has burst" })
    late_edit = Edit.of(stale, Details { ..stale, title: "Cables" })
    expect hoda.send(Server.repairs.update(motor, late_edit)) fails e
      and e.code == "changed_elsewhere"
    expect hoda.send(Server.repairs.one(motor)).details
      == Details { ..edited, description: "It has burst" }

    hoda.send(Server.repairs.cancel(closing(hoda, motor)))
    expect hoda.send(Server.repairs.delete(collecting)) fails e and e.code == "changed_elsewhere"
  })
}

test "an apartment isn't removed while a voided entry names it, even if it has no share now" {
  play(() => {
    hoda = small_tower()
    motor = add_motor(hoda)
    pay(hoda, motor, "G1", 100)
    hoda.send(voiding(hoda, motor, 0))
    for home in ["G1", "101"].map(number => listed(hoda, number)) {
      left_out = apartments.Details { ..home.details, is_left_out: true }
      _ = hoda.send(Server.apartments.update(home.id, Edit.of(home.details, left_out)))
    }

    change(hoda, motor, it => { it.price = 700 })
    expect share_amounts(hoda, motor) == [300, 400]
    hoda.send(Server.apartments.remove(Seen.of(listed(hoda, "101"))))
    removal = hoda.post_call(Server.apartments.remove(Seen.of(listed(hoda, "G1"))))
    expect hoda.send(Server.ledger.of_repair(motor)).map(it => it.number) == ["G1"]
    expect removal.status() == 400 and removal.contains("Money has been recorded")
  })
}

test "an overdue repair can still be edited and paid" {
  play(() => {
    hoda = small_tower()
    motor = add_motor(hoda)
    change(hoda, motor, it => { it.pay_by = march(2) })
    wait(72h)
    change(hoda, motor, it => { it.description = "Please hurry" })
    expect change(hoda, motor, it => { it.pay_by = march(3) }) fails e and e.kind is :invalid
    pay(hoda, motor, "301", 400)
  })
}

test "a repair is only marked fixed once it's funded, and late money still goes back" {
  play(() => {
    hoda = small_tower()
    expect hoda.send(Server.repairs.set_fixed(add_motor(hoda), true)) fails e and e.kind is :invalid
    motor = covered_motor(hoda)
    hoda.send(Server.repairs.set_fixed(motor, true))
    expect hoda.send(Server.repairs.cancel(closing(hoda, motor))) fails e and e.kind is :invalid
    pay(hoda, motor, "301", 400)
    expect account_of(hoda, motor, "G1").ready == 300
  })
}

test "canceling owes everyone what they paid, less what they've had back" {
  play(() => {
    hoda = small_tower()
    motor = covered_motor(hoda)
    stale = closing(hoda, motor)
    pay(hoda, motor, "301", 200)
    repay(hoda, motor, "G1", 150)
    expect hoda.send(Server.repairs.cancel(stale)) fails e and e.code == "changed_elsewhere"
    hoda.send(Server.repairs.cancel(closing(hoda, motor)))
    accounts = accounts_of(hoda, motor).map(it => (it.ready, it.unpaid))
    expect accounts == [(250, 0), (300, 0), (300, 0), (200, 0)]
    pay(hoda, motor, "301", 200)
    late = account_of(hoda, motor, "301")
    expect (late.ready, late.surplus_ready) == (200, 200)
    expect change(hoda, motor, it => { it.title = "Back on" }) fails e and e.kind is :invalid
  })
}

test "only a repair with no money on record can be deleted, and only by a treasurer" {
  play(() => {
    hoda = small_tower()
    (mistake, motor, amr) = (add_motor(hoda), covered_motor(hoda), resident("amr", ["101"]))
    expect amr.send(Server.repairs.delete(closing(amr, mistake))) fails e and e.kind is :forbidden
    expect amr.send(Server.repairs.cancel(closing(amr, motor))) fails e and e.kind is :forbidden
    expect amr.send(Server.repairs.set_fixed(motor, true)) fails e and e.kind is :forbidden
    expect change(amr, mistake, it => { it.price = 1 }) fails e and e.kind is :forbidden
    expect hoda.send(Server.repairs.delete(closing(hoda, motor))) fails e and e.kind is :invalid
    hoda.send(Server.repairs.delete(closing(hoda, mistake)))
    expect amr.send(Server.repairs.list()).map(it => it.id) == [motor]
  })
}

// ## Through the page

test "the treasurer sees the shares as they type, and gets the same ones when they save"
    with test_tabs {
  play(() => {
    tab = small_tower().open_tab("/")
    tab.click("New repair")
    tab.type("What needs fixing?", "New cables")
    tab.type("Price in pounds", "12.50")
    tab.click("Divide it and save")
    expect tab.address() == "/repairs/new" and tab.count(css(".field-error")) == 1
    tab.type("Price in pounds", "12001")
    tab.type("Kind of work", "Water")
    expect on_screen(tab, ".amount") == ["3,001", "3,000", "3,000", "3,000"]
    tab.type("Kind of work", "Elevator")
    expect on_screen(tab, ".amount") == ["4,801", "3,600", "2,400", "1,200"]

    tab.type("Pay by (optional)", "2027-02-28")
    tab.click("Divide it and save")
    expect tab.is_visible("That date has already passed.")
    tab.type("Pay by (optional)", "2027-03-02")
    tab.click("Divide it and save")
    expect on_screen(tab, ".amount") == ["4,801", "3,600", "2,400", "1,200"]
    expect on_screen(tab, ".deadline") == ["Pay by Mar 2, 2027"]
    wait(48h)
    tab.reload()
    expect on_screen(tab, ".deadline") == ["Was due Mar 2, 2027"]
  })
}

test "the treasurer edits a price, and then deletes the repair" with test_tabs {
  play(() => {
    hoda = small_tower()
    tab = hoda.open_tab("/repairs/{add_motor(hoda)}")
    tab.click("Manage")
    tab.click("Edit repair")
    tab.type("Price in pounds", "2000")
    tab.click("Save")
    expect on_screen(tab, ".headline") == ["EGP 2,000 still needed"]
    tab.click("Manage")
    tab.click("Delete repair")
    tab.click("Delete")
    expect tab.address() == "/" and tab.is_visible("No repairs yet")
  })
}

test "the treasurer marks a repair fixed, takes that back, and cancels it" with test_tabs {
  play(() => {
    hoda = small_tower()
    motor = covered_motor(hoda)
    expect not resident("amr", ["101"]).open_tab("/repairs/{motor}").is_visible("Manage")
    tab = hoda.open_tab("/repairs/{motor}/edit")
    expect tab.is_disabled("Price in pounds")
    tab.click("Cancel")
    tab.click("Mark as fixed")
    expect on_screen(tab, ".headline") == ["Paid for and fixed"]
    for step in ["Manage", "It isn't fixed yet", "Manage", "Cancel repair", "Yes, cancel it"] {
      tab.click(step)
    }

    expect on_screen(tab, ".headline") == ["This repair is off"]
    expect on_screen(tab, ".totals dd") == ["EGP 1,000", "EGP 0"]
  })
}

test "the preview leaves out what the server will, and shows a floor's odd pound" with test_tabs {
  play(() => {
    hoda = signed_in("hoda")
    hoda.send(Server.apartments.add(apartments.Details {
      number: "Doorman",
      floor: 0,
      is_left_out: true,
    }))

    hoda.send(Server.apartments.add_floors(1, 1, 2))
    tab = hoda.open_tab("/repairs/new")
    tab.type("Price in pounds", "101")
    expect on_screen(tab, ".window") == ["101", "102"] and on_screen(tab, ".amount") == ["50–51"]
  })
}

test "before canceling, the treasurer is told how much they'll owe" with test_tabs {
  play(() => {
    hoda = small_tower()
    motor = covered_motor(hoda)
    pay(hoda, motor, "301", 200)
    repay(hoda, motor, "G1", 150)
    tab = hoda.open_tab("/repairs/{motor}")
    tab.click("Manage")
    tab.click("Cancel repair")
    expect on_screen(tab, "dialog")[0].contains("You'll owe residents the EGP 1,050 ")
  })
}

test "once money has come in, the edit form and its refusal point to revising the price"
    with test_tabs {
  play(() => {
    hoda = small_tower()
    motor = add_motor(hoda)
    tab = hoda.open_tab("/repairs/{motor}/edit")
    expect not tab.is_visible("Revise the price")
    tab.type("Price in pounds", "1200")
    pay(hoda, motor, "G1", 100)
    tab.click("Save")
    advice = "If the cost has changed, revise the price instead."
    expect tab.has_text(css("form [role=alert]"), advice)

    tab.click("Cancel")
    tab.visit("/repairs/{motor}/edit")
    expect tab.has_text(css("form p.muted"), advice)
    tab.click("Revise the price")
    expect tab.address() == "/repairs/{motor}/revise"
  })
}
