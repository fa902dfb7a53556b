import tasks
import test_tabs { css, role }
import server/scenarios { becomes_true, kill, start, wait }
import ./main { play }
import ./repairs
import ./helpers/actions { no_form, offering, pay, recording, repay, return_surplus, voiding }
import ./helpers/figures { account_of, needed, totals_of }
import ./helpers/motors { add_motor, covered_motor, small_tower }
import ./helpers/tabs { on_screen, press_unanswered }
import ./helpers/users { invited, resident }

with scenarios

test "late money goes back to those who covered, and survives a restart" {
  play(() => {
    hoda = small_tower()
    (motor, amr) = (covered_motor(hoda), resident("amr", ["G1"]))
    pay(hoda, motor, "301", 200)
    repay(hoda, motor, "G1", 100)
    kill()
    start([])
    own = copy amr.send(Server.repairs.one(motor)).summary.own[0]
    expect (own.extra, own.returned, own.ready, own.awaited) == (300, 100, 50, 150)
    expect account_of(hoda, motor, "101").ready == 50
    expect amr.send(Server.ledger.own()).map(it => (it.direction, it.amount))
      == [(:handed_back, 100), (:received, 400)]
  })
}

test "an owner's 1,000 is recorded whole, though a neighbor's 400 got there first" {
  play(() => {
    hoda = small_tower()
    (motor, amr) = (add_motor(hoda), resident("amr", ["101"]))
    pay(hoda, motor, "301", 400)
    pay(hoda, motor, "101", 1_000)
    expect amr.send(Server.ledger.own()).map(it => it.amount) == [1_000]
  })
}

test "too much money, in or out, is refused with the most that's allowed" {
  play(() => {
    hoda = small_tower()
    motor = covered_motor(hoda)
    pay(hoda, motor, "301", 401)
    expect pay(hoda, motor, "301", 49_999_600) fails e
      and e.message.contains("at most EGP 49,999,599 ")
    pay(hoda, motor, "301", 49_999_599)
    expect pay(hoda, motor, "301", 1) fails e and e.message.contains("at most EGP 0 ")
    expect return_surplus(hoda, motor, "301", 49_999_601) fails e
      and e.message.contains("only due EGP 49,999,600 of surplus")
    expect repay(hoda, motor, "101", 101) fails e and e.message.contains("only due EGP 100 ")
    expect repay(hoda, motor, "201", 1) fails e and e.message.contains("only due EGP 0 ")
  })
}

test "a resident can't record, void or list anyone's money" {
  play(() => {
    hoda = small_tower()
    (motor, amr) = (covered_motor(hoda), resident("amr", ["301"]))
    expect amr.send(recording(hoda, motor, "301", 400)) fails e and e.kind is :forbidden
    expect amr.send(voiding(hoda, motor, 0)) fails e and e.kind is :forbidden
    expect amr.send(Server.ledger.accounts(motor)) fails e and e.kind is :forbidden
    expect amr.send(Server.ledger.of_repair(motor)) fails e and e.kind is :forbidden
    expect amr.send(Server.ledger.own()).is_empty()
  })
}

test "two treasurers who record the same cash at once record it once" {
  play(() => {
    treasurers = [small_tower(), invited("sami", :treasurer).0]
    motor = add_motor(treasurers[0])
    call = recording(treasurers[0], motor, "101", 200)
    replies = simulate(only: [], () => tasks.map_index(2, i => treasurers[i].post_call(call)))
    expect replies.count(reply => reply.status() == 200) == 1
    expect needed(treasurers[0], motor) == 800
  })
}

test "of two extras that would each close the gap at once, one is surplus" {
  play(() => {
    hoda = small_tower()
    motor = add_motor(hoda)
    both = ["G1", "101"].map(number => recording(hoda, motor, number, 1_000))
    replies = simulate(only: [], () => tasks.map_index(2, i => hoda.post_call(both[i])))
    expect replies.all(reply => reply.status() == 200)
    split =
      ["G1", "101"].map(number => account_of(hoda, motor, number)).map(it => (it.paid, it.surplus))
    expect split == [(1_000, 0), (200, 800)] or split == [(100, 900), (1_000, 0)]
  })
}

test "of a repayment and a void of the late money that it comes from, at once, one is taken" {
  play(() => {
    hoda = small_tower()
    motor = covered_motor(hoda)
    pay(hoda, motor, "301", 400)
    both = [recording(hoda, motor, "G1", 300, direction: :handed_back), voiding(hoda, motor, 0)]
    replies = simulate(only: [], () => tasks.map_index(2, i => hoda.post_call(both[i])))
    expect replies.map(reply => reply.status()).sorted() == [200, 400]
    totals = totals_of(hoda, motor)
    expect (totals.late, totals.returned)
      == if replies[0].status() == 200 { (400, 300) } else { (0, 0) }
  })
}

test "a payment is saved once, even if the server crashes or its disk fails" {
  play(() => {
    hoda = small_tower()
    motor = add_motor(hoda)
    (call, same_key) =
      (recording(hoda, motor, "101", 200), hoda.with_header("idempotency-key", "k"))
    _ = simulate(() => same_key.post_call(call))
    same_key.send(call)
    expect needed(hoda, motor) == 800 and hoda.send(Server.ledger.of_repair(motor)).size == 1
  })
}

test "a voided payment stays on the record, and stops counting" {
  play(() => {
    hoda = small_tower()
    motor = covered_motor(hoda)
    hoda.send(voiding(hoda, motor, 0))
    expect hoda.send(voiding(hoda, motor, 0)) fails e and e.message.contains("already been voided")
    expect needed(hoda, motor) == 300
    expect hoda.send(Server.ledger.of_repair(motor)).map(it => it.voided?.reason)
      == [some("A slip"), none, none]
  })
}

test "a receipt keeps what was typed, and who recorded it, after someone else voids it" {
  play(() => {
    hoda = small_tower()
    (motor, amr, (sami, _)) =
      (add_motor(hoda), resident("amr", ["101"]), invited("sami", :treasurer))
    apartment_id = account_of(hoda, motor, "101").apartment_id
    seen = Seen.of(Balance { repair_id: motor, apartment_id, share: 200, paid: 0, returned: 0 })
    sami.send(Server.ledger.record(no_form, seen, :received, Money {
      amount: 70,
      method: :bank,
      note: "From Dubai",
    }))

    wait(1h)
    hoda.send(voiding(hoda, motor, 0))
    [line] = amr.send(Server.ledger.own()) else panic("there's one receipt")
    expect (line.repair, line.amount, line.method, line.note)
      == ("New motor", 70, :bank, "From Dubai")
    expect (line.recorded_by, line.voided?.reason) == ("sami", some("A slip"))
    expect line.recorded_at - amr.send(Server.repairs.one(motor)).opened_at < 1m
    expect hoda.send(Server.ledger.of_repair(motor)) == [line]
  })
}

test "an entry from before names were saved shows today's" {
  var db = State {}
  db.names.insert("1", "Hoda")
  db.names.insert("2", "Sami")
  db.repairs.insert("motor", Repair {
    title: "Motor",
    description: "",
    work: :elevator,
    pay_by: none,
    opened_at: Moment.epoch(),
  })

  mark = Voiding { reason: "A slip", voided_at: Moment.epoch(), voided_by: "2" }
  entry = Entry {
    direction: :received,
    amount: 5,
    method: :cash,
    note: "",
    recorded_at: Moment.epoch(),
    recorded_by: "1",
    voiding: mark,
  }

  line = lines_for(db, [FoundEntry { repair_id: "motor", id: "1", apartment_id: "101", entry }])[0]
  expect line.recorded_by == "Hoda" and line.voided?.name == "Sami"
}

test "a payment that neighbors were repaid from is only voided after their repayments" {
  play(() => {
    hoda = small_tower()
    motor = covered_motor(hoda)
    pay(hoda, motor, "301", 400)
    repay(hoda, motor, "G1", 300)
    expect hoda.send(voiding(hoda, motor, 1)) fails e and e.message.contains("repayments first")
    hoda.send(voiding(hoda, motor, 0))
    hoda.send(voiding(hoda, motor, 1))
    expect account_of(hoda, motor, "G1").awaited == 300
  })
}

test "a void that leaves a fixed repair short takes away its mark" {
  play(() => {
    hoda = small_tower()
    motor = covered_motor(hoda)
    hoda.send(Server.repairs.set_fixed(motor, true))
    hoda.send(voiding(hoda, motor, 0))
    pay(hoda, motor, "201", 300)
    expect hoda.send(Server.repairs.one(motor)).stage is :funded
  })
}

test "a void that leaves a fixed repair funded, even to the pound, leaves its mark" {
  play(() => {
    hoda = small_tower()
    motor = covered_motor(hoda)
    hoda.send(Server.repairs.set_fixed(motor, true))
    pay(hoda, motor, "301", 100)
    pay(hoda, motor, "301", 200)
    repay(hoda, motor, "G1", 50)
    for newest in 0..3 {
      hoda.send(voiding(hoda, motor, newest))
      expect hoda.send(Server.repairs.one(motor)).stage is :fixed
    }

    expect totals_of(hoda, motor).received == 1_000
  })
}

// ## Through the page

test "the treasurer collects, with an offer, and sees each apartment's standing" with test_tabs {
  play(() => {
    hoda = small_tower()
    (motor, amr) = (add_motor(hoda), resident("amr", ["101"]))
    amr.send(offering(amr, motor, 250))
    tab = hoda.open_tab("/repairs/{motor}")
    tab.click("Receive from Apartment 101")
    expect tab.value("Amount in pounds") == "450"
    tab.type("Amount in pounds", "50000001")
    tab.click("Record it")
    expect tab.has_text(css(".field-error"), "from 1 to 50,000,000")
    tab.type("Amount in pounds", "٣٨٠")  // 380, from an Arabic keyboard
    expect on_screen(tab, ".extra-hint")[0].starts_with("EGP 180 of this is extra")
    tab.click("Record it")
    tab.click("Receive from Apartment 301")
    tab.type("Amount in pounds", "150")
    tab.click("Record it")

    expect on_screen(tab, ".accounts tbody tr") == [
      "G1 EGP 100 EGP 0 Owes EGP 100 Receive",
      "101 EGP 200 EGP 380 Covering EGP 180 Offers EGP 70 Receive",
      "201 EGP 300 EGP 0 Owes EGP 300 Receive",
      "301 EGP 400 EGP 150 Owes EGP 250 Receive",
    ]
    expect on_screen(tab, ".books hgroup p")[0].contains("3 apartments haven't paid in full.")
    expect on_screen(tab, ".window.paid") == ["101"] and on_screen(tab, ".part_paid") == ["301"]
    expect on_screen(tab, ".window.unpaid") == ["201", "G1"]
    tab.click("Clear the offer from Apartment 101")
    expect account_of(hoda, motor, "101").offered == 0
    tab.click("Filter by Status")
    tab.click(role(:checkbox, "Unpaid"))
    expect on_screen(tab, ".accounts tbody strong") == ["G1", "201", "301"]

    expect not amr.open_tab("/repairs/{motor}").is_visible("The treasurer's books")
  })
}

test "the treasurer repays a neighbor, and voids that from the record" with test_tabs {
  play(() => {
    hoda = small_tower()
    motor = covered_motor(hoda)
    pay(hoda, motor, "301", 200)
    tab = hoda.open_tab("/repairs/{motor}")
    expect on_screen(tab, ".badges")
      == ["Hand back EGP 150", "Hand back EGP 50", "Settled", "Owes EGP 200"]
    tab.click("Repay Apartment G1")
    tab.type("Paid by", "InstaPay")
    tab.click("Record it")
    expect on_screen(tab, ".badges")[0] == "Covering EGP 150"

    tab.click("Money recorded")
    tab.click(css(".entries tbody tr:first-child button"))
    tab.type("What was wrong?", "It bounced")
    tab.click("Void it")
    expect on_screen(tab, ".entries tbody tr")[..2] == [
      "G1 Mar 1, 2027 by Treasurer Handed back · InstaPay Voided by Treasurer on Mar 1, 2027: It bounced EGP 150",
      "301 Mar 1, 2027 by Treasurer Paid in · Cash EGP 200 Move Void",
    ]
    expect account_of(hoda, motor, "G1").ready == 150

    expect on_screen(tab, ".odd-pounds").is_empty()
    pay(hoda, motor, "301", 2)
    tab.reload()
    expect on_screen(tab, ".odd-pounds")[0].starts_with("Rounding leaves EGP 1 ")
  })
}

test "a payment is recorded once, whatever the network does" with test_tabs {
  play(() => {
    hoda = small_tower()
    motor = add_motor(hoda)
    tab = hoda.open_tab("/repairs/{motor}")
    tab.click("Receive from Apartment 101")
    tab.set_network(each(:lost_request(1), :lost_reply(1), :repeat(5s)))
    tab.click("Record it")
    wait(45s)
    expect needed(hoda, motor) == 800 and not tab.is_visible("Record it")
  })
}

test "after ten minutes of lost replies, one press closes the form as a success" with test_tabs {
  play(() => {
    hoda = small_tower()
    motor = add_motor(hoda)
    tab = hoda.open_tab("/repairs/{motor}")
    tab.click("Receive from Apartment 101")
    only = each("", "/_calls/")
    press_unanswered(tab, "Record it", outage: 10m, only: only)
    tab.click("Record it")

    // If it's only calls that were lost, the page is still sending the first try, on its own timer.
    expect becomes_true(if only == "" { 1s } else { 10s }, () => not tab.is_visible("Record it"))

    expect hoda.send(Server.ledger.of_repair(motor)).map(it => it.amount) == [200]
    expect tab.is_visible("Recorded.") and not tab.is_visible("Record it")
  })
}

test "a form that was open while someone else recorded the same cash is stopped" with test_tabs {
  play(() => {
    hoda = small_tower()
    motor = add_motor(hoda)
    tab = hoda.open_tab("/repairs/{motor}")
    tab.click("Receive from Apartment 101")
    pay(invited("sami", :treasurer).0, motor, "101", 200)
    wait(15s)
    tab.click("Record it")
    expect tab.has_text(css("dialog"), "changed") and needed(hoda, motor) == 800
    expect on_screen(tab, ".so-far dd") == ["EGP 200", "EGP 200"]
  })
}

test "the amount that's suggested leaves out any of an offer that's no longer needed"
    with test_tabs {
  play(() => {
    hoda = small_tower()
    (motor, amr) = (add_motor(hoda), resident("amr", ["101"]))
    amr.send(offering(amr, motor, 800))
    pay(hoda, motor, "301", 400)
    tab = hoda.open_tab("/repairs/{motor}")
    tab.click("Receive from Apartment 101")
    expect tab.value("Amount in pounds") == "600"
  })
}
