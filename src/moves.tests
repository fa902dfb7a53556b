// Moving a payment to the right apartment. In the small tower, the motor's shares are 100, 200, 300
// and 400.
import calls { ExportCall, Seen }
import tasks
import test_tabs { BrowserTab, css }
import server/scenarios { TestClient, anonymous, becomes_true, kill, start, wait }
import ../share/forms { Balance }
import ./apartments { Details }
import ./ledger { Money }
import ./main { play }
import ./repairs
import ./helpers/actions {
  closing, moving, no_form, offering, pay, recording, repay, return_surplus, revise_to,
  seen_balance, spend, voiding,
}
import ./helpers/figures { account_of, cash_to_hold, lines_of, listed, needed, totals_of }
import ./helpers/motors { add_motor, funded_motor, part_repaid_motor, small_tower }
import ./helpers/tabs { on_screen, open_record, press_unanswered }
import ./helpers/users { invited, resident }

with scenarios

fn move_newest(treasurer: TestClient, repair_id: Str, to: Str) {
  treasurer.send(moving(treasurer, repair_id, 0, to))
}

// The call is refused with these words, and no account or receipt changes.
fn expect_refusal(treasurer: TestClient, repair_id: Str, call: ExportCall<()>, words: Str) {
  (accounts, receipts) =
    (treasurer.send(Server.ledger.accounts(repair_id)), lines_of(treasurer, repair_id))
  expect treasurer.send(call) fails e and e.message.contains(words)
  expect treasurer.send(Server.ledger.accounts(repair_id)) == accounts
  expect lines_of(treasurer, repair_id) == receipts
}

// 300 is recorded for 301, by InstaPay.
fn mistaken_motor(hoda: TestClient) -> Text {
  motor = add_motor(hoda)
  money = Money { amount: 300, method: :instapay, note: "Friday" }
  hoda.send(Server.ledger.record(no_form, seen_balance(hoda, motor, "301"), :received, money))
  motor
}

test "a move voids the payment, and records it for the other apartment in the mover's name" {
  play(() => {
    (hoda, (sami, _)) = (small_tower(), invited("sami", :treasurer))
    motor = mistaken_motor(hoda)
    wait(24h)
    move_newest(sami, motor, "201")
    expect (account_of(hoda, motor, "201").unpaid, account_of(hoda, motor, "301").unpaid)
      == (0, 400)
    expect needed(hoda, motor) == 700

    [new, was] = lines_of(hoda, motor) else panic("there are two receipts")
    expect (new.number, new.amount, new.method, new.note) == ("201", 300, :instapay, "Friday")
    expect (new.recorded_by, was.recorded_by, was.voided?.name)
      == ("sami", "Treasurer", some("sami"))
    expect new.recorded_at - was.recorded_at >= 24h and was.voided?.at == new.recorded_at
    expect new.moved_from?.number == "301" and new.moved_to is none and new.voided is none
    expect was.moved_to?.number == "201" and was.moved_from is none
  })
}

test "a payment that the contractor has had can't be voided, but can be moved" {
  play(() => {
    hoda = small_tower()
    motor = funded_motor(hoda)
    hoda.send(Server.repairs.set_fixed(motor, true))
    spend(hoda, motor, 1_000)
    expect_refusal(hoda, motor, voiding(hoda, motor, 0), "The contractor has been paid")
    move_newest(hoda, motor, "301")
    expect hoda.send(Server.repairs.one(motor)).stage is :fixed and cash_to_hold(hoda) == 0
    expect account_of(hoda, motor, "301").extra == 500
    expect account_of(hoda, motor, "101").unpaid == 200
  })
}

test "so can one that a neighbor was repaid from" {
  play(() => {
    hoda = small_tower()
    motor = funded_motor(hoda)
    pay(hoda, motor, "301", 300)
    repay(hoda, motor, "101", 300)
    expect_refusal(hoda, motor, voiding(hoda, motor, 1), "already been repaid")
    hoda.send(moving(hoda, motor, 1, "201"))
    expect (account_of(hoda, motor, "201").unpaid, account_of(hoda, motor, "301").unpaid)
      == (0, 400)
    lender = account_of(hoda, motor, "101")
    expect (lender.returned, lender.ready, lender.awaited) == (300, 0, 400)
  })
}

test "surplus is moved, unless it has been handed back" {
  play(() => {
    hoda = small_tower()
    motor = funded_motor(hoda)
    for _ in 0..2 { pay(hoda, motor, "201", 300) }
    if each(false, true) {
      return_surplus(hoda, motor, "201", 300)
      expect_refusal(hoda, motor, moving(hoda, motor, 1, "301"), "been handed surplus from it")
      return
    }

    move_newest(hoda, motor, "301")
    expect account_of(hoda, motor, "201").surplus == 0
    expect account_of(hoda, motor, "301").unpaid == 100
    expect account_of(hoda, motor, "101").ready == 600
  })
}

test "a move may turn late money into surplus, unless a neighbor has had it" {
  play(() => {
    hoda = small_tower()
    motor = funded_motor(hoda)
    pay(hoda, motor, "301", 400)
    if each(false, true) {
      repay(hoda, motor, "101", 400)
      expect_refusal(hoda, motor, moving(hoda, motor, 1, "201"), "repaid more than they're due")
      return
    }

    move_newest(hoda, motor, "201")
    expect account_of(hoda, motor, "201").surplus == 100
    expect account_of(hoda, motor, "101").ready == 300 and cash_to_hold(hoda) == 1_400
  })
}

test "a moved payment counts toward an offer, which opens again when it's moved back" {
  play(() => {
    hoda = small_tower()
    (motor, amr) = (add_motor(hoda), resident("amr", ["101"]))
    amr.send(offering(amr, motor, 300))
    pay(hoda, motor, "301", 500)
    move_newest(hoda, motor, "101")
    expect account_of(hoda, motor, "101").extra == 300
    expect totals_of(amr, motor).offered == 0

    move_newest(hoda, motor, "301")
    expect account_of(hoda, motor, "301").extra == 100
    expect account_of(hoda, motor, "101").offered == 300
    expect lines_of(hoda, motor).map(it => it.voided is not none) == [false, true, true]
  })
}

test "only a treasurer moves, only a payment that stands, and only to another that has a share" {
  play(() => {
    hoda = small_tower()
    (motor, amr) = (funded_motor(hoda), resident("amr", ["201", "301"]))
    pay(hoda, motor, "201", 300)
    repay(hoda, motor, "101", 50)
    hoda.send(Server.apartments.add(Details { number: "401", floor: 4 }))
    apartment_id = listed(hoda, "401").id
    no_share = Seen.of(Balance { repair_id: motor, apartment_id, share: 0, paid: 0, returned: 0 })
    expect_refusal(
      hoda,
      motor,
      Server.ledger.move(no_form, lines_of(hoda, motor)[1].id, no_share),
      "no share",
    )
    expect_refusal(hoda, motor, moving(hoda, motor, 1, "201"), "already that apartment's")
    expect_refusal(hoda, motor, moving(hoda, motor, 0, "301"), "Only a payment")
    expect amr.send(moving(hoda, motor, 1, "301")) fails e and e.kind is :forbidden
    expect anonymous().send(moving(hoda, motor, 1, "301")) fails e and e.kind is :signed_out

    pay(hoda, motor, "301", 10)
    hoda.send(voiding(hoda, motor, 0))
    expect_refusal(hoda, motor, moving(hoda, motor, 0, "G1"), "already been voided")
  })
}

test "a move keeps to an apartment's limit, and doesn't take what was paid below zero" {
  play(() => {
    hoda = small_tower()
    motor = add_motor(hoda)
    pay(hoda, motor, "201", 49_999_701)
    pay(hoda, motor, "301", 300)
    expect_refusal(hoda, motor, moving(hoda, motor, 0, "201"), "can only take EGP 299 more")

    pump = part_repaid_motor(hoda)
    revise_to(hoda, pump, 1_100)
    expect_refusal(hoda, pump, moving(hoda, pump, 4, "301"), "below zero")
  })
}

test "a moved correction isn't one, and voiding it doesn't bring the old one back" {
  play(() => {
    hoda = small_tower()
    motor = funded_motor(hoda)
    pay(hoda, motor, "301", 500)
    hoda.send(voiding(hoda, motor, 0))
    hoda.send(recording(hoda, motor, "301", 500, is_correction: true))
    move_newest(hoda, motor, "201")
    expect not lines_of(hoda, motor)[0].is_correction
    expect (account_of(hoda, motor, "201").extra, account_of(hoda, motor, "201").surplus)
      == (0, 200)

    hoda.send(voiding(hoda, motor, 0))
    expect lines_of(hoda, motor).count(it => it.voided is none) == 2 and cash_to_hold(hoda) == 1_000
  })
}

test "on a canceled repair, a moved payment is all surplus" {
  play(() => {
    hoda = small_tower()
    motor = mistaken_motor(hoda)
    hoda.send(Server.repairs.cancel(closing(hoda, motor)))
    move_newest(hoda, motor, "201")
    expect account_of(hoda, motor, "201").surplus_ready == 300
    expect account_of(hoda, motor, "301").ready == 0
    expect (needed(hoda, motor), cash_to_hold(hoda)) == (0, 300)
  })
}

test "moving extra from before an offer leaves the offer as it was typed, until that's paid" {
  play(() => {
    hoda = small_tower()
    (motor, amr) = (add_motor(hoda), resident("amr", ["101"]))
    pay(hoda, motor, "101", 400)
    amr.send(offering(amr, motor, 100))
    move_newest(hoda, motor, "301")
    expect account_of(hoda, motor, "101").offered == 100
    pay(hoda, motor, "101", 260)
    expect account_of(hoda, motor, "101").offered == 40
  })
}

test "of two moves and a void of one payment, all at once, one is taken" {
  play(() => {
    treasurers = [small_tower(), invited("sami", :treasurer).0]
    hoda = copy treasurers[0]
    motor = mistaken_motor(hoda)
    all = [moving(hoda, motor, 0, "201"), moving(hoda, motor, 0, "101"), voiding(hoda, motor, 0)]
    replies = simulate(only: [], () => tasks.map_index(3, i => treasurers[i % 2].post_call(all[i])))
    expect replies.map(reply => reply.status()).sorted() == [200, 400, 400]
    for i, number in ["201", "101"] {
      expect account_of(hoda, motor, number).paid
        == if replies[i].status() == 200 { 300 } else { 0 }
    }

    expect account_of(hoda, motor, "301").paid == 0
  })
}

test "a move is saved whole and once, even if the server crashes or its disk fails" {
  play(() => {
    hoda = small_tower()
    motor = mistaken_motor(hoda)
    (call, same_key) = (moving(hoda, motor, 0, "201"), hoda.with_header("idempotency-key", "k"))
    _ = simulate(() => same_key.post_call(call))
    same_key.send(call)
    expect lines_of(hoda, motor).map(it => (it.number, it.voided is none))
      == [("201", true), ("301", false)]
  })
}

// ## Through the page

const move_button = "Move EGP\u{a0}300 from Apartment 301"

fn choose(tab: BrowserTab, number: Str) { tab.type("Move it to", "Apartment {number}") }

fn rows(tab: BrowserTab) -> List<Text> { on_screen(tab, ".entries tbody tr") }

test "the treasurer picks an apartment, and both receipts say from which to which" with test_tabs {
  play(() => {
    hoda = small_tower()
    motor = mistaken_motor(hoda)
    hoda.send(Server.apartments.add(Details { number: "401", floor: 4 }))
    tab = open_record(hoda, motor)
    tab.click(move_button)
    expect on_screen(tab, "dialog option")[1..]
      == ["Apartment G1", "Apartment 101", "Apartment 201"]
    expect on_screen(tab, "dialog footer button") == ["Cancel"]

    choose(tab, "101")
    choose(tab, "201")
    expect on_screen(tab, ".so-far dd") == ["EGP 300", "EGP 0"]
    expect on_screen(tab, ".moved-note") == ["Its residents will see the note too: Friday"]
    tab.click("Move it")
    expect tab.is_visible("Moved.") and on_screen(tab, ".headline") == ["EGP 700 still needed"]
    (paid, voided) =
      ("Mar 1, 2027 by Treasurer Paid in · InstaPay Friday", "Voided by Treasurer on Mar 1, 2027:")
    expect rows(tab) == [
      "201 {paid} Moved from 301 to 201 EGP 300 Move Void",
      "301 {paid} {voided} Moved from 301 to 201 EGP 300",
    ]
    tab.click("Apartments")
    expect on_screen(tab, ".badges")[2..] == ["Settled", "Owes EGP 400"]

    move_newest(hoda, motor, "G1")
    expect rows(open_record(hoda, motor))[1]
      == "201 {paid} Moved from 301 to 201 {voided} Moved from 201 to G1 EGP 300"
  })
}

test "a resident's receipt only names the other apartment if that's theirs too" with test_tabs {
  play(() => {
    hoda = small_tower()
    move_newest(hoda, mistaken_motor(hoda), "201")
    [gave] = rows(resident("amr", ["301"]).open_tab("/statement")) else panic("301 has one")
    expect gave.ends_with("2027: Moved to another apartment EGP 300")
    [got] = rows(resident("mona", ["201"]).open_tab("/statement")) else panic("201 has one")
    expect got.ends_with("Friday Moved from another apartment EGP 300")
    both = rows(resident("laila", ["201", "301"]).open_tab("/statement"))
    expect both.count(row => row.ends_with("Moved from 301 to 201 EGP 300")) == 2
  })
}

test "a move that's out of date is refused, and one whose replies are lost is saved once"
    with test_tabs {
  play(() => {
    (hoda, (sami, _)) = (small_tower(), invited("sami", :treasurer))
    motor = mistaken_motor(hoda)
    tab = open_record(hoda, motor)
    tab.click(move_button)
    choose(tab, "201")
    pay(sami, motor, "201", 50)
    if each(false, true) { wait(15s) }  // for the page to hear of that
    tab.click("Move it")
    expect tab.has_text(css("dialog"), "changed") and lines_of(hoda, motor).size == 2

    tab.click("Cancel")
    tab.click(move_button)
    choose(tab, "201")
    only = each("", "/_calls/")
    press_unanswered(tab, "Move it", outage: 10m, only: only)
    expect tab.is_disabled("Move it to")
    tab.click("Move it")

    // If it's only calls that were lost, the page is still sending the first try, on its own timer.
    expect becomes_true(if only == "" { 1s } else { 10s }, () => not tab.is_visible("Move it"))
    expect tab.is_visible("Moved.")

    kill()
    start([])
    expect lines_of(hoda, motor).map(it => (it.number, it.amount, it.voided is none))
      == [("201", 300, true), ("201", 50, true), ("301", 300, false)]
    expect ["201", "301"].map(it => account_of(hoda, motor, it).paid) == [350, 0]
  })
}

test "a change from before the apartment was picked stops the move too" with test_tabs {
  play(() => {
    hoda = small_tower()
    motor = mistaken_motor(hoda)
    tab = open_record(hoda, motor)
    tab.click(move_button)
    pay(hoda, motor, "201", 50)
    wait(15s)
    choose(tab, "201")
    tab.click("Move it")
    expect tab.has_text(css("dialog"), "changed") and lines_of(hoda, motor).size == 2
    tab.click("Cancel")
    tab.click(move_button)
    choose(tab, "201")
    tab.click("Move it")
    expect account_of(hoda, motor, "201").paid == 350
  })
}

test "money for an apartment that isn't the chosen one doesn't disturb a move" with test_tabs {
  play(() => {
    hoda = small_tower()
    motor = mistaken_motor(hoda)
    tab = open_record(hoda, motor)
    tab.click(move_button)
    choose(tab, each("201", "101"))
    pay(hoda, motor, "101", 50)
    wait(15s)
    choose(tab, "201")
    tab.click("Move it")
    expect account_of(hoda, motor, "201").paid == 300
  })
}

test "a move is refused, made and traced in Arabic" with test_tabs {
  play(() => {
    hoda = small_tower()
    motor = funded_motor(hoda)
    pay(hoda, motor, "301", 300)
    repay(hoda, motor, "101", 300)
    tab = hoda.open_tab("/repairs/{motor}?lang=ar")
    tab.click(css("[role=tab]:last-child"))
    expect tab.count(css(".entries tbody tr:first-child button")) == 1  // A repayment isn't moved.
    tab.click(css(".entries tbody tr:nth-child(2) button", text: "نقل"))
    tab.type("تُنقل إلى", account_of(hoda, motor, "G1").apartment_id)
    tab.click("انقل الدفعة")
    expect tab.has_text(css("dialog"), "بعد هذا النقل يكون قد رُدّ لأحدهم أكثر مما يستحق.")
    tab.type("تُنقل إلى", account_of(hoda, motor, "201").apartment_id)
    tab.click("انقل الدفعة")
    plain = rows(tab).map(row => row.replace("\u{2068}", "").replace("\u{2069}", ""))
    expect plain.count(row => row.contains("نُقلت من شقة 301 إلى شقة 201")) == 2
  })
}
