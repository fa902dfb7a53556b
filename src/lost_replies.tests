// The treasurer keeps at one form while the network fails, and its money is recorded once.
import random
import test_server { every_time }
import test_tabs { BrowserTab, css }
import server/scenarios { kill, start, wait }
import ./contractor
import ./ledger
import ./main { play }
import ./helpers/actions { moving, pay, spend, voiding }
import ./helpers/figures { account_of, needed }
import ./helpers/motors { add_motor, overpaid_motor, small_tower }
import ./helpers/tabs { come_back_after, leave_locked, lose_replies, on_screen, press_unanswered }
import ./helpers/users { invited }

with scenarios, test_tabs

const buttons: List<Text> = [
  "Receive from Apartment G1",
  "Receive from Apartment 101",
  "Repay Apartment 101",
  "Return surplus to Apartment 101",
]

test "a form records its money once and closes as a success, and a fresh one records more" (
  seed: u32,
) {
  set_time_limit(2m)
  var rng = random.new(seed)
  play(() => {
    hoda = small_tower()
    motor = overpaid_motor(hoda)
    pay(hoda, motor, "201", 300)
    tab = hoda.open_tab("/repairs/{motor}")
    button = buttons[seed % buttons.size]
    typed = keep_pressing(tab, button, edit rng)
    expect tab.is_visible("Recorded.") and not tab.is_visible("Record it")
    lines = hoda.send(Server.ledger.of_repair(motor))
    expect lines.size == 4 and lines[0].amount == typed

    tab.click(button)
    tab.type("Amount in pounds", "{typed}")
    tab.click("Record it")
    expect hoda.send(Server.ledger.of_repair(motor)).size == 5
    wait(45s)  // for a request that was held up
    expect hoda.send(Server.ledger.of_repair(motor)).size == 5
  })
}

test "so does the form that pays the contractor" (seed: u32) {
  set_time_limit(2m)
  var rng = random.new(seed)
  play(() => {
    hoda = small_tower()
    motor = overpaid_motor(hoda)
    spend(hoda, motor, 1)  // so that the form has his name
    tab = hoda.open_tab("/repairs/{motor}")
    typed = keep_pressing(tab, "Pay the contractor", edit rng)
    expect tab.is_visible("Recorded.") and not tab.is_visible("Record it")
    wait(45s)  // for a request that was held up
    expect hoda.send(Server.contractor.receipts(motor)).map(it => it.amount) == [typed, 1]
  })
}

test "so does the form that moves a payment" (seed: u32) {
  set_time_limit(2m)
  var rng = random.new(seed)
  play(() => {
    hoda = small_tower()
    motor = add_motor(hoda)
    pay(hoda, motor, "301", 300)
    tab = hoda.open_tab("/repairs/{motor}")
    tab.click("Money recorded")
    tab.click("Move EGP\u{a0}300 from Apartment 301")
    tab.type("Move it to", "Apartment 201")
    if not has_closed(tab, "Move it", edit rng, _ => {}) { tab.click("Move it") }
    expect tab.is_visible("Moved.") and not tab.is_visible("Move it")
    wait(45s)  // for a request that was held up
    expect hoda.send(Server.ledger.of_repair(motor)).size == 2
    expect account_of(hoda, motor, "201").paid == 300
  })
}

// Presses for as long as the form is there, with the network mended for the last press. Returns the
// amount that the form last held.
fn keep_pressing(tab: BrowserTab, button: Str, edit rng: random.Rng) -> Int {
  var amount = 40
  tab.click(button)
  tab.type("Amount in pounds", "{amount}")
  is_done = has_closed(tab, "Record it", edit rng, wants_change => {
    if wants_change and not tab.is_disabled("Amount in pounds") {
      amount += 1
      tab.type("Amount in pounds", "{amount}")
    }
  })

  if not is_done { tab.click("Record it") }
  amount
}

// Presses up to three times on a broken network, and returns whether the form closed.
fn has_closed(tab: BrowserTab, save: Str, edit rng: random.Rng, between_tries: fn(Bool)) -> Bool {
  for _ in 0..1 + rng.below(3) {
    break_network(tab, edit rng)
    tab.click(save)
    for _ in 0..[15, 15, 40][rng.below(3)] {
      if not tab.is_visible(save) { break }
      wait(3s)
    }

    if rng.below(4) == 0 {
      kill()
      start([])
    }

    tab.set_network(:ok)
    for _ in 0..7 {
      if not tab.is_visible(save) { return true }
      wait(3s)
    }

    between_tries(rng.below(3) == 0)
  }

  false
}

fn break_network(tab: BrowserTab, edit rng: random.Rng) {
  match rng.below(6) {
    0 | 1 => lose_replies(tab)
    2 => lose_replies(tab, only: "/_calls/")
    3 => tab.set_network(:lost_request(every_time))
    4 => tab.set_network(:late_request(40s))
    else => tab.set_network(:offline)
  }
}

// By then the server has forgotten the call, and it's the stale check that stops it.
test "a form that's left in doubt for days still doesn't record its money again" {
  set_time_limit(2m)
  play(() => {
    hoda = small_tower()
    motor = add_motor(hoda)
    tab = hoda.open_tab("/repairs/{motor}")
    leave_locked(tab)
    tab.hide()
    wait(48h)
    tab.show()
    for _ in 0..3 {
      tab.click("Record it")
      wait(1s)
    }

    expect hoda.send(Server.ledger.of_repair(motor)).size == 1
    expect tab.has_text(css("dialog"), "Check that this money isn't recorded already.")
  })
}

test "a form that's locked for a day doesn't record money again that was moved or voided" {
  set_time_limit(2m)
  play(() => {
    (hoda, (sami, _)) = (small_tower(), invited("sami", :treasurer))
    motor = add_motor(hoda)
    tab = hoda.open_tab("/repairs/{motor}")
    leave_locked(tab)
    is_moved = each(true, false)
    sami.send(if is_moved { moving(sami, motor, 0, "201") } else { voiding(sami, motor, 0) })
    come_back_after(tab, 26h)
    for _ in 0..3 {
      tab.click("Record it")
      wait(1s)
      expect not tab.is_visible("Recorded.")
    }

    standing = hoda.send(Server.ledger.of_repair(motor)).filter(it => it.voided is none)
    expect standing.map(it => it.number).join(" ") == if is_moved { "201" } else { "" }
    expect needed(hoda, motor) == if is_moved { 800 } else { 1_000 }
    expect tab.has_text(css("dialog"), "Check that this money isn't recorded already.")
  })
}

test "a refund's form locks every field, and one press then closes it with one receipt" {
  play(() => {
    hoda = small_tower()
    motor = add_motor(hoda)
    pay(hoda, motor, "301", 400)
    spend(hoda, motor, 300)
    tab = hoda.open_tab("/repairs/{motor}")
    tab.click("Record a refund")
    tab.type("Amount in pounds", "100")
    press_unanswered(tab, "Record it")
    for field in ["Contractor's name", "Amount in pounds", "Paid by", "Note (optional)"] {
      expect tab.is_disabled(field)
    }

    tab.click("Record it")
    expect tab.is_visible("Recorded.") and not tab.is_visible("Record it")
    expect hoda.send(Server.contractor.receipts(motor)).size == 2
    expect on_screen(tab, ".spending dd") == ["EGP 200", "EGP 800", "EGP 200"]
  })
}
