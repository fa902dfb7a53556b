import calls { ExportCall }
import tasks
import server/scenarios { TestClient, kill, start }
import ./homes { resident }
import ./main { play }
import ./people { invited }
import ./repairs { add_motor, small_tower }

with scenarios

pub fn account_of(treasurer: TestClient, repair_id: Str, number: Str) -> Account {
  all = treasurer.send(Server.ledger.accounts(repair_id))
  copy (all.first_where(it => it.account.number == number) else panic("no such apartment")).account
}

// The call that records cash, from a screen that shows the account as it is now.
pub fn recording(
  treasurer: TestClient,
  repair_id: Str,
  number: Str,
  amount: Int,
  direction: Direction = :received,
) -> ExportCall<()> {
  Account { apartment_id, share, paid, returned, .. } = account_of(treasurer, repair_id, number)
  seen = Seen.of(Balance { repair_id, apartment_id, share, paid, returned })
  Server.ledger.record(seen, direction, Money { amount })
}

pub fn pay(treasurer: TestClient, repair_id: Str, number: Str, amount: Int) {
  treasurer.send(recording(treasurer, repair_id, number, amount))
}

pub fn repay(treasurer: TestClient, repair_id: Str, number: Str, amount: Int) {
  treasurer.send(recording(treasurer, repair_id, number, amount, direction: :handed_back))
}

// Adds the motor, and funds it without 301's 400. Of that, G1 covers 300 and 101 covers 100.
pub fn covered_motor(treasurer: TestClient) -> Text {
  motor = add_motor(treasurer)
  for (number, amount) in [("G1", 400), ("101", 300), ("201", 300)] {
    pay(treasurer, motor, number, amount)
  }

  motor
}

pub fn needed(client: TestClient, repair_id: Str) -> Int {
  client.send(Server.repairs.one(repair_id)).summary.totals.needed
}

fn voiding(treasurer: TestClient, repair_id: Str, newest: Int) -> ExportCall<()> {
  Server.ledger.void(
    repair_id,
    treasurer.send(Server.ledger.of_repair(repair_id))[newest].id,
    "A slip",
  )
}

test "late money goes back to those who covered, and survives a restart" {
  play(() => {
    hoda = small_tower()
    (motor, amr) = (covered_motor(hoda), resident("amr", ["G1"]))
    pay(hoda, motor, "301", 200)
    repay(hoda, motor, "G1", 100)
    kill()
    start([])
    own = copy amr.send(Server.repairs.one(motor)).summary.own[0]
    expect (own.extra, own.returned, own.ready, own.awaited) == (300, 100, 50, 150)
    expect account_of(hoda, motor, "101").ready == 50
    expect amr.send(Server.ledger.own()).map(it => (it.direction, it.amount))
      == [(:handed_back, 100), (:received, 400)]
  })
}

test "too much money, in or out, is refused with the most that's allowed" {
  play(() => {
    hoda = small_tower()
    motor = covered_motor(hoda)
    expect pay(hoda, motor, "301", 401) fails e and e.message.starts_with("At most EGP 400 ")
    expect pay(hoda, motor, "201", 1) fails e and e.message.contains("needs no more extra")
    pay(hoda, motor, "301", 400)
    expect repay(hoda, motor, "101", 101) fails e and e.message.contains("only due EGP 100 ")
    expect repay(hoda, motor, "201", 1) fails e and e.message.contains("only due EGP 0 ")
  })
}

test "a resident can't record, void or list anyone's money" {
  play(() => {
    hoda = small_tower()
    (motor, amr) = (covered_motor(hoda), resident("amr", ["301"]))
    expect amr.send(recording(hoda, motor, "301", 400)) fails e and e.kind is :forbidden
    expect amr.send(voiding(hoda, motor, 0)) fails e and e.kind is :forbidden
    expect amr.send(Server.ledger.accounts(motor)) fails e and e.kind is :forbidden
    expect amr.send(Server.ledger.of_repair(motor)) fails e and e.kind is :forbidden
    expect amr.send(Server.ledger.own()).is_empty()
  })
}

test "two treasurers who record the same cash at once record it once" {
  play(() => simulate(only: [], () => {
    treasurers = [small_tower(), invited("sami", :treasurer).0]
    motor = add_motor(treasurers[0])
    call = recording(treasurers[0], motor, "101", 200)
    replies = tasks.map_index(2, i => treasurers[i].post_call(call))
    expect replies.count(reply => reply.status() == 200) == 1
    expect needed(treasurers[0], motor) == 800
  }))
}

test "of two extras that would each close the gap at once, one is taken" {
  play(() => simulate(only: [], () => {
    hoda = small_tower()
    motor = add_motor(hoda)
    both = ["G1", "101"].map(number => recording(hoda, motor, number, 1_000))
    replies = tasks.map_index(2, i => hoda.post_call(both[i]))
    expect replies.count(reply => reply.status() == 200) == 1
    expect hoda.send(Server.repairs.one(motor)).summary.totals.received == 1_000
  }))
}

test "a payment is saved once, even if the server crashes or its disk fails" {
  play(() => {
    hoda = small_tower()
    motor = add_motor(hoda)
    (call, same_key) =
      (recording(hoda, motor, "101", 200), hoda.with_header("idempotency-key", "k"))
    _ = simulate(() => same_key.post_call(call))
    same_key.send(call)
    expect needed(hoda, motor) == 800 and hoda.send(Server.ledger.of_repair(motor)).size == 1
  })
}

test "a voided payment stays on the record, and stops counting" {
  play(() => {
    hoda = small_tower()
    motor = covered_motor(hoda)
    hoda.send(voiding(hoda, motor, 0))
    expect hoda.send(voiding(hoda, motor, 0)) fails e and e.message.contains("already been voided")
    expect needed(hoda, motor) == 300
    expect hoda.send(Server.ledger.of_repair(motor)).map(it => it.voided_because)
      == [some("A slip"), none, none]
  })
}

test "a payment that neighbors were repaid from is only voided after their repayments" {
  play(() => {
    hoda = small_tower()
    motor = covered_motor(hoda)
    pay(hoda, motor, "301", 400)
    repay(hoda, motor, "G1", 300)
    expect hoda.send(voiding(hoda, motor, 1)) fails e and e.message.contains("repayments first")
    hoda.send(voiding(hoda, motor, 0))
    hoda.send(voiding(hoda, motor, 1))
    expect account_of(hoda, motor, "G1").awaited == 300
  })
}
