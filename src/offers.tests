import calls { ExportCall }
import tasks
import server/scenarios { TestClient }
import ./homes { resident }
import ./ledger { account_of, needed, pay }
import ./main { play }
import ./repairs { add_motor, small_tower }

with scenarios

pub fn open_offer(client: TestClient, repair_id: Str) -> Seen<Offer> {
  own = copy client.send(Server.repairs.one(repair_id)).summary.own[0]
  Seen.of(Offer { repair_id, apartment_id: own.apartment_id, amount: own.offered })
}

pub fn offering(client: TestClient, repair_id: Str, amount: Int) -> ExportCall<()> {
  Server.offers.make(open_offer(client, repair_id), amount)
}

fn offered(client: TestClient, repair_id: Str) -> Int {
  client.send(Server.repairs.one(repair_id)).summary.totals.offered
}

test "an offer isn't money, and shrinks as its extra is paid" {
  play(() => {
    hoda = small_tower()
    (motor, amr) = (add_motor(hoda), resident("amr", ["101"]))
    amr.send(offering(amr, motor, 300))
    expect (needed(amr, motor), offered(amr, motor)) == (1_000, 300)
    pay(hoda, motor, "101", 320)
    expect (needed(amr, motor), offered(amr, motor)) == (680, 180)
    amr.send(offering(amr, motor, 50))
    expect account_of(hoda, motor, "101").offered == 50
  })
}

test "an offer that wasn't paid lapses when the repair is funded, and earns nothing" {
  play(() => {
    hoda = small_tower()
    (motor, amr) = (add_motor(hoda), resident("amr", ["101"]))
    amr.send(offering(amr, motor, 300))
    pay(hoda, motor, "G1", 1_000)
    pay(hoda, motor, "301", 400)
    account = account_of(hoda, motor, "101")
    expect (account.offered, account.ready, account.awaited) == (0, 0, 0)
    expect amr.send(offering(amr, motor, 1)) fails e and e.message.contains("already fully funded")
  })
}

test "an offer can't be more than is needed, but can always be lowered" {
  play(() => {
    hoda = small_tower()
    (motor, amr, mona) = (add_motor(hoda), resident("amr", ["101"]), resident("mona", ["201"]))
    expect amr.send(offering(amr, motor, 801)) fails e and e.message.starts_with("Only EGP 800 ")
    amr.send(offering(amr, motor, 800))
    expect mona.send(offering(mona, motor, 1)) fails e and e.message.contains("already cover")
    pay(hoda, motor, "301", 400)
    amr.send(offering(amr, motor, 700))
  })
}

test "of two neighbors who offer to close the gap at once, one is told that it's covered" {
  play(() => simulate(only: [], () => {
    motor = add_motor(small_tower())
    both = [resident("amr", ["101"]), resident("mona", ["201"])]
    offers = both.map(it => offering(it, motor, 700))
    replies = tasks.map_index(2, i => both[i].post_call(offers[i]))
    expect replies.count(reply => reply.status() == 200) == 1 and offered(both[0], motor) == 700
  }))
}

test "only its apartment makes an offer, and only they or a treasurer withdraw it" {
  play(() => {
    hoda = small_tower()
    (motor, amr, mona) = (add_motor(hoda), resident("amr", ["101"]), resident("mona", ["201"]))
    for other in [copy mona, copy hoda] {
      expect other.send(offering(amr, motor, 100)) fails e and e.kind is :forbidden
    }

    for allowed in [copy amr, copy hoda] {
      amr.send(offering(amr, motor, 100))
      withdrawing = Server.offers.withdraw(open_offer(amr, motor))
      expect mona.send(withdrawing) fails e and e.kind is :forbidden
      allowed.send(withdrawing)
      expect offered(mona, motor) == 0
    }
  })
}

test "two people in one apartment don't overwrite each other's offer unseen" {
  play(() => {
    motor = add_motor(small_tower())
    (amr, laila) = (resident("amr", ["101"]), resident("laila", ["101"]))
    (offer, withdrawal) =
      (offering(laila, motor, 50), Server.offers.withdraw(open_offer(laila, motor)))
    amr.send(offering(amr, motor, 300))
    expect laila.send(offer) fails e and e.code == "changed_elsewhere"
    expect laila.send(withdrawal) fails e and e.code == "changed_elsewhere"
  })
}
