import calls { Edit, Seen }
import server/access_test { Customer }
import server/scenarios { Reply, TestClient, anonymous }
import server/two_worlds
import ./account { joined, signed_in }
import ./apartments { Details, listed }
import ./homes { resident }
import ./ledger { Balance, Money, pay, recording, repay }
import ./main { play }
import ./offers { Offer, offering, open_offer }
import ./people { invited }
import ./repairs { add_motor }

// This fails if a user can see or change what's another's, or use what's only for treasurers. It
// finds each export by itself.
test "each route keeps users apart" with scenarios {
  set_time_limit(5m)
  access_test.run(play, set_up_users, [
    :shared("/_calls/account/join"),
    :shared("/_calls/reset/*"),
    :shared("/_calls/repairs/list"),
    :shared("/_calls/repairs/one"),
  ])
}

// The test above lets a `:shared` route send anything. This one plays a scene twice, changing only
// a secret, and fails if any route then sends an outsider something different.
test "only a treasurer can tell what a member's email address is" with scenarios {
  set_time_limit(5m)
  two_worlds.run(play, worlds => {
    (hoda, (bo, _)) = (signed_in("hoda"), invited("bo"))
    _ = worlds.secretly_either(
      owner: hoda,
      outsiders: [bo, anonymous()],
      () => hoda.post_call(Server.people.invite("Ann", "ann@example.com", :resident)),
      () => hoda.post_call(Server.people.invite("Ann", "amy@example.com", :resident)),
    )
  })
}

// 201 and 202 have the same share, so the totals are the same whichever of them the money is from.
test "a resident can't tell which neighbor paid, covered or was repaid" with scenarios {
  set_time_limit(5m)
  two_worlds.run(play, worlds => {
    hoda = signed_in("hoda")
    hoda.send(Server.apartments.add_floors(1, 2, 2))
    (motor, amr) = (add_motor(hoda), resident("amr", ["101"]))
    pay(hoda, motor, "101", 300)
    _ = worlds.secretly_either(
      owner: hoda,
      outsiders: [copy amr, joined("mal"), anonymous()],
      () => cover_and_repay(hoda, motor, "201"),
      () => cover_and_repay(hoda, motor, "202"),
    )

    for number in ["201", "202"] { probe(amr, motor, listed(hoda, number).id) }
  })
}

fn cover_and_repay(hoda: TestClient, motor: Str, number: Str) -> Reply {
  pay(hoda, motor, number, 700)
  pay(hoda, motor, "102", 100)
  hoda.post_call(recording(hoda, motor, number, 10, direction: :handed_back))
}

test "a resident can't tell which neighbor has offered extra" with scenarios {
  set_time_limit(5m)
  two_worlds.run(play, worlds => {
    hoda = signed_in("hoda")
    hoda.send(Server.apartments.add_floors(1, 2, 2))
    motor = add_motor(hoda)
    (amr, mona, sami) =
      (resident("amr", ["101"]), resident("mona", ["201"]), resident("sami", ["202"]))
    (from_201, from_202) = (offering(mona, motor, 50), offering(sami, motor, 50))
    _ = worlds.secretly_either(
      owner: hoda,
      outsiders: [copy amr],
      () => mona.post_call(from_201),
      () => sami.post_call(from_202),
    )

    for number in ["201", "202"] { probe(amr, motor, listed(hoda, number).id) }
  })
}

// Guesses at another apartment's figures, in the calls that compare what was seen.
fn probe(outsider: TestClient, repair_id: Str, apartment_id: Str) {
  for amount in [0, 50] {
    offer = Seen.of(Offer { repair_id, apartment_id, amount })
    expect outsider.send(Server.offers.make(offer, 1)) fails e and e.kind is :forbidden
    expect outsider.send(Server.offers.withdraw(offer)) fails e and e.kind is :forbidden
  }

  balance = Seen.of(Balance { repair_id, apartment_id, share: 300, paid: 0, returned: 0 })
  expect outsider.send(Server.ledger.record(balance, :received, Money { amount: 1 })) fails e
    and e.kind is :forbidden
  expect outsider.send(Server.homes.request("201")) fails e and e.kind is :invalid
  _ = outsider.post_call(offering(outsider, repair_id, 5_000))
  expect add_motor(outsider) fails e and e.kind is :forbidden
}

const only_for_treasurers = """
  /_calls/people/* /_calls/apartments/* /_calls/unpaid/* /_calls/homes/assign /_calls/repairs/add
  /_calls/repairs/update /_calls/repairs/set_fixed /_calls/repairs/cancel /_calls/repairs/delete
  /_calls/ledger/accounts /_calls/ledger/of_repair /_calls/ledger/record /_calls/ledger/void
  """

// What they may use comes after `except`, so that a route that's added later is refused too.
const not_for_newcomers = """
  /_calls/* except /_calls/account/join /_calls/account/sign_in /_calls/account/change_password
  /_calls/reset/* /_calls/account/rename /_calls/homes/request /_calls/homes/my_request /_calls/session /_calls/sign_out
  """

// This is called for each of two users, on one server. If the test can't make an export work, it
// prints a line to add here, and a release waits for that.
fn set_up_users(name: Str) -> Customer {
  (signed_out, newcomer, hoda) = (joined("old-{name}"), joined("new-{name}"), signed_in("hoda"))
  hoda.send(Server.apartments.add(Details { number: name, floor: 1, owner: name }))
  hoda.send(Server.apartments.add(Details { number: "{name}2", floor: 2 }))
  user = resident(name, [name])
  expect signed_out.post("/_calls/sign_out", "").status() == 204
  (leaver, leaver_id) = invited("left-{name}", :treasurer)
  hoda.send(Server.homes.assign(leaver_id, Seen.of([]), [listed(hoda, name).id]))
  motor = add_motor(hoda)
  pay(hoda, motor, name, 100)
  user.send(offering(user, motor, 10))
  _ = user.send(Server.account.rename(Edit.of(name, "{name} again")))
  user.send(Server.offers.withdraw(open_offer(user, motor)))
  user.send(offering(user, motor, 10))
  covered = add_motor(hoda)
  pay(hoda, covered, name, 1_000)
  pay(hoda, covered, "{name}2", 100)
  repay(hoda, covered, name, 10)
  newcomer.send(Server.homes.request("{name}2"))
  Customer {
    people: [user],
    staff: [copy hoda],
    staff_only: only_for_treasurers.words().list().map(route => Text(route)),
    refused: [(signed_out, "/_calls/account/me"), (newcomer, not_for_newcomers)],
    leavers: [(leaver, hoda.new_call(Server.people.set_disabled(leaver_id, true)))],
  }
}
