import calls { Edit, ExportCall, Seen }
import server/access_test { Customer }
import server/scenarios { Reply, TestClient, anonymous }
import server/two_worlds
import ../share/forms { Balance }
import ./account
import ./apartments { Details }
import ./homes
import ./ledger { Money }
import ./main { play }
import ./offers { Offer }
import ./people
import ./repairs
import ./helpers/actions {
  closing, moving, no_form, offering, open_offer, pay, recording, repay, return_surplus, revise_to,
  revising, spend, spending,
}
import ./helpers/figures { listed }
import ./helpers/motors { add_motor, small_tower }
import ./helpers/users { invited, joined, resident, signed_in }

// This fails if a user can see or change what's another's, or use what's only for treasurers. It
// finds each export by itself.
test "each route keeps users apart" with scenarios {
  set_time_limit(5m)

  // A resident has no request to show, so it's the next test that keeps requests apart.
  access_test.run(
    play,
    set_up_residents,
    shared_routes + [:shared_reply("/_calls/homes/my_request")],
  )
}

test "each route keeps newcomers apart" with scenarios {
  set_time_limit(5m)
  access_test.run(play, set_up_newcomers, shared_routes)
}

const shared_routes: List<access_test.Exception> = [
  :shared("/_calls/account/join"),
  :shared("/_calls/reset/*"),
  :shared("/_calls/repairs/list"),
  :shared("/_calls/repairs/one"),
  :shared("/_calls/contractor/receipts"),
  :shared("/_calls/revisions/list"),
]

// The tests above let a `:shared` route send anything. This one plays a scene twice, changing only
// a secret, and fails if any route then sends an outsider something different.
test "only a treasurer can tell what a member's email address is" with scenarios {
  set_time_limit(5m)
  two_worlds.run(play, worlds => {
    (hoda, (bo, _)) = (signed_in("hoda"), invited("bo"))
    _ = worlds.secretly_either(
      owner: hoda,
      outsiders: [bo, anonymous()],
      () => hoda.post_call(Server.people.invite("Ann", "ann@example.com", :resident)),
      () => hoda.post_call(Server.people.invite("Ann", "amy@example.com", :resident)),
    )

    for outsider in [copy bo, anonymous()] {
      expect add_motor(outsider) fails e and e.kind is :forbidden | :signed_out
    }
  })
}

// 201 and 202 have the same share, so the totals are the same whichever of them the money is from.
test "a resident can't tell which neighbor paid, covered or was repaid" with scenarios {
  set_time_limit(5m)
  two_worlds.run(play, worlds => {
    hoda = signed_in("hoda")
    hoda.send(Server.apartments.add_floors(1, 2, 2))
    (motor, amr, mal) = (add_motor(hoda), resident("amr", ["101"]), joined("mal"))
    pay(hoda, motor, "101", 300)
    _ = worlds.secretly_either(
      owner: hoda,
      outsiders: [copy amr, copy mal, anonymous()],
      () => cover_and_repay(hoda, motor, "201"),
      () => cover_and_repay(hoda, motor, "202"),
    )

    for number in ["201", "202"] { probe(amr, motor, listed(hoda, number).id) }
    try_writes(hoda, amr, mal, motor)
  })
}

fn cover_and_repay(hoda: TestClient, motor: Str, number: Str) -> Reply {
  pay(hoda, motor, number, 700)
  pay(hoda, motor, "102", 100)
  hoda.post_call(recording(hoda, motor, number, 10, direction: :handed_back))
}

test "a resident can't tell which neighbor has offered extra" with scenarios {
  set_time_limit(5m)
  two_worlds.run(play, worlds => {
    hoda = signed_in("hoda")
    hoda.send(Server.apartments.add_floors(1, 2, 2))
    motor = add_motor(hoda)
    (amr, mona, sami) =
      (resident("amr", ["101"]), resident("mona", ["201"]), resident("sami", ["202"]))
    mal = joined("mal")
    (from_201, from_202) = (offering(mona, motor, 50), offering(sami, motor, 50))
    _ = worlds.secretly_either(
      owner: hoda,
      outsiders: [copy amr, copy mal, anonymous()],
      () => mona.post_call(from_201),
      () => sami.post_call(from_202),
    )

    for number in ["201", "202"] { probe(amr, motor, listed(hoda, number).id) }
    try_writes(hoda, amr, mal, motor)
  })
}

// Only the totals are the same in the two worlds. They differ in which floors have paid, covered,
// offered and been repaid, in how many apartments have, and in how many entries there are.
test "a resident can't tell which floors still owe, or how many apartments do" with scenarios {
  set_time_limit(5m)
  two_worlds.run(play, worlds => {
    hoda = small_tower()
    (motor, pump) = (add_motor(hoda), add_motor(hoda))
    (amr, mona, mal) =
      (resident("amr", ["101"]), resident("mona", ["G1", "201", "301"]), joined("mal"))
    pay(hoda, motor, "101", 200)
    _ = worlds.secretly_either(
      owner: hoda,
      outsiders: [copy amr, copy mal, anonymous()],
      () => {
        for (number, amount) in [("G1", 500), ("201", 300), ("301", 100)] {
          pay(hoda, motor, number, amount)
        }

        repay(hoda, motor, "G1", 60)
        for (number, amount) in [("G1", 100), ("201", 300)] { pay(hoda, pump, number, amount) }
        mona.send(first_offer(hoda, pump, "G1", 30))
        mona.post_call(first_offer(hoda, pump, "201", 20))
      },
      () => {
        for (number, amount) in [("301", 800), ("G1", 50), ("201", 50)] {
          pay(hoda, motor, number, amount)
        }

        for amount in [40, 20] { repay(hoda, motor, "301", amount) }
        pay(hoda, pump, "301", 400)
        mona.post_call(first_offer(hoda, pump, "301", 50))
      },
    )

    // A later receipt's id mustn't count the entries that came before it.
    pay(hoda, pump, "101", 20)
    for number in ["G1", "201", "301"] { probe(amr, pump, listed(hoda, number).id) }
    try_writes(hoda, amr, mal, pump)
  })
}

test "a resident can't tell that a neighbor has surplus, or has had any back" with scenarios {
  set_time_limit(5m)
  two_worlds.run(play, worlds => {
    hoda = small_tower()
    (motor, amr, mal) = (add_motor(hoda), resident("amr", ["101"]), joined("mal"))
    pay(hoda, motor, "101", 1_000)
    _ = worlds.secretly_either(
      owner: hoda,
      outsiders: [copy amr, copy mal, anonymous()],
      () => hoda.post_call(recording(hoda, motor, "201", 300)),
      () => {
        pay(hoda, motor, "201", 900)
        hoda.post_call(recording(hoda, motor, "201", 250, direction: :surplus_handed_back))
      },
    )

    probe(amr, motor, listed(hoda, "201").id)
    try_writes(hoda, amr, mal, motor)
  })
}

// One payment comes to 101 from a neighbor, and another goes from 101 to that neighbor.
test "a resident can't tell which neighbor a payment was moved from, or to" with scenarios {
  set_time_limit(5m)
  two_worlds.run(play, worlds => {
    hoda = signed_in("hoda")
    hoda.send(Server.apartments.add_floors(1, 2, 2))
    (motor, amr, mal) = (add_motor(hoda), resident("amr", ["101"]), joined("mal"))
    _ = worlds.secretly_either(
      owner: hoda,
      outsiders: [copy amr, copy mal, anonymous()],
      () => move_both_ways(hoda, motor, "201"),
      () => move_both_ways(hoda, motor, "202"),
    )

    try_writes(hoda, amr, mal, motor)
  })
}

fn move_both_ways(hoda: TestClient, motor: Str, number: Str) -> Reply {
  pay(hoda, motor, number, 100)
  hoda.send(moving(hoda, motor, 0, "101"))
  pay(hoda, motor, "101", 50)
  hoda.post_call(moving(hoda, motor, 0, number))
}

fn first_offer(hoda: TestClient, repair_id: Str, number: Str, amount: Int) -> ExportCall<()> {
  Server.offers.make(
    no_form,
    Seen.of(Offer { repair_id, apartment_id: listed(hoda, number).id, amount: 0 }),
    amount,
  )
}

// two_worlds and access_test can't make up these calls. The resident's offer is taken, and so is
// the newcomer's request.
fn try_writes(hoda: TestClient, amr: TestClient, newcomer: TestClient, repair_id: Str) {
  (seen, uncovered) = (closing(amr, repair_id), add_motor(hoda))
  (roof, revision) = (Details { number: "Roof", floor: 9 }, revising(amr, repair_id, 900))
  (offer, deposit) = (offering(amr, uncovered, 10), spending(amr, repair_id, 1))
  for (outsider, refusal) in [(anonymous(), 401), (copy newcomer, 403), (copy amr, 403)] {
    expect outsider.post_call(Server.repairs.cancel(seen)).status() == refusal
    expect outsider.post_call(Server.repairs.delete(seen)).status() == refusal
    expect outsider.post_call(deposit).status() == refusal
    expect outsider.post_call(revision).status() == refusal
    expect outsider.post_call(Server.apartments.add(roof)).status() == refusal
  }

  everyone = [anonymous(), copy newcomer, copy amr]
  expect everyone.map(it => it.post_call(offer).status()) == [401, 403, 200]
  expect everyone.map(it => it.post_call(Server.homes.request("201")).status()) == [401, 200, 400]
}

// Guesses at another apartment's figures, in the calls that compare what was seen.
fn probe(outsider: TestClient, repair_id: Str, apartment_id: Str) {
  for amount in [0, 50] {
    offer = Seen.of(Offer { repair_id, apartment_id, amount })
    expect outsider.send(Server.offers.make(no_form, offer, 1)) fails e and e.kind is :forbidden
    expect outsider.send(Server.offers.withdraw(no_form, offer)) fails e and e.kind is :forbidden
  }

  balance = Seen.of(Balance { repair_id, apartment_id, share: 300, paid: 0, returned: 0 })
  expect outsider.send(Server.ledger.record(no_form, balance, :received, Money {
    amount: 1,
  })) fails e and e.kind is :forbidden

  expect outsider.send(Server.homes.request("201")) fails e and e.kind is :invalid
  _ = outsider.post_call(offering(outsider, repair_id, 5_000))
  expect add_motor(outsider) fails e and e.kind is :forbidden
}

const only_for_treasurers = """
  /_calls/people/* /_calls/apartments/* /_calls/unpaid/* /_calls/homes/assign /_calls/repairs/add
  /_calls/repairs/update /_calls/repairs/set_fixed /_calls/repairs/cancel /_calls/repairs/delete
  /_calls/ledger/accounts /_calls/ledger/of_repair /_calls/ledger/record /_calls/ledger/void
  /_calls/ledger/move /_calls/cash/* /_calls/contractor/record /_calls/contractor/void
  /_calls/revisions/revise
  """

// What they may use comes after `except`, so that a route that's added later is refused too.
const not_for_newcomers = """
  /_calls/* except /_calls/account/join /_calls/account/sign_in /_calls/account/change_password
  /_calls/reset/* /_calls/account/rename /_calls/homes/request /_calls/homes/my_request /_calls/session /_calls/sign_out
  """

fn set_up_residents(name: Str) -> Customer { set_up_users(name).0 }

// The test looks for a customer's own data by reading as the first of its people.
fn set_up_newcomers(name: Str) -> Customer {
  (customer, newcomer) = set_up_users(name)
  Customer { ..customer, people: [newcomer, copy customer.people[0]] }
}

// This is called for each of two users, on one server. If the test can't make an export work, it
// prints a line to add here, and a release waits for that. It also returns their newcomer.
fn set_up_users(name: Str) -> (Customer, TestClient) {
  (signed_out, newcomer, hoda) = (joined("old-{name}"), joined("new-{name}"), signed_in("hoda"))
  newcomer.send(Server.homes.request("Next door to {name}, by the stairs"))
  hoda.send(Server.apartments.add(Details { number: name, floor: 1, owner: name }))
  hoda.send(Server.apartments.add(Details { number: "{name}2", floor: 2 }))

  // `homes.assign` only works once, so it's left until everyone who'll try it is ready.
  home = [listed(hoda, name).id]
  (user, _) = invited(name, apartment_ids: home)
  expect signed_out.post("/_calls/sign_out", "").status() == 204
  (leaver, leaver_id) = invited("left-{name}", :treasurer)
  motor = add_motor(hoda)
  pay(hoda, motor, name, 100)
  user.send(offering(user, motor, 10))
  _ = user.send(Server.account.rename(Edit.of(name, "{name} again")))
  user.send(Server.offers.withdraw(no_form, open_offer(user, motor)))
  user.send(offering(user, motor, 10))
  covered = add_motor(hoda)
  pay(hoda, covered, name, 1_050)
  return_surplus(hoda, covered, name, 10)
  pay(hoda, covered, "{name}2", 100)
  repay(hoda, covered, name, 10)
  spend(hoda, covered, 10)
  revise_to(hoda, covered, 990)
  hoda.send(Server.homes.assign(leaver_id, Seen.of([]), home))
  customer = Customer {
    people: [user],
    staff: [copy hoda],
    staff_only: only_for_treasurers.words().list().map(route => Text(route)),
    refused: [(signed_out, "/_calls/account/me"), (copy newcomer, not_for_newcomers)],
    leavers: [(leaver, hoda.new_call(Server.people.set_disabled(leaver_id, true)))],
  }

  (customer, newcomer)
}
