import calls { Seen }
import server/access_test { Customer }
import server/scenarios { anonymous }
import server/two_worlds
import ./account { joined, signed_in }
import ./apartments { Details, listed }
import ./homes { resident }
import ./ledger { pay }
import ./main { play }
import ./offers { offering, open_offer }
import ./people { invited }
import ./repairs { add_motor }

// This fails if a user can see or change what's another's, or use what's only for treasurers. It
// finds each export by itself.
test "each route keeps users apart" with scenarios {
  set_time_limit(5m)
  access_test.run(play, set_up_users, [
    :shared("/_calls/account/join"),
    :shared("/_calls/reset/*"),
    :shared("/_calls/repairs/list"),
    :shared("/_calls/repairs/one"),
  ])
}

// The test above lets a `:shared` route send anything. This one plays a scene twice, changing only
// a secret, and fails if any route then sends an outsider something different.
test "only a treasurer can tell what a member's email address is" with scenarios {
  set_time_limit(5m)
  two_worlds.run(play, worlds => {
    (hoda, (bo, _)) = (signed_in("hoda"), invited("bo"))
    _ = worlds.secretly_either(
      owner: hoda,
      outsiders: [bo, anonymous()],
      () => hoda.post_call(Server.people.invite("Ann", "ann@example.com", :resident)),
      () => hoda.post_call(Server.people.invite("Ann", "amy@example.com", :resident)),
    )
  })
}

const only_for_treasurers = """
  /_calls/people/* /_calls/apartments/* /_calls/unpaid/* /_calls/homes/assign /_calls/repairs/add
  /_calls/repairs/update /_calls/repairs/set_fixed /_calls/repairs/cancel /_calls/repairs/delete
  /_calls/ledger/accounts /_calls/ledger/of_repair /_calls/ledger/record /_calls/ledger/void
  """

// What they may use comes after `except`, so that a route that's added later is refused too.
const not_for_newcomers = """
  /_calls/* except /_calls/account/join /_calls/account/sign_in /_calls/account/change_password
  /_calls/reset/* /_calls/account/rename /_calls/homes/request /_calls/homes/my_request /_calls/session /_calls/sign_out
  """

// This is called for each of two users, on one server. If the test can't make an export work, it
// prints a line to add here, and a release waits for that.
fn set_up_users(name: Str) -> Customer {
  (signed_out, newcomer, hoda) = (joined("old-{name}"), joined("new-{name}"), signed_in("hoda"))
  hoda.send(Server.apartments.add(Details { number: name, floor: 1, owner: name }))
  hoda.send(Server.apartments.add(Details { number: "{name}2", floor: 2 }))
  user = resident(name, [name])
  expect signed_out.post("/_calls/sign_out", "").status() == 204
  (leaver, leaver_id) = invited("left-{name}", :treasurer)
  hoda.send(Server.homes.assign(leaver_id, Seen.of([]), [listed(hoda, name).id]))
  motor = add_motor(hoda)
  pay(hoda, motor, name, 100)
  user.send(offering(user, motor, 10))
  user.send(Server.offers.withdraw(open_offer(user, motor)))
  user.send(offering(user, motor, 10))
  Customer {
    people: [user],
    staff: [copy hoda],
    staff_only: only_for_treasurers.words().list().map(route => Text(route)),
    refused: [(signed_out, "/_calls/account/me"), (newcomer, not_for_newcomers)],
    leavers: [(leaver, hoda.new_call(Server.people.set_disabled(leaver_id, true)))],
  }
}
