import calls { Edit, Seen }
import time
import server/scenarios { TestClient, anonymous, wait }
import ./account { joined, signed_in }
import ./apartments
import ./apartments { listed }
import ./homes { resident }
import ./main { play }

with scenarios

// Sets up G1, 101, 201 and 301, and returns the treasurer.
pub fn small_tower() -> TestClient {
  hoda = signed_in("hoda")
  hoda.send(Server.apartments.add_floors(0, 3, 1))
  hoda
}

// In the small tower, the shares of this are 100, 200, 300 and 400.
pub fn add_motor(treasurer: TestClient) -> Text {
  treasurer.send(Server.repairs.add(Details { title: "New motor", price: 1_000 }))
}

fn share_amounts(client: TestClient, id: Str) -> List<Int> {
  client.send(Server.repairs.one(id)).summary.shares.map(share => share.amount)
}

pub fn march(day: Int) -> time.Date { time.Date.of(2027, 3, day) else panic("that's a date") }

test "a resident sees every share, and the accounts of just their own apartments" {
  play(() => {
    motor = add_motor(small_tower())
    amr = resident("amr", ["301", "101"])
    expect share_amounts(amr, motor) == [100, 200, 300, 400]
    own = copy amr.send(Server.repairs.one(motor)).summary.own
    expect own.map(account => (account.number, account.unpaid)) == [("101", 200), ("301", 400)]
  })
}

test "only a treasurer enters a repair, and only neighbors see one" {
  play(() => {
    motor = add_motor(small_tower())
    expect add_motor(resident("amr", ["101"])) fails e and e.kind is :forbidden
    expect joined("mal").send(Server.repairs.one(motor)) fails e and e.kind is :forbidden
    expect anonymous().send(Server.repairs.list()) fails e and e.kind is :signed_out
  })
}

test "a repair needs apartments to share it" {
  play(() => {
    expect add_motor(signed_in("hoda")) fails e and e.message.contains("Add the apartments first")
  })
}

test "changing the building only changes the shares of later repairs" {
  play(() => {
    hoda = small_tower()
    earlier = add_motor(hoda)
    (ground, top) = (listed(hoda, "G1"), listed(hoda, "301"))
    left_out = apartments.Details { ..ground.details, is_left_out: true }
    _ = hoda.send(Server.apartments.update(ground.id, Edit.of(ground.details, left_out)))
    moved = apartments.Details { ..top.details, floor: 4 }
    _ = hoda.send(Server.apartments.update(top.id, Edit.of(top.details, moved)))
    expect share_amounts(hoda, add_motor(hoda)) == [200, 300, 500]
    expect share_amounts(hoda, earlier) == [100, 200, 300, 400]
    expect hoda.send(Server.apartments.remove(Seen.of(listed(hoda, "G1")))) fails e
      and e.message.contains("has a share in a repair")
  })
}

test "a date passes at midnight in Cairo, and one that has passed is refused" {
  play(() => {
    hoda = small_tower()
    adding = Server.repairs.add(Details { title: "Pump", price: 400, pay_by: march(1) })
    pump = hoda.send(adding)
    wait(12h + 50m)  // It's now 23:50 in Cairo.
    expect not hoda.send(Server.repairs.one(pump)).is_overdue
    wait(20m)
    expect hoda.send(Server.repairs.one(pump)).is_overdue
    expect hoda.send(adding) fails e and e.message == "That date has already passed."
  })
}
