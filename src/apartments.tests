import server/scenarios
import ./account { joined, signed_in }
import ./main { play }

with scenarios

test "a new building has no apartments, and only a treasurer can ask" {
  play(() => {
    expect signed_in("hoda").send(Server.apartments.list()).is_empty()
    expect joined("amr").send(Server.apartments.list()) fails e and e.kind is :forbidden
  })
}
