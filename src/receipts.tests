// Whose name is on a receipt.
import calls { Edit }
import server/scenarios { TestClient }
import ./homes { resident }
import ./ledger { pay }
import ./main { play }
import ./repairs { add_motor, small_tower }
import ./account

with scenarios

fn rename(client: TestClient, name: Str) {
  _ = client.send(Server.account.rename(Edit.of(client.send(Server.account.me()).name, name)))
}

test "a treasurer who renames herself is still the one who took the money" {
  play(() => {
    hoda = small_tower()
    (motor, amr) = (add_motor(hoda), resident("amr", ["101"]))
    rename(hoda, "Hoda")
    pay(hoda, motor, "101", 600)
    rename(hoda, "Samir")
    expect amr.send(Server.ledger.own()).map(it => it.recorded_by) == ["Hoda"]
  })
}
