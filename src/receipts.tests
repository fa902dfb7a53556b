// Whose name is on a receipt.
import calls { Edit }
import random
import server/scenarios { TestClient, kill, start }
import ./homes { resident }
import ./ledger { Line, pay, return_surplus, voiding }
import ./main { play }
import ./people { invited }
import ./repairs { add_motor, small_tower }
import ./account

with scenarios

fn rename(client: TestClient, name: Str) {
  _ = client.send(Server.account.rename(Edit.of(client.send(Server.account.me()).name, name)))
}

test "a treasurer who renames herself is still the one who took the money" {
  play(() => {
    hoda = small_tower()
    (motor, amr) = (add_motor(hoda), resident("amr", ["101"]))
    rename(hoda, "Hoda")
    pay(hoda, motor, "101", 600)
    rename(hoda, "Samir")
    expect amr.send(Server.ledger.own()).map(it => it.recorded_by) == ["Hoda"]
  })
}

type Step = pay | hand_back | void | rename | restart

test "a receipt keeps the names that its treasurers had, whatever happens afterward" (seed: u32) {
  var rng = random.new(seed)
  play(() => {
    treasurers = [small_tower(), invited("sami", :treasurer).0]
    (motor, amr) = (add_motor(treasurers[0]), resident("amr", ["101"]))
    pay(treasurers[0], motor, "101", 5_000)
    var names: List<Text> = ["Treasurer", "sami"]
    var expected: List<Text> = ["Treasurer"]  // newest first
    var voided = Set<Int>()
    for turn in 0..30 {
      who = rng.below(2)
      match Step.all[rng.below(Step.all.size)] {
        :pay => {
          pay(treasurers[who], motor, "101", 10)
          expected.insert(0, names[who])
        }
        :hand_back => {
          return_surplus(treasurers[who], motor, "101", 10)
          expected.insert(0, names[who])
        }
        :void => {
          at = rng.below(expected.size)
          if at == expected.size - 1 or not voided.add(expected.size - at) { continue }
          treasurers[who].send(voiding(treasurers[who], motor, at))
        }
        :rename => {
          names[who] = if rng.below(3) == 0 { copy names[1 - who] } else { "Name {turn}" }
          rename(treasurers[who], names[who])
        }
        :restart => {
          kill()
          start([])
        }
      }

      lines = amr.send(Server.ledger.own())
      expect lines.map(it => it.recorded_by) == expected
      expect treasurers[1 - who].send(Server.ledger.of_repair(motor)) == lines
    }
  })
}
