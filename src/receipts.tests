// Whose name is on a receipt.
import random
import test_tabs
import server/scenarios { kill, start, wait }
import ./ledger
import ./main { play }
import ./helpers/actions { pay, return_surplus, voiding }
import ./helpers/motors { add_motor, small_tower }
import ./helpers/tabs { on_screen }
import ./helpers/users { invited, rename, resident }

with scenarios

test "a treasurer who renames herself is still the one who took the money" {
  play(() => {
    hoda = small_tower()
    (motor, amr) = (add_motor(hoda), resident("amr", ["101"]))
    rename(hoda, "Hoda")
    pay(hoda, motor, "101", 600)
    rename(hoda, "Samir")
    expect amr.send(Server.ledger.own()).map(it => it.recorded_by) == ["Hoda"]
  })
}

test "a voided receipt says who recorded it, who voided it and when" with test_tabs {
  play(() => {
    (hoda, (sami, _)) = (small_tower(), invited("sami", :treasurer))
    (motor, amr) = (add_motor(hoda), resident("amr", ["101"]))
    rename(hoda, "Hoda")
    rename(sami, "Sami")
    pay(hoda, motor, "101", 200)
    wait(24h)
    sami.send(voiding(sami, motor, 0))
    rename(hoda, "Samir")
    rename(sami, "Nadia")
    kill()
    start([])

    receipt = "Mar 1, 2027 by Hoda Paid in · Cash Voided by Sami on Mar 2, 2027: A slip EGP 200"
    expect on_screen(amr.open_tab("/statement"), ".entries tbody tr")
      == ["New motor Apartment 101 {receipt}"]
    for treasurer in [copy hoda, copy sami] {
      tab = treasurer.open_tab("/repairs/{motor}")
      tab.click("Money recorded")
      expect on_screen(tab, ".entries tbody tr") == ["101 {receipt}"]
    }
  })
}

type Step = pay | hand_back | void | rename | restart

test "a receipt keeps the names that its treasurers had, whatever happens afterward" (seed: u32) {
  var rng = random.new(seed)
  play(() => {
    treasurers = [small_tower(), invited("sami", :treasurer).0]
    (motor, amr) = (add_motor(treasurers[0]), resident("amr", ["101"]))
    pay(treasurers[0], motor, "101", 5_000)
    var names: List<Text> = ["Treasurer", "sami"]

    // Who recorded each entry, and who voided it, newest first.
    var expected: List<(Text, Text?)> = [("Treasurer", none)]
    for turn in 0..30 {
      who = rng.below(2)
      match Step.all[rng.below(Step.all.size)] {
        :pay => {
          pay(treasurers[who], motor, "101", 10)
          expected.insert(0, (names[who], none))
        }
        :hand_back => {
          return_surplus(treasurers[who], motor, "101", 10)
          expected.insert(0, (names[who], none))
        }
        :void => {
          at = rng.below(expected.size)
          if at == expected.size - 1 or expected[at].1 is not none { continue }
          treasurers[who].send(voiding(treasurers[who], motor, at))
          expected[at].1 = names[who]
        }
        :rename => {
          names[who] = if rng.below(3) == 0 { copy names[1 - who] } else { "Name {turn}" }
          rename(treasurers[who], names[who])
        }
        :restart => {
          kill()
          start([])
        }
      }

      lines = amr.send(Server.ledger.own())
      expect lines.map(it => (it.recorded_by, it.voided?.name)) == expected
      expect treasurers[1 - who].send(Server.ledger.of_repair(motor)) == lines
    }
  })
}
