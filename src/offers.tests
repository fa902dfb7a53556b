import tasks
import test_tabs { css }
import server/scenarios { wait }
import ./main { play }
import ./repairs
import ./helpers/actions { closing, no_form, offering, open_offer, pay, repay, voiding }
import ./helpers/figures { account_of, needed, totals_of }
import ./helpers/motors { add_motor, covered_motor, small_tower }
import ./helpers/tabs { on_screen }
import ./helpers/users { resident }

with scenarios

test "an offer isn't money, and shrinks as its extra is paid" {
  play(() => {
    hoda = small_tower()
    (motor, amr) = (add_motor(hoda), resident("amr", ["101"]))
    amr.send(offering(amr, motor, 300))
    expect (needed(amr, motor), totals_of(amr, motor).offered) == (1_000, 300)
    pay(hoda, motor, "101", 320)
    expect (needed(amr, motor), totals_of(amr, motor).offered) == (680, 180)
    amr.send(offering(amr, motor, 50))
    expect account_of(hoda, motor, "101").offered == 50
  })
}

test "voiding extra from before an offer leaves the offer as it was typed, until that's paid" {
  play(() => {
    hoda = small_tower()
    (motor, amr) = (add_motor(hoda), resident("amr", ["101"]))
    pay(hoda, motor, "101", 900)
    amr.send(offering(amr, motor, 50))
    hoda.send(voiding(hoda, motor, 0))
    expect totals_of(amr, motor).offered == 50
    pay(hoda, motor, "101", 230)
    expect totals_of(amr, motor).offered == 20
  })
}

test "voiding extra that was paid toward an offer opens that much of it again" {
  play(() => {
    hoda = small_tower()
    (motor, amr) = (add_motor(hoda), resident("amr", ["101"]))
    pay(hoda, motor, "101", 500)
    amr.send(offering(amr, motor, 50))
    pay(hoda, motor, "101", 80)
    expect totals_of(amr, motor).offered == 0
    hoda.send(voiding(hoda, motor, 0))
    expect totals_of(amr, motor).offered == 50
  })
}

test "an offer that wasn't paid lapses when the repair is funded, and earns nothing" {
  play(() => {
    hoda = small_tower()
    (motor, amr) = (add_motor(hoda), resident("amr", ["101"]))
    amr.send(offering(amr, motor, 300))
    pay(hoda, motor, "G1", 1_000)
    pay(hoda, motor, "301", 400)
    account = account_of(hoda, motor, "101")
    expect (account.offered, account.ready, account.awaited) == (0, 0, 0)
    expect amr.send(offering(amr, motor, 1)) fails e and e.message.contains("already fully funded")
  })
}

test "an offer can't be more than is needed, but can always be lowered" {
  play(() => {
    hoda = small_tower()
    (motor, amr, mona) = (add_motor(hoda), resident("amr", ["101"]), resident("mona", ["201"]))
    expect amr.send(offering(amr, motor, 801)) fails e and e.message.starts_with("Only EGP 800 ")
    amr.send(offering(amr, motor, 500))
    amr.send(offering(amr, motor, 800))  // Their own offer doesn't count against them.
    expect mona.send(offering(mona, motor, 1)) fails e and e.message.contains("already cover")
    pay(hoda, motor, "301", 400)
    amr.send(offering(amr, motor, 700))
  })
}

test "of two neighbors who offer to close the gap at once, one is told that it's covered" {
  play(() => {
    motor = add_motor(small_tower())
    both = [resident("amr", ["101"]), resident("mona", ["201"])]
    offers = both.map(it => offering(it, motor, 700))
    replies = simulate(only: [], () => tasks.map_index(2, i => both[i].post_call(offers[i])))
    expect replies.count(reply => reply.status() == 200) == 1
      and totals_of(both[0], motor).offered == 700
  })
}

test "only its apartment makes an offer, and only they or a treasurer withdraw it" {
  play(() => {
    hoda = small_tower()
    (motor, amr, mona) = (add_motor(hoda), resident("amr", ["101"]), resident("mona", ["201"]))
    for other in [copy mona, copy hoda] {
      expect other.send(offering(amr, motor, 100)) fails e and e.kind is :forbidden
    }

    for allowed in [copy amr, copy hoda] {
      amr.send(offering(amr, motor, 100))
      withdrawing = Server.offers.withdraw(no_form, open_offer(amr, motor))
      expect mona.send(withdrawing) fails e and e.kind is :forbidden
      allowed.send(withdrawing)
      expect totals_of(mona, motor).offered == 0
    }
  })
}

test "two people in one apartment don't overwrite each other's offer unseen" {
  play(() => {
    motor = add_motor(small_tower())
    (amr, laila) = (resident("amr", ["101"]), resident("laila", ["101"]))
    (offer, withdrawal) =
      (offering(laila, motor, 50), Server.offers.withdraw(no_form, open_offer(laila, motor)))
    amr.send(offering(amr, motor, 300))
    expect laila.send(offer) fails e and e.code == "changed_elsewhere"
    expect laila.send(withdrawal) fails e and e.code == "changed_elsewhere"
  })
}

// ## Through the page

test "a resident offers too much, then less, changes it and takes it back" with test_tabs {
  play(() => {
    motor = add_motor(small_tower())
    tab = resident("amr", ["101"]).open_tab("/repairs/{motor}")
    expect on_screen(tab, ".own-share dd") == ["EGP 200", "EGP 0", "EGP 200"]
    expect on_screen(tab, ".offer small") == ["Up to EGP 800, on top of your share."]
    tab.type("Extra, in pounds", "900")
    tab.click("Offer extra")
    expect tab.has_text(css(".field-error"), "Only EGP 800 more is needed")
    tab.type("Extra, in pounds", "300")
    tab.click("Offer extra")
    expect on_screen(tab, ".offer h3") == ["You've offered EGP 300 extra"]
    tab.click("Change offer")
    tab.type("Extra, in pounds", "250")
    tab.click("Offer extra")
    expect on_screen(tab, ".totals dd") == ["EGP 0", "EGP 0", "EGP 250"]
    tab.click("Take it back")
    expect on_screen(tab, ".totals dd") == ["EGP 0", "EGP 0", "EGP 0"]
  })
}

test "a canceled repair shows each resident their refund, and takes no offers" with test_tabs {
  play(() => {
    hoda = small_tower()
    (motor, amr) = (covered_motor(hoda), resident("amr", ["G1"]))
    hoda.send(Server.repairs.cancel(closing(hoda, motor)))
    repay(hoda, motor, "G1", 150)
    tab = amr.open_tab("/repairs/{motor}")
    expect on_screen(tab, ".own-share dd") == ["EGP 400", "EGP 150", "EGP 250"]
    expect amr.send(offering(amr, motor, 1)) fails e and e.message == "This repair was canceled."
  })
}

test "someone who paid extra watches it come back as a latecomer pays" with test_tabs {
  play(() => {
    hoda = small_tower()
    motor = covered_motor(hoda)
    (amr, late) = (
      resident("amr", ["G1"]).open_tab("/repairs/{motor}"),
      resident("mona", ["301"]).open_tab("/repairs/{motor}"),
    )
    expect on_screen(amr, ".coming-back h3") == ["You covered EGP 300 for your neighbors"]
    expect on_screen(amr, ".coming-back dd") == ["EGP 0", "EGP 0", "EGP 300"]
    expect late.has_text(css(".own-account"), "Your neighbors covered your share")
    expect not late.is_visible("Offer extra")

    pay(hoda, motor, "301", 150)
    repay(hoda, motor, "G1", 100)
    wait(15s)
    expect on_screen(amr, ".coming-back dd") == ["EGP 100", "EGP 12", "EGP 188"]
    expect on_screen(late, ".own-share dd") == ["EGP 400", "EGP 150", "EGP 250"]
  })
}
