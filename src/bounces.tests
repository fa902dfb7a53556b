// A payment that bounces after the contractor has been paid from it. In the small tower, the
// motor's shares are 100, 200, 300 and 400.
import test_tabs { css }
import server/scenarios
import ./main { play }
import ./repairs
import ./helpers/actions { recording, spend, voiding }
import ./helpers/figures { account_of, accounts_of, cash_to_hold, needed }
import ./helpers/motors { funded_motor, small_tower }
import ./helpers/tabs { on_screen }

with scenarios

test "the money that replaces a bounced payment goes in as corrections, and then it's voided" {
  play(() => {
    hoda = small_tower()
    motor = funded_motor(hoda)
    expect hoda.send(recording(hoda, motor, "201", 450, is_correction: true)) fails e
      and e.message.starts_with("Only a payment can be a correction")
    hoda.send(Server.repairs.set_fixed(motor, true))
    spend(hoda, motor, 1_000)
    expect hoda.send(voiding(hoda, motor, 0)) fails e
      and e.message.contains("Record the money that replaces it as a correction, and then void")
    for number in ["201", "301"] {
      hoda.send(recording(hoda, motor, number, 450, is_correction: true))
    }

    hoda.send(voiding(hoda, motor, 2))
    expect hoda.send(Server.repairs.one(motor)).stage is :fixed and cash_to_hold(hoda) == 0
    accounts = accounts_of(hoda, motor)
    expect accounts.map(it => (it.unpaid, it.extra)) == [(0, 0), (200, 0), (0, 150), (0, 50)]
    expect accounts.all(it => it.surplus == 0 and it.ready == 0)
  })
}

test "so does one neighbor's, when the contractor has only had part" {
  play(() => {
    hoda = small_tower()
    motor = funded_motor(hoda)
    spend(hoda, motor, 400)
    hoda.send(recording(hoda, motor, "201", 900, is_correction: true))
    hoda.send(voiding(hoda, motor, 1))
    expect (account_of(hoda, motor, "201").extra, needed(hoda, motor), cash_to_hold(hoda))
      == (600, 0, 600)
  })
}

test "the treasurer follows the refusal's advice" with test_tabs {
  play(() => {
    hoda = small_tower()
    motor = funded_motor(hoda)
    spend(hoda, motor, 1_000)
    tab = hoda.open_tab("/repairs/{motor}")
    for is_replaced in [false, true] {
      tab.click("Money recorded")
      tab.click("Void EGP\u{a0}900 for Apartment 101")
      tab.type("What was wrong?", "It bounced")
      tab.click("Void it")
      if is_replaced { break }

      expect tab.has_text(css("dialog"), "as a correction, and then void")
      for step in ["Cancel", "Apartments", "Receive from Apartment 201"] { tab.click(step) }
      expect tab.has_text(css("dialog"), "or replacing one that has bounced")
      tab.type("Amount in pounds", "900")
      tab.click("This is a correction")
      tab.click("Record it")
    }

    tab.click("Apartments")
    expect on_screen(tab, ".badges")
      == ["Settled", "Owes EGP 200", "Covering EGP 600", "Owes EGP 400"]
  })
}

test "the advice and the form are in Arabic too" with test_tabs {
  play(() => {
    hoda = small_tower()
    motor = funded_motor(hoda)
    spend(hoda, motor, 1_000)
    tab = hoda.open_tab("/repairs/{motor}?lang=ar")
    tab.click(css(".accounts tbody tr:last-child button"))
    expect tab.has_text(css("dialog"), "أو لتعويض دفعة مرتجعة")
    tab.click("تراجع")
    tab.click(css("[role=tab]:last-child"))
    tab.click(css(".books .entries tbody tr:first-child button:last-child"))
    tab.type(css("dialog input"), "مرتجعة")
    tab.click(css("dialog .primary"))
    expect tab.has_text(css("dialog"), "دفعةَ تصحيح، ثم ألغِ هذا القيد")
  })
}
