// These read back the figures on the screens. In the small tower, the motor's shares are 100, 200,
// 300 and 400.
import test_tabs
import test_tabs { css }
import server/scenarios { becomes_true }
import ./main { play }
import ./repairs { Details }
import ./helpers/actions { offering, pay, repay }
import ./helpers/motors { add_motor, covered_motor, small_tower }
import ./helpers/tabs { on_screen }
import ./helpers/users { resident }

with scenarios, test_tabs

test "everyone sees what's still needed, and it follows the treasurer's entries" {
  play(() => {
    hoda = small_tower()
    (motor, amr, mona) = (add_motor(hoda), resident("amr", ["101"]), resident("mona", ["301"]))
    tab = mona.open_tab("/repairs/{motor}")
    expect on_screen(tab, ".headline") == ["EGP 1,000 still needed"]
    expect on_screen(tab, ".floors li") == ["3 301 400", "2 201 300", "1 101 200", "G G1 100"]
    expect on_screen(tab, ".window.own") == ["301"]

    pay(hoda, motor, "G1", 350)
    amr.send(offering(amr, motor, 120))
    expect becomes_true(
      15s,
      () => on_screen(tab, ".totals dd") == ["EGP 100", "EGP 250", "EGP 120"],
    )
    expect on_screen(tab, ".headline") == ["EGP 650 still needed"]
      and on_screen(tab, ".car") == ["35%"]
    expect on_screen(tab, ".meter-caption span")
      == ["EGP 350 received of EGP 1,000", "EGP 120 more offered"]
    for (part, width) in [("shares", "10%"), ("covered", "25%"), ("offered", "12%")] {
      expect tab.attribute(css(".meter .{part}"), "style")?.contains(width) == true
    }
  })
}

test "a funded repair shows how much of the extra has been made up" {
  play(() => {
    hoda = small_tower()
    motor = covered_motor(hoda)
    pay(hoda, motor, "301", 120)
    repay(hoda, motor, "G1", 90)
    tab = resident("amr", ["201"]).open_tab("/repairs/{motor}")
    expect on_screen(tab, ".headline") == ["Fully funded"] and on_screen(tab, ".car") == ["100%"]
    expect on_screen(tab, ".totals dd") == ["EGP 720", "EGP 280", "EGP 90"]
    expect tab.attribute(css(".meter .covered"), "style")?.contains("28%") == true
    expect on_screen(tab, ".repaying")
      == ["Neighbors covered EGP 400 for others. Late payments have made up EGP 120 of it."]
  })
}

test "the first screen puts repairs that need money first, with the resident's part in each" {
  play(() => {
    hoda = small_tower()
    tab = resident("amr", ["101"]).open_tab("/")
    expect tab.is_visible("No repairs yet")

    pump = hoda.send(Server.repairs.add(Details { title: "Pump", work: :water, price: 600 }))
    pay(hoda, pump, "101", 40)
    pay(hoda, covered_motor(hoda), "301", 120)
    lamp = hoda.send(Server.repairs.add(Details { title: "Lamp", work: :other, price: 4 }))
    for number in ["G1", "101", "201", "301"] { pay(hoda, lamp, number, 1) }
    hoda.send(Server.repairs.set_fixed(lamp, true))
    tab.reload()
    expect on_screen(tab, "hgroup p") == ["The building still needs EGP 560."]
    expect on_screen(tab, ".repair-card h2") == ["Pump", "New motor"]
    expect on_screen(tab, ".your-part")
      == ["You owe EGP 110", "EGP 100 is coming back to you", "You're settled"]
    expect on_screen(tab, ".past a") == ["Lamp"]
  })
}

test "a statement adds up an owner's apartments across repairs, and lists only their receipts" {
  play(() => {
    hoda = small_tower()
    tab = resident("amr", ["G1", "301"]).open_tab("/statement")
    expect on_screen(tab, ".own-totals dd") == ["EGP 0", "EGP 0", "EGP 0"]
    expect tab.is_visible("No money has been recorded yet.")

    motor = covered_motor(hoda)
    pay(hoda, motor, "301", 120)
    repay(hoda, motor, "G1", 70)
    _ = hoda.send(Server.repairs.add(Details { title: "Pump", work: :water, price: 600 }))
    tab.reload()
    expect on_screen(tab, ".own-totals dd") == ["EGP 580", "EGP 20", "EGP 210"]
    expect on_screen(tab, ".shares-table tbody tr") == [
      "Pump Apartment G1 EGP 150 – EGP 150 – –",
      "Pump Apartment 301 EGP 150 – EGP 150 – –",
      "New motor Apartment G1 EGP 100 EGP 400 – EGP 70 EGP 230",
      "New motor Apartment 301 EGP 400 EGP 120 EGP 280 – –",
    ]
    expect on_screen(tab, ".entries tbody td:last-child") == ["EGP 70", "EGP 120", "EGP 400"]
    tab.click("Repairs")
    expect on_screen(tab, ".own-totals dd") == ["EGP 580", "EGP 20", "EGP 210"]
  })
}

test "a resident switches to Arabic, and is refused in Arabic too" {
  play(() => {
    motor = add_motor(small_tower())
    tab = resident("amr", ["101"]).open_tab("/repairs/{motor}")
    tab.click("العربية")
    expect on_screen(tab, ".own-share dt") == ["حصتك", "دفعت", "المتبقي عليك"]
    tab.type("الزيادة بالجنيه", "٩٠٠")
    tab.click("اعرض الزيادة")
    expect tab.is_visible("المطلوب 800 جنيه فقط فوق حصتك وعروض جيرانك.")
    expect test_tabs.open_tab("/", browser: "visitor").is_visible("العربية")
    tab.click("English")
    expect tab.is_visible("Your share")
  })
}
