import calls { Edit }
import test_tabs { css }
import server/scenarios { wait }
import ./apartments
import ./main { play }
import ./repairs { Details }
import ./helpers/actions { pay, repay }
import ./helpers/figures { listed }
import ./helpers/motors { covered_motor, march, small_tower }
import ./helpers/tabs { on_screen }
import ./helpers/users { resident }

with scenarios, test_tabs

test "the treasurer sees who owes and who is owed, across repairs, and copies a reminder" {
  play(() => {
    hoda = small_tower()
    tab = hoda.open_tab("/unpaid")
    expect tab.is_visible("Everyone has paid.")

    home = listed(hoda, "101")
    with_phone = apartments.Details { ..home.details, phone: "010 0123 4567" }
    _ = hoda.send(Server.apartments.update(home.id, Edit.of(home.details, with_phone)))
    motor = covered_motor(hoda)
    pay(hoda, motor, "301", 120)
    repay(hoda, motor, "101", 30)
    pump = hoda.send(Server.repairs.add(Details {
      title: "Pump",
      work: :water,
      price: 600,
      pay_by: march(1),
    }))

    for (number, amount) in [("G1", 150), ("101", 100), ("201", 150)] {
      pay(hoda, pump, number, amount)
    }

    wait(24h)
    tab.reload()
    expect on_screen(tab, ".stats dd") == ["2", "EGP 480", "EGP 90"]
    expect on_screen(tab, ".to-repay tbody tr") == ["G1 New motor EGP 90 EGP 90"]
    expect on_screen(tab, ".to-collect tbody tr") == [
      "301 New motor EGP 280 Pump EGP 150 Overdue EGP 430 Remind",
      "101 Pump EGP 50 Overdue EGP 50 Remind",
    ]

    tab.click("Remind Apartment 101")
    link = tab.attribute("Open in WhatsApp", "href") else ""
    expect link.starts_with("https://wa.me/201001234567?text=Hello%20from%20Our%20Tower")
    tab.click("Copy the message")
    expect tab.copied()?.ends_with("Apartment 101:\n• Pump: EGP\u{a0}50") == true
    tab.visit("/")
    expect on_screen(tab, ".treasurer-totals dd") == ["2", "EGP 480", "EGP 90"]
  })
}

test "once a date has passed, what's owed is overdue, and what's coming back isn't" {
  play(() => {
    hoda = small_tower()
    pump = hoda.send(Server.repairs.add(Details { title: "Pump", price: 1_000, pay_by: march(1) }))
    pay(hoda, pump, "301", 1_000)
    pay(hoda, pump, "201", 300)
    wait(24h)
    Outstanding { owing, to_repay } = hoda.send(Server.unpaid.list())
    expect owing.map(it => it.items[0].is_overdue) == [true, true]
    expect to_repay.map(it => it.items[0].is_overdue) == [false]
  })
}

test "a resident isn't offered the list, and is refused it" {
  play(() => {
    _ = covered_motor(small_tower())
    amr = resident("amr", ["101"])
    expect amr.send(Server.unpaid.list()) fails e and e.kind is :forbidden
    tab = amr.open_tab("/")
    expect on_screen(tab, "nav a") == ["Repairs", "My account"]
    tab.visit("/unpaid")
    expect tab.is_visible("You don't have permission to do that.")
    expect not tab.has_text(css("body"), "301")
  })
}
