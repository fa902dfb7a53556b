import test_tabs
import server/scenarios
import ./main { play }
import ./repairs { Details }
import ./helpers/actions { closing, pay, repay, return_surplus, spend }
import ./helpers/motors { covered_motor, small_tower }
import ./helpers/tabs { on_screen }
import ./helpers/users { resident }

with scenarios, test_tabs

test "the treasurer sees the cash to hold for each repair, and in all" {
  play(() => {
    hoda = small_tower()
    tab = hoda.open_tab("/")
    tab.click("Cash box")
    expect on_screen(tab, ".cash-total dd") == ["EGP 0"] and tab.is_visible("No repairs yet")

    motor = covered_motor(hoda)
    pay(hoda, motor, "301", 450)
    repay(hoda, motor, "G1", 100)
    return_surplus(hoda, motor, "301", 20)
    spend(hoda, motor, 700)
    pump = hoda.send(Server.repairs.add(Details { title: "Pump", price: 600 }))
    pay(hoda, pump, "101", 40)
    hoda.send(Server.repairs.cancel(closing(hoda, pump)))
    pay(hoda, pump, "201", 5)
    tab.reload()
    expect on_screen(tab, ".holdings tbody tr")
      == ["Pump EGP 40 EGP 5 EGP 45", "New motor EGP 600 EGP 30 EGP 630"]
    expect on_screen(tab, ".cash-total dd") == ["EGP 675"]
  })
}

test "a resident can't see the cash to hold" {
  play(() => {
    _ = covered_motor(small_tower())
    amr = resident("amr", ["101"])
    expect amr.send(Server.cash.to_hold()) fails e and e.kind is :forbidden
    expect not amr.open_tab("/").is_visible("Cash box")
    expect amr.open_tab("/cash").is_visible("You don't have permission to do that.")
  })
}
