// The example in README.md, step by step. Change the two together.
import test_tabs { BrowserTab, open_tab }
import server/scenarios
import ./main { play }
import ./helpers/tabs { on_screen }
import ./helpers/users { sign_in_by_form }

fn receive(tab: BrowserTab, number: Str, amount: Int) {
  tab.click("Receive from Apartment {number}")
  tab.type("Amount in pounds", "{amount}")
  tab.click("Record it")
}

test "the example in README.md runs as shown" with scenarios, test_tabs {
  play(() => {
    tab = open_tab("/")
    sign_in_by_form(tab, "hoda", "a-password")

    for step in ["Building", "Add floors"] { tab.click(step) }
    expect tab.value("Lowest floor") == "0"
    tab.type("Highest floor", "3")
    tab.type("Apartments on each floor", "1")
    tab.click("Add apartments")
    expect on_screen(tab, "td strong") == ["G1", "101", "201", "301"]

    for step in ["Repairs", "New repair"] { tab.click(step) }
    tab.type("What needs fixing?", "New motor")
    tab.type("Price in pounds", "1000")
    tab.click("Divide it and save")
    expect on_screen(tab, ".amount").reversed() == ["100", "200", "300", "400"]
    expect on_screen(tab, ".headline") == ["EGP 1,000 still needed"]

    receive(tab, "G1", 400)
    expect on_screen(tab, ".headline") == ["EGP 600 still needed"]
    for number in ["101", "201"] { receive(tab, number, 300) }
    expect on_screen(tab, ".headline") == ["Fully funded"]
    expect on_screen(tab, ".badges")
      == ["Covering EGP 300", "Covering EGP 100", "Settled", "Owes EGP 400"]

    receive(tab, "301", 200)
    expect on_screen(tab, ".badges")[..2] == ["Hand back EGP 150", "Hand back EGP 50"]

    tab.click("Repay Apartment G1")
    expect tab.value("Amount in pounds") == "150"
    tab.click("Record it")
    expect on_screen(tab, ".badges")[0] == "Covering EGP 150"
    tab.click("Cash box")
    expect on_screen(tab, ".cash-total dd") == ["EGP 1,050"]
  })
}
