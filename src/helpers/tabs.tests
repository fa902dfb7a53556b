// Working a page.
import test_server { every_time }
import test_tabs { BrowserTab, css }
import server/scenarios { TestClient, wait }

// The text of each match, with a plain space after each "EGP".
pub fn on_screen(tab: BrowserTab, selector: Str) -> List<Text> {
  tab.texts(css(selector)).map(text => text.replace("\u{a0}", " "))
}

pub fn open_record(treasurer: TestClient, repair_id: Str) -> BrowserTab {
  tab = treasurer.open_tab("/repairs/{repair_id}")
  tab.click("Money recorded")
  tab
}

// Fills in the form that revises a price.
pub fn open_revision(treasurer: TestClient, repair_id: Str, price: Int) -> BrowserTab {
  tab = treasurer.open_tab("/repairs/{repair_id}")
  tab.click("Manage")
  tab.click("Revise the price")
  tab.type("New price in pounds", "{price}")
  tab.type("Why has it changed?", "New cables too")
  tab
}

// From now on its calls are saved, and it isn't told. With `only`, that's just the requests whose
// address has that in it.
pub fn lose_replies(tab: BrowserTab, only: Str = "") {
  tab.set_network(:lost_reply(every_time), only: only)
}

// What this press sends is saved, and they're only told that it may have been. The network is back
// after `outage`.
pub fn press_unanswered(tab: BrowserTab, button: Str, outage: Duration = 45s, only: Str = "") {
  lose_replies(tab, only: only)
  tab.click(button)
  wait(outage)
  tab.set_network(:ok)
}

// Leaves a form locked, with the amount that it suggests saved. For 101's payment, that's 200.
pub fn leave_locked(tab: BrowserTab, opener: Str = "Receive from Apartment 101") {
  tab.click(opener)
  press_unanswered(tab, "Record it")
  expect tab.is_disabled("Amount in pounds") and tab.has_text(css("dialog"), "Press again")
}

// Long waits are quicker in the background.
pub fn come_back_after(tab: BrowserTab, time: Duration) {
  tab.hide()
  wait(time)
  tab.show()
  wait(20s)
}
