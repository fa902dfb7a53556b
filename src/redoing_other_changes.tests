// The forms and buttons that aren't about money, once a change just like their own has been left in
// doubt, and then undone. redoing_money.tests has those for money and offers.
import calls { Edit, Seen }
import test_tabs { BrowserTab, css }
import server/scenarios { TestClient, wait }
import ./account
import ./apartments { BuildingDetails, Details }
import ./homes
import ./main { play }
import ./people
import ./repairs
import ./helpers/actions { closing }
import ./helpers/figures { listed }
import ./helpers/motors { funded_motor, small_tower }
import ./helpers/tabs { press_unanswered }
import ./helpers/users { id_of, rename, resident }

with scenarios, test_tabs

type Change =
  | add_floor
  | add_apartment
  | edit_apartment
  | name_building
  | invite
  | give_apartment
  | promote
  | disable
  | rename
  | add_repair
  | edit_repair
  | mark_fixed

// The buttons that open it from the list of repairs, the fields to fill in, and what sends it.
table steps(change: Change) -> (List<Text>, List<(Text, Text)>, Text) {
  :add_floor      => (
    ["Building", "Add floors"],
    [("Lowest floor", "4"), ("Highest floor", "4"), ("Apartments on each floor", "1")],
    "Add apartments",
  )
  :add_apartment  => (
    ["Building", "Add one apartment"],
    [("Number", "401"), ("Floor (0 is the ground)", "4")],
    "Save",
  )
  :edit_apartment => (["Building", "Edit Apartment G1"], [("Owner's name", "Mona")], "Save")
  :name_building  => (["Building"], [("Building's name", "Nile Tower")], "Save details")
  :invite         => (
    ["People", "Invite someone"],
    [("Their name", "bo"), ("Their email", "bo@example.com")],
    "Send invitation",
  )
  :give_apartment => (["People", "More for amr", "Choose apartments"], [("Their apartments", "201")], "Save")
  :promote        => (["People", "More for amr", "Make treasurer"], [], "Hand them the books")
  :disable        => (["People", "More for amr"], [], "Disable account")
  :rename         => (["Your menu", "Name and password"], [("Name", "Hoda")], "Change name")
  :add_repair     => (
    ["New repair"],
    [("What needs fixing?", "Pump"), ("Price in pounds", "400")],
    "Divide it and save",
  )
  :edit_repair    => (["New motor", "Manage", "Edit repair"], [("What needs fixing?", "Cable")], "Save")
  :mark_fixed     => (["New motor"], [], "Mark as fixed")
}

fn undo(hoda: TestClient, motor: Str, made: Change) {
  match made {
    :add_floor | :add_apartment => hoda.send(Server.apartments.remove(Seen.of(listed(hoda, "401"))))
    :edit_apartment => {
      found = listed(hoda, "G1")
      emptied = Edit.of(found.details, Details { ..found.details, owner: "" })
      _ = hoda.send(Server.apartments.update(found.id, emptied))
    }
    :name_building => {
      named = hoda.send(Server.apartments.building())
      renamed = Edit.of(named, BuildingDetails { ..named, name: "Our Tower" })
      _ = hoda.send(Server.apartments.update_building(renamed))
    }
    :invite => hoda.send(Server.people.withdraw(id_of(hoda, "bo")))
    :give_apartment => {
      amr = copy hoda.send(Server.people.list())[1]
      hoda.send(Server.homes.assign(amr.id, Seen.of(amr.apartment_ids), [listed(hoda, "101").id]))
    }
    :promote => hoda.send(Server.people.set_role(id_of(hoda, "amr"), :resident))
    :disable => hoda.send(Server.people.set_disabled(id_of(hoda, "amr"), false))
    :rename => rename(hoda, "Treasurer")
    :add_repair => {
      pump = copy hoda.send(Server.repairs.list())[0].id
      hoda.send(Server.repairs.cancel(closing(hoda, pump)))
    }
    :edit_repair => {
      details = hoda.send(Server.repairs.one(motor)).details
      renamed = Edit.of(details, repairs.Details { ..details, title: "New motor" })
      _ = hoda.send(Server.repairs.update(motor, renamed))
    }
    :mark_fixed => hoda.send(Server.repairs.set_fixed(motor, false))
  }
}

// All that those can change, apart from ids.
fn everything(hoda: TestClient) -> List<Text> {
  people = hoda.send(Server.people.list())
    .map(it => "{it.name} {it.role.name} {it.is_disabled} {it.apartment_ids.size}")
  homes = hoda.send(Server.apartments.list()).map(it => "{it.details.number} {it.details.owner}")
  works = hoda.send(Server.repairs.list())
    .filter(it => it.stage is not :canceled)
    .map(it => "{it.details.title} {it.stage.name}")
  people + homes + works + [hoda.send(Server.account.me()).building]
}

fn fill_in(tab: BrowserTab, change: Change) -> Text {
  (openers, fields, button) = steps(change)
  if tab.count(css("dialog")) > 0 { tab.click("Cancel") }

  // A form that's part of a screen only starts afresh once they've left that.
  must_leave = change is :name_building | :rename | :add_repair | :edit_repair
  if must_leave { tab.click("Repairs") }
  for opener in openers[if tab.address() == "/" { 0 } else { 1 }..] { tab.click(opener) }
  for (label, text) in fields { tab.type(label, text) }
  if change is :give_apartment { tab.click(css("[role=option]")) }
  button
}

test "a change is saved each time that it's made afresh" {
  set_time_limit(2m)
  play(() => {
    hoda = small_tower()
    (motor, _) = (funded_motor(hoda), resident("amr", ["101"]))
    (change, before, tab) =
      (Change.all[each(0..Change.all.size)], everything(hoda), hoda.open_tab("/"))
    press_unanswered(tab, fill_in(tab, change))
    once = everything(hoda)
    undo(hoda, motor, change)
    expect once != before and everything(hoda) == before

    wait(20s)
    tab.click(fill_in(tab, change))
    expect everything(hoda) == once
  })
}
