import test_tabs { css }
import server/scenarios { becomes_true }
import ./account
import ./apartments
import ./ledger
import ./main { play }
import ./people
import ./repairs
import ./helpers/actions { pay }
import ./helpers/figures { listed }
import ./helpers/motors { add_motor, small_tower }
import ./helpers/users { id_of, invited, joined, resident, signed_in }

with scenarios

test "a newcomer sees nothing of the building until they're given an apartment" with test_tabs {
  play(() => {
    hoda = signed_in("hoda")
    hoda.send(Server.apartments.add_floors(1, 1, 2))
    tab = joined("amr").open_tab("/")
    tab.type("Your apartment", "102, by the stairs")
    tab.click("Tell the treasurer")
    expect tab.has_text(css("[role=status]", showing: "treasurer"), "“102, by the stairs”")

    office = hoda.open_tab("/people")
    expect office.is_visible("Says: “102, by the stairs”")
    expect office.texts(css("nav .count")) == ["1"]
    office.click("Let amr in")
    office.type("Their apartments", "102")
    office.click(css("[role=option]"))
    office.click("Save")
    expect office.has_text(css("li", showing: "amr"), "Apartment 102")
    expect not office.is_visible("Waiting to be let in") and office.count(css("nav .count")) == 0
    expect becomes_true(15s, () => tab.is_visible("Your menu"))
  })
}

test "nobody gives themselves an apartment" {
  play(() => {
    (hoda, amr) = (signed_in("hoda"), joined("amr"))
    hoda.send(Server.apartments.add_floors(1, 1, 1))
    moving_in = Server.homes.assign(id_of(hoda, "amr"), Seen.of([]), [listed(hoda, "101").id])
    expect amr.send(moving_in) fails e and e.kind is :forbidden
    expect amr.send(Server.account.me()) fails e and e.kind is :forbidden
  })
}

test "an apartment isn't removed while someone has it, and they lose access when they leave" {
  play(() => {
    hoda = signed_in("hoda")
    hoda.send(Server.apartments.add_floors(1, 1, 1))
    (amr, home) = (resident("amr", ["101"]), listed(hoda, "101"))
    expect hoda.send(Server.apartments.remove(Seen.of(home))) fails e and e.kind is :invalid

    expect hoda.send(Server.homes.assign(id_of(hoda, "amr"), Seen.of([]), [])) fails e
      and e.code == "changed_elsewhere"
    hoda.send(Server.homes.assign(id_of(hoda, "amr"), Seen.of([home.id]), []))
    expect amr.send(Server.account.me()) fails e and e.kind is :forbidden
    hoda.send(Server.apartments.remove(Seen.of(home)))
  })
}

test "an apartment that's given twice counts once, and one that doesn't exist is refused" {
  play(() => {
    hoda = small_tower()
    pay(hoda, add_motor(hoda), "101", 200)
    expect resident("amr", ["101", "101"]).send(Server.ledger.own()).size == 1

    (mal, id) = invited("mal")
    expect hoda.send(Server.homes.assign(id, Seen.of([]), ["gone"])) fails e
      and e.kind is :not_found
    expect mal.send(Server.repairs.list()) fails e and e.kind is :forbidden
  })
}

test "withdrawing an invitation frees the apartment that came with it" {
  play(() => {
    hoda = small_tower()
    home = listed(hoda, "101")
    hoda.send(Server.people.invite("amr", "amr@example.com", :resident, apartment_ids: [home.id]))
    expect hoda.send(Server.apartments.remove(Seen.of(home))) fails e and e.kind is :invalid
    hoda.send(Server.people.withdraw(id_of(hoda, "amr")))
    hoda.send(Server.apartments.remove(Seen.of(home)))
  })
}

test "inviting someone again leaves them the apartment that they were given" with test_tabs {
  play(() => {
    hoda = small_tower()
    home = listed(hoda, "101")
    hoda.send(Server.people.invite("amr", "amr@example.com", :resident, apartment_ids: [home.id]))
    office = hoda.open_tab("/people")
    office.click("Invite someone")
    office.type("Their name", "amr")
    office.type("Their email", "amr@example.com")
    office.click("Send invitation")
    expect not office.is_visible("Send invitation")
    expect office.has_text(css("li", showing: "amr"), "Apartment 101")
  })
}

test "a newcomer's message stays if the treasurer saves without choosing an apartment"
    with test_tabs {
  play(() => {
    office = small_tower().open_tab("/people")
    joined("amr").send(Server.homes.request("101, by the stairs"))
    office.reload()
    office.click("Let amr in")
    office.click("Save")
    expect office.is_visible("Says: “101, by the stairs”")
    expect office.texts(css("nav .count")) == ["1"]
  })
}
