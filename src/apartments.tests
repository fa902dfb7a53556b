import random
import test_tabs { css }
import server/scenarios { TestClient }
import ./main { play }
import ./helpers/figures { listed }
import ./helpers/users { joined, signed_in }

with scenarios

fn numbers(treasurer: TestClient) -> List<Text> {
  treasurer.send(Server.apartments.list()).map(it => Text(it.details.number))
}

test "a new building has no apartments, and only a treasurer can ask" {
  play(() => {
    expect numbers(signed_in("hoda")).is_empty()
    expect joined("amr").send(Server.apartments.list()) fails e and e.kind is :forbidden
  })
}

test "whole floors are numbered, and listed from the ground up" {
  play(() => {
    hoda = signed_in("hoda")
    hoda.send(Server.apartments.add_floors(9, 10, 1))
    hoda.send(Server.apartments.add_floors(0, 1, 2))
    expect numbers(hoda) == ["G1", "G2", "101", "102", "901", "1001"]
  })
}

test "floors that can't all be added aren't added at all" {
  play(() => {
    hoda = signed_in("hoda")
    hoda.send(Server.apartments.add_floors(2, 2, 1))
    expect hoda.send(Server.apartments.add_floors(0, 3, 1)) fails e and e.kind is :invalid
    expect hoda.send(Server.apartments.add_floors(5, 4, 1)) fails e and e.kind is :invalid
    expect hoda.send(Server.apartments.add_floors(3, 27, 20)) fails e
      and e.message == "A building can have up to 500 apartments."
    expect numbers(hoda) == ["201"]
  })
}

test "two apartments can't have the same number, in any case" {
  play(() => {
    hoda = signed_in("hoda")
    hoda.send(Server.apartments.add_floors(0, 0, 2))
    expect hoda.send(Server.apartments.add(Details { number: " g1", floor: 3 })) fails e
      and e.kind is :invalid

    Listed { id, details } = listed(hoda, "G2")
    renamed = Edit.of(details, Details { ..details, number: "G1" })
    expect hoda.send(Server.apartments.update(id, renamed)) fails e and e.kind is :invalid
  })
}

fn renumber(treasurer: TestClient, was: Str, number: Str) {
  Listed { id, details } = listed(treasurer, was)
  _ = treasurer.send(Server.apartments.update(id, Edit.of(details, Details { ..details, number })))
}

test "Arabic and Persian digits are the same digits, and are shown as they were typed" {
  play(() => {
    hoda = signed_in("hoda")
    hoda.send(Server.apartments.add_floors(0, 3, 1))
    for number in ["١٠١", "۱۰۱", "G١"] {
      expect hoda.send(Server.apartments.add(Details { number, floor: 1 })) fails e
        and e.message == "There's already an apartment {number}."
    }

    expect renumber(hoda, "201", "١٠١") fails e and e.message.starts_with("There's already")
    renumber(hoda, "101", "١٠١")
    hoda.send(Server.apartments.add(Details { number: "٤٠١", floor: 4 }))
    expect hoda.send(Server.apartments.add_floors(4, 4, 1)) fails e
      and e.message == "There's already an apartment 401."
    expect numbers(hoda) == ["G1", "١٠١", "201", "301", "٤٠١"]
  })
}

test "either of a pair that's already saved can be edited, but not given the other's number" {
  var db = State {}
  for number in ["101", "١٠١"] { db.apartments.insert(number, Apartment { number, floor: 1 }) }
  (id, other) = each(("101", "١٠١"), ("١٠١", "101"))
  for number in [id, "102"] { expect check_renumbering(db, id, id, number) succeeds }
  for number in [other, "۱۰۱"] { expect check_renumbering(db, id, id, number) fails _ }
}

const keyboards: List<List<Text>> = [
  ["0", "1", "2", "3", "4", "5", "6", "7", "8", "9"],
  ["٠", "١", "٢", "٣", "٤", "٥", "٦", "٧", "٨", "٩"],
  ["۰", "۱", "۲", "۳", "۴", "۵", "۶", "۷", "۸", "۹"],
]

// The number of a floor's first apartment, with each character from any keyboard.
fn spelled(floor: Int, edit rng: random.Rng) -> Text {
  var number: Text = if floor == 0 { ["G", "g"][rng.below(2)] } else { "" }
  digits: List<Int> = if floor == 0 { [1] } else { [floor, 0, 1] }
  for digit in digits { number.add(keyboards[rng.below(3)][digit]) }
  number
}

test "a number is refused just when another apartment has it, however either was typed" (
  seed: u32,
) {
  var rng = random.new(seed)
  play(() => {
    hoda = signed_in("hoda")
    var homes = Map<Int, Text>()  // by the floor that each number names
    for _ in 0..40 {
      (floor, other) = (rng.below(10), rng.below(10))
      var number = spelled(floor, edit rng), is_free = not homes.has(floor)
      reply = if homes.get(other) is some(was) {
        Listed { id, details } = listed(hoda, was)
        is_free = is_free or other == floor
        if is_free { _ = homes.swap_remove(other) }
        hoda.post_call(Server.apartments.update(id, Edit.of(details, Details {
          ..details,
          number,
        })))
      } else if rng.below(3) == 0 {
        number = if floor == 0 { "G1" } else { "{floor}01" }
        hoda.post_call(Server.apartments.add_floors(floor, floor, 1))
      } else {
        hoda.post_call(Server.apartments.add(Details { number, floor }))
      }

      expect reply.status() == if is_free { 200 } else { 400 }
      if is_free { homes[floor] = number }
      expect numbers(hoda).sorted() == homes.values().sorted()
    }
  })
}

test "an apartment isn't removed from a screen that's out of date" {
  play(() => {
    hoda = signed_in("hoda")
    hoda.send(Server.apartments.add_floors(1, 1, 1))
    seen = listed(hoda, "101")
    sold = Edit.of(seen.details, Details { ..seen.details, owner: "Mona" })
    _ = hoda.send(Server.apartments.update(seen.id, sold))
    expect hoda.send(Server.apartments.remove(Seen.of(seen))) fails e
      and e.code == "changed_elsewhere"
    hoda.send(Server.apartments.remove(Seen.of(listed(hoda, "101"))))
    expect numbers(hoda).is_empty()
  })
}

test "the treasurer sets up the building on its screen" with test_tabs {
  play(() => {
    tab = signed_in("hoda").open_tab("/building")
    expect tab.is_visible("No apartments yet")
    tab.click("Add floors")
    tab.type("Highest floor", "1")
    tab.click("Add apartments")
    tab.click("Add one apartment")
    tab.type("Number", "G1")
    tab.type("Floor (0 is the ground)", "2")
    tab.click("Save")
    expect tab.is_visible("There's already an apartment G1.")
    tab.type("Number", "Roof")
    tab.click("Save")

    tab.click("Edit Apartment 101")
    tab.type("Owner's name", "Mona Zaki")
    tab.click("The owner lives abroad")
    tab.click("Save")
    tab.click("Edit Apartment G2")
    tab.click("Remove apartment")
    tab.click("Remove")
    expect tab.texts(css("td strong")) == ["G1", "101", "102", "Roof"]
    expect tab.texts(css("tbody tr", showing: "Abroad")) == ["101 Floor 1 Mona Zaki Abroad"]

    tab.type("Building's name", "Nile View")
    tab.click("Save details")
    expect tab.texts(css(".brand")) == ["Nile View"]
  })
}
