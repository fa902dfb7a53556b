// Drawn runs of what a treasurer does to two people's accounts go through the real server. After
// each step, the People screen's list has to be what NOTES.md makes it.
import calls { Seen }
import random
import server/scenarios { TestClient }
import ./account
import ./homes
import ./main { play }
import ./people { Person }
import ./roles { Role }
import ./helpers/figures { listed }
import ./helpers/motors { small_tower }
import ./helpers/users { joined, signed_in }

with scenarios

type Step = introduce | assign | set_role | set_disabled

// Amr has joined by himself, and Mona never accepts her invitation.
test "nobody loses their apartments or their message, unless that's what was done" (seed: u32) {
  var rng = random.new(seed)
  play(() => {
    (hoda, _) = (small_tower(), joined("amr"))
    hoda.send(Server.people.invite("mona", "mona@example.com", :resident))
    ids = ["101", "201"].map(number => listed(hoda, number).id)
    var expected = hoda.send(Server.people.list()).filter(it => it.may_change)
    for _ in 0..80 {
      step = Step.all[rng.below(Step.all.size)]
      picked = ids.filter(_ => rng.below(3) == 0)
      role: Role = if rng.below(4) == 0 { :treasurer } else { :resident }
      take_step(hoda, edit expected[rng.below(2)], step, picked, role, rng.below(4) == 0)

      expect hoda.send(Server.people.list()).filter(it => it.may_change) == expected
      expect hoda.send(Server.account.me()).newcomers
        == expected.count(it => it.request is not none)
    }
  })
}

fn take_step(
  hoda: TestClient,
  edit person: Person,
  step: Step,
  picked: [Text],
  role: Role,
  is_disabled: Bool,
) {
  match step {
    :introduce if person.is_disabled => {}
    :introduce if person.is_invited => {
      hoda.send(Server.people.invite(person.name, person.email, role, apartment_ids: picked))
      person.role = role
      if not picked.is_empty() { person.apartment_ids = picked }
    }
    :introduce => {
      reply = signed_in(person.name).post_call(Server.homes.request("By the stairs"))
      expect reply.status() == if is_waiting(person) { 200 } else { 400 }
      person.request = "By the stairs"
    }
    :assign => {
      hoda.send(Server.homes.assign(person.id, Seen.of(person.apartment_ids), picked))
      person.apartment_ids = picked
    }
    :set_role => {
      hoda.send(Server.people.set_role(person.id, role))
      person.role = role
    }
    :set_disabled => {
      hoda.send(Server.people.set_disabled(person.id, is_disabled))
      person.is_disabled = is_disabled
    }
  }

  if not is_waiting(person) { person.request = none }
}

fn is_waiting(person: Person) -> Bool {
  person.apartment_ids.is_empty() and person.role is :resident and not person.is_disabled
}
