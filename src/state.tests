// These tests break each rule in `State.rules` on purpose. The mutations never do, so nothing else
// would notice if a rule were weakened or removed.
import ./fund { Refusal, RevisionRefusal }

fn fund_for(price: Int) -> Fund {
  Fund(price, [Stake { apartment_id: "101", floor: 1, share: price }])
}

fn offer_of(owner: Str, amount: Int, extra_before: Int = 10) -> Private<Pledge> {
  Private(owner, Pledge { id: "2", amount, extra_before })
}

fn sample_state() -> State {
  var sample = State {}
  sample.apartments.insert("101", Apartment { number: "101", floor: 1 })
  sample.apartments.insert("roof", Apartment { number: "Roof", floor: 2 })
  sample.repairs.insert("motor", Repair {
    title: "Motor",
    description: "",
    work: :elevator,
    pay_by: none,
    opened_at: Moment.epoch(),
  })

  sample.repairs.insert("pump", sample.repairs.get("motor") else panic("it was just added"))
  sample.put_fund("motor", fund_for(100))
  sample.homes.insert("laila", ["101"])
  sample.offers.insert(("motor", "101"), offer_of("101", 30))
  put_pump(edit sample, 100, 40)
  sample.put_entry("pump", "1", "101", cash(40))
  sample
}

// Returns whether the rules let someone make this edit. Only "hoda" is a treasurer.
fn is_allowed(user_id: Str, make_edit: fn(edit State)) -> Bool {
  is_allowed_from(sample_state(), user_id, make_edit)
}

fn is_allowed_from(before: State, user_id: Str, make_edit: fn(edit State)) -> Bool {
  role = if user_id == "hoda" { Role.treasurer } else { Role.resident }
  var after = copy before, tx = saved_state.fake_tx(user_id, Moment.epoch(), role.rank())
  make_edit(edit after)
  saved_state.run_rules(before, after, edit tx)
  tx.broken_rule is none
}

fn is_only_for_treasurers(make_edit: fn(edit State)) -> Bool {
  is_allowed("hoda", make_edit) and not is_allowed("amr", make_edit)
}

test "only a treasurer can set someone else's name or request" {
  expect is_allowed("amr", db => db.names.put("amr", "Amr"))
  expect is_only_for_treasurers(db => db.names.put("mona", "Mona"))
  expect is_allowed("amr", db => db.requests.put("amr", "101"))
  expect is_only_for_treasurers(db => db.requests.put("mona", "101"))
}

test "only a treasurer can change the building, or who lives where" {
  expect is_only_for_treasurers(db => db.apartments.remove("roof"))
  expect is_only_for_treasurers(db => { db.building.how_to_pay = "Pay Amr" })
  expect is_only_for_treasurers(db => db.homes.put("amr", ["101"]))
}

test "only a treasurer can change a repair or its money" {
  expect is_only_for_treasurers(db => {
    _ = db.repairs.update("motor", it => { it.title = "Cables" })
  })

  expect is_only_for_treasurers(db => db.put_fund("motor", fund_for(50)))
}

fn cash(amount: Int) -> Entry {
  Entry {
    direction: :received,
    amount,
    method: :cash,
    note: "",
    recorded_at: Moment.epoch(),
    recorded_by: "hoda",
  }
}

// Saves the pump's fund as if 101 had paid this much of this price.
fn put_pump(edit db: State, price: Int, paid: Int) {
  var fund = fund_for(price)
  if paid > 0 {
    fund.receive(0, "new", paid) catch _ { panic("that's within its share") }
  }

  db.put_fund("pump", fund)
}

test "an entry is never edited or removed, only voided" {
  voiding = Voiding { reason: "A slip", voided_at: Moment.epoch(), voided_by: "hoda" }
  expect is_only_for_treasurers(db => {
    db.put_entry("pump", "1", "101", Entry { ..cash(40), voiding })
    put_pump(edit db, 100, 0)
  })

  expect not is_allowed("hoda", db => db.put_entry("pump", "1", "101", Entry {
    ..cash(40),
    note: "Edited",
  }))

  expect not is_allowed("hoda", db => {
    db.entries.remove(("pump", "1"))
    put_pump(edit db, 100, 0)
  })
}

test "an apartment that has entries isn't removed" {
  expect not is_allowed("hoda", db => db.apartments.remove("101"))
}

test "a repair's shares don't change while it holds money, with no revision" {
  expect not is_allowed("hoda", db => put_pump(edit db, 200, 40))
  expect not is_allowed_from(
    with_lamp([40, 60]),
    "hoda",
    db => put_lamp(edit db, [50, 50], [40, 60]),
  )
}

test "each account equals its entries that aren't voided" {
  expect not is_allowed("hoda", db => put_pump(edit db, 100, 50))
  expect not is_allowed(
    "hoda",
    db => db.put_entry(each("pump", "motor", "gone"), "2", each("101", "102"), cash(10)),
  )
  expect is_allowed("hoda", db => {
    db.put_entry("pump", "2", "101", cash(10))
    put_pump(edit db, 100, 50)
  })
}

test "surplus, and what's handed back of it, has to equal the entries too" {
  (has_payment, has_return) = (each(true, false), each(true, false))
  is_saved = is_allowed("hoda", db => {
    var fund = fund_for(100)
    fund.receive(0, "new", 130) catch _ { panic("any payment is taken") }
    fund.hand_back_surplus(0, 10) catch _ { panic("30 is surplus") }
    db.put_fund("pump", fund)
    db.add_entry("pump", "2", "101", cash(if has_payment { 90 } else { 60 }))
    if has_return {
      db.add_entry("pump", "3", "101", Entry { ..cash(10), direction: :surplus_handed_back })
    }
  })

  expect is_saved == (has_payment and has_return)
}

const deposit = ContractorEntry {
  flow: :paid,
  contractor: "Sayed",
  amount: 30,
  method: :cash,
  note: "",
  recorded_at: Moment.epoch(),
  recorded_by: "hoda",
  recorder_name: "Hoda",
}

// Saves this entry for the pump, and its fund with this much spent.
fn put_deposit(edit db: State, entry: ContractorEntry?, spent: Int) {
  var fund = opened(db.funds.get("pump") else panic("the sample has it"))
  if fund.spent > 0 {
    fund.recover(fund.spent) catch _ { panic("that was spent") }
  }

  if spent > 0 {
    fund.spend(spent) catch _ { panic("that was received") }
  }

  db.put_fund("pump", fund)
  if entry is some(row) {
    db.spending.put(("pump", "2"), row)
  } else {
    db.spending.remove(("pump", "2"))
  }
}

test "what's spent equals the contractor's unvoided entries" {
  expect is_only_for_treasurers(db => put_deposit(edit db, deposit, 30))
  expect not is_allowed("hoda", db => put_deposit(edit db, deposit, each(0, 29)))
  expect not is_allowed("hoda", db => put_deposit(edit db, none, 30))
  expect not is_allowed("hoda", db => db.spending.put(("gone", "2"), deposit))
}

test "a contractor's entry is never edited or removed, only voided" {
  var paid = sample_state()
  put_deposit(edit paid, deposit, 30)
  voiding = Voiding { reason: "A slip", voided_at: Moment.epoch(), voided_by: "hoda" }
  (voided, edited) =
    (ContractorEntry { ..deposit, voiding }, ContractorEntry { ..deposit, contractor: "Ali" })
  expect is_allowed_from(paid, "hoda", db => put_deposit(edit db, voided, 0))
  expect not is_allowed_from(paid, "hoda", db => put_deposit(edit db, edited, 30))
  expect not is_allowed_from(paid, "hoda", db => put_deposit(edit db, none, 0))
  expect is_only_for_treasurers(db => put_deposit(edit db, voided, 0))
}

test "each repair has a fund, and each fund has a repair" {
  expect not is_allowed("hoda", db => db.repairs.remove("motor"))
  expect not is_allowed("hoda", db => db.funds.remove("motor"))
  expect not is_allowed("hoda", db => db.add_fund("gate", fund_for(100)))
}

test "nobody makes an offer in another apartment's name" {
  expect is_allowed("laila", db => db.offers.put(("motor", "101"), offer_of("101", 50)))
  expect not is_allowed("laila", db => db.offers.put(("motor", "102"), offer_of("102", 50)))
  expect not is_allowed("laila", db => db.offers.put(("motor", "101"), offer_of("102", 50)))
  expect not is_allowed(
    each("amr", "hoda"),
    db => db.offers.put(("motor", "101"), offer_of("101", 50)),
  )
  expect is_only_for_treasurers(db => db.offers.remove(("motor", "101")))
}

test "a treasurer can count more of an apartment's extra toward its offer, and never less" {
  expect is_only_for_treasurers(
    db => db.offers.put(("motor", "101"), offer_of("101", 30, extra_before: 9))
  )
  expect not is_allowed(
    "hoda",
    db => db.offers.put(("motor", "101"), offer_of("101", 30, extra_before: 11)),
  )
  expect not is_allowed("hoda", db => db.offers.put(("motor", "101"), offer_of("102", 30)))
  expect not is_allowed("hoda", db => db.offers.put(("pump", "101"), offer_of("101", 30)))
}

// ## The lamp, which costs 100, and is shared by two apartments

fn put_lamp(edit db: State, shares: [Int], paid: [Int], is_canceled: Bool = false) {
  var fund = Fund(100, [
    Stake { apartment_id: "0", floor: 0, share: shares[0] },
    Stake { apartment_id: "1", floor: 1, share: shares[1] },
  ])

  for at, amount in paid {
    if amount > 0 {
      fund.receive(at, "new", amount) catch _ { panic("that can be taken") }
    }
  }

  if is_canceled {
    fund.cancel() catch _ { panic("nothing is spent") }
  }

  db.put_fund("lamp", fund)
}

// Its shares are 40 and 60.
fn with_lamp(paid: [Int], is_fixed: Bool = false, is_canceled: Bool = false) -> State {
  var sample = sample_state()
  motor = sample.repairs.get("motor") else panic("the sample has it")
  sample.repairs.insert("lamp", Repair { ..motor, is_fixed })
  put_lamp(edit sample, [40, 60], paid, is_canceled: is_canceled)
  for at, amount in paid {
    if amount > 0 { sample.add_entry("lamp", "{at}", "{at}", cash(amount)) }
  }

  sample
}

fn mark_lamp(edit db: State, is_fixed: Bool) {
  _ = db.repairs.update("lamp", it => { it.is_fixed = is_fixed })
}

// Voids the 60 that the second apartment paid, and leaves the lamp with this mark.
fn void_second(edit db: State, first_paid: Int, is_fixed: Bool) {
  voiding = Voiding { reason: "A slip", voided_at: Moment.epoch(), voided_by: "hoda" }
  db.put_entry("lamp", "1", "1", Entry { ..cash(60), voiding })
  put_lamp(edit db, [40, 60], [first_paid, 0])
  mark_lamp(edit db, is_fixed)
}

test "canceling a repair is final" {
  canceled = with_lamp([0, 0], is_canceled: true)
  expect not is_allowed_from(canceled, "hoda", db => put_lamp(edit db, [40, 60], [0, 0]))
  expect is_allowed_from(canceled, "hoda", db => {
    db.repairs.remove("lamp")
    db.funds.remove("lamp")
  })
}

test "a repair that's marked fixed is funded, and isn't canceled" {
  expect is_allowed_from(with_lamp([40, 60]), "hoda", db => mark_lamp(edit db, true))
  for unready in [with_lamp([40, 59]), with_lamp([40, 60], is_canceled: true)] {
    expect not is_allowed_from(unready, "hoda", db => mark_lamp(edit db, true))
  }

  fixed = with_lamp([40, 60], is_fixed: true)
  expect is_allowed_from(fixed, "hoda", db => void_second(edit db, 40, false))
  expect not is_allowed_from(fixed, "hoda", db => void_second(edit db, 40, true))
  expect not is_allowed_from(
    fixed,
    "hoda",
    db => put_lamp(edit db, [40, 60], [40, 60], is_canceled: true),
  )
}

test "money that leaves a repair funded leaves its mark alone" {
  is_fixed = each(false, true)
  covered = with_lamp([100, 60], is_fixed: is_fixed)
  expect is_allowed_from(covered, "hoda", db => void_second(edit db, 100, is_fixed))
  expect not is_allowed_from(covered, "hoda", db => void_second(edit db, 100, not is_fixed))
}

// ## Revising the lamp

fn revision(old_price: Int, new_price: Int) -> Revision {
  Revision {
    old_price,
    new_price,
    reason: "The bill",
    revised_at: Moment.epoch(),
    revised_by: "hoda",
    reviser_name: "Hoda",
  }
}

fn change_lamp(edit db: State, change: fn(edit Fund) fails Refusal | RevisionRefusal) {
  var fund = opened(db.funds.get("lamp") else panic("the sample has it"))
  change(edit fund) catch _ { panic("that's allowed") }
  db.put_fund("lamp", fund)
}

// Doubles its price. Only the entries whose ids are below "3" come before this.
fn double_lamp(edit db: State, row: Revision?) {
  change_lamp(edit db, fund => fund.revise(200, [80, 120], "3"))
  if row is some(added) { db.revisions.insert(("lamp", 0), added) }
}

// The first apartment has covered the second, and had 10 of that back.
fn repaid_lamp() -> State {
  var sample = with_lamp([100, 60])
  change_lamp(edit sample, fund => fund.hand_back(0, 10))
  sample.add_entry("lamp", "2", "0", Entry { ..cash(10), direction: :handed_back })
  sample
}

test "only a revision that has both prices changes shares that hold money" {
  expect is_allowed_from(repaid_lamp(), "hoda", db => double_lamp(edit db, revision(100, 200)))
  for row in [none, some(revision(99, 200)), some(revision(100, 201))] {
    expect not is_allowed_from(repaid_lamp(), "hoda", db => double_lamp(edit db, row))
  }
}

test "a revision moves no money" {
  expect not is_allowed_from(repaid_lamp(), "hoda", db => {
    double_lamp(edit db, revision(100, 200))
    change_lamp(edit db, fund => fund.receive(1, "new", 5))
    db.add_entry("lamp", "4", "1", cash(5))
  })
}

test "only a treasurer adds a revision, and it's never edited or removed" {
  expect is_only_for_treasurers(db => db.revisions.insert(("pump", 0), revision(90, 100)))
  var revised = repaid_lamp()
  double_lamp(edit revised, revision(100, 200))
  expect not is_allowed_from(revised, "hoda", db => db.revisions.put(("lamp", 0), revision(1, 200)))
  expect not is_allowed_from(revised, "hoda", db => db.revisions.remove(("lamp", 0)))
}

test "a deduction equals its entries, and only so much that's added back can miss an offer" {
  var revised = repaid_lamp()
  double_lamp(edit revised, revision(100, 200))
  revised.offers.insert(("lamp", "0"), offer_of("0", 30))
  (is_voided, extra_before) = (each(true, false), each(20, 21))
  is_saved = is_allowed_from(revised, "hoda", db => {
    change_lamp(edit db, fund => fund.undo_deduction(0, 10))
    db.offers.put(("lamp", "0"), offer_of("0", 30, extra_before: extra_before))
    if is_voided {
      voiding = Voiding { reason: "A slip", voided_at: Moment.epoch(), voided_by: "hoda" }
      db.put_entry("lamp", "2", "0", Entry { ..cash(10), direction: :handed_back, voiding })
    }
  })

  expect is_saved == (is_voided and extra_before == 20)
}
