// Drawn histories of two repairs go through the real server. After each step, everything that the
// treasurer and two residents are sent is compared with model.tests.
import calls { Edit, ExportCall, Seen }
import random
import server/scenarios { TestClient, kill, start }
import ../share/accounts { Account }
import ../share/forms { Balance, Tally }
import ../share/shares { Work }
import ../share/values { max_price }
import ./books { Totals }
import ./cash
import ./contractor { Payment }
import ./ledger { Line, Money, OtherEnd }
import ./main { play }
import ./model { Model, Promise, Receipt, floors }
import ./offers { Offer }
import ./repairs { Closing, Details, Shown, Stage }
import ./revisions { Bill, Quote }
import ./state { Direction, Flow }
import ./unpaid { Household }
import ./helpers/actions { no_form, recording, seen_balance, voiding }
import ./helpers/figures { accounts_of, listed, needed }
import ./helpers/motors { small_tower }
import ./helpers/users { resident }

with scenarios

// Canceling is rare, since it's final. To pay again is to record a voided entry as a correction.
table Step       | weight: Int {
  pay            | 14
  pay_again      | 5
  repay          | 8
  return_surplus | 4
  void           | 12
  offer          | 6
  withdraw       | 2
  edit_repair    | 4
  mark           | 7
  cancel         | 2
  delete         | 2
  restart        | 1
  revise         | 6
  spend          | 6
  refund         | 4
  void_outlay    | 4
  move           | 8
}

// A repair that has spent its money refuses most voids, and can't be canceled, so some histories
// leave the contractor out.
const without_contractor: List<Step> =
  Step.all.filter(it => it is not :spend | :refund | :void_outlay)

const numbers: List<Text> = ["G1", "101", "201", "301"]

// Amr has the even floors, and Mona the odd ones.
data Tower {
  hoda: TestClient,
  residents: List<TestClient>,
  apartment_ids: List<Text>,
  repairs: List<Model>,  // oldest first
}

// A step that was tried, with the repair's stage before and after it, how much more is deducted,
// and what's then handed back.
data Tried { step: Step, is_taken: Bool, before: Stage, after: Stage, deducted: Int, returned: Int }

test "any history of two repairs matches the model" (seed: u32) {
  _ = play_history(seed, steps: if seed % 2 == 0 { without_contractor } else { Step.all })
}

// Few of those void a payment from an apartment that has an offer open, so these do little else.
test "any run of payments, offers and voids matches the model" (seed: u32) {
  _ = play_history(seed, steps: [:pay, :offer, :void])
}

test "any run of payments, offers and moves matches the model" (seed: u32) {
  _ = play_history(seed, steps: [:pay, :offer, :move])
}

test "any run of repayments, revisions, offers and voids matches the model" (seed: u32) {
  _ = play_history(seed, steps: around_deductions, has_head_start: true)
}

test "any run of moves among repayments, revisions and spending matches the model" (seed: u32) {
  _ = play_history(seed, steps: around_deductions + [:move, :move, :spend], has_head_start: true)
}

// Revisions and neighbors' voids let an apartment that has surplus pay more that isn't.
const around_surplus: List<Step> = [
  :pay, :pay, :pay, :return_surplus, :revise, :revise, :offer, :void, :move,
]

test "any run of voids and moves among surplus matches the model" (seed: u32) {
  _ = play_history(seed, steps: around_surplus)
}

test "voiding a payment straight after recording it is taken, and puts every figure back" (
  seed: u32,
) {
  var rng = random.new(seed)
  play(() => {
    var tower = new_tower(has_head_start: seed % 2 == 0)
    (hoda, id) = (tower.hoda, tower.repairs[0].id)
    steps: List<Step> = around_surplus + [:repay, :spend, :mark]
    for _ in 0..40 {
      _ = tower.take_step(steps[rng.below(steps.size)], edit rng)
      var model = copy tower.repairs[0]
      (accounts, repair) = (accounts_of(hoda, id), hoda.send(Server.repairs.one(id)))
      (floor, amount) = (rng.below(4), near(edit rng, [30, model.needed() + 30]))
      if tower.record(edit model, floor, :received, amount, is_correction: rng.below(4) == 0) {
        hoda.send(voiding(hoda, id, 0))
        expect accounts_of(hoda, id) == accounts and hoda.send(Server.repairs.one(id)) == repair
        expect model.void(model.receipts.size - 1)
        tower.repairs[0] = model
      }
    }
  })
}

// Drawn payments seldom get as far as a repayment, so those begin after these.
const up_to_repayments: List<(Int, Direction, Int)> = [
  (0, :received, 25), (0, :received, 35), (1, :received, 43), (2, :received, 31),
  (0, :handed_back, 12), (0, :handed_back, 3), (1, :handed_back, 5),
]

const around_deductions: List<Step> = [
  :pay, :repay, :repay, :repay, :revise, :revise, :offer, :void,
]

test "the first few of those deduct repayments, let them stand, and void those deducted" {
  set_time_limit(3m)
  var all = List<Tried>()
  for seed in 0..6 {
    all.append(play_history(seed, steps: around_deductions, has_head_start: true))
  }

  taken = all.filter(it => it.is_taken)
  expect taken.any(it => it.step is :revise and it.deducted > 0)
  expect taken.any(it => it.step is :revise and it.returned > 0)
  expect taken.any(it => it.step is :void and it.deducted < 0)
}

// This fails if a change to the weights or the amounts leaves the histories shallow.
test "the first few histories reach the cases that matter" {
  set_time_limit(3m)
  var all = List<Tried>()
  for seed in 0..16 {
    all.append(play_history(seed, steps: if seed % 2 == 0 { without_contractor } else { Step.all }))
  }

  for step in Step.all {
    expect all.any(it => it.step == step and it.is_taken)
    expect all.any(it => it.step == step and not it.is_taken) or step is :withdraw | :restart
  }

  taken = all.filter(it => it.is_taken).map(it => (it.step, it.before, it.after))
  expect taken.has((:void, :fixed, :fixed)) and taken.has((:void, :fixed, :collecting))
  expect taken.has((:repay, :canceled, :canceled)) and taken.has((:void, :canceled, :canceled))
  expect taken.has((:pay_again, :funded, :funded)) and taken.has((:pay_again, :collecting, :funded))
  expect taken.has((:repay, :fixed, :fixed)) and taken.has((:cancel, :funded, :canceled))
  expect taken.has((:move, :fixed, :fixed)) and taken.has((:move, :canceled, :canceled))
}

// An account as a form saw it, and the apartment's entries then.
data OpenForm { floor: Int, seen: Seen<Balance>, receipts: List<Receipt> }

test "a form is out of date just if its own apartment's entries have changed" (seed: u32) {
  var rng = random.new(seed)
  play(() => {
    var tower = new_tower(has_head_start: seed % 2 == 0), forms = List<OpenForm>()
    steps: List<Step> = [:pay, :pay, :repay, :return_surplus, :void, :void, :move]
    for _ in 0..20 {
      for floor in floors {
        seen = seen_balance(tower.hoda, tower.repairs[0].id, numbers[floor])
        forms.push(OpenForm { floor, seen, receipts: tower.repairs[0].receipts_of(floor) })
      }

      _ = tower.take_step(steps[rng.below(steps.size)], edit rng)
      for form in forms[max(0, forms.size - 12)..] {
        is_stale = form.receipts != tower.repairs[0].receipts_of(form.floor)

        // Neither call can be taken, so the refusal tells whether its form is out of date.
        for call in [
          Server.ledger.record(no_form, form.seen, :handed_back, Money { amount: max_price }),
          Server.ledger.move(no_form, "no such entry", form.seen),
        ] {
          expect tower.hoda.send(call) fails e and (e.code == "changed_elsewhere") == is_stale
        }
      }
    }
  })
}

test "a void that's refused for what's spent is taken once any neighbors have replaced its money" (
  seed: u32,
) {
  var rng = random.new(seed)
  play(() => {
    var tower = new_tower()
    steps: List<Step> = [:pay, :pay, :pay, :repay, :revise, :mark]
    for _ in 0..12 { _ = tower.take_step(steps[rng.below(steps.size)], edit rng) }
    var model = copy tower.repairs[0]
    (hoda, id, most) = (tower.hoda, model.id, min(model.price, model.received()))
    if most > 0 { expect tower.spend(edit model, :paid, most) }

    for at, line in hoda.send(Server.ledger.of_repair(id)).reversed() {
      var trial = copy model
      payers = floors.filter(it => model.room_to_pay(it) >= line.amount)
      if trial.void(at) or payers.is_empty() { continue }
      bouncing = Server.ledger.void(id, line.id, "It bounced")
      if not (hoda.send(bouncing) fails e and e.message.starts_with("The contractor")) { continue }

      var left = line.amount
      while left > 0 {
        (payer, amount) = (payers[rng.below(payers.size)], 1 + rng.below(left))
        hoda.send(recording(hoda, id, numbers[payer], amount, is_correction: true))
        left -= amount
      }

      hoda.send(bouncing)
      expect needed(hoda, id) <= model.needed()
      expect hoda.send(Server.cash.to_hold()).repairs.last()?.cash == model.cash()
      return
    }
  })
}

fn play_history(seed: Int, steps: [Step] = Step.all, has_head_start: Bool = false) -> List<Tried> {
  var tried = List<Tried>(), rng = random.new(seed)
  play(() => {
    var tower = new_tower(has_head_start: has_head_start)
    weighted = steps.flat_map(step => List.filled(step.weight, step))
    for _ in 0..60 {
      step = weighted[rng.below(weighted.size)]
      tried.push(tower.take_step(step, edit rng) else continue)
      tower.expect_agreement()
    }
  })

  tried
}

fn new_tower(has_head_start: Bool = false) -> Tower {
  hoda = small_tower()
  var tower = Tower {
    hoda,
    residents: [resident("amr", ["G1", "201"]), resident("mona", ["101", "301"])],
    apartment_ids: numbers.map(it => listed(hoda, it).id),
    repairs: [new_repair(hoda), new_repair(hoda)],
  }

  if has_head_start {
    for (floor, direction, amount) in up_to_repayments {
      var model = copy tower.repairs[0]
      expect tower.record(edit model, floor, direction, amount)
      tower.repairs[0] = model
    }
  }

  tower
}

fn new_repair(hoda: TestClient) -> Model {
  id = hoda.send(Server.repairs.add(Details { title: "Motor", price: 103 }))
  Model { id, price: 103, work: :elevator }
}

// ## Steps

// Returns none if there's nothing to try it on.
fn Tower.take_step(edit self, step: Step, edit rng: random.Rng) -> Tried? {
  // Most steps go to one repair, so that it gets far.
  (which, floor) = (rng.below(4) / 3, rng.below(4))
  var model = copy @repairs[which]
  (id, apartment_id, neighbor) = (model.id, @apartment_ids[floor], @residents[floor % 2])
  offer = Seen.of(Offer { repair_id: id, apartment_id, amount: model.offered(floor) })
  closing = Seen.of(Closing { id, stage: model.stage(), received: model.received() })
  is_taken = match step {
    :pay => {
      (unpaid, needed) = (model.unpaid(floor), model.needed())
      limits: List<Int> = if rng.below(20) == 0 {
        [model.room_to_pay(floor)]
      } else {
        [unpaid, unpaid, needed, needed, needed + 40]
      }

      @record(edit model, floor, :received, near(edit rng, limits))
    }
    :pay_again => {
      voided = model.receipts.last_where(it => it.is_voided)
        else Receipt { floor, direction: :received, amount: 30 }
      @record(
        edit model,
        voided.floor,
        voided.direction,
        near(edit rng, [voided.amount]),
        is_correction: true,
      )
    }
    :repay => {
      owed = floors.first_where(it => it >= floor and model.ready(it) > 0) else floor
      @record(edit model, owed, :handed_back, near(edit rng, [model.ready(owed)]))
    }
    :return_surplus => {
      owed = floors.first_where(it => it >= floor and model.surplus_ready(it) > 0) else floor
      @record(edit model, owed, :surplus_handed_back, near(edit rng, [model.surplus_ready(owed)]))
    }
    :void => {
      lines = @hoda.send(Server.ledger.of_repair(id)).reversed()
      if lines.is_empty() { return none }
      at = max(rng.below(lines.size), rng.below(lines.size))
      agree(@hoda, Server.ledger.void(id, lines[at].id, "A slip"), model.void(at))
    }
    :move => {
      lines = @hoda.send(Server.ledger.of_repair(id)).reversed()
      if lines.is_empty() { return none }
      at = max(rng.below(lines.size), rng.below(lines.size))
      agree(
        @hoda,
        Server.ledger.move(no_form, lines[at].id, @balance(model, floor)),
        model.move(at, floor),
      )
    }
    :offer => {
      amount = near(edit rng, [model.room_to_offer(floor), model.offered(floor)])
      agree(neighbor, Server.offers.make(no_form, offer, amount), model.offer(floor, amount))
    }
    :withdraw => {
      model.promises[floor] = Promise {}
      agree(
        if rng.below(2) == 0 { neighbor } else { @hoda },
        Server.offers.withdraw(no_form, offer),
        true,
      )
    }
    :edit_repair => {
      price = [model.price, model.price, 3, 103, 250][rng.below(5)]
      work: Work = if rng.below(3) == 0 { :water } else { :elevator }
      change = Edit.of(
        Details { title: "Motor", price: model.price, work: model.work },
        Details { title: "Motor", price, work },
      )
      agree(@hoda, Server.repairs.update(id, change), model.edit_repair(price, work))
    }
    :revise => {
      price =
        near(edit rng, [model.price, model.price * 9 / 10, model.received(), model.spent(), 103])
      quote = Quote { repair_id: id, price: model.price, revisions: model.revisions.size }
      call = Server.revisions.revise(Seen.of(quote), Bill { price, reason: "The bill" })
      agree(@hoda, call, model.revise(price))
    }
    :spend => {
      most = min(model.price, model.received()) - model.spent()
      @spend(edit model, :paid, near(edit rng, [most, most / 3]))
    }
    :refund => @spend(edit model, :refunded, near(edit rng, [model.spent()]))
    :void_outlay => {
      receipts = @hoda.send(Server.contractor.receipts(id)).reversed()
      if receipts.is_empty() { return none }
      at = rng.below(receipts.size)
      agree(@hoda, Server.contractor.void(id, receipts[at].id, "A slip"), model.void_outlay(at))
    }
    :mark => {
      is_fixed = rng.below(4) > 0
      agree(@hoda, Server.repairs.set_fixed(id, is_fixed), model.mark(is_fixed))
    }
    :cancel => agree(@hoda, Server.repairs.cancel(closing), model.cancel())
    :delete => agree(@hoda, Server.repairs.delete(closing), model.receipts.is_empty())
    :restart => {
      kill()
      start([])
      true
    }
  }

  tried = Tried {
    step,
    is_taken,
    before: @repairs[which].stage(),
    after: model.stage(),
    deducted: floors.sum(it => model.deducted(it) - @repairs[which].deducted(it)),
    returned: floors.sum(it => model.returned(it)),
  }

  @repairs[which] = model
  if step is :delete and is_taken {
    @repairs.remove(which)
    @repairs.push(new_repair(@hoda))
  }

  tried
}

// One of these limits, a pound over it, or some part of it.
fn near(edit rng: random.Rng, limits: [Int]) -> Int {
  limit = limits[rng.below(limits.size)]
  amounts = [limit, limit, limit + 1, rng.below(limit + 1), rng.below(limit + 1)]
  amounts[rng.below(5)].clamp(1, max_price)
}

fn Tower.balance(self, model: Model, floor: Int) -> Seen<Balance> {
  Seen.of(Balance {
    repair_id: model.id,
    apartment_id: @apartment_ids[floor],
    share: model.share(floor),
    paid: model.paid(floor),
    returned: model.returned(floor),
    surplus: model.surplus(floor),
    surplus_returned: model.surplus_returned(floor),
    deducted: model.deducted(floor),
    changes: model.receipts_of(floor).size + model.receipts_of(floor).count(it => it.is_voided),
  })
}

fn Tower.record(
  self,
  edit model: Model,
  floor: Int,
  direction: Direction,
  amount: Int,
  is_correction: Bool = false,
) -> Bool {
  call = Server.ledger.record(no_form, @balance(model, floor), direction, Money {
    amount,
    is_correction,
  })

  agree(@hoda, call, model.record(floor, direction, amount, is_correction))
}

fn Tower.spend(self, edit model: Model, flow: Flow, amount: Int) -> Bool {
  voided = model.outlays.count(it => it.is_voided)
  seen = Seen.of(Tally { repair_id: model.id, changes: model.outlays.size + voided })
  call = Server.contractor.record(no_form, seen, flow, Payment { contractor: "Sayed", amount })
  agree(@hoda, call, model.spend(flow, amount))
}

// A refusal has to be a polite one, and not a broken rule or a panic.
fn agree<T: Owned>(client: TestClient, call: ExportCall<T>, is_taken: Bool) -> Bool {
  if is_taken {
    _ = client.send(call)
  } else {
    expect client.send(call) fails e and e.kind is :invalid
  }

  is_taken
}

// ## What everyone is sent

fn Tower.expect_agreement(self) {
  for model in @repairs {
    expect accounts_of(@hoda, model.id) == floors.map(floor => @account(model, floor))
    expect_lines(@hoda.send(Server.ledger.of_repair(model.id)), model, floors)
    expect_public_record(@residents[0], model)
  }

  held = @hoda.send(Server.cash.to_hold())
  expect held.repairs.reversed().map(it => it.cash) == @repairs.map(it => it.cash())
  expect held.total == @repairs.sum(it => it.cash())

  outstanding = @hoda.send(Server.unpaid.list())
  @expect_households(outstanding.owing, (model, floor) => model.unpaid(floor))
  @expect_households(
    outstanding.to_repay,
    (model, floor) => model.ready(floor) + model.surplus_ready(floor),
  )

  for lowest, neighbor in @residents {
    (shown, lines) =
      (neighbor.send(Server.repairs.list()).reversed(), neighbor.send(Server.ledger.own()))
    expect shown.map(it => it.id) == @repairs.map(it => it.id)
    for at, model in @repairs {
      @expect_shown(shown[at], model, [lowest, lowest + 2])
      expect_lines(lines.filter(it => it.repair_id == model.id), model, [lowest, lowest + 2])
    }
  }
}

fn Tower.expect_shown(self, shown: Shown, model: Model, own: [Int]) {
  expect (shown.stage, shown.details.price, shown.details.work)
    == (model.stage(), model.price, model.work)
  expect shown.summary.shares.map(it => it.amount) == floors.map(it => model.share(it))
  expect shown.summary.own == own.map(floor => @account(model, floor))
  expect shown.summary.totals == Totals {
    price: model.price,
    received: model.received(),
    needed: model.needed(),
    offered: floors.sum(it => model.offered(it)),
    extra: floors.sum(it => model.extra(it)),
    late: model.late(),
    returned: floors.sum(it => model.returned(it)),
    spent: model.spent(),
    left_to_spend: if model.is_canceled { 0 } else { model.price - model.spent() },
    with_treasurer: model.cash() - floors.sum(it => model.surplus_ready(it)),
    is_canceled: model.is_canceled,
  }
}

fn Tower.account(self, model: Model, floor: Int) -> Account {
  Account {
    repair_id: model.id,
    apartment_id: @apartment_ids[floor],
    number: numbers[floor],
    floor,
    share: model.share(floor),
    paid: model.paid(floor),
    unpaid: model.unpaid(floor),
    extra: model.extra(floor),
    returned: model.returned(floor),
    ready: model.ready(floor),
    awaited: if model.is_canceled { 0 } else { model.extra(floor) - model.due(floor) },
    surplus: model.surplus(floor),
    surplus_returned: model.surplus_returned(floor),
    surplus_ready: model.surplus_ready(floor),
    deducted: model.deducted(floor),
    offered: model.offered(floor),
    room_to_offer: model.room_to_offer(floor),
  }
}

fn expect_lines(newest_first: [Line], model: Model, own: [Int]) {
  sent = newest_first.reversed()
    .map(it => (it.number, it.direction, it.amount, it.is_correction, it.voided is not none))
  expect sent == model.receipts
    .filter(it => own.has(it.floor))
    .map(it => (numbers[it.floor], it.direction, it.amount, it.is_correction, it.is_voided))

  // A move only names the other apartment to someone who may see its account.
  expect newest_first.reversed().map(it => (it.moved_from, it.moved_to))
    == model.receipts
      .filter(it => own.has(it.floor))
      .map(it => (other_end(it.moved_from, own), other_end(it.moved_to, own)))
}

fn other_end(floor: Int?, own: [Int]) -> OtherEnd? {
  other = try floor
  OtherEnd { number: if own.has(other) { some(numbers[other]) } else { none } }
}

fn expect_public_record(neighbor: TestClient, model: Model) {
  receipts = neighbor.send(Server.contractor.receipts(model.id)).reversed()
  expect receipts.map(it => (it.flow, it.amount, it.voided is not none))
    == model.outlays.map(it => (it.flow, it.amount, it.is_voided))
  revised = neighbor.send(Server.revisions.list(model.id)).reversed()
  expect revised.map(it => (it.old_price, it.new_price)) == model.revisions
}

fn Tower.expect_households(self, sent: [Household], amount_of: fn(Model, Int) -> Int) {
  totals = floors.map(floor => (numbers[floor], @repairs.sum(it => amount_of(it, floor))))
  expect sent.map(it => (it.number, it.total))
    == totals.filter(it => it.1 > 0).sorted_by(it => -it.1)
}
