// The tests behind the rules about money in `State.rules` and `State.invariants`.
part of state

// main.stet lists the few functions that may reach this.
pub fn opened<T: Copy + Owned>(row: Private<T>) -> T {
  row.read(private_rows.read_as(row.owner)) else panic("its owner can read it")
}

fn is_added_or_voided(was: Private<Entry>?, now: Private<Entry>?) -> Bool {
  earlier = was else return true
  later = now else return false
  earlier.owner == later.owner and opened(earlier) == Entry { ..opened(later), voiding: none }
}

// Whether this is the same offer, with no more of it left to pay. A deduction that's `added_back`
// to the apartment's extra needn't count toward it.
fn offers_no_more(was: Private<Pledge>?, now: Private<Pledge>, added_back: Int) -> Bool {
  (earlier, later) = (opened(was else return false), opened(now))
  later == Pledge { ..earlier, extra_before: later.extra_before }
    and later.extra_before <= earlier.extra_before + max(0, added_back)
}

fn deducted(db: State, repair_id: Str, apartment_id: Str) -> Int {
  fund = opened(db.funds.get(repair_id) else return 0)
  at = fund.stakes.find_where(it => it.apartment_id == apartment_id) else return 0
  fund.stakes[at].deducted
}

fn keeps_shares(was: Private<Fund>?, now: Private<Fund>?) -> Bool {
  earlier = opened(was else return true)
  not earlier.holds_money()
    or (now is some(later) and shares_in(opened(later)) == shares_in(earlier))
}

fn shares_in(fund: Fund) -> List<(Text, Int)> {
  fund.stakes.map(stake => (stake.apartment_id, Int(stake.share)))
}

fn added_revision(before: State, after: State, repair_id: Str) -> Revision? {
  number = before.revisions.count_under(repair_id)
  if before.revisions.has((repair_id, number)) { return none }
  after.revisions.get((repair_id, number))
}

// Whether the revision has both prices, and the same apartments are each out as much as they were.
fn is_revised(was: Private<Fund>?, now: Private<Fund>?, revision: Revision?) -> Bool {
  (earlier, later) = (opened(was else return false), opened(now else return false))
  revision is some(added)
    and (added.old_price == earlier.price and added.new_price == later.price)
    and later.spent == earlier.spent
    and later.stakes.map(what_a_revision_keeps) == earlier.stakes.map(what_a_revision_keeps)
}

fn what_a_revision_keeps(stake: Stake) -> (Text, Int, Int, Int, Int) {
  (
    stake.apartment_id,
    stake.floor,
    stake.paid - stake.returned,
    stake.surplus,
    stake.surplus_returned,
  )
}

// A canceled repair that has no entries may still be deleted.
fn stays_canceled(was: Private<Fund>?, now: Private<Fund>?) -> Bool {
  not opened(was else return true).is_canceled or opened(now else return true).is_canceled
}

fn is_marked_fixed(db: State, repair_id: Str) -> Bool {
  db.repairs.get(repair_id) is some(repair) and repair.is_fixed
}

fn is_paid_for(db: State, repair_id: Str) -> Bool {
  fund = opened(db.funds.get(repair_id) else return false)
  not fund.is_canceled and fund.stakes.sum(stake => stake.paid) >= fund.price
}

// A proof starts from any rows at all, so these two only ask that what was right stays right. At a
// start `before` is empty, and then every repair has to pass.
fn keeps_pair(before: State, after: State, repair_id: Str) -> Bool {
  after.repairs.has(repair_id) == after.funds.has(repair_id)
    or before.repairs.has(repair_id) != before.funds.has(repair_id)
}

fn keeps_mark_right(before: State, after: State, repair_id: Str) -> Bool {
  is_rightly_marked(after, repair_id) or not is_rightly_marked(before, repair_id)
}

fn is_rightly_marked(db: State, repair_id: Str) -> Bool {
  not is_marked_fixed(db, repair_id) or is_paid_for(db, repair_id)
}

// Whether each apartment's totals in a repair's fund are the sums of its entries.
fn matches_entries(db: State, repair_id: Str) -> Bool {
  rows = db.entries.all().under(repair_id).to_list()
  fund =
    opened(db.funds.get(repair_id) else return rows.all(it => opened(it.1).voiding is not none))
  var sums = Map<(Text, Direction), Int>(), deductions = Map<Text, Int>()
  for ((_, id), row) in rows {
    entry = opened(row)
    if entry.voiding is not none { continue }
    if entry.direction is :handed_back and id < fund.deducted_before {
      deductions.get_or_insert(row.owner, 0) += entry.amount
    } else {
      sums.get_or_insert((row.owner, entry.direction), 0) += entry.amount
    }
  }

  for stake in fund.stakes {
    paid = sums.swap_remove((stake.apartment_id, :received)) else 0
    returned = sums.swap_remove((stake.apartment_id, :handed_back)) else 0
    surplus_returned = sums.swap_remove((stake.apartment_id, :surplus_handed_back)) else 0
    taken = deductions.swap_remove(stake.apartment_id) else 0
    if paid - taken != stake.paid + stake.surplus or taken != stake.deducted { return false }
    if (returned, surplus_returned) != (stake.returned, stake.surplus_returned) { return false }
  }

  sums.size == 0 and deductions.size == 0
}

// Whether what's spent in a repair's fund is its payments to contractors, less their refunds.
fn matches_spending(db: State, repair_id: Str) -> Bool {
  standing = db.spending.all().under(repair_id).values().filter(it => it.voiding is none)
  fund = opened(db.funds.get(repair_id) else return standing.is_empty())
  fund.spent == standing.sum(it => if it.flow is :paid { Int(it.amount) } else { -it.amount })
}
