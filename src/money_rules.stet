// The tests behind the rules about money in `State.rules` and `State.invariants`.
part of state

// main.stet lists the few functions that may reach this.
pub fn opened<T: Copy + Owned>(row: Private<T>) -> T {
  row.read(private_rows.read_as(row.owner)) else panic("its owner can read it")
}

fn is_added_or_voided(was: Private<Entry>?, now: Private<Entry>?) -> Bool {
  earlier = was else return true
  later = now else return false
  earlier.owner == later.owner and opened(earlier) == Entry { ..opened(later), voiding: none }
}

// Whether this is the same offer, with no more of it left to pay.
fn offers_no_more(was: Private<Pledge>?, now: Private<Pledge>) -> Bool {
  (earlier, later) = (opened(was else return false), opened(now))
  later == Pledge { ..earlier, extra_before: later.extra_before }
    and later.extra_before <= earlier.extra_before
}

fn keeps_shares(was: Private<Fund>?, now: Private<Fund>?) -> Bool {
  earlier = opened(was else return true)
  not earlier.holds_money()
    or (now is some(later) and shares_in(opened(later)) == shares_in(earlier))
}

fn shares_in(fund: Fund) -> List<(Text, Int)> {
  fund.stakes.map(stake => (stake.apartment_id, Int(stake.share)))
}

// A canceled repair that has no entries may still be deleted.
fn stays_canceled(was: Private<Fund>?, now: Private<Fund>?) -> Bool {
  not opened(was else return true).is_canceled or opened(now else return true).is_canceled
}

fn is_marked_fixed(db: State, repair_id: Str) -> Bool {
  db.repairs.get(repair_id) is some(repair) and repair.is_fixed
}

fn is_paid_for(db: State, repair_id: Str) -> Bool {
  fund = opened(db.funds.get(repair_id) else return false)
  not fund.is_canceled and fund.stakes.sum(stake => stake.paid) >= fund.price
}

// A proof starts from any rows at all, so these two only ask that what was right stays right. At a
// start `before` is empty, and then every repair has to pass.
fn keeps_pair(before: State, after: State, repair_id: Str) -> Bool {
  after.repairs.has(repair_id) == after.funds.has(repair_id)
    or before.repairs.has(repair_id) != before.funds.has(repair_id)
}

fn keeps_mark_right(before: State, after: State, repair_id: Str) -> Bool {
  is_rightly_marked(after, repair_id) or not is_rightly_marked(before, repair_id)
}

fn is_rightly_marked(db: State, repair_id: Str) -> Bool {
  not is_marked_fixed(db, repair_id) or is_paid_for(db, repair_id)
}

// Whether each apartment's totals in a repair's fund are the sums of its entries.
fn matches_entries(db: State, repair_id: Str) -> Bool {
  var sums = Map<(Text, Direction), Int>()
  for row in db.entries.all().under(repair_id).values() {
    entry = opened(row)
    if entry.voiding is none {
      sums.get_or_insert((row.owner, entry.direction), 0) += entry.amount
    }
  }

  fund = opened(db.funds.get(repair_id) else return sums.size == 0)
  for stake in fund.stakes {
    paid = sums.swap_remove((stake.apartment_id, :received)) else 0
    returned = sums.swap_remove((stake.apartment_id, :handed_back)) else 0
    surplus_returned = sums.swap_remove((stake.apartment_id, :surplus_handed_back)) else 0
    if paid != stake.paid + stake.surplus { return false }
    if (returned, surplus_returned) != (stake.returned, stake.surplus_returned) { return false }
  }

  sums.size == 0
}

// Whether what's spent in a repair's fund is its payments to contractors, less their refunds.
fn matches_spending(db: State, repair_id: Str) -> Bool {
  standing = db.spending.all().under(repair_id).values().filter(it => it.voiding is none)
  fund = opened(db.funds.get(repair_id) else return standing.is_empty())
  fund.spent == standing.sum(it => if it.flow is :paid { Int(it.amount) } else { -it.amount })
}
