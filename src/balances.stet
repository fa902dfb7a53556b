// Checks that an apartment's account is still as a form saw it. share/forms.stet says why.
import calls { Seen }
import server/backend { Staff }
import ../share/forms { Balance, changes_by }
import ./access
import ./books { Books }
import ./fund { Stake }
import ./state { State, opened }

// Where an apartment's stake is, so long as its account is as the treasurer saw it.
pub fn checked_position(db: State, treasurer: Staff, all: Books, seen: Seen<Balance>) -> Size {
  at = all.position_of(seen.value.apartment_id)
  changes = count_changes(db, treasurer, all.repair_id).get(seen.value.apartment_id) else 0
  seen.check_unchanged(
    Balance(all.account(all.fund.stakes[at]), changes),
    message: "This apartment's account has just changed. Check that this money isn't recorded already. If it isn't, close this form and open it again.",
  )

  at
}

// By an apartment's id. One that has no entries isn't listed.
pub fn count_changes(db: State, treasurer: Staff, repair_id: Str) -> Map<Text, Int> {
  claim every id: Text { (result.get(id) else 0) == changes_in(db, repair_id, id) }

  var changes = Map<Text, Int>()
  entries = access.entries(db, treasurer, repair_id)
  for done, found in entries {
    invariant every id: Text {
      (changes.get(id) else 0) == entries[..done].sum(it => {
        if it.apartment_id == id { changes_by(it.entry.voiding is not none) } else { 0 }
      })
    }

    changes.get_or_insert(found.apartment_id, 0) += changes_by(found.entry.voiding is not none)
  }

  changes
}

// ## Terms for the claims

// How many entries an apartment has for a repair, and how many of those are voided, added together.
spec fn changes_in(db: State, repair_id: Str, apartment_id: Str) -> Int {
  db.entries.all().under(repair_id).to_list().sum(((_, row)) => {
    if row.owner != apartment_id { 0 } else if opened(row).voiding is none { 1 } else { 2 }
  })
}

pub spec fn is_as_seen(db: State, stake: Stake, seen: Balance) -> Bool {
  changes_in(db, seen.repair_id, seen.apartment_id) == seen.changes
    and stake.share == seen.share
    and stake.paid == seen.paid
    and stake.returned == seen.returned
    and stake.surplus == seen.surplus
    and stake.surplus_returned == seen.surplus_returned
    and stake.deducted == seen.deducted
}
