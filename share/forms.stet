// How a form keeps money from being recorded twice, or lost. Three things work together.
//
// 1. The same call is saved once. If its reply is lost, the page sends it again, and the server
//    reports the first try's success. That only holds while it is the same call, so a form that's
//    in doubt locks its fields (site/src/locking.stet).
// 2. A FormId tells two forms apart, so that a fresh one isn't taken for a retry, and lost.
// 3. A Balance or a Tally is what the form saw when it opened, and the server refuses the call
//    unless that's still so. This stops the same money from a second tab or a second treasurer, and
//    a retry that comes after the server has forgotten the first. A form never takes a newer one,
//    so once it's out of date it has to be opened again.
//
// A revision and an offer set a figure and don't add to one, so it's safe to press them again.
// Their `Quote` and `Offer` follow the screen.
import ./accounts { Account, AccountHolder }

// Until someone leaves a screen, the page takes any call that's just like one in doubt for another
// try of it, and reports that one's success. So if a change can be undone and made again on one
// screen, its form sends a `page.uuid()` of its own, and a button sends a new one at each press.
// The server has no use for it. A mutation that saves money or an offer can't be called without
// one.
pub type FormId = Text

// An account's `changes` is the sum of this over its entries: one for being added, and one for
// being voided. Unlike the figures, that only goes up, so a void, a move or a refund can't make a
// form that's out of date match again. Other accounts' entries don't disturb it.
pub fn changes_by(is_voided: Bool) -> Int {
  if is_voided { 2 } else { 1 }
}

// An apartment's account. It has the figures too, since a revision changes those without an entry.
pub data Balance {
  repair_id: Text,
  apartment_id: Text,
  share: Int,
  paid: Int,
  returned: Int,
  surplus: Int = 0,
  surplus_returned: Int = 0,
  deducted: Int = 0,
  changes: Int = 0,
}

pub fn Balance.new(account: Account, changes: Int) -> Balance {
  Balance {
    repair_id: account.repair_id,
    apartment_id: account.apartment_id,
    share: account.share,
    paid: account.paid,
    returned: account.returned,
    surplus: account.surplus,
    surplus_returned: account.surplus_returned,
    deducted: account.deducted,
    changes,
  }
}

pub fn balance_of(holder: AccountHolder) -> Balance { Balance(holder.account, holder.changes) }

// The contractor's account.
pub data Tally { repair_id: Text, changes: Int }

// `are_voided` has an item for each of his entries.
pub fn Tally.new(repair_id: Str, are_voided: [Bool]) -> Tally {
  Tally { repair_id, changes: are_voided.sum(changes_by) }
}
