// Offers of extra. An offer is a promise, and only counts as money once the treasurer records it.
import calls { Seen }
import server/backend { Tx, User }
import ../share/accounts { Account }
import ../share/forms { FormId }
import ../share/values { Amount, Pounds }
import ./access
import ./books { Books, Totals }
import ./fund { Stake }
import ./pledge { Pledge }
import ./state { State }

// An apartment's open offer as someone saw it, which is 0 if it had none.
pub data Offer { repair_id: Text, apartment_id: Text, amount: Int }

// Makes an offer, in place of any that the apartment has open.
export mutation make(
  user: User,
  edit db: State,
  edit tx: Tx,
  _form_id: FormId,
  seen: Seen<Offer>,
  amount: Amount,
) {
  spec key = (seen.value.repair_id, seen.value.apartment_id)
  claim if succeeds {
    identical(db, State { ..old db, offers: db.offers })
      and db.offers.differs_only_at((old db).offers, key)
  }

  // It's saved as it was typed, and the extra that they've already paid doesn't count toward it.
  claim if access.viewer(old db, user) returns viewer
      and access.summary(old db, viewer, key.0) returns shown {
    if shown.own.first_where(it => it.apartment_id == key.1) is some(own) {
      succeeds == may_offer(shown.totals, own, seen.value.amount, amount)
        and (fails
          or (access.offer_by(db, key.0, key.1) is some(saved)
            and saved.amount == amount
            and saved.extra_before == own.extra))
    } else {
      fails
    }
  }

  Offer { repair_id, apartment_id, .. } = seen.value
  summary = access.summary(db, access.viewer(db, user), repair_id)
  account = summary.own.first_where(it => it.apartment_id == apartment_id)
    else fail calls.forbidden("You can only offer extra for your own apartment.")

  if summary.totals.is_canceled { fail calls.invalid("This repair was canceled.") }
  if summary.totals.needed == 0 {
    fail calls.invalid("This repair is already fully funded. Thank you all the same.")
  }

  seen.check_unchanged(Offer { repair_id, apartment_id, amount: account.offered })
  check_is_needed(amount, max(account.room_to_offer, account.offered))
  db.put_offer(repair_id, apartment_id, Pledge {
    id: tx.new_id(),
    amount,
    extra_before: account.extra,
  })
}

// An offer can be lowered, or else has to be needed beyond their share and their neighbors' offers.
spec fn may_offer(totals: Totals, own: Account, seen: Int, amount: Int) -> Bool {
  neighbors_offers = totals.offered - own.offered
  totals.needed > 0
    and seen == own.offered
    and (amount <= own.offered or amount + own.unpaid + neighbors_offers <= totals.needed)
}

fn check_is_needed(amount: Int, most: Int) {
  if most == 0 {
    fail calls.invalid("Your share and your neighbors' offers already cover what's needed.")
  }

  if amount > most {
    fail calls.invalid(
      `Only EGP {most} more is needed beyond your share and your neighbors' offers.`,
      field: "amount",
    ).with_value("most", most.with_commas())
  }
}

// A treasurer may do this too, so that an offer that's never paid doesn't keep others from
// offering.
export mutation withdraw(user: User, edit db: State, _form_id: FormId, seen: Seen<Offer>) {
  spec key = (seen.value.repair_id, seen.value.apartment_id)
  claim if succeeds {
    identical(db, State { ..old db, offers: db.offers })
      and db.offers.differs_only_at((old db).offers, key)
      and not db.offers.has(key)
  }

  Offer { repair_id, apartment_id, .. } = seen.value
  account = access.account(db, access.viewer(db, user), repair_id, apartment_id)
  seen.check_unchanged(Offer { repair_id, apartment_id, amount: account.offered })
  db.offers.remove((repair_id, apartment_id))
}

// Brings any offer up to date once a void has changed the stake at `at`, which had this much extra.
pub fn follow_void(edit db: State, all: Books, at: Size, voided_id: Str, had_extra: Pounds) {
  proved require at < all.fund.stakes.size
  proved require every id: Text { all.offers.get(id) == access.offer_by(db, all.repair_id, id) }
  claim identical(db, State { ..old db, offers: db.offers })
  claim offer_follows(old db, db, (all.repair_id, voided_id), all.fund.stakes[at], had_extra)

  stake = all.fund.stakes[at]
  offer = all.offers.get(stake.apartment_id) else return
  db.put_offer(
    all.repair_id,
    stake.apartment_id,
    offer.after_void(voided_id, had_extra, stake.extra()),
  )
}

// Whether the offers are as they were, but for the extra that this apartment had paid before
// offering. That loses what the void of an earlier entry takes. The void of a later one first takes
// what was paid toward the offer. So a void that only takes surplus leaves the offer alone. Extra
// that's added back doesn't count toward the offer. `key` is the voided entry's.
pub spec fn offer_follows(
  before: State,
  after: State,
  key: (Text, Text),
  later: Stake,
  had_extra: Int,
) -> Bool {
  (repair_id, apartment_id) = (key.0, later.apartment_id)
  lost = had_extra - max(0, later.paid - later.share)
  after.offers.differs_only_at(before.offers, (repair_id, apartment_id))
    and match (
      access.offer_by(before, repair_id, apartment_id),
      access.offer_by(after, repair_id, apartment_id),
    ) {
      (none, none) => true
      (some(was), some(now)) => {
        paid_toward = if key.1 < was.id { 0 } else { max(0, had_extra - was.extra_before) }
        taken_back = if lost <= 0 { lost } else { max(0, lost - paid_toward) }
        now.id == was.id
          and now.amount == was.amount
          and now.extra_before == max(0, was.extra_before - taken_back)
      }
      else => false
    }
}
