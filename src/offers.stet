// Offers of extra. An offer is a promise, and only counts as money once the treasurer records it.
import calls { Seen }
import server/backend { Tx, User }
import ../share/values { Amount }
import ./access
import ./books { Account, Totals }
import ./forms { FormId }
import ./pledge { Pledge }
import ./state { State }

// An apartment's open offer as someone saw it, which is 0 if it had none.
pub data Offer { repair_id: Text, apartment_id: Text, amount: Int }

// Makes an offer, in place of any that the apartment has open.
export mutation make(
  user: User,
  edit db: State,
  edit tx: Tx,
  _form_id: FormId,
  seen: Seen<Offer>,
  amount: Amount,
) {
  spec key = (seen.value.repair_id, seen.value.apartment_id)
  claim if succeeds {
    identical(db, State { ..old db, offers: db.offers })
      and db.offers.differs_only_at((old db).offers, key)
  }

  // It's saved as it was typed, and the extra that they've already paid doesn't count toward it.
  claim if access.viewer(old db, user) returns viewer
      and access.summary(old db, viewer, key.0) returns shown {
    if shown.own.first_where(it => it.apartment_id == key.1) is some(own) {
      succeeds == may_offer(shown.totals, own, seen.value.amount, amount)
        and (fails
          or (access.offer_by(db, key.0, key.1) is some(saved)
            and saved.amount == amount
            and saved.extra_before == own.extra))
    } else {
      fails
    }
  }

  Offer { repair_id, apartment_id, .. } = seen.value
  summary = access.summary(db, access.viewer(db, user), repair_id)
  account = summary.own.first_where(it => it.apartment_id == apartment_id)
    else fail calls.forbidden("You can only offer extra for your own apartment.")

  if summary.totals.is_canceled { fail calls.invalid("This repair was canceled.") }
  if summary.totals.needed == 0 {
    fail calls.invalid("This repair is already fully funded. Thank you all the same.")
  }

  seen.check_unchanged(Offer { repair_id, apartment_id, amount: account.offered })
  check_is_needed(amount, max(account.room_to_offer, account.offered))
  db.put_offer(repair_id, apartment_id, Pledge {
    id: tx.new_id(),
    amount,
    extra_before: account.extra,
  })
}

// An offer can be lowered, or else has to be needed beyond their share and their neighbors' offers.
spec fn may_offer(totals: Totals, own: Account, seen: Int, amount: Int) -> Bool {
  neighbors_offers = totals.offered - own.offered
  totals.needed > 0
    and seen == own.offered
    and (amount <= own.offered or amount + own.unpaid + neighbors_offers <= totals.needed)
}

fn check_is_needed(amount: Int, most: Int) {
  if most == 0 {
    fail calls.invalid("Your share and your neighbors' offers already cover what's needed.")
  }

  if amount > most {
    fail calls.invalid(
      `Only EGP {most} more is needed beyond your share and your neighbors' offers.`,
      field: "amount",
    ).with_value("most", most.with_commas())
  }
}

// A treasurer may do this too, so that an offer that's never paid doesn't keep others from
// offering.
export mutation withdraw(user: User, edit db: State, _form_id: FormId, seen: Seen<Offer>) {
  spec key = (seen.value.repair_id, seen.value.apartment_id)
  claim if succeeds {
    identical(db, State { ..old db, offers: db.offers })
      and db.offers.differs_only_at((old db).offers, key)
      and not db.offers.has(key)
  }

  Offer { repair_id, apartment_id, .. } = seen.value
  account = access.account(db, access.viewer(db, user), repair_id, apartment_id)
  seen.check_unchanged(Offer { repair_id, apartment_id, amount: account.offered })
  db.offers.remove((repair_id, apartment_id))
}
