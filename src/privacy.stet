// Proves that a resident learns nothing of their neighbors' money but the building's totals. Each
// function below makes one call on two saved states that `look_alike`, and claims that the reply or
// the refusal is the same. Nothing calls them. Add one for each new export that a resident may use.
part privacy_lemmas

import calls { Edit, Seen }
import server/backend { Now, Tx, User }
import ../share/accounts { Account }
import ../share/forms { FormId }
import ../share/values { Amount, Name }
import ./access { Summary, are_books_of, is_summary_of, offer_by, summarizes }
import ./account
import ./books { Books, unpaid_part }
import ./contractor
import ./fund { Fund, Stake }
import ./homes
import ./ledger
import ./offers { Offer }
import ./repairs
import ./revisions
import ./roles { Role }
import ./state { State, opened }

// ## What a resident may know
// Anything that isn't listed here may differ, so adding a line lets residents learn more.

spec fn look_alike(a: State, b: State, user: User) -> Bool {
  own = a.homes.row(user.id) else []
  user.role < Role.treasurer.rank()
    and a.homes.row(user.id) == b.homes.row(user.id)
    and a.requests.row(user.id) == b.requests.row(user.id)
    and a.building == b.building
    and identical(a.names, b.names)
    and identical(a.repairs, b.repairs)
    and identical(a.revisions, b.revisions)
    and identical(a.spending, b.spending)
    and have_same_numbers(a, b)
    and (every repair_id: Text { money_looks_alike(a, b, repair_id, own) })
    and identical(access.rows_of(a, own), access.rows_of(b, own))
}

spec fn have_same_numbers(a: State, b: State) -> Bool {
  every id: Text { a.apartments.row(id)?.number == b.apartments.row(id)?.number }
}

spec fn money_looks_alike(a: State, b: State, repair_id: Str, own: [Text]) -> Bool {
  match (a.funds.row(repair_id), b.funds.row(repair_id)) {
    (none, none) => true
    (some(one), some(other)) => funds_look_alike(opened(one), opened(other), own)
      and (every id in own { offer_by(a, repair_id, id) == offer_by(b, repair_id, id) })
      and all_offered(a, repair_id, opened(one)) == all_offered(b, repair_id, opened(other))
    else => false
  }
}

spec fn funds_look_alike(a: Fund, b: Fund, own: [Text]) -> Bool {
  a.price == b.price
    and a.is_canceled == b.is_canceled
    and a.spent == b.spent
    and a.stakes.size == b.stakes.size
    and (every i in 0..a.stakes.size { stakes_look_alike(a.stakes[i], b.stakes[i], own) })
    and a.stakes.sum(it => it.paid) == b.stakes.sum(it => it.paid)
    and a.stakes.sum(it => it.returned) == b.stakes.sum(it => it.returned)
    and all_extra(a) == all_extra(b)
}

// A neighbor may have paid, had back and had deducted any amount at all. No total includes their
// surplus.
spec fn stakes_look_alike(a: Stake, b: Stake, own: [Text]) -> Bool {
  if own.has(a.apartment_id) { return a == b }
  a.apartment_id == b.apartment_id and a.floor == b.floor and a.share == b.share
}

spec fn all_extra(fund: Fund) -> Int { fund.stakes.sum(it => max(0, it.paid - it.share)) }

spec fn all_offered(db: State, repair_id: Str, fund: Fund) -> Int {
  if fund.is_canceled or fund.stakes.sum(it => it.paid) >= fund.price { return 0 }
  fund.stakes.sum(it => unpaid_part(offer_by(db, repair_id, it.apartment_id), it))
}

// ## The calls

type Outcome<T, E> = replied(T) | refused(E)

fn outcome<T, E>(call: fn() -> T fails E) -> Outcome<T, E> {
  :replied(call() catch refusal { return :refused(refusal) })
}

fn agree<T, E>(one: Outcome<T, E>, other: Outcome<T, E>) -> ProofOnly<Bool> {
  proof_only(identical(one, other))
}

pub fn seeing_a_repair(a: State, b: State, user: User, now: Now, id: Text) -> ProofOnly<Bool>
    fails nothing {
  proved require look_alike(a, b, user)
  claim result

  agree(outcome(() => repairs.one(user, a, now, id)), outcome(() => repairs.one(user, b, now, id)))
}

pub fn listing_repairs(a: State, b: State, user: User, now: Now) -> ProofOnly<Bool> fails nothing {
  proved require look_alike(a, b, user)
  claim result

  agree(outcome(() => repairs.list(user, a, now)), outcome(() => repairs.list(user, b, now)))
}

pub fn listing_receipts(a: State, b: State, user: User) -> ProofOnly<Bool> fails nothing {
  proved require look_alike(a, b, user)
  claim result

  agree(outcome(() => ledger.own(user, a)), outcome(() => ledger.own(user, b)))
}

pub fn listing_revisions(a: State, b: State, user: User, id: Text) -> ProofOnly<Bool>
    fails nothing {
  proved require look_alike(a, b, user)
  claim result

  agree(outcome(() => revisions.list(user, a, id)), outcome(() => revisions.list(user, b, id)))
}

pub fn listing_spending(a: State, b: State, user: User, id: Text) -> ProofOnly<Bool> fails nothing {
  proved require look_alike(a, b, user)
  claim result

  agree(
    outcome(() => contractor.receipts(user, a, id)),
    outcome(() => contractor.receipts(user, b, id)),
  )
}

pub fn offering(
  edit a: State,
  edit b: State,
  edit tx: Tx,
  user: User,
  form_id: FormId,
  seen: Seen<Offer>,
  amount: Amount,
) -> ProofOnly<Bool> fails nothing {
  proved require look_alike(a, b, user)
  claim result

  agree(
    outcome(() => offers.make(user, edit a, edit tx, form_id, seen, amount)),
    outcome(() => offers.make(user, edit b, edit tx, form_id, seen, amount)),
  )
}

pub fn withdrawing(
  edit a: State,
  edit b: State,
  user: User,
  form_id: FormId,
  seen: Seen<Offer>,
) -> ProofOnly<Bool> fails nothing {
  proved require look_alike(a, b, user)
  claim result

  agree(
    outcome(() => offers.withdraw(user, edit a, form_id, seen)),
    outcome(() => offers.withdraw(user, edit b, form_id, seen)),
  )
}

pub fn seeing_themselves(a: State, b: State, user: User) -> ProofOnly<Bool> fails nothing {
  proved require look_alike(a, b, user)
  claim result

  agree(outcome(() => account.me(user, a)), outcome(() => account.me(user, b)))
}

pub fn renaming(edit a: State, edit b: State, user: User, name: Edit<Name>) -> ProofOnly<Bool>
    fails nothing {
  proved require look_alike(a, b, user)
  claim result

  agree(
    outcome(() => account.rename(user, edit a, name)),
    outcome(() => account.rename(user, edit b, name)),
  )
}

pub fn seeing_their_request(a: State, b: State, user: User) -> ProofOnly<Bool> fails nothing {
  proved require look_alike(a, b, user)
  claim result

  agree(outcome(() => homes.my_request(user, a)), outcome(() => homes.my_request(user, b)))
}

pub fn requesting(edit a: State, edit b: State, user: User, apartment: Name) -> ProofOnly<Bool>
    fails nothing {
  proved require look_alike(a, b, user)
  claim result

  agree(
    outcome(() => homes.request(user, edit a, apartment)),
    outcome(() => homes.request(user, edit b, apartment)),
  )
}
