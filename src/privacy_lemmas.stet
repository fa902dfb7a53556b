// Why two states that look alike give a resident the same summary of a repair. If a field is added
// to Summary, Totals, Share or Account, these fail until its value is claimed, and follows from
// what a resident may know.
part of privacy

proof fn same_open_offers(db: State, id: Str, saved: Books) {
  require are_books_of(db, id, saved)

  claim saved.open_offers() == all_offered(db, id, saved.fund)
}

proof fn same_own_stakes(a: [Stake], b: [Stake], own: [Text]) {
  require a.size == b.size, every i in 0..a.size { stakes_look_alike(a[i], b[i], own) }

  claim a.filter(it => own.has(it.apartment_id)) == b.filter(it => own.has(it.apartment_id))
}

proof fn same_account(a: Books, b: Books, stake: Stake, from_a: Account, from_b: Account) {
  require a.has_account(stake, from_a), b.has_account(stake, from_b), a.repair_id == b.repair_id
  require a.fund.price == b.fund.price, a.fund.is_canceled == b.fund.is_canceled
  require a.paid_in() == b.paid_in(), a.paid_extra() == b.paid_extra()
  require a.open_offers() == b.open_offers(), a.open_offer(stake) == b.open_offer(stake)
  require a.numbers.get(stake.apartment_id) == b.numbers.get(stake.apartment_id)

  claim identical(from_a, from_b)
}

proof fn same_figures(
  a: State,
  b: State,
  id: Str,
  own: [Text],
  in_a: Books,
  in_b: Books,
  from_a: Summary,
  from_b: Summary,
) {
  require money_looks_alike(a, b, id, own), have_same_numbers(a, b)
  require are_books_of(a, id, in_a), summarizes(in_a, own, from_a)
  require are_books_of(b, id, in_b), summarizes(in_b, own, from_b)

  claim identical(from_a, from_b)

  same_open_offers(a, id, in_a)
  same_open_offers(b, id, in_b)

  // The totals are the same.
  prove identical(from_a.totals, from_b.totals)

  // So are the shares.
  prove every i in 0..from_a.shares.size { identical(from_a.shares[i], from_b.shares[i]) }

  // An account follows from its own stake and offer, and the totals.
  same_own_stakes(in_a.fund.stakes, in_b.fund.stakes, own)
  spec theirs = in_a.fund.stakes.filter(it => own.has(it.apartment_id))
  prove in_b.has_accounts(theirs, from_b.own)
  prove every i in 0..theirs.size { identical(from_a.own[i], from_b.own[i]) } by {
    same_account(in_a, in_b, theirs[i], from_a.own[i], from_b.own[i])
  }
}

proof fn same_summary(a: State, b: State, id: Str, own: [Text], from_a: Summary, from_b: Summary) {
  require money_looks_alike(a, b, id, own), have_same_numbers(a, b)
  require is_summary_of(a, id, own, from_a), is_summary_of(b, id, own, from_b)

  about is_summary_of(a, id, own, from_a),
    is_summary_of(b, id, own, from_b),
    have_same_numbers(a, b)

  claim identical(from_a, from_b)

  prove every in_a: Books {
    every in_b: Books {
      if are_books_of(a, id, in_a)
          and summarizes(in_a, own, from_a)
          and are_books_of(b, id, in_b)
          and summarizes(in_b, own, from_b) {
        identical(from_a, from_b)
      }
    }
  } by {
    same_figures(a, b, id, own, in_a, in_b, from_a, from_b)
  }
}
