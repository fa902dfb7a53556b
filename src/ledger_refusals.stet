// The words for a fund's refusals.
part of ledger

fn explain(refusal: Refusal, direction: Direction) -> CallError {
  match (refusal, direction) {
    (:canceled, _) => calls.invalid("This repair was canceled, so it takes no corrections.")
    (:already_handed_back, _) => calls.invalid(
      "Neighbors have already been repaid from this money. Void those repayments first."
    )
    (:surplus_handed_back, _) => calls.invalid(
      "This apartment has already been handed surplus from this money. Void that entry first."
    )
    (:already_deducted, _) => calls.invalid(
      "This apartment's repayments were deducted from this money, so what it has paid would go below zero. Void those repayments first."
    )
    (:already_spent, _) => calls.invalid(
      "The contractor has been paid from this money, and what's spent can't be more than what's received. Record the money that replaces it as a correction, and then void this. If he has given it back, record his refund instead."
    )
    (:too_much(most), :received) => calls.invalid(
      `An apartment can pay up to EGP 50,000,000 for a repair, so at most EGP {most} more can be recorded.`,
      field: "amount",
    ).with_value("most", most.with_commas())
    (:too_much(most), :handed_back) => calls.invalid(
      `This apartment is only due EGP {most} so far.`,
      field: "amount",
    ).with_value("most", most.with_commas())
    (:too_much(most), :surplus_handed_back) => calls.invalid(
      `This apartment is only due EGP {most} of surplus.`,
      field: "amount",
    ).with_value("most", most.with_commas())
  }
}

// A move has two apartments and no amount to type, so these say which apartment is meant.
fn explain_move(refusal: Refusal) -> CallError {
  match refusal {
    :already_handed_back => calls.invalid(
      "After this move, someone would have been repaid more than they're due. Void those repayments first."
    )
    :surplus_handed_back => calls.invalid(
      "The apartment that has this payment has already been handed surplus from it. Void that entry first."
    )
    :already_deducted => calls.invalid(
      "The apartment that has this payment had repayments deducted from it, so what it has paid would go below zero. Void those repayments first."
    )
    :too_much(most) => calls.invalid(
      `An apartment can pay up to EGP 50,000,000 for a repair, so the one you chose can only take EGP {most} more.`
    ).with_value("most", most.with_commas())
    :canceled | :already_spent => panic("a move is no correction, and leaves what's spent covered")
  }
}
