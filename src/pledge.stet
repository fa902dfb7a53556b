// An offer of extra, as it's saved.
import server/store
import ../share/values { Amount, Pounds }

// Only extra that's recorded after an offer counts toward it. So `extra_before` is what the
// apartment had paid by then, and `id` sorts after the ids of those entries, and before any later
// one's.
pub data Pledge { id: Text, amount: Amount, extra_before: Pounds }

pub Pledge is store.Row {
  version = 2

  // Version 1 was just the sum of `amount` and `extra_before`, which can't be told apart.
  fn upgrade(take old: Amount) -> Pledge { Pledge { id: "", amount: old, extra_before: 0 } }
}

// What's still to come from an apartment that has paid this much extra in all.
pub fn Pledge.left(self, extra: Pounds) -> Pounds {
  max(0, @amount - max(0, extra - @extra_before))
}

// The offer after an entry's void has taken its apartment's extra from `had_extra` to `extra`.
pub fn Pledge.after_void(self, entry_id: Str, had_extra: Pounds, extra: Pounds) -> Pledge {
  shifted = max(0, @extra_before + extra - had_extra)

  // Voiding a deducted repayment gives extra back. That was paid before the revision, which cleared
  // the offers, and so before this one.
  if entry_id < @id or extra > had_extra { return Pledge { ..self, extra_before: shifted } }

  // A later entry's void first takes what was paid toward the offer.
  Pledge { ..self, extra_before: extra.clamp(shifted, @extra_before) }
}

// Voiding a payment that has just added to an apartment's extra puts its offer back as it was.
pub proof fn is_put_back(offer: Pledge, payment_id: Str, extra: Pounds, with_payment: Pounds) {
  require offer.id < payment_id and extra <= with_payment

  claim offer.after_void(payment_id, with_payment, extra).left(extra) == offer.left(extra)
}
