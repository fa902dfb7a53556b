// An offer of extra, as it's saved.
import server/store
import ../share/values { Amount, Pounds }

// Only extra that's recorded after an offer counts toward it. So `extra_before` is what the
// apartment had paid by then, and `id` sorts after the ids of those entries, and before any later
// one's.
pub data Pledge { id: Text, amount: Amount, extra_before: Pounds }

pub Pledge is store.Row {
  version = 2

  // Version 1 was just the sum of `amount` and `extra_before`, which can't be told apart.
  fn upgrade(take old: Amount) -> Pledge { Pledge { id: "", amount: old, extra_before: 0 } }
}

// What's still to come from an apartment that has paid this much extra in all.
pub fn Pledge.left(self, extra: Pounds) -> Pounds {
  max(0, @amount - max(0, extra - @extra_before))
}

// The offer after a void has taken `extra_lost` from its apartment. `extra_standing` is how far the
// payments from before the offer, less any deduction, now go beyond its share. Any of
// `extra_before` that they no longer account for goes first, so that voiding one of them leaves the
// offer as it is.
pub fn Pledge.after_void(self, extra_lost: Int, extra_standing: Int) -> Pledge {
  // Voiding a deducted repayment gives extra back. That was paid before the revision, which cleared
  // the offers, and so before this one.
  if extra_lost < 0 {
    return Pledge { ..self, extra_before: @extra_before - extra_lost }
  }

  Pledge {
    ..self,
    extra_before: extra_standing.clamp(max(0, @extra_before - extra_lost), @extra_before),
  }
}
