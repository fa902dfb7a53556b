// For each of an apartment's payments, how much of its surplus came from the payments before that
// one. A void leaves that much alone, and takes what comes next: the payment's own surplus, and
// then that of later ones, oldest first.
import server/store
import ../share/values { Pounds }

// A payment that isn't listed has none. That goes for one that was made while the apartment had no
// surplus, and for one from an early release, whose void can therefore take any of it.
pub type EarlierSurplus { payments: List<(Text, Pounds)> = [] }

pub EarlierSurplus is store.Row

pub fn EarlierSurplus.new() -> EarlierSurplus { EarlierSurplus {} }

pub fn EarlierSurplus.before(self, payment_id: Str) -> Pounds {
  @payments.first_where(it => it.0 == payment_id)?.1 else 0
}

pub fn EarlierSurplus.is_within(self, surplus: Int) -> Bool { @payments.all(it => it.1 <= surplus) }

// `surplus` is what the apartment had before this payment.
pub fn EarlierSurplus.with_payment(self, id: Str, surplus: Pounds) -> EarlierSurplus {
  claim if @is_within(surplus) { result.before(id) == surplus and result.is_within(surplus) }
  claim every other: Text { other == id or result.before(other) == @before(other) }

  if surplus == 0 { return self }
  EarlierSurplus { payments: [(Text(id), surplus)] + @payments }
}

// `taken` is how much surplus this payment's void takes.
pub fn EarlierSurplus.without_payment(self, id: Str, taken: Pounds) -> EarlierSurplus {
  // Of what's before any other payment, only the part that came after this one's can go.
  claim every other: Text {
    other == id
      or result.before(other) == @before(other) - min(taken, max(0, @before(other) - @before(id)))
  }

  kept = @before(id)
  EarlierSurplus {
    payments: @payments.filter(it => it.0 != id).map(((other, amount)) => {
      (other, if amount <= kept { amount } else { max(kept, amount - taken) })
    }),
  }
}
