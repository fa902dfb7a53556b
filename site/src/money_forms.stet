// The dialogs in which the treasurer records an apartment's money, or moves a payment.
import calls { Seen }
import editing { Draft }
import messages { translate }
import page
import widgets/toasts
import ../../share/accounts { Account, AccountHolder }
import ../../share/forms { balance_of }
import ../../share/values { Amount }
import ../../src/ledger { Line, Money }
import ../../src/state { Direction, Method }
import ./funding { Figure }
import ./layout { Field, FormButtons, FormDialog }
import ./locking { PressAgain, locking }
import ./whole_account { all_paid }
import ./wording { apartment_name, method_name, pounds }

table Say                               | text: Literal? {
  receive_from(apartment: Text)         | `Money from {apartment}`
  hand_back_to(apartment: Text)         | `Repayment to {apartment}`
  surplus_to(apartment: Text)           | `Surplus back to {apartment}`
  includes_surplus(amount: Text)        | `{amount} of this is surplus, which is due straight back.`
  includes_extra(amount: Text)          | `{amount} of this is extra, which comes back as latecomers pay.`
  moving(amount: Text, apartment: Text) | `Move {amount} from {apartment}`
}

Say is translated

// `needed` is what the whole repair still needs.
pub view RecordMoney(
  holder: AccountHolder,
  direction: Direction,
  needed: Int,
  may_correct: Bool,
  repair: Str,
  on.close,
) {
  var form_id = page.uuid()
  live account = holder.account
  live apartment = apartment_name(@account.number)

  // This doesn't follow the account, so a form that's out of date stays so at a second press.
  var seen = balance_of(holder)

  // This is a var so that the amount never changes while the treasurer is looking at it.
  var suggested = Amount.of(suggestion(@account, direction, needed))
  var draft = Draft<Money>.blank()
    .preset((edit new) => if @suggested is some(amount) { new.amount.set(amount) })
  live is_correction = @draft.is_correction.value() == true
  live lock = locking()

  <FormDialog
    title={match direction {
      :received => say(:receive_from(@apartment))
      :handed_back => say(:hand_back_to(@apartment))
      :surplus_handed_back => say(:surplus_to(@apartment))
    }}
    on.close={on.close()}
  >
    <form
      edits={edit @draft}
      key={@account.apartment_id}
      on.submit={
        // allow(unchecked-edit): it's what they saw when it opened, and the server checks that.
        await Server.ledger.record(@form_id, Seen.of(@seen), direction, form) catch error {
          @lock.note(error)
          fail error
        }

        toasts.show(translate("Recorded."), kind: :success)
        on.close()
      }
    >
      <p class="muted"><bdi>{repair}</bdi></p>
      <AccountSoFar account={@account} direction={direction}/>
      <AmountAndMethod
        amount={edit @draft.amount}
        method={edit @draft.method}
        is_locked={@lock.is_locked}
      />
      // A box that's ticked stays, so that it can be unticked if the repair is canceled meanwhile.
      if direction is :received and (may_correct or @is_correction) {
        <div>
          <label>
            <input type="checkbox" checked={edit @draft.is_correction} disabled={@lock.is_locked}/>
            {translate("This is a correction")}
          </label>
          <small class="muted">
            {translate(
              "For putting back a voided payment, or replacing one that has bounced, before you void it. All of it beyond the share is extra, needed or not."
            )}
          </small>
        </div>
      }
      if @lock.is_locked {
        <PressAgain/>
      } else if direction is :received and @draft.amount.value() is some(amount) {
        <Split
          amount={amount}
          unpaid={@account.unpaid}
          needed={needed}
          is_correction={@is_correction}
        />
      }
      <Field
        label={translate("Note (optional)")}
        hint={translate("The apartment's residents see this too.")}
        value={edit @draft.note}
        dir="auto"
        disabled={@lock.is_locked}
      />
      <FormButtons save={translate("Record it")} on.cancel={on.close()}/>
    </form>
  </FormDialog>
}

pub view AmountAndMethod(edit amount: Draft<Amount>, edit method: Draft<Method>, is_locked: Bool) {
  <div class="pair">
    <Field
      label={translate("Amount in pounds")}
      value={edit @amount}
      inputmode="numeric"
      autocomplete="off"
      disabled={is_locked}
      required
    />
    <label>
      {translate("Paid by")}
      <select value={edit @method} disabled={is_locked}>
        for choice in Method.all {
          <option value={choice.name}>{method_name(choice)}</option>
        }
      </select>
    </label>
  </div>
}

// How much of a payment will be extra, and how much surplus.
view Split(amount: Int, unpaid: Int, needed: Int, is_correction: Bool) {
  live used = if is_correction { amount } else { min(amount, max(unpaid, needed)) }

  if @used > unpaid {
    <p class="alert extra-hint">{say(:includes_extra(pounds(@used - unpaid)))}</p>
  }
  if amount > @used {
    <p class="alert warning surplus-hint">{say(:includes_surplus(pounds(amount - @used)))}</p>
  }
}

// All that's due to an apartment, or else its share and as much of its offer as is still needed.
fn suggestion(account: Account, direction: Direction, needed: Int) -> Int {
  match direction {
    :received => max(account.unpaid, min(account.unpaid + account.offered, needed))
    :handed_back => account.ready
    :surplus_handed_back => account.surplus_ready
  }
}

view AccountSoFar(account: Account, direction: Direction) {
  <dl class="figures so-far">
    if direction is :received {
      <Figure label={translate("Share")} amount={account.share}/>
      <Figure label={translate("Paid")} amount={all_paid(account)}/>
      if account.offered > 0 {
        <Figure label={translate("Offered extra")} amount={account.offered}/>
      }
    } else if direction is :handed_back {
      <Figure label={translate("Handed back")} amount={account.returned}/>
      <Figure label={translate("Due now")} amount={account.ready}/>
    } else {
      <Figure label={translate("Surplus")} amount={account.surplus}/>
      <Figure label={translate("Handed back")} amount={account.surplus_returned}/>
      <Figure label={translate("Due now")} amount={account.surplus_ready}/>
    }
  </dl>
}

// `holders` has every apartment that has a share in the repair.
pub view MovePayment(line: Line, holders: List<AccountHolder>, on.close) {
  var form_id = page.uuid()
  live others = holders.filter(it => it.account.number != line.number)
  var chosen_id = ""
  var is_sending = false
  live lock = locking()

  // Every account is kept from when the dialog opens, so that a move is stopped by any change since
  // then to the chosen one, and by none to another.
  var at_opening = Map.of(holders, it => (it.account.apartment_id, balance_of(it)))

  <FormDialog
    title={say(:moving(pounds(line.amount), apartment_name(line.number)))}
    on.close={on.close()}
  >
    <div class="stack">
      <p class="muted">
        {translate(
          "This voids the payment, and records it for the apartment that you choose, in your name. Neither apartment is told which the other is."
        )}
      </p>
      <label>
        {translate("Move it to")}
        <select value={edit @chosen_id} disabled={@is_sending or @lock.is_locked}>
          <option value="">{translate("Choose an apartment")}</option>
          for AccountHolder { account, .. } in @others key account.apartment_id {
            <option value={account.apartment_id}>{apartment_name(account.number)}</option>
          }
        </select>
      </label>
      if @others.first_where(it => it.account.apartment_id == @chosen_id) is some(chosen) {
        <form
          key={@chosen_id}
          on.submit={
            // An apartment can only have gained a share since then if this payment is voided.
            seen = @at_opening.get(@chosen_id) else balance_of(chosen)
            @is_sending = true
            // allow(unchecked-edit): it's what they saw when it opened, and the server checks that.
            await Server.ledger.move(@form_id, line.id, Seen.of(seen)) catch error {
              @is_sending = false
              @lock.note(error)
              fail error
            }

            toasts.show(translate("Moved."), kind: :success)
            on.close()
          }
        >
          <AccountSoFar account={chosen.account} direction={:received}/>
          if not line.note.is_blank() {
            <p class="muted moved-note">
              "{translate("Its residents will see the note too:")} "
              <bdi>{line.note}</bdi>
            </p>
          }
          if @lock.is_locked { <PressAgain/> }
          <FormButtons save={translate("Move it")} on.cancel={on.close()}/>
        </form>
      } else if @chosen_id.is_empty() {
        <footer>
          <button type="button" on.click={on.close()}>{translate("Cancel")}</button>
        </footer>
      }
    </div>
  </FormDialog>
}
