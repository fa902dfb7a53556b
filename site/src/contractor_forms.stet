// The dialog in which the treasurer records the contractor's money.
import calls { Seen }
import editing { Draft }
import messages { translate }
import page
import widgets/toasts
import ../../share/forms { Tally }
import ../../src/books { Totals }
import ../../src/contractor { Payment, Receipt }
import ../../src/repairs { Shown }
import ../../src/state { Flow }
import ./funding { Figure }
import ./layout { Field, FormButtons, FormDialog }
import ./locking { PressAgain, locking }
import ./money_forms { AmountAndMethod }

pub view RecordSpending(repair: Shown, receipts: List<Receipt>, flow: Flow, on.close) {
  var form_id = page.uuid()

  // This doesn't follow the receipts, so a form that's out of date stays so at a second press.
  var seen = Tally(repair.id, receipts.map(it => it.voided is not none))

  // This is a var so that the name never changes while the treasurer is looking at it.
  var last_name = receipts.first_where(it => it.voided is none)?.contractor
  var draft = Draft<Payment>.blank()
    .preset((edit new) => if @last_name is some(name) { new.contractor.set(name) })
  live lock = locking()

  <FormDialog
    title={
      if flow is :paid {
        translate("Payment to the contractor")
      } else {
        translate("Refund from the contractor")
      }
    }
    on.close={on.close()}
  >
    <form
      edits={edit @draft}
      key={(repair.id, flow)}
      on.submit={
        // allow(unchecked-edit): it's what they saw when it opened, and the server checks that.
        await Server.contractor.record(@form_id, Seen.of(@seen), flow, form) catch error {
          @lock.note(error)
          fail error
        }

        toasts.show(translate("Recorded."), kind: :success)
        on.close()
      }
    >
      <p class="muted"><bdi>{repair.details.title}</bdi></p>
      <SpendingFigures totals={repair.summary.totals} class="figures boxed"/>
      <Field
        label={translate("Contractor's name")}
        value={edit @draft.contractor}
        dir="auto"
        disabled={@lock.is_locked}
        required
      />
      <AmountAndMethod
        amount={edit @draft.amount}
        method={edit @draft.method}
        is_locked={@lock.is_locked}
      />
      if @lock.is_locked { <PressAgain/> }
      <Field
        label={translate("Note (optional)")}
        hint={translate("Every resident sees this too.")}
        value={edit @draft.note}
        dir="auto"
        disabled={@lock.is_locked}
      />
      <FormButtons save={translate("Record it")} on.cancel={on.close()}/>
    </form>
  </FormDialog>
}

pub view SpendingFigures(totals: Totals, ...dl) {
  <dl ...>
    <Figure label={translate("Spent")} amount={totals.spent}/>
    <Figure label={translate("Left to pay him")} amount={totals.left_to_spend}/>
    <Figure label={translate("With the treasurer")} amount={totals.with_treasurer}/>
  </dl>
}
