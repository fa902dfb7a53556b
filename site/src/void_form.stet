// The dialog in which the treasurer voids a mistake.
import messages { translate }
import ../../share/values { Reason }
import ../../src/contractor
import ../../src/ledger
import ./layout { Field, FormButtons, FormDialog }
import ./wording { apartment_name, pounds }

table Say                                        | text: Literal? {
  for_apartment(amount: Text, apartment: Text)   | `Void {amount} for {apartment}?`
  for_contractor(amount: Text, contractor: Text) | `Void {amount} for {contractor}?`
}

Say is translated

// Whose entry it is.
pub type Party = apartment(number: Text) | contractor(name: Text)

pub view VoidForm(repair_id: Str, entry_id: Str, amount: Int, party: Party, on.close) {
  fn void(reason: Reason) {
    match party {
      :apartment(_) => await Server.ledger.void(repair_id, entry_id, reason)
      :contractor(_) => await Server.contractor.void(repair_id, entry_id, reason)
    }
  }

  <FormDialog
    title={match party {
      :apartment(number) => say(:for_apartment(pounds(amount), apartment_name(number)))
      :contractor(name) => say(:for_contractor(pounds(amount), name))
    }}
    on.close={on.close()}
  >
    <form
      on.submit={
        await void(form)
        on.close()
      }
    >
      <p class="muted">{what_happens(party)}</p>
      <Field label={translate("What was wrong?")} name="reason" dir="auto" required/>
      <FormButtons save={translate("Void it")} on.cancel={on.close()}/>
    </form>
  </FormDialog>
}

fn what_happens(party: Party) -> Text {
  match party {
    :apartment(_) => translate(
      "It stops counting, but stays on the record with your reason, which the apartment sees too."
    )
    :contractor(_) => translate(
      "It stops counting, but stays on the record with your reason, which every resident sees."
    )
  }
}
