// A resident's own account for one repair, and their offer to cover others.
import calls
import icons { Icon }
import messages { translate }
import page
import ../../share/accounts { Account }
import ../../src/offers { Offer }
import ../../src/repairs { Stage }
import ./funding { Figure, Segment }
import ./layout { Field }
import ./whole_account { all_paid, all_ready, all_returned }
import ./wording { apartment_name, floor_name, pounds }

table Say                   | text: Literal? {
  you_covered(amount: Text) | `You covered {amount} for your neighbors`
  you_offered(amount: Text) | `You've offered {amount} extra`
  surplus(amount: Text)     | `{amount} of what you paid is surplus`
  deducted(amount: Text)    | `{amount} of repayments was deducted from what you paid`
  up_to(amount: Text)       | `Up to {amount}, on top of your share.`
}

Say is translated

pub view OwnAccount(account: Account, stage: Stage, how_to_pay: Str) {
  <div class="card stack own-account">
    <hgroup>
      <h2>{translate("Your account")}</h2>
      <p>"{apartment_name(account.number)} · {floor_name(account.floor)}"</p>
    </hgroup>
    if stage is :canceled {
      <Refund account={account}/>
    } else {
      <dl class="figures own-share">
        <Figure label={translate("Your share")} amount={account.share}/>
        <Figure label={translate("You've paid")} amount={all_paid(account)}/>
        <Figure
          label={translate("Left to pay")}
          amount={account.unpaid}
          class.owing={account.unpaid > 0}
        />
      </dl>
      if account.unpaid > 0 and stage is not :collecting {
        <p class="alert warning">
          {translate(
            "Your neighbors covered your share so that the work could start. What you pay now goes back to them."
          )}
        </p>
      }
      if account.unpaid > 0 { <HowToPay words={how_to_pay}/> }
      if account.extra > 0 { <ComingBack account={account} stage={stage}/> }
      if stage is :collecting { <OfferPanel account={account}/> }
      if account.unpaid == 0 and account.offered > 0 { <HowToPay words={how_to_pay}/> }
    }
    if account.surplus > 0 { <Surplus account={account}/> }
    if account.deducted > 0 { <Deduction amount={account.deducted}/> }
  </div>
}

pub view HowToPay(words: Str) {
  if not words.is_blank() {
    <div class="how-to-pay">
      <Icon name={icons.wallet}/>
      <div><strong>{translate("How to pay")}</strong><p dir="auto">{words}</p></div>
    </div>
  }
}

view Refund(account: Account) {
  <dl class="figures own-share">
    <Figure label={translate("You've paid")} amount={all_paid(account)}/>
    <Figure label={translate("Back with you")} amount={all_returned(account)}/>
    <Figure label={translate("Ready to collect")} amount={all_ready(account)}/>
  </dl>
  <p class="muted">
    {translate("The repair was canceled, so all that you paid comes back to you.")}
  </p>
}

view Surplus(account: Account) {
  <div class="part stack surplus">
    <h3>{say(:surplus(pounds(account.surplus)))}</h3>
    <dl class="figures">
      <Figure label={translate("Surplus handed back")} amount={account.surplus_returned}/>
      <Figure label={translate("Surplus to collect")} amount={account.surplus_ready}/>
    </dl>
    <p class="muted">
      {translate("The repair didn't need it when it came, so it's due straight back.")}
    </p>
  </div>
}

view Deduction(amount: Int) {
  <div class="part stack deduction">
    <h3>{say(:deducted(pounds(amount)))}</h3>
    <p class="muted">
      {translate("You keep that money. When the price was revised, repaying started afresh.")}
    </p>
  </div>
}

view ComingBack(account: Account, stage: Stage) {
  <div class="part stack coming-back">
    <h3>{say(:you_covered(pounds(account.extra)))}</h3>
    <div class="meter" aria-hidden="true">
      <Segment kind="returned" part={account.returned} whole={account.extra}/>
      <Segment kind="covered" part={account.ready} whole={account.extra}/>
    </div>
    <dl class="figures">
      <Figure label={translate("Back with you")} amount={account.returned} swatch="returned"/>
      <Figure label={translate("Ready to collect")} amount={account.ready} swatch="covered"/>
      <Figure label={translate("Waiting on latecomers")} amount={account.awaited} swatch="awaited"/>
    </dl>
    <p class="muted">
      if stage is :collecting {
        {translate("It starts coming back once the repair is fully funded.")}
      } else if account.returned == account.extra {
        {translate("You've had all of it back. Thank you for covering.")}
      } else {
        {
          translate(
            "Each late payment is shared among those who covered, in proportion to their extra."
          )
        }
      }
    </p>
  </div>
}

view OfferPanel(account: Account) {
  live decision = calls.deciding_on(offer_of(account))
  var is_changing = false

  <div class="part stack offer">
    if account.offered > 0 and not @is_changing {
      <h3>{say(:you_offered(pounds(account.offered)))}</h3>
      <p class="muted">
        {translate("It counts toward the repair once the treasurer has received it.")}
      </p>
      <div class="row">
        <button on.click={@is_changing = true}>{translate("Change offer")}</button>
        <button class="ghost" on.click={await Server.offers.withdraw(page.uuid(), @decision.seen)}>
          {translate("Take it back")}
        </button>
      </div>
    } else if max(account.room_to_offer, account.offered) == 0 {
      <p class="muted">
        {translate("Your share and your neighbors' offers already cover what's needed.")}
      </p>
    } else {
      <h3>{translate("Help get the work started")}</h3>
      <p class="muted">
        {translate(
          "Offer extra to cover neighbors who are away or late. It comes back to you as they pay, though nobody can promise that they will."
        )}
      </p>
      <OfferForm account={account} may_cancel={@is_changing} on.close={@is_changing = false}/>
    }
  </div>
}

// This is a view of its own so that it starts afresh, with a new id, each time that it's drawn.
view OfferForm(account: Account, may_cancel: Bool, on.close) {
  var form_id = page.uuid()
  live decision = calls.deciding_on(offer_of(account))

  // allow(unchecked-edit): the field starts blank, and `seen` has the offer that it replaces.
  <form
    class="offer-form"
    on.submit={
      await Server.offers.make(@form_id, @decision.seen, form)
      await on.close()
    }
  >
    <Field
      label={translate("Extra, in pounds")}
      hint={say(:up_to(pounds(max(account.room_to_offer, account.offered))))}
      name="amount"
      inputmode="numeric"
      autocomplete="off"
      required
    />
    <button>{translate("Offer extra")}</button>
    if may_cancel {
      <button type="button" class="ghost" on.click={on.close()}>{translate("Cancel")}</button>
    }
  </form>
}

fn offer_of(account: Account) -> Offer {
  Offer {
    repair_id: account.repair_id,
    apartment_id: account.apartment_id,
    amount: account.offered,
  }
}
