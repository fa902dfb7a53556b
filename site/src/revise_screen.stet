// The screen where the treasurer revises a price, and sees what that would do.
import calls { Seen }
import editing { Draft }
import messages { translate }
import router
import widgets/toasts
import ../../share/accounts { Account }
import ../../share/shares
import ../../share/shares { Work }
import ../../share/values { Amount }
import ../../src/books { Share }
import ../../src/ledger
import ../../src/repairs { Shown }
import ../../src/revisions { Bill, Quote }
import ./funding { Figure, percent_of }
import ./layout { Field, FormButtons, Heading }
import ./locking { PressAgain, locking }
import ./shell { Shell }
import ./tower { Tower }
import ./wording { pounds }

table Say                 | text: Literal? {
  deducting(amount: Text) | `Someone has been handed more than they'd now be due. So every apartment's repayments, {amount} in all, will be deducted from what it has paid, and repaying starts afresh.`
}

Say is translated

// What the server would make of a price. `deducted` is 0 if the repayments would stand.
data Forecast { shares: List<Share>, needed: Int, deducted: Int }

fn forecast(price: Amount, work: Work, accounts: [Account]) -> Forecast {
  amounts = shares.divide(price, work, accounts.map(it => it.floor))
  extras = List.filled_by(accounts.size, at => max(0, accounts[at].paid - amounts[at]))
  (received, all_extra) = (accounts.sum(it => it.paid), extras.sum())
  late = max(0, received - price)
  var deducted = 0
  for at, account in accounts {
    due = if all_extra == 0 { 0 } else { late * extras[at] / all_extra }
    if account.returned > due { deducted = accounts.sum(it => it.returned) }
  }

  Forecast {
    shares: List.filled_by(accounts.size, at => Share {
      number: accounts[at].number,
      floor: accounts[at].floor,
      amount: amounts[at],
    }),
    needed: max(0, price - (received - deducted)),
    deducted,
  }
}

view ReviseScreen(id: Text) at "/repairs/{id}/revise" in Shell {
  live repair = await Server.repairs.one(id)
  live holders = await Server.ledger.accounts(id)
  live earlier = await Server.revisions.list(id)
  live accounts = @holders.map(it => it.account)

  <main class="flow">
    <Heading title={translate("Revise the price")} subtitle={@repair.details.title}/>
    if @accounts.all(it => it.paid + it.surplus + it.deducted == 0) {
      <p class="alert">
        {translate("Nobody has paid yet, so edit the repair to change its price.")}
      </p>
      <p><a class="button" href="/repairs/{id}/edit">{translate("Edit repair")}</a></p>
    } else {
      <ReviseForm repair={@repair} accounts={@accounts} revisions={@earlier.size}/>
    }
  </main>
}

view ReviseForm(repair: Shown, accounts: List<Account>, revisions: Int) {
  live price = repair.details.price
  live decision = calls.deciding_on(Quote { repair_id: repair.id, price: @price, revisions })
  var draft = Draft<Bill>.blank()
  live new_price = @draft.price.value() else @price
  live foreseen = forecast(@new_price, repair.details.work, accounts)
  live lock = locking()

  // A locked form sends the price that it saw then, and not one that it has heard of since.
  var in_doubt: Quote? = none

  <form
    class="main-and-side revising"
    edits={edit @draft}
    key={repair.id}
    on.submit={
      // allow(unchecked-edit): it's what they saw at that try, and the server still checks it.
      seen = if @in_doubt is some(earlier) { Seen.of(earlier) } else { @decision.seen }
      await Server.revisions.revise(seen, form) catch error {
        @lock.note(error)
        if @lock.is_locked { @in_doubt = seen.value }
        fail error
      }

      toasts.show(translate("The price is revised."), kind: :success)
      router.push("/repairs/{repair.id}")
    }
  >
    <div class="card stack">
      <dl class="figures boxed">
        <Figure label={translate("Price now")} amount={@price}/>
        <Figure label={translate("Received")} amount={repair.summary.totals.received}/>
        <Figure label={translate("Spent")} amount={repair.summary.totals.spent}/>
      </dl>
      <Field
        label={translate("New price in pounds")}
        value={edit @draft.price}
        inputmode="numeric"
        autocomplete="off"
        disabled={@lock.is_locked}
        required
      />
      <Field
        label={translate("Why has it changed?")}
        hint={translate("Every resident sees this too.")}
        value={edit @draft.reason}
        dir="auto"
        disabled={@lock.is_locked}
        required
      />
      if @lock.is_locked {
        <PressAgain/>
      } else if @new_price != @price {
        <Consequences repair={repair} foreseen={@foreseen}/>
      }
    </div>
    <aside class="stack division">
      <Tower
        shares={@foreseen.shares}
        percent={percent_of(@new_price - @foreseen.needed, @new_price)}
      />
      <p class="muted">{translate("Each apartment's share, in pounds.")}</p>
    </aside>
    <FormButtons save={translate("Revise it")} on.cancel={router.push("/repairs/{repair.id}")}/>
  </form>
}

view Consequences(repair: Shown, foreseen: Forecast) {
  <dl class="figures will-need">
    <Figure label={translate("Needed after this")} amount={foreseen.needed}/>
  </dl>
  if foreseen.deducted > 0 {
    <p class="alert warning deduction-hint">{say(:deducting(pounds(foreseen.deducted)))}</p>
  }
  if repair.stage is :fixed and foreseen.needed > 0 {
    <p class="alert">{translate("It will go back to collecting, and lose its fixed mark.")}</p>
  }
  if repair.summary.totals.offered > 0 {
    <p class="alert">{translate("The offers of extra will be cleared.")}</p>
  }
}
