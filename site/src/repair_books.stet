// The part of a repair's screen that only the treasurer gets.
import icons { Icon }
import messages { translate }
import widgets/tabs
import ../../share/accounts { AccountHolder }
import ../../src/ledger
import ../../src/repairs { Shown }
import ./accounts_table { AccountsTable }
import ./entries_table { EntriesTable }
import ./wording { pounds }

type Tab = apartments | record

table Say                  | text: Literal? {
  unpaid(n: Int)           | `{n, plural, =0 {No apartment owes anything.} one {# apartment hasn't paid in full.} other {# apartments haven't paid in full.}}`
  odd_pounds(amount: Text) | `Rounding leaves {amount} of late money with you, until the next payment.`
}

Say is translated

pub view RepairBooks(repair: Shown, holders: List<AccountHolder>) {
  live lines = Server.ledger.of_repair(repair.id)
  live totals = repair.summary.totals
  live odd_pounds = @totals.late - @totals.returned - holders.sum(it => it.account.ready)
  live may_correct = not @totals.is_canceled
    and (@totals.spent > 0
      or (@lines else []).any(it => it.direction is :received and it.voided is not none))
  var tab = Tab.apartments

  <div class="stack books">
    <hgroup>
      <h2>{translate("The treasurer's books")}</h2>
      <p>
        <Icon name={icons.lock}/>
        " {say(:unpaid(holders.count(it => it.account.unpaid > 0)))} {translate("Residents can't see this.")}"
      </p>
    </hgroup>
    if @odd_pounds > 0 {
      <p class="muted odd-pounds">{say(:odd_pounds(pounds(@odd_pounds)))}</p>
    }
    <tabs.Tabs
      id="books"
      aria-label={translate("The treasurer's books")}
      items={Tab.all}
      selected={@tab}
      on.select={@tab = value}
    >
      view label(item) {
        if item is :apartments { {translate("Apartments")} } else { {translate("Money recorded")} }
      }
    </tabs.Tabs>
    <tabs.Panel id="books" class="stack">
      match @tab {
        :apartments => <AccountsTable repair={repair} holders={holders} may_correct={@may_correct}/>
        :record => if @lines is some(loaded) {
          <EntriesTable lines={loaded} purpose={:record} holders={holders}/>
        }
      }
    </tabs.Panel>
  </div>
}
