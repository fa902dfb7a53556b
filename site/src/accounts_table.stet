// The treasurer's table of every apartment's account for one repair.
import calls
import fields
import icons { Icon }
import messages { translate }
import page
import extra/data_table { FilterOption }
import ../../share/accounts { Account, AccountHolder }
import ../../src/offers { Offer }
import ../../src/repairs { Shown }
import ../../src/state { Direction }
import ./money_forms { RecordMoney }
import ./owner { ApartmentAndOwner }
import ./whole_account { AllPaid, all_paid, all_ready }
import ./wording { apartment_name, pounds }

table Say                         | text: Literal? {
  owes(amount: Text)              | `Owes {amount}`
  hand_back(amount: Text)         | `Hand back {amount}`
  surplus_due(amount: Text)       | `Hand back {amount} surplus`
  covering(amount: Text)          | `Covering {amount}`
  offers(amount: Text)            | `Offers {amount}`
  clear_offer(apartment: Text)    | `Clear the offer from {apartment}`
  receive_from(apartment: Text)   | `Receive from {apartment}`
  repay(apartment: Text)          | `Repay {apartment}`
  return_surplus(apartment: Text) | `Return surplus to {apartment}`
}

Say is translated

type Standing = owing | to_repay | covering | settled

data Row { holder: AccountHolder, paid: Int, standing: Standing }

Row is fields.Fields

fn standing_of(account: Account) -> Standing {
  if account.unpaid > 0 { return :owing }
  if all_ready(account) > 0 { return :to_repay }
  if account.awaited > 0 { :covering } else { :settled }
}

fn columns() -> List<data_table.Column> {
  standings = [
    FilterOption { value: "owing", label: translate("Unpaid") },
    FilterOption { value: "to_repay", label: translate("To hand back") },
    FilterOption { value: "covering", label: translate("Covering others") },
    FilterOption { value: "settled", label: translate("Settled") },
  ]

  [
    data_table.column("holder.account.number", translate("Apartment"), also_shows: [
      "holder.owner",
    ]),
    data_table.column("holder.account.share", translate("Share"), searchable: false),
    data_table.column("paid", translate("Paid"), searchable: false),
    data_table.column("standing", translate("Status"), options: standings),
    data_table.actions_column(translate("Record"), width: 140),
  ]
}

pub view AccountsTable(repair: Shown, holders: List<AccountHolder>, may_correct: Bool) {
  live rows = holders.map(holder => Row {
    holder,
    paid: all_paid(holder.account),
    standing: standing_of(holder.account),
  })

  live table = data_table.table(@rows, row => row.holder.account.apartment_id, columns())
  live needed = repair.summary.totals.needed
  var recording: (Text, Direction)? = none

  <div class="row table-tools">
    <data_table.Search table={@table}/>
    <data_table.Filter table={@table} field="standing"/>
  </div>
  <data_table.Table table={@table} label={translate("Apartments")} class="accounts">
    view cell(row, field) {
      account = row.holder.account
      match field {
        "holder.account.number" => <ApartmentAndOwner
          number={account.number}
          owner={row.holder.owner}
          is_abroad={row.holder.is_abroad}
        />
        "holder.account.share" => "{pounds(account.share)}"
        "paid" => <AllPaid account={account}/>
        "standing" => <Status account={account}/>
        else => <RecordButtons
          account={account}
          on.choose={@recording = (account.apartment_id, value)}
        />
      }
    }
  </data_table.Table>
  <data_table.Footer table={@table}/>

  if @recording is some((id, direction))
      and holders.first_where(it => it.account.apartment_id == id) is some(found) {
    <RecordMoney
      key={id}
      holder={found}
      direction={direction}
      needed={@needed}
      may_correct={may_correct}
      repair={repair.details.title}
      on.close={@recording = none}
    />
  }
}

view Status(account: Account) {
  live decision = calls.deciding_on(Offer {
    repair_id: account.repair_id,
    apartment_id: account.apartment_id,
    amount: account.offered,
  })

  <span class="badges">
    match standing_of(account) {
      :owing => <span class="badge danger">{say(:owes(pounds(account.unpaid)))}</span>
      :to_repay => if account.ready > 0 {
        <span class="badge warning">{say(:hand_back(pounds(account.ready)))}</span>
      } else if account.awaited > 0 {
        <span class="badge primary">{say(:covering(pounds(account.awaited)))}</span>
      }
      :covering => <span class="badge primary">{say(:covering(pounds(account.awaited)))}</span>
      :settled => <span class="badge success">{translate("Settled")}</span>
    }
    if account.surplus_ready > 0 {
      <span class="badge warning">{say(:surplus_due(pounds(account.surplus_ready)))}</span>
    }
    if account.offered > 0 {
      <span class="badge">
        {say(:offers(pounds(account.offered)))}
        <button
          class="plain"
          aria-label={say(:clear_offer(apartment_name(account.number)))}
          on.click={await Server.offers.withdraw(page.uuid(), @decision.seen)}
        >
          <Icon name={icons.x}/>
        </button>
      </span>
    }
  </span>
}

// Money can arrive from any apartment at any stage, so Receive is always there.
view RecordButtons(account: Account, on.choose: Direction) {
  live apartment = apartment_name(account.number)

  <span class="record-buttons">
    if account.ready > 0 {
      <button class="small" aria-label={say(:repay(@apartment))} on.click={on.choose(:handed_back)}>
        {translate("Repay")}
      </button>
    }
    if account.surplus_ready > 0 {
      <button
        class="small"
        aria-label={say(:return_surplus(@apartment))}
        on.click={on.choose(:surplus_handed_back)}
      >
        {translate("Return surplus")}
      </button>
    }
    <button
      class="small"
      class.ghost={account.unpaid + account.offered == 0}
      aria-label={say(:receive_from(@apartment))}
      on.click={on.choose(:received)}
    >
      {translate("Receive")}
    </button>
  </span>
}
