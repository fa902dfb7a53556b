// A resident's account across every repair, and their receipts.
import fields
import messages { translate }
import extra/data_table
import ../../share/accounts { Account }
import ../../src/account
import ../../src/ledger
import ../../src/repairs { Shown }
import ./entries_table { EntriesTable }
import ./layout { Heading }
import ./own_account { HowToPay }
import ./shell { Shell }
import ./whole_account { AllPaid, all_paid, all_ready, all_returned }
import ./wording { apartment_name, pounds }

data Row {
  title: Text,
  is_canceled: Bool,
  account: Account,
  paid: Int,
  returned: Int,
  coming_back: Int,
}

Row is fields.Fields

fn rows_for(repair: Shown) -> List<Row> {
  repair.summary.own.map(own => Row {
    title: repair.details.title,
    is_canceled: repair.stage is :canceled,
    account: own,
    paid: all_paid(own),
    returned: all_returned(own),
    coming_back: all_ready(own) + own.awaited,
  })
}

view StatementScreen() at "/statement" in Shell {
  live me = await Server.account.me()
  live all = await Server.repairs.list()
  live lines = await Server.ledger.own()
  live rows = @all.flat_map(rows_for)

  <main class="flow">
    <Heading
      title={translate("My account")}
      subtitle={translate("Only your household and the treasurer see this.")}
    />
    <OwnTotals accounts={@rows.map(row => row.account)}/>
    if @rows.any(row => row.account.unpaid > 0) { <HowToPay words={@me.how_to_pay}/> }
    <section>
      <h2>{translate("By repair")}</h2>
      <SharesTable rows={@rows}/>
    </section>
    <section>
      <h2>{translate("Receipts")}</h2>
      <EntriesTable lines={@lines} purpose={:statement}/>
    </section>
  </main>
}

pub view OwnTotals(accounts: List<Account>) {
  live owed = accounts.sum(it => it.unpaid)
  live ready = accounts.sum(it => it.ready)
  live surplus = accounts.sum(it => it.surplus_ready)

  <dl class="stats own-totals">
    <div><dt>{translate("You owe")}</dt><dd class.danger={@owed > 0}>{pounds(@owed)}</dd></div>
    <div>
      <dt>{translate("Ready to collect")}</dt><dd class.success={@ready > 0}>{pounds(@ready)}</dd>
    </div>
    <div>
      <dt>{translate("Waiting on latecomers")}</dt><dd>{pounds(accounts.sum(it => it.awaited))}</dd>
    </div>
    if @surplus > 0 {
      <div>
        <dt>{translate("Surplus to collect")}</dt><dd class="success">{pounds(@surplus)}</dd>
      </div>
    }
  </dl>
}

view SharesTable(rows: List<Row>) {
  live columns = [
    data_table.column("title", translate("Repair"), cell_class: "wrap"),
    data_table.column("account.share", translate("Share")),
    data_table.column("paid", translate("Paid")),
    data_table.column("account.unpaid", translate("Left to pay")),
    data_table.column("returned", translate("Back with you")),
    data_table.column("coming_back", translate("Still to come back")),
  ]
  live table =
    data_table.table(rows, row => "{row.account.repair_id} {row.account.apartment_id}", @columns)

  <data_table.Table
    table={@table}
    label={translate("By repair")}
    empty={translate("No repairs yet")}
    class="shares-table"
  >
    view cell(row, field) {
      match field {
        "title" => <span class="two-lines">
          <a href="/repairs/{row.account.repair_id}"><bdi>{row.title}</bdi></a>
          <small>
            {apartment_name(row.account.number)}
            if row.is_canceled { " · {translate("Canceled")}" }
          </small>
        </span>
        "account.share" => "{pounds(row.account.share)}"
        "paid" => if row.paid + row.account.deducted > 0 {
          <AllPaid account={row.account}/>
        } else {
          <Sum amount={0}/>
        }
        "account.unpaid" => <Sum amount={row.account.unpaid}/>
        "returned" => <Sum amount={row.returned}/>
        else => <Sum amount={row.coming_back}/>
      }
    }
  </data_table.Table>
  if @table.page_count > 1 { <data_table.Footer table={@table}/> }
}

view Sum(amount: Int) {
  if amount == 0 { <span class="muted">"–"</span> } else { "{pounds(amount)}" }
}
