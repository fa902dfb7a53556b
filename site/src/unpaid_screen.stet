// The treasurer's list of unpaid apartments, and of neighbors who are due money back.
import locale
import messages { translate }
import extra/data_table
import ../../src/account { Me }
import ../../src/unpaid { Household, Outstanding }
import ./layout { Heading }
import ./owner { ApartmentAndOwner }
import ./reminder { Remind }
import ./shell { Shell }
import ./wording { pounds }

view UnpaidScreen() at "/unpaid" in Shell {
  live me = await Server.account.me()
  live outstanding = await Server.unpaid.list()

  <main class="flow">
    <Heading
      title={translate("Unpaid")}
      subtitle={translate("Only a treasurer sees this screen.")}
    />
    <TreasurerTotals outstanding={@outstanding}/>
    if not @outstanding.to_repay.is_empty() {
      <section class="to-repay">
        <h2>{translate("To hand back")}</h2>
        <Households
          rows={@outstanding.to_repay}
          label={translate("To hand back")}
          reminder_from={none}
        />
      </section>
    }
    <section class="to-collect">
      <h2>{translate("To collect")}</h2>
      <Households rows={@outstanding.owing} label={translate("To collect")} reminder_from={@me}/>
    </section>
  </main>
}

pub view TreasurerTotals(outstanding: Outstanding) {
  <dl class="stats treasurer-totals">
    <div>
      <dt>{translate("Apartments that owe")}</dt><dd>{locale.number(outstanding.owing.size)}</dd>
    </div>
    <div>
      <dt>{translate("Unpaid shares")}</dt><dd>{pounds(outstanding.owing.sum(it => it.total))}</dd>
    </div>
    <div>
      <dt>{translate("To hand back")}</dt>
      <dd>{pounds(outstanding.to_repay.sum(it => it.total))}</dd>
    </div>
  </dl>
}

fn columns(has_reminders: Bool) -> List<data_table.Column> {
  var all: List<data_table.Column> = [
    data_table.column("number", translate("Apartment"), width: 260),
    data_table.column("for", translate("Repairs"), cell_class: "wrap", has_data: false),
    data_table.column("total", translate("Total"), width: 140),
  ]

  if has_reminders {
    all.push(data_table.actions_column(translate("Remind"), width: 130))
  }

  all
}

view Households(rows: List<Household>, label: Str, reminder_from: Me?) {
  live table = data_table.table(rows, it => it.apartment_id, columns(reminder_from is not none))

  <data_table.Table table={@table} label={label} empty={translate("Everyone has paid.")}>
    view cell(row, field) {
      match field {
        "number" => <ApartmentAndOwner
          number={row.number}
          owner={row.owner}
          is_abroad={row.is_abroad}
        />
        "for" => <Items household={row}/>
        "total" => <strong>{pounds(row.total)}</strong>
        else => if reminder_from is some(me) { <Remind household={row} me={me}/> }
      }
    }
  </data_table.Table>
  if @table.page_count > 1 { <data_table.Footer table={@table}/> }
}

view Items(household: Household) {
  <span class="two-lines items">
    for item in household.items key (item.repair_id, item.is_surplus) {
      <span>
        <a href="/repairs/{item.repair_id}"><bdi>{item.repair}</bdi></a>
        " "
        <span class="muted">{pounds(item.amount)}</span>
        if item.is_surplus {
          " "
          <span class="badge warning">{translate("Surplus")}</span>
        }
        if item.is_overdue {
          " "
          <span class="badge danger">{translate("Overdue")}</span>
        }
      </span>
    }
  </span>
}
