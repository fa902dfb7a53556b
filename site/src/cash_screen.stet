// The cash that the treasurer should be holding, for each repair and in all.
import messages { translate }
import extra/data_table
import ../../src/cash { Holding }
import ./layout { Heading }
import ./shell { Shell }
import ./wording { pounds }

view CashScreen() at "/cash" in Shell {
  live held = await Server.cash.to_hold()

  <main class="flow">
    <Heading
      title={translate("Cash to hold")}
      subtitle={translate("Only a treasurer sees this screen.")}
    />
    <dl class="stats cash-total">
      <div><dt>{translate("Cash to hold in all")}</dt><dd>{pounds(@held.total)}</dd></div>
    </dl>
    <section>
      <h2>{translate("By repair")}</h2>
      <Holdings rows={@held.repairs}/>
    </section>
  </main>
}

view Holdings(rows: List<Holding>) {
  live columns = [
    data_table.column("repair", translate("Repair"), cell_class: "wrap"),
    data_table.column("with_treasurer", translate("With the treasurer")),
    data_table.column("surplus", translate("Surplus to hand back")),
    data_table.column("cash", translate("Cash to hold")),
  ]
  live table = data_table.table(rows, row => row.repair_id, @columns)

  <data_table.Table
    table={@table}
    label={translate("By repair")}
    empty={translate("No repairs yet")}
    class="holdings"
  >
    view cell(row, field) {
      match field {
        "repair" => <a href="/repairs/{row.repair_id}"><bdi>{row.repair}</bdi></a>
        "with_treasurer" => "{pounds(row.with_treasurer)}"
        "surplus" => "{pounds(row.surplus)}"
        else => <strong>{pounds(row.cash)}</strong>
      }
    }
  </data_table.Table>
  if @table.page_count > 1 { <data_table.Footer table={@table}/> }
}
