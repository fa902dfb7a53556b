// Each change to a repair's price, which every resident sees.
import messages { translate }
import extra/data_table
import ../../src/revisions { Revised }
import ./entries_table { Recorded }
import ./wording { pounds }

pub view RevisionsTable(revisions: List<Revised>) {
  live columns = [
    data_table.column("reason", translate("Reason"), cell_class: "wrap"),
    data_table.column("revised_at", translate("Recorded")),
    data_table.column("old_price", translate("Old price")),
    data_table.column("new_price", translate("New price")),
  ]
  live table = data_table.table(revisions, it => "{it.number}", @columns)

  <div class="card stack">
    <h2>{translate("Price revisions")}</h2>
    <data_table.Table table={@table} label={translate("Price revisions")} class="revisions">
      view cell(revision, field) {
        match field {
          "reason" => <bdi>{revision.reason}</bdi>
          "revised_at" => <Recorded at={revision.revised_at} by={revision.revised_by}/>
          "old_price" => "{pounds(revision.old_price)}"
          else => <strong>{pounds(revision.new_price)}</strong>
        }
      }
    </data_table.Table>
    if @table.page_count > 1 { <data_table.Footer table={@table}/> }
  </div>
}
