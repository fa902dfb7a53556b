// Where a repair's money went, which every resident sees.
import messages { translate }
import extra/data_table
import ../../src/contractor { Receipt }
import ../../src/repairs { Shown }
import ../../src/state { Flow }
import ./contractor_forms { RecordSpending, SpendingFigures }
import ./entries_table { EntryAmount, Particulars, Recorded }
import ./void_form { VoidForm }
import ./wording { pounds }

table Say                              | text: Literal? {
  void(amount: Text, contractor: Text) | `Void {amount} for {contractor}`
}

Say is translated

pub view ContractorPanel(repair: Shown, receipts: List<Receipt>, is_treasurer: Bool) {
  live totals = repair.summary.totals
  var recording: Flow? = none

  <div class="card stack contractor">
    <h2>{translate("Paying the contractor")}</h2>
    <SpendingFigures totals={@totals} class="figures spending"/>
    if is_treasurer and not @totals.is_canceled {
      <div class="row">
        <button on.click={@recording = :paid}>{translate("Pay the contractor")}</button>
        if @totals.spent > 0 {
          <button class="ghost" on.click={@recording = :refunded}>
            {translate("Record a refund")}
          </button>
        }
      </div>
    }
    if not receipts.is_empty() {
      <Receipts repair_id={repair.id} receipts={receipts} may_void={is_treasurer}/>
    }
  </div>
  if @recording is some(flow) {
    <RecordSpending
      key={repair.id}
      repair={repair}
      receipts={receipts}
      flow={flow}
      on.close={@recording = none}
    />
  }
}

fn columns(may_void: Bool) -> List<data_table.Column> {
  var all: List<data_table.Column> = [
    data_table.column("contractor", translate("Contractor"), cell_class: "wrap"),
    data_table.column("recorded_at", translate("Recorded")),
    data_table.column("flow", translate("Entry"), cell_class: "wrap"),
    data_table.column("amount", translate("Amount")),
  ]

  if may_void {
    all.push(data_table.actions_column(translate("Void"), width: 80))
  }

  all
}

view Receipts(repair_id: Str, receipts: List<Receipt>, may_void: Bool) {
  live table = data_table.table(receipts, it => it.id, columns(may_void))
  var voiding: Text? = none

  <data_table.Table
    table={@table}
    label={translate("The contractor's receipts")}
    class="contractor-receipts"
  >
    view cell(receipt, field) {
      match field {
        "contractor" => <strong><bdi>{receipt.contractor}</bdi></strong>
        "recorded_at" => <Recorded at={receipt.recorded_at} by={receipt.recorded_by}/>
        "flow" => <Particulars
          what={
            if receipt.flow is :paid { translate("Paid to him") } else { translate("Refunded") }
          }
          is_going_back={receipt.flow is :refunded}
          method={receipt.method}
          note={receipt.note}
          voided={receipt.voided}
        />
        "amount" => <EntryAmount amount={receipt.amount} is_voided={receipt.voided is not none}/>
        else => if receipt.voided is none {
          <button
            class="ghost small"
            aria-label={say(:void(pounds(receipt.amount), receipt.contractor))}
            on.click={@voiding = receipt.id}
          >
            {translate("Void")}
          </button>
        }
      }
    }
  </data_table.Table>
  if @table.page_count > 1 { <data_table.Footer table={@table}/> }
  if receipts.first_where(it => it.id == @voiding) is some(receipt) {
    <VoidForm
      repair_id={repair_id}
      entry_id={receipt.id}
      amount={receipt.amount}
      party={:contractor(receipt.contractor)}
      on.close={@voiding = none}
    />
  }
}
