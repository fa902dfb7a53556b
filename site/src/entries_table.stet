// A table of entries, for a repair's record or for a resident's statement.
import locale
import messages { translate }
import extra/data_table
import ../../src/ledger { Line }
import ./money_forms { VoidEntry }
import ./wording { apartment_name, method_name, pounds }

table Say                                     | text: Literal? {
  voided(name: Text, day: Text, reason: Text) | `Voided by {name} on {day}: {reason}`
  recorded_by(name: Text)                     | `by {name}`
  void(amount: Text, apartment: Text)         | `Void {amount} for {apartment}`
}

Say is translated

pub type Purpose = record | statement

fn columns(purpose: Purpose) -> List<data_table.Column> {
  subject = if purpose is :record {
    data_table.column("number", translate("Apartment"))
  } else {
    data_table.column("repair", translate("Repair"), cell_class: "wrap")
  }

  var all: List<data_table.Column> = [
    subject,
    data_table.column("recorded_at", translate("Recorded")),
    data_table.column("direction", translate("Entry"), cell_class: "wrap"),
    data_table.column("amount", translate("Amount")),
  ]

  if purpose is :record {
    all.push(data_table.actions_column(translate("Void"), width: 80))
  }

  all
}

pub view EntriesTable(lines: List<Line>, purpose: Purpose) {
  live table = data_table.table(lines, line => line.id, columns(purpose))
  var voiding: Text? = none

  <data_table.Table
    table={@table}
    label={translate("Money recorded")}
    empty={translate("No money has been recorded yet.")}
    class="entries"
  >
    view cell(line, field) {
      match field {
        "number" => <strong>{line.number}</strong>
        "repair" => <span class="two-lines">
          <a href="/repairs/{line.repair_id}"><bdi>{line.repair}</bdi></a>
          <small>{apartment_name(line.number)}</small>
        </span>
        "recorded_at" => <span class="two-lines">
          <span>{locale.moment_date(line.recorded_at)}</span>
          <small>{say(:recorded_by(line.recorded_by))}</small>
        </span>
        "direction" => <Description line={line}/>
        "amount" => if line.voided is none {
          "{pounds(line.amount)}"
        } else {
          <del>{pounds(line.amount)}</del>
        }
        else => if line.voided is none {
          <button
            class="ghost small"
            aria-label={say(:void(pounds(line.amount), apartment_name(line.number)))}
            on.click={@voiding = line.id}
          >
            {translate("Void")}
          </button>
        }
      }
    }
  </data_table.Table>
  if @table.page_count > 1 { <data_table.Footer table={@table}/> }
  if lines.first_where(line => line.id == @voiding) is some(line) {
    <VoidEntry line={line} on.close={@voiding = none}/>
  }
}

view Description(line: Line) {
  live what = match line.direction {
    :received if line.is_correction => translate("Paid in, as a correction")
    :received => translate("Paid in")
    :handed_back => translate("Handed back")
    :surplus_handed_back => translate("Surplus handed back")
  }

  <span class="two-lines">
    <span class.success={line.direction is not :received}>
      "{@what} · {method_name(line.method)}"
    </span>
    if not line.note.is_blank() { <small><bdi>{line.note}</bdi></small> }
    if line.voided is some(voided) {
      <small class="danger">
        {say(:voided(voided.name, locale.moment_date(voided.at), voided.reason))}
      </small>
    }
  </span>
}
