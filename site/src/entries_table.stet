// A table of entries, for a repair's record or for a resident's statement.
import locale
import messages { translate }
import extra/data_table
import ../../share/accounts { AccountHolder }
import ../../src/ledger { Line }
import ../../src/state { Method }
import ../../src/voids { Voided }
import ./money_forms { MovePayment }
import ./void_form { VoidForm }
import ./wording { apartment_name, method_name, pounds }

table Say                                     | text: Literal? {
  voided(name: Text, day: Text, reason: Text) | `Voided by {name} on {day}: {reason}`
  recorded_by(name: Text)                     | `by {name}`
  void(amount: Text, apartment: Text)         | `Void {amount} for {apartment}`
  move(amount: Text, apartment: Text)         | `Move {amount} from {apartment}`
  moved(from: Text, to: Text)                 | `Moved from {from} to {to}`
}

Say is translated

pub type Purpose = record | statement

fn columns(purpose: Purpose) -> List<data_table.Column> {
  subject = if purpose is :record {
    data_table.column("number", translate("Apartment"))
  } else {
    data_table.column("repair", translate("Repair"), cell_class: "wrap")
  }

  var all: List<data_table.Column> = [
    subject,
    data_table.column("recorded_at", translate("Recorded")),
    data_table.column("direction", translate("Entry"), cell_class: "wrap"),
    data_table.column("amount", translate("Amount")),
  ]

  if purpose is :record {
    all.push(data_table.actions_column(translate("Void or move"), width: 140))
  }

  all
}

// `holders` are those that a payment in a repair's record can be moved to.
pub view EntriesTable(lines: List<Line>, purpose: Purpose, holders: List<AccountHolder> = []) {
  live table = data_table.table(lines, line => line.id, columns(purpose))
  var voiding: Text? = none
  var moving: Text? = none

  <data_table.Table
    table={@table}
    label={translate("Money recorded")}
    empty={translate("No money has been recorded yet.")}
    class="entries"
  >
    view cell(line, field) {
      match field {
        "number" => <strong>{line.number}</strong>
        "repair" => <span class="two-lines">
          <a href="/repairs/{line.repair_id}"><bdi>{line.repair}</bdi></a>
          <small>{apartment_name(line.number)}</small>
        </span>
        "recorded_at" => <Recorded at={line.recorded_at} by={line.recorded_by}/>
        "direction" => <Description line={line}/>
        "amount" => <EntryAmount amount={line.amount} is_voided={line.voided is not none}/>
        else => if line.voided is none {
          if line.direction is :received {
            <button
              class="ghost small"
              aria-label={say(:move(pounds(line.amount), apartment_name(line.number)))}
              on.click={@moving = line.id}
            >
              {translate("Move")}
            </button>
            " "
          }
          <button
            class="ghost small"
            aria-label={say(:void(pounds(line.amount), apartment_name(line.number)))}
            on.click={@voiding = line.id}
          >
            {translate("Void")}
          </button>
        }
      }
    }
  </data_table.Table>
  if @table.page_count > 1 { <data_table.Footer table={@table}/> }
  if lines.first_where(line => line.id == @voiding) is some(line) {
    <VoidForm
      repair_id={line.repair_id}
      entry_id={line.id}
      amount={line.amount}
      party={:apartment(line.number)}
      on.close={@voiding = none}
    />
  }
  if lines.first_where(line => line.id == @moving) is some(line) {
    <MovePayment line={line} holders={holders} on.close={@moving = none}/>
  }
}

view Description(line: Line) {
  live what = match line.direction {
    :received if line.is_correction => translate("Paid in, as a correction")
    :received => translate("Paid in")
    :handed_back => translate("Handed back")
    :surplus_handed_back => translate("Surplus handed back")
  }

  <Particulars
    what={@what}
    is_going_back={line.direction is not :received}
    method={line.method}
    note={line.note}
    voided={line.voided.map(mark => Voided { ..mark, reason: moved_out(line) else mark.reason })}
  >
    if moved_in(line) is some(words) { <small>{words}</small> }
  </Particulars>
}

fn moved_in(line: Line) -> Text? {
  from = (try line.moved_from).number else return translate("Moved from another apartment")
  say(:moved(from, line.number))
}

fn moved_out(line: Line) -> Text? {
  to = (try line.moved_to).number else return translate("Moved to another apartment")
  say(:moved(line.number, to))
}

// ## The cells that other tables of receipts share

pub view Recorded(at: Moment, by: Str) {
  <span class="two-lines">
    <span>{locale.moment_date(at)}</span>
    <small>{say(:recorded_by(by))}</small>
  </span>
}

pub view Particulars(
  what: Str,
  is_going_back: Bool,
  method: Method,
  note: Str,
  voided: Voided?,
  children: view(),
) {
  <span class="two-lines">
    <span class.success={is_going_back}>"{what} · {method_name(method)}"</span>
    if not note.is_blank() { <small><bdi>{note}</bdi></small> }
    children()
    if voided is some(mark) {
      <small class="danger">
        {say(:voided(mark.name, locale.moment_date(mark.at), mark.reason))}
      </small>
    }
  </span>
}

pub view EntryAmount(amount: Int, is_voided: Bool) {
  if is_voided { <del>{pounds(amount)}</del> } else { "{pounds(amount)}" }
}
