// How far a repair's funding has got, which is the same for everyone.
import icons { Icon }
import locale
import messages { translate }
import ../../src/books { Totals }
import ../../src/repairs { Shown }
import ./wording { pounds, work_icon }

table Say                                  | text: Literal? {
  received_of(received: Text, price: Text) | `{received} received of {price}`
  offered(amount: Text)                    | `{amount} more offered`
  pay_by(day: Text)                        | `Pay by {day}`
  was_due(day: Text)                       | `Was due {day}`
  repaying(late: Text, extra: Text)        | `Neighbors covered {extra} for others. Late payments have made up {late} of it.`
  price(amount: Text)                      | `Price: {amount}`
}

Say is translated

// Rounded down, so that it only reaches 100 when nothing is needed.
pub fn percent_of(part: Int, whole: Int) -> Int { min(part, whole) * 100 / whole }

pub view WorkTile(repair: Shown) {
  <span class="work-tile"><Icon name={work_icon(repair.details.work)}/></span>
}

pub view StageBadge(repair: Shown) {
  match repair.stage {
    :collecting => <span class="badge warning">{translate("Collecting")}</span>
    :funded => <span class="badge primary">{translate("Funded")}</span>
    :fixed => <span class="badge success">{translate("Fixed")}</span>
    :canceled => <span class="badge">{translate("Canceled")}</span>
  }
}

pub view Deadline(repair: Shown) {
  if repair.stage is :collecting and repair.details.pay_by is some(day) {
    if repair.is_overdue {
      <span class="deadline danger">{say(:was_due(locale.date(day)))}</span>
    } else {
      <span class="deadline muted">{say(:pay_by(locale.date(day)))}</span>
    }
  }
}

// The figure that everyone looks for, over a bar of the money so far.
pub view Progress(repair: Shown) {
  live totals = repair.summary.totals

  <div class="progress">
    <p class="headline">
      match repair.stage {
        :collecting => {
          <strong>{pounds(@totals.needed)}</strong>
          " "
          <span>{translate("still needed")}</span>
        }
        :funded => <strong>{translate("Fully funded")}</strong>
        :fixed => <strong>{translate("Paid for and fixed")}</strong>
        :canceled => <strong>{translate("This repair is off")}</strong>
      }
    </p>
    if repair.stage is not :canceled { <Meter totals={@totals}/> }
  </div>
}

view Meter(totals: Totals) {
  // Late money takes the place of the extra that it repays.
  live covered = totals.extra - totals.late
  live from_shares = totals.received - totals.extra
  live offered = min(totals.offered, totals.needed)

  <div class="meter" aria-hidden="true">
    <Segment kind="shares" part={@from_shares} whole={totals.price}/>
    <Segment kind="covered" part={@covered} whole={totals.price}/>
    <Segment kind="offered" part={@offered} whole={totals.price}/>
  </div>
  <p class="meter-caption">
    <span>
      if totals.needed > 0 {
        {say(:received_of(pounds(totals.received), pounds(totals.price)))}
      } else {
        {say(:price(pounds(totals.price)))}
      }
    </span>
    if @offered > 0 { <span>{say(:offered(pounds(@offered)))}</span> }
  </p>
}

pub view Segment(kind: Literal, part: Int, whole: Int) {
  <span class={kind} style.width="{F64(part * 10_000 / whole) / 100.0}%"></span>
}

pub view BuildingTotals(totals: Totals) {
  <dl class="figures totals">
    if totals.is_canceled {
      <Figure label={translate("Received")} amount={totals.received}/>
      <Figure label={translate("Handed back")} amount={totals.returned}/>
    } else {
      <Figure
        label={translate("Shares paid")}
        amount={totals.received - totals.extra}
        swatch="shares"
      />
      <Figure
        label={
          if totals.late > 0 {
            translate("Still covered by neighbors")
          } else {
            translate("Covered by neighbors")
          }
        }
        amount={totals.extra - totals.late}
        swatch="covered"
      />
      if totals.needed > 0 {
        <Figure
          label={translate("Offered, not yet paid")}
          amount={min(totals.offered, totals.needed)}
          swatch="offered"
        />
      } else {
        <Figure label={translate("Handed back so far")} amount={totals.returned}/>
      }
    }
  </dl>
  if totals.needed == 0 and totals.extra > 0 and not totals.is_canceled {
    <p class="muted repaying">{say(:repaying(pounds(totals.late), pounds(totals.extra)))}</p>
  }
}

pub view Figure(label: Str, amount: Int, swatch: Literal? = none, ...div) {
  <div ...>
    <dt>
      if swatch is some(name) { <i class="swatch {name}"></i> }
      {label}
    </dt>
    <dd>{pounds(amount)}</dd>
  </div>
}
