// A drawing of the building, with what each floor pays. Its elevator climbs as the money comes in.
import locale
import messages { translate }
import ../../src/books { Share }

// What a window shows. A resident's page only knows `plain` and `own`.
pub type Light = plain | own | unpaid | part_paid | paid

// `shares` go from the ground up, and `lights` are by apartment number.
pub view Tower(shares: List<Share>, lights: Map<Text, Light> = Map(), percent: Int = 0) {
  live floors = Set.of(shares.map(share => share.floor))

  <div class="skyline">
    <svg
      class="horizon"
      viewBox="0 0 320 60"
      preserveAspectRatio="xMidYMax slice"
      aria-hidden="true"
    >
      <path d="M0 60V50l22-22 20 20 8-8 14 20zM236 60V44h8V22l2-12 2 12v22h6a14 14 0 0 1 28 0h8v-8h16v10h14v14z"/>
    </svg>
    <div class="tower">
      <svg class="roof" viewBox="0 0 160 22" preserveAspectRatio="xMidYMax meet" aria-hidden="true">
        <path d="M14 22v-4h2V6q10-5 20 0v12h2v4zM60 22l3-8q-7-4-6-11l13 10q-2 2-5 2l3 7zM104 22V8h34v14z"/>
      </svg>
      <ol class="floors" aria-label={translate("What each apartment pays, by floor")}>
        for floor in @floors.keys().reversed() key floor {
          <Storey floor={floor} shares={shares.filter(it => it.floor == floor)} lights={lights}/>
        }
      </ol>
      <div class="shaft" aria-hidden="true">
        <div class="car" style.bottom="{percent}%">{locale.percent(F64(percent) / 100.0)}</div>
      </div>
    </div>
  </div>
}

view Storey(floor: Int, shares: List<Share>, lights: Map<Text, Light>) {
  <li>
    <span class="level">
      if floor == 0 { {translate("G")} } else { {locale.number(floor)} }
    </span>
    <span class="windows">
      for share in shares {
        light = lights.get(share.number) else :plain
        <span class="window {light.name}">{share.number}</span>
      }
    </span>
    <span class="amount">{range_of(shares.map(it => it.amount))}</span>
  </li>
}

// Rounding can leave one apartment a pound above its neighbor.
fn range_of(amounts: [Int]) -> Text {
  (least, most) = (amounts.min() else 0, amounts.max() else 0)
  if least == most { locale.number(most) } else { "{locale.number(least)}–{locale.number(most)}" }
}
