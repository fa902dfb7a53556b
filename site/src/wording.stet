// How amounts, floors, apartments and kinds of work are written on every screen.
import icons
import locale
import messages { translate }
import ../../share/shares { Work }
import ../../src/state { Method }

table Say                 | text: Literal? {
  apartment(number: Text) | `Apartment {number}`
  floor(level: Int)       | `{level, plural, =0 {Ground floor} other {Floor #}}`
}

Say is translated

pub fn apartment_name(number: Str) -> Text { say(:apartment(number)) }
pub fn floor_name(floor: Int) -> Text { say(:floor(floor)) }
pub fn pounds(amount: Int) -> Text { locale.money(amount, "EGP", decimals: 0) }

pub fn work_name(work: Work) -> Text {
  match work {
    :elevator => translate("Elevator")
    :water => translate("Water")
    :electricity => translate("Electricity")
    :structure => translate("Stairs, roof or walls")
    :other => translate("Other")
  }
}

pub table work_icon(work: Work) -> icons.Drawing {
  :elevator    => icons.arrow_up_down
  :water       => icons.droplets
  :electricity => icons.zap
  :structure   => icons.brick_wall
  :other       => icons.wrench
}

pub fn method_name(method: Method) -> Text {
  match method {
    :cash => translate("Cash")
    :instapay => translate("InstaPay")
    :wallet => translate("Mobile wallet")
    :bank => translate("Bank transfer")
  }
}

pub fn how_divided(work: Work) -> Text {
  if work is :elevator {
    translate(
      "Higher floors pay more: one part on the ground floor, two on the first, and so on up."
    )
  } else {
    translate("Every apartment pays the same, to the nearest pound.")
  }
}
