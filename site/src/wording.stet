// How amounts, floors and apartments are written on every screen.
import messages

table Say                 | text: Literal? {
  apartment(number: Text) | `Apartment {number}`
  floor(level: Int)       | `{level, plural, =0 {Ground floor} other {Floor #}}`
}

Say is translated

pub fn apartment_name(number: Str) -> Text { say(:apartment(number)) }
pub fn floor_name(floor: Int) -> Text { say(:floor(floor)) }
