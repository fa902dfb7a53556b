// A polite reminder, which the treasurer sends to one owner themselves.
import icons { Icon }
import messages { translate }
import unicode
import widgets/menus
import widgets/toasts
import ../../src/account { Me }
import ../../src/unpaid { Household }
import ./wording { apartment_name, pounds }

table Say                                   | text: Literal? {
  greeting(building: Text, apartment: Text) | `Hello from {building}. A friendly reminder of what's left to pay for {apartment}:`
  remind(apartment: Text)                   | `Remind {apartment}`
}

Say is translated

pub view Remind(household: Household, me: Me) {
  live words = reminder(household, me)

  action copy_words() {
    skip if running

    if await Clipboard.write(@words) {
      toasts.show(translate("The reminder is copied."), kind: :success)
    } else {
      toasts.show(translate("Your browser wouldn't copy it."), kind: :error)
    }
  }

  <menus.Menu class="small" aria-label={say(:remind(apartment_name(household.number)))}>
    view label() {
      <Icon name={icons.message_circle}/>
      {translate("Remind")}
    }
    if international(household.phone) is some(number) {
      <menus.MenuLink href="https://wa.me/{number}?text={@words}" target="_blank" rel="noreferrer">
        {translate("Open in WhatsApp")}
      </menus.MenuLink>
    }
    <menus.MenuItem on.click={copy_words()}>{translate("Copy the message")}</menus.MenuItem>
  </menus.Menu>
}

fn reminder(household: Household, me: Me) -> Text {
  var lines: List<Text> = [say(:greeting(me.building, apartment_name(household.number)))]
  for item in household.items { lines.push("• {item.repair}: {pounds(item.amount)}") }
  if not me.how_to_pay.is_blank() { lines.push(me.how_to_pay) }
  lines.join("\n")
}

// WhatsApp takes only digits, beginning with the country's code. A wrong guess would tell a
// stranger what the apartment owes, so the only number that may leave its code out is an Egyptian
// mobile.
fn international(phone: Str) -> Text? {
  first = unicode.split_where(phone, it => it is '/' | ',' | '،')[0]
  var digits = ""
  for character in first.replace("(0)", "").replace("(٠)", "").chars {
    if unicode.digit_value(character) is some(digit) { digits.add("{digit}") }
  }

  number = without(digits, "00")
  local = without(without(number, "20"), "0")
  if local.size == 10 and local[..2] is "10" | "11" | "12" | "15" { return "20{local}" }

  has_code = first.contains("+") or digits.starts_with("00") or digits.size > 10
  if has_code and 8 <= number.size <= 15 and not number.starts_with("0") {
    Text(number)
  } else {
    none
  }
}

fn without(digits: Str, prefix: Str) -> Str {
  from digits

  digits.strip_prefix(prefix) else digits
}

expect international("010 0123 4567") == "201001234567"
expect international(each("+971 50-123 4567", "00971501234567")) == "971501234567"
expect international(each("", "ask Amr")) is none
