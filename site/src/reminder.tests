import random

test "a reminder is addressed to the owner's own number, however it was written" {
  typed = each(
    "٠١٠٠١٢٣٤٥٦٧",
    "0100123456٧",
    "100 123 4567",
    "+20 010 0123 4567",
    "01001234567 / 01221234567",
  )

  expect international(typed) == "201001234567"
}

expect international("+44 (0)20 7946 0958") == "442079460958"

// These are local to Dubai and New York, so there's no telling their country.
expect international(each("050 123 4567", "212 555 0123")) is none

// ## Drawn numbers, in each way that people write them

fn pick(edit rng: random.Rng, choices: [Str]) -> Text { Text(choices[rng.below(choices.size)]) }

fn any_digits(edit rng: random.Rng, count: Int) -> Text {
  List.filled_by(count, _ => "{rng.below(10)}").join("")
}

// In either keyboard's digits, with gaps, and perhaps a name or a second number after it.
fn written(edit rng: random.Rng, prefix: Str, number: Str) -> Text {
  zero: Char = if rng.below(2) == 0 { '0' } else { '٠' }
  var typed = pick(edit rng, ["", " ", "\u{200e}"])
  for character in "{prefix}{number}".chars {
    digit = character.to_digit(10)
    typed.push_char(if digit is some(n) { Char(Int(zero) + n) } else { character })
    if typed.char_count() > prefix.char_count() + 1 {
      typed.add(pick(edit rng, ["", "", " ", "-"]))
    }
  }

  typed + pick(edit rng, ["", " (Amr)", " / 01229876543", "، 01229876543"])
}

test "an Egyptian mobile is found with or without its code" (seed: u32) {
  var rng = random.new(seed)
  number = pick(edit rng, ["10", "11", "12", "15"]) + any_digits(edit rng, 8)
  prefix = each("", "0", "20", "+20 ", "0020 ", "+2 0", "+20 0", "+20 (0)")
  expect international(written(edit rng, prefix, number)) == "20{number}"
}

test "a number from abroad is found with its code, and never guessed without it" (seed: u32) {
  var rng = random.new(seed)
  (code, trunk, start, rest) =
    each(("971", "0", "50", 7), ("965", "", "9", 7), ("44", "0", "7", 9), ("1", "", "2", 9))
  number = start + any_digits(edit rng, rest)
  for prefix in ["+{code} ", "00{code} ", "{code} ", "+{code} (0)"] {
    expect international(written(edit rng, prefix, number)) == "{code}{number}"
  }

  expect international(written(edit rng, trunk, number)) is none
}
