test "a reminder is addressed to the owner's own number, however it was written" {
  typed = each(
    "٠١٠٠١٢٣٤٥٦٧",
    "0100123456٧",
    "100 123 4567",
    "+20 010 0123 4567",
    "01001234567 / 01221234567",
  )

  expect international(typed) == "201001234567"
}

expect international("+44 (0)20 7946 0958") == "442079460958"

// These are local to Dubai and New York, so there's no telling their country.
expect international(each("050 123 4567", "212 555 0123")) is none
