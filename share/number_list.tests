test "a name may come before or after its number, or be left out" {
  pasted = "415 555 0100, Sales, west\r\n\nFax\t(415) 555-0101\n+44 20 7946 0000\n"
  expect parse(pasted) == [(14155550100, "Sales, west"), (14155550101, "Fax"), (442079460000, "")]
}

test "a mistake is named by its line" {
  for (text, start) in [
    ("415 555 0100\n\n555 0101, Fax", "Line 3 has no whole number."),
    ("415 555 0100\n+1 (415) 555-0100", "Line 2 repeats (415) 555-0100."),
    ("415 555 0100, {"x".repeat(61)}", "Line 1 has a name of over 60 characters."),
    (" \n", "Enter at least one number."),
  ] {
    expect parse(text) fails e and e.message.starts_with(start)
  }
}

test "a second number on a line isn't taken for the first one's name" {
  expect parse("415 555 0100, 415 555 0101, 415 555 0102") fails e
    and e.message == "Line 1 has more than one number. Give each a line of its own."
}
