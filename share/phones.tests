test "each spelling of a number is the same number" {
  typed =
    each("(415) 555-0100", "415.555.0100", "1 415 555 0100", "+1 415–555–0100", " 4155550100 ")
  expect parse(typed) == 14155550100
  expect parse(each("+44 20 7946 0000", "+44 (0)20 7946 0000")) == 442079460000
}

test "what isn't a whole number is refused" {
  expect parse(each("", "+", "1", "555-0100", "415 555 010", "415 555 01000", "+1 415 555")) is none
  expect parse(each("020 7946 0000", "+020 7946 0000", "015 555 0100", "+44 20")) is none
  expect parse(each("415 555 0100 x2", "call me", "+44 1234 5678 9012 34")) is none
}

test "a 0 that's only dialed from inside a country doesn't make another number" {
  (typed, expected) = each(
    ("(0)20 7946 0000", none),
    ("+44 020 7946 0000", some(442079460000)),
    ("+39 (0)6 6982 1234", some(390669821234)),
  )
  expect parse(typed) == expected
}

expect show(14155550100) == "(415) 555-0100"
expect show(442079460000) == "+44 20 7946 0000"
expect show(61298765432) == "+61 2 9876 5432"
expect show(35312345678) == "+353 1234 5678"

test "a number reads back as it's shown" (phone: Phone) {
  if parse("+{phone}") is not none { expect parse(show(phone)) == phone }
}
