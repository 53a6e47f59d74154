test "each spelling of a number is the same number" {
  typed =
    each("(415) 555-0100", "415.555.0100", "1 415 555 0100", "+1 415–555–0100", " 4155550100 ")
  expect parse(typed) == 14155550100
  expect parse(each("+44 20 7946 0000", "+44 (0)20 7946 0000")) == 442079460000
}

test "what isn't a whole number is refused" {
  expect parse(each("", "+", "1", "555-0100", "415 555 010", "415 555 01000", "+1 415 555")) is none
  expect parse(
    each("020 7946 0000", "+020 7946 0000", "+44 0020 7946 0000", "015 555 0100", "+44 20")
  ) is none
  expect parse(each("415 555 0100 x2", "call me", "+44 1234 5678 9012 34")) is none
}

test "a 0 that's only dialed from inside a country doesn't make another number" {
  (typed, expected) = each(
    ("(0)20 7946 0000", none),
    ("+44 020 7946 0000", some(442079460000)),
    ("+39 (0)6 6982 1234", some(390669821234)),
  )
  expect parse(typed) == expected
}

// The digits that follow the country's code and any 0.
type Subscriber = Int where 10_000_000 <= it <= 9_999_999_999

// The ways in which people write the 0.
fn with_zero(subscriber: Subscriber) -> List<Text> {
  (area, rest) = (subscriber / 1_000_000, (subscriber % 1_000_000).zero_pad(6))
  ["0{area} {rest}", "(0){area} {rest}", "( 0 ) {area}-{rest}", "(0{area}) {rest}"]
}

test "the 0 is dropped where it's a prefix, however it's written" (subscriber: Subscriber) {
  for code in [27, 33, 44, 49, 61, 81, 91, 234, 353, 972] {
    for national in with_zero(subscriber) {
      expect parse("+{code} {national}") == "{code}{subscriber}".to_int()
    }
  }
}

test "the 0 is kept where it's part of the number" (subscriber: Subscriber) {
  for code in [39, 225, 242, 378] {
    for national in with_zero(subscriber) {
      expect parse("+{code} {national}") == "{code}0{subscriber}".to_int()
    }
  }
}

test "a number that starts with 0 has no country, and is refused" (subscriber: Subscriber) {
  for national in with_zero(subscriber) { expect parse(national) is none }
}

test "a number reads back as it's shown" (phone: Phone) {
  listed = parse("+{phone}") else return
  expect parse(phones.show(listed)) == listed

  has_zero_after_code = phones.show(phone).cut(' ').1?.starts_with("0") == true
  expect listed == phone or has_zero_after_code or "{phone}".starts_with("10")
}
