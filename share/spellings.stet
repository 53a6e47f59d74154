// Reads a phone number, however it's spelled.
import unicode
import ./country_codes
import ./phones { Phone }
import ./visible { without_invisible }

// Reads "(415) 555-0100", "1 415 555 0100" or "+44 20 7946 0000".
pub fn parse(typed: Str) -> Phone? {
  shown = without_invisible(typed)
  text = unicode.trim(shown)
  if text.strip_prefix("+") is some(rest) {
    return from_digits(try country_codes.without_zero(try digits_of(rest)))
  }

  digits = try digits_of(text)
  if digits.size == 10 { return from_digits("1{digits}") }
  if digits.starts_with("1") { from_digits(digits) } else { none }
}

// Returns none if there's anything but digits and the marks that go between them.
pub fn digits_of(text: Str) -> Text? {
  var digits = ""
  for c in text.chars {
    if c is '0'..='9' { digits.push_char(c) } else if not is_separator(c) { return none }
  }

  digits
}

pub fn is_separator(c: Char) -> Bool { c.is_space() or c is '(' | ')' | '.' | '-' | '‑' | '–' }

fn from_digits(digits: Str) -> Phone? {
  if digits.starts_with("0") { return none }

  // A North American number has ten digits, and its area code doesn't start with 0 or 1.
  if digits.starts_with("1") and (digits.size != 11 or digits[1] is '0' | '1') { return none }
  Phone.of(try digits.to_int())
}
