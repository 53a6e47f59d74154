// The country's code that a number's digits start with, and the 0 that people write after it.

// Returns the code, and the digits that follow it.
pub fn cut(digits: Str) -> (Str, Str) {
  code = digits.first_bytes(code_size(digits.first_bytes(2).to_int() else 0))
  (code, digits[code.size..])
}

table code_size(first_two_digits: Int) -> Int {
  10..=19 or 70..=79                    => 1
  20 or 27 or 30..=34 or 36 or 39..=41  => 2
  43..=49 or 51..=58 or 60..=66         => 2
  81 or 82 or 84 or 86 or 90..=95 or 98 => 2
  else                                  => 3
}

// The countries, starting with Italy, where a 0 after the code is part of the number.
const keep_their_zero: List<Text> = ["39", "225", "226", "227", "229", "241", "242", "378", "992"]

// In "+44 (0)20" or "+44 020", the 0 is only dialed from inside the country. Returns none if there
// are two.
pub fn without_zero(digits: Str) -> Text? {
  (code, rest) = cut(digits)
  if keep_their_zero.has(code) { return digits }
  national = rest.strip_prefix("0") else return digits
  if national.starts_with("0") { none } else { "{code}{national}" }
}

// Puts that 0 back, if the country has one.
pub fn with_zero(digits: Str) -> Text {
  (code, national) = cut(digits)
  if code == "1" or keep_their_zero.has(code) { digits } else { "{code}0{national}" }
}
