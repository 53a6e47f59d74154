// A phone number, and how it's shown.
import ./country_codes

// A number's digits in international form, so that two spellings of it are equal. The standard
// (E.164) allows up to 15, and no country's code starts with 0.
pub type Phone = Int where 1_000_000 <= it <= 999_999_999_999_999, "That isn't a phone number."

// Writes "(415) 555-0100" for North America, and "+44 20 7946 0000" for anywhere else.
pub fn show(phone: Phone) -> Text {
  if 10_000_000_000 <= phone < 20_000_000_000 {
    (area, exchange, line) = (phone / 10_000_000 % 1000, phone / 10_000 % 1000, phone % 10_000)
    return "({area.zero_pad(3)}) {exchange.zero_pad(3)}-{line.zero_pad(4)}"
  }

  digits = "{phone}"
  (code, national) = country_codes.cut(digits)
  var shown = "+{code}"
  for at, digit in national.bytes {
    if at == 0 or (national.size - at) % 4 == 0 { shown.add(" ") }
    shown.push_char(Char(digit))
  }

  shown
}
