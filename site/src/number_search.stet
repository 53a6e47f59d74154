// Finds a number by its digits, however they're typed.
import unicode
import ../../share/country_codes
import ../../share/number_list
import ../../share/phones { Phone }
import ../../share/spellings
import ../../share/visible { without_invisible }

// Whether a search is for this number or a part of it, in any spelling that a list takes.
pub fn finds(search: Str, phone: Phone) -> Bool {
  cell = number_list.only_cell(search) else return false
  spellings.parse(cell) == phone or has_part(phone, cell)
}

// A table only looks for a search's words in its rows. So a row whose number is found is given the
// search itself, in a field that isn't drawn.
pub fn echo_if_found(search: Str, phone: Phone) -> Text {
  if finds(search, phone) { Text(search) } else { "" }
}

// Whether what's typed is some of this number's digits in a row, such as "555 0101" or "020 7946".
// After a +, they have to be its first.
fn has_part(phone: Phone, typed: Str) -> Bool {
  shown = without_invisible(typed)
  text = unicode.trim(shown)
  part = spellings.digits_of(text.trim_prefix("+")) else return false
  not part.is_empty() and ["{phone}", country_codes.with_zero("{phone}")].any(digits => {
    if text.starts_with("+") { digits.starts_with(part) } else { digits.contains(part) }
  })
}
