// Phone numbers, as people type and read them.
import unicode
import ./direction { isolated }
import ./visible { is_invisible, without_invisible }

// A number's digits in international form, so that two spellings of it are equal. The standard
// (E.164) allows up to 15, and no country's code starts with 0.
pub type Phone = Int where 1_000_000 <= it <= 999_999_999_999_999, "That isn't a phone number."

// Reads "(415) 555-0100", "1 415 555 0100" or "+44 20 7946 0000".
pub fn parse(typed: Str) -> Phone? {
  shown = without_invisible(typed)
  text = unicode.trim(shown)
  if text.strip_prefix("+") is some(rest) {
    return from_digits(try without_prefix(try digits_of(rest)))
  }

  digits = try digits_of(text)
  if digits.size == 10 { return from_digits("1{digits}") }
  if digits.starts_with("1") { from_digits(digits) } else { none }
}

// Whether what's typed is some of this number's digits in a row, such as "555 0101" or "020 7946".
// After a +, they have to be its first.
pub fn has_part(phone: Phone, typed: Str) -> Bool {
  shown = without_invisible(typed)
  text = unicode.trim(shown)
  part = digits_of(text.trim_prefix("+")) else return false
  not part.is_empty() and ["{phone}", with_prefix(phone)].any(digits => {
    if text.starts_with("+") { digits.starts_with(part) } else { digits.contains(part) }
  })
}

// Returns none if there's anything but digits and the marks that go between them.
fn digits_of(text: Str) -> Text? {
  var digits = ""
  for c in text.chars {
    if c is '0'..='9' { digits.push_char(c) } else if not is_separator(c) { return none }
  }

  digits
}

fn is_separator(c: Char) -> Bool { c.is_space() or c is '(' | ')' | '.' | '-' | '‑' | '–' }

// The countries, starting with Italy, where a 0 after the code is part of the number.
const keep_their_zero: List<Text> = ["39", "225", "226", "227", "229", "241", "242", "378", "992"]

// In "+44 (0)20" or "+44 020", the 0 is only dialed from inside the country.
fn without_prefix(digits: Str) -> Text? {
  code = digits.first_bytes(country_code_size(try digits.first_bytes(2).to_int()))
  if keep_their_zero.has(code) { return digits }
  national = digits.strip_prefix("{code}0") else return digits
  if national.starts_with("0") { none } else { "{code}{national}" }
}

// Its digits with that 0 put back, if its country has one.
fn with_prefix(phone: Phone) -> Text {
  digits = "{phone}"
  code = digits.first_bytes(country_code_size(digits.first_bytes(2).to_int() else 0))
  if code == "1" or keep_their_zero.has(code) { digits } else { "{code}0{digits[code.size..]}" }
}

fn from_digits(digits: Str) -> Phone? {
  if digits.starts_with("0") { return none }

  // A North American number has ten digits, and its area code doesn't start with 0 or 1.
  if digits.starts_with("1") and (digits.size != 11 or digits[1] is '0' | '1') { return none }
  Phone.of(try digits.to_int())
}

// Digits in some other text that could be a number, from its byte `start` up to `end`. `dialed` has
// them in ASCII, after any +.
pub data Run { start: Size, end: Size, dialed: Text }

// Returns each run of ten or more digits, or of seven or more after a +.
pub fn runs_in(text: Str) -> List<Run> {
  var found = List<Run>(), run = Run { start: 0, end: 0, dialed: "" }
  for (at, c) in unicode.char_indices(text) {
    if unicode.digit_value(c) is some(digit) {
      if run.dialed.is_empty() { run.start = at }
      run.end = at + c.utf8_size()
      run.dialed.add("{digit}")
    } else if not continues_a_run(c) {
      if run.is_long() { found.push(run) }
      run = Run { start: at, end: at, dialed: if c == '+' { "+" } else { "" } }
    }
  }

  if run.is_long() { found.push(run) }

  // One such as "(415) 555-0100" starts at its parenthesis.
  for edit each_run in found {
    closes_first = text[each_run.start..each_run.end].cut('(').0.has(')')
    if closes_first and text[..each_run.start].ends_with("(") { each_run.start -= 1 }
  }

  found
}

fn Run.is_long(self) -> Bool {
  if @dialed.strip_prefix("+") is some(digits) { digits.size >= 7 } else { @dialed.size >= 10 }
}

// As a constant, this spares the page from loading a table of every character.
const dashes = unicode.property_ranges("Dash") else panic("Unicode has that property")

fn continues_a_run(c: Char) -> Bool {
  is_separator(c)
    or is_invisible(c)
    or dashes.chunks(2).any(range => range[0] <= Int(c) <= range[1])
}

// Writes "(415) 555-0100" for North America, and "+44 20 7946 0000" for anywhere else.
pub fn show(phone: Phone) -> Text {
  if 10_000_000_000 <= phone < 20_000_000_000 {
    (area, exchange, line) = (phone / 10_000_000 % 1000, phone / 10_000 % 1000, phone % 10_000)
    return "({area.zero_pad(3)}) {exchange.zero_pad(3)}-{line.zero_pad(4)}"
  }

  digits = "{phone}"
  code_size = country_code_size(digits.first_bytes(2).to_int() else 0)
  var shown = "+"
  for at, digit in digits.bytes {
    if at == code_size or (at > code_size and (digits.size - at) % 4 == 0) { shown.add(" ") }
    shown.push_char(Char(digit))
  }

  shown
}

pub fn with_label(phone: Phone, label: Str) -> Text {
  if label.is_blank() { show(phone) } else { "{isolated(label)} {show(phone)}" }
}

table country_code_size(first_two_digits: Int) -> Int {
  10..=19 or 70..=79                    => 1
  20 or 27 or 30..=34 or 36 or 39..=41  => 2
  43..=49 or 51..=58 or 60..=66         => 2
  81 or 82 or 84 or 86 or 90..=95 or 98 => 2
  else                                  => 3
}
