import ./visible { marks }

test "a name may come before or after its number, or be left out" {
  pasted = "415 555 0100, Sales, west\r\n\nFax\t(415) 555-0101\n+44 20 7946 0000\n"
  expect parse(pasted) == [(14155550100, "Sales, west"), (14155550101, "Fax"), (442079460000, "")]
}

test "a mistake is named by its line" {
  for (text, start) in [
    ("415 555 0100\n\n555 0101, Fax", "Line 3 has no whole number."),
    ("415 555 0100\n+1 (415) 555-0100", "Line 2 repeats (415) 555-0100."),
    ("415 555 0100, {"x".repeat(61)}", "Line 1 has a name of over 60 characters."),
    (" \n", "Enter at least one number."),
  ] {
    expect parse(text) fails e and e.message.starts_with(start)
  }
}

test "a second number on a line isn't taken for the first one's name" {
  expect parse("415 555 0100, 415 555 0101, 415 555 0102") fails e
    and e.message == "Line 1 has more than one number. Give each a line of its own."
}

type Which = Int where 0 <= it < 3
type Cell = name | blank | number(Which)

test "a list that's accepted has every number that was typed" (cells: [Cell; 3]) {
  separator = each(",", ", ", "\t", "; ")
  line = cells
    .map(cell => match cell {
      :name => "Fax"
      :blank => ""
      :number(n) => "415 555 010{n}"
    })
    .join(separator)

  listed = parse(line).map(entry => entry.0) catch _ { return }
  for cell in cells {
    if cell is :number(n) { expect listed.has(14155550100 + n) }
  }
}

type Length = Int where 1 <= it <= 12
type Digits = own | other(has_plus: Bool, length: Length)

table Joiner | text: Str {
  nothing    | ""
  space      | " "
  wide_space | "\u{a0}"
  dot        | "."
  dash       | "-"
  long_dash  | "—"
  minus      | "−"
  opening    | "("
  closing    | ")"
  invisible  | "\u{200b}"
}

// Some digits in a name, and what follows each of them in turn.
data Run { digits: Digits, joiners: [Joiner; 3] }

fn Run.typed(self) -> Text {
  plain = match @digits {
    :own => "4155550100"
    :other(has_plus, length) =>
      "{if has_plus { "+" } else { "" }}{"987654321098".first_bytes(length)}"
  }

  var typed = ""
  for at, c in plain.char_list() { typed.add("{c}{@joiners[at % 3].text}") }
  typed
}

fn Run.is_another_number(self) -> Bool {
  @digits is :other(has_plus, length) and length >= if has_plus { 7 } else { 10 }
}

test "a line is refused just if its name has a long run of digits that isn't its own number" (
  first: Run,
  second: Run,
) {
  for between in ["x", " or ", "/", ",", ";", "\t"] {
    name = "{first.typed()}{between}{second.typed()}!"
    for line in ["415 555 0100, A{name}", "A {name}\t415 555 0100"] {
      if first.is_another_number() or second.is_another_number() {
        expect parse(line) fails e and e.message.contains("more than one number")
      } else {
        expect parse(line).map(entry => entry.0) == [14155550100]
      }
    }
  }
}

test "a line with one number is accepted, even if its name has digits or repeats it" {
  name = each("Room 12", "Since 2024-01-15", "2024", "(415) 555-0100", "Sales; west")
  expect parse(each("415 555 0100, {name}", "{name}\t415 555 0100")).map(entry => entry.0)
    == [14155550100]
}

test "a run in a name can be in any script's digits, and its own number in any spelling" {
  expect parse("415 555 0100, {each("Was 415 555 0199", "٤١٥ ٥٥٥ ٠١٩٩", "+415 555 0100")}") fails e
    and e.message.contains("more than one number")
  expect parse("415 555 0100, Main {each("+1 415 555 0100", "٤١٥ ٥٥٥ ٠١٠٠")}").size == 1
  expect parse("+44 20 7946 0100, London +44 (0)20 7946 0100").size == 1
}

test "empty cells at a line's ends, and direction marks around a number, are ignored" {
  pasted = "4155550152\tDesk\t\t\n,,\n\tLee, Dr\t4155550153\t\n\u{202a}(415) 555-0154\u{202c}"
  expect parse(pasted) == [(14155550152, "Desk"), (14155550153, "Lee, Dr"), (14155550154, "")]
  expect parse("Desk\t4155550152\t\t") == [(14155550152, "Desk")]
}

test "empty cells between a number and its name are ignored, but not those inside the name" {
  expect parse("4155550152,,Desk\nLee, Dr,,4155550153\n4155550154\t \t\tSales,,west")
    == [(14155550152, "Desk"), (14155550153, "Lee, Dr"), (14155550154, "Sales,,west")]
  expect parse("4155550152,,4155550153") fails e and e.message.contains("more than one number")
}

test "a line that's skipped is still counted, and direction marks don't hide a second number" {
  expect parse(",,\n415 555 0100, \u{202a}415 555 0101\u{202c}") fails e
    and e.message == "Line 2 has more than one number. Give each a line of its own."
}

test "one number is read in any spelling that a list takes" {
  text = each(
    "(415) 555-0100",
    "+1 415.555.0100",
    "\u{202a}1 415 555 0100\u{202c}",
    "\t415 555 0100,\r\n\n",
    `"415 555 0100",""`,
  )
  expect parse_one(text) == 14155550100 and parse(text) == [(14155550100, "")]
  expect parse_one("+44 (0)20 7946 0100") == 442079460100
}

test "anything but one number isn't read as one" {
  expect parse_one(each("", " ,\u{200b}", "415 555", "Main", "415 555 0100, Main")) is none
  expect parse_one("415 555 0100{each(", ", ";", "\t", "\n", " ")}415 555 0103") is none

  // The next cell or line mustn't be taken for more digits.
  expect parse_one("+44 20 7946 0100{each("\t", "\n")}12") is none
}

type Position = Int where 0 <= it <= 15

test "what can't be seen makes no difference to what's listed" (
  at: Position,
  before: Which,
  between: Which,
  after: Which,
  is_name_first: Bool,
  has_tabs: Bool,
) {
  // The last name ends with an invisible character that's part of it.
  (number, name) = ("+1 415 555 0100", each("", "Lee, Dr", "Care ❤\u{fe0f}"))
  separator = if has_tabs { "\t" } else { "," }
  for mark in marks() + ["", " "] {
    marked = "{number.first_bytes(at)}{mark}{number.bytes[at..].utf8_lossy()}"
    gap = separator + "{mark}{separator}".repeat(between)
    middle = if is_name_first { "{name}{gap}{marked}" } else { "{marked}{gap}{name}" }
    (start, end) = ("{mark}{separator}".repeat(before), "{separator}{mark}".repeat(after))
    expect parse("{start}{mark}{end}\n{start}{middle}{end}") == [(14155550100, name)]
  }
}

table Piece | text: Str {
  letter    | "a"
  space     | " "
  comma     | ","
  tab       | "\t"
  quote     | `"`
}

fn quoted(cell: Str) -> Text { `"` + cell.replace(`"`, `""`) + `"` }

test "a name that a spreadsheet has quoted is read back as it was" (
  pieces: [Piece; 5],
  is_number_quoted: Bool,
  is_name_first: Bool,
) {
  name = pieces.map(piece => piece.text).join("")
  number = if is_number_quoted { quoted("415 555 0100") } else { "415 555 0100" }
  cells = if is_name_first { [quoted(name), number] } else { [number, quoted(name)] }
  for separator in [",", ", ", " ,", "\t", `,"",`] {
    for (start, end) in [("", ""), ("\u{feff}", `,""`)] {
      expect parse("{start}{cells.join(separator)}{end}") == [(14155550100, name.trim())]
    }
  }
}

test "quotes that don't wrap a whole cell are kept as they're typed" {
  name = each(`19" or 21"`, `"A" and "B"`, `"Red" phone`, `"Lee, Dr`, `Lee, Dr"`, `a ""b""`, `"`)
  expect parse(each("415 555 0100, {name}", "{name}, 415 555 0100")) == [(14155550100, name)]
}
