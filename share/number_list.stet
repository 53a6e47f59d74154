// Reads a list of numbers that someone has typed, or pasted from a spreadsheet.
import calls
import unicode
import ./numbers { Label }
import ./phones { Phone }
import ./visible { shows_something }

// Each line has a number, and may have a name on either side of it, past a comma or a tab.
pub fn parse(text: Str) -> List<(Phone, Label)> {
  var entries = List<(Phone, Label)>(), seen = Set<Phone>()
  for index, line in text.lines() {
    cells = cells_of(line) else continue
    (phone, name) = split(cells) else fail problem(
      index,
      "has no whole number. Write it as “415 555 0100, Front desk”, or start it with + and its country's code",
    )
    if has_another(name, phone) {
      fail problem(index, "has more than one number. Give each a line of its own")
    }

    words = without_empty_ends(name) else ""
    label =
      Label.of(unicode.trim(words)) else fail problem(index, "has a name of over 60 characters")
    if seen.has(phone) { fail problem(index, "repeats {phones.show(phone)}") }
    seen.add(phone)
    entries.push((phone, label))
  }

  if entries.is_empty() {
    fail calls.invalid("Enter at least one number.", field: "list")
  }

  entries
}

// Reads what would be a list of one number with no name.
pub fn parse_one(text: Str) -> Phone? {
  [only] = text.lines().filter_map(line => cells_of(line)) else return none
  phones.parse(only)
}

fn cells_of(line: Str) -> Text? { without_empty_ends(line.replace("\t", ",")) }

// Returns none if every cell is empty.
fn without_empty_ends(line: Str) -> Text? {
  cells = line.split(',').list()
  first = try cells.find_where(cell => shows_something(cell))
  last = try cells.find_last_where(cell => shows_something(cell))
  cells[first..last + 1].join(",")
}

fn split(line: Str) -> (Phone, Text)? {
  (first, after_first) = line.cut(',')
  if phones.parse(first) is some(phone) { return (phone, Text(after_first else "")) }
  (before_last, last) = line.cut_last(',')
  (try phones.parse(try last), Text(before_last))
}

// A number that was taken for part of a name would be left behind when the others move.
fn has_another(name: Str, listed: Phone) -> Bool {
  phones.runs_in(name).any(run => phones.parse(run.dialed) != listed)
}

fn problem(index: Size, words: Str) -> calls.CallError {
  calls.invalid("Line {index + 1} {words}.", field: "list")
}
