// Reads a list of numbers that someone has typed, or pasted from a spreadsheet.
import calls
import unicode
import ./digit_runs
import ./numbers { Label }
import ./phones { Phone }
import ./spellings
import ./visible { without_invisible }

// Each line has a number, and may have a name on either side of it, past a comma or a tab.
pub fn parse(text: Str) -> List<(Phone, Label)> {
  var entries = List<(Phone, Label)>(), seen = Set<Phone>()
  for index, line in text.lines() {
    cells = cells_of(line)
    if cells.is_empty() { continue }
    (phone, name) = split(cells) else fail problem(
      index,
      "has no whole number. Write it as “415 555 0100, Front desk”, or start it with + and its country's code",
    )
    if has_another(name, phone) {
      fail problem(index, "has more than one number. Give each a line of its own")
    }

    label =
      Label.of(unicode.trim(name)) else fail problem(index, "has a name of over 60 characters")
    if seen.has(phone) { fail problem(index, "repeats {phones.show(phone)}") }
    seen.add(phone)
    entries.push((phone, label))
  }

  if entries.is_empty() {
    fail calls.invalid("Enter at least one number.", field: "list")
  }

  entries
}

// Reads what would be a list of one number with no name.
pub fn parse_one(text: Str) -> Phone? { spellings.parse(try only_cell(text)) }

// Returns none unless the text is a list with just one cell that isn't empty.
pub fn only_cell(text: Str) -> Text? {
  [only] = text.lines().flat_map(line => cells_of(line)) else return none
  only
}

const separators = ascii_set(",\t")

// Leaves out the empty cells at either end.
fn cells_of(line: Str) -> List<Text> {
  var cells = List<Text>(), rest = line
  loop {
    (cell, after) = cut_quoted(rest) else cut_plain(rest)
    cells.push(cell)
    rest = after else break
  }

  without_empty_ends(cells)
}

// Returns the first cell, and what follows its separator.
fn cut_plain(text: Str) -> (Text, Str?) {
  (cell, after) = text.cut_in(separators)
  (Text(cell), after)
}

// The same, if that cell is wrapped in double quotes.
fn cut_quoted(text: Str) -> (Text, Str?)? {
  (opening, _) = text.cut_in(separators)
  (before, some(_)) = opening.cut('"') else return none
  if not is_empty(before) { return none }
  var inside = "", rest = try text.cut('"').1
  loop {
    (part, after_quote) = rest.cut('"')
    inside.add(part)
    rest = try after_quote
    rest = rest.strip_prefix(`"`) else break
    inside.add(`"`)
  }

  (closing, after) = rest.cut_in(separators)
  if not is_empty(closing) { return none }
  ("{without_invisible(before)}{inside}{without_invisible(closing)}", after)
}

fn is_empty(cell: Str) -> Bool { unicode.trim(without_invisible(cell)).is_empty() }

fn without_empty_ends(cells: [Text]) -> List<Text> {
  first = cells.find_where(cell => not is_empty(cell)) else return []
  last = cells.find_last_where(cell => not is_empty(cell)) else return []
  copy cells[first..last + 1]
}

// Returns a line's number and its name.
fn split(cells: [Text]) -> (Phone, Text)? {
  last = cells.size - 1
  if spellings.parse(cells[0]) is some(phone) { return (phone, name_of(cells[1..])) }
  (try spellings.parse(cells[last]), name_of(cells[..last]))
}

fn name_of(cells: [Text]) -> Text { without_empty_ends(cells).join(",") }

// A number that was taken for part of a name would be left behind when the others move.
fn has_another(name: Str, listed: Phone) -> Bool {
  digit_runs.find(name).any(run => spellings.parse(run.dialed) != listed)
}

fn problem(index: Size, words: Str) -> calls.CallError {
  calls.invalid("Line {index + 1} {words}.", field: "list")
}
