// Finds what could be a phone number in other text, such as a name.
import unicode
import ./spellings { is_separator }
import ./visible { is_invisible }

// It goes from the text's byte `start` up to `end`. `dialed` has its digits in ASCII, after any +.
pub data Run { start: Size, end: Size, dialed: Text }

// Returns each run of ten or more digits, or of seven or more after a +.
pub fn find(text: Str) -> List<Run> {
  var found = List<Run>(), run = Run { start: 0, end: 0, dialed: "" }
  for (at, c) in unicode.char_indices(text) {
    if unicode.digit_value(c) is some(digit) {
      if run.dialed.is_empty() { run.start = at }
      run.end = at + c.utf8_size()
      run.dialed.add("{digit}")
    } else if not continues_a_run(c) {
      if run.is_long() { found.push(run) }
      run = Run { start: at, end: at, dialed: if c == '+' { "+" } else { "" } }
    }
  }

  if run.is_long() { found.push(run) }

  // One such as "(415) 555-0100" starts at its parenthesis.
  for edit each_run in found {
    closes_first = text[each_run.start..each_run.end].cut('(').0.has(')')
    if closes_first and text[..each_run.start].ends_with("(") { each_run.start -= 1 }
  }

  found
}

fn Run.is_long(self) -> Bool {
  if @dialed.strip_prefix("+") is some(digits) { digits.size >= 7 } else { @dialed.size >= 10 }
}

// As a constant, this spares the page from loading a table of every character.
const dashes = unicode.property_ranges("Dash") else panic("Unicode has that property")

fn continues_a_run(c: Char) -> Bool {
  is_separator(c)
    or is_invisible(c)
    or dashes.chunks(2).any(range => range[0] <= Int(c) <= range[1])
}
