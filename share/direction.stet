// Text that someone has typed can run from right to left, and would then take its neighbors along.
import unicode
import ./digit_runs
import ./visible { is_control }

// Returns the text as it should be shown, on a screen or in a mail, where it can't reorder anything
// around it. Pass it just what was typed, and not a sentence that has some of that in it.
pub fn isolated(typed: Str) -> Text {
  plain = unicode.split_where(typed, sets_direction).join("")
  if not plain.char_list().any(runs_right_to_left) { return plain }

  // The end of a paragraph would end the isolate too.
  line = unicode.split_where(plain, c => is_control(c) or c is '\u{2028}' | '\u{2029}').join(" ")

  // Among such letters, a number's groups of digits would run from right to left as well.
  var shown = "", at: Size = 0
  for run in digit_runs.find(line) {
    shown.add("{line[at..run.start]}{left_to_right}{line[run.start..run.end]}{end}")
    at = run.end
  }

  "{own_direction}{shown}{line[at..]}{end}"
}

// Unicode's marks that start and end an isolate.
const own_direction = "\u{2068}"
const left_to_right = "\u{2066}"
const end = "\u{2069}"

// These can reverse digits or end an isolate early. The left-to-right mark can do neither.
fn sets_direction(c: Char) -> Bool {
  c is '\u{61c}' | '\u{200f}' | '\u{202a}'..='\u{202e}' | '\u{2066}'..='\u{2069}'
}

// The blocks that Unicode keeps for such scripts.
fn runs_right_to_left(c: Char) -> Bool {
  c is '\u{590}'..='\u{8ff}' | '\u{fb1d}'..='\u{fdff}' | '\u{fe70}'..='\u{fefe}'
    or c is '\u{10800}'..='\u{10fff}' | '\u{1e800}'..='\u{1efff}'
}
