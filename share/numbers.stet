// What's known about one number. A form shows the message that follows each `where`.
import calls
import time { Date }
import unicode
import ./visible { shows_something }

pub type Label = Text where it.char_count() <= 60, "Keep the name to 60 characters."

pub type Detail = Text
  where says_something(it) and it.char_count() <= 100, "Fill this in, with up to 100 characters."

pub type Note = Text where it.char_count() <= 500, "Keep the note to 500 characters."

pub type Reason = Text
  where says_something(it) and it.char_count() <= 500, "Give a reason, in up to 500 characters."

// `is_blank` would let through a space that isn't ASCII. Text that's only invisible has to pass,
// since older data has some, and a decision sends back what it's about.
fn says_something(text: Str) -> Bool { not unicode.trim(text).is_empty() }

// What the current provider checks before it lets a number go.
pub data Paperwork { provider: Detail, holder: Detail, account: Detail, note: Note = "" }

// New paperwork has to pass this too. The refusal is shown as an empty field's is.
pub fn Paperwork.check_filled_in(self) {
  claim succeeds
    == (shows_something(@provider) and shows_something(@account) and shows_something(@holder))

  check_shown(@provider, "provider")
  check_shown(@account, "account")
  check_shown(@holder, "holder")
}

fn check_shown(detail: Str, field: Str) {
  if not shows_something(detail) {
    fail calls.invalid("Fill this in, with up to 100 characters.", field: field)
  }
}

// The same for a new reason.
pub fn check_reason(reason: Str) {
  claim succeeds == shows_something(reason)

  if not shows_something(reason) {
    fail calls.invalid("Give a reason, in up to 500 characters.", field: "reason")
  }
}

pub type Review = waiting | accepted(Note) | rejected(Reason)

pub type Timing = unscheduled | scheduled(Date) | moved(Date)

pub fn Timing.day(self) -> Date? {
  match self {
    :unscheduled => none
    :scheduled(day) | :moved(day) => day
  }
}

pub fn Timing.has_moved(self) -> Bool { self is :moved(_) }

// From the start of its day, a batch may have moved before a coordinator has recorded that. So its
// customer can then change nothing but names.
pub fn Timing.is_locked(self, today: Date) -> Bool { self is :scheduled(day) and day <= today }

// Whether its customer can still change more than names.
pub fn Timing.is_changeable(self, today: Date) -> Bool {
  not @has_moved() and not @is_locked(today)
}
