// What's known about one number. A form shows the message that follows each `where`.
import time { Date }
import ./direction { isolated }
import ./phones { Phone }
import ./required_text { Detail, Reason, check_new_detail, shows_something }

pub type Label = Text where it.char_count() <= 60, "Keep the name to 60 characters."

// Its name and its digits, ready to show.
pub fn full_name(phone: Phone, label: Str) -> Text {
  if label.is_blank() { phones.show(phone) } else { "{isolated(label)} {phones.show(phone)}" }
}

pub type Note = Text where it.char_count() <= 500, "Keep the note to 500 characters."

// What the current provider checks before it lets a number go.
pub data Paperwork { provider: Detail, holder: Detail, account: Detail, note: Note = "" }

// New paperwork has to pass this too. It refuses one field at a time, in the form's order.
pub fn Paperwork.check_filled_in(self) {
  claim succeeds
    == (shows_something(@provider) and shows_something(@account) and shows_something(@holder))

  check_new_detail(@provider, "provider")
  check_new_detail(@account, "account")
  check_new_detail(@holder, "holder")
}

pub type Review = waiting | accepted(Note) | rejected(Reason)

pub type Timing = unscheduled | scheduled(Date) | moved(Date)

pub fn Timing.day(self) -> Date? {
  match self {
    :unscheduled => none
    :scheduled(day) | :moved(day) => day
  }
}

pub fn Timing.has_moved(self) -> Bool { self is :moved(_) }

// From the start of its day, a batch may have moved before a coordinator has recorded that. So its
// customer can then change nothing but names.
pub fn Timing.is_locked(self, today: Date) -> Bool { self is :scheduled(day) and day <= today }

// Whether its customer can still change more than names.
pub fn Timing.is_changeable(self, today: Date) -> Bool {
  not @has_moved() and not @is_locked(today)
}
