// The provider's calendar, which says when numbers can move. A form shows the message that follows
// each `where`.
import json { Json }
import time { Date }

// From 1 for Monday to 7 for Sunday.
pub type Weekday = Int where 1 <= it <= 7

pub type Weekdays = List<Weekday> where 1 <= it.size <= 7, "Choose at least one weekday."

pub const max_closed_dates = 200

pub type ClosedDates = List<Date> where it.size <= max_closed_dates, "Close up to 200 dates."
pub type Notice = Int where 0 <= it <= 30, "Enter from 0 to 30 open days."
pub type Limit = Int where 1 <= it <= 100_000, "Enter from 1 to 100,000 numbers, or leave it empty."

// `notice` is in open days, and `limit` is the daily limit on how many numbers may move.
pub data Calendar { weekdays: Weekdays, closed: ClosedDates, notice: Notice, limit: Limit? }

// An admin sees and sets all of it.
pub Calendar is Json

pub const always_open = Calendar {
  weekdays: [1, 2, 3, 4, 5, 6, 7],
  closed: [],
  notice: 0,
  limit: none,
}

pub fn Calendar.is_open(self, day: Date) -> Bool {
  @weekdays.has(day.weekday()) and not @closed.has(day)
}

// Of an open day that hasn't passed, this says whether it's before the earliest date.
pub fn Calendar.is_too_soon(self, day: Date, today: Date) -> Bool {
  claim never panics
  claim terminates
  claim result == (@open_days(today.day_number() + 1, day.day_number() + 1) < @notice)

  var found = 0
  for number in today.day_number() + 1..day.day_number() + 1 {
    if found == @notice { return false }
    if @is_open(Date.from_day_number(number)) { found += 1 }
  }

  found < @notice
}

// How many days are open, from the day with the number `start` to the one before `end`.
pub spec fn Calendar.open_days(self, start: Int, end: Int) -> Int {
  range_list(start, end)
    .count(n => time.DayNumber.of(n) is some(number) and @is_open(Date.from_day_number(number)))
}

pub fn Calendar.is_over_limit(self, load: Int) -> Bool { @limit is some(limit) and load > limit }

// Why some numbers can't be given a day.
pub table Obstacle | words: Str {
  closed           | "closed"
  too_soon         | "too soon"
  full             | "full"
}
