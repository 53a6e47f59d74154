// The provider's calendar, which says when numbers can move. A form shows the message that follows
// each `where`.
import json { Json }
import time { Date }

// From 1 for Monday to 7 for Sunday.
pub type Weekday = Int where 1 <= it <= 7

pub type Weekdays = List<Weekday> where 1 <= it.size <= 7, "Choose at least one weekday."

pub const max_closed_dates = 200

pub type ClosedDates = List<Date> where it.size <= max_closed_dates, "Close up to 200 dates."
pub type Notice = Int where 0 <= it <= 30, "Enter from 0 to 30 open days."
pub type Limit = Int where 1 <= it <= 100_000, "Enter from 1 to 100,000 numbers, or leave it empty."

// `notice` is in open days, and `limit` is the most numbers that may move on one day.
pub data Calendar { weekdays: Weekdays, closed: ClosedDates, notice: Notice, limit: Limit? }

// An admin sees and sets all of it.
pub Calendar is Json

pub const always_open =
  Calendar { weekdays: [1, 2, 3, 4, 5, 6, 7], closed: [], notice: 0, limit: none }
