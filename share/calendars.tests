fn after(day: Date, days: Int) -> Date { day.plus_days(days) else never }

// The earliest date, in the words of NOTES.md.
fn earliest(calendar: Calendar, today: Date) -> Date {
  open = today.through(after(today, 2_000))
    .filter(day => calendar.weekdays.has(day.weekday()) and not calendar.closed.has(day))
  if calendar.notice == 0 { open[0] } else { open.filter(day => day > today)[calendar.notice - 1] }
}

type Offset = Int where 0 <= it < 40

test "an open day is too soon just if it's before the earliest date" (
  weekdays: [Weekday; 4],
  closed: [Offset; 8],
  notice: Notice,
  start: Offset,
) {
  first = Date.of(2027, 12, 10) else never
  today = after(first, start)
  calendar = Calendar {
    weekdays,
    closed: closed.map(days => after(first, days)),
    notice,
    limit: none,
  }

  limit = earliest(calendar, today)
  for day in today.through(after(limit, 14)) {
    if calendar.is_open(day) { expect calendar.is_too_soon(day, today) == (day < limit) }
  }
}
