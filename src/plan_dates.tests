import ../share/samples { forward, march, phone }

// Picks a date in a calendar that refuses nothing.
fn Plan.picked(self, chosen: [Phone], day: Date, today: Date) -> Plan {
  @with_date(chosen, day, today, calendars.always_open, load: 0)
}

// A chain of three numbers, and a fourth by itself.
fn chain_and_spare(timing: Timing) -> Plan {
  plan_of(List.filled(4, accepted(timing)), [forward(0, 1), forward(2, 1)])
}

test "a date for one number is a date for its whole batch, and for no other" {
  dated = chain_and_spare(:unscheduled).picked([phone(each(0..3))], march(5), today: march(1))
  expect timings(dated) == List.filled(3, Timing.scheduled(march(5))) + [:unscheduled]
}

test "a batch can't be scheduled while even a distant number isn't accepted" {
  lines = [accepted(), accepted(), line_in(each(:waiting, :rejected("No")))]
  held_up = plan_of(lines, [forward(0, 1), forward(1, 2)])
  expect held_up.picked([phone(0)], march(5), march(1)) fails e
    and e.message == "That batch is held up by (415) 555-0102, which isn't accepted."
}

test "a date is from today to a year ahead" {
  (ready, today) = (plan_of([accepted()]), march(2))
  _ = ready.picked([phone(0)], today.plus_days(each(0, 365)) else never, today)
  expect ready.picked([phone(0)], march(1), today) fails e and e.message == "That date has passed."
  expect ready.picked([phone(0)], today.plus_days(366) else never, today) fails e
    and e.message == "Pick a date within a year."
}

test "a canceled date is remembered until there's another" {
  canceled = chain_and_spare(:scheduled(march(5))).without_date([phone(2)])
  expect timings(canceled) == List.filled(3, Timing.unscheduled) + [:scheduled(march(5))]
  expect canceled.line(phone(0)).canceled_day == march(5)
  expect canceled.picked([phone(1)], march(9), march(1)).line(phone(0)).canceled_day is none
}

test "a move is recorded for the whole batch, on a day from its date up to today" {
  due = chain_and_spare(:scheduled(march(5)))
  day = march(each(5, 6, 7))
  expect timings(due.with_move([phone(0)], day, today: march(7)))
    == List.filled(3, Timing.moved(day)) + [:scheduled(march(5))]

  expect due.with_move([phone(0)], march(5), march(4)) fails e and e.message.contains("isn't due")
  expect due.with_move([phone(0)], march(4), march(7)) fails e and e.message.contains("before")
  expect due.with_move([phone(0)], march(8), march(7)) fails e and e.message.contains("hasn't come")
  expect chain_and_spare(:unscheduled).with_move([phone(0)], march(5), march(5)) fails e
    and e.message == "That batch has no date."
}

test "a move is final" {
  moved = chain_and_spare(:moved(march(5)))
  expect moved.picked([phone(0)], march(9), march(7)) fails e
    and e.message.contains("already moved")
  expect moved.without_date([phone(0)]) fails _
  expect moved.with_move([phone(0)], march(6), march(7)) fails _
}
