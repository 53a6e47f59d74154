import ../share/samples { forward, march, papers, phone }

// A scheduled pair, and a third number that's scheduled by itself.
fn scheduled_plan() -> Plan {
  plan_of(List.filled(3, accepted(:scheduled(march(5)))), [forward(0, 1)])
}

test "rejecting one number cancels its batch's date, and no other" {
  rejected = scheduled_plan().with_review([phone(1)], :rejected("Wrong name"))
  expect timings(rejected) == [:unscheduled, :unscheduled, :scheduled(march(5))]
  expect rejected.batch_of(phone(0)).holdups == [phone(1)]

  // The customer may have made other plans by then.
  expect rejected.with_review([phone(1)], :accepted("")).batch_of(phone(0)).timing is :unscheduled
}

test "new paperwork has to be accepted again" {
  (corrected, now) = (Paperwork { ..papers, account: "88-205" }, march(2).start_of_day())
  resent = scheduled_plan().with_paperwork([phone(0)], corrected, now, march(2))
  expect timings(resent) == [:unscheduled, :unscheduled, :scheduled(march(5))]
  expect resent.line(phone(0))
    == Line { label: "", paperwork: corrected, sent_at: now, canceled_day: march(5) }
  expect resent.line(phone(1)).paperwork == papers and resent.is_accepted(phone(1))
}

test "the paperwork of a number that has moved can't be reviewed or changed" {
  moved = plan_of([accepted(:moved(march(5)))])
  expect moved.with_review([phone(0)], each(:accepted("Late"), :rejected("Late"))) fails _
  expect moved.with_paperwork([phone(0)], papers, Moment.epoch(), march(5)) fails _
}
