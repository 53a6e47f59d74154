import ../share/samples { forward, march, papers, phone }

// Other tests use these helpers too.
pub fn line_in(review: Review, timing: Timing = :unscheduled) -> Line {
  Line { label: "", paperwork: papers, sent_at: Moment.epoch(), review, timing }
}

pub fn accepted(timing: Timing = :unscheduled) -> Line { line_in(:accepted(""), timing) }

// The lines are numbered from 0.
pub fn plan_of(lines: [Line], links: List<Link> = []) -> Plan {
  Plan { lines: numbered(lines), links }
}

fn numbered(lines: [Line]) -> Map<Phone, Line> {
  var found = Map<Phone, Line>()
  for n, line in lines { found[phone(n)] = line }
  found
}

pub fn timings(plan: Plan) -> List<Timing> { plan.lines.values().map(line => line.timing) }

test "a batch is held up by just its own numbers that aren't accepted" {
  lines = [accepted(), line_in(:waiting), accepted(), line_in(:rejected("No")), accepted()]
  expect plan_of(lines, [forward(0, 2), forward(3, 2)]).batches() == [
    Batch { phones: [phone(0), phone(2), phone(3)], holdups: [phone(3)], timing: :unscheduled },
    Batch { phones: [phone(1)], holdups: [phone(1)], timing: :unscheduled },
    Batch { phones: [phone(4)], holdups: [], timing: :unscheduled },
  ]
  expect Plan {}.batches().is_empty()
}

test "a plan can't have linked numbers on different days, or a day for one that isn't accepted" {
  first = accepted(:scheduled(march(5)))
  other = accepted(each(:unscheduled, :scheduled(march(6)), :moved(march(5))))
  expect not linked_numbers_share_a_day(numbered([copy first, other]), [forward(0, 1)])
  expect not linked_numbers_share_a_day(numbered([first]), [forward(0, 1)])

  unready = line_in(each(:waiting, :rejected("No")), each(:scheduled(march(5)), :moved(march(5))))
  expect not only_accepted_numbers_have_a_day(numbered([unready]))
}

test "a number is listed once, and a list has a limit" {
  expect plan_of([accepted()]).with_numbers([(phone(0), "")], papers, Moment.epoch()) fails e
    and e.message == "(415) 555-0100 is already on your list."

  nearly_full = plan_of(List.filled(999, accepted()))
  full = nearly_full.with_numbers([(phone(999), "")], papers, Moment.epoch())
  expect full.with_numbers([(phone(1000), "")], papers, Moment.epoch()) fails e
    and e.message == "A business can list up to 1,000 numbers."
}

test "removing the middle of a chain splits its batch, and both parts keep the date" {
  chain = plan_of(List.filled(3, accepted(:scheduled(march(5)))), [forward(0, 1), forward(1, 2)])
  left = chain.without_number(phone(1), today: march(4))
  expect left.batches().map(batch => batch.phones) == [[phone(0)], [phone(2)]]
  expect timings(left) == [:scheduled(march(5)), :scheduled(march(5))]
}

test "a number that has moved can't be renamed or removed" {
  moved = plan_of([accepted(:moved(march(5)))])
  expect moved.with_label(phone(0), "Fax") fails e
    and e.message == "(415) 555-0100 has already moved."
  expect moved.without_number(phone(0), march(5)) fails _
}
