import ../share/samples { forward, march, papers, phone }

const later = Moment.epoch() + 1h

test "the right number takes the wrong one's place, and waits with its batch's date canceled" {
  dated = accepted(:scheduled(march(5)))
  main = Line { ..dated, label: "Main", paperwork: Paperwork { ..papers, account: "99-1" } }
  rings = Link { ..forward(2, 1), kind: :rings }
  before = plan_of([copy dated, copy main, copy dated, copy dated], [forward(1, 0), rings])
  after = before.with_correction(phone(1), phone(9), later, today: march(4))

  expect after.lines.keys() == [0, 9, 2, 3].map(phone)
  expect after.links == [forward(9, 0), Link { ..rings, to: phone(9) }]
  expect after.line(phone(9))
    == Line { label: "Main", paperwork: main.paperwork, sent_at: later, canceled_day: march(5) }
  expect timings(after) == [:unscheduled, :unscheduled, :unscheduled, :scheduled(march(5))]
  expect after.batches().map(batch => batch.holdups) == [[phone(9)], []]
}

test "the same number changes nothing, whatever its standing" {
  before = plan_of([
    each(line_in(:rejected("No")), accepted(:scheduled(march(5))), accepted(:moved(march(5)))),
  ])
  expect before.with_correction(phone(0), phone(0), later, march(each(4, 5))) == before
}

test "a number that's locked, has moved or isn't listed can't be corrected, nor to one that's listed" {
  before = plan_of([accepted(:scheduled(march(5))), accepted(:moved(march(4))), line_in(:waiting)])
  for (wrong, right, reason) in [
    (0, 9, "is locked"),
    (1, 9, "has already moved"),
    (8, 9, "isn't on the list"),
    (2, 1, "(415) 555-0101 is already on your list"),
  ] {
    expect before.with_correction(phone(wrong), phone(right), later, march(5)) fails e
      and e.message.contains(reason)
  }
}
