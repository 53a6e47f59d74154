import ../share/samples { forward, march, phone }

// Adds a link in a calendar that refuses nothing.
fn Plan.linked(self, link: Link, today: Date) -> Plan {
  @with_link(link, today, calendars.always_open, load: 0)
}

// Links the ends of two pairs, and returns what becomes of all four numbers. Today is March 3.
fn join_pairs(first: [Line], second: [Line]) -> List<Timing> {
  pairs = plan_of(first + second, [forward(0, 1), forward(2, 3)])
  timings(pairs.linked(each(forward(1, 2), forward(2, 1)), today: march(3)))
}

fn ready_pair(timing: Timing) -> List<Line> { List.filled(2, accepted(timing)) }

fn all_four(timing: Timing) -> List<Timing> { List.filled(4, timing) }

test "a link to an unready number cancels the date, even if that's through an accepted one" {
  unready = line_in(each(:waiting, :rejected("No")))
  held_up = each([copy unready, accepted()], [accepted(), copy unready])
  expect join_pairs(ready_pair(:scheduled(march(5))), held_up) == all_four(:unscheduled)
}

test "a ready batch joins the other's date" {
  coming = Timing.scheduled(march(each(4, 5)))
  expect join_pairs(ready_pair(coming), ready_pair(:unscheduled)) == all_four(coming)
}

test "no link joins a batch whose day has come, even to one that has the same day" {
  due = Timing.scheduled(march(each(2, 3)))
  other = each(due, :unscheduled, :scheduled(march(9)))
  expect join_pairs(ready_pair(due), ready_pair(other)) fails e and e.message.contains("is locked")
}

test "two batches keep a date that they share, and lose two that differ" {
  timing = Timing.scheduled(march(each(4, 5)))
  expect join_pairs(ready_pair(timing), ready_pair(timing)) == all_four(timing)
  expect join_pairs(ready_pair(timing), ready_pair(:scheduled(march(9)))) == all_four(:unscheduled)
}

test "a link has to be new, and between two listed numbers that haven't moved" {
  rings = Link { from: phone(0), kind: :rings, to: phone(1) }
  plan = plan_of([accepted(), accepted(), accepted(:moved(march(1)))], [forward(0, 1), rings])
  for (link, message) in [
    (forward(0, 0), "Choose two different numbers."),
    (forward(0, 1), "You've already noted that link."),
    (Link { from: phone(1), kind: :rings, to: phone(0) }, "You've already noted that link."),
    (forward(0, 2), "(415) 555-0102 has already moved."),
    (forward(2, 0), "(415) 555-0102 has already moved."),
    (forward(0, 3), "(415) 555-0103 isn't on the list."),
  ] {
    expect plan.linked(link, march(3)) fails e and e.message == message
  }

  expect plan.linked(forward(1, 0), march(3)).links.size == 3
}

test "links have a limit" {
  full =
    plan_of(List.filled(100, accepted()), List.filled_by(2_000, n => forward(n / 50, 50 + n % 50)))
  expect full.linked(forward(0, 1), march(3)) fails e
    and e.message == "A business can note up to 2,000 links."
}

test "removing a link splits a batch only if nothing else joins it, and keeps the date" {
  (timing, today) = (Timing.scheduled(march(5)), march(3))
  ring = plan_of(List.filled(3, accepted(timing)), [forward(0, 1), forward(1, 2), forward(2, 0)])
  chain = ring.without_link(forward(2, 0), today)
  expect chain.batches().size == 1
  expect chain.without_link(forward(0, 1), today).batches().map(batch => batch.timing)
    == [timing, timing]
  expect chain.without_link(forward(2, 0), today) fails e and e.kind is :not_found
  expect plan_of(ready_pair(:moved(march(1))), [forward(0, 1)])
    .without_link(forward(0, 1), today) fails _
}
