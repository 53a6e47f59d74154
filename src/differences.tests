import ../share/numbers { Paperwork, Timing }
import ../share/samples { forward, march, papers, phone }
import ./plan { accepted, line_in, plan_of }

fn deeds(was: Line, line: Line) -> List<Deed> {
  between(plan_of([was]), plan_of([line]), "Closed").map(difference => difference.deed)
}

test "each change to a number's paperwork or date is recorded" {
  (waiting, dated) = (line_in(:waiting), accepted(:scheduled(march(5))))
  corrected = Line { ..waiting, paperwork: Paperwork { ..papers, account: "99-1" } }
  expect deeds(waiting, corrected) == [:resent]
  expect deeds(dated, corrected) == [:resent, :canceled(march(5), "Closed")]
  expect deeds(line_in(:rejected("No")), line_in(:rejected("Still no"))) == [:rejected("Still no")]
  expect deeds(dated, accepted(:scheduled(march(9)))) == [:scheduled(march(9))]
  expect deeds(dated, accepted(:moved(march(6)))) == [:moved(march(6))]
  expect deeds(dated, Line { ..dated, label: "Fax" }).is_empty()
}

test "a link is recorded with its kind and its direction" {
  (pair, link) = ([accepted(), accepted()], Link { ..forward(1, 0), kind: each(:forwards, :rings) })
  (apart, linked, phones) = (plan_of(pair), plan_of(pair, [link]), [phone(1), phone(0)])
  expect between(apart, linked, "") == [Difference { deed: :linked(link.kind), phones }]
  expect between(linked, apart, "") == [Difference { deed: :unlinked(link.kind), phones }]
}

test "a correction is one entry, and a date that it cancels is another" {
  timing = each(Timing.unscheduled, Timing.scheduled(march(5)))
  before = plan_of(List.filled(3, accepted(timing)), [forward(0, 1), forward(1, 0)])
  done = between(before, before.with_correction(phone(0), phone(9), Moment.epoch(), march(1)), "")
  expect done[0] == Difference { deed: :corrected, phones: [phone(0), phone(9)] }
  expect done[1..]
    == if timing is :scheduled(day) {
      [Difference { deed: :canceled(day, ""), phones: [phone(9), phone(1)] }]
    } else {
      List<Difference>()
    }
}
