// A business's numbers and links, and the batches that they form. Each change to a Plan returns a
// new one, or fails with words for the person who asked.
part plan_calendar
part plan_corrections
part plan_dates
part plan_links
part plan_reviews

import calls
import time { Date }
import ../share/calendars { Calendar, Obstacle }
import ../share/links { Link }
import ../share/numbers { Label, Paperwork, Review, Timing }
import ../share/phones { Phone }
import ./grouping

// A plan is saved as one row, and anyone can join, so its size needs limits.
pub const max_numbers = 1_000
pub const max_links = 2_000

// `sent_at` is when the paperwork was last sent. `canceled_day` is the date that the number last
// lost, until it's given another.
pub data Line {
  label: Label,
  paperwork: Paperwork,
  sent_at: Moment,
  review: Review = :waiting,
  timing: Timing = :unscheduled,
  canceled_day: Date? = none,
}

pub fn Line.is_accepted(self) -> Bool { @review is :accepted(_) }

// The brief's two main rules are part of the type, so no code can make or save a Plan that breaks
// either of them. Each change claims that it `never panics`, which shows that it keeps them.
pub data Plan { lines: Map<Phone, Line> = Map(), links: List<Link> = [] }
  where linked_numbers_share_a_day(lines, links) and only_accepted_numbers_have_a_day(lines)

pub fn linked_numbers_share_a_day(lines: Map<Phone, Line>, links: [Link]) -> Bool {
  links.all(link => {
    lines.get(link.from) is some(from)
      and lines.get(link.to) is some(to)
      and from.timing == to.timing
  })
}

pub fn only_accepted_numbers_have_a_day(lines: Map<Phone, Line>) -> Bool {
  lines.all((_, line) => line.timing is :unscheduled or line.review is :accepted(_))
}

// Along any chain of links, every number has the first one's day, and is accepted if it has one.
pub proof fn linked_numbers_move_together(plan: Plan, chain: [Phone]) {
  require grouping.is_connected(chain, plan.links)
  claim every phone in chain {
    plan.lines.get(phone)?.timing == plan.lines.get(chain[0])?.timing
  }

  claim every phone in chain {
    if plan.lines.get(chain[0]) is some(first) and first.timing is not :unscheduled {
      plan.lines.get(phone)?.review is some(:accepted(_))
    }
  }

  prove every i in 0..chain.size {
    plan.lines.get(chain[i])?.timing == plan.lines.get(chain[0])?.timing
  }
}

// ## Batches

// `holdups` are the numbers that keep it from being scheduled.
pub data Batch { phones: List<Phone>, holdups: List<Phone>, timing: Timing }

pub fn Plan.batches(self) -> List<Batch> {
  claim every phone, _ in @lines {
    any batch in result { batch.phones.has(phone) }
  }

  claim grouping.are_apart(result.map(batch => batch.phones))
  claim every batch in result { @is_true_of(batch) }

  grouping.groups(@lines.keys(), @links).map(group => @describe(group))
}

pub fn Plan.batch_of(self, phone: Phone) -> Batch {
  claim succeeds == @lines.has(phone)
  claim if succeeds { result.phones.has(phone) and @is_true_of(result) }

  _ = @line(phone)
  @describe(grouping.group_of(phone, @links))
}

// The batch has just the numbers that are linked, names just those that aren't accepted, and has
// the day of each one. No number is in either list twice.
pub spec fn Plan.is_true_of(self, batch: Batch) -> Bool {
  batch.phones.size > 0
    and grouping.has_no_repeats(batch.phones)
    and grouping.has_no_repeats(batch.holdups)
    and grouping.is_self_contained(batch.phones, @links)
    and grouping.is_connected(batch.phones, @links)
    and (every phone in batch.phones { @lines.get(phone)?.timing == batch.timing })
    and (every phone: Phone {
      batch.holdups.has(phone)
        == (batch.phones.has(phone) and @lines.get(phone)?.review is not some(:accepted(_)))
    })
}

fn Plan.describe(self, group: [Phone]) -> Batch {
  proved require group.size > 0 and @lines.has(group[0])
  proved require grouping.is_self_contained(group, @links) and grouping.is_connected(group, @links)
  proved require grouping.has_no_repeats(group)
  claim result.phones == group and @is_true_of(result)

  proof linked_numbers_move_together(self, group)
  Batch {
    phones: group,
    holdups: group.filter(phone => not @is_accepted(phone)),
    timing: @lines.get(group[0])?.timing else never,
  }
}

pub fn Plan.is_accepted(self, phone: Phone) -> Bool {
  claim result == (@lines.get(phone)?.review is some(:accepted(_)))

  @lines.get(phone) is some(line) and line.is_accepted()
}

// ## Listing numbers

pub fn Plan.line(self, phone: Phone) -> Line {
  @lines.get(phone) else fail calls.not_found("{phones.show(phone)} isn't on the list.")
}

// A number that has been removed has only its digits.
pub fn Plan.full_name(self, phone: Phone) -> Text {
  numbers.full_name(phone, @lines.get(phone)?.label else "")
}

pub fn Plan.unmoved_line(self, phone: Phone) -> Line {
  line = @line(phone)
  if line.timing.has_moved() {
    fail calls.invalid("{phones.show(phone)} has already moved.")
  }

  line
}

pub fn Plan.with_numbers(
  self,
  entries: [(Phone, Label)],
  paperwork: Paperwork,
  now: Moment,
) -> Plan {
  spec listed = entries.map(entry => entry.0)
  claim never panics
  claim succeeds
    == (entries.all_distinct(entry => entry.0)
      and (every entry in entries { not @lines.has(entry.0) })
      and (entries.is_empty() or @lines.size + entries.size <= 1_000))
  claim if succeeds {
    result.links == @links and result.keeps_all_but(listed, self)
  }

  // A new number waits for a review, and has no date.
  claim if succeeds {
    every (phone, label) in entries {
      result.lines.get(phone)
        == Line { label, paperwork, sent_at: now, review: :waiting, timing: :unscheduled }
    }
  }

  var lines = copy @lines
  for at, (phone, label) in entries {
    // It's a valid plan after each number.
    invariant linked_numbers_share_a_day(lines, @links) and only_accepted_numbers_have_a_day(lines)
    invariant lines.size == @lines.size + at
    invariant every other: Phone {
      lines.has(other) == (@lines.has(other) or any i in 0..at { entries[i].0 == other })
    }

    if lines.has(phone) {
      fail calls.invalid("{phones.show(phone)} is already on your list.")
    }

    if lines.size >= max_numbers {
      fail calls.invalid("A business can list up to {max_numbers.with_commas()} numbers.")
    }

    lines[phone] = Line { label, paperwork, sent_at: now }
  }

  Plan { lines, links: @links }
}

pub fn Plan.with_label(self, phone: Phone, label: Label) -> Plan {
  claim never panics
  claim succeeds == @is_unmoved(phone)
  claim if succeeds {
    result.links == @links and result.keeps_all_but([phone], self)
  }

  claim if succeeds {
    result.lines.get(phone) == @lines.get(phone).map(line => Line { ..line, label })
  }

  var lines = copy @lines
  lines[phone] = Line { ..@unmoved_line(phone), label }
  Plan { lines, links: @links }
}

// Its links go with it. The other numbers keep their date, even if their batch splits.
pub fn Plan.without_number(self, phone: Phone, today: Date) -> Plan {
  claim never panics
  claim succeeds == @is_changeable(phone, today)
  claim if succeeds {
    not result.lines.has(phone) and result.keeps_all_but([phone], self)
  }

  claim if succeeds {
    result.links == @links.filter(link => link.from != phone and link.to != phone)
  }

  @check_changeable([phone], today)
  var lines = copy @lines
  lines.retain((other, _) => other != phone)
  Plan { lines, links: @links.filter(link => not link.touches(phone)) }
}

// Returns `lines` with a change made to the chosen ones.
fn edited(
  lines: Map<Phone, Line>,
  chosen: [Phone],
  change: pure fn(Line) -> Line,
) -> Map<Phone, Line> {
  claim every phone: Phone {
    result.get(phone)
      == if chosen.has(phone) { lines.get(phone).map(change) } else { lines.get(phone) }
  }

  var changed = copy lines
  for at, phone in chosen {
    invariant every other: Phone {
      changed.get(other)
        == if chosen[..at].has(other) { lines.get(other).map(change) } else { lines.get(other) }
    }

    if lines.get(phone) is some(line) { changed[phone] = change(line) }
  }

  changed
}
