// Shows that the changes to a plan keep the rules. Listing and renaming need no lemma.
part of plan_rules

pub proof fn linking_is_allowed(
  before: Plan,
  link: Link,
  today: Date,
  calendar: Calendar,
  load: Size,
  after: Plan,
) {
  require before.with_link(link, today, calendar, load) returns linked and identical(linked, after)
  claim allow(before, after, true) and allow_on(before, after, today, calendar, true)

  // Only the joined batch changes, and none of it has moved.
  joined = grouping.group_of(link.from, before.links + [link])
  prove after.keeps_all_but(joined, before)
  prove every phone, line in before.lines { line.timing is not :moved(_) or not joined.has(phone) }

  prove only_adds_a_link(before, after)
  prove every phone, line in after.lines {
    line.timing is not :moved(_) or before.lines.get(phone) == line
  }

  prove every phone, line in before.lines {
    line.timing is not :moved(_) or after.lines.get(phone) == line
  }

  prove every phone, line in after.lines {
    before.timing_of(phone) == line.timing
      or line.timing is :unscheduled
      or (line.timing is :scheduled(day)
        and day >= today
        and calendar.is_open(day)
        and not calendar.is_too_soon(day, today))
  }

  prove picks_no_past_date(before, after, today) and moves_only_when_due(before, after, today)
  prove follows_calendar(before, after, today, calendar)

  filter_join(
    before.links,
    [link],
    other => has_moved(before, other.from) or has_moved(before, other.to),
  )
  prove moved_links(after.links, before) == moved_links(before.links, before)

  filter_join(
    before.links,
    [link],
    other => is_locked(before, other.from, today) or is_locked(before, other.to, today),
  )
  lock_is_kept(before, joined, today, after)
}

pub proof fn unlinking_is_allowed(before: Plan, link: Link, today: Date, after: Plan) {
  require before.without_link(link, today) returns unlinked and identical(unlinked, after)
  claim allow(before, after, true)
  claim every calendar: Calendar { allow_on(before, after, today, calendar, true) }

  prove every other in before.links { after.links.has(other) == (other != link) }
  prove only_removes_a_link(before, after)  // So it's no side effect.

  filter_keeps_locked_and_moved_links(before.links, before, today, other => other != link)
  lock_is_kept(before, [], today, after)  // No number changes.
}

pub proof fn removing_is_allowed(before: Plan, phone: Phone, today: Date, after: Plan) {
  require before.without_number(phone, today) returns removed and identical(removed, after)
  claim allow(before, after, true)
  claim every calendar: Calendar { allow_on(before, after, today, calendar, true) }

  prove only_removes_numbers(before, after)

  filter_keeps_locked_and_moved_links(
    before.links,
    before,
    today,
    link => link.from != phone and link.to != phone,
  )
  lock_is_kept(before, [phone], today, after)
}

pub proof fn correcting_is_allowed(
  before: Plan,
  wrong: Phone,
  right: Phone,
  now: Moment,
  today: Date,
  after: Plan,
) {
  require before.with_correction(wrong, right, now, today) returns corrected
    and identical(corrected, after)
  claim allow(before, after, true)
  claim every calendar: Calendar { allow_on(before, after, today, calendar, true) }

  if right == wrong { return }
  around = grouping.with_linked([wrong], before.links)
  prove every phone in around { before.is_changeable(phone, today) }
  prove every phone, line in after.lines {
    if phone == right {
      before.lines.get(phone) is none
        and before.lines.get(wrong) is some(was)
        and (line.label, line.paperwork) == (was.label, was.paperwork)
        and line.review is :waiting
        and line.timing is :unscheduled
    } else {
      before.lines.get(phone) is some(was)
        and (line == was
          or (around.has(phone)
            and line == Line { ..was, timing: :unscheduled, canceled_day: line.canceled_day }))
    }
  }

  prove every phone, line in before.lines {
    after.lines.get(phone) == line
      or (before.is_changeable(phone, today) and (phone == wrong or after.lines.has(phone)))
  }

  prove before.lines.keys().first_where(phone => not after.lines.has(phone)) == wrong
  prove after.lines.keys().first_where(phone => not before.lines.has(phone)) == right
  prove only_corrects_a_number(before, after)
  prove new_paperwork_waits(before, after) and leaves_coordinators_decisions(before, after)

  same_locked_and_moved_links(before.links, after.links, before, today)
  prove keeps_what_has_moved(before, after)
  prove only_renames_what_is_locked(before, after, today)
}

pub proof fn reviewing_is_allowed(before: Plan, chosen: [Phone], review: Review, after: Plan) {
  require before.with_review(chosen, review) returns reviewed and identical(reviewed, after)
  claim allow(before, after, false)
  claim every today: Date {
    every calendar: Calendar { allow_on(before, after, today, calendar, false) }
  }

  prove new_paperwork_waits(before, after)
  prove keeps_what_has_moved(before, after)
  prove leaves_customers_choices(before, after)
}

// A change that reaches only changeable numbers leaves the locked ones alone.
pub proof fn lock_is_kept(before: Plan, changed: [Phone], today: Date, after: Plan) {
  require every phone in changed { before.is_changeable(phone, today) }
  require after.keeps_all_but(changed, before)
  require locked_links(after.links, before, today) == locked_links(before.links, before, today)
  claim only_renames_what_is_locked(before, after, today)
}

proof fn filter_keeps_locked_and_moved_links(
  links: [Link],
  plan: Plan,
  today: Date,
  keep: fn(Link) -> Bool,
) {
  require every link in links {
    keep(link) or (plan.is_changeable(link.from, today) and plan.is_changeable(link.to, today))
  }

  claim moved_links(links.filter(keep), plan) == moved_links(links, plan)
  claim locked_links(links.filter(keep), plan, today) == locked_links(links, plan, today)

  if links.size > 0 {
    filter_keeps_locked_and_moved_links(links[..links.size - 1], plan, today, keep)
  }
}

// Swapping links for others changes none that's locked or has moved, if neither side has one.
proof fn same_locked_and_moved_links(links: [Link], others: [Link], plan: Plan, today: Date) {
  require links.size == others.size
  require every i in 0..links.size {
    links[i] == others[i]
      or not (is_locked_or_moved(plan, links[i], today)
        or is_locked_or_moved(plan, others[i], today))
  }

  claim moved_links(others, plan) == moved_links(links, plan)
  claim locked_links(others, plan, today) == locked_links(links, plan, today)

  if links.size > 0 {
    same_locked_and_moved_links(links[..links.size - 1], others[..links.size - 1], plan, today)
  }
}

spec fn is_locked_or_moved(plan: Plan, link: Link, today: Date) -> Bool {
  has_moved(plan, link.from)
    or has_moved(plan, link.to)
    or is_locked(plan, link.from, today)
    or is_locked(plan, link.to, today)
}
