// Shows that the changes which edit a plan's links keep the rules. The others need no lemma.
part of plan_rules

pub proof fn linking_is_allowed(before: Plan, link: Link, today: Date, after: Plan) {
  require before.with_link(link, today) returns linked and identical(linked, after)
  claim allow(before, after, true) and allow_on(before, after, today, true)

  // Only the joined batch changes, and none of it has moved.
  joined = grouping.group_of(link.from, before.links + [link])
  prove after.keeps_all_but(joined, before)
  prove every phone, line in before.lines { line.timing is not :moved(_) or not joined.has(phone) }

  prove only_adds_a_link(before, after)
  prove every phone, line in after.lines {
    line.timing is not :moved(_) or before.lines.get(phone) == line
  }

  prove every phone, line in before.lines {
    line.timing is not :moved(_) or after.lines.get(phone) == line
  }

  prove every phone, line in after.lines {
    before.timing_of(phone) == line.timing
      or line.timing is :unscheduled
      or (line.timing is :scheduled(day) and day >= today)
  }

  prove picks_no_past_date(before, after, today) and moves_only_when_due(before, after, today)

  filter_join(
    before.links,
    [link],
    other => has_moved(before, other.from) or has_moved(before, other.to),
  )
  prove moved_links(after.links, before) == moved_links(before.links, before)
}

pub proof fn unlinking_is_allowed(before: Plan, link: Link, after: Plan) {
  require before.without_link(link) returns unlinked and identical(unlinked, after)
  claim allow(before, after, true)

  prove every other in before.links { after.links.has(other) == (other != link) }
  prove only_removes_a_link(before, after)

  filter_keeps_moved_links(before.links, before, other => other != link)
}

pub proof fn removing_is_allowed(before: Plan, phone: Phone, after: Plan) {
  require before.without_number(phone) returns removed and identical(removed, after)
  claim allow(before, after, true)

  filter_keeps_moved_links(before.links, before, link => link.from != phone and link.to != phone)
}

proof fn filter_keeps_moved_links(links: [Link], plan: Plan, keep: fn(Link) -> Bool) {
  require every link in links {
    keep(link) or not (has_moved(plan, link.from) or has_moved(plan, link.to))
  }

  claim moved_links(links.filter(keep), plan) == moved_links(links, plan)

  if links.size > 0 {
    filter_keeps_moved_links(links[..links.size - 1], plan, keep)
  }
}
