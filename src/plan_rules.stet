// How a saved plan may change. `State.rules` holds every mutation to these. They compare the plan
// before and after, and share no code with the changes that they judge but src/grouping.stet,
// which is proved, and the calendar's own tests of a day.
part plan_rules_proofs

import time { Date }
import ../share/calendars { Calendar }
import ../share/links { Link }
import ../share/numbers { Paperwork, Review }
import ../share/phones { Phone }
import ../share/required_text { shows_something }
import ./grouping
import ./plan { Line, Plan }

// The rules that are proved of the store and hold on any day, for the customer or else for a
// coordinator.
pub spec fn allow(before: Plan, after: Plan, is_customer: Bool) -> Bool {
  new_paperwork_waits(before, after)
    and links_change_by_themselves(before, after)
    and keeps_what_has_moved(before, after)
    and if is_customer {
      leaves_coordinators_decisions(before, after)
    } else {
      leaves_customers_choices(before, after)
    }
}

pub spec fn allow_on(
  before: Plan,
  after: Plan,
  today: Date,
  calendar: Calendar,
  is_customer: Bool,
) -> Bool {
  picks_no_past_date(before, after, today)
    and follows_calendar(before, after, today, calendar)
    and moves_only_when_due(before, after, today)
    and (not is_customer or only_renames_what_is_locked(before, after, today))
}

// Whether each number that's there afterward passes. It has no old line if it's new.
fn all_lines(before: Plan, after: Plan, rule: fn(Line?, Line) -> Bool) -> Bool {
  after.lines.all((phone, line) => rule(before.lines.get(phone), line))
}

// ## Who may change what

pub fn leaves_customers_choices(before: Plan, after: Plan) -> Bool {
  after.links == before.links
    and before.lines.all((phone, _) => after.lines.has(phone))
    and all_lines(before, after, (old_line, line) => {
      old_line is some(was)
        and (line.label, line.paperwork) == (was.label, was.paperwork)
        and (line.timing is not :scheduled(_) or line.timing == was.timing)
    })
}

pub fn leaves_coordinators_decisions(before: Plan, after: Plan) -> Bool {
  all_lines(before, after, (old_line, line) => {
    (line.review is :waiting or old_line?.review == line.review)
      and (line.timing is not :moved(_) or old_line?.timing == line.timing)
  })
}

// ## Paperwork

pub fn new_paperwork_waits(before: Plan, after: Plan) -> Bool {
  all_lines(before, after, (old_line, line) => {
    line.review is :waiting or old_line?.paperwork == line.paperwork
  })
}

// ## Links

// A link that was lost would let its numbers move on different days, and one could be lost along
// with a number. So neither may come about as a side effect of some other change.
pub fn links_change_by_themselves(before: Plan, after: Plan) -> Bool {
  if before.lines.any((phone, _) => not after.lines.has(phone)) {
    return only_removes_numbers(before, after) or only_corrects_a_number(before, after)
  }

  after.links == before.links
    or only_adds_a_link(before, after)
    or only_removes_a_link(before, after)
}

fn only_removes_numbers(before: Plan, after: Plan) -> Bool {
  all_lines(before, after, (old_line, line) => old_line == line)
    and after.links
      == before.links.filter(link => after.lines.has(link.from) and after.lines.has(link.to))
}

// One number takes another's name, paperwork and links. The rest of its batch may lose its date.
fn only_corrects_a_number(before: Plan, after: Plan) -> Bool {
  wrong = before.lines.keys().first_where(phone => not after.lines.has(phone)) else return false
  right = after.lines.keys().first_where(phone => not before.lines.has(phone)) else return false
  batch = grouping.with_linked([wrong], before.links)
  before.lines.all((phone, _) => phone == wrong or after.lines.has(phone))
    and after.links == before.links.map(link => Link {
      from: if link.from == wrong { right } else { link.from },
      kind: link.kind,
      to: if link.to == wrong { right } else { link.to },
    })
    and after.lines.all((phone, line) => if phone == right {
      before.lines.get(wrong) is some(was)
        and (line.label, line.paperwork, line.review) == (was.label, was.paperwork, :waiting)
    } else {
      before.lines.get(phone) is some(was)
        and (line == was
          or (batch.has(phone)
            and line == Line { ..was, timing: :unscheduled, canceled_day: line.canceled_day }))
    })
}

// The new link may change the date of the batch that it's in.
fn only_adds_a_link(before: Plan, after: Plan) -> Bool {
  after.links.size == before.links.size + 1
    and after.links[..before.links.size] == before.links
    and all_lines(before, after, (old_line, line) => {
      old_line is some(was)
        and line == Line { ..was, timing: line.timing, canceled_day: line.canceled_day }
    })
    and only_changes_batch_of(after.links[before.links.size].from, before, after)
}

fn only_changes_batch_of(member: Phone, before: Plan, after: Plan) -> Bool {
  batch = grouping.group_of(member, after.links)
  after.lines.all((phone, line) => before.lines.get(phone) == line or batch.has(phone))
}

fn only_removes_a_link(before: Plan, after: Plan) -> Bool {
  removed = before.links.first_where(link => not after.links.has(link)) else return false
  after.lines == before.lines and after.links == before.links.filter(link => link != removed)
}

// ## Dates and moves

pub fn picks_no_past_date(before: Plan, after: Plan, today: Date) -> Bool {
  all_lines(before, after, (old_line, line) => {
    :scheduled(day) = line.timing else return true
    day >= today or old_line?.timing == line.timing
  })
}

pub fn follows_calendar(before: Plan, after: Plan, today: Date, calendar: Calendar) -> Bool {
  all_lines(before, after, (old_line, line) => {
    :scheduled(day) = line.timing else return true
    old_line?.timing == line.timing
      or (calendar.is_open(day) and not calendar.is_too_soon(day, today))
  })
}

// From the start of its day a number may really have moved, though that isn't recorded yet.
pub fn only_renames_what_is_locked(before: Plan, after: Plan, today: Date) -> Bool {
  before.lines.all((phone, was) => {
    not is_locked(before, phone, today)
      or (after.lines.get(phone) is some(line) and line == Line { ..was, label: line.label })
  }) and locked_links(after.links, before, today) == locked_links(before.links, before, today)
}

fn locked_links(links: [Link], plan: Plan, today: Date) -> List<Link> {
  links.filter(link => is_locked(plan, link.from, today) or is_locked(plan, link.to, today))
}

fn is_locked(plan: Plan, phone: Phone, today: Date) -> Bool {
  plan.lines.get(phone)?.timing is some(:scheduled(day)) and day <= today
}

pub fn moves_only_when_due(before: Plan, after: Plan, today: Date) -> Bool {
  all_lines(before, after, (old_line, line) => {
    :moved(day) = line.timing else return true
    match old_line?.timing {
      some(:scheduled(planned)) => planned <= day <= today
      else => old_line?.timing == line.timing
    }
  })
}

pub fn keeps_what_has_moved(before: Plan, after: Plan) -> Bool {
  before.lines.all((phone, line) => line.timing is not :moved(_) or after.lines.get(phone) == line)
    and moved_links(after.links, before) == moved_links(before.links, before)
}

fn moved_links(links: [Link], plan: Plan) -> List<Link> {
  links.filter(link => has_moved(plan, link.from) or has_moved(plan, link.to))
}

fn has_moved(plan: Plan, phone: Phone) -> Bool { plan.lines.get(phone)?.timing is some(:moved(_)) }

// Returns each day that's newly given to any number, with the size of one such number's batch.
pub fn newly_picked(before: Plan, after: Plan) -> Map<Date, Size> {
  var found = Map<Date, Size>()
  for phone, line in after.lines {
    :scheduled(day) = line.timing else continue
    if before.lines.get(phone)?.timing != line.timing and not found.has(day) {
      found[day] = grouping.group_of(phone, after.links).size
    }
  }

  found
}

// ## Visible text

// A correction only carries paperwork over, so that isn't new.
pub fn new_text_is_visible(before: Plan, after: Plan) -> Bool {
  all_lines(before, after, (old_line, line) => {
    (old_line?.paperwork == line.paperwork or is_filled_in(line.paperwork))
      and (old_line?.review == line.review or is_explained(line.review))
  }) or only_corrects_a_number(before, after)
}

fn is_filled_in(paperwork: Paperwork) -> Bool {
  shows_something(paperwork.provider)
    and shows_something(paperwork.holder)
    and shows_something(paperwork.account)
}

fn is_explained(review: Review) -> Bool {
  :rejected(reason) = review else return true
  shows_something(reason)
}
