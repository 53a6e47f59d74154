// How a saved plan may change. `State.rules` holds every mutation to these. They compare the plan
// before and after, and share no code with the changes that they judge.
import time { Date }
import ../share/phones { Phone }
import ./plan { Line, Plan }

// Whether each number that's there afterward passes. It has no old line if it's new.
fn all_lines(before: Plan, after: Plan, rule: fn(Line?, Line) -> Bool) -> Bool {
  after.lines.all((phone, line) => rule(before.lines.get(phone), line))
}

pub fn leaves_customers_choices(before: Plan, after: Plan) -> Bool {
  after.links == before.links
    and before.lines.all((phone, _) => after.lines.has(phone))
    and all_lines(before, after, (old_line, line) => {
      old_line is some(was)
        and (line.label, line.paperwork) == (was.label, was.paperwork)
        and (line.timing is not :scheduled(_) or line.timing == was.timing)
    })
}

pub fn leaves_coordinators_decisions(before: Plan, after: Plan) -> Bool {
  all_lines(before, after, (old_line, line) => {
    (line.review is :waiting or old_line?.review == line.review)
      and (line.timing is not :moved(_) or old_line?.timing == line.timing)
  })
}

pub fn new_paperwork_waits(before: Plan, after: Plan) -> Bool {
  all_lines(before, after, (old_line, line) => {
    line.review is :waiting or old_line?.paperwork == line.paperwork
  })
}

pub fn picks_no_past_date(before: Plan, after: Plan, today: Date) -> Bool {
  all_lines(before, after, (old_line, line) => {
    :scheduled(day) = line.timing else return true
    day >= today or old_line?.timing == line.timing
  })
}

pub fn moves_only_when_due(before: Plan, after: Plan, today: Date) -> Bool {
  all_lines(before, after, (old_line, line) => {
    :moved(day) = line.timing else return true
    match old_line?.timing {
      some(:scheduled(planned)) => planned <= day <= today
      else => old_line?.timing == line.timing
    }
  })
}

pub fn keeps_what_has_moved(before: Plan, after: Plan) -> Bool {
  before.lines.all((phone, line) => line.timing is not :moved(_) or after.lines.get(phone) == line)
    and after.links.filter(link => has_moved(before, link.from) or has_moved(before, link.to))
      == before.links.filter(link => has_moved(before, link.from) or has_moved(before, link.to))
}

fn has_moved(plan: Plan, phone: Phone) -> Bool { plan.lines.get(phone)?.timing is some(:moved(_)) }
