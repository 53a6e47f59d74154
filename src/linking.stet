// A customer notes which numbers forward to which, or ring together.
import calls { Seen }
import time { Date }
import server/backend { Now, Tx, User }
import ../share/calendars { Obstacle }
import ../share/links { Link }
import ../share/switchover { Number }
import ./access
import ./changes
import ./grouping
import ./plan { Plan }
import ./plan_rules
import ./showing
import ./state { State }

// What a new link would do to the dates, so that the customer can be asked first. `joining` are the
// numbers that would be given the other batch's date. If they can't have it, it's canceled.
pub type Effect =
  | harmless
  | joins_date(day: Date, joining: List<Number>)
  | cannot_join(day: Date, joining: List<Number>, obstacle: Obstacle)
  | cancels_dates(days: List<Date>, holdups: List<Number>)

export query effect(user: User, db: State, now: Now, link: Link) -> Effect {
  before = access.customer(db, user).plan(db)
  (today, load) = (db.today(now), load_to_join(db, before, link))
  after = before.with_link(link, today, db.calendar, load)
  effect_of(link, before, after, before.obstacle_to_link(link, today, db.calendar, load))
}

export mutation add(user: User, edit db: State, edit tx: Tx, link: Link, agreed: Seen<Effect>) {
  customer = access.customer(db, user)
  before = customer.plan(db)
  (today, load) = (db.today(tx.now), load_to_join(db, before, link))
  after = before.with_link(link, today, db.calendar, load)
  proof plan_rules.linking_is_allowed(before, link, today, db.calendar, load, after)
  agreed.check_unchanged(
    effect_of(link, before, after, before.obstacle_to_link(link, today, db.calendar, load)),
    "What this would do to your dates has just changed, so the link wasn't added. Try again.",
  )
  changes.save(edit db, edit tx, customer, after)
}

export mutation remove(user: User, edit db: State, edit tx: Tx, link: Link) {
  customer = access.customer(db, user)
  before = customer.plan(db)
  today = db.today(tx.now)
  after = before.without_link(link, today)
  proof plan_rules.unlinking_is_allowed(before, link, today, after)
  changes.save(edit db, edit tx, customer, after)
}

fn load_to_join(db: State, plan: Plan, link: Link) -> Size {
  if plan.day_to_join(link) is some(day) { db.load_on(day) } else { 0 }
}

fn effect_of(link: Link, before: Plan, after: Plan, obstacle: Obstacle?) -> Effect {
  proved require after.keeps_all_but(grouping.group_of(link.from, after.links), before)

  // The customer is asked whenever a date would change. They're told each one that they'd lose, and
  // each number that would be given one.
  claim if succeeds {
    every phone, line in before.lines {
      after.timing_of(phone) == line.timing or match result {
        :harmless => false
        :joins_date(day, joining) =>
          after.timing_of(phone) == :scheduled(day) and joining.any(number => number.phone == phone)
        :cannot_join(lost, _, _) => after.timing_of(phone) is not some(:scheduled(_))
          and if line.timing is :scheduled(day) { day == lost }
        :cancels_dates(days, _) => after.timing_of(phone) is not some(:scheduled(_))
          and if line.timing is :scheduled(day) { days.has(day) }
      }
    }
  }

  batch = after.batch_of(link.from)
  members = showing.numbers(before, batch.phones)
  changed = members.filter(number => number.timing != batch.timing)
  if changed.is_empty() { return :harmless }
  if batch.timing is :scheduled(day) { return :joins_date(day, changed) }

  days = days_of(changed)
  if batch.holdups.is_empty() and obstacle is some(reason) and days is [day] {
    return :cannot_join(day, members.filter(number => number.timing is :unscheduled), reason)
  }

  :cancels_dates(days, showing.numbers(after, batch.holdups))
}

// Returns each of their dates once, earliest first.
fn days_of(numbers: [Number]) -> List<Date> {
  claim every number in numbers {
    if number.timing is :scheduled(day) { result.has(day) }
  }

  var days = List<Date>()
  for number in numbers {
    if number.timing.day() is some(day) and not days.has(day) { days.push(day) }
  }

  days.sorted()
}
