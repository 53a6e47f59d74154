// A customer notes which numbers forward to which, or ring together.
import calls { Seen }
import time { Date }
import server/backend { Now, Tx, User }
import ../share/links { Link }
import ../share/switchover { Number }
import ./access
import ./changes
import ./grouping
import ./plan { Plan }
import ./plan_rules
import ./showing
import ./state { State }

// What a new link would do to the dates, so that the customer can be asked first. `joining` are the
// numbers that would be given the other batch's date.
pub type Effect =
  | harmless
  | joins_date(day: Date, joining: List<Number>)
  | cancels_dates(days: List<Date>, holdups: List<Number>)

export query effect(user: User, db: State, now: Now, link: Link) -> Effect {
  before = access.customer(db, user).plan(db)
  effect_of(link, before, before.with_link(link, db.today(now)))
}

export mutation add(user: User, edit db: State, edit tx: Tx, link: Link, agreed: Seen<Effect>) {
  customer = access.customer(db, user)
  before = customer.plan(db)
  today = db.today(tx.now)
  after = before.with_link(link, today)
  proof plan_rules.linking_is_allowed(before, link, today, after)
  agreed.check_unchanged(
    effect_of(link, before, after),
    "Your dates have just changed, so the link wasn't added. Try again.",
  )
  changes.save(edit db, edit tx, customer, after)
}

export mutation remove(user: User, edit db: State, edit tx: Tx, link: Link) {
  customer = access.customer(db, user)
  before = customer.plan(db)
  today = db.today(tx.now)
  after = before.without_link(link, today)
  proof plan_rules.unlinking_is_allowed(before, link, today, after)
  changes.save(edit db, edit tx, customer, after)
}

fn effect_of(link: Link, before: Plan, after: Plan) -> Effect {
  proved require after.keeps_all_but(grouping.group_of(link.from, after.links), before)

  // The customer is asked whenever a date would change. They're told each one that they'd lose, and
  // each number that would be given one.
  claim if succeeds {
    every phone, line in before.lines {
      after.timing_of(phone) == line.timing or match result {
        :harmless => false
        :joins_date(day, joining) =>
          after.timing_of(phone) == :scheduled(day) and joining.any(number => number.phone == phone)
        :cancels_dates(days, _) => after.timing_of(phone) is not some(:scheduled(_))
          and if line.timing is :scheduled(day) { days.has(day) }
      }
    }
  }

  batch = after.batch_of(link.from)
  changed = showing.numbers(before, batch.phones).filter(number => number.timing != batch.timing)
  if changed.is_empty() { return :harmless }
  if batch.timing is :scheduled(day) { return :joins_date(day, changed) }

  :cancels_dates(days_of(changed), showing.numbers(after, batch.holdups))
}

// Returns each of their dates once, earliest first.
fn days_of(numbers: [Number]) -> List<Date> {
  claim every number in numbers {
    if number.timing is :scheduled(day) { result.has(day) }
  }

  var days = List<Date>()
  for number in numbers {
    if number.timing.day() is some(day) and not days.has(day) { days.push(day) }
  }

  days.sorted()
}
