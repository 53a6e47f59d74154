// A customer picks and cancels the dates of their batches.
import calls { Seen }
import time { Date }
import server/backend { Now, Tx, User }
import ../share/calendars { Calendar, Obstacle }
import ../share/phones { Phone }
import ../share/switchover { Outline }
import ./access
import ./changes
import ./grouping
import ./plan { Party, Plan, max_days_ahead, max_numbers }
import ./plan_rules
import ./showing
import ./state { State }

// `obstacle` is none if the batches can have the day.
pub data Choice { day: Date, obstacle: Obstacle? }

// Every day from today to a year ahead. `chosen` has a number from each batch, and those have to
// be the customer's own and ready for a date, so this tells them no more than picking would.
export query choices(user: User, db: State, now: Now, chosen: List<Phone>) -> List<Choice> {
  if chosen.size > max_numbers { fail calls.invalid("No business has that many numbers.") }
  plan = access.customer(db, user).plan(db)
  today = db.today(now)
  party = plan.ready_party(chosen, today)
  last = today.plus_days(max_days_ahead) else panic("it's before the year 9999")
  choices_for(plan, party, today, db.calendar, db.loads_on(today.through(last)))
}

fn choices_for(
  plan: Plan,
  party: Party,
  today: Date,
  calendar: Calendar,
  loads: [(Date, Size)],
) -> List<Choice> {
  loads.map(((day, load)) => Choice {
    day,
    obstacle: plan.obstacle(party, day, today, calendar, load),
  })
}

export mutation pick(
  user: User,
  edit db: State,
  edit tx: Tx,
  seen: Seen<List<Outline>>,
  day: Date,
) {
  customer = access.customer(db, user)
  plan = customer.plan(db)
  chosen = showing.unchanged_batches(plan, seen)
  today = db.today(tx.now)
  after = plan.with_date(chosen, day, today, db.calendar, db.load_on(day))
  proof plan_rules.lock_is_kept(plan, grouping.with_linked(chosen, plan.links), today, after)
  changes.save(edit db, edit tx, customer, after)
}

export mutation cancel(user: User, edit db: State, edit tx: Tx, seen: Seen<List<Outline>>) {
  customer = access.customer(db, user)
  plan = customer.plan(db)
  chosen = showing.unchanged_batches(plan, seen)
  today = db.today(tx.now)
  plan.check_changeable(chosen, today)  // A coordinator can still call off a locked batch.
  after = plan.without_date(chosen)
  proof plan_rules.lock_is_kept(plan, grouping.with_linked(chosen, plan.links), today, after)
  changes.save(edit db, edit tx, customer, after)
}
